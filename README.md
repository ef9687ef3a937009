# Tax change winners and losers

An HTTP service on Postgres that works out who would gain and lose from a change to income tax.
