# Tax change winners and losers

An HTTP service on Postgres that works out who would gain and lose from a change to income tax.
Analysts load invented, weighted households, define schemes of tax bands and credits, and compare a
proposal with a baseline by income tenth, family type and region. Advisers see only the tables that
analysts publish, less any figure that's based on too few sample households.

## Running it
It needs Postgres 14 or later. Build it with `stet build`, and then:

    export ADMIN_TOKEN=$(openssl rand -hex 16)
    kit/bin/with-database tmp/main &

That serves http://127.0.0.1:8080 on a development database. To use your own, set `DATABASE_URL`.
The other settings are `HOST`, `PORT`, `HOSTS` (the names that it answers to) and `MIN_SAMPLE` (10).

On a new database, this adds an analyst, compares two schemes and publishes the result:

    api() { curl -s -H "Authorization: Bearer $TOKEN" "127.0.0.1:${PORT:-8080}$@"; echo; }
    TOKEN=$ADMIN_TOKEN
    api /accounts --json '{"name": "Ann", "role": "analyst"}'
    TOKEN=$(api /accounts/2/token -X POST | cut -d '"' -f 4)

    api /populations --json '{"name": "Tiny", "households": [
      {"reference": "a", "weight": 410.5, "region": "otago", "family_type": "sole_parent",
       "people": [{"age": 31, "income": 48000}, {"age": 6}]},
      {"reference": "b", "weight": 250, "region": "auckland", "family_type": "single",
       "people": [{"age": 52, "income": 190000}]}]}'
    api /schemes --json '{"name": "Now",
      "bands": [{"from": 0, "rate": 0.175}, {"from": 53500, "rate": 0.3}]}'
    api /schemes --json '{"name": "Proposed",
      "bands": [{"from": 0, "rate": 0.175}, {"from": 53500, "rate": 0.33}],
      "credits": [{"name": "Child credit", "per": "child", "amount": 5000,
                   "threshold": 42700, "abatement_rate": 0.27}]}'
    api /comparisons --json '{"population_id": 1, "baseline_id": 1, "proposal_id": 2}'

    api /comparisons/1/tables
    api '/comparisons/1/households?region=otago&outcome=winner'
    api '/comparisons/1/working?reference=a'
    api /comparisons/1/publication --json '{"title": "A child credit"}'
    api /publications/1    # With only two sample households, every figure is withheld.

## Routes
An admin may do all that an analyst may, and an analyst all that an adviser may.

| Who | Route | What it does |
|-|-|-|
| Admin | `POST`, `GET /accounts` | Adds or lists accounts, whose `role` is `adviser`, `analyst` or `admin` |
| Admin | `POST`, `DELETE /accounts/:id/token` | Replaces or revokes an account's token |
| Analyst | `POST`, `GET /schemes`, `/populations`, `/comparisons` | Adds one, or lists them |
| Analyst | `GET`, `DELETE /schemes/:id`, `/populations/:id`, `/comparisons/:id` | Shows or deletes one |
| Analyst | `GET /populations/:id/households` | Lists households as they were loaded |
| Analyst | `GET /comparisons/:id/tables` | The total and the three breakdowns, with sample sizes |
| Analyst | `GET /comparisons/:id/households` | Each household's tenth and incomes, poorest first |
| Analyst | `GET /comparisons/:id/working?reference=…` | Each person's tax and each credit, under both schemes |
| Analyst | `POST /comparisons/:id/publication` | Publishes the tables |
| Analyst | `DELETE /publications/:id` | Withdraws them |
| Adviser | `GET /publications`, `/publications/:id` | Cost, winners, losers and unchanged. A withheld figure is `null` |
| Anyone | `GET /healthz` | Says whether the server is up |

To drill into a group, give a comparison's `tables` or `households` any of `tenth` (1 is the poorest),
`family_type`, `region` and `outcome` (`winner`, `loser` or `unchanged`). Lists take `limit`, and
`after` with the last reply's `next`. A write that's repeated with its `Idempotency-Key` is done once.

## The model
- Money is dollars a year, to the cent. Rates are fractions, to four places, and weights have two.
- Each person is taxed on their own income, and the tax is rounded down to a cent.
- A credit pays `amount` `per` `adult`, `child` (under 18) or `household`, less `abatement_rate` of the
  income over `threshold`, rounded down. An adult's shrinks with their own income. The others shrink
  with the household's, and its children's amounts shrink as one sum.
- Households are ranked by baseline income after tax and credits, divided by 1 for the oldest person,
  plus 0.5 for each other aged 14 or over and 0.3 for each younger one. That's rounded down to a cent,
  and ties go by reference. Each goes whole into the tenth that holds the middle of its weight.
- A change of one cent makes a winner or a loser. Cost is weighted gains less weighted losses, so it's
  negative if a proposal raises money. It has four decimal places, and is never rounded.
- Family types are `single`, `couple`, `sole_parent`, `couple_with_children` and `other`. Regions are
  New Zealand's sixteen, written as `auckland`, `hawkes_bay` or `manawatu_whanganui`.

## What's proved and what's tested
These are proved of the functions in src/model, for every input on which they return:
- A person's tax is each band's rate on the income in that band. It's never negative or more than the
  income, and before credits, earning more never lowers the tax or leaves less.
- A credit pays what its formula says, is never negative or over its full amount, and never grows as
  income rises.
- Given the same households and baseline, every proposal puts each household in the same tenth. None
  is in a higher tenth than one with a higher adjusted income.
- Weighted winners, losers and unchanged households add up exactly to the households' weights, and
  every breakdown adds up to the same cost, winners, losers and unchanged as the total.
- Each figure in the advisers' tables is the true one, for a group with enough sample households, and
  comes from either none or enough of them.
- The rows that are chosen for withholding never leave just a few sample households behind the
  difference between a shown total and its shown rows.

These are only tested:
- Totalling a household, which income each credit looks at, the adjustment for size, that the order of
  loading makes no difference, and which name each row gets.
- That the advisers' tables withhold the chosen rows, and that little else is withheld.
- Everything in HTTP and SQL: roles, drilling down, the replies' fields, retries, crashes and races.
- The whole service, against a separate model on 50,000 households (test/full-size.py).

The database refuses any update to a scheme, a household, an outcome or a publication. Each comparison
is checked, as it's made, to be small enough to add up without overflow.
