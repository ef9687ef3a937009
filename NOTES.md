# Notes

## Open questions
SPEC.md is a brief, so these were decided without the owner.

- **How few is too few?** Fewer than 10 sample households, unless the operator sets `MIN_SAMPLE`.
  Analysts can't choose it.
- **What is a cell based on?** A count of winners, losers or unchanged households is based on the
  sample households that it counts, and a cost on those whose income changes. So three losers are
  withheld even in a large group. A zero is shown if the group itself is large enough.
- **Must it be impossible to work out a withheld cell?** Today it isn't. A small cell is left out, and
  so is a row that covers it in its own table. That's all, since the households are invented. It
  wouldn't do for real ones. These all work, with each household weighted 100:
  - *From two publications.* Northland's 2 households are covered by Waikato's 10. Under another
    proposal the total's counts are withheld, so Waikato's are shown. Its size then gives Northland's
    winners in the first.
  - *From two breakdowns.* If the adviser knows that the only couples are Waikato's 10 households, the
    row for couples uncovers Northland's cost.
  - *From a remainder of zero.* If the withheld rows have no losers between them, none of them has any.
    With no unchanged households either, every household in a tiny group is known to win.

  Withholding more rows wouldn't stop someone who knows whom a proposal affects. The alternative is to
  round the published figures or add noise, and then they wouldn't add up exactly.
- **Should raising `MIN_SAMPLE` take down older publications?** It doesn't, so advisers can still read
  cells that the new minimum would withhold, until an analyst withdraws them. The alternative is to hide
  each such publication until it's published again.
- **Which income ranks a household?** Its income after the baseline's tax and credits, divided by the
  modified OECD scale. Each tenth holds a tenth of the weighted households, and not of the people.
- **Can a credit exceed the tax owed?** Yes, and the rest is paid out. Each credit shrinks by itself,
  so several together can take back more than a dollar of each extra dollar.

## What must always hold
1. Each person pays each band's rate on just the part of their income that's in that band.
2. A credit never grows as income rises, and never turns into a charge.
3. A household keeps its baseline income tenth under every proposal, and is never in a higher tenth
   than a richer one.
4. Weighted winners, losers and unchanged households add up exactly to the population. Its saved totals
   are those of its households, and a comparison has one outcome for each of them.
5. Every breakdown gives the same total cost.
6. An adviser is never sent a cell that's based on too few sample households, and can't get one by
   subtracting a table's other rows from its total, even by counting a tenth where nobody's income
   changes as a tenth of the population, all unchanged. A remainder of zero is the one exception.
7. Advisers see published tables, and nothing else.
8. A token that's been replaced or revoked does nothing more, even in a request that's still being sent.
   A request that the database has already begun may finish.
9. No request succeeds with part of its query ignored, except at `/healthz`.

## Other rules
- Analysts are one team, and any of them may read, publish, withdraw or delete anything.
- Nothing is edited once it's added. Deleting a scheme or a population that a comparison uses, or a
  comparison that's published, gets 409.
- A population is loaded in one request, and one bad household refuses all of it.
- A household's reference is unique in its population. Its family type has to fit its numbers of adults
  and children, except that `other` fits any.
- An income may be negative. That pays no tax, and lowers the household's income for credits and ranking.
- A group that's drilled into keeps the whole population's tenths.
- A query that gives a value with no name, as in `?=otago`, gets 400 with no `field`.
- Only a whole population's tables are published, and a comparison has one publication at a time.
- A publication's `comparison_id` is left out for advisers.
- A publication keeps the `MIN_SAMPLE` that it was made under.
- A row's winners, losers and unchanged are withheld together, and its cost separately. A group with no
  sample households is withheld too.
- If subtracting from a total would expose a few households, the smallest row that covers them is also
  withheld. Winners, losers and unchanged households may each need such a row.
- Then, in the table by tenth, if any row whose counts are withheld has no sample household whose income
  changes, every row whose counts are withheld has its cost withheld too. An empty tenth is such a row.
- The limits are 50,000 households and 64 MiB for a population, 20 people in a household, 50 bands and
  20 credits in a scheme, $1 billion for an income or a threshold, $1 million for a credit, and 10
  million for a weight.
- A comparison whose weighted gains and losses together pass $100 trillion gets 422.
- Account 1's only token is `ADMIN_TOKEN`, which ends when that setting is changed. Asking to replace or
  revoke it gets 409.
