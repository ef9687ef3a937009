# Notes

## Open questions
SPEC.md is a brief, so these were decided without the owner.

- **How few is too few?** Fewer than 10 sample households, unless the operator sets `MIN_SAMPLE`.
  Analysts can't choose it.
- **What is a cell based on?** A count of winners, losers or unchanged households is based on the
  sample households that it counts, and a cost on those whose income changes. So three losers are
  withheld even in a large group. A zero is shown if the group itself is large enough.
- **Must withheld cells resist comparison between tables?** Subtracting a table's rows from its total
  gives nothing away. Nothing stops an adviser from comparing two breakdowns, or two publications of
  nearly the same proposal. The households are invented, so this was judged acceptable. It wouldn't be
  for real ones.
- **Which income ranks a household?** Its income after the baseline's tax and credits, divided by the
  modified OECD scale. Each tenth holds a tenth of the weighted households, and not of the people.
- **Can a credit exceed the tax owed?** Yes, and the rest is paid out. Each credit shrinks by itself,
  so several together can take back more than a dollar of each extra dollar.

## What must always hold
1. Each person pays each band's rate on just the part of their income that's in that band.
2. A credit never grows as income rises, and never turns into a charge.
3. A household keeps its baseline income tenth under every proposal, and is never in a higher tenth
   than a richer one.
4. Weighted winners, losers and unchanged households add up exactly to the population.
5. Every breakdown gives the same total cost.
6. An adviser never sees a cell that's based on too few sample households, and can't get one by
   subtracting a table's other rows from its total.
7. Advisers see published tables, and nothing else.
