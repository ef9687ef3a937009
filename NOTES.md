# Notes

## Open questions
None.

## What must always hold
1. Each person pays each band's rate on just the part of their income that's in that band.
2. A credit never grows as income rises, and never turns into a charge. More hours may qualify for one.
3. A chain never takes back more than its first credit's rate on the income over its threshold, and no
   credit shrinks while an earlier one in its chain still pays.
4. A household keeps its baseline income tenth under every proposal, and is never in a higher tenth
   than a richer one.
5. Every household is counted once. A population or a comparison is saved whole and once, or not at all,
   so a population's totals are those of its households, and a comparison has one outcome for each.
   Weighted winners, losers and unchanged households add up exactly to the population.
6. Every breakdown adds up exactly to the total, in its cost and in every other figure but the average.
   The two islands do too, and each island is the sum of its regions' true figures.
7. For any group, the costing's rise in credits less its rise in tax is exactly its `cost`, and the cost
   in that group's tables.
8. Advisers see published tables, and nothing else.
9. An adviser is never sent a cell that's based on too few sample households, and can't get one by
   subtracting a table's other rows from its total. That includes a tenth that the table itself shows
   to be all unchanged, counted as a tenth of the population. The island subtotals are part of the table
   by region, both as rows and as totals of their regions. A remainder of zero is the one exception, and
   the rule doesn't cover what an adviser knows some other way.
10. A token that's been replaced or revoked does nothing more, even in a request that's still being sent.
    A request that the database has already begun may finish.
11. No request succeeds with part of its query ignored, except at `/healthz`.
12. Up to twenty good loads and comparisons that are sent at once all succeed, whether or not the database
    has been analyzed. Analyzing it doesn't make them take over twice as long.

## Other rules
### Accounts and requests
- Analysts are one team, and any of them may read, publish, withdraw or delete anything.
- Account 1's only token is `ADMIN_TOKEN`, which ends when that setting is changed. Asking to replace or
  revoke it gets 409.
- Deleting a scheme or a population that a comparison uses, or a comparison that's published, gets 409.
  A delete first waits for any comparison or publication that's being made from what it would delete.
- A query that gives a value with no name, as in `?=otago`, gets 400 with no `field`.
- A null for `hours`, or for a credit's optional field, is the same as leaving it out.

### Households
- A population is loaded in one request, and one bad household refuses all of it.
- A household's reference is unique in its population. Its family type has to fit its numbers of adults
  and children, except that `other` fits any.
- An income may be negative. That pays no tax, and lowers the household's income for credits and ranking.
- Each tenth holds a tenth of the weighted households, and not of the people. A group that's drilled into
  keeps the whole population's tenths.

### Credits
- A credit that exceeds the tax owed is paid out in full. Each chain, and each credit that's in none,
  shrinks by itself, so several together can take back more than a dollar of each extra dollar.
- A credit's ages don't limit whose hours or income it looks at. A child's hours never count.
- A `first_amount` may be less than `amount`, and `family_types` may repeat a type.
- The credit with the `abates_after` is the one at fault if it follows one that's per `adult`, or if a
  later credit repeats the name that it gives. If a scheme's name or bands are faulty too, `field` may name
  those in place of a credit.

### Publications
- Only a whole population's tables are published, and a comparison has one publication at a time.
- A publication shows the `MIN_SAMPLE` that it was made under. Its `comparison_id` is left out for advisers.
- For withholding, an empty tenth counts as one in which nobody's income changes.

### Limits
- The limits are 50,000 households and 64 MiB for a population, 20 people in a household, 50 bands and
  20 credits in a scheme, $1 billion for an income or a threshold, $1 million for a credit, and 10
  million for a weight.
- A comparison whose weighted gains and losses together pass $100 trillion gets 422.
- A costing's limit applies to the group that's asked for, so a smaller group may still be costed.
