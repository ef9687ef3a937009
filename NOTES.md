# Notes

## Open questions
None.

## What must always hold
1. Each person pays each band's rate on just the part of their income that's in that band.
2. A credit never grows as income rises, and never turns into a charge. More hours may qualify for one.
3. A household keeps its baseline income tenth under every proposal, and is never in a higher tenth
   than a richer one.
4. Weighted winners, losers and unchanged households add up exactly to the population. Its saved totals
   are those of its households, and a comparison has one outcome for each of them.
5. Every breakdown gives the same total cost.
6. An adviser is never sent a cell that's based on too few sample households, and can't get one by
   subtracting a table's other rows from its total. That includes a tenth that the table itself shows
   to be all unchanged, counted as a tenth of the population. A remainder of zero is the one exception.
   The rule doesn't cover what an adviser knows some other way.
   The island subtotals are part of the table by region, both as rows and as totals of their regions.
7. Advisers see published tables, and nothing else.
8. A token that's been replaced or revoked does nothing more, even in a request that's still being sent.
   A request that the database has already begun may finish.
9. No request succeeds with part of its query ignored, except at `/healthz`.
10. A chain never takes back more than its first credit's rate on the income over its threshold, and no
    credit shrinks while an earlier one in its chain still pays.
11. For any group, the costing's rise in credits less its rise in tax is exactly its `cost`, and the cost
    in that group's tables.
12. A scheme with no conditions, `first_amount` or `abates_after` gives the figures that it did before
    those were added.
13. Each island's figures, but for its average, are exactly the sums of its regions' true figures, and
    the two islands add up exactly to the total.
14. The island subtotals change no other row, for analysts or for advisers.
15. Up to twenty good loads and comparisons that are sent at once all succeed, whether or not the database
    has been analyzed. Analyzing it doesn't make them take over twice as long.
16. A population or a comparison is saved whole and once, or not at all.

## Other rules
- Analysts are one team, and any of them may read, publish, withdraw or delete anything.
- Nothing is edited once it's added. Deleting a scheme or a population that a comparison uses, or a
  comparison that's published, gets 409. A delete first waits for any comparison or publication that's
  being made from what it would delete.
- A population is loaded in one request, and one bad household refuses all of it.
- A household's reference is unique in its population. Its family type has to fit its numbers of adults
  and children, except that `other` fits any.
- An income may be negative. That pays no tax, and lowers the household's income for credits and ranking.
- A credit that exceeds the tax owed is paid out in full. Each chain, and each credit that's in none,
  shrinks by itself, so several together can take back more than a dollar of each extra dollar.
- A credit's ages don't limit whose hours or income it looks at. A child's hours never count.
- A `first_amount` may be less than `amount`, and `family_types` may repeat a type. A null for `hours`,
  or for a credit's optional field, is the same as leaving it out.
- A credit that follows one that's per `adult` is the one at fault. If a scheme's name or bands are
  faulty too, `field` may name those in place of a credit.
- A scheme is refused if a later credit repeats the name that an `abates_after` gives. The credit with
  the `abates_after` is the one at fault.
- Each tenth holds a tenth of the weighted households, and not of the people.
- A group that's drilled into keeps the whole population's tenths.
- A query that gives a value with no name, as in `?=otago`, gets 400 with no `field`.
- Only a whole population's tables are published, and a comparison has one publication at a time.
- A publication's `comparison_id` is left out for advisers.
- Too few sample households is fewer than `MIN_SAMPLE`, which analysts can't choose. A publication keeps
  and shows the minimum that it was made under, and raising it takes down no older publication.
- A count of winners, losers or unchanged households is based on the sample households that it counts,
  and a cost on those whose income changes. So three sample losers withhold even the whole country's
  counts. A zero is shown if the group itself is large enough.
- No published figure is rounded or has noise added, since they have to add up exactly.
- A row's winners, losers and unchanged are withheld together, and its cost separately. A group with no
  sample households is withheld too.
- If subtracting from a total would expose a few households, the smallest row that covers them is also
  withheld. Winners, losers and unchanged households may each need such a row.
- Then, in the table by tenth, if any row whose counts are withheld has no sample household whose income
  changes, every row whose counts are withheld has its cost withheld too. An empty tenth is such a row.
- An island's cost, or its counts, are also withheld if subtracting its shown regions would expose a few
  households. If the total shows that figure, the other island's is withheld too, since it would give
  the first. That goes for a large island too, and even if what's left for those few is a cost of 0.
- The limits are 50,000 households and 64 MiB for a population, 20 people in a household, 50 bands and
  20 credits in a scheme, $1 billion for an income or a threshold, $1 million for a credit, and 10
  million for a weight.
- A comparison whose weighted gains and losses together pass $100 trillion gets 422.
- A costing's limit applies to the group that's asked for, so a smaller group may still be costed.
- Account 1's only token is `ADMIN_TOKEN`, which ends when that setting is changed. Asking to replace or
  revoke it gets 409.
