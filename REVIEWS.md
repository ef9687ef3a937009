# Reviews

## 2027-01-07, at 5ed7c66
No bug was found.

### What was tried
All of this was against the running server, on Postgres.
- 300 random populations and pairs of schemes, with conditions and chains, against a model written for
  this review. Tables, costings, workings, filters and publications all agreed, and no subtraction from a
  shown total or island left just a few households. The ticket's cases 3 to 5 came out as written.
- Odd references, paged one at a time through tied and negative incomes. Numbers with too many places,
  unknown and repeated fields, and malformed queries.
- 50,000 households of 20 people, with 50 bands and 20 credits. No such request took over 4 s. A cost of
  exactly $100 trillion was published, and a little more got 422.
- A stranger and an adviser on each analyst's and admin's route, a revoked token, one `Idempotency-Key`
  from two callers and four times at once, and ten requests to publish one comparison at once.
- Killing the server during a load and a comparison. Neither was saved, and each retry was done once. A
  publication read the same after a restart with a higher `MIN_SAMPLE`.

A database that an older build wrote wasn't tried.

### For the owner to decide
Unless it says otherwise, each household is single with a weight of 100, and the baseline taxes at 0.2.

1. **A large island's subtotal can be withheld.** This is the open question in NOTES.md. Take 100
   households each in Auckland and Canterbury, 10 in Nelson and 2 in Northland, all gaining $1,000. Every
   figure of both islands is `null`, though they have 102 and 110 sample winners. The ticket withholds
   only an island with too few, but showing either would give away Northland's 2.
2. **Three losers withhold the whole country's counts.** With 49,997 sample winners and 3 losers, the
   published total has a cost, and `null` for winners, losers and unchanged. That follows NOTES.md, but an
   adviser then can't say how many gain.
3. **Each way of working out a withheld figure that README.md lists does work.** The owner accepted these
   in an earlier ticket. They matter if real households are ever loaded.
   - *Whom a proposal affects.* Incomes are $1,000, $2,000 and so on to $200,000, and the rate rises to
     0.3 from $183,000. The total's 18,300 unchanged, less 2,000 for each of nine tenths, gives the top
     tenth's withheld 300, from 3 households. Rule 6 in NOTES.md reads as if it forbade this.
   - *A flat amount,* which is a form of the same. On those incomes, pay $500 a household, shrinking at a
     rate of 1 from $197,000. The top tenth's counts are withheld, but its cost of 850,000 is shown. That's
     1,700 winners, and so 300 unchanged, from 3 households.
   - *Two breakdowns.* Auckland has 20 households, Northland 2 and Waikato 10 couples, all gaining $1,000.
     The row for singles less Auckland's gives Northland's cost of 200,000.
   - *Two publications, and a remainder of zero.* Auckland's 20 and Northland's 2 earn $60,000, and
     Waikato's 10 earn $30,000. A cut to 0.1 leaves 1,200 winners and nobody else in Northland and
     Waikato. A rise from $50,000 shows that Waikato has 1,000 households, so Northland had 200 winners.

### Seen once
Of twelve comparisons of 50,000 households that were sent at once, two got 503 after 40 s. The log said
that their transactions had conflicted on every try. The database then held about 300 small comparisons,
and had just been given twelve large populations. Twelve later batches of 12 or 20 at once, on that
database and on new ones, each succeeded within 6 s. It isn't counted as a bug, since it was a plain
refusal under load.

## 2027-01-07, at 0edd378
No bug was found. This review looked where the one above didn't.

### What was tried
All of this was against the built server, on Postgres.
- Databases that five older builds wrote (3318062, ada1a8f, df75b1f, 7453ef8 and e74dbd2), each with 4,000
  households. Every saved figure, token and `Idempotency-Key` held after the upgrade, except a stored token
  for account 1, which ended as it should. Old publications had no subtotals until they were published
  again. Tables and costings agreed with the model in test/full-size.py. The old build could run alongside.
- Four copies starting at once on an empty database. Across two copies, a revoked token, and 60 races each
  of publishing against deleting, comparing against deleting a scheme, and one key sent to both.
- Cutting the database's connections at random during 60 loads, comparisons and publications. 71 requests
  got 503, each retry was saved once, and every figure checked was right. Also a dump and restore.
- Uploads that were cut short or doubled, bodies of 64 MiB and a byte more, six loads of 60 MiB at once
  and 20 costings of 50,000 households at once. An adviser never waited more than 0.6 s meanwhile.
- Control characters, emoji and SQL-like text in every name, numbers with exponents, one list's `next`
  given to another, `HEAD` for each role, and odd values of `MIN_SAMPLE`.

### For the owner to decide
1. **Both islands' costs can be withheld to hide a remainder of zero.** Auckland and Canterbury each have
   100 single households earning $30,000, and Northland's 2 and Nelson's 10 earn nothing. Each has a weight
   of 100, and tax falls from 0.2 to 0.1. The total's cost of 60,000,000 is shown, and so is 30,000,000 for
   each of Auckland and Canterbury, but both islands' costs are `null`. Showing them would only tell that
   each island's withheld regions cost 0. "Other rules" in NOTES.md asks for this. But the open question
   gives rule 6 as the reason, and that excepts a remainder of zero, so the ticket could be followed here.
2. **The 503s under "Seen once" can be had at will.** Load 50,000 households, compare them once, and run
   `analyze comparison` in Postgres. Then send 20 such comparisons at once. In four tries, 9, 2, 9 and 8
   got 503, and each batch took 36 to 38 s. It also happened without `analyze`, once many comparisons had
   been made and deleted, and Postgres had analyzed the table by itself. Eight at once all succeeded, and
   so did twelve at once with 60 to 3,000 comparisons saved, within 5 s. It still isn't counted as a bug,
   since a refused comparison saved nothing, and each retry succeeded.
3. **A repeated publication gets 201 even after it's been withdrawn.** Publish under an `Idempotency-Key`,
   withdraw that publication, and repeat the first request. The reply is the first one, with the withdrawn
   id, and nothing is published. That's "done once", as README.md says, but it would mislead a script that
   reuses its key to publish again.
