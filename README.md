# Tax change winners and losers

This is an HTTP service that works out who would gain and lose from a change to New Zealand's income tax,
and what the change would cost. Analysts load a *population* of invented sample households, each with a
*weight* that says how many real households it stands for. They define *schemes* of tax bands and credits,
and compare a proposed scheme with a baseline by income tenth, family type and region. Advisers see only
the tables that analysts publish, without any figure that's based on too few sample households.

## A first comparison
The service needs Stet and Postgres 14 or later, and this example also uses bash, `openssl`, `curl` and
`jq`. From the project's folder, build the server and start it on a new development database:

```sh
stet build
export ADMIN_TOKEN=$(openssl rand -hex 16)
DATA=$(mktemp -d) kit/bin/with-database tmp/main > tmp/server.log 2>&1 &
curl -s -o /dev/null --retry 30 --retry-delay 1 --retry-connrefused 127.0.0.1:8080/healthz
```

As the admin, add an analyst and an adviser, and get a token for each:

```sh
api() { curl -s -H "Authorization: Bearer $1" "127.0.0.1:8080$2" "${@:3}"; echo; }
api "$ADMIN_TOKEN" /accounts --json '{"name": "Ann", "role": "analyst"}'
api "$ADMIN_TOKEN" /accounts --json '{"name": "Vic", "role": "adviser"}'
ANALYST=$(api "$ADMIN_TOKEN" /accounts/2/token -X POST | jq -r .token)
ADVISER=$(api "$ADMIN_TOKEN" /accounts/3/token -X POST | jq -r .token)
```

The analyst loads 32 sample households of four kinds. The proposal adds a child credit of $5,000, and
pays for part of it by raising the top rate from 30% to 33%. Each request answers with the id of what it
added.

```sh
jq -n '{name: "Sample", households: [
  {reference: "parent \(range(10))", weight: 400, region: "otago", family_type: "sole_parent",
   people: [{age: 31, income: 48000}, {age: 6}]},
  {reference: "earner \(range(10))", weight: 250, region: "auckland", family_type: "single",
   people: [{age: 52, income: 190000}]},
  {reference: "couple \(range(8))", weight: 300, region: "waikato", family_type: "couple",
   people: [{age: 45, income: 50000}, {age: 44, income: 40000}]},
  {reference: "retired \(range(4))", weight: 300, region: "nelson", family_type: "couple",
   people: [{age: 70, income: 25000}, {age: 68, income: 25000}]}]}' |
  api "$ANALYST" /populations --json @-
api "$ANALYST" /schemes --json '{"name": "Now",
  "bands": [{"from": 0, "rate": 0.175}, {"from": 53500, "rate": 0.3}]}'
api "$ANALYST" /schemes --json '{"name": "Proposed",
  "bands": [{"from": 0, "rate": 0.175}, {"from": 53500, "rate": 0.33}],
  "credits": [{"name": "Child credit", "per": "child", "amount": 5000,
               "threshold": 42700, "abatement_rate": 0.27}]}'
api "$ANALYST" /comparisons --json '{"population_id": 1, "baseline_id": 1, "proposal_id": 2}'
```

The comparison's tables say who gains. These are the total and the rows by family type:

```sh
api "$ANALYST" /comparisons/1/tables |
  jq -c '.total, .by_family_type[] | {group, cost, winners, losers, unchanged}'
```
```json
{"group":"all","cost":4038500,"winners":4000,"losers":2500,"unchanged":3600}
{"group":"single","cost":-10237500,"winners":0,"losers":2500,"unchanged":0}
{"group":"couple","cost":0,"winners":0,"losers":0,"unchanged":3600}
{"group":"sole_parent","cost":14276000,"winners":4000,"losers":0,"unchanged":0}
{"group":"couple_with_children","cost":0,"winners":0,"losers":0,"unchanged":0}
{"group":"other","cost":0,"winners":0,"losers":0,"unchanged":0}
```

The proposal would cost the government $4,038,500 a year. The counts are weighted, so the ten sample sole
parents are 4,000 winners. Each gains $3,569, which is the credit less 27% of their income over $42,700.
The 2,500 losers are the high earners, who each pay $4,095 more tax, so their cost is negative. Nothing
changes for the 3,600 couples. Newer versions of `jq` keep the server's trailing zeros, as in `4000.00`.

The analyst then publishes the tables, and the adviser reads them. These are the sample's four regions:

```sh
ID=$(api "$ANALYST" /comparisons/1/publication --json '{"title": "A child credit"}' | jq .id)
api "$ADVISER" "/publications/$ID" |
  jq -c '.tables.by_region[] | select(.group | test("auckland|waikato|nelson|otago"))'
```
```json
{"group":"auckland","cost":-10237500,"winners":0,"losers":2500,"unchanged":0}
{"group":"waikato","cost":null,"winners":null,"losers":null,"unchanged":null}
{"group":"nelson","cost":null,"winners":null,"losers":null,"unchanged":null}
{"group":"otago","cost":14276000,"winners":4000,"losers":0,"unchanged":0}
```

Waikato and Nelson each have fewer than ten sample households, so their figures are withheld. When you've
finished, stop the server with `kill $!`.

## Settings
| Variable | What it sets |
|-|-|
| `ADMIN_TOKEN` | The first admin's token, which is required, and has to be at least 16 bytes |
| `DATABASE_URL` | Your own database. Without it, `kit/bin/with-database` runs one for development |
| `HOST`, `PORT` | Where the server listens, which is 127.0.0.1 and 8080 by default |
| `HOSTS` | The names that the server answers to |
| `MIN_SAMPLE` | The fewest sample households behind a published figure, which is 10 by default. Analysts can't choose it |

Postgres needs no tuning for twenty loads and comparisons to be sent at once. If the server is so short
of CPU time that it leaves a transaction waiting for 15 s, that request gets 503 and saves nothing.

## Routes
An admin may do all that an analyst may, and an analyst all that an adviser may.

| Who | Route | What it does |
|-|-|-|
| Admin | `POST`, `GET /accounts` | Adds or lists accounts, whose `role` is `adviser`, `analyst` or `admin` |
| Admin | `POST`, `DELETE /accounts/:id/token` | Replaces or revokes an account's token, except for `ADMIN_TOKEN` |
| Analyst | `POST`, `GET /schemes`, `/populations`, `/comparisons` | Adds one, or lists them |
| Analyst | `GET`, `DELETE /schemes/:id`, `/populations/:id`, `/comparisons/:id` | Shows or deletes one |
| Analyst | `GET /populations/:id/households` | Lists households as they were loaded |
| Analyst | `GET /comparisons/:id/tables` | The total, the three breakdowns and the island subtotals, with sample sizes |
| Analyst | `GET /comparisons/:id/costing` | Each scheme's tax, what each credit pays and to how many, and the cost |
| Analyst | `GET /comparisons/:id/households` | Each household's tenth and incomes, poorest first |
| Analyst | `GET /comparisons/:id/working?reference=…` | Each person's tax, and each credit's `full`, `abated` and `paid`, under both schemes |
| Analyst | `POST /comparisons/:id/publication` | Publishes the tables |
| Analyst | `DELETE /publications/:id` | Withdraws them |
| Adviser | `GET /publications`, `/publications/:id` | Cost, winners, losers and unchanged. A withheld figure is `null` |
| Anyone | `GET /healthz` | Says whether the server is up |

To drill into a group, give a comparison's `tables`, `costing` or `households` any of `tenth` (1 is the
poorest), `family_type`, `region` and `outcome` (`winner`, `loser` or `unchanged`). Lists take `limit`,
and `after` with the last reply's `next`. A write that's repeated with its `Idempotency-Key` is done
once. For a day, a repeat gets the first reply, even if what it made has since been withdrawn. So
publishing again takes a new key.

A name in a query that its route doesn't take gets 400 with that name in `field`, and so does an empty
filter. Case matters, and a 401 or a 403 comes first. An empty `after` means the first page, and
`/healthz` ignores its query.

## The model
- Money is dollars a year, to the cent. Rates are fractions, to four places, and weights have two.
- Each person is taxed on their own income, and the tax is rounded down to a cent.
- A credit pays `amount` `per` `adult`, `child` (under 18) or `household`, less `abatement_rate` of the
  income over `threshold`, rounded down. An adult's shrinks with their own income. The others shrink
  with the household's, and its children's amounts shrink as one sum.
- A person may have `hours`, which are whole paid hours a week, from 0 to 168. Left out, they count as 0.
- Households are ranked by baseline income after tax and credits, divided by 1 for the oldest person,
  plus 0.5 for each other aged 14 or over and 0.3 for each younger one. That's rounded down to a cent,
  and ties go by reference. Each goes whole into the tenth that holds the middle of its weight.
- A change of one cent makes a winner or a loser. Cost is weighted gains less weighted losses, so it's
  negative if a proposal raises money. It has four decimal places, and is never rounded.
- Family types are `single`, `couple`, `sole_parent`, `couple_with_children` and `other`. Regions are
  New Zealand's sixteen, written as `auckland`, `hawkes_bay` or `manawatu_whanganui`.

### Who gets a credit
A credit may have any of these, and every condition that's given has to be met.

| Field | What it does |
|-|-|
| `min_age`, `max_age` | From 0 to 130, inclusive. Only adults or children of those ages count, and a `household` credit pays once if anyone is. Ages that no recipient could have are refused |
| `min_hours` | An `adult` credit needs that many of the adult's own. The others need that many from all the household's adults together |
| `family_types` | A list of one or more. Other types get nothing |
| `first_amount` | For a `child` credit only. One child who counts gets it in place of `amount` |

### Shrinking in turn
A credit may give `abates_after`, another credit's name, in place of `threshold` and `abatement_rate`:

    [{"name": "Family", "per": "child", "amount": 6000, "first_amount": 7500,
      "threshold": 40000, "abatement_rate": 0.25},
     {"name": "In-work", "per": "household", "amount": 5000, "max_age": 17, "min_hours": 20,
      "abates_after": "Family"}]

That makes a chain. Its first credit's threshold and rate set what's to be taken back, rounded down once.
That comes off each credit in turn until it pays nothing, and the rest passes to the next. A credit that
the household doesn't qualify for passes everything on, even if it's the first.

The name has to belong to just one of the scheme's credits, earlier in its list. Neither credit may be
per `adult`, and no two may follow the same one. A scheme that breaks a rule gets 400, with a `field`
that begins with the first faulty credit's place, as in `credits[1].abates_after`.

### The costing
A costing has `baseline`, `proposal` and `cost`. Each scheme has its weighted `tax` before credits, and
all its `credits` in order. Each of those has its `name`, the weighted dollars `paid`, and the weighted
`households` that it pays at least a cent. Dollars have four places, and are never rounded. If a `tax` or
a `paid` would be over $100 trillion, the costing gets 422, and the comparison stays usable.

### Island subtotals
A comparison's tables and a publication's have `island_subtotals`, which is two rows like a region's.
`north_island` is the nine regions from Northland to Wellington, and `south_island` is Tasman, Nelson,
Marlborough, West Coast, Canterbury, Otago and Southland. There's no filter by island.

## What's withheld from advisers
A row's cost is withheld by itself, and its winners, losers and unchanged households are withheld
together. No published figure is rounded or has noise added. "A few" means at least one sample household,
but fewer than `MIN_SAMPLE`.
- A group with fewer than `MIN_SAMPLE` sample households has every figure withheld, even if it's empty.
- A larger group's cost is withheld if just a few of its incomes change. Its counts are withheld if just a
  few win, a few lose or a few are unchanged. A zero is no reason to withhold either. That goes for the
  total too, so three sample losers withhold the whole country's counts.
- If subtracting a table's shown rows from a shown total would leave just a few, the smallest row that
  covers them is also withheld. Winners, losers and unchanged households may each need such a row.
- If a tenth where nobody's income changes then has its counts withheld, every tenth whose counts are
  withheld has its cost withheld too.
- An island's subtotal counts its withheld regions too. Its cost, or its counts, are also withheld if
  subtracting its shown regions would leave just a few. That goes for a large island too, and even if the
  remainder would be a cost of 0. If the total shows that figure, the other island's is then withheld too.
  An empty island doesn't withhold the other, and no region is withheld so that an island can be shown.

A publication never changes, so one that was made under a lower `MIN_SAMPLE` shows what it did then until
an analyst withdraws it. For the same reason, one that an older build saved may have no `island_subtotals`,
or may show a tenth's cost that would now be withheld with its counts.

### What an adviser can still work out
Withholding doesn't make a figure secret, so it suits invented households and wouldn't do for real ones.
An adviser can sometimes work one out:
- **From two breakdowns.** If the only couples are the 10 households in Waikato, and those cover
  Northland's 2, the row for couples uncovers Northland's cost.
- **From two publications.** Waikato may cover Northland in one, and be shown in another. Its size then
  gives Northland's winners in the first.
- **From a remainder of zero.** If the withheld rows have no losers between them, none of them has any.
  With no unchanged households either, every household in a tiny group is known to win.
- **From knowing whom a proposal affects.** Someone who knows that a top-rate rise can't touch the first
  tenth can count it as all unchanged, even though its figures are withheld.
- **From dividing a shown cost by a flat amount.** If each winner is known to gain $500, a cost of
  $850,000 means 1,700 winners, even though the row's counts are withheld.

## What's proved and what's tested
`stet prove` checks the proofs, and `stet test --scripts` runs the tests.

### Proved
These are proved of the calculations in src/model, for every input. Two things that they rely on are only
tested. One is that the routes load the right rows and `MIN_SAMPLE`, and save and send each answer under
the right name. The other is which regions are on which island.

Tax and credits:
- A person's tax is each band's rate on the income in that band. It's never negative or more than the
  income, and before credits, earning more never lowers the tax or leaves less.
- Each credit pays what its formula says, for those who meet its conditions, and on the income that it's
  meant to look at. It's never negative or over its full amount, and never grows when anyone in the
  household earns more for the same hours.
- A chain never takes back more than its first credit's rate on the income over its threshold, and no
  credit shrinks while an earlier one in its chain still pays.
- A credit with no conditions, `first_amount` or `abates_after` pays its `amount` for each recipient,
  less what its own threshold and rate take back, whatever the hours and the other credits.
- A household's net income, and that income adjusted for its size, are as "The model" says.

Comparing:
- Each household has one outcome, with its own weight, region and family type, and its own income
  under each scheme.
- Outcomes are in order of adjusted income and reference, and each is in the tenth that holds the middle
  of its weight. So none is in a higher tenth than a richer one, and no proposal changes its tenth.

The tables, for a comparison that's within the limit of $100 trillion:
- Weighted winners, losers and unchanged households add up exactly to the households' weights, and the
  cost is the weighted change in their incomes.
- Each row has all of its group's households and no others. That it has that group's name is proved for
  the advisers' tables, and only tested for the analysts'.
- Every breakdown adds up to the total's cost, gains, losses, winners, losers and unchanged.
- Each island's figures, but for its average, are the sums of its regions', and the two islands add up to
  the total.
- An average change is within half a cent of the true one.

The costing:
- Each scheme's tax, and each credit's dollars and households, are the exact weighted sums for the group.
  It's refused if a tax or a credit is over $100 trillion, and not otherwise.
- The rise in credits less the rise in tax is its cost. The tables give the same cost for the same
  households.

The advisers' tables:
- Each figure that's shown is the true one, and its group has at least `MIN_SAMPLE` sample households.
- No cost is shown if just a few of its group's incomes change, and no count is shown if just a few win, a
  few lose or a few are unchanged. That goes for the total too.
- Subtracting one breakdown's shown rows, or a shown island, from a shown total never leaves a figure
  that comes from just a few. Nor does subtracting an island's shown regions from it, whether the island
  is shown or is worked out as the total less the other.
- That holds for the counts by tenth even if the adviser also subtracts each tenth that the table's costs
  show to be all unchanged. It doesn't hold if they know that some other way.
- If a tenth where nobody's income changes has its counts withheld, no tenth shows a cost without its
  counts.
- Nothing else is withheld, except to stop those subtractions. In each breakdown, that takes at most one
  more row's cost, and one more row's counts for each of the three counts that needs it. It may take both
  islands' figures.
- Changing only withheld figures changes nothing that's published, as long as each row keeps its numbers
  of sample winners, losers and unchanged households.

None of that makes a withheld figure secret, as "What an adviser can still work out" says.

Comparing never overflows or panics. Nor does tabulating any group of a comparison that's within the
limit, or making the analysts' or the advisers' tables from that.

### Checked at run time
- A comparison is checked against the limit as it's made, and so is a group each time it's tabulated.
- The database refuses any update to a scheme, a population, a household, a comparison, an outcome or a
  publication.
- As a population is committed, the database checks its totals against its households. As a comparison
  is, it checks that each household has one outcome, with the same weight, region and family type.
  No later insert or delete can give either a row more or less. It doesn't check an outcome's incomes or
  tenth, stop a `truncate`, or go back over rows that were saved before these rules were added.

### Only tested
Tests check these, and nothing proves them.
- Which schemes are refused, and which credit is named for it.
- That a costing reads the households of the group that was asked for, and that its `cost` can't overflow.
- That the order of loading makes no difference, that a family type fits the ages, and that a covering
  row is the smallest.
- That drilling by `outcome` picks the households that the tables count. Both take the limits of a
  winner and a loser from one table in src/model/outcomes.stet.
- That no reply to an adviser depends on a withheld cost, or on a comparison that isn't published. Each
  test runs the server with and without the secret, and compares the replies.
- That a token stops working once it's replaced or revoked, even partway through sending a request.
- That no route ignores part of its query. The test finds the routes by itself, and sends each one every
  name that any of them takes, and some that none does.
- That twenty loads and comparisons at once all succeed, and are each saved whole and once, before and
  after `analyze`. The scripts in slow/ time such batches, and send the largest to one core.
- Everything else in HTTP and SQL: roles, drilling down, the replies' fields, retries, crashes and
  races, and that the database's rules refuse bad writes and accept good ones.
- The whole service, against a separate model on 50,000 households (test/full-size.py).
