// What analysts see of a comparison: the tables and the costing for any group, its households, and
// the working for one of them. Nothing is withheld here.
import error
import json { Json }
import sql
import server/db { Page, Tx }
import server/http
import server/verbs { Verbs }
import ./access { Analyst, Bearer, Outcomes }
import ./api { Paging }
import ./comparisons { Comparison }
import ./model/amounts { Dollars, Weighted, WeightedDollars }
import ./model/assessment
import ./model/costing { Costing }
import ./model/household { FamilyType, Household, Region }
import ./model/outcomes { Outcome, Verdict }
import ./model/ranking { Tenth }
import ./model/tallies { Breakdown, Tables, Tally }
import ./model/tax { Scheme }
import ./populations
import ./schemes

pub fn add_routes(edit router: http.Router<Bearer>) {
  router.with(api.whole_population, group => {
    group.query("GET /comparisons/:id/tables", show_tables)
    group.query("GET /comparisons/:id/costing", show_costing)
  })

  router.query("GET /comparisons/:id/households", list_households)
  router.query("GET /comparisons/:id/working", show_working)
}

// ## Groups

// The households that match every field that's given.
pub data Group {
  tenth: Tenth? = none,
  family_type: FamilyType? = none,
  region: Region? = none,
  outcome: Verdict? = none,
}

// An empty filter is refused, and isn't taken for one that was left out.
pub Group is http.Query { null_is_none = false }

fn outcomes_in(analyst: Analyst, id: Int, group: Group) -> sql.Rows<Outcomes> {
  var rows = access.outcomes(analyst).read_only().where("comparison_id = {id}")
  if group.tenth is some(tenth) { rows = rows.where("tenth = {tenth}") }
  if group.family_type is some(family_type) { rows = rows.where("family_type = {family_type}") }
  if group.region is some(region) { rows = rows.where("region = {region}") }
  verdict = group.outcome else return rows
  if verdict.least is some(least) {
    rows = rows.where("proposed_income - baseline_income >= {least}")
  }

  if verdict.most is some(most) {
    rows = rows.where("proposed_income - baseline_income <= {most}")
  }

  rows
}

fn list_households(
  analyst: Analyst,
  edit tx: Tx,
  id: Int,
  group: Group,
  paging: Paging,
) -> Page<Outcome> {
  _ = comparisons.get(analyst, edit tx, id)
  tx.page<Outcome>(outcomes_in(analyst, id, group), "adjusted_income, reference", paging.page())
}

// ## Tables

pub fn tabulate(analyst: Analyst, edit tx: Tx, comparison: Comparison, group: Group) -> Tables {
  tallies.tabulate(tx.all<Outcome>("select * from {outcomes_in(analyst, comparison.id, group)}"))
}

data SampleView { winners: Int, losers: Int, unchanged: Int }

data RowView {
  group: Text,
  households: Weighted,
  winners: Weighted,
  losers: Weighted,
  unchanged: Weighted,
  gains: WeightedDollars,
  losses: WeightedDollars,
  cost: WeightedDollars,
  average_change: Dollars?,
  sample: SampleView,
}

RowView is Json { writes_null = true }

data TablesView is Json {
  total: RowView,
  by_tenth: List<RowView>,
  by_family_type: List<RowView>,
  by_region: List<RowView>,
  island_subtotals: List<RowView>,
}

fn show_tables(analyst: Analyst, edit tx: Tx, id: Int, group: Group) -> TablesView {
  comparison = comparisons.get(analyst, edit tx, id)
  tables_view(tabulate(analyst, edit tx, comparison, group))
}

fn tables_view(tables: Tables) -> TablesView {
  claim never panics

  TablesView {
    total: row_view("all", tables.total),
    by_tenth: row_views(:tenth, tables.by_tenth),
    by_family_type: row_views(:family_type, tables.by_family_type),
    by_region: row_views(:region, tables.by_region),
    island_subtotals: row_views(:island, tables.by_island),
  }
}

fn row_views(breakdown: Breakdown, rows: [Tally]) -> List<RowView> {
  groups = breakdown.groups()
  List.filled_by(rows.size, at => row_view(groups[at], rows[at]))
}

fn row_view(group: Str, tally: Tally) -> RowView {
  RowView {
    group,
    households: tally.households(),
    winners: tally.winners.households,
    losers: tally.losers.households,
    unchanged: tally.unchanged.households,
    gains: tally.winners.change,
    losses: -tally.losers.change,
    cost: tally.cost(),
    average_change: tally.average_change(),
    sample: SampleView {
      winners: tally.winners.sample,
      losers: tally.losers.sample,
      unchanged: tally.unchanged.sample,
    },
  }
}

// ## The costing

fn schemes_of(analyst: Analyst, edit tx: Tx, comparison: Comparison) -> (Scheme, Scheme) {
  baseline = schemes.find(analyst, edit tx, comparison.baseline_id)
    else panic("a comparison's baseline can't be deleted")
  proposal = schemes.find(analyst, edit tx, comparison.proposal_id)
    else panic("a comparison's proposal can't be deleted")
  (baseline, proposal)
}

// An outcome doesn't keep its tax or credits, so they're worked out again from what it came from.
fn show_costing(analyst: Analyst, edit tx: Tx, id: Int, group: Group) -> Costing {
  comparison = comparisons.get(analyst, edit tx, id)
  (baseline, proposal) = schemes_of(analyst, edit tx, comparison)

  // This isn't a join, since Postgres has no statistics for a new comparison, and might then try
  // each outcome against each household.
  references = Set.of(tx.all<Text>("select reference from {outcomes_in(analyst, id, group)}"))
  var households = populations.find_households(analyst, edit tx, comparison.population_id)
    else panic("a comparison's population can't be deleted")
  households.retain(household => references.has(household.reference))

  costing.of(households, baseline, proposal) else fail error.new(
    422,
    "The tax or a credit is too large to add up exactly.",
    code: "too_large",
  )
}

// ## One household's working

// This is in the query, since a reference such as ".." can't be part of a path.
data WorkingQuery is http.Query { reference: Text }

data PersonTax { age: Int, income: Dollars, tax: Dollars }
data CreditWorking { name: Text, full: Dollars, abated: Dollars, paid: Dollars }
data SchemeWorking { people: List<PersonTax>, credits: List<CreditWorking> }
data WorkingView is Json { household: Outcome, baseline: SchemeWorking, proposal: SchemeWorking }

fn show_working(analyst: Analyst, edit tx: Tx, id: Int, query: WorkingQuery) -> WorkingView {
  comparison = comparisons.get(analyst, edit tx, id)
  outcome = error.found(
    tx.one<Outcome>(
      "select * from {outcomes_in(analyst, id, Group {})} where reference = {query.reference}"
    )
  )

  household = populations.find_household(
    analyst,
    edit tx,
    comparison.population_id,
    outcome.reference,
  ) else panic("a comparison's population can't be deleted")
  (baseline, proposal) = schemes_of(analyst, edit tx, comparison)

  WorkingView {
    household: outcome,
    baseline: scheme_working(baseline, household),
    proposal: scheme_working(proposal, household),
  }
}

fn scheme_working(scheme: Scheme, household: Household) -> SchemeWorking {
  payments = assessment.payments(scheme.credits, household)
  SchemeWorking {
    people: household.members.people.map(person => PersonTax {
      age: person.age,
      income: person.income,
      tax: tax.income_tax(scheme.bands, person.income),
    }),
    credits: List.filled_by(payments.size, at => CreditWorking {
      name: scheme.credits[at].name,
      full: payments[at].full,
      abated: payments[at].abated(),
      paid: payments[at].paid(),
    }),
  }
}
