// What the scenes share. A scene runs the real server beside an empty database, on a simulated
// network and clock.
import json
import keys { FakeKeys }
import sql
import tasks
import server/db { Schema }
import server/scenarios { Reply, TestClient, as_user, wait }
import server/test_db
import ../access { Role }
import ../database
import ../main
import ../model/household { Region }

// ## The server and its users

const admin_token: Str = "the admin's token for tests"

// The test database accepts any client, so its password is empty.
pub fn test_keys() -> FakeKeys {
  FakeKeys.with_keys([("DATABASE_URL", "".bytes), ("ADMIN_TOKEN", admin_token.bytes)])
}

pub fn with_server(scene: fn()) { test_db.run(main.main, database.Migrations.steps, scene) }

pub fn with_minimum(min_sample: Int, scene: fn()) {
  test_db.run(main.main, database.Migrations.steps, settings: ["MIN_SAMPLE={min_sample}"], scene)
}

pub fn with_token(name: Str, token: Str) -> TestClient {
  as_user(name).with_header("authorization", "Bearer {token}")
}

pub fn admin() -> TestClient { with_token("admin", admin_token) }

pub fn add_user(name: Str, role: Role) -> TestClient {
  body = json.object().text("name", name).text("role", role.name).finish()
  id = admin().post("/accounts", body).int_at("id")
  with_token(name, admin().post("/accounts/{id}/token", "").text_at("token"))
}

// Sends a request whose body is still on its way when an admin ends account 2's token, by this
// method.
pub fn as_token_ends(ending: Str, user: TestClient, method: Str, path: Str, body: Str) -> Reply {
  (ended, late) = tasks.all(
    () => {
      wait(100ms)
      admin().call(ending, "/accounts/2/token", "")
    },
    () => user.with_slow_body(1s).call(method, path, body),
  )

  expect ended.status() == if ending == "POST" { 201 } else { 204 }
  late
}

// ## Households

// `people` has each one's age and income.
pub fn household_json(
  reference: Str,
  weight: Str,
  region: Str,
  family: Str,
  people: [(Int, Int)],
) -> Text {
  members = people.map(((age, income)) => "\{\"age\":{age},\"income\":{income}}").join(",")
  """
    \{"reference":"{reference}","weight":{weight},"region":"{region}",
    "family_type":"{family}","people":[{members}]}
    """
}

pub fn single(reference: Str, income: Int, region: Str = "otago") -> Text {
  household_json(reference, "100", region, "single", [(30, income)])
}

// A single person who stands for just one household.
pub fn unweighted(reference: Str, income: Int) -> Text {
  household_json(reference, "1", "otago", "single", [(40, income)])
}

pub fn four_households() -> List<Text> {
  [
    household_json("rich", "100.25", "auckland", "single", [(50, 150_000)]),
    household_json("family", "300.5", "auckland", "couple_with_children", [
      (40, 50_000),
      (38, 0),
      (4, 0),
    ]),
    household_json("parent", "200", "otago", "sole_parent", [(30, 20_000), (15, 0), (2, 0)]),
    household_json("pair", "399.25", "otago", "couple", [(60, 40_000), (60, 40_000)]),
  ]
}

pub const five_households: List<Text> = [
  `{"reference":"a","weight":100,"region":"otago","family_type":"sole_parent","people":[`
    + `{"age":30,"income":50000,"hours":20},{"age":2},{"age":3}]}`,
  `{"reference":"b","weight":200,"region":"auckland","family_type":"couple_with_children","people":[`
    + `{"age":40,"income":60000,"hours":12},{"age":38,"income":20000,"hours":8},{"age":17}]}`,
  `{"reference":"c","weight":50.5,"region":"otago","family_type":"sole_parent","people":[`
    + `{"age":45,"income":30000,"hours":19},{"age":16,"income":4000,"hours":10}]}`,
  `{"reference":"d","weight":300,"region":"auckland","family_type":"couple","people":[`
    + `{"age":64,"income":46000,"hours":30},{"age":65,"income":30000,"hours":40}]}`,
  `{"reference":"e","weight":10,"region":"auckland","family_type":"other","people":[`
    + `{"age":50,"income":70000.03,"hours":40},{"age":25,"income":10000,"hours":29},{"age":0}]}`,
]

// ## Schemes

// A scheme's two lists, as JSON.
pub data Rules { bands: Text, credits: Text = "[]" }

pub const no_tax: Str = `[{"from":0,"rate":0}]`
pub const flat_19: Str = `[{"from":0,"rate":0.19}]`
pub const flat_20: Str = `[{"from":0,"rate":0.2}]`
pub const top_rate_30: Str = `[{"from":0,"rate":0.2},{"from":100000,"rate":0.3}]`

pub const child_credit: Str =
  `[{"name":"Child","per":"child","amount":5000,"threshold":40000,"abatement_rate":0.25}]`

pub const family_credits: Text =
  `[{"name":"Family","per":"child","amount":6000,"first_amount":7500,`
    + `"threshold":40000,"abatement_rate":0.25},`
    + `{"name":"In-work","per":"household","amount":5000,"max_age":17,"min_hours":20,`
    + `"family_types":["sole_parent","couple_with_children"],"abates_after":"Family"},`
    + `{"name":"Infant","per":"child","amount":4000,"max_age":2,"abates_after":"In-work"},`
    + `{"name":"Earner","per":"adult","amount":520,"min_age":25,"max_age":64,"min_hours":30,`
    + `"threshold":44000,"abatement_rate":0.13}]`

// ## Requests

pub fn add_scheme(analyst: TestClient, bands: Str, credits: Str = "[]") -> Reply {
  analyst.post("/schemes", `{"name":"A scheme","bands":` + bands + `,"credits":` + credits + `}`)
}

pub fn add_population(analyst: TestClient, households: [Text]) -> Reply {
  analyst.post("/populations", `{"name":"A sample","households":[` + households.join(",") + `]}`)
}

pub fn post_comparison(
  analyst: TestClient,
  population: Int,
  baseline: Int,
  proposal: Int,
) -> Reply {
  body = json.object()
    .int("population_id", population)
    .int("baseline_id", baseline)
    .int("proposal_id", proposal)
  analyst.post("/comparisons", body.finish())
}

pub fn publish(analyst: TestClient, comparison: Int) -> Reply {
  analyst.post("/comparisons/{comparison}/publication", `{"title":"A child credit"}`)
}

// ## Whole comparisons

// Loads the households, adds both schemes, and returns their comparison's id. The usual proposal
// pays for a child credit by a higher top rate.
pub fn compare(
  analyst: TestClient,
  households: [Text],
  baseline: Rules = Rules { bands: flat_20 },
  proposal: Rules = Rules { bands: top_rate_30, credits: child_credit },
) -> Int {
  population_id = add_population(analyst, households).int_at("id")
  baseline_id = add_scheme(analyst, baseline.bands, baseline.credits).int_at("id")
  proposal_id = add_scheme(analyst, proposal.bands, proposal.credits).int_at("id")
  post_comparison(analyst, population_id, baseline_id, proposal_id).int_at("id")
}

// The proposal taxes a cent more of each dollar, and raises Family's threshold.
pub fn compare_family_credits(analyst: TestClient) -> Int {
  raised = family_credits.replace(`"threshold":40000`, `"threshold":44000`)
  compare(
    analyst,
    five_households,
    baseline: Rules { bands: flat_20, credits: family_credits },
    proposal: Rules { bands: `[{"from":0,"rate":0.21}]`, credits: raised },
  )
}

// Compares a flat 20% with 30% on income over `from`. The households' incomes are $1,000, $2,000
// and so on to $200,000, so each tenth has 20 of them.
pub fn compare_rise(analyst: TestClient, from: Int, credits: Str = "[]") -> Int {
  households = List.filled_by(200, at => {
    household_json("h{at}", "100", "auckland", "single", [(40, 1_000 * (at + 1))])
  })

  bands = top_rate_30.replace("100000", "{from}")
  compare(analyst, households, proposal: Rules { bands, credits })
}

// Each group has its region, its number of households, and the weight and income of each. An income
// of $30,000 gains $1,000, one of $40,000 is unchanged, and one of $60,000 loses $2,000.
pub fn compare_groups(analyst: TestClient, groups: [(Region, Size, Str, Int)]) -> Int {
  households = groups.flat_map(((region, count, weight, income)) => {
    List.filled_by(count, at => {
      household_json("{region.name} {income} {at}", weight, region.name, "single", [(40, income)])
    })
  })

  proposal = Rules { bands: `[{"from":0,"rate":0.1},{"from":20000,"rate":0.3}]` }
  compare(analyst, households, proposal: proposal)
}

pub const both_islands: List<(Region, Size, Str, Int)> = [
  (:auckland, 20, "100", 30_000),
  (:auckland, 10, "50", 60_000),
  (:northland, 6, "10.5", 30_000),
  (:wellington, 6, "20", 30_000),
  (:canterbury, 10, "30", 40_000),
  (:canterbury, 12, "25", 60_000),
  (:nelson, 5, "10", 30_000),
  (:marlborough, 5, "8", 30_000),
]

pub fn compare_one_in_each_region(analyst: TestClient) -> Int {
  compare_groups(analyst, Region.all.map(region => (region, 1, "1", 30_000)))
}

// ## Replies and the database

pub fn is_refused_for(reply: Reply, field: Str) -> Bool {
  reply.status() == 400 and reply.text_at("field") == field
}

// One field of each item in a list, with spaces between them.
pub fn column(reply: Reply, list: Str, field: Str) -> Text {
  List
    .filled_by(reply.int_at("{list}.size"), at => reply.json_at("{list}.{at}.{field}"))
    .join(" ")
    .replace(`"`, "")
}

// Sends these straight to the database, as one transaction. Returns 200 if it commits, or else the
// status that a route would fail with.
pub fn run_sql(statements: [sql.Statement]) -> Int {
  with db.Pool = db.new_pool(), db.Db = test_db.of_scene() {
    db.transaction(tx => for statement in statements { _ = tx.execute(statement) }) catch e {
      return e.status
    }
  }

  200
}
