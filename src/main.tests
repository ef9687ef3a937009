// These tests run the real server beside an empty database, on a simulated network and clock.
import keys
import sql
import tasks
import server/access_test { Customer }
import server/scenarios { Reply, TestClient, anonymous, kill, set_peer, start, wait }
import server/test_db
import server/two_worlds
import ./model/household { Region }
import ./scenes/helpers {
  Rules, add_population, add_scheme, add_user, admin, as_token_ends, both_islands, column, compare,
  compare_family_credits, compare_groups, compare_one_in_each_region, compare_rise, family_credits,
  flat_19, flat_20, four_households, is_refused_for, post_comparison, publish, run_sql, single,
  top_rate_30, unweighted, with_minimum, with_server,
}

with scenarios
with Keys, keys.KeyChecks = helpers.test_keys()

// ## Accounts

test "when two admins revoke each other at once, just one of them does" {
  with_server(() => {
    admins = [add_user("al", :admin), add_user("cy", :admin)]
    statuses = tasks.map_index(2, i => admins[i].delete("/accounts/{3 - i}/token").status())
    expect statuses.sorted() == [204, 401]
  })
}

// ## Comparisons

test "when one analyst compares a population as another deletes it, just one of them does" {
  with_server(() => {
    (ann, bo) = (add_user("ann", :analyst), add_user("bo", :analyst))
    _ = ann.delete("/comparisons/{compare(ann, four_households())}")
    statuses = tasks.map_index(2, i => {
      if i == 0 {
        post_comparison(ann, 1, 1, 2).status()
      } else {
        bo.delete("/populations/1").status()
      }
    })

    expect statuses == [201, 409] or statuses == [400, 204]
  })
}

// ## Costings

test "a costing is whole or missing while another analyst deletes its comparison" {
  with_server(() => {
    (ann, bo) = (add_user("ann", :analyst), add_user("bo", :analyst))
    _ = compare_family_credits(ann)
    (costing, deleted) = tasks.all(
      () => ann.get("/comparisons/1/costing"),
      () => ["/comparisons/1", "/populations/1", "/schemes/1"].all(
        path => bo.delete(path).status() == 204
      ),
    )

    expect deleted and (costing.status() == 404 or costing.json_at("cost") == "-153170.0000")
  })
}

// ## Publications

// Each of these loses $1,000 and stands for 100 households.
fn losers_in(region: Str, count: Size) -> List<Text> {
  List.filled_by(count, at => single("{region} {at}", 110_000, region))
}

fn three_regions() -> List<Text> {
  losers_in("northland", 2) + losers_in("auckland", 12) + losers_in("waikato", 10)
}

test "an adviser sees published tables, less a small region and the one that covers it" {
  with_server(() => {
    (ann, vic) = (add_user("ann", :analyst), add_user("vic", :adviser))
    comparison = compare(ann, three_regions())
    expect vic.get("/publications").int_at("items.size") == 0

    shown = vic.get("/publications/{publish(ann, comparison).int_at("id")}")
    expect shown.text_at("title") == "A child credit" and shown.int_at("tables.min_sample") == 10
    expect shown.json_at("tables.total")
      == `{"group":"all","cost":-2400000.0000,"winners":0.00,"losers":2400.00,"unchanged":0.00}`
    expect shown.json_at("tables.by_region.0")
      == `{"group":"northland","cost":null,"winners":null,"losers":null,"unchanged":null}`
    expect column(shown, "tables.by_region", "cost").starts_with("null -1200000.0000 null null")
    expect column(shown, "tables.by_region", "losers").starts_with("null 1200.00 null null")
    expect column(shown, "tables.by_family_type", "losers") == "2400.00 null null null null"
    expect column(shown, "tables.by_tenth", "cost").replace("null", "").is_blank()

    expect ann.get("/comparisons/{comparison}/tables").json_at("by_region.0.losers") == "200.00"
  })
}

test "a few winners withhold the counts, and a tiny sample withholds even the total" {
  with_server(() => {
    ann = add_user("ann", :analyst)
    _ = publish(ann, compare(ann, three_regions() + four_households()))
    expect ann.get("/publications/1").json_at("tables.total")
      == `{"group":"all","cost":-150000.0000,"winners":null,"losers":null,"unchanged":null}`

    _ = publish(ann, compare(ann, four_households()))
    expect ann.get("/publications/2").json_at("tables.total")
      == `{"group":"all","cost":null,"winners":null,"losers":null,"unchanged":null}`
  })
}

test "a publication outlasts a restart, and keeps the minimum that it was made under" {
  with_server(() => {
    ann = add_user("ann", :analyst)
    before = ann.get("/publications/{publish(ann, compare(ann, three_regions())).int_at("id")}")
    kill()
    start(["MIN_SAMPLE=2"])
    expect ann.get("/publications/1").body == before.body

    after = ann.get("/publications/{publish(ann, compare(ann, three_regions())).int_at("id")}")
    expect column(after, "tables.by_region", "losers").starts_with("200.00 1200.00 1000.00 null")
  })
}

test "under a minimum of 15, a total of 15 households is shown, and one of 14 isn't" {
  (count, total) = each((14, all_withheld), (15, "150.0000 15.00 0.00 0.00"))
  with_minimum(15, () => {
    ann = add_user("ann", :analyst)
    households = List.filled_by(count, at => unweighted("h{at}", 1_000))
    shown = as_published(ann, compare(ann, households, proposal: Rules { bands: flat_19 }))
    expect figures(shown, "total") == total and shown.int_at("tables.min_sample") == 15
  })
}

test "a comparison is published once, and stays until that's withdrawn" {
  with_server(() => {
    analysts = [add_user("ann", :analyst), add_user("bo", :analyst)]
    (ann, vic) = (analysts[0], add_user("vic", :adviser))
    comparison = compare(ann, four_households())
    expect tasks.map_index(2, i => publish(analysts[i], comparison).status()).sorted() == [201, 409]
    expect publish(ann, 9).status() == 404
    expect ann.delete("/comparisons/{comparison}").status() == 409

    path = "/publications/{vic.get("/publications").int_at("items.0.id")}"
    expect ann.delete(path).status() == 204 and vic.get(path).status() == 404
    expect ann.delete("/comparisons/{comparison}").status() == 204
  })
}

test "a repeated publication gets its first reply even once it's withdrawn, and publishes nothing" {
  with_server(() => {
    ann = add_user("ann", :analyst)
    comparison = compare(ann, four_households())
    first = publish(ann.with_header("idempotency-key", "k"), comparison)
    expect ann.delete("/publications/{first.int_at("id")}").status() == 204

    repeat = publish(ann.with_header("idempotency-key", "k"), comparison)
    expect repeat.status() == 201 and repeat.body == first.body
    expect ann.get("/publications").int_at("items.size") == 0

    expect publish(ann.with_header("idempotency-key", "new"), comparison).status() == 201
    expect ann.get("/publications").int_at("items.size") == 1
  })
}

test "analysts are told which comparison was published, and advisers aren't" {
  with_server(() => {
    (ann, vic) = (add_user("ann", :analyst), add_user("vic", :adviser))
    _ = compare(ann, four_households())
    _ = publish(ann, compare(ann, four_households()))
    for (path, field) in [
      ("/publications", "items.0.comparison_id"),
      ("/publications/1", "comparison_id"),
    ] {
      expect ann.get(path).int_at(field) == 2 and admin().get(path).int_at(field) == 2
      expect vic.get(path).contains("A child credit") and not vic.get(path).contains("comparison")
    }
  })
}

// The cost, winners, losers and unchanged households in one row of a publication.
fn figures(shown: Reply, row: Str) -> Text {
  ["cost", "winners", "losers", "unchanged"]
    .map(figure => shown.json_at("tables.{row}.{figure}"))
    .join(" ")
}

fn tenth(shown: Reply, number: Int) -> Text { figures(shown, "by_tenth.{number - 1}") }

const all_withheld: Str = "null null null null"
const all_unchanged: Str = "0.0000 0.00 0.00 2000.00"

test "a tenth's cost of 0 doesn't give away the top tenth's 3 unchanged households" {
  with_server(() => {
    ann = add_user("ann", :analyst)
    shown = as_published(ann, compare_rise(ann, 183_000))
    for row in ["total", "by_family_type.0", "by_region.1"] {
      expect figures(shown, row) == "-1530000.0000 0.00 1700.00 18300.00"
    }

    for number in 2..=9 { expect tenth(shown, number) == all_unchanged }
    expect tenth(shown, 1) == all_withheld and tenth(shown, 10) == all_withheld

    unpublished = admin().get("/comparisons/1/tables")
    expect unpublished.json_at("by_tenth.0.cost") == "0.0000"
    expect unpublished.json_at("by_tenth.9.cost") == "-1530000.0000"
  })
}

test "a tenth whose counts are shown keeps its cost, while others lose theirs" {
  with_server(() => {
    ann = add_user("ann", :analyst)
    shown = as_published(ann, compare_rise(ann, 163_000))
    expect tenth(shown, 1) == all_withheld and tenth(shown, 9) == all_withheld
    for number in 2..=8 { expect tenth(shown, number) == all_unchanged }
    expect tenth(shown, 10) == "-5500000.0000 0.00 2000.00 0.00"
    expect figures(shown, "total") == "-7030000.0000 0.00 3700.00 16300.00"
  })
}

test "tenths whose counts are withheld keep their costs, if incomes change in each" {
  credit: Str =
    `[{"name":"Low","per":"household","amount":1000,"threshold":10000,"abatement_rate":1}]`
  with_server(() => {
    ann = add_user("ann", :analyst)
    shown = as_published(ann, compare_rise(ann, 183_000, credit))
    expect tenth(shown, 1) == "1000000.0000 null null null"
    expect tenth(shown, 10) == "-1530000.0000 null null null"
    expect figures(shown, "total") == "-530000.0000 1000.00 1700.00 17300.00"
  })
}

test "a rise that takes in exactly the top tenth withholds nothing of any tenth" {
  with_server(() => {
    ann = add_user("ann", :analyst)
    shown = as_published(ann, compare_rise(ann, 180_000))
    for number in 1..=9 { expect tenth(shown, number) == all_unchanged }
    expect tenth(shown, 10) == "-2100000.0000 0.00 2000.00 0.00"
  })
}

// ## Island subtotals

// Publishes a comparison, and returns what an adviser then sees.
fn as_published(analyst: TestClient, comparison: Int) -> Reply {
  add_user("vic", :adviser).get("/publications/{publish(analyst, comparison).int_at("id")}")
}

fn shown_regions(shown: Reply) -> List<Region> {
  Region.all.filter(region => figures(shown, "by_region.{Int(region)}") != all_withheld)
}

const both_islands_published: Text = `[{"group":"north_island","cost":1183000.0000,"winners":2183.00,"losers":500.00,"unchanged":0.00},`
  + `{"group":"south_island","cost":-510000.0000,"winners":90.00,"losers":300.00,"unchanged":300.00}]`

test "a published subtotal counts the regions that are withheld" {
  with_server(() => {
    ann = add_user("ann", :analyst)
    shown = as_published(ann, compare_groups(ann, both_islands))
    expect shown_regions(shown) == [:auckland, :canterbury]
    expect shown.json_at("tables.island_subtotals") == both_islands_published
  })
}

test "an island with every household has the total's figures, and the empty one is withheld" {
  with_server(() => {
    ann = add_user("ann", :analyst)
    shown = as_published(ann, compare_groups(ann, both_islands[..2]))
    for row in ["total", "island_subtotals.0"] {
      expect figures(shown, row) == "1000000.0000 2000.00 500.00 0.00"
    }

    expect figures(shown, "island_subtotals.1") == all_withheld
  })
}

test "two small islands are withheld, though their total is shown" {
  with_server(() => {
    ann = add_user("ann", :analyst)
    shown = as_published(ann, compare_one_in_each_region(ann))
    expect figures(shown, "total") == "16000.0000 16.00 0.00 0.00"
    for at in 0..2 {
      expect figures(shown, "island_subtotals.{at}") == all_withheld
    }
  })
}

// Northland's 2 would be the North less Auckland, or the total less the South and Auckland.
test "neither subtotal gives away a small region whose cover is on the other island" {
  with_server(() => {
    ann = add_user("ann", :analyst)
    comparison = compare_groups(ann, [
      (:northland, 2, "1", 30_000),
      (:auckland, 20, "1", 30_000),
      (:nelson, 10, "1", 30_000),
      (:canterbury, 20, "1", 30_000),
    ])

    shown = as_published(ann, comparison)
    expect figures(shown, "total") == "52000.0000 52.00 0.00 0.00"
    expect shown_regions(shown) == [:auckland, :canterbury]
    for at in 0..2 {
      expect figures(shown, "island_subtotals.{at}") == all_withheld
    }
  })
}

test "a publication that was saved without subtotals gets them only by being published again" {
  with_server(() => {
    ann = add_user("ann", :analyst)
    tables = as_published(ann, compare_groups(ann, both_islands)).json_at("tables")
    older = compare_groups(ann, both_islands)
    expect run_sql([
      """
        insert into publication (comparison_id, title, tables)
        select {older}, title, tables - 'island_subtotals' from publication
        """,
    ]) == 200

    expect not ann.get("/publications/2").contains("island")
    expect ann.get("/publications/2").json_at("tables")
      == tables.replace(`,"island_subtotals":` + both_islands_published, "")
    expect ann.delete("/publications/2").status() == 204
    expect as_published(ann, older).json_at("tables") == tables
  })
}

// ## Queries

test "a filter that's mistyped, empty or on the wrong route is refused" {
  with_server(() => {
    (ann, vic) = (add_user("ann", :analyst), add_user("vic", :adviser))
    _ = publish(ann, compare_rise(ann, 183_000))
    for (path, field) in [
      ("/comparisons/1/tables?regoin=otago", "regoin"),
      ("/comparisons/1/tables?decile=1", "decile"),
      ("/comparisons/1/tables?Region=otago", "Region"),
      ("/comparisons/1/tables?limit=5", "limit"),
      ("/comparisons/1/households?tenth=10&outcom=loser", "outcom"),
      ("/populations/1/households?region=otago", "region"),
      ("/comparisons/1/tables?region=", "region"),
      ("/comparisons/1/tables?region", "region"),
      ("/comparisons/1/households?tenth=", "tenth"),
    ] {
      expect is_refused_for(ann.get(path), field)
    }

    expect is_refused_for(vic.get("/publications/1?region=otago"), "region")
    expect vic.get("/comparisons/1/tables?regoin=otago").status() == 403
    expect anonymous().get("/publications/1?region=otago").status() == 401
    expect anonymous().get("/comparisons/1/tables?regoin=otago").status() == 401
    expect anonymous().get("/healthz?x=1").status() == 200
  })
}

test "a bare ?, a spare &, an escaped name and an empty `after` are harmless" {
  with_server(() => {
    ann = add_user("ann", :analyst)
    _ = compare_rise(ann, 183_000)
    for query in ["tenth=10&", "&&tenth=10", "%74enth=10"] {
      top = ann.get("/comparisons/1/tables?{query}")
      expect top.json_at("total.losers") == "1700.00" and top.json_at("total.unchanged") == "300.00"
      expect top.json_at("total.cost") == "-1530000.0000"
    }

    for query in ["", "&", "after=", "after"] {
      expect column(ann.get("/schemes?{query}"), "items", "id") == "1 2"
    }
  })
}

test "every list takes `after` and `limit`" {
  with_server(() => {
    _ = publish(admin(), compare(admin(), four_households()))
    for list in ["accounts", "schemes", "populations", "comparisons", "publications"] {
      expect admin().get("/{list}?after=&limit=1").int_at("items.size") == 1
    }

    for owner in ["populations", "comparisons"] {
      expect admin().get("/{owner}/1/households?after=&limit=1").int_at("items.size") == 1
    }
  })
}

test "asking to publish one region publishes nothing" {
  with_server(() => {
    ann = add_user("ann", :analyst)
    _ = publish(ann, compare_rise(ann, 183_000))
    _ = compare_rise(ann, 163_000)
    reply = ann.post("/comparisons/2/publication?region=otago", `{"title":"Otago"}`)
    expect is_refused_for(reply, "region")
    expect column(ann.get("/publications"), "items", "id") == "1"
    expect publish(ann, 2).status() == 201
  })
}

// Each route but the health check, with ids that exist in the test below.
fn each_route() -> List<(Text, Text)> {
  scenarios.served_routes()
    .filter(((_, pattern)) => pattern != "/healthz")
    .map(((method, pattern)) => {
      (method, pattern.replace("/accounts/:id", "/accounts/2").replace(":id", "1"))
    })
}

fn saved_rows() -> List<List<Text?>> {
  test_db.rows("""
    select t::text from account t union all select t::text from scheme t
    union all select t::text from population t union all select t::text from comparison t
    union all select t::text from publication t order by 1
    """)
}

// No type can read %ff, so a route that doesn't refuse it has ignored that part of its query. This
// finds each route by itself, including any that's added later.
test "no route ignores any part of its query" {
  filters = ["tenth", "family_type", "region", "outcome"]
  names = ["after", "limit", "reference", "id", "Limit", "regoin", "limit[]", "?limit"]
  with_server(() => {
    ann = add_user("ann", :analyst)
    _ = publish(ann, compare(ann, four_households()))
    before = saved_rows()
    expect each_route().size >= 24
    for (method, path) in each_route() {
      send = if path.ends_with("/working") { "{path}?reference=rich&" } else { "{path}?" }
      for name in names {
        expect is_refused_for(admin().call(method, "{send}{name}=%ff", ""), name)
      }

      for name in filters {
        for value in ["=%ff", "=", ""] {
          expect is_refused_for(admin().call(method, "{send}{name}{value}", ""), name)
        }
      }

      // A value that has no name leaves no field to report.
      nameless = admin().call(method, "{send}=otago", "")
      expect nameless.status() == 400 and nameless.contains("isn't a name")
    }

    expect saved_rows() == before
  })
}

test "on every route, a bad query makes no difference to a 401 or a 403" {
  with_server(() => {
    callers = [anonymous(), add_user("vic", :adviser), add_user("ann", :analyst)]
    for (method, path) in each_route() {
      for caller in callers {
        usual = caller.call(method, path, "").status()
        expected = if usual is 401 | 403 { usual } else { 400 }
        for query in ["regoin=otago", "region="] {
          expect caller.call(method, "{path}?{query}", "").status() == expected
        }
      }
    }
  })
}

test "a token that ends while a bad query is being sent still gets 401" {
  (role, method, path) = each(
    (Role.admin, "POST", "/accounts?x=1"),
    (Role.analyst, "POST", "/schemes?x=1"),
    (Role.analyst, "GET", "/comparisons/1/tables?region="),
    (Role.analyst, "GET", "/schemes?x=1"),
    (Role.adviser, "GET", "/publications?x=1"),
    (Role.adviser, "GET", "/publications/1?region=otago"),
  )

  with_server(() => {
    leaver = add_user("leaver", role)
    expect as_token_ends("DELETE", leaver, method, path, `{}`).status() == 401
  })
}

test "a bad query is refused even under an idempotency key that's been used" {
  with_server(() => {
    ann = add_user("ann", :analyst)
    (keyed, id) = (ann.with_header("idempotency-key", "k"), compare(ann, four_households()))
    expect publish(keyed, id).status() == 201
    reply = keyed.post("/comparisons/{id}/publication?region=otago", `{"title":"A child credit"}`)
    expect is_refused_for(reply, "region")
  })
}

// ## What advisers can't work out

// A low minimum keeps the populations small, since these tests try every word that's in them.
fn with_minimum_of_two(scene: fn()) { with_minimum(2, scene) }

// This region's one household is withheld, and Nelson's two cover it. The totals are the same
// whatever is shifted from one to the other.
fn shifted_by(dollars: Int, region: Str) -> List<Text> {
  [
    single("a", 110_000 + dollars, region),
    single("b", 110_000 - dollars, "nelson"),
    single("c", 110_000, "nelson"),
  ]
}

test "nothing that an adviser is sent depends on a withheld cost" {
  set_time_limit(5m)
  region = each("otago", "northland")
  two_worlds.run(with_minimum_of_two, worlds => {
    (ann, vic) = (add_user("ann", :analyst), add_user("vic", :adviser))
    population = worlds.secretly_either(
      owner: ann,
      outsiders: [vic],
      () => add_population(ann, shifted_by(0, region)),
      () => add_population(ann, shifted_by(1_000, region)),
    )

    baseline = add_scheme(ann, flat_20).int_at("id")
    proposal = add_scheme(ann, top_rate_30).int_at("id")
    comparison = post_comparison(ann, population.int_at("id"), baseline, proposal).int_at("id")
    shown = vic.get("/publications/{publish(ann, comparison).int_at("id")}")
    expect shown.json_at("tables.total.cost") == "-300000.0000"
    _ = vic.delete("/schemes/{proposal}")
  })
}

test "an adviser can't tell that a comparison has been made, even from a later publication" {
  set_time_limit(5m)
  two_worlds.run(with_server, worlds => {
    (ann, vic) = (add_user("ann", :analyst), add_user("vic", :adviser))
    _ = worlds.secretly(owner: ann, outsiders: [vic], () => {
      ann.get("/comparisons/{compare(ann, [single("a", 110_000)])}")
    })

    _ = vic.get("/publications")
    _ = publish(ann, compare(ann, [single("a", 5)]))
    _ = vic.delete("/schemes/1")
  })
}

// ## Writes that are sent together

type Addition = populations | comparisons | schemes | publications | accounts
type Analyzed = not_yet | when_empty | when_small

// `at` is the request's place in its batch, so that each publishes a different comparison.
fn Addition.send(self, client: TestClient, at: Int) -> Reply {
  match self {
    :populations => add_population(client, four_households())
    :comparisons => post_comparison(client, 1, 1, 2)
    :schemes => add_scheme(client, flat_20)
    :publications => publish(client, at + 1)
    :accounts => client.post("/accounts", `{"name":"vic","role":"adviser"}`)
  }
}

fn check_batch(batch: [Addition], analyzed: Analyzed, has_keys: Bool) {
  with_server(() => {
    if analyzed is :when_empty { expect run_sql(["analyze"]) == 200 }
    al = add_user("al", :admin)
    _ = compare(al, four_households())
    for _ in 0..(batch.find_last_where(kind => kind is :publications) else 0) {
      _ = post_comparison(al, 1, 1, 2)
    }

    if analyzed is :when_small { expect run_sql(["analyze"]) == 200 }
    replies = tasks.map_index(batch.size, at => {
      batch[at].send(if has_keys { al.with_header("idempotency-key", "{at}") } else { al }, at)
    })

    for reply in replies { expect reply.status() == 201 }

    // A try that's rolled back uses up an id, so a gap shows that work was thrown away.
    for at, kind in batch {
      listed = al.get("/{kind.name}?limit=100").int_at("items.size")
      id = replies[at].int_at("id")
      expect listed - batch.count(other => other == kind) < id <= listed
      for earlier in 0..at {
        expect batch[earlier] != kind or replies[earlier].int_at("id") != id
      }
    }
  })
}

test "twenty writes of one kind each succeed at the first try, whatever Postgres has analyzed" {
  set_time_limit(5m)
  check_batch(List.filled(20, each(Addition.all)), each(Analyzed.all), each(false, true))
}

type Batch = List<Addition> where 2 <= it.size <= 20

test "any mix of writes succeeds at the first try" (
  batch: Batch,
  analyzed: Analyzed,
  has_keys: Bool,
) {
  set_time_limit(5m)
  check_batch(batch, analyzed, has_keys)
}

// Each trip to the database takes a while, so that `second` can begin at any point in `first`.
fn overlap(
  lead: Int,
  first: concurrent fn() -> Reply,
  second: concurrent fn() -> Reply,
) -> (Reply, Reply) {
  _ = tasks.map_index(2, _ => admin().get("/schemes"))  // so that neither has to connect first
  set_peer("sql", :slow(10ms))
  replies = tasks.all(
    () => {
      wait(100ms)
      first()
    },
    () => {
      wait(100ms + 10ms * lead)
      second()
    },
  )

  set_peer("sql", :ok)
  replies
}

test "a comparison and a delete of what it uses are answered as if one came first" {
  set_time_limit(5m)
  (path, field) = each(
    ("/populations/1", "population_id"),
    ("/schemes/1", "baseline_id"),
    ("/schemes/2", "proposal_id"),
  )

  lead = each(-2..8)
  with_server(() => {
    ann = add_user("ann", :analyst)
    _ = ann.delete("/comparisons/{compare(ann, four_households())}")
    (added, deleted) = overlap(lead, () => post_comparison(ann, 1, 1, 2), () => ann.delete(path))
    expect (added.status(), deleted.status()) is (201, 409) | (400, 204)
    expect added.status() == 201 or added.text_at("field") == field
  })
}

test "a publication and a delete of its comparison are answered as if one came first" {
  set_time_limit(5m)
  lead = each(-2..8)
  with_server(() => {
    ann = add_user("ann", :analyst)
    id = compare(ann, four_households())
    (added, deleted) = overlap(lead, () => publish(ann, id), () => ann.delete("/comparisons/{id}"))
    expect (added.status(), deleted.status()) is (201, 409) | (404, 204)
  })
}

test "two admins who end each other's tokens are answered as if one came first" {
  set_time_limit(5m)
  ((method, done), lead) = (each(("POST", 201), ("DELETE", 204)), each(0..6))
  with_server(() => {
    (al, cy) = (add_user("al", :admin), add_user("cy", :admin))
    (by_al, by_cy) = overlap(
      lead,
      () => al.call(method, "/accounts/3/token", ""),
      () => cy.call(method, "/accounts/2/token", ""),
    )

    expect [by_al.status(), by_cy.status()].sorted() == [done, 401]
  })
}

// ## Every route and table

fn set_up_team(name: Str) -> Customer {
  (analyst, adviser) = (add_user("{name} analyst", :analyst), add_user("{name} adviser", :adviser))
  comparison = compare(analyst, [single("{name} household", 110_000), single("{name} other", 5)])
  _ = analyst.get(
    "/comparisons/{comparison}/working?reference={"{name} household".percent_encode()}"
  )
  _ = publish(analyst, comparison)
  _ = publish(analyst, post_comparison(analyst, 1, 1, 2).int_at("id"))
  _ = adviser.get("/publications?after={adviser.get("/publications?limit=1").text_at("next")}")

  // So that the test has something to publish, and something that's free to be deleted.
  _ = compare(analyst, four_households())
  _ = add_population(analyst, four_households())
  _ = analyst.delete("/schemes/{add_scheme(analyst, flat_20, family_credits).int_at("id")}")

  Customer {
    people: [analyst, adviser],
    staff: [admin()],
    staff_only: ["/accounts/*"],
    refused: [
      (adviser, "/* except /publications/* /healthz"),
      (adviser, "POST PUT PATCH DELETE /*"),
    ],
    never_sees: [([adviser], "select reference from household")],
    never_changes: [([adviser], "select * from publication")],
  }
}

// This finds each route by itself, including any that's added later.
test "advisers reach nothing but published tables" {
  set_time_limit(5m)
  access_test.run(with_server, set_up_team, [:shared("/*")], read_rows: test_db.rows)
}

test "a write to an id that nothing has gets 404" {
  with_server(() => {
    _ = publish(admin(), compare(admin(), four_households()))
    for list in ["schemes", "populations", "comparisons", "publications"] {
      expect admin().delete("/{list}/99").status() == 404
    }

    for method in ["POST", "DELETE"] {
      expect admin().call(method, "/accounts/99/token", "").status() == 404
    }
  })
}

test "the database refuses to change anything that an analyst has added" {
  with_server(() => {
    ann = add_user("ann", :analyst)
    _ = publish(ann, compare(ann, four_households()))
    expect run_sql(["update scheme set name = 'other'"]) == 500
    expect run_sql(["update population set name = 'other'"]) == 500
    expect run_sql(["update comparison set proposal_id = 1"]) == 500
    expect run_sql(["update household set weight = 1"]) == 500
    expect run_sql(["update outcome set tenth = 1"]) == 500
    expect run_sql(["update publication set title = 'other'"]) == 500
  })
}

// Saves a copy of the first population's households, under these totals.
fn copy_population(sample: Int, weight: Int) -> Int {
  run_sql([
    "insert into population values (9, 'Copy', {sample}, {weight}::bigint)",
    """
      insert into household select 9, reference, weight, region, family_type, members
      from household where population_id = 1
      """,
  ])
}

test "the database keeps a population's totals equal to its households" {
  with_server(() => {
    _ = add_population(add_user("ann", :analyst), four_households())
    expect copy_population(5, 1000) == 500 and copy_population(4, 1001) == 500
    expect run_sql(["insert into population values (9, 'Empty', 0, 0)"]) == 500
    expect run_sql(["delete from household where reference = 'rich'"]) == 500
    expect run_sql(["insert into household values (1, 'late', 1, 'otago', 'other', '[]')"]) == 500
    expect copy_population(4, 1000) == 200
  })
}

// Saves a copy of the first comparison, with this outcome in place of the rich household's.
fn copy_comparison(reference: Str, weight: Str, region: Str, family_type: Str) -> Int {
  run_sql([
    "insert into comparison values (9, 1, 1, 2)",
    """
      insert into outcome select 9, reference, weight, region, family_type, tenth, 0, 0, 0
      from outcome where comparison_id = 1 and reference <> 'rich'
      """,
    """
      insert into outcome
      select 9, {reference}, {weight}::text::numeric, {region}, {family_type}, 10, 0, 0, 0
      where {reference} <> ''
      """,
  ])
}

test "the database keeps one outcome for each of a comparison's households" {
  with_server(() => {
    _ = compare(add_user("ann", :analyst), four_households())
    for (reference, weight, region, family_type) in [
      ("", "100.25", "auckland", "single"),
      ("stranger", "100.25", "auckland", "single"),
      ("rich", "100.26", "auckland", "single"),
      ("rich", "100.25", "otago", "single"),
      ("rich", "100.25", "auckland", "other"),
    ] {
      expect copy_comparison(reference, weight, region, family_type) == 500
    }

    spare: sql.Statement =
      "insert into outcome values (1, 'spare', 1, 'otago', 'other', 1, 0, 0, 0)"
    expect run_sql([spare]) == 500
    expect run_sql(["insert into comparison values (9, 1, 1, 2)"]) == 500
    expect run_sql(["delete from outcome where reference = 'rich'"]) == 500
    expect copy_comparison("rich", "100.25", "auckland", "single") == 200
  })
}

test "an adviser can't delete anything, even what an analyst could" {
  with_server(() => {
    (ann, vic) = (add_user("ann", :analyst), add_user("vic", :adviser))
    _ = publish(ann, compare(ann, four_households()))
    for path in ["/publications/1", "/comparisons/1", "/populations/1", "/schemes/1"] {
      expect vic.delete(path).status() == 403 and anonymous().get(path).status() == 401
      expect ann.delete(path).status() == 204
    }
  })
}
