// These tests run the real server beside an empty database, on a simulated network and clock.
import keys
import sql
import tasks
import server/access_test { Customer }
import server/scenarios { Reply, TestClient, anonymous, set_peer, wait }
import server/test_db
import server/two_worlds
import ./scenes/helpers {
  add_population, add_scheme, add_user, admin, compare, compare_family_credits, family_credits,
  flat_20, four_households, post_comparison, publish, run_sql, single, top_rate_30, with_minimum,
  with_server,
}

with scenarios
with Keys, keys.KeyChecks = helpers.test_keys()

// ## Accounts

test "when two admins revoke each other at once, just one of them does" {
  with_server(() => {
    admins = [add_user("al", :admin), add_user("cy", :admin)]
    statuses = tasks.map_index(2, i => admins[i].delete("/accounts/{3 - i}/token").status())
    expect statuses.sorted() == [204, 401]
  })
}

// ## Comparisons

test "when one analyst compares a population as another deletes it, just one of them does" {
  with_server(() => {
    (ann, bo) = (add_user("ann", :analyst), add_user("bo", :analyst))
    _ = ann.delete("/comparisons/{compare(ann, four_households())}")
    statuses = tasks.map_index(2, i => {
      if i == 0 {
        post_comparison(ann, 1, 1, 2).status()
      } else {
        bo.delete("/populations/1").status()
      }
    })

    expect statuses == [201, 409] or statuses == [400, 204]
  })
}

// ## Costings

test "a costing is whole or missing while another analyst deletes its comparison" {
  with_server(() => {
    (ann, bo) = (add_user("ann", :analyst), add_user("bo", :analyst))
    _ = compare_family_credits(ann)
    (costing, deleted) = tasks.all(
      () => ann.get("/comparisons/1/costing"),
      () => ["/comparisons/1", "/populations/1", "/schemes/1"].all(
        path => bo.delete(path).status() == 204
      ),
    )

    expect deleted and (costing.status() == 404 or costing.json_at("cost") == "-153170.0000")
  })
}

// ## What advisers can't work out

// A low minimum keeps the populations small, since these tests try every word that's in them.
fn with_minimum_of_two(scene: fn()) { with_minimum(2, scene) }

// This region's one household is withheld, and Nelson's two cover it. The totals are the same
// whatever is shifted from one to the other.
fn shifted_by(dollars: Int, region: Str) -> List<Text> {
  [
    single("a", 110_000 + dollars, region),
    single("b", 110_000 - dollars, "nelson"),
    single("c", 110_000, "nelson"),
  ]
}

test "nothing that an adviser is sent depends on a withheld cost" {
  set_time_limit(5m)
  region = each("otago", "northland")
  two_worlds.run(with_minimum_of_two, worlds => {
    (ann, vic) = (add_user("ann", :analyst), add_user("vic", :adviser))
    population = worlds.secretly_either(
      owner: ann,
      outsiders: [vic],
      () => add_population(ann, shifted_by(0, region)),
      () => add_population(ann, shifted_by(1_000, region)),
    )

    baseline = add_scheme(ann, flat_20).int_at("id")
    proposal = add_scheme(ann, top_rate_30).int_at("id")
    comparison = post_comparison(ann, population.int_at("id"), baseline, proposal).int_at("id")
    shown = vic.get("/publications/{publish(ann, comparison).int_at("id")}")
    expect shown.json_at("tables.total.cost") == "-300000.0000"
    _ = vic.delete("/schemes/{proposal}")
  })
}

test "an adviser can't tell that a comparison has been made, even from a later publication" {
  set_time_limit(5m)
  two_worlds.run(with_server, worlds => {
    (ann, vic) = (add_user("ann", :analyst), add_user("vic", :adviser))
    _ = worlds.secretly(owner: ann, outsiders: [vic], () => {
      ann.get("/comparisons/{compare(ann, [single("a", 110_000)])}")
    })

    _ = vic.get("/publications")
    _ = publish(ann, compare(ann, [single("a", 5)]))
    _ = vic.delete("/schemes/1")
  })
}

// ## Writes that are sent together

type Addition = populations | comparisons | schemes | publications | accounts
type Analyzed = not_yet | when_empty | when_small

// `at` is the request's place in its batch, so that each publishes a different comparison.
fn Addition.send(self, client: TestClient, at: Int) -> Reply {
  match self {
    :populations => add_population(client, four_households())
    :comparisons => post_comparison(client, 1, 1, 2)
    :schemes => add_scheme(client, flat_20)
    :publications => publish(client, at + 1)
    :accounts => client.post("/accounts", `{"name":"vic","role":"adviser"}`)
  }
}

fn check_batch(batch: [Addition], analyzed: Analyzed, has_keys: Bool) {
  with_server(() => {
    if analyzed is :when_empty { expect run_sql(["analyze"]) == 200 }
    al = add_user("al", :admin)
    _ = compare(al, four_households())
    for _ in 0..(batch.find_last_where(kind => kind is :publications) else 0) {
      _ = post_comparison(al, 1, 1, 2)
    }

    if analyzed is :when_small { expect run_sql(["analyze"]) == 200 }
    replies = tasks.map_index(batch.size, at => {
      batch[at].send(if has_keys { al.with_header("idempotency-key", "{at}") } else { al }, at)
    })

    for reply in replies { expect reply.status() == 201 }

    // A try that's rolled back uses up an id, so a gap shows that work was thrown away.
    for at, kind in batch {
      listed = al.get("/{kind.name}?limit=100").int_at("items.size")
      id = replies[at].int_at("id")
      expect listed - batch.count(other => other == kind) < id <= listed
      for earlier in 0..at {
        expect batch[earlier] != kind or replies[earlier].int_at("id") != id
      }
    }
  })
}

test "twenty writes of one kind each succeed at the first try, whatever Postgres has analyzed" {
  set_time_limit(5m)
  check_batch(List.filled(20, each(Addition.all)), each(Analyzed.all), each(false, true))
}

type Batch = List<Addition> where 2 <= it.size <= 20

test "any mix of writes succeeds at the first try" (
  batch: Batch,
  analyzed: Analyzed,
  has_keys: Bool,
) {
  set_time_limit(5m)
  check_batch(batch, analyzed, has_keys)
}

// Each trip to the database takes a while, so that `second` can begin at any point in `first`.
fn overlap(
  lead: Int,
  first: concurrent fn() -> Reply,
  second: concurrent fn() -> Reply,
) -> (Reply, Reply) {
  _ = tasks.map_index(2, _ => admin().get("/schemes"))  // so that neither has to connect first
  set_peer("sql", :slow(10ms))
  replies = tasks.all(
    () => {
      wait(100ms)
      first()
    },
    () => {
      wait(100ms + 10ms * lead)
      second()
    },
  )

  set_peer("sql", :ok)
  replies
}

test "a comparison and a delete of what it uses are answered as if one came first" {
  set_time_limit(5m)
  (path, field) = each(
    ("/populations/1", "population_id"),
    ("/schemes/1", "baseline_id"),
    ("/schemes/2", "proposal_id"),
  )

  lead = each(-2..8)
  with_server(() => {
    ann = add_user("ann", :analyst)
    _ = ann.delete("/comparisons/{compare(ann, four_households())}")
    (added, deleted) = overlap(lead, () => post_comparison(ann, 1, 1, 2), () => ann.delete(path))
    expect (added.status(), deleted.status()) is (201, 409) | (400, 204)
    expect added.status() == 201 or added.text_at("field") == field
  })
}

test "a publication and a delete of its comparison are answered as if one came first" {
  set_time_limit(5m)
  lead = each(-2..8)
  with_server(() => {
    ann = add_user("ann", :analyst)
    id = compare(ann, four_households())
    (added, deleted) = overlap(lead, () => publish(ann, id), () => ann.delete("/comparisons/{id}"))
    expect (added.status(), deleted.status()) is (201, 409) | (404, 204)
  })
}

test "two admins who end each other's tokens are answered as if one came first" {
  set_time_limit(5m)
  ((method, done), lead) = (each(("POST", 201), ("DELETE", 204)), each(0..6))
  with_server(() => {
    (al, cy) = (add_user("al", :admin), add_user("cy", :admin))
    (by_al, by_cy) = overlap(
      lead,
      () => al.call(method, "/accounts/3/token", ""),
      () => cy.call(method, "/accounts/2/token", ""),
    )

    expect [by_al.status(), by_cy.status()].sorted() == [done, 401]
  })
}

// ## Every route and table

fn set_up_team(name: Str) -> Customer {
  (analyst, adviser) = (add_user("{name} analyst", :analyst), add_user("{name} adviser", :adviser))
  comparison = compare(analyst, [single("{name} household", 110_000), single("{name} other", 5)])
  _ = analyst.get(
    "/comparisons/{comparison}/working?reference={"{name} household".percent_encode()}"
  )
  _ = publish(analyst, comparison)
  _ = publish(analyst, post_comparison(analyst, 1, 1, 2).int_at("id"))
  _ = adviser.get("/publications?after={adviser.get("/publications?limit=1").text_at("next")}")

  // So that the test has something to publish, and something that's free to be deleted.
  _ = compare(analyst, four_households())
  _ = add_population(analyst, four_households())
  _ = analyst.delete("/schemes/{add_scheme(analyst, flat_20, family_credits).int_at("id")}")

  Customer {
    people: [analyst, adviser],
    staff: [admin()],
    staff_only: ["/accounts/*"],
    refused: [
      (adviser, "/* except /publications/* /healthz"),
      (adviser, "POST PUT PATCH DELETE /*"),
    ],
    never_sees: [([adviser], "select reference from household")],
    never_changes: [([adviser], "select * from publication")],
  }
}

// This finds each route by itself, including any that's added later.
test "advisers reach nothing but published tables" {
  set_time_limit(5m)
  access_test.run(with_server, set_up_team, [:shared("/*")], read_rows: test_db.rows)
}

test "a write to an id that nothing has gets 404" {
  with_server(() => {
    _ = publish(admin(), compare(admin(), four_households()))
    for list in ["schemes", "populations", "comparisons", "publications"] {
      expect admin().delete("/{list}/99").status() == 404
    }

    for method in ["POST", "DELETE"] {
      expect admin().call(method, "/accounts/99/token", "").status() == 404
    }
  })
}

test "the database refuses to change anything that an analyst has added" {
  with_server(() => {
    ann = add_user("ann", :analyst)
    _ = publish(ann, compare(ann, four_households()))
    expect run_sql(["update scheme set name = 'other'"]) == 500
    expect run_sql(["update population set name = 'other'"]) == 500
    expect run_sql(["update comparison set proposal_id = 1"]) == 500
    expect run_sql(["update household set weight = 1"]) == 500
    expect run_sql(["update outcome set tenth = 1"]) == 500
    expect run_sql(["update publication set title = 'other'"]) == 500
  })
}

// Saves a copy of the first population's households, under these totals.
fn copy_population(sample: Int, weight: Int) -> Int {
  run_sql([
    "insert into population values (9, 'Copy', {sample}, {weight}::bigint)",
    """
      insert into household select 9, reference, weight, region, family_type, members
      from household where population_id = 1
      """,
  ])
}

test "the database keeps a population's totals equal to its households" {
  with_server(() => {
    _ = add_population(add_user("ann", :analyst), four_households())
    expect copy_population(5, 1000) == 500 and copy_population(4, 1001) == 500
    expect run_sql(["insert into population values (9, 'Empty', 0, 0)"]) == 500
    expect run_sql(["delete from household where reference = 'rich'"]) == 500
    expect run_sql(["insert into household values (1, 'late', 1, 'otago', 'other', '[]')"]) == 500
    expect copy_population(4, 1000) == 200
  })
}

// Saves a copy of the first comparison, with this outcome in place of the rich household's.
fn copy_comparison(reference: Str, weight: Str, region: Str, family_type: Str) -> Int {
  run_sql([
    "insert into comparison values (9, 1, 1, 2)",
    """
      insert into outcome select 9, reference, weight, region, family_type, tenth, 0, 0, 0
      from outcome where comparison_id = 1 and reference <> 'rich'
      """,
    """
      insert into outcome
      select 9, {reference}, {weight}::text::numeric, {region}, {family_type}, 10, 0, 0, 0
      where {reference} <> ''
      """,
  ])
}

test "the database keeps one outcome for each of a comparison's households" {
  with_server(() => {
    _ = compare(add_user("ann", :analyst), four_households())
    for (reference, weight, region, family_type) in [
      ("", "100.25", "auckland", "single"),
      ("stranger", "100.25", "auckland", "single"),
      ("rich", "100.26", "auckland", "single"),
      ("rich", "100.25", "otago", "single"),
      ("rich", "100.25", "auckland", "other"),
    ] {
      expect copy_comparison(reference, weight, region, family_type) == 500
    }

    spare: sql.Statement =
      "insert into outcome values (1, 'spare', 1, 'otago', 'other', 1, 0, 0, 0)"
    expect run_sql([spare]) == 500
    expect run_sql(["insert into comparison values (9, 1, 1, 2)"]) == 500
    expect run_sql(["delete from outcome where reference = 'rich'"]) == 500
    expect copy_comparison("rich", "100.25", "auckland", "single") == 200
  })
}

test "an adviser can't delete anything, even what an analyst could" {
  with_server(() => {
    (ann, vic) = (add_user("ann", :analyst), add_user("vic", :adviser))
    _ = publish(ann, compare(ann, four_households()))
    for path in ["/publications/1", "/comparisons/1", "/populations/1", "/schemes/1"] {
      expect vic.delete(path).status() == 403 and anonymous().get(path).status() == 401
      expect ann.delete(path).status() == 204
    }
  })
}
