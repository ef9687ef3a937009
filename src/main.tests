// Scenes about all the routes together. The others are in scenes/, by subject.
import keys
import server/access_test { Customer }
import server/scenarios { anonymous }
import server/test_db
import server/two_worlds
import ./scenes/helpers {
  add_population, add_scheme, add_user, admin, compare, family_credits, flat_20, four_households,
  post_comparison, publish, single, top_rate_30, with_minimum, with_server,
}

with scenarios
with Keys, keys.KeyChecks = helpers.test_keys()

// ## What advisers can't work out

// A low minimum keeps the populations small, since these tests try every word that's in them.
fn with_minimum_of_two(scene: fn()) { with_minimum(2, scene) }

// This region's one household is withheld, and Nelson's two cover it. The totals are the same
// whatever is shifted from one to the other.
fn shifted_by(dollars: Int, region: Str) -> List<Text> {
  [
    single("a", 110_000 + dollars, region),
    single("b", 110_000 - dollars, "nelson"),
    single("c", 110_000, "nelson"),
  ]
}

test "nothing that an adviser is sent depends on a withheld cost" {
  set_time_limit(5m)
  region = each("otago", "northland")
  two_worlds.run(with_minimum_of_two, worlds => {
    (ann, vic) = (add_user("ann", :analyst), add_user("vic", :adviser))
    population = worlds.secretly_either(
      owner: ann,
      outsiders: [vic],
      () => add_population(ann, shifted_by(0, region)),
      () => add_population(ann, shifted_by(1_000, region)),
    )

    baseline = add_scheme(ann, flat_20).int_at("id")
    proposal = add_scheme(ann, top_rate_30).int_at("id")
    comparison = post_comparison(ann, population.int_at("id"), baseline, proposal).int_at("id")
    shown = vic.get("/publications/{publish(ann, comparison).int_at("id")}")
    expect shown.json_at("tables.total.cost") == "-300000.0000"
    _ = vic.delete("/schemes/{proposal}")
  })
}

test "an adviser can't tell that a comparison has been made, even from a later publication" {
  set_time_limit(5m)
  two_worlds.run(with_server, worlds => {
    (ann, vic) = (add_user("ann", :analyst), add_user("vic", :adviser))
    _ = worlds.secretly(owner: ann, outsiders: [vic], () => {
      ann.get("/comparisons/{compare(ann, [single("a", 110_000)])}")
    })

    _ = vic.get("/publications")
    _ = publish(ann, compare(ann, [single("a", 5)]))
    _ = vic.delete("/schemes/1")
  })
}

// ## Every route

fn set_up_team(name: Str) -> Customer {
  (analyst, adviser) = (add_user("{name} analyst", :analyst), add_user("{name} adviser", :adviser))
  comparison = compare(analyst, [single("{name} household", 110_000), single("{name} other", 5)])
  _ = analyst.get(
    "/comparisons/{comparison}/working?reference={"{name} household".percent_encode()}"
  )
  _ = publish(analyst, comparison)
  _ = publish(analyst, post_comparison(analyst, 1, 1, 2).int_at("id"))
  _ = adviser.get("/publications?after={adviser.get("/publications?limit=1").text_at("next")}")

  // So that the test has something to publish, and something that's free to be deleted.
  _ = compare(analyst, four_households())
  _ = add_population(analyst, four_households())
  _ = analyst.delete("/schemes/{add_scheme(analyst, flat_20, family_credits).int_at("id")}")

  Customer {
    people: [analyst, adviser],
    staff: [admin()],
    staff_only: ["/accounts/*"],
    refused: [
      (adviser, "/* except /publications/* /healthz"),
      (adviser, "POST PUT PATCH DELETE /*"),
    ],
    never_sees: [([adviser], "select reference from household")],
    never_changes: [([adviser], "select * from publication")],
  }
}

// This finds each route by itself, including any that's added later.
test "advisers reach nothing but published tables" {
  set_time_limit(5m)
  access_test.run(with_server, set_up_team, [:shared("/*")], read_rows: test_db.rows)
}

test "a write to an id that nothing has gets 404" {
  with_server(() => {
    _ = publish(admin(), compare(admin(), four_households()))
    for list in ["schemes", "populations", "comparisons", "publications"] {
      expect admin().delete("/{list}/99").status() == 404
    }

    for method in ["POST", "DELETE"] {
      expect admin().call(method, "/accounts/99/token", "").status() == 404
    }
  })
}

test "an adviser can't delete anything, even what an analyst could" {
  with_server(() => {
    (ann, vic) = (add_user("ann", :analyst), add_user("vic", :adviser))
    _ = publish(ann, compare(ann, four_households()))
    for path in ["/publications/1", "/comparisons/1", "/populations/1", "/schemes/1"] {
      expect vic.delete(path).status() == 403 and anonymous().get(path).status() == 401
      expect ann.delete(path).status() == 204
    }
  })
}
