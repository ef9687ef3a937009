import keys
import server/scenarios
import ./helpers {
  add_population, add_user, five_households, four_households, household_json, is_refused_for,
  single, with_server,
}

with scenarios
with Keys, keys.KeyChecks = helpers.test_keys()

test "a population reads back as it was loaded, until it's deleted" {
  with_server(() => {
    ann = add_user("ann", :analyst)
    id = add_population(ann, four_households()).int_at("id")
    expect ann.get("/populations").json_at("items.0")
      == `{"id":1,"name":"A sample","sample_households":4,"households":1000.00}`

    first = ann.get("/populations/{id}/households?limit=3")
    rest = ann.get("/populations/{id}/households?after={first.text_at("next")}")
    expect first.int_at("items.size") == 3
    expect rest.json_at("items")
      == `[{"reference":"rich","weight":100.25,"region":"auckland",`
        + `"family_type":"single","people":[{"age":50,"income":150000.00}]}]`

    expect ann.delete("/populations/{id}").status() == 204
    expect ann.get("/populations/{id}").status() == 404
    expect ann.get("/populations/{id}/households").status() == 404
  })
}

test "one bad household refuses the whole population, and is pointed out" {
  with_server(() => {
    ann = add_user("ann", :analyst)
    for (bad, field) in [
      (single("a", 5), "reference"),
      (single("b", 5, "narnia"), "region"),
      (single("b", 1_000_000_001), "people[0].income"),
      (household_json("b", "0", "otago", "single", [(30, 5)]), "weight"),
      (household_json("b", "1.005", "otago", "single", [(30, 5)]), "weight"),
      (household_json("b", "1", "otago", "couple", [(30, 5)]), "family_type"),
      (household_json("b", "1", "otago", "other", []), "people"),
    ] {
      reply = add_population(ann, [single("a", 5), bad])
      expect reply.status() == 400 and reply.contains("households[1].{field}")
    }

    expect add_population(ann, []).status() == 400
    expect ann.get("/populations").int_at("items.size") == 0
  })
}

test "a household of 21 people is refused" {
  with_server(() => {
    ann = add_user("ann", :analyst)
    crowd = household_json("a", "1", "otago", "other", List.filled(21, (40, 0)))
    expect is_refused_for(add_population(ann, [crowd]), "households[0].people")
    expect ann.get("/populations").int_at("items.size") == 0
  })
}

test "a population is loaded whole and once, even if the server crashes or a reply is lost" {
  set_time_limit(120s)
  with_server(() => {
    ann = add_user("ann", :analyst).with_header("idempotency-key", "k")
    _ = simulate(() => add_population(ann, four_households()))
    id = add_population(ann, four_households()).int_at("id")
    expect ann.get("/populations").int_at("items.size") == 1
    expect ann.get("/populations/{id}/households").int_at("items.size") == 4
  })
}

test "a load whose connection to the database goes silent can be repeated straight away" {
  with_server(() => {
    ann = add_user("ann", :analyst).with_header("idempotency-key", "k")
    _ = simulate(replay: "stalled(sql_request, 10)", () => add_population(ann, four_households()))
    expect add_population(ann, four_households()).status() == 201
    expect ann.get("/populations").int_at("items.size") == 1
  })
}

test "hours are shown back only if they were given, and have to be whole hours of a week" {
  with_server(() => {
    ann = add_user("ann", :analyst)
    _ = add_population(ann, five_households)
    expect ann.get("/populations/1/households").json_at("items.0.people")
      == `[{"age":30,"income":50000.00,"hours":20},{"age":2,"income":0.00},{"age":3,"income":0.00}]`

    for hours in ["169", "-1", "20.5"] {
      reply = add_population(ann, [five_households[0].replace(":20}", ":{hours}}")])
      expect is_refused_for(reply, "households[0].people[0].hours")
    }

    for hours in [0, 168] {
      id = add_population(ann, [five_households[0].replace(":20}", ":{hours}}")]).int_at("id")
      expect ann.get("/populations/{id}/households").int_at("items.0.people.0.hours") == hours
    }
  })
}
