import keys
import server/scenarios
import ./helpers {
  add_population, add_user, compare, four_households, household_json, post_comparison, with_server,
}

with scenarios
with Keys, keys.KeyChecks = helpers.test_keys()

test "a comparison keeps what it was made from, until it's deleted" {
  with_server(() => {
    ann = add_user("ann", :analyst)
    id = compare(ann, four_households())
    expect ann.get("/comparisons").json_at("items")
      == `[{"id":1,"population_id":1,"baseline_id":1,"proposal_id":2}]`

    sources = ["/populations/1", "/schemes/1", "/schemes/2"]
    for path in sources { expect ann.delete(path).status() == 409 }
    expect ann.delete("/comparisons/{id}").status() == 204
    expect ann.get("/comparisons/{id}").status() == 404
    for path in sources { expect ann.delete(path).status() == 204 }
  })
}

test "a comparison of something that doesn't exist is refused" {
  with_server(() => {
    ann = add_user("ann", :analyst)
    _ = compare(ann, four_households())
    for (reply, field) in [
      (post_comparison(ann, 9, 1, 2), "population_id"),
      (post_comparison(ann, 1, 9, 2), "baseline_id"),
      (post_comparison(ann, 1, 1, 9), "proposal_id"),
    ] {
      expect reply.status() == 400 and reply.contains(field)
    }
  })
}

test "a comparison that's too large to add up is refused" {
  with_server(() => {
    ann = add_user("ann", :analyst)
    _ = compare(ann, four_households())
    tycoons = household_json("a", "10000000", "otago", "single", [(30, 1_000_000_000)])
    expect post_comparison(ann, add_population(ann, [tycoons]).int_at("id"), 1, 2).status() == 422
  })
}
