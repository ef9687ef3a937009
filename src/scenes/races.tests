// Requests that are sent together, whichever modules serve them.
import keys
import tasks
import server/scenarios { Reply, TestClient, set_peer, wait }
import ./helpers {
  add_population, add_scheme, add_user, admin, compare, compare_family_credits, flat_20,
  four_households, post_comparison, publish, run_sql, with_server,
}

with scenarios
with Keys, keys.KeyChecks = helpers.test_keys()

// ## Batches

type Addition = populations | comparisons | schemes | publications | accounts
type Analyzed = not_yet | when_empty | when_small

// `at` is the request's place in its batch, so that each publishes a different comparison.
fn Addition.send(self, client: TestClient, at: Int) -> Reply {
  match self {
    :populations => add_population(client, four_households())
    :comparisons => post_comparison(client, 1, 1, 2)
    :schemes => add_scheme(client, flat_20)
    :publications => publish(client, at + 1)
    :accounts => client.post("/accounts", `{"name":"vic","role":"adviser"}`)
  }
}

fn check_batch(batch: [Addition], analyzed: Analyzed, has_keys: Bool) {
  with_server(() => {
    if analyzed is :when_empty { expect run_sql(["analyze"]) == 200 }
    al = add_user("al", :admin)
    _ = compare(al, four_households())
    for _ in 0..(batch.find_last_where(kind => kind is :publications) else 0) {
      _ = post_comparison(al, 1, 1, 2)
    }

    if analyzed is :when_small { expect run_sql(["analyze"]) == 200 }
    replies = tasks.map_index(batch.size, at => {
      batch[at].send(if has_keys { al.with_header("idempotency-key", "{at}") } else { al }, at)
    })

    for reply in replies { expect reply.status() == 201 }

    // A try that's rolled back uses up an id, so a gap shows that work was thrown away.
    for at, kind in batch {
      listed = al.get("/{kind.name}?limit=100").int_at("items.size")
      id = replies[at].int_at("id")
      expect listed - batch.count(other => other == kind) < id <= listed
      for earlier in 0..at {
        expect batch[earlier] != kind or replies[earlier].int_at("id") != id
      }
    }
  })
}

type Batch = List<Addition> where 2 <= it.size <= 20

test "twenty writes of one kind each succeed at the first try, whatever Postgres has analyzed" {
  set_time_limit(5m)
  check_batch(List.filled(20, each(Addition.all)), each(Analyzed.all), each(false, true))
}

test "any mix of writes succeeds at the first try" (
  batch: Batch,
  analyzed: Analyzed,
  has_keys: Bool,
) {
  set_time_limit(5m)
  check_batch(batch, analyzed, has_keys)
}

// ## Requests that need the same row

// Each trip to the database takes a while, so that `second` can begin at any point in `first`.
fn overlap(
  lead: Int,
  first: concurrent fn() -> Reply,
  second: concurrent fn() -> Reply,
) -> (Reply, Reply) {
  _ = tasks.map_index(2, _ => admin().get("/schemes"))  // so that neither has to connect first
  set_peer("sql", :slow(10ms))
  replies = tasks.all(
    () => {
      wait(100ms)
      first()
    },
    () => {
      wait(100ms + 10ms * lead)
      second()
    },
  )

  set_peer("sql", :ok)
  replies
}

test "when one analyst compares a population as another deletes it, just one of them does" {
  with_server(() => {
    (ann, bo) = (add_user("ann", :analyst), add_user("bo", :analyst))
    _ = ann.delete("/comparisons/{compare(ann, four_households())}")
    statuses = tasks.map_index(2, i => {
      if i == 0 {
        post_comparison(ann, 1, 1, 2).status()
      } else {
        bo.delete("/populations/1").status()
      }
    })

    expect statuses == [201, 409] or statuses == [400, 204]
  })
}

test "a comparison and a delete of what it uses are answered as if one came first" {
  set_time_limit(5m)
  (path, field) = each(
    ("/populations/1", "population_id"),
    ("/schemes/1", "baseline_id"),
    ("/schemes/2", "proposal_id"),
  )

  lead = each(-2..8)
  with_server(() => {
    ann = add_user("ann", :analyst)
    _ = ann.delete("/comparisons/{compare(ann, four_households())}")
    (added, deleted) = overlap(lead, () => post_comparison(ann, 1, 1, 2), () => ann.delete(path))
    expect (added.status(), deleted.status()) is (201, 409) | (400, 204)
    expect added.status() == 201 or added.text_at("field") == field
  })
}

test "a publication and a delete of its comparison are answered as if one came first" {
  set_time_limit(5m)
  lead = each(-2..8)
  with_server(() => {
    ann = add_user("ann", :analyst)
    id = compare(ann, four_households())
    (added, deleted) = overlap(lead, () => publish(ann, id), () => ann.delete("/comparisons/{id}"))
    expect (added.status(), deleted.status()) is (201, 409) | (404, 204)
  })
}

test "a costing is whole or missing while another analyst deletes its comparison" {
  with_server(() => {
    (ann, bo) = (add_user("ann", :analyst), add_user("bo", :analyst))
    _ = compare_family_credits(ann)
    (costing, deleted) = tasks.all(
      () => ann.get("/comparisons/1/costing"),
      () => ["/comparisons/1", "/populations/1", "/schemes/1"].all(
        path => bo.delete(path).status() == 204
      ),
    )

    expect deleted and (costing.status() == 404 or costing.json_at("cost") == "-153170.0000")
  })
}

test "when two admins revoke each other at once, just one of them does" {
  with_server(() => {
    admins = [add_user("al", :admin), add_user("cy", :admin)]
    statuses = tasks.map_index(2, i => admins[i].delete("/accounts/{3 - i}/token").status())
    expect statuses.sorted() == [204, 401]
  })
}

test "two admins who end each other's tokens are answered as if one came first" {
  set_time_limit(5m)
  ((method, done), lead) = (each(("POST", 201), ("DELETE", 204)), each(0..6))
  with_server(() => {
    (al, cy) = (add_user("al", :admin), add_user("cy", :admin))
    (by_al, by_cy) = overlap(
      lead,
      () => al.call(method, "/accounts/3/token", ""),
      () => cy.call(method, "/accounts/2/token", ""),
    )

    expect [by_al.status(), by_cy.status()].sorted() == [done, 401]
  })
}
