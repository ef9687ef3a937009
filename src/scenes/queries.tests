import keys
import server/scenarios { anonymous }
import server/test_db
import ../access { Role }
import ./helpers {
  add_user, admin, as_token_ends, column, compare, compare_rise, four_households, is_refused_for,
  publish, with_server,
}

with scenarios
with Keys, keys.KeyChecks = helpers.test_keys()

// Each route but the health check, with the ids of the first rows that a scene adds.
fn each_route() -> List<(Text, Text)> {
  scenarios.served_routes()
    .filter(((_, pattern)) => pattern != "/healthz")
    .map(((method, pattern)) => {
      (method, pattern.replace("/accounts/:id", "/accounts/2").replace(":id", "1"))
    })
}

fn saved_rows() -> List<List<Text?>> {
  test_db.rows("""
    select t::text from account t union all select t::text from scheme t
    union all select t::text from population t union all select t::text from comparison t
    union all select t::text from publication t order by 1
    """)
}

test "a filter that's mistyped, empty or on the wrong route is refused" {
  with_server(() => {
    (ann, vic) = (add_user("ann", :analyst), add_user("vic", :adviser))
    _ = publish(ann, compare_rise(ann, 183_000))
    for (path, field) in [
      ("/comparisons/1/tables?regoin=otago", "regoin"),
      ("/comparisons/1/tables?decile=1", "decile"),
      ("/comparisons/1/tables?Region=otago", "Region"),
      ("/comparisons/1/tables?limit=5", "limit"),
      ("/comparisons/1/households?tenth=10&outcom=loser", "outcom"),
      ("/populations/1/households?region=otago", "region"),
      ("/comparisons/1/tables?region=", "region"),
      ("/comparisons/1/tables?region", "region"),
      ("/comparisons/1/households?tenth=", "tenth"),
    ] {
      expect is_refused_for(ann.get(path), field)
    }

    expect is_refused_for(vic.get("/publications/1?region=otago"), "region")
    expect vic.get("/comparisons/1/tables?regoin=otago").status() == 403
    expect anonymous().get("/publications/1?region=otago").status() == 401
    expect anonymous().get("/comparisons/1/tables?regoin=otago").status() == 401
    expect anonymous().get("/healthz?x=1").status() == 200
  })
}

test "a bare ?, a spare &, an escaped name and an empty `after` are harmless" {
  with_server(() => {
    ann = add_user("ann", :analyst)
    _ = compare_rise(ann, 183_000)
    for query in ["tenth=10&", "&&tenth=10", "%74enth=10"] {
      top = ann.get("/comparisons/1/tables?{query}")
      expect top.json_at("total.losers") == "1700.00" and top.json_at("total.unchanged") == "300.00"
      expect top.json_at("total.cost") == "-1530000.0000"
    }

    for query in ["", "&", "after=", "after"] {
      expect column(ann.get("/schemes?{query}"), "items", "id") == "1 2"
    }
  })
}

test "every list takes `after` and `limit`" {
  with_server(() => {
    _ = publish(admin(), compare(admin(), four_households()))
    for list in ["accounts", "schemes", "populations", "comparisons", "publications"] {
      expect admin().get("/{list}?after=&limit=1").int_at("items.size") == 1
    }

    for owner in ["populations", "comparisons"] {
      expect admin().get("/{owner}/1/households?after=&limit=1").int_at("items.size") == 1
    }
  })
}

test "asking to publish one region publishes nothing" {
  with_server(() => {
    ann = add_user("ann", :analyst)
    _ = publish(ann, compare_rise(ann, 183_000))
    _ = compare_rise(ann, 163_000)
    reply = ann.post("/comparisons/2/publication?region=otago", `{"title":"Otago"}`)
    expect is_refused_for(reply, "region")
    expect column(ann.get("/publications"), "items", "id") == "1"
    expect publish(ann, 2).status() == 201
  })
}

// No type can read %ff, so a route that doesn't refuse it has ignored that part of its query. This
// finds each route by itself, including any that's added later.
test "no route ignores any part of its query" {
  filters = ["tenth", "family_type", "region", "outcome"]
  names = ["after", "limit", "reference", "id", "Limit", "regoin", "limit[]", "?limit"]
  with_server(() => {
    ann = add_user("ann", :analyst)
    _ = publish(ann, compare(ann, four_households()))
    before = saved_rows()
    expect each_route().size >= 24
    for (method, path) in each_route() {
      send = if path.ends_with("/working") { "{path}?reference=rich&" } else { "{path}?" }
      for name in names {
        expect is_refused_for(admin().call(method, "{send}{name}=%ff", ""), name)
      }

      for name in filters {
        for value in ["=%ff", "=", ""] {
          expect is_refused_for(admin().call(method, "{send}{name}{value}", ""), name)
        }
      }

      // A value that has no name leaves no field to report.
      nameless = admin().call(method, "{send}=otago", "")
      expect nameless.status() == 400 and nameless.contains("isn't a name")
    }

    expect saved_rows() == before
  })
}

test "on every route, a bad query makes no difference to a 401 or a 403" {
  with_server(() => {
    callers = [anonymous(), add_user("vic", :adviser), add_user("ann", :analyst)]
    for (method, path) in each_route() {
      for caller in callers {
        usual = caller.call(method, path, "").status()
        expected = if usual is 401 | 403 { usual } else { 400 }
        for query in ["regoin=otago", "region="] {
          expect caller.call(method, "{path}?{query}", "").status() == expected
        }
      }
    }
  })
}

test "a token that ends while a bad query is being sent still gets 401" {
  (role, method, path) = each(
    (Role.admin, "POST", "/accounts?x=1"),
    (Role.analyst, "POST", "/schemes?x=1"),
    (Role.analyst, "GET", "/comparisons/1/tables?region="),
    (Role.analyst, "GET", "/schemes?x=1"),
    (Role.adviser, "GET", "/publications?x=1"),
    (Role.adviser, "GET", "/publications/1?region=otago"),
  )

  with_server(() => {
    leaver = add_user("leaver", role)
    expect as_token_ends("DELETE", leaver, method, path, `{}`).status() == 401
  })
}

test "a bad query is refused even under an idempotency key that's been used" {
  with_server(() => {
    ann = add_user("ann", :analyst)
    (keyed, id) = (ann.with_header("idempotency-key", "k"), compare(ann, four_households()))
    expect publish(keyed, id).status() == 201
    reply = keyed.post("/comparisons/{id}/publication?region=otago", `{"title":"A child credit"}`)
    expect is_refused_for(reply, "region")
  })
}
