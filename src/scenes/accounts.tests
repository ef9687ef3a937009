import keys
import sql
import server/db { Schema }
import server/scenarios { TestClient, anonymous }
import server/test_db
import ../access { Role }
import ../database
import ../main
import ./helpers {
  add_user, admin, as_token_ends, compare, four_households, run_sql, with_server, with_token,
}

with scenarios
with Keys, keys.KeyChecks = helpers.test_keys()

data Issued { account: Int, client: TestClient, has_ended: Bool = false }

test "only admins manage accounts" {
  with_server(() => {
    for user in [add_user("ann", :analyst), add_user("vic", :adviser)] {
      expect user.get("/accounts").status() == 403
      expect user.post("/accounts", `{"name":"me","role":"admin"}`).status() == 403
      expect user.post("/accounts/2/token", "").status() == 403
      expect user.delete("/accounts/2/token").status() == 403
    }

    expect anonymous().get("/accounts").status() == 401
    expect admin().get("/accounts").json_at("items.2") == `{"id":3,"name":"vic","role":"adviser"}`
  })
}

test "a token ends when it's replaced or revoked" {
  with_server(() => {
    first = add_user("al", :admin)
    second = with_token("al", first.post("/accounts/2/token", "").text_at("token"))
    expect first.get("/accounts").status() == 401 and second.get("/accounts").status() == 200
    expect admin().delete("/accounts/2/token").status() == 204
    expect second.get("/accounts").status() == 401
  })
}

test "the routes refuse to replace or revoke the token in ADMIN_TOKEN" {
  with_server(() => {
    expect admin().delete("/accounts/1/token").status() == 409
    expect admin().post("/accounts/1/token", "").status() == 409
  })
}

test "a token that an older build stored for the first admin ends at startup" {
  up_to_accounts = database.Migrations.steps.first_items(3)
  inserts: List<Sql> = [
    "update account set token_hash = sha256('the first admin''s spare token')",
    "insert into account values (2, 'al', 'admin', sha256('another admin''s token'))",
  ]

  test_db.run(main.main, up_to_accounts, inserts: inserts, () => {
    expect with_token("spare", "the first admin's spare token").get("/accounts").status() == 401
    expect with_token("al", "another admin's token").get("/accounts").status() == 200
    expect run_sql(["update account set token_hash = 'x' where id = 1"]) == 400
  })
}

test "whichever account it's for, a reply that says a token has ended is true" {
  steps = List.filled_by(2, _ => (each("POST", "DELETE"), each(1, 2)))
  with_server(() => {
    var tokens: List<Issued> = [
      Issued { account: 1, client: admin() },
      Issued { account: 2, client: add_user("al", :admin) },
    ]

    manager = add_user("cy", :admin)
    for (method, account) in steps {
      reply = manager.call(method, "/accounts/{account}/token", "")
      for edit token in tokens {
        if token.account == account and reply.status() < 300 { token.has_ended = true }
      }

      if reply.status() == 201 {
        tokens.push(Issued { account, client: with_token("new", reply.text_at("token")) })
      }

      for token in tokens {
        expect token.client.get("/accounts").status() == if token.has_ended { 401 } else { 200 }
      }
    }
  })
}

test "an admin who's revoked can't get a new token from a request that they had begun" {
  with_server(() => {
    al = add_user("al", :admin)
    expect as_token_ends("DELETE", al, "POST", "/accounts/2/token", `{}`).status() == 401
  })
}

// These cover the three callers in src/access.stet, of which every route takes one.
test "a token that has ended neither reads nor writes, even in a request that it began" {
  (role, method, path, body) = each(
    (Role.admin, "POST", "/accounts", `{"name":"Spare","role":"admin"}`),
    (Role.admin, "GET", "/accounts", `{}`),
    (Role.analyst, "POST", "/comparisons/1/publication", `{"title":"Late"}`),
    (Role.analyst, "GET", "/comparisons/1/tables", `{}`),
    (Role.analyst, "GET", "/schemes", `{}`),
    (Role.adviser, "GET", "/publications", `{}`),
  )

  ending = each("POST", "DELETE")
  with_server(() => {
    (leaver, stayer) = (add_user("leaver", role), add_user("stayer", role))
    _ = compare(admin(), four_households())
    expect as_token_ends(ending, leaver, method, path, body).status() == 401
    expect as_token_ends(ending, stayer, method, path, body).status() is 200 | 201
  })
}
