// These tests run the real server beside an empty database, on a simulated network and clock.
import json
import keys { FakeKeys }
import server/db { Schema }
import server/scenarios { Reply, TestClient, anonymous, as_user }
import server/test_db

with scenarios

const admin_token: Str = "the admin's token for tests"

// The test database accepts any client, so its password is empty.
with Keys, KeyChecks =
  FakeKeys.with_keys([("DATABASE_URL", "".bytes), ("ADMIN_TOKEN", admin_token.bytes)])

fn with_server(scene: fn()) { test_db.run(main, database.Migrations.steps, scene) }

fn with_token(name: Str, token: Str) -> TestClient {
  as_user(name).with_header("authorization", "Bearer {token}")
}

fn admin() -> TestClient { with_token("admin", admin_token) }

fn add_user(name: Str, role: Role) -> TestClient {
  body = json.object().text("name", name).text("role", role.name).finish()
  id = admin().post("/accounts", body).int_at("id")
  with_token(name, admin().post("/accounts/{id}/token", "").text_at("token"))
}

// ## Accounts

test "only admins manage accounts" {
  with_server(() => {
    for user in [add_user("ann", :analyst), add_user("vic", :adviser)] {
      expect user.get("/accounts").status() == 403
      expect user.post("/accounts", `{"name":"me","role":"admin"}`).status() == 403
      expect user.post("/accounts/2/token", "").status() == 403
      expect user.delete("/accounts/2/token").status() == 403
    }

    expect anonymous().get("/accounts").status() == 401
    expect admin().get("/accounts").json_at("items.2") == `{"id":3,"name":"vic","role":"adviser"}`
  })
}

test "a token ends when it's replaced or revoked" {
  with_server(() => {
    first = add_user("al", :admin)
    second = with_token("al", first.post("/accounts/2/token", "").text_at("token"))
    expect first.get("/accounts").status() == 401 and second.get("/accounts").status() == 200
    expect admin().delete("/accounts/2/token").status() == 204
    expect second.get("/accounts").status() == 401
  })
}

// ## Schemes

fn add_scheme(analyst: TestClient, bands: Str, credits: Str = "[]") -> Reply {
  analyst.post("/schemes", `{"name":"A scheme","bands":` + bands + `,"credits":` + credits + `}`)
}

const flat_20: Str = `[{"from":0,"rate":0.2}]`

const child_credit: Str =
  `[{"name":"Child","per":"child","amount":5000,"threshold":40000,"abatement_rate":0.25}]`

test "a scheme reads back as it was defined, until it's deleted" {
  with_server(() => {
    ann = add_user("ann", :analyst)
    id = add_scheme(ann, flat_20, child_credit).int_at("id")
    scheme = ann.get("/schemes/{id}")
    expect scheme.json_at("bands") == `[{"from":0.00,"rate":0.2000}]`
    expect scheme.json_at("credits.0")
      == `{"name":"Child","per":"child","amount":5000.00,"threshold":40000.00,"abatement_rate":0.2500}`
    expect ann.get("/schemes").json_at("items") == `[{"id":1,"name":"A scheme"}]`
    expect ann.delete("/schemes/{id}").status() == 204
    expect ann.get("/schemes/{id}").status() == 404
  })
}

test "bands and credits that make no sense are refused" {
  with_server(() => {
    ann = add_user("ann", :analyst)
    for bands in [
      `[]`,
      `[{"from":100,"rate":0.1}]`,
      `[{"from":0,"rate":0.1},{"from":0,"rate":0.2}]`,
      `[{"from":0,"rate":0.1},{"from":900,"rate":0.2},{"from":500,"rate":0.3}]`,
      `[{"from":0,"rate":10.5}]`,
      `[{"from":0,"rate":-0.1}]`,
      `[{"from":0,"rate":0.00001}]`,
    ] {
      expect add_scheme(ann, bands).status() == 400
    }

    for (good, bad) in [("5000", "-1"), ("0.25", "-0.25"), ("40000", "-1"), ("child", "dog")] {
      expect add_scheme(ann, flat_20, child_credit.replace(good, bad)).status() == 400
    }

    expect ann.get("/schemes").int_at("items.size") == 0
  })
}
