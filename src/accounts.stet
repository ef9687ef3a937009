// Admins add accounts, and hand out their tokens.
import error
import json { Json }
import sql { Row }
import server/auth
import server/db { Page, Tx }
import server/http { Created }
import server/row
import server/row_ids { Id }
import server/verbs { Verbs }
import ./access { Accounts, Admin, Bearer, Role }
import ./api { Name, Paging }

pub fn add_routes(edit router: http.Router<Bearer>) {
  router.change("POST /accounts", add_account)
  router.read("GET /accounts", list_accounts)

  // A token is never stored, so a retry can't be sent the same one. It gets a new one.
  router.change("POST /accounts/:id/token", replace_token, key: :ignored)
  router.change("DELETE /accounts/:id/token", revoke_token)
}

data NewAccount is Json { name: Name, role: Role }
data Account is Json, Row { id: Id<Accounts>, name: Text, role: Role }

fn add_account(admin: Admin, edit tx: Tx, new: NewAccount) -> Created<Account> {
  accounts = access.accounts_to_change(admin, edit tx)
  Created(row.required(tx.execute_one<Account>("""
    insert into {accounts} (name, role) values ({new.name}, {new.role})
    returning id, name, role
    """)))
}

fn list_accounts(admin: Admin, paging: Paging) -> Page<Account> {
  db.page<Account>(access.accounts(admin), "id", paging.page())
}

// The account's last token stops working.
fn replace_token(admin: Admin, edit tx: Tx, id: Int) -> http.Response {
  token = auth.new_token()
  set_token(admin, edit tx, id, token.hash)
  http.json_with_token(201, "token", token)
}

fn revoke_token(admin: Admin, edit tx: Tx, id: Int) { set_token(admin, edit tx, id, none) }

fn set_token(admin: Admin, edit tx: Tx, id: Int, hash: [u8; 32]?) {
  if id == access.first_admin_id {
    fail error.conflict("To end this account's token, change ADMIN_TOKEN.", code: "set_by_operator")
  }

  accounts = access.accounts_to_change(admin, edit tx)
  tx.must_change("update {accounts} set token_hash = {hash} where id = {id}")
}
