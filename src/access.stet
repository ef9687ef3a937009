// Who is calling, and which tables they may reach. A statement has to take each table from one of
// these functions, and each of those asks for the caller that it's meant for.

import error
import json { Json }
import keys
import sql { Row }
import server/auth
import server/db { Tx }
import server/http { SignedIn, Staff }
import server/row_ids { Id }
import server/tables
import server/verbs
import ./queries

// In order of rank, since the library knows a role by its number.
pub type Role = adviser | analyst | admin
pub Role is Json
pub Role is Row

// ## Signing in

// An account, and the token that a request came with. The one in ADMIN_TOKEN has no hash.
pub type Bearer { account: Int, token_hash: [u8; 32]? }

// The first migration adds this account.
pub const first_admin_id = 1

data TokenOwner is Row { id: Int, role: Role }

// The first admin's token is a setting. Every other is stored, as its hash.
pub fn sign_in(request: http.SignInRequest, admin_token: keys.Key) -> auth.SignIn<Bearer> {
  proof = auth.verify_key("ADMIN_TOKEN", request.bearer(), admin_token) catch e {
    return auth.key_unavailable(e)
  }

  if proof is not none {
    first_admin = Bearer { account: first_admin_id, token_hash: none }
    return auth.by_proof_lookup_with_id(proof, _ => :found(first_admin, Int(Role.admin)), id_of)
  }

  auth.by_hash_with_id(request.bearer(), look_up, id_of)
}

fn look_up(hash: [u8; 32]) -> auth.LookupResult<Bearer> {
  owner = Accounts.whole().find_by_token<TokenOwner>("token_hash", hash) else return :unknown
  :found(Bearer { account: owner.id, token_hash: hash }, Int(owner.role))
}

fn id_of(bearer: Bearer) -> Text { "{bearer.account}" }

// ## Callers
// A token can end while a request's body is on its way. So each caller's is checked again, and for
// a write, that's in the write's own transaction. The query's names are checked next, which is
// after any 401 or 403, and before a repeated write is given its first reply.

fn check_token(by: SignedIn<Bearer>, find: fn(sql.Statement<Int>) -> Int? fails error.Error) {
  hash = by.id.token_hash else return
  own = Accounts.readable(by.owner())
  if find("select id from {own} where token_hash = {hash}") is none {
    fail error.new(401, "That token has ended.")
  }
}

data Asked { request: http.Request }

// An adviser, an analyst or an admin. Their token is checked by `publications`, since a check in
// `admit` needs a transaction, and would queue behind the analysts' long ones.
pub check Reader { by: SignedIn<Bearer> }

pub Reader is verbs.Caller<Bearer> {
  checks = []
  may_write = false

  fn admit(take by: SignedIn<Bearer>, _given: (), edit _tx: verbs.NoDatabase) -> Reader {
    Reader { by }
  }

  // A bad query never reaches `publications`, so its token is checked here.
  fn enter(by: SignedIn<Bearer>, request: http.Request) {
    queries.check_names(request) catch e {
      check_token(by, statement => db.one<Int>(statement))
      fail e
    }
  }
}

pub fn Reader.is_adviser(self) -> Bool { @by.role < Int(Role.analyst) }

// An analyst or an admin.
pub check Analyst {}

pub Analyst is verbs.Caller<Bearer> {
  checks = ["token"]
  role = Int(Role.analyst)
  fn admit(take by: SignedIn<Bearer>, given: Asked, edit tx: Tx) -> Analyst {
    check_token(by, statement => tx.one<Int>(statement))
    queries.check_names(given.request)
    Analyst {}
  }
}

pub check Admin { staff: Staff<Bearer> }

pub Admin is verbs.Caller<Bearer> {
  checks = ["token"]
  fn admit(take by: Staff<Bearer>, given: Asked, edit tx: Tx) -> Admin {
    check_token(http.caller_of_staff(by), statement => tx.one<Int>(statement))
    queries.check_names(given.request)
    Admin { staff: by }
  }
}

// ## The admins' table

pub type Accounts {}

Accounts is tables.OfMember {
  name = "account"
  member_column = "id"
}

pub Accounts is row_ids.Table {
  Key = Int
  fn column() -> row_ids.Column { Accounts.whole().ids_in("id") }
}

pub fn accounts(admin: Admin) -> sql.Rows<Accounts> {
  Accounts.whole().for_staff(admin.staff).read_only()
}

// Admins' writes take turns, by locking the first admin's row. The write before this one may have
// ended the caller's token, so that's checked again.
pub fn accounts_to_change(admin: Admin, edit tx: Tx) -> sql.Writable<Accounts, sql.Everyone> {
  rows = Accounts.whole().for_staff(admin.staff)
  tx.execute("select id from {rows} where id = {first_admin_id} for update")
  check_token(http.caller_of_staff(admin.staff), statement => tx.one<Int>(statement))
  rows
}

// ## The analysts' tables
// Analysts work as one team, so each of them reaches every row.

pub type Schemes {}
Schemes is tables.Shared { name = "scheme" }
pub fn schemes(_: Analyst) -> sql.Writable<Schemes, sql.Everyone> { Schemes.rows() }

pub type Populations {}
Populations is tables.Shared { name = "population" }
pub fn populations(_: Analyst) -> sql.Writable<Populations, sql.Everyone> { Populations.rows() }

pub type Households {}
Households is tables.Shared { name = "household" }
pub fn households(_: Analyst) -> sql.Writable<Households, sql.Everyone> { Households.rows() }

pub type Comparisons {}
Comparisons is tables.Shared { name = "comparison" }
pub fn comparisons(_: Analyst) -> sql.Writable<Comparisons, sql.Everyone> { Comparisons.rows() }

pub type Outcomes {}
Outcomes is tables.Shared { name = "outcome" }
pub fn outcomes(_: Analyst) -> sql.Writable<Outcomes, sql.Everyone> { Outcomes.rows() }

// ## The one table that advisers reach

pub type Publications {}
Publications is tables.Shared { name = "publication" }

pub fn publications(reader: Reader) -> sql.Rows<Publications> {
  check_token(reader.by, statement => db.one<Int>(statement))
  Publications.rows().read_only()
}

pub fn publications_to_change(_: Analyst) -> sql.Writable<Publications, sql.Everyone> {
  Publications.rows()
}
