// Who is calling, and which tables they may reach. A statement has to take each table from one of
// these functions, and each of those asks for the caller that it's meant for.

import json { Json }
import keys
import sql { Row }
import server/auth
import server/http { SignedIn, Staff }
import server/row_ids { Id }
import server/tables
import server/verbs

// In order of rank, since the library knows a role by its number.
pub type Role = adviser | analyst | admin
pub Role is Json
pub Role is Row

pub type Admin = Staff<Text>

// An analyst or an admin.
pub type Analyst = verbs.HasRole<Text, 1>
expect Int(Role.analyst) == 1

// The first migration adds this account.
const first_admin_id: Str = "1"

data TokenOwner is Row { id: Int, role: Role }

// The first admin's token is a setting. Every other is stored, as its hash.
pub fn sign_in(request: http.SignInRequest, admin_token: keys.Key) -> auth.SignIn<Text> {
  proof = auth.verify_key("ADMIN_TOKEN", request.bearer(), admin_token) catch e {
    return auth.key_unavailable(e)
  }

  if proof is not none {
    return auth.by_proof_lookup(proof, _ => :found(copy first_admin_id, Int(Role.admin)))
  }

  auth.by_hash(request.bearer(), hash => {
    owner = Accounts.whole().find_by_token<TokenOwner>("token_hash", hash) else return :unknown
    :found("{owner.id}", Int(owner.role))
  })
}

pub type Accounts {}

Accounts is tables.OfMember {
  name = "account"
  member_column = "id"
}

pub Accounts is row_ids.Table {
  Key = Int
  fn column() -> row_ids.Column { Accounts.whole().ids_in("id") }
}

pub fn accounts(admin: Admin) -> sql.Writable<Accounts, sql.Everyone> {
  Accounts.whole().for_staff(admin)
}

// ## The analysts' tables
// Analysts work as one team, so each of them reaches every row.

pub type Schemes {}
Schemes is tables.Shared { name = "scheme" }
pub fn schemes(_: Analyst) -> sql.Writable<Schemes, sql.Everyone> { Schemes.rows() }

pub type Populations {}
Populations is tables.Shared { name = "population" }
pub fn populations(_: Analyst) -> sql.Writable<Populations, sql.Everyone> { Populations.rows() }

pub type Households {}
Households is tables.Shared { name = "household" }
pub fn households(_: Analyst) -> sql.Writable<Households, sql.Everyone> { Households.rows() }

pub type Comparisons {}
Comparisons is tables.Shared { name = "comparison" }
pub fn comparisons(_: Analyst) -> sql.Writable<Comparisons, sql.Everyone> { Comparisons.rows() }

pub type Outcomes {}
Outcomes is tables.Shared { name = "outcome" }
pub fn outcomes(_: Analyst) -> sql.Writable<Outcomes, sql.Everyone> { Outcomes.rows() }

// ## The one table that advisers reach

pub type Publications {}
Publications is tables.Shared { name = "publication" }
pub fn publications(_: SignedIn<Text>) -> sql.Rows<Publications> { Publications.rows().read_only() }

pub fn publications_to_change(_: Analyst) -> sql.Writable<Publications, sql.Everyone> {
  Publications.rows()
}
