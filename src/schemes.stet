// Analysts define schemes. One is never edited, so results can't drift from what they came from.
import error
import json { Json }
import sql { Row }
import server/db { Page, Tx }
import server/http { Created }
import server/row
import server/verbs { Verbs }
import ./access { Analyst, Bearer }
import ./api { Added, Name, Paging }
import ./model/tax { Bands, Credit, Credits, Scheme }

pub fn add_routes(edit router: http.Router<Bearer>) {
  router.change("POST /schemes", add_scheme)
  router.read("GET /schemes", list_schemes)
  router.read("GET /schemes/:id", show_scheme)
  router.change("DELETE /schemes/:id", delete_scheme)
}

data NewScheme is Json { name: Name, bands: Bands, credits: Credits = [] }
data Listed is Json, Row { id: Int, name: Text }
data Stored is Row { id: Int, name: Text, rules: json.AsText<Scheme> }
data SchemeView is Json { id: Int, name: Text, bands: Bands, credits: Credits }

fn add_scheme(
  analyst: Analyst,
  edit tx: Tx,
  body: http.Body,
  sent: http.Later<NewScheme>,
) -> Created<Added> {
  new = sent.read() catch e {
    if error.field_of(e).starts_with("credits") { check_credits(body) }
    fail e
  }

  rules = json.AsText(Scheme { bands: new.bands, credits: new.credits })
  Created(
    row.required(
      tx.execute_one<Added>(
        "insert into {access.schemes(analyst)} (name, rules) values ({new.name}, {rules}) returning id"
      )
    )
  )
}

// The reader checks every credit's fields before any `Fault`, and doesn't say which credit has one.
// This fails at the first credit with a fault, unless the reader has already named an earlier one.
fn check_credits(body: http.Body) {
  scheme = json.parse(body.bytes) catch _ { return }
  items = (scheme.at("credits").as_list() else return).list()
  names = items.filter_map(item => item.at("name").as_text().map(name => Text(name)))
  var earlier = List<Credit>()
  for at, item in items {
    credit = item.decode_strict<Credit>() catch _ { return }
    if credit.fault(earlier, names) is some(fault) {
      fail error.with_field(error.bad_request(fault.reason), "credits[{at}].{fault.field}")
    }

    earlier.push(credit)
  }
}

fn list_schemes(analyst: Analyst, paging: Paging) -> Page<Listed> {
  db.page<Listed>(access.schemes(analyst), "id", paging.page())
}

fn show_scheme(analyst: Analyst, id: Int) -> SchemeView {
  stored = error.found(db.find<Stored>(access.schemes(analyst), id))
  SchemeView {
    id,
    name: stored.name,
    bands: stored.rules.value.bands,
    credits: stored.rules.value.credits,
  }
}

pub fn find(analyst: Analyst, edit tx: Tx, id: Int) -> Scheme? {
  (try tx.find<Stored>(access.schemes(analyst), id)).rules.value
}

// Like `find`, for a write that relies on the scheme.
pub fn find_and_hold(analyst: Analyst, edit tx: Tx, id: Int) -> Scheme? {
  (try api.find_and_hold<Stored>(edit tx, access.schemes(analyst), id)).rules.value
}

fn delete_scheme(analyst: Analyst, edit tx: Tx, id: Int) {
  tx.must_change("delete from {access.schemes(analyst)} where id = {id}")
}
