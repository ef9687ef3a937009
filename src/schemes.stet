// Analysts define schemes. One is never edited, so results can't drift from what they came from.
import error
import json { Json }
import sql { Row }
import server/db { Page, Tx }
import server/http { Created }
import server/row
import server/verbs { Verbs }
import ./access { Analyst, Bearer }
import ./api { Added, Name, Paging }
import ./model/tax { Bands, Credits, Scheme }

pub fn add_routes(edit router: http.Router<Bearer>) {
  router.change("POST /schemes", add_scheme)
  router.read("GET /schemes", list_schemes)
  router.read("GET /schemes/:id", show_scheme)
  router.change("DELETE /schemes/:id", delete_scheme)
}

data NewScheme is Json { name: Name, bands: Bands, credits: Credits = [] }
data Listed is Json, Row { id: Int, name: Text }
data Stored is Row { id: Int, name: Text, rules: json.AsText<Scheme> }
data SchemeView is Json { id: Int, name: Text, bands: Bands, credits: Credits }

fn add_scheme(analyst: Analyst, edit tx: Tx, new: NewScheme) -> Created<Added> {
  rules = json.AsText(Scheme { bands: new.bands, credits: new.credits })
  Created(
    row.required(
      tx.execute_one<Added>(
        "insert into {access.schemes(analyst)} (name, rules) values ({new.name}, {rules}) returning id"
      )
    )
  )
}

fn list_schemes(analyst: Analyst, paging: Paging) -> Page<Listed> {
  db.page<Listed>(access.schemes(analyst), "id", paging.page())
}

fn show_scheme(analyst: Analyst, id: Int) -> SchemeView {
  stored = error.found(db.find<Stored>(access.schemes(analyst), id))
  SchemeView {
    id,
    name: stored.name,
    bands: stored.rules.value.bands,
    credits: stored.rules.value.credits,
  }
}

pub fn find(analyst: Analyst, edit tx: Tx, id: Int) -> Scheme? {
  (try tx.find<Stored>(access.schemes(analyst), id)).rules.value
}

fn delete_scheme(analyst: Analyst, edit tx: Tx, id: Int) {
  tx.must_change("delete from {access.schemes(analyst)} where id = {id}")
}
