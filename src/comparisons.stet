// A comparison applies two schemes to a population, and keeps each household's outcome.
import error
import json { Json }
import sql { Row }
import server/db { Page, Tx }
import server/http { Created }
import server/row
import server/verbs { Verbs }
import ./access { Analyst, Bearer }
import ./api { Added, Paging }
import ./model/outcomes { Outcome }
import ./model/tallies
import ./populations
import ./schemes

pub fn add_routes(edit router: http.Router<Bearer>) {
  router.with(api.whole_population, group => group.change("POST /comparisons", add_comparison))
  router.read("GET /comparisons", list_comparisons)
  router.query("GET /comparisons/:id", get)
  router.change("DELETE /comparisons/:id", delete_comparison)
}

data NewComparison is Json { population_id: Int, baseline_id: Int, proposal_id: Int }
pub data Comparison is Json, Row { id: Int, population_id: Int, baseline_id: Int, proposal_id: Int }
data OutcomeRow is Row { comparison_id: Int, outcome: Outcome }

fn add_comparison(analyst: Analyst, edit tx: Tx, new: NewComparison) -> Created<Added> {
  baseline = error.check_field(
    "baseline_id",
    schemes.find_and_hold(analyst, edit tx, new.baseline_id),
    "isn't a scheme",
  )
  proposal = error.check_field(
    "proposal_id",
    schemes.find_and_hold(analyst, edit tx, new.proposal_id),
    "isn't a scheme",
  )
  households = error.check_field(
    "population_id",
    populations.find_and_hold_households(analyst, edit tx, new.population_id),
    "isn't a population",
  )

  compared = outcomes.compare(households, baseline, proposal)
  if not tallies.can_tally(compared) {
    fail error.new(422, "The gains and losses are too large to add up exactly.", code: "too_large")
  }

  added = row.required(tx.execute_one<Added>("""
    insert into {access.comparisons(analyst)} (population_id, baseline_id, proposal_id)
    values ({new.population_id}, {new.baseline_id}, {new.proposal_id}) returning id
    """))

  rows = compared.map(outcome => OutcomeRow { comparison_id: added.id, outcome })
  _ = tx.insert_all(access.outcomes(analyst), rows)
  Created(added)
}

fn list_comparisons(analyst: Analyst, paging: Paging) -> Page<Comparison> {
  db.page<Comparison>(access.comparisons(analyst), "id", paging.page())
}

// Fails with 404 if there's none.
pub fn get(analyst: Analyst, edit tx: Tx, id: Int) -> Comparison {
  error.found(tx.find<Comparison>(access.comparisons(analyst), id))
}

// Like `get`, for a write that relies on the comparison.
pub fn get_and_hold(analyst: Analyst, edit tx: Tx, id: Int) -> Comparison {
  error.found(api.find_and_hold<Comparison>(edit tx, access.comparisons(analyst), id))
}

fn delete_comparison(analyst: Analyst, edit tx: Tx, id: Int) {
  tx.must_change("delete from {access.comparisons(analyst)} where id = {id}")
}
