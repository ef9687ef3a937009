// Analysts load a population whole, and never edit it. A change to one household could move others
// into another income tenth.
import error
import json { Json }
import sql { Row }
import server/db { Page, Tx }
import server/http { Created }
import server/row
import server/verbs { Verbs }
import ./access { Analyst, Bearer }
import ./api { Added, Name, Paging }
import ./model/amounts { Weight, Weighted, max_households }
import ./model/household { FamilyType, Household, Members, People, Reference, Region }

pub fn add_routes(edit router: http.Router<Bearer>) {
  router.with(http.Options { ..api.whole_population, max_body: 64 << 20 }, group => {
    group.change("POST /populations", add_population)
  })

  router.read("GET /populations", list_populations)
  router.read("GET /populations/:id", show_population)
  router.query("GET /populations/:id/households", list_households)
  router.change("DELETE /populations/:id", delete_population)
}

// A household as it's sent and shown.
data HouseholdView is Json {
  reference: Reference,
  weight: Weight,
  region: Region,
  family_type: FamilyType,
  people: People,
}

data HouseholdRow is Row {
  population_id: Int,
  reference: Reference,
  weight: Weight,
  region: Region,
  family_type: FamilyType,
  members: json.AsText<Members>,
}

fn HouseholdRow.household(self) -> Household {
  Household {
    reference: @reference,
    weight: @weight,
    region: @region,
    family_type: @family_type,
    members: @members.value,
  }
}

type Sample = List<HouseholdView>
  where 1 <= it.size <= max_households, "must be 1 to 50,000 households"

data NewPopulation is Json { name: Name, households: Sample }
data Population is Json, Row { id: Int, name: Text, sample_households: Int, households: Weighted }

fn add_population(analyst: Analyst, edit tx: Tx, new: NewPopulation) -> Created<Added> {
  check_sample(new.households)
  total = new.households.sum(household => Weighted(household.weight))
  added = row.required(tx.execute_one<Added>("""
    insert into {access.populations(analyst)} (name, sample_households, households)
    values ({new.name}, {new.households.size}, {total}) returning id
    """))

  _ = tx.insert_all(
    access.households(analyst),
    new.households.map(household => HouseholdRow {
      population_id: added.id,
      reference: household.reference,
      weight: household.weight,
      region: household.region,
      family_type: household.family_type,
      members: json.AsText(Members { people: household.people }),
    }),
  )

  Created(added)
}

fn check_sample(sample: [HouseholdView]) {
  var seen = Set<Text>()
  for at, household in sample {
    if seen.has(household.reference) {
      fail error.with_field(error.bad_request("is used twice"), "households[{at}].reference")
    }

    if not (Members { people: household.people }).could_be(household.family_type) {
      fail error.with_field(
        error.bad_request("doesn't fit the ages"),
        "households[{at}].family_type",
      )
    }

    seen.add(household.reference)
  }
}

fn list_populations(analyst: Analyst, paging: Paging) -> Page<Population> {
  db.page<Population>(access.populations(analyst), "id", paging.page())
}

fn show_population(analyst: Analyst, id: Int) -> Population {
  error.found(db.find<Population>(access.populations(analyst), id))
}

fn list_households(analyst: Analyst, edit tx: Tx, id: Int, paging: Paging) -> Page<HouseholdView> {
  _ = error.found(tx.find<Population>(access.populations(analyst), id))
  rows = access.households(analyst).where("population_id = {id}")
  page = tx.page<HouseholdRow>(rows, "reference", paging.page())
  items = page.items.map(found => HouseholdView {
    reference: found.reference,
    weight: found.weight,
    region: found.region,
    family_type: found.family_type,
    people: found.members.value.people,
  })

  Page { items, next: page.next }
}

// Returns none if there's no such population, since every one has a household.
pub fn find_households(analyst: Analyst, edit tx: Tx, id: Int) -> List<Household>? {
  rows =
    tx.all<HouseholdRow>("select * from {access.households(analyst)} where population_id = {id}")
  if rows.is_empty() { none } else { rows.map(found => found.household()) }
}

// Like `find_households`, for a write that relies on the population.
pub fn find_and_hold_households(analyst: Analyst, edit tx: Tx, id: Int) -> List<Household>? {
  held = try api.find_and_hold<Population>(edit tx, access.populations(analyst), id)
  find_households(analyst, edit tx, held.id)
}

pub fn find_household(analyst: Analyst, edit tx: Tx, id: Int, reference: Str) -> Household? {
  found = try tx.one<HouseholdRow>("""
    select * from {access.households(analyst)}
    where population_id = {id} and reference = {reference}
    """)

  found.household()
}

fn delete_population(analyst: Analyst, edit tx: Tx, id: Int) {
  tx.must_change("delete from {access.populations(analyst)} where id = {id}")
}
