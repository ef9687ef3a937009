// A sample household, and its size for comparing incomes.
import json { Json }
import sql { Row }
import ./amounts {
  Dollars, Headcount, HouseholdIncome, Income, NetIncome, Weight, max_household_size,
}

pub type Region =
  | northland
  | auckland
  | waikato
  | bay_of_plenty
  | gisborne
  | hawkes_bay
  | taranaki
  | manawatu_whanganui
  | wellington
  | tasman
  | nelson
  | marlborough
  | west_coast
  | canterbury
  | otago
  | southland

pub Region is Json
pub Region is Row

pub type Island = north_island | south_island

pub table Region.island(self) -> Island {
  :northland or :auckland or :waikato or :bay_of_plenty or :gisborne => :north_island
  :hawkes_bay or :taranaki or :manawatu_whanganui or :wellington     => :north_island
  :tasman or :nelson or :marlborough or :west_coast                  => :south_island
  :canterbury or :otago or :southland                                => :south_island
}

pub type FamilyType = single | couple | sole_parent | couple_with_children | other
pub FamilyType is Json
pub FamilyType is Row

pub type Age = Int where 0 <= it <= 130

// Whole paid hours a week.
pub type Hours = Int where 0 <= it <= 168

// Hours that were left out stay none, so that they aren't shown back.
pub data Person is Json { age: Age, income: Income = 0, hours: Hours? = none }

pub fn Person.is_adult(self) -> Bool { @age >= 18 }
pub fn Person.paid_hours(self) -> Hours { @hours else 0 }

pub type People = List<Person> where 1 <= it.size <= max_household_size, "must be 1 to 20 people"

// Everyone who lives in a household.
pub data Members { people: People }
pub Members is Json { is_saved = true }

// The analyst's own name for a household, which is unique in its population.
pub type Reference = Text where 1 <= it.char_count() <= 64

pub data Household {
  reference: Reference,
  weight: Weight,
  region: Region,
  family_type: FamilyType,
  members: Members,
}

pub fn Members.children(self) -> Headcount { @people.count(person => not person.is_adult()) }
pub fn Members.adults(self) -> Headcount { @people.count(person => person.is_adult()) }
pub fn Members.income(self) -> HouseholdIncome { @people.sum(person => Dollars(person.income)) }

pub fn Members.adult_hours(self) -> Int {
  @people.sum(person => if person.is_adult() { Int(person.paid_hours()) } else { 0 })
}

// Ages can't tell a couple from flatmates, so the analyst gives the type, and this checks it.
pub fn Members.could_be(self, family_type: FamilyType) -> Bool {
  match family_type {
    :single => @adults() == 1 and @children() == 0
    :couple => @adults() == 2 and @children() == 0
    :sole_parent => @adults() == 1 and @children() > 0
    :couple_with_children => @adults() == 2 and @children() > 0
    :other => true
  }
}

// The modified OECD scale, in tenths: 1 for the oldest person, 0.5 for each other who's 14 or
// over, and 0.3 for each other who's younger.
spec fn oecd_scale(people: [Person]) -> Int {
  claim result > 0

  oldest = if people.any(person => person.age >= 14) { 5 } else { 3 }
  10 + people.sum(person => if person.age >= 14 { 5 } else { 3 }) - oldest
}

pub spec fn Members.adjusted_cents(self, cents: Int) -> Int {
  opaque
  (cents * 10).floor_div(oecd_scale(@people))
}

fn Members.scale_in_tenths(self) -> Int {
  claim result == oecd_scale(@people)
  claim result >= 10

  older = @people.count(person => person.age >= 14)
  younger = @people.size - older
  if older > 0 { 10 + 5 * (older - 1) + 3 * younger } else { 10 + 3 * (younger - 1) }
}

// The income on which one person would live as well as these do on `income`, rounded down.
pub fn Members.adjusted_for_size(self, income: NetIncome) -> NetIncome {
  claim never panics
  claim result.units == @adjusted_cents(income.units)

  // Sharing an income never makes it larger, or turns it into a loss.
  claim if income >= 0 { 0 <= result <= income } else { income <= result < 0 }
  claim if @people.size == 1 { result == income }

  Dollars.units((income.units * 10).floor_div(@scale_in_tenths()))
}
