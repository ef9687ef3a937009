// Applies a scheme to one household.
import ./amounts { Dollars, Headcount, NetIncome }
import ./household { Household, Person }
import ./tax { Credit, Payment, Scheme }

spec fn gross_cents(people: [Person]) -> Int { people.sum(person => person.income.units) }

spec fn is_of_age(credit: Credit, person: Person) -> Bool {
  (credit.min_age else 0) <= person.age <= (credit.max_age else 130)
}

spec fn is_for_family(credit: Credit, household: Household) -> Bool {
  if credit.family_types is some(types) { types.has(household.family_type) } else { true }
}

spec fn gets_adult_credit(credit: Credit, household: Household, person: Person) -> Bool {
  is_for_family(credit, household)
    and person.age >= 18
    and is_of_age(credit, person)
    and (person.hours else 0) >= (credit.min_hours else 0)
}

spec fn recipient_count(credit: Credit, household: Household) -> Int {
  people = household.members.people
  hours = people.sum(person => if person.age >= 18 { Int(person.hours else 0) } else { 0 })
  qualifies = is_for_family(credit, household) and hours >= (credit.min_hours else 0)
  match credit.per {
    :adult => people.count(person => gets_adult_credit(credit, household, person))
    :child => if qualifies {
      people.count(person => person.age < 18 and is_of_age(credit, person))
    } else {
      0
    }
    :household => if qualifies and people.any(person => is_of_age(credit, person)) { 1 } else { 0 }
  }
}

spec fn full_cents(credit: Credit, household: Household) -> Int {
  credit.cents_in_full(recipient_count(credit, household))
}

spec fn credit_cents(credit: Credit, household: Household) -> Int {
  people = household.members.people
  if credit.per != :adult {
    return max(full_cents(credit, household) - credit.cents_owed(gross_cents(people)), 0)
  }

  people.sum(person => {
    if gets_adult_credit(credit, household, person) {
      max(credit.amount.units - credit.cents_owed(person.income.units), 0)
    } else {
      0
    }
  })
}

pub spec fn net_cents(scheme: Scheme, household: Household) -> Int {
  opaque
  people = household.members.people
  gross_cents(people)
    - people.sum(person => tax.tax_in_cents(scheme.bands, person.income.units))
    + scheme.credits.sum(credit => credit_cents(credit, household))
}

// Whether a credit counts this person, in a household that meets its conditions.
fn counts(credit: Credit, person: Person) -> Bool {
  if credit.min_age is some(youngest) and person.age < youngest { return false }
  if credit.max_age is some(oldest) and person.age > oldest { return false }
  match credit.per {
    :adult => person.is_adult() and person.paid_hours() >= (credit.min_hours else 0)
    :child => not person.is_adult()
    :household => true
  }
}

// How many of a credit's amounts a household qualifies for.
fn recipients(credit: Credit, household: Household) -> Headcount {
  claim result == recipient_count(credit, household)

  if credit.family_types is some(types) and not types.has(household.family_type) { return 0 }
  if credit.min_hours is some(needed) and household.members.adult_hours() < needed { return 0 }
  counted = household.members.people.count(person => counts(credit, person))
  if credit.per == :household { min(counted, 1) } else { counted }
}

// What one credit pays a household. Its children's amounts shrink together, and not one by one.
pub fn payment(credit: Credit, household: Household) -> Payment {
  claim never panics
  claim result.full.units == full_cents(credit, household)
  claim result.paid().units == credit_cents(credit, household)

  // It's never a charge, and nobody is paid for twice.
  claim 0 <= result.paid().units <= result.full.units
  claim result.full.units
    <= (credit.first_amount else credit.amount).units
      + credit.amount.units * (household.members.people.size - 1)

  full = credit.full(recipients(credit, household))
  if credit.per != :adult {
    return Payment { full, owed: credit.owed(household.members.income()) }
  }

  // No adult owes more than their own amount.
  owed = household.members.people.sum(person => {
    if counts(credit, person) { min(Dollars(credit.amount), credit.owed(person.income)) } else { 0 }
  })

  Payment { full, owed }
}

// Whoever in a household earns more for the same hours, no credit pays it more.
pub proof fn no_raise_grows_a_credit(credit: Credit, before: Household, after: Household) {
  spec (earlier, later) = (before.members.people, after.members.people)

  require before.family_type == after.family_type, earlier.size == later.size
  require every at, person in earlier {
    later[at].age == person.age
      and later[at].hours == person.hours
      and later[at].income >= person.income
  }

  claim payment(credit, after).paid() <= payment(credit, before).paid()
}

// The household's income after tax and credits. Each person is taxed on their own income.
pub fn net_income(scheme: Scheme, household: Household) -> NetIncome {
  claim never panics
  claim result.units == net_cents(scheme, household)

  // Tax takes no more than people earn, so only a loss can leave a household with less than
  // nothing.
  claim result.units >= household.members.people.sum(person => min(person.income.units, 0))

  taxes = household.members.people.sum(person => tax.income_tax(scheme.bands, person.income))
  credits = scheme.credits.sum(credit => Dollars(payment(credit, household).paid()))
  household.members.income() - taxes + credits
}
