// Applies a scheme to one household.
part proofs/assessment

import ./amounts { Dollars, Headcount, NetIncome, Owed }
import ./household { Household, Person }
import ./tax { Credit, Credits, Payment, Scheme }

pub spec fn gross_cents(people: [Person]) -> Int { people.sum(person => person.income.units) }

spec fn is_of_age(credit: Credit, person: Person) -> Bool {
  (credit.min_age else 0) <= person.age <= (credit.max_age else 130)
}

spec fn is_for_family(credit: Credit, household: Household) -> Bool {
  if credit.family_types is some(types) { types.has(household.family_type) } else { true }
}

spec fn gets_adult_credit(credit: Credit, household: Household, person: Person) -> Bool {
  is_for_family(credit, household)
    and person.age >= 18
    and is_of_age(credit, person)
    and (person.hours else 0) >= (credit.min_hours else 0)
}

spec fn recipient_count(credit: Credit, household: Household) -> Int {
  people = household.members.people
  hours = people.sum(person => if person.age >= 18 { Int(person.hours else 0) } else { 0 })
  qualifies = is_for_family(credit, household) and hours >= (credit.min_hours else 0)
  match credit.per {
    :adult => people.count(person => gets_adult_credit(credit, household, person))
    :child => if qualifies {
      people.count(person => person.age < 18 and is_of_age(credit, person))
    } else {
      0
    }
    :household => if qualifies and people.any(person => is_of_age(credit, person)) { 1 } else { 0 }
  }
}

spec fn full_cents(credit: Credit, household: Household) -> Int {
  credit.cents_in_full(recipient_count(credit, household))
}

// The place of the credit that this one follows, if it follows one.
spec fn followed(credits: [Credit], at: Int) -> Int? {
  claim if result is some(place) { 0 <= place < at < credits.size }

  name = try (try credits.get(at)).abates_after
  credits[..at].find_where(other => other.name == name)
}

// What's to be taken back from a credit that isn't per adult.
spec fn owed_cents(credits: [Credit], at: Int, household: Household) -> Int {
  decreases at

  credit = credits.get(at) else return 0
  place = followed(credits, at) else return credit.cents_owed(gross_cents(household.members.people))
  max(owed_cents(credits, place, household) - full_cents(credits[place], household), 0)
}

spec fn adult_cents(credit: Credit, household: Household) -> Int {
  household.members.people.sum(person => {
    if gets_adult_credit(credit, household, person) {
      max(credit.amount.units - credit.cents_owed(person.income.units), 0)
    } else {
      0
    }
  })
}

pub spec fn credit_cents(credits: [Credit], at: Int, household: Household) -> Int {
  claim result >= 0

  credit = credits.get(at) else return 0
  if credit.per == :adult { return adult_cents(credit, household) }
  max(full_cents(credit, household) - owed_cents(credits, at, household), 0)
}

pub spec fn tax_cents(scheme: Scheme, household: Household) -> Int {
  household.members.people.sum(person => tax.tax_in_cents(scheme.bands, person.income.units))
}

pub spec fn net_cents(scheme: Scheme, household: Household) -> Int {
  opaque
  gross_cents(household.members.people)
    - tax_cents(scheme, household)
    + range_list(0, scheme.credits.size).sum(at => credit_cents(scheme.credits, at, household))
}

// Whether a credit counts this person, in a household that meets its conditions.
fn counts(credit: Credit, person: Person) -> Bool {
  if credit.min_age is some(youngest) and person.age < youngest { return false }
  if credit.max_age is some(oldest) and person.age > oldest { return false }
  match credit.per {
    :adult => person.is_adult() and person.paid_hours() >= (credit.min_hours else 0)
    :child => not person.is_adult()
    :household => true
  }
}

// How many of a credit's amounts a household qualifies for.
fn recipients(credit: Credit, household: Household) -> Headcount {
  claim result == recipient_count(credit, household)

  if credit.family_types is some(types) and not types.has(household.family_type) { return 0 }
  if credit.min_hours is some(needed) and household.members.adult_hours() < needed { return 0 }
  counted = household.members.people.count(person => counts(credit, person))
  if credit.per == :household { min(counted, 1) } else { counted }
}

// What a credit's own threshold and rate take back. Its children's amounts shrink together, and not
// one by one, but no adult owes more than their own amount.
fn owed_by_rate(credit: Credit, household: Household) -> Owed {
  proved require credit.threshold is not none and credit.abatement_rate is not none
  claim never panics

  spec people = household.members.people
  claim if credit.per == :adult {
    max(credit.amount.units * recipient_count(credit, household) - result.units, 0)
      == adult_cents(credit, household)
  } else {
    result.units == credit.cents_owed(gross_cents(people))
  }

  if credit.per != :adult { return credit.owed(household.members.income()) }
  proof adults_owe_the_rest(credit, household, people)
  owed = household.members.people.sum(person => {
    if counts(credit, person) { min(Dollars(credit.amount), credit.owed(person.income)) } else { 0 }
  })

  prove if is_for_family(credit, household) {
    owed.units == people.sum(person => {
      if gets_adult_credit(credit, household, person) {
        min(credit.amount.units, credit.cents_owed(person.income.units))
      } else {
        0
      }
    })
  }

  prove if not is_for_family(credit, household) {
    recipient_count(credit, household) == 0 and adult_cents(credit, household) == 0
  }

  owed
}

// What each credit pays a household, in the scheme's order.
pub fn payments(credits: Credits, household: Household) -> List<Payment> {
  claim never panics
  claim result.size == credits.size
  claim every at, payment in result {
    payment.full.units == full_cents(credits[at], household)
      and payment.paid().units == credit_cents(credits, at, household)
  }

  // None is a charge, and nobody is paid for twice.
  claim every at, payment in result {
    0
      <= payment.paid().units
      <= payment.full.units
      <= (credits[at].first_amount else credits[at].amount).units
        + credits[at].amount.units * (household.members.people.size - 1)
  }

  var found = List<Payment>()
  for at, credit in credits {
    invariant found.size == at
    invariant every i in 0..at {
      found[i].full.units == full_cents(credits[i], household)
        and found[i].paid().units == credit_cents(credits, i, household)
        and (credits[i].per == :adult or found[i].owed.units == owed_cents(credits, i, household))
    }

    owed = if credit.abates_after is some(name) {
      found[credits[..at].find_where(other => other.name == name) else never].passed_on()
    } else {
      owed_by_rate(credit, household)
    }

    found.push(Payment { full: credit.full(recipients(credit, household)), owed })
  }

  found
}

spec fn is_raise(before: Household, after: Household) -> Bool {
  (earlier, later) = (before.members.people, after.members.people)
  before.family_type == after.family_type
    and earlier.size == later.size
    and every at, person in earlier {
      later[at].age == person.age
        and later[at].hours == person.hours
        and later[at].income >= person.income
    }
}

// Whoever in a household earns more for the same hours, no credit pays it more.
pub proof fn no_raise_grows_a_credit(credits: Credits, before: Household, after: Household) {
  require is_raise(before, after)
  claim every at in 0..credits.size {
    payments(credits, after)[at].paid() <= payments(credits, before)[at].paid()
  }

  prove every at in 0..credits.size {
    credit_cents(credits, at, after) <= credit_cents(credits, at, before)
  } by {
    raise_shrinks(credits, at, before, after)
  }
}

// The place of the first credit in this one's chain.
spec fn first_in_chain(credits: [Credit], at: Int) -> Int {
  decreases at
  claim result <= at, if at >= 0 { result >= 0 }

  place = followed(credits, at) else return at
  first_in_chain(credits, place)
}

spec fn abated_in_chain(credits: [Credit], found: [Payment], first: Int, at: Int) -> Int {
  payment = found.get(at) else return 0
  if first_in_chain(credits, at) == first { payment.abated().units } else { 0 }
}

// A chain never takes back more than its first credit's rate on the income over its threshold.
pub proof fn chain_keeps_to_its_rate(credits: Credits, household: Household, first: Int) {
  require 0 <= first < credits.size, credits[first].abates_after is none
  require credits[first].per != :adult

  spec found = payments(credits, household)
  spec taken = range_list(0, credits.size).sum(at => abated_in_chain(credits, found, first, at))
  spec income = gross_cents(household.members.people)
  claim credits[first].threshold is some(threshold)
    and credits[first].abatement_rate is some(rate)
    and taken * 10_000 <= max(income - threshold.units, 0) * rate.units

  taken_so_far(credits, household, first, credits.size)
  sum_same(
    range_list(0, credits.size),
    at => abated_in_chain(credits, found, first, at),
    at => taken_from(credits, household, first, at),
  )
}

// No credit shrinks while an earlier one in its chain still pays.
pub proof fn chain_shrinks_in_turn(
  credits: Credits,
  household: Household,
  earlier: Int,
  later: Int,
) {
  require 0 <= earlier < later < credits.size
  require first_in_chain(credits, earlier) == first_in_chain(credits, later)

  spec found = payments(credits, household)
  claim if found[earlier].paid() > 0 { found[later].paid() == found[later].full }

  owed_after(credits, household, earlier, later)
}

// A plain credit has no conditions or first amount, and follows no other. It pays its amount for
// each recipient, less what its own threshold and rate take back.
spec fn plain_cents(credit: Credit, people: [Person]) -> Int {
  amount = credit.amount.units
  match credit.per {
    :adult => people.sum(person => {
      if person.age >= 18 { max(amount - credit.cents_owed(person.income.units), 0) } else { 0 }
    })
    :child => max(
      amount * people.count(person => person.age < 18) - credit.cents_owed(gross_cents(people)),
      0,
    )
    :household => max(amount - credit.cents_owed(gross_cents(people)), 0)
  }
}

// It pays just that, whatever the hours and the other credits.
pub proof fn plain_credit_pays_by_its_formula(credits: Credits, household: Household, at: Int) {
  require 0 <= at < credits.size

  spec credit = credits[at]

  require credit.min_age is none, credit.max_age is none, credit.min_hours is none
  require credit.family_types is none, credit.first_amount is none, credit.abates_after is none

  claim payments(credits, household)[at].paid().units
    == plain_cents(credit, household.members.people)

  prove credit_cents(credits, at, household) == plain_cents(credit, household.members.people)
}

// The household's tax before credits. Each person is taxed on their own income.
pub fn taxes(scheme: Scheme, household: Household) -> Owed {
  claim never panics
  claim result.units == tax_cents(scheme, household)

  household.members.people.sum(person => tax.income_tax(scheme.bands, person.income))
}

// The household's income after tax and credits.
pub fn net_income(scheme: Scheme, household: Household) -> NetIncome {
  claim never panics
  claim result.units == net_cents(scheme, household)

  // Tax takes no more than people earn, so only a loss can leave a household with less than
  // nothing.
  claim result.units >= household.members.people.sum(person => min(person.income.units, 0))

  credits = payments(scheme.credits, household).sum(payment => Dollars(payment.paid()))
  household.members.income() - taxes(scheme, household) + credits
}
