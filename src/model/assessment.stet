// Applies a scheme to one household.
import ./amounts { Dollars, NetIncome }
import ./household { Members, Person }
import ./tax { Credit, Payment, Scheme }

spec fn gross_cents(people: [Person]) -> Int { people.sum(person => person.income.units) }

spec fn full_cents(credit: Credit, people: [Person]) -> Int {
  credit.cents_in_full(match credit.per {
    :adult => people.count(person => person.age >= 18)
    :child => people.count(person => person.age < 18)
    :household => 1
  })
}

spec fn credit_cents(credit: Credit, people: [Person]) -> Int {
  if credit.per != :adult {
    return max(full_cents(credit, people) - credit.cents_owed(gross_cents(people)), 0)
  }

  people.sum(person => {
    if person.age >= 18 {
      max(credit.amount.units - credit.cents_owed(person.income.units), 0)
    } else {
      0
    }
  })
}

pub spec fn net_cents(scheme: Scheme, people: [Person]) -> Int {
  opaque
  gross_cents(people)
    - people.sum(person => tax.tax_in_cents(scheme.bands, person.income.units))
    + scheme.credits.sum(credit => credit_cents(credit, people))
}

// What one credit pays a household. Its children's amounts shrink together, and not one by one.
pub fn payment(credit: Credit, members: Members) -> Payment {
  claim never panics
  claim result.full.units == full_cents(credit, members.people)
  claim result.paid().units == credit_cents(credit, members.people)

  // It's never a charge, and nobody is paid for twice.
  claim 0 <= result.paid().units <= result.full.units <= credit.amount.units * members.people.size

  match credit.per {
    :adult => Payment {
      full: credit.full(members.adults()),
      owed: members.people.sum(person => {
        if person.is_adult() { min(Dollars(credit.amount), credit.owed(person.income)) } else { 0 }
      }),
    }
    :child => Payment { full: credit.full(members.children()), owed: credit.owed(members.income()) }
    :household => Payment { full: credit.full(1), owed: credit.owed(members.income()) }
  }
}

// Whoever in a household earns more, no credit pays it more.
pub proof fn no_raise_grows_a_credit(credit: Credit, before: Members, after: Members) {
  require before.people.size == after.people.size
  require every at, person in before.people {
    after.people[at].age == person.age and after.people[at].income >= person.income
  }

  claim payment(credit, after).paid() <= payment(credit, before).paid()
}

// The household's income after tax and credits. Each person is taxed on their own income.
pub fn net_income(scheme: Scheme, members: Members) -> NetIncome {
  claim never panics
  claim result.units == net_cents(scheme, members.people)

  // Tax takes no more than people earn, so only a loss can leave a household with less than
  // nothing.
  claim result.units >= members.people.sum(person => min(person.income.units, 0))

  taxes = members.people.sum(person => tax.income_tax(scheme.bands, person.income))
  credits = scheme.credits.sum(credit => Dollars(payment(credit, members).paid()))
  members.income() - taxes + credits
}
