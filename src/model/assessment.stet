// Applies a scheme to one household.
import ./amounts { CreditPaid, Dollars, NetIncome }
import ./household { Members, Person }
import ./tax { Credit, Scheme }

spec fn gross_cents(people: [Person]) -> Int { people.sum(person => person.income.units) }

spec fn credit_cents(credit: Credit, people: [Person]) -> Int {
  match credit.per {
    :adult => people.sum(person => {
      if person.age >= 18 { credit.cents_due(1, person.income.units) } else { 0 }
    })
    :child => credit.cents_due(people.count(person => person.age < 18), gross_cents(people))
    :household => credit.cents_due(1, gross_cents(people))
  }
}

pub spec fn net_cents(scheme: Scheme, people: [Person]) -> Int {
  opaque
  gross_cents(people)
    - people.sum(person => tax.tax_in_cents(scheme.bands, person.income.units))
    + scheme.credits.sum(credit => credit_cents(credit, people))
}

// What one credit pays a household. Its children's amounts shrink together, and not one by one.
pub fn credit_paid(credit: Credit, members: Members) -> CreditPaid {
  claim never panics
  claim result.units == credit_cents(credit, members.people)

  // It's never a charge, and nobody is paid for twice.
  claim 0 <= result.units <= credit.amount.units * members.people.size

  match credit.per {
    :adult => members.people.sum(person => {
      if person.is_adult() { credit.paid(1, person.income) } else { 0 }
    })
    :child => credit.paid(members.children(), members.income())
    :household => credit.paid(1, members.income())
  }
}

// Whoever in a household earns more, no credit pays it more.
pub proof fn no_raise_grows_a_credit(credit: Credit, before: Members, after: Members) {
  require before.people.size == after.people.size
  require every at, person in before.people {
    after.people[at].age == person.age and after.people[at].income >= person.income
  }

  claim credit_paid(credit, after) <= credit_paid(credit, before)
}

// The household's income after tax and credits. Each person is taxed on their own income.
pub fn net_income(scheme: Scheme, members: Members) -> NetIncome {
  claim never panics
  claim result.units == net_cents(scheme, members.people)

  // Tax takes no more than people earn, so only a loss can leave a household with less than
  // nothing.
  claim result.units >= members.people.sum(person => min(person.income.units, 0))

  taxes = members.people.sum(person => tax.income_tax(scheme.bands, person.income))
  credits = scheme.credits.sum(credit => Dollars(credit_paid(credit, members)))
  members.income() - taxes + credits
}
