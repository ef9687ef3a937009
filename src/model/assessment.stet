// Applies a scheme to one household.
import ./amounts { Dollars }
import ./household { Members }
import ./tax { Credit, Scheme }

// What one credit pays a household. Its children's amounts shrink together, and not one by one.
pub fn credit_paid(credit: Credit, members: Members) -> Dollars {
  claim result >= 0

  match credit.per {
    :adult => members.people.sum(person => {
      if person.is_adult() { credit.paid(1, person.income) } else { 0 }
    })
    :child => credit.paid(members.children(), members.income())
    :household => credit.paid(1, members.income())
  }
}

// The household's income after tax and credits. Each person is taxed on their own income.
pub fn net_income(scheme: Scheme, members: Members) -> Dollars {
  taxes = members.people.sum(person => tax.income_tax(scheme.bands, person.income))
  credits = scheme.credits.sum(credit => credit_paid(credit, members))
  members.income() - taxes + credits
}
