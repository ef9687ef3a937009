import ./household { Person }
import ./tax { Band, Recipient }

const parents_and_two_children = Members {
  people: [
    Person { age: 41, income: 60_000 },
    Person { age: 18, income: 20_000 },
    Person { age: 17, income: 2_000 },
    Person { age: 3 },
  ],
}

fn credit_per(per: Recipient) -> Credit {
  Credit { name: "credit", per, amount: 4_000, threshold: 50_000, abatement_rate: 0.1 }
}

fn credit_paid(credit: Credit, members: Members) -> Dollars { payment(credit, members).paid() }

test "an adult's credit shrinks with their own income, and the others with the household's" {
  expect credit_paid(credit_per(:adult), parents_and_two_children) == 3_000 + 4_000
  expect credit_paid(credit_per(:child), parents_and_two_children) == 2 * 4_000 - 3_200
  expect credit_paid(credit_per(:household), parents_and_two_children) == 4_000 - 3_200
}

test "an adult who earns a lot loses only their own share" {
  members = Members { people: [Person { age: 30, income: 500_000 }, Person { age: 30 }] }
  found = payment(credit_per(:adult), members)
  expect found.full == 8_000 and found.abated() == 4_000 and found.paid() == 4_000
}

const two_bands = Scheme {
  bands: [Band { from: 0, rate: 0.1 }, Band { from: 50_000, rate: 0.3 }],
  credits: [credit_per(:child), credit_per(:household)],
}

test "each person is taxed separately, and every credit is added" {
  expect net_income(two_bands, parents_and_two_children)
    == 82_000 - (8_000 + 2_000 + 200) + (4_800 + 800)
}

test "a credit is paid out when there's no tax to reduce" {
  expect net_income(two_bands, Members { people: [Person { age: 30 }] }) == 4_000
}

test "one person's loss doesn't lower another's tax, but it counts toward a credit" {
  members = Members {
    people: [Person { age: 30, income: 60_000 }, Person { age: 30, income: -10_000 }],
  }

  expect net_income(two_bands, members) == 50_000 - 8_000 + 4_000
}

test "the order of a household's people makes no difference" (scheme: Scheme, members: Members) {
  expect net_income(scheme, members)
    == net_income(scheme, Members { people: members.people.reversed() })
}

test "the largest incomes, losses and credits can all be totalled" {
  most = Credit { name: "most", per: :adult, amount: 1_000_000, threshold: 0, abatement_rate: 0 }
  generous = Scheme { bands: [Band { from: 0, rate: 0 }], credits: List.filled(20, most) }
  richest = Members { people: List.filled(20, Person { age: 30, income: 1_000_000_000 }) }
  poorest = Members { people: List.filled(20, Person { age: 30, income: -1_000_000_000 }) }
  expect net_income(generous, richest) == 20_400_000_000
  expect net_income(Scheme { ..generous, credits: [] }, poorest) == -20_000_000_000
}
