import ./amounts { Income, Rate }
import ./household { Age, FamilyType, Members, People }
import ./tax { Band, CreditAmount, CreditName, Recipient }

fn home(people: People, family_type: FamilyType = :other) -> Household {
  Household { reference: "a", weight: 1, region: :otago, family_type, members: Members { people } }
}

const parents_and_two_children = home(
  [
    Person { age: 41, income: 60_000, hours: 12 },
    Person { age: 18, income: 20_000, hours: 8 },
    Person { age: 17, income: 2_000, hours: 10 },
    Person { age: 3 },
  ],
  :couple_with_children,
)

fn credit_per(per: Recipient) -> Credit {
  Credit { name: "credit", per, amount: 4_000, threshold: 50_000, abatement_rate: 0.1 }
}

fn payment(credit: Credit, household: Household) -> Payment { payments([credit], household)[0] }

fn credit_paid(credit: Credit, household: Household) -> Dollars {
  payment(credit, household).paid()
}

test "an adult's credit shrinks with their own income, and the others with the household's" {
  expect credit_paid(credit_per(:adult), parents_and_two_children) == 3_000 + 4_000
  expect credit_paid(credit_per(:child), parents_and_two_children) == 2 * 4_000 - 3_200
  expect credit_paid(credit_per(:household), parents_and_two_children) == 4_000 - 3_200
}

test "an adult who earns a lot loses only their own share" {
  couple = home([Person { age: 30, income: 500_000 }, Person { age: 30 }])
  found = payment(credit_per(:adult), couple)
  expect found.full == 8_000 and found.abated() == 4_000 and found.paid() == 4_000
}

fn in_full(credit: Credit) -> Dollars { payment(credit, parents_and_two_children).full }

test "ages are inclusive, and a household's credit pays once if anyone is of them" {
  expect in_full(Credit { ..credit_per(:adult), min_age: 0, max_age: 41 }) == 8_000
  expect in_full(Credit { ..credit_per(:adult), min_age: 19 }) == 4_000
  expect in_full(Credit { ..credit_per(:child), min_age: 3, max_age: 130 }) == 8_000
  expect in_full(Credit { ..credit_per(:child), max_age: 16 }) == 4_000
  expect in_full(Credit { ..credit_per(:household), min_age: 17, max_age: 18 }) == 4_000
  expect in_full(Credit { ..credit_per(:household), min_age: 4, max_age: 16 }) == 0
}

test "an adult's credit needs their own hours, and the others need all the adults' together" {
  expect in_full(Credit { ..credit_per(:adult), min_hours: 8 }) == 8_000
  expect in_full(Credit { ..credit_per(:adult), min_hours: 12 }) == 4_000
  expect in_full(Credit { ..credit_per(:adult), min_hours: 13 }) == 0

  shared = Credit { ..credit_per(each(:child, :household)), max_age: 3 }
  expect in_full(Credit { ..shared, min_hours: 20 }) == 4_000
  expect in_full(Credit { ..shared, min_hours: 21 }) == 0
}

test "other family types get nothing, and have nothing taken back" {
  credit = credit_per(each(Recipient.all))
  expect in_full(Credit { ..credit, family_types: [:single, :couple_with_children] })
    == in_full(credit)

  found = payment(Credit { ..credit, family_types: [:couple] }, parents_and_two_children)
  expect found.full == 0 and found.abated() == 0 and found.paid() == 0
}

test "one child who counts gets the first amount" {
  credit = Credit { ..credit_per(:child), first_amount: 7_000 }
  expect in_full(credit) == 11_000
  expect in_full(Credit { ..credit, first_amount: 0 }) == 4_000
  expect in_full(Credit { ..credit, max_age: 3 }) == 7_000
  expect in_full(Credit { ..credit, max_age: 2 }) == 0
}

fn after(followed: CreditName, name: CreditName, amount: CreditAmount) -> Credit {
  Credit { name, per: :household, amount, abates_after: followed }
}

fn paid_at(credits: Credits, income: Income) -> Text {
  payments(credits, home([Person { age: 30, income }])).map(each => "{each.paid()}").join(" ")
}

test "chains that are mixed together each shrink in their own order" {
  first = Credit { name: "a", per: :household, amount: 100, threshold: 0, abatement_rate: 0.5 }
  other = Credit { ..first, name: "x", abatement_rate: 0.1 }
  credits: Credits = [first, other, after("a", "b", 10), after("x", "y", 10), after("b", "c", 10)]
  expect paid_at(credits, -5) == "100.00 100.00 10.00 10.00 10.00"
  expect paid_at(credits, 200.01) == "0.00 80.00 10.00 10.00 10.00"
  expect paid_at(credits, 200.02) == "0.00 80.00 9.99 10.00 10.00"
  expect paid_at(credits, 230) == "0.00 77.00 0.00 10.00 5.00"
  expect paid_at(credits, 1_010) == "0.00 0.00 0.00 9.00 0.00"
}

test "a chain can take in all of a scheme's 20 credits" {
  first = Credit { name: "0", per: :household, amount: 1, threshold: 0, abatement_rate: 1 }
  credits = List.filled_by(20, at => if at == 0 { first } else { after("{at - 1}", "{at}", 1) })
  expect paid_at(credits, 19.25) == "0.00 ".repeat(19) + "0.75"
}

// A generated scheme seldom has a chain, so a test draws these, and credits are made from them.
data Draft { per: Recipient, amount: u8, max_age: Age, rate: Rate, chain: Chain }
type Chain = Int where 0 <= it <= 2
type Drafts = List<Draft> where it.size <= 20

fn Draft.is_chained_to(self, other: Draft) -> Bool {
  @per != :adult and other.per != :adult and @chain == other.chain
}

fn credits_from(drafts: Drafts) -> Credits {
  List.filled_by(drafts.size, at => {
    draft = drafts[at]
    max_age = if draft.per == :adult { none } else { some(draft.max_age) }
    amount = Dollars(1) * draft.amount
    credit = Credit { name: "{at}", per: draft.per, amount, max_age }
    if drafts[..at].find_last_where(other => draft.is_chained_to(other)) is some(place) {
      Credit { ..credit, abates_after: "{place}" }
    } else {
      Credit { ..credit, threshold: 0, abatement_rate: draft.rate }
    }
  })
}

test "each chain takes one sum from its credits in turn" (drafts: Drafts, age: Age, income: u16) {
  household = home([Person { age, income: Dollars(1) * income }, Person { age: 1 }])
  found = payments(credits_from(drafts), household)
  for chain in 0..=2 {
    var left: Int? = none
    for at, draft in drafts {
      if draft.per == :adult or draft.chain != chain { continue }
      cents = left else (Int(income) * draft.rate.units / 100)
      expect found[at].abated().units == min(cents, found[at].full.units)
      left = cents - found[at].abated().units
    }
  }
}

const two_bands = Scheme {
  bands: [Band { from: 0, rate: 0.1 }, Band { from: 50_000, rate: 0.3 }],
  credits: [credit_per(:child), credit_per(:household)],
}

test "each person is taxed separately, and every credit is added" {
  expect net_income(two_bands, parents_and_two_children)
    == 82_000 - (8_000 + 2_000 + 200) + (4_800 + 800)
}

test "a credit is paid out when there's no tax to reduce" {
  expect net_income(two_bands, home([Person { age: 30 }])) == 4_000
}

test "one person's loss doesn't lower another's tax, but it counts toward a credit" {
  couple = home([Person { age: 30, income: 60_000 }, Person { age: 30, income: -10_000 }])
  expect net_income(two_bands, couple) == 50_000 - 8_000 + 4_000
}

test "the order of a household's people makes no difference" (
  scheme: Scheme,
  people: People,
  family_type: FamilyType,
) {
  expect net_income(scheme, home(people, family_type))
    == net_income(scheme, home(people.reversed(), family_type))
}

test "the largest incomes, losses and credits can all be totalled" {
  most = Credit { name: "most", per: :adult, amount: 1_000_000, threshold: 0, abatement_rate: 0 }
  generous = Scheme { bands: [Band { from: 0, rate: 0 }], credits: List.filled(20, most) }
  richest = home(List.filled(20, Person { age: 30, income: 1_000_000_000 }))
  poorest = home(List.filled(20, Person { age: 30, income: -1_000_000_000 }))
  expect net_income(generous, richest) == 20_400_000_000
  expect net_income(Scheme { ..generous, credits: [] }, poorest) == -20_000_000_000
}
