// New Zealand's bands from 1 April 2025.
const bands_2025: Bands = [
  Band { from: 0, rate: 0.105 },
  Band { from: 15_600, rate: 0.175 },
  Band { from: 53_500, rate: 0.30 },
  Band { from: 78_100, rate: 0.33 },
  Band { from: 180_000, rate: 0.39 },
]

test "tax matches amounts worked by hand" {
  expect income_tax(bands_2025, 15_600) == 1_638
  expect income_tax(bands_2025, 15_601) == 1_638.17
  expect income_tax(bands_2025, 53_500) == 8_270.50
  expect income_tax(bands_2025, 100_000) == 22_877.50
  expect income_tax(bands_2025, 200_000) == 57_077.50
}

test "no income, a loss and a few cents pay no tax" {
  expect income_tax(bands_2025, each(0, -5_000, 0.09)) == 0
}

test "the largest income can be taxed in full" {
  expect income_tax([Band { from: 0, rate: 1 }], 1_000_000_000) == 1_000_000_000
}

test "splitting a band changes nobody's tax" (income: Income, rate: Rate, from: Threshold) {
  if from == 0 { return }
  first = Band { from: 0, rate }
  expect income_tax([first, Band { from, rate }], income) == income_tax([first], income)
}

fn Credit.paid(self, recipients: Headcount, income: HouseholdIncome) -> Dollars {
  (Payment { full: @full(recipients), owed: @owed(income) }).paid()
}

test "a credit is whole up to its threshold, and then shrinks to nothing" {
  credit = Credit {
    name: "earner",
    per: :adult,
    amount: 520,
    threshold: 66_000,
    abatement_rate: 0.13,
  }

  expect credit.paid(1, each(-100, 0, 66_000)) == 520
  expect credit.paid(1, 68_000) == 260
  expect credit.paid(1, 69_999) == 0.13
  expect credit.paid(1, each(70_000, 1_000_000)) == 0
  expect credit.paid(3, 70_000) == 1_040
  expect credit.paid(0, 0) == 0
}
