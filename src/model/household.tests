fn aged(ages: [Age]) -> Members { Members { people: ages.map(age => Person { age }) } }

test "income is adjusted by the modified OECD scale" {
  expect aged([40]).adjusted_for_size(42_000) == 42_000
  expect aged([40, 40]).adjusted_for_size(42_000) == 28_000
  expect aged([5, 40, 13, 40]).adjusted_for_size(42_000) == 20_000
  expect aged([40, 14]).adjusted_for_size(42_000) == 28_000
  expect aged([13, 10]).adjusted_for_size(13_000) == 10_000
}

test "an adjusted income is rounded down, even if it's a loss" {
  expect aged([40, 40]).adjusted_for_size(1) == 0.66
  expect aged([40, 40]).adjusted_for_size(-1) == -0.67
}

fn types_of(ages: [Age]) -> List<FamilyType> {
  FamilyType.all.filter(family_type => aged(ages).could_be(family_type))
}

test "a family type has to fit the ages" {
  expect types_of([18]) == [:single, :other]
  expect types_of([40, 18]) == [:couple, :other]
  expect types_of([40, 17]) == [:sole_parent, :other]
  expect types_of([40, 40, 0, 3]) == [:couple_with_children, :other]
  expect types_of([17]) == [:other]
  expect types_of([40, 40, 20]) == [:other]
  expect types_of([40, 40, 20, 3]) == [:other]
}
