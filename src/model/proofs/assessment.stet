// The lemmas behind the rules about credits.
part of assessment

proof fn raise_keeps_recipients(credit: Credit, before: Household, after: Household) {
  require is_raise(before, after)
  claim recipient_count(credit, after) == recipient_count(credit, before)
}

proof fn raise_owes_more(credits: [Credit], at: Int, before: Household, after: Household) {
  require is_raise(before, after), 0 <= at < credits.size
  decreases at
  claim owed_cents(credits, at, after) >= owed_cents(credits, at, before)

  if followed(credits, at) is some(place) {
    raise_keeps_recipients(credits[place], before, after)
    raise_owes_more(credits, place, before, after)
  }
}

proof fn raise_shrinks(credits: [Credit], at: Int, before: Household, after: Household) {
  require is_raise(before, after), 0 <= at < credits.size
  claim credit_cents(credits, at, after) <= credit_cents(credits, at, before)

  raise_keeps_recipients(credits[at], before, after)
  raise_owes_more(credits, at, before, after)
}

// Each adult's amount is either paid or taken back.
proof fn adults_owe_the_rest(credit: Credit, household: Household, people: [Person]) {
  decreases people.size
  claim credit.amount.units * people.count(person => gets_adult_credit(credit, household, person))
    == people.sum(person => {
      if gets_adult_credit(credit, household, person) {
        max(credit.amount.units - credit.cents_owed(person.income.units), 0)
      } else {
        0
      }
    })
      + people.sum(person => {
        if gets_adult_credit(credit, household, person) {
          min(credit.amount.units, credit.cents_owed(person.income.units))
        } else {
          0
        }
      })

  if people.size > 0 {
    adults_owe_the_rest(credit, household, people[..people.size - 1])
  }
}
