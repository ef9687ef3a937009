// The lemmas behind the rules about credits.
part of assessment

proof fn raise_keeps_recipients(credit: Credit, before: Household, after: Household) {
  require is_raise(before, after)
  claim recipient_count(credit, after) == recipient_count(credit, before)
}

proof fn raise_owes_more(credits: [Credit], at: Int, before: Household, after: Household) {
  require is_raise(before, after), 0 <= at < credits.size
  decreases at
  claim owed_cents(credits, at, after) >= owed_cents(credits, at, before)

  if followed(credits, at) is some(place) {
    raise_keeps_recipients(credits[place], before, after)
    raise_owes_more(credits, place, before, after)
  }
}

proof fn raise_shrinks(credits: [Credit], at: Int, before: Household, after: Household) {
  require is_raise(before, after), 0 <= at < credits.size
  claim credit_cents(credits, at, after) <= credit_cents(credits, at, before)

  raise_owes_more(credits, at, before, after)
}

// Each adult's amount is either paid or taken back.
proof fn adults_owe_the_rest(credit: Credit, household: Household, people: [Person]) {
  decreases people.size
  claim credit.amount.units * people.count(person => gets_adult_credit(credit, household, person))
    == people.sum(person => {
      if gets_adult_credit(credit, household, person) {
        max(credit.amount.units - credit.cents_owed(person.income.units), 0)
      } else {
        0
      }
    })
      + people.sum(person => {
        if gets_adult_credit(credit, household, person) {
          min(credit.amount.units, credit.cents_owed(person.income.units))
        } else {
          0
        }
      })

  if people.size > 0 {
    adults_owe_the_rest(credit, household, people[..people.size - 1])
  }
}

// ## Chains

// No two credits follow the same one, and none in a chain is per adult.
spec fn has_sound_links(credits: [Credit]) -> Bool {
  every i in 0..credits.size {
    if followed(credits, i) is some(place) {
      credits[i].per != :adult
        and credits[place].per != :adult
        and credits[i].threshold is none
        and every j in 0..i { followed(credits, j) != place }
    }
  }
}

// A credit follows the latest earlier one in its chain.
proof fn follows_latest(credits: [Credit], earlier: Int, later: Int) {
  require has_sound_links(credits), 0 <= earlier < later < credits.size
  require first_in_chain(credits, earlier) == first_in_chain(credits, later)
  decreases (later, earlier)
  claim followed(credits, later) is some(place) and place >= earlier

  if followed(credits, later) is some(place) and place < earlier {
    follows_latest(credits, place, earlier)
    if followed(credits, earlier) is some(other) and other > place {
      follows_latest(credits, other, later)
    }
  }
}

// A credit is passed no more than an earlier one in its chain left over.
proof fn owed_after(credits: [Credit], household: Household, earlier: Int, later: Int) {
  require has_sound_links(credits), 0 <= earlier < later < credits.size
  require first_in_chain(credits, earlier) == first_in_chain(credits, later)
  decreases later
  claim credits[earlier].per != :adult and credits[later].per != :adult
  claim 0
    <= owed_cents(credits, later, household)
    <= max(owed_cents(credits, earlier, household) - full_cents(credits[earlier], household), 0)

  follows_latest(credits, earlier, later)
  if followed(credits, later) is some(place) and place > earlier {
    owed_after(credits, household, earlier, place)
  }
}

// What the chain that begins at `first` takes from one credit.
spec fn taken_from(credits: [Credit], household: Household, first: Int, at: Int) -> Int {
  credit = credits.get(at) else return 0
  if first_in_chain(credits, at) != first { return 0 }
  full_cents(credit, household) - credit_cents(credits, at, household)
}

// The place of the chain's last credit among the first `count`.
spec fn last_in_chain(credits: [Credit], first: Int, count: Int) -> Int {
  decreases count - first
  claim if count > first { first <= result < count }
  claim result == first or first_in_chain(credits, result) == first
  claim every at in result + 1..count { first_in_chain(credits, at) != first }

  if count <= first + 1 { return first }
  if first_in_chain(credits, count - 1) == first {
    count - 1
  } else {
    last_in_chain(credits, first, count - 1)
  }
}

// What's been taken and what's still to pass on add up to what the first credit set.
proof fn taken_so_far(credits: [Credit], household: Household, first: Int, count: Int) {
  require has_sound_links(credits), 0 <= first < count <= credits.size
  require followed(credits, first) is none, credits[first].per != :adult
  decreases count

  spec last = last_in_chain(credits, first, count)
  claim range_list(0, count).sum(at => taken_from(credits, household, first, at))
      + max(owed_cents(credits, last, household) - full_cents(credits[last], household), 0)
    == owed_cents(credits, first, household)

  prove range_list(0, count).sum(at => taken_from(credits, household, first, at))
    == range_list(0, count - 1).sum(at => taken_from(credits, household, first, at))
      + taken_from(credits, household, first, count - 1)
  if count > first + 1 {
    taken_so_far(credits, household, first, count - 1)
    if first_in_chain(credits, count - 1) == first {
      follows_latest(credits, last_in_chain(credits, first, count - 1), count - 1)
    }
  }
}
