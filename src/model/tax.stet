// Tax bands and credits, and what they come to at a given income.
import error
import json { Json }
import ./amounts {
  CreditPaid, Dollars, Headcount, HouseholdIncome, Income, Owed, Rate, Threshold, whole_rate,
}
import ./household { Age, FamilyType, Hours }

// A band runs up to where the next one begins, and the last has no top.
pub data Band is Json { from: Threshold, rate: Rate }

pub type Bands = List<Band>
  where 1 <= it.size <= 50
      and it[0].from == 0
      and every i in 1..it.size { it[i - 1].from < it[i].from },
    "must be 1 to 50 bands in rising order, with the first from 0"

// An adult's credit shrinks with their own income, and the others with the household's.
pub type Recipient = adult | child | household

pub type CreditAmount = Dollars where 0 <= it <= 1_000_000
pub type CreditName = Text where 1 <= it.char_count() <= 100
pub type FamilyTypes = List<FamilyType> where it.size >= 1, "must be 1 or more family types"

// Pays `amount` for each recipient who meets its conditions, less `abatement_rate` of the income
// that's over `threshold`, or else less what's passed on by the credit that it `abates_after`. A
// field that was left out stays none, so that it isn't shown back.
pub data Credit is Json {
  name: CreditName,
  per: Recipient,
  amount: CreditAmount,
  first_amount: CreditAmount? = none,
  min_age: Age? = none,
  max_age: Age? = none,
  min_hours: Hours? = none,
  family_types: FamilyTypes? = none,
  threshold: Threshold? = none,
  abatement_rate: Rate? = none,
  abates_after: CreditName? = none,
}

// What can be wrong with a credit whose fields are each within their limits.
pub table Fault  | field: Str       | reason: error.Sentence {
  needs_children | "first_amount"   | "is only for a credit per child"
  too_old        | "min_age"        | "is over the age of anyone who could get this credit"
  too_young      | "max_age"        | "is under the age of anyone who could get this credit"
  no_threshold   | "threshold"      | "is needed"
  no_rate        | "abatement_rate" | "is needed"
  shrinks_twice  | "abates_after"   | "can't be given with a threshold or an abatement rate"
  bad_name       | "abates_after"   | "must name exactly one credit, earlier in the list"
  chains_adults  | "abates_after"   | "can't chain a credit that's per adult"
  forks          | "abates_after"   | "names a credit that another already follows"
}

// `earlier` has the credits before this one in its scheme, and `names` has the names of them all.
pub fn Credit.fault(self, earlier: [Credit], names: [Text]) -> Fault? {
  if @first_amount is not none and @per != :child { return :needs_children }
  (youngest, oldest) = (@min_age else 0, @max_age else 130)
  if youngest > oldest or (@per == :child and youngest >= 18) { return :too_old }
  if @per == :adult and oldest < 18 { return :too_young }

  name = @abates_after else {
    if @threshold is none { return :no_threshold }
    if @abatement_rate is none { return :no_rate }
    return none
  }

  if @threshold is not none or @abatement_rate is not none { return :shrinks_twice }
  followed = earlier.first_where(other => other.name == name) else return :bad_name
  if names.count(other => other == name) > 1 { return :bad_name }
  if @per == :adult or followed.per == :adult { return :chains_adults }
  if earlier.any(other => other.abates_after == name) { return :forks }
  none
}

// The message leaves out faults, since the route that adds a scheme reports those itself.
pub type Credits = List<Credit>
  where it.size <= 20 and every at in 0..it.size {
    it[at].fault(it[..at], it.map(credit => Text(credit.name))) is none
  }, "must be at most 20 credits"

pub data Scheme { bands: Bands, credits: Credits }
pub Scheme is Json { is_saved = true }

// How many cents of an income fall in one band.
spec fn cents_in_band(bands: [Band], at: Int, cents: Int) -> Int {
  if at < 0 or at >= bands.size { return 0 }
  top = if at + 1 < bands.size { min(cents, bands[at + 1].from.units) } else { cents }
  max(top - bands[at].from.units, 0)
}

// The tax from the first `count` bands, in ten-thousandths of a cent.
spec fn exact_tax(bands: [Band], count: Int, cents: Int) -> Int {
  if count <= 0 or count > bands.size { return 0 }
  exact_tax(bands, count - 1, cents)
    + cents_in_band(bands, count - 1, cents) * bands[count - 1].rate.units
}

pub spec fn tax_in_cents(bands: [Band], cents: Int) -> Int {
  exact_tax(bands, bands.size, cents) / whole_rate
}

// The tax is rounded down to a cent just once, so splitting a band in two changes nobody's tax.
pub fn income_tax(bands: Bands, income: Income) -> Dollars {
  claim result.units == tax_in_cents(bands, income.units)
  claim 0 <= result <= max(income, 0)

  var exact = 0
  for at, band in bands {
    invariant exact == exact_tax(bands, at, income.units)
    invariant if at < bands.size { exact <= whole_rate * bands[at].from.units }

    top = if bands.get(at + 1) is some(next) { min(income, next.from) } else { income }
    if top > band.from { exact += (top - band.from).units * band.rate.units }
  }

  Dollars.units(exact / whole_rate)
}

// Before credits, earning more never lowers a person's tax or leaves them with less.
pub proof fn earning_more_pays(bands: Bands, lower: Income, higher: Income) {
  require lower <= higher
  claim income_tax(bands, lower) <= income_tax(bands, higher)
  claim lower - income_tax(bands, lower) <= higher - income_tax(bands, higher)

  extra_tax_is_bounded(bands, bands.size, lower.units, higher.units)
}

// The first `count` bands take at most all of the extra income that falls in them.
proof fn extra_tax_is_bounded(bands: Bands, count: Int, lower: Int, higher: Int) {
  require 0 <= count <= bands.size, lower <= higher

  spec top = if count < bands.size { bands[count].from.units } else { higher }
  claim 0
    <= exact_tax(bands, count, higher) - exact_tax(bands, count, lower)
    <= whole_rate * (min(higher, top) - min(lower, top))

  if count > 0 { extra_tax_is_bounded(bands, count - 1, lower, higher) }
}

pub spec fn Credit.cents_in_full(self, recipients: Int) -> Int {
  if recipients > 0 and @first_amount is some(first) {
    first.units + @amount.units * (recipients - 1)
  } else {
    @amount.units * recipients
  }
}

// What the credit comes to for this many recipients together, before it shrinks.
pub fn Credit.full(self, recipients: Headcount) -> CreditPaid {
  claim result.units == @cents_in_full(recipients)

  if recipients == 0 { return 0 }
  (@first_amount else @amount) + @amount * (recipients - 1)
}

pub spec fn Credit.cents_owed(self, income_in_cents: Int) -> Int {
  threshold = @threshold else return 0
  rate = @abatement_rate else return 0
  max(income_in_cents - threshold.units, 0) * rate.units / whole_rate
}

// What's to be taken back at this income, rounded down, by a credit that follows no other.
pub fn Credit.owed(self, income: HouseholdIncome) -> Owed {
  proved require @threshold is not none and @abatement_rate is not none
  claim result.units == @cents_owed(income.units)

  threshold = @threshold else never
  rate = @abatement_rate else never
  if income <= threshold { return 0 }
  Dollars.units((income - threshold).units * rate.units / whole_rate)
}

// A credit before it shrinks, and what's to be taken back from it.
pub data Payment { full: CreditPaid, owed: Owed }

pub fn Payment.abated(self) -> CreditPaid { min(Dollars(@full), @owed) }
pub fn Payment.paid(self) -> CreditPaid { @full - @abated() }

// What's left for the next credit in its chain.
pub fn Payment.passed_on(self) -> Owed { @owed - @abated() }
