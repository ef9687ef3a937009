// The kinds of number in the model. All of them are exact, and money is for one year.

pub type Dollars = Decimal(2)

// A person's taxable income, which is negative for a loss.
pub type Income = Dollars where -1_000_000_000 <= it <= 1_000_000_000

// A level of income at which a band begins or a credit starts to shrink.
pub type Threshold = Dollars where 0 <= it <= 1_000_000_000

pub type Fraction = Decimal(4)

// A share of each dollar, so 0.105 is 10.5%.
pub type Rate = Fraction where 0 <= it <= 1

// A rate of 1, in a Fraction's units.
pub const whole_rate = 10_000

// The most sample households in a population.
pub const max_households = 50_000

pub const max_household_size = 20

// A number of people in one household.
pub type Headcount = Int where 0 <= it <= max_household_size

// The sum of the incomes in one household.
pub type HouseholdIncome = Dollars where -20_000_000_000 <= it <= 20_000_000_000

// The most that one credit can pay a household is its largest amount for each person.
pub type CreditPaid = Dollars where 0 <= it <= 20_000_000

// What a rate on a household's income comes to, as tax or to be taken back from its credits.
pub type Owed = Dollars where 0 <= it <= 20_000_000_000

// A household's income after tax and credits, of which there are at most 20.
pub type NetIncome = Dollars where -20_000_000_000 <= it <= 20_400_000_000

// A weighted number of households.
pub type Weighted = Decimal(2)

// How many real households a sample household stands for.
pub type Weight = Weighted where 0 < it <= 10_000_000

// Dollars times a weight, with nothing rounded.
pub type WeightedDollars = Decimal(4)

// The code and its claims both work in these types' smallest units, so a wrong scale would be wrong
// in both.
claim Fraction(1).units == whole_rate
claim WeightedDollars(1).units == Dollars(1).units * Weighted(1).units
