// Chances, and the percentages that the manager reads and types.

// A gene is passed on with a chance of one half, so chances are counted in units of 2^-61. Unlike a
// float's, that arithmetic is exact for 30 generations of ancestors.
pub const certain = 1 << 61

pub type Chance = Int where 0 <= it <= certain

pub type Thousandths = Decimal(3)
pub type Percent = Thousandths where 0 <= it <= 100

const units_in_100_percent = 100_000

// The chance that two independent things both happen.
pub fn both(a: Chance, b: Chance) -> Chance { Int(i128(a) * i128(b) / certain) }

// This rounds up, so that what's shown is above a limit exactly when the chance is, and only a
// chance of nothing is shown as 0.
pub fn percent(chance: Chance) -> Percent {
  claim (result.units - 1) * certain < chance * 100_000 <= result.units * certain

  Thousandths.units(Int((i128(chance) * units_in_100_percent + (certain - 1)) / certain))
}

// The average of `count` chances that add up to `total`, rounded up. An average isn't a whole
// number of a Chance's units, so going by way of a Chance would round it twice.
pub fn average_percent(total: i128, count: Size) -> Percent {
  require count > 0

  all_certain = i128(count) * certain
  Thousandths.units(Int((total * units_in_100_percent + (all_certain - 1)) / all_certain))
}

pub fn is_over(chance: Chance, limit: Percent) -> Bool {
  claim result == (chance * 100_000 > limit.units * certain)

  percent(chance) > limit
}

pub fn text(chance: Chance) -> Text { "{percent(chance)}%" }

// Reads a percentage such as "6.25" or "6.25%".
pub fn read_percent(typed: Str) -> Percent? {
  Percent.of(try Thousandths.read(typed.trim().trim_suffix("%").trim()))
}
