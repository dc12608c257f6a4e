// The exact numbers that a bill is made of.

// Dollars and cents. This can be negative, as a change in a bill can.
pub type Usd = Decimal(2)

// A value or a tax.
pub type Amount = Usd where it >= 0

// Dollars of tax for each $1,000 of taxable value.
pub type Mills = Decimal(6)
pub type Rate = Mills where it >= 0

pub type Percent = Decimal(4)

// How much something may grow in a year.
pub type Growth = Percent where it >= 0

// A part of a whole.
pub type Share = Percent where 0 <= it <= 100

// Only the code uses these two. Claims and spec functions write the numbers out, so that a wrong
// constant breaks a proof. If they shared it, they would be wrong in the same way and still hold.
pub const whole_in_percent_units = 1_000_000   // 100%
pub const whole_in_rate_units = 1_000_000_000  // 1,000 mills, which takes the whole taxable value

// The other claims count in these types' smallest units. Without this one they would all still hold
// if a type gained a decimal place, though the bills would be wrong.
pub proof fn units_are_as_counted(dollars: Usd, rate: Mills, percent: Percent) {
  claim (dollars == 1) == (dollars.units == 100)
  claim (rate == 1_000) == (rate.units == 1_000_000_000)
  claim (percent == 100) == (percent.units == 1_000_000)
}

// A total of taxes or of rates is too large for its type to hold.
pub data TooLarge {}

pub TooLarge is Shown {
  fn text(self) -> LogLine { "the values or rates are too large to add up exactly" }
}
