// Writes amounts, rates and percentages for a resident to read.
import levy_bill { Mills, Percent, Usd }

// Leaves out the sign.
pub fn dollars(amount: Usd) -> Text { "$" + amount.text().trim_prefix("-").with_commas() }

pub fn signed_dollars(amount: Usd) -> Text {
  sign = if amount > 0 { "+" } else if amount < 0 { "-" } else { "" }
  "{sign}{dollars(amount)}"
}

pub fn mills(rate: Mills) -> Text { rate.text().without_trailing_zeros() }

pub fn percentage(percent: Percent) -> Text { "{percent.text().without_trailing_zeros()}%" }
