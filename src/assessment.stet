// Limits how fast an assessment grows.
import ./units { Amount, Growth, Usd, whole_in_percent_units }

// Returns this year's assessment. The cap doesn't hold improvements back, but the market value
// does, so they add nothing where no cap applies.
pub fn assessed_value(
  market_value: Amount,
  last_assessment: Amount?,
  cap: Growth?,
  improvements: Amount,
) -> Amount {
  spec unimproved = capped_value(market_value, last_assessment, cap)

  claim result.units == min(unimproved.units + improvements.units, market_value.units)
  claim if last_assessment is none or last_assessment == 0 or cap is none { result == market_value }

  // Whatever was built, nobody is assessed on more than their property is worth, or on nothing.
  claim result <= market_value
  claim if market_value > 0 { result > 0 }

  // Apart from improvements, an assessment never grows by more than the cap.
  claim if last_assessment is some(last) and last > 0 and cap is some(growth) {
    is_within_cap(result.units - improvements.units, last, growth)
  }

  capped = capped_value(market_value, last_assessment, cap)
  capped + min(improvements, market_value - capped)
}

// Returns the assessment before improvements: the market value, or last year's assessment plus the
// cap if that's less. With no cap or no earlier assessment, it's the market value. An earlier
// assessment of 0 means that there was none.
pub fn capped_value(market_value: Amount, last_assessment: Amount?, cap: Growth?) -> Amount {
  // Nobody is assessed on more than their property is worth.
  claim result <= market_value
  claim if last_assessment is none or last_assessment == 0 or cap is none { result == market_value }
  claim if last_assessment is some(last) and last > 0 and cap is some(growth) {
    is_within_cap(result.units, last, growth)
      and (result == market_value or not is_within_cap(result.units + 1, last, growth))
  }

  // A property that's worth something is never assessed at nothing, which would make any levy free.
  claim if market_value > 0 { result > 0 }

  last = last_assessment else return market_value
  growth = cap else return market_value
  if last == 0 or market_value <= last { return market_value }

  // An allowance that's too large to hold is more than any value could have risen.
  allowance =
    last.units.mul_div(growth.units, whole_in_percent_units, :floor) else return market_value
  last + min(market_value - last, Usd.units(allowance))
}

// 1_000_000 is 100% in a Percent's units. units.stet says why this doesn't use the code's constant.
pub spec fn is_within_cap(cents: Int, last: Amount, cap: Growth) -> Bool {
  cents * 1_000_000 <= last.units * (1_000_000 + cap.units)
}
