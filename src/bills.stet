// Builds one tax bill.
//
// In the claims and lemmas, 1_000_000_000 is 1,000 mills in a Rate's units, which is a tax of 100%.
// units.stet says why they don't use the code's constant.
part proofs/bills

import json { Json }
import ./areas { District, Levy, TaxArea }
import ./assessment { assessed_value, capped_value }
import ./ceiling {
  billed_rate, billed_units, granted_to, granted_units, rates_fit, requested_rate, requested_units,
}
import ./exemptions { Exemption, is_covered, taxable_cents, taxable_value }
import ./units { Amount, Mills, Rate, TooLarge, Usd, whole_in_rate_units }

pub data Property is Json {
  market_value: Amount,
  last_assessment: Amount? = none,
  exemptions: List<Exemption> = [],
  improvements: Amount = 0,  // the value of what's been built since the last assessment
}

// Districts and their lines are in the order that they were given in.
pub data Bill is Json {
  assessed: Amount,
  requested_rate: Rate,  // what the levies under the ceiling ask for together
  districts: List<DistrictBill>,
  total: Amount,
}

pub data DistrictBill {
  name: Text,
  taxable: Amount,  // after the exemptions that cover the whole district
  lines: List<Line>,
  total: Amount,
}

pub data Line {
  levy: Levy,
  taxable: Amount,  // after every exemption that covers this levy
  billed_rate: Rate,
  tax: Amount,
}

// What all the lines of a bill are worked out from.
internal data Basis { assessed: Amount, exemptions: [Exemption], requested: Rate, ceiling: Rate? }

// The caller checks the names first.
pub fn calculate(property: Property, area: TaxArea) -> Bill {
  claim if succeeds { is_bill_for(result, property, area) }

  // The districts' amounts add up to the bill, and each district's lines to its amount.
  claim if succeeds {
    result.total == result.districts.sum(district => district.total)
  }

  claim if succeeds {
    every district in result.districts { district.total == district.lines.sum(line => line.tax) }
  }

  // The levies under the ceiling never exceed it together, in rate or in dollars.
  claim if succeeds and area.rate_ceiling is some(limit) { keeps_ceiling(result, limit) }

  // Those outside it are left untouched.
  claim if succeeds {
    every district in result.districts {
      every line in district.lines {
        line.levy.is_under_ceiling or line.billed_rate == line.levy.rate
      }
    }
  }

  // A bill is refused only if its rates or its total can't be held.
  claim fails == is_too_large(property, area)

  // That takes more than 1,000 mills in all, however much the property is worth.
  claim if all_rate_units(area.districts) <= 1_000_000_000 { succeeds }

  proof modest_rates_fit(property, area)
  basis = Basis {
    assessed: assess(property, area),
    exemptions: property.exemptions,
    requested: requested_rate(area.districts),
    ceiling: area.rate_ceiling,
  }

  var districts = List<DistrictBill>(), total: Usd = 0
  for at, district in area.districts {
    invariant total.units == area.districts[..at].sum(each => district_cents(each, basis))

    proof part_of_total(area.districts, at, basis)
    billed = basis.bill_district(district)
    total = total.checked_add(billed.total) else fail TooLarge {}
    districts.push(billed)
  }

  bill = Bill { assessed: basis.assessed, requested_rate: basis.requested, districts, total }
  proof bill_keeps_ceiling(bill, property, area)
  bill
}

// One more exemption, wherever it's listed, never raises a tax, and leaves the lines that it
// doesn't cover as they were.
pub proof fn exemption_does_no_harm(property: Property, exempt: Property, at: Int, area: TaxArea) {
  require exempt.market_value == property.market_value
  require exempt.last_assessment == property.last_assessment
  require exempt.improvements == property.improvements
  require 0 <= at < exempt.exemptions.size, exempt.exemptions.without(at) == property.exemptions
  claim if calculate(property, area) returns before and calculate(exempt, area) returns after {
    every i, district in before.districts {
      every j, line in district.lines {
        if is_covered(exempt.exemptions[at], district.name, line.levy.name) {
          after.districts[i].lines[j].tax <= line.tax
        } else {
          after.districts[i].lines[j] == line
        }
      }
    }
  }

  prove every district in area.districts {
    every levy in district.levies {
      every assessed: Amount {
        is_relieved(assessed, exempt.exemptions, at, district.name, levy.name)
      }
    }
  }
}

// A last assessment of 0 gives the same bill as none, or the same refusal.
pub proof fn zero_is_billed_as_none(zero: Property, blank: Property, area: TaxArea) {
  require zero.last_assessment == 0, blank == Property { ..zero, last_assessment: none }
  claim (calculate(zero, area) succeeds) == (calculate(blank, area) succeeds)
  claim if calculate(zero, area) returns one and calculate(blank, area) returns other {
    one == other
  }
}

// Improvements never lower an assessment, or raise it by more than their value.
pub proof fn improvements_are_billed_fairly(plain: Property, improved: Property, area: TaxArea) {
  require plain == Property { ..improved, improvements: 0 }
  claim if calculate(plain, area) returns before and calculate(improved, area) returns after {
    is_improved(before, after, improved, area)
  }
}

// Returns how much lower the assessment would be with no improvements, at the same market value.
// The report doesn't show this figure, which can be too low if the work raised that value too.
pub fn assessed_improvements(property: Property, area: TaxArea) -> Amount {
  assess(property, area)
    - capped_value(property.market_value, property.last_assessment, area.assessment_cap)
}

fn assess(property: Property, area: TaxArea) -> Amount {
  assessed_value(
    property.market_value, property.last_assessment, area.assessment_cap, property.improvements,
  )
}

fn Basis.bill_district(self, district: District) -> DistrictBill {
  claim if succeeds { is_district_bill_for(result, district, self) }
  claim if succeeds { result.total.units == district_cents(district, self) }
  claim fails == (district_cents(district, self) > Int.max_value())

  var lines = List<Line>(), total: Usd = 0
  for levy in district.levies {
    line = @bill_levy(district.name, levy)
    total = total.checked_add(line.tax) else fail TooLarge {}
    lines.push(line)
  }

  taxable = taxable_value(@assessed, @exemptions, district.name, none)
  DistrictBill { name: district.name, taxable, lines, total }
}

// A tax is rounded down, so that the ceiling holds in dollars as well as in rates.
fn Basis.bill_levy(self, district: Str, levy: Levy) -> Line {
  claim if succeeds { is_line_for(result, district, levy, self) }
  claim if succeeds { result.tax.units == tax_cents(district, levy, self) }
  claim fails == (tax_cents(district, levy, self) > Int.max_value())

  taxable = taxable_value(@assessed, @exemptions, district, levy.name)
  rate = billed_rate(levy, @requested, @ceiling)
  cents = taxable.units.mul_div(rate.units, whole_in_rate_units, :floor) else fail TooLarge {}
  Line { levy, taxable, billed_rate: rate, tax: Usd.units(cents) }
}

pub spec fn is_bill_for(bill: Bill, property: Property, area: TaxArea) -> Bool {
  basis = basis_of(bill, property, area)
  assessed = assessed_value(
    property.market_value, property.last_assessment, area.assessment_cap, property.improvements,
  )

  bill.assessed == assessed
    and bill.requested_rate.units == requested_units(area.districts)
    and bill.districts.size == area.districts.size
    and every i, district in area.districts {
      is_district_bill_for(bill.districts[i], district, basis)
    }
    and bill.total.units == bill.districts.sum(district => district.total.units)
}

internal spec fn is_district_bill_for(
  billed: DistrictBill,
  district: District,
  basis: Basis,
) -> Bool {
  billed.name == district.name
    and billed.taxable.units == taxable_cents(basis.assessed, basis.exemptions, district.name, none)
    and billed.lines.size == district.levies.size
    and every i, levy in district.levies {
      is_line_for(billed.lines[i], district.name, levy, basis)
    }
    and billed.total.units == billed.lines.sum(line => line.tax.units)
}

internal spec fn is_line_for(line: Line, district: Str, levy: Levy, basis: Basis) -> Bool {
  line.levy == levy
    and line.taxable.units == taxable_cents(basis.assessed, basis.exemptions, district, levy.name)
    and line.billed_rate.units == billed_units(levy, basis.requested.units, basis.ceiling)
    and line.tax.units == line.taxable.units * line.billed_rate.units / 1_000_000_000
}

// The assessment rose by no more than the improvements' value, and by just what callers are told.
internal spec fn is_improved(before: Bill, after: Bill, improved: Property, area: TaxArea) -> Bool {
  rise = after.assessed - before.assessed
  0 <= rise <= improved.improvements and rise == assessed_improvements(improved, area)
}

internal spec fn basis_of(bill: Bill, property: Property, area: TaxArea) -> Basis {
  Basis {
    assessed: bill.assessed,
    exemptions: property.exemptions,
    requested: bill.requested_rate,
    ceiling: area.rate_ceiling,
  }
}

internal spec fn tax_cents(district: Str, levy: Levy, basis: Basis) -> Int {
  claim result >= 0

  taxable = taxable_cents(basis.assessed, basis.exemptions, district, levy.name)
  taxable * billed_units(levy, basis.requested.units, basis.ceiling) / 1_000_000_000
}

spec fn district_cents(district: District, basis: Basis) -> Int {
  claim result >= 0

  district.levies.sum(levy => tax_cents(district.name, levy, basis))
}

pub spec fn is_too_large(property: Property, area: TaxArea) -> Bool {
  if requested_units(area.districts) > Int.max_value() { return true }
  basis = Basis {
    assessed: assess(property, area),
    exemptions: property.exemptions,
    requested: Mills.units(requested_units(area.districts)),
    ceiling: area.rate_ceiling,
  }

  area.districts.sum(district => district_cents(district, basis)) > Int.max_value()
}

// The sum of all the rates, under the ceiling or not, before any is reduced.
pub spec fn all_rate_units(districts: [District]) -> Int {
  districts.sum(district => district.levies.sum(levy => levy.rate.units))
}

pub spec fn keeps_ceiling(bill: Bill, limit: Rate) -> Bool {
  rates = bill.districts.sum(district => rates_under_ceiling(district.lines))
  taxes = bill.districts.sum(district => taxes_under_ceiling(district.lines))
  rates <= limit.units and taxes * 1_000_000_000 <= bill.assessed.units * limit.units
}

spec fn rates_under_ceiling(lines: [Line]) -> Int {
  lines.sum(line => if line.levy.is_under_ceiling { line.billed_rate.units } else { 0 })
}

spec fn taxes_under_ceiling(lines: [Line]) -> Int {
  lines.sum(line => if line.levy.is_under_ceiling { line.tax.units } else { 0 })
}
