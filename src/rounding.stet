// What a bill would be if no rate or tax were rounded. Only proofs use this.
part proofs/rounding

import ./areas { District, Levy, TaxArea }
import ./bills { Basis, Bill, DistrictBill, Line, Property, basis_of, is_district_bill_for }
import ./ceiling { requested_by, requested_units }
import ./proposals { Proposal, compare, rates_grow, with_levy }
import ./units { Rate, Usd }

// If a proposal joins a full ceiling, where every levy has the same taxable value, nothing but
// rounding can change the bill.
pub proof fn full_ceiling_keeps_total(
  property: Property,
  area: TaxArea,
  proposal: Proposal,
  taxable: Usd,
) {
  claim if compare(property, area, proposal) returns comparison
      and area.rate_ceiling is some(limit)
      and proposal.levy.is_under_ceiling
      and comparison.without_proposal.requested_rate >= limit
      and all_tax_the_same(comparison.with_proposal.districts, taxable) {
    are_equal_unrounded(comparison.without_proposal, comparison.with_proposal, limit)
  }

  if compare(property, area, proposal) returns comparison
      and area.districts.find_where(district => district.name == proposal.district) is some(home)
      and proposal.levy.is_under_ceiling
      and all_tax_the_same(comparison.with_proposal.districts, taxable) {
    before = comparison.without_proposal
    after = comparison.with_proposal
    changed = with_levy(area, home, proposal.levy)
    rates_grow(area.districts, changed.districts, home, proposal.levy)
    prove every i in 0..before.districts.size {
      is_extended(before.districts[i].lines, after.districts[i].lines)
    }

    outside_is_unchanged(before.districts, after.districts)
    prove all_tax_the_same(before.districts, taxable)
    districts_ask(before.districts, area.districts, basis_of(before, property, area), taxable)
    districts_ask(after.districts, changed.districts, basis_of(after, property, changed), taxable)
  }
}

// Every levy under the ceiling has this taxable value.
pub spec fn all_tax_the_same(districts: [DistrictBill], taxable: Usd) -> Bool {
  every district in districts {
    every line in district.lines {
      if line.levy.is_under_ceiling { line.taxable == taxable }
    }
  }
}

pub spec fn are_equal_unrounded(before: Bill, after: Bill, ceiling: Rate?) -> Bool {
  was = unrounded_total(before, ceiling)
  now = unrounded_total(after, ceiling)
  was.numerator * now.denominator == now.numerator * was.denominator
}

spec data Fraction { numerator: Int, denominator: Int }

// The total is in billionths of a cent.
spec fn unrounded_total(bill: Bill, ceiling: Rate?) -> Fraction {
  claim result.denominator > 0

  under = bill.districts.sum(district => full_taxes_under(district.lines))
  outside = bill.districts.sum(district => full_taxes_outside(district.lines))
  requested = bill.requested_rate.units
  if ceiling is some(limit) and requested > limit.units {
    Fraction { numerator: under * limit.units + outside * requested, denominator: requested }
  } else {
    Fraction { numerator: under + outside, denominator: 1 }
  }
}

spec fn full_taxes_under(lines: [Line]) -> Int {
  lines.sum(line => if line.levy.is_under_ceiling { full_tax(line) } else { 0 })
}

spec fn full_taxes_outside(lines: [Line]) -> Int {
  lines.sum(line => if line.levy.is_under_ceiling { 0 } else { full_tax(line) })
}

// The tax at the rate that the levy asks for.
spec fn full_tax(line: Line) -> Int { line.taxable.units * line.levy.rate.units }
