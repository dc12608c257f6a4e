// What a bill would be if no rate or tax were rounded. Only proofs use this.
part proofs/unrounded_bills

import ./areas { District, Levy, TaxArea }
import ./bills {
  Basis, Bill, DistrictBill, Line, Property, basis_of, is_bill_for, is_district_bill_for,
}
import ./ceiling { requested_by, requested_units }
import ./comparisons { compare }
import ./exemptions { taxable_cents }
import ./names { has_valid_names }
import ./proposals { Proposal, Replaced }
import ./replacements {
  are_after_passing, area_if_fails, area_if_passes, expiring_in, is_among, is_changed,
  keeps_taxable, property_if_passes, staying, taxable_is_kept,
}
import ./units { Rate, Usd }

// If passing only ends and begins levies under a ceiling that stays full, where every levy has the
// same taxable value, nothing but rounding can change the bill from today's.
pub proof fn passing_keeps_total(
  property: Property,
  area: TaxArea,
  proposal: Proposal,
  today: Bill,
  taxable: Usd,
) {
  require is_bill_for(today, property, area)
  claim if compare(property, area, proposal) returns comparison
      and proposal.levy.is_under_ceiling
      and end_under_ceiling(area, proposal.district, proposal.replaces)
      and share_full_ceiling(today, comparison.with_proposal, area.rate_ceiling, taxable) {
    are_equal_unrounded(today, comparison.with_proposal, area.rate_ceiling)
  }

  if compare(property, area, proposal) returns comparison
      and area.districts.find_where(district => district.name == proposal.district) is some(home)
      and proposal.levy.is_under_ceiling
      and end_under_ceiling(area, proposal.district, proposal.replaces)
      and share_full_ceiling(today, comparison.with_proposal, area.rate_ceiling, taxable) {
    later = comparison.with_proposal
    carried = property_if_passes(property, proposal)
    passed = area_if_passes(area, home, proposal)
    was = basis_of(today, property, area)
    now = basis_of(later, carried, passed)
    others_keep_taxable(area, home, proposal, was, now)
    full_ceiling_keeps_total(
      today,
      later,
      property,
      carried,
      area,
      passed,
      home,
      proposal.replaces,
      [proposal.levy],
      taxable,
    )
  }
}

// The same holds of failing, which ends the levies that expire.
pub proof fn failing_keeps_total(
  property: Property,
  area: TaxArea,
  proposal: Proposal,
  today: Bill,
  taxable: Usd,
) {
  require is_bill_for(today, property, area)
  claim if compare(property, area, proposal) returns comparison
      and end_under_ceiling(area, proposal.district, expiring_in(proposal))
      and share_full_ceiling(today, comparison.without_proposal, area.rate_ceiling, taxable) {
    are_equal_unrounded(today, comparison.without_proposal, area.rate_ceiling)
  }

  if compare(property, area, proposal) returns comparison
      and area.districts.find_where(district => district.name == proposal.district) is some(home)
      and end_under_ceiling(area, proposal.district, expiring_in(proposal))
      and share_full_ceiling(today, comparison.without_proposal, area.rate_ceiling, taxable) {
    later = comparison.without_proposal
    failed = area_if_fails(area, home, proposal)
    ended = expiring_in(proposal)
    full_ceiling_keeps_total(
      today,
      later,
      property,
      property,
      area,
      failed,
      home,
      ended,
      [],
      taxable,
    )
  }
}

// Each of these levies of the district named `home` is under the ceiling.
pub spec fn end_under_ceiling(area: TaxArea, home: Str, ended: [Replaced]) -> Bool {
  every district in area.districts {
    every levy in district.levies {
      if district.name == home and is_among(levy.name, ended) { levy.is_under_ceiling }
    }
  }
}

pub spec fn share_full_ceiling(today: Bill, later: Bill, ceiling: Rate?, taxable: Usd) -> Bool {
  ceiling is some(limit)
    and today.requested_rate >= limit
    and later.requested_rate >= limit
    and all_tax_the_same(today.districts, taxable)
    and all_tax_the_same(later.districts, taxable)
}

// Every levy under the ceiling has this taxable value.
pub spec fn all_tax_the_same(districts: [DistrictBill], taxable: Usd) -> Bool {
  every district in districts {
    every line in district.lines {
      if line.levy.is_under_ceiling { line.taxable == taxable }
    }
  }
}

pub spec fn are_equal_unrounded(before: Bill, after: Bill, ceiling: Rate?) -> Bool {
  was = unrounded_total(before, ceiling)
  now = unrounded_total(after, ceiling)
  was.numerator * now.denominator == now.numerator * was.denominator
}

spec data Fraction { numerator: Int, denominator: Int }

// The total is in billionths of a cent.
spec fn unrounded_total(bill: Bill, ceiling: Rate?) -> Fraction {
  claim result.denominator > 0

  under = bill.districts.sum(district => full_taxes_under(district.lines))
  outside = bill.districts.sum(district => full_taxes_outside(district.lines))
  requested = bill.requested_rate.units
  if ceiling is some(limit) and requested > limit.units {
    Fraction { numerator: under * limit.units + outside * requested, denominator: requested }
  } else {
    Fraction { numerator: under + outside, denominator: 1 }
  }
}

spec fn full_taxes_under(lines: [Line]) -> Int {
  lines.sum(line => if line.levy.is_under_ceiling { full_tax(line) } else { 0 })
}

spec fn full_taxes_outside(lines: [Line]) -> Int {
  lines.sum(line => if line.levy.is_under_ceiling { 0 } else { full_tax(line) })
}

// The tax at the rate that the levy asks for.
spec fn full_tax(line: Line) -> Int { line.taxable.units * line.levy.rate.units }
