// What a bill would be if no rate or tax were rounded. Only proofs use this.
part proofs/unrounded_bills

import ./areas { District, Levy, TaxArea }
import ./bills {
  Basis, Bill, Billing, DistrictBill, Line, Property, is_bill_for, is_district_bill_for,
}
import ./ceiling { requested_by, requested_units }
import ./comparisons { compare, is_passing }
import ./exemptions { taxable_cents }
import ./proposals { Proposal, Replaced, find_district }
import ./replacements {
  area_if_fails, area_if_passes, expiring_in, is_among, is_changed, is_replaced, keeps_taxable,
  property_if_passes, staying, taxable_is_kept,
}
import ./units { Rate, Usd }

// If passing only ends and begins levies under a ceiling that stays full, where every levy has the
// same taxable value, nothing but rounding can change the bill from today's.
pub proof fn passing_keeps_total(
  property: Property,
  area: TaxArea,
  proposal: Proposal,
  today: Bill,
  taxable: Usd,
) {
  require is_bill_for(today, property, area)
  claim if compare(property, area, proposal) returns comparison
      and proposal.levy.is_under_ceiling
      and end_under_ceiling(area, proposal.district, proposal.replaces)
      and share_full_ceiling(today, comparison.with_proposal, area.rate_ceiling, taxable) {
    are_equal_unrounded(today, comparison.with_proposal, area.rate_ceiling)
  }

  if compare(property, area, proposal) returns comparison
      and find_district(area, proposal) is some(district_at)
      and proposal.levy.is_under_ceiling
      and end_under_ceiling(area, proposal.district, proposal.replaces)
      and share_full_ceiling(today, comparison.with_proposal, area.rate_ceiling, taxable) {
    before = Billing { bill: today, property, area }
    after = Billing {
      bill: comparison.with_proposal,
      property: property_if_passes(property, proposal),
      area: area_if_passes(area, district_at, proposal),
    }

    others_keep_taxable(before, after, district_at, proposal)
    full_ceiling_keeps_total(
      before,
      after,
      district_at,
      proposal.replaces,
      [proposal.levy],
      taxable,
    )
  }
}

// The same holds of failing, which ends the levies that expire.
pub proof fn failing_keeps_total(
  property: Property,
  area: TaxArea,
  proposal: Proposal,
  today: Bill,
  taxable: Usd,
) {
  require is_bill_for(today, property, area)
  claim if compare(property, area, proposal) returns comparison
      and end_under_ceiling(area, proposal.district, expiring_in(proposal))
      and share_full_ceiling(today, comparison.without_proposal, area.rate_ceiling, taxable) {
    are_equal_unrounded(today, comparison.without_proposal, area.rate_ceiling)
  }

  if compare(property, area, proposal) returns comparison
      and find_district(area, proposal) is some(district_at)
      and end_under_ceiling(area, proposal.district, expiring_in(proposal))
      and share_full_ceiling(today, comparison.without_proposal, area.rate_ceiling, taxable) {
    before = Billing { bill: today, property, area }
    failed_area = area_if_fails(area, district_at, proposal)
    after = Billing { bill: comparison.without_proposal, property, area: failed_area }
    full_ceiling_keeps_total(before, after, district_at, expiring_in(proposal), [], taxable)
  }
}

// Each of these levies of that district is under the ceiling.
pub spec fn end_under_ceiling(area: TaxArea, district_name: Str, ended: [Replaced]) -> Bool {
  every district in area.districts {
    every levy in district.levies {
      if district.name == district_name and is_among(levy.name, ended) { levy.is_under_ceiling }
    }
  }
}

pub spec fn share_full_ceiling(before: Bill, after: Bill, ceiling: Rate?, taxable: Usd) -> Bool {
  ceiling is some(limit)
    and before.requested_rate >= limit
    and after.requested_rate >= limit
    and all_tax_the_same(before.districts, taxable)
    and all_tax_the_same(after.districts, taxable)
}

// Every levy under the ceiling has this taxable value.
pub spec fn all_tax_the_same(districts: [DistrictBill], taxable: Usd) -> Bool {
  every district in districts {
    every line in district.lines {
      if line.levy.is_under_ceiling { line.taxable == taxable }
    }
  }
}

pub spec fn are_equal_unrounded(before: Bill, after: Bill, ceiling: Rate?) -> Bool {
  was = unrounded_total(before, ceiling)
  now = unrounded_total(after, ceiling)
  was.numerator * now.denominator == now.numerator * was.denominator
}

spec data Fraction { numerator: Int, denominator: Int }

// The total is in billionths of a cent.
spec fn unrounded_total(bill: Bill, ceiling: Rate?) -> Fraction {
  claim result.denominator > 0

  under = bill.districts.sum(district => full_taxes_under(district.lines))
  outside = bill.districts.sum(district => full_taxes_outside(district.lines))
  requested = bill.requested_rate.units
  if ceiling is some(limit) and requested > limit.units {
    Fraction { numerator: under * limit.units + outside * requested, denominator: requested }
  } else {
    Fraction { numerator: under + outside, denominator: 1 }
  }
}

spec fn full_taxes_under(lines: [Line]) -> Int {
  lines.sum(line => if line.levy.is_under_ceiling { full_tax(line) } else { 0 })
}

spec fn full_taxes_outside(lines: [Line]) -> Int {
  lines.sum(line => if line.levy.is_under_ceiling { 0 } else { full_tax(line) })
}

// The tax at the rate that the levy asks for.
spec fn full_tax(line: Line) -> Int { line.taxable.units * line.levy.rate.units }
