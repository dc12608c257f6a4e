// Decides whether the report may say that a change from today's bill comes only from rounding.
import levy_bill { Bill, Property, Proposal, Replaced, TaxArea, Usd }
import ../comparisons { today_in }
import ../unrounded_bills {
  all_tax_the_same, are_equal_unrounded, end_under_ceiling, failing_keeps_total,
  passing_keeps_total,
}

pub fn passing_is_only_rounding(
  area: TaxArea,
  proposal: Proposal,
  today: Bill,
  with_proposal: Bill,
) -> Bool {
  proposal.levy.is_under_ceiling
    and are_under_ceiling(area, proposal.district, proposal.replaces)
    and differ_under_full_ceiling(area, today, with_proposal)
}

pub fn failing_is_only_rounding(
  area: TaxArea,
  proposal: Proposal,
  today: Bill,
  without_proposal: Bill,
) -> Bool {
  expiring = proposal.replaces.filter(replaced => replaced.expires)
  are_under_ceiling(area, proposal.district, expiring)
    and differ_under_full_ceiling(area, today, without_proposal)
}

fn are_under_ceiling(area: TaxArea, district_name: Str, ended: [Replaced]) -> Bool {
  claim result == end_under_ceiling(area, district_name, ended)

  names = Set.of(ended.map(replaced => replaced.levy))
  area.districts.all(district => {
    district.name != district_name
      or district.levies.all(levy => levy.is_under_ceiling or not names.has(levy.name))
  })
}

// If the levies under a full ceiling all tax the same value, any others only divide the same total
// another way. If their values differ, mills move from one value to another, and that's real.
fn differ_under_full_ceiling(area: TaxArea, before: Bill, after: Bill) -> Bool {
  limit = area.rate_ceiling else return false
  before.total != after.total
    and before.requested_rate >= limit
    and after.requested_rate >= limit
    and shared_taxable(before) is some(taxable)
    and shared_taxable(after) == taxable
}

// Returns the taxable value of the levies under the ceiling, if they all have the same one.
fn shared_taxable(bill: Bill) -> Usd? {
  claim if result is some(taxable) { all_tax_the_same(bill.districts, taxable) }

  lines = bill.districts.flat_map(district => district.lines)
  limited = lines.filter(line => line.levy.is_under_ceiling)
  first = try limited.first()
  if limited.all(line => line.taxable == first.taxable) { first.taxable } else { none }
}

// Rounding is blamed only when, with no rates or taxes rounded, the two bills would be equal.
pub proof fn rounding_is_to_blame(property: Property, area: TaxArea, proposal: Proposal) {
  claim if levy_bill.compare(property, area, proposal) returns comparison
      and passing_is_only_rounding(area, proposal, today_in(comparison), comparison.with_proposal) {
    are_equal_unrounded(today_in(comparison), comparison.with_proposal, area.rate_ceiling)
  }

  claim if levy_bill.compare(property, area, proposal) returns comparison
      and failing_is_only_rounding(
        area,
        proposal,
        today_in(comparison),
        comparison.without_proposal,
      ) {
    are_equal_unrounded(today_in(comparison), comparison.without_proposal, area.rate_ceiling)
  }

  if levy_bill.compare(property, area, proposal) returns comparison
      and shared_taxable(today_in(comparison)) is some(taxable) {
    passing_keeps_total(property, area, proposal, today_in(comparison), taxable)
    failing_keeps_total(property, area, proposal, today_in(comparison), taxable)
  }
}
