// Shows what a proposed levy would add to a property's bill. `compare` is the library's main call.
must not panic

part proofs/comparisons

import json { Json }
import ./areas { District, Levy, TaxArea }
import ./bills {
  Basis, Bill, Billing, DistrictBill, Line, Property, all_rate_units, is_bill_for,
  is_district_bill_for, is_too_large, tax_cents,
}
import ./names {
  NameError, fits_district, has_new_name, has_no_repeats, has_target, has_valid_names,
  names_carry_over,
}
import ./proposals { Proposal, Replaced, find_district, target_of }
import ./replacements {
  are_after_passing, area_if_fails, area_if_passes, ending_again, expiring_in, is_among, is_changed,
  is_replaced, keeps_taxable, lost_exemptions, lost_names, property_if_passes, rates_change,
  staying, taxable_is_kept,
}
import ./units { Amount, Usd }

pub data Comparison is Json {
  without_proposal: Bill,  // if it fails
  with_proposal: Bill,  // if it passes
  changes: List<Change>,  // one for each district, in the bills' order
  proposed_tax: Amount,  // what the proposed levy itself charges
  cost: Usd,  // differs from that if other levies change or end, and it can be negative
  replacement: Replacement? = none,  // only if the proposal replaces a levy
}

// How each outcome compares with what the owner pays now.
pub data Replacement {
  today: Bill,                  // with the levies as they're listed
  if_passes: Usd,               // the total with the proposal, less today's total
  if_fails: Usd,                // the total without the proposal, less today's total
  lost_exemptions: List<Text>,  // their names, in the order given
}

pub data Change { district: Text, amount: Usd }

// An exemption may name the proposed levy, or a replaced one. Fails with a NameError, or with
// TooLarge.
pub fn compare(property: Property, area: TaxArea, proposal: Proposal) -> Comparison {
  claim if succeeds {
    find_district(area, proposal) is some(district_at)
      and is_bill_for(result.without_proposal, property, area_if_fails(area, district_at, proposal))
      and is_bill_for(
        result.with_proposal,
        property_if_passes(property, proposal),
        area_if_passes(area, district_at, proposal),
      )
      and result.with_proposal.districts[district_at].lines.last() is some(line)
      and line.levy == proposal.levy
      and result.proposed_tax == line.tax
  }

  // Only a replacement is compared with today's rates. Otherwise failing changes nothing.
  claim if succeeds {
    if result.replacement is some(replacement) {
      proposal.replaces.size > 0
        and is_bill_for(replacement.today, property, area)
        and replacement.if_passes == result.with_proposal.total - replacement.today.total
        and replacement.if_fails == result.without_proposal.total - replacement.today.total
        and replacement.lost_exemptions == lost_names(property.exemptions, proposal)
    } else {
      proposal.replaces.size == 0 and is_bill_for(result.without_proposal, property, area)
    }
  }

  // The cost is the difference between the bills, and the districts' changes add up to it.
  claim if succeeds {
    result.cost == result.with_proposal.total - result.without_proposal.total
  }

  claim if succeeds {
    are_changes(result.changes, result.without_proposal, result.with_proposal)
  }

  claim if succeeds {
    result.cost.units == result.changes.sum(change => change.amount.units)
  }

  // Passing raises another levy's tax, or costs more than its own, only if it leaves less asked
  // under the ceiling.
  claim if succeeds {
    spares_others(result.without_proposal, result.with_proposal, proposal)
  }

  claim if succeeds and result.cost > result.proposed_tax {
    result.with_proposal.requested_rate < result.without_proposal.requested_rate
  }

  // That takes ending a levy that wasn't expiring.
  claim if succeeds and every replaced in proposal.replaces { replaced.expires } {
    result.with_proposal.requested_rate.units
      == result.without_proposal.requested_rate.units + added_request(proposal.levy)
  }

  // No exemption is lost to a wrong name: each names something that's there or is proposed.
  claim if succeeds {
    every exemption in property.exemptions {
      any target in exemption.covers {
        has_target(area.districts, target) or target == target_of(proposal)
      }
    }
  }

  // A repeated, unknown or missing name is always refused, for a reason that's true. Any other
  // question is answered, unless one of its bills can't be held.
  claim (fails NameError(_)) == not has_valid_names(area.districts, property.exemptions, proposal)
  claim if find_district(area, proposal) is some(district_at) {
    if fails NameError(error) {
      names.is_true_of_replaced(error, area.districts[district_at], proposal.replaces)
        or names.is_true_of(
          error,
          area_if_passes(area, district_at, proposal).districts,
          property.exemptions,
          proposal.replaced_targets(),
        )
    } else {
      fails
        == (is_too_large(property, area)
          or is_too_large(property, area_if_fails(area, district_at, proposal))
          or is_too_large(
            property_if_passes(property, proposal),
            area_if_passes(area, district_at, proposal),
          ))
    }
  } else {
    fails NameError(:unknown_proposal_district(name)) and name == proposal.district
  }

  // Every real question is answered: it would take a tax of over 100% for a bill to be too large.
  // That's 1,000 mills, or 1_000_000_000 of a Rate's units.
  claim if has_valid_names(area.districts, property.exemptions, proposal)
      and all_rate_units(area.districts) + proposal.levy.rate.units <= 1_000_000_000 {
    succeeds
  }

  district_at = area.districts.find_where(district => district.name == proposal.district)
    else fail NameError.unknown_proposal_district(proposal.district)
  names.check_replaced(area.districts[district_at], proposal.replaces)
  passed_area = area_if_passes(area, district_at, proposal)
  proof names_carry_over(area, passed_area, district_at, property.exemptions, proposal)
  names.check(passed_area.districts, property.exemptions, proposal.replaced_targets())

  spec failed_area = area_if_fails(area, district_at, proposal)
  proof rates_change(area, failed_area, district_at, expiring_in(proposal), [])
  proof rates_change(area, passed_area, district_at, proposal.replaces, [proposal.levy])
  passed_property = property_if_passes(property, proposal)
  without_proposal = bill_if_fails(property, area, district_at, proposal)
  with_proposal = bills.calculate(passed_property, passed_area)
  proposed = with_proposal.districts[district_at].lines.last() else never

  spec before = Billing { bill: without_proposal, property, area: failed_area }
  spec after = Billing { bill: with_proposal, property: passed_property, area: passed_area }
  proof passing_follows_failing(area, before, after, district_at, proposal)
  proof proposal_spares_others(before, after, district_at, proposal)

  Comparison {
    changes: changes_between(without_proposal, with_proposal),
    proposed_tax: proposed.tax,
    cost: with_proposal.total - without_proposal.total,
    replacement: replacement_for(property, area, proposal, without_proposal, with_proposal),
    without_proposal,
    with_proposal,
  }
}

fn bill_if_fails(property: Property, area: TaxArea, district_at: Int, proposal: Proposal) -> Bill {
  require 0 <= district_at < area.districts.size

  // This only saves copying the area.
  if proposal.replaces.is_empty() { return bills.calculate(property, area) }
  bills.calculate(property, area_if_fails(area, district_at, proposal))
}

fn replacement_for(
  property: Property,
  area: TaxArea,
  proposal: Proposal,
  without_proposal: Bill,
  with_proposal: Bill,
) -> Replacement? {
  if proposal.replaces.is_empty() { return none }
  today = bills.calculate(property, area)
  Replacement {
    if_passes: with_proposal.total - today.total,
    if_fails: without_proposal.total - today.total,
    lost_exemptions: lost_exemptions(property, proposal),
    today,
  }
}

fn changes_between(before: Bill, after: Bill) -> List<Change> {
  require before.districts.size == after.districts.size
  claim are_changes(result, before, after)
  claim result.sum(change => change.amount.units)
    == after.districts.sum(each => each.total.units)
      - before.districts.sum(each => each.total.units)

  var changes = List<Change>()
  for at, district in before.districts {
    changes.push(Change {
      district: district.name,
      amount: after.districts[at].total - district.total,
    })
  }

  changes
}

spec fn added_request(levy: Levy) -> Int {
  if levy.is_under_ceiling { levy.rate.units } else { 0 }
}

spec fn are_changes(changes: [Change], before: Bill, after: Bill) -> Bool {
  changes.size == before.districts.size == after.districts.size and every i, change in changes {
    change.district == before.districts[i].name
      and change.amount == after.districts[i].total - before.districts[i].total
  }
}

// Each levy that isn't replaced is still on the bill, and is spared.
spec fn spares_others(before: Bill, after: Bill, proposal: Proposal) -> Bool {
  added = after.requested_rate.units - before.requested_rate.units
  before.districts.size == after.districts.size and every i, district in before.districts {
    spares_lines(district, after.districts[i], proposal, added)
  }
}

spec fn spares_lines(
  before: DistrictBill,
  after: DistrictBill,
  proposal: Proposal,
  added: Int,
) -> Bool {
  every line in before.lines {
    is_replaced(before.name, line.levy.name, proposal)
      or any kept in after.lines { spares_line(line, kept, added) }
  }
}

// `added` is how much more is asked under the ceiling. A tax can rise only if that's negative, and
// a line can change only if it's under the ceiling and that isn't 0.
spec fn spares_line(before: Line, after: Line, added: Int) -> Bool {
  after.levy == before.levy
    and after.taxable == before.taxable
    and (after.tax <= before.tax or added < 0)
    and (after == before or (before.levy.is_under_ceiling and added != 0))
}

// The bill at today's rates. If nothing is replaced, that's the one without the proposal.
pub spec fn today_in(comparison: Comparison) -> Bill {
  if comparison.replacement is some(replacement) {
    replacement.today
  } else {
    comparison.without_proposal
  }
}
