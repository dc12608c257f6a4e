// Shows what a proposed levy would add to a property's bill. `compare` is the library's main call.
must not panic

part proofs/proposals

import json { Json }
import ./areas { District, Levy, TaxArea }
import ./bills {
  Basis, Bill, DistrictBill, Line, Property, all_rate_units, basis_of, is_bill_for,
  is_district_bill_for, is_line_for, is_too_large,
}
import ./ceiling { billed_units, requested_units }
import ./exemptions { Exemption, Target }
import ./names {
  NameError, are_distinct_exemptions, has_district, has_no_repeats, has_target, is_same_name,
}
import ./replacements { Replaced, carry_exemptions, without_levies }
import ./units { Amount, Usd }

// A new levy for one of the area's districts, which may take the place of some of that district's.
pub data Proposal is Json { district: Text, levy: Levy, replaces: List<Replaced> = [] }

pub data Comparison is Json {
  without_proposal: Bill,  // if it fails
  with_proposal: Bill,  // if it passes
  changes: List<Change>,  // one for each district, in the bills' order
  proposed_tax: Amount,  // what the proposed levy itself charges
  cost: Usd,  // differs from that if other levies change or end, and it can be negative
  replacement: Replacement? = none,  // only if the proposal replaces a levy
}

// How each outcome compares with what the owner pays now.
pub data Replacement {
  today: Bill,     // with the levies as they're listed
  if_passes: Usd,  // that bill's total, less today's
  if_fails: Usd,
  lost_exemptions: List<Text>,  // their names, in the order given
}

pub data Change { district: Text, amount: Usd }

// An exemption may name the proposed levy, or a replaced one. Fails with a NameError, or with
// TooLarge.
pub fn compare(property: Property, area: TaxArea, proposal: Proposal) -> Comparison {
  claim if succeeds { is_bill_for(result.without_proposal, property, area) }
  claim if succeeds {
    area.districts.find_where(district => district.name == proposal.district) is some(home)
      and is_bill_for(result.with_proposal, property, with_levy(area, home, proposal.levy))
      and result.with_proposal.districts[home].lines.last() is some(line)
      and line.levy == proposal.levy
      and result.proposed_tax == line.tax
  }

  // The cost is the difference between the bills, and the districts' changes add up to it.
  claim if succeeds {
    result.cost == result.with_proposal.total - result.without_proposal.total
  }

  claim if succeeds {
    are_changes(result.changes, result.without_proposal, result.with_proposal)
  }

  claim if succeeds {
    result.cost.units == result.changes.sum(change => change.amount.units)
  }

  // A proposal never raises another levy's tax, so it never costs more than its own.
  claim if succeeds {
    spares_others(result.without_proposal, result.with_proposal, proposal.levy)
  }

  claim if succeeds { result.cost <= result.proposed_tax }

  // No exemption is lost: each names a district or a levy that's there or is proposed.
  claim if succeeds {
    every exemption in property.exemptions {
      any target in exemption.covers {
        has_target(area.districts, target) or target == target_of(proposal)
      }
    }
  }

  // A repeated, unknown or missing name is always refused, for a reason that's true. Any other
  // question is answered, unless one of its bills can't be held.
  claim (fails NameError(_)) == not has_valid_names(area.districts, property.exemptions, proposal)
  claim if area.districts.find_where(district => district.name == proposal.district) is some(home) {
    if fails NameError(error) {
      names.is_true_of(error, with_levy(area, home, proposal.levy).districts, property.exemptions)
    } else {
      fails
        == (is_too_large(property, area)
          or is_too_large(property, with_levy(area, home, proposal.levy)))
    }
  } else {
    fails NameError(:unknown_proposal_district(name)) and name == proposal.district
  }

  // Every real question is answered: it would take a tax of over 100% for a bill to be too large.
  claim if has_valid_names(area.districts, property.exemptions, proposal)
      and all_rate_units(area.districts) + proposal.levy.rate.units <= 1_000_000_000 {
    succeeds
  }

  home = area.districts.find_where(district => district.name == proposal.district)
    else fail NameError.unknown_proposal_district(proposal.district)
  names.check_replaced(area.districts[home], proposal.replaces)
  changed = area_if_passes(area, home, proposal)
  proof names_carry_over(area, changed, home, property.exemptions, proposal)
  names.check(changed.districts, property.exemptions, proposal.replaced_targets())
  prove every exemption in property.exemptions {
    has_target(area.districts, exemption.covers[0]) or exemption.covers[0] == target_of(proposal)
  }

  proof rates_grow(area.districts, changed.districts, home, proposal.levy)
  before = bills.calculate(property, area_if_fails(area, home, proposal))
  after = bills.calculate(property_if_passes(property, proposal), changed)
  proposed = after.districts[home].lines.last() else never
  proof proposal_spares_others(before, after, property, area, changed, home, proposal.levy)

  Comparison {
    changes: changes_between(before, after),
    proposed_tax: proposed.tax,
    cost: after.total - before.total,
    replacement: replacement_for(property, area, proposal, before, after),
    without_proposal: before,
    with_proposal: after,
  }
}

// A last assessment of 0 gives the same comparison as none, and is refused only if that is.
pub proof fn zero_is_compared_as_none(
  zero: Property,
  blank: Property,
  area: TaxArea,
  proposal: Proposal,
) {
  require zero.last_assessment == 0, blank == Property { ..zero, last_assessment: none }
  claim (compare(zero, area, proposal) succeeds) == (compare(blank, area, proposal) succeeds)
  claim if compare(zero, area, proposal) returns one
      and compare(blank, area, proposal) returns other {
    one == other
  }

  bills.zero_is_billed_as_none(zero, blank, area)
  if area.districts.find_where(district => district.name == proposal.district) is some(home) {
    bills.zero_is_billed_as_none(zero, blank, with_levy(area, home, proposal.levy))
  }
}

fn replacement_for(
  property: Property,
  area: TaxArea,
  proposal: Proposal,
  failed: Bill,
  passed: Bill,
) -> Replacement? {
  if proposal.replaces.is_empty() { return none }
  today = bills.calculate(property, area)
  Replacement {
    if_passes: passed.total - today.total,
    if_fails: failed.total - today.total,
    lost_exemptions: lost_exemptions(property, proposal),
    today,
  }
}

// Returns the names of the exemptions that name a replaced levy, and don't cover the new one.
fn lost_exemptions(property: Property, proposal: Proposal) -> List<Text> {
  replaced = proposal.replaced_targets()
  property_if_passes(property, proposal).exemptions
    .filter(exemption => {
      replaced.any(target => exemption.covers.has(target))
        and not exemption.applies_to(proposal.district, proposal.levy.name)
    })
    .map(exemption => exemption.name)
}

fn Proposal.target(self) -> Target { Target { district: @district, levy: @levy.name } }

fn Proposal.replaced_targets(self) -> List<Target> {
  @replaces.map(replaced => Target { district: @district, levy: replaced.levy })
}

fn area_if_fails(area: TaxArea, home: Int, proposal: Proposal) -> TaxArea {
  require 0 <= home < area.districts.size

  without_levies(area, home, proposal.replaces.filter(replaced => replaced.expires))
}

fn area_if_passes(area: TaxArea, home: Int, proposal: Proposal) -> TaxArea {
  require 0 <= home < area.districts.size

  with_levy(without_levies(area, home, proposal.replaces), home, proposal.levy)
}

fn property_if_passes(property: Property, proposal: Proposal) -> Property {
  carry_exemptions(property, proposal.replaced_targets(), proposal.target())
}

// Returns the area with one more levy, at the end of the district at `home`.
internal fn with_levy(take area: TaxArea, home: Int, levy: Levy) -> TaxArea {
  require 0 <= home < area.districts.size
  claim is_with_levy(result, area, home, levy)

  var changed = area
  changed.districts[home].levies.push(levy)
  changed
}

fn changes_between(before: Bill, after: Bill) -> List<Change> {
  require before.districts.size == after.districts.size
  claim are_changes(result, before, after)
  claim result.sum(change => change.amount.units)
    == after.districts.sum(each => each.total.units)
      - before.districts.sum(each => each.total.units)

  var changes = List<Change>()
  for at, district in before.districts {
    changes.push(Change {
      district: district.name,
      amount: after.districts[at].total - district.total,
    })
  }

  changes
}

// Nothing is listed twice, the proposal is a new levy of a known district, and each exemption
// covers something, but only what's there or what's proposed.
spec fn has_valid_names(
  districts: [District],
  exemptions: [Exemption],
  proposal: Proposal,
) -> Bool {
  has_no_repeats(districts)
    and are_distinct_exemptions(exemptions)
    and has_district(districts, proposal.district)
    and is_new(proposal, districts)
    and every exemption in exemptions {
      exemption.covers.size > 0 and every target in exemption.covers {
        has_target(districts, target) or target == target_of(proposal)
      }
    }
}

spec fn is_new(proposal: Proposal, districts: [District]) -> Bool {
  every district in districts {
    if district.name == proposal.district {
      every levy in district.levies { not is_same_name(levy.name, proposal.levy.name) }
    }
  }
}

spec fn target_of(proposal: Proposal) -> Target {
  Target { district: proposal.district, levy: proposal.levy.name }
}

spec fn is_with_levy(changed: TaxArea, area: TaxArea, home: Int, levy: Levy) -> Bool {
  changed.assessment_cap == area.assessment_cap
    and changed.rate_ceiling == area.rate_ceiling
    and changed.districts.size == area.districts.size
    and every i, district in area.districts {
      changed.districts[i].name == district.name
        and changed.districts[i].levies
          == if i == home { district.levies + [levy] } else { district.levies }
    }
}

spec fn are_changes(changes: [Change], before: Bill, after: Bill) -> Bool {
  changes.size == before.districts.size == after.districts.size and every i, change in changes {
    change.district == before.districts[i].name
      and change.amount == after.districts[i].total - before.districts[i].total
  }
}

spec fn spares_others(before: Bill, after: Bill, proposed: Levy) -> Bool {
  before.districts.size == after.districts.size and every i, district in before.districts {
    spares_lines(district.lines, after.districts[i].lines, proposed)
  }
}

// Each line is still there, with no more tax. It can change only if it shares the ceiling with the
// proposed levy.
spec fn spares_lines(before: [Line], after: [Line], proposed: Levy) -> Bool {
  before.size <= after.size and every i, line in before { spares_line(line, after[i], proposed) }
}

spec fn spares_line(before: Line, after: Line, proposed: Levy) -> Bool {
  after.levy == before.levy
    and after.tax <= before.tax
    and (after == before or (before.levy.is_under_ceiling and proposed.is_under_ceiling))
}
