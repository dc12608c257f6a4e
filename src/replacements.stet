// The rules for replacing levies: which levies are left if a proposal passes or fails, and which
// exemptions carry over to the new levy or are lost. A plain new levy is one that replaces none.
part proofs/replacements

import ./areas { District, Levy, TaxArea }
import ./bills { Basis, Property, all_rate_units }
import ./ceiling { requested_by, requested_units }
import ./exemptions { Exemption, Target, is_covered, taxable_cents }
import ./proposals { Proposal, Replaced, are_replaced_targets, target_of }

// Only the replaced levies that expire end.
pub fn area_if_fails(area: TaxArea, district_at: Int, proposal: Proposal) -> TaxArea {
  require 0 <= district_at < area.districts.size
  claim is_changed(result, area, district_at, expiring_in(proposal), [])
  claim if proposal.replaces.is_empty() { result == area }

  without_levies(area, district_at, proposal.replaces.filter(replaced => replaced.expires))
}

// All the replaced levies end, and the new one comes last in its district.
pub fn area_if_passes(area: TaxArea, district_at: Int, proposal: Proposal) -> TaxArea {
  require 0 <= district_at < area.districts.size
  claim is_changed(result, area, district_at, proposal.replaces, [proposal.levy])

  var passed_area = without_levies(area, district_at, proposal.replaces)
  passed_area.districts[district_at].levies.push(proposal.levy)
  passed_area
}

// Returns the area once these levies of the district at `district_at` have ended.
fn without_levies(area: TaxArea, district_at: Int, ended: [Replaced]) -> TaxArea {
  require 0 <= district_at < area.districts.size
  claim is_changed(result, area, district_at, ended, [])

  names = Set.of(ended.map(replaced => replaced.levy))
  prove every name: Text { names.has(name) == is_among(name, ended) }
  var changed = area
  changed.districts[district_at].levies.retain(levy => not names.has(levy.name))
  changed
}

// Returns the property, with the new levy added to each exemption that names every replaced one.
pub fn property_if_passes(property: Property, proposal: Proposal) -> Property {
  claim result.market_value == property.market_value
  claim result.last_assessment == property.last_assessment
  claim result.improvements == property.improvements
  claim are_carried(
    result.exemptions,
    property.exemptions,
    proposal.replaced_targets(),
    target_of(proposal),
  )
  claim are_after_passing(result.exemptions, property.exemptions, proposal)
  claim if proposal.replaces.is_empty() { result == property }

  replaced_targets = proposal.replaced_targets()
  new_target = proposal.target()
  exemptions = property.exemptions.map(exemption => carry(exemption, replaced_targets, new_target))
  Property { ..property, exemptions }
}

fn carry(exemption: Exemption, replaced_targets: [Target], new_target: Target) -> Exemption {
  claim is_carried(result, exemption, replaced_targets, new_target)

  var carried = exemption
  if not replaced_targets.is_empty()
      and replaced_targets.all(target => exemption.covers.has(target)) {
    carried.covers.push(new_target)
  }

  carried
}

// Returns the names of the exemptions that name a replaced levy, and don't cover the new one.
pub fn lost_exemptions(property: Property, proposal: Proposal) -> List<Text> {
  claim result == lost_names(property.exemptions, proposal)

  replaced_targets = proposal.replaced_targets()
  var lost = List<Text>()
  for at, exemption in property.exemptions {
    invariant lost == lost_names(property.exemptions[..at], proposal)

    carried = carry(exemption, replaced_targets, proposal.target())
    proof exemption_is_carried(carried, exemption, proposal, replaced_targets)
    if replaced_targets.any(target => exemption.covers.has(target))
        and not carried.applies_to(proposal.district, proposal.levy.name) {
      lost.push(exemption.name)
    }
  }

  lost
}

pub spec fn is_among(name: Str, ended: [Replaced]) -> Bool {
  any replaced in ended { replaced.levy == name }
}

internal spec fn is_replaced(district: Str, levy: Str, proposal: Proposal) -> Bool {
  district == proposal.district and is_among(levy, proposal.replaces)
}

pub spec fn expiring_in(proposal: Proposal) -> [Replaced] {
  proposal.replaces.filter(replaced => replaced.expires)
}

pub spec fn staying(levies: [Levy], ended: [Replaced]) -> [Levy] {
  claim if ended.size == 0 { result == levies }

  levies.filter(levy => not is_among(levy.name, ended))
}

// In the district at `district_at`, some levies have ended, and any that have begun come last.
pub spec fn is_changed(
  changed: TaxArea,
  area: TaxArea,
  district_at: Int,
  ended: [Replaced],
  begun: [Levy],
) -> Bool {
  changed.assessment_cap == area.assessment_cap
    and changed.rate_ceiling == area.rate_ceiling
    and changed.districts.size == area.districts.size
    and every i, district in area.districts {
      changed.districts[i].name == district.name
        and changed.districts[i].levies
          == if i == district_at {
            staying(district.levies, ended) + begun
          } else {
            district.levies
          }
    }
}

// The exemption names the whole district, the new levy, or every levy that's replaced.
internal spec fn covers_new_levy(exemption: Exemption, proposal: Proposal) -> Bool {
  exemption.covers.has(Target { district: proposal.district })
    or exemption.covers.has(target_of(proposal))
    or (proposal.replaces.size > 0 and every replaced in proposal.replaces {
      exemption.covers.has(Target { district: proposal.district, levy: replaced.levy })
    })
}

internal spec fn is_lost(exemption: Exemption, proposal: Proposal) -> Bool {
  not covers_new_levy(exemption, proposal) and any replaced in proposal.replaces {
    exemption.covers.has(Target { district: proposal.district, levy: replaced.levy })
  }
}

internal spec fn lost_names(exemptions: [Exemption], proposal: Proposal) -> [Text] {
  exemptions.filter(exemption => is_lost(exemption, proposal)).map(exemption => exemption.name)
}

// These are the same exemptions, and differ only in whether they cover the new levy.
internal spec fn are_after_passing(
  carried: [Exemption],
  exemptions: [Exemption],
  proposal: Proposal,
) -> Bool {
  carried.size == exemptions.size
    and every i, exemption in exemptions { is_after_passing(carried[i], exemption, proposal) }
}

spec fn is_after_passing(carried: Exemption, exemption: Exemption, proposal: Proposal) -> Bool {
  carried.name == exemption.name
    and carried.takes_off == exemption.takes_off
    and (carried.covers == exemption.covers
      or carried.covers == exemption.covers + [target_of(proposal)])
    and is_covered(carried, proposal.district, proposal.levy.name)
      == covers_new_levy(exemption, proposal)
}

spec fn are_carried(
  carried: [Exemption],
  exemptions: [Exemption],
  replaced_targets: [Target],
  new_target: Target,
) -> Bool {
  carried.size == exemptions.size and every i, exemption in exemptions {
    is_carried(carried[i], exemption, replaced_targets, new_target)
  }
}

spec fn is_carried(
  carried: Exemption,
  exemption: Exemption,
  replaced_targets: [Target],
  new_target: Target,
) -> Bool {
  names_all = replaced_targets.size > 0
    and every target in replaced_targets { exemption.covers.has(target) }
  carried.name == exemption.name
    and carried.takes_off == exemption.takes_off
    and carried.covers == if names_all { exemption.covers + [new_target] } else { exemption.covers }
}
