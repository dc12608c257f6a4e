// The rules for replacing levies: which levies are left if a proposal passes or fails, and which
// exemptions carry over to the new levy or are lost. A plain new levy is one that replaces none.
part proofs/replacements

import ./areas { District, Levy, TaxArea }
import ./bills { Basis, Property, all_rate_units }
import ./ceiling { requested_by, requested_units }
import ./exemptions { Exemption, Target, is_covered, taxable_cents }
import ./proposals { Proposal, Replaced, are_replaced_targets, target_of }

// Only the replaced levies that expire end.
pub fn area_if_fails(area: TaxArea, home: Int, proposal: Proposal) -> TaxArea {
  require 0 <= home < area.districts.size
  claim is_changed(result, area, home, expiring_in(proposal), [])
  claim if proposal.replaces.is_empty() { result == area }

  without_levies(area, home, proposal.replaces.filter(replaced => replaced.expires))
}

// All the replaced levies end, and the new one comes last in its district.
pub fn area_if_passes(area: TaxArea, home: Int, proposal: Proposal) -> TaxArea {
  require 0 <= home < area.districts.size
  claim is_changed(result, area, home, proposal.replaces, [proposal.levy])

  var passed = without_levies(area, home, proposal.replaces)
  passed.districts[home].levies.push(proposal.levy)
  passed
}

// Returns the area once these levies of the district at `home` have ended.
fn without_levies(area: TaxArea, home: Int, ended: [Replaced]) -> TaxArea {
  require 0 <= home < area.districts.size
  claim is_changed(result, area, home, ended, [])

  names = Set.of(ended.map(replaced => replaced.levy))
  prove every name: Text { names.has(name) == is_among(name, ended) }
  var changed = area
  changed.districts[home].levies.retain(levy => not names.has(levy.name))
  changed
}

// Returns the property, with the new levy added to each exemption that names every replaced one.
pub fn property_if_passes(property: Property, proposal: Proposal) -> Property {
  claim result.market_value == property.market_value
  claim result.last_assessment == property.last_assessment
  claim result.improvements == property.improvements
  claim are_carried(
    result.exemptions,
    property.exemptions,
    proposal.replaced_targets(),
    target_of(proposal),
  )
  claim are_after_passing(result.exemptions, property.exemptions, proposal)
  claim if proposal.replaces.is_empty() { result == property }

  replaced = proposal.replaced_targets()
  proposed = proposal.target()
  exemptions = property.exemptions.map(exemption => carry(exemption, replaced, proposed))
  Property { ..property, exemptions }
}

fn carry(exemption: Exemption, replaced: [Target], proposed: Target) -> Exemption {
  claim is_carried(result, exemption, replaced, proposed)

  var carried = exemption
  if not replaced.is_empty() and replaced.all(target => exemption.covers.has(target)) {
    carried.covers.push(proposed)
  }

  carried
}

// Returns the names of the exemptions that name a replaced levy, and don't cover the new one.
pub fn lost_exemptions(property: Property, proposal: Proposal) -> List<Text> {
  claim result == lost_names(property.exemptions, proposal)

  replaced = proposal.replaced_targets()
  var lost = List<Text>()
  for at, exemption in property.exemptions {
    invariant lost == lost_names(property.exemptions[..at], proposal)

    carried = carry(exemption, replaced, proposal.target())
    proof exemption_is_carried(carried, exemption, proposal, replaced)
    if replaced.any(target => exemption.covers.has(target))
        and not carried.applies_to(proposal.district, proposal.levy.name) {
      lost.push(exemption.name)
    }
  }

  lost
}

pub spec fn is_among(name: Str, ended: [Replaced]) -> Bool {
  any replaced in ended { replaced.levy == name }
}

internal spec fn is_replaced(district: Str, levy: Str, proposal: Proposal) -> Bool {
  district == proposal.district and is_among(levy, proposal.replaces)
}

pub spec fn expiring_in(proposal: Proposal) -> [Replaced] {
  proposal.replaces.filter(replaced => replaced.expires)
}

pub spec fn staying(levies: [Levy], ended: [Replaced]) -> [Levy] {
  claim if ended.size == 0 { result == levies }

  levies.filter(levy => not is_among(levy.name, ended))
}

// In the district at `home`, some levies have ended, and any that have begun come last.
pub spec fn is_changed(
  changed: TaxArea,
  area: TaxArea,
  home: Int,
  ended: [Replaced],
  begun: [Levy],
) -> Bool {
  changed.assessment_cap == area.assessment_cap
    and changed.rate_ceiling == area.rate_ceiling
    and changed.districts.size == area.districts.size
    and every i, district in area.districts {
      changed.districts[i].name == district.name
        and changed.districts[i].levies
          == if i == home { staying(district.levies, ended) + begun } else { district.levies }
    }
}

// The exemption names the whole district, the new levy, or every levy that's replaced.
internal spec fn covers_new_levy(exemption: Exemption, proposal: Proposal) -> Bool {
  exemption.covers.has(Target { district: proposal.district })
    or exemption.covers.has(target_of(proposal))
    or (proposal.replaces.size > 0 and every replaced in proposal.replaces {
      exemption.covers.has(Target { district: proposal.district, levy: replaced.levy })
    })
}

internal spec fn is_lost(exemption: Exemption, proposal: Proposal) -> Bool {
  not covers_new_levy(exemption, proposal) and any replaced in proposal.replaces {
    exemption.covers.has(Target { district: proposal.district, levy: replaced.levy })
  }
}

internal spec fn lost_names(exemptions: [Exemption], proposal: Proposal) -> [Text] {
  exemptions.filter(exemption => is_lost(exemption, proposal)).map(exemption => exemption.name)
}

// These are the same exemptions, and differ only in whether they cover the new levy.
internal spec fn are_after_passing(
  carried: [Exemption],
  exemptions: [Exemption],
  proposal: Proposal,
) -> Bool {
  carried.size == exemptions.size
    and every i, exemption in exemptions { is_after_passing(carried[i], exemption, proposal) }
}

spec fn is_after_passing(carried: Exemption, exemption: Exemption, proposal: Proposal) -> Bool {
  carried.name == exemption.name
    and carried.takes_off == exemption.takes_off
    and (carried.covers == exemption.covers
      or carried.covers == exemption.covers + [target_of(proposal)])
    and is_covered(carried, proposal.district, proposal.levy.name)
      == covers_new_levy(exemption, proposal)
}

spec fn are_carried(
  carried: [Exemption],
  exemptions: [Exemption],
  replaced: [Target],
  proposed: Target,
) -> Bool {
  carried.size == exemptions.size
    and every i, exemption in exemptions { is_carried(carried[i], exemption, replaced, proposed) }
}

spec fn is_carried(
  carried: Exemption,
  exemption: Exemption,
  replaced: [Target],
  proposed: Target,
) -> Bool {
  names_all = replaced.size > 0 and every target in replaced { exemption.covers.has(target) }
  carried.name == exemption.name
    and carried.takes_off == exemption.takes_off
    and carried.covers == if names_all { exemption.covers + [proposed] } else { exemption.covers }
}
