// What becomes of the levies that a proposal replaces, and of the exemptions that name them.
import ./areas { Levy, TaxArea }
import ./bills { Property }
import ./exemptions { Exemption, Target }

// One of the proposing district's levies. It ends if the proposal passes, and one that `expires`
// ends either way. That has no default, since a wrong guess would change the cost by its whole tax.
pub data Replaced { levy: Text, expires: Bool }

// Returns the area once these levies of the district at `home` have ended.
pub fn without_levies(area: TaxArea, home: Int, ended: [Replaced]) -> TaxArea {
  require 0 <= home < area.districts.size
  claim is_changed(result, area, home, ended, [])

  names = Set.of(ended.map(replaced => replaced.levy))
  prove every name: Text { names.has(name) == is_among(name, ended) }
  var changed = area
  changed.districts[home].levies.retain(levy => not names.has(levy.name))
  changed
}

// Returns the property, with the proposed levy added to each exemption that names every levy that
// it replaces.
pub fn carry_exemptions(property: Property, replaced: [Target], proposed: Target) -> Property {
  claim result.market_value == property.market_value
  claim result.last_assessment == property.last_assessment
  claim result.improvements == property.improvements
  claim are_carried(result.exemptions, property.exemptions, replaced, proposed)

  exemptions = property.exemptions.map(exemption => carry(exemption, replaced, proposed))
  Property { ..property, exemptions }
}

pub fn carry(exemption: Exemption, replaced: [Target], proposed: Target) -> Exemption {
  claim is_carried(result, exemption, replaced, proposed)

  var carried = exemption
  if not replaced.is_empty() and replaced.all(target => exemption.covers.has(target)) {
    carried.covers.push(proposed)
  }

  carried
}

pub spec fn is_among(name: Str, ended: [Replaced]) -> Bool {
  any replaced in ended { replaced.levy == name }
}

pub spec fn staying(levies: [Levy], ended: [Replaced]) -> [Levy] {
  claim if ended.size == 0 { result == levies }

  levies.filter(levy => not is_among(levy.name, ended))
}

// In the district at `home`, some levies have ended, and any that have begun come last.
pub spec fn is_changed(
  changed: TaxArea,
  area: TaxArea,
  home: Int,
  ended: [Replaced],
  begun: [Levy],
) -> Bool {
  changed.assessment_cap == area.assessment_cap
    and changed.rate_ceiling == area.rate_ceiling
    and changed.districts.size == area.districts.size
    and every i, district in area.districts {
      changed.districts[i].name == district.name
        and changed.districts[i].levies
          == if i == home { staying(district.levies, ended) + begun } else { district.levies }
    }
}

pub spec fn are_carried(
  carried: [Exemption],
  exemptions: [Exemption],
  replaced: [Target],
  proposed: Target,
) -> Bool {
  carried.size == exemptions.size
    and every i, exemption in exemptions { is_carried(carried[i], exemption, replaced, proposed) }
}

pub spec fn is_carried(
  carried: Exemption,
  exemption: Exemption,
  replaced: [Target],
  proposed: Target,
) -> Bool {
  names_all = replaced.size > 0 and every target in replaced { exemption.covers.has(target) }
  carried.name == exemption.name
    and carried.takes_off == exemption.takes_off
    and carried.covers == if names_all { exemption.covers + [proposed] } else { exemption.covers }
}
