// What becomes of the levies that a proposal replaces, and of the exemptions that name them.
import ./areas { TaxArea }
import ./bills { Property }
import ./exemptions { Exemption, Target }

// One of the proposing district's levies. It ends if the proposal passes, and one that `expires`
// ends either way. That has no default, since a wrong guess would change the cost by its whole tax.
pub data Replaced { levy: Text, expires: Bool }

// Returns the area once these levies of the district at `home` have ended.
pub fn without_levies(area: TaxArea, home: Int, ended: [Replaced]) -> TaxArea {
  require 0 <= home < area.districts.size
  claim result.districts.size == area.districts.size

  names = Set.of(ended.map(replaced => replaced.levy))
  var changed = area
  changed.districts[home].levies.retain(levy => not names.has(levy.name))
  changed
}

// Returns the property, with the proposed levy added to each exemption that names every levy that
// it replaces.
pub fn carry_exemptions(property: Property, replaced: [Target], proposed: Target) -> Property {
  exemptions = property.exemptions.map(exemption => carry(exemption, replaced, proposed))
  Property { ..property, exemptions }
}

fn carry(exemption: Exemption, replaced: [Target], proposed: Target) -> Exemption {
  var carried = exemption
  if not replaced.is_empty() and replaced.all(target => exemption.covers.has(target)) {
    carried.covers.push(proposed)
  }

  carried
}
