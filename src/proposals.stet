// What a district asks its voters for.
import json { Json }
import ./areas { Levy, TaxArea }
import ./exemptions { Target }

// A new levy for one of the area's districts, which may take the place of some of that district's.
pub data Proposal is Json { district: Text, levy: Levy, replaces: List<Replaced> = [] }

// One of the proposing district's levies. It ends if the proposal passes, and one that `expires`
// ends either way. That has no default, since a wrong guess would change the cost by its whole tax.
pub data Replaced { levy: Text, expires: Bool }

// The new levy, as an exemption would name it.
pub fn Proposal.target(self) -> Target { Target { district: @district, levy: @levy.name } }

pub fn Proposal.replaced_targets(self) -> List<Target> {
  claim are_replaced_targets(result, self)

  @replaces.map(replaced => Target { district: @district, levy: replaced.levy })
}

internal spec fn target_of(proposal: Proposal) -> Target {
  Target { district: proposal.district, levy: proposal.levy.name }
}

internal spec fn are_replaced_targets(targets: [Target], proposal: Proposal) -> Bool {
  targets.size == proposal.replaces.size and every i, replaced in proposal.replaces {
    targets[i] == Target { district: proposal.district, levy: replaced.levy }
  }
}

// The position of the proposal's district in the area.
pub spec fn find_district(area: TaxArea, proposal: Proposal) -> Int? {
  area.districts.find_where(district => district.name == proposal.district)
}
