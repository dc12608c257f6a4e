// What an owner can rely on when a proposal renews or replaces levies.
part of proposals

// The new levy's taxable value is lowered once by each exemption that covers it, and by no other.
pub proof fn exemptions_are_taken_once(property: Property, area: TaxArea, proposal: Proposal) {
  claim if compare(property, area, proposal) returns comparison {
    area.districts.find_where(district => district.name == proposal.district) is some(home)
      and comparison.with_proposal.districts[home].lines.last() is some(line)
      and line.taxable.units
        == new_taxable_cents(comparison.with_proposal.assessed, property.exemptions, proposal)
  }

  if compare(property, area, proposal) returns comparison {
    carried = property_if_passes(property, proposal).exemptions
    new_levy_is_relieved(comparison.with_proposal.assessed, carried, property.exemptions, proposal)
  }
}

// The owner is told of an exemption exactly when it lowers a replaced levy today, and isn't taken
// off the new one.
pub proof fn every_loss_is_told(property: Property, area: TaxArea, proposal: Proposal, name: Text) {
  claim if compare(property, area, proposal) returns comparison {
    (comparison.replacement is some(replacement) and replacement.lost_exemptions.has(name))
      == any exemption in property.exemptions {
        exemption.name == name and stops_applying(exemption, proposal)
      }
  }

  prove every exemption in property.exemptions {
    stops_applying(exemption, proposal) == is_lost(exemption, proposal)
  }

  prove lost_names(property.exemptions, proposal).has(name)
    == any exemption in property.exemptions {
      exemption.name == name and is_lost(exemption, proposal)
    }
}

spec fn new_taxable_cents(assessed: Amount, exemptions: [Exemption], proposal: Proposal) -> Int {
  exempt = exemptions.sum(exemption => {
    if covers_new_levy(exemption, proposal) {
      relief_cents(exemption.takes_off, assessed)
    } else {
      0
    }
  })

  max(assessed.units - exempt, 0)
}

spec fn stops_applying(exemption: Exemption, proposal: Proposal) -> Bool {
  not covers_new_levy(exemption, proposal) and any replaced in proposal.replaces {
    is_covered(exemption, proposal.district, replaced.levy)
  }
}
