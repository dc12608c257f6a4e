// What an owner can rely on from `compare`, beyond the claims that it makes itself. None of this is
// built into the program.
part proofs/comparison_guarantees

import ./areas { Levy, TaxArea }
import ./bills { Basis, Bill, Billing, Property, is_improved, tax_cents }
import ./comparisons {
  compare, district_is_spared, is_passing, lines_add_up, proposal_spares_others,
}
import ./exemptions { Exemption, is_covered, relief_cents, taxable_cents }
import ./names { are_distinct_levies, has_new_name, has_no_repeats, has_valid_names }
import ./proposals { Proposal, Replaced, find_district }
import ./replacements {
  are_after_passing, area_if_fails, area_if_passes, covers_new_levy, is_lost, is_replaced,
  lost_names, property_if_passes, rates_change, staying, taxable_is_kept,
}
import ./units { Amount }

// A last assessment of 0 gives the same comparison as none, and is refused only if that is.
pub proof fn zero_is_compared_as_none(
  zero: Property,
  blank: Property,
  area: TaxArea,
  proposal: Proposal,
) {
  require zero.last_assessment == 0, blank == Property { ..zero, last_assessment: none }
  claim (compare(zero, area, proposal) succeeds) == (compare(blank, area, proposal) succeeds)
  claim if compare(zero, area, proposal) returns one
      and compare(blank, area, proposal) returns other {
    one == other
  }

  bills.zero_is_billed_as_none(zero, blank, area)
  if find_district(area, proposal) is some(district_at) {
    bills.zero_is_billed_as_none(zero, blank, area_if_fails(area, district_at, proposal))
    bills.zero_is_billed_as_none(
      property_if_passes(zero, proposal),
      property_if_passes(blank, proposal),
      area_if_passes(area, district_at, proposal),
    )
  }
}

// Improvements add the same to the assessment on every bill, and never more than their value.
pub proof fn improvements_are_compared_fairly(
  plain: Property,
  improved: Property,
  area: TaxArea,
  proposal: Proposal,
) {
  require plain == Property { ..improved, improvements: 0 }
  claim if compare(plain, area, proposal) returns for_plain
      and compare(improved, area, proposal) returns for_improved {
    is_improved(for_plain.without_proposal, for_improved.without_proposal, improved, area)
      and is_improved(for_plain.with_proposal, for_improved.with_proposal, improved, area)
      and if for_improved.replacement is some(improved_replacement) {
        for_plain.replacement is some(plain_replacement)
          and is_improved(plain_replacement.today, improved_replacement.today, improved, area)
      }
  }
}

// The new levy's taxable value is lowered once by each exemption that covers it, and by no other.
pub proof fn exemptions_are_taken_once(property: Property, area: TaxArea, proposal: Proposal) {
  claim if compare(property, area, proposal) returns comparison {
    find_district(area, proposal) is some(district_at)
      and comparison.with_proposal.districts[district_at].lines.last() is some(line)
      and line.taxable.units
        == new_taxable_cents(comparison.with_proposal.assessed, property.exemptions, proposal)
  }

  if compare(property, area, proposal) returns comparison {
    carried = property_if_passes(property, proposal).exemptions
    new_levy_is_relieved(comparison.with_proposal.assessed, carried, property.exemptions, proposal)
  }
}

// The owner is told of an exemption exactly when it lowers a replaced levy today, and isn't taken
// off the new one.
pub proof fn every_loss_is_told(property: Property, area: TaxArea, proposal: Proposal, name: Text) {
  claim if compare(property, area, proposal) returns comparison {
    (comparison.replacement is some(replacement) and replacement.lost_exemptions.has(name))
      == any exemption in property.exemptions {
        exemption.name == name and stops_applying(exemption, proposal)
      }
  }

  prove lost_names(property.exemptions, proposal).has(name)
    == any exemption in property.exemptions {
      exemption.name == name and is_lost(exemption, proposal)
    }
}

// Renewing one levy at its rate, on its side of the ceiling and under any name, never costs more
// than today's rates do, and leaves every other line as it is today.
pub proof fn renewal_costs_no_more(property: Property, area: TaxArea, proposal: Proposal) {
  require proposal.replaces.size == 1
  require any district in area.districts {
    district.name == proposal.district and district.levies.has(renewed_by(proposal))
  }

  claim if compare(property, area, proposal) returns comparison {
    comparison.replacement is some(replacement)
      and replacement.if_passes <= 0
      and keeps_others(replacement.today, comparison.with_proposal, proposal)
  }

  if compare(property, area, proposal) returns comparison
      and comparison.replacement is some(replacement)
      and find_district(area, proposal) is some(district_at) {
    prove has_valid_names(area.districts, property.exemptions, proposal)
    before = Billing { bill: replacement.today, property, area }
    after = Billing {
      bill: comparison.with_proposal,
      property: property_if_passes(property, proposal),
      area: area_if_passes(area, district_at, proposal),
    }

    renewal_keeps_bill(before, after, district_at, proposal)
  }
}

// The new levy, under the name of the one that it replaces.
spec fn renewed_by(proposal: Proposal) -> Levy {
  require proposal.replaces.size == 1

  Levy { ..proposal.levy, name: proposal.replaces[0].levy }
}

spec fn keeps_others(today: Bill, with_proposal: Bill, proposal: Proposal) -> Bool {
  today.districts.size == with_proposal.districts.size and every i, district in today.districts {
    every line in district.lines {
      is_replaced(district.name, line.levy.name, proposal)
        or with_proposal.districts[i].lines.has(line)
    }
  }
}

spec fn new_taxable_cents(assessed: Amount, exemptions: [Exemption], proposal: Proposal) -> Int {
  exempt = exemptions.sum(exemption => {
    if covers_new_levy(exemption, proposal) {
      relief_cents(exemption.takes_off, assessed)
    } else {
      0
    }
  })

  max(assessed.units - exempt, 0)
}

spec fn stops_applying(exemption: Exemption, proposal: Proposal) -> Bool {
  not covers_new_levy(exemption, proposal) and any replaced in proposal.replaces {
    is_covered(exemption, proposal.district, replaced.levy)
  }
}
