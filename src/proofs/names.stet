// Lemmas on what ending some of an area's levies, and adding one, does to its names.
part of names

// Checking the names of the changed area is the same as checking those of the question.
internal proof fn names_carry_over(
  area: TaxArea,
  passed_area: TaxArea,
  district_at: Int,
  exemptions: [Exemption],
  proposal: Proposal,
) {
  spec replaced_targets = proposal.replaced_targets()

  require 0 <= district_at < area.districts.size
  require area.districts[district_at].name == proposal.district
  require is_changed(passed_area, area, district_at, proposal.replaces, [proposal.levy])
  require can_replace(area.districts[district_at], proposal.replaces)

  claim are_valid(passed_area.districts, exemptions, replaced_targets)
    == has_valid_names(area.districts, exemptions, proposal)
  claim if has_valid_names(area.districts, exemptions, proposal) {
    every exemption in exemptions {
      has_target(area.districts, exemption.covers[0]) or exemption.covers[0] == target_of(proposal)
    }
  }

  repeats_carry_over(area, passed_area, district_at, proposal)
  prove every target: Target {
    (has_target(passed_area.districts, target) or replaced_targets.has(target))
      == (has_target(area.districts, target) or target == target_of(proposal))
  }
}

proof fn repeats_carry_over(
  area: TaxArea,
  passed_area: TaxArea,
  district_at: Int,
  proposal: Proposal,
) {
  require 0 <= district_at < area.districts.size,
    area.districts[district_at].name == proposal.district
  require is_changed(passed_area, area, district_at, proposal.replaces, [proposal.levy])
  require can_replace(area.districts[district_at], proposal.replaces)
  claim has_no_repeats(passed_area.districts)
    == (has_no_repeats(area.districts) and fits_district(proposal, area.districts))

  levies = area.districts[district_at].levies
  distinct_levies_stay_so(levies, proposal.replaces)
}

proof fn distinct_levies_stay_so(levies: [Levy], ended: [Replaced]) {
  claim if are_distinct_levies(levies) { are_distinct_levies(staying(levies, ended)) }

  if levies.size > 0 { distinct_levies_stay_so(levies[..levies.size - 1], ended) }
}
