// Lemmas on what ending some of an area's levies, and adding one, does to its names.
part of names

// Checking the names of the changed area is the same as checking those of the question.
internal proof fn names_carry_over(
  area: TaxArea,
  passed: TaxArea,
  home: Int,
  exemptions: [Exemption],
  proposal: Proposal,
  replaced: [Target],
) {
  require 0 <= home < area.districts.size, area.districts[home].name == proposal.district
  require is_changed(passed, area, home, proposal.replaces, [proposal.levy])
  require can_replace(area.districts[home], proposal.replaces)
  require are_replaced_targets(replaced, proposal)
  claim are_valid(passed.districts, exemptions, replaced)
    == has_valid_names(area.districts, exemptions, proposal)

  repeats_carry_over(area, passed, home, proposal)
  prove every target: Target {
    (has_target(passed.districts, target) or replaced.has(target))
      == (has_target(area.districts, target) or target == target_of(proposal))
  }
}

proof fn repeats_carry_over(area: TaxArea, passed: TaxArea, home: Int, proposal: Proposal) {
  require 0 <= home < area.districts.size, area.districts[home].name == proposal.district
  require is_changed(passed, area, home, proposal.replaces, [proposal.levy])
  require can_replace(area.districts[home], proposal.replaces)
  claim has_no_repeats(passed.districts)
    == (has_no_repeats(area.districts) and fits_district(proposal, area.districts))

  levies = area.districts[home].levies
  distinct_levies_stay_so(levies, proposal.replaces)
}

proof fn distinct_levies_stay_so(levies: [Levy], ended: [Replaced]) {
  claim if are_distinct_levies(levies) { are_distinct_levies(staying(levies, ended)) }

  if levies.size > 0 { distinct_levies_stay_so(levies[..levies.size - 1], ended) }
}
