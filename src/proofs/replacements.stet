// Lemmas on what replacing levies does to the rates that are asked for, and to taxable values.
part of replacements

internal proof fn rates_change(
  area: TaxArea,
  changed: TaxArea,
  district_at: Int,
  ended: [Replaced],
  begun: [Levy],
) {
  require 0 <= district_at < area.districts.size,
    is_changed(changed, area, district_at, ended, begun)
  claim requested_units(changed.districts)
    == requested_units(area.districts)
      - requested_by(area.districts[district_at].levies)
      + requested_by(staying(area.districts[district_at].levies, ended))
      + requested_by(begun)
  claim all_rate_units(changed.districts)
    <= all_rate_units(area.districts) + begun.sum(levy => levy.rate.units)

  one_district_changes(area.districts, changed.districts, district_at)
}

proof fn one_district_changes(before: [District], after: [District], district_at: Int) {
  require 0 <= district_at < before.size, before.size == after.size
  require every i, district in before { i == district_at or after[i] == district }
  claim requested_units(after) - requested_by(after[district_at].levies)
    == requested_units(before) - requested_by(before[district_at].levies)
  claim all_rate_units(after) - after[district_at].levies.sum(levy => levy.rate.units)
    == all_rate_units(before) - before[district_at].levies.sum(levy => levy.rate.units)
}

internal proof fn ending_again(levies: [Levy], first: [Replaced], all: [Replaced]) {
  require every replaced in first { all.has(replaced) }
  claim staying(staying(levies, first), all) == staying(levies, all)

  if levies.size > 0 { ending_again(levies[..levies.size - 1], first, all) }
}

proof fn exemption_is_carried(
  carried: Exemption,
  exemption: Exemption,
  proposal: Proposal,
  replaced_targets: [Target],
) {
  require are_replaced_targets(replaced_targets, proposal)
  require is_carried(carried, exemption, replaced_targets, target_of(proposal))
  claim is_after_passing(carried, exemption, proposal)
}

// Carrying exemptions over changes no taxable value but the new levy's.
internal proof fn taxable_is_kept(
  was: Basis,
  now: Basis,
  proposal: Proposal,
  district: Str,
  levy: Str,
) {
  require now.assessed == was.assessed, are_after_passing(now.exemptions, was.exemptions, proposal)
  claim if district != proposal.district or levy != proposal.levy.name {
    taxable_cents(now.assessed, now.exemptions, district, levy)
      == taxable_cents(was.assessed, was.exemptions, district, levy)
  }
}

internal spec fn keeps_taxable(district: Str, levy: Levy, was: Basis, now: Basis) -> Bool {
  taxable_cents(now.assessed, now.exemptions, district, levy.name)
    == taxable_cents(was.assessed, was.exemptions, district, levy.name)
}
