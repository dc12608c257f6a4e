// Lemmas on the new levy's taxable value, and on a plain renewal, which asks for just as much under
// the ceiling and keeps all the old levy's exemptions.
part of comparison_guarantees

proof fn new_levy_is_relieved(
  assessed: Amount,
  carried: [Exemption],
  exemptions: [Exemption],
  proposal: Proposal,
) {
  require are_after_passing(carried, exemptions, proposal)
  claim taxable_cents(assessed, carried, proposal.district, proposal.levy.name)
    == new_taxable_cents(assessed, exemptions, proposal)
}

proof fn renewal_keeps_bill(before: Billing, after: Billing, district_at: Int, proposal: Proposal) {
  require is_passing(before, after, district_at, proposal), has_no_repeats(before.area.districts)
  require proposal.replaces.size == 1
  require before.area.districts[district_at].levies.has(renewed_by(proposal))
  claim keeps_others(before.bill, after.bill, proposal)
  claim after.bill.total <= before.bill.total

  levies = before.area.districts[district_at].levies
  if levies.find(renewed_by(proposal)) is some(at) {
    only_one_ends(levies, at, proposal.replaces)
    rates_change(before.area, after.area, district_at, proposal.replaces, [proposal.levy])
    prove after.bill.requested_rate == before.bill.requested_rate
    proposal_spares_others(before, after, district_at, proposal)

    was = before.basis()
    now = after.basis()
    prove every i, district in before.area.districts {
      after.bill.districts[i].total <= before.bill.districts[i].total
    } by {
      changed = after.area.districts[i]
      if i == district_at {
        lines_add_up(before.bill.districts[i], district, was)
        lines_add_up(after.bill.districts[i], changed, now)
        renewed_taxes_fall(levies, at, was, now, proposal)
      } else {
        district_is_spared(
          before.bill.districts[i],
          after.bill.districts[i],
          district,
          changed,
          was,
          now,
          proposal,
        )
      }
    }
  }
}

proof fn only_one_ends(levies: [Levy], at: Int, ended: [Replaced]) {
  require are_distinct_levies(levies), 0 <= at < levies.size
  require ended.size == 1, ended[0].levy == levies[at].name
  claim staying(levies, ended) == levies.without(at)
}

proof fn renewed_taxes_fall(levies: [Levy], at: Int, was: Basis, now: Basis, proposal: Proposal) {
  require proposal.replaces.size == 1, 0 <= at < levies.size, levies[at] == renewed_by(proposal)
  require has_new_name(proposal, levies), staying(levies, proposal.replaces) == levies.without(at)
  require now.assessed == was.assessed, now.requested == was.requested, now.ceiling == was.ceiling
  require are_after_passing(now.exemptions, was.exemptions, proposal)
  claim (levies.without(at) + [proposal.levy]).sum(levy => tax_cents(proposal.district, levy, now))
    <= levies.sum(levy => tax_cents(proposal.district, levy, was))

  prove every levy in staying(levies, proposal.replaces) {
    tax_cents(proposal.district, levy, now) == tax_cents(proposal.district, levy, was)
  } by {
    taxable_is_kept(was, now, proposal, proposal.district, levy.name)
  }

  prove levies.without(at).sum(levy => tax_cents(proposal.district, levy, now))
    == levies.without(at).sum(levy => tax_cents(proposal.district, levy, was))

  renewed_tax_falls(was, now, proposal)
}

proof fn renewed_tax_falls(was: Basis, now: Basis, proposal: Proposal) {
  require proposal.replaces.size == 1, are_after_passing(now.exemptions, was.exemptions, proposal)
  require now.assessed == was.assessed, now.requested == was.requested, now.ceiling == was.ceiling
  claim tax_cents(proposal.district, proposal.levy, now)
    <= tax_cents(proposal.district, renewed_by(proposal), was)

  // Whatever covered the old levy covers the new one.
  prove every i, exemption in was.exemptions {
    if is_covered(exemption, proposal.district, renewed_by(proposal).name) {
      is_covered(now.exemptions[i], proposal.district, proposal.levy.name)
    }
  }
}
