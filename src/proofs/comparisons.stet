// Lemmas on what passing a proposal does to the taxes of the levies that stay.
part of comparisons

// `after` is what `before` becomes if the proposal passes. `before` may be today's bill, or the one
// if it fails.
internal spec fn is_passing(
  before: Billing,
  after: Billing,
  district_at: Int,
  proposal: Proposal,
) -> Bool {
  districts = before.area.districts
  0 <= district_at < districts.size
    and every i, district in districts {
      (district.name == proposal.district) == (i == district_at)
    }
    and has_new_name(proposal, districts[district_at].levies)
    and is_changed(after.area, before.area, district_at, proposal.replaces, [proposal.levy])
    and after.bill.assessed == before.bill.assessed
    and are_after_passing(after.property.exemptions, before.property.exemptions, proposal)
}

// Failing ends only some of the levies that passing does, so it can be a step on the way.
proof fn passing_follows_failing(
  area: TaxArea,
  before: Billing,
  after: Billing,
  district_at: Int,
  proposal: Proposal,
) {
  require 0 <= district_at < area.districts.size
  require area.districts[district_at].name == proposal.district
  require has_no_repeats(area.districts), fits_district(proposal, area.districts)
  require is_changed(before.area, area, district_at, expiring_in(proposal), [])
  require is_changed(after.area, area, district_at, proposal.replaces, [proposal.levy])
  require after.bill.assessed == before.bill.assessed
  require are_after_passing(after.property.exemptions, before.property.exemptions, proposal)
  claim is_passing(before, after, district_at, proposal)
  claim if every replaced in proposal.replaces { replaced.expires } {
    after.bill.requested_rate.units
      == before.bill.requested_rate.units + added_request(proposal.levy)
  }

  rates_change(area, before.area, district_at, expiring_in(proposal), [])
  rates_change(area, after.area, district_at, proposal.replaces, [proposal.levy])
  ending_again(area.districts[district_at].levies, expiring_in(proposal), proposal.replaces)
}

internal proof fn proposal_spares_others(
  before: Billing,
  after: Billing,
  district_at: Int,
  proposal: Proposal,
) {
  require is_passing(before, after, district_at, proposal)
  claim spares_others(before.bill, after.bill, proposal)
  claim if after.bill.requested_rate >= before.bill.requested_rate {
    after.bill.districts[district_at].lines.last() is some(line)
      and after.bill.total.units - before.bill.total.units <= line.tax.units
  }

  added = after.bill.requested_rate.units - before.bill.requested_rate.units
  own = tax_cents(proposal.district, proposal.levy, after.basis())
  prove every i in 0..before.area.districts.size {
    spares_lines(before.bill.districts[i], after.bill.districts[i], proposal, added)
      and (added < 0
        or after.bill.districts[i].total.units
          <= before.bill.districts[i].total.units + (if i == district_at { own } else { 0 }))
  } by {
    district_is_spared(
      before.bill.districts[i],
      after.bill.districts[i],
      before.area.districts[i],
      after.area.districts[i],
      before.basis(),
      after.basis(),
      proposal,
    )
  }
}

internal proof fn district_is_spared(
  before: DistrictBill,
  after: DistrictBill,
  district: District,
  changed: District,
  was: Basis,
  now: Basis,
  proposal: Proposal,
) {
  require now.assessed == was.assessed, now.ceiling == was.ceiling, changed.name == district.name
  require are_after_passing(now.exemptions, was.exemptions, proposal)
  require if district.name == proposal.district {
    has_new_name(proposal, district.levies)
      and changed.levies == staying(district.levies, proposal.replaces) + [proposal.levy]
  } else {
    changed.levies == district.levies
  }

  require is_district_bill_for(before, district, was), is_district_bill_for(after, changed, now)
  claim spares_lines(before, after, proposal, now.requested.units - was.requested.units)
  claim if now.requested >= was.requested {
    after.total.units
      <= before.total.units
        + (if district.name == proposal.district {
          tax_cents(district.name, proposal.levy, now)
        } else {
          0
        })
  }

  // This is the heart of the proof: the taxable values stay as they were, and no rate rises unless
  // less is asked.
  prove every levy in district.levies {
    is_replaced(district.name, levy.name, proposal) or is_spared(district.name, levy, was, now)
  } by {
    taxable_is_kept(was, now, proposal, district.name, levy.name)
  }

  prove every levy in district.levies {
    is_replaced(district.name, levy.name, proposal) or changed.levies.has(levy)
  }

  lines_add_up(before, district, was)
  lines_add_up(after, changed, now)
  if now.requested >= was.requested {
    ended: [Replaced] = if district.name == proposal.district { proposal.replaces } else { [] }
    taxes_fall(district.name, district.levies, ended, was, now)
  }
}

spec fn is_spared(district: Str, levy: Levy, was: Basis, now: Basis) -> Bool {
  keeps_taxable(district, levy, was, now)
    and (now.requested < was.requested
      or tax_cents(district, levy, now) <= tax_cents(district, levy, was))
}

internal proof fn lines_add_up(billed: DistrictBill, district: District, basis: Basis) {
  require is_district_bill_for(billed, district, basis)
  claim billed.total.units == district.levies.sum(levy => tax_cents(district.name, levy, basis))
}

proof fn taxes_fall(district: Str, levies: [Levy], ended: [Replaced], was: Basis, now: Basis) {
  require every levy in levies {
    is_among(levy.name, ended) or tax_cents(district, levy, now) <= tax_cents(district, levy, was)
  }

  claim staying(levies, ended).sum(levy => tax_cents(district, levy, now))
    <= levies.sum(levy => tax_cents(district, levy, was))

  if levies.size > 0 {
    taxes_fall(district, levies[..levies.size - 1], ended, was, now)
  }
}
