// Lemmas on what passing a proposal does to the taxes of the levies that stay.
part of comparisons

// `before` is the bill once only some of the replaced levies have `ended`.
internal proof fn proposal_spares_others(
  before: Bill,
  after: Bill,
  property: Property,
  passed_property: Property,
  area: TaxArea,
  earlier_area: TaxArea,
  passed_area: TaxArea,
  district_at: Int,
  ended: [Replaced],
  proposal: Proposal,
) {
  require 0 <= district_at < area.districts.size,
    area.districts[district_at].name == proposal.district
  require has_no_repeats(area.districts), fits_district(proposal, area.districts)
  require every replaced in ended { proposal.replaces.has(replaced) }
  require is_changed(earlier_area, area, district_at, ended, [])
  require is_changed(passed_area, area, district_at, proposal.replaces, [proposal.levy])
  require is_bill_for(before, property, earlier_area),
    is_bill_for(after, passed_property, passed_area)
  require after.assessed == before.assessed
  require are_after_passing(passed_property.exemptions, property.exemptions, proposal)
  claim spares_others(before, after, proposal)
  claim if after.requested_rate >= before.requested_rate {
    after.districts[district_at].lines.last() is some(line)
      and after.total.units - before.total.units <= line.tax.units
  }

  ending_again(area.districts[district_at].levies, ended, proposal.replaces)
  was = basis_of(before, property, earlier_area)
  now = basis_of(after, passed_property, passed_area)
  added = now.requested.units - was.requested.units
  own = tax_cents(proposal.district, proposal.levy, now)
  prove every i in 0..area.districts.size {
    spares_lines(before.districts[i], after.districts[i], proposal, added)
      and (added < 0
        or after.districts[i].total.units
          <= before.districts[i].total.units + (if i == district_at { own } else { 0 }))
  } by {
    prove i == district_at or area.districts[i].name != proposal.district
    district_is_spared(
      before.districts[i],
      after.districts[i],
      earlier_area.districts[i],
      passed_area.districts[i],
      was,
      now,
      proposal,
    )
  }
}

internal proof fn district_is_spared(
  before: DistrictBill,
  after: DistrictBill,
  district: District,
  changed: District,
  was: Basis,
  now: Basis,
  proposal: Proposal,
) {
  require now.assessed == was.assessed, now.ceiling == was.ceiling, changed.name == district.name
  require are_after_passing(now.exemptions, was.exemptions, proposal)
  require if district.name == proposal.district {
    has_new_name(proposal, district.levies)
      and changed.levies == staying(district.levies, proposal.replaces) + [proposal.levy]
  } else {
    changed.levies == district.levies
  }

  require is_district_bill_for(before, district, was), is_district_bill_for(after, changed, now)
  claim spares_lines(before, after, proposal, now.requested.units - was.requested.units)
  claim if now.requested >= was.requested {
    after.total.units
      <= before.total.units
        + (if district.name == proposal.district {
          tax_cents(district.name, proposal.levy, now)
        } else {
          0
        })
  }

  // This is the heart of the proof: the taxable values stay as they were, and no rate rises unless
  // less is asked.
  prove every levy in district.levies {
    is_replaced(district.name, levy.name, proposal) or is_spared(district.name, levy, was, now)
  } by {
    taxable_is_kept(was, now, proposal, district.name, levy.name)
  }

  prove every levy in district.levies {
    is_replaced(district.name, levy.name, proposal) or changed.levies.has(levy)
  }

  lines_add_up(before, district, was)
  lines_add_up(after, changed, now)
  if now.requested >= was.requested {
    ended: [Replaced] = if district.name == proposal.district { proposal.replaces } else { [] }
    taxes_fall(district.name, district.levies, ended, was, now)
  }
}

spec fn is_spared(district: Str, levy: Levy, was: Basis, now: Basis) -> Bool {
  keeps_taxable(district, levy, was, now)
    and (now.requested < was.requested
      or tax_cents(district, levy, now) <= tax_cents(district, levy, was))
}

internal proof fn lines_add_up(billed: DistrictBill, district: District, basis: Basis) {
  require is_district_bill_for(billed, district, basis)
  claim billed.total.units == district.levies.sum(levy => tax_cents(district.name, levy, basis))
}

proof fn taxes_fall(district: Str, levies: [Levy], ended: [Replaced], was: Basis, now: Basis) {
  require every levy in levies {
    is_among(levy.name, ended) or tax_cents(district, levy, now) <= tax_cents(district, levy, was)
  }

  claim staying(levies, ended).sum(levy => tax_cents(district, levy, now))
    <= levies.sum(levy => tax_cents(district, levy, was))

  if levies.size > 0 {
    taxes_fall(district, levies[..levies.size - 1], ended, was, now)
  }
}
