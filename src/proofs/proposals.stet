// What adding one levy to an area does to its names and its bill.
part of proposals

// Checking the names of the changed area is the same as checking those of the question.
proof fn names_carry_over(
  area: TaxArea,
  changed: TaxArea,
  home: Int,
  exemptions: [Exemption],
  proposal: Proposal,
) {
  require 0 <= home < area.districts.size, area.districts[home].name == proposal.district
  require is_with_levy(changed, area, home, proposal.levy)
  claim names.are_valid(changed.districts, exemptions)
    == has_valid_names(area.districts, exemptions, proposal)
}

// A proposal can only add to what's asked for under the ceiling, and that can only lower a rate.
proof fn proposal_spares_others(
  before: Bill,
  after: Bill,
  property: Property,
  area: TaxArea,
  changed: TaxArea,
  home: Int,
  levy: Levy,
) {
  require 0 <= home < area.districts.size, is_with_levy(changed, area, home, levy)
  require is_bill_for(before, property, area), is_bill_for(after, property, changed)
  claim spares_others(before, after, levy)
  claim after.total.units - before.total.units
    <= after.districts[home].lines[area.districts[home].levies.size].tax.units

  rates_grow(area.districts, changed.districts, home, levy)
  was = basis_of(before, property, area)
  now = basis_of(after, property, changed)
  added = after.districts[home].lines[area.districts[home].levies.size].tax.units
  prove every i in 0..area.districts.size {
    spares_lines(before.districts[i].lines, after.districts[i].lines, levy)
      and after.districts[i].total.units
        <= before.districts[i].total.units + (if i == home { added } else { 0 })
  } by {
    district_is_spared(
      before.districts[i],
      after.districts[i],
      area.districts[i],
      changed.districts[i],
      was,
      now,
      levy,
    )
  }
}

spec fn added_request(levy: Levy) -> Int {
  if levy.is_under_ceiling { levy.rate.units } else { 0 }
}

spec fn asks_more(was: Basis, now: Basis, levy: Levy) -> Bool {
  now.assessed == was.assessed
    and now.exemptions == was.exemptions
    and now.ceiling == was.ceiling
    and now.requested.units == was.requested.units + added_request(levy)
}

internal proof fn rates_grow(before: [District], after: [District], home: Int, levy: Levy) {
  require 0 <= home, before.size == after.size
  require every i, district in before {
    after[i].levies == if i == home { district.levies + [levy] } else { district.levies }
  }

  claim requested_units(after)
    == requested_units(before) + (if home < before.size { added_request(levy) } else { 0 })
  claim all_rate_units(after)
    == all_rate_units(before) + (if home < before.size { levy.rate.units } else { 0 })

  if before.size > 0 {
    last = before.size - 1
    rates_grow(before[..last], after[..last], home, levy)
  }
}

proof fn district_is_spared(
  before: DistrictBill,
  after: DistrictBill,
  district: District,
  changed: District,
  was: Basis,
  now: Basis,
  levy: Levy,
) {
  require asks_more(was, now, levy), changed.name == district.name
  require changed.levies == district.levies or changed.levies == district.levies + [levy]
  require is_district_bill_for(before, district, was), is_district_bill_for(after, changed, now)
  claim spares_lines(before.lines, after.lines, levy)
  claim after.total.units
    <= before.total.units
      + (if after.lines.size > before.lines.size {
        after.lines[before.lines.size].tax.units
      } else {
        0
      })

  // This is the heart of the proof: the taxable values stay as they were, and no rate rises.
  prove every own in district.levies {
    billed_units(own, now.requested.units, now.ceiling)
      <= billed_units(own, was.requested.units, was.ceiling)
  }

  taxes_fall(before.lines, after.lines[..before.lines.size])
}

proof fn taxes_fall(before: [Line], after: [Line]) {
  require before.size == after.size, every i, line in before { after[i].tax <= line.tax }
  claim after.sum(line => line.tax.units) <= before.sum(line => line.tax.units)
}
