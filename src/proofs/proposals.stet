// A proposal can only add to what's asked for under the ceiling, and that can only lower a rate.
part of proposals

proof fn proposal_spares_others(
  before: Bill,
  after: Bill,
  property: Property,
  area: TaxArea,
  changed: TaxArea,
  home: Int,
  levy: Levy,
) {
  require 0 <= home < area.districts.size, is_with_levy(changed, area, home, levy)
  require is_bill_for(before, property, area), is_bill_for(after, property, changed)
  claim spares_others(before, after, levy)
  claim after.total.units - before.total.units
    <= after.districts[home].lines[area.districts[home].levies.size].tax.units

  request_grows(area.districts, changed.districts, home, levy)
  was = basis_of(before, property, area)
  now = basis_of(after, property, changed)
  prove asks_more(was, now, levy)
  added = after.districts[home].lines[area.districts[home].levies.size].tax.units
  prove every i in 0..area.districts.size {
    spares_lines(before.districts[i].lines, after.districts[i].lines, levy)
      and after.districts[i].total.units
        <= before.districts[i].total.units + (if i == home { added } else { 0 })
  } by {
    district_is_spared(
      before.districts[i],
      after.districts[i],
      area.districts[i],
      changed.districts[i],
      was,
      now,
      levy,
    )
  }

  totals_fall(before.districts, after.districts, home, added)
}

spec fn added_request(levy: Levy) -> Int {
  if levy.is_under_ceiling { levy.rate.units } else { 0 }
}

spec fn asks_more(was: Basis, now: Basis, levy: Levy) -> Bool {
  now.assessed == was.assessed
    and now.exemptions == was.exemptions
    and now.ceiling == was.ceiling
    and now.requested.units == was.requested.units + added_request(levy)
}

proof fn request_grows(before: [District], after: [District], home: Int, levy: Levy) {
  require 0 <= home, before.size == after.size
  require every i, district in before {
    after[i].levies == if i == home { district.levies + [levy] } else { district.levies }
  }

  claim requested_units(after)
    == requested_units(before) + (if home < before.size { added_request(levy) } else { 0 })

  if before.size > 0 {
    last = before.size - 1
    request_grows(before[..last], after[..last], home, levy)
    prove requested_by(before[last].levies + [levy])
      == requested_by(before[last].levies) + added_request(levy)
  }
}

proof fn district_is_spared(
  before: DistrictBill,
  after: DistrictBill,
  district: District,
  changed: District,
  was: Basis,
  now: Basis,
  levy: Levy,
) {
  require asks_more(was, now, levy), changed.name == district.name
  require changed.levies == district.levies or changed.levies == district.levies + [levy]
  require is_district_bill_for(before, district, was), is_district_bill_for(after, changed, now)
  claim spares_lines(before.lines, after.lines, levy)
  claim after.total.units
    <= before.total.units
      + (if after.lines.size > before.lines.size {
        after.lines[before.lines.size].tax.units
      } else {
        0
      })

  prove every i in 0..before.lines.size { spares_line(before.lines[i], after.lines[i], levy) } by {
    line_is_spared(
      before.lines[i],
      after.lines[i],
      district.name,
      district.levies[i],
      was,
      now,
      levy,
    )
  }

  taxes_fall(before.lines, after.lines[..before.lines.size])
}

proof fn line_is_spared(
  before: Line,
  after: Line,
  district: Str,
  own: Levy,
  was: Basis,
  now: Basis,
  levy: Levy,
) {
  require asks_more(was, now, levy)
  require is_line_for(before, district, own, was), is_line_for(after, district, own, now)
  claim spares_line(before, after, levy)

  rate_falls(own, was.requested.units, now.requested.units, was.ceiling)
  prove after.taxable == before.taxable
  prove after.taxable.units * after.billed_rate.units
    <= before.taxable.units * before.billed_rate.units
}

proof fn rate_falls(levy: Levy, less: Int, more: Int, limit: Rate?) {
  require less <= more
  claim billed_units(levy, more, limit) <= billed_units(levy, less, limit)
}

proof fn taxes_fall(before: [Line], after: [Line]) {
  require before.size == after.size, every i, line in before { after[i].tax <= line.tax }
  claim after.sum(line => line.tax.units) <= before.sum(line => line.tax.units)
}

proof fn totals_fall(before: [DistrictBill], after: [DistrictBill], home: Int, added: Int) {
  require 0 <= home, before.size == after.size
  require every i, district in before {
    after[i].total.units <= district.total.units + (if i == home { added } else { 0 })
  }

  claim after.sum(each => each.total.units)
    <= before.sum(each => each.total.units) + (if home < before.size { added } else { 0 })

  if before.size > 0 {
    totals_fall(before[..before.size - 1], after[..after.size - 1], home, added)
  }
}
