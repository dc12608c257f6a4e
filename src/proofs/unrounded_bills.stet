// Lemmas that add up the unrounded taxes under the ceiling, and those outside it.
part of unrounded_bills

proof fn full_ceiling_keeps_total(
  before: Bill,
  after: Bill,
  property: Property,
  carried: Property,
  area: TaxArea,
  changed: TaxArea,
  district_at: Int,
  ended: [Replaced],
  begun: [Levy],
  taxable: Usd,
) {
  require 0 <= district_at < area.districts.size,
    is_changed(changed, area, district_at, ended, begun)
  require is_bill_for(before, property, area), is_bill_for(after, carried, changed)
  require end_under_ceiling(area, area.districts[district_at].name, ended)
  require every levy in begun { levy.is_under_ceiling }
  require share_full_ceiling(before, after, area.rate_ceiling, taxable)
  require every i, district in area.districts {
    every levy in district.levies {
      (i == district_at and is_among(levy.name, ended))
        or keeps_taxable(
          district.name,
          levy,
          basis_of(before, property, area),
          basis_of(after, carried, changed),
        )
    }
  }

  claim are_equal_unrounded(before, after, area.rate_ceiling)

  was = basis_of(before, property, area)
  now = basis_of(after, carried, changed)
  prove every i in 0..before.districts.size {
    full_taxes_outside(before.districts[i].lines) == full_taxes_outside(after.districts[i].lines)
  } by {
    district = area.districts[i]

    // On both bills, these taxes are sums over the levies, and no levy outside the ceiling changes.
    outside_follows_levies(before.districts[i], district, was)
    outside_follows_levies(after.districts[i], changed.districts[i], now)
    if i == district_at {
      outside_levies_stay(district.name, district.levies, ended, begun, was, now)
    } else {
      outside_levies_stay(district.name, district.levies, [], [], was, now)
    }
  }

  outside_is_unchanged(before.districts, after.districts)
  districts_ask(before.districts, area.districts, was, taxable)
  districts_ask(after.districts, changed.districts, now, taxable)
}

proof fn others_keep_taxable(
  area: TaxArea,
  district_at: Int,
  proposal: Proposal,
  was: Basis,
  now: Basis,
) {
  require 0 <= district_at < area.districts.size,
    area.districts[district_at].name == proposal.district
  require has_valid_names(area.districts, was.exemptions, proposal)
  require now.assessed == was.assessed, are_after_passing(now.exemptions, was.exemptions, proposal)
  claim every i, district in area.districts {
    every levy in district.levies {
      (i == district_at and is_among(levy.name, proposal.replaces))
        or keeps_taxable(district.name, levy, was, now)
    }
  } by {
    taxable_is_kept(was, now, proposal, district.name, levy.name)
  }
}

proof fn districts_ask(bills: [DistrictBill], districts: [District], basis: Basis, taxable: Usd) {
  require bills.size == districts.size, all_tax_the_same(bills, taxable)
  require every i, district in districts { is_district_bill_for(bills[i], district, basis) }
  claim bills.sum(district => full_taxes_under(district.lines))
    == taxable.units * requested_units(districts)

  if districts.size > 0 {
    last = districts.size - 1
    districts_ask(bills[..last], districts[..last], basis, taxable)
    lines_ask(bills[last].lines, districts[last].levies, taxable)
  }
}

proof fn lines_ask(lines: [Line], levies: [Levy], taxable: Usd) {
  require lines.size == levies.size, every i, levy in levies { lines[i].levy == levy }
  require every line in lines {
    if line.levy.is_under_ceiling { line.taxable == taxable }
  }

  claim full_taxes_under(lines) == taxable.units * requested_by(levies)

  if levies.size > 0 {
    last = levies.size - 1
    lines_ask(lines[..last], levies[..last], taxable)
  }
}

proof fn outside_is_unchanged(before: [DistrictBill], after: [DistrictBill]) {
  require before.size == after.size
  require every i in 0..before.size {
    full_taxes_outside(before[i].lines) == full_taxes_outside(after[i].lines)
  }

  claim before.sum(district => full_taxes_outside(district.lines))
    == after.sum(district => full_taxes_outside(district.lines))
}

spec fn outside_tax(district: Str, levy: Levy, basis: Basis) -> Int {
  if levy.is_under_ceiling { return 0 }
  taxable_cents(basis.assessed, basis.exemptions, district, levy.name) * levy.rate.units
}

proof fn outside_follows_levies(billed: DistrictBill, district: District, basis: Basis) {
  require is_district_bill_for(billed, district, basis)
  claim full_taxes_outside(billed.lines)
    == district.levies.sum(levy => outside_tax(district.name, levy, basis))
}

proof fn outside_levies_stay(
  district: Str,
  levies: [Levy],
  ended: [Replaced],
  begun: [Levy],
  was: Basis,
  now: Basis,
) {
  require every levy in begun { levy.is_under_ceiling }
  require every levy in levies {
    if is_among(levy.name, ended) {
      levy.is_under_ceiling
    } else {
      keeps_taxable(district, levy, was, now)
    }
  }

  claim (staying(levies, ended) + begun).sum(levy => outside_tax(district, levy, now))
    == levies.sum(levy => outside_tax(district, levy, was))

  if levies.size > 0 {
    outside_levies_stay(district, levies[..levies.size - 1], ended, begun, was, now)
  }
}
