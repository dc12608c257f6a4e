// Lemmas that add up the unrounded taxes under the ceiling, and those outside it.
part of unrounded_bills

proof fn full_ceiling_keeps_total(
  before: Billing,
  after: Billing,
  district_at: Int,
  ended: [Replaced],
  begun: [Levy],
  taxable: Usd,
) {
  require 0 <= district_at < before.area.districts.size
  require is_changed(after.area, before.area, district_at, ended, begun)
  require end_under_ceiling(before.area, before.area.districts[district_at].name, ended)
  require every levy in begun { levy.is_under_ceiling }
  require share_full_ceiling(before.bill, after.bill, before.area.rate_ceiling, taxable)
  require staying_keep_taxable(before, after, district_at, ended)
  claim are_equal_unrounded(before.bill, after.bill, before.area.rate_ceiling)

  was = before.basis()
  now = after.basis()
  prove every i in 0..before.bill.districts.size {
    full_taxes_outside(before.bill.districts[i].lines)
      == full_taxes_outside(after.bill.districts[i].lines)
  } by {
    district = before.area.districts[i]

    // On both bills, these taxes are sums over the levies, and no levy outside the ceiling changes.
    outside_follows_levies(before.bill.districts[i], district, was)
    outside_follows_levies(after.bill.districts[i], after.area.districts[i], now)
    if i == district_at {
      outside_levies_stay(district.name, district.levies, ended, begun, was, now)
    } else {
      outside_levies_stay(district.name, district.levies, [], [], was, now)
    }
  }

  outside_is_unchanged(before.bill.districts, after.bill.districts)
  districts_ask(before.bill.districts, before.area.districts, was, taxable)
  districts_ask(after.bill.districts, after.area.districts, now, taxable)
}

// Each levy that hasn't ended has the same taxable value on both bills.
spec fn staying_keep_taxable(
  before: Billing,
  after: Billing,
  district_at: Int,
  ended: [Replaced],
) -> Bool {
  every i, district in before.area.districts {
    every levy in district.levies {
      (i == district_at and is_among(levy.name, ended))
        or keeps_taxable(district.name, levy, before.basis(), after.basis())
    }
  }
}

proof fn others_keep_taxable(
  before: Billing,
  after: Billing,
  district_at: Int,
  proposal: Proposal,
) {
  require is_passing(before, after, district_at, proposal)
  claim staying_keep_taxable(before, after, district_at, proposal.replaces)

  prove every district in before.area.districts {
    every levy in district.levies {
      is_replaced(district.name, levy.name, proposal)
        or keeps_taxable(district.name, levy, before.basis(), after.basis())
    }
  } by {
    taxable_is_kept(before.basis(), after.basis(), proposal, district.name, levy.name)
  }
}

proof fn districts_ask(bills: [DistrictBill], districts: [District], basis: Basis, taxable: Usd) {
  require bills.size == districts.size, all_tax_the_same(bills, taxable)
  require every i, district in districts { is_district_bill_for(bills[i], district, basis) }
  claim bills.sum(district => full_taxes_under(district.lines))
    == taxable.units * requested_units(districts)

  if districts.size > 0 {
    last = districts.size - 1
    districts_ask(bills[..last], districts[..last], basis, taxable)
    lines_ask(bills[last].lines, districts[last].levies, taxable)
  }
}

proof fn lines_ask(lines: [Line], levies: [Levy], taxable: Usd) {
  require lines.size == levies.size, every i, levy in levies { lines[i].levy == levy }
  require every line in lines {
    if line.levy.is_under_ceiling { line.taxable == taxable }
  }

  claim full_taxes_under(lines) == taxable.units * requested_by(levies)

  if levies.size > 0 {
    last = levies.size - 1
    lines_ask(lines[..last], levies[..last], taxable)
  }
}

proof fn outside_is_unchanged(before: [DistrictBill], after: [DistrictBill]) {
  require before.size == after.size
  require every i in 0..before.size {
    full_taxes_outside(before[i].lines) == full_taxes_outside(after[i].lines)
  }

  claim before.sum(district => full_taxes_outside(district.lines))
    == after.sum(district => full_taxes_outside(district.lines))
}

spec fn outside_tax(district: Str, levy: Levy, basis: Basis) -> Int {
  if levy.is_under_ceiling { return 0 }
  taxable_cents(basis.assessed, basis.exemptions, district, levy.name) * levy.rate.units
}

proof fn outside_follows_levies(billed: DistrictBill, district: District, basis: Basis) {
  require is_district_bill_for(billed, district, basis)
  claim full_taxes_outside(billed.lines)
    == district.levies.sum(levy => outside_tax(district.name, levy, basis))
}

proof fn outside_levies_stay(
  district: Str,
  levies: [Levy],
  ended: [Replaced],
  begun: [Levy],
  was: Basis,
  now: Basis,
) {
  require every levy in begun { levy.is_under_ceiling }
  require every levy in levies {
    if is_among(levy.name, ended) {
      levy.is_under_ceiling
    } else {
      keeps_taxable(district, levy, was, now)
    }
  }

  claim (staying(levies, ended) + begun).sum(levy => outside_tax(district, levy, now))
    == levies.sum(levy => outside_tax(district, levy, was))

  if levies.size > 0 {
    outside_levies_stay(district, levies[..levies.size - 1], ended, begun, was, now)
  }
}
