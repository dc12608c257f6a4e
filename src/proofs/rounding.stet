// Adds up the unrounded taxes under the ceiling, and those outside it.
part of rounding

proof fn districts_ask(bills: [DistrictBill], districts: [District], basis: Basis, taxable: Usd) {
  require bills.size == districts.size, all_tax_the_same(bills, taxable)
  require every i, district in districts { is_district_bill_for(bills[i], district, basis) }
  claim bills.sum(district => full_taxes_under(district.lines))
    == taxable.units * requested_units(districts)

  if districts.size > 0 {
    last = districts.size - 1
    districts_ask(bills[..last], districts[..last], basis, taxable)
    lines_ask(bills[last].lines, districts[last].levies, taxable)
  }
}

proof fn lines_ask(lines: [Line], levies: [Levy], taxable: Usd) {
  require lines.size == levies.size, every i, levy in levies { lines[i].levy == levy }
  require every line in lines {
    if line.levy.is_under_ceiling { line.taxable == taxable }
  }

  claim full_taxes_under(lines) == taxable.units * requested_by(levies)

  if levies.size > 0 {
    last = levies.size - 1
    lines_ask(lines[..last], levies[..last], taxable)
  }
}

// The same levies tax the same values, and any that's added is under the ceiling.
spec fn is_extended(before: [Line], after: [Line]) -> Bool {
  before.size <= after.size
    and every i, line in before {
      after[i].levy == line.levy and after[i].taxable == line.taxable
    }
    and every i in before.size..after.size { after[i].levy.is_under_ceiling }
}

proof fn outside_is_unchanged(before: [DistrictBill], after: [DistrictBill]) {
  require before.size == after.size
  require every i in 0..before.size { is_extended(before[i].lines, after[i].lines) }
  claim before.sum(district => full_taxes_outside(district.lines))
    == after.sum(district => full_taxes_outside(district.lines))

  if before.size > 0 {
    last = before.size - 1
    outside_is_unchanged(before[..last], after[..last])
    outside_lines_are_unchanged(before[last].lines, after[last].lines)
  }
}

proof fn outside_lines_are_unchanged(before: [Line], after: [Line]) {
  require is_extended(before, after)
  claim full_taxes_outside(before) == full_taxes_outside(after)

  if after.size > 0 {
    last = after.size - 1
    outside_lines_are_unchanged(before[..min(before.size, last)], after[..last])
  }
}
