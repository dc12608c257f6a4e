// Lemmas that carry the ceiling's rule from levies to a bill's lines, and from rates to dollars.
part of bills

// A bill, with the property and the area that it's for.
internal spec data Billing { bill: Bill, property: Property, area: TaxArea }
  where is_bill_for(bill, property, area)

// A lemma about two bills calls them `before` and `after`, and calls their bases `was` and `now`.
internal spec fn Billing.basis(self) -> Basis { basis_of(@bill, @property, @area) }

proof fn bill_keeps_ceiling(bill: Bill, property: Property, area: TaxArea) {
  require is_bill_for(bill, property, area)
  claim if area.rate_ceiling is some(limit) { keeps_ceiling(bill, limit) }

  if area.rate_ceiling is some(limit) {
    districts_follow(bill.districts, area.districts, basis_of(bill, property, area), limit)
    rates_fit(area.districts, limit)
  }
}

proof fn districts_follow(bills: [DistrictBill], districts: [District], basis: Basis, limit: Rate) {
  require basis.ceiling == limit, bills.size == districts.size
  require every i, district in districts { is_district_bill_for(bills[i], district, basis) }
  claim bills.sum(billed => rates_under_ceiling(billed.lines))
    == granted_units(districts, basis.requested.units, limit)
  claim bills.sum(billed => taxes_under_ceiling(billed.lines)) * 1_000_000_000
    <= basis.assessed.units * granted_units(districts, basis.requested.units, limit)

  if districts.size > 0 {
    last = districts.size - 1
    districts_follow(bills[..last], districts[..last], basis, limit)
    lines_follow(bills[last].lines, districts[last].name, districts[last].levies, basis, limit)
  }
}

proof fn lines_follow(lines: [Line], district: Str, levies: [Levy], basis: Basis, limit: Rate) {
  require basis.ceiling == limit, lines.size == levies.size
  require every i, levy in levies { is_line_for(lines[i], district, levy, basis) }
  claim rates_under_ceiling(lines) == granted_to(levies, basis.requested.units, limit)
  claim taxes_under_ceiling(lines) * 1_000_000_000
    <= basis.assessed.units * rates_under_ceiling(lines)

  if levies.size > 0 {
    last = levies.size - 1
    lines_follow(lines[..last], district, levies[..last], basis, limit)
    prove lines[last].taxable <= basis.assessed
    prove lines[last].tax.units * 1_000_000_000
      <= basis.assessed.units * lines[last].billed_rate.units
  }
}

// No district's amount is negative, so if a running total is too large, the whole is too.
proof fn part_of_total(districts: [District], at: Int, basis: Basis) {
  require 0 <= at < districts.size
  claim districts[..at].sum(each => district_cents(each, basis))
      + district_cents(districts[at], basis)
    <= districts.sum(each => district_cents(each, basis))
}

// At 1,000 mills a bill is at most the assessment, which is an amount that can be held.
proof fn modest_rates_fit(property: Property, area: TaxArea) {
  claim if all_rate_units(area.districts) <= 1_000_000_000 { not is_too_large(property, area) }

  if all_rate_units(area.districts) <= 1_000_000_000 {
    basis = Basis {
      assessed: assess(property, area),
      exemptions: property.exemptions,
      requested: Mills.units(requested_units(area.districts)),
      ceiling: area.rate_ceiling,
    }

    districts_within_full_rates(area.districts, basis)
  }
}

proof fn districts_within_full_rates(districts: [District], basis: Basis) {
  claim districts.sum(district => district_cents(district, basis)) * 1_000_000_000
    <= basis.assessed.units * all_rate_units(districts)

  if districts.last() is some(last) {
    districts_within_full_rates(districts[..districts.size - 1], basis)
    levies_within_full_rates(last.name, last.levies, basis)
  }
}

proof fn levies_within_full_rates(district: Str, levies: [Levy], basis: Basis) {
  claim levies.sum(levy => tax_cents(district, levy, basis)) * 1_000_000_000
    <= basis.assessed.units * levies.sum(levy => levy.rate.units)

  if levies.last() is some(last) {
    levies_within_full_rates(district, levies[..levies.size - 1], basis)
    prove taxable_cents(basis.assessed, basis.exemptions, district, last.name)
      <= basis.assessed.units
    prove tax_cents(district, last, basis) * 1_000_000_000 <= basis.assessed.units * last.rate.units
  }
}

// The exemption at `at` can only lower a levy's taxable value, and only if it covers that levy.
spec fn is_relieved(assessed: Amount, all: [Exemption], at: Int, district: Str, levy: Str) -> Bool {
  require 0 <= at < all.size

  before = taxable_cents(assessed, all.without(at), district, levy)
  after = taxable_cents(assessed, all, district, levy)
  if is_covered(all[at], district, levy) { after <= before } else { after == before }
}
