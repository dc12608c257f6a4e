import ./exemptions { Exemption, Target }
import ./samples { amounts, expiring, for_schools, house, limited, ongoing, outside, town }
import ./units { TooLarge }

test "a levy that fits under the ceiling costs its own tax" {
  comparison = compare(house(), town(), for_schools(limited("Technology", 0.5)))
  expect comparison.without_proposal.total == 2_006.50
  expect comparison.with_proposal.total == 2_109.50
  expect amounts(comparison.changes) == [0, 0, 103]
  expect comparison.proposed_tax == 103 and comparison.cost == 103
}

test "a levy outside the ceiling costs its own tax, however large" {
  comparison = compare(house(), town(), for_schools(outside("New gym", 3)))
  expect amounts(comparison.changes) == [0, 0, 618]
  expect comparison.proposed_tax == 618 and comparison.cost == 618
}

test "a levy that passes the ceiling takes from the other districts" {
  comparison = compare(house(), town(), for_schools(limited("Technology", 3)))
  expect comparison.changes.map(change => change.district) == ["County", "Fire", "Schools"]
  expect amounts(comparison.changes) == [-108, -61.80, 314.40]
  expect comparison.proposed_tax == 494.40 and comparison.cost == 144.60
}

test "an owner who is exempt from the proposal can pay less with it" {
  var property = house()
  covers: List<Target> = [Target { district: "Schools", levy: "Technology" }]
  property.exemptions.push(Exemption { name: "Senior", takes_off: :percent(100), covers })
  comparison = compare(property, town(), for_schools(limited("Technology", 3)))
  expect comparison.proposed_tax == 0 and comparison.cost == -349.80
}

test "under a full ceiling, rounding alone can lower a bill" {
  schools = District { name: "Schools", levies: [limited("A", 5), limited("B", 5)] }
  area = TaxArea { districts: [schools], rate_ceiling: 10 }
  proposal = for_schools(limited("C", 5))
  expect compare(Property { market_value: 300_000 }, area, proposal).cost == -0.03
  expect compare(Property { market_value: 1_000_000_000 }, area, proposal).cost == -1
}

test "a district's exemption covers its proposal too" {
  proposal = Proposal { district: "County", levy: outside("Library", 1) }
  expect amounts(compare(house(), town(), proposal).changes) == [180, 0, 0]
}

test "an increase is exempt only if the old levy's exemption names it too" {
  increase = for_schools(limited("Operating increase", 0.5))
  expect compare(house(), town(), increase).cost == 103

  var property = house(), raised = town()
  property.exemptions[0].covers.push(Target { district: "Schools", levy: "Operating increase" })
  raised.districts[2].levies[0].rate = 5.5
  comparison = compare(property, town(), increase)
  expect comparison.cost == 90
  expect comparison.with_proposal.total == bills.calculate(house(), raised).total
}

test "a district's first levy can be proposed" {
  area = TaxArea { districts: [District { name: "Schools", levies: [] }] }
  property = Property { market_value: 100_000 }
  expect compare(property, area, for_schools(limited("Operating", 2))).cost == 200
}

test "a proposal has to be for one of the districts" {
  proposal = Proposal { district: "School", levy: limited("Technology", 1) }
  expect compare(house(), town(), proposal) fails :unknown_proposal_district("School")
}

test "a proposal can't take the name of one of its district's levies" {
  name = each("Bond", "bond", "Bond ")
  proposal = for_schools(outside(name, 1))
  expect compare(house(), town(), proposal) fails :repeated_levy("Schools", name)
}

test "a question is refused if just one of its bills is too large to hold" {
  most = Property { market_value: Usd.units(Int.max_value()) }
  area = TaxArea { districts: [District { name: "Schools", levies: [outside("Bond", 999)] }] }
  expect compare(most, area, for_schools(outside("New gym", 1))).with_proposal.total
    == most.market_value - 0.01  // Both taxes are rounded down.
  expect compare(most, area, for_schools(outside("New gym", 1.000001))) fails TooLarge {}
}

test "a replaced levy has to be the district's own, spelled as it's listed" {
  name = each("General", "operating", "Operating ", "Technology")
  proposal = for_schools(limited(each("Technology", "Operating"), 3), [expiring(name)])
  expect compare(house(), town(), proposal) fails :unknown_replaced_levy("Schools", name)
}

test "a levy can't be replaced twice" {
  again = each(expiring("Operating"), ongoing("Operating"))
  proposal = for_schools(limited("Technology", 3), [expiring("Operating"), ongoing("Bond"), again])
  expect compare(house(), town(), proposal) fails :repeated_replaced_levy("Operating")
}

test "a replacement can't take the name of a levy that stays" {
  name = each("Bond", "bond")
  proposal = for_schools(limited(name, 3), [expiring("Operating")])
  expect compare(house(), town(), proposal) fails :repeated_levy("Schools", name)
}

test "replacing a levy doesn't hide that it's listed twice" {
  name = each("Operating", "operating")
  var area = town()
  area.districts[2].levies.push(limited(name, 1))
  proposal = for_schools(limited("Technology", 3), [expiring("Operating")])
  expect compare(house(), area, proposal) fails :repeated_levy("Schools", name)
}

test "an exemption may name a replaced levy, but only in its own district" {
  proposal = for_schools(limited("operating", 3), [ongoing("Operating")])
  var property = house()
  property.exemptions[0].covers.push(Target { district: "Schools", levy: "operating" })
  expect compare(property, town(), proposal).cost == -360

  property.exemptions[0].covers.push(Target { district: "Fire", levy: "Operating" })
  expect compare(property, town(), proposal) fails :unknown_exempt_levy(_, "Fire", "Operating")
}

test "a question is refused if only the bill at today's rates is too large to hold" {
  most = Property { market_value: Usd.units(Int.max_value()) }
  area = TaxArea { districts: [District { name: "Schools", levies: [outside("Bond", 1_001)] }] }
  expect compare(most, area, for_schools(outside("Bond", 1), [expiring("Bond")])) fails TooLarge {}
}
