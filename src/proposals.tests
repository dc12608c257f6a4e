import ./exemptions { Exemption, Target }
import ./samples { crowded_town, expiring, for_schools, house, limited, ongoing, outside, town }
import ./units { TooLarge }

fn Comparison.amounts(self) -> List<Usd> { @changes.map(change => change.amount) }

test "a levy that fits under the ceiling costs its own tax" {
  comparison = compare(house(), town(), for_schools(limited("Technology", 0.5)))
  expect comparison.without_proposal.total == 2_006.50
  expect comparison.with_proposal.total == 2_109.50
  expect comparison.amounts() == [0, 0, 103]
  expect comparison.proposed_tax == 103 and comparison.cost == 103
}

test "a levy outside the ceiling costs its own tax, however large" {
  comparison = compare(house(), town(), for_schools(outside("New gym", 3)))
  expect comparison.amounts() == [0, 0, 618]
  expect comparison.proposed_tax == 618 and comparison.cost == 618
}

test "a levy that passes the ceiling takes from the other districts" {
  comparison = compare(house(), town(), for_schools(limited("Technology", 3)))
  expect comparison.changes.map(change => change.district) == ["County", "Fire", "Schools"]
  expect comparison.amounts() == [-108, -61.80, 314.40]
  expect comparison.proposed_tax == 494.40 and comparison.cost == 144.60
}

test "an owner who is exempt from the proposal can pay less with it" {
  var property = house()
  covers: List<Target> = [Target { district: "Schools", levy: "Technology" }]
  property.exemptions.push(Exemption { name: "Senior", takes_off: :percent(100), covers })
  comparison = compare(property, town(), for_schools(limited("Technology", 3)))
  expect comparison.proposed_tax == 0 and comparison.cost == -349.80
}

test "under a full ceiling, rounding alone can lower a bill" {
  schools = District { name: "Schools", levies: [limited("A", 5), limited("B", 5)] }
  area = TaxArea { districts: [schools], rate_ceiling: 10 }
  proposal = for_schools(limited("C", 5))
  expect compare(Property { market_value: 300_000 }, area, proposal).cost == -0.03
  expect compare(Property { market_value: 1_000_000_000 }, area, proposal).cost == -1
}

test "a district's exemption covers its proposal too" {
  proposal = Proposal { district: "County", levy: outside("Library", 1) }
  expect compare(house(), town(), proposal).amounts() == [180, 0, 0]
}

test "an increase is exempt only if the old levy's exemption names it too" {
  increase = for_schools(limited("Operating increase", 0.5))
  expect compare(house(), town(), increase).cost == 103

  var property = house(), raised = town()
  property.exemptions[0].covers.push(Target { district: "Schools", levy: "Operating increase" })
  raised.districts[2].levies[0].rate = 5.5
  comparison = compare(property, town(), increase)
  expect comparison.cost == 90
  expect comparison.with_proposal.total == bills.calculate(house(), raised).total
}

test "a district's first levy can be proposed" {
  area = TaxArea { districts: [District { name: "Schools", levies: [] }] }
  property = Property { market_value: 100_000 }
  expect compare(property, area, for_schools(limited("Operating", 2))).cost == 200
}

test "a proposal has to be for one of the districts" {
  proposal = Proposal { district: "School", levy: limited("Technology", 1) }
  expect compare(house(), town(), proposal) fails :unknown_proposal_district("School")
}

test "a proposal can't take the name of one of its district's levies" {
  name = each("Bond", "bond", "Bond ")
  proposal = for_schools(outside(name, 1))
  expect compare(house(), town(), proposal) fails :repeated_levy("Schools", name)
}

test "a question is refused if just one of its bills is too large to hold" {
  most = Property { market_value: Usd.units(Int.max_value()) }
  area = TaxArea { districts: [District { name: "Schools", levies: [outside("Bond", 999)] }] }
  expect compare(most, area, for_schools(outside("New gym", 1))).with_proposal.total
    == most.market_value - 0.01  // Both taxes are rounded down.
  expect compare(most, area, for_schools(outside("New gym", 1.000001))) fails TooLarge {}
}

test "an expiring levy ends whether its renewal passes or fails" {
  renewal = for_schools(limited("Operating", 6), [expiring("Operating")])
  comparison = compare(house(), town(), renewal)
  expect comparison.without_proposal.total == 1_106.50
  expect comparison.with_proposal.total == 2_094.63
  expect comparison.with_proposal.districts[2].lines is [bond, renewed]
    and bond.levy.name == "Bond"
    and renewed
      == Line { levy: renewal.levy, taxable: 180_000, billed_rate: 5.714285, tax: 1_028.57 }
  expect comparison.amounts() == [-25.72, -14.72, 1_028.57]
  expect comparison.cost == 988.13
  expect comparison.replacement == Replacement {
    today: bills.calculate(house(), town()),
    if_passes: 88.13,
    if_fails: -900,
    lost_exemptions: [],
  }
}

test "a levy that isn't expiring ends only if the proposal passes" {
  increase = for_schools(limited("Operating", 6), [ongoing("Operating")])
  comparison = compare(house(), town(), increase)
  expect comparison.without_proposal.total == 2_006.50
  expect comparison.with_proposal.total == 2_094.63
  expect comparison.amounts() == [-25.72, -14.72, 128.57]
  expect comparison.cost == 88.13
  expect comparison.replacement?.if_passes == 88.13 and comparison.replacement?.if_fails == 0
}

test "freeing room under the ceiling raises other levies" {
  proposal = for_schools(outside("Operating", 5), [ongoing("Operating")])
  comparison = compare(Property { market_value: 300_000 }, crowded_town(), proposal)
  expect comparison.replacement?.today == comparison.without_proposal
  expect comparison.without_proposal.total == 2_999.97
  expect comparison.with_proposal.total == 4_500
  expect comparison.amounts() == [1_000.02, 500.01]
  expect comparison.proposed_tax == 1_500 and comparison.cost == 1_500.03
}

test "another district's levy of the same name doesn't end" {
  proposal = Proposal {
    district: "Fire",
    levy: limited("Engines", 1),
    replaces: [expiring("General")],
  }

  comparison = compare(house(), town(), proposal)
  expect comparison.without_proposal.districts.map(each => each.total) == [540, 0, 1_157.50]
  expect comparison.amounts() == [0, 206, 0]
}

test "a replaced levy has to be the district's own, spelled as it's listed" {
  name = each("General", "operating", "Operating ", "Technology")
  proposal = for_schools(limited(each("Technology", "Operating"), 3), [expiring(name)])
  expect compare(house(), town(), proposal) fails :unknown_replaced_levy("Schools", name)
}

test "a levy can't be replaced twice" {
  again = each(expiring("Operating"), ongoing("Operating"))
  proposal = for_schools(limited("Technology", 3), [expiring("Operating"), ongoing("Bond"), again])
  expect compare(house(), town(), proposal) fails :repeated_replaced_levy("Operating")
}

test "a replacement can't take the name of a levy that stays" {
  name = each("Bond", "bond")
  proposal = for_schools(limited(name, 3), [expiring("Operating")])
  expect compare(house(), town(), proposal) fails :repeated_levy("Schools", name)
}

test "replacing a levy doesn't hide that it's listed twice" {
  name = each("Operating", "operating")
  var area = town()
  area.districts[2].levies.push(limited(name, 1))
  proposal = for_schools(limited("Technology", 3), [expiring("Operating")])
  expect compare(house(), area, proposal) fails :repeated_levy("Schools", name)
}

test "an exemption may name a replaced levy, but only in its own district" {
  proposal = for_schools(limited("operating", 3), [ongoing("Operating")])
  var property = house()
  property.exemptions[0].covers.push(Target { district: "Schools", levy: "operating" })
  expect compare(property, town(), proposal).cost == -360

  property.exemptions[0].covers.push(Target { district: "Fire", levy: "Operating" })
  expect compare(property, town(), proposal) fails :unknown_exempt_levy(_, "Fire", "Operating")
}

test "a question is refused if only the bill at today's rates is too large to hold" {
  most = Property { market_value: Usd.units(Int.max_value()) }
  area = TaxArea { districts: [District { name: "Schools", levies: [outside("Bond", 1_001)] }] }
  expect compare(most, area, for_schools(outside("Bond", 1), [expiring("Bond")])) fails TooLarge {}
}
