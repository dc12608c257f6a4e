import ./exemptions { Exemption, Target }
import ./samples { house, limited, outside, town }
import ./units { TooLarge }

fn for_schools(take levy: Levy) -> Proposal { Proposal { district: "Schools", levy } }
fn Comparison.amounts(self) -> List<Usd> { @changes.map(change => change.amount) }

test "a levy that fits under the ceiling costs its own tax" {
  comparison = compare(house(), town(), for_schools(limited("Technology", 0.5)))
  expect comparison.without_proposal.total == 2_006.50
  expect comparison.with_proposal.total == 2_109.50
  expect comparison.amounts() == [0, 0, 103]
  expect comparison.proposed_tax == 103 and comparison.cost == 103
}

test "a levy outside the ceiling costs its own tax, however large" {
  comparison = compare(house(), town(), for_schools(outside("New gym", 3)))
  expect comparison.amounts() == [0, 0, 618]
  expect comparison.proposed_tax == 618 and comparison.cost == 618
}

test "a levy that passes the ceiling takes from the other districts" {
  comparison = compare(house(), town(), for_schools(limited("Technology", 3)))
  expect comparison.changes.map(change => change.district) == ["County", "Fire", "Schools"]
  expect comparison.amounts() == [-108, -61.80, 314.40]
  expect comparison.proposed_tax == 494.40 and comparison.cost == 144.60
}

test "an owner who is exempt from the proposal can pay less with it" {
  var property = house()
  covers: List<Target> = [Target { district: "Schools", levy: "Technology" }]
  property.exemptions.push(Exemption { name: "Senior", takes_off: :percent(100), covers })
  comparison = compare(property, town(), for_schools(limited("Technology", 3)))
  expect comparison.proposed_tax == 0 and comparison.cost == -349.80
}

test "under a full ceiling, rounding alone can lower a bill" {
  schools = District { name: "Schools", levies: [limited("A", 5), limited("B", 5)] }
  area = TaxArea { districts: [schools], rate_ceiling: 10 }
  proposal = for_schools(limited("C", 5))
  expect compare(Property { market_value: 300_000 }, area, proposal).cost == -0.03
  expect compare(Property { market_value: 1_000_000_000 }, area, proposal).cost == -1
}

test "a district's exemption covers its proposal too" {
  proposal = Proposal { district: "County", levy: outside("Library", 1) }
  expect compare(house(), town(), proposal).amounts() == [180, 0, 0]
}

test "an increase is exempt only if the old levy's exemption names it too" {
  increase = for_schools(limited("Operating increase", 0.5))
  expect compare(house(), town(), increase).cost == 103

  var property = house(), raised = town()
  property.exemptions[0].covers.push(Target { district: "Schools", levy: "Operating increase" })
  raised.districts[2].levies[0].rate = 5.5
  comparison = compare(property, town(), increase)
  expect comparison.cost == 90
  expect comparison.with_proposal.total == bills.calculate(house(), raised).total
}

test "a district's first levy can be proposed" {
  area = TaxArea { districts: [District { name: "Schools", levies: [] }] }
  property = Property { market_value: 100_000 }
  expect compare(property, area, for_schools(limited("Operating", 2))).cost == 200
}

test "a proposal has to be for one of the districts" {
  proposal = Proposal { district: "School", levy: limited("Technology", 1) }
  expect compare(house(), town(), proposal) fails :unknown_proposal_district("School")
}

test "a proposal can't take the name of one of its district's levies" {
  name = each("Bond", "bond", "Bond ")
  proposal = for_schools(outside(name, 1))
  expect compare(house(), town(), proposal) fails :repeated_levy("Schools", name)
}

test "a question is refused if just one of its bills is too large to hold" {
  most = Property { market_value: Usd.units(Int.max_value()) }
  area = TaxArea { districts: [District { name: "Schools", levies: [outside("Bond", 999)] }] }
  expect compare(most, area, for_schools(outside("New gym", 1))).with_proposal.total
    == most.market_value - 0.01  // Both taxes are rounded down.
  expect compare(most, area, for_schools(outside("New gym", 1.000001))) fails TooLarge {}
}
