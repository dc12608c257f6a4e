import ./bills { Line }
import ./comparisons { Comparison, Replacement, compare }
import ./samples {
  amounts, crowded_town, expiring, for_schools, house, limited, ongoing, outside, town,
}

fn combined() -> Proposal {
  for_schools(limited("Combined", 5.5), [expiring("Operating"), ongoing("Bond")])
}

// Homestead also names this levy of Schools, or with none, the whole district.
fn house_also_exempt_from(take levy: Text?) -> Property {
  var property = house()
  property.exemptions[0].covers.push(Target { district: "Schools", levy })
  property
}

fn new_line(comparison: Comparison) -> Line {
  comparison.with_proposal.districts[2].lines.last() else panic("Schools has the new levy")
}

fn lost(comparison: Comparison) -> List<Text> {
  comparison.replacement?.lost_exemptions else panic("a levy is replaced")
}

// Which levies end.

test "an expiring levy ends whether its renewal passes or fails" {
  renewal = for_schools(limited("Operating", 6), [expiring("Operating")])
  comparison = compare(house(), town(), renewal)
  expect comparison.without_proposal.total == 1_106.50
  expect comparison.with_proposal.total == 2_094.63
  expect comparison.with_proposal.districts[2].lines is [bond, renewed]
    and bond.levy.name == "Bond"
    and renewed
      == Line { levy: renewal.levy, taxable: 180_000, billed_rate: 5.714285, tax: 1_028.57 }
  expect amounts(comparison.changes) == [-25.72, -14.72, 1_028.57]
  expect comparison.cost == 988.13
  expect comparison.replacement == Replacement {
    today: bills.calculate(house(), town()),
    if_passes: 88.13,
    if_fails: -900,
    lost_exemptions: [],
  }
}

test "a levy that isn't expiring ends only if the proposal passes" {
  increase = for_schools(limited("Operating", 6), [ongoing("Operating")])
  comparison = compare(house(), town(), increase)
  expect comparison.without_proposal.total == 2_006.50
  expect comparison.with_proposal.total == 2_094.63
  expect amounts(comparison.changes) == [-25.72, -14.72, 128.57]
  expect comparison.cost == 88.13
  expect comparison.replacement?.if_passes == 88.13 and comparison.replacement?.if_fails == 0
}

test "freeing room under the ceiling raises other levies" {
  proposal = for_schools(outside("Operating", 5), [ongoing("Operating")])
  comparison = compare(Property { market_value: 300_000 }, crowded_town(), proposal)
  expect comparison.replacement?.today == comparison.without_proposal
  expect comparison.without_proposal.total == 2_999.97
  expect comparison.with_proposal.total == 4_500
  expect amounts(comparison.changes) == [1_000.02, 500.01]
  expect comparison.proposed_tax == 1_500 and comparison.cost == 1_500.03
}

test "another district's levy of the same name doesn't end" {
  proposal = Proposal {
    district: "Fire",
    levy: limited("Engines", 1),
    replaces: [expiring("General")],
  }

  comparison = compare(house(), town(), proposal)
  expect comparison.without_proposal.districts.map(each => each.total) == [540, 0, 1_157.50]
  expect amounts(comparison.changes) == [0, 206, 0]
}

// Which exemptions carry over.

test "an exemption follows a levy that's renewed under another name" {
  renewal = for_schools(limited("Operating 2027", 5), [expiring("Operating")])
  comparison = compare(house(), town(), renewal)
  expect new_line(comparison).taxable == 180_000 and new_line(comparison).tax == 900
  expect comparison.cost == 900
  expect lost(comparison) == []
}

test "an exemption that names only some of the replaced levies doesn't cover the new one" {
  var proposal = combined()
  proposal.levy.name = each("Combined", "operating")
  comparison = compare(house(), town(), proposal)
  expect comparison.without_proposal.total == 1_106.50
  expect comparison.with_proposal.total == 1_982
  expect new_line(comparison).taxable == 206_000 and new_line(comparison).tax == 1_133
  expect lost(comparison) == ["Homestead"]
}

test "naming the new levy, every replaced one or the district covers the new levy" {
  property = house_also_exempt_from(each("Combined", "Bond", none))
  comparison = compare(property, town(), combined())
  expect comparison.with_proposal.total == 1_839
  expect lost(comparison) == []
}

test "a new levy that keeps a replaced one's name keeps its exemptions" {
  var proposal = combined()
  proposal.levy.name = "Operating"
  comparison = compare(house(), town(), proposal)
  expect comparison.with_proposal.total == 1_839
  expect lost(comparison) == []
}

test "an exemption that covers the new levy in several ways is taken once" {
  property = house_also_exempt_from(each("Operating 2027", none))
  renewal = for_schools(limited("Operating 2027", 5), [expiring("Operating")])
  expect new_line(compare(property, town(), renewal)).taxable == 180_000
}

test "an exemption doesn't follow another district's levy of the same name" {
  var property = house()
  property.exemptions[0].covers[0].levy = "General"
  proposal = Proposal {
    district: "Fire",
    levy: limited("Engines", 1),
    replaces: [expiring("General")],
  }

  comparison = compare(property, town(), proposal)
  expect comparison.proposed_tax == 206
  expect lost(comparison) == []
}

test "each lost exemption is listed once, in the order given, whatever it's worth" {
  bond = Target { district: "Schools", levy: "Bond" }
  var property = house_also_exempt_from("Operating")
  property.exemptions += [
    Exemption { name: "Veteran", takes_off: :percent(5), covers: [Target { district: "Fire" }] },
    Exemption { name: "Disability", takes_off: :dollars(0), covers: [bond] },
    Exemption {
      name: "Senior",
      takes_off: :percent(100),
      covers: [Target { district: "Schools" }],
    },
  ]
  expect lost(compare(property, town(), combined())) == ["Homestead", "Disability"]
}
