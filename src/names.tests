import ./exemptions { Target }
import ./samples { house, limited, town }

fn covering(take target: Target) -> Exemption {
  Exemption { name: "Senior", takes_off: :percent(50), covers: [target] }
}

fn message(error: NameError) -> Text { "{error}" }

test "two districts may each have a levy of the same name" {
  check(town().districts, house().exemptions)
}

test "nothing may be listed twice" {
  expect check(town().districts + town().districts, []) fails :repeated_district("County")
  expect check(town().districts, house().exemptions + house().exemptions) fails :repeated_exemption(
    "Homestead"
  )

  var districts = town().districts
  districts[1].levies.push(limited("General", 1))
  expect check(districts, []) fails :repeated_levy("Fire", "General")
}

test "a repeat isn't hidden by case, a stray space or an accent's encoding" {
  name = "Peña"
  again = each("peña", "PEÑA", "Peña ", "\u{a0}Peña", "Pen\u{303}a")
  districts = [name, again].map(typed => District { name: typed, levies: [] })
  expect check(districts, []) fails :repeated_district(again)

  levies = [name, again].map(typed => limited(typed, 1))
  expect check([District { name: "Fire", levies }], []) fails :repeated_levy("Fire", again)

  exemptions = [name, again].map(typed => Exemption { ..house().exemptions[0], name: typed })
  expect check(town().districts, exemptions) fails :repeated_exemption(again)
}

test "names that read differently aren't repeats" {
  check(["Peña", "Pena", "Peña 2"].map(name => District { name, levies: [] }), [])
}

test "a blank name is accepted, and an invisible character makes a name different" {
  check(["", "Fire", "Fire\u{200b}"].map(name => District { name, levies: [] }), [])
}

test "names that only look alike aren't repeats" {
  names = ["A's", "A’s", "A-B", "A–B", "A B", "A  B", "A\u{a0}B", "Işık", "IŞIK"]
  check(names.map(name => District { name, levies: [] }), [])
}

test "an exemption has to name a district, or one of that district's levies" {
  expect check(town().districts, [
    covering(Target { district: "county" }),
  ]) fails :unknown_exempt_district("Senior", "county")
  expect check(town().districts, [
    covering(Target { district: "County", levy: "Bond" }),
  ]) fails :unknown_exempt_levy("Senior", "County", "Bond")
}

test message {
  :repeated_district("Fire")                     => `the district "Fire" is listed twice`
  :repeated_levy("Fire", "Bond")                 => `"Fire" has two levies named "Bond"`
  :repeated_exemption("Senior")                  => `the exemption "Senior" is listed twice`
  :unknown_proposal_district("Fire")             => `the proposal is for "Fire", which isn't one of the districts`
  :unknown_exempt_district("Senior", "Fire")     => `the exemption "Senior" covers "Fire", which isn't one of the districts`
  :unknown_exempt_levy("Senior", "Fire", "Bond") => `the exemption "Senior" covers "Bond", which isn't a levy of "Fire"`
  :exemption_covers_nothing("Senior")            => `the exemption "Senior" covers nothing`
  :unknown_replaced_levy("Fire", "Bond")         => `the proposal replaces "Bond", which isn't a levy of "Fire"`
  :repeated_replaced_levy("Bond")                => `the proposal replaces "Bond" twice`
}
