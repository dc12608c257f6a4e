// Compares the library with a plain model of the spec, which uses whole numbers and flat lists.
import ./areas { District, Levy, TaxArea }
import ./bills { Bill, Property }
import ./exemptions { Exemption, Target }
import ./proposals { Proposal }
import ./units { Mills, Percent, Usd }

// With only three districts, levies and exemptions often meet.
type Place = county | fire | schools

type Cents = Int where 0 <= it <= 100_000_000
type Micromills = Int where 0 <= it <= 20_000_000
type PerMillion = Int where 0 <= it <= 1_000_000

data PlainLevy { place: Place, rate: Micromills, is_limited: Bool }
type PlainRelief = cents(Cents) | part(PerMillion)

// An exemption covers some whole districts, and the levies at some positions. One that covers
// nothing is refused, and has a test of its own.
data PlainExemption { relief: PlainRelief, places: List<Place>, positions: List<u8> }
  where places.size > 0 or positions.size > 0

pub data World {
  value: Cents,
  last: Cents?,
  cap: PerMillion?,
  ceiling: Micromills?,
  exemptions: List<PlainExemption>,
  levies: List<PlainLevy>,
  proposed: PlainLevy,
}

fn World.all_levies(self) -> List<PlainLevy> { @levies + [@proposed] }

fn World.covered_positions(self, exemption: PlainExemption) -> List<Int> {
  exemption.positions.map(position => Int(position) % (@levies.size + 1))
}

fn asked_by(levies: [PlainLevy]) -> Int {
  levies.filter(levy => levy.is_limited).sum(levy => Int(levy.rate))
}

fn World.taxable(self, levy: PlainLevy, position: Int) -> Int {
  var assessed: Int = @value
  if @last is some(last) and last != 0 and @cap is some(cap) {
    assessed = min(assessed, last * (1_000_000 + cap) / 1_000_000)
  }

  var taxable = assessed
  for exemption in @exemptions {
    if exemption.places.has(levy.place) or @covered_positions(exemption).has(position) {
      taxable -= match exemption.relief {
        :cents(cents) => cents
        :part(part) => (assessed * part).ceil_div(1_000_000)
      }
    }
  }

  max(taxable, 0)
}

// Returns what each place is owed when these levies are in force.
fn World.owed(self, levies: [PlainLevy]) -> List<Int> {
  asked = asked_by(levies)
  var owed = List.filled(Place.all.size, 0)
  for position, levy in levies {
    var rate: Int = levy.rate
    if levy.is_limited and @ceiling is some(ceiling) and asked > ceiling {
      rate = rate * ceiling / asked
    }

    owed[Int(levy.place)] += @taxable(levy, position) * rate / 1_000_000_000
  }

  owed
}

// Returns the bill with no rate or tax rounded, as a numerator and a denominator.
fn World.unrounded(self, levies: [PlainLevy]) -> (i128, i128) {
  var limited: i128 = 0, others: i128 = 0
  for position, levy in levies {
    tax = @taxable(levy, position) * levy.rate
    if levy.is_limited { limited += tax } else { others += tax }
  }

  asked = asked_by(levies)
  if @ceiling is some(ceiling) and asked > ceiling {
    return (limited * ceiling + others * asked, asked)
  }

  (limited + others, 1)
}

pub fn World.has_equal_unrounded_bills(self) -> Bool {
  (before, before_parts) = @unrounded(@levies)
  (after, after_parts) = @unrounded(@all_levies())
  before * after_parts == after * before_parts
}

// The proposal joins a ceiling that's already full, where every levy taxes the same value.
pub fn World.shares_full_ceiling(self) -> Bool {
  var values = Set<Int>()
  for position, levy in @all_levies() {
    if levy.is_limited { values.add(@taxable(levy, position)) }
  }

  ceiling = @ceiling else return false
  @proposed.is_limited and asked_by(@levies) >= ceiling and values.size == 1
}

// Has a test try the drawn ceiling, and ones that are overfull, just full and just short of full.
pub fn World.with_each_ceiling(self) -> World {
  asked = asked_by(@levies)
  ceiling = each(@ceiling, Micromills.of(asked / 3), Micromills.of(asked), Micromills.of(asked + 1))
  World { ..self, ceiling }
}

fn PlainLevy.levy(self, position: Int) -> Levy {
  Levy { name: "{position}", rate: Mills.units(@rate), is_under_ceiling: @is_limited }
}

pub fn World.area(self) -> TaxArea {
  var area = TaxArea {
    districts: Place.all.map(place => District { name: place.name, levies: [] }),
  }

  for position, levy in @levies {
    area.districts[Int(levy.place)].levies.push(levy.levy(position))
  }

  if @cap is some(cap) { area.assessment_cap = Percent.units(cap) }
  if @ceiling is some(ceiling) { area.rate_ceiling = Mills.units(ceiling) }
  area
}

pub fn World.property(self) -> Property {
  var property = Property { market_value: Usd.units(@value) }
  if @last is some(last) { property.last_assessment = Usd.units(last) }
  for number, exemption in @exemptions {
    var covers = exemption.places.map(place => Target { district: place.name })
    for position in @covered_positions(exemption) {
      covers.push(Target { district: @all_levies()[position].place.name, levy: "{position}" })
    }

    property.exemptions.push(Exemption {
      name: "{number}",
      takes_off: match exemption.relief {
        :cents(cents) => :dollars(Usd.units(cents))
        :part(part) => :percent(Percent.units(part))
      },
      covers,
    })
  }

  property
}

pub fn World.proposal(self) -> Proposal {
  Proposal { district: @proposed.place.name, levy: @proposed.levy(@levies.size) }
}

fn cents_owed(bill: Bill) -> List<Int> { bill.districts.map(district => district.total.units) }

test "both bills match the model" (world: World) {
  comparison = proposals.compare(world.property(), world.area(), world.proposal())
  before = world.owed(world.levies)
  after = world.owed(world.all_levies())
  expect cents_owed(comparison.without_proposal) == before
  expect cents_owed(comparison.with_proposal) == after
  expect comparison.cost.units == after.sum() - before.sum()
}

test "any one exemption that covers nothing is refused by name" (world: World) {
  area = world.area()
  proposal = world.proposal()
  for at in 0..world.exemptions.size {
    var property = world.property()
    property.exemptions[at].covers = []
    expect proposals.compare(property, area, proposal) fails :exemption_covers_nothing("{at}")
  }
}

test "the order of districts, levies and exemptions changes no amount" (world: World) {
  var property = world.property(), area = world.area()
  forward = proposals.compare(property, area, world.proposal())
  property.exemptions.reverse()
  area.districts.reverse()
  for edit district in area.districts { district.levies.reverse() }

  backward = proposals.compare(property, area, world.proposal())
  expect cents_owed(backward.with_proposal) == cents_owed(forward.with_proposal).reversed()
  expect backward.changes == forward.changes.reversed()
}
