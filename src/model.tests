// Compares the library with a plain model of the spec, which uses whole numbers and flat lists.
import ./areas { District, Levy, TaxArea }
import ./bills { Bill, Property }
import ./comparisons { compare }
import ./exemptions { Exemption, Target }
import ./proposals { Proposal, Replaced }
import ./units { Mills, Percent, Usd }

// With only three districts, levies and exemptions often meet.
type Place = county | fire | schools

type Cents = Int where 0 <= it <= 100_000_000
type Micromills = Int where 0 <= it <= 20_000_000
type PerMillion = Int where 0 <= it <= 1_000_000

pub type Outcome = today | failed | passed

// This counts only for the listed levies of the proposal's district.
type Fate = stays | replaced | expires

data PlainLevy { place: Place, rate: Micromills, is_limited: Bool, fate: Fate }
type PlainRelief = cents(Cents) | part(PerMillion)

// An exemption covers some whole districts, and the levies at some positions. One that covers
// nothing is refused, and has a test of its own.
data PlainExemption { relief: PlainRelief, places: List<Place>, positions: List<u8> }
  where places.size > 0 or positions.size > 0

pub data World {
  value: Cents,
  last: Cents?,
  built: Cents?,
  cap: PerMillion?,
  ceiling: Micromills?,
  exemptions: List<PlainExemption>,
  levies: List<PlainLevy>,
  proposed: PlainLevy,
  keeps_name: Bool,  // The new levy takes the name of the first one that it replaces.
}

// The proposed levy comes after the listed ones.
fn World.at(self, position: Int) -> PlainLevy {
  if position == @levies.size { @proposed } else { @levies[position] }
}

fn World.covered_positions(self, exemption: PlainExemption) -> List<Int> {
  exemption.positions.map(position => Int(position) % (@levies.size + 1))
}

fn World.replaced_positions(self) -> List<Int> {
  var positions = List<Int>()
  for position, levy in @levies {
    if levy.place == @proposed.place and levy.fate != :stays { positions.push(position) }
  }

  positions
}

// Returns the positions of the levies that are on a bill.
fn World.in_force(self, outcome: Outcome) -> List<Int> {
  listed = List.filled_by(@levies.size, position => Int(position))
  replaced_positions = @replaced_positions()
  match outcome {
    :today => listed
    :failed =>
      listed.filter(at => not (replaced_positions.has(at) and @levies[at].fate == :expires))
    :passed => listed.filter(at => not replaced_positions.has(at)) + [Int(@levies.size)]
  }
}

fn World.limited(self, outcome: Outcome) -> List<Int> {
  @in_force(outcome).filter(position => @at(position).is_limited)
}

fn World.asked(self, outcome: Outcome) -> Int {
  @limited(outcome).sum(position => Int(@at(position).rate))
}

fn World.name(self, position: Int) -> Int {
  if position < @levies.size or not @keeps_name { return position }
  @replaced_positions().first() else position
}

fn World.is_named(self, position: Int, exemption: PlainExemption) -> Bool {
  @covered_positions(exemption).any(named => @name(named) == @name(position))
}

fn World.is_covered(self, position: Int, exemption: PlainExemption) -> Bool {
  if exemption.places.has(@at(position).place) or @is_named(position, exemption) { return true }
  position == @levies.size
    and @is_replacing()
    and @replaced_positions().all(at => @is_named(at, exemption))
}

pub fn World.is_replacing(self) -> Bool { not @replaced_positions().is_empty() }

pub fn World.lost_exemptions(self) -> List<Text> {
  var lost = List<Text>()
  for number, exemption in @exemptions {
    if @replaced_positions().any(at => @is_named(at, exemption))
        and not @is_covered(@levies.size, exemption) {
      lost.push("{number}")
    }
  }

  lost
}

pub fn World.assessed(self) -> Int {
  var assessed: Int = @value
  if @last is some(last) and last != 0 and @cap is some(cap) {
    assessed = min(assessed, last * (1_000_000 + cap) / 1_000_000)
    if @built is some(built) { assessed += built }
  }

  min(assessed, @value)
}

fn World.taxable(self, position: Int) -> Int {
  assessed = @assessed()
  var taxable = assessed
  for exemption in @exemptions {
    if @is_covered(position, exemption) {
      taxable -= match exemption.relief {
        :cents(cents) => cents
        :part(part) => (assessed * part).ceil_div(1_000_000)
      }
    }
  }

  max(taxable, 0)
}

// Returns what each place is owed.
pub fn World.owed(self, outcome: Outcome) -> List<Int> {
  asked = @asked(outcome)
  var owed = List.filled(Place.all.size, 0)
  for position in @in_force(outcome) {
    levy = @at(position)
    var rate: Int = levy.rate
    if levy.is_limited and @ceiling is some(ceiling) and asked > ceiling {
      rate = rate * ceiling / asked
    }

    owed[Int(levy.place)] += @taxable(position) * rate / 1_000_000_000
  }

  owed
}

// Returns the bill with no rate or tax rounded, as a numerator and a denominator.
fn World.unrounded(self, outcome: Outcome) -> (i128, i128) {
  var limited: i128 = 0, others: i128 = 0
  for position in @in_force(outcome) {
    levy = @at(position)
    tax = @taxable(position) * levy.rate
    if levy.is_limited { limited += tax } else { others += tax }
  }

  asked = @asked(outcome)
  if @ceiling is some(ceiling) and asked > ceiling {
    return (limited * ceiling + others * asked, asked)
  }

  (limited + others, 1)
}

pub fn World.equals_today_unrounded(self, outcome: Outcome) -> Bool {
  (before, before_parts) = @unrounded(:today)
  (after, after_parts) = @unrounded(outcome)
  before * after_parts == after * before_parts
}

// The ceiling is full both today and after the outcome, each levy that ends or begins is under it,
// and all of those under it tax the same value.
pub fn World.shares_full_ceiling(self, outcome: Outcome) -> Bool {
  ceiling = @ceiling else return false
  before = @in_force(:today)
  after = @in_force(outcome)
  changed = (before + after).filter(position => before.has(position) != after.has(position))
  values = Set.of((@limited(:today) + @limited(outcome)).map(position => @taxable(position)))
  min(@asked(:today), @asked(outcome)) >= ceiling
    and changed.all(position => @at(position).is_limited)
    and values.size <= 1
}

// Has a test try the drawn ceiling, and ones that are overfull, just full and just short of full.
pub fn World.with_each_ceiling(self) -> World {
  asked = Outcome.all.map(outcome => @asked(outcome)).min() else never
  ceiling = each(@ceiling, Micromills.of(asked / 3), Micromills.of(asked), Micromills.of(asked + 1))
  World { ..self, ceiling }
}

// Has a test try the drawn property, and one that the cap holds far below its value, since few that
// are drawn leave room for their improvements.
pub fn World.with_each_assessment(self) -> World {
  each(self, World { ..self, value: 100_000_000, last: 20_000_033, cap: @cap else 30_000 })
}

// Has a test try the drawn market value, the last assessment with and without what's been built,
// and values within a cent of the assessment.
pub fn World.with_each_value(self) -> World {
  last: Int = @last else 0
  built: Int = @built else 0
  assessed = @assessed()
  value = each(Int(@value), last, last + built, assessed - 1, assessed, assessed + 1)
  World { ..self, value: Cents.of(value) else @value }
}

pub fn World.replacing_nothing(self) -> World {
  World { ..self, levies: @levies.map(levy => PlainLevy { ..levy, fate: :stays }) }
}

fn PlainLevy.levy(self, name: Int) -> Levy {
  Levy { name: "{name}", rate: Mills.units(@rate), is_under_ceiling: @is_limited }
}

pub fn World.area(self) -> TaxArea {
  var area = TaxArea {
    districts: Place.all.map(place => District { name: place.name, levies: [] }),
  }

  for position, levy in @levies {
    area.districts[Int(levy.place)].levies.push(levy.levy(position))
  }

  if @cap is some(cap) { area.assessment_cap = Percent.units(cap) }
  if @ceiling is some(ceiling) { area.rate_ceiling = Mills.units(ceiling) }
  area
}

pub fn World.property(self) -> Property {
  var property = Property { market_value: Usd.units(@value) }
  if @last is some(last) { property.last_assessment = Usd.units(last) }
  if @built is some(built) { property.improvements = Usd.units(built) }
  for number, exemption in @exemptions {
    var covers = exemption.places.map(place => Target { district: place.name })
    for position in @covered_positions(exemption) {
      covers.push(Target { district: @at(position).place.name, levy: "{@name(position)}" })
    }

    property.exemptions.push(Exemption {
      name: "{number}",
      takes_off: match exemption.relief {
        :cents(cents) => :dollars(Usd.units(cents))
        :part(part) => :percent(Percent.units(part))
      },
      covers,
    })
  }

  property
}

pub fn World.proposal(self) -> Proposal {
  replaces = @replaced_positions()
    .map(position => Replaced { levy: "{position}", expires: @levies[position].fate == :expires })
  Proposal { district: @proposed.place.name, levy: @proposed.levy(@name(@levies.size)), replaces }
}

fn cents_owed(bill: Bill) -> List<Int> { bill.districts.map(district => district.total.units) }

test "both bills match the model" (drawn: World) {
  world = each(drawn, drawn.replacing_nothing())
  comparison = compare(world.property(), world.area(), world.proposal())
  owed_if_fails = world.owed(:failed)
  owed_if_passes = world.owed(:passed)
  expect cents_owed(comparison.without_proposal) == owed_if_fails
  expect cents_owed(comparison.with_proposal) == owed_if_passes
  expect comparison.cost.units == owed_if_passes.sum() - owed_if_fails.sum()
}

test "a replacement's figures and lost exemptions match the model" (world: World) {
  comparison = compare(world.property(), world.area(), world.proposal())
  expect (comparison.replacement is not none) == world.is_replacing()
  if comparison.replacement is some(replacement) {
    today = world.owed(:today)
    expect cents_owed(replacement.today) == today
    expect replacement.if_passes.units == world.owed(:passed).sum() - today.sum()
    expect replacement.if_fails.units == world.owed(:failed).sum() - today.sum()
    expect replacement.lost_exemptions == world.lost_exemptions()
  }
}

test "every bill has the model's assessment" (drawn: World) {
  world = drawn.with_each_assessment()
  comparison = compare(world.property(), world.area(), world.proposal())
  expect comparison.without_proposal.assessed.units == world.assessed()
  expect comparison.with_proposal.assessed.units == world.assessed()
  expect cents_owed(comparison.with_proposal) == world.owed(:passed)
  if comparison.replacement is some(replacement) {
    expect replacement.today.assessed.units == world.assessed()
  }
}

test "assessed_improvements matches the model" (drawn: World) {
  world = drawn.with_each_assessment()
  expect bills.assessed_improvements(world.property(), world.area()).units
    == world.assessed() - World { ..world, built: none }.assessed()
}

test "any one exemption that covers nothing is refused by name" (world: World) {
  area = world.area()
  proposal = world.proposal()
  for at in 0..world.exemptions.size {
    var property = world.property()
    property.exemptions[at].covers = []
    expect compare(property, area, proposal) fails :exemption_covers_nothing("{at}")
  }
}

test "the order of districts, levies and exemptions changes no amount" (world: World) {
  var property = world.property(), area = world.area(), proposal = world.proposal()
  forward = compare(property, area, proposal)
  proposal.replaces.reverse()
  property.exemptions.reverse()
  area.districts.reverse()
  for edit district in area.districts { district.levies.reverse() }

  backward = compare(property, area, proposal)
  expect cents_owed(backward.with_proposal) == cents_owed(forward.with_proposal).reversed()
  expect backward.changes == forward.changes.reversed()
}
