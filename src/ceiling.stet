// Reduces rates in proportion when together they exceed the ceiling.
import ./areas { District, Levy }
import ./units { Mills, Rate, TooLarge }

// Returns the sum of the rates that the levies under the ceiling ask for.
pub fn requested_rate(districts: [District]) -> Rate {
  claim fails == (requested_units(districts) > Int.max_value())
  claim if succeeds { result.units == requested_units(districts) }

  var total: Mills = 0
  for district in districts {
    for levy in district.levies {
      if levy.is_under_ceiling { total = total.checked_add(levy.rate) else fail TooLarge {} }
    }
  }

  total
}

// Returns the rate that a levy is charged at, given what all those under the ceiling ask for.
//
// A reduced rate is rounded down, and what's left over isn't handed out. Sharing it by largest
// remainder would fill the ceiling exactly, but then a new levy could raise another's rate.
pub fn billed_rate(levy: Levy, requested: Rate, ceiling: Rate?) -> Rate {
  claim result.units == billed_units(levy, requested.units, ceiling)
  claim result <= levy.rate

  limit = ceiling else return levy.rate
  if not levy.is_under_ceiling or requested <= limit { return levy.rate }
  Mills.units(levy.rate.units.mul_div(limit.units, requested.units, :floor) else never)
}

pub spec fn requested_units(districts: [District]) -> Int {
  claim result >= 0

  districts.sum(district => requested_by(district.levies))
}

pub spec fn requested_by(levies: [Levy]) -> Int {
  claim result >= 0

  levies.sum(levy => if levy.is_under_ceiling { levy.rate.units } else { 0 })
}

pub spec fn billed_units(levy: Levy, requested: Int, ceiling: Rate?) -> Int {
  if levy.is_under_ceiling and ceiling is some(limit) and requested > limit.units {
    levy.rate.units * limit.units / requested
  } else {
    levy.rate.units
  }
}

// The sum of the billed rates of those levies that are under the ceiling.
pub spec fn granted_to(levies: [Levy], requested: Int, limit: Rate) -> Int {
  levies.sum(levy => if levy.is_under_ceiling { billed_units(levy, requested, limit) } else { 0 })
}

pub spec fn granted_units(districts: [District], requested: Int, limit: Rate) -> Int {
  districts.sum(district => granted_to(district.levies, requested, limit))
}

// The levies under the ceiling never exceed it together.
pub proof fn rates_fit(districts: [District], limit: Rate) {
  claim granted_units(districts, requested_units(districts), limit) <= limit.units

  districts_scale(districts, requested_units(districts), limit)
}

// Nor are they cut by more than it takes. Rounding costs at most a millionth of a mill for each
// levy.
pub proof fn rates_fill(districts: [District], limit: Rate) {
  claim granted_units(districts, requested_units(districts), limit) + levy_count(districts)
    >= min(requested_units(districts), limit.units)

  districts_scale(districts, requested_units(districts), limit)
}

pub spec fn levy_count(districts: [District]) -> Int {
  districts.sum(district => district.levies.size)
}

// `count` levies that ask for `part` of the whole request are granted at most that part of the
// limit, and fall short of it by at most a unit each.
spec fn is_scaled(granted: Int, part: Int, count: Int, requested: Int, limit: Rate) -> Bool {
  if requested <= limit.units { return granted == part }
  granted * requested <= part * limit.units <= (granted + count) * requested
}

proof fn districts_scale(districts: [District], requested: Int, limit: Rate) {
  claim is_scaled(
    granted_units(districts, requested, limit),
    requested_units(districts),
    levy_count(districts),
    requested,
    limit,
  )

  if districts.last() is some(last) {
    districts_scale(districts[..districts.size - 1], requested, limit)
    levies_scale(last.levies, requested, limit)
  }
}

proof fn levies_scale(levies: [Levy], requested: Int, limit: Rate) {
  claim is_scaled(
    granted_to(levies, requested, limit),
    requested_by(levies),
    levies.size,
    requested,
    limit,
  )
}
