// A house, its districts and some small helpers, for other tests to share.
import ./areas { District, Levy, TaxArea }
import ./bills { Property }
import ./comparisons { Change }
import ./exemptions { Exemption, Target }
import ./proposals { Proposal, Replaced }
import ./units { Rate, Usd }

pub fn limited(name: Str, rate: Rate) -> Levy { Levy { name, rate, is_under_ceiling: true } }
pub fn outside(name: Str, rate: Rate) -> Levy { Levy { name, rate, is_under_ceiling: false } }
pub fn expiring(levy: Str) -> Replaced { Replaced { levy, expires: true } }
pub fn ongoing(levy: Str) -> Replaced { Replaced { levy, expires: false } }

pub fn for_schools(take levy: Levy, take replaces: List<Replaced> = []) -> Proposal {
  Proposal { district: "Schools", levy, replaces }
}

pub fn amounts(changes: [Change]) -> List<Usd> { changes.map(change => change.amount) }

// In `town`, this is assessed at $206,000.
pub fn house() -> Property {
  Property {
    market_value: 300_000,
    last_assessment: 200_000,
    exemptions: [
      Exemption {
        name: "Homestead",
        takes_off: :dollars(26_000),
        covers: [Target { district: "County" }, Target { district: "Schools", levy: "Operating" }],
      },
    ],
  }
}

// The levies under the ceiling ask for 9.5 of its 10 mills.
pub fn town() -> TaxArea {
  TaxArea {
    assessment_cap: 3,
    rate_ceiling: 10,
    districts: [
      District { name: "County", levies: [limited("General", 3)] },
      District { name: "Fire", levies: [limited("General", 1.5)] },
      District { name: "Schools", levies: [limited("Operating", 5), outside("Bond", 1.25)] },
    ],
  }
}

// The levies under the ceiling ask for 15 mills, and share its 10.
pub fn crowded_town() -> TaxArea {
  TaxArea {
    rate_ceiling: 10,
    districts: [
      District { name: "County", levies: [limited("General", 5), limited("Roads", 5)] },
      District { name: "Schools", levies: [limited("Operating", 5)] },
    ],
  }
}
