// Works out how much of an assessment a district or a levy may tax.
import ./units { Amount, Share, Usd, whole_in_percent_units }

pub data Exemption { name: Text, takes_off: Relief, covers: List<Target> }

// A percentage is always of the whole assessment, so the order of exemptions doesn't matter.
pub type Relief = dollars(Amount) | percent(Share)

// One levy of a district, or with no levy, all of the district's, including one that's proposed.
pub data Target { district: Text, levy: Text? = none }

// Returns the assessment less the exemptions that cover the levy. With no levy, only those that
// cover the whole district count.
pub fn taxable_value(
  assessed: Amount,
  exemptions: [Exemption],
  district: Str,
  levy: Str?,
) -> Amount {
  claim result.units == taxable_cents(assessed, exemptions, district, levy)
  claim 0 <= result <= assessed
  claim if every exemption in exemptions { not is_covered(exemption, district, levy) } {
    result == assessed
  }

  var taxable = assessed
  for exemption in exemptions {
    if exemption.applies_to(district, levy) {
      taxable -= min(taxable, exemption.takes_off.worth(assessed))
    }
  }

  taxable
}

internal fn Exemption.applies_to(self, district: Str, levy: Str?) -> Bool {
  @covers.any(target => target.includes(district, levy))
}

fn Target.includes(self, district: Str, levy: Str?) -> Bool {
  if @district != district { return false }
  named = @levy else return true
  levy is some(name) and name == named
}

// A part of a cent goes to the owner.
fn Relief.worth(self, assessed: Amount) -> Amount {
  claim result.units == relief_cents(self, assessed)

  match self {
    :dollars(amount) => amount
    :percent(share) =>
      Usd.units(assessed.units.mul_div(share.units, whole_in_percent_units, :ceiling) else never)
  }
}

pub spec fn taxable_cents(
  assessed: Amount,
  exemptions: [Exemption],
  district: Str,
  levy: Str?,
) -> Int {
  exempt = exemptions.sum(exemption => {
    if is_covered(exemption, district, levy) {
      relief_cents(exemption.takes_off, assessed)
    } else {
      0
    }
  })

  max(assessed.units - exempt, 0)
}

pub spec fn is_covered(exemption: Exemption, district: Str, levy: Str?) -> Bool {
  any target in exemption.covers {
    target.district == district
      and (target.levy is none or (target.levy is some(a) and levy is some(b) and a == b))
  }
}

// 1_000_000 is 100% in a Percent's units, and adding 999_999 first makes the division round up.
// units.stet says why this doesn't use the code's constant.
pub spec fn relief_cents(relief: Relief, assessed: Amount) -> Int {
  match relief {
    :dollars(amount) => amount.units
    :percent(share) => (assessed.units * share.units + 999_999) / 1_000_000
  }
}
