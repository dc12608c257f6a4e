// Shows what a proposed levy would add to a property's bill. `compare` is the library's main call.
import ./areas { District, Levy, TaxArea }
import ./bills { Bill, Property, is_bill_for }
import ./units { Amount, Usd }

// A new levy for one of the area's districts.
pub data Proposal { district: Text, levy: Levy }

pub data Comparison {
  without_proposal: Bill,
  with_proposal: Bill,
  changes: List<Change>,  // one for each district, in the bills' order
  proposed_tax: Amount,  // what the proposed levy itself charges
  cost: Usd,  // less than that if the ceiling reduces other levies, and it can be negative
}

pub data Change { district: Text, amount: Usd }

pub data UnknownDistrict { name: Text }

pub fn compare(property: Property, area: TaxArea, proposal: Proposal) -> Comparison {
  claim if succeeds { is_bill_for(result.without_proposal, property, area) }
  claim if succeeds {
    area.districts.find_where(district => district.name == proposal.district) is some(home)
      and is_bill_for(result.with_proposal, property, with_levy(area, home, proposal.levy))
      and result.with_proposal.districts[home].lines.last() is some(line)
      and line.levy == proposal.levy
      and result.proposed_tax == line.tax
  }

  // The cost is the difference between the bills, and the districts' changes add up to it.
  claim if succeeds {
    result.cost == result.with_proposal.total - result.without_proposal.total
  }

  claim if succeeds {
    are_changes(result.changes, result.without_proposal, result.with_proposal)
  }

  claim if succeeds {
    result.cost.units == result.changes.sum(change => change.amount.units)
  }

  home = area.districts.find_where(district => district.name == proposal.district)
    else fail UnknownDistrict { name: proposal.district }
  before = bills.calculate(property, area)
  after = bills.calculate(property, with_levy(area, home, proposal.levy))
  proposed = after.districts[home].lines.last() else never

  Comparison {
    changes: changes_between(before, after),
    proposed_tax: proposed.tax,
    cost: after.total - before.total,
    without_proposal: before,
    with_proposal: after,
  }
}

// Returns the area with one more levy, at the end of the district at `home`.
fn with_levy(area: TaxArea, home: Int, levy: Levy) -> TaxArea {
  require 0 <= home < area.districts.size
  claim is_with_levy(result, area, home, levy)

  var changed = area
  changed.districts[home].levies.push(levy)
  changed
}

fn changes_between(before: Bill, after: Bill) -> List<Change> {
  require before.districts.size == after.districts.size
  claim are_changes(result, before, after)
  claim result.sum(change => change.amount.units)
    == after.districts.sum(each => each.total.units)
      - before.districts.sum(each => each.total.units)

  var changes = List<Change>()
  for at, district in before.districts {
    changes.push(Change {
      district: district.name,
      amount: after.districts[at].total - district.total,
    })
  }

  changes
}

spec fn is_with_levy(changed: TaxArea, area: TaxArea, home: Int, levy: Levy) -> Bool {
  changed.assessment_cap == area.assessment_cap
    and changed.rate_ceiling == area.rate_ceiling
    and changed.districts.size == area.districts.size
    and every i, district in area.districts {
      changed.districts[i].name == district.name
        and changed.districts[i].levies
          == if i == home { district.levies + [levy] } else { district.levies }
    }
}

spec fn are_changes(changes: [Change], before: Bill, after: Bill) -> Bool {
  changes.size == before.districts.size == after.districts.size and every i, change in changes {
    change.district == before.districts[i].name
      and change.amount == after.districts[i].total - before.districts[i].total
  }
}
