// Builds a property's tax bill across the districts that contain it, to show what a proposed levy
// would add. This file is all that another project sees. The rules and their claims are in src/.
pub module

must not panic

import ./src/areas
import ./src/bills
import ./src/comparisons
import ./src/exemptions
import ./src/names
import ./src/proposals
import ./src/units

// The question.
pub type Property = bills.Property
pub type Exemption = exemptions.Exemption
pub type Relief = exemptions.Relief
pub type Target = exemptions.Target
pub type TaxArea = areas.TaxArea
pub type District = areas.District
pub type Levy = areas.Levy
pub type Proposal = proposals.Proposal
pub type Replaced = proposals.Replaced

// The answer.
pub type Comparison = comparisons.Comparison
pub type Change = comparisons.Change
pub type Replacement = comparisons.Replacement
pub type Bill = bills.Bill
pub type DistrictBill = bills.DistrictBill
pub type Line = bills.Line

// The reasons for a refusal.
pub type NameError = names.NameError
pub type TooLarge = units.TooLarge

// Numbers.
pub type Usd = units.Usd
pub type Amount = units.Amount
pub type Mills = units.Mills
pub type Rate = units.Rate
pub type Percent = units.Percent
pub type Growth = units.Growth
pub type Share = units.Share

// Returns the bills if the proposal fails and if it passes, and what changes between them. An
// exemption may name the proposed levy, or one that it replaces.
pub fn compare(property: Property, area: TaxArea, proposal: Proposal) -> Comparison
    fails NameError | TooLarge {
  claim same as comparisons.compare
  claim terminates

  comparisons.compare(property, area, proposal)
}

// Returns a single bill, after the same check on names as `compare` makes.
pub fn calculate(property: Property, area: TaxArea) -> Bill fails NameError | TooLarge {
  spec has_valid_names = names.are_valid(area.districts, property.exemptions, [])

  claim if succeeds { bills.is_bill_for(result, property, area) }
  claim succeeds == (has_valid_names and not bills.is_too_large(property, area))
  claim (fails NameError(_)) == not has_valid_names
  claim if fails NameError(error) {
    names.is_true_of(error, area.districts, property.exemptions, [])
  }

  claim terminates

  // No exemption is lost: each names a district or a levy that's there.
  claim if succeeds {
    every exemption in property.exemptions {
      any target in exemption.covers { names.has_target(area.districts, target) }
    }
  }

  names.check(area.districts, property.exemptions)
  bills.calculate(property, area)
}

// Returns what the property's improvements add to its assessment, at the same market value. That's
// less than their value if they'd take it past the market value, and 0 where no cap holds it down.
//
// If the work raised the market value too, it may have added more than this. So this isn't the
// figure in the command's report, which is the improvements' whole value.
pub fn assessed_improvements(property: Property, area: TaxArea) -> Amount {
  claim same as bills.assessed_improvements

  bills.assessed_improvements(property, area)
}
