// Refuses names that would make a bill wrong without anyone noticing. What's listed twice would be
// counted twice, and an exemption with a misspelled target, or with none, would be lost.
part proofs/names

import unicode { name_key }
import ./areas { District, Levy, TaxArea }
import ./exemptions { Exemption, Target }
import ./proposals { Proposal, Replaced, target_of }
import ./replacements { is_among, is_changed, staying }

pub type NameError =
  | repeated_district(Text)
  | repeated_levy(district: Text, levy: Text)
  | repeated_exemption(Text)
  | unknown_proposal_district(Text)
  | unknown_exempt_district(exemption: Text, district: Text)
  | unknown_exempt_levy(exemption: Text, district: Text, levy: Text)
  | exemption_covers_nothing(Text)
  | unknown_replaced_levy(district: Text, levy: Text)
  | repeated_replaced_levy(Text)

pub NameError is Shown {
  fn text(self) -> Text {
    match self {
      :repeated_district(name) => "the district \"{name}\" is listed twice"
      :repeated_levy(district, levy) => "\"{district}\" has two levies named \"{levy}\""
      :repeated_exemption(name) => "the exemption \"{name}\" is listed twice"
      :unknown_proposal_district(name) =>
        "the proposal is for \"{name}\", which isn't one of the districts"
      :unknown_exempt_district(exemption, district) =>
        "the exemption \"{exemption}\" covers \"{district}\", which isn't one of the districts"
      :unknown_exempt_levy(exemption, district, levy) =>
        "the exemption \"{exemption}\" covers \"{levy}\", which isn't a levy of \"{district}\""
      :exemption_covers_nothing(name) => "the exemption \"{name}\" covers nothing"
      :unknown_replaced_levy(district, levy) =>
        "the proposal replaces \"{levy}\", which isn't a levy of \"{district}\""
      :repeated_replaced_levy(name) => "the proposal replaces \"{name}\" twice"
    }
  }
}

// An exemption may also name one of the `replaced_targets`, which the districts no longer list.
pub fn check(districts: [District], exemptions: [Exemption], replaced_targets: [Target] = []) {
  claim succeeds == are_valid(districts, exemptions, replaced_targets)
  claim if fails NameError(error) { is_true_of(error, districts, exemptions, replaced_targets) }

  levies_by_district = index_levies(districts)
  var seen = Set<Text>()
  for at, exemption in exemptions {
    invariant are_valid(districts, exemptions[..at], replaced_targets)
    invariant every key: Text {
      seen.has(key) == (exemptions[..at].count(earlier => name_key(earlier.name) == key) > 0)
    }

    if not seen.add(name_key(exemption.name)) { fail NameError.repeated_exemption(exemption.name) }
    if exemption.covers.is_empty() { fail NameError.exemption_covers_nothing(exemption.name) }
    for target in exemption.covers {
      if replaced_targets.has(target) { continue }
      levies = levies_by_district.get(target.district)
        else fail NameError.unknown_exempt_district(exemption.name, target.district)
      if target.levy is some(levy) and not levies.has(levy) {
        fail NameError.unknown_exempt_levy(exemption.name, target.district, levy)
      }
    }
  }
}

// The district is as it's listed today. Its levies are checked for repeats here, since `check`
// won't see the ones that are replaced.
pub fn check_replaced(district: District, replaces: [Replaced]) {
  claim succeeds == can_replace(district, replaces)
  claim if fails NameError(error) { is_true_of_replaced(error, district, replaces) }

  if replaces.is_empty() { return }
  levies = levy_names(district)
  var seen = Set<Text>()
  for at, replaced in replaces {
    invariant are_listed_once(district.levies, replaces[..at])
    invariant every name: Text {
      seen.has(name) == (replaces[..at].count(earlier => earlier.levy == name) > 0)
    }

    if not levies.has(replaced.levy) {
      fail NameError.unknown_replaced_levy(district.name, replaced.levy)
    }

    if not seen.add(replaced.levy) { fail NameError.repeated_replaced_levy(replaced.levy) }
  }
}

fn index_levies(districts: [District]) -> Map<Text, Set<Text>> {
  claim succeeds == has_no_repeats(districts)
  claim if succeeds { is_index_of(result, districts) }
  claim if fails NameError(error) { is_true_of(error, districts, [], []) }

  var index = Map<Text, Set<Text>>(), seen = Set<Text>()
  for at, district in districts {
    invariant has_no_repeats(districts[..at]), is_index_of(index, districts[..at])
    invariant every key: Text {
      seen.has(key) == (districts[..at].count(earlier => name_key(earlier.name) == key) > 0)
    }

    if not seen.add(name_key(district.name)) { fail NameError.repeated_district(district.name) }
    index[district.name] = levy_names(district)
  }

  index
}

fn levy_names(district: District) -> Set<Text> {
  claim succeeds == are_distinct_levies(district.levies)
  claim if succeeds { are_names_of(result, district.levies) }
  claim if fails NameError(error) { is_true_of(error, [district], [], []) }

  var names = Set<Text>(), seen = Set<Text>()
  for at, levy in district.levies {
    invariant are_distinct_levies(district.levies[..at]), are_names_of(names, district.levies[..at])
    invariant every key: Text {
      seen.has(key) == (district.levies[..at].count(earlier => name_key(earlier.name) == key) > 0)
    }

    if not seen.add(name_key(levy.name)) { fail NameError.repeated_levy(district.name, levy.name) }
    names.add(levy.name)
  }

  names
}

// Nothing is listed twice, each exemption covers something, and all that it covers is there or
// was replaced.
pub spec fn are_valid(
  districts: [District],
  exemptions: [Exemption],
  replaced_targets: [Target],
) -> Bool {
  has_no_repeats(districts)
    and are_distinct_exemptions(exemptions)
    and every exemption in exemptions {
      exemption.covers.size > 0 and every target in exemption.covers {
        has_target(districts, target) or replaced_targets.has(target)
      }
    }
}

// Nothing is listed twice, the proposal is a new levy of a known district that has the ones it
// replaces, and each exemption covers something, but only what's there or what's proposed.
internal spec fn has_valid_names(
  districts: [District],
  exemptions: [Exemption],
  proposal: Proposal,
) -> Bool {
  has_no_repeats(districts)
    and are_distinct_exemptions(exemptions)
    and has_district(districts, proposal.district)
    and fits_district(proposal, districts)
    and every exemption in exemptions {
      exemption.covers.size > 0 and every target in exemption.covers {
        has_target(districts, target) or target == target_of(proposal)
      }
    }
}

internal spec fn fits_district(proposal: Proposal, districts: [District]) -> Bool {
  every district in districts {
    if district.name == proposal.district {
      are_listed_once(district.levies, proposal.replaces)
        and has_new_name(proposal, district.levies)
    }
  }
}

internal spec fn has_new_name(proposal: Proposal, levies: [Levy]) -> Bool {
  every levy in levies {
    is_among(levy.name, proposal.replaces) or not is_same_name(levy.name, proposal.levy.name)
  }
}

pub spec fn can_replace(district: District, replaces: [Replaced]) -> Bool {
  replaces.size == 0
    or (are_distinct_levies(district.levies) and are_listed_once(district.levies, replaces))
}

// Each replaced levy is one of these, and none is replaced twice.
pub spec fn are_listed_once(levies: [Levy], replaces: [Replaced]) -> Bool {
  every i, replaced in replaces {
    has_levy(levies, replaced.levy) and every j in 0..i { replaces[j].levy != replaced.levy }
  }
}

// A person would read these as one name. They differ at most in case, in spaces at their ends, or
// in how an accent is encoded.
pub spec fn is_same_name(a: Str, b: Str) -> Bool { name_key(a) == name_key(b) }

pub spec fn has_no_repeats(districts: [District]) -> Bool {
  every i, district in districts {
    are_distinct_levies(district.levies)
      and every j in 0..i { not is_same_name(districts[j].name, district.name) }
  }
}

pub spec fn are_distinct_levies(levies: [Levy]) -> Bool {
  every i, levy in levies {
    every j in 0..i { not is_same_name(levies[j].name, levy.name) }
  }
}

pub spec fn are_distinct_exemptions(exemptions: [Exemption]) -> Bool {
  every i, exemption in exemptions {
    every j in 0..i { not is_same_name(exemptions[j].name, exemption.name) }
  }
}

pub spec fn has_target(districts: [District], target: Target) -> Bool {
  any district in districts {
    district.name == target.district
      and (target.levy is none or (target.levy is some(name) and has_levy(district.levies, name)))
  }
}

pub spec fn has_district(districts: [District], name: Str) -> Bool {
  any district in districts { district.name == name }
}

pub spec fn has_levy(levies: [Levy], name: Str) -> Bool {
  any levy in levies { levy.name == name }
}

// The mistake that an error describes is really there. These lists hold no proposal, so an error
// that blames one is never true of them.
pub spec fn is_true_of(
  error: NameError,
  districts: [District],
  exemptions: [Exemption],
  replaced_targets: [Target],
) -> Bool {
  match error {
    :repeated_district(name) => districts.count(district => is_same_name(district.name, name)) > 1
    :repeated_levy(district_name, name) => any district in districts {
      district.name == district_name
        and district.levies.count(levy => is_same_name(levy.name, name)) > 1
    }
    :repeated_exemption(name) =>
      exemptions.count(exemption => is_same_name(exemption.name, name)) > 1
    :unknown_proposal_district(_) | :unknown_replaced_levy(_, _) | :repeated_replaced_levy(_) =>
      false
    :unknown_exempt_district(name, district) => not has_district(districts, district)
      and any exemption in exemptions {
        exemption.name == name and any target in exemption.covers { target.district == district }
      }
    :unknown_exempt_levy(name, district, levy) => any exemption in exemptions {
      exemption.name == name and any target in exemption.covers {
        target.district == district
          and target.levy == levy
          and not has_target(districts, target)
          and not replaced_targets.has(target)
      }
    }
    :exemption_covers_nothing(name) => any exemption in exemptions {
      exemption.name == name and exemption.covers.size == 0
    }
  }
}

pub spec fn is_true_of_replaced(
  error: NameError,
  district: District,
  replaces: [Replaced],
) -> Bool {
  replaces.size > 0 and match error {
    :unknown_replaced_levy(district_name, name) => district_name == district.name
      and is_among(name, replaces)
      and not has_levy(district.levies, name)
    :repeated_replaced_levy(name) => replaces.count(replaced => replaced.levy == name) > 1
    else => is_true_of(error, [district], [], [])
  }
}

spec fn is_index_of(index: Map<Text, Set<Text>>, districts: [District]) -> Bool {
  every name: Text { index.has(name) == has_district(districts, name) }
    and every district in districts {
      index.get(district.name) is some(names) and are_names_of(names, district.levies)
    }
}

spec fn are_names_of(names: Set<Text>, levies: [Levy]) -> Bool {
  every name: Text { names.has(name) == has_levy(levies, name) }
}
