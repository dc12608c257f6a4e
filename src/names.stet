// Refuses names that would make a bill wrong without anyone noticing. What's listed twice would be
// counted twice, and an exemption with a misspelled target would be lost.
import ./areas { District }
import ./exemptions { Exemption }

pub type NameError =
  | repeated_district(Text)
  | repeated_levy(district: Text, levy: Text)
  | repeated_exemption(Text)
  | unknown_proposal_district(Text)
  | unknown_exempt_district(exemption: Text, district: Text)
  | unknown_exempt_levy(exemption: Text, district: Text, levy: Text)

pub NameError is Shown {
  fn text(self) -> Text {
    match self {
      :repeated_district(name) => "the district \"{name}\" is listed twice"
      :repeated_levy(district, levy) => "\"{district}\" has two levies named \"{levy}\""
      :repeated_exemption(name) => "the exemption \"{name}\" is listed twice"
      :unknown_proposal_district(name) =>
        "the proposal is for \"{name}\", which isn't one of the districts"
      :unknown_exempt_district(exemption, district) =>
        "the exemption \"{exemption}\" covers \"{district}\", which isn't one of the districts"
      :unknown_exempt_levy(exemption, district, levy) =>
        "the exemption \"{exemption}\" covers \"{levy}\", which isn't a levy of \"{district}\""
    }
  }
}

pub fn check(districts: [District], exemptions: [Exemption]) {
  levies_by_district = index_levies(districts)
  var seen = Set<Text>()
  for exemption in exemptions {
    if not seen.add(exemption.name) { fail NameError.repeated_exemption(exemption.name) }
    for target in exemption.covers {
      levies = levies_by_district.get(target.district)
        else fail NameError.unknown_exempt_district(exemption.name, target.district)
      if target.levy is some(levy) and not levies.has(levy) {
        fail NameError.unknown_exempt_levy(exemption.name, target.district, levy)
      }
    }
  }
}

fn index_levies(districts: [District]) -> Map<Text, Set<Text>> {
  var index = Map<Text, Set<Text>>()
  for district in districts {
    if index.has(district.name) { fail NameError.repeated_district(district.name) }
    var levies = Set<Text>()
    for levy in district.levies {
      if not levies.add(levy.name) { fail NameError.repeated_levy(district.name, levy.name) }
    }

    index[district.name] = levies
  }

  index
}
