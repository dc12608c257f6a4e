// Ways to make a report and to read it back, for the command's tests to share.
import levy_bill { Comparison, Levy, Property, Replaced, TaxArea }
import ./report { render }
import ../model { World }
import ../samples { for_schools }

pub const rounding_line = "The ceiling is already full, so that change comes only from rounding."

pub fn report_for(
  property: Property,
  area: TaxArea,
  levy: Levy,
  replaces: [Replaced] = [],
) -> Text {
  proposal = for_schools(levy, replaces)
  render(property, area, proposal, levy_bill.compare(property, area, proposal))
}

pub fn comparison_on(world: World) -> Comparison {
  levy_bill.compare(world.property(), world.area(), world.proposal())
}

pub fn report_on(world: World) -> Text {
  render(world.property(), world.area(), world.proposal(), comparison_on(world))
}

pub fn first_section(report: Str) -> List<Text> { lines_of(report.cut_text("\n\n").0) }

pub fn last_section(report: Str) -> List<Text> {
  lines_of(report.split_text("\n\n").last() else panic("a report has sections"))
}

fn lines_of(section: Str) -> List<Text> { section.lines().map(line => "{line}") }

// Reads a figure such as "-$1,200.50" or "2.4" back, as a count of its smallest unit.
pub fn read_units(figure: Str, places: Size) -> Int? {
  plain = figure.replace("$", "").replace(",", "")
  (whole, fraction) = plain.cut('.')
  "{whole}{(fraction else "").pad_end(places, '0')}".to_int()
}
