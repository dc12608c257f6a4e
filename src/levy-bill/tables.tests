import levy_bill { District }
import ./report_helpers { report_for }
import ../samples { house, limited, outside, town }

test "a name can't break the table or control the terminal" {
  expect report_for(house(), town(), outside("a\n\u{1b}b", 1)).contains("  a\u{fffd}\u{fffd}b ")
  expect report_for(house(), town(), outside("a\n\u{1b}b".repeat(20), 1))
    .contains("  " + "a\u{fffd}\u{fffd}b".repeat(20) + "\n")
}

test "a long name is printed whole, above its figures" {
  name = "Proposition 1: Replacement Educational Programs and Operations Levy"
  expect report_for(house(), town(), outside(name, 1)).contains("""
      Bond             $206,000.00   1.25    $257.50
      {name}
                       $206,000.00      1    $206.00
    Total                                  $2,212.50
    """)
}

test "a name of up to 60 characters, with its indent, shares a line with its figures" {
  extra = each(0, 1)
  fire = "F".repeat(60 + extra)
  proposed = "T".repeat(58 + extra)
  var area = town()
  area.districts[1].name = fire
  report = report_for(house(), area, limited(proposed, 3))

  unpadded = report.lines().map(line => line.words().list().join(" ")).join("\n")
  gap = if extra == 0 { " " } else { "\n" }
  expect unpadded.contains("\n{fire}{gap}$206,000.00 $309.00\n")
  expect unpadded.contains("\n{fire}{gap}$206,000.00 $247.20\n")
  expect unpadded.contains("\n{fire}{gap}-$61.80\n")
  expect unpadded.contains("\n{proposed}{gap}$206,000.00 2.4 $494.40 reduced from 3 mills\n")
}

test "one long name doesn't lengthen every row" {
  name = "x".repeat(10_000)
  report = report_for(house(), town(), outside(name, 1))
  expect report.contains(name)
  expect report.size < name.size + 2_000
}

// A control character has no width until it's replaced, and some characters take two columns.
test "whatever a name holds, only its own lines can be long" (drawn: Text, times: u8) {
  name = "A" + each(drawn, "x", "x ", "\n", "\u{1b}", "消").repeat(times)
  var area = town()
  area.districts.push(District { name, levies: [limited(name, 1)] })
  report = report_for(house(), area, outside(name, 1))

  // A district is named three times, a levy twice and the proposal once.
  expect report.lines().count(line => unicode.display_width(line) > 200) <= 6
}
