// Lines names and figures up in columns, whatever the names hold.
import unicode

// A longer name gets a line to itself, or every row of its table would be padded to match it.
const max_name_chars = 60

pub data Row { name: Text, figures: List<Text> }

pub fn Row.new(name: Str, take figures: List<Text>) -> Row { Row { name, figures } }

pub fn lay_out(rows: [Row], alignments: [unicode.Align]) -> Text {
  var output = ""
  for at, line in unicode.format_table(rows.map(row => row.cells()), alignments).lines() {
    row = rows.get(at) else panic("a table has one line for each row")
    if row.has_long_name() { output.add(printable_line(row.name)) }
    output.add("{line}\n")
  }

  output
}

// A table of one cell, so that control characters are replaced as they are in the other tables.
pub fn printable_line(take text: Text) -> Text { unicode.format_table([[text]], []) }

fn Row.has_long_name(self) -> Bool { @name.char_count() > max_name_chars }

fn Row.cells(self) -> List<Text> {
  name: Text = if @has_long_name() { "" } else { @name }
  [name] + @figures
}
