// Writes all of the program's CSV, for a spreadsheet that mustn't run a name or change it.
import csv
import time

const date_parts = ascii_set("0123456789-/.")

// `text` is what's printed, with any quotes and marks. A cell `is_risky` if a spreadsheet could
// misread it, as it could =a, 007 or a;b.
pub type Cell { text: Text, is_risky: Bool = false }

// One of the program's own words or numbers, which need no quotes or marks.
pub fn Cell.plain(take text: Text) -> Cell { Cell { text } }

// Returns a cell for each name. A csv.Writer for people decides how it's quoted and marked, and
// shows that it's risky by also quoting an empty cell beside it.
pub fn name_cells(names: [Str]) -> List<Cell> {
  var writer = csv.Writer.for_people(',', [:words], :lf), cells = List<Cell>()
  for name in names {
    writer.write_row([name, ""])
    line = writer.take_text()
    cell = if line.strip_suffix(",\"\"\n") is some(text) {
      Cell { text, is_risky: true }
    } else {
      Cell { text: line.trim_suffix(",\n") }
    }

    cells.push(if looks_like_date(name) { date_cell(name, cell.is_risky) } else { cell })
  }

  cells
}

// The Writer can't mark a date such as JAN08. It would double a ' that it was given, and in a
// :codes column it would also mark L1.
fn date_cell(name: Str, is_risky: Bool) -> Cell {
  Cell { text: if is_risky { "\"'{name}\"" } else { "'{name}" }, is_risky }
}

// What's put in quotes when a row has a risky cell.
pub type Quoting = whole_row | cell_only

pub type Sheet { quoting: Quoting, text: Text }

pub fn Sheet.new(heading: Str, quoting: Quoting) -> Sheet { Sheet { quoting, text: "{heading}\n" } }

pub fn Sheet.write_row(edit self, cells: [Cell]) {
  quotes_all = @quoting == :whole_row and cells.any(cell => cell.is_risky)
  for column, cell in cells {
    if column > 0 { @text.push(',') }
    if quotes_all and not cell.text.starts_with("\"") {
      @text.add("\"{cell.text}\"")
    } else {
      @text.add(cell.text)
    }
  }

  @text.push('\n')
}

pub fn Sheet.into_text(take self) -> Text { @text }

fn looks_like_date(cell: Str) -> Bool {
  is_month(cell.trim_chars(date_parts)) and cell.bytes.any(byte => byte.is_digit())
}

fn is_month(word: Str) -> Bool {
  if word.size < 3 { return false }
  word.equals_no_case_ascii("Sept")
    or time.month_names.any(
      month => word.equals_no_case_ascii(month) or word.equals_no_case_ascii(month[..3])
    )
}
