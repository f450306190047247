// Writes rows of CSV for a spreadsheet, which mustn't read a name such as JAN08 as a date.
import csv
import time

const date_parts = ascii_set("0123456789-/.")

// A csv.Writer for people, which also puts one ' before each cell that looks like a date. The
// Writer can't add those itself. It would double a ' that it was given, and in a :codes column it
// would also mark L1.
pub type Sheet { writer: csv.Writer, text: Text = "" }

pub fn Sheet.new(take columns: List<csv.ColumnFormat>) -> Sheet {
  Sheet { writer: csv.Writer.for_people(',', columns, :lf) }
}

pub fn Sheet.write_row(edit self, cells: [Text]) {
  has_date = cells.any(cell => looks_like_date(cell))
  if has_date { @text.add(@writer.take_text()) }  // This leaves the Writer with just the new row.
  @writer.write_row(cells)
  if has_date { @text.add(mark_dates(@writer.take_text(), cells)) }
}

pub fn Sheet.take_text(edit self) -> Text { replace(edit @text, "") + @writer.take_text() }

// `line` is what the Writer made of these cells.
fn mark_dates(line: Str, cells: [Text]) -> Text {
  var pieces = line.split(',').map(piece => Text(piece)), at = 0
  for cell in cells {
    edit piece = pieces[at]  // It may be in quotes, and has its ' already if it begins with -.
    if looks_like_date(cell) and not piece.contains("'") { piece = piece.replace(cell, "'{cell}") }
    at += 1 + cell.count(",")
  }

  pieces.join(",")
}

fn looks_like_date(cell: Str) -> Bool {
  is_month(cell.trim_chars(date_parts)) and cell.bytes.any(byte => byte.is_digit())
}

fn is_month(word: Str) -> Bool {
  if word.size < 3 { return false }
  word.equals_no_case_ascii("Sept")
    or time.month_names.any(
      month => word.equals_no_case_ascii(month) or word.equals_no_case_ascii(month[..3])
    )
}
