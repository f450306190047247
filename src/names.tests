// Tests how allocate and statement print names that a spreadsheet would change.
import csv
import ./allocation
import ./helpers { allocation_rows, statement_rows }
import ./history
import ./statement

test "allocate quotes the whole row of a name that a spreadsheet would run or read as a number" {
  events = """
    pharmacy =a 2
    pharmacy Smith,Jones 2
    order =a 2
    order Smith,Jones 2
    deliver 007 3
    """
  rows = """
    round,action,lot,pharmacy,cartons
    "1","send","'007","'=a","2"
    "1","send","'007","Smith,Jones","1"
    1,held,,,0
    """
  expect allocation.to_csv(history.parse(events)) == "{rows}\n"
}

test "a comma or a quote in a name quotes just its cell, and a date's mark adds no quotes" {
  (lot, pharmacy, row) = each(
    ("A", "Smith,Jones", `1,send,A,"Smith,Jones",1`),
    (`a"b`, "MAR12", `1,send,"a""b",'MAR12,1`),
    ("JAN08", "a;b", `"1","send","'JAN08","a;b","1"`),
    (".JAN08", "-MAR12", `"1","send","'.JAN08","'-MAR12","1"`),
  )
  events = "pharmacy {pharmacy} 1; order {pharmacy} 1; deliver {lot} 1"
  expect allocation_rows(events)[0] == row
}

test "a quoted row has quotes around its empty cell too" {
  expect allocation_rows("deliver 007 1; recall 007")[1] == `"2","write-off","'007","","1"`
}

test "a name can't become a spreadsheet's formula or another column" {
  expect allocation_rows("pharmacy =a,b 1\norder =a,b 1\ndeliver A 1")[0]
    == `"1","send","A","'=a,b","1"`
}

test "a name is written as in allocate, and the numbers beside it stay plain" {
  (name, cell) = each(("007", `"'007"`), ("=a", `"'=a"`), ("a,b", `"a,b"`))
  events = """
    pharmacy {name} 9223372036854775807
    deliver A 4
    order {name} 4
    advance {name} 4
    deliver B 1
    recall A
    """
  expect statement_rows(events) == ["{cell},9223372036854775807,0,4,4,-4,0.00"]
  expect allocation.to_csv(history.parse(events)).contains(",{cell},")
}

test "allocate marks names that look like dates" {
  events = """
    pharmacy MAR12 9
    pharmacy May 1
    order MAR12 6
    deliver JAN08 1
    deliver Jan-08 1
    deliver 08sept27 1
    deliver 3/October 1
    deliver MAR12B 1
    deliver MARK1 1
    order May 1
    deliver L1 1
    recall JAN08
    """
  rows = """
    round,action,lot,pharmacy,cartons
    1,send,'JAN08,'MAR12,1
    1,held,,,0
    2,send,'Jan-08,'MAR12,1
    2,held,,,0
    3,send,'08sept27,'MAR12,1
    3,held,,,0
    4,send,'3/October,'MAR12,1
    4,held,,,0
    5,send,MAR12B,'MAR12,1
    5,held,,,0
    6,send,MARK1,'MAR12,1
    6,held,,,0
    7,send,L1,May,1
    7,held,,,0
    8,recall,'JAN08,'MAR12,1
    """
  expect allocation.to_csv(history.parse(events)) == "{rows}\n"
}

test "a statement marks names that look like dates" {
  printed = statement.to_csv(history.parse("pharmacy MAR12 10\npharmacy May 1\norder MAR12 6"))
  expect printed.ends_with("\n'MAR12,10,0,6,6,0,0.00\nMay,1,0,0,0,0,0.00\n")
}

const months = """
  january february march april may june july august september october november december
  jan feb mar apr jun jul aug sep sept oct nov dec
  """
const other_words = "l ma mark janu septe xmay marmar ma1r ma-y mär"

type Edge = List<u8> where it.size <= 3

fn edge_text(edge: Edge) -> Text { edge.map(pick => "{Char("019-/."[pick % 6])}").join("") }

// Returns the lot and the pharmacy as they're read back from allocate, and the pharmacy from a
// statement.
fn printed_names(lot: Str, pharmacy: Str) -> List<Text> {
  events = history.parse("pharmacy {pharmacy} 1\norder {pharmacy} 1\ndeliver {lot} 1")
  sent = csv.rows(allocation.to_csv(events), ',')[1]
  [sent[2], sent[3], csv.rows(statement.to_csv(events), ',')[1][0]]
}

test "a month with a digit gets one mark, in any case, in any column and beside any other name" (
  before: Edge,
  choice: u8,
  capitals: [Bool; 9],
  after: Edge,
) {
  is_month = each(true, false)
  words = (if is_month { months } else { other_words }).words().list()
  var name = edge_text(before)
  for at, letter in words[Int(choice) % words.size].char_list() {
    name.push_char(if capitals[at] { letter.upper_ascii() } else { letter })
  }

  name.add(edge_text(after))
  is_date = is_month and name.bytes.any(byte => byte.is_digit())
  is_formula = name.starts_with("-")
  shown = if is_date or is_formula { "'{name}" } else { "{name}" }
  (other, other_shown) = each(("Elm", "Elm"), ("007", "'007"), (`a,"b",may1`, `a,"b",may1`))
  expect printed_names(name, other) == [shown, other_shown, other_shown]
  expect printed_names(other, name) == [other_shown, shown, shown]
}
