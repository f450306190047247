// Tests how allocate and statement print names that a spreadsheet would change.
import ./allocation
import ./history
import ./statement

test "allocate marks names that look like dates" {
  events = """
    pharmacy MAR12 9
    pharmacy May 1
    order MAR12 6
    deliver JAN08 1
    deliver Jan-08 1
    deliver 08sept27 1
    deliver 3/October 1
    deliver MAR12B 1
    deliver MARK1 1
    order May 1
    deliver L1 1
    recall JAN08
    """
  rows = """
    round,action,lot,pharmacy,cartons
    1,send,'JAN08,'MAR12,1
    1,held,,,0
    2,send,'Jan-08,'MAR12,1
    2,held,,,0
    3,send,'08sept27,'MAR12,1
    3,held,,,0
    4,send,'3/October,'MAR12,1
    4,held,,,0
    5,send,MAR12B,'MAR12,1
    5,held,,,0
    6,send,MARK1,'MAR12,1
    6,held,,,0
    7,send,L1,May,1
    7,held,,,0
    8,recall,'JAN08,'MAR12,1
    """
  expect allocation.to_csv(history.parse(events)) == "{rows}\n"
}

test "a statement marks names that look like dates" {
  printed = statement.to_csv(history.parse("pharmacy MAR12 10\npharmacy May 1\norder MAR12 6"))
  expect printed.ends_with("\n'MAR12,10,0,6,6,0,0.00\nMay,1,0,0,0,0,0.00\n")
}
