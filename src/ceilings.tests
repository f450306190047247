// Tests the ceiling on back orders, on the real Python book.
import ./distributor { Method }
import ./generated { Few, LowCeiling, Step, Who, events_for, pharmacy_count }
import ./helpers { allocation_rows, distributor_for, statement_rows }
import ./history
import ./replay

test "orders are cut to fit, even for a later pharmacy or one with no usual demand" {
  events = """
    pharmacy Ash 10
    pharmacy Birch 5
    pharmacy Elm 0
    ceiling 3
    order Ash 100
    order Birch 15
    order Birch 1
    order Elm 4
    pharmacy Cedar 2
    order Cedar 9
    """
  expect statement_rows(events) == [
    "Ash,10,0,30,10,0,0.00",
    "Birch,5,0,15,5,0,0.00",
    "Elm,0,0,0,0,0,0.00",
    "Cedar,2,0,6,2,0,0.00",
  ]
}

test "unmet usual demand builds up only as far as the ceiling" {
  events = """
    pharmacy Ash 10
    pharmacy Birch 10
    ceiling 2
    order Ash 10
    order Birch 10
    deliver L1 6
    order Ash 10
    order Birch 10
    deliver L2 6
    order Ash 10
    order Birch 5
    deliver L3 6
    """
  expect statement_rows(events) == [
    "Ash,10,9,17,17,0,0.00",
    "Birch,10,9,16,16,0,0.00",
  ]
}

test "a ceiling cuts the back orders that are above it, and keeps their usual demand" {
  events = """
    pharmacy Ash 10
    pharmacy Birch 10
    order Ash 100
    order Birch 10
    deliver L1 10
    ceiling 2
    deliver L2 8
    deliver L3 60
    """
  expect allocation_rows(events) == [
    "1,send,L1,Ash,5",
    "1,send,L1,Birch,5",
    "1,held,,,0",
    "2,send,L2,Ash,4",
    "2,send,L2,Birch,4",
    "2,held,,,0",
    "3,send,L3,Ash,16",
    "3,send,L3,Birch,1",
    "3,held,,,43",
  ]
}

test "a ceiling replaces the last or is lifted, and what was cut never comes back" {
  events = """
    pharmacy Ash 10
    pharmacy Birch 4
    pharmacy Elm 0
    ceiling 1
    order Ash 25
    ceiling 2
    order Ash 25
    ceiling 9223372036854775807
    order Birch 500
    order Elm 7
    ceiling none
    order Ash 5
    order Elm 3
    """
  expect statement_rows(events) == [
    "Ash,10,0,25,10,0,0.00",
    "Birch,4,0,500,4,0,0.00",
    "Elm,0,0,3,0,0,0.00",
  ]
}

test "a recall can pass the ceiling, and orders then add nothing until there's room" {
  events = """
    pharmacy Ash 10
    pharmacy Birch 10
    ceiling 1
    order Ash 10
    order Birch 10
    deliver L1 12
    order Ash 10
    order Birch 2
    recall L1
    order Ash 3
    order Birch 3
    deliver L2 8
    order Ash 10
    order Birch 10
    """
  expect statement_rows(events) == [
    "Ash,10,4,12,12,0,0.00",
    "Birch,10,4,10,10,0,0.00",
  ]
}

test "what's owed for advances doesn't count toward the ceiling" {
  events = """
    pharmacy Ash 10
    ceiling 1
    reserve 4
    order Ash 10
    deliver L1 4
    advance Ash 4
    order Ash 10
    """
  expect statement_rows(events) == ["Ash,10,4,10,10,4,0.00"]
}

test "under a ceiling, a steady borrower doesn't keep what it's lent" {
  var events = "pharmacy Ash 10\npharmacy Birch 10\nceiling 1\nreserve 9\ndeliver S 9\n"
  for round in 1..=50 {
    events.add("order Ash 10\norder Birch 10\nadvance Ash 9\ndeliver A{round} 9\n")
    events.add("order Ash 10\norder Birch 10\ndeliver B{round} 19\n")
  }

  expect statement_rows(events) == ["Ash,10,704,1,1,6,0.00", "Birch,10,696,0,0,0,0.00"]
}

test "a repayment counts only as far as the ceiling leaves room, even if nobody is short" {
  events = """
    pharmacy Ash 10
    pharmacy Birch 10
    ceiling 1
    reserve 8
    deliver L1 8
    order Ash 10
    order Birch 10
    advance Ash 8
    reserve 0
    deliver L2 0
    order Ash 10
    order Birch 10
    deliver L3 18
    order Ash 10
    order Birch 10
    deliver L4 20
    order Ash 7
    order Birch 10
    deliver L5 17
    ceiling none
    order Ash 10
    deliver L6 10
    """
  expect allocation_rows(events) == [
    "1,held,,,8",
    "2,advance,L1,Ash,8",
    "2,held,,,0",
    "3,repay,L3,Ash,2",
    "3,send,L3,Ash,8",
    "3,send,L3,Birch,10",
    "3,held,,,0",
    "4,send,L4,Ash,10",
    "4,send,L4,Birch,10",
    "4,held,,,0",
    "5,repay,L5,Ash,3",
    "5,send,L5,Ash,7",
    "5,send,L5,Birch,10",
    "5,held,,,0",
    "6,repay,L6,Ash,3",
    "6,send,L6,Ash,10",
    "6,held,,,0",
  ]
}

test "what a ceiling cuts can't be ordered again as usual demand in that round" {
  events = "pharmacy Ash 10\norder Ash 10\nreserve 4\ndeliver L1 4\n"
  cut = each("ceiling 1\norder Ash 10", "order Ash 10\nceiling 1")
  expect statement_rows("{events}{cut}\nurgent Ash 4\norder Ash 10") == ["Ash,10,4,10,6,0,0.00"]
}

test "a pharmacy's own cancellation gives usual demand back, but a ceiling line doesn't" {
  events = """
    pharmacy Ash 10
    pharmacy Birch 10
    reserve 8
    order Ash 10
    order Birch 10
    deliver L1 8
    order Ash 10
    order Birch 10
    ceiling 1
    urgent Ash 4
    order Ash 10
    cancel Birch keep 7
    urgent Birch 4
    order Birch 10
    """
  expect statement_rows(events) == ["Ash,10,4,10,6,0,0.00", "Birch,10,4,10,6,0,0.00"]
}

test "the same ceiling again cuts what a recall put back above it" {
  events = "pharmacy Ash 10\nceiling 1\norder Ash 10\ndeliver L1 6\norder Ash 6\nrecall L1"
  expect statement_rows(events) == ["Ash,10,0,16,16,0,0.00"]
  expect statement_rows("{events}\nceiling 1") == ["Ash,10,0,10,10,0,0.00"]
}

test "each side of a replay cuts an order by its own back orders" {
  // The old division sends Ash 8 of the first lot, and the new one 6. So 8 more fit, or 6.
  events = """
    pharmacy Ash 10
    pharmacy Birch 10
    ceiling 2
    order Ash 20
    order Birch 10
    deliver L1 12
    order Ash 20
    deliver L2 100
    """
  comparison = replay.compare(history.parse(events))
  expect (comparison.legacy.allocated, comparison.fair.allocated) == ([28, 10], [26, 10])
}

test "no order takes a back order past its ceiling, or raises one that's already past it" (
  method: Method,
  usual: [Few; pharmacy_count],
  first: LowCeiling,
  steps: List<Step>,
) {
  var real = distributor_for(method, usual), ceiling: Int? = none
  for event in events_for([Step.ceiling(first)] + steps) {
    before = real.accounts()
    _ = real.apply(event)
    if event is :ceiling(rounds) { ceiling = rounds }
    if event is :order(_, _) and ceiling is some(rounds) {
      for who, account in real.accounts() {
        expect account.on_order <= max(rounds * usual[who], before[who].on_order)
      }
    }
  }
}

// One side lifts its ceiling just before the last delivery, which follows an advance.
test "a ceiling cuts a repayment just to fit, and changes no carton or rounding debt in that delivery" (
  usual: [Few; pharmacy_count],
  steps: List<Step>,
  ceiling: LowCeiling,
  advance: (Who, Few),
  orders: [Few; pharmacy_count],
  delivered: Few,
) {
  var events = events_for(
    steps + [Step.ceiling(ceiling), :borrow(advance.0, advance.1), :round(orders, delivered)]
  )
  delivery = events.pop() else panic("a round ends with a delivery")
  var limited = distributor_for(:fair, usual), lifted = distributor_for(:fair, usual)
  for event in events { _ = limited.apply(event) }
  before = copy limited.demands
  _ = limited.apply(delivery)
  for event in events + [history.Event.ceiling(none), delivery] { _ = lifted.apply(event) }

  expect (limited.allocated, limited.accounts()) == (lifted.allocated, lifted.accounts())
  for who, was in before {
    room = max(ceiling * usual[who] - (was.short - limited.demands[who].short), 0)
    expect was.advance - limited.demands[who].advance
      == min(was.advance - lifted.demands[who].advance, room)
  }
}
