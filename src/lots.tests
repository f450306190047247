// Tests deliveries whose stock is in several lots, on the real Python book.
import ./generated { Few, Step, events_for, pharmacy_count }
import ./helpers { allocation_rows, distributor_for, statement_rows }

test "a reserve costs a small pharmacy nothing, even if its back order can't grow" {
  (ceiling, cancel) = each(("ceiling 1", ""), ("", "cancel Small"))
  reserve = each(0, 1)
  var events =
    "pharmacy Big 9; pharmacy Small 1; {ceiling}; reserve {reserve}; deliver L0 {reserve}"
  for round in 1..=100 {
    events.add("; order Big 9; {cancel}; order Small 1; deliver L{round} 9")
  }

  awaited = if cancel.is_empty() { 1 } else { 90 }
  expect statement_rows(events) == ["Big,9,810,{awaited},{awaited},0,0.00", "Small,1,90,0,0,0,0.00"]
}

test "each lot is divided by what's left of the totals, and a recall undoes just its part" {
  events = """
    pharmacy Ash 10
    pharmacy Birch 10
    pharmacy Cedar 20
    reserve 16
    deliver L1 8
    deliver L2 8
    order Ash 10
    order Birch 10
    order Cedar 20
    advance Ash 4
    reserve 0
    deliver L3 12
    recall L2
    """
  expect allocation_rows(events) == [
    "1,held,,,8",
    "2,held,,,16",
    "3,advance,L1,Ash,4",
    "3,repay,L1,Ash,1",
    "3,send,L1,Birch,1",
    "3,send,L1,Cedar,3",
    "3,repay,L2,Ash,2",
    "3,send,L2,Ash,1",
    "3,send,L2,Birch,2",
    "3,send,L2,Cedar,5",
    "3,repay,L3,Ash,1",
    "3,send,L3,Ash,2",
    "3,send,L3,Birch,4",
    "3,send,L3,Cedar,6",
    "3,held,,,0",
    "4,recall,L2,Ash,1",
    "4,recall,L2,Birch,2",
    "4,recall,L2,Cedar,5",
  ]
}

test "a delivery that fills every order leaves no rounding debt, until one of its lots is recalled" {
  opening = "pharmacy Ash 10; pharmacy Birch 10; reserve 1; deliver L1 1"
  events = "{opening}; order Ash 10; order Birch 10; deliver L2 20"
  expect statement_rows(events) == ["Ash,10,10,0,0,0,0.00", "Birch,10,10,0,0,0,0.00"]
  expect statement_rows("{events}; recall L1") == ["Ash,10,9,1,1,0,0.50", "Birch,10,10,0,0,0,-0.50"]
}

test "the first lot that covers the remaining cartons takes all the repayments, even if none remain" {
  events = "pharmacy Ash 10\ndeliver L1 5\ndeliver L2 3\norder Ash 4\nadvance Ash 4"
  expect allocation_rows("{events}\ndeliver L3 9")[3..] == ["3,repay,L1,Ash,4", "3,held,,,13"]
  expect allocation_rows("{events}\norder Ash 4\ndeliver L3 9")[3..]
    == ["3,repay,L1,Ash,1", "3,send,L1,Ash,1", "3,repay,L2,Ash,3", "3,send,L2,Ash,3", "3,held,,,9"]
}

test "the lot that finishes usual demand carries the remaining rounding debts" {
  opening = "pharmacy Ash 10; pharmacy Birch 10; deliver A 1; deliver B 19"
  expect statement_rows("{opening}; order Ash 11; order Birch 10; deliver C 1; recall B")
    == ["Ash,10,2,9,9,0,-0.50", "Birch,10,0,10,10,0,0.50"]
}

test "spare cartons can come from several lots, and recalling the last changes nobody else's tie" {
  pharmacies = "pharmacy Ash 10; pharmacy Birch 10; pharmacy Elm 0"
  held = "deliver A 1; deliver B 21; deliver C 2"
  good_round = "order Ash 10; order Birch 10; order Elm 5; deliver D 1"
  shortage = "order Ash 10; order Birch 10; deliver E 3"
  expect allocation_rows("{pharmacies}; {held}; {good_round}; recall D; {shortage}") == [
    "1,held,,,1",
    "2,held,,,22",
    "3,held,,,24",
    "4,send,A,Ash,1",
    "4,send,B,Ash,9",
    "4,send,B,Birch,10",
    "4,send,B,Elm,2",
    "4,send,C,Elm,2",
    "4,send,D,Elm,1",
    "4,held,,,0",
    "5,recall,D,Elm,1",
    "5,send,E,Ash,2",
    "5,send,E,Birch,1",
    "5,held,,,0",
  ]
}

test "with a ceiling and a reserve too, repayments and rounding debts stay with usual demand" {
  pharmacies = "pharmacy Ash 10; pharmacy Birch 10; pharmacy Cedar 20"
  held = "ceiling 2; reserve 2; deliver A 5; deliver B 38"
  orders = "order Ash 16; order Birch 13; order Cedar 20"
  events = "{pharmacies}; {held}; {orders}; advance Ash 4; deliver C 5"
  expect statement_rows("{events}; recall B")
    == ["Ash,10,6,10,6,4,0.25", "Birch,10,1,12,10,0,0.25", "Cedar,20,1,19,19,0,-0.50"]

  shortage = "order Ash 10; order Birch 10; order Cedar 20; deliver D 3"
  expect allocation_rows("{events}; recall C; {shortage}") == [
    "1,held,,,5",
    "2,held,,,43",
    "3,advance,A,Ash,4",
    "3,send,A,Cedar,1",
    "3,repay,B,Ash,4",
    "3,send,B,Ash,8",
    "3,send,B,Birch,11",
    "3,send,B,Cedar,19",
    "3,send,C,Ash,2",
    "3,send,C,Birch,1",
    "3,held,,,2",
    "4,recall,C,Ash,2",
    "4,recall,C,Birch,1",
    "4,write-off,C,,2",
    "4,send,D,Cedar,1",
    "4,held,,,2",
  ]
}

test "if only spare cartons go out, the oldest lot takes all the repayments" {
  opening = "pharmacy Ash 4; deliver A 5; deliver B 2"
  expect allocation_rows("{opening}; order Ash 9; advance Ash 4; deliver C 6") == [
    "1,held,,,5",
    "2,held,,,7",
    "3,advance,A,Ash,4",
    "3,repay,A,Ash,4",
    "3,send,A,Ash,1",
    "3,send,B,Ash,2",
    "3,send,C,Ash,2",
    "3,held,,,4",
  ]
}

// One side has the whole history's cartons from the start, in a single lot, and keeps those that
// are still to come in its reserve. Recalls are left out, since they name a lot.
test "however the stock is split into lots, each pharmacy gets, awaits, owes and is owed the same" (
  usual: [Few; pharmacy_count],
  steps: List<Step>,
) {
  events = events_for(steps.filter(step => step is not :recall(_)))
  var to_come = events.sum(event => if event is :deliver(_, cartons) { cartons } else { 0 })
  var split = distributor_for(:fair, usual), whole = distributor_for(:fair, usual), reserve = 0
  _ = whole.apply(:deliver(0, to_come))
  for event in events {
    if event is :reserve(cartons) { reserve = cartons }
    _ = whole.apply(match event {
      :deliver(lot, cartons) => {
        to_come -= cartons
        _ = whole.apply(:reserve(reserve + to_come))
        :deliver(lot + 1, 0)
      }
      :urgent(who, cartons) => :urgent(who, min(cartons, split.stock.held))
      :advance(who, cartons) => :advance(who, min(cartons, split.stock.held))
      else => event
    })

    _ = split.apply(event)
    expect (split.allocated, split.demands, split.accounts())
      == (whole.allocated, whole.demands, whole.accounts())
  }
}
