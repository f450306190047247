// Tests how the new division shares a delivery: by usual demand first, and then by what was ordered
// beyond it.
import ./book
import ./division
import ./generated { Few, Step, events_for, pharmacy_count }
import ./helpers { allocation_rows, distributor_for, outcome }

test "a newcomer and a pharmacy that tops its order up get the same share as the rest" {
  events = """
    pharmacy Ash 10
    pharmacy Birch 10
    order Ash 10
    order Birch 10
    deliver L1 10
    order Ash 5
    order Birch 10
    deliver L2 10
    pharmacy Cedar 10
    order Cedar 10
    order Ash 5
    order Birch 10
    deliver L3 12
    """
  expect allocation_rows(events) == [
    "1,send,L1,Ash,5",
    "1,send,L1,Birch,5",
    "1,held,,,0",
    "2,send,L2,Ash,5",
    "2,send,L2,Birch,5",
    "2,held,,,0",
    "3,send,L3,Ash,4",
    "3,send,L3,Birch,4",
    "3,send,L3,Cedar,4",
    "3,held,,,0",
  ]
}

test "a pharmacy that only tops its order up gets as much as those that order in full" {
  var real = distributor_for(:fair, [20, 20, 20])
  for lot in 0..31 {
    _ = real.apply(:order(0, 20 - real.accounts()[0].on_order))
    _ = real.apply(:order(1, 20))
    _ = real.apply(:order(2, 20))
    _ = real.apply(:deliver(lot, 15))
  }

  expect real.allocated == [155, 155, 155]
}

test "a share stops at what's awaited within usual demand, and the rest is shared afresh" {
  events = """
    pharmacy Ash 10
    pharmacy Birch 10
    pharmacy Cedar 20
    pharmacy Elm 10
    pharmacy Fir 50
    order Ash 1
    order Birch 4
    order Cedar 20
    order Elm 60
    deliver L1 20
    """
  expect allocation_rows(events) == [
    "1,send,L1,Ash,1",
    "1,send,L1,Birch,4",
    "1,send,L1,Cedar,10",
    "1,send,L1,Elm,5",
    "1,held,,,0",
  ]
}

test "a tie goes to the pharmacy that was added first, within usual demand or beyond it" {
  usual = each(5, 0)
  events = """
    pharmacy Ash {usual}
    pharmacy Birch {usual}
    pharmacy Cedar {usual}
    order Ash 5
    order Birch 5
    order Cedar 5
    deliver L1 4
    """
  expect allocation_rows(events)
    == ["1,send,L1,Ash,2", "1,send,L1,Birch,1", "1,send,L1,Cedar,1", "1,held,,,0"]
}

test "shares by usual demand work with a reserve, an urgent request and a recall" {
  events = """
    pharmacy Big 7
    pharmacy Small 3
    reserve 2
    order Big 7
    order Small 3
    deliver L1 7
    urgent Big 1
    recall L1
    order Big 7
    deliver L2 7
    reserve 0
    order Small 3
    deliver L3 0
    """
  expect allocation_rows(events) == [
    "1,send,L1,Big,3",
    "1,send,L1,Small,2",
    "1,held,,,2",
    "2,urgent,L1,Big,1",
    "2,recall,L1,Big,3",
    "2,recall,L1,Small,2",
    "2,recall,L1,Big,1",
    "2,write-off,L1,,1",
    "2,send,L2,Big,3",
    "2,send,L2,Small,2",
    "2,held,,,2",
    "3,send,L2,Big,2",
    "3,held,,,0",
  ]
}

test "usual demands may add up to more than the largest number of cartons" {
  events = """
    pharmacy Ash 9000000000000000000
    pharmacy Birch 9000000000000000000
    pharmacy Cedar 4500000000000000000
    order Ash 10
    order Birch 10
    order Cedar 10
    deliver L1 10
    """
  expect allocation_rows(events) == [
    "1,send,L1,Ash,4",
    "1,send,L1,Birch,4",
    "1,send,L1,Cedar,2",
    "1,held,,,0",
  ]
}

test "usual demand from earlier rounds is met before anything beyond usual demand" {
  expect outcome("order Big 9; deliver A 0; order Big 9; order Small 50; deliver B 20").received
    == [18, 2]
}

test "cartons beyond usual demand still go by the orders, and aren't charged to the next share" {
  events = """
    pharmacy Ash 10
    pharmacy Birch 5
    order Ash 20
    order Birch 35
    deliver L1 23
    order Ash 6
    order Birch 5
    deliver L2 6
    """
  expect allocation_rows(events) == [
    "1,send,L1,Ash,12",
    "1,send,L1,Birch,11",
    "1,held,,,0",
    "2,send,L2,Ash,4",
    "2,send,L2,Birch,2",
    "2,held,,,0",
  ]
}

test "whatever the back orders, everybody gets their part by usual demand, or all that they're short" (
  usual: [Few; pharmacy_count],
  steps: List<Step>,
) {
  var real = distributor_for(:fair, usual), ceiling: Int? = none
  for event in events_for(steps) {
    needs = real.needs()
    shipments = real.apply(event)
    if event is :ceiling(rounds) { ceiling = rounds }
    if event is not :deliver(_, _) { continue }

    divided = shipments.sum(shipment => shipment.share.cartons())
    for who in 0..pharmacy_count {
      shares =
        shipments.filter(shipment => shipment.pharmacy == who).map(shipment => shipment.share)
      within_usual = shares.sum(share => share.within_usual)
      var repaid = shares.sum(share => share.repaid)
      if ceiling is some(rounds) and within_usual + repaid >= rounds * usual[who] {
        // The promise goes by the repayment before the ceiling limits it.
        repaid = division.divide(divided, needs)[who].repaid
      }

      debt_change = shares.sum(share => share.debt_change)
      before_rounding = (within_usual + repaid) * book.millionths_per_carton + debt_change
      part = divided * book.millionths_per_carton * usual[who] / max(usual.sum(), 1)
      expect before_rounding >= min(part, needs[who].short * book.millionths_per_carton)
    }
  }
}
