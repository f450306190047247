// Tests lending from the reserve, on the real Python book.
import ./distributor { Method }
import ./generated { Few, LowCeiling, Step, events_for, pharmacy_count }
import ./helpers { allocation_rows, distributor_after, distributor_for }
import ./history
import ./stock { Shipment }

data Lending { received: List<Int>, owes: List<Int> }

// The pharmacies are Ash and Birch, who have the same usual demand.
fn lending(events: Str, method: Method = :fair, usual: Int = 10) -> Lending {
  real = distributor_after("pharmacy Ash {usual}; pharmacy Birch {usual}; {events}", method)
  Lending { received: real.allocated, owes: real.demands.map(demand => demand.advance) }
}

test "an advance has a row for each lot, and is cut to what may be owed" {
  events = """
    pharmacy Ash 5
    pharmacy Birch 5
    reserve 12
    order Ash 5
    deliver L1 3
    order Ash 5
    deliver L2 9
    advance Ash 9
    advance Ash 1
    urgent Ash 2
    order Birch 2
    order Birch 40
    advance Birch 1
    urgent Birch 3
    advance Birch 9
    deliver L3 0
    """
  expect allocation_rows(events) == [
    "1,held,,,3",
    "2,held,,,12",
    "3,advance,L1,Ash,3",
    "3,advance,L2,Ash,2",
    "3,urgent,L2,Ash,2",
    "3,advance,L2,Birch,1",
    "3,urgent,L2,Birch,3",
    "3,advance,L2,Birch,1",
    "3,held,,,0",
  ]
}

test "an advance gets nothing that wasn't ordered, is beyond usual demand, or isn't held" {
  expect lending("deliver A 20; advance Ash 5") == Lending { received: [0, 0], owes: [0, 0] }
  expect lending("deliver A 20; order Ash 50; urgent Ash 7; advance Ash 9")
    == Lending { received: [10, 0], owes: [3, 0] }
  expect lending("deliver A 2; order Ash 10; advance Ash 9")
    == Lending { received: [2, 0], owes: [2, 0] }
}

test "the old division treats an advance as urgent, so it's neither cut nor owed" {
  events = "reserve 20; order Ash 10; deliver A 20; order Ash 10; advance Ash 15"
  expect lending(events) == Lending { received: [10, 0], owes: [10, 0] }
  expect lending(events, :legacy) == Lending { received: [15, 0], owes: [0, 0] }
}

test "canceling forgives nothing, but what's advanced from a recalled lot is no longer owed" {
  events = "deliver A 3; deliver B 4; order Ash 10; advance Ash 5; cancel Ash"
  expect lending(events) == Lending { received: [5, 0], owes: [5, 0] }
  expect lending("{events}; recall A") == Lending { received: [2, 0], owes: [2, 0] }
}

test "an advance is repaid from the next share, and the repaid cartons are shared again" {
  events = """
    pharmacy Ash 10
    pharmacy Birch 10
    reserve 4
    order Ash 10
    order Birch 10
    deliver L1 8
    advance Ash 4
    order Ash 10
    order Birch 10
    deliver L2 16
    """
  expect allocation_rows(events) == [
    "1,send,L1,Ash,2",
    "1,send,L1,Birch,2",
    "1,held,,,4",
    "2,advance,L1,Ash,4",
    "2,repay,L2,Ash,4",
    "2,send,L2,Ash,4",
    "2,send,L2,Birch,8",
    "2,held,,,4",
  ]
}

test "a pharmacy repays as far as its share goes, even after it cancels" {
  events = """
    pharmacy Ash 10
    pharmacy Birch 10
    pharmacy Cedar 20
    reserve 6
    order Ash 10
    order Birch 10
    order Cedar 20
    deliver L1 6
    advance Ash 6
    reserve 0
    deliver L2 16
    cancel Ash
    deliver L3 12
    """
  expect allocation_rows(events) == [
    "1,held,,,6",
    "2,advance,L1,Ash,6",
    "2,repay,L2,Ash,4",
    "2,send,L2,Ash,1",
    "2,send,L2,Birch,5",
    "2,send,L2,Cedar,10",
    "2,held,,,0",
    "3,repay,L3,Ash,2",
    "3,send,L3,Birch,4",
    "3,send,L3,Cedar,8",
    "3,held,,,0",
  ]
}

test "a lot that meets all usual demand withholds nothing, and clears what's owed" {
  events = """
    pharmacy Ash 10
    pharmacy Birch 10
    reserve 5
    deliver L1 5
    order Ash 10
    order Birch 14
    advance Ash 5
    deliver L2 22
    order Ash 10
    order Birch 10
    deliver L3 8
    """
  expect allocation_rows(events) == [
    "1,held,,,5",
    "2,advance,L1,Ash,5",
    "2,repay,L2,Ash,5",
    "2,send,L2,Ash,5",
    "2,send,L2,Birch,12",
    "2,held,,,5",
    "3,send,L2,Ash,3",
    "3,send,L2,Birch,2",
    "3,send,L3,Ash,1",
    "3,send,L3,Birch,2",
    "3,held,,,5",
  ]
}

test "what was repaid from a recalled lot is owed again" {
  events = """
    pharmacy Ash 10
    pharmacy Birch 10
    reserve 4
    order Ash 10
    order Birch 10
    deliver L1 8
    advance Ash 4
    order Ash 10
    order Birch 10
    deliver L2 16
    recall L2
    reserve 0
    deliver L3 12
    """
  expect allocation_rows(events) == [
    "1,send,L1,Ash,2",
    "1,send,L1,Birch,2",
    "1,held,,,4",
    "2,advance,L1,Ash,4",
    "2,repay,L2,Ash,4",
    "2,send,L2,Ash,4",
    "2,send,L2,Birch,8",
    "2,held,,,4",
    "3,recall,L2,Ash,4",
    "3,recall,L2,Birch,8",
    "3,write-off,L2,,4",
    "3,repay,L3,Ash,4",
    "3,send,L3,Ash,4",
    "3,send,L3,Birch,8",
    "3,held,,,0",
  ]
}

test "a recall can leave a pharmacy owing more than usual demand, and then it's lent nothing" {
  borrow = "order Ash 10; advance Ash 10"
  events = "deliver A 10; {borrow}; deliver B 1; reserve 40; deliver C 30; {borrow}; recall B"
  expect lending("{events}; deliver D 0; {borrow}") == Lending { received: [19, 0], owes: [19, 0] }
}

test "a credit changes no share, outlasts a good round, and is set against later advances" {
  events = "deliver A 4; order Ash 4; advance Ash 4; deliver B 2; recall A; order Ash 10"
  expect lending("{events}; order Birch 10; deliver C 18")
    == Lending { received: [10, 10], owes: [-4, 0] }
  expect lending("{events}; deliver C 50") == Lending { received: [14, 0], owes: [-4, 0] }
  expect lending("{events}; reserve 50; deliver C 40; order Ash 10; advance Ash 20")
    == Lending { received: [14, 0], owes: [10, 0] }
}

test "a credit and usual demand may add up to more than the largest number of cartons" {
  events = "deliver A 4; order Ash 4; advance Ash 4; deliver B 9; recall A; advance Ash 3"
  expect lending(events, usual: Int.max_value()) == Lending { received: [3, 0], owes: [-1, 0] }
}

test "what's owed counts in a tie" {
  // Ash is waiting for fewer, 3 against 4, until the 2 that it owes are counted.
  events = "deliver A 2; order Ash 5; order Birch 4; advance Ash 2; deliver B 1"
  expect lending(events) == Lending { received: [2, 1], owes: [2, 0] }
}

test "a delivery that only refills the reserve clears nothing, even if nobody is short" {
  events = "reserve 4; deliver A 4; order Ash 4; advance Ash 4"
  expect lending("{events}; deliver B {each(0, 4)}").owes == [4, 0]
  expect lending("{events}; deliver B 5").owes == [0, 0]
}

test "when two lots go out together, each begins with its own repayments" {
  events = """
    pharmacy Ash 10
    pharmacy Birch 10
    deliver L1 10
    order Ash 10
    order Birch 10
    advance Birch 5
    advance Ash 1
    deliver L2 10
    """
  expect allocation_rows(events)[3..] == [
    "2,repay,L1,Ash,1",
    "2,repay,L1,Birch,2",
    "2,send,L1,Ash,2",
    "2,send,L1,Birch,2",
    "2,repay,L2,Birch,3",
    "2,send,L2,Ash,7",
    "2,send,L2,Birch,3",
    "2,held,,,0",
  ]
}

// Both order their usual demand in each of 22 rounds, and 8 cartons arrive in each.
test "a pharmacy that borrows in every round is ahead of its equal by just what it owes" {
  request = each("urgent", "advance")
  var events = "reserve 4; deliver L0 4"
  for round in 1..=22 {
    events.add("; order Ash 10; order Birch 10; {request} Ash 4; deliver L{round} 8")
  }

  expect lending(events)
    == if request == "urgent" {
      Lending { received: [132, 44], owes: [0, 0] }
    } else {
      Lending { received: [92, 84], owes: [8, 0] }
    }
}

// Each round is an advance, and how far its delivery falls short of all that's awaited. Rounding
// can give one of them a carton of the other's, which moves the lead by 2. If the equal's order is
// filled below its ceiling, it misses the repaid cartons, which README.md gives as a limit.
test "with any ceiling, in a shortage, what a borrower repays comes off its lead over its equal" (
  usual: Few,
  ceiling: LowCeiling?,
  rounds: [(Few, Few); 12],
) {
  var real = distributor_for(:fair, [usual, usual])
  for event in [history.Event.ceiling(ceiling), :reserve(usual), :deliver(0, usual)] {
    _ = real.apply(event)
  }

  for at, (advance, missing) in rounds {
    for who in 0..2 { _ = real.apply(:order(who, usual)) }
    _ = real.apply(:advance(0, advance))
    (lead, owes) = (real.allocated[0] - real.allocated[1], real.demands[0].advance)

    is_at_ceiling = ceiling is some(limit) and real.demands[1].short == limit * usual
    divided = max(real.demands.sum(demand => demand.short) - 1 - missing, 0)
    _ = real.apply(:deliver(at + 1, divided + usual - real.stock.held))
    given_up = lead - (real.allocated[0] - real.allocated[1])
    if is_at_ceiling or real.demands[1].short > 0 {
      expect owes - real.demands[0].advance <= max(given_up, 0) + 2
    }

    if ceiling is none { expect lead - given_up <= real.demands[0].advance + 1 }
  }
}

test "repaid cartons go back to the borrower if its equal's order is filled" {
  orders = "order Ash 10; order Birch 10"
  events = "reserve 10; deliver A 10; {orders}; advance Ash 10; deliver B 19"
  expect lending(events) == Lending { received: [10, 9], owes: [5, 0] }
  expect lending("{events}; {orders}; deliver C 20") == Lending { received: [19, 20], owes: [0, 0] }
}

// README.md gives these figures, with the advice to raise or lift the ceiling.
test "if deliveries swing widely, a borrower can still keep what it's lent under a ceiling of 2" {
  (ceiling, ash, birch) = each(("2", 975, 750), ("3", 862, 863), ("none", 863, 862))
  var events = "ceiling {ceiling}; reserve 10; deliver S 10"
  for round, delivered in [10, 0, 39, 20].repeat(25) {
    advance = if round % 4 == 0 { 10 } else { 0 }
    events.add(
      "; order Ash 10; order Birch 10; advance Ash {advance}; deliver L{round} {delivered}"
    )
  }

  expect lending(events) == Lending { received: [ash, birch], owes: [0, 0] }
}

test "what's owed is the advances less the repayments, and neither goes too far" (
  usual: [Few; pharmacy_count],
  steps: List<Step>,
) {
  var real = distributor_for(:fair, usual), ledger = List<Shipment>()
  for event in events_for(steps) {
    shipments = real.apply(event)
    if event is :recall(lot) {
      ledger.retain(shipment => shipment.lot != lot)
    } else {
      for shipment in shipments {
        ledger.push(shipment)
        balance = balance_of(shipment.pharmacy, ledger)
        if event is :advance(who, _) {
          expect shipment.advanced() == shipment.share.cartons() and shipment.share.repaid == 0
          expect balance <= usual[who]
        } else if shipment.is_advance or shipment.share.repaid > 0 {
          expect event is :deliver(_, _) and not shipment.is_advance and balance >= 0
        }
      }
    }

    for who, demand in real.demands { expect demand.advance == balance_of(who, ledger) }
  }
}

fn balance_of(who: Int, ledger: [Shipment]) -> Int {
  ledger
    .filter(shipment => shipment.pharmacy == who)
    .sum(shipment => shipment.advanced() - shipment.share.repaid)
}
