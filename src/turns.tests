// Tests that rounding debts bring a small pharmacy its turn, even in a long shortage.
import ./book { millionths_per_carton }
import ./generated { Few, LowCeiling, Step, events_for, pharmacy_count }
import ./helpers { allocation_rows, distributor_for, outcome }

test "a small pharmacy gets its turn, which the old division never gave it" {
  // By now Small is owed 4/10 of a carton. The next tenth makes a tie, which it wins.
  events = "order Big 9; order Small 1; deliver A 1; deliver B 1; deliver C 1; deliver D 1"
  expect outcome(events).received == [4, 0]
  expect outcome("{events}; deliver E 1").received == [4, 1]
  expect outcome("{events}; deliver E 1", :legacy).received == [5, 0]
}

test "a pharmacy that usually takes 1 and orders once gets its carton in round 6" {
  var events = "pharmacy Big 100\npharmacy Small 1\norder Small 1\n"
  var expected = List<Text>()
  for round in 1..=6 { events.add("order Big 100\ndeliver L{round} 10\n") }
  for round in 1..=5 {
    expected.append(["{round},send,L{round},Big,10", "{round},held,,,0"])
  }

  expected.append(["6,send,L6,Big,9", "6,send,L6,Small,1", "6,held,,,0"])
  expect allocation_rows(events) == expected
}

// Everyone orders their usual demand in each round. Returns the totals after each delivery.
fn steady_shortage(
  usual: [Int],
  reserve: Int,
  deliveries: [Int],
  ceiling: LowCeiling? = none,
) -> List<List<Int>> {
  var real = distributor_for(:fair, usual), rounds = List<List<Int>>()
  _ = real.apply(:reserve(reserve))
  _ = real.apply(:ceiling(ceiling))
  for lot, delivered in deliveries {
    for who, cartons in usual { _ = real.apply(:order(who, cartons)) }
    _ = real.apply(:deliver(lot, delivered))
    rounds.push(real.allocated.map(cartons => Int(cartons)))
  }

  rounds
}

// Rounding can put a pharmacy (n - 1) / 2 cartons off. A share that stops at the back order leaves
// the debt as it was, which can add as much again. Under a ceiling, the limit only holds while no
// delivery passes a round's usual demand, as the next test shows.
test "as back orders grow, n pharmacies stay within n - 1 cartons of their share of usual demand" (
  first: u8,
  others: [Few; 3],
  reserve: Few,
  deliveries: [Few; 6],
  ceiling: LowCeiling,
) {
  set_time_limit(120s)
  usual: List<Int> = [1, Int(first)] + others[..each(0, 1, 3)].map(cartons => Int(cartons))
  (rounds, most) = each<(LowCeiling?, Int)>((none, Int.max_value()), (some(ceiling), usual.sum()))
  delivered = deliveries.map(cartons => min(Int(cartons), most)).repeat(10)
  for totals in steady_shortage(usual, reserve, delivered, rounds) {
    for who, total in totals {
      expect (total * usual.sum() - totals.sum() * usual[who]).abs()
        <= (usual.size - 1) * usual.sum()
    }
  }
}

// The ceiling keeps its back order so short that a large delivery fills it, and then it isn't owed
// the rest of its proportion.
test "if deliveries swing from none to more than usual, a low ceiling can still cost a small pharmacy" {
  (ceiling, totals) = each((2, [350, 1150]), (3, [375, 1125]))
  expect steady_shortage([1, 3], 0, [0, 0, 0, 5, 5, 5].repeat(100), ceiling)[599] == totals
}

test "through a long shortage, a pharmacy with 1% of the demand is within a carton of 1%" {
  rounds = steady_shortage([60, 39, 1], each(0, 3, 10), List.filled(300, 7))
  for totals in rounds { expect (totals[2] * 100 - totals.sum()).abs() < 100 }
  expect rounds[299][2] == 21
}

// Recalls are left out, since the limit doesn't hold across them, as the next test shows.
test "without recalls, the book's debts stay within the limit that's proved for splits" (
  usual: [Few; pharmacy_count],
  steps: List<Step>,
) {
  var real = distributor_for(:fair, usual)
  for event in events_for(steps.filter(step => step is not :recall(_)).repeat(3)) {
    _ = real.apply(event)
    debts = real.accounts().map(account => account.rounding_debt)
    expect debts.sum() == 0
    expect debts.all(debt => 2 * debt.abs() <= (pharmacy_count - 1) * millionths_per_carton)
  }
}

test "a pharmacy whose turns were all recalled gets them again, one after another" {
  var real = distributor_for(:fair, [9, 1]), turns = List<Int>()
  for lot in 0..30 {
    _ = real.apply(:order(0, 9))
    _ = real.apply(:order(1, 1))
    _ = real.apply(:deliver(lot, 1))
    if real.allocated[1] > turns.size { turns.push(lot) }
  }

  expect real.allocated == [27, 3]
  for lot in turns { _ = real.apply(:recall(lot)) }
  expect real.accounts()[1].rounding_debt > 2 * millionths_per_carton
  for lot in 30..33 { _ = real.apply(:deliver(lot, 1)) }
  expect real.allocated == [27, 3]
}

test "a small pharmacy's turn comes just as soon if it orders only once" {
  keeps_ordering = each(false, true)
  (delivered, turn) = each((10, 6), (5, 11))
  var real = distributor_for(:fair, [100, 1]), rounds = 0
  while real.allocated[1] == 0 and rounds < 100 {
    _ = real.apply(:order(0, 100))
    if keeps_ordering or rounds == 0 { _ = real.apply(:order(1, 1)) }
    _ = real.apply(:deliver(rounds, delivered))
    rounds += 1
  }

  expect rounds == turn
}
