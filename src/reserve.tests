// Tests the stock that's held back, and the urgent requests that draw on it.
import ./distributor { Method }
import ./helpers { Outcome, distributor_for, outcome }

test "what's left of a delivery is held, and goes out with the next" {
  method = each(Method.all)
  expect outcome("order Big 2; deliver A 5", method)
    == Outcome { received: [2, 0], on_order: [0, 0], held: 3 }
  expect outcome("order Big 2; deliver A 5; order Big 4; order Small 1; deliver B 1", method).held
    == 0
}

test "a delivery fills the reserve first, and a lower reserve frees cartons for the next" {
  method = each(Method.all)
  events = "reserve 3; order Big 9; deliver A 2; deliver B 5"
  expect outcome(events, method) == Outcome { received: [4, 0], on_order: [5, 0], held: 3 }
  expect outcome("{events}; reserve 1; deliver C 0", method)
    == Outcome { received: [6, 0], on_order: [3, 0], held: 1 }
}

test "an urgent request is met at once, as far as the reserve goes" {
  method = each(Method.all)
  events = "reserve 3; deliver A 1; deliver B 2; order Big 9"
  expect outcome("{events}; urgent Big 2", method)
    == Outcome { received: [2, 0], on_order: [7, 0], held: 1 }
  expect outcome("{events}; urgent Big 8", method)
    == Outcome { received: [3, 0], on_order: [6, 0], held: 0 }
}

test "an urgent request gets nothing that wasn't ordered, or is beyond usual demand" {
  expect outcome("reserve 3; deliver A 3; urgent Small 3").received == [0, 0]
  expect outcome("reserve 3; deliver A 3; order Small 9; urgent Small 3").received == [0, 1]
}

// This is why README.md says to vet urgent requests.
test "a pharmacy that empties the reserve in each round can leave another with nothing" {
  var real = distributor_for(:fair, [10, 10])
  _ = real.apply(:reserve(10))
  for lot in 0..20 {
    _ = real.apply(:order(0, 10))
    _ = real.apply(:order(1, 10))
    _ = real.apply(:urgent(0, 10))
    _ = real.apply(:deliver(lot, 10))
  }

  expect real.allocated == [190, 0]
}
