// These tests run on the real Python book.
import ./helpers { Outcome, big_and_small, distributor_after, outcome }

test "what's left of a delivery is held, and goes out with the next" {
  method = each(Method.all)
  expect outcome("order Big 2; deliver A 5", method)
    == Outcome { received: [2, 0], on_order: [0, 0], held: 3 }
  expect outcome("order Big 2; deliver A 5; order Big 4; order Small 1; deliver B 1", method).held
    == 0
}

test "a canceled order gets nothing" {
  expect outcome("order Big 9; order Small 1; cancel Big; deliver A 5", each(Method.all))
    == Outcome { received: [0, 1], on_order: [0, 0], held: 4 }
}

test "a cancellation keeps what's within usual demand, and never adds to an order" {
  expect outcome("order Big 90; order Small 5; cancel Big keep 9; deliver A 10")
    == Outcome { received: [9, 1], on_order: [0, 4], held: 0 }
  expect outcome("order Big 2; cancel Big keep 9").on_order == [2, 0]
}

test "a canceled order can be placed again, but usual demand counts only once" {
  expect outcome("order Big 9; cancel Big; order Big 90; order Small 9; deliver A 10").received
    == [9, 1]
  events = "order Small 1; deliver A 0; cancel Small; order Small 9; order Big 9; deliver B 10"
  expect outcome(events).received == [9, 1]
}

test "a delivery fills the reserve first, and a lower reserve frees cartons for the next" {
  method = each(Method.all)
  events = "reserve 3; order Big 9; deliver A 2; deliver B 5"
  expect outcome(events, method) == Outcome { received: [4, 0], on_order: [5, 0], held: 3 }
  expect outcome("{events}; reserve 1; deliver C 0", method)
    == Outcome { received: [6, 0], on_order: [3, 0], held: 1 }
}

test "an urgent request is met at once, as far as the reserve goes" {
  method = each(Method.all)
  events = "reserve 3; deliver A 1; deliver B 2; order Big 9"
  expect outcome("{events}; urgent Big 2", method)
    == Outcome { received: [2, 0], on_order: [7, 0], held: 1 }
  expect outcome("{events}; urgent Big 8", method)
    == Outcome { received: [3, 0], on_order: [6, 0], held: 0 }
}

test "an urgent request gets nothing that wasn't ordered, or is beyond usual demand" {
  expect outcome("reserve 3; deliver A 3; urgent Small 3").received == [0, 0]
  expect outcome("reserve 3; deliver A 3; order Small 9; urgent Small 3").received == [0, 1]
}

test "a recall takes back a lot's cartons, whether they were divided, urgent or held" {
  events = "reserve 3; order Big 4; deliver A 7; order Small 1; urgent Small 1; recall A"
  expect outcome(events, each(Method.all))
    == Outcome { received: [0, 0], on_order: [4, 1], held: 0 }
}

test "a recall leaves other lots alone, even if they went out together" {
  events = "deliver A 2; order Big 9; deliver B 5; recall {each("A", "B")}"
  kept = if events.ends_with("A") { 5 } else { 2 }
  expect outcome(events) == Outcome { received: [kept, 0], on_order: [9 - kept, 0], held: 0 }
}

test "a recall undoes the lot's rounding debts" {
  method = each(Method.all)
  events = "{big_and_small}; order Big 9; order Small 1; deliver A 3"
  expect distributor_after("{events}; deliver B 3; recall B", method).accounts()
    == distributor_after(events, method).accounts()
  expect distributor_after(events, method).accounts()[1].owed == 300_000
}

test "recalled cartons that were beyond usual demand still are" {
  events = "order Small 9; deliver A 9; recall A; order Big 9; deliver B 10"
  expect outcome(events) == Outcome { received: [9, 1], on_order: [0, 8], held: 0 }
}

test "an account that has drifted from the events is noticed" {
  distributor = distributor_after("{big_and_small}; order Big 12; deliver A 2", each(Method.all))
  big = distributor.demands[0]
  expect big.agrees_with(book.Account { usual: 9, on_order: 10, owed: 0 })
  expect not big.agrees_with(book.Account { usual: 9, on_order: each(9, 11), owed: 0 })
  expect not big.agrees_with(book.Account { usual: 8, on_order: 10, owed: 0 })
}

test "the old division may not invent cartons, oversupply, hoard or leave a pharmacy out" {
  distributor = distributor_after("{big_and_small}; order Big 9; order Small 1", :legacy)
  demands = distributor.demands
  expect is_valid_ration([5, 0], 5, demands)
  expect is_valid_ration([9, 1], 12, demands)
  expect not is_valid_ration([5, 1], 5, demands)
  expect not is_valid_ration([3, 2], 5, demands)
  expect not is_valid_ration([9, 0], 12, demands)
  expect not is_valid_ration([5], 5, demands)
}
