// Tests canceling all or part of a back order.
import ./distributor { Method }
import ./helpers { Outcome, outcome }

test "a canceled order gets nothing" {
  expect outcome("order Big 9; order Small 1; cancel Big; deliver A 5", each(Method.all))
    == Outcome { received: [0, 1], on_order: [0, 0], held: 4 }
}

test "a cancellation keeps what's within usual demand, and never adds to an order" {
  expect outcome("order Big 90; order Small 5; cancel Big keep 9; deliver A 10")
    == Outcome { received: [9, 1], on_order: [0, 4], held: 0 }
  expect outcome("order Big 2; cancel Big keep 9").on_order == [2, 0]
}

test "a canceled order can be placed again, but usual demand counts only once" {
  expect outcome("order Big 9; cancel Big; order Big 90; order Small 9; deliver A 10").received
    == [9, 1]
  events = "order Small 1; deliver A 0; cancel Small; order Small 9; order Big 9; deliver B 10"
  expect outcome(events).received == [9, 1]
}
