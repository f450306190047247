// Tests what a recall takes back and undoes. advances.tests has what it does to an advance, and
// lots.tests has which lot carries what.
import ./distributor { Method }
import ./helpers { Outcome, big_and_small, distributor_after, outcome }

test "a recall takes back a lot's cartons, whether they were divided, urgent or held" {
  events = "reserve 3; order Big 4; deliver A 7; order Small 1; urgent Small 1; recall A"
  expect outcome(events, each(Method.all))
    == Outcome { received: [0, 0], on_order: [4, 1], held: 0 }
}

test "a recall leaves other lots alone, even if they went out together" {
  events = "deliver A 2; order Big 9; deliver B 5; recall {each("A", "B")}"
  kept = if events.ends_with("A") { 5 } else { 2 }
  expect outcome(events) == Outcome { received: [kept, 0], on_order: [9 - kept, 0], held: 0 }
}

test "a recall undoes the lot's rounding debts" {
  method = each(Method.all)
  events = "{big_and_small}; order Big 9; order Small 1; deliver A 3"
  expect distributor_after("{events}; deliver B 3; recall B", method).accounts()
    == distributor_after(events, method).accounts()
  expect distributor_after(events, method).accounts()[1].rounding_debt == 300_000
}

test "recalled cartons that were beyond usual demand still are" {
  events = "order Small 9; deliver A 9; recall A; order Big 9; deliver B 10"
  expect outcome(events) == Outcome { received: [9, 1], on_order: [0, 8], held: 0 }
}
