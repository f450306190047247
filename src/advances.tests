// Tests lending from the reserve, on the real Python book.
import ./allocation
import ./distributor { Distributor, Method }
import ./history

fn rows_for(events: Str) -> List<Text> {
  allocation.to_csv(history.parse(events)).lines()[1..].map(row => Text(row))
}

data Outcome { received: List<Int>, borrowed: List<Int> }

// The pharmacies are Ash and Birch, who have the same usual demand. Events are separated by
// semicolons.
fn outcome(events: Str, method: Method = :fair, usual: Int = 10) -> Outcome {
  pharmacies = "pharmacy Ash {usual}\npharmacy Birch {usual}\n"
  parsed = history.parse(pharmacies + events.replace(";", "\n"))
  var real = Distributor(method, parsed.pharmacies)
  for event in parsed.events { _ = real.apply(event) }
  Outcome { received: real.allocated, borrowed: real.demands.map(demand => demand.borrowed) }
}

test "an advance has a row for each lot, and is cut to what may be owed" {
  events = """
    pharmacy Ash 5
    pharmacy Birch 5
    reserve 12
    order Ash 5
    deliver L1 3
    order Ash 5
    deliver L2 9
    advance Ash 9
    advance Ash 1
    urgent Ash 2
    order Birch 2
    order Birch 40
    advance Birch 1
    urgent Birch 3
    advance Birch 9
    deliver L3 0
    """
  expect rows_for(events) == [
    "1,held,,,3",
    "2,held,,,12",
    "3,advance,L1,Ash,3",
    "3,advance,L2,Ash,2",
    "3,urgent,L2,Ash,2",
    "3,advance,L2,Birch,1",
    "3,urgent,L2,Birch,3",
    "3,advance,L2,Birch,1",
    "3,held,,,0",
  ]
}

test "an advance gets nothing that wasn't ordered, is beyond usual demand, or isn't held" {
  expect outcome("deliver A 20; advance Ash 5") == Outcome { received: [0, 0], borrowed: [0, 0] }
  expect outcome("deliver A 20; order Ash 50; urgent Ash 7; advance Ash 9")
    == Outcome { received: [10, 0], borrowed: [3, 0] }
  expect outcome("deliver A 2; order Ash 10; advance Ash 9")
    == Outcome { received: [2, 0], borrowed: [2, 0] }
}

test "the old division treats an advance as urgent, so it's neither cut nor owed" {
  events = "reserve 20; order Ash 10; deliver A 20; order Ash 10; advance Ash 15"
  expect outcome(events) == Outcome { received: [10, 0], borrowed: [10, 0] }
  expect outcome(events, :legacy) == Outcome { received: [15, 0], borrowed: [0, 0] }
}

test "canceling forgives nothing, but what's advanced from a recalled lot is no longer owed" {
  events = "deliver A 3; deliver B 4; order Ash 10; advance Ash 5; cancel Ash"
  expect outcome(events) == Outcome { received: [5, 0], borrowed: [5, 0] }
  expect outcome("{events}; recall A") == Outcome { received: [2, 0], borrowed: [2, 0] }
}
