// Runs events on the real Python book, for all the tests. Where events are given as text, a
// semicolon and a space can stand for a line break.
import ./allocation
import ./distributor { Distributor, Method }
import ./history { Event, History, Pharmacy }
import ./statement
import ./stock { Shipment }

pub fn history_of(events: Str) -> History { history.parse(events.replace("; ", "\n")) }

pub fn allocation_rows(events: Str) -> List<Text> {
  rows_below("round,action,lot,pharmacy,cartons", allocation.to_csv(history_of(events)))
}

pub fn statement_rows(events: Str) -> List<Text> {
  heading = "pharmacy,usual,sent,on_order,short,advance,fraction"
  rows_below(heading, statement.to_csv(history_of(events)))
}

fn rows_below(heading: Str, printed: Str) -> List<Text> {
  lines = printed.lines()
  expect lines[0] == heading
  lines[1..].map(row => Text(row))
}

pub fn distributor_for(method: Method, usual: [Int]) -> Distributor {
  pharmacies = List.filled_by(usual.size, who => Pharmacy { name: "{who}", usual: usual[who] })
  Distributor(method, pharmacies)
}

pub fn distributor_after(events: Str, method: Method = :fair) -> Distributor {
  parsed = history_of(events)
  var distributor = Distributor(method, parsed.pharmacies)
  _ = apply_all(edit distributor, parsed.events)
  distributor
}

pub fn apply_all(edit distributor: Distributor, events: [Event]) -> List<Shipment> {
  var shipments = List<Shipment>()
  for event in events { shipments.append(distributor.apply(event)) }
  shipments
}

pub const big_and_small = "pharmacy Big 9; pharmacy Small 1"

pub data Outcome { received: List<Int>, on_order: List<Int>, held: Int }

// Runs the events for `big_and_small`.
pub fn outcome(events: Str, method: Method = :fair) -> Outcome {
  distributor = distributor_after("{big_and_small}; {events}", method)
  Outcome {
    received: distributor.allocated,
    on_order: distributor.accounts().map(account => account.on_order),
    held: distributor.stock.held,
  }
}
