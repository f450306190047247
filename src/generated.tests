// Turns generated steps into histories, for the tests that run them on the real Python book.
import ./history { Event }

pub const pharmacy_count = 3

pub type Who = Int where 0 <= it < pharmacy_count
pub type Few = Int where 0 <= it <= 12
pub type LowCeiling = Int where 1 <= it <= 3  // A higher one would seldom cut anything.

// A round is an order from everyone and then a delivery, so that most histories divide something.
// Likewise, `borrow` fills the reserve and orders before its advance, so that it lends something.
pub type Step =
  | round(orders: [Few; pharmacy_count], delivered: Few)
  | order(Who, Few)
  | cancel(Who, Few)
  | change_order(who: Who, first: Few, keeping: Few, second: Few)
  | reserve(Few)
  | ceiling(LowCeiling?)
  | urgent(Who, Few)
  | advance(Who, Few)
  | borrow(Who, Few)
  | deliver(Few)
  | recall(Few)

// For tests that would be too slow on a history of any length.
pub type Steps = List<Step> where it.size <= 24

pub fn events_for(steps: [Step]) -> List<Event> {
  var events = List<Event>()
  for step in steps {
    lots = events.count(event => event is :deliver(_, _))
    match step {
      :round(orders, delivered) => {
        for who, cartons in orders { events.push(:order(who, cartons)) }
        events.push(:deliver(lots, delivered))
      }
      :order(who, cartons) => events.push(:order(who, cartons))
      :cancel(who, keeping) => events.push(:cancel(who, keeping))
      :change_order(who, first, keeping, second) => {
        events.append([:order(who, first), :cancel(who, keeping), :order(who, second)])
      }
      :reserve(cartons) => events.push(:reserve(cartons))
      :ceiling(rounds) => events.push(:ceiling(rounds))
      :urgent(who, cartons) => events.push(:urgent(who, cartons))
      :advance(who, cartons) => events.push(:advance(who, cartons))
      :borrow(who, cartons) => {
        events.append([:reserve(cartons), :deliver(lots, cartons), :order(who, cartons)])
        events.append([:advance(who, cartons), :reserve(0)])
      }
      :deliver(cartons) => events.push(:deliver(lots, cartons))
      :recall(lot) => if lots > 0 { _ = events.push_unique(:recall(lot % lots)) }
    }
  }

  events
}

// Writes a file of events, whose pharmacies are P0, P1 and so on, and whose lots are L0, L1 and so
// on.
pub fn file_for(usual: [Few], events: [Event]) -> Text {
  var lines = List.filled_by(usual.size, who => "pharmacy P{who} {usual[who]}")
  for event in events {
    lines.push(match event {
      :order(who, cartons) => "order P{who} {cartons}"
      :cancel(who, 0) => "cancel P{who}"
      :cancel(who, keeping) => "cancel P{who} keep {keeping}"
      :reserve(cartons) => "reserve {cartons}"
      :ceiling(none) => "ceiling none"
      :ceiling(some(rounds)) => "ceiling {rounds}"
      :urgent(who, cartons) => "urgent P{who} {cartons}"
      :advance(who, cartons) => "advance P{who} {cartons}"
      :deliver(lot, cartons) => "deliver L{lot} {cartons}"
      :recall(lot) => "recall L{lot}"
    })
  }

  lines.join("\n")
}
