// Tests that inflating an order wins nothing while somebody is short. Examples come first. Then
// generated histories are compared with copies of themselves in which pharmacies inflate.
import ./distributor { Distributor }
import ./division { Share }
import ./generated { Few, LowCeiling, Step, Steps, events_for, pharmacy_count }
import ./helpers { allocation_rows, apply_all, distributor_for, outcome, statement_rows }
import ./history { Event }
import ./model { Model }
import ./stock { Shipment }

test "an inflated order gains nothing, even in pieces or by waiting" {
  order = each("order Small 1", "order Small 90", "order Small 1; order Small 1")
  expect outcome("order Big 9; {order}; deliver A 5; order Big 9; deliver B 13").received == [17, 1]
}

test "an order that's larger than usual demand earns no larger share in the next round" {
  events = """
    pharmacy Ash 10
    pharmacy Birch 10
    order Ash 10
    order Birch 10
    deliver L1 2
    order Ash 90
    deliver L2 10
    """
  expect allocation_rows(events) == [
    "1,send,L1,Ash,1",
    "1,send,L1,Birch,1",
    "1,held,,,0",
    "2,send,L2,Ash,5",
    "2,send,L2,Birch,5",
    "2,held,,,0",
  ]
}

test "an order between two parts of a delivery earns no larger share" {
  var whole = distributor_for(:fair, [10, 10]), parts = distributor_for(:fair, [10, 10])
  orders: List<Event> = [:order(0, 10), :order(1, 10)]
  _ = apply_all(edit whole, orders + [Event.order(0, 90), :deliver(0, 12)])
  _ = apply_all(edit parts, orders + [Event.deliver(0, 2), :order(0, 90), :deliver(1, 10)])
  expect whole.allocated == [6, 6]
  expect parts.allocated == [6, 6]
}

test "an order between two parts of a delivery counts as another round's usual demand" {
  var whole = distributor_for(:fair, [10, 10]), parts = distributor_for(:fair, [10, 10])
  orders: List<Event> = [:order(0, 10), :order(1, 20)]
  _ = apply_all(edit whole, orders + [Event.order(0, 10), :deliver(0, 30)])
  _ = apply_all(edit parts, orders + [Event.deliver(0, 2), :order(0, 10), :deliver(1, 28)])
  expect whole.allocated == [15, 15]
  expect parts.allocated == [20, 10]
}

test "ordering twice in a round wins nothing from a pharmacy that's short" {
  (again, on_order) = each(("", 0), ("order Ash 10", 4))
  events = """
    pharmacy Ash 10
    pharmacy Birch 10
    ceiling 1
    reserve 4
    order Ash 10
    order Birch 10
    deliver A 8
    order Ash 10
    order Birch 10
    urgent Ash 4
    {again}
    deliver B 19
    """
  expect statement_rows(events) == ["Ash,10,12,{on_order},0,0,0.00", "Birch,10,11,1,1,0,0.00"]
}

test "an inflated order that fills the ceiling wins no tie" {
  (order, on_order) = each((10, 19), (11, 20), (20, 20), (100, 20))
  events = """
    pharmacy Birch 10
    pharmacy Ash 10
    ceiling 2
    order Birch 10
    order Ash {order}
    deliver L1 2
    order Birch 10
    order Ash 10
    deliver L2 1
    """
  expect statement_rows(events) == ["Birch,10,2,18,18,0,-0.50", "Ash,10,1,{on_order},19,0,0.50"]
}

test "an inflated order that fills the ceiling crowds out no share or advance" {
  (order, on_order) = each((10, 0), (20, 4))
  events = """
    pharmacy Ash 10
    pharmacy Birch 10
    ceiling 2
    reserve 6
    order Ash {order}
    order Birch 10
    deliver L1 14
    order Ash 10
    order Birch 10
    deliver L2 20
    advance Ash 6
    """
  expect statement_rows(events) == ["Ash,10,20,{on_order},0,6,0.00", "Birch,10,14,6,6,0,0.00"]
}

test "past the ceiling after a recall, usual demand replaces padding but adds no carton" {
  events = "pharmacy Ash 10\nceiling 2\norder Ash 20\ndeliver L1 6\norder Ash 6\nrecall L1"
  expect statement_rows(events) == ["Ash,10,0,26,16,0,0.00"]
  expect statement_rows("{events}\norder Ash 3") == ["Ash,10,0,26,19,0,0.00"]
  expect statement_rows("{events}\ndeliver L2 0\norder Ash 10") == ["Ash,10,0,26,20,0,0.00"]
}

test "spare cartons that go to a large order in a good round are gone when a shortage comes" {
  order = each(10, 100)
  var real = distributor_for(:fair, [10, 10])
  _ = apply_all(edit real, [:order(0, order), :order(1, 10), :deliver(0, 40)])
  _ = apply_all(edit real, [:order(0, 10), :order(1, 10), :deliver(1, 0)])
  expect real.allocated == if order == 10 { [20, 20] } else { [30, 10] }
}

test "spare cartons aren't counted against a large order when another lot is recalled" {
  order = each(10, 100)
  var real = distributor_for(:fair, [10, 10])
  _ = apply_all(edit real, [:order(0, order), :order(1, 10), :deliver(0, 20), :deliver(1, 20)])
  _ = apply_all(edit real, [:recall(0), :deliver(2, 10)])
  expect real.allocated == if order == 10 { [10, 10] } else { [25, 5] }
}

// Lot A leaves Birch owed half a carton, and B undoes that, whether or not C goes out too.
test "a spare carton that's recalled wins no tie in the next shortage" {
  order = each(10, 11)
  opening = "pharmacy Ash 10; pharmacy Birch 10; deliver A 1; deliver B 19"
  good_round = "order Ash 10; order Birch {order}; deliver C 1; recall C"
  expect statement_rows("{opening}; {good_round}; order Ash 10; order Birch 10; deliver D 1")
    == ["Ash,10,11,9,9,0,-0.50", "Birch,10,10,{order},10,0,0.50"]
}

// The first pharmacy adds to every order that has reached its usual demand.
test "inflated orders change nobody's share, until a delivery leaves nobody short" (
  usual: [Few; pharmacy_count],
  steps: List<Step>,
  padding: u16,
) {
  var honest = distributor_for(:fair, usual), inflated = distributor_for(:fair, usual)
  var model = Model(usual)
  for event in events_for(steps) {
    model.apply(event)
    _ = honest.apply(event)
    _ = inflated.apply(
      if event is :order(0, cartons) and cartons >= usual[0] {
        :order(0, cartons + padding)
      } else {
        event
      }
    )
    if event is :deliver(_, _) and not model.is_anyone_short() { return }
    expect inflated.allocated == honest.allocated
  }
}

// How a pharmacy inflates, once its orders in a round add up to its usual demand.
type Padding = honest | larger_order(u8) | second_order(u8)

// Returns the events that take the place of an honest one, and applies them to the model.
fn inflate(event: Event, paddings: [Padding], edit model: Model) -> List<Event> {
  model.apply(event)
  :order(who, cartons) = event else return [event]
  if not model.has_ordered_usual(who) { return [event] }
  (:larger_order(more) | :second_order(more)) = paddings[who] else return [event]
  model.apply(:order(who, more))
  if paddings[who] is :larger_order(_) {
    [:order(who, cartons + more)]
  } else {
    [event, :order(who, more)]
  }
}

// Generated deliveries are small, so this puts a large one in the middle of a history.
fn around_a_good_round(earlier: [Step], plenty: u8, later: [Step]) -> List<Event> {
  var events = events_for(earlier + [Step.deliver(0)] + later)
  at = events_for(earlier).size
  :deliver(lot, _) = events[at] else panic("the later steps moved an earlier event")
  events[at] = :deliver(lot, plenty)
  events
}

test "in each shortage, even after a good round, inflated orders change nobody's share" (
  usual: [Few; pharmacy_count],
  paddings: [Padding; pharmacy_count],
  earlier: Steps,
  plenty: u8,
  later: Steps,
) {
  var honest = distributor_for(:fair, usual), inflated = distributor_for(:fair, usual)
  var model = Model(usual), so_far = List<Event>()
  for event in around_a_good_round(earlier, plenty, later) {
    padded = inflate(event, paddings, edit model)
    so_far.extend(padded)
    shipments = apply_all(edit inflated, padded)
    if event is :deliver(_, _) and not model.is_anyone_short() {
      // Larger orders may have had spare cartons. So the honest side starts again from here,
      // without the padding that's still on order.
      honest = distributor_for(:fair, usual)
      _ = apply_all(edit honest, so_far)
      for who in 0..pharmacy_count { _ = honest.apply(:cancel(who, 0)) }
    } else {
      expect shipments == honest.apply(event)
      expect inflated.allocated == honest.allocated
    }
  }
}

// Padding is judged from the events alone. Once a pharmacy has written orders for its usual demand,
// since the last delivery and its own last cancellation, it orders more after every event. The
// history begins in a shortage, under a ceiling, with cartons in reserve.
test "further orders at any point in a round change no share or advance while somebody is short" (
  usual: [Few; pharmacy_count],
  paddings: [Few; pharmacy_count],
  ceiling: LowCeiling,
  steps: Steps,
) {
  var opening: List<Step> = [:ceiling(ceiling), :reserve(12), :round(usual, 12)]
  for who, cartons in usual { opening.push(:order(who, cartons)) }

  var honest = distributor_for(:fair, usual), inflated = distributor_for(:fair, usual)
  var written = [0; pharmacy_count]
  for event in events_for(opening + steps) {
    shipments = (honest.apply(event), inflated.apply(event))
    if event is :deliver(_, _) and honest.demands.all(demand => demand.short == 0) { return }
    expect shipments.0 == shipments.1

    match event {
      :order(who, cartons) => written[who] += cartons
      :cancel(who, _) => written[who] = 0
      :deliver(_, _) => written.fill(0)
      else => {}
    }

    for who, more in paddings {
      if written[who] >= usual[who] { _ = inflated.apply(:order(who, more)) }
    }
  }
}

// Leaves just the cartons within usual demand, the advances, the repayments and the rounding debts.
fn within_usual(shipments: [Shipment]) -> List<Shipment> {
  shipments
    .map(shipment => Shipment { ..shipment, share: Share { ..shipment.share, beyond_usual: 0 } })
    .filter(shipment => shipment.share != Share {})
}

// Renumbers an event's lot, for a history that has one more delivery before it.
fn after_another_lot(event: Event) -> Event {
  match event {
    :deliver(lot, cartons) => :deliver(lot + 1, cartons)
    :recall(lot) => :recall(lot + 1)
    else => event
  }
}

// On both sides, a wholesaler takes whatever is spare. So both always have the same stock, and can
// be compared from the first event to the last. Its usual demand is large enough that no ceiling
// cuts its order, and is met by a first lot, so that it has no part in any shortage.
test "inflating in a good round wins no debt or priority for a later shortage" (
  usual: [Few; pharmacy_count],
  paddings: [Padding; pharmacy_count],
  earlier: Steps,
  plenty: u8,
  later: Steps,
) {
  events = around_a_good_round(earlier, plenty, later)
  delivered = events.sum(event => if event is :deliver(_, cartons) { cartons } else { 0 })
  everyone = usual.map(cartons => Int(cartons)) + [delivered]
  var honest = distributor_for(:fair, everyone), inflated = distributor_for(:fair, everyone)
  var model = Model(everyone)
  opening: List<Event> = [:order(pharmacy_count, 2 * delivered), :deliver(0, delivered)]
  for event in opening + events.map(after_another_lot) {
    shipments =
      apply_all(edit inflated, inflate(event, paddings[..] + [Padding.honest], edit model))
    expect within_usual(shipments) == within_usual(honest.apply(event))
    if model.is_anyone_short() and event is not :recall(_) {
      expect shipments.all(shipment => shipment.share.beyond_usual == 0)
    }
  }
}

// A delivery that sends out several held lots together, after any history. Before it, everybody
// orders their usual demand, and asks for an advance.
data Release {
  usual: [Few; pharmacy_count],
  earlier: Steps,
  lots: [Few; 8],
  advances: [Few; pharmacy_count],
  reserve: Few,
}

// Returns the distributor after the delivery, and the shipments. `beyond` is all that's on order
// beyond usual demand, as far as a ceiling allows.
fn Release.run(self, beyond: [Few; pharmacy_count]) -> (Distributor, List<Shipment>) {
  var real = distributor_for(:fair, @usual)
  _ = apply_all(edit real, events_for(@earlier) + [Event.reserve(Int.max_value())])
  for cartons in @lots { _ = real.apply(:deliver(real.stock.lots.size, cartons)) }
  for who, cartons in @usual {
    _ = real.apply(:cancel(who, real.demands[who].short))
    _ = apply_all(edit real, [:order(who, cartons + beyond[who]), :advance(who, @advances[who])])
  }

  release: List<Event> = [:reserve(@reserve), :deliver(real.stock.lots.size, 0)]
  shipments = apply_all(edit real, release)
  (real, shipments)
}

test "orders beyond usual demand move no usual carton, repayment or rounding debt to another lot" (
  release: Release,
  beyond: [Few; pharmacy_count],
) {
  expect within_usual(release.run(beyond).1) == release.run([0; pharmacy_count]).1
}

test "once its spare cartons are recalled, an inflated order has won nothing in the next shortage" (
  release: Release,
  beyond: [Few; pharmacy_count],
  shortage: [Few; 4],
) {
  var honest = release.run([0; pharmacy_count]).0
  var (inflated, shipments) = release.run(beyond)
  var events = List<Event>()
  for shipment in shipments {
    if shipment.share.beyond_usual > 0 { _ = events.push_unique(:recall(shipment.lot)) }
  }

  for round, delivered in shortage {
    for who, cartons in release.usual { events.push(:order(who, cartons)) }
    events.push(:deliver(honest.stock.lots.size + round, delivered))
  }

  for event in events {
    _ = (honest.apply(event), inflated.apply(event))
    if event is not :deliver(_, _) { continue }
    if honest.demands.all(demand => demand.short == 0) { return }
    expect inflated.allocated == honest.allocated
  }
}
