// Runs generated histories on the real Python book.
import ./distributor { Method }
import ./generated { Few, Step, events_for, pharmacy_count }
import ./helpers { distributor_for }
import ./model { Model }

test "each division agrees with the model" (usual: [Few; pharmacy_count], steps: List<Step>) {
  set_time_limit(5m)  // The model looks at every carton for each lot, in each round.
  method = each(Method.all)
  var real = distributor_for(method, usual)
  var model = Model(usual, method)
  for event in events_for(steps) {
    _ = real.apply(event)
    model.apply(event)
    expect real.stock.held == model.held()
    for who, account in real.accounts() {
      expect (real.allocated[who], account.on_order, account.rounding_debt)
        == (model.allocated(who), model.on_order(who), model.rounding_debt(who))
      expect real.demands[who].advance == model.advance(who)
    }
  }
}

test "neither division loses a carton, oversupplies, hoards or sends a recalled lot" (
  method: Method,
  usual: [Few; pharmacy_count],
  steps: List<Step>,
) {
  var real = distributor_for(method, usual), waiting = List.filled(pharmacy_count, 0)
  var lots = List<Int>(), recalled = Set<Int>(), reserve = 0, ceiling: Int? = none
  for event in events_for(steps) {
    match event {
      :order(who, cartons) => {
        room = if ceiling is some(rounds) { rounds * usual[who] - waiting[who] } else { cartons }
        waiting[who] += room.clamp(0, cartons)
      }
      :cancel(who, keeping) => waiting[who] = min(waiting[who], keeping)
      :reserve(cartons) => reserve = cartons
      :ceiling(rounds) => {
        ceiling = rounds
        if rounds is some(limit) {
          for who in 0..pharmacy_count { waiting[who] = min(waiting[who], limit * usual[who]) }
        }
      }
      :urgent(_, _) | :advance(_, _) => {}
      :deliver(_, cartons) => lots.push(cartons)
      :recall(lot) => {
        lots[lot] = 0
        recalled.add(lot)
      }
    }

    for shipment in real.apply(event) {
      if event is :recall(_) {
        waiting[shipment.pharmacy] += shipment.share.cartons()
      } else {
        expect shipment.share.cartons() <= waiting[shipment.pharmacy]
        expect not recalled.has(shipment.lot)
        waiting[shipment.pharmacy] -= shipment.share.cartons()
      }
    }

    expect real.allocated.sum() + real.stock.held == lots.sum()
    expect real.accounts().map(account => Int(account.on_order)) == waiting
    if event is :deliver(_, _) { expect real.stock.held <= reserve or waiting.sum() == 0 }
  }
}
