// Lists, as CSV, every movement of cartons under the new division.
import csv
import ./distributor { Distributor }
import ./history { Event, History }

// Each delivery's rows end with one for all that's then held back. A recall's end with one for the
// lot's cartons that never left the warehouse, if there are any.
pub fn to_csv(history: History) -> Text {
  var writer = csv.Writer.for_people(',', [:general, :words, :words, :words, :general], :lf)
  writer.write_row(["round", "action", "lot", "pharmacy", "cartons"])

  var distributor = Distributor(:fair, history.pharmacies), round = 1
  for event in history.events {
    written_off = if event is :recall(lot) { distributor.stock.lots[lot].held } else { 0 }
    for shipment in distributor.apply(event) {
      cartons = shipment.share.cartons()
      if cartons == 0 { continue }  // This share was only a fraction.
      pharmacy = history.pharmacies[shipment.pharmacy].name
      writer.write_row([
        "{round}",
        action(event),
        history.lots[shipment.lot],
        pharmacy,
        "{cartons}",
      ])
    }

    if event is :recall(lot) and written_off > 0 {
      writer.write_row(["{round}", "write-off", history.lots[lot], "", "{written_off}"])
    }

    if event is :deliver(_, _) {
      writer.write_row(["{round}", "held", "", "", "{distributor.stock.held}"])
      round += 1
    }
  }

  writer.take_text()
}

fn action(event: Event) -> Str {
  match event {
    :deliver(_, _) => "send"
    :urgent(_, _) => "urgent"
    :advance(_, _) => "advance"
    :recall(_) => "recall"
    :order(_, _) | :cancel(_, _) | :reserve(_) => panic("this event moves no cartons")
  }
}
