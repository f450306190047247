// Lists, as CSV, every movement of cartons and every repayment under the new division.
import ./distributor { Distributor }
import ./history { Event, History }
import ./spreadsheet { Sheet }
import ./stock { Shipment }

// Each delivery's rows end with one for all that's then held back. A recall's end with one for the
// lot's cartons that never left the warehouse, if there are any.
pub fn to_csv(history: History) -> Text {
  var sheet = Sheet([:general, :words, :words, :words, :general])
  sheet.write_row(["round", "action", "lot", "pharmacy", "cartons"])

  var distributor = Distributor(:fair, history.pharmacies), round = 1
  for event in history.events {
    written_off = if event is :recall(lot) { distributor.stock.lots[lot].held } else { 0 }
    shipments = distributor.apply(event)
    for lot in shipments.chunks_by(shipment => shipment.lot) {
      for row in rows_for_lot(event, lot) {
        pharmacy = history.pharmacies[row.pharmacy].name
        sheet.write_row([
          "{round}",
          row.action,
          history.lots[lot[0].lot],
          pharmacy,
          "{row.cartons}",
        ])
      }
    }

    if event is :recall(lot) and written_off > 0 {
      sheet.write_row(["{round}", "write-off", history.lots[lot], "", "{written_off}"])
    }

    if event is :deliver(_, _) {
      sheet.write_row(["{round}", "held", "", "", "{distributor.stock.held}"])
      round += 1
    }
  }

  sheet.take_text()
}

data Row { action: Str, pharmacy: Size, cartons: Int }

// A division's repayments come first. A recall undoes them without a row.
fn rows_for_lot(event: Event, shipments: [Shipment]) -> List<Row> {
  var rows = List<Row>()
  for Shipment { pharmacy, share, .. } in shipments {
    if share.repaid > 0 and event is not :recall(_) {
      rows.push(Row { action: "repay", pharmacy, cartons: share.repaid })
    }
  }

  for Shipment { pharmacy, share, .. } in shipments {
    if share.cartons() == 0 { continue }  // It has only a rounding debt or a repayment.
    rows.push(Row { action: action(event), pharmacy, cartons: share.cartons() })
  }

  rows
}

fn action(event: Event) -> Str {
  match event {
    :deliver(_, _) => "send"
    :urgent(_, _) => "urgent"
    :advance(_, _) => "advance"
    :recall(_) => "recall"
    :order(_, _) | :cancel(_, _) | :reserve(_) | :ceiling(_) => panic("this event moves no cartons")
  }
}
