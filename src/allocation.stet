// Lists, as CSV, every movement of cartons and every repayment under the new division.
import ./distributor { Distributor }
import ./history { Event, History }
import ./spreadsheet { Cell, Sheet }
import ./stock { Shipment }

data Row { action: Str, lot: Size? = none, pharmacy: Size? = none, cartons: Int }

pub fn to_csv(history: History) -> Text {
  lots = spreadsheet.name_cells(history.lots)
  pharmacies = spreadsheet.name_cells(history.pharmacy_names())
  var sheet = Sheet("round,action,lot,pharmacy,cartons", :whole_row)
  var distributor = Distributor(:fair, history.pharmacies), round = 1
  for event in history.events {
    for row in apply_and_list(edit distributor, event) {
      sheet.write_row([
        Cell.plain("{round}"),
        Cell.plain(row.action),
        if row.lot is some(lot) { lots[lot] } else { Cell.plain("") },
        if row.pharmacy is some(pharmacy) { pharmacies[pharmacy] } else { Cell.plain("") },
        Cell.plain("{row.cartons}"),
      ])
    }

    if event is :deliver(_, _) { round += 1 }
  }

  sheet.into_text()
}

// Each delivery's rows end with one for all that's then held back. A recall's end with one for the
// lot's cartons that never left the warehouse, if there are any.
fn apply_and_list(edit distributor: Distributor, event: Event) -> List<Row> {
  written_off = if event is :recall(lot) { distributor.stock.lots[lot].held } else { 0 }
  shipments = distributor.apply(event)
  var rows = List<Row>()
  for from_lot in shipments.chunks_by(shipment => shipment.lot) {
    rows.append(rows_for_lot(event, from_lot))
  }

  if event is :recall(lot) and written_off > 0 {
    rows.push(Row { action: "write-off", lot, cartons: written_off })
  }

  if event is :deliver(_, _) {
    rows.push(Row { action: "held", cartons: distributor.stock.held })
  }

  rows
}

// A division's repayments come first. A recall undoes them without a row.
fn rows_for_lot(event: Event, shipments: [Shipment]) -> List<Row> {
  var rows = List<Row>()
  for Shipment { lot, pharmacy, share, .. } in shipments {
    if share.repaid > 0 and event is not :recall(_) {
      rows.push(Row { action: "repay", lot, pharmacy, cartons: share.repaid })
    }
  }

  for Shipment { lot, pharmacy, share, .. } in shipments {
    if share.cartons() == 0 { continue }  // It has only a rounding debt or a repayment.
    rows.push(Row { action: action(event), lot, pharmacy, cartons: share.cartons() })
  }

  rows
}

fn action(event: Event) -> Str {
  match event {
    :deliver(_, _) => "send"
    :urgent(_, _) => "urgent"
    :advance(_, _) => "advance"
    :recall(_) => "recall"
    :order(_, _) | :cancel(_, _) | :reserve(_) | :ceiling(_) => panic("this event moves no cartons")
  }
}
