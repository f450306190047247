// Lists, as CSV, where each pharmacy stands after the last event, under the new division.
import ./book { millionths_per_carton }
import ./distributor { Distributor }
import ./history { History }
import ./spreadsheet { Cell, Sheet }

pub fn to_csv(history: History) -> Text {
  var distributor = Distributor(:fair, history.pharmacies)
  for event in history.events { _ = distributor.apply(event) }

  names = spreadsheet.name_cells(history.pharmacy_names())
  var sheet = Sheet("pharmacy,usual,sent,on_order,short,advance,fraction", :cell_only)
  for pharmacy, account in distributor.accounts() {
    demand = distributor.demands[pharmacy]
    sheet.write_row([
      names[pharmacy],
      Cell.plain("{account.usual}"),
      Cell.plain("{distributor.allocated[pharmacy]}"),
      Cell.plain("{account.on_order}"),
      Cell.plain("{demand.short}"),
      Cell.plain("{demand.advance}"),
      Cell.plain("{in_cartons(account.rounding_debt)}"),
    ])
  }

  sheet.into_text()
}

type Hundredths = Decimal(2)

fn in_cartons(millionths: Int) -> Hundredths {
  Hundredths.from_ratio(millionths, millionths_per_carton, :half_up)
    else panic("there are fewer hundredths than millionths")
}
