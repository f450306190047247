// Lists, as CSV, where each pharmacy stands after the last event, under the new division.
import ./book { millionths_per_carton }
import ./distributor { Distributor }
import ./history { History }
import ./spreadsheet { Sheet }

pub fn to_csv(history: History) -> Text {
  var distributor = Distributor(:fair, history.pharmacies)
  for event in history.events { _ = distributor.apply(event) }

  var output = "pharmacy,usual,sent,on_order,short,advance,fraction\n"
  for pharmacy, account in distributor.accounts() {
    demand = distributor.demands[pharmacy]
    cells = [
      name_cell(history.pharmacies[pharmacy].name),
      "{account.usual}",
      "{distributor.allocated[pharmacy]}",
      "{account.on_order}",
      "{demand.short}",
      "{demand.advance}",
      "{in_cartons(account.rounding_debt)}",
    ]
    output.add("{cells.join(",")}\n")
  }

  output
}

// The Sheet is given only the name, since it would quote every cell beside a negative number.
fn name_cell(name: Str) -> Text {
  var sheet = Sheet([:words])
  sheet.write_row([name])
  sheet.take_text().trim_suffix("\n")
}

type Hundredths = Decimal(2)

fn in_cartons(millionths: Int) -> Hundredths {
  Hundredths.from_ratio(millionths, millionths_per_carton, :half_up)
    else panic("there are fewer hundredths than millionths")
}
