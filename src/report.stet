// Lays out a comparison for people to read.
import unicode { Align }
import ./book { Cartons }
import ./history { History }
import ./replay { Comparison }

pub fn summary(history: History, comparison: Comparison) -> Text {
  legacy = comparison.legacy
  fair = comparison.fair
  usual_total = history.pharmacies.sum(pharmacy => i128(pharmacy.usual))
  legacy_total = legacy.allocated.sum()
  fair_total = fair.allocated.sum()
  divergences = List.filled_by(history.pharmacies.size, index => comparison.divergence(index))

  var rows: List<List<Text>> = [
    ["Pharmacy", "Usual", "Share", "Old", "Share", "New", "Share", "Diverged"],
  ]
  for index, pharmacy in history.pharmacies {
    rows.push([
      pharmacy.name,
      "{pharmacy.usual}",
      percentage(pharmacy.usual, usual_total),
      "{legacy.allocated[index]}",
      percentage(legacy.allocated[index], legacy_total),
      "{fair.allocated[index]}",
      percentage(fair.allocated[index], fair_total),
      if divergences[index] is some(round) { "round {round}" } else { "never" },
    ])
  }

  rows.push([])
  rows.push(total_row("Allocated", legacy_total, fair_total))
  rows.push(total_row("Held back", legacy.stock.held, fair.stock.held))
  rows.push(total_row("Recalled", legacy.stock.recalled(), fair.stock.recalled()))
  rows.push(total_row("Received", legacy.stock.received(), fair.stock.received()))

  verdict = if divergences.filter_map(round => round).min() is some(round) {
    when = if history.lots.get(round - 1) is some(lot) {
      "with lot {lot}"
    } else {
      "after the last delivery"
    }

    "The old and new divisions diverged in round {round}, {when}."
  } else {
    "The old and new divisions never diverged."
  }

  "{format(rows)}\n{verdict}\n"
}

// Has a row for each round, and a column for each pharmacy.
pub fn by_round(history: History, comparison: Comparison) -> Text {
  var heading: List<Text> = ["Round", "Lot"]
  heading.append(history.pharmacies.map(pharmacy => pharmacy.name))
  var rows: List<List<Text>> = [heading]
  for index, legacy in comparison.legacy.rounds {
    fair = comparison.fair.rounds[index]
    var row: List<Text> = ["{index + 1}", history.lots[index]]
    for pharmacy, cartons in legacy { row.push("{cartons}/{fair[pharmacy]}") }
    rows.push(row)
  }

  "Cartons so far, old/new:\n{format(rows)}"
}

fn total_row(label: Str, legacy: Cartons, fair: Cartons) -> List<Text> {
  [label, "", "", "{legacy}", "", "{fair}"]
}

// Rounds to the nearest tenth of a percent.
fn percentage(part: Cartons, whole: i128) -> Text {
  if whole == 0 { return "-" }
  tenths = (i128(part) * 2000 + whole) / (whole * 2)
  "{tenths / 10}.{tenths % 10}%"
}

// The first column is aligned left, and the others right.
fn format(rows: [List<Text>]) -> Text {
  unicode.format_table(rows, List.filled_by(rows[0].size, column => if column == 0 {
    Align.left
  } else {
    Align.right
  }))
}

expect percentage(0, 0) == "-"
expect percentage(2, 3) == "66.7%"
expect percentage(1, 2000) == "0.1%"
expect percentage(Int.max_value(), Int.max_value()) == "100.0%"
