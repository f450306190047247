import ./distributor { Method }
import ./generated { Few, Steps, events_for, file_for, pharmacy_count }
import ./history { Event }
import ./model { Model }

// Returns the model after each delivery, and then after the last event.
fn model_rounds(method: Method, usual: [Few], events: [Event]) -> List<Model> {
  var model = Model(usual, method), rounds = List<Model>()
  for event in events {
    model.apply(event)
    if event is :deliver(_, _) { rounds.push(model) }
  }

  rounds + [model]
}

fn unpadded_lines(text: Str) -> List<Text> {
  text.lines().map(line => line.words().list().join(" "))
}

test "a replay prints the model's totals, and the first round in which they differ" (
  usual: [Few; pharmacy_count],
  steps: Steps,
) {
  events = events_for(steps)
  legacy = model_rounds(:legacy, usual, events)
  fair = model_rounds(:fair, usual, events)
  parsed = history.parse(file_for(usual, events))
  comparison = replay.compare(parsed)
  expect unpadded_lines(by_round(parsed, comparison)) == expected_rounds(legacy, fair)
  expect unpadded_lines(summary(parsed, comparison))
    == expected_pharmacies(usual, legacy, fair)
      + expected_totals(legacy[legacy.size - 1], fair[fair.size - 1])
      + [expected_verdict(legacy, fair)]
}

fn expected_rounds(legacy: [Model], fair: [Model]) -> List<Text> {
  var lines: List<Text> = ["Cartons so far, old/new:", "Round Lot P0 P1 P2"]
  for at in 0..fair.size - 1 {
    cells =
      List.filled_by(pharmacy_count, who => "{legacy[at].allocated(who)}/{fair[at].allocated(who)}")
    lines.push("{at + 1} L{at} {cells.join(" ")}")
  }

  lines
}

fn totals(model: Model) -> List<Int> { List.filled_by(pharmacy_count, who => model.allocated(who)) }

fn expected_pharmacies(usual: [Few], legacy: [Model], fair: [Model]) -> List<Text> {
  last = fair.size - 1
  columns = [usual.map(cartons => Int(cartons)), totals(legacy[last]), totals(fair[last])]
  var lines: List<Text> = ["Pharmacy Usual Share Old Share New Share Diverged"]
  for who in 0..pharmacy_count {
    var diverged = "never"
    for at in reverse 0..fair.size {
      if legacy[at].allocated(who) != fair[at].allocated(who) { diverged = "round {at + 1}" }
    }

    cells = columns.map(column => "{column[who]} {percentage(column[who], column.sum())}")
    lines.push("P{who} {cells.join(" ")} {diverged}")
  }

  lines
}

fn expected_totals(legacy: Model, fair: Model) -> List<Text> {
  [
    "",
    "Allocated {totals(legacy).sum()} {totals(fair).sum()}",
    "Held back {legacy.held()} {fair.held()}",
    "Recalled {legacy.recalled()} {fair.recalled()}",
    "Received {legacy.received()} {fair.received()}",
    "",
  ]
}

fn expected_verdict(legacy: [Model], fair: [Model]) -> Text {
  for at in 0..fair.size {
    if totals(legacy[at]) == totals(fair[at]) { continue }
    when = if at == fair.size - 1 { "after the last delivery" } else { "with lot L{at}" }
    return "The old and new divisions diverged in round {at + 1}, {when}."
  }

  "The old and new divisions never diverged."
}
