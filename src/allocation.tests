// Tests the rows that `allocate` prints. names.tests has how it writes names.
import csv
import ./generated { Few, Steps, events_for, file_for, pharmacy_count }
import ./helpers { allocation_rows }
import ./model { Model }

test "each movement has a row, and a share of only a fraction has none" {
  events = """
    pharmacy Big 9
    pharmacy Small 1
    reserve 2
    order Big 9
    order Small 1
    deliver A 5
    urgent Small 1
    deliver B 4
    recall A
    """
  expect allocation_rows(events) == [
    "1,send,A,Big,3",
    "1,held,,,2",
    "2,urgent,A,Small,1",
    "2,send,A,Big,1",
    "2,send,B,Big,2",
    "2,held,,,2",
    "3,recall,A,Big,3",
    "3,recall,A,Small,1",
    "3,recall,A,Big,1",
  ]
}

test "a recall lists the lot's cartons that were still held back" {
  expect allocation_rows("pharmacy Elm 5\nreserve 6\norder Elm 5\ndeliver A 10\nrecall A") == [
    "1,send,A,Elm,4",
    "1,held,,,6",
    "2,recall,A,Elm,4",
    "2,write-off,A,,6",
  ]
}

test "the rows are the cartons that moved in the model" (
  usual: [Few; pharmacy_count],
  steps: Steps,
) {
  events = events_for(steps)
  var model = Model(usual), round = 1
  var expected = List<Text>()
  var sent = List<Text>()  // The last three columns of each row that sent something.
  for event in events {
    was = copy model
    model.apply(event)
    verb = match event {
      :urgent(_, _) => "urgent"
      :advance(_, _) => "advance"
      else => "send"
    }

    for lot in 0..round {
      for who in 0..pharmacy_count {
        repaid = model.repaid_from(lot, who) - was.repaid_from(lot, who)
        if repaid > 0 { expected.push("{round},repay,L{lot},P{who},{repaid}") }
      }

      for who in 0..pharmacy_count {
        gained = model.allocated_from(lot, who) - was.allocated_from(lot, who)
        if gained <= 0 { continue }
        movement = "L{lot},P{who},{gained}"
        expected.push("{round},{verb},{movement}")
        sent.push(movement)
      }
    }

    if event is :recall(lot) {
      for movement in sent {
        if movement.starts_with("L{lot},") { expected.push("{round},recall,{movement}") }
      }

      written_off = was.held() - model.held()
      if written_off > 0 { expected.push("{round},write-off,L{lot},,{written_off}") }
    }

    if event is :deliver(_, _) {
      expected.push("{round},held,,,{model.held()}")
      round += 1
    }
  }

  expect allocation_rows(file_for(usual, events)) == expected
}

// Keeps the warehouse's count of each lot from the deliveries and the printed rows alone.
test "the rows account for every carton that was delivered" (
  usual: [Few; pharmacy_count],
  steps: Steps,
) {
  events = events_for(steps)
  delivered =
    events.filter_map(event => if event is :deliver(_, cartons) { Int(cartons) } else { none })
  var in_warehouse = copy delivered, at_pharmacies = List.filled(delivered.size, 0)
  for row in csv.rows(to_csv(history.parse(file_for(usual, events))), ',')[1..] {
    round = row[0].to_int() else panic("a round is a number")
    cartons = row[4].to_int() else panic("cartons are a number")
    if row[1] == "held" {
      expect cartons == in_warehouse[..round].sum()
      continue
    }

    lot = row[2].trim_prefix("L").to_int() else panic("a lot is L and a number")
    match row[1] {
      "send" | "urgent" | "advance" => {
        in_warehouse[lot] -= cartons
        at_pharmacies[lot] += cartons
      }
      "repay" => {}
      "recall" => at_pharmacies[lot] -= cartons
      "write-off" => in_warehouse[lot] -= cartons
      else => panic("an unknown action")
    }

    expect in_warehouse[lot] >= 0 and at_pharmacies[lot] >= 0
  }

  for event in events {
    if event is :recall(lot) { expect (in_warehouse[lot], at_pharmacies[lot]) == (0, 0) }
  }
}
