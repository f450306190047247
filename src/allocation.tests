import csv
import ./generated { Few, Steps, events_for, file_for, pharmacy_count }
import ./helpers { allocation_rows }
import ./model { Model }

test "each movement has a row, and a share of only a fraction has none" {
  events = """
    pharmacy Big 9
    pharmacy Small 1
    reserve 2
    order Big 9
    order Small 1
    deliver A 5
    urgent Small 1
    deliver B 4
    recall A
    """
  expect allocation_rows(events) == [
    "1,send,A,Big,3",
    "1,held,,,2",
    "2,urgent,A,Small,1",
    "2,send,A,Big,1",
    "2,send,B,Big,2",
    "2,held,,,2",
    "3,recall,A,Big,3",
    "3,recall,A,Small,1",
    "3,recall,A,Big,1",
  ]
}

test "a recall lists the lot's cartons that were still held back" {
  expect allocation_rows("pharmacy Elm 5\nreserve 6\norder Elm 5\ndeliver A 10\nrecall A") == [
    "1,send,A,Elm,4",
    "1,held,,,6",
    "2,recall,A,Elm,4",
    "2,write-off,A,,6",
  ]
}

test "a tie goes to the pharmacy that was added first, within usual demand or beyond it" {
  usual = each(5, 0)
  events = """
    pharmacy Ash {usual}
    pharmacy Birch {usual}
    pharmacy Cedar {usual}
    order Ash 5
    order Birch 5
    order Cedar 5
    deliver L1 4
    """
  expect allocation_rows(events)
    == ["1,send,L1,Ash,2", "1,send,L1,Birch,1", "1,send,L1,Cedar,1", "1,held,,,0"]
}

test "a pharmacy that usually takes 1 and orders once gets its carton in round 6" {
  var events = "pharmacy Big 100\npharmacy Small 1\norder Small 1\n"
  var expected = List<Text>()
  for round in 1..=6 { events.add("order Big 100\ndeliver L{round} 10\n") }
  for round in 1..=5 {
    expected.append(["{round},send,L{round},Big,10", "{round},held,,,0"])
  }

  expected.append(["6,send,L6,Big,9", "6,send,L6,Small,1", "6,held,,,0"])
  expect allocation_rows(events) == expected
}

test "a newcomer and a pharmacy that tops its order up get the same share as the rest" {
  events = """
    pharmacy Ash 10
    pharmacy Birch 10
    order Ash 10
    order Birch 10
    deliver L1 10
    order Ash 5
    order Birch 10
    deliver L2 10
    pharmacy Cedar 10
    order Cedar 10
    order Ash 5
    order Birch 10
    deliver L3 12
    """
  expect allocation_rows(events) == [
    "1,send,L1,Ash,5",
    "1,send,L1,Birch,5",
    "1,held,,,0",
    "2,send,L2,Ash,5",
    "2,send,L2,Birch,5",
    "2,held,,,0",
    "3,send,L3,Ash,4",
    "3,send,L3,Birch,4",
    "3,send,L3,Cedar,4",
    "3,held,,,0",
  ]
}

test "a share stops at what's awaited within usual demand, and the rest is shared afresh" {
  events = """
    pharmacy Ash 10
    pharmacy Birch 10
    pharmacy Cedar 20
    pharmacy Elm 10
    pharmacy Fir 50
    order Ash 1
    order Birch 4
    order Cedar 20
    order Elm 60
    deliver L1 20
    """
  expect allocation_rows(events) == [
    "1,send,L1,Ash,1",
    "1,send,L1,Birch,4",
    "1,send,L1,Cedar,10",
    "1,send,L1,Elm,5",
    "1,held,,,0",
  ]
}

test "shares by usual demand work with a reserve, an urgent request and a recall" {
  events = """
    pharmacy Big 7
    pharmacy Small 3
    reserve 2
    order Big 7
    order Small 3
    deliver L1 7
    urgent Big 1
    recall L1
    order Big 7
    deliver L2 7
    reserve 0
    order Small 3
    deliver L3 0
    """
  expect allocation_rows(events) == [
    "1,send,L1,Big,3",
    "1,send,L1,Small,2",
    "1,held,,,2",
    "2,urgent,L1,Big,1",
    "2,recall,L1,Big,3",
    "2,recall,L1,Small,2",
    "2,recall,L1,Big,1",
    "2,write-off,L1,,1",
    "2,send,L2,Big,3",
    "2,send,L2,Small,2",
    "2,held,,,2",
    "3,send,L2,Big,2",
    "3,held,,,0",
  ]
}

test "usual demands may add up to more than the largest number of cartons" {
  events = """
    pharmacy Ash 9000000000000000000
    pharmacy Birch 9000000000000000000
    pharmacy Cedar 4500000000000000000
    order Ash 10
    order Birch 10
    order Cedar 10
    deliver L1 10
    """
  expect allocation_rows(events) == [
    "1,send,L1,Ash,4",
    "1,send,L1,Birch,4",
    "1,send,L1,Cedar,2",
    "1,held,,,0",
  ]
}

test "cartons beyond usual demand still go by the orders, and aren't charged to the next share" {
  events = """
    pharmacy Ash 10
    pharmacy Birch 5
    order Ash 20
    order Birch 35
    deliver L1 23
    order Ash 6
    order Birch 5
    deliver L2 6
    """
  expect allocation_rows(events) == [
    "1,send,L1,Ash,12",
    "1,send,L1,Birch,11",
    "1,held,,,0",
    "2,send,L2,Ash,4",
    "2,send,L2,Birch,2",
    "2,held,,,0",
  ]
}

test "a name can't become a spreadsheet's formula or another column" {
  expect allocation_rows("pharmacy =a,b 1\norder =a,b 1\ndeliver A 1")[0]
    == `"1","send","A","'=a,b","1"`
}

test "the rows are the cartons that moved in the model" (
  usual: [Few; pharmacy_count],
  steps: Steps,
) {
  events = events_for(steps)
  var model = Model(usual), round = 1
  var expected = List<Text>()
  var sent = List<Text>()  // The last three columns of each row that sent something.
  for event in events {
    was = copy model
    model.apply(event)
    verb = match event {
      :urgent(_, _) => "urgent"
      :advance(_, _) => "advance"
      else => "send"
    }

    for lot in 0..round {
      for who in 0..pharmacy_count {
        repaid = model.repaid_from(lot, who) - was.repaid_from(lot, who)
        if repaid > 0 { expected.push("{round},repay,L{lot},P{who},{repaid}") }
      }

      for who in 0..pharmacy_count {
        gained = model.allocated_from(lot, who) - was.allocated_from(lot, who)
        if gained <= 0 { continue }
        movement = "L{lot},P{who},{gained}"
        expected.push("{round},{verb},{movement}")
        sent.push(movement)
      }
    }

    if event is :recall(lot) {
      for movement in sent {
        if movement.starts_with("L{lot},") { expected.push("{round},recall,{movement}") }
      }

      written_off = was.held() - model.held()
      if written_off > 0 { expected.push("{round},write-off,L{lot},,{written_off}") }
    }

    if event is :deliver(_, _) {
      expected.push("{round},held,,,{model.held()}")
      round += 1
    }
  }

  expect allocation_rows(file_for(usual, events)) == expected
}

// Keeps the warehouse's count of each lot from the deliveries and the printed rows alone.
test "the rows account for every carton that was delivered" (
  usual: [Few; pharmacy_count],
  steps: Steps,
) {
  events = events_for(steps)
  delivered =
    events.filter_map(event => if event is :deliver(_, cartons) { Int(cartons) } else { none })
  var in_warehouse = copy delivered, at_pharmacies = List.filled(delivered.size, 0)
  for row in csv.rows(to_csv(history.parse(file_for(usual, events))), ',')[1..] {
    round = row[0].to_int() else panic("a round is a number")
    cartons = row[4].to_int() else panic("cartons are a number")
    if row[1] == "held" {
      expect cartons == in_warehouse[..round].sum()
      continue
    }

    lot = row[2].trim_prefix("L").to_int() else panic("a lot is L and a number")
    match row[1] {
      "send" | "urgent" | "advance" => {
        in_warehouse[lot] -= cartons
        at_pharmacies[lot] += cartons
      }
      "repay" => {}
      "recall" => at_pharmacies[lot] -= cartons
      "write-off" => in_warehouse[lot] -= cartons
      else => panic("an unknown action")
    }

    expect in_warehouse[lot] >= 0 and at_pharmacies[lot] >= 0
  }

  for event in events {
    if event is :recall(lot) { expect (in_warehouse[lot], at_pharmacies[lot]) == (0, 0) }
  }
}
