// Tests the rows that `statement` prints. names.tests has how it writes names.
import ./generated { Few, Steps, events_for, file_for, pharmacy_count }
import ./helpers { statement_rows }
import ./model { Model }

test "a statement shows what's sent, awaited and owed, and a credit" {
  events = """
    pharmacy Ash 10
    pharmacy Birch 10
    pharmacy Cedar 12
    pharmacy Elm 0
    reserve 4
    deliver L1 4
    order Ash 10
    order Birch 25
    order Cedar 12
    order Elm 3
    advance Ash 4
    deliver L2 22
    advance Birch 3
    recall L1
    """
  expect statement_rows(events) == [
    "Ash,10,3,7,7,-4,-0.13",
    "Birch,10,10,15,0,3,-0.13",
    "Cedar,12,8,4,4,0,0.25",
    "Elm,0,0,3,0,0,0.00",
  ]
}

test "a fraction's halves are rounded away from zero, and there's no negative zero" {
  (millionths, text) =
    each((5_000, "0.01"), (124_999, "0.12"), (125_000, "0.13"), (1_995_000, "2.00"))
  expect "{in_cartons(millionths)}" == text
  expect "{in_cartons(-millionths)}" == "-{text}"
  expect "{in_cartons(each(-4_999, -1, 0, 4_999))}" == "0.00"
}

test "each row is where the pharmacy stands in the model" (
  usual: [Few; pharmacy_count],
  steps: Steps,
) {
  events = events_for(steps)
  var model = Model(usual)
  for event in events { model.apply(event) }
  expect statement_rows(file_for(usual, events)) == List.filled_by(pharmacy_count, who => {
    cartons = "{model.allocated(who)},{model.on_order(who)},{model.short(who)}"
    "P{who},{usual[who]},{cartons},{model.advance(who)},{in_cartons(model.rounding_debt(who))}"
  })
}
