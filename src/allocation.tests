fn rows_for(events: Str) -> List<Text> {
  csv.rows(to_csv(history.parse(events)), ',').map(row => row.join(" "))
}

test "each movement has a row, and a share of only a fraction has none" {
  events = """
    pharmacy Big 9
    pharmacy Small 1
    reserve 2
    order Big 9
    order Small 1
    deliver A 5
    urgent Small 1
    deliver B 4
    recall A
    """
  expect rows_for(events) == [
    "round action lot pharmacy cartons",
    "1 send A Big 3",
    "1 held   2",
    "2 urgent A Small 1",
    "2 send A Big 1",
    "2 send B Big 2",
    "2 held   2",
    "3 recall A Big 3",
    "3 recall A Small 1",
    "3 recall A Big 1",
  ]
}

test "a name can't become a spreadsheet's formula or another column" {
  expect rows_for("pharmacy =a,b 1\norder =a,b 1\ndeliver A 1")[1] == "1 send A '=a,b 1"
}
