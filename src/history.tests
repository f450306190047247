test "events are read in order, past comments, blank lines and a byte-order mark" {
  text = "\u{feff}pharmacy Élm 3 # a village\r\n\n  order\tÉlm 4\n# a gap\ndeliver L1 0"
  expect parse(text) == History {
    pharmacies: [Pharmacy { name: "Élm", usual: 3 }],
    lots: ["L1"],
    events: [:order(0, 4), :deliver(0, 0)],
  }
}

expect parse("") == History {}

// Returns what's wrong with a line that follows a few good ones.
fn problem_with(line: Str) -> Problem? {
  _ = parse("pharmacy Elm 3\norder Elm 1\ndeliver L1 1\n{line}") catch bad {
    expect bad.number == 4
    return bad.problem
  }

  none
}

test "a line of the wrong shape is refused" {
  expect problem_with("sell Elm 1") == :unknown_event
  expect problem_with("pharmacy Elm Street 2") == :bad_pharmacy
  expect problem_with("order Elm") == :bad_order
  expect problem_with("cancel Elm 1") == :bad_cancel
  expect problem_with("reserve") == :bad_reserve
  expect problem_with(each("ceiling", "ceiling Elm 2", "ceiling none 2")) == :bad_ceiling
  expect problem_with("urgent Elm") == :bad_urgent
  expect problem_with("advance Elm") == :bad_advance
  expect problem_with("recall L1 1") == :bad_recall
  expect problem_with("deliver 5") == :bad_delivery
}

test "names have to be known, unique and printable" {
  expect problem_with("{each("order", "advance")} Oak 1") == :unknown_pharmacy
  expect problem_with("recall L2") == :unknown_lot
  expect problem_with("pharmacy Elm 1") == :repeated_pharmacy
  expect problem_with("deliver L1 1") == :repeated_lot
  expect problem_with("{each("pharmacy", "deliver")} a\x1bb 1") == :bad_name
}

test "cartons are whole numbers whose totals fit" {
  expect problem_with("order Elm {each("-1", "1.5", "x", "9223372036854775808")}") == :bad_cartons
  event = each("order Elm", "deliver L2")
  expect problem_with("{event} 9223372036854775806") is none
  expect problem_with("{event} 9223372036854775807") == :too_many_cartons
}

test "a ceiling is none, or a whole number of rounds from 1" {
  expect parse("ceiling 1\nceiling 9223372036854775807\nceiling none").events
    == [:ceiling(1), :ceiling(Int.max_value()), :ceiling(none)]
  rounds = each("0", "-1", "+1", "1.5", "None", "9223372036854775808")
  expect problem_with("ceiling {rounds}") == :bad_rounds
}

test "the orders' total counts them as written, whatever a ceiling would cut" {
  expect parse(
    "pharmacy Elm 0\nceiling 1\norder Elm 9223372036854775807\norder Elm 1"
  ) fails BadLine { number: 4, problem: :too_many_cartons }
}

expect parse("deliver A 1\nrecall A\nrecall A") fails BadLine {
  number: 3,
  problem: :repeated_recall,
}

test "a comment can't hide the events after a line ending that isn't LF or CR LF" {
  ending = each("\r", "\u{2028}")
  expect refused_line("pharmacy Elm 3\ndeliver A 3 # faulty{ending}recall A\n") == 2
  expect refused_line(["# January", "pharmacy Elm 3", "deliver A 3"].join(ending)) == 1
}

// These are all of Unicode's line breaks, and the CR CR LF that Python can write on Windows.
table Ending          | characters: Str | is_accepted: Bool {
  lf                  | "\n"            | true
  cr_lf               | "\r\n"          | true
  cr_cr_lf            | "\r\r\n"        | true
  cr                  | "\r"            | false
  vertical_tab        | "\x0b"          | false
  form_feed           | "\x0c"          | false
  next_line           | "\u{85}"        | false
  line_separator      | "\u{2028}"      | false
  paragraph_separator | "\u{2029}"      | false
}

type Content = event | comment | event_and_comment

test "however its lines end, a file is read whole, or refused at the first odd ending" (
  lines: List<(Content, Ending)>,
) {
  var text = "", events = List<Event>()
  for index, (content, ending) in lines {
    if content != :comment {
      text.add("reserve {index} ")
      events.push(:reserve(index))
    }

    if content != :event { text.add("# a note") }
    text.add(ending.characters)
  }

  text.add("deliver A 1")
  events.push(:deliver(0, 1))
  if lines.find_where(((_, ending)) => not ending.is_accepted) is some(index) {
    expect refused_line(text) == index + 1
  } else {
    expect parse(text).events == events
  }
}

fn refused_line(text: Str) -> Int? {
  _ = parse(text) catch bad { return bad.number }
  none
}
