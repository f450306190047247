// Reads a file of events. Each line is one event, and # begins a comment.
import ./book { Cartons }

pub data Pharmacy { name: Text, usual: Cartons }

// A ceiling limits each back order to this many times the pharmacy's usual demand.
pub type Rounds = Int where it >= 1

// Pharmacies and lots are named by their positions in the History's lists.
pub type Event =
  | order(pharmacy: Size, cartons: Cartons)
  | deliver(lot: Size, cartons: Cartons)
  | cancel(pharmacy: Size, keeping: Cartons)
  | reserve(cartons: Cartons)
  | ceiling(rounds: Rounds?)
  | urgent(pharmacy: Size, cartons: Cartons)
  | advance(pharmacy: Size, cartons: Cartons)
  | recall(lot: Size)

// The cartons in each delivery, in order.
pub spec fn deliveries(events: [Event]) -> [Int] {
  events.flat_map(event => if event is :deliver(_, cartons) { [Int(cartons)] } else { [] })
}

pub data History {
  pharmacies: List<Pharmacy> = [],
  lots: List<Text> = [],
  events: List<Event> = [],
}

pub fn History.pharmacy_names(self) -> List<Str> { @pharmacies.map(pharmacy => pharmacy.name[..]) }

pub table Problem   | message: Str {
  unknown_event     | "expected pharmacy, order, cancel, deliver, reserve, ceiling, urgent, advance or recall"
  bad_pharmacy      | "expected: pharmacy NAME USUAL"
  bad_order         | "expected: order PHARMACY CARTONS"
  bad_cancel        | "expected: cancel PHARMACY, or cancel PHARMACY keep CARTONS"
  bad_delivery      | "expected: deliver LOT CARTONS"
  bad_reserve       | "expected: reserve CARTONS"
  bad_ceiling       | "expected: ceiling ROUNDS, or ceiling none"
  bad_urgent        | "expected: urgent PHARMACY CARTONS"
  bad_advance       | "expected: advance PHARMACY CARTONS"
  bad_recall        | "expected: recall LOT"
  bad_cartons       | "cartons have to be a whole number from 0 to 2^63 - 1"
  bad_rounds        | "a ceiling has to be none, or a whole number from 1 to 2^63 - 1"
  bad_name          | "a name can't contain control characters"
  bad_line_ending   | "a line has to end with LF or CR LF"
  too_many_cartons  | "the orders or the deliveries add up to more than 2^63 - 1 cartons"
  unknown_pharmacy  | "no earlier line adds that pharmacy"
  unknown_lot       | "no earlier line delivers that lot"
  repeated_pharmacy | "an earlier line adds that pharmacy"
  repeated_lot      | "an earlier delivery has that lot's name"
  repeated_recall   | "an earlier line recalls that lot"
}

pub data BadLine { number: Int, problem: Problem }

// Every later sum of cartons is at most `ordered` or `delivered`, so it fits in an Int if they do.
type Reader {
  history: History = History {},
  pharmacy_ids: Map<Text, Size> = Map(),
  lot_ids: Map<Text, Size> = Map(),
  recalled: Set<Size> = Set(),
  ordered: Cartons = 0,
  delivered: Cartons = 0,
}

pub fn parse(text: Str) -> History {
  var reader = Reader {}
  for index, line in text.trim_prefix("\u{feff}").lines() {
    reader.read(words_in(line)) catch problem { fail BadLine { number: index + 1, problem } }
  }

  take reader.history
}

fn words_in(line: Str) -> List<Str> {
  // An editor may show what follows as a line of its own, which a comment would silently swallow.
  if line.trim().chars.any(is_line_break) { fail Problem.bad_line_ending }

  (event, _) = line.cut('#')
  event.words().list()
}

fn is_line_break(char: Char) -> Bool {
  char is '\r' | '\x0b' | '\x0c' | '\u{85}' | '\u{2028}' | '\u{2029}'
}

fn Reader.read(edit self, words: [Str]) {
  match words {
    [] => {}
    ["pharmacy", name, usual] => @add_pharmacy(name, parse_cartons(usual))
    ["order", name, cartons] => @add_order(@pharmacy_named(name), parse_cartons(cartons))
    ["deliver", lot, cartons] => @add_delivery(lot, parse_cartons(cartons))
    ["cancel", name] => @history.events.push(:cancel(@pharmacy_named(name), 0))
    ["cancel", name, "keep", cartons] => {
      @history.events.push(:cancel(@pharmacy_named(name), parse_cartons(cartons)))
    }
    ["reserve", cartons] => @history.events.push(:reserve(parse_cartons(cartons)))
    ["ceiling", "none"] => @history.events.push(:ceiling(none))
    ["ceiling", rounds] => @history.events.push(:ceiling(parse_rounds(rounds)))
    ["urgent", name, cartons] => {
      @history.events.push(:urgent(@pharmacy_named(name), parse_cartons(cartons)))
    }
    ["advance", name, cartons] => {
      @history.events.push(:advance(@pharmacy_named(name), parse_cartons(cartons)))
    }
    ["recall", lot] => @add_recall(lot)
    ["pharmacy", ..] => fail Problem.bad_pharmacy
    ["order", ..] => fail Problem.bad_order
    ["deliver", ..] => fail Problem.bad_delivery
    ["cancel", ..] => fail Problem.bad_cancel
    ["reserve", ..] => fail Problem.bad_reserve
    ["ceiling", ..] => fail Problem.bad_ceiling
    ["urgent", ..] => fail Problem.bad_urgent
    ["advance", ..] => fail Problem.bad_advance
    ["recall", ..] => fail Problem.bad_recall
    else => fail Problem.unknown_event
  }
}

fn Reader.add_pharmacy(edit self, name: Str, usual: Cartons) {
  check_name(name)
  if @pharmacy_ids.has(name) { fail Problem.repeated_pharmacy }
  @pharmacy_ids[name] = @history.pharmacies.size
  @history.pharmacies.push(Pharmacy { name, usual })
}

fn Reader.add_order(edit self, pharmacy: Size, cartons: Cartons) {
  @ordered = @ordered.checked_add(cartons) else fail Problem.too_many_cartons
  @history.events.push(:order(pharmacy, cartons))
}

fn Reader.add_delivery(edit self, name: Str, cartons: Cartons) {
  check_name(name)
  if @lot_ids.has(name) { fail Problem.repeated_lot }
  @delivered = @delivered.checked_add(cartons) else fail Problem.too_many_cartons
  lot = @history.lots.size
  @lot_ids[name] = lot
  @history.lots.push(name)
  @history.events.push(:deliver(lot, cartons))
}

fn Reader.add_recall(edit self, name: Str) {
  lot = @lot_ids.get(name) else fail Problem.unknown_lot
  if @recalled.has(lot) { fail Problem.repeated_recall }
  @recalled.add(lot)
  @history.events.push(:recall(lot))
}

fn Reader.pharmacy_named(self, name: Str) -> Size {
  @pharmacy_ids.get(name) else fail Problem.unknown_pharmacy
}

fn check_name(name: Str) {
  if name.chars.any(char => char.is_unsafe_to_print()) { fail Problem.bad_name }
}

fn parse_cartons(word: Str) -> Cartons {
  number = word.parse_digits(10) else fail Problem.bad_cartons
  Cartons.of(number) else fail Problem.bad_cartons
}

fn parse_rounds(word: Str) -> Rounds {
  number = word.parse_digits(10) else fail Problem.bad_rounds
  Rounds.of(number) else fail Problem.bad_rounds
}
