// Replays one history through both divisions, each with a Python book of its own.
import ./book { Cartons }
import ./distributor { Distributor, Method }
import ./history { History, deliveries }
import ./stock { Stock }

// `rounds` has each pharmacy's cartons so far, after each delivery. `allocated` has them after the
// last event.
pub type Run {
  pub readonly rounds: List<List<Cartons>>,
  pub readonly allocated: List<Cartons>,
  pub readonly stock: Stock,
}
  claim @stock.accounts_for(@allocated)

pub type Comparison { pub readonly legacy: Run, pub readonly fair: Run }
  claim @legacy.rounds.size == @fair.rounds.size

pub fn compare(history: History) -> Comparison {
  Comparison { legacy: run(history, :legacy), fair: run(history, :fair) }
}

fn run(history: History, method: Method) -> Run {
  claim result.stock.lot_sizes() == deliveries(history.events)
  claim result.rounds.size == result.stock.lots.size

  var distributor = Distributor(method, history.pharmacies), rounds = List<List<Cartons>>()
  for event in history.events {
    _ = distributor.apply(event)
    if event is :deliver(_, _) { rounds.push(distributor.allocated) }
  }

  Run { rounds, allocated: distributor.allocated, stock: distributor.stock }
}

// Returns the first round, counting from 1, after which the pharmacy's two totals differ. Events
// after the last delivery count as one more round.
pub fn Comparison.divergence(self, pharmacy: Size) -> Int? {
  spec last = @legacy.rounds.size + 1
  claim if result is some(round) { 1 <= round <= last and @differs(pharmacy, round) }
  claim every round in 1..(result else last + 1) { not @differs(pharmacy, round) }

  for index, legacy in @legacy.rounds {
    if legacy[pharmacy] != @fair.rounds[index][pharmacy] { return index + 1 }
  }

  if @legacy.allocated[pharmacy] != @fair.allocated[pharmacy] { return @legacy.rounds.size + 1 }
  none
}

pub spec fn Comparison.differs(self, pharmacy: Int, round: Int) -> Bool {
  @legacy.total_after(round, pharmacy) != @fair.total_after(round, pharmacy)
}

pub spec fn Run.total_after(self, round: Int, pharmacy: Int) -> Cartons? {
  if @rounds.get(round - 1) is some(totals) {
    totals.get(pharmacy)
  } else {
    @allocated.get(pharmacy)
  }
}
