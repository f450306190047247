// Replays one history through both divisions, each with a Python book of its own.
import ./book { Cartons }
import ./distributor { Distributor, Method }
import ./history { History, deliveries }
import ./stock { Stock }

// `rounds` has each pharmacy's cartons so far, after each delivery. `allocated` has them after the
// last event.
pub type Run {
  pub readonly rounds: List<List<Cartons>>,
  pub readonly allocated: List<Cartons>,
  pub readonly stock: Stock,
}
  claim @stock.accounts_for(@allocated)

pub data Comparison { legacy: Run, fair: Run }

pub fn compare(history: History) -> Comparison {
  Comparison { legacy: run(history, :legacy), fair: run(history, :fair) }
}

fn run(history: History, method: Method) -> Run {
  claim result.stock.lot_sizes() == deliveries(history.events)
  claim result.rounds.size == result.stock.lots.size

  var distributor = Distributor(method, history.pharmacies), rounds = List<List<Cartons>>()
  for at, event in history.events {
    invariant distributor.stock.lot_sizes() == deliveries(history.events[..at])
    invariant rounds.size == distributor.stock.lots.size

    _ = distributor.apply(event)
    if event is :deliver(_, _) { rounds.push(distributor.allocated) }
  }

  Run { rounds, allocated: distributor.allocated, stock: distributor.stock }
}

// Returns the first round, counting from 1, after which the pharmacy's two totals differ. Events
// after the last delivery count as one more round.
pub fn Comparison.divergence(self, pharmacy: Size) -> Int? {
  for index, legacy in @legacy.rounds {
    if legacy[pharmacy] != @fair.rounds[index][pharmacy] { return index + 1 }
  }

  if @legacy.allocated[pharmacy] != @fair.allocated[pharmacy] { return @legacy.rounds.size + 1 }
  none
}
