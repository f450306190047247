// Replays one history through both divisions, each with a Python book of its own.
import ./book { Cartons }
import ./distributor { Distributor, Method }
import ./history { History }
import ./stock { Stock }

// `rounds` has each pharmacy's cartons so far, after each delivery. `allocated` has them after the
// last event.
pub data Run { rounds: List<List<Cartons>>, allocated: List<Cartons>, stock: Stock }

pub data Comparison { legacy: Run, fair: Run }

pub fn compare(history: History) -> Comparison {
  Comparison { legacy: run(history, :legacy), fair: run(history, :fair) }
}

fn run(history: History, method: Method) -> Run {
  var distributor = Distributor(method, history.pharmacies)
  var allocated = List<Cartons>.filled(history.pharmacies.size, 0), rounds = List<List<Cartons>>()
  for event in history.events {
    for shipment in distributor.apply(event) {
      allocated[shipment.pharmacy] += shipment.share.cartons()
    }

    if event is :deliver(_, _) { rounds.push(allocated) }
  }

  Run { rounds, allocated, stock: distributor.stock }
}

// Returns the first round, counting from 1, after which the pharmacy's two totals differ.
pub fn Comparison.divergence(self, pharmacy: Size) -> Int? {
  for index, legacy in @legacy.rounds {
    if legacy[pharmacy] != @fair.rounds[index][pharmacy] { return index + 1 }
  }

  none
}
