// Tracks how much of a pharmacy's back order was within its usual demand when it was placed. The
// Python book has only the total, in which an inflated order looks like a long wait.
import ./book { Cartons }

pub type Demand {
  // Cartons that were ordered within usual demand, and are still awaited.
  pub readonly due: Cartons = 0,

  // How many more cartons count as usual demand in this round.
  pub readonly allowance: Cartons,
}

pub fn Demand.new(usual: Cartons) -> Demand { Demand { allowance: usual } }

pub fn Demand.begin_round(edit self, usual: Cartons) { @allowance = usual }

pub fn Demand.order(edit self, cartons: Cartons) {
  claim @due == old @due + min(cartons, old @allowance)

  // However an order is cut up, no more than the round's allowance becomes due.
  claim @due + @allowance == old (@due + @allowance)

  counted = min(cartons, @allowance)
  @due += counted
  @allowance -= counted
}

// Cuts the back order down to `keeping` cartons, of which as many as possible stay due. A
// cancellation says what to keep, and not how many to drop, since otherwise an inflated order could
// soak it up. What's dropped from `due` may be ordered again, within this round's usual demand.
pub fn Demand.cancel(edit self, keeping: Cartons, usual: Cartons) {
  require @allowance <= usual
  claim @due == min(old @due, keeping)
  claim @allowance <= usual

  // Canceling and ordering again can't make more cartons due.
  claim @due + @allowance <= old (@due + @allowance)

  dropped = @due - min(@due, keeping)
  @due -= dropped
  @allowance += min(dropped, usual - @allowance)
}

pub fn Demand.supply(edit self, cartons: Cartons) {
  require cartons <= @due

  @due -= cartons
}

// Recalled cartons that were due are due again, without using this round's allowance.
pub fn Demand.take_back(edit self, cartons: Cartons) { @due += cartons }
