// Tracks how much of a pharmacy's back order was within its usual demand when it was placed. The
// Python book has only the total, in which an inflated order looks like a long wait. Nor does the
// book know of advances.
import ./book { Account, Cartons }
import ./division { Share }
import ./history { Rounds }
import ./stock { Shipment }

pub type Demand {
  // A proof can't see into Python, so these two say what the book has to have.
  pub readonly usual: Cartons,
  pub readonly on_order: Cartons = 0,

  // Cartons that were ordered within usual demand, and are still awaited.
  pub readonly short: Cartons = 0,

  // How many more cartons count as usual demand in this round.
  pub readonly allowance: Cartons,

  // Cartons that were advanced, less those repaid. It's negative, a credit, if the pharmacy has
  // repaid cartons that were then recalled.
  pub readonly advance: Int = 0,
}
  claim @short <= @on_order and @allowance <= @usual

pub fn Demand.new(usual: Cartons) -> Demand { Demand { usual, allowance: usual } }

pub fn Demand.agrees_with(self, account: Account) -> Bool {
  account.usual == @usual and account.on_order == @on_order
}

pub fn Demand.begin_round(edit self) { @allowance = @usual }

// Returns the cartons that it adds to the back order. Usual demand that doesn't fit takes the place
// of cartons that were ordered beyond usual demand. Otherwise an inflated order would crowd it out,
// and so change everybody's share. The order uses up the allowance as it's written, even where it's
// cut, or else repeating it would count more cartons as usual demand.
pub fn Demand.order(edit self, cartons: Cartons, ceiling: Rounds?) -> Cartons {
  claim result == @on_order - old @on_order

  // Unless cartons beyond usual demand keep some of it out, it counts as an order of what fits.
  claim if result == cartons or old (@on_order == @short) {
    @short == old @short + min(result, old @allowance)
  }

  // However an order is cut up, no more than the round's allowance counts as usual demand.
  claim @short + @allowance <= old (@short + @allowance)

  added = @fitting(cartons, waiting: @on_order, ceiling)
  counted = min(cartons, @allowance)
  @on_order += added
  @short += @fitting(counted, waiting: @short, ceiling)
  @allowance -= counted
  added
}

// Whatever the ceiling, cartons beyond usual demand, whether they're in this order or already on
// order, make no difference to `short` or to what's left of the allowance.
pub fn padding_crowds_out_nothing(
  edit honest: Demand,
  edit inflated: Demand,
  cartons: Cartons,
  padded: Cartons,
  ceiling: Rounds?,
) -> Bool {
  require honest.usual == inflated.usual
  require honest.short == inflated.short and honest.allowance == inflated.allowance
  require padded == cartons or padded > cartons >= honest.allowance
  claim result

  _ = honest.order(cartons, ceiling)
  _ = inflated.order(padded, ceiling)
  honest.short == inflated.short and honest.allowance == inflated.allowance
}

// Returns how many of these cartons fit under the ceiling, beside those that are `waiting`.
pub fn Demand.fitting(self, cartons: Cartons, waiting: Cartons, ceiling: Rounds?) -> Cartons {
  rounds = ceiling else return cartons
  room = i128(rounds) * @usual - waiting  // This may not fit in an Int.
  Int(min(max(room, 0), cartons))
}

// Cuts the back order down to `keeping` cartons. Those beyond usual demand go first.
pub fn Demand.cut_to(edit self, keeping: Cartons) {
  @on_order = min(@on_order, keeping)
  @short = min(@short, keeping)
}

// A pharmacy's own cancellation says what to keep, and not how many to drop, since otherwise an
// inflated order could soak it up. What's dropped from `short` may be ordered again, within this
// round's usual demand.
pub fn Demand.cancel(edit self, keeping: Cartons) {
  claim @short == min(old @short, keeping)

  // Canceling and ordering again can't count more cartons as usual demand.
  claim @short + @allowance <= old (@short + @allowance)

  dropped = @short - min(@short, keeping)
  @cut_to(keeping)
  @allowance += min(dropped, @usual - @allowance)
}

// Cuts an advance so that it doesn't take what's owed past usual demand.
pub fn Demand.limit_advance(self, cartons: Cartons) -> Cartons {
  room = i128(@usual) - @advance  // With a credit, this may not fit in an Int.
  Int(min(max(room, 0), cartons))
}

// Cuts a delivery's repayment to the room that its cartons within usual demand leave under the
// ceiling. Beyond that, the pharmacy would be repaying with cartons that it couldn't have had.
pub fn Demand.limit_repayment(self, share: Share, ceiling: Rounds?) -> Share {
  Share { ..share, repaid: @fitting(share.repaid, waiting: share.within_usual, ceiling) }
}

pub fn Demand.supply(edit self, shipment: Shipment) {
  require shipment.share.within_usual <= @short
  require shipment.share.beyond_usual <= @on_order - @short

  @on_order -= shipment.share.cartons()
  @short -= shipment.share.within_usual
  @advance += shipment.advanced() - shipment.share.repaid
}

// Recalled cartons that were within usual demand still are, without using this round's allowance.
pub fn Demand.take_back(edit self, shipment: Shipment) {
  @on_order += shipment.share.cartons()
  @short += shipment.share.within_usual
  @advance -= shipment.advanced() - shipment.share.repaid
}
