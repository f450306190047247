// Tracks how much of a pharmacy's back order was within its usual demand when it was placed. The
// Python book has only the total, in which an inflated order looks like a long wait. Nor does the
// book know of advances.
import ./book { Account, Cartons }
import ./division { Share }
import ./history { Rounds }
import ./stock { Shipment }

pub type Demand {
  // A proof can't see into Python, so these two say what the book has to have.
  pub readonly usual: Cartons,
  pub readonly on_order: Cartons = 0,

  // Cartons that were ordered within usual demand, and are still awaited.
  pub readonly short: Cartons = 0,

  // How many more cartons count as usual demand in this round.
  pub readonly allowance: Cartons,

  // Cartons that were advanced, less those repaid. It's negative, a credit, if the pharmacy has
  // repaid cartons that were then recalled.
  pub readonly advance: Int = 0,
}
  claim @short <= @on_order and @allowance <= @usual

pub fn Demand.new(usual: Cartons) -> Demand { Demand { usual, allowance: usual } }

pub fn Demand.agrees_with(self, account: Account) -> Bool {
  account.usual == @usual and account.on_order == @on_order
}

pub fn Demand.begin_round(edit self) { @allowance = @usual }

// Usual demand that doesn't fit under the ceiling takes the place of cartons that were ordered
// beyond usual demand. Otherwise an inflated order would crowd it out, and so change everybody's
// share. The order uses up the allowance as it's written, even where it's cut, or else repeating it
// would count more cartons as usual demand.
pub fn Demand.with_order(self, cartons: Cartons, ceiling: Rounds?) -> Demand {
  // However an order is cut up, no more than the round's allowance counts as usual demand.
  claim result.short + result.allowance <= @short + @allowance

  counted = min(cartons, @allowance)
  Demand {
    ..self,
    on_order: @on_order + @limit_to_ceiling(cartons, ceiling, beside: @on_order),
    short: @short + @limit_to_ceiling(counted, ceiling, beside: @short),
    allowance: @allowance - counted,
  }
}

// Whatever the ceiling, cartons beyond usual demand, whether they're in this order or already on
// order, make no difference to `short` or to what's left of the allowance.
pub proof fn padding_crowds_out_nothing(
  honest: Demand,
  inflated: Demand,
  cartons: Cartons,
  padded: Cartons,
  ceiling: Rounds?,
) {
  require honest.usual == inflated.usual
  require honest.short == inflated.short and honest.allowance == inflated.allowance
  require padded == cartons or padded > cartons >= honest.allowance
  claim if honest.with_order(cartons, ceiling) returns plain
      and inflated.with_order(padded, ceiling) returns larger {
    plain.short == larger.short and plain.allowance == larger.allowance
  }
}

// Returns how many of these cartons fit under the pharmacy's ceiling, `beside` any that count
// toward it already. The one ceiling limits a new order, a whole back order and a repayment.
pub fn Demand.limit_to_ceiling(
  self,
  cartons: Cartons,
  ceiling: Rounds?,
  beside: Cartons = 0,
) -> Cartons {
  rounds = ceiling else return cartons
  room = i128(rounds) * @usual - beside  // This may not fit in an Int.
  Int(min(max(room, 0), cartons))
}

// Cuts the back order down to `keeping` cartons. Those beyond usual demand go first.
pub fn Demand.cut_to(edit self, keeping: Cartons) {
  @on_order = min(@on_order, keeping)
  @short = min(@short, keeping)
}

// A pharmacy's own cancellation says what to keep, and not how many to drop, since otherwise an
// inflated order could soak it up. What's dropped from `short` may be ordered again, within this
// round's usual demand.
pub fn Demand.cancel(edit self, keeping: Cartons) {
  claim @short == min(old @short, keeping)

  // Canceling and ordering again can't count more cartons as usual demand.
  claim @short + @allowance <= old (@short + @allowance)

  dropped = @short - min(@short, keeping)
  @cut_to(keeping)
  @allowance += min(dropped, @usual - @allowance)
}

// Cuts an advance so that it doesn't take what's owed past usual demand.
pub fn Demand.limit_advance(self, cartons: Cartons) -> Cartons {
  room = i128(@usual) - @advance  // With a credit, this may not fit in an Int.
  Int(min(max(room, 0), cartons))
}

// Cuts a delivery's repayment to the room that its cartons within usual demand leave under the
// ceiling. Beyond that, the pharmacy would be repaying with cartons that it couldn't have had.
pub fn Demand.limit_repayment(self, share: Share, ceiling: Rounds?) -> Share {
  Share { ..share, repaid: @limit_to_ceiling(share.repaid, ceiling, beside: share.within_usual) }
}

pub fn Demand.supply(edit self, shipment: Shipment) {
  require shipment.share.within_usual <= @short
  require shipment.share.beyond_usual <= @on_order - @short

  @on_order -= shipment.share.cartons()
  @short -= shipment.share.within_usual
  @advance += shipment.advanced() - shipment.share.repaid
}

// Recalled cartons that were within usual demand still are, without using this round's allowance.
pub fn Demand.take_back(edit self, shipment: Shipment) {
  @on_order += shipment.share.cartons()
  @short += shipment.share.within_usual
  @advance -= shipment.advanced() - shipment.share.repaid
}
