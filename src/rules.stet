// What an event may do, for the claims on `Distributor.apply`. None of this runs.
import ./demand { Demand }
import ./division { Share }
import ./history { Event, Rounds }
import ./stock { Shipment, Stock, cartons_to, advance_change_of }

// The part of `cartons_to` that's within usual demand.
pub spec fn within_usual_to(pharmacy: Int, shipments: [Shipment]) -> Int {
  shipments.sum(shipment => if shipment.pharmacy == pharmacy {
    Int(shipment.share.within_usual)
  } else {
    0
  })
}

// What the shipments add to a pharmacy's rounding debt.
pub spec fn debt_change_of(pharmacy: Int, shipments: [Shipment]) -> Int {
  shipments.sum(shipment => if shipment.pharmacy == pharmacy {
    shipment.share.debt_change
  } else {
    0
  })
}

// True if these shipments leave just `left` of a pharmacy's totals for a delivery.
pub spec fn is_left_after(
  pharmacy: Int,
  totals: Share,
  shipments: [Shipment],
  left: Share,
) -> Bool {
  left.within_usual == totals.within_usual - within_usual_to(pharmacy, shipments)
    and left.within_usual + left.beyond_usual
      == totals.within_usual + totals.beyond_usual - cartons_to(pharmacy, shipments)
    and left.repaid == totals.repaid + advance_change_of(pharmacy, shipments)
    and left.debt_change == totals.debt_change - debt_change_of(pharmacy, shipments)
}

// True if `now` is what's left of `was` once these shipments have gone out.
pub spec fn is_supplied(pharmacy: Int, was: Demand, now: Demand, shipments: [Shipment]) -> Bool {
  now.on_order == was.on_order - cartons_to(pharmacy, shipments)
    and now.short == was.short - within_usual_to(pharmacy, shipments)
    and now.advance == was.advance + advance_change_of(pharmacy, shipments)
    and now.usual == was.usual
}

// What `waiting` cartons grow to when more are ordered, and are cut to fit the ceiling.
pub spec fn after_order(waiting: Int, ordered: Int, usual: Int, ceiling: Rounds?) -> Int {
  rounds = ceiling else return waiting + ordered
  max(waiting, min(waiting + ordered, rounds * usual))
}

// True if the back order was cut down to `keeping` cartons, losing those beyond usual demand first.
pub spec fn is_cut_to(keeping: Int, was: Demand, now: Demand) -> Bool {
  now.on_order == min(was.on_order, keeping) and now.short == min(was.short, keeping)
}

// True if a back order changed only by the pharmacy's own order or cancellation, by a new ceiling,
// or by the cartons that it was sent or gave back.
pub spec fn keeps_back_order(
  pharmacy: Int,
  was: Demand,
  now: Demand,
  event: Event,
  shipments: [Shipment],
  ceiling: Rounds?,
) -> Bool {
  match event {
    :order(who, cartons) if who == pharmacy => {
      now.on_order == after_order(was.on_order, cartons, was.usual, ceiling)
        and now.short == after_order(was.short, min(cartons, was.allowance), was.usual, ceiling)
    }
    :cancel(who, keeping) if who == pharmacy => is_cut_to(keeping, was, now)
    :ceiling(some(rounds)) => is_cut_to(rounds * was.usual, was, now)
    :recall(_) => is_supplied(pharmacy, now, was, shipments)  // A recall undoes a supply.
    else => is_supplied(pharmacy, was, now, shipments)
  }
}

// True if the pharmacy's orders used up its allowance as they were written, and only a delivery or
// its own cancellation gave any back. A ceiling has no part in it.
pub spec fn keeps_allowance(pharmacy: Int, was: Demand, now: Demand, event: Event) -> Bool {
  now.usual == was.usual and match event {
    :deliver(_, _) => now.allowance == was.usual
    :order(who, cartons) if who == pharmacy => now.allowance == max(was.allowance - cartons, 0)
    :cancel(who, _) if who == pharmacy => may_order_again(was, now)
    else => now.allowance == was.allowance
  }
}

// True if the usual demand that was canceled went back to the allowance, up to one round's.
pub spec fn may_order_again(was: Demand, now: Demand) -> Bool {
  now.allowance == min(was.allowance + was.short - now.short, was.usual)
}

// True if the lot is written off, all that was shipped from it comes back, and no other lot
// changes.
pub spec fn is_whole_recall(recalled: Int, was: Stock, now: Stock, shipments: [Shipment]) -> Bool {
  0 <= recalled < was.lots.size
    and now.lots.size == was.lots.size
    and every index, lot in now.lots {
      if index == recalled {
        shipments == was.lots[index].shipments and lot.shipments.is_empty() and lot.held == 0
      } else {
        lot == was.lots[index]
      }
    }
}

// True if the shipments all go to this pharmacy, within its usual demand, and change no rounding
// debt. Their cartons are all owed if it's an advance, and otherwise free.
pub spec fn are_urgent_for(pharmacy: Int, shipments: [Shipment], is_advance: Bool) -> Bool {
  every shipment in shipments {
    shipment.pharmacy == pharmacy
      and shipment.share.beyond_usual == 0
      and shipment.share.debt_change == 0
      and shipment.share.repaid == 0
      and shipment.is_advance == is_advance
  }
}

// True if no advance has grown, and nobody has repaid more than they owed.
pub spec fn have_only_repaid(was: [Demand], now: [Demand]) -> Bool {
  was.size == now.size and every pharmacy, demand in was {
    min(demand.advance, 0) <= now[pharmacy].advance <= demand.advance
  }
}

// True if each pharmacy repays nothing in these shipments, or else its repayment and its cartons
// within usual demand fit under its ceiling together.
pub spec fn are_repayments_within_ceiling(
  shipments: [Shipment],
  demands: [Demand],
  ceiling: Rounds?,
) -> Bool {
  rounds = ceiling else return true
  every pharmacy, demand in demands {
    repaid = -advance_change_of(pharmacy, shipments)
    repaid == 0 or within_usual_to(pharmacy, shipments) + repaid <= rounds * demand.usual
  }
}

// True if the first lot that can finish the cartons within usual demand, even if there are none, is
// the last to carry any of them, or any repayment or rounding debt. `was` is the stock before these
// shipments.
pub spec fn are_later_lots_only_beyond_usual(
  shipments: [Shipment],
  was: Stock,
  within_usual: Int,
) -> Bool {
  every shipment in shipments {
    if was.held_before(shipment.lot) >= max(within_usual, 1) {
      is_only_beyond_usual(shipment.share)
    }
  }
}

pub spec fn is_only_beyond_usual(share: Share) -> Bool {
  share.within_usual == 0 and share.repaid == 0 and share.debt_change == 0
}

pub spec fn is_nobody_waiting(demands: [Demand]) -> Bool {
  every demand in demands { demand.on_order == 0 }
}

// True if nothing went out beyond usual demand, or else nobody is left short of theirs.
pub spec fn meets_usual_first(shipments: [Shipment], left: [Demand]) -> Bool {
  shipments.all(shipment => shipment.share.beyond_usual == 0)
    or left.all(demand => demand.short == 0)
}

pub spec fn cartons_shared(shares: [Share]) -> Int {
  shares.sum(share => share.within_usual + share.beyond_usual)
}

pub spec fn are_within_orders(shares: [Share], demands: [Demand]) -> Bool {
  shares.size == demands.size
    and every pharmacy, share in shares { is_within_order(share, demands[pharmacy]) }
}

pub spec fn is_within_order(share: Share, demand: Demand) -> Bool {
  share.within_usual <= demand.short and share.beyond_usual <= demand.on_order - demand.short
}

pub spec fn has_received(share: Share, was: Demand, now: Demand) -> Bool {
  now.short == was.short - share.within_usual
    and now.on_order == was.on_order - share.within_usual - share.beyond_usual
    and now.advance == was.advance - share.repaid
}
