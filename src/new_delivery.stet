// A delivery under the new division.
part of distributor

// Sends out the stock above the reserve by the new division, which shares it as if it were one lot.
fn Distributor.distribute_fairly(edit self) -> List<Shipment> {
  claim @has_shipped(result, old self)
  claim @stock.held >= min(@reserve, old @stock.held)
  claim @stock.held <= @reserve or rules.is_nobody_waiting(@demands)
  claim rules.meets_usual_first(result, @demands)
  claim rules.have_only_repaid(old @demands, @demands)
  claim rules.are_repayments_within_ceiling(result, @demands, @ceiling)

  if @stock.held <= @reserve { return [] }
  needs = @needs()
  shares = division.divide(@stock.held - @reserve, needs)
  totals = List.filled_by(shares.size, pharmacy => {
    @demands[pharmacy].limit_repayment(shares[pharmacy], @ceiling)
  })

  @spread_over_lots(totals, needs)
}

pub fn Distributor.needs(self) -> List<Need> {
  claim result.size == @demands.size
  claim every pharmacy, need in result {
    need.on_order == @demands[pharmacy].on_order
      and need.short == @demands[pharmacy].short
      and need.advance == max(@demands[pharmacy].advance, 0)
  }

  accounts = @accounts()
  List.filled_by(accounts.size, pharmacy => Need {
    usual: accounts[pharmacy].usual,
    on_order: accounts[pharmacy].on_order,
    short: @demands[pharmacy].short,
    rounding_debt: accounts[pharmacy].rounding_debt,
    advance: max(@demands[pharmacy].advance, 0),  // A credit changes no share.
  })
}

// Sends each pharmacy its totals for a delivery, a lot at a time, so that every carton, repayment
// and rounding debt can be traced to one lot.
fn Distributor.spread_over_lots(edit self, totals: [Share], needs: [Need]) -> List<Shipment> {
  proved require @stock.held > @reserve and rules.cartons_shared(totals) <= @stock.held - @reserve
  proved require rules.are_within_orders(totals, @demands)
  claim @has_shipped(result, old self)
  claim @stock.held == old @stock.held - rules.cartons_shared(totals)

  // However the stock is split into lots, their parts add up to each pharmacy's totals.
  claim every pharmacy, total in totals {
    rules.is_left_after(pharmacy, total, result, left: Share {})
  }

  claim if totals.all(total => total.beyond_usual == 0) {
    result.all(shipment => shipment.share.beyond_usual == 0)
  }

  // A lot that only goes out because of orders beyond usual demand carries nothing else.
  spec within_usual = totals.sum(total => total.within_usual)
  claim rules.are_later_lots_only_beyond_usual(result, old @stock, within_usual)

  var shipments = List<Shipment>(), left = copy totals
  loop {
    // What's left is the totals less what has gone out, and still fits the orders and the stock.
    invariant @has_shipped(shipments, old self)
    invariant @stock.held > @reserve and rules.are_within_orders(left, @demands)
    invariant @stock.held - rules.cartons_shared(left)
      == old @stock.held - rules.cartons_shared(totals)
    invariant are_parts_of(totals, shipments, left)

    // No lot is passed over, so the cartons that have gone say which lot finishes usual demand.
    invariant @stock.is_left_of(old @stock)
    invariant is_usual_demand_first(old @stock.held - @stock.held, left, within_usual)
    invariant rules.are_later_lots_only_beyond_usual(shipments, old @stock, within_usual)

    spec earlier = @stock
    batch = @stock.next_batch(@reserve) else panic("the totals fit the stock above the reserve")
    is_last = batch.cartons >= left.sum(share => share.cartons())
    parts = if is_last { copy left } else { divide_lot(batch.cartons, left, totals, needs) }
    sent = @record_lot(batch.lot, parts)
    proof stock.records_join(old @stock, shipments, earlier, sent, @stock)
    shipments.append(sent)
    if is_last { return shipments }
    left = subtract(left, parts)
  }
}

// Divides a lot as if each pharmacy were waiting for, and had to repay, only what's left of its
// totals. A lot that can finish usual demand takes all the remaining repayments and rounding debts.
// If any were left for a later lot, an inflated order could choose which recall undoes them.
fn divide_lot(cartons: Cartons, left: [Share], totals: [Share], needs: [Need]) -> List<Share> {
  claim result.size == left.size and rules.cartons_shared(result) <= cartons
  claim every pharmacy, part in result {
    part.within_usual <= left[pharmacy].within_usual
      and part.beyond_usual <= left[pharmacy].beyond_usual
  }

  claim if cartons < left.sum(share => share.within_usual) {
    result.sum(part => part.within_usual) == cartons
  } else {
    every pharmacy, part in result {
      part == Share { ..left[pharmacy], beyond_usual: part.beyond_usual }
    }
  }

  claim if left.all(share => rules.is_only_beyond_usual(share)) {
    result.all(part => rules.is_only_beyond_usual(part))
  }

  within_usual = left.sum(share => share.within_usual)
  if cartons < within_usual {
    remaining = List.filled_by(left.size, i => needs[i].remaining(totals[i], left[i]))
    return division.divide(cartons, remaining)
  }

  beyond =
    division.share_beyond_usual(cartons - within_usual, left.map(share => share.beyond_usual))
  List.filled_by(left.size, i => Share { ..left[i], beyond_usual: beyond[i].cartons })
}

fn subtract(shares: [Share], parts: [Share]) -> List<Share> {
  proved require parts.size == shares.size
  claim result.sum(left => left.within_usual)
    == shares.sum(share => share.within_usual) - parts.sum(part => part.within_usual)

  List.filled_by(shares.size, pharmacy => shares[pharmacy].minus(parts[pharmacy]))
}

// True if the shipments and what's `left` add up to the totals, and have no cartons beyond usual
// demand unless the totals do.
spec fn are_parts_of(totals: [Share], shipments: [Shipment], left: [Share]) -> Bool {
  left.size == totals.size
    and (every pharmacy, total in totals {
      rules.is_left_after(pharmacy, total, shipments, left[pharmacy])
    })
    and if totals.all(total => total.beyond_usual == 0) {
      left.all(share => share.beyond_usual == 0)
        and shipments.all(shipment => shipment.share.beyond_usual == 0)
    } else {
      true
    }
}

// True if only cartons beyond usual demand are left, or else all that have `gone` were among the
// `within_usual` that the delivery sends, and no lot has finished those yet.
spec fn is_usual_demand_first(gone: Int, left: [Share], within_usual: Int) -> Bool {
  left.all(share => rules.is_only_beyond_usual(share))
    or (gone < max(within_usual, 1)
      and gone + left.sum(share => share.within_usual) == within_usual)
}
