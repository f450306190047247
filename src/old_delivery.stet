// A delivery under the old division, which runs in Python.
part of distributor

// Sends out the stock above the reserve by the old division, which divides each lot by itself.
fn Distributor.distribute_as_before(edit self) -> List<Shipment> {
  claim @has_shipped(result, old self)
  claim @stock.held >= min(@reserve, old @stock.held)
  claim @stock.held <= @reserve or rules.is_nobody_waiting(@demands)
  claim every pharmacy in 0..@demands.size { advance_change_of(pharmacy, result) == 0 }

  var shipments = List<Shipment>()
  while @stock.next_batch(@reserve) is some(batch) {
    invariant @has_shipped(shipments, old self)
    invariant @stock.held >= min(@reserve, old @stock.held)
    invariant every pharmacy in 0..@demands.size { advance_change_of(pharmacy, shipments) == 0 }

    shares = @divide_as_before(batch.cartons)
    spec earlier = @stock
    sent = @record_lot(batch.lot, shares)
    proof stock.records_join(old @stock, shipments, earlier, sent, @stock)
    shipments.append(sent)

    is_everyone_served = shares.sum(share => share.cartons()) < batch.cartons
    if is_everyone_served { break }
  }

  shipments
}

// The old division enters its own shares in the book, so its rounding is read back from there.
fn Distributor.divide_as_before(edit self, cartons: Cartons) -> List<Share> {
  claim rules.are_within_orders(result, @demands) and rules.cartons_shared(result) <= cartons
  claim result.all(share => share.repaid == 0)

  // Nothing is held back while somebody is waiting.
  claim if rules.cartons_shared(result) < cartons {
    every pharmacy, share in result {
      share.within_usual + share.beyond_usual == @demands[pharmacy].on_order
    }
  }

  before = @accounts()
  rations = @bookkeeper.ration(cartons)
  if not is_valid_ration(rations, cartons, @demands) { panic("the old division broke a rule") }

  after = @bookkeeper.accounts()
  var shares = List<Share>()
  for pharmacy, ration in rations {
    invariant shares.size == pharmacy and rules.cartons_shared(shares) == rations[..pharmacy].sum()
    invariant every i, share in shares {
      rules.is_within_order(share, @demands[i])
        and share.within_usual + share.beyond_usual == rations[i]
        and share.repaid == 0
    }

    within_usual = min(ration, @demands[pharmacy].short)
    shares.push(Share {
      within_usual,
      beyond_usual: ration - within_usual,
      debt_change: after[pharmacy].rounding_debt - before[pharmacy].rounding_debt,
    })
  }

  shares
}

// True if nobody gets more than they have on order, and the cartons all go out unless every order
// is filled.
fn is_valid_ration(rations: [Cartons], cartons: Cartons, demands: [Demand]) -> Bool {
  given = rations.sum()
  rations.size == demands.size and given <= cartons and every pharmacy, demand in demands {
    if given < cartons {
      rations[pharmacy] == demand.on_order
    } else {
      rations[pharmacy] <= demand.on_order
    }
  }
}
