// Records shipments in the stock, the demands and the totals. Nothing here touches the Python book.
part of distributor

fn Distributor.record(edit self, shipment: Shipment) {
  proved require @demands.get(shipment.pharmacy) is some(demand)
    and rules.is_within_order(shipment.share, demand)
  proved require @stock.lots.get(shipment.lot) is some(lot) and cartons_in([shipment]) <= lot.held

  @stock.ship(shipment)
  @demands[shipment.pharmacy].supply(shipment)
  @allocated[shipment.pharmacy] += shipment.share.cartons()
}

// Records a shipment for each pharmacy that has any share of the lot.
fn Distributor.record_lot(edit self, lot: Size, shares: [Share]) -> List<Shipment> {
  proved require lot < @stock.lots.size and @stock.lots[lot].recalled == 0
  proved require rules.are_within_orders(shares, @demands)
    and rules.cartons_shared(shares) <= @stock.lots[lot].held
  claim @has_shipped(result, old self)
  claim @stock.held == old @stock.held - rules.cartons_shared(shares)
  claim @stock.is_left_of(old @stock)
  claim every pharmacy, share in shares {
    rules.has_received(share, (old @demands)[pharmacy], @demands[pharmacy])
      and rules.is_left_after(pharmacy, share, result, left: Share {})
  }

  claim every shipment in result { shipment.lot == lot and shares.has(shipment.share) }

  var shipments = List<Shipment>()
  for pharmacy, share in shares {
    invariant @has_shipped(shipments, old self)
    invariant @stock.lots[lot].held >= rules.cartons_shared(shares[pharmacy..])
    invariant every i in 0..shares.size {
      rules.debt_change_of(i, shipments) == if i < pharmacy { shares[i].debt_change } else { 0 }
    }

    if share == Share {} { continue }
    shipment = Shipment { lot, pharmacy, share }
    @record(shipment)
    shipments.push(shipment)
  }

  shipments
}

// True if these shipments are all that has happened since `earlier`.
spec fn Distributor.has_shipped(self, shipments: [Shipment], earlier: Distributor) -> Bool {
  @has_supplied(shipments, earlier)
    and @has_allowances_of(earlier)
    and @stock.has_recorded(shipments, earlier.stock)
    and @stock.lot_sizes() == earlier.stock.lot_sizes()
}

// True if these shipments lead from the totals and back orders in `earlier` to the present ones.
spec fn Distributor.has_supplied(self, shipments: [Shipment], earlier: Distributor) -> Bool {
  @demands.size == earlier.demands.size and every pharmacy in 0..@demands.size {
    @allocated[pharmacy] == earlier.allocated[pharmacy] + cartons_to(pharmacy, shipments)
      and is_supplied(pharmacy, earlier.demands[pharmacy], @demands[pharmacy], shipments)
  }
}

spec fn Distributor.has_allowances_of(self, earlier: Distributor) -> Bool {
  @demands.size == earlier.demands.size and every pharmacy, demand in @demands {
    demand.allowance == earlier.demands[pharmacy].allowance
  }
}
