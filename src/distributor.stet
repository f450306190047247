// Applies events to the back orders and to the warehouse, with either division.
//
// An event's shipments are first recorded in the Distributor's own fields (recording.stet). Then
// `apply` has the bookkeeper enter them all in the Python book.
part new_delivery, old_delivery, recording

import ./book { Account, Cartons }
import ./bookkeeper { Bookkeeper }
import ./demand { Demand }
import ./division { Need, Share }
import ./history { Event, Pharmacy, Rounds }
import ./rules { is_supplied }
import ./stock { Shipment, Stock, cartons_in, cartons_to, advance_change_of }

pub type Method = legacy | fair

pub type Distributor {
  method: Method,
  bookkeeper: Bookkeeper,
  pub readonly demands: List<Demand>,
  reserve: Cartons = 0,  // How many cartons deliveries leave for urgent requests.
  ceiling: Rounds? = none,
  pub readonly stock: Stock,
  pub readonly allocated: List<Cartons>,  // Each pharmacy's cartons so far, less those recalled.
}
  claim @allocated.size == @demands.size

  // No event loses or invents a carton, or credits one to the wrong pharmacy.
  claim @stock.accounts_for(@allocated)

  // What's owed is exactly what was advanced less what was repaid, leaving out recalled lots.
  claim every pharmacy, demand in @demands { demand.advance == @stock.advance_of(pharmacy) }

pub fn Distributor.new(method: Method, pharmacies: [Pharmacy]) -> Distributor {
  claim result.method == method and result.demands.size == pharmacies.size
  claim result.ceiling is none
  claim every pharmacy, demand in result.demands {
    demand.usual == pharmacies[pharmacy].usual
      and demand.allowance == demand.usual
      and demand.on_order == 0
      and demand.advance == 0
  }

  Distributor {
    method,
    bookkeeper: Bookkeeper(pharmacies),
    demands: pharmacies.map(pharmacy => Demand.new(pharmacy.usual)),
    stock: Stock.new(),
    allocated: List.filled(pharmacies.size, 0),
  }
}

// Returns the shipments that the event made, or that a recall took back.
pub fn Distributor.apply(edit self, event: Event) -> List<Shipment> {
  // Only a delivery brings in cartons.
  claim @stock.lot_sizes() == (old @stock).lot_sizes() + history.deliveries([event])

  // The shipments that it returns are the cartons that moved.
  claim every pharmacy, total in @allocated {
    moved = cartons_to(pharmacy, result)
    total == (old @allocated)[pharmacy] + if event is :recall(_) { -moved } else { moved }
  }

  // Nobody gets more than they still have on order.
  claim if event is not :recall(_) {
    every pharmacy, was in old @demands { cartons_to(pharmacy, result) <= was.on_order }
  }

  claim every pharmacy, was in old @demands {
    rules.keeps_back_order(pharmacy, was, @demands[pharmacy], event, result, @ceiling)
      and rules.keeps_allowance(pharmacy, was, @demands[pharmacy], event)
  }

  // Only a recall takes a back order past its ceiling, or raises one that's already past it.
  claim if event is not :recall(_) and @ceiling is some(rounds) {
    every pharmacy, was in old @demands {
      @demands[pharmacy].on_order <= max(rounds * was.usual, was.on_order)
    }
  }

  // Every shipment is in its lot's ledger, and a recalled lot is never sent again.
  claim if event is not :recall(_) { @stock.has_recorded(result, old @stock) }
  claim if event is :recall(lot) { rules.is_whole_recall(lot, old @stock, @stock, result) }

  // An urgent request is met as far as the held stock goes, but never beyond usual demand.
  claim if event is :urgent(pharmacy, cartons) {
    cartons_in(result) == min(min(cartons, old @demands[pharmacy].short), old @stock.held)
      and rules.are_urgent_for(pharmacy, result, is_advance: false)
  }

  // So is an advance. The new division lends it, as far as usual demand leaves room.
  claim if event is :advance(pharmacy, cartons) {
    was = (old @demands)[pharmacy]
    if_urgent = min(min(cartons, was.short), old @stock.held)
    room = max(was.usual - was.advance, 0)
    rules.are_urgent_for(pharmacy, result, is_advance: @method == :fair)
      and cartons_in(result) == if @method == :fair { min(if_urgent, room) } else { if_urgent }
  }

  // Recalls aside, a pharmacy only comes to owe more by its own advance, and never past its usual
  // demand. It only repays at a delivery, and never more than it owes.
  claim every pharmacy, was in old @demands {
    advance = @demands[pharmacy].advance
    match event {
      :advance(who, _) if who == pharmacy => was.advance <= advance <= max(was.advance, was.usual)
      :deliver(_, _) => min(was.advance, 0) <= advance <= was.advance
      :recall(_) => advance == was.advance - advance_change_of(pharmacy, result)
      else => advance == was.advance
    }
  }

  // No repayment takes a pharmacy's cartons within usual demand plus its repayment, in one
  // delivery, past its ceiling.
  claim if event is :deliver(_, _) {
    rules.are_repayments_within_ceiling(result, @demands, @ceiling)
  }

  // A delivery fills the reserve first, and holds back no more while somebody is waiting.
  claim if event is :deliver(_, cartons) {
    @stock.held >= min(@reserve, old @stock.held + cartons)
      and (@stock.held <= @reserve or rules.is_nobody_waiting(@demands))
  }

  // The new division sends nothing beyond usual demand if anyone is left short of theirs.
  claim if @method == :fair and event is not :recall(_) {
    rules.meets_usual_first(result, @demands)
  }

  claim if event is :order(_, _) | :cancel(_, _) | :reserve(_) | :ceiling(_) { result.is_empty() }
  claim @reserve == if event is :reserve(cartons) { cartons } else { old @reserve }
  claim @ceiling == if event is :ceiling(rounds) { rounds } else { old @ceiling }
  claim @method == old @method

  shipments: List<Shipment> = match event {
    :order(pharmacy, cartons) => {
      ordered = @demands[pharmacy].with_order(cartons, @ceiling)
      @bookkeeper.add_order(pharmacy, ordered.on_order - @demands[pharmacy].on_order)
      @demands[pharmacy] = ordered
      []
    }
    :cancel(pharmacy, keeping) => {
      @bookkeeper.cut_order(pharmacy, keeping)
      @demands[pharmacy].cancel(keeping)
      []
    }
    :reserve(cartons) => {
      @reserve = cartons
      []
    }
    :ceiling(rounds) => {
      @set_ceiling(rounds)
      []
    }
    :urgent(pharmacy, cartons) => @send_urgently(pharmacy, cartons, is_advance: false)
    :advance(pharmacy, cartons) => match @method {
      :legacy => @send_urgently(pharmacy, cartons, is_advance: false)
      :fair => @send_urgently(pharmacy, @demands[pharmacy].limit_advance(cartons), is_advance: true)
    }
    :deliver(_, cartons) => @deliver(cartons)
    :recall(lot) => @recall(lot)
  }

  @enter_in_book(event, shipments)
  shipments
}

pub fn Distributor.accounts(self) -> List<Account> { @bookkeeper.checked_accounts(@demands) }

fn Distributor.enter_in_book(edit self, event: Event, shipments: [Shipment]) {
  match event {
    :recall(_) => @bookkeeper.undo(shipments)
    :deliver(_, _) if @method == :legacy => {}  // The old division has entered its own.
    else => @bookkeeper.enter(shipments)
  }
}

// Drops whatever is on order above the new ceiling, and gives no allowance back for it.
fn Distributor.set_ceiling(edit self, ceiling: Rounds?) {
  @ceiling = ceiling
  for pharmacy in 0..@demands.size {
    on_order = @demands[pharmacy].on_order
    keeping = @demands[pharmacy].limit_to_ceiling(on_order, ceiling)
    if keeping < on_order {
      @bookkeeper.cut_order(pharmacy, keeping)
      @demands[pharmacy].cut_to(keeping)
    }
  }
}

// Sends what it can at once, from all that's held back. Only usual demand can be met, or a
// pharmacy could inflate its order and call it urgent.
fn Distributor.send_urgently(
  edit self,
  pharmacy: Size,
  cartons: Cartons,
  is_advance: Bool,
) -> List<Shipment> {
  claim pharmacy < @demands.size
  claim @has_shipped(result, old self) and rules.are_urgent_for(pharmacy, result, is_advance)
  claim cartons_in(result) == min(min(cartons, old @demands[pharmacy].short), old @stock.held)

  var shipments = List<Shipment>(), wanted = min(cartons, @demands[pharmacy].short)
  while wanted > 0 {
    invariant @has_shipped(shipments, old self)
      and rules.are_urgent_for(pharmacy, shipments, is_advance)
    invariant cartons_in(shipments) + wanted == min(cartons, old @demands[pharmacy].short)
    invariant cartons_in(shipments) + @stock.held == old @stock.held

    batch = @stock.next_batch(0) else break
    sent = min(wanted, batch.cartons)
    share = Share { within_usual: sent }
    shipment = Shipment { lot: batch.lot, pharmacy, share, is_advance }
    @record(shipment)
    shipments.push(shipment)
    wanted -= sent
  }

  shipments
}

// Divides the delivery and whatever was held back before it, and ends the round.
fn Distributor.deliver(edit self, cartons: Cartons) -> List<Shipment> {
  claim @has_supplied(result, old self) and @stock.has_recorded(result, old @stock)
  claim @stock.lot_sizes() == (old @stock).lot_sizes() + [cartons]
  claim every demand in @demands { demand.allowance == demand.usual }
  claim @stock.held >= min(@reserve, old @stock.held + cartons)
  claim @stock.held <= @reserve or rules.is_nobody_waiting(@demands)
  claim if @method == :fair { rules.meets_usual_first(result, @demands) }
  claim rules.have_only_repaid(old @demands, @demands)
  claim rules.are_repayments_within_ceiling(result, @demands, @ceiling)

  @stock.receive(cartons)
  shipments = match @method {
    :legacy => @distribute_as_before()
    :fair => @distribute_fairly()
  }

  for edit demand in @demands { demand.begin_round() }
  shipments
}

// Puts the lot's cartons back on order, and undoes its advances and repayments.
fn Distributor.recall(edit self, lot: Size) -> List<Shipment> {
  claim (old self).has_supplied(result, self) and @has_allowances_of(old self)
  claim rules.is_whole_recall(lot, old @stock, @stock, result)
  claim @stock.lot_sizes() == (old @stock).lot_sizes()

  shipments = @stock.recall(lot)
  for at, shipment in shipments {
    invariant @allocated.size == @demands.size and @demands.size == (old @demands).size
    invariant @allocated.sum() == (old @allocated).sum() - cartons_in(shipments[..at])
    invariant every pharmacy, total in @allocated {
      total == (old @allocated)[pharmacy] - cartons_to(pharmacy, shipments[..at])
    }

    invariant every pharmacy, was in old @demands {
      is_supplied(pharmacy, @demands[pharmacy], was, shipments[..at])
        and @demands[pharmacy].allowance == was.allowance
    }

    @demands[shipment.pharmacy].take_back(shipment)
    @allocated[shipment.pharmacy] -= shipment.share.cartons()
  }

  shipments
}
