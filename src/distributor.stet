// Applies events to the Python order book and to the warehouse, with either division.
import ./book { Book, Cartons }
import ./demand { Demand }
import ./division { Need, Share }
import ./history { Event, Pharmacy, Rounds }
import ./rules { is_supplied }
import ./stock { Shipment, Stock, cartons_in, cartons_to, lent_to }

pub type Method = legacy | fair

pub type Distributor {
  method: Method,
  book: Book,
  names: List<Text>,
  pub readonly demands: List<Demand>,
  reserve: Cartons = 0,  // How many cartons deliveries leave for urgent requests.
  ceiling: Rounds? = none,
  pub readonly stock: Stock,
  pub readonly allocated: List<Cartons>,  // Each pharmacy's cartons so far, less those recalled.
}
  claim @demands.size == @names.size and @allocated.size == @names.size

  // No event loses or invents a carton, or credits one to the wrong pharmacy.
  claim @stock.accounts_for(@allocated)

  // What's owed is exactly what was advanced less what was repaid, leaving out recalled lots.
  claim every pharmacy, demand in @demands { demand.borrowed == @stock.borrowed_by(pharmacy) }

pub fn Distributor.new(method: Method, pharmacies: [Pharmacy]) -> Distributor {
  claim result.method == method and result.demands.size == pharmacies.size
  claim result.ceiling is none
  claim every pharmacy, demand in result.demands {
    demand.usual == pharmacies[pharmacy].usual
      and demand.allowance == demand.usual
      and demand.on_order == 0
      and demand.borrowed == 0
  }

  var book = Book.open()
  for pharmacy in pharmacies { book.add_pharmacy(pharmacy.name, pharmacy.usual) }
  Distributor {
    method,
    book,
    names: pharmacies.map(pharmacy => pharmacy.name),
    demands: pharmacies.map(pharmacy => Demand.new(pharmacy.usual)),
    stock: Stock.new(),
    allocated: List.filled(pharmacies.size, 0),
  }
}

// Returns the shipments that the event made, or that a recall took back.
pub fn Distributor.apply(edit self, event: Event) -> List<Shipment> {
  // Only a delivery brings in cartons.
  claim @stock.lot_sizes() == (old @stock).lot_sizes() + history.deliveries([event])

  // The shipments that it returns are the cartons that moved.
  claim every pharmacy, total in @allocated {
    moved = cartons_to(pharmacy, result)
    total == (old @allocated)[pharmacy] + if event is :recall(_) { -moved } else { moved }
  }

  // Nobody gets more than they still have on order.
  claim if event is not :recall(_) {
    every pharmacy, was in old @demands { cartons_to(pharmacy, result) <= was.on_order }
  }

  claim every pharmacy, was in old @demands {
    rules.keeps_back_order(pharmacy, was, @demands[pharmacy], event, result, @ceiling)
      and rules.keeps_allowance(pharmacy, was, @demands[pharmacy], event)
  }

  // Only a recall takes a back order past its ceiling, or raises one that's already past it.
  claim if event is not :recall(_) and @ceiling is some(rounds) {
    every pharmacy, was in old @demands {
      @demands[pharmacy].on_order <= max(rounds * was.usual, was.on_order)
    }
  }

  // Every shipment is in its lot's ledger, and a recalled lot is never sent again.
  claim if event is not :recall(_) { @stock.has_recorded(result, old @stock) }
  claim if event is :recall(lot) { rules.is_whole_recall(lot, old @stock, @stock, result) }

  // An urgent request is met as far as the held stock goes, but never beyond usual demand.
  claim if event is :urgent(pharmacy, cartons) {
    cartons_in(result) == min(min(cartons, old @demands[pharmacy].due), old @stock.held)
      and rules.are_urgent_for(pharmacy, result, is_loan: false)
  }

  // So is an advance. The new division lends it, as far as usual demand leaves room.
  claim if event is :advance(pharmacy, cartons) {
    was = (old @demands)[pharmacy]
    if_urgent = min(min(cartons, was.due), old @stock.held)
    room = max(was.usual - was.borrowed, 0)
    rules.are_urgent_for(pharmacy, result, is_loan: @method == :fair)
      and cartons_in(result) == if @method == :fair { min(if_urgent, room) } else { if_urgent }
  }

  // Recalls aside, a pharmacy only comes to owe more by its own advance, and never past its usual
  // demand. It only repays at a delivery, and never more than it owes.
  claim every pharmacy, was in old @demands {
    borrowed = @demands[pharmacy].borrowed
    match event {
      :advance(who, _) if who == pharmacy =>
        was.borrowed <= borrowed <= max(was.borrowed, was.usual)
      :deliver(_, _) => min(was.borrowed, 0) <= borrowed <= was.borrowed
      :recall(_) => borrowed == was.borrowed - lent_to(pharmacy, result)
      else => borrowed == was.borrowed
    }
  }

  // No repayment takes a pharmacy's cartons within usual demand plus its repayment, in one
  // delivery, past its ceiling.
  claim if event is :deliver(_, _) { rules.repay_within_ceiling(result, @demands, @ceiling) }

  // A delivery fills the reserve first, and holds back no more while somebody is waiting.
  claim if event is :deliver(_, cartons) {
    @stock.held >= min(@reserve, old @stock.held + cartons)
      and (@stock.held <= @reserve or rules.is_nobody_waiting(@demands))
  }

  // The new division sends nothing beyond usual demand if anyone is left short of theirs.
  claim if @method == :fair and event is not :recall(_) {
    rules.meets_usual_first(result, @demands)
  }

  claim if event is :order(_, _) | :cancel(_, _) | :reserve(_) | :ceiling(_) { result.is_empty() }
  claim @reserve == if event is :reserve(cartons) { cartons } else { old @reserve }
  claim @ceiling == if event is :ceiling(rounds) { rounds } else { old @ceiling }
  claim @method == old @method

  match event {
    :order(pharmacy, cartons) => {
      added = @demands[pharmacy].order(cartons, @ceiling)
      @book.order(@names[pharmacy], added)
      []
    }
    :cancel(pharmacy, keeping) => {
      @cut_in_book(pharmacy, keeping)
      @demands[pharmacy].cancel(keeping)
      []
    }
    :reserve(cartons) => {
      @reserve = cartons
      []
    }
    :ceiling(rounds) => {
      @set_ceiling(rounds)
      []
    }
    :urgent(pharmacy, cartons) => @send_urgently(pharmacy, cartons, is_loan: false)
    :advance(pharmacy, cartons) => match @method {
      :legacy => @send_urgently(pharmacy, cartons, is_loan: false)
      :fair => @send_urgently(pharmacy, @demands[pharmacy].lendable(cartons), is_loan: true)
    }
    :deliver(_, cartons) => @deliver(cartons)
    :recall(lot) => @recall(lot)
  }
}

// Panics if the Python book has drifted from the events.
pub fn Distributor.accounts(self) -> List<book.Account> {
  accounts = @book.accounts()
  is_right = accounts.size == @demands.size
    and every pharmacy, demand in @demands { demand.agrees_with(accounts[pharmacy]) }
  if not is_right { panic("the Python book disagrees with the events") }
  accounts
}

fn Distributor.cut_in_book(edit self, pharmacy: Size, keeping: Cartons) {
  account = @book.account(@names[pharmacy])
  if account.on_order > keeping {
    @book.reduce_order(@names[pharmacy], account.on_order - keeping)
  }
}

// Drops whatever is on order above the new ceiling, and gives no allowance back for it.
fn Distributor.set_ceiling(edit self, ceiling: Rounds?) {
  @ceiling = ceiling
  for pharmacy in 0..@demands.size {
    on_order = @demands[pharmacy].on_order
    keeping = @demands[pharmacy].fitting(on_order, waiting: 0, ceiling)
    if keeping < on_order {
      @cut_in_book(pharmacy, keeping)
      @demands[pharmacy].cut_to(keeping)
    }
  }
}

// Sends what it can at once, from all that's held back. Only cartons that are due can be sent, or a
// pharmacy could inflate its order and call it urgent.
fn Distributor.send_urgently(
  edit self,
  pharmacy: Size,
  cartons: Cartons,
  is_loan: Bool,
) -> List<Shipment> {
  claim pharmacy < @demands.size
  claim @has_shipped(result, old self) and rules.are_urgent_for(pharmacy, result, is_loan)
  claim cartons_in(result) == min(min(cartons, old @demands[pharmacy].due), old @stock.held)

  var shipments = List<Shipment>(), wanted = min(cartons, @demands[pharmacy].due)
  while wanted > 0 {
    invariant @has_shipped(shipments, old self)
      and rules.are_urgent_for(pharmacy, shipments, is_loan)
    invariant cartons_in(shipments) + wanted == min(cartons, old @demands[pharmacy].due)
    invariant cartons_in(shipments) + @stock.held == old @stock.held

    batch = @stock.next_batch(0) else break
    sent = min(wanted, batch.cartons)
    share = Share { due: sent, lent: if is_loan { sent } else { 0 } }
    shipment = Shipment { lot: batch.lot, pharmacy, share }
    @book.reduce_order(@names[pharmacy], sent)
    @ship(shipment)
    shipments.push(shipment)
    wanted -= sent
  }

  shipments
}

// Divides the delivery and whatever was held back before it, and ends the round.
fn Distributor.deliver(edit self, cartons: Cartons) -> List<Shipment> {
  claim @has_supplied(result, old self) and @stock.has_recorded(result, old @stock)
  claim @stock.lot_sizes() == (old @stock).lot_sizes() + [cartons]
  claim every demand in @demands { demand.allowance == demand.usual }
  claim @stock.held >= min(@reserve, old @stock.held + cartons)
  claim @stock.held <= @reserve or rules.is_nobody_waiting(@demands)
  claim if @method == :fair { rules.meets_usual_first(result, @demands) }
  claim rules.only_repays(old @demands, @demands)
  claim rules.repay_within_ceiling(result, @demands, @ceiling)

  @stock.receive(cartons)
  shipments = match @method {
    :legacy => @distribute_as_before()
    :fair => @distribute_fairly()
  }

  for edit demand in @demands { demand.begin_round() }
  shipments
}

// Sends out the stock above the reserve by the old division, which divides each lot by itself.
fn Distributor.distribute_as_before(edit self) -> List<Shipment> {
  claim @has_shipped(result, old self)
  claim @stock.held >= min(@reserve, old @stock.held)
  claim @stock.held <= @reserve or rules.is_nobody_waiting(@demands)
  claim every pharmacy in 0..@demands.size { lent_to(pharmacy, result) == 0 }

  var shipments = List<Shipment>()
  while @stock.next_batch(@reserve) is some(batch) {
    invariant @has_shipped(shipments, old self)
    invariant @stock.held >= min(@reserve, old @stock.held)
    invariant every pharmacy in 0..@demands.size { lent_to(pharmacy, shipments) == 0 }

    shares = @divide_as_before(batch.cartons)
    spec unsent = @stock
    sent = @ship_shares(batch.lot, shares)
    proof stock.records_join(old @stock, shipments, unsent, sent, @stock)
    shipments.append(sent)

    is_everyone_served = shares.sum(share => share.cartons()) < batch.cartons
    if is_everyone_served { break }
  }

  shipments
}

// Sends out the stock above the reserve by the new division, which shares it as if it were one lot.
fn Distributor.distribute_fairly(edit self) -> List<Shipment> {
  claim @has_shipped(result, old self)
  claim @stock.held >= min(@reserve, old @stock.held)
  claim @stock.held <= @reserve or rules.is_nobody_waiting(@demands)
  claim rules.meets_usual_first(result, @demands)
  claim rules.only_repays(old @demands, @demands)
  claim rules.repay_within_ceiling(result, @demands, @ceiling)

  if @stock.held <= @reserve { return [] }
  shares = division.divide(@stock.held - @reserve, @needs()).shares
  totals = List.filled_by(shares.size, pharmacy => {
    @demands[pharmacy].limit_repayment(shares[pharmacy], @ceiling)
  })

  @ship_totals(totals)
}

fn Distributor.needs(self) -> List<Need> {
  claim result.size == @demands.size
  claim every pharmacy, need in result {
    need.on_order == @demands[pharmacy].on_order
      and need.due == @demands[pharmacy].due
      and need.borrowed == max(@demands[pharmacy].borrowed, 0)
  }

  accounts = @accounts()
  List.filled_by(accounts.size, pharmacy => Need {
    usual: accounts[pharmacy].usual,
    on_order: accounts[pharmacy].on_order,
    due: @demands[pharmacy].due,
    owed: accounts[pharmacy].owed,
    borrowed: max(@demands[pharmacy].borrowed, 0),  // A credit changes no share.
  })
}

// Sends each pharmacy its totals for a delivery, a lot at a time, so that every carton, repayment
// and rounding debt can be traced to one lot.
fn Distributor.ship_totals(edit self, totals: [Share]) -> List<Shipment> {
  proved require @stock.held > @reserve and rules.total(totals) <= @stock.held - @reserve
  proved require rules.fit_orders(totals, @demands)
  claim @has_shipped(result, old self)
  claim @stock.held == old @stock.held - rules.total(totals)

  // However the stock is split into lots, their parts add up to each pharmacy's totals.
  claim every pharmacy, total in totals { rules.leaves(pharmacy, total, result, left: Share {}) }
  claim if totals.all(total => total.extra == 0) {
    result.all(shipment => shipment.share.extra == 0)
  }

  // A lot that only goes out because of orders beyond usual demand carries nothing else.
  spec due = totals.sum(total => total.due)
  claim rules.settle_with_usual_demand(result, old @stock, due)

  var shipments = List<Shipment>(), left = copy totals
  loop {
    invariant @has_shipped(shipments, old self)
    invariant @stock.held > @reserve and rules.fit_orders(left, @demands)
    invariant @stock.held - rules.total(left) == old @stock.held - rules.total(totals)
    invariant every pharmacy, total in totals {
      rules.leaves(pharmacy, total, shipments, left[pharmacy])
    }

    invariant if totals.all(total => total.extra == 0) {
      left.all(share => share.extra == 0) and shipments.all(shipment => shipment.share.extra == 0)
    }

    invariant rules.settle_with_usual_demand(shipments, old @stock, due)
    invariant @stock.is_left_of(old @stock)
    invariant {
      gone = old @stock.held - @stock.held
      left.all(share => rules.is_only_extra(share))
        or (gone < max(due, 1) and gone + left.sum(share => share.due) == due)
    }

    batch = @stock.next_batch(@reserve) else panic("the totals fit the stock above the reserve")
    is_last = batch.cartons >= left.sum(share => share.cartons())
    parts = if is_last { copy left } else { @divide_lot(batch.cartons, left) }
    for pharmacy, part in parts {
      @book.reduce_order(@names[pharmacy], part.cartons())
      @book.add_fraction(@names[pharmacy], part.fraction)
    }

    spec unsent = @stock
    sent = @ship_shares(batch.lot, parts)
    proof stock.records_join(old @stock, shipments, unsent, sent, @stock)
    prove every pharmacy, part in parts { rules.leaves(pharmacy, part, sent, left: Share {}) }
    prove (old @stock).held_before(batch.lot) <= old @stock.held - unsent.held
    prove if left.all(share => rules.is_only_extra(share)) {
      parts.all(part => rules.is_only_extra(part))
    }

    prove rules.settle_with_usual_demand(sent, old @stock, due)
    shipments.append(sent)
    if is_last { return shipments }

    spec was_due = left.sum(share => share.due)
    left = List.filled_by(left.size, pharmacy => left[pharmacy].minus(parts[pharmacy]))
    prove left.sum(share => share.due) == was_due - parts.sum(part => part.due)
  }
}

// Divides a lot as if each pharmacy were waiting for, and had to repay, only what's left of its
// totals. A lot that can finish usual demand takes all the remaining repayments and rounding debts.
// If any were left for a later lot, an inflated order could choose which recall undoes them.
fn Distributor.divide_lot(self, cartons: Cartons, left: [Share]) -> List<Share> {
  claim result.size == left.size and rules.total(result) <= cartons
  claim every pharmacy, part in result {
    part.due <= left[pharmacy].due and part.extra <= left[pharmacy].extra
  }

  claim if cartons < left.sum(share => share.due) {
    result.sum(part => part.due) == cartons
  } else {
    every pharmacy, part in result { part == Share { ..left[pharmacy], extra: part.extra } }
  }

  accounts = @accounts()
  needs = List.filled_by(left.size, pharmacy => Need {
    usual: accounts[pharmacy].usual,
    on_order: left[pharmacy].cartons(),
    due: left[pharmacy].due,
    owed: accounts[pharmacy].owed,
    borrowed: left[pharmacy].repaid(),
  })

  parts = division.divide(cartons, needs).shares
  if cartons < left.sum(share => share.due) { return parts }
  List.filled_by(left.size, pharmacy => Share { ..left[pharmacy], extra: parts[pharmacy].extra })
}

fn Distributor.ship_shares(edit self, lot: Size, shares: [Share]) -> List<Shipment> {
  proved require lot < @stock.lots.size and @stock.lots[lot].recalled == 0
  proved require rules.fit_orders(shares, @demands) and rules.total(shares) <= @stock.lots[lot].held
  claim @has_shipped(result, old self)
  claim @stock.held == old @stock.held - rules.total(shares)
  claim @stock.is_left_of(old @stock)
  claim every pharmacy, share in shares {
    rules.has_received(share, (old @demands)[pharmacy], @demands[pharmacy])
      and rules.fraction_to(pharmacy, result) == share.fraction
  }

  claim every shipment in result { shipment.lot == lot and shares.has(shipment.share) }

  var shipments = List<Shipment>()
  for pharmacy, share in shares {
    invariant @has_shipped(shipments, old self)
    invariant @stock.lots[lot].held >= rules.total(shares[pharmacy..])
    invariant every i in 0..shares.size {
      rules.fraction_to(i, shipments) == if i < pharmacy { shares[i].fraction } else { 0 }
    }

    if share == Share {} { continue }
    shipment = Shipment { lot, pharmacy, share }
    @ship(shipment)
    shipments.push(shipment)
  }

  shipments
}

// The old division enters its own shares in the book, so its fractions are read back from there.
fn Distributor.divide_as_before(edit self, cartons: Cartons) -> List<Share> {
  claim rules.divides(cartons, result, @demands) and result.all(share => share.lent == 0)

  before = @accounts()
  rations = @book.ration(cartons)
  if not is_valid_ration(rations, cartons, @demands) { panic("the old division broke a rule") }

  after = @book.accounts()
  var shares = List<Share>()
  for pharmacy, ration in rations {
    invariant shares.size == pharmacy and rules.total(shares) == rations[..pharmacy].sum()
    invariant every i, share in shares {
      rules.fits_order(share, @demands[i])
        and share.due + share.extra == rations[i]
        and share.lent == 0
    }

    due = min(ration, @demands[pharmacy].due)
    shares.push(Share {
      due,
      extra: ration - due,
      fraction: after[pharmacy].owed - before[pharmacy].owed,
    })
  }

  shares
}

// True if nobody gets more than they have on order, and the cartons all go out unless every order
// is filled.
fn is_valid_ration(rations: [Cartons], cartons: Cartons, demands: [Demand]) -> Bool {
  given = rations.sum()
  rations.size == demands.size and given <= cartons and every pharmacy, demand in demands {
    if given < cartons {
      rations[pharmacy] == demand.on_order
    } else {
      rations[pharmacy] <= demand.on_order
    }
  }
}

// Puts the lot's cartons back on order and undoes its lending. It also undoes its rounding, so that
// a pharmacy whose turn came with a bad lot is owed that turn again.
fn Distributor.recall(edit self, lot: Size) -> List<Shipment> {
  claim (old self).has_supplied(result, self) and @has_allowances_of(old self)
  claim rules.is_whole_recall(lot, old @stock, @stock, result)
  claim @stock.lot_sizes() == (old @stock).lot_sizes()

  shipments = @stock.recall(lot)
  for at, shipment in shipments {
    invariant @allocated.size == @names.size and @demands.size == @names.size
    invariant @allocated.sum() == (old @allocated).sum() - cartons_in(shipments[..at])
    invariant every pharmacy, total in @allocated {
      total == (old @allocated)[pharmacy] - cartons_to(pharmacy, shipments[..at])
    }

    invariant every pharmacy, was in old @demands {
      is_supplied(pharmacy, @demands[pharmacy], was, shipments[..at])
        and @demands[pharmacy].allowance == was.allowance
    }

    name = @names[shipment.pharmacy]
    @book.order(name, shipment.share.cartons())
    @book.add_fraction(name, -shipment.share.fraction)
    @demands[shipment.pharmacy].take_back(shipment.share)
    @allocated[shipment.pharmacy] -= shipment.share.cartons()
  }

  shipments
}

fn Distributor.ship(edit self, shipment: Shipment) {
  proved require @demands.get(shipment.pharmacy) is some(demand)
    and rules.fits_order(shipment.share, demand)
  proved require @stock.lots.get(shipment.lot) is some(lot) and cartons_in([shipment]) <= lot.held

  @stock.ship(shipment)
  @demands[shipment.pharmacy].supply(shipment.share)
  @allocated[shipment.pharmacy] += shipment.share.cartons()
}

// True if these shipments are all that has happened since `earlier`.
spec fn Distributor.has_shipped(self, shipments: [Shipment], earlier: Distributor) -> Bool {
  @has_supplied(shipments, earlier)
    and @has_allowances_of(earlier)
    and @stock.has_recorded(shipments, earlier.stock)
    and @stock.lot_sizes() == earlier.stock.lot_sizes()
}

// True if these shipments lead from the totals and back orders in `earlier` to the present ones.
spec fn Distributor.has_supplied(self, shipments: [Shipment], earlier: Distributor) -> Bool {
  @names.size == earlier.names.size and every pharmacy in 0..@names.size {
    @allocated[pharmacy] == earlier.allocated[pharmacy] + cartons_to(pharmacy, shipments)
      and is_supplied(pharmacy, earlier.demands[pharmacy], @demands[pharmacy], shipments)
  }
}

spec fn Distributor.has_allowances_of(self, earlier: Distributor) -> Bool {
  @demands.size == earlier.demands.size and every pharmacy, demand in @demands {
    demand.allowance == earlier.demands[pharmacy].allowance
  }
}
