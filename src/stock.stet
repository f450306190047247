// The warehouse's record of each delivery, or lot: who got its cartons, and how many are left.
import ./book { Cartons }
import ./division { Share }

// One pharmacy's share of one lot. If it's an advance, the pharmacy owes its cartons.
pub data Shipment { lot: Size, pharmacy: Size, share: Share, is_advance: Bool = false }

pub fn Shipment.advanced(self) -> Cartons {
  if @is_advance { @share.within_usual } else { 0 }
}

pub spec fn cartons_in(shipments: [Shipment]) -> Int {
  shipments.sum(shipment => shipment.share.within_usual + shipment.share.beyond_usual)
}

pub spec fn cartons_to(pharmacy: Int, shipments: [Shipment]) -> Int {
  shipments.sum(shipment => if shipment.pharmacy == pharmacy {
    shipment.share.within_usual + shipment.share.beyond_usual
  } else {
    0
  })
}

// What the shipments advance to a pharmacy, less what it repays in them.
pub spec fn advance_change_of(pharmacy: Int, shipments: [Shipment]) -> Int {
  shipments.sum(shipment => {
    advanced = if shipment.is_advance { shipment.share.within_usual } else { 0 }
    if shipment.pharmacy == pharmacy { advanced - shipment.share.repaid } else { 0 }
  })
}

pub type Lot {
  pub readonly received: Cartons,
  pub readonly held: Cartons,
  pub readonly recalled: Cartons = 0,
  pub readonly shipments: List<Shipment> = [],
}
  // No carton is lost or invented.
  claim cartons_in(@shipments) + @held + @recalled == @received

  // A recall takes the whole lot, so none of it can be sent again.
  claim @recalled == 0 or @recalled == @received

fn Lot.ship(edit self, shipment: Shipment) {
  require shipment.share.within_usual + shipment.share.beyond_usual <= @held

  @held -= shipment.share.cartons()
  @shipments.push(shipment)
}

fn Lot.recall(edit self) -> List<Shipment> {
  @held = 0
  @recalled = @received
  replace(edit @shipments, [])
}

pub type Stock {
  pub readonly lots: List<Lot> = [],
  pub readonly held: Cartons = 0,
  oldest_held: Size = 0,
}
  claim @held == @lots.sum(lot => lot.held)
  claim @oldest_held <= @lots.size and every i in 0..@oldest_held { @lots[i].held == 0 }
  claim @oldest_held == @lots.size or @lots[@oldest_held].held > 0

// Cartons of one lot that are ready to go out.
pub data Batch { lot: Size, cartons: Cartons }

pub fn Stock.new() -> Stock { Stock {} }

pub fn Stock.received(self) -> Cartons { @lots.sum(lot => lot.received) }

pub fn Stock.recalled(self) -> Cartons { @lots.sum(lot => lot.recalled) }

pub spec fn Stock.lot_sizes(self) -> [Int] { @lots.map(lot => Int(lot.received)) }

// The cartons that are held in older lots than this one.
pub spec fn Stock.held_before(self, lot: Size) -> Int {
  @lots[..min(lot, @lots.size)].sum(older => older.held)
}

// True if the older lots, up to any one, have lost no more since `earlier` than the whole stock
// has.
pub spec fn Stock.is_left_of(self, earlier: Stock) -> Bool {
  every lot: Size {
    earlier.held_before(lot) - @held_before(lot) <= earlier.held - @held
  }
}

// What the lots' ledgers say that a pharmacy has.
pub spec fn Stock.shipped_to(self, pharmacy: Int) -> Int {
  @lots.sum(lot => cartons_to(pharmacy, lot.shipments))
}

// What the lots' ledgers say that a pharmacy owes. A recalled lot's ledger is empty.
pub spec fn Stock.advance_of(self, pharmacy: Int) -> Int {
  @lots.sum(lot => advance_change_of(pharmacy, lot.shipments))
}

// True if each pharmacy's total is what the ledgers say, and the totals, the cartons held back and
// those recalled add up to those received.
pub spec fn Stock.accounts_for(self, totals: [Cartons]) -> Bool {
  totals.sum() + @held + @lots.sum(lot => lot.recalled) == @lots.sum(lot => lot.received)
    and every pharmacy, total in totals { total == @shipped_to(pharmacy) }
}

// True if the ledgers are those in `earlier`, with each of these shipments added to its lot's, and
// none of them is from a recalled lot.
pub spec fn Stock.has_recorded(self, shipments: [Shipment], earlier: Stock) -> Bool {
  earlier.lots.size <= @lots.size
    and shipments.all(shipment => shipment.lot < @lots.size and @lots[shipment.lot].recalled == 0)
    and every index, lot in @lots {
      added = shipments.filter(shipment => shipment.lot == index)
      if earlier.lots.get(index) is some(was) {
        lot.shipments == was.shipments + added and lot.recalled == was.recalled
      } else {
        lot.shipments == added and lot.recalled == 0
      }
    }
}

pub proof fn records_join(first: Stock, a: [Shipment], second: Stock, b: [Shipment], third: Stock) {
  require second.has_recorded(a, first) and third.has_recorded(b, second)
  claim third.has_recorded(a + b, first)
}

pub fn Stock.receive(edit self, cartons: Cartons) {
  claim @held == old @held + cartons
  claim @lot_sizes() == (old self).lot_sizes() + [cartons]

  @lots.push(Lot { received: cartons, held: cartons })
  @held += cartons
  @oldest_held = first_held(@lots, @oldest_held)
}

// Returns cartons that can go out while `keeping` stay behind. The oldest go first.
pub fn Stock.next_batch(self, keeping: Cartons) -> Batch? {
  claim (result is none) == (@held <= keeping)
  claim if result is some(batch) {
    0 < batch.cartons <= @lots[batch.lot].held and @held - batch.cartons >= keeping
  }

  claim if result is some(batch) { @held_before(batch.lot) == 0 }

  if @held <= keeping { return none }
  Batch { lot: @oldest_held, cartons: min(@lots[@oldest_held].held, @held - keeping) }
}

pub fn Stock.ship(edit self, shipment: Shipment) {
  claim @held == old @held - shipment.share.within_usual - shipment.share.beyond_usual
  claim @lot_sizes() == (old self).lot_sizes()
  claim @is_left_of(old self)

  @lots[shipment.lot].ship(shipment)
  @held -= shipment.share.cartons()
  @oldest_held = first_held(@lots, @oldest_held)
}

// Writes off the whole lot, and returns the shipments that have to come back.
pub fn Stock.recall(edit self, lot: Size) -> List<Shipment> {
  claim result == old @lots[lot].shipments
  claim @lots[lot].recalled == old @lots[lot].received and @lots[lot].held == 0
  claim @held == old (@held - @lots[lot].held)
  claim @lot_sizes() == (old self).lot_sizes()

  @held -= @lots[lot].held
  shipments = @lots[lot].recall()
  @oldest_held = first_held(@lots, @oldest_held)
  shipments
}

// Returns the first lot at or after `from` that has cartons left, or else the number of lots.
fn first_held(lots: [Lot], from: Size) -> Size {
  from + (lots[from..].find_where(lot => lot.held > 0) else lots.size - from)
}
