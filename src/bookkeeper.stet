// Makes all of the program's calls to the Python book, which knows pharmacies only by name.
import ./book { Account, Book, Cartons }
import ./demand { Demand }
import ./history { Pharmacy }
import ./stock { Shipment }

pub type Bookkeeper { book: Book, names: List<Text> }

pub fn Bookkeeper.new(pharmacies: [Pharmacy]) -> Bookkeeper {
  var book = Book.open()
  for pharmacy in pharmacies { book.add_pharmacy(pharmacy.name, pharmacy.usual) }
  Bookkeeper { book, names: pharmacies.map(pharmacy => pharmacy.name) }
}

pub fn Bookkeeper.accounts(self) -> List<Account> { @book.accounts() }

// Panics if the book has drifted from `demands`, which are counted from the events.
pub fn Bookkeeper.checked_accounts(self, demands: [Demand]) -> List<Account> {
  accounts = @accounts()
  is_right = accounts.size == demands.size
    and every pharmacy, demand in demands { demand.agrees_with(accounts[pharmacy]) }
  if not is_right { panic("the Python book disagrees with the events") }
  accounts
}

pub fn Bookkeeper.add_order(edit self, pharmacy: Size, cartons: Cartons) {
  @book.order(@names[pharmacy], cartons)
}

pub fn Bookkeeper.cut_order(edit self, pharmacy: Size, keeping: Cartons) {
  account = @book.account(@names[pharmacy])
  if account.on_order > keeping {
    @book.reduce_order(@names[pharmacy], account.on_order - keeping)
  }
}

// Takes the shipments' cartons off the back orders, and keeps their rounding debts.
pub fn Bookkeeper.enter(edit self, shipments: [Shipment]) {
  for Shipment { pharmacy, share, .. } in shipments {
    @book.reduce_order(@names[pharmacy], share.cartons())
    if share.debt_change != 0 { @book.add_rounding_debt(@names[pharmacy], share.debt_change) }
  }
}

// Puts recalled cartons back on order. It also undoes their rounding, so that a pharmacy whose turn
// came with a bad lot gets that turn again.
pub fn Bookkeeper.undo(edit self, shipments: [Shipment]) {
  for Shipment { pharmacy, share, .. } in shipments {
    @book.order(@names[pharmacy], share.cartons())
    if share.debt_change != 0 {
      @book.add_rounding_debt(@names[pharmacy], -share.debt_change)
    }
  }
}

// Runs the old division, which enters its own cartons and rounding debts in the book.
pub fn Bookkeeper.ration(edit self, cartons: Cartons) -> List<Cartons> { @book.ration(cartons) }
