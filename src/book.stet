// The older Python order book, legacy/backorders.py. book.py answers the port.
//
// The calls have no time limit, since they only compute and the command has nothing else to do
// while they run.

pub type Cartons = Int where it >= 0

// Fractions of a carton are counted in millionths.
pub const millionths_per_carton = 1_000_000

// One pharmacy's entry in the book.
pub data Account {
  usual: Cartons,
  on_order: Cartons,

  // The millionths of a carton that rounding has kept from the pharmacy. It's negative if rounding
  // has favored it. A statement prints this as `fraction`, and the book calls it `fractions_owed`.
  rounding_debt: Int,
}

pub foreign type Book

// Every list has an item for each pharmacy, in the order in which they were added.
pub port BackOrders {
  Book.open() -> Book
  Book.add_pharmacy(edit self, name: Str, usual: Cartons)
  Book.order(edit self, name: Str, cartons: Cartons)
  Book.reduce_order(edit self, name: Str, cartons: Cartons)  // It panics if fewer are on order.
  Book.add_rounding_debt(edit self, name: Str, millionths: Int)
  Book.account(self, name: Str) readonly -> Account
  Book.accounts(self) readonly -> List<Account>

  // The old division. It enters its own cartons and rounding debts in the book, and returns the
  // cartons.
  Book.ration(edit self, cartons: Cartons) -> List<Cartons>
}
