// These tests call the real Python module, and record how its own division behaves.

// Each pair is a pharmacy's usual demand and its order.
fn book_of(orders: [(Cartons, Cartons)]) -> Book {
  var book = Book.open()
  for index, (usual, cartons) in orders {
    book.add_pharmacy("pharmacy{index}", usual)
    book.order("pharmacy{index}", cartons)
  }

  book
}

test "a large enough delivery fills every order" {
  var book = book_of([(10, 12), (2, 1)])
  expect book.ration(20) == [12, 1]
  expect book.accounts() == [
    Account { usual: 10, on_order: 0, rounding_debt: 0 },
    Account { usual: 2, on_order: 0, rounding_debt: 0 },
  ]
}

test "the old division rewards an inflated order, up to four times usual demand" {
  var honest = book_of([(10, 10), (10, 10)]), inflated = book_of([(10, each(40, 400)), (10, 10)])
  expect honest.ration(10) == [5, 5]
  expect inflated.ration(10) == [8, 2]
}

test "the old division records a small pharmacy's fractions, but doesn't pay them" {
  var book = book_of([(1, 4), (9, 100)])
  for _ in 0..4 { expect book.ration(5) == [0, 5] }
  expect book.accounts().map(account => account.rounding_debt) == [2_000_000, -2_000_000]
}

test "the old division gives out all that it can, and no more than is on order" (
  orders: List<(u8, u8)>,
  cartons: u8,
) {
  var book = book_of(orders.map(((usual, order)) => (Cartons(usual), Cartons(order))))
  shares = book.ration(cartons)
  expect shares.sum() == min(Int(cartons), orders.sum(((_, order)) => Int(order)))
  for index, account in book.accounts() {
    expect account.on_order == orders[index].1 - shares[index]
  }
}
