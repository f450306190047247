test "the oldest lot goes out first, and empty ones are passed over" {
  var stock = Stock.new()
  expect stock.next_batch(0) is none
  for cartons in [0, 3, 0, 4] { stock.receive(cartons) }
  expect stock.next_batch(0) == Batch { lot: 1, cartons: 3 }

  stock.ship(Shipment { lot: 1, pharmacy: 0, share: Share { within_usual: 1, beyond_usual: 1 } })
  expect stock.next_batch(0) == Batch { lot: 1, cartons: 1 }

  stock.ship(Shipment { lot: 1, pharmacy: 1, share: Share { within_usual: 1 } })
  expect stock.next_batch(0) == Batch { lot: 3, cartons: 4 }
  expect stock.held == 4
}

test "the reserve is kept from the newest cartons" {
  var stock = Stock.new()
  for cartons in [3, 4] { stock.receive(cartons) }
  expect stock.next_batch(4) == Batch { lot: 0, cartons: 3 }
  expect stock.next_batch(5) == Batch { lot: 0, cartons: 2 }
  expect stock.next_batch(7) is none
}
