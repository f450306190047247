// Each pair is what a pharmacy has on order, and its usual demand, all of which it has ordered.
fn sent_and_held(stock: Cartons, orders: [(Cartons, Cartons)]) -> (List<Int>, Int) {
  shares = divide(stock, orders.map(((on_order, short)) => Need {
    usual: short,
    on_order,
    short,
    rounding_debt: 0,
  }))

  sent = shares.map(share => Int(share.cartons()))
  (sent, stock - sent.sum())
}

expect sent_and_held(7, []) == ([], 7)
expect sent_and_held(0, [(5, 5)]) == ([0], 0)

test "a short delivery is shared by usual demand, whatever was ordered beyond it" {
  expect sent_and_held(10, [(each(10, 11, 400), 10), (10, 10)]) == ([5, 5], 0)
  expect sent_and_held(20, [(400, 10), (10, 10)]) == ([10, 10], 0)
}

test "once usual demand is met, the rest goes to larger orders, and then is held back" {
  expect sent_and_held(24, [(16, 10), (12, 10)]) == ([13, 11], 0)
  expect sent_and_held(30, [(16, 10), (12, 10)]) == ([16, 12], 2)
}

test "cartons beyond usual demand neither pay nor earn a debt" {
  needs = [
    Need { usual: 1, on_order: 3, short: 1, rounding_debt: 0 },
    Need { usual: 1, on_order: 2, short: 1, rounding_debt: 900_000 },
  ]
  expect divide(3, needs) == [Share { within_usual: 1, beyond_usual: 1 }, Share { within_usual: 1 }]
}

type Kind = Int where 0 <= it < 3

// Each kind is a usual demand, how far it's short, what's ordered beyond that, and a debt. With so
// few kinds, many pharmacies are alike.
test "pharmacies that are alike are rounded up in the order that they were added" (
  kinds: [(u8, u8, u8, i8); 3],
  pharmacies: List<Kind>,
  stock: u16,
) {
  needs = pharmacies.map(kind => {
    (usual, short, beyond, debt) = kinds[kind]
    Need {
      usual: Int(usual) + 1,
      on_order: Int(short) + beyond,
      short,
      rounding_debt: Int(debt) * 10_000,
    }
  })

  shares = divide(stock % (needs.sum(need => need.on_order) + 1), needs)
  for later, need in needs {
    if needs[..later].find_last_where(earlier => earlier == need) is some(first) {
      expect shares[first].cartons() - shares[later].cartons() is 0 | 1
    }
  }
}
