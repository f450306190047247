// In these tests, shares go by what's wanted, unless the weights are given.
fn want(cartons: Cartons, debt: Int = 0) -> Want {
  Want { cartons, weight: cartons, rounding_debt: debt }
}

fn cartons_for(stock: Cartons, wants: [(Cartons, Int)]) -> List<Int> {
  split(stock, wants.map(((cartons, debt)) => want(cartons, debt))).map(portion => portion.cartons)
}

expect cartons_for(5, []) == []
expect cartons_for(5, [(0, 0), (0, 0)]) == [0, 0]
expect cartons_for(0, [(3, 900_000), (4, 0)]) == [0, 0]
expect cartons_for(9, [(3, 0), (4, 0)]) == [3, 4]

test "the fractions say who gained and who lost by rounding" {
  expect split(3, [want(9), want(1)])
    == [Portion { cartons: 3, debt_change: -300_000 }, Portion { cartons: 0, debt_change: 300_000 }]
}

test "a share that reaches its want stops there, and the rest is shared afresh" {
  wants = [(1, 10), (4, 9), (20, 20), (20, 10), (0, 50)].map(((cartons, weight)) => Want {
    cartons,
    weight,
    rounding_debt: 0,
  })

  expect split(21, wants).map(portion => (portion.cartons, portion.debt_change))
    == [(1, 0), (4, 0), (11, -333_333), (5, 333_333), (0, 0)]
}

test "a debt from earlier rounds wins the spare carton" {
  expect cartons_for(3, [(9, -300_000), (1, 300_000)]) == [2, 1]
}

test "a debt earns nothing for a pharmacy that wants nothing, or whose share is whole" {
  expect cartons_for(2, [(0, 5_000_000), (2, 5_000_000), (1, 1), (1, 0)]) == [0, 1, 1, 0]
}

test "a tie goes to the smaller want, and then to the first" {
  expect cartons_for(2, [(3, 0), (1, 0)]) == [1, 1]
  expect cartons_for(1, [(1, 0), (1, 0)]) == [1, 0]
}

test "among equal weights too, a tie goes to the smaller want" {
  wants = [9, 8, 7].map(cartons => Want { cartons, weight: 5, rounding_debt: 0 })
  expect split(4, wants).map(portion => portion.cartons) == [1, 1, 2]
}

test "the millionths that are left over go to whoever would win a tie" {
  expect cartons_for(4, [(7, 0), (1, 0), (4, 0)]) == [2, 1, 1]
  expect cartons_for(1, [(1, 0), (1, 0), (1, 0)]) == [1, 0, 0]
  expect cartons_for(2, [(1, 0), (1, 0), (1, 0)]) == [1, 1, 0]
}

test "a millionth of a debt can settle what exact fractions would call a tie" {
  debts = split(1, [1, 2, 3].map(cartons => want(cartons))).map(portion => portion.debt_change)
  expect debts == [166_667, 333_333, -500_000]

  // Exactly, the first two are owed 1/6 + 1/2 and 1/3 + 1/3, and the smaller want would win.
  expect cartons_for(1, [(3, debts[0]), (2, debts[1]), (1, debts[2])]) == [1, 0, 0]
}

test "the largest numbers are split exactly" {
  most = Int.max_value()
  expect cartons_for(most - 1, [(most - 2, 0), (2, 0)]) == [most - 3, 2]
}

type Weight = Int where it > 0

// The proofs cover the calls that return, so this looks for an overflow or a loop that doesn't end.
test "any stock can be split by weights of any size" (
  stock: Cartons,
  pairs: List<(Cartons, Weight)>,
) {
  most = Int.max_value() / max(pairs.size, 1)  // A file's orders add up to no more than an Int.
  is_heavy = each(false, true)
  wants = pairs.map(((cartons, weight)) => Want {
    cartons: cartons % most,
    weight: if is_heavy { Int.max_value() - weight + 1 } else { weight },
    rounding_debt: 0,
  })

  wanted = wants.sum(want => want.cartons)
  for given in [stock, stock % max(wanted, 1), max(wanted - 1, 0)] {
    expect split(given, wants).sum(portion => portion.cartons) == min(given, wanted)
  }
}

test "over many rounds, everyone stays within two cartons of their exact share" (
  sizes: [u8; 6],
  deliveries: List<u8>,
) {
  total = sizes.sum(size => Int(size))
  var wants = sizes.map(size => want(size))
  var received = List.filled(sizes.size, 0), given = 0
  for stock in deliveries.repeat(10) {
    given += min(Int(stock), total)
    for index, portion in split(stock, wants) {
      wants[index].rounding_debt += portion.debt_change
      received[index] += portion.cartons
      expect (received[index] * total - given * sizes[index]).abs() <= 2 * total
    }
  }
}

test "the smallest pharmacy gets exactly its turns" {
  var wants = [60, 39, 1].map(cartons => want(cartons)), received = 0
  for _ in 0..100 {
    portions = split(7, wants)
    for index, portion in portions { wants[index].rounding_debt += portion.debt_change }
    received += portions[2].cartons
  }

  expect received == 7
}
