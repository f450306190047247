// The arithmetic behind the claims on exact shares.
part of rounding

// The shares at a rate are the wants that it meets, and the weights of the others at that rate.
proof fn shares_add_up(rate: Rate, wants: [Want]) {
  claim wants.sum(want => scaled_share(rate, want.cartons, want.weight))
    == wants.sum(want => if rate.meets(want) { want.cartons } else { 0 }) * rate.weight
      + wants.sum(want => if rate.meets(want) { 0 } else { i128(want.weight) }) * rate.cartons
  claim wants.sum(want => scaled_share(rate, want.cartons, want.weight))
    <= rate.cartons * wants.sum(want => want.weight)

  last = wants.last() else return
  prove rate.meets(last) == (rate.cartons * last.weight >= last.cartons * rate.weight)
  shares_add_up(rate, wants[..wants.size - 1])
}

proof fn plain_shares_add_up(rate: Rate, wants: [Want]) {
  require every want in wants { want.weight == want.cartons }
  claim wants.sum(want => scaled_share(rate, want.cartons, want.weight))
    == min(rate.cartons, rate.weight) * wants.sum(want => want.cartons)

  if not wants.is_empty() { plain_shares_add_up(rate, wants[..wants.size - 1]) }
}

// When each want is its own weight, the rate is `stock` for `total`, and reaches no want.
proof fn is_in_proportion(
  rate: Rate,
  portion: Portion,
  wanted: Cartons,
  stock: Cartons,
  total: Int,
) {
  require stock < total and min(rate.cartons, rate.weight) * total == stock * rate.weight
  require is_share_at(rate, portion, wanted, wanted)
  claim is_rounded_share(portion.cartons, stock, wanted, total)
    and accounts_for_share(portion, stock, wanted, total)
}

// The whole cartons, the millionths and what's left of those add up to the exact shares.
proof fn remainders_add_up(shares: [i128], total: Int, cartons: [Int], floors: [Rounded]) {
  require cartons.size == shares.size and floors.size == shares.size
  require every i, floor in floors {
    (cartons[i] * millionths_per_carton + floor.units) * total + floor.remainder
      == shares[i] * millionths_per_carton
  }

  claim (cartons.sum() * millionths_per_carton + floors.sum(floor => floor.units)) * total
      + floors.sum(floor => floor.remainder)
    == shares.sum() * millionths_per_carton

  if shares.is_empty() { return }
  last = shares.size - 1
  remainders_add_up(shares[..last], total, cartons[..last], floors[..last])
}

// A portion at a rate that's no lower than `stock` for `total` is at least that part of the stock.
pub proof fn gets_its_part(rate: Rate, portion: Portion, want: Want, stock: Int, total: Int) {
  require is_share_at(rate, portion, want.cartons, want.weight)
  require total > 0 and rate.cartons * total >= stock * rate.weight
  claim (portion.cartons == want.cartons and portion.debt_change == 0)
    or (portion.cartons * millionths_per_carton + portion.debt_change + 1) * total
      > stock * millionths_per_carton * want.weight
}
