// Splits cartons in proportion to weights, up to what each pharmacy wants, and rounds to whole
// cartons.
part debt_limit, share_proofs

import ./book { Cartons, millionths_per_carton }

pub data Want { cartons: Cartons, weight: Cartons, rounding_debt: Int }
  where cartons == 0 or weight > 0

// So many cartons for so much weight. The weights together may not fit in an Int.
pub data Rate { cartons: Cartons, weight: i128 } where weight > 0

// `debt_change` is what the rounding adds to the pharmacy's debt: its exact share less `cartons`,
// in millionths.
pub data Portion { cartons: Cartons, debt_change: Int }

// True if `cartons` is less than one carton away from the exact share, `stock * weight / total`.
pub spec fn is_rounded_share(cartons: Int, stock: Int, weight: Int, total: Int) -> Bool {
  (cartons - 1) * total < stock * weight < (cartons + 1) * total
}

// True if the cartons and the change in debt are the exact share, to within a millionth.
pub spec fn accounts_for_share(portion: Portion, stock: Int, weight: Int, total: Int) -> Bool {
  is_rounded_share(
    portion.cartons * millionths_per_carton + portion.debt_change,
    stock * millionths_per_carton,
    weight,
    total,
  )
}

// True if the portion is the rounded share of `weight` at this rate, or just what's wanted if that
// share reaches it.
pub spec fn is_share_at(rate: Rate, portion: Portion, wanted: Int, weight: Int) -> Bool {
  if rate.cartons * weight >= wanted * rate.weight {
    portion.cartons == wanted and portion.debt_change == 0
  } else {
    is_rounded_share(portion.cartons, rate.cartons, weight, rate.weight)
      and accounts_for_share(portion, rate.cartons, weight, rate.weight)
  }
}

// The exact share at this rate, times `rate.weight`.
pub spec fn scaled_share(rate: Rate, wanted: Int, weight: Int) -> Int {
  min(rate.cartons * weight, wanted * rate.weight)
}

// True if nobody who was rounded down had a larger debt, counting this round's fraction, than
// somebody who was rounded up.
pub spec fn favors_largest_debts(portions: [Portion], wants: [Want]) -> Bool {
  portions.size == wants.size and every up in 0..wants.size {
    every down in 0..wants.size {
      if portions[up].debt_change < 0 < portions[down].debt_change {
        wants[down].rounding_debt + portions[down].debt_change
          <= wants[up].rounding_debt + portions[up].debt_change + millionths_per_carton
      }
    }
  }
}

// Meets every want if the stock allows it. Otherwise it gives out the whole stock.
pub fn split(stock: Cartons, wants: [Want]) -> List<Portion> {
  claim result.size == wants.size
  claim result.sum(portion => portion.cartons) == min(stock, wants.sum(want => want.cartons))
  claim every i in 0..wants.size { result[i].cartons <= wants[i].cartons }

  // What one pharmacy gains by rounding, the others lose.
  claim result.sum(portion => portion.debt_change) == 0
  claim favors_largest_debts(result, wants)

  // Of two wants that are alike, the first never gets fewer.
  claim every later, want in wants {
    every first in 0..later {
      if wants[first] == want { result[first].cartons >= result[later].cartons }
    }
  }

  spec wanted = wants.sum(want => want.cartons)
  claim if stock >= wanted {
    every i in 0..wants.size {
      result[i].cartons == wants[i].cartons and result[i].debt_change == 0
    }
  }

  claim if stock < wanted {
    every i, want in wants {
      is_share_at(common_rate(stock, wants), result[i], want.cartons, want.weight)
    }
  }

  // If each want is its own weight, the shares are in plain proportion.
  spec is_plain = every want in wants { want.weight == want.cartons }
  claim if stock < wanted and is_plain {
    every i in 0..wants.size {
      is_rounded_share(result[i].cartons, stock, wants[i].cartons, wanted)
        and accounts_for_share(result[i], stock, wants[i].cartons, wanted)
    }
  }

  if stock >= wants.sum(want => want.cartons) {
    return wants.map(want => Portion { cartons: want.cartons, debt_change: 0 })
  }

  rate = common_rate(stock, wants)
  shares = wants.map(want => if rate.meets(want) {
    rate.weight * want.cartons
  } else {
    i128(rate.cartons) * want.weight
  })

  portions = round_shares(stock, shares, rate.weight, wants)
  prove every i in 0..wants.size {
    if is_plain {
      is_rounded_share(portions[i].cartons, stock, wants[i].cartons, wanted)
        and accounts_for_share(portions[i], stock, wants[i].cartons, wanted)
    }
  } by {
    plain_shares_add_up(rate, wants)
    is_in_proportion(rate, portions[i], wants[i].cartons, stock, wanted)
  }

  portions
}

// Returns the rate at which the exact shares add up to the stock, when none may pass its want. Each
// pass meets the wants that the last rate reached, and shares the rest afresh among the others. The
// rate never falls, so a want that's met stays met.
pub fn common_rate(stock: Cartons, wants: [Want]) -> Rate {
  proved require stock < wants.sum(want => want.cartons)
  claim wants.sum(want => scaled_share(result, want.cartons, want.weight)) == stock * result.weight

  // It's never below the rate that everybody would get if nobody's share stopped.
  claim result.cartons * wants.sum(want => want.weight) >= stock * result.weight

  var rate = Rate { cartons: 0, weight: 1 }
  loop {
    next = Rate {
      cartons: stock - wants.sum(want => if rate.meets(want) { want.cartons } else { 0 }),
      weight: wants.sum(want => if rate.meets(want) { 0 } else { i128(want.weight) }),
    }

    proof shares_add_up(rate, wants)
    if next == rate { return rate }
    rate = next
  }
}

// This divides, since `want.cartons * @weight` may not fit even in an i128.
fn Rate.meets(self, want: Want) -> Bool { i128(@cartons) * want.weight / @weight >= want.cartons }

// Rounds each exact share, `shares[i] / total`, down. Then it gives one spare carton each to those
// with the largest rounding debts.
fn round_shares(stock: Cartons, shares: [i128], total: i128, wants: [Want]) -> List<Portion> {
  proved require shares.size == wants.size and are_exact_shares(shares, total, stock)
  claim result.size == wants.size
  claim result.sum(portion => portion.cartons) == stock
  claim result.sum(portion => portion.debt_change) == 0
  claim favors_largest_debts(result, wants)
  claim every i, portion in result {
    is_rounded_share(portion.cartons, shares[i], 1, total)
      and accounts_for_share(portion, shares[i], 1, total)
  }

  claim every later, want in wants {
    every first in 0..later {
      if wants[first] == want and shares[first] == shares[later] {
        result[first].cartons >= result[later].cartons
      }
    }
  }

  floors = round_down(stock, shares, total, wants)
  turns = List.filled_by(wants.size, i => Turn {
    rounding_debt: wants[i].rounding_debt + Int(floors[i].remainder),
    wanted: wants[i].cartons,
  })

  spare = stock - floors.sum(floor => floor.units)
  round_up_in_turn(floors, millionths_per_carton, spare, turns)
    .map(share => Portion { cartons: share.units, debt_change: Int(share.remainder) })
}

spec fn are_exact_shares(shares: [i128], total: Int, stock: Int) -> Bool {
  total > 0 and shares.sum() == stock * total and every share in shares { share >= 0 }
}

// An amount as whole units, which are cartons or millionths, and the parts of a unit that are left
// over. The remainder is negative if the amount was rounded up.
data Rounded { units: Int, remainder: i128 }

// Returns each share's whole cartons, and its fraction in millionths. The fractions have to add up
// to the cartons that are left, so some are rounded up by a millionth. Those millionths go to
// whoever would win a tie, since otherwise they could turn one the wrong way.
fn round_down(stock: Cartons, shares: [i128], total: i128, wants: [Want]) -> List<Rounded> {
  proved require shares.size == wants.size and are_exact_shares(shares, total, stock)
  claim result.size == wants.size
  claim every i, floor in result { is_floor(floor, shares[i], total) }
  claim result.sum(floor => floor.units) * millionths_per_carton
      + result.sum(floor => floor.remainder)
    == stock * millionths_per_carton
  claim every later, want in wants {
    every first in 0..later {
      if wants[first] == want and shares[first] == shares[later] {
        result[first].units == result[later].units
          and result[first].remainder >= result[later].remainder
      }
    }
  }

  cartons = shares.map(share => Int(share / total))
  floors = shares.map(share => {
    fraction = share % total * millionths_per_carton
    Rounded { units: Int(fraction / total), remainder: fraction % total }
  })

  spare = (stock - cartons.sum()) * millionths_per_carton - floors.sum(floor => floor.units)
  proof remainders_add_up(shares, total, cartons, floors)
  turns = wants.map(want => Turn { rounding_debt: 0, wanted: want.cartons })
  fractions = round_up_in_turn(floors, total, spare, turns)
  List.filled_by(shares.size, i => Rounded { units: cartons[i], remainder: fractions[i].units })
}

spec fn is_floor(floor: Rounded, share: Int, total: Int) -> Bool {
  floor.units * total <= share < (floor.units + 1) * total
    and is_rounded_share(
      floor.units * millionths_per_carton + floor.remainder,
      share,
      millionths_per_carton,
      total,
    )
    and 0 <= floor.remainder <= millionths_per_carton
    and (floor.remainder == 0 or floor.units * total < share)
}

// Gives one spare unit each to those whose turns come first, among those who were rounded down.
// `parts` is how many parts of a remainder make a unit.
fn round_up_in_turn(floors: [Rounded], parts: i128, spare: Int, turns: [Turn]) -> List<Rounded> {
  proved require floors.size == turns.size and parts > 0
  proved require every floor in floors { 0 <= floor.remainder <= parts }
  proved require floors.sum(floor => floor.remainder) == spare * parts
  claim result.size == floors.size
  claim result.sum(amount => amount.units) == floors.sum(floor => floor.units) + spare
  claim result.sum(amount => amount.remainder) == 0
  claim every i in 0..floors.size {
    result[i] == floors[i] or is_rounded_up(result[i], floors[i], parts)
  }

  claim follows_turns(result, floors, turns)

  order = turns.sorted_indexes(comes_before)
  var amounts = copy floors, left = spare
  for at, index in order {
    invariant amounts.size == floors.size and left >= 0
    invariant amounts.sum(amount => amount.units) + left == floors.sum(floor => floor.units) + spare
    invariant amounts.sum(amount => amount.remainder) == left * parts
    invariant every i in 0..floors.size {
      amounts[i] == floors[i] or is_rounded_up(amounts[i], floors[i], parts)
    }

    invariant every k in at..order.size { amounts[order[k]] == floors[order[k]] }
    invariant follows_turns(amounts, floors, turns)
    invariant if left > 0 {
      every k in 0..at { amounts[order[k]].remainder <= 0 }
    }

    amount = amounts[index]
    if left > 0 and amount.remainder > 0 {
      amounts[index] = Rounded { units: amount.units + 1, remainder: amount.remainder - parts }
      left -= 1
    }
  }

  amounts
}

spec fn is_rounded_up(amount: Rounded, floor: Rounded, parts: Int) -> Bool {
  floor.remainder > 0
    and amount.units == floor.units + 1
    and amount.remainder == floor.remainder - parts
}

// True if everybody who was rounded up had an earlier turn than all who were rounded down.
spec fn follows_turns(amounts: [Rounded], floors: [Rounded], turns: [Turn]) -> Bool {
  amounts.size == turns.size and floors.size == turns.size and every up in 0..turns.size {
    every down in 0..turns.size {
      if amounts[up].units > floors[up].units and amounts[down].remainder > 0 {
        comes_before(turns[up], turns[down]) or (turns[up] == turns[down] and up < down)
      }
    }
  }
}

data Turn { rounding_debt: Int, wanted: Cartons }

// A tie goes to the smaller want, and then to whoever is listed first, since the sort is stable.
fn comes_before(a: Turn, b: Turn) -> Bool {
  a.rounding_debt > b.rounding_debt or (a.rounding_debt == b.rounding_debt and a.wanted < b.wanted)
}
