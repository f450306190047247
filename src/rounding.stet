// Splits cartons in proportion to what each pharmacy wants, and rounds to whole cartons.
part debt_limit

import ./book { Cartons, millionths_per_carton }

pub data Want { cartons: Cartons, owed: Int }

// `fraction` is what the rounding adds to the pharmacy's debt: its exact share less `cartons`, in
// millionths.
pub data Portion { cartons: Cartons, fraction: Int }

// True if `cartons` is less than one carton away from the exact share, `stock * wanted / total`.
pub spec fn is_rounded_share(cartons: Int, stock: Int, wanted: Int, total: Int) -> Bool {
  (cartons - 1) * total < stock * wanted < (cartons + 1) * total
}

// True if the cartons and the fraction together are the exact share, to within a millionth.
pub spec fn accounts_for_share(portion: Portion, stock: Int, wanted: Int, total: Int) -> Bool {
  is_rounded_share(
    portion.cartons * millionths_per_carton + portion.fraction,
    stock * millionths_per_carton,
    wanted,
    total,
  )
}

// True if nobody who was rounded down was owed more, counting this round's fraction, than somebody
// who was rounded up.
pub spec fn favors_most_owed(portions: [Portion], wants: [Want]) -> Bool {
  portions.size == wants.size and every up in 0..wants.size {
    every down in 0..wants.size {
      if portions[up].fraction < 0 < portions[down].fraction {
        wants[down].owed + portions[down].fraction
          <= wants[up].owed + portions[up].fraction + millionths_per_carton
      }
    }
  }
}

// Meets every want if the stock allows it. Otherwise it gives out the whole stock.
pub fn split(stock: Cartons, wants: [Want]) -> List<Portion> {
  claim result.size == wants.size
  claim result.sum(portion => portion.cartons) == min(stock, wants.sum(want => want.cartons))
  claim every i in 0..wants.size { result[i].cartons <= wants[i].cartons }

  // What one pharmacy gains by rounding, the others are owed.
  claim result.sum(portion => portion.fraction) == 0
  claim favors_most_owed(result, wants)

  spec wanted = wants.sum(want => want.cartons)
  claim if stock >= wanted {
    every i in 0..wants.size {
      result[i].cartons == wants[i].cartons and result[i].fraction == 0
    }
  }

  claim if stock < wanted {
    every i in 0..wants.size {
      is_rounded_share(result[i].cartons, stock, wants[i].cartons, wanted)
        and accounts_for_share(result[i], stock, wants[i].cartons, wanted)
    }
  }

  total = wants.sum(want => want.cartons)
  if stock >= total {
    return wants.map(want => Portion { cartons: want.cartons, fraction: 0 })
  }

  floors = round_down(stock, wants, total)
  round_up_most_owed(floors, wants, stock - floors.sum(floor => floor.cartons))
}

// Rounds each exact share down. What's too small to count in millionths is carried on to the next
// pharmacy, so that the fractions add up exactly to the cartons that are left.
fn round_down(stock: Cartons, wants: [Want], total: Int) -> List<Portion> {
  proved require stock < total, total == wants.sum(want => want.cartons)
  claim result.size == wants.size
  claim every i in 0..wants.size { is_floor(result[i], stock, wants[i].cartons, total) }
  claim result.sum(floor => floor.cartons) * millionths_per_carton
      + result.sum(floor => floor.fraction)
    == stock * millionths_per_carton

  var floors = List<Portion>(), carry: i128 = 0
  for at, want in wants {
    invariant floors.size == at and 0 <= carry < total
    invariant (
      floors.sum(floor => floor.cartons) * millionths_per_carton
        + floors.sum(floor => floor.fraction)
    ) * total + carry == stock * millionths_per_carton * wants[..at].sum(each => each.cartons)

    product = i128(stock) * want.cartons
    rest = product % total * millionths_per_carton + carry
    floors.push(Portion { cartons: Int(product / total), fraction: Int(rest / total) })
    carry = rest % total
  }

  floors
}

spec fn is_floor(floor: Portion, stock: Int, wanted: Int, total: Int) -> Bool {
  floor.cartons * total <= stock * wanted < (floor.cartons + 1) * total
    and accounts_for_share(floor, stock, wanted, total)
    and 0 <= floor.fraction <= millionths_per_carton
    and (floor.fraction == 0 or floor.cartons * total < stock * wanted)
}

// Gives one spare carton each to those who are owed most, among those who were rounded down.
fn round_up_most_owed(floors: [Portion], wants: [Want], spare: Int) -> List<Portion> {
  proved require floors.size == wants.size
  proved require every floor in floors { 0 <= floor.fraction <= millionths_per_carton }
  proved require floors.sum(floor => floor.fraction) == spare * millionths_per_carton
  claim result.size == floors.size
  claim result.sum(portion => portion.cartons) == floors.sum(floor => floor.cartons) + spare
  claim result.sum(portion => portion.fraction) == 0
  claim every i in 0..floors.size {
    result[i] == floors[i] or is_rounded_up(result[i], floors[i])
  }

  claim favors_most_owed(result, wants)

  turns = List.filled_by(floors.size, i => Turn {
    owed: wants[i].owed + floors[i].fraction,
    wanted: wants[i].cartons,
  })

  order = turns.sorted_indexes(comes_before)
  var portions = copy floors, left = spare
  for at, index in order {
    invariant portions.size == floors.size and left >= 0
    invariant portions.sum(portion => portion.cartons) + left
      == floors.sum(floor => floor.cartons) + spare
    invariant portions.sum(portion => portion.fraction) == left * millionths_per_carton
    invariant every i in 0..floors.size {
      portions[i] == floors[i] or is_rounded_up(portions[i], floors[i])
    }

    invariant every k in at..order.size { portions[order[k]] == floors[order[k]] }
    invariant favors_most_owed(portions, wants)
    invariant if left > 0 {
      every k in 0..at { portions[order[k]].fraction <= 0 }
    }

    portion = portions[index]
    if left > 0 and portion.fraction > 0 {
      portions[index] = Portion {
        cartons: portion.cartons + 1,
        fraction: portion.fraction - millionths_per_carton,
      }

      left -= 1
    }
  }

  portions
}

spec fn is_rounded_up(portion: Portion, floor: Portion) -> Bool {
  floor.fraction > 0
    and portion.cartons == floor.cartons + 1
    and portion.fraction == floor.fraction - millionths_per_carton
}

data Turn { owed: Int, wanted: Cartons }

// A tie goes to the smaller want, and then to whoever is listed first, since the sort is stable.
fn comes_before(a: Turn, b: Turn) -> Bool {
  a.owed > b.owed or (a.owed == b.owed and a.wanted < b.wanted)
}
