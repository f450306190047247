// The new division. It meets usual demand first, and only then what was ordered beyond that.
import ./book { Cartons, millionths_per_carton }
import ./rounding { Portion, Want }

// `due` is the part of the back order that was within usual demand when it was placed.
pub data Need { usual: Cartons, on_order: Cartons, due: Cartons, owed: Int }
  where due <= on_order and (due == 0 or usual > 0)

// `fraction` is what the rounding adds to the pharmacy's debt, in millionths. `lent` is what the
// share adds to the cartons that the pharmacy has borrowed.
pub data Share { due: Cartons = 0, extra: Cartons = 0, fraction: Int = 0, lent: Int = 0 }

pub fn Share.cartons(self) -> Cartons { @due + @extra }

pub data Division { shares: List<Share>, held_back: Cartons }

pub fn divide(stock: Cartons, needs: [Need]) -> Division {
  claim result.shares.size == needs.size

  // No carton is lost or invented.
  claim result.shares.sum(share => share.due + share.extra) + result.held_back == stock

  // Nobody gets more than they have on order.
  claim every i in 0..needs.size {
    result.shares[i].due <= needs[i].due
      and result.shares[i].extra <= needs[i].on_order - needs[i].due
  }

  // Nothing is held back while somebody is waiting.
  claim if result.held_back > 0 {
    every i in 0..needs.size {
      result.shares[i].due + result.shares[i].extra == needs[i].on_order
    }
  }

  // Nobody gets anything beyond usual demand while somebody is short of theirs.
  claim if is_anyone_short(result, needs) {
    every share in result.shares { share.extra == 0 }
  }

  // In a shortage, everybody's share is their usual demand at one rate, up to what they're due, and
  // the rounding is owed. It's the rate at which the exact shares add up to the stock.
  claim if stock < needs.sum(need => need.due)
      and rounding.common_rate(stock, usual_wants(needs)) returns rate {
    needs.sum(need => rounding.scaled_share(rate, need.due, need.usual)) == stock * rate.weight
      and every i, share in result.shares {
        portion = Portion { cartons: share.due, fraction: share.fraction }
        rounding.is_share_at(rate, portion, needs[i].due, needs[i].usual)
      }
  }

  // Whatever the back orders, a share before rounding is at least the pharmacy's part of the stock,
  // going by everybody's usual demand, or else all that it's due. The 1 allows for a lost
  // millionth.
  spec total_usual = needs.sum(need => need.usual)
  claim every i, share in result.shares {
    before_rounding = share.due * millionths_per_carton + share.fraction
    (share.due == needs[i].due and share.fraction == 0)
      or (before_rounding + 1) * total_usual > stock * millionths_per_carton * needs[i].usual
  }

  claim result.shares.sum(share => share.fraction) == 0

  // Nobody who's rounded down is left owed over a carton more than somebody who's rounded up.
  claim every up, favored in result.shares {
    every down, passed_over in result.shares {
      if favored.fraction < 0 < passed_over.fraction {
        needs[down].owed + passed_over.fraction
          <= needs[up].owed + favored.fraction + millionths_per_carton
      }
    }
  }

  // Of two pharmacies that are alike, the one that was added first never gets fewer.
  claim every later, need in needs {
    every first in 0..later {
      if needs[first] == need {
        result.shares[first].due >= result.shares[later].due
          and result.shares[first].extra >= result.shares[later].extra
      }
    }
  }

  // Usual demand is met by `split`, which sees nothing of what was ordered beyond it.
  spec portions = rounding.split(stock, usual_wants(needs))
  claim every i in 0..needs.size {
    result.shares[i].due == portions[i].cartons
      and result.shares[i].fraction == portions[i].fraction
  }

  due = rounding.split(stock, usual_wants(needs))
  prove every i, portion in due {
    if stock < needs.sum(need => need.due) {
      (portion.cartons == needs[i].due and portion.fraction == 0)
        or (portion.cartons * millionths_per_carton + portion.fraction + 1) * total_usual
          > stock * millionths_per_carton * needs[i].usual
    }
  } by {
    wants = usual_wants(needs)
    prove wants.sum(want => want.weight) == total_usual
    rounding.gets_its_part(
      rounding.common_rate(stock, wants),
      portion,
      wants[i],
      stock,
      total_usual,
    )
  }

  left = stock - due.sum(portion => portion.cartons)

  // These cartons neither pay nor earn a debt. If they did, an inflated order in a good round could
  // win a spare carton in a short one.
  extra = rounding.split(left, needs.map(need => {
    beyond = need.on_order - need.due
    Want { cartons: beyond, weight: beyond, owed: 0 }
  }))

  Division {
    shares: List.filled_by(needs.size, i => Share {
      due: due[i].cartons,
      extra: extra[i].cartons,
      fraction: due[i].fraction,
    }),
    held_back: left - extra.sum(portion => portion.cartons),
  }
}

fn usual_wants(needs: [Need]) -> List<Want> {
  needs.map(need => Want { cartons: need.due, weight: need.usual, owed: need.owed })
}

pub spec fn is_anyone_short(division: Division, needs: [Need]) -> Bool {
  division.shares.size == needs.size
    and any i in 0..needs.size { division.shares[i].due < needs[i].due }
}

// However much anyone orders beyond usual demand, no share changes while somebody is short.
pub proof fn inflating_gains_nothing(stock: Cartons, honest: [Need], inflated: [Need]) {
  require honest.size == inflated.size
  require every i in 0..honest.size {
    honest[i].usual == inflated[i].usual
      and honest[i].due == inflated[i].due
      and honest[i].owed == inflated[i].owed
  }

  claim if divide(stock, inflated) returns padded and divide(stock, honest) returns plain {
    if is_anyone_short(padded, inflated) { padded.shares == plain.shares }
  }

  prove usual_wants(honest) == usual_wants(inflated)
}
