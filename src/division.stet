// The new division. It meets usual demand first, and only then what was ordered beyond that.
import ./book { Cartons, millionths_per_carton }
import ./rounding { Portion, Want }

// `due` is the part of the back order that was within usual demand when it was placed. `owed` is
// the rounding debt to the pharmacy, and `borrowed` is the cartons that it has to repay.
pub data Need { usual: Cartons, on_order: Cartons, due: Cartons, owed: Int, borrowed: Cartons = 0 }
  where due <= on_order and (usual > 0 or (due == 0 and borrowed == 0))

// `fraction` is what the rounding adds to the pharmacy's debt, in millionths. `lent` is what the
// share adds to the cartons that the pharmacy has borrowed, so it's negative for a repayment.
pub data Share { due: Cartons = 0, extra: Cartons = 0, fraction: Int = 0, lent: Int = 0 }

pub fn Share.cartons(self) -> Cartons { @due + @extra }

pub fn Share.repaid(self) -> Cartons { max(-@lent, 0) }

pub data Division { shares: List<Share>, held_back: Cartons }

pub fn divide(stock: Cartons, needs: [Need]) -> Division {
  claim result.shares.size == needs.size

  // No carton is lost or invented.
  claim result.shares.sum(share => share.due + share.extra) + result.held_back == stock

  // Nobody gets more than they have on order.
  claim every i in 0..needs.size {
    result.shares[i].due <= needs[i].due
      and result.shares[i].extra <= needs[i].on_order - needs[i].due
  }

  // Nothing is held back while somebody is waiting.
  claim if result.held_back > 0 {
    every i in 0..needs.size {
      result.shares[i].due + result.shares[i].extra == needs[i].on_order
    }
  }

  // Nobody gets anything beyond usual demand while somebody is short of theirs.
  claim if is_anyone_short(result, needs) {
    every share in result.shares { share.extra == 0 }
  }

  // In a shortage with no advances, everybody's share is their usual demand at one rate, up to what
  // they're due, and the rounding is owed. At that rate, the exact shares add up to the stock.
  spec has_no_advances = every need in needs { need.borrowed == 0 }
  claim if has_no_advances
      and stock < needs.sum(need => need.due)
      and rounding.common_rate(stock, usual_wants(needs)) returns rate {
    needs.sum(need => rounding.scaled_share(rate, need.due, need.usual)) == stock * rate.weight
      and every i, share in result.shares {
        portion = Portion { cartons: share.due, fraction: share.fraction }
        rounding.is_share_at(rate, portion, needs[i].due, needs[i].usual)
      }
  }

  // Whatever the back orders and the advances, a share before rounding, counting what's repaid, is
  // at least the pharmacy's part of the stock, going by everybody's usual demand, or else all that
  // it's due. The 1 allows for a lost millionth.
  spec total_usual = needs.sum(need => need.usual)
  claim every i, share in result.shares {
    before_rounding = (share.due - share.lent) * millionths_per_carton + share.fraction
    (share.due == needs[i].due and share.fraction == 0)
      or (before_rounding + 1) * total_usual > stock * millionths_per_carton * needs[i].usual
  }

  claim result.shares.sum(share => share.fraction) == 0

  // Nobody who's rounded down is left owed over a carton more than somebody who's rounded up.
  claim every up, favored in result.shares {
    every down, passed_over in result.shares {
      if has_no_advances and favored.fraction < 0 < passed_over.fraction {
        needs[down].owed + passed_over.fraction
          <= needs[up].owed + favored.fraction + millionths_per_carton
      }
    }
  }

  // Of two pharmacies that are alike, the one that was added first never gets fewer.
  claim every later, need in needs {
    every first in 0..later {
      if has_no_advances and needs[first] == need {
        result.shares[first].due >= result.shares[later].due
          and result.shares[first].extra >= result.shares[later].extra
      }
    }
  }

  // Usual demand is met by `split`, which sees nothing of what was ordered beyond it.
  spec portions = rounding.split(stock, usual_wants(needs))
  claim if has_no_advances {
    every i in 0..needs.size {
      result.shares[i].due == portions[i].cartons
        and result.shares[i].fraction == portions[i].fraction
    }
  }

  usual = meet_usual_demand(stock, needs)
  left = stock - usual.sum(share => share.due)

  // These cartons neither pay nor earn a debt. If they did, an inflated order in a good round could
  // win a spare carton in a short one.
  extra = rounding.split(left, needs.map(need => {
    beyond = need.on_order - need.due
    Want { cartons: beyond, weight: beyond, owed: 0 }
  }))

  Division {
    shares: List.filled_by(needs.size, i => Share { ..usual[i], extra: extra[i].cartons }),
    held_back: left - extra.sum(portion => portion.cartons),
  }
}

fn meet_usual_demand(stock: Cartons, needs: [Need]) -> List<Share> {
  if stock >= needs.sum(need => need.due) {
    return needs.map(need => Share { due: need.due, lent: -need.borrowed })
  }

  share_repaid(withhold_repayments(stock, needs), needs)
}

// The first sharing of a shortage. Each pharmacy repays what it can, and keeps the rest.
fn withhold_repayments(stock: Cartons, needs: [Need]) -> List<Share> {
  portions = rounding.split(stock, usual_wants(needs))
  List.filled_by(needs.size, i => {
    repaid = min(needs[i].borrowed, portions[i].cartons)
    Share { due: portions[i].cartons - repaid, fraction: portions[i].fraction, lent: -repaid }
  })
}

// The second sharing, which adds the repaid cartons to what was kept from the first.
fn share_repaid(take kept: List<Share>, needs: [Need]) -> List<Share> {
  repaid = kept.sum(share => share.repaid())
  if repaid == 0 { return kept }

  portions = rounding.split(repaid, remaining_wants(kept, needs))
  List.filled_by(needs.size, i => Share {
    ..kept[i],
    due: kept[i].due + portions[i].cartons,
    fraction: kept[i].fraction + portions[i].fraction,
  })
}

fn remaining_wants(kept: [Share], needs: [Need]) -> List<Want> {
  List.filled_by(needs.size, i => Want {
    cartons: needs[i].due - kept[i].due,
    weight: needs[i].usual,
    owed: needs[i].owed + kept[i].fraction,
  })
}

// A pharmacy counts as also waiting for what it has borrowed.
fn usual_wants(needs: [Need]) -> List<Want> {
  needs.map(need => Want { cartons: need.due + need.borrowed, weight: need.usual, owed: need.owed })
}

pub spec fn is_anyone_short(division: Division, needs: [Need]) -> Bool {
  division.shares.size == needs.size
    and any i in 0..needs.size { division.shares[i].due < needs[i].due }
}

// However much anyone orders beyond usual demand, no share changes while somebody is short.
pub proof fn inflating_gains_nothing(stock: Cartons, honest: [Need], inflated: [Need]) {
  require honest.size == inflated.size
  require every i in 0..honest.size {
    honest[i].usual == inflated[i].usual
      and honest[i].due == inflated[i].due
      and honest[i].owed == inflated[i].owed
      and honest[i].borrowed == inflated[i].borrowed
  }

  claim if divide(stock, inflated) returns padded and divide(stock, honest) returns plain {
    if is_anyone_short(padded, inflated) { padded.shares == plain.shares }
  }

  prove usual_wants(honest) == usual_wants(inflated)
}
