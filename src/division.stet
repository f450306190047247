// The new division. It meets usual demand first, and only then what was ordered beyond that.
import ./book { Cartons, millionths_per_carton }
import ./rounding { Portion, Want }

// What a division knows of one pharmacy.
// `short` is the part of the back order that was within usual demand when it was placed.
// `advance` is the cartons that it has to repay.
pub data Need {
  usual: Cartons,
  on_order: Cartons,
  short: Cartons,
  rounding_debt: Int,
  advance: Cartons = 0,
}
  where short <= on_order
    and (usual > 0 or (short == 0 and advance == 0))
    and advance <= Int.max_value() - short  // Both were ordered, and the orders' total fits.

// The need partway through a delivery, when only `left` of the pharmacy's `total` is still to go
// out. The lots that have gone have already changed its rounding debt.
pub fn Need.remaining(self, total: Share, left: Share) -> Need {
  Need {
    usual: @usual,
    on_order: left.cartons(),
    short: left.within_usual,
    rounding_debt: @rounding_debt + total.debt_change - left.debt_change,
    advance: left.repaid,
  }
}

// What one pharmacy gets and repays when some cartons are divided. If those are all the stock of a
// delivery, its Share is called a total, and if they're one lot, a part of that total.
pub data Share {
  within_usual: Cartons = 0,
  beyond_usual: Cartons = 0,
  repaid: Cartons = 0,   // What comes off its advance. These cartons aren't sent.
  debt_change: Int = 0,  // What's added to its rounding debt, in millionths.
}

pub fn Share.cartons(self) -> Cartons { @within_usual + @beyond_usual }

pub fn Share.minus(self, part: Share) -> Share {
  Share {
    within_usual: @within_usual - part.within_usual,
    beyond_usual: @beyond_usual - part.beyond_usual,
    debt_change: @debt_change - part.debt_change,
    repaid: @repaid - part.repaid,
  }
}

pub fn divide(stock: Cartons, needs: [Need]) -> List<Share> {
  claim result.size == needs.size

  // No carton is invented.
  spec given = result.sum(share => share.within_usual + share.beyond_usual)
  claim given <= stock

  // Nobody gets more than they have on order.
  claim every i in 0..needs.size {
    result[i].within_usual <= needs[i].short
      and result[i].beyond_usual <= needs[i].on_order - needs[i].short
  }

  // Nothing is held back while somebody is waiting.
  claim if given < stock {
    every i in 0..needs.size {
      result[i].within_usual + result[i].beyond_usual == needs[i].on_order
    }
  }

  // Nobody gets anything beyond usual demand while somebody is short of theirs.
  claim if is_anyone_short(result, needs) {
    every share in result { share.beyond_usual == 0 }
  }

  // In a shortage with no advances, everybody's share is their usual demand at one rate, up to what
  // they're short, and the rounding goes to their debt. At that rate, the exact shares add up to
  // the stock.
  spec has_no_advances = every need in needs { need.advance == 0 }
  claim if has_no_advances
      and stock < needs.sum(need => need.short)
      and rounding.common_rate(stock, usual_wants(needs)) returns rate {
    needs.sum(need => rounding.scaled_share(rate, need.short, need.usual)) == stock * rate.weight
      and every i, share in result {
        portion = Portion { cartons: share.within_usual, debt_change: share.debt_change }
        rounding.is_share_at(rate, portion, needs[i].short, needs[i].usual)
      }
  }

  // Whatever the back orders and the advances, a share before rounding, counting what's repaid, is
  // at least the pharmacy's part of the stock, going by everybody's usual demand, or else all that
  // it's short.
  claim have_their_parts(result, stock, needs)

  // Nobody repays more than they owe.
  claim every i, share in result { share.repaid <= needs[i].advance }

  // Stock that meets all usual demand withholds nothing, and clears every advance.
  claim if stock >= needs.sum(need => need.short) {
    every i, share in result {
      share.within_usual == needs[i].short
        and share.debt_change == 0
        and share.repaid == needs[i].advance
    }
  }

  claim result.sum(share => share.debt_change) == 0

  // Nobody who's rounded down is left with over a carton more debt than one who's rounded up. With
  // advances there are two roundings, and `split` claims this and the next rule of each.
  claim every up, favored in result {
    every down, passed_over in result {
      if has_no_advances and favored.debt_change < 0 < passed_over.debt_change {
        needs[down].rounding_debt + passed_over.debt_change
          <= needs[up].rounding_debt + favored.debt_change + millionths_per_carton
      }
    }
  }

  // Of two pharmacies that are alike, the one that was added first never gets fewer.
  claim every later, need in needs {
    every first in 0..later {
      if has_no_advances and needs[first] == need {
        result[first].within_usual >= result[later].within_usual
          and result[first].beyond_usual >= result[later].beyond_usual
      }
    }
  }

  // With no advances, usual demand is met by one `split`, which sees nothing of what was ordered
  // beyond it.
  claim if has_no_advances and rounding.split(stock, usual_wants(needs)) returns portions {
    every i in 0..needs.size {
      result[i].within_usual == portions[i].cartons
        and result[i].debt_change == portions[i].debt_change
    }
  }

  claim if stock < needs.sum(need => need.short) { result == meet_usual_demand(stock, needs) }

  usual = meet_usual_demand(stock, needs)
  spare = stock - usual.sum(share => share.within_usual)
  beyond = share_beyond_usual(spare, needs.map(need => need.on_order - need.short))
  shares = List.filled_by(needs.size, i => Share { ..usual[i], beyond_usual: beyond[i].cartons })
  prove every i, share in shares {
    share.within_usual == usual[i].within_usual
      and share.debt_change == usual[i].debt_change
      and share.repaid == usual[i].repaid
  }

  prove shares.sum(share => share.debt_change) == usual.sum(share => share.debt_change)

  // What's held back is what the orders beyond usual demand left. Saying so shortens the search.
  prove stock - shares.sum(share => share.within_usual + share.beyond_usual)
    == spare - beyond.sum(portion => portion.cartons)
  shares
}

// Shares spare cartons in proportion to the orders beyond usual demand. They neither pay nor earn a
// debt. If they did, an inflated order in a good round could win a carton in a short one.
pub fn share_beyond_usual(spare: Cartons, orders: [Cartons]) -> List<Portion> {
  rounding.split(spare, orders.map(cartons => Want { cartons, weight: cartons, rounding_debt: 0 }))
}

fn meet_usual_demand(stock: Cartons, needs: [Need]) -> List<Share> {
  claim are_within_needs(result, needs)
  claim result.sum(share => share.within_usual) == min(stock, needs.sum(need => need.short))
  claim result.sum(share => share.debt_change) == 0
  claim have_their_parts(result, stock, needs)
  claim if needs.all(need => need.advance == 0)
      and rounding.split(stock, usual_wants(needs)) returns portions {
    are_portions_less_repayments(portions, result, needs)
  }

  // In a shortage, each repays as far as its first share goes, and nothing from its second.
  claim if stock < needs.sum(need => need.short)
      and rounding.split(stock, usual_wants(needs)) returns first {
    every i, share in result { share.repaid == min(needs[i].advance, first[i].cartons) }
  }

  if stock >= needs.sum(need => need.short) {
    return needs.map(need => Share { within_usual: need.short, repaid: need.advance })
  }

  share_repaid(withhold_repayments(stock, needs), needs)
}

// The first sharing of a shortage. Each pharmacy repays what it can, and keeps the rest.
fn withhold_repayments(stock: Cartons, needs: [Need]) -> List<Share> {
  proved require stock < needs.sum(need => need.short)
  claim are_within_needs(result, needs)
  claim result.sum(share => share.within_usual) + result.sum(share => share.repaid) == stock
  claim result.sum(share => share.debt_change) == 0
  claim have_their_parts(result, stock, needs)
  claim are_portions_less_repayments(rounding.split(stock, usual_wants(needs)), result, needs)

  // What's kept and repaid is usual demand at one rate, up to what's short plus the advance.
  claim if rounding.common_rate(stock, usual_wants(needs)) returns rate {
    every i, share in result {
      portion = Portion {
        cartons: share.within_usual + share.repaid,
        debt_change: share.debt_change,
      }

      rounding.is_share_at(rate, portion, needs[i].short + needs[i].advance, needs[i].usual)
    }
  }

  portions = rounding.split(stock, usual_wants(needs))
  spec total_usual = needs.sum(need => need.usual)
  prove every i, portion in portions {
    (portion.cartons == needs[i].short + needs[i].advance and portion.debt_change == 0)
      or (portion.cartons * millionths_per_carton + portion.debt_change + 1) * total_usual
        > stock * millionths_per_carton * needs[i].usual
  } by {
    wants = usual_wants(needs)
    prove wants.sum(want => want.weight) == total_usual
    rounding.gets_its_part(
      rounding.common_rate(stock, wants),
      portion,
      wants[i],
      stock,
      total_usual,
    )
  }

  List.filled_by(needs.size, i => {
    repaid = min(needs[i].advance, portions[i].cartons)
    Share {
      within_usual: portions[i].cartons - repaid,
      debt_change: portions[i].debt_change,
      repaid,
    }
  })
}

// The second sharing, which adds the repaid cartons to what was kept from the first.
fn share_repaid(kept: [Share], needs: [Need]) -> List<Share> {
  proved require are_within_needs(kept, needs)
  proved require kept.sum(share => share.within_usual) + kept.sum(share => share.repaid)
    < needs.sum(need => need.short)
  claim are_within_needs(result, needs)
  claim result.sum(share => share.within_usual)
    == kept.sum(share => share.within_usual) + kept.sum(share => share.repaid)
  claim result.sum(share => share.debt_change) == kept.sum(share => share.debt_change)

  // Nobody repays from this sharing, or loses by it.
  claim every i, share in result {
    share.repaid == kept[i].repaid
      and before_rounding(share) >= before_rounding(kept[i])
      and (kept[i].within_usual < needs[i].short or share == kept[i])
  }

  claim if kept.all(share => share.repaid == 0) { result == kept }

  // What's added is usual demand at one rate, up to what's really still short.
  spec total = kept.sum(share => share.repaid)
  claim if total > 0 and rounding.common_rate(total, remaining_wants(kept, needs)) returns rate {
    every i, share in result {
      added = Portion {
        cartons: share.within_usual - kept[i].within_usual,
        debt_change: share.debt_change - kept[i].debt_change,
      }

      rounding.is_share_at(rate, added, needs[i].short - kept[i].within_usual, needs[i].usual)
    }
  }

  repaid = kept.sum(share => share.repaid)
  if repaid == 0 { return kept }

  portions = rounding.split(repaid, remaining_wants(kept, needs))
  List.filled_by(needs.size, i => Share {
    ..kept[i],
    within_usual: kept[i].within_usual + portions[i].cartons,
    debt_change: kept[i].debt_change + portions[i].debt_change,
  })
}

fn remaining_wants(kept: [Share], needs: [Need]) -> List<Want> {
  List.filled_by(needs.size, i => Want {
    cartons: needs[i].short - kept[i].within_usual,
    weight: needs[i].usual,
    rounding_debt: needs[i].rounding_debt + kept[i].debt_change,
  })
}

// A pharmacy counts as also waiting for its advance.
fn usual_wants(needs: [Need]) -> List<Want> {
  needs.map(need => Want {
    cartons: need.short + need.advance,
    weight: need.usual,
    rounding_debt: need.rounding_debt,
  })
}

// True if each share is its portion, less as much of it as the pharmacy has to repay.
spec fn are_portions_less_repayments(portions: [Portion], shares: [Share], needs: [Need]) -> Bool {
  shares.size == needs.size and portions.size == needs.size and every i, share in shares {
    share.repaid == min(needs[i].advance, portions[i].cartons)
      and share.within_usual + share.repaid == portions[i].cartons
      and share.debt_change == portions[i].debt_change
  }
}

spec fn are_within_needs(shares: [Share], needs: [Need]) -> Bool {
  shares.size == needs.size and every i, share in shares {
    share.within_usual <= needs[i].short
      and share.beyond_usual == 0
      and share.repaid <= needs[i].advance
  }
}

// A share of usual demand in millionths, counting what's repaid.
pub spec fn before_rounding(share: Share) -> Int {
  (share.within_usual + share.repaid) * millionths_per_carton + share.debt_change
}

// The 1 allows for a lost millionth.
pub spec fn have_their_parts(shares: [Share], stock: Int, needs: [Need]) -> Bool {
  total_usual = needs.sum(need => need.usual)
  shares.size == needs.size and every i, share in shares {
    (share.within_usual == needs[i].short and share.debt_change == 0)
      or (before_rounding(share) + 1) * total_usual > stock * millionths_per_carton * needs[i].usual
  }
}

pub spec fn is_anyone_short(shares: [Share], needs: [Need]) -> Bool {
  shares.size == needs.size and any i in 0..needs.size { shares[i].within_usual < needs[i].short }
}

// However much anyone orders beyond usual demand, no share changes while somebody is short.
pub proof fn inflating_gains_nothing(stock: Cartons, honest: [Need], inflated: [Need]) {
  require honest.size == inflated.size
  require every i in 0..honest.size {
    honest[i].usual == inflated[i].usual
      and honest[i].short == inflated[i].short
      and honest[i].rounding_debt == inflated[i].rounding_debt
      and honest[i].advance == inflated[i].advance
  }

  claim if divide(stock, inflated) returns padded and divide(stock, honest) returns plain {
    if is_anyone_short(padded, inflated) { padded == plain }
  }

  // Even if nobody is short, only the cartons beyond usual demand can change.
  claim if divide(stock, inflated) returns padded and divide(stock, honest) returns plain {
    every i, share in padded {
      share == Share { ..plain[i], beyond_usual: share.beyond_usual }
    }
  }

  prove usual_wants(honest) == usual_wants(inflated)
  prove honest.sum(need => need.short) == inflated.sum(need => need.short)

  if stock < honest.sum(need => need.short)
      and withhold_repayments(stock, honest) returns kept
      and withhold_repayments(stock, inflated) returns also_kept {
    prove kept == also_kept
    if remaining_wants(kept, honest) returns wants
        and remaining_wants(kept, inflated) returns also_wants {
      prove wants == also_wants
    }

    if share_repaid(kept, honest) returns shares
        and share_repaid(kept, inflated) returns also_shares {
      prove shares == also_shares
    }

    if meet_usual_demand(stock, honest) returns usual
        and meet_usual_demand(stock, inflated) returns also_usual {
      prove usual == also_usual
    }
  }
}
