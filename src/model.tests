// A slow, plain version of both divisions, which follows each carton by itself. It calls none of
// the program's code, and no Python.
import ./distributor { Method }
import ./history { Event }

type Place = warehouse | within_usual(Int) | beyond_usual(Int) | gone
data Carton { lot: Int, place: Place }
data Debt { lot: Int, pharmacy: Int, millionths: Int }
data AdvanceEntry { lot: Int, pharmacy: Int }  // One carton.

pub type Model {
  method: Method,
  usual: List<Int>,
  within: List<Int>,
  beyond: List<Int>,
  counted_this_round: List<Int>,
  cartons: List<Carton> = [],
  debts: List<Debt> = [],
  advanced: List<AdvanceEntry> = [],
  repaid: List<AdvanceEntry> = [],
  reserve: Int = 0,
  ceiling: Int? = none,
}

pub fn Model.new(usual: [Int], method: Method = :fair) -> Model {
  zeros = List.filled(usual.size, 0)
  Model { method, usual: copy usual, within: zeros, beyond: zeros, counted_this_round: zeros }
}

pub fn Model.held(self) -> Int { @cartons.count(carton => carton.place == :warehouse) }

pub fn Model.recalled(self) -> Int { @cartons.count(carton => carton.place == :gone) }

pub fn Model.received(self) -> Int { @cartons.size }

pub fn Model.on_order(self, pharmacy: Int) -> Int { @within[pharmacy] + @beyond[pharmacy] }

pub fn Model.short(self, pharmacy: Int) -> Int { @within[pharmacy] }

pub fn Model.is_anyone_short(self) -> Bool { @within.sum() > 0 }

pub fn Model.has_ordered_usual(self, pharmacy: Int) -> Bool {
  @counted_this_round[pharmacy] == @usual[pharmacy]
}

pub fn Model.allocated(self, pharmacy: Int) -> Int {
  @cartons.count(
    carton => carton.place == :within_usual(pharmacy) or carton.place == :beyond_usual(pharmacy)
  )
}

pub fn Model.allocated_from(self, lot: Int, pharmacy: Int) -> Int {
  @cartons.count(carton => carton == Carton { lot, place: :within_usual(pharmacy) })
    + @cartons.count(carton => carton == Carton { lot, place: :beyond_usual(pharmacy) })
}

pub fn Model.rounding_debt(self, pharmacy: Int) -> Int {
  @debts.filter(debt => debt.pharmacy == pharmacy).sum(debt => debt.millionths)
}

pub fn Model.advance(self, pharmacy: Int) -> Int {
  @advanced.count(entry => entry.pharmacy == pharmacy)
    - @repaid.count(entry => entry.pharmacy == pharmacy)
}

pub fn Model.repaid_from(self, lot: Int, pharmacy: Int) -> Int {
  @repaid.count(entry => entry == AdvanceEntry { lot, pharmacy })
}

pub fn Model.apply(edit self, event: Event) {
  match event {
    :order(pharmacy, cartons) => for _ in 0..cartons { @order_one(pharmacy) }
    :cancel(pharmacy, keeping) => while @on_order(pharmacy) > keeping { @cancel_one(pharmacy) }
    :reserve(cartons) => @reserve = cartons
    :ceiling(ceiling) => {
      @ceiling = ceiling
      rounds = ceiling else return
      for pharmacy in 0..@usual.size {
        while @on_order(pharmacy) > rounds * @usual[pharmacy] { @drop_one(pharmacy) }
      }
    }
    :urgent(pharmacy, cartons) => for _ in 0..cartons {
      if @held() > 0 and @within[pharmacy] > 0 { @send_oldest(:within_usual(pharmacy)) }
    }
    :advance(pharmacy, cartons) => match @method {
      :legacy => @apply(:urgent(pharmacy, cartons))
      :fair => for _ in 0..cartons { @advance_one(pharmacy) }
    }
    :deliver(lot, cartons) => {
      for _ in 0..cartons { @cartons.push(Carton { lot, place: :warehouse }) }
      match @method {
        :legacy => for each_lot in 0..=lot { @divide_as_before(each_lot) }
        :fair => @divide_fairly()
      }

      @counted_this_round.fill(0)
    }
    :recall(lot) => @recall(lot)
  }
}

fn Model.order_one(edit self, pharmacy: Int) {
  is_usual = @counted_this_round[pharmacy] < @usual[pharmacy]
  if is_usual { @counted_this_round[pharmacy] += 1 }
  if @ceiling is some(rounds) and @on_order(pharmacy) >= rounds * @usual[pharmacy] {
    // There's no room, unless it's only cartons beyond usual demand that keep out a usual one.
    if not is_usual or @within[pharmacy] >= rounds * @usual[pharmacy] { return }
    @beyond[pharmacy] -= 1
  }

  if is_usual { @within[pharmacy] += 1 } else { @beyond[pharmacy] += 1 }
}

fn Model.cancel_one(edit self, pharmacy: Int) {
  if @beyond[pharmacy] == 0 and @counted_this_round[pharmacy] > 0 {
    @counted_this_round[pharmacy] -= 1
  }

  @drop_one(pharmacy)
}

fn Model.drop_one(edit self, pharmacy: Int) {
  if @beyond[pharmacy] > 0 { @beyond[pharmacy] -= 1 } else { @within[pharmacy] -= 1 }
}

fn Model.advance_one(edit self, pharmacy: Int) {
  oldest = @cartons.first_where(carton => carton.place == :warehouse) else return
  if @within[pharmacy] > 0 and @advance(pharmacy) < @usual[pharmacy] {
    @advanced.push(AdvanceEntry { lot: oldest.lot, pharmacy })
    @send_oldest(:within_usual(pharmacy))
  }
}

fn Model.send_oldest(edit self, place: Place) {
  at = @cartons.find_where(carton => carton.place == :warehouse) else panic("nothing is held")
  @cartons[at].place = place
  if place is :within_usual(pharmacy) { @within[pharmacy] -= 1 }
  if place is :beyond_usual(pharmacy) { @beyond[pharmacy] -= 1 }
}

// How many of the lot's cartons can go out without touching the reserve.
fn Model.free_in(self, lot: Int) -> Int {
  in_lot = @cartons.count(carton => carton == Carton { lot, place: :warehouse })
  min(in_lot, max(@held() - @reserve, 0))
}

// Goes by back orders of up to four rounds' demand, and gives each loose carton to the biggest
// order that has room for it.
fn Model.divide_as_before(edit self, lot: Int) {
  stock = @free_in(lot)
  if stock == 0 { return }

  everyone = List.filled_by(@usual.size, i => i)
  orders = everyone.map(i => @on_order(i))
  counted = everyone.map(i => min(orders[i], 4 * @usual[i]))
  total = counted.sum()
  var cartons = counted.map(count => count * stock / max(total, stock))
  while cartons.sum() < stock {
    next = everyone.filter(i => cartons[i] < orders[i]).min_by(i => (-orders[i], i)) else break
    cartons[next] += 1
  }

  for pharmacy, share in cartons {
    for _ in 0..share {
      @send_oldest(
        if @within[pharmacy] > 0 { :within_usual(pharmacy) } else { :beyond_usual(pharmacy) }
      )
    }

    if stock < total {
      exact = counted[pharmacy] * stock * 1_000_000 / total
      @debts.push(Debt { lot, pharmacy, millionths: exact - share * 1_000_000 })
    }
  }
}

// What each pharmacy gets, repays and comes to be owed, in a whole delivery or in one lot.
data Amounts { within: List<Int>, beyond: List<Int>, repaid: List<Int>, millionths: List<Int> }

fn Model.divide_fairly(edit self) {
  if @held() <= @reserve { return }

  to_repay = List.filled_by(@usual.size, pharmacy => max(@advance(pharmacy), 0))
  var left = @share_out(@held() - @reserve, @within, @beyond, to_repay)
  if @ceiling is some(rounds) {
    for pharmacy, usual in @usual {
      edit repaid = left.repaid[pharmacy]
      while repaid > 0 and left.within[pharmacy] + repaid > rounds * usual { repaid -= 1 }
    }
  }

  while @cartons.first_where(carton => carton.place == :warehouse)?.lot is some(lot) {
    if @free_in(lot) >= left.within.sum() + left.beyond.sum() { return @send_from(lot, left) }

    var part = @share_out(@free_in(lot), left.within, left.beyond, left.repaid)
    if @free_in(lot) >= left.within.sum() { part = Amounts { ..left, beyond: part.beyond } }
    @send_from(lot, part)
    for pharmacy in 0..@usual.size {
      left.within[pharmacy] -= part.within[pharmacy]
      left.beyond[pharmacy] -= part.beyond[pharmacy]
      left.repaid[pharmacy] -= part.repaid[pharmacy]
      left.millionths[pharmacy] -= part.millionths[pharmacy]
    }
  }
}

fn Model.send_from(edit self, lot: Int, part: Amounts) {
  for pharmacy in 0..@usual.size {
    for _ in 0..part.within[pharmacy] { @send_oldest(:within_usual(pharmacy)) }
    for _ in 0..part.beyond[pharmacy] { @send_oldest(:beyond_usual(pharmacy)) }
    for _ in 0..part.repaid[pharmacy] { @repaid.push(AdvanceEntry { lot, pharmacy }) }
    @debts.push(Debt { lot, pharmacy, millionths: part.millionths[pharmacy] })
  }
}

fn Model.share_out(self, stock: Int, within: [Int], beyond: [Int], to_repay: [Int]) -> Amounts {
  everyone = List.filled_by(@usual.size, i => i)
  zeros = List.filled(@usual.size, 0)
  if stock >= within.sum() {
    spare = shares(stock - within.sum(), beyond, beyond, zeros).map(share => share.0)
    return Amounts { within, beyond: spare, repaid: to_repay, millionths: zeros }
  }

  debts = everyone.map(i => @rounding_debt(i))
  first = shares(stock, everyone.map(i => within[i] + to_repay[i]), @usual, debts)
  repaid = everyone.map(i => min(first[i].0, to_repay[i]))
  kept = everyone.map(i => first[i].0 - repaid[i])
  awaited = everyone.map(i => within[i] - kept[i])
  second = shares(repaid.sum(), awaited, @usual, everyone.map(i => debts[i] + first[i].1))
  Amounts {
    within: everyone.map(i => kept[i] + second[i].0),
    beyond: zeros,
    repaid,
    millionths: everyone.map(i => first[i].1 + second[i].1),
  }
}

// Returns each pharmacy's cartons, and the millionths by which those fall short of its exact share.
fn shares(stock: Int, wants: [Int], weights: [Int], debts: [Int]) -> List<(Int, Int)> {
  if stock >= wants.sum() { return wants.map(want => (want, 0)) }

  // Somebody whose share reaches what they want gets just that, and the others start again.
  everyone = List.filled_by(wants.size, i => i)
  waiting = everyone.map(i => if wants[i] > 0 { weights[i] } else { 0 })
  total = waiting.sum()
  if everyone.first_where(i => wants[i] > 0 and stock * weights[i] >= wants[i] * total)
      is some(met) {
    var others = copy wants
    others[met] = 0
    var all_shares = shares(stock - wants[met], others, weights, debts)
    all_shares[met] = (wants[met], 0)
    return all_shares
  }

  var cartons = waiting.map(weight => stock * weight / total)
  var exact = waiting.map(weight => stock * 1_000_000 * weight / total)
  while exact.sum() < stock * 1_000_000 {
    cut_short = everyone.filter(i => exact[i] * total < stock * 1_000_000 * waiting[i])
    exact[cut_short.min_by(i => (wants[i], i)) else panic("no millionth was lost")] += 1
  }

  while cartons.sum() < stock {
    rounded_down = everyone.filter(i => cartons[i] * 1_000_000 < exact[i])
    next = rounded_down.min_by(i => (cartons[i] * 1_000_000 - exact[i] - debts[i], wants[i], i))
      else panic("nobody was rounded down")
    cartons[next] += 1
  }

  List.filled_by(wants.size, i => (cartons[i], exact[i] - cartons[i] * 1_000_000))
}

fn Model.recall(edit self, lot: Int) {
  for edit carton in @cartons {
    if carton.lot != lot { continue }
    if carton.place is :within_usual(pharmacy) { @within[pharmacy] += 1 }
    if carton.place is :beyond_usual(pharmacy) { @beyond[pharmacy] += 1 }
    carton.place = :gone
  }

  @debts.retain(debt => debt.lot != lot)
  @advanced.retain(entry => entry.lot != lot)
  @repaid.retain(entry => entry.lot != lot)
}
