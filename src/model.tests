// A slow, plain version of both divisions, which follows each carton by itself. It calls none of
// the program's code, and no Python.
import ./distributor { Method }
import ./history { Event }

type Place = warehouse | within_usual(Int) | beyond_usual(Int) | gone
data Carton { lot: Int, place: Place }
data Debt { lot: Int, pharmacy: Int, millionths: Int }
data Loan { lot: Int, pharmacy: Int }  // One carton.

pub type Model {
  method: Method,
  usual: List<Int>,
  within: List<Int>,
  beyond: List<Int>,
  counted_this_round: List<Int>,
  cartons: List<Carton> = [],
  debts: List<Debt> = [],
  advanced: List<Loan> = [],
  repaid: List<Loan> = [],
  reserve: Int = 0,
  ceiling: Int? = none,
}

pub fn Model.new(usual: [Int], method: Method = :fair) -> Model {
  zeros = List.filled(usual.size, 0)
  Model { method, usual: copy usual, within: zeros, beyond: zeros, counted_this_round: zeros }
}

pub fn Model.held(self) -> Int { @cartons.count(carton => carton.place == :warehouse) }

pub fn Model.recalled(self) -> Int { @cartons.count(carton => carton.place == :gone) }

pub fn Model.received(self) -> Int { @cartons.size }

pub fn Model.on_order(self, pharmacy: Int) -> Int { @within[pharmacy] + @beyond[pharmacy] }

pub fn Model.short(self, pharmacy: Int) -> Int { @within[pharmacy] }

pub fn Model.is_anyone_short(self) -> Bool { @within.sum() > 0 }

pub fn Model.has_ordered_usual(self, pharmacy: Int) -> Bool {
  @counted_this_round[pharmacy] == @usual[pharmacy]
}

pub fn Model.allocated(self, pharmacy: Int) -> Int {
  @cartons.count(
    carton => carton.place == :within_usual(pharmacy) or carton.place == :beyond_usual(pharmacy)
  )
}

pub fn Model.allocated_from(self, lot: Int, pharmacy: Int) -> Int {
  @cartons.count(carton => carton == Carton { lot, place: :within_usual(pharmacy) })
    + @cartons.count(carton => carton == Carton { lot, place: :beyond_usual(pharmacy) })
}

pub fn Model.owed(self, pharmacy: Int) -> Int {
  @debts.filter(debt => debt.pharmacy == pharmacy).sum(debt => debt.millionths)
}

pub fn Model.borrowed(self, pharmacy: Int) -> Int {
  @advanced.count(loan => loan.pharmacy == pharmacy)
    - @repaid.count(loan => loan.pharmacy == pharmacy)
}

pub fn Model.repaid_from(self, lot: Int, pharmacy: Int) -> Int {
  @repaid.count(loan => loan == Loan { lot, pharmacy })
}

pub fn Model.apply(edit self, event: Event) {
  match event {
    :order(pharmacy, cartons) => for _ in 0..cartons { @order_one(pharmacy) }
    :cancel(pharmacy, keeping) => while @on_order(pharmacy) > keeping { @cancel_one(pharmacy) }
    :reserve(cartons) => @reserve = cartons
    :ceiling(ceiling) => {
      @ceiling = ceiling
      rounds = ceiling else return
      for pharmacy in 0..@usual.size { @apply(:cancel(pharmacy, rounds * @usual[pharmacy])) }
    }
    :urgent(pharmacy, cartons) => for _ in 0..cartons {
      if @held() > 0 and @within[pharmacy] > 0 { @send_oldest(:within_usual(pharmacy)) }
    }
    :advance(pharmacy, cartons) => match @method {
      :legacy => @apply(:urgent(pharmacy, cartons))
      :fair => for _ in 0..cartons { @advance_one(pharmacy) }
    }
    :deliver(lot, cartons) => {
      for _ in 0..cartons { @cartons.push(Carton { lot, place: :warehouse }) }
      for each_lot in 0..=lot { @divide(each_lot) }
      @counted_this_round.fill(0)
    }
    :recall(lot) => @recall(lot)
  }
}

fn Model.order_one(edit self, pharmacy: Int) {
  is_usual = @counted_this_round[pharmacy] < @usual[pharmacy]
  if @ceiling is some(rounds) and @on_order(pharmacy) >= rounds * @usual[pharmacy] {
    // There's no room, unless it's only cartons beyond usual demand that keep out a usual one.
    if not is_usual or @within[pharmacy] >= rounds * @usual[pharmacy] { return }
    @beyond[pharmacy] -= 1
  }

  if is_usual {
    @counted_this_round[pharmacy] += 1
    @within[pharmacy] += 1
  } else {
    @beyond[pharmacy] += 1
  }
}

fn Model.cancel_one(edit self, pharmacy: Int) {
  if @beyond[pharmacy] > 0 {
    @beyond[pharmacy] -= 1
  } else {
    @within[pharmacy] -= 1
    if @counted_this_round[pharmacy] > 0 { @counted_this_round[pharmacy] -= 1 }
  }
}

fn Model.advance_one(edit self, pharmacy: Int) {
  oldest = @cartons.first_where(carton => carton.place == :warehouse) else return
  if @within[pharmacy] > 0 and @borrowed(pharmacy) < @usual[pharmacy] {
    @advanced.push(Loan { lot: oldest.lot, pharmacy })
    @send_oldest(:within_usual(pharmacy))
  }
}

fn Model.send_oldest(edit self, place: Place) {
  at = @cartons.find_where(carton => carton.place == :warehouse) else panic("nothing is held")
  @cartons[at].place = place
  if place is :within_usual(pharmacy) { @within[pharmacy] -= 1 }
  if place is :beyond_usual(pharmacy) { @beyond[pharmacy] -= 1 }
}

fn Model.divide(edit self, lot: Int) {
  in_lot = @cartons.count(carton => carton == Carton { lot, place: :warehouse })
  stock = min(in_lot, max(@held() - @reserve, 0))
  if stock == 0 { return }
  match @method {
    :legacy => @divide_as_before(lot, stock)
    :fair => @divide_fairly(lot, stock)
  }
}

// Goes by back orders of up to four rounds' demand, and gives each loose carton to the biggest
// order that has room for it.
fn Model.divide_as_before(edit self, lot: Int, stock: Int) {
  everyone = List.filled_by(@usual.size, i => i)
  orders = everyone.map(i => @on_order(i))
  counted = everyone.map(i => min(orders[i], 4 * @usual[i]))
  total = counted.sum()
  var cartons = counted.map(count => count * stock / max(total, stock))
  while cartons.sum() < stock {
    next = everyone.filter(i => cartons[i] < orders[i]).min_by(i => (-orders[i], i)) else break
    cartons[next] += 1
  }

  for pharmacy, share in cartons {
    for _ in 0..share {
      @send_oldest(
        if @within[pharmacy] > 0 { :within_usual(pharmacy) } else { :beyond_usual(pharmacy) }
      )
    }

    if stock < total {
      exact = counted[pharmacy] * stock * 1_000_000 / total
      @debts.push(Debt { lot, pharmacy, millionths: exact - share * 1_000_000 })
    }
  }
}

fn Model.divide_fairly(edit self, lot: Int, stock: Int) {
  to_repay = List.filled_by(@usual.size, pharmacy => max(@borrowed(pharmacy), 0))
  if stock < @within.sum() { return @divide_shortage(lot, stock, to_repay) }

  spare = shares(stock - @within.sum(), @beyond, @beyond, List.filled(@usual.size, 0))
  for pharmacy in 0..@usual.size {
    while @within[pharmacy] > 0 { @send_oldest(:within_usual(pharmacy)) }
    for _ in 0..spare[pharmacy].0 { @send_oldest(:beyond_usual(pharmacy)) }
    for _ in 0..to_repay[pharmacy] { @repaid.push(Loan { lot, pharmacy }) }
  }
}

fn Model.divide_shortage(edit self, lot: Int, stock: Int, to_repay: [Int]) {
  counted = List.filled_by(@usual.size, pharmacy => @within[pharmacy] + to_repay[pharmacy])
  var withheld = 0
  for pharmacy, share in @share_and_round(lot, stock, counted) {
    for carton in 0..share {
      if carton < to_repay[pharmacy] {
        @repaid.push(Loan { lot, pharmacy })
        withheld += 1
      } else {
        @send_oldest(:within_usual(pharmacy))
      }
    }
  }

  for pharmacy, share in @share_and_round(lot, withheld, @within) {
    for _ in 0..share { @send_oldest(:within_usual(pharmacy)) }
  }
}

// Shares cartons by usual demand, and records the rounding debts.
fn Model.share_and_round(edit self, lot: Int, stock: Int, wants: [Int]) -> List<Int> {
  rounded = shares(stock, wants, @usual, List.filled_by(@usual.size, pharmacy => @owed(pharmacy)))
  for pharmacy, (_, millionths) in rounded { @debts.push(Debt { lot, pharmacy, millionths }) }
  rounded.map(share => share.0)
}

// Returns each pharmacy's cartons, and the millionths by which those fall short of its exact share.
fn shares(stock: Int, wants: [Int], weights: [Int], owed: [Int]) -> List<(Int, Int)> {
  if stock >= wants.sum() { return wants.map(want => (want, 0)) }

  // Somebody whose share reaches what they want gets just that, and the others start again.
  everyone = List.filled_by(wants.size, i => i)
  waiting = everyone.map(i => if wants[i] > 0 { weights[i] } else { 0 })
  total = waiting.sum()
  if everyone.first_where(i => wants[i] > 0 and stock * weights[i] >= wants[i] * total)
      is some(met) {
    var others = copy wants
    others[met] = 0
    var all_shares = shares(stock - wants[met], others, weights, owed)
    all_shares[met] = (wants[met], 0)
    return all_shares
  }

  var cartons = waiting.map(weight => stock * weight / total)
  var exact = waiting.map(weight => stock * 1_000_000 * weight / total)
  while exact.sum() < stock * 1_000_000 {
    cut_short = everyone.filter(i => exact[i] * total < stock * 1_000_000 * waiting[i])
    exact[cut_short.min_by(i => (wants[i], i)) else panic("no millionth was lost")] += 1
  }

  while cartons.sum() < stock {
    rounded_down = everyone.filter(i => cartons[i] * 1_000_000 < exact[i])
    next = rounded_down.min_by(i => (cartons[i] * 1_000_000 - exact[i] - owed[i], wants[i], i))
      else panic("nobody was rounded down")
    cartons[next] += 1
  }

  List.filled_by(wants.size, i => (cartons[i], exact[i] - cartons[i] * 1_000_000))
}

fn Model.recall(edit self, lot: Int) {
  for edit carton in @cartons {
    if carton.lot != lot { continue }
    if carton.place is :within_usual(pharmacy) { @within[pharmacy] += 1 }
    if carton.place is :beyond_usual(pharmacy) { @beyond[pharmacy] += 1 }
    carton.place = :gone
  }

  @debts.retain(debt => debt.lot != lot)
  @advanced.retain(loan => loan.lot != lot)
  @repaid.retain(loan => loan.lot != lot)
}
