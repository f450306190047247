// Proves that rounding debts can't build up, however the wants and the stock change from one split
// to the next. It's the usual argument for a fair car pool, which limits each group's debt.
part of rounding

pub data Split { stock: Cartons, wants: List<Want>, portions: List<Portion> }

// Among n pharmacies, rounding never leaves one more than (n - 1) / 2 cartons behind its exact
// shares, or ahead of them. So it can't go without while they add up to more than n - 1 cartons.
// - It takes as given that each split starts from the debts that all the earlier ones left. A
//   recall undoes some of those, and can leave a larger debt.
pub proof fn debts_stay_small(splits: [Split], count: Size, pharmacy: Size) {
  require pharmacy < count and are_consecutive(splits, count)
  require every step in splits { split(step.stock, step.wants) returns _ }
  require every step in splits { step.portions == split(step.stock, step.wants) }
  claim 2 * debt_after(splits, pharmacy).abs() <= (count - 1) * millionths_per_carton

  debts = debts_after(splits, count)

  // What it's behind by is the debt of a group of one.
  nobody = range_list(0, count).map(_ => false)
  prove group_total(nobody, debts) == 0 and nobody.count_of(true) == 0  // The group starts empty.
  change_member(nobody, pharmacy, true, debts)
  limit_always_holds(splits, nobody.with_item_at(pharmacy, true))
  prove 2 * debts[pharmacy] <= (count - 1) * millionths_per_carton  // This is half of the claim.

  // What it's ahead by is the debt of all the others.
  everyone = range_list(0, count).map(_ => true)
  prove everyone.count_of(true) == count
  debts_cancel_out(splits, everyone)
  change_member(everyone, pharmacy, false, debts)
  limit_always_holds(splits, everyone.with_item_at(pharmacy, false))
  prove -2 * debts[pharmacy] <= (count - 1) * millionths_per_carton
}

pub spec fn debt_after(splits: [Split], pharmacy: Int) -> Int {
  splits.sum(step => step.portions.get(pharmacy)?.debt_change else 0)
}

pub spec fn are_consecutive(splits: [Split], count: Int) -> Bool {
  every at, step in splits {
    step.wants.size == count
      and every i, want in step.wants { want.rounding_debt == debt_after(splits[..at], i) }
  }
}

spec fn debts_after(splits: [Split], count: Int) -> [Int] {
  range_list(0, count).map(i => debt_after(splits, i))
}

// `group` says, for each pharmacy, whether it's a member.
spec fn group_total(group: [Bool], amounts: [Int]) -> Int {
  range_list(0, group.size).sum(i => if group[i] { amounts.get(i) else 0 } else { 0 })
}

// A group's debt is at most half a carton for each pair of a member and an outsider.
spec fn is_within_limit(group: [Bool], debts: [Int]) -> Bool {
  members = group.count_of(true)
  2 * group_total(group, debts) <= members * (group.size - members) * millionths_per_carton
}

spec fn is_fair(step: Split) -> Bool {
  step.portions.sum(portion => portion.debt_change) == 0
    and favors_largest_debts(step.portions, step.wants)
}

proof fn limit_always_holds(splits: [Split], group: [Bool]) {
  require are_consecutive(splits, group.size) and every step in splits { is_fair(step) }
  decreases (splits.size, misplaced(group, splits))
  claim is_within_limit(group, debts_after(splits, group.size))

  step = splits.last() else return
  earlier = splits[..splits.size - 1]
  debts = debts_after(splits, group.size)
  changes = step.portions.map(portion => portion.debt_change)
  everyone = range_list(0, group.size)
  if everyone.first_where(i => group[i] and changes[i] > 0) is some(down)
      and everyone.first_where(i => not group[i] and changes[i] < 0) is some(up) {
    // A member was rounded down and an outsider up, so the member's debt is now at most a carton
    // more than the outsider's. Average the limits of the group without the one and the group with
    // the other.
    change_member(group, down, false, debts)
    change_member(group, up, true, debts)
    prove debts[down] <= debts[up] + millionths_per_carton
    limit_always_holds(splits, group.with_item_at(down, false))
    limit_always_holds(splits, group.with_item_at(up, true))
  } else {
    // Otherwise the last split added nothing to the group's debt.
    gains_nothing(group, changes)
    totals_add(group, debts_after(earlier, group.size), changes, debts)
    limit_always_holds(earlier, group)
  }
}

proof fn debts_cancel_out(splits: [Split], everyone: [Bool]) {
  require are_consecutive(splits, everyone.size) and every step in splits { is_fair(step) }
  require every is_member in everyone { is_member }
  claim group_total(everyone, debts_after(splits, everyone.size)) == 0

  step = splits.last() else return
  earlier = splits[..splits.size - 1]
  changes = step.portions.map(portion => portion.debt_change)
  prove group_total(everyone, changes) == changes.sum()
  totals_add(
    everyone,
    debts_after(earlier, everyone.size),
    changes,
    debts_after(splits, everyone.size),
  )
  debts_cancel_out(earlier, everyone)
}

// Counts the members whom the last split rounded down, and the outsiders whom it rounded up.
spec fn misplaced(group: [Bool], splits: [Split]) -> Int {
  range_list(0, group.size).count(i => {
    change = splits.last()?.portions.get(i)?.debt_change else 0
    if group[i] { change > 0 } else { change < 0 }
  })
}

proof fn change_member(group: [Bool], at: Int, is_member: Bool, amounts: [Int]) {
  require 0 <= at < group.size and amounts.size == group.size and group[at] != is_member
  claim group_total(group.with_item_at(at, is_member), amounts)
    == group_total(group, amounts) + if is_member { amounts[at] } else { -amounts[at] }
}

proof fn gains_nothing(group: [Bool], changes: [Int]) {
  require changes.size == group.size and changes.sum() == 0
  require (every i, is_member in group { not is_member or changes[i] <= 0 })
    or (every i, is_member in group { is_member or changes[i] >= 0 })
  claim group_total(group, changes) <= 0
}

proof fn totals_add(group: [Bool], a: [Int], b: [Int], both: [Int]) {
  require a.size == group.size and b.size == group.size and both.size == group.size
  require every i in 0..group.size { both[i] == a[i] + b[i] }
  claim group_total(group, both) == group_total(group, a) + group_total(group, b)
}
