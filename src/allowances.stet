// Prices the gaps that a combination of bids leaves, at the bidders' extras or else at stand-ins.
//
// Two functions walk the tree. `shortfall` works up from the leaves and allocates nothing, since
// the search calls it for every combination and needs just the sum. `for_gaps` works down from the
// trades, to list the charges for a report. Both ask `price_as_whole` whether a task or its parts
// are charged.
import ./adjustment { Adjustment, Basis, times_charged }
import ./money { Money, Price }
import ./proofs/choice_dues
import ./stand_ins { cents_of, StandIn }
import ./supply {
  all_gaps_are_offered, buys_only_leaves, has_gap, has_lump_sum, is_all_bought, is_firmly_offered,
  is_gap, is_unsupplied, Supply,
}
import ./work { Tree }

// Returns the charges for the job's gaps, in the tree's order.
pub fn for_gaps(tree: Tree, supplies: [Supply], stand_ins: [StandIn?]) -> List<Adjustment> {
  require tree.tasks.size == supplies.size == stand_ins.size
  require every task in 0..stand_ins.size {
    if tree.is_leaf(task) { stand_ins[task] is not none }
  }

  proved require buys_only_leaves(tree, supplies)

  // This fixes the sum, however it's divided among the allowances.
  spec cents = cents_of(stand_ins)
  spec size = tree.tasks.size
  claim result.sum(each => each.amount()).units == choice_dues.total(tree, supplies, cents, 0, size)

  // Each one starts past all that's under those before it.
  claim every i, later in result {
    later.task < size
      and every earlier in result[..i] { tree.tasks[earlier.task].end <= later.task }
  }

  claim every task in 0..size {
    if is_gap(tree, supplies, task) { times_charged(tree, result, task) == 1 }
  }

  claim every each in result { is_fair(each, tree, supplies, stand_ins) }

  var allowances = List<Adjustment>(), task: Size = 0
  while task < tree.tasks.size {
    invariant task <= size
      and every each in allowances { each.task < task and tree.tasks[each.task].end <= task }

    // The gaps before `task` are settled, and none from there on has been charged yet.
    invariant every gap in 0..size {
      if is_gap(tree, supplies, gap) {
        times_charged(tree, allowances, gap) == if gap < task { 1 } else { 0 }
      }
    }

    // A firm extra is passed over only if later ones cover its gaps.
    invariant every gap in task..size {
      if is_gap(tree, supplies, gap) and is_firmly_offered(tree, supplies, gap, 0) {
        is_firmly_offered(tree, supplies, gap, task)
      }
    }

    invariant allowances.sum(each => each.amount()).units
        + choice_dues.total(tree, supplies, cents, task, size)
      == choice_dues.total(tree, supplies, cents, 0, size)

    proof choice_dues.splits(tree, supplies, cents, task + 1, tree.tasks[task].end, size)
    if basis_for(tree, supplies, stand_ins, task) is some(basis) {
      allowances.push(Adjustment { task, basis })
      task = tree.tasks[task].end
    } else {
      task += 1
    }
  }

  allowances
}

// Returns none unless the task is to be charged as a whole, and then its subtasks are tried.
fn basis_for(tree: Tree, supplies: [Supply], stand_ins: [StandIn?], task: Size) -> Basis? {
  require task < tree.tasks.size, tree.tasks.size == supplies.size == stand_ins.size
  proved require buys_only_leaves(tree, supplies)

  spec end = tree.tasks[task].end
  claim match result {
    some(:own_extra(price)) =>
      supplies[task] == :extra(price) and has_gap(tree, supplies, task, end)
    some(:stand_in(stand_in)) => stand_ins[task] == stand_in and is_unsupplied(supplies, task, end)
    none => supplies[task] is not :extra(_)
      or has_lump_sum(supplies, task, end)
      or all_gaps_are_offered(tree, supplies, task + 1, end)
  }

  claim if is_gap(tree, supplies, task) and stand_ins[task] is not none { result is not none }

  spec cents = cents_of(stand_ins)
  claim choice_dues.total(tree, supplies, cents, task, end)
    == if result is some(basis) {
      Adjustment { task, basis }.amount().units
    } else {
      choice_dues.total(tree, supplies, cents, task + 1, end)
    }

  if is_all_bought(tree, supplies, task) {
    proof choice_dues.is_zero_without_gaps(tree, supplies, cents, task, end)
    return none
  }

  parts = shortfall_of_parts(tree, supplies, stand_ins, task)
  price = try price_as_whole(supplies[task], stand_ins[task], parts)
  if supplies[task] is :extra(_) {
    Basis.own_extra(price)
  } else {
    Basis.stand_in(try stand_ins[task])
  }
}

// Returns what a task that isn't bought is charged as a whole, or none if its parts are charged.
fn price_as_whole(supply: Supply, stand_in: StandIn?, parts: Shortfall) -> Price? {
  if supply is :extra(price) {
    // A firm extra buys no lump sum's work again, and comes before any stand-in for the parts.
    is_firm = not parts.has_lump_sum
    is_charged = price <= parts.cost or (is_firm and parts.stood_in > 0)
    return if is_charged { price } else { none }
  }

  // This is the ranking's rule for a parent.
  price = (try stand_in).amount()
  if not parts.is_supplied and price >= parts.cost { price } else { none }
}

// What the gaps in some tasks are charged. `stood_in` counts the gaps that are charged a stand-in.
// `is_supplied` is true if any part is bought or has an extra, and `has_lump_sum` if any is in a
// lump sum.
pub data Shortfall {
  cost: Money = 0,
  stood_in: Size = 0,
  is_supplied: Bool = false,
  has_lump_sum: Bool = false,
}

fn Shortfall.add(edit self, other: Shortfall) {
  @cost += other.cost
  @stood_in += other.stood_in
  @is_supplied = @is_supplied or other.is_supplied
  @has_lump_sum = @has_lump_sum or other.has_lump_sum
}

// Turns the shortfall of a task's parts into the task's own.
fn Shortfall.with_whole(self, supply: Supply, stand_in: StandIn?) -> Shortfall {
  (price, has_extra) = (price_as_whole(supply, stand_in, self), supply is :extra(_))
  Shortfall {
    cost: price else @cost,
    stood_in: if has_extra and price is not none { 0 } else { @stood_in },
    is_supplied: @is_supplied or has_extra,
    has_lump_sum: @has_lump_sum,
  }
}

// Returns the shortfall of the task at `from`, with its later siblings up to the position `to`.
pub fn shortfall(
  tree: Tree,
  supplies: [Supply],
  stand_ins: [StandIn?],
  from: Size,
  to: Size,
) -> Shortfall {
  require to <= tree.tasks.size, tree.tasks.size == supplies.size == stand_ins.size
  proved require tree.has_whole_subtrees(from, to), buys_only_leaves(tree, supplies)
  decreases 2 * (tree.tasks.size - from) + 1
  spec cents = cents_of(stand_ins)
  claim result.cost.units == choice_dues.total(tree, supplies, cents, from, to)
  claim result.is_supplied == not is_unsupplied(supplies, from, to)
  claim result.has_lump_sum == has_lump_sum(supplies, from, to)
  claim result.has_lump_sum
    or (result.stood_in == 0) == all_gaps_are_offered(tree, supplies, from, to)

  var found = Shortfall {}
  var task: Size = from
  while task < to {
    invariant task <= to and tree.has_whole_subtrees(from, task)
    invariant found.cost.units + choice_dues.total(tree, supplies, cents, task, to)
      == choice_dues.total(tree, supplies, cents, from, to)

    supply = supplies[task]
    if supply.is_bought() {
      found.add(Shortfall { is_supplied: true, has_lump_sum: supply is :in_lump_sum })
    } else {
      parts = shortfall_of_parts(tree, supplies, stand_ins, task)
      found.add(parts.with_whole(supply, stand_ins[task]))
    }

    task = tree.tasks[task].end
  }

  found
}

// Returns the shortfall of a task that isn't bought, before its own extra or stand-in is counted.
// It's inline because a call for each leaf makes the search slower.
inline fn shortfall_of_parts(
  tree: Tree,
  supplies: [Supply],
  stand_ins: [StandIn?],
  task: Size,
) -> Shortfall {
  require task < tree.tasks.size, tree.tasks.size == supplies.size == stand_ins.size
  proved require buys_only_leaves(tree, supplies)
  decreases 2 * (tree.tasks.size - task)
  spec end = tree.tasks[task].end
  claim result.cost.units == choice_dues.total(tree, supplies, cents_of(stand_ins), task + 1, end)
  claim result.is_supplied == not is_unsupplied(supplies, task + 1, end)
  claim result.has_lump_sum == has_lump_sum(supplies, task + 1, end)
  claim result.has_lump_sum
    or (result.stood_in == 0)
      == (end > task + 1 and all_gaps_are_offered(tree, supplies, task + 1, end))

  if tree.is_leaf(task) { return Shortfall { stood_in: 1 } }

  shortfall(tree, supplies, stand_ins, task + 1, tree.tasks[task].end)
}

// An extra is charged only if it covers a gap. A stand-in is charged only if all of its task's
// leaves are gaps, and none lies within a firm extra.
pub spec fn is_fair(
  allowance: Adjustment,
  tree: Tree,
  supplies: [Supply],
  stand_ins: [StandIn?],
) -> Bool {
  task = allowance.task
  end = tree.tasks.get(task)?.end else return false
  match allowance.basis {
    :own_extra(price) => supplies.get(task) is some(:extra(offered))
      and price == offered
      and has_gap(tree, supplies, task, end)
    :stand_in(stand_in) => stand_ins.get(task) is some(some(price))
      and stand_in == price
      and is_unsupplied(supplies, task, end)
      and not is_firmly_offered(tree, supplies, task, 0)
  }
}
