// Prices the gaps that a combination of bids leaves, at the bidders' extras or else at stand-ins.
import ./adjustment { Adjustment, Basis, times_charged }
import ./money { Money, Price }
import ./proofs/choice_dues
import ./stand_ins { cents_of, StandIn }
import ./supply {
  all_gaps_are_offered, buys_only_leaves, has_gap, has_lump_sum, is_all_bought, is_firmly_offered,
  is_gap, is_unsupplied, Supply,
}
import ./work { Tree }

// Returns the charges for the job's gaps, in the tree's order.
pub fn for_gaps(tree: Tree, supplies: [Supply], stand_ins: [StandIn?]) -> List<Adjustment> {
  require tree.tasks.size == supplies.size == stand_ins.size
  require every task in 0..stand_ins.size {
    if tree.is_leaf(task) { stand_ins[task] is not none }
  }

  proved require buys_only_leaves(tree, supplies)

  // This fixes the sum, however it's divided among the allowances.
  spec cents = cents_of(stand_ins)
  spec size = tree.tasks.size
  claim result.sum(each => each.amount()).units == choice_dues.total(tree, supplies, cents, 0, size)

  // Each one starts past all that's under those before it.
  claim every i, later in result {
    later.task < size
      and every earlier in result[..i] { tree.tasks[earlier.task].end <= later.task }
  }

  claim every task in 0..size {
    if is_gap(tree, supplies, task) { times_charged(tree, result, task) == 1 }
  }

  claim every each in result { is_fair(each, tree, supplies, stand_ins) }

  var allowances = List<Adjustment>(), task: Size = 0
  while task < tree.tasks.size {
    invariant task <= size
      and every each in allowances { each.task < task and tree.tasks[each.task].end <= task }

    // The gaps before `task` are settled, and none from there on has been charged yet.
    invariant every gap in 0..size {
      if is_gap(tree, supplies, gap) {
        times_charged(tree, allowances, gap) == if gap < task { 1 } else { 0 }
      }
    }

    // A firm extra is passed over only if later ones cover its gaps.
    invariant every gap in task..size {
      if is_gap(tree, supplies, gap) and is_firmly_offered(tree, supplies, gap, 0) {
        is_firmly_offered(tree, supplies, gap, task)
      }
    }

    invariant allowances.sum(each => each.amount()).units
        + choice_dues.total(tree, supplies, cents, task, size)
      == choice_dues.total(tree, supplies, cents, 0, size)

    proof choice_dues.splits(tree, supplies, cents, task + 1, tree.tasks[task].end, size)
    if basis_for(tree, supplies, stand_ins, task) is some(basis) {
      allowances.push(Adjustment { task, basis })
      task = tree.tasks[task].end
    } else {
      task += 1
    }
  }

  allowances
}

// An extra is charged only if it covers a gap. A stand-in is charged only if all of its task's
// leaves are gaps, and none lies within a firm extra.
pub spec fn is_fair(
  allowance: Adjustment,
  tree: Tree,
  supplies: [Supply],
  stand_ins: [StandIn?],
) -> Bool {
  task = allowance.task
  end = tree.tasks.get(task)?.end else return false
  match allowance.basis {
    :own_extra(price) => supplies.get(task) is some(:extra(offered))
      and price == offered
      and has_gap(tree, supplies, task, end)
    :stand_in(stand_in) => stand_ins.get(task) is some(some(price))
      and stand_in == price
      and is_unsupplied(supplies, task, end)
      and not is_firmly_offered(tree, supplies, task, 0)
  }
}

// Returns none unless the task is to be charged as a whole, and then its subtasks are tried.
fn basis_for(tree: Tree, supplies: [Supply], stand_ins: [StandIn?], task: Size) -> Basis? {
  require task < tree.tasks.size, tree.tasks.size == supplies.size == stand_ins.size
  proved require buys_only_leaves(tree, supplies)

  spec end = tree.tasks[task].end
  claim match result {
    some(:own_extra(price)) =>
      supplies[task] == :extra(price) and has_gap(tree, supplies, task, end)
    some(:stand_in(stand_in)) => stand_ins[task] == stand_in and is_unsupplied(supplies, task, end)
    none => supplies[task] is not :extra(_)
      or has_lump_sum(supplies, task, end)
      or all_gaps_are_offered(tree, supplies, task + 1, end)
  }

  claim if is_gap(tree, supplies, task) and stand_ins[task] is not none { result is not none }

  spec cents = cents_of(stand_ins)
  claim choice_dues.total(tree, supplies, cents, task, end)
    == if result is some(basis) {
      Adjustment { task, basis }.amount().units
    } else {
      choice_dues.total(tree, supplies, cents, task + 1, end)
    }

  if is_all_bought(tree, supplies, task) {
    proof choice_dues.is_zero_without_gaps(tree, supplies, cents, task, end)
    return none
  }

  parts = shortfall_of_parts(tree, supplies, stand_ins, task)
  if supplies[task] is :extra(price) {
    return if parts.gives_way_to_extra(price) { Basis.own_extra(price) } else { none }
  }

  stand_in = try stand_ins[task]
  if parts.gives_way_to_stand_in(stand_in) { Basis.stand_in(stand_in) } else { none }
}

// What the gaps in some tasks are charged. `stood_in` counts the gaps that are charged a stand-in.
// `is_supplied` is true if any part is bought or has an extra, and `has_lump_sum` if any is in a
// lump sum.
pub data Shortfall { cost: Money, stood_in: Size, is_supplied: Bool, has_lump_sum: Bool }

// A task's extra is charged if it costs no more than its parts would be. It also comes before any
// stand-in for them, unless it would buy a lump sum's work again.
fn Shortfall.gives_way_to_extra(self, price: Price) -> Bool {
  price <= @cost or (@stood_in > 0 and not @has_lump_sum)
}

// This is the ranking's rule for a parent.
fn Shortfall.gives_way_to_stand_in(self, stand_in: StandIn) -> Bool {
  not @is_supplied and stand_in.amount() >= @cost
}

// Returns the shortfall of the task at `from`, with its later siblings up to the position `to`.
pub fn shortfall(
  tree: Tree,
  supplies: [Supply],
  stand_ins: [StandIn?],
  from: Size,
  to: Size,
) -> Shortfall {
  require to <= tree.tasks.size, tree.tasks.size == supplies.size == stand_ins.size
  proved require tree.has_whole_subtrees(from, to), buys_only_leaves(tree, supplies)
  decreases 2 * (tree.tasks.size - from) + 1
  spec cents = cents_of(stand_ins)
  claim result.cost.units == choice_dues.total(tree, supplies, cents, from, to)
  claim result.is_supplied == not is_unsupplied(supplies, from, to)
  claim result.has_lump_sum == has_lump_sum(supplies, from, to)
  claim result.has_lump_sum
    or (result.stood_in == 0) == all_gaps_are_offered(tree, supplies, from, to)

  var found = Shortfall { cost: 0, stood_in: 0, is_supplied: false, has_lump_sum: false }
  var task: Size = from
  while task < to {
    invariant task <= to and tree.has_whole_subtrees(from, task)
    invariant found.cost.units + choice_dues.total(tree, supplies, cents, task, to)
      == choice_dues.total(tree, supplies, cents, from, to)

    match supplies[task] {
      :in_lump_sum => {
        found.is_supplied = true
        found.has_lump_sum = true
      }
      :in_taken_extra => found.is_supplied = true
      :extra(price) => {
        parts = shortfall_of_parts(tree, supplies, stand_ins, task)
        if parts.gives_way_to_extra(price) {
          found.cost += price
        } else {
          found.cost += parts.cost
          found.stood_in += parts.stood_in
        }

        found.is_supplied = true
        found.has_lump_sum = found.has_lump_sum or parts.has_lump_sum
      }
      :nothing => {
        parts = shortfall_of_parts(tree, supplies, stand_ins, task)
        found.cost += match stand_ins[task] {
          some(stand_in) if parts.gives_way_to_stand_in(stand_in) => stand_in.amount()
          else => parts.cost
        }

        found.stood_in += parts.stood_in
        found.is_supplied = found.is_supplied or parts.is_supplied
        found.has_lump_sum = found.has_lump_sum or parts.has_lump_sum
      }
    }

    task = tree.tasks[task].end
  }

  found
}

// Returns the shortfall of a task that isn't bought, before its own extra or stand-in is counted.
fn shortfall_of_parts(
  tree: Tree,
  supplies: [Supply],
  stand_ins: [StandIn?],
  task: Size,
) -> Shortfall {
  require task < tree.tasks.size, tree.tasks.size == supplies.size == stand_ins.size
  proved require buys_only_leaves(tree, supplies)
  decreases 2 * (tree.tasks.size - task)
  spec end = tree.tasks[task].end
  claim result.cost.units == choice_dues.total(tree, supplies, cents_of(stand_ins), task + 1, end)
  claim result.is_supplied == not is_unsupplied(supplies, task + 1, end)
  claim result.has_lump_sum == has_lump_sum(supplies, task + 1, end)
  claim result.has_lump_sum
    or (result.stood_in == 0)
      == (end > task + 1 and all_gaps_are_offered(tree, supplies, task + 1, end))

  if tree.is_leaf(task) {
    return Shortfall { cost: 0, stood_in: 1, is_supplied: false, has_lump_sum: false }
  }

  shortfall(tree, supplies, stand_ins, task + 1, tree.tasks[task].end)
}
