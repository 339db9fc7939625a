// Prices the gaps that a combination of bids leaves, at the bidders' extras or else at stand-ins.
import ./adjustment { Adjustment, Basis, times_charged }
import ./coverage { Purchase }
import ./money { Money, Price }
import ./proofs/dues
import ./proofs/owed { has_lump_sum, is_covered, is_firmly_offered, is_gap, is_unsupplied }
import ./scope
import ./stand_ins { cents_of, StandIn }
import ./work { Tree }

// What some bids do about one task. The first two are for a leaf that's bought, and one that's
// bought both ways is `in_lump_sum`. `extra` has the price of the cheapest untaken extra for that
// very task, and not for one above it.
pub type Supply = in_lump_sum | in_taken_extra | extra(Price) | nothing

pub fn Supply.is_bought(self) -> Bool { self is :in_lump_sum | :in_taken_extra }

// Returns what one bid supplies of the task at each position.
pub fn supplies_of(tree: Tree, purchase: Purchase) -> List<Supply> {
  require tree.tasks.size == purchase.terms.size == purchase.written.size
  claim result.size == tree.tasks.size
  claim every task, supply in result {
    supply == owed.supply_in(tree, purchase.written, purchase.terms, task)
  }

  List.filled_by(tree.tasks.size, task => {
    if tree.is_leaf(task) {
      if scope.term_in_force(tree, purchase.written, task) is :included(_) {
        return Supply.in_lump_sum
      }

      if scope.term_in_force(tree, purchase.terms, task) is :included(_) {
        return Supply.in_taken_extra
      }
    }

    if purchase.terms[task] is :extra(price) { Supply.extra(price) } else { Supply.nothing }
  })
}

pub fn no_supplies(tree: Tree) -> List<Supply> { List.filled(tree.tasks.size, Supply.nothing) }

// Returns what two sets of bids supply between them.
pub fn pool(ours: [Supply], theirs: [Supply]) -> List<Supply> {
  require ours.size == theirs.size
  claim result.size == ours.size
  claim every task, supply in result {
    supply == if owed.is_no_worse(ours[task], theirs[task]) { ours[task] } else { theirs[task] }
  }

  List.filled_by(ours.size, task => match (ours[task], theirs[task]) {
    (:in_lump_sum, _) | (_, :in_lump_sum) => Supply.in_lump_sum
    (:in_taken_extra, _) | (_, :in_taken_extra) => Supply.in_taken_extra
    (:extra(price), :extra(other)) => Supply.extra(min(price, other))
    (:extra(price), :nothing) | (:nothing, :extra(price)) => Supply.extra(price)
    (:nothing, :nothing) => Supply.nothing
  })
}

pub fn supplied_by(tree: Tree, purchases: [Purchase]) -> List<Supply> {
  claim owed.buys_only_leaves(tree, result)
  claim every task, supply in result {
    supply
      == owed.best_of(purchases.map(each => owed.supply_in(tree, each.written, each.terms, task)))
  }

  var supplies = no_supplies(tree)
  for purchase in purchases { supplies = pool(supplies, supplies_of(tree, purchase)) }

  supplies
}

// Returns the charges for the job's gaps, in the tree's order. `prices` has each task's stand-in.
pub fn for_gaps(tree: Tree, supplies: [Supply], prices: [StandIn?]) -> List<Adjustment> {
  require tree.tasks.size == supplies.size == prices.size
  require every task in 0..prices.size {
    if tree.is_leaf(task) { prices[task] is not none }
  }

  proved require owed.buys_only_leaves(tree, supplies)

  // This fixes the sum, however it's divided among the allowances.
  spec cents = cents_of(prices)
  spec size = tree.tasks.size
  claim result.sum(each => each.amount()).units == owed.total(tree, supplies, cents, 0, size)

  // Each one starts past all that's under those before it.
  claim every i, later in result {
    later.task < size
      and every earlier in result[..i] { tree.tasks[earlier.task].end <= later.task }
  }

  claim every task in 0..size {
    if is_gap(tree, supplies, task) { times_charged(tree, result, task) == 1 }
  }

  claim every each in result { is_fair(each, tree, supplies, prices) }

  var allowances = List<Adjustment>(), task: Size = 0
  while task < tree.tasks.size {
    invariant task <= size
      and every each in allowances { each.task < task and tree.tasks[each.task].end <= task }

    // The gaps before `task` are settled, and none from there on has been charged yet.
    invariant every gap in 0..size {
      if is_gap(tree, supplies, gap) {
        times_charged(tree, allowances, gap) == if gap < task { 1 } else { 0 }
      }
    }

    // A firm extra is passed over only if later ones cover its gaps.
    invariant every gap in task..size {
      if is_gap(tree, supplies, gap) and is_firmly_offered(tree, supplies, gap, 0) {
        is_firmly_offered(tree, supplies, gap, task)
      }
    }

    invariant allowances.sum(each => each.amount()).units
        + owed.total(tree, supplies, cents, task, size)
      == owed.total(tree, supplies, cents, 0, size)

    proof owed.splits(tree, supplies, cents, task + 1, tree.tasks[task].end, size)
    if basis_for(tree, supplies, prices, task) is some(basis) {
      allowances.push(Adjustment { task, basis })
      task = tree.tasks[task].end
    } else {
      task += 1
    }
  }

  allowances
}

// An extra is charged only if it covers a gap. A stand-in is charged only if all of its task's
// leaves are gaps, and none lies within a firm extra.
pub spec fn is_fair(
  allowance: Adjustment,
  tree: Tree,
  supplies: [Supply],
  prices: [StandIn?],
) -> Bool {
  task = allowance.task
  end = tree.tasks.get(task)?.end else return false
  match allowance.basis {
    :own_extra(price) => supplies.get(task) is some(:extra(offered))
      and price == offered
      and owed.has_gap(tree, supplies, task, end)
    :stand_in(stand_in) => prices.get(task) is some(some(price))
      and stand_in == price
      and is_unsupplied(supplies, task, end)
      and not is_firmly_offered(tree, supplies, task, 0)
  }
}

// Returns none unless the task is to be charged as a whole, and then its subtasks are tried.
fn basis_for(tree: Tree, supplies: [Supply], prices: [StandIn?], task: Size) -> Basis? {
  require task < tree.tasks.size, tree.tasks.size == supplies.size == prices.size
  proved require owed.buys_only_leaves(tree, supplies)

  spec end = tree.tasks[task].end
  claim match result {
    some(:own_extra(price)) =>
      supplies[task] == :extra(price) and owed.has_gap(tree, supplies, task, end)
    some(:stand_in(stand_in)) => prices[task] == stand_in and is_unsupplied(supplies, task, end)
    none => supplies[task] is not :extra(_)
      or has_lump_sum(supplies, task, end)
      or is_covered(tree, supplies, task + 1, end)
  }

  claim if is_gap(tree, supplies, task) and prices[task] is not none { result is not none }

  spec cents = cents_of(prices)
  claim owed.total(tree, supplies, cents, task, end)
    == if result is some(basis) {
      Adjustment { task, basis }.amount().units
    } else {
      owed.total(tree, supplies, cents, task + 1, end)
    }

  if is_all_bought(tree, supplies, task) {
    proof owed.is_zero_without_gaps(tree, supplies, cents, task, end)
    return none
  }

  parts = shortfall_of_parts(tree, supplies, prices, task)
  if supplies[task] is :extra(price) {
    return if parts.gives_way_to_extra(price) { Basis.own_extra(price) } else { none }
  }

  stand_in = try prices[task]
  if parts.gives_way_to_stand_in(stand_in) { Basis.stand_in(stand_in) } else { none }
}

fn is_all_bought(tree: Tree, supplies: [Supply], task: Size) -> Bool {
  require task < tree.tasks.size == supplies.size
  claim result == not owed.has_gap(tree, supplies, task, tree.tasks[task].end)

  for inner in task..tree.tasks[task].end {
    if tree.is_leaf(inner) and not supplies[inner].is_bought() { return false }
  }

  true
}

// Returns whether each of the task's leaves is bought, or lies within an extra for it or a part.
pub fn is_all_supplied(tree: Tree, supplies: [Supply], task: Size) -> Bool {
  require task < tree.tasks.size == supplies.size
  proved require owed.buys_only_leaves(tree, supplies)
  claim result == is_covered(tree, supplies, task, tree.tasks[task].end)

  tree.is_covered(task, tree.tasks[task].end, inner => supplies[inner] is not :nothing)
}

// What the gaps in some tasks are charged. `stood_in` counts the gaps that are charged a stand-in.
// `is_supplied` is true if any part is bought or has an extra, and `has_lump_sum` if any is in a
// lump sum.
pub data Shortfall { cost: Money, stood_in: Size, is_supplied: Bool, has_lump_sum: Bool }

// A task's extra is charged if it costs no more than its parts would be. It also comes before any
// stand-in for them, unless it would buy a lump sum's work again.
fn Shortfall.gives_way_to_extra(self, price: Price) -> Bool {
  price <= @cost or (@stood_in > 0 and not @has_lump_sum)
}

// This is the ranking's rule for a parent.
fn Shortfall.gives_way_to_stand_in(self, stand_in: StandIn) -> Bool {
  not @is_supplied and stand_in.amount() >= @cost
}

// Returns the shortfall of the task at `from`, with its later siblings up to the position `to`.
pub fn shortfall(
  tree: Tree,
  supplies: [Supply],
  prices: [StandIn?],
  from: Size,
  to: Size,
) -> Shortfall {
  require to <= tree.tasks.size, tree.tasks.size == supplies.size == prices.size
  proved require dues.is_whole(tree, from, to), owed.buys_only_leaves(tree, supplies)
  decreases 2 * (tree.tasks.size - from) + 1
  spec cents = cents_of(prices)
  claim result.cost.units == owed.total(tree, supplies, cents, from, to)
  claim result.is_supplied == not is_unsupplied(supplies, from, to)
  claim result.has_lump_sum == has_lump_sum(supplies, from, to)
  claim result.has_lump_sum or (result.stood_in == 0) == is_covered(tree, supplies, from, to)

  var found = Shortfall { cost: 0, stood_in: 0, is_supplied: false, has_lump_sum: false }
  var task: Size = from
  while task < to {
    invariant task <= to and dues.is_whole(tree, from, task)
    invariant found.cost.units + owed.total(tree, supplies, cents, task, to)
      == owed.total(tree, supplies, cents, from, to)

    match supplies[task] {
      :in_lump_sum => {
        found.is_supplied = true
        found.has_lump_sum = true
      }
      :in_taken_extra => found.is_supplied = true
      :extra(price) => {
        parts = shortfall_of_parts(tree, supplies, prices, task)
        if parts.gives_way_to_extra(price) {
          found.cost += price
        } else {
          found.cost += parts.cost
          found.stood_in += parts.stood_in
        }

        found.is_supplied = true
        found.has_lump_sum = found.has_lump_sum or parts.has_lump_sum
      }
      :nothing => {
        parts = shortfall_of_parts(tree, supplies, prices, task)
        found.cost += match prices[task] {
          some(stand_in) if parts.gives_way_to_stand_in(stand_in) => stand_in.amount()
          else => parts.cost
        }

        found.stood_in += parts.stood_in
        found.is_supplied = found.is_supplied or parts.is_supplied
        found.has_lump_sum = found.has_lump_sum or parts.has_lump_sum
      }
    }

    task = tree.tasks[task].end
  }

  found
}

// Returns the shortfall of a task that isn't bought, before its own extra or stand-in is counted.
fn shortfall_of_parts(tree: Tree, supplies: [Supply], prices: [StandIn?], task: Size) -> Shortfall {
  require task < tree.tasks.size, tree.tasks.size == supplies.size == prices.size
  proved require owed.buys_only_leaves(tree, supplies)
  decreases 2 * (tree.tasks.size - task)
  spec end = tree.tasks[task].end
  claim result.cost.units == owed.total(tree, supplies, cents_of(prices), task + 1, end)
  claim result.is_supplied == not is_unsupplied(supplies, task + 1, end)
  claim result.has_lump_sum == has_lump_sum(supplies, task + 1, end)
  claim result.has_lump_sum
    or (result.stood_in == 0) == (end > task + 1 and is_covered(tree, supplies, task + 1, end))

  if tree.is_leaf(task) {
    return Shortfall { cost: 0, stood_in: 1, is_supplied: false, has_lump_sum: false }
  }

  shortfall(tree, supplies, prices, task + 1, tree.tasks[task].end)
}
