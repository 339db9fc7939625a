// Prices the gaps that a combination of bids leaves, at the bidders' extras or else at stand-ins.
import ./coverage { Purchase }
import ./leveling { Adjustment, Basis }
import ./money { Money, Price }
import ./scope { Term }
import ./stand_ins { StandIn }
import ./work { Tree }

// What some bids do about one task. Only a leaf is `bought`. `extra` has the price of the cheapest
// untaken extra for that very task, and not for one above it.
pub type Supply = bought | extra(Price) | nothing

// Returns what one bid supplies of the task at each position.
pub fn supplies_of(tree: Tree, terms: [Term]) -> List<Supply> {
  require terms.size == tree.tasks.size

  List.filled_by(terms.size, task => {
    if tree.is_leaf(task) and scope.term_in_force(tree, terms, task) is :included(_) {
      return Supply.bought
    }

    if terms[task] is :extra(price) { Supply.extra(price) } else { Supply.nothing }
  })
}

pub fn no_supplies(tree: Tree) -> List<Supply> { List.filled(tree.tasks.size, Supply.nothing) }

// Returns what two sets of bids supply between them.
pub fn pool(ours: [Supply], theirs: [Supply]) -> List<Supply> {
  require ours.size == theirs.size

  List.filled_by(ours.size, task => match (ours[task], theirs[task]) {
    (:bought, _) | (_, :bought) => Supply.bought
    (:extra(price), :extra(other)) => Supply.extra(min(price, other))
    (:extra(price), :nothing) | (:nothing, :extra(price)) => Supply.extra(price)
    (:nothing, :nothing) => Supply.nothing
  })
}

pub fn supplied_by(tree: Tree, purchases: [Purchase]) -> List<Supply> {
  var supplies = no_supplies(tree)
  for purchase in purchases { supplies = pool(supplies, supplies_of(tree, purchase.terms)) }
  supplies
}

// Returns the charges for the job's gaps, in the tree's order. `prices` has each task's stand-in.
pub fn for_gaps(tree: Tree, supplies: [Supply], prices: [StandIn?]) -> List<Adjustment> {
  require tree.tasks.size == supplies.size == prices.size

  var allowances = List<Adjustment>(), task: Size = 0
  while task < tree.tasks.size {
    if basis_for(tree, supplies, prices, task) is some(basis) {
      allowances.push(Adjustment { task, basis })
      task = tree.tasks[task].end
    } else {
      task += 1
    }
  }

  allowances
}

// Returns none unless the task is to be charged as a whole, and then its subtasks are tried.
fn basis_for(tree: Tree, supplies: [Supply], prices: [StandIn?], task: Size) -> Basis? {
  require task < tree.tasks.size, tree.tasks.size == supplies.size == prices.size

  if is_all_bought(tree, supplies, task) { return none }
  parts = shortfall_of_parts(tree, supplies, prices, task)
  if supplies[task] is :extra(price) {
    return if parts.gives_way_to_extra(price) { Basis.own_extra(price) } else { none }
  }

  stand_in = try prices[task]
  if parts.gives_way_to_stand_in(stand_in) { Basis.stand_in(stand_in) } else { none }
}

pub fn is_all_bought(tree: Tree, supplies: [Supply], task: Size) -> Bool {
  require task < tree.tasks.size == supplies.size

  for inner in task..tree.tasks[task].end {
    if tree.is_leaf(inner) and supplies[inner] is not :bought { return false }
  }

  true
}

// What the gaps in some tasks are charged. `unoffered` counts the gaps that no extra for those
// tasks or their parts would cover. `is_supplied` is true if any part is bought, or has an extra.
pub data Shortfall { cost: Money, unoffered: Size, is_supplied: Bool }

// A gap that an extra covers is never charged a stand-in. So a task's extra is charged unless those
// for its parts cover all of its gaps for less.
fn Shortfall.gives_way_to_extra(self, price: Price) -> Bool { @unoffered > 0 or price <= @cost }

// This is the ranking's rule for a parent.
fn Shortfall.gives_way_to_stand_in(self, stand_in: StandIn) -> Bool {
  not @is_supplied and stand_in.amount() >= @cost
}

// Returns the shortfall of the task at `from`, with its later siblings up to the position `to`.
pub fn shortfall(
  tree: Tree,
  supplies: [Supply],
  prices: [StandIn?],
  from: Size,
  to: Size,
) -> Shortfall {
  require to <= tree.tasks.size, tree.tasks.size == supplies.size == prices.size
  decreases 2 * (tree.tasks.size - from) + 1

  var cost: Money = 0, unoffered: Size = 0, is_supplied = false, task: Size = from
  while task < to {
    match supplies[task] {
      :bought => is_supplied = true
      :extra(price) => {
        parts = shortfall_of_parts(tree, supplies, prices, task)
        cost += if parts.gives_way_to_extra(price) { price } else { parts.cost }
        is_supplied = true
      }
      :nothing => {
        parts = shortfall_of_parts(tree, supplies, prices, task)
        cost += match prices[task] {
          some(stand_in) if parts.gives_way_to_stand_in(stand_in) => stand_in.amount()
          else => parts.cost
        }

        unoffered += parts.unoffered
        is_supplied = is_supplied or parts.is_supplied
      }
    }

    task = tree.tasks[task].end
  }

  Shortfall { cost, unoffered, is_supplied }
}

// Returns the shortfall of a task that isn't bought, before its own extra or stand-in is counted.
fn shortfall_of_parts(tree: Tree, supplies: [Supply], prices: [StandIn?], task: Size) -> Shortfall {
  require task < tree.tasks.size, tree.tasks.size == supplies.size == prices.size
  decreases 2 * (tree.tasks.size - task)

  if tree.is_leaf(task) {
    return Shortfall { cost: 0, unoffered: 1, is_supplied: false }
  }

  shortfall(tree, supplies, prices, task + 1, tree.tasks[task].end)
}
