// What some bids supply of each task: whether they buy it, offer it as an extra, or do neither.
// Here and elsewhere, `supply_of_x` is about one task, and `supplies_of_x` has one for each
// position.
import ./coverage { Purchase }
import ./money { Price }
import ./scope { is_included, Term }
import ./work { Tree }

// What some bids do about one task. The first two are for a leaf that's bought, and one that's
// bought both ways is `in_lump_sum`. `extra` has the price of the cheapest untaken extra for that
// very task, and not for one above it.
pub type Supply = in_lump_sum | in_taken_extra | extra(Price) | nothing

pub fn Supply.is_bought(self) -> Bool { self is :in_lump_sum | :in_taken_extra }

// Returns what one bid supplies of the task at each position.
pub fn supplies_of_purchase(tree: Tree, purchase: Purchase) -> List<Supply> {
  require tree.tasks.size == purchase.terms.size == purchase.written.size
  claim result.size == tree.tasks.size
  claim every task, supply in result {
    supply == supply_of_terms(tree, purchase.written, purchase.terms, task)
  }

  List.filled_by(tree.tasks.size, task => {
    if tree.is_leaf(task) {
      if scope.term_in_force(tree, purchase.written, task) is :included(_) {
        return Supply.in_lump_sum
      }

      if scope.term_in_force(tree, purchase.terms, task) is :included(_) {
        return Supply.in_taken_extra
      }
    }

    if purchase.terms[task] is :extra(price) { Supply.extra(price) } else { Supply.nothing }
  })
}

pub fn no_supplies(tree: Tree) -> List<Supply> { List.filled(tree.tasks.size, Supply.nothing) }

// Returns what two sets of bids supply between them.
pub fn pool(ours: [Supply], theirs: [Supply]) -> List<Supply> {
  require ours.size == theirs.size
  claim result.size == ours.size
  claim every task, supply in result {
    supply == if is_no_worse(ours[task], theirs[task]) { ours[task] } else { theirs[task] }
  }

  List.filled_by(ours.size, task => match (ours[task], theirs[task]) {
    (:in_lump_sum, _) | (_, :in_lump_sum) => Supply.in_lump_sum
    (:in_taken_extra, _) | (_, :in_taken_extra) => Supply.in_taken_extra
    (:extra(price), :extra(other)) => Supply.extra(min(price, other))
    (:extra(price), :nothing) | (:nothing, :extra(price)) => Supply.extra(price)
    (:nothing, :nothing) => Supply.nothing
  })
}

pub fn pool_purchases(tree: Tree, purchases: [Purchase]) -> List<Supply> {
  claim buys_only_leaves(tree, result)
  claim every task, supply in result {
    supply == best_of(purchases.map(each => supply_of_terms(tree, each.written, each.terms, task)))
  }

  var supplies = no_supplies(tree)
  for purchase in purchases {
    supplies = pool(supplies, supplies_of_purchase(tree, purchase))
  }

  supplies
}

pub fn is_all_bought(tree: Tree, supplies: [Supply], task: Size) -> Bool {
  require task < tree.tasks.size == supplies.size
  claim result == not has_gap(tree, supplies, task, tree.tasks[task].end)

  for inner in task..tree.tasks[task].end {
    if tree.is_leaf(inner) and not supplies[inner].is_bought() { return false }
  }

  true
}

// Returns whether each of the task's leaves is bought, or lies within an extra for it or a part.
pub fn is_all_supplied(tree: Tree, supplies: [Supply], task: Size) -> Bool {
  require task < tree.tasks.size == supplies.size
  proved require buys_only_leaves(tree, supplies)
  claim result == all_gaps_are_offered(tree, supplies, task, tree.tasks[task].end)

  tree.all_leaves_lie_within(task, tree.tasks[task].end, inner => supplies[inner] is not :nothing)
}

// What one bid supplies of a task. `written` has its terms before any extra is taken.
pub spec fn supply_of_terms(tree: Tree, written: [Term], terms: [Term], task: Int) -> Supply {
  if tree.tasks.get(task)?.end == task + 1 {
    if is_included(tree, written, task) { return :in_lump_sum }
    if is_included(tree, terms, task) { return :in_taken_extra }
  }

  if terms.get(task) is some(:extra(price)) { :extra(price) } else { :nothing }
}

// A lump sum beats a taken extra, which beats an untaken one, and a cheaper extra beats a dearer.
pub spec fn is_no_worse(supply: Supply, other: Supply) -> Bool {
  supply is :in_lump_sum
    or (supply is :in_taken_extra and other is not :in_lump_sum)
    or other is :nothing
    or (supply is :extra(price) and other is :extra(more) and price <= more)
}

// What several bids supply of a task between them.
pub spec fn best_of(supplies: [Supply]) -> Supply {
  opaque

  claim result is :nothing or supplies.has(result)
  claim every supply in supplies { is_no_worse(result, supply) }

  last = supplies.last() else return :nothing
  earlier = best_of(supplies[..supplies.size - 1])
  if is_no_worse(earlier, last) { earlier } else { last }
}

pub spec fn buys_only_leaves(tree: Tree, supplies: [Supply]) -> Bool {
  supplies.size == tree.tasks.size and every task, supply in supplies {
    if supply.is_bought() { tree.tasks[task].end == task + 1 }
  }
}

pub spec fn is_gap(tree: Tree, supplies: [Supply], task: Int) -> Bool {
  0 <= task < tree.tasks.size == supplies.size
    and tree.tasks[task].end == task + 1
    and not supplies[task].is_bought()
}

pub spec fn has_gap(tree: Tree, supplies: [Supply], from: Int, to: Int) -> Bool {
  any task in from..to { is_gap(tree, supplies, task) }
}

pub spec fn is_unsupplied(supplies: [Supply], from: Int, to: Int) -> Bool {
  every task, supply in supplies {
    if from <= task < to { supply is :nothing }
  }
}

pub spec fn has_lump_sum(supplies: [Supply], from: Int, to: Int) -> Bool {
  any task, supply in supplies { from <= task < to and supply is :in_lump_sum }
}

// The task lies within an extra that's for a task at `from` or later.
pub spec fn is_offered(tree: Tree, supplies: [Supply], task: Int, from: Int) -> Bool {
  any outer in 0..supplies.size {
    outer >= from and tree.is_within(task, outer) and supplies[outer] is :extra(_)
  }
}

// The extras for the tasks in this range cover all of its gaps.
pub spec fn all_gaps_are_offered(tree: Tree, supplies: [Supply], from: Int, to: Int) -> Bool {
  every task in from..to {
    if is_gap(tree, supplies, task) { is_offered(tree, supplies, task, from) }
  }
}

// The task lies within a *firm* extra that's for a task at `from` or later. That's one that covers
// no leaf in a lump sum, and so comes before any stand-in.
pub spec fn is_firmly_offered(tree: Tree, supplies: [Supply], task: Int, from: Int) -> Bool {
  any outer in 0..supplies.size {
    outer >= from
      and tree.is_within(task, outer)
      and supplies[outer] is :extra(_)
      and not has_lump_sum(supplies, outer, tree.tasks[outer].end)
  }
}
