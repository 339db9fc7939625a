// Finds the work that a combination of bids would buy twice, or never.
import ./money { Money }
import ./scope { is_included, Term }
import ./work { Tree }

// A bid as the shop would buy it. Each extra that it takes is in `price`, and is included in
// `terms`. `written` has the terms with no extra taken, and so says what's in the lump sum.
pub data Purchase { price: Money, terms: List<Term>, written: List<Term> }

// `purchases` has the position of each purchase that includes the task.
pub data Overlap { task: Size, purchases: List<Size> }

// Both lists are of leaves.
pub data Coverage { gaps: List<Size>, overlaps: List<Overlap> }

pub fn of(tree: Tree, purchases: [Purchase]) -> Coverage {
  require every purchase in purchases { purchase.terms.size == tree.tasks.size }
  claim every task in 0..tree.tasks.size {
    result.gaps.has(task) == (tree.is_leaf(task) and times_bought(tree, purchases, task) == 0)
  }

  claim every task in 0..tree.tasks.size {
    result.overlaps.any(overlap => overlap.task == task)
      == (tree.is_leaf(task) and times_bought(tree, purchases, task) > 1)
  }

  claim every task in result.gaps { task < tree.tasks.size }
  claim every overlap in result.overlaps {
    overlap.task < tree.tasks.size and are_buyers(overlap.purchases, tree, purchases, overlap.task)
  }

  var gaps = List<Size>(), overlaps = List<Overlap>()
  for task in 0..tree.tasks.size {
    if not tree.is_leaf(task) { continue }
    including = purchases_including(tree, purchases, task)
    if including.is_empty() { gaps.push(task) }
    if including.size > 1 { overlaps.push(Overlap { task, purchases: including }) }
  }

  Coverage { gaps, overlaps }
}

pub spec fn times_bought(tree: Tree, purchases: [Purchase], task: Int) -> Int {
  purchases.count(purchase => is_included(tree, purchase.terms, task))
}

// `positions` has each purchase that includes the task, in order, and no other.
pub spec fn are_buyers(positions: [Size], tree: Tree, purchases: [Purchase], task: Int) -> Bool {
  positions.all(at => at < purchases.size)
    and every i in 1..positions.size { positions[i - 1] < positions[i] }
    and every at, purchase in purchases {
      positions.has(at) == is_included(tree, purchase.terms, task)
    }
}

fn purchases_including(tree: Tree, purchases: [Purchase], task: Size) -> List<Size> {
  require task < tree.tasks.size
  require every purchase in purchases { purchase.terms.size == tree.tasks.size }
  claim result.size == times_bought(tree, purchases, task)
  claim are_buyers(result, tree, purchases, task)

  var including = List<Size>()
  for at, purchase in purchases {
    if scope.term_in_force(tree, purchase.terms, task) is :included(_) { including.push(at) }
  }

  including
}
