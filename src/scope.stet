// What a bid covers. A word about a task holds for all that's under it, unless the bid says
// otherwise of a task that's nearer.
part proofs/scope

import ./money { Price }
import ./work { Tree }

// What a bid says of one task. An included task may have an itemized figure, which is part of the
// lump sum. An extra's price is on top of it.
pub type Term = included(Price?) | excluded | extra(Price) | unmentioned

// A bid, with its term for the task at each position in the job's Tree.
pub data Offer { lump_sum: Price, terms: List<Term> }

// The bid names this task, or one above it.
pub spec fn is_mentioned(tree: Tree, terms: [Term], task: Int) -> Bool {
  any named in 0..terms.size {
    tree.is_within(task, named) and terms[named] is not :unmentioned
  }
}

// The bid includes this task or one above it, and doesn't take that back further down.
pub spec fn is_included(tree: Tree, terms: [Term], task: Int) -> Bool {
  any named in 0..terms.size {
    tree.is_within(task, named)
      and terms[named] is :included(_)
      and every nearer in named + 1..terms.size {
        if tree.is_within(task, nearer) { terms[nearer] is :unmentioned }
      }
  }
}

// The bid includes no leaf of the task.
pub spec fn leaves_out(tree: Tree, terms: [Term], task: Int) -> Bool {
  every inner, each in tree.tasks {
    not (tree.is_within(inner, task) and each.end == inner + 1 and is_included(tree, terms, inner))
  }
}

pub spec fn offers_none_of(tree: Tree, terms: [Term], task: Int) -> Bool {
  every inner, term in terms { not (tree.is_within(inner, task) and term is :extra(_)) }
}

// Nothing is named under an extra, as in any bid that fits its job.
pub spec fn has_whole_extras(tree: Tree, terms: [Term]) -> Bool {
  every task, term in terms {
    every inner, other in terms {
      if term is :extra(_) and inner != task and tree.is_within(inner, task) {
        other is :unmentioned
      }
    }
  }
}

// Returns the term that holds for each task, whether it's the task's own or comes from above.
pub fn terms_in_force(tree: Tree, terms: [Term]) -> List<Term> {
  require terms.size == tree.tasks.size
  claim result.size == terms.size
  claim every task in 0..terms.size {
    (result[task] is :included(_)) == is_included(tree, terms, task)
  }

  claim every task in 0..terms.size {
    (result[task] is :unmentioned) == not is_mentioned(tree, terms, task)
  }

  List.filled_by(terms.size, task => term_in_force(tree, terms, task))
}

// Returns the leaves of a trade that the bid says nothing about.
pub fn unmentioned_leaves(tree: Tree, trade: Size, terms: [Term]) -> List<Size> {
  require trade < tree.tasks.size == terms.size
  claim every task in result { task < terms.size }
  claim every task in 0..terms.size {
    result.has(task)
      == (tree.is_within(task, trade)
        and tree.is_leaf(task)
        and not is_mentioned(tree, terms, task))
  }

  var found = List<Size>()
  for task in trade..tree.tasks[trade].end {
    if tree.is_leaf(task) and term_in_force(tree, terms, task) is :unmentioned { found.push(task) }
  }

  found
}

// The bid includes a leaf of the trade, or offers one as an extra.
pub spec fn covers_some_of(tree: Tree, terms: [Term], trade: Int) -> Bool {
  any task, term in terms {
    tree.is_within(task, trade)
      and (term is :extra(_) or (tree.is_leaf(task) and is_included(tree, terms, task)))
  }
}

pub fn has_work_in(tree: Tree, trade: Size, terms: [Term]) -> Bool {
  require trade < tree.tasks.size == terms.size
  claim result == covers_some_of(tree, terms, trade)

  for task in trade..tree.tasks[trade].end {
    if terms[task] is :extra(_) { return true }
    if tree.is_leaf(task) and term_in_force(tree, terms, task) is :included(_) { return true }
  }

  false
}

pub fn term_in_force(tree: Tree, terms: [Term], task: Size) -> Term {
  require task < terms.size == tree.tasks.size
  claim (result is :included(_)) == is_included(tree, terms, task)
  claim (result is :unmentioned) == not is_mentioned(tree, terms, task)

  for named in reverse 0..task + 1 {
    if task < tree.tasks[named].end and terms[named] is not :unmentioned { return terms[named] }
  }

  :unmentioned
}
