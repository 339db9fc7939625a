// How much a ranking charges one bid in all, as a number that proofs can compare between two bids.
// None of this runs.
import ../scope { has_whole_extras, leaves_out, offers_none_of, Term }
import ../work { Tree }

// What one task is charged, in cents, with all that's under it. With `at_least`, it's charged its
// children's sum if that's more.
pub spec type Due = exactly(Int) | at_least(Int)

// `stand_in_cents` has the cents for the task at each position, which are 0 if it has no stand-in.
pub spec fn for_bid(tree: Tree, terms: [Term], stand_in_cents: [Int]) -> [Due] {
  range_list(0, tree.tasks.size)
    .map(task => for_task(tree, terms, task, stand_in_cents.get(task) else 0))
}

pub spec fn for_task(tree: Tree, terms: [Term], task: Int, cents: Int) -> Due {
  if not leaves_out(tree, terms, task) { return :at_least(0) }
  if terms.get(task) is some(:extra(price)) { return :exactly(price.units) }
  :at_least(if offers_none_of(tree, terms, task) { cents } else { 0 })
}

// The cents for the task at `from`, and for its later siblings up to the position `to`.
pub spec fn total(tree: Tree, dues: [Due], from: Int, to: Int) -> Int {
  decreases tree.tasks.size - from
  claim result >= 0

  if not (0 <= from < to and from < tree.tasks.size == dues.size) { return 0 }
  end = tree.tasks[from].end
  own = match dues[from] {
    :exactly(cents) => max(cents, 0)
    :at_least(cents) => max(cents, total(tree, dues, from + 1, end))
  }

  own + total(tree, dues, end, to)
}

pub proof fn splits(tree: Tree, dues: [Due], from: Int, middle: Int, to: Int) {
  require dues.size == tree.tasks.size, tree.has_whole_subtrees(from, middle), middle <= to
  decreases tree.tasks.size - from
  claim total(tree, dues, from, to)
    == total(tree, dues, from, middle) + total(tree, dues, middle, to)

  if from < middle { splits(tree, dues, tree.tasks[from].end, middle, to) }
}

pub spec fn is_no_more(due: Due, other: Due) -> Bool {
  due == other or (due is :at_least(cents) and other is :at_least(more) and cents <= more)
}

pub proof fn grows(tree: Tree, dues: [Due], others: [Due], from: Int, to: Int) {
  require dues.size == others.size == tree.tasks.size, tree.has_whole_subtrees(from, to)
  require every task in from..to { is_no_more(dues[task], others[task]) }
  decreases tree.tasks.size - from
  claim total(tree, dues, from, to) <= total(tree, others, from, to)

  if from < to {
    grows(tree, dues, others, from + 1, tree.tasks[from].end)
    grows(tree, dues, others, tree.tasks[from].end, to)
  }
}

// Excluding a task never lowers a trade's total.
pub proof fn excluding_adds(
  tree: Tree,
  terms: [Term],
  stand_in_cents: [Int],
  excluded: Size,
  trade: Size,
) {
  require terms.size == stand_in_cents.size == tree.tasks.size,
    stand_in_cents.all(cents => cents >= 0)
  require trade < terms.size, excluded < terms.size, terms[excluded] is not :extra(_)
  require has_whole_extras(tree, terms)

  spec fewer = terms.with_item_at(excluded, :excluded)
  spec end = tree.tasks[trade].end
  claim total(tree, for_bid(tree, terms, stand_in_cents), trade, end)
    <= total(tree, for_bid(tree, fewer, stand_in_cents), trade, end)

  // Whatever could be charged whole still can, so no task is due less.
  prove every task in 0..terms.size {
    if leaves_out(tree, terms, task) { leaves_out(tree, fewer, task) }
  }

  grows(
    tree,
    for_bid(tree, terms, stand_in_cents),
    for_bid(tree, fewer, stand_in_cents),
    trade,
    end,
  )
}
