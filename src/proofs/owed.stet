// How much a combination's gaps are charged in all, as a number that proofs can compare. None of
// this runs.
import ../allowances { Supply }
import ../money { Price }
import ../scope { is_included, Term }
import ../work { Tree }
import ./dues { is_whole }

// What one bid supplies of a task. `written` has its terms before any extra is taken.
pub spec fn supply_in(tree: Tree, written: [Term], terms: [Term], task: Int) -> Supply {
  if tree.tasks.get(task)?.end == task + 1 {
    if is_included(tree, written, task) { return :in_lump_sum }
    if is_included(tree, terms, task) { return :in_taken_extra }
  }

  if terms.get(task) is some(:extra(price)) { :extra(price) } else { :nothing }
}

// A lump sum beats a taken extra, which beats an untaken one, and a cheaper extra beats a dearer.
pub spec fn is_no_worse(supply: Supply, other: Supply) -> Bool {
  supply is :in_lump_sum
    or (supply is :in_taken_extra and other is not :in_lump_sum)
    or other is :nothing
    or (supply is :extra(price) and other is :extra(more) and price <= more)
}

// What several bids supply of a task between them.
pub spec fn best_of(supplies: [Supply]) -> Supply {
  opaque

  claim result is :nothing or supplies.has(result)
  claim every supply in supplies { is_no_worse(result, supply) }

  last = supplies.last() else return :nothing
  earlier = best_of(supplies[..supplies.size - 1])
  if is_no_worse(earlier, last) { earlier } else { last }
}

pub spec fn is_gap(tree: Tree, supplies: [Supply], task: Int) -> Bool {
  0 <= task < tree.tasks.size == supplies.size
    and tree.tasks[task].end == task + 1
    and not supplies[task].is_bought()
}

pub spec fn has_gap(tree: Tree, supplies: [Supply], from: Int, to: Int) -> Bool {
  any task in from..to { is_gap(tree, supplies, task) }
}

// The task lies within an extra that's for a task at `from` or later.
pub spec fn is_offered(tree: Tree, supplies: [Supply], task: Int, from: Int) -> Bool {
  any outer in 0..supplies.size {
    outer >= from and tree.is_within(task, outer) and supplies[outer] is :extra(_)
  }
}

pub spec fn has_lump_sum(supplies: [Supply], from: Int, to: Int) -> Bool {
  any task, supply in supplies { from <= task < to and supply is :in_lump_sum }
}

// The task lies within a *firm* extra that's for a task at `from` or later. That's one that covers
// no leaf in a lump sum, and so comes before any stand-in.
pub spec fn is_firmly_offered(tree: Tree, supplies: [Supply], task: Int, from: Int) -> Bool {
  any outer in 0..supplies.size {
    outer >= from
      and tree.is_within(task, outer)
      and supplies[outer] is :extra(_)
      and not has_lump_sum(supplies, outer, tree.tasks[outer].end)
  }
}

// The extras for the tasks in this range cover all of its gaps.
pub spec fn is_covered(tree: Tree, supplies: [Supply], from: Int, to: Int) -> Bool {
  every task in from..to {
    if is_gap(tree, supplies, task) { is_offered(tree, supplies, task, from) }
  }
}

pub spec fn is_unsupplied(supplies: [Supply], from: Int, to: Int) -> Bool {
  every task, supply in supplies {
    if from <= task < to { supply is :nothing }
  }
}

pub spec fn buys_only_leaves(tree: Tree, supplies: [Supply]) -> Bool {
  supplies.size == tree.tasks.size and every task, supply in supplies {
    if supply.is_bought() { tree.tasks[task].end == task + 1 }
  }
}

// The cents for the task at `from`, and for its later siblings up to the position `to`. `stand_ins`
// has the cents for the task at each position, which are 0 if it has no stand-in.
pub spec fn total(tree: Tree, supplies: [Supply], stand_ins: [Int], from: Int, to: Int) -> Int {
  decreases tree.tasks.size - from
  claim result >= 0

  if not (0 <= from < to and from < tree.tasks.size) { return 0 }
  if not (tree.tasks.size == supplies.size == stand_ins.size) { return 0 }
  end = tree.tasks[from].end
  parts = total(tree, supplies, stand_ins, from + 1, end)
  own = match supplies[from] {
    :in_lump_sum | :in_taken_extra => 0
    :extra(price) => if has_lump_sum(supplies, from + 1, end)
        or (end > from + 1 and is_covered(tree, supplies, from + 1, end)) {
      min(price.units, parts)
    } else {
      price.units
    }
    :nothing => if is_unsupplied(supplies, from + 1, end) {
      max(stand_ins[from], parts)
    } else {
      parts
    }
  }

  own + total(tree, supplies, stand_ins, end, to)
}

pub proof fn splits(
  tree: Tree,
  supplies: [Supply],
  stand_ins: [Int],
  from: Int,
  middle: Int,
  to: Int,
) {
  require supplies.size == stand_ins.size == tree.tasks.size
  require is_whole(tree, from, middle), middle <= to
  decreases tree.tasks.size - from
  claim total(tree, supplies, stand_ins, from, to)
    == total(tree, supplies, stand_ins, from, middle) + total(tree, supplies, stand_ins, middle, to)

  if from < middle {
    splits(tree, supplies, stand_ins, tree.tasks[from].end, middle, to)
  }
}

pub proof fn is_zero_without_gaps(
  tree: Tree,
  supplies: [Supply],
  stand_ins: [Int],
  from: Int,
  to: Int,
) {
  require supplies.size == stand_ins.size == tree.tasks.size
  require is_whole(tree, from, to), not has_gap(tree, supplies, from, to)
  decreases tree.tasks.size - from
  claim total(tree, supplies, stand_ins, from, to) == 0

  if from < to {
    end = tree.tasks[from].end
    is_zero_without_gaps(tree, supplies, stand_ins, from + 1, end)
    is_zero_without_gaps(tree, supplies, stand_ins, end, to)
  }
}

// A bid alone is charged just what its ranking charges it.
pub proof fn agrees_with_dues(
  tree: Tree,
  terms: [Term],
  supplies: [Supply],
  stand_ins: [Int],
  from: Int,
  to: Int,
) {
  require terms.size == supplies.size == stand_ins.size == tree.tasks.size
  require is_whole(tree, from, to), dues.has_whole_extras(tree, terms)
  require every task, supply in supplies { supply == supply_in(tree, terms, terms, task) }
  decreases tree.tasks.size - from
  claim total(tree, supplies, stand_ins, from, to)
    == dues.total(tree, dues.for_bid(tree, terms, stand_ins), from, to)

  if from < to {
    end = tree.tasks[from].end
    agrees_with_dues(tree, terms, supplies, stand_ins, from + 1, end)
    agrees_with_dues(tree, terms, supplies, stand_ins, end, to)
    if terms[from] is :extra(_) {
      prove dues.leaves_out(tree, terms, from) and is_gap(tree, supplies, end - 1)
      prove end == from + 1 or not is_covered(tree, supplies, from + 1, end)
    }
  }
}

// `after` is `before` once an extra for the task has been bought at this price.
pub spec fn buys_extra(
  tree: Tree,
  before: [Supply],
  after: [Supply],
  task: Size,
  price: Price,
) -> Bool {
  task < before.size
    and buys_only_leaves(tree, before)
    and buys_only_leaves(tree, after)
    and is_no_worse(before[task], :extra(price))
    and every other in 0..before.size {
      if tree.is_within(other, task) {
        not is_gap(tree, after, other)
          and (after[other] is :in_lump_sum) == (before[other] is :in_lump_sum)
      } else {
        after[other] == before[other]
      }
    }
}

// Buying an extra lowers what's owed by no more than its price.
pub proof fn extra_saves_at_most_its_price(
  tree: Tree,
  before: [Supply],
  after: [Supply],
  stand_ins: [Int],
  task: Size,
  price: Price,
  from: Int,
  to: Int,
) {
  require buys_extra(tree, before, after, task, price), stand_ins.size == tree.tasks.size
  require is_whole(tree, from, to), from <= task or from >= tree.tasks[task].end
  decreases tree.tasks.size - from
  claim total(tree, before, stand_ins, from, to)
    <= total(tree, after, stand_ins, from, to) + if from <= task < to { price.units } else { 0 }

  if from < to {
    end = tree.tasks[from].end
    extra_saves_at_most_its_price(tree, before, after, stand_ins, task, price, end, to)
    if from != task {
      extra_saves_at_most_its_price(tree, before, after, stand_ins, task, price, from + 1, end)
      if is_covered(tree, after, from + 1, end) {
        prove every gap in from + 1..end {
          if is_gap(tree, before, gap) { is_offered(tree, before, gap, from + 1) }
        }
      }
    }
  }
}
