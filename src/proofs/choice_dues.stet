// How much a choice's gaps are charged in all, as a number that proofs can compare. None of
// this runs.
import ../money { Price }
import ../scope { Term }
import ../supply {
  all_gaps_are_offered, buys_only_leaves, has_gap, has_lump_sum, is_gap, is_no_worse, is_offered,
  is_unsupplied, Supply, supply_of_terms,
}
import ../work { Tree }
import ./ranking_dues

// The cents for the task at `from`, and for its later siblings up to the position `to`.
// `stand_in_cents` has the cents for the task at each position, which are 0 if it has no stand-in.
pub spec fn total(
  tree: Tree,
  supplies: [Supply],
  stand_in_cents: [Int],
  from: Int,
  to: Int,
) -> Int {
  decreases tree.tasks.size - from
  claim result >= 0

  if not (0 <= from < to and from < tree.tasks.size) { return 0 }
  if not (tree.tasks.size == supplies.size == stand_in_cents.size) { return 0 }
  end = tree.tasks[from].end
  parts = total(tree, supplies, stand_in_cents, from + 1, end)
  own = match supplies[from] {
    :in_lump_sum | :in_taken_extra => 0
    :extra(price) => if has_lump_sum(supplies, from + 1, end)
        or (end > from + 1 and all_gaps_are_offered(tree, supplies, from + 1, end)) {
      min(price.units, parts)
    } else {
      price.units
    }
    :nothing => if is_unsupplied(supplies, from + 1, end) {
      max(stand_in_cents[from], parts)
    } else {
      parts
    }
  }

  own + total(tree, supplies, stand_in_cents, end, to)
}

pub proof fn splits(
  tree: Tree,
  supplies: [Supply],
  stand_in_cents: [Int],
  from: Int,
  middle: Int,
  to: Int,
) {
  require supplies.size == stand_in_cents.size == tree.tasks.size
  require tree.has_whole_subtrees(from, middle), middle <= to
  decreases tree.tasks.size - from
  claim total(tree, supplies, stand_in_cents, from, to)
    == total(tree, supplies, stand_in_cents, from, middle)
      + total(tree, supplies, stand_in_cents, middle, to)

  if from < middle {
    splits(tree, supplies, stand_in_cents, tree.tasks[from].end, middle, to)
  }
}

pub proof fn is_zero_without_gaps(
  tree: Tree,
  supplies: [Supply],
  stand_in_cents: [Int],
  from: Int,
  to: Int,
) {
  require supplies.size == stand_in_cents.size == tree.tasks.size
  require tree.has_whole_subtrees(from, to), not has_gap(tree, supplies, from, to)
  decreases tree.tasks.size - from
  claim total(tree, supplies, stand_in_cents, from, to) == 0

  if from < to {
    end = tree.tasks[from].end
    is_zero_without_gaps(tree, supplies, stand_in_cents, from + 1, end)
    is_zero_without_gaps(tree, supplies, stand_in_cents, end, to)
  }
}

// A bid alone is charged just what its ranking charges it.
pub proof fn agrees_with_ranking(
  tree: Tree,
  terms: [Term],
  supplies: [Supply],
  stand_in_cents: [Int],
  from: Int,
  to: Int,
) {
  require terms.size == supplies.size == stand_in_cents.size == tree.tasks.size
  require tree.has_whole_subtrees(from, to), scope.has_whole_extras(tree, terms)
  require every task, supply in supplies { supply == supply_of_terms(tree, terms, terms, task) }
  decreases tree.tasks.size - from
  claim total(tree, supplies, stand_in_cents, from, to)
    == ranking_dues.total(tree, ranking_dues.for_bid(tree, terms, stand_in_cents), from, to)

  if from < to {
    end = tree.tasks[from].end
    agrees_with_ranking(tree, terms, supplies, stand_in_cents, from + 1, end)
    agrees_with_ranking(tree, terms, supplies, stand_in_cents, end, to)
    if terms[from] is :extra(_) {
      prove scope.leaves_out(tree, terms, from) and is_gap(tree, supplies, end - 1)
      prove end == from + 1 or not all_gaps_are_offered(tree, supplies, from + 1, end)
    }
  }
}

// `after` is `before` once an extra for the task has been bought at this price.
pub spec fn buys_extra(
  tree: Tree,
  before: [Supply],
  after: [Supply],
  task: Size,
  price: Price,
) -> Bool {
  task < before.size
    and buys_only_leaves(tree, before)
    and buys_only_leaves(tree, after)
    and is_no_worse(before[task], :extra(price))
    and every other in 0..before.size {
      if tree.is_within(other, task) {
        not is_gap(tree, after, other)
          and (after[other] is :in_lump_sum) == (before[other] is :in_lump_sum)
      } else {
        after[other] == before[other]
      }
    }
}

// Buying an extra lowers what's owed by no more than its price.
pub proof fn extra_saves_at_most_its_price(
  tree: Tree,
  before: [Supply],
  after: [Supply],
  stand_in_cents: [Int],
  task: Size,
  price: Price,
  from: Int,
  to: Int,
) {
  require buys_extra(tree, before, after, task, price), stand_in_cents.size == tree.tasks.size
  require tree.has_whole_subtrees(from, to), from <= task or from >= tree.tasks[task].end
  decreases tree.tasks.size - from
  claim total(tree, before, stand_in_cents, from, to)
    <= total(tree, after, stand_in_cents, from, to)
      + if from <= task < to { price.units } else { 0 }

  if from < to {
    end = tree.tasks[from].end
    extra_saves_at_most_its_price(tree, before, after, stand_in_cents, task, price, end, to)
    if from != task {
      extra_saves_at_most_its_price(tree, before, after, stand_in_cents, task, price, from + 1, end)
      if all_gaps_are_offered(tree, after, from + 1, end) {
        prove every gap in from + 1..end {
          if is_gap(tree, before, gap) { is_offered(tree, before, gap, from + 1) }
        }
      }
    }
  }
}
