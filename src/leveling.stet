// Makes bids comparable, by adding a price for whatever each leaves out of its trade.
import ./adjustment { Adjustment, Basis, times_charged }
import ./figures { figure_in }
import ./money { Money }
import ./proofs/ranking_dues { Due }
import ./scope { is_included, Offer, offers_none_of, Term }
import ./stand_ins { cents_of, StandIn }
import ./work { Tree }

pub data Leveled { adjustments: List<Adjustment>, adjusted_total: Money }

pub fn level(tree: Tree, trade: Size, offer: Offer, stand_ins: [StandIn?]) -> Leveled {
  require trade < tree.tasks.size, tree.tasks.size == offer.terms.size == stand_ins.size
  require every task in 0..stand_ins.size {
    if tree.is_leaf(task) { stand_ins[task] is not none }
  }

  claim result.adjusted_total == offer.lump_sum + result.adjustments.sum(each => each.amount())

  // This fixes the total, however it's divided among the adjustments.
  spec due = ranking_dues.for_bid(tree, offer.terms, cents_of(stand_ins))
  claim result.adjusted_total.units
    == offer.lump_sum.units + ranking_dues.total(tree, due, trade, tree.tasks[trade].end)

  // Leveling never lowers a bid.
  claim result.adjusted_total >= offer.lump_sum

  // Nothing outside the trade is charged.
  claim every each in result.adjustments { tree.is_within(each.task, trade) }

  // A parent and its child are never both charged, and nor is one task charged twice.
  claim every i, outer in result.adjustments {
    every j, inner in result.adjustments { i == j or not tree.is_within(inner.task, outer.task) }
  }

  // A leaf is charged once if the bid doesn't include it, and never if it does.
  claim every leaf in trade..tree.tasks[trade].end {
    if tree.is_leaf(leaf) {
      times_charged(tree, result.adjustments, leaf)
        == if is_included(tree, offer.terms, leaf) { 0 } else { 1 }
    }
  }

  claim every each in result.adjustments {
    is_fair(each.basis, tree, each.task, offer.terms, stand_ins[each.task])
  }

  in_force = scope.terms_in_force(tree, offer.terms)
  var adjustments = List<Adjustment>(), task: Size = trade
  while task < tree.tasks[trade].end {
    invariant every each in adjustments {
      tree.is_within(each.task, trade) and tree.tasks[each.task].end <= task
    }

    // The leaves before `task` are settled, and none from there on has been charged yet.
    invariant every leaf in trade..tree.tasks.size {
      if tree.is_leaf(leaf) {
        times_charged(tree, adjustments, leaf)
          == if leaf >= task or in_force[leaf] is :included(_) { 0 } else { 1 }
      }
    }

    invariant trade <= task <= tree.tasks[trade].end
    invariant adjustments.sum(each => each.amount()).units
        + ranking_dues.total(tree, due, task, tree.tasks[trade].end)
      == ranking_dues.total(tree, due, trade, tree.tasks[trade].end)

    proof ranking_dues.splits(tree, due, task + 1, tree.tasks[task].end, tree.tasks[trade].end)
    if basis_for(tree, task, offer.terms, in_force, stand_ins) is some(basis) {
      adjustments.push(Adjustment { task, basis })
      task = tree.tasks[task].end
    } else {
      task += 1
    }
  }

  adjusted_total = offer.lump_sum + adjustments.sum(each => each.amount())
  Leveled { adjustments, adjusted_total }
}

// A stand-in is charged only for a task that the bid has no figure for, and offers no part of. So
// a bidder's own figure never goes into a stand-in that it's charged.
pub spec fn is_fair(basis: Basis, tree: Tree, task: Size, terms: [Term], price: StandIn?) -> Bool {
  opaque
  match basis {
    :own_extra(charged) => terms.get(task) is some(:extra(offered)) and charged == offered
    :stand_in(stand_in) => price == stand_in
      and figure_in(tree, terms, task) is none
      and offers_none_of(tree, terms, task)
  }
}

// Returns none unless the task is to be charged as a whole, and then its subtasks are tried.
fn basis_for(
  tree: Tree,
  task: Size,
  terms: [Term],
  in_force: [Term],
  stand_ins: [StandIn?],
) -> Basis? {
  require task < tree.tasks.size, tree.tasks.size == terms.size == in_force.size == stand_ins.size
  proved require every at, term in in_force {
    (term is :included(_)) == is_included(tree, terms, at)
  }

  claim if result is some(basis) { is_fair(basis, tree, task, terms, stand_ins[task]) }
  claim if result is not none {
    every inner in task..tree.tasks[task].end {
      if tree.is_leaf(inner) { in_force[inner] is not :included(_) }
    }
  }

  claim if tree.is_leaf(task)
      and stand_ins[task] is not none
      and in_force[task] is not :included(_) {
    result is not none
  }

  spec due = ranking_dues.for_bid(tree, terms, cents_of(stand_ins))
  claim ranking_dues.total(tree, due, task, tree.tasks[task].end)
    == if result is some(basis) {
      Adjustment { task, basis }.amount().units
    } else {
      ranking_dues.total(tree, due, task + 1, tree.tasks[task].end)
    }

  prove due[task] == ranking_dues.for_task(tree, terms, task, cents_of(stand_ins)[task])
  end = tree.tasks[task].end
  for inner in task..end {
    if tree.is_leaf(inner) and in_force[inner] is :included(_) { return none }
  }

  if terms[task] is :extra(offered) { return Basis.own_extra(offered) }

  // A stand-in for the whole would pass over the bidder's own price for a part.
  if terms[task + 1..end].any(term => term is :extra(_)) { return none }

  // With a figure for the whole, the bid would include a leaf, and the loop would have found it.
  prove figure_in(tree, terms, task) is none by {
    if figure_in(tree, terms, task) is not none { scope.includes_last_leaf(tree, terms, task) }
  }

  // Each subtask is left out too, and has no extra, so it's due just its stand-in.
  spec all_missing = all_stood_in(stand_ins)
  prove scope.leaves_out(tree, terms, task) and offers_none_of(tree, terms, task)
  proof ranking_dues.grows(tree, due, all_missing, task + 1, end)
  proof ranking_dues.grows(tree, all_missing, due, task + 1, end)

  // If a parent could be charged less than its children, leaving out more could cost a bid less.
  stand_in = try stand_ins[task]
  if stand_in.amount() < price_of_children(tree, task, stand_ins) { return none }
  Basis.stand_in(stand_in)
}

spec fn all_stood_in(stand_ins: [StandIn?]) -> [Due] {
  cents_of(stand_ins).map(cents => Due.at_least(cents))
}

// What a task's children are charged separately, if a bid leaves them all out and offers no extra.
fn price_of_children(tree: Tree, task: Size, stand_ins: [StandIn?]) -> Money {
  require task < tree.tasks.size == stand_ins.size
  decreases tree.tasks.size - task
  spec due = all_stood_in(stand_ins)
  claim result.units == ranking_dues.total(tree, due, task + 1, tree.tasks[task].end)

  var total: Money = 0, child: Size = task + 1
  while child < tree.tasks[task].end {
    invariant total.units + ranking_dues.total(tree, due, child, tree.tasks[task].end)
      == ranking_dues.total(tree, due, task + 1, tree.tasks[task].end)

    separately = price_of_children(tree, child, stand_ins)
    total += if stand_ins[child] is some(whole) {
      max(whole.amount(), separately)
    } else {
      separately
    }

    child = tree.tasks[child].end
  }

  total
}

// A bid's place in the ranking. `entry` is its position in the list that was ranked.
pub data Place { entry: Size, rank: Size }

// Lists the totals from the lowest up. Equal ones share a rank, and stay in the order given.
pub fn rank(totals: [Money]) -> List<Place> {
  claim result.size == totals.size
  claim every place in result {
    place.entry < totals.size
      and place.rank == 1 + totals.count(total => total < totals[place.entry])
  }

  claim every place in result {
    place.rank == 1 + result.count(other => totals[other.entry] < totals[place.entry])
  }

  claim every entry in 0..totals.size { result.any(place => place.entry == entry) }
  claim every i in 1..result.size { totals[result[i - 1].entry] <= totals[result[i].entry] }

  places = List.filled_by(totals.size, entry => {
    Place { entry, rank: 1 + totals.count(total => total < totals[entry]) }
  })

  places.sorted_by(place => totals[place.entry])
}
