// The sheet that sets one trade's leveled bids side by side, as it's sent to the estimator.
import json { Json }
import ./bid { OpenedBid }
import ./leveling { Adjustment, Leveled, Place }
import ./money { Money, Price }
import ./scope { is_included, is_mentioned, Offer, Term }
import ./stand_ins { Figures }
import ./work { Estimates, Tree }

// The bids, from the lowest adjusted total up.
pub data Comparison is Json { bids: List<RankedBid> }

// The last three lists name leaves. `beyond_trade` is other trades' work that the lump sum
// includes.
pub data RankedBid is Json {
  rank: Size,
  bidder: Text,
  lump_sum: Price,
  adjustments: List<AdjustmentView>,
  adjusted_total: Money,
  unmentioned: List<Text>,
  excluded: List<Text>,
  beyond_trade: List<Text>,
}

pub type Source = own_extra | rivals | estimate

// `estimate` is the shop's own for the same work, so that an odd amount stands out.
pub data AdjustmentView is Json {
  task: Text,
  amount: Price,
  source: Source,
  rivals: Figures?,
  estimate: Money,
}

pub fn compare(tree: Tree, estimates: Estimates, trade: Size, bids: [OpenedBid]) -> Comparison {
  claim result.bids.size == bids.size
  claim every row in result.bids { adds_up(row) }
  claim every i in 1..result.bids.size {
    result.bids[i - 1].adjusted_total <= result.bids[i].adjusted_total
  }

  claim every row in result.bids {
    row.rank == 1 + result.bids.count(other => other.adjusted_total < row.adjusted_total)
  }

  // Each bid has a row under its own bidder's name, and there are no other rows.
  claim every opened in bids { result.bids.any(row => is_row_for(row, tree, trade, opened)) }
  claim every row in result.bids { bids.any(opened => is_row_for(row, tree, trade, opened)) }

  offers = bids.map(opened => opened.bid.offer(tree))
  prices = stand_ins.for_each_task(tree, estimates, offers)
  leveled = offers.map(offer => leveling.level(tree, trade, offer, prices))
  places = leveling.rank(leveled.map(each => each.adjusted_total))
  rows = places.map((Place { entry, rank }) => {
    row_for(tree, estimates, trade, bids[entry].bidder, offers[entry], leveled[entry], rank)
  })

  prove every i, place in places { is_row_for(rows[i], tree, trade, bids[place.entry]) }
  Comparison { bids: rows }
}

spec fn adds_up(row: RankedBid) -> Bool {
  row.adjusted_total == row.lump_sum + row.adjustments.sum(each => each.amount)
}

spec fn is_row_for(row: RankedBid, tree: Tree, trade: Size, opened: OpenedBid) -> Bool {
  terms = opened.bid.written_terms(tree)
  row.bidder == opened.bidder
    and row.lump_sum == opened.bid.lump_sum
    and flags_unmentioned(row, tree, trade, terms)
    and charges_omissions(row.adjustments, tree, trade, terms)
    and never_charges_parent_and_child(row.adjustments, tree)
}

spec fn flags_unmentioned(row: RankedBid, tree: Tree, trade: Size, terms: [Term]) -> Bool {
  tree.are_leaves_where(row.unmentioned, leaf => {
    tree.is_within(leaf, trade) and not is_mentioned(tree, terms, leaf)
  })
}

// Each leaf of the trade is charged once unless the bid includes it, and nothing else is charged.
spec fn charges_omissions(
  adjustments: [AdjustmentView],
  tree: Tree,
  trade: Size,
  terms: [Term],
) -> Bool {
  adjustments.all(each => tree.is_within(tree.position_of(each.task), trade))
    and every leaf in 0..tree.tasks.size {
      if tree.is_leaf(leaf) and tree.is_within(leaf, trade) {
        adjustments.count(each => tree.is_within(leaf, tree.position_of(each.task)))
          == if is_included(tree, terms, leaf) { 0 } else { 1 }
      }
    }
}

spec fn never_charges_parent_and_child(adjustments: [AdjustmentView], tree: Tree) -> Bool {
  every i, outer in adjustments {
    every j, inner in adjustments {
      i == j or not tree.is_within(tree.position_of(inner.task), tree.position_of(outer.task))
    }
  }
}

fn row_for(
  tree: Tree,
  estimates: Estimates,
  trade: Size,
  bidder: Str,
  offer: Offer,
  leveled: Leveled,
  rank: Size,
) -> RankedBid {
  claim result.rank == rank and result.bidder == bidder
  claim flags_unmentioned(result, tree, trade, offer.terms)
  claim result.adjustments.size == leveled.adjustments.size
  claim every i, each in result.adjustments {
    tree.position_of(each.task) == leveled.adjustments[i].task
  }

  claim every leaf in 0..tree.tasks.size {
    result.adjustments.count(each => tree.is_within(leaf, tree.position_of(each.task)))
      == leveling.times_charged(tree, leveled.adjustments, leaf)
  }

  claim result.lump_sum == offer.lump_sum and result.adjusted_total == leveled.adjusted_total
  claim result.adjustments.sum(each => each.amount)
    == leveled.adjustments.sum(each => each.amount())

  in_force = scope.terms_in_force(tree, offer.terms)
  var excluded = List<Text>(), beyond_trade = List<Text>()
  for at, task in tree.tasks {
    if not tree.is_leaf(at) { continue }
    is_in_trade = trade <= at < tree.tasks[trade].end
    if is_in_trade and in_force[at] is :excluded { excluded.push(task.key) }
    if not is_in_trade and in_force[at] is :included(_) { beyond_trade.push(task.key) }
  }

  RankedBid {
    rank,
    bidder,
    lump_sum: offer.lump_sum,
    adjustments: leveled.adjustments.map(each => view(tree, estimates, each)),
    adjusted_total: leveled.adjusted_total,
    unmentioned: tree.keys_at(scope.unmentioned_leaves(tree, trade, offer.terms)),
    excluded,
    beyond_trade,
  }
}

fn view(tree: Tree, estimates: Estimates, adjustment: Adjustment) -> AdjustmentView {
  source: Source = match adjustment.basis {
    :own_extra(_) => :own_extra
    :stand_in(:rivals(_)) => :rivals
    :stand_in(:estimate(_)) => :estimate
  }

  AdjustmentView {
    task: tree.tasks[adjustment.task].key,
    amount: adjustment.amount(),
    source,
    rivals: if adjustment.basis is :stand_in(:rivals(figures)) { figures } else { none },
    estimate: estimates.total(tree, adjustment.task),
  }
}
