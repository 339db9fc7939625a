// The sheet that sets one trade's leveled bids side by side, as it's sent to the estimator.
part proofs/comparison

import json { Json }
import ./adjustment { AdjustmentView, never_charges_parent_and_child, shows, times_charged }
import ./bid { Bid, Extra, OpenedBid }
import ./figures { figure_in, figures_of, rivals_give_all_figures, summarizes }
import ./leveling { Leveled, Place }
import ./money { Money, Price }
import ./overrides { Overrides }
import ./proofs/ranking_dues
import ./scope { is_included, is_mentioned, Offer, Term }
import ./stand_ins { cents_of }
import ./work { Estimates, Tree }

// The bids, from the lowest adjusted total up.
pub data Comparison is Json { bids: List<RankedBid> }

// The last three lists name leaves. `beyond_trade` is other trades' work that the lump sum
// includes.
pub data RankedBid is Json {
  rank: Size,
  bidder: Text,
  lump_sum: Price,
  adjustments: List<AdjustmentView>,
  adjusted_total: Money,
  unmentioned: List<Text>,
  excluded: List<Text>,
  beyond_trade: List<Text>,
}

pub fn compare(
  tree: Tree,
  estimates: Estimates,
  overrides: Overrides,
  trade: Size,
  bids: [OpenedBid],
) -> Comparison {
  claim result.bids.size == bids.size
  claim every row in result.bids { adds_up(row) }
  claim every i in 1..result.bids.size {
    result.bids[i - 1].adjusted_total <= result.bids[i].adjusted_total
  }

  claim every row in result.bids {
    row.rank == 1 + result.bids.count(other => other.adjusted_total < row.adjusted_total)
  }

  // Each bid has a row under its own bidder's name, and there are no other rows.
  claim every entry in 0..bids.size {
    result.bids.any(row => is_row_for(row, tree, estimates, overrides, trade, bids, entry))
  }

  claim every row in result.bids {
    any entry in 0..bids.size {
      is_row_for(row, tree, estimates, overrides, trade, bids, entry)
    }
  }

  offers = bids.map(opened => opened.bid.offer(tree))
  stand_ins = stand_ins.for_each_task(tree, estimates, overrides, offers)
  leveled = offers.map(offer => leveling.level(tree, trade, offer, stand_ins))
  places = leveling.rank(leveled.map(each => each.adjusted_total))
  rows = places.map((Place { entry, rank }) => {
    row_for(tree, estimates, trade, bids[entry].bidder, offers[entry], leveled[entry], rank)
  })

  prove every entry, each in leveled {
    each.adjusted_total.units
      == total_due(tree, estimates, overrides, trade, bids[entry].bid, bids.without(entry))
  } by {
    own_figures_are_unused(
      tree,
      estimates,
      overrides,
      trade,
      bids,
      offers,
      cents_of(stand_ins),
      entry,
    )
  }

  prove every i, place in places {
    is_row_for(rows[i], tree, estimates, overrides, trade, bids, place.entry)
  } by {
    prove every j, each in leveled[place.entry].adjustments {
      is_priced(
        rows[i].adjustments[j],
        tree,
        estimates,
        overrides,
        bids[place.entry].bid.written_terms(tree),
        bids.without(place.entry),
      )
    } by {
      if each.basis is :stand_in(_) {
        rivals_give_all_figures(tree, bids, offers, place.entry, each.task)
      }
    }
  }

  Comparison { bids: rows }
}

fn row_for(
  tree: Tree,
  estimates: Estimates,
  trade: Size,
  bidder: Str,
  offer: Offer,
  leveled: Leveled,
  rank: Size,
) -> RankedBid {
  claim result.rank == rank and result.bidder == bidder
  claim flags_unmentioned(result, tree, trade, offer.terms)
  claim result.adjustments.size == leveled.adjustments.size
  claim every i, each in result.adjustments {
    tree.position_of(each.task) == leveled.adjustments[i].task
      and shows(each, leveled.adjustments[i].basis)
  }

  claim every leaf in 0..tree.tasks.size {
    result.adjustments.count(each => tree.is_within(leaf, tree.position_of(each.task)))
      == times_charged(tree, leveled.adjustments, leaf)
  }

  claim result.lump_sum == offer.lump_sum and result.adjusted_total == leveled.adjusted_total
  claim result.adjustments.sum(each => each.amount)
    == leveled.adjustments.sum(each => each.amount())

  in_force = scope.terms_in_force(tree, offer.terms)
  var excluded = List<Text>(), beyond_trade = List<Text>()
  for at, task in tree.tasks {
    if not tree.is_leaf(at) { continue }
    is_in_trade = trade <= at < tree.tasks[trade].end
    if is_in_trade and in_force[at] is :excluded { excluded.push(task.key) }
    if not is_in_trade and in_force[at] is :included(_) { beyond_trade.push(task.key) }
  }

  RankedBid {
    rank,
    bidder,
    lump_sum: offer.lump_sum,
    adjustments: leveled.adjustments.map(each => each.view(tree, estimates)),
    adjusted_total: leveled.adjusted_total,
    unmentioned: tree.keys_at(scope.unmentioned_leaves(tree, trade, offer.terms)),
    excluded,
    beyond_trade,
  }
}

spec fn adds_up(row: RankedBid) -> Bool {
  row.adjusted_total == row.lump_sum + row.adjustments.sum(each => each.amount)
}

pub spec fn is_row_for(
  row: RankedBid,
  tree: Tree,
  estimates: Estimates,
  overrides: Overrides,
  trade: Size,
  bids: [OpenedBid],
  entry: Int,
) -> Bool {
  opened = bids.get(entry) else return false
  terms = opened.bid.written_terms(tree)
  row.bidder == opened.bidder
    and row.lump_sum == opened.bid.lump_sum
    and row.adjusted_total.units
      == total_due(tree, estimates, overrides, trade, opened.bid, bids.without(entry))
    and flags_unmentioned(row, tree, trade, terms)
    and charges_omissions(row.adjustments, tree, trade, terms)
    and never_charges_parent_and_child(row.adjustments, tree)
    and every each in row.adjustments {
      is_priced(each, tree, estimates, overrides, terms, rivals: bids.without(entry))
    }
}

spec fn flags_unmentioned(row: RankedBid, tree: Tree, trade: Size, terms: [Term]) -> Bool {
  tree.are_leaves_where(row.unmentioned, leaf => {
    tree.is_within(leaf, trade) and not is_mentioned(tree, terms, leaf)
  })
}

// Each leaf of the trade is charged once unless the bid includes it, and nothing else is charged.
spec fn charges_omissions(
  adjustments: [AdjustmentView],
  tree: Tree,
  trade: Size,
  terms: [Term],
) -> Bool {
  adjustments.all(each => tree.is_within(tree.position_of(each.task), trade))
    and every leaf in 0..tree.tasks.size {
      if tree.is_leaf(leaf) and tree.is_within(leaf, trade) {
        adjustments.count(each => tree.is_within(leaf, tree.position_of(each.task)))
          == if is_included(tree, terms, leaf) { 0 } else { 1 }
      }
    }
}

// The amount is the bidder's own extra, or else the override, or else the median of the rivals'
// figures, or else the shop's estimate. Rivals don't price a parent whose leaves are overridden.
spec fn is_priced(
  adjustment: AdjustmentView,
  tree: Tree,
  estimates: Estimates,
  overrides: Overrides,
  terms: [Term],
  rivals: [OpenedBid],
) -> Bool {
  task = Size.of(tree.position_of(adjustment.task)) else return false
  figures = figures_of(rivals, tree, task)
  offers_none_of_it = scope.offers_none_of(tree, terms, task)
  overridden = overrides.price_for(adjustment.task)
  match adjustment.source {
    :own_extra => terms.get(task) is some(:extra(price)) and adjustment.amount == price
    :override => offers_none_of_it
      and overridden == adjustment.amount
      and summarizes(adjustment.rivals, figures)
    :rivals => offers_none_of_it
      and overridden is none
      and not overrides.cover_parts_of(tree, task)
      and adjustment.rivals is some(shown)
      and summarizes(shown, figures)
      and adjustment.amount == shown.median
    :estimate => offers_none_of_it
      and overridden is none
      and figures.is_empty()
      and estimates.prices.get(task) is some(some(price))
      and adjustment.amount == price
  }
}

// The cents that a bid levels to.
pub spec fn total_due(
  tree: Tree,
  estimates: Estimates,
  overrides: Overrides,
  trade: Size,
  bid: Bid,
  rivals: [OpenedBid],
) -> Int {
  opaque
  end = tree.tasks.get(trade)?.end else return 0
  due = ranking_dues.for_bid(
    tree,
    bid.written_terms(tree),
    stand_in_cents_from(rivals, tree, estimates, overrides),
  )
  bid.lump_sum.units + ranking_dues.total(tree, due, trade, end)
}

spec fn stand_in_cents_from(
  bids: [OpenedBid],
  tree: Tree,
  estimates: Estimates,
  overrides: Overrides,
) -> [Int] {
  require bids.size <= 1 << 48  // Any list in code meets this.

  range_list(0, tree.tasks.size).map(task => {
    stand_ins.cents_for(tree, estimates, overrides, figures_of(bids, tree, task), task)
  })
}
