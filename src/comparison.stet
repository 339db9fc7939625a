// The sheet that sets one trade's leveled bids side by side, as it's sent to the estimator.
import json { Json }
import ./bid { OpenedBid }
import ./leveling { Adjustment, Leveled, Place }
import ./money { Money, Price }
import ./scope { Offer }
import ./stand_ins { Figures }
import ./work { Estimates, Tree }

// The bids, from the lowest adjusted total up.
pub data Comparison is Json { bids: List<RankedBid> }

// The last three lists name leaves. `beyond_trade` is other trades' work that the lump sum
// includes.
pub data RankedBid is Json {
  rank: Size,
  bidder: Text,
  lump_sum: Price,
  adjustments: List<AdjustmentView>,
  adjusted_total: Money,
  unmentioned: List<Text>,
  excluded: List<Text>,
  beyond_trade: List<Text>,
}

pub type Source = own_extra | rivals | estimate

// `estimate` is the shop's own for the same work, so that an odd amount stands out.
pub data AdjustmentView is Json {
  task: Text,
  amount: Price,
  source: Source,
  rivals: Figures?,
  estimate: Money,
}

pub fn compare(tree: Tree, estimates: Estimates, trade: Size, bids: [OpenedBid]) -> Comparison {
  claim result.bids.size == bids.size
  claim every row in result.bids { adds_up(row) }
  claim every i in 1..result.bids.size {
    result.bids[i - 1].adjusted_total <= result.bids[i].adjusted_total
  }

  offers = bids.map(opened => opened.bid.offer(tree))
  prices = stand_ins.for_each_task(tree, estimates, offers)
  leveled = offers.map(offer => leveling.level(tree, trade, offer, prices))
  places = leveling.rank(leveled.map(each => each.adjusted_total))
  rows = places.map((Place { entry, rank }) => {
    row_for(tree, estimates, trade, bids[entry].bidder, offers[entry], leveled[entry], rank)
  })

  Comparison { bids: rows }
}

spec fn adds_up(row: RankedBid) -> Bool {
  row.adjusted_total == row.lump_sum + row.adjustments.sum(each => each.amount)
}

fn row_for(
  tree: Tree,
  estimates: Estimates,
  trade: Size,
  bidder: Str,
  offer: Offer,
  leveled: Leveled,
  rank: Size,
) -> RankedBid {
  claim result.lump_sum == offer.lump_sum and result.adjusted_total == leveled.adjusted_total
  claim result.adjustments.sum(each => each.amount)
    == leveled.adjustments.sum(each => each.amount())

  in_force = scope.terms_in_force(tree, offer.terms)
  var excluded = List<Text>(), beyond_trade = List<Text>()
  for at, task in tree.tasks {
    if not tree.is_leaf(at) { continue }
    is_in_trade = trade <= at < tree.tasks[trade].end
    if is_in_trade and in_force[at] is :excluded { excluded.push(task.key) }
    if not is_in_trade and in_force[at] is :included(_) { beyond_trade.push(task.key) }
  }

  RankedBid {
    rank,
    bidder,
    lump_sum: offer.lump_sum,
    adjustments: leveled.adjustments.map(each => view(tree, estimates, each)),
    adjusted_total: leveled.adjusted_total,
    unmentioned: tree.keys_at(scope.unmentioned_leaves(tree, trade, offer.terms)),
    excluded,
    beyond_trade,
  }
}

fn view(tree: Tree, estimates: Estimates, adjustment: Adjustment) -> AdjustmentView {
  source: Source = match adjustment.basis {
    :own_extra(_) => :own_extra
    :stand_in(:rivals(_)) => :rivals
    :stand_in(:estimate(_)) => :estimate
  }

  AdjustmentView {
    task: tree.tasks[adjustment.task].key,
    amount: adjustment.amount(),
    source,
    rivals: if adjustment.basis is :stand_in(:rivals(figures)) { figures } else { none },
    estimate: estimates.total(tree, adjustment.task),
  }
}
