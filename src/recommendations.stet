// Finds the cheapest ways to buy a whole job, by trying every combination of bids.
import json { Json }
import ./allowances { Supply }
import ./bid { Bid }
import ./choice { Choice, Pick, Report }
import ./money { Money, Price }
import ./owed
import ./shortlist { Candidates }
import ./stand_ins { StandIn }
import ./work { Estimates, Tree }

const max_choices = 5

pub data Recommendations is Json { choices: List<Report> }

// `prices` has each task's stand-in.
pub fn recommend(
  tree: Tree,
  estimates: Estimates,
  prices: [StandIn?],
  candidates: [Candidates],
  find_bid: fn(Pick) -> Bid?,
) -> Recommendations {
  trades =
    candidates.map(each => Trade { task: each.trade, ways: ways_to_fill(tree, each, find_bid) })
  choices = cheapest(tree, prices, trades).map(found => {
    picks = List.filled_by(trades.size, at => trades[at].ways[found.ways[at]].pick)
    bare =
      Choice { picks: picks.filter_map(pick => pick) }.report(tree, estimates, prices, find_bid)
    with_charged_extras(bare).report(tree, estimates, prices, find_bid)
  })

  Recommendations { choices }
}

// Returns the report's choice, taking each extra that its allowances charge.
fn with_charged_extras(report: Report) -> Choice {
  charged = report.allowances.filter_map(each => each.extra)
  picks = report.picks.map(pick => {
    own = charged.filter(extra => extra.bidder == pick.bidder and extra.trade == pick.trade)
    Pick { ..pick, extras: own.map(extra => extra.name) }
  })

  Choice { picks }
}

// A way to fill a trade, which is with a bid and none of its extras, or else with no bid.
data Way { pick: Pick?, lump_sum: Price, supplies: List<Supply> }

// The ways are in the order that breaks ties.
data Trade { task: Size, ways: List<Way> }

spec fn buy_only_leaves(tree: Tree, trades: [Trade]) -> Bool {
  every trade in trades {
    every way in trade.ways { owed.buys_only_leaves(tree, way.supplies) }
  }
}

fn ways_to_fill(tree: Tree, candidates: Candidates, find_bid: fn(Pick) -> Bid?) -> List<Way> {
  claim every way in result { owed.buys_only_leaves(tree, way.supplies) }

  with_bids = candidates.bidders.map(bidder => {
    pick = Pick { bidder, trade: tree.tasks[candidates.trade].key }
    offer = (find_bid(pick) else panic("a candidate has a bid")).offer(tree)
    Way { pick, lump_sum: offer.lump_sum, supplies: allowances.supplies_of(tree, offer.terms) }
  })

  if candidates.is_shortlisted { return with_bids }
  [Way { pick: none, lump_sum: 0, supplies: allowances.no_supplies(tree) }] + with_bids
}

// `ways` has the position of the way that fills each trade. `gaps` are those that are left once
// the charged extras are taken. The fields are in the order that recommendations are sorted by.
data Combination { total: Money, gaps: Size, ways: List<Size> }

Combination is Ordered

// Taking extras never lowers a total, since the allowances already charge the cheapest set of them.
// So only the bids have to be searched.
fn cheapest(tree: Tree, prices: [StandIn?], trades: [Trade]) -> List<Combination> {
  proved require buy_only_leaves(tree, trades)

  // Each trade's ways are pooled once for every way to fill those before it. So a trade with a
  // single way has to come early, or the search could take several times as long.
  order = List.filled_by(trades.size, at => Size(at)).sorted_by(at => trades[at].ways.size)
  start = Partial {
    ways: List.filled(trades.size, 0),
    lump_sums: 0,
    supplies: allowances.no_supplies(tree),
  }

  var best = List<Combination>()
  search(tree, prices, trades, order, start, edit best)
  best
}

// A combination in which only some of the trades may have been filled.
data Partial { ways: List<Size>, lump_sums: Money, supplies: List<Supply> }

// Tries each way to fill the trades that are `left`, and keeps the best combinations so far.
fn search(
  tree: Tree,
  prices: [StandIn?],
  trades: [Trade],
  left: [Size],
  so_far: Partial,
  edit best: List<Combination>,
) {
  proved require buy_only_leaves(tree, trades) and owed.buys_only_leaves(tree, so_far.supplies)
  decreases left.size

  if left.is_empty() {
    if not is_allowed(tree, trades, so_far) { return }
    rest = allowances.shortfall(tree, so_far.supplies, prices, 0, tree.tasks.size)
    found = Combination {
      total: so_far.lump_sums + rest.cost,
      gaps: rest.unoffered,
      ways: so_far.ways,
    }

    best.insert(best.partition_point(other => other < found), found)
    best.truncate(max_choices)
    return
  }

  for at, way in trades[left[0]].ways {
    var next = Partial {
      ways: so_far.ways,
      lump_sums: so_far.lump_sums + way.lump_sum,
      supplies: allowances.pool(so_far.supplies, way.supplies),
    }

    next.ways[left[0]] = at

    // allow(deep-input): it goes one level deeper for each trade, and a job has at most 20.
    search(tree, prices, trades, left[1..], next, edit best)
  }
}

// A trade may go without only if it has no bids, or if the lump sums include all of its leaves.
fn is_allowed(tree: Tree, trades: [Trade], filled: Partial) -> Bool {
  for at, trade in trades {
    passes_over_bids = trade.ways[filled.ways[at]].pick is none and trade.ways.size > 1
    if passes_over_bids and not allowances.is_all_bought(tree, filled.supplies, trade.task) {
      return false
    }
  }

  true
}
