// Finds the cheapest ways to buy a whole job, by trying every combination of bids.
part proofs/recommendations

import json { Json }
import ./allowances
import ./bid { Bid, BidName }
import ./choice { Choice, Pick }
import ./money { Money }
import ./proofs/choice_dues
import ./reports { Report }
import ./shortlist { Candidates, Shortlist }
import ./stand_ins { cents_of, StandIn }
import ./supply {
  all_gaps_are_offered, best_of, buys_only_leaves, is_all_supplied, is_gap, is_no_worse,
  no_supplies, pool, supplies_of_purchase, Supply,
}
import ./work { Estimates, Tree }

const max_choices = 5

pub data Recommendations is Json { choices: List<Report> }

// Fails as `Shortlist.candidates` does, before it spends any time on the stand-ins. `bids` names
// all of the job's.
pub fn for_shortlist(
  shortlist: Shortlist,
  tree: Tree,
  estimates: Estimates,
  bids: [BidName],
  draw_stand_ins: fn() -> List<StandIn?>,
  find_bid: fn(BidName) -> Bid?,
) -> Recommendations {
  candidates = shortlist.candidates(tree, bids, find_bid)
  recommend(tree, estimates, draw_stand_ins(), candidates, find_bid)
}

pub fn recommend(
  tree: Tree,
  estimates: Estimates,
  stand_ins: [StandIn?],
  candidates: [Candidates],
  find_bid: fn(BidName) -> Bid?,
) -> Recommendations {
  // No allowed combination has a lower total than the first. proofs/totals.stet proves that taking
  // extras wouldn't lower one, apart from deductions.
  claim if succeeds {
    every slots: List<Pick?> {
      if is_combination(slots, tree, candidates, find_bid) {
        result.choices.first() is some(first)
          and first.total.units <= reports.total_cents(picks_in(slots), tree, stand_ins, find_bid)
      }
    }
  }

  trades = candidates.map(each => Trade {
    task: each.trade,
    has_candidates: not each.bidders.is_empty(),
    ways: ways_to_fill(tree, each, find_bid),
  })

  best = cheapest(tree, stand_ins, trades)
  prove every slots: List<Pick?> {
    if is_combination(slots, tree, candidates, find_bid) {
      beats(best, reports.total_cents(picks_in(slots), tree, stand_ins, find_bid))
    }
  } by {
    is_searched(slots, tree, stand_ins, candidates, trades, find_bid)
  }

  choices = best.map(found => report_on(found, tree, estimates, stand_ins, trades, find_bid))
  Recommendations { choices }
}

fn report_on(
  found: Combination,
  tree: Tree,
  estimates: Estimates,
  stand_ins: [StandIn?],
  trades: [Trade],
  find_bid: fn(BidName) -> Bid?,
) -> Report {
  claim if succeeds { result.total == found.total }

  slots = List.filled_by(trades.size, at => trades[at].ways[found.ways[at]].pick)
  chosen = Choice { picks: slots.filter_map(slot => slot) }
  bare = reports.for_choice(chosen, tree, estimates, stand_ins, find_bid)
  report = reports.for_choice(with_best_extras(bare), tree, estimates, stand_ins, find_bid)
  if report.total != found.total { panic("the report has the total that was found") }
  report
}

// Returns the report's choice, taking each extra that its allowances charge. It takes no
// deduction, since only the shop knows which of those it wants.
fn with_best_extras(report: Report) -> Choice {
  charged = report.allowances.filter_map(each => each.extra)
  picks = report.picks.map(pick => {
    name = pick.bid_name()
    own = charged.filter(extra => extra.bid.value == name)
    Pick { ..pick, extras: own.map(extra => extra.name) }
  })

  Choice { picks }
}

// A way to fill a trade, which is with a bid or else with no bid. `pick` names no extras.
data Way { pick: Pick?, price: Money, supplies: List<Supply> }

// The ways are in the order that breaks ties.
data Trade { task: Size, has_candidates: Bool, ways: List<Way> }

fn ways_to_fill(tree: Tree, candidates: Candidates, find_bid: fn(BidName) -> Bid?) -> List<Way> {
  claim every way in result { buys_only_leaves(tree, way.supplies) }
  claim are_ways_for(result, tree, candidates, find_bid)

  var ways = List<Way>()
  if not candidates.is_shortlisted {
    ways.push(Way { pick: none, price: 0, supplies: no_supplies(tree) })
  }

  trade = tree.tasks[candidates.trade].key
  for bidder in candidates.bidders {
    ways.push(way_with(BidName { bidder, trade }, tree, find_bid))
  }

  ways
}

fn way_with(name: BidName, tree: Tree, find_bid: fn(BidName) -> Bid?) -> Way {
  claim result.pick is some(pick) and pick.bid_name() == name and pick.extras.is_empty()
  claim is_true_to_bid(result, tree, find_bid) and buys_only_leaves(tree, result.supplies)

  purchase = find_bid(name)?.purchase(tree, extra_names: []) else panic("a candidate has a bid")
  Way {
    pick: Pick { bidder: name.bidder, trade: name.trade },
    price: purchase.price,
    supplies: supplies_of_purchase(tree, purchase),
  }
}

// `ways` has the position of the way that fills each trade. `gaps` are those that are left once
// the charged extras are taken. The fields are in the order that recommendations are sorted by.
data Combination { total: Money, gaps: Size, ways: List<Size> }

Combination is Ordered

// Deductions apart, taking an extra never lowers a total, since the allowances already charge any
// that would. So only the bids have to be searched.
fn cheapest(tree: Tree, stand_ins: [StandIn?], trades: [Trade]) -> List<Combination> {
  proved require buy_only_leaves(tree, trades)
  claim every ways: List<Size> {
    if are_allowed(ways, tree, trades) { beats(result, total_of(ways, tree, stand_ins, trades)) }
  }

  // Each trade's ways are pooled once for every way to fill those before it. So a trade with a
  // single way has to come early, or the search could take several times as long.
  order = List.filled_by(trades.size, at => Size(at)).sorted_by(at => trades[at].ways.size)
  start = Partial { ways: List.filled(trades.size, 0), price: 0, supplies: no_supplies(tree) }

  var best = List<Combination>()
  prove every at in 0..trades.size { order.has(at) and order.count_of(at) == 1 }
  search(tree, stand_ins, trades, order, start, edit best)
  best
}

// A combination in which only some of the trades may have been filled.
data Partial { ways: List<Size>, price: Money, supplies: List<Supply> }

// Tries each way to fill the trades that are `left`, and keeps the best combinations so far.
fn search(
  tree: Tree,
  stand_ins: [StandIn?],
  trades: [Trade],
  left: [Size],
  so_far: Partial,
  edit best: List<Combination>,
) {
  proved require buy_only_leaves(tree, trades) and buys_only_leaves(tree, so_far.supplies)
  proved require is_filled(so_far, trades, left)
  proved require every i, at in left { at < trades.size and not left[i + 1..].has(at) }
  decreases left.size
  claim if (old best).first() is some(first) { beats(best, first.total.units) }
  claim every ways: List<Size> {
    if are_allowed(ways, tree, trades) and agree(ways, so_far.ways, left) {
      beats(best, total_of(ways, tree, stand_ins, trades))
    }
  }

  if left.is_empty() {
    prove every ways: List<Size> {
      if are_allowed(ways, tree, trades) and agree(ways, so_far.ways, left) { ways == so_far.ways }
    }

    proof is_complete(tree, trades, left, so_far)
    if not is_allowed(tree, trades, so_far) { return }
    rest = allowances.shortfall(tree, so_far.supplies, stand_ins, 0, tree.tasks.size)
    found = Combination { total: so_far.price + rest.cost, gaps: rest.stood_in, ways: so_far.ways }

    best.insert(best.find_where(other => found < other) else best.size, found)
    best.truncate(max_choices)
    return
  }

  for at, way in trades[left[0]].ways {
    invariant every ways: List<Size> {
      if are_allowed(ways, tree, trades) and agree(ways, so_far.ways, left) and ways[left[0]] < at {
        beats(best, total_of(ways, tree, stand_ins, trades))
      }
    }

    var next = Partial {
      ways: so_far.ways,
      price: so_far.price + way.price,
      supplies: pool(so_far.supplies, way.supplies),
    }

    next.ways[left[0]] = at
    proof fills_one_more(tree, trades, left, so_far, next)

    // allow(deep-input): it goes one level deeper for each trade, and a job has at most 20.
    search(tree, stand_ins, trades, left[1..], next, edit best)
  }
}

// A trade may go without only if it has no candidates, or if lump sums and extras cover its leaves.
fn is_allowed(tree: Tree, trades: [Trade], filled: Partial) -> Bool {
  proved require buys_only_leaves(tree, filled.supplies)
  claim result == every at, trade in trades {
    passes_over_bids = way_at(filled.ways, trades, at)?.pick is none and trade.has_candidates
    not passes_over_bids
      or all_gaps_are_offered(
        tree,
        filled.supplies,
        trade.task,
        tree.tasks.get(trade.task)?.end else 0,
      )
  }

  for at, trade in trades {
    passes_over_bids = trade.ways[filled.ways[at]].pick is none and trade.has_candidates
    if passes_over_bids and not is_all_supplied(tree, filled.supplies, trade.task) { return false }
  }

  true
}

// `slots` has a candidate's bid for each trade, with no extras. A trade that isn't shortlisted may
// go without if it has no candidates, or if each of its leaves lies in another pick's lump sum or
// extras.
spec fn is_combination(
  slots: [Pick?],
  tree: Tree,
  candidates: [Candidates],
  find_bid: fn(BidName) -> Bid?,
) -> Bool {
  slots.size == candidates.size and every at, each in candidates {
    is_candidate(slots[at], tree, each)
      and (slots[at] is not none
        or each.bidders.is_empty()
        or is_bought_or_offered(picks_in(slots), tree, each.trade, find_bid))
  }
}

spec fn is_bought_or_offered(
  picks: [Pick],
  tree: Tree,
  trade: Size,
  find_bid: fn(BidName) -> Bid?,
) -> Bool {
  opaque
  every leaf, task in tree.tasks {
    if tree.is_within(leaf, trade) and task.end == leaf + 1 {
      picks.any(pick => pick.buys(tree, leaf, find_bid)) or any outer in trade..tree.tasks.size {
        tree.is_within(leaf, outer)
          and picks.any(
            pick => choice.supply_of_pick(pick, find_bid(pick.bid_name()), tree, outer) is :extra(_)
          )
      }
    }
  }
}

spec fn is_candidate(slot: Pick?, tree: Tree, candidates: Candidates) -> Bool {
  pick = slot else return not candidates.is_shortlisted
  candidates.bidders.has(pick.bidder)
    and tree.tasks.get(candidates.trade)?.key == pick.trade
    and pick.extras.is_empty()
}

spec fn picks_in(slots: [Pick?]) -> [Pick] { slots.filter_map(slot => slot) }
