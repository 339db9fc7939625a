// The terms and lemmas for proving that the search finds the lowest total. None of this runs.
part of recommendations

spec fn buy_only_leaves(tree: Tree, trades: [Trade]) -> Bool {
  every trade in trades {
    every way in trade.ways { buys_only_leaves(tree, way.supplies) }
  }
}

spec fn way_at(ways: [Size], trades: [Trade], at: Int) -> Way? {
  (try trades.get(at)).ways.get(try ways.get(at))
}

spec fn price_at(ways: [Size], trades: [Trade], at: Int) -> Int {
  way_at(ways, trades, at)?.price.units else 0
}

spec fn supply_of_way(ways: [Size], trades: [Trade], at: Int, task: Int) -> Supply {
  way = way_at(ways, trades, at) else return :nothing
  way.supplies.get(task) else :nothing
}

spec fn supplies_of_ways(ways: [Size], tree: Tree, trades: [Trade]) -> [Supply] {
  range_list(0, tree.tasks.size).map(task => {
    best_of(range_list(0, trades.size).map(at => supply_of_way(ways, trades, at, task)))
  })
}

spec fn total_of(ways: [Size], tree: Tree, stand_ins: [StandIn?], trades: [Trade]) -> Int {
  opaque
  range_list(0, trades.size).sum(at => price_at(ways, trades, at)) + choice_dues.total(
    tree,
    supplies_of_ways(ways, tree, trades),
    cents_of(stand_ins),
    0,
    tree.tasks.size,
  )
}

spec fn are_allowed(ways: [Size], tree: Tree, trades: [Trade]) -> Bool {
  ways.size == trades.size and every at, trade in trades {
    ways[at] < trade.ways.size
      and (trade.ways[ways[at]].pick is not none
        or not trade.has_candidates
        or all_gaps_are_offered(
          tree,
          supplies_of_ways(ways, tree, trades),
          trade.task,
          tree.tasks.get(trade.task)?.end else 0,
        ))
  }
}

spec fn beats(best: [Combination], cents: Int) -> Bool {
  best.first() is some(first) and first.total.units <= cents
}

// They fill each trade the same way, apart from those that are `left`.
spec fn agree(ways: [Size], others: [Size], left: [Size]) -> Bool {
  ways.size == others.size and every at in 0..ways.size { left.has(at) or ways[at] == others[at] }
}

// It has the prices and the supplies of every trade but those that are `left`.
spec fn is_filled(partial: Partial, trades: [Trade], left: [Size]) -> Bool {
  partial.ways.size == trades.size
    and partial.price.units == range_list(0, trades.size).sum(at => {
      if left.any(each => each == at) { 0 } else { price_at(partial.ways, trades, at) }
    })
    and every task, supply in partial.supplies {
      (supply is :nothing or any at in 0..trades.size {
        not left.has(at) and supply == supply_of_way(partial.ways, trades, at, task)
      })
        and every at in 0..trades.size {
          left.has(at) or is_no_worse(supply, supply_of_way(partial.ways, trades, at, task))
        }
    }
}

proof fn fills_one_more(tree: Tree, trades: [Trade], left: [Size], so_far: Partial, next: Partial) {
  require is_filled(so_far, trades, left),
    left.size > 0,
    left[0] < trades.size,
    not left[1..].has(left[0])
  require next.ways.size == trades.size,
    every at in 0..trades.size { at == left[0] or next.ways[at] == so_far.ways[at] }
  require next.price.units == so_far.price.units + price_at(next.ways, trades, left[0])
  require next.supplies.size == so_far.supplies.size,
    every task, supply in next.supplies {
      added = supply_of_way(next.ways, trades, left[0], task)
      supply
        == if is_no_worse(so_far.supplies[task], added) { so_far.supplies[task] } else { added }
    }

  claim is_filled(next, trades, left[1..])

  prove every n in 0..=trades.size {
    range_list(0, n).sum(at => if left[1..].any(each => each == at) {
      0
    } else {
      price_at(next.ways, trades, at)
    })
      == range_list(0, n).sum(at => if left.any(each => each == at) {
        0
      } else {
        price_at(so_far.ways, trades, at)
      }) + if left[0] < n { price_at(next.ways, trades, left[0]) } else { 0 }
  }
}

proof fn is_complete(tree: Tree, trades: [Trade], left: [Size], filled: Partial) {
  require is_filled(filled, trades, left), left.is_empty(), filled.supplies.size == tree.tasks.size
  claim filled.supplies == supplies_of_ways(filled.ways, tree, trades)
  claim filled.price.units
    == range_list(0, trades.size).sum(at => price_at(filled.ways, trades, at))
}

spec fn cents_in(slot: Pick?, find_bid: fn(BidName) -> Bid?) -> Int {
  pick = slot else return 0
  pick.cents(find_bid)
}

spec fn supply_of_slot(
  slot: Pick?,
  tree: Tree,
  task: Int,
  find_bid: fn(BidName) -> Bid?,
) -> Supply {
  pick = slot else return :nothing
  choice.supply_of_pick(pick, find_bid(pick.bid_name()), tree, task)
}

// There's a way for each candidate, with its bid's lump sum and supplies.
spec fn are_ways_for(
  ways: [Way],
  tree: Tree,
  candidates: Candidates,
  find_bid: fn(BidName) -> Bid?,
) -> Bool {
  every slot: Pick? {
    if is_candidate(slot, tree, candidates) { ways.any(way => way.pick == slot) }
  } and every way in ways { is_true_to_bid(way, tree, find_bid) }
}

spec fn is_true_to_bid(way: Way, tree: Tree, find_bid: fn(BidName) -> Bid?) -> Bool {
  opaque
  way.price.units == cents_in(way.pick, find_bid)
    and way.supplies.size == tree.tasks.size
    and every task, supply in way.supplies {
      supply == supply_of_slot(way.pick, tree, task, find_bid)
    }
}

spec fn ways_for(slots: [Pick?], trades: [Trade]) -> [Size] {
  range_list(0, trades.size)
    .map(at => trades[at].ways.find_where(way => slots.get(at) == some(way.pick)) else 0)
}

// The search tries each allowed combination, and gives it its report's total.
proof fn is_searched(
  slots: [Pick?],
  tree: Tree,
  stand_ins: [StandIn?],
  candidates: [Candidates],
  trades: [Trade],
  find_bid: fn(BidName) -> Bid?,
) {
  require is_combination(slots, tree, candidates, find_bid), trades.size == candidates.size
  require every at, trade in trades {
    trade.task == candidates[at].trade
      and trade.has_candidates == not candidates[at].bidders.is_empty()
      and are_ways_for(trade.ways, tree, candidates[at], find_bid)
  }

  spec ways = ways_for(slots, trades)
  spec picks = picks_in(slots)
  claim are_allowed(ways, tree, trades)
  claim total_of(ways, tree, stand_ins, trades)
    == reports.total_cents(picks, tree, stand_ins, find_bid)

  prove every at, trade in trades {
    ways[at] < trade.ways.size and trade.ways[ways[at]].pick == slots[at]
  } by {
    prove is_candidate(slots[at], tree, candidates[at])
      and trade.ways.any(way => way.pick == slots[at])
  }

  prove every at in 0..slots.size { price_at(ways, trades, at) == cents_in(slots[at], find_bid) }

  prove every n in 0..=slots.size {
    range_list(0, n).sum(at => price_at(ways, trades, at))
      == picks_in(slots[..n]).sum(pick => pick.cents(find_bid))
  }

  spec searched = supplies_of_ways(ways, tree, trades)
  spec reported = choice.supplies_of_picks(picks, tree, find_bid)
  prove every task in 0..tree.tasks.size { searched[task] == reported[task] } by {
    spec by_trade = range_list(0, trades.size).map(at => supply_of_way(ways, trades, at, task))
    spec by_pick =
      picks.map(pick => choice.supply_of_pick(pick, find_bid(pick.bid_name()), tree, task))
    prove every at in 0..trades.size {
      by_trade[at] == supply_of_slot(slots[at], tree, task, find_bid)
    }

    prove every supply in by_trade { supply is :nothing or by_pick.has(supply) }
    prove every supply in by_pick { by_trade.has(supply) }
    prove best_of(by_trade) == best_of(by_pick)
  }

  prove searched == reported
  prove every at, each in candidates {
    if slots[at] is none and not each.bidders.is_empty() {
      all_gaps_are_offered(tree, reported, each.trade, tree.tasks.get(each.trade)?.end else 0)
    }
  } by {
    picks_offer_all_gaps(picks, tree, each.trade, find_bid)
  }
}

proof fn picks_offer_all_gaps(
  picks: [Pick],
  tree: Tree,
  trade: Size,
  find_bid: fn(BidName) -> Bid?,
) {
  spec supplies = choice.supplies_of_picks(picks, tree, find_bid)
  spec end = tree.tasks.get(trade)?.end else 0
  claim if is_bought_or_offered(picks, tree, trade, find_bid) {
    all_gaps_are_offered(tree, supplies, trade, end)
  }

  prove every leaf in trade..end {
    if is_gap(tree, supplies, leaf) { not picks.any(pick => pick.buys(tree, leaf, find_bid)) }
  } by {
    choice.supplies_show_gaps(picks, tree, leaf, find_bid)
  }

  prove every outer in 0..tree.tasks.size {
    if picks.any(
      pick => choice.supply_of_pick(pick, find_bid(pick.bid_name()), tree, outer) is :extra(_)
    ) {
      supplies[outer] is not :nothing
    }
  } by {
    spec by_pick =
      picks.map(pick => choice.supply_of_pick(pick, find_bid(pick.bid_name()), tree, outer))
    prove supplies[outer] == best_of(by_pick)
    prove by_pick.any(supply => supply is :extra(_))
  }
}
