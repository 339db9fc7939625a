// Tests rankings, choices and recommendations on generated jobs. `real` calls the program's code,
// and `plain` is a slow, separate version of the rules to compare it with.
import error
import sim
import ./adjustment { AdjustmentView }
import ./bid { Bid, Extra, Inclusion }
import ./choice { Pick }
import ./model/generated {
  Closed, descendants, draw_bid, draw_closed, draw_overrides, draw_pick, draw_price, draw_shortlist,
  draw_task, leaves, name_of, Sealed, subtrees,
}
import ./model/plain
import ./model/real
import ./money { Money }
import ./overrides { Override }
import ./reports { Report }

type BidCount = Int where 0 <= it <= 6

test "leveling agrees with the plain version" (count: BidCount, _seed: u64) {
  trades = [draw_task("a", 3), draw_task("b", 4), draw_task("c", 2)]
  bids = List.filled_by(count, i => Sealed { bidder: "{i}", trade: "b", bid: draw_bid(trades) })
  job = Closed { trades, bids, overridden: draw_overrides(trades) }
  for Sealed { bid, .. } in bids {
    if trades.any(trade => plain.prices_part_above_whole(trade, bid)) {
      // It's leveled all the same, since older saved data may hold such a bid.
      expect real.check_bid(job, bid) fails error.Error { status: 400, .. }
    } else {
      real.check_bid(job, bid)
    }
  }

  rows = real.ranking(job, "b")
  expect rows.size == count and rows == rows.sorted_by(row => (row.rank, row.bidder[..]))

  for Sealed { bidder, bid, .. } in bids {
    row = rows.first_where(each => each.bidder == bidder) else panic("the bid is missing")
    rivals = bids.filter(other => other.bidder != bidder).map(other => other.bid)
    included = plain.leaves_where(:included, trades[1], bid)
    expected = plain.adjustments(trades[1], bid, included, rivals, job.overridden)
    expect row.adjustments.map(each => (each.task, each.amount.units, "{each.source.name}"))
      == expected
    expect row.adjustments.all(
      each => plain.estimated_cents(trades[1]).has((each.task, each.estimate.units))
    )
    expect row.adjusted_total.units == bid.lump_sum.units + expected.sum(charge => charge.1)
    expect row.rank == 1 + rows.count(other => other.adjusted_total < row.adjusted_total)
    expect row.unmentioned == plain.leaves_where(:nothing, trades[1], bid)
    expect row.excluded == plain.leaves_where(:excluded, trades[1], bid)
    expect row.beyond_trade
      == plain.leaves_where(:included, trades[0], bid)
        + plain.leaves_where(:included, trades[2], bid)
  }
}

// The adjusted total that this bid on "a" would have, with the job's bids as its rivals.
fn total_against(job: Closed, bid: Bid) -> Money {
  bids = job.bids + [Sealed { bidder: "own", trade: "a", bid }]
  rows = real.ranking(Closed { ..job, bids }, "a")
  (rows.first_where(row => row.bidder == "own") else panic("the bid is missing")).adjusted_total
}

// This doesn't use the plain version, which would share a mistake in the rule itself.
test "excluding one more task never lowers a bid's total" (count: BidCount, _seed: u64) {
  trade = draw_task("a", 4)
  rivals = List.filled_by(count, i => Sealed { bidder: "{i}", trade: "a", bid: draw_bid([trade]) })
  job = Closed { trades: [trade], bids: rivals, overridden: draw_overrides([trade]) }
  var bid = draw_bid([trade])
  if Sim.below(2) == 0 { bid.extras.clear() }

  // The tasks are excluded one after another, in any order. An extra's stays as it is.
  var keys = descendants(trade) + [trade.key]
  while not keys.is_empty() {
    key = keys.remove(Sim.below(keys.size))
    if bid.excludes.has(key) or plain.extra_for(bid, key) is not none { continue }
    before = total_against(job, bid)
    bid.includes.retain(item => item.task != key)
    bid.excludes.push(key)
    expect total_against(job, bid) >= before
  }
}

test "once overrides cover a parent's leaves, no rival's price for it changes a total" (
  _seed: u64,
) {
  trade = draw_task("a", 4)
  var job = draw_closed([trade], max_bids: 3)
  job.overridden = descendants(trade)
    .filter(_ => Sim.below(4) > 0)
    .map(task => Override { task, price: draw_price() })
  picks = job.bids.filter(_ => Sim.below(3) == 0).map(sealed => draw_pick(sealed))
  for parent in subtrees(trade).filter(task => plain.is_overridden_in_parts(task, job.overridden)) {
    // There are enough of them to set the median.
    bid = Bid { lump_sum: 900, includes: [Inclusion { task: parent.key, price: 900 }] }
    dear = List.filled_by(4, i => Sealed { bidder: "dear{i}", trade: "a", bid })
    outbid = Closed { ..job, bids: job.bids + dear }
    expect real.report(outbid, picks).total == real.report(job, picks).total
    rows = real.ranking(outbid, "a").map(row => (row.bidder, row.adjusted_total))
    expect real.ranking(job, "a").all(row => rows.has((row.bidder, row.adjusted_total)))
  }
}

test "deductions change no ranking" (_seed: u64) {
  job = draw_closed([draw_task("a", 3), draw_task("b", 2)], max_bids: 5)
  without = job.without_deductions()
  for trade in job.trades {
    expect real.ranking(job, trade.key) == real.ranking(without, trade.key)
  }
}

test "the check of a choice agrees with the plain version" (count: BidCount, _seed: u64) {
  trades = [draw_task("a", 4), draw_task("b", 3)]
  var bids = List<Sealed>(), picks = List<Pick>(), bought = List<(Text, Text)>(), cents = 0
  for i in 0..count {
    bid = draw_bid(trades)
    extras = bid.extras.filter(_ => Sim.below(2) == 0)
    taken = extras.map(extra => extra.name)
    cents += bid.lump_sum.units + extras.sum(extra => extra.price.units)
    for trade in trades {
      for key in plain.leaves_where(:included, trade, bid, taken)
          + plain.leaves_where(:taken, trade, bid, taken) {
        bought.push((key, "{i}"))
      }
    }

    picks.push(Pick { bidder: "{i}", trade: "a", extras: taken })
    bids.push(Sealed { bidder: "{i}", trade: "a", bid })
  }

  report = real.report(Closed { trades, bids, overridden: [] }, picks)
  sellers = trades.flat_map(trade => leaves(trade)).map(key => {
    (key, bought.filter(each => each.0 == key).map(each => each.1))
  })

  expect report.price.units == cents
  expect report.gaps.map(gap => gap.task)
    == sellers.filter(each => each.1.is_empty()).map(each => each.0)
  expect report.overlaps.map(overlap => (overlap.task, overlap.bids.map(each => each.bidder)))
    == sellers.filter(each => each.1.size > 1)
}

test "a choice's allowances agree with the plain version" (_seed: u64) {
  job = draw_closed([draw_task("a", 3), draw_task("b", 3), draw_task("c", 2)], max_bids: 4)
  for _ in 0..10 {
    var picks = List<Pick>()
    for sealed in job.bids {
      if Sim.below(3) == 0 { picks.insert(Sim.below(picks.size + 1), draw_pick(sealed)) }
    }

    report = real.report(job, picks)
    expected = plain.allowances(job, picks)
    expect report.total.units == report.price.units + expected.sum(each => each.cents)
    expect expected == report.allowances.map(each => plain.Charge {
      task: each.task,
      cents: each.amount.units,
      source: each.source.name,
      extra: each.extra.map(extra => (extra.bid.value, extra.name)),
    })
  }
}

// This uses the real reports, since the plain version would share a mistake in the rule itself.
test "an offer to repeat a lump sum's work is either taken or ignored, whichever costs less" (
  _seed: u64,
) {
  job = draw_closed([draw_task("a", 4), draw_task("b", 3)], max_bids: 2)
  picks = job.bids.map(sealed => draw_pick(sealed))
  in_lump_sums = plain.leaves_of(job, picks, :included)
  for task in job.trades.flat_map(trade => subtrees(trade)) {
    if not leaves(task).any(key => in_lump_sums.has(key)) { continue }
    for at, pick in picks {
      extra = plain.extra_for(job.bid_for(name_of(pick)), task.key) else continue
      if pick.extras.has(extra.name) { continue }
      var taking = copy picks
      taking[at].extras.push(extra.name)
      ignored = real.report(job.without_offer(pick, task.key), picks)
      expect real.report(job, picks).total == min(real.report(job, taking).total, ignored.total)
    }
  }
}

test "with one trade, a bid alone is charged just as its ranking charges it" (_seed: u64) {
  job = draw_closed([draw_task("a", 4)], max_bids: 6)
  for row in real.ranking(job, "a") {
    report = real.report(job, [Pick { bidder: row.bidder, trade: "a" }])
    expect report.total == row.adjusted_total
    expect report.allowances.map(each => AdjustmentView { ..each, extra: none }) == row.adjustments
  }
}

test "taking a deduction changes only the price and the total, and neither goes below zero" (
  _seed: u64,
) {
  job = draw_closed([draw_task("a", 3), draw_task("b", 3)], max_bids: 2)
  var picks = job.bids.map(sealed => draw_pick(sealed))
  for at, sealed in job.bids {
    for Extra { name, price, .. } in sealed.bid.extras {
      if price >= 0 or picks[at].extras.has(name) { continue }
      before = real.report(job, picks)
      picks[at].extras.push(name)
      after = real.report(job, picks)
      expect after
        == Report { ..before, picks, price: before.price + price, total: before.total + price }
      expect 0 <= after.price <= after.total
    }
  }
}

test "the recommendations agree with the plain version" (_seed: u64) {
  job = draw_closed([draw_task("a", 3), draw_task("b", 2), draw_task("c", 2)], max_bids: 3)
  only = draw_shortlist(job)
  ranked = plain.combinations(job, only)
    .map(picks => plain.with_best_extras(job, picks))
    .map(picks => (plain.sort_key(job, picks), picks))
    .sorted_by(each => each.0)

  found = real.recommended(job, only)
  expect found.map(report => (report.total.units, report.picks))
    == ranked.first_items(5).map(((key, picks)) => (key.0, picks))
  for report in found {
    expect real.report(job, report.picks) == report
    expect report.allowances.all(each => each.source is not :own_extra)
  }
}

// This uses the real reports, since the plain version would share a mistake in the rule itself.
test "no set of extras beats the first recommendation, apart from deductions" (_seed: u64) {
  job = draw_closed([draw_task("a", 3), draw_task("b", 2)], max_bids: 2)
  only = draw_shortlist(job)
  lowest = real.recommended(job, only)[0].total
  for picks in plain.combinations(job, only).flat_map(bare => plain.with_any_extras(job, bare)) {
    expect real.report(job, picks).total >= lowest
  }
}

// This doesn't ask which trades may go without, since that rule could leave out the cheapest way.
test "no way to buy the whole job costs less than the first recommendation" (_seed: u64) {
  job = draw_closed([draw_task("a", 2), draw_task("b", 2), draw_task("c", 1)], max_bids: 2)
  lowest = real.recommended(job, [])[0].total
  for_work = plain.selections(job)
    .filter(bare => bare.all(pick => plain.is_for_work(job, pick.bidder, pick.trade)))
  for picks in for_work.flat_map(bare => plain.with_any_extras(job, bare)) {
    report = real.report(job, picks)
    if report.gaps.is_empty() { expect report.price >= lowest }
  }
}

test "deductions change no recommendation" (_seed: u64) {
  job = draw_closed([draw_task("a", 3), draw_task("b", 2)], max_bids: 3)
  only = draw_shortlist(job)
  expect real.recommended(job, only) == real.recommended(job.without_deductions(), only)
}

test "a bid for none of its trade changes no recommendation, unless it's shortlisted" (_seed: u64) {
  job = draw_closed([draw_task("a", 3), draw_task("b", 2), draw_task("c", 1)], max_bids: 3)
  only = draw_shortlist(job)
  bids = job.bids.filter(
    each => plain.is_for_work(job, each.bidder, each.trade) or only.has(each.name())
  )
  expect real.recommended(job, only) == real.recommended(Closed { ..job, bids }, only)
}
