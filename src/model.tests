// Compares the leveling, the report on a choice and the recommendations with a plain version, on
// generated jobs. The plain version works on the tree and the bids as they were written, in whole
// cents, and calls none of the real code.
import error
import sim
import ./bid { Bid, Extra, Inclusion, OpenedBid }
import ./choice { BidName, Choice, Pick, Report }
import ./comparison { AdjustmentView, Comparison }
import ./money { Money, Price }
import ./overrides { Override, Overrides }
import ./recommendations
import ./shortlist { Shortlist }
import ./stand_ins
import ./work { NewTask, TaskKey }

fn leaves(task: NewTask) -> List<Text> {
  if task.tasks.is_empty() { [task.key] } else { task.tasks.flat_map(child => leaves(child)) }
}

fn descendants(task: NewTask) -> List<Text> {
  task.tasks.flat_map(child => descendants(child) + [child.key])
}

// Returns the shop's estimate for each task, from this one down.
fn estimated_cents(task: NewTask) -> List<(Text, Int)> {
  if task.estimate is some(price) { return [(task.key, price.units)] }
  below = task.tasks.flat_map(child => estimated_cents(child))
  below + [(task.key, below.filter(each => leaves(task).has(each.0)).sum(each => each.1))]
}

fn extra_for(bid: Bid, key: Str) -> Extra? { bid.extras.first_where(extra => extra.task == key) }

type Word = included | excluded | offered | taken | nothing

// Returns the leaves of which the bid's last word on the way down is `wanted`.
fn leaves_where(
  wanted: Word,
  task: NewTask,
  bid: Bid,
  taken: [Text] = [],
  above: Word = :nothing,
) -> List<Text> {
  var word = above
  if bid.includes.any(item => item.task == task.key) { word = :included }
  if bid.excludes.has(task.key) { word = :excluded }
  if extra_for(bid, task.key) is some(extra) {
    word = if taken.has(extra.name) { :taken } else { :offered }
  }

  if task.tasks.is_empty() and word == wanted { return [task.key] }
  task.tasks.flat_map(child => leaves_where(wanted, child, bid, taken, word))
}

fn figure(task: NewTask, rival: Bid) -> Int? {
  if descendants(task).any(key => rival.excludes.has(key) or extra_for(rival, key) is not none) {
    return none
  }

  if extra_for(rival, task.key) is some(extra) { return extra.price.units }
  itemized_cents(rival, task.key)
}

fn itemized_cents(bid: Bid, key: Str) -> Int? {
  item = try bid.includes.first_where(each => each.task == key)
  (try item.price).units
}

fn prices_part_above_whole(task: NewTask, bid: Bid) -> Bool {
  if task.tasks.any(child => prices_part_above_whole(child, bid)) { return true }
  whole = itemized_cents(bid, task.key) else return false
  descendants(task).any(key => itemized_cents(bid, key) is some(cents) and cents > whole)
}

// Each of the task's leaves has an override, or lies under a subtask that has one.
fn is_overridden_in_parts(task: NewTask, overridden: [Override]) -> Bool {
  not task.tasks.is_empty() and task.tasks.all(child => {
    overridden.any(each => each.task == child.key) or is_overridden_in_parts(child, overridden)
  })
}

// Returns the cents and the source of the task's own stand-in, if it has one.
fn stand_in(task: NewTask, rivals: [Bid], overridden: [Override]) -> (Int, Text)? {
  for each in overridden {
    if each.task == task.key { return (each.price.units, "override") }
  }

  var figures = rivals.filter_map(rival => figure(task, rival)).filter(cents => cents > 0).sorted()
  while figures.size > 2 { figures = copy figures[1..figures.size - 1] }
  if not figures.is_empty() and not is_overridden_in_parts(task, overridden) {
    return (figures.sum().ceil_div(figures.size), "rivals")
  }

  ((try task.estimate).units, "estimate")
}

// Returns each charge's task, cents and source.
fn charges(
  task: NewTask,
  bid: Bid,
  included: [Text],
  rivals: [Bid],
  overridden: [Override],
) -> List<(Text, Int, Text)> {
  if extra_for(bid, task.key) is some(extra) { return [(task.key, extra.price.units, "own_extra")] }

  separately = task.tasks.flat_map(child => charges(child, bid, included, rivals, overridden))
  is_all_missing = not leaves(task).any(key => included.has(key))
  if is_all_missing
      and descendants(task).all(key => extra_for(bid, key) is none)
      and stand_in(task, rivals, overridden) is some((cents, source))
      and cents >= separately.sum(charge => charge.1) {
    return [(task.key, cents, source)]
  }

  separately
}

// Prices are a few cents, so that ties, zeros and half cents are common.
fn draw_price() -> Price { Money.units(Sim.below(6)) }

fn draw_task(key: Str, levels: Int) -> NewTask {
  count = if levels == 1 { 0 } else { Sim.below(4) }
  tasks = List.filled_by(count, i => draw_task("{key}{i}", levels - 1))
  NewTask { key, name: key, estimate: if count == 0 { draw_price() } else { none }, tasks }
}

fn draw_terms(edit bid: Bid, task: NewTask) {
  match Sim.below(8) {
    0 => bid.includes.insert(0, Inclusion { task: task.key })
    1 | 2 => bid.includes.push(Inclusion { task: task.key, price: draw_price() })
    3 => bid.excludes.push(task.key)
    4 => return bid.extras.push(Extra {
      name: "extra {task.key}",
      price: draw_price(),
      task: task.key,
    })
    else => {}
  }

  for child in task.tasks { draw_terms(edit bid, child) }
}

// Adds up to two deductions, anywhere among the extras. They may come to the whole lump sum.
fn draw_deductions(edit bid: Bid) {
  var left = bid.lump_sum.units
  for i in 0..Sim.below(3) {
    if left == 0 { return }
    cents = 1 + Sim.below(left)
    left -= cents
    deduction = Extra { name: "deduction {i}", price: Money.units(-cents) }
    bid.extras.insert(Sim.below(bid.extras.size + 1), deduction)
  }
}

fn draw_bid(trades: [NewTask]) -> Bid {
  var bid = Bid { lump_sum: draw_price() + 0.05, extras: [Extra { name: "unlisted", price: 1 }] }
  for trade in trades { draw_terms(edit bid, trade) }
  draw_deductions(edit bid)
  bid
}

// Half of the jobs have none. They're doubled, so that one on a parent can outweigh its children.
fn draw_overrides(trades: [NewTask]) -> List<Override> {
  if Sim.below(2) == 0 { return [] }
  keys = trades.flat_map(trade => descendants(trade) + [trade.key])
  keys.filter(_ => Sim.below(3) == 0).map(task => Override { task, price: draw_price() * 2 })
}

type BidCount = Int where 0 <= it <= 6

test "leveling agrees with the plain version" (count: BidCount, _seed: u64) {
  trades = [draw_task("a", 3), draw_task("b", 4), draw_task("c", 2)]
  bids = List.filled_by(count, i => OpenedBid { bidder: "{i}", bid: draw_bid(trades) })
  (tree, estimates) = work.flatten(trades)
  for OpenedBid { bid, .. } in bids {
    if trades.any(trade => prices_part_above_whole(trade, bid)) {
      // It's leveled all the same, since older saved data may hold such a bid.
      expect bid.check(tree) fails error.Error { status: 400, .. }
    } else {
      bid.check(tree)
    }
  }

  overridden = draw_overrides(trades)
  trade_b = tree.find_trade("b") else panic("it's a trade")
  rows =
    comparison.compare(tree, estimates, Overrides { overrides: overridden }, trade_b, bids).bids
  expect rows.size == count and rows == rows.sorted_by(row => (row.rank, row.bidder[..]))

  for OpenedBid { bidder, bid } in bids {
    row = rows.first_where(each => each.bidder == bidder) else panic("the bid is missing")
    rivals = bids.filter(other => other.bidder != bidder).map(other => other.bid)
    expected = charges(trades[1], bid, leaves_where(:included, trades[1], bid), rivals, overridden)
    expect row.adjustments.map(each => (each.task, each.amount.units, "{each.source.name}"))
      == expected
    expect row.adjustments.all(
      each => estimated_cents(trades[1]).has((each.task, each.estimate.units))
    )
    expect row.adjusted_total.units == bid.lump_sum.units + expected.sum(charge => charge.1)
    expect row.rank == 1 + rows.count(other => other.adjusted_total < row.adjusted_total)
    expect row.unmentioned == leaves_where(:nothing, trades[1], bid)
    expect row.excluded == leaves_where(:excluded, trades[1], bid)
    expect row.beyond_trade
      == leaves_where(:included, trades[0], bid) + leaves_where(:included, trades[2], bid)
  }
}

fn adjusted_total(trade: NewTask, bid: Bid, rivals: [Bid], overridden: Overrides) -> Money {
  (tree, estimates) = work.flatten([trade])
  bids = rivals.map(rival => OpenedBid { bidder: "rival", bid: rival })
  rows = comparison.compare(
    tree,
    estimates,
    overridden,
    0,
    bids + [OpenedBid { bidder: "own", bid }],
  ).bids
  (rows.first_where(row => row.bidder == "own") else panic("the bid is missing")).adjusted_total
}

// This doesn't use the plain version, which would share a mistake in the rule itself.
test "excluding one more task never lowers a bid's total" (count: BidCount, _seed: u64) {
  trade = draw_task("a", 4)
  rivals = List.filled_by(count, _ => draw_bid([trade]))
  overridden = Overrides { overrides: draw_overrides([trade]) }
  var bid = draw_bid([trade])
  if Sim.below(2) == 0 { bid.extras.clear() }

  // The tasks are excluded one after another, in any order. An extra's stays as it is.
  var keys = descendants(trade) + [trade.key]
  while not keys.is_empty() {
    key = keys.remove(Sim.below(keys.size))
    if bid.excludes.has(key) or extra_for(bid, key) is not none { continue }
    before = adjusted_total(trade, bid, rivals, overridden)
    bid.includes.retain(item => item.task != key)
    bid.excludes.push(key)
    expect adjusted_total(trade, bid, rivals, overridden) >= before
  }
}

test "the check of a choice agrees with the plain version" (count: BidCount, _seed: u64) {
  trades = [draw_task("a", 4), draw_task("b", 3)]
  var bids = Map<Text, Bid>(), picks = List<Pick>(), bought = List<(Text, Text)>(), cents = 0
  for i in 0..count {
    bid = draw_bid(trades)
    extras = bid.extras.filter(_ => Sim.below(2) == 0)
    taken = extras.map(extra => extra.name)
    cents += bid.lump_sum.units + extras.sum(extra => extra.price.units)
    for trade in trades {
      for key in leaves_where(:included, trade, bid, taken)
          + leaves_where(:taken, trade, bid, taken) {
        bought.push((key, "{i}"))
      }
    }

    picks.push(Pick { bidder: "{i}", trade: "a", extras: taken })
    bids["{i}"] = bid
  }

  (tree, estimates) = work.flatten(trades)
  prices = stand_ins.for_job(tree, estimates, Overrides { overrides: [] }, _ => [])
  report = Choice { picks }.report(tree, estimates, prices, pick => bids.get(pick.bidder))
  sellers = trades.flat_map(trade => leaves(trade)).map(key => {
    (key, bought.filter(each => each.0 == key).map(each => each.1))
  })

  expect report.price.units == cents
  expect report.gaps.map(gap => gap.task)
    == sellers.filter(each => each.1.is_empty()).map(each => each.0)
  expect report.overlaps.map(overlap => (overlap.task, overlap.bids.map(each => each.bidder)))
    == sellers.filter(each => each.1.size > 1)
}

data Sealed { bidder: Text, trade: Text, bid: Bid }

// A closed job. Its bids are in the order of their trades, and then of their bidders' names.
data Closed { trades: List<NewTask>, bids: List<Sealed>, overridden: List<Override> }

// Half of the bids have no extras, so that stand-ins are charged too.
fn draw_closed(trades: [NewTask], max_bids: Int) -> Closed {
  var bids = List<Sealed>()
  for trade in trades {
    for i in 0..Sim.below(max_bids + 1) {
      var bid = draw_bid(trades.filter(each => each.key == trade.key or Sim.below(2) == 0))
      if Sim.below(2) == 0 { bid.extras.clear() }
      bids.push(Sealed { bidder: "{i}", trade: trade.key, bid })
    }
  }

  Closed { trades, bids, overridden: draw_overrides(trades) }
}

fn Closed.bid_for(self, pick: Pick) -> Bid {
  found = @bids.first_where(each => each.bidder == pick.bidder and each.trade == pick.trade)
  (found else panic("it was bid")).bid
}

fn Closed.opened(self, trade: Str) -> List<OpenedBid> {
  @bids
    .filter(each => each.trade == trade)
    .map(each => OpenedBid { bidder: each.bidder, bid: each.bid })
}

// This is the real report.
fn Closed.report(self, picks: [Pick]) -> Report {
  (tree, estimates) = work.flatten(@trades)
  overrides = Overrides { overrides: @overridden }
  prices = stand_ins.for_job(tree, estimates, overrides, trade => @opened(trade))
  Choice { picks }.report(tree, estimates, prices, pick => @bid_for(pick))
}

fn Closed.leaves_of(self, picks: [Pick], word: Word) -> List<Text> {
  picks.flat_map(pick => {
    @trades.flat_map(trade => leaves_where(word, trade, @bid_for(pick), pick.extras))
  })
}

data Charge { task: Text, cents: Int, source: Text, extra: (Text, Text, Text)? = none }

// Returns every set of untaken extras that covers each of the task's gaps once. Of two that cost
// the same, the one that should win comes first.
fn Closed.covers(self, task: NewTask, picks: [Pick], gaps: [Text]) -> List<List<Charge>> {
  if not leaves(task).any(key => gaps.has(key)) { return [[]] }
  var whole = List<List<Charge>>()
  for pick in picks {
    extra = extra_for(@bid_for(pick), task.key) else continue
    name: (Text, Text, Text) = (pick.bidder, pick.trade, extra.name)
    whole.push([
      Charge { task: task.key, cents: extra.price.units, source: "own_extra", extra: name },
    ])
  }

  if task.tasks.is_empty() { return whole }
  var in_parts: List<List<Charge>> = [[]]
  for child in task.tasks {
    for_child = @covers(child, picks, gaps)
    in_parts = in_parts.flat_map(earlier => for_child.map(cover => earlier + cover))
  }

  whole + in_parts
}

fn Closed.charges_in(
  self,
  task: NewTask,
  picks: [Pick],
  gaps: [Text],
  in_lump_sums: [Text],
  rivals: [Bid],
) -> List<Charge> {
  separately = task.tasks.flat_map(child => @charges_in(child, picks, gaps, in_lump_sums, rivals))
  if @has_extra(picks, task.key) {
    var options = @covers(task, picks, gaps)
    if leaves(task).any(key => in_lump_sums.has(key)) {
      options = options.filter(cover => cover.any(each => each.task == task.key)) + [separately]
    }

    return options.min_by(option => option.sum(each => each.cents)) else panic("there's an option")
  }

  if leaves(task).all(key => gaps.has(key))
      and not descendants(task).any(key => @has_extra(picks, key))
      and stand_in(task, rivals, @overridden) is some((cents, source))
      and cents >= separately.sum(each => each.cents) {
    return [Charge { task: task.key, cents, source }]
  }

  separately
}

fn Closed.has_extra(self, picks: [Pick], key: Str) -> Bool {
  picks.any(pick => extra_for(@bid_for(pick), key) is not none)
}

fn Closed.allowances(self, picks: [Pick]) -> List<Charge> {
  in_lump_sums = @leaves_of(picks, :included)
  bought = in_lump_sums + @leaves_of(picks, :taken)
  @trades.flat_map(trade => {
    unpicked = @opened(trade.key).filter(opened => {
      not picks.any(pick => pick.trade == trade.key and pick.bidder == opened.bidder)
    })

    gaps = leaves(trade).filter(key => not bought.has(key))
    @charges_in(trade, picks, gaps, in_lump_sums, unpicked.map(opened => opened.bid))
  })
}

fn with_some_extras(sealed: Sealed) -> Pick {
  extras = sealed.bid.extras.filter(_ => Sim.below(4) == 0).map(extra => extra.name)
  Pick { bidder: sealed.bidder, trade: sealed.trade, extras }
}

test "a choice's allowances agree with the plain version" (_seed: u64) {
  job = draw_closed([draw_task("a", 3), draw_task("b", 3), draw_task("c", 2)], max_bids: 4)
  for _ in 0..10 {
    var picks = List<Pick>()
    for sealed in job.bids {
      if Sim.below(3) == 0 {
        picks.insert(Sim.below(picks.size + 1), with_some_extras(sealed))
      }
    }

    report = job.report(picks)
    expected = job.allowances(picks)
    expect report.total.units == report.price.units + expected.sum(each => each.cents)
    expect expected == report.allowances.map(each => Charge {
      task: each.task,
      cents: each.amount.units,
      source: each.source.name,
      extra: each.extra.map(extra => (extra.bidder, extra.trade, extra.name)),
    })
  }
}

// The job as it would be if the pick's bid excluded this task, and didn't offer it as an extra.
fn Closed.without_offer(take self, pick: Pick, key: TaskKey) -> Closed {
  for edit sealed in @bids {
    if sealed.bidder == pick.bidder and sealed.trade == pick.trade {
      sealed.bid.extras.retain(extra => extra.task != key)
      sealed.bid.excludes.push(key)
    }
  }

  self
}

fn subtrees(task: NewTask) -> List<NewTask> {
  [task] + task.tasks.flat_map(child => subtrees(child))
}

// This uses the real reports, since the plain version would share a mistake in the rule itself.
test "an offer to repeat a lump sum's work is either taken or ignored, whichever costs less" (
  _seed: u64,
) {
  job = draw_closed([draw_task("a", 4), draw_task("b", 3)], max_bids: 2)
  picks = job.bids.map(sealed => with_some_extras(sealed))
  in_lump_sums = job.leaves_of(picks, :included)
  for task in job.trades.flat_map(trade => subtrees(trade)) {
    if not leaves(task).any(key => in_lump_sums.has(key)) { continue }
    for at, pick in picks {
      extra = extra_for(job.bid_for(pick), task.key) else continue
      if pick.extras.has(extra.name) { continue }
      var taking = copy picks
      taking[at].extras.push(extra.name)
      ignored = job.without_offer(pick, task.key).report(picks)
      expect job.report(picks).total == min(job.report(taking).total, ignored.total)
    }
  }
}

test "with one trade, a bid alone is charged just as its ranking charges it" (_seed: u64) {
  job = draw_closed([draw_task("a", 4)], max_bids: 6)
  (tree, estimates) = work.flatten(job.trades)
  overrides = Overrides { overrides: job.overridden }
  for row in comparison.compare(tree, estimates, overrides, 0, job.opened("a")).bids {
    report = job.report([Pick { bidder: row.bidder, trade: "a" }])
    expect report.total == row.adjusted_total
    expect report.allowances.map(each => AdjustmentView { ..each, extra: none }) == row.adjustments
  }
}

fn Closed.ranking(self, trade: Str) -> Comparison {
  (tree, estimates) = work.flatten(@trades)
  position = tree.find_trade(trade) else panic("it's a trade")
  comparison.compare(
    tree,
    estimates,
    Overrides { overrides: @overridden },
    position,
    @opened(trade),
  )
}

test "once overrides cover a parent's leaves, no rival's price for it changes a total" (
  _seed: u64,
) {
  trade = draw_task("a", 4)
  var job = draw_closed([trade], max_bids: 3)
  job.overridden = descendants(trade)
    .filter(_ => Sim.below(4) > 0)
    .map(task => Override { task, price: draw_price() })
  picks = job.bids.filter(_ => Sim.below(3) == 0).map(sealed => with_some_extras(sealed))
  for parent in subtrees(trade).filter(task => is_overridden_in_parts(task, job.overridden)) {
    // There are enough of them to set the median.
    bid = Bid { lump_sum: 900, includes: [Inclusion { task: parent.key, price: 900 }] }
    dear = List.filled_by(4, i => Sealed { bidder: "dear{i}", trade: "a", bid })
    outbid = Closed { ..job, bids: job.bids + dear }
    expect outbid.report(picks).total == job.report(picks).total
    rows = outbid.ranking("a").bids.map(row => (row.bidder, row.adjusted_total))
    expect job.ranking("a").bids.all(row => rows.has((row.bidder, row.adjusted_total)))
  }
}

fn Closed.without_deductions(take self) -> Closed {
  for edit sealed in @bids { sealed.bid.extras.retain(extra => extra.price >= 0) }
  self
}

test "deductions change no ranking" (_seed: u64) {
  job = draw_closed([draw_task("a", 3), draw_task("b", 2)], max_bids: 5)
  without = job.without_deductions()
  for trade in job.trades { expect job.ranking(trade.key) == without.ranking(trade.key) }
}

test "taking a deduction changes only the price and the total, and neither goes below zero" (
  _seed: u64,
) {
  job = draw_closed([draw_task("a", 3), draw_task("b", 3)], max_bids: 2)
  var picks = job.bids.map(sealed => with_some_extras(sealed))
  for at, sealed in job.bids {
    for Extra { name, price, .. } in sealed.bid.extras {
      if price >= 0 or picks[at].extras.has(name) { continue }
      before = job.report(picks)
      picks[at].extras.push(name)
      after = job.report(picks)
      expect after
        == Report { ..before, picks, price: before.price + price, total: before.total + price }
      expect 0 <= after.price <= after.total
    }
  }
}

fn Sealed.name(self) -> BidName { BidName { bidder: @bidder, trade: @trade } }

// Half of the lists are empty. The rest are against the order of names.
fn Closed.draw_shortlist(self) -> List<BidName> {
  if Sim.below(2) == 0 { return [] }
  @bids.filter(_ => Sim.below(3) == 0).map(each => each.name()).reversed()
}

// These are the real recommendations.
fn Closed.recommended(self, only: [BidName]) -> List<Report> {
  (tree, estimates) = work.flatten(@trades)
  overrides = Overrides { overrides: @overridden }
  prices = stand_ins.for_job(tree, estimates, overrides, trade => @opened(trade))
  candidates = Shortlist { only }.candidates(tree, @bids.map(each => each.name()), name => {
    @bid_for(Pick { bidder: name.bidder, trade: name.trade })
  })

  recommendations.recommend(tree, estimates, prices, candidates, pick => @bid_for(pick)).choices
}

// Returns every way to pick at most one bid from each trade, with no extras.
fn Closed.selections(self) -> List<List<Pick>> {
  var all: List<List<Pick>> = [[]]
  for Sealed { bidder, trade, .. } in @bids {
    with_room = all.filter(picks => not picks.any(pick => pick.trade == trade))
    all += with_room.map(picks => picks + [Pick { bidder, trade }])
  }

  all
}

// Returns every allowed combination, with no extras.
fn Closed.combinations(self, only: [BidName]) -> List<List<Pick>> {
  @selections().filter(picks => @trades.all(trade => {
    is_named = only.any(name => name.trade == trade.key)
    if picks.first_where(each => each.trade == trade.key) is some(pick) {
      if not is_named { return @is_for_work(pick.bidder, pick.trade) }
      return only.has(BidName { bidder: pick.bidder, trade: pick.trade })
    }

    covered = @leaves_of(picks, :included) + @leaves_of(picks, :offered)
    has_bids = @opened(trade.key).any(each => @is_for_work(each.bidder, trade.key))
    not is_named and (not has_bids or leaves(trade).all(key => covered.has(key)))
  }))
}

fn Closed.with_best_extras(self, picks: [Pick]) -> List<Pick> {
  charged = @allowances(picks).filter_map(each => each.extra)
  picks.map(pick => {
    own = charged.filter(extra => extra.0 == pick.bidder and extra.1 == pick.trade)
    Pick { ..pick, extras: own.map(extra => extra.2) }
  })
}

// Returns the total in cents, the number of gaps, and each trade's bidder or "".
fn Closed.sort_key(self, picks: [Pick]) -> (Int, Int, List<Text>) {
  price = picks.sum(pick => {
    bid = @bid_for(pick)
    taken = bid.extras.filter(extra => pick.extras.has(extra.name))
    bid.lump_sum.units + taken.sum(extra => extra.price.units)
  })

  bought = @leaves_of(picks, :included) + @leaves_of(picks, :taken)
  (
    price + @allowances(picks).sum(each => each.cents),
    @trades.flat_map(trade => leaves(trade)).count(key => not bought.has(key)),
    @trades.map(trade => Text(picks.first_where(pick => pick.trade == trade.key)?.bidder else "")),
  )
}

test "the recommendations agree with the plain version" (_seed: u64) {
  job = draw_closed([draw_task("a", 3), draw_task("b", 2), draw_task("c", 2)], max_bids: 3)
  only = job.draw_shortlist()
  ranked = job.combinations(only)
    .map(picks => job.with_best_extras(picks))
    .map(picks => (job.sort_key(picks), picks))
    .sorted_by(each => each.0)

  found = job.recommended(only)
  expect found.map(report => (report.total.units, report.picks))
    == ranked.first_items(5).map(((key, picks)) => (key.0, picks))
  for report in found {
    expect job.report(report.picks) == report
    expect report.allowances.all(each => each.source is not :own_extra)
  }
}

test "deductions change no recommendation" (_seed: u64) {
  job = draw_closed([draw_task("a", 3), draw_task("b", 2)], max_bids: 3)
  only = job.draw_shortlist()
  expect job.recommended(only) == job.without_deductions().recommended(only)
}

// The bid includes a leaf of its own trade, or offers one as an extra.
fn Closed.is_for_work(self, bidder: Str, trade: Str) -> Bool {
  own = @trades.first_where(each => each.key == trade) else panic("it's a trade")
  bid = @bid_for(Pick { bidder, trade })
  not (leaves_where(:included, own, bid) + leaves_where(:offered, own, bid)).is_empty()
}

test "a bid for none of its trade changes no recommendation, unless it's shortlisted" (_seed: u64) {
  job = draw_closed([draw_task("a", 3), draw_task("b", 2), draw_task("c", 1)], max_bids: 3)
  only = job.draw_shortlist()
  bids = job.bids.filter(each => job.is_for_work(each.bidder, each.trade) or only.has(each.name()))
  expect job.recommended(only) == Closed { ..job, bids }.recommended(only)
}

// Returns these picks with every set of their extras, apart from deductions.
fn Closed.with_any_extras(self, bare: [Pick]) -> List<List<Pick>> {
  var choices = List<List<Pick>>.filled(1, bare)
  for at, pick in bare {
    for extra in @bid_for(pick).extras.filter(each => each.price >= 0) {
      var taking = copy choices
      for edit picks in taking { picks[at].extras.push(extra.name) }
      choices += taking
    }
  }

  choices
}

// This uses the real reports, since the plain version would share a mistake in the rule itself.
test "no set of extras beats the first recommendation, apart from deductions" (_seed: u64) {
  job = draw_closed([draw_task("a", 3), draw_task("b", 2)], max_bids: 2)
  only = job.draw_shortlist()
  lowest = job.recommended(only)[0].total
  for picks in job.combinations(only).flat_map(bare => job.with_any_extras(bare)) {
    expect job.report(picks).total >= lowest
  }
}

// This doesn't ask which trades may go without, since that rule could leave out the cheapest way.
test "no way to buy the whole job costs less than the first recommendation" (_seed: u64) {
  job = draw_closed([draw_task("a", 2), draw_task("b", 2), draw_task("c", 1)], max_bids: 2)
  lowest = job.recommended([])[0].total
  for_work =
    job.selections().filter(bare => bare.all(pick => job.is_for_work(pick.bidder, pick.trade)))
  for picks in for_work.flat_map(bare => job.with_any_extras(bare)) {
    report = job.report(picks)
    if report.gaps.is_empty() { expect report.price >= lowest }
  }
}
