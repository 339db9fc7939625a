// Closed jobs, as their tasks and bids were written, and how to draw them at random. Nothing here
// works out a price.
import sim
import ../bid { Bid, BidName, Extra, Inclusion, OpenedBid }
import ../choice { Pick }
import ../money { Money, Price }
import ../overrides { Override }
import ../work { NewTask, TaskKey }

pub fn leaves(task: NewTask) -> List<Text> {
  if task.tasks.is_empty() { [task.key] } else { task.tasks.flat_map(child => leaves(child)) }
}

pub fn descendants(task: NewTask) -> List<Text> {
  task.tasks.flat_map(child => descendants(child) + [child.key])
}

pub fn subtrees(task: NewTask) -> List<NewTask> {
  [task] + task.tasks.flat_map(child => subtrees(child))
}

pub data Sealed { bidder: Text, trade: Text, bid: Bid }

pub fn Sealed.name(self) -> BidName { BidName { bidder: @bidder, trade: @trade } }

// The plain version uses this, and not the real `Pick.bid_name`.
pub fn name_of(pick: Pick) -> BidName { BidName { bidder: pick.bidder, trade: pick.trade } }

// A closed job. Its bids are in the order of their trades, and then of their bidders' names.
pub data Closed { trades: List<NewTask>, bids: List<Sealed>, overridden: List<Override> }

pub fn Closed.bid_for(self, name: BidName) -> Bid {
  (@bids.first_where(each => each.name() == name) else panic("it was bid")).bid
}

pub fn Closed.opened(self, trade: Str) -> List<OpenedBid> {
  @bids
    .filter(each => each.trade == trade)
    .map(each => OpenedBid { bidder: each.bidder, bid: each.bid })
}

// The job as it would be if the pick's bid excluded this task, and didn't offer it as an extra.
pub fn Closed.without_offer(take self, pick: Pick, key: TaskKey) -> Closed {
  for edit sealed in @bids {
    if sealed.name() == name_of(pick) {
      sealed.bid.extras.retain(extra => extra.task != key)
      sealed.bid.excludes.push(key)
    }
  }

  self
}

pub fn Closed.without_deductions(take self) -> Closed {
  for edit sealed in @bids { sealed.bid.extras.retain(extra => extra.price >= 0) }
  self
}

// Prices are a few cents, so that ties, zeros and half cents are common.
pub fn draw_price() -> Price { Money.units(Sim.below(6)) }

pub fn draw_task(key: Str, levels: Int) -> NewTask {
  count = if levels == 1 { 0 } else { Sim.below(4) }
  tasks = List.filled_by(count, i => draw_task("{key}{i}", levels - 1))
  NewTask { key, name: key, estimate: if count == 0 { draw_price() } else { none }, tasks }
}

fn draw_terms(edit bid: Bid, task: NewTask) {
  match Sim.below(8) {
    0 => bid.includes.insert(0, Inclusion { task: task.key })
    1 | 2 => bid.includes.push(Inclusion { task: task.key, price: draw_price() })
    3 => bid.excludes.push(task.key)
    4 => return bid.extras.push(Extra {
      name: "extra {task.key}",
      price: draw_price(),
      task: task.key,
    })
    else => {}
  }

  for child in task.tasks { draw_terms(edit bid, child) }
}

// Adds up to two deductions, anywhere among the extras. They may come to the whole lump sum.
fn draw_deductions(edit bid: Bid) {
  var left = bid.lump_sum.units
  for i in 0..Sim.below(3) {
    if left == 0 { return }
    cents = 1 + Sim.below(left)
    left -= cents
    deduction = Extra { name: "deduction {i}", price: Money.units(-cents) }
    bid.extras.insert(Sim.below(bid.extras.size + 1), deduction)
  }
}

pub fn draw_bid(trades: [NewTask]) -> Bid {
  var bid = Bid { lump_sum: draw_price() + 0.05, extras: [Extra { name: "unlisted", price: 1 }] }
  for trade in trades { draw_terms(edit bid, trade) }
  draw_deductions(edit bid)
  bid
}

// Half of the jobs have none. They're doubled, so that one on a parent can outweigh its children.
pub fn draw_overrides(trades: [NewTask]) -> List<Override> {
  if Sim.below(2) == 0 { return [] }
  keys = trades.flat_map(trade => descendants(trade) + [trade.key])
  keys.filter(_ => Sim.below(3) == 0).map(task => Override { task, price: draw_price() * 2 })
}

// Half of the bids have no extras, so that stand-ins are charged too.
pub fn draw_closed(trades: [NewTask], max_bids: Int) -> Closed {
  var bids = List<Sealed>()
  for trade in trades {
    for i in 0..Sim.below(max_bids + 1) {
      var bid = draw_bid(trades.filter(each => each.key == trade.key or Sim.below(2) == 0))
      if Sim.below(2) == 0 { bid.extras.clear() }
      bids.push(Sealed { bidder: "{i}", trade: trade.key, bid })
    }
  }

  Closed { trades, bids, overridden: draw_overrides(trades) }
}

// Half of the lists are empty. The rest are against the order of names.
pub fn draw_shortlist(job: Closed) -> List<BidName> {
  if Sim.below(2) == 0 { return [] }
  job.bids.filter(_ => Sim.below(3) == 0).map(each => each.name()).reversed()
}

// Picks the bid, with some of its extras.
pub fn draw_pick(sealed: Sealed) -> Pick {
  extras = sealed.bid.extras.filter(_ => Sim.below(4) == 0).map(extra => extra.name)
  Pick { bidder: sealed.bidder, trade: sealed.trade, extras }
}
