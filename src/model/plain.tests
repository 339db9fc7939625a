// A plain version of leveling, of a choice's allowances and of the recommendations. It works on the
// tree and the bids as they were written, in whole cents, and mustn't call any of the real code.
import ../bid { Bid, BidName, Extra }
import ../choice { Pick }
import ../overrides { Override }
import ../work { NewTask }
import ./generated { Closed, descendants, leaves, name_of, Sealed }

// Returns the shop's estimate for each task, from this one down.
pub fn estimated_cents(task: NewTask) -> List<(Text, Int)> {
  if task.estimate is some(price) { return [(task.key, price.units)] }
  below = task.tasks.flat_map(child => estimated_cents(child))
  below + [(task.key, below.filter(each => leaves(task).has(each.0)).sum(each => each.1))]
}

pub fn extra_for(bid: Bid, key: Str) -> Extra? {
  bid.extras.first_where(extra => extra.task == key)
}

pub type Word = included | excluded | offered | taken | nothing

// Returns the leaves of which the bid's last word on the way down is `wanted`.
pub fn leaves_where(
  wanted: Word,
  task: NewTask,
  bid: Bid,
  taken: [Text] = [],
  above: Word = :nothing,
) -> List<Text> {
  var word = above
  if bid.includes.any(item => item.task == task.key) { word = :included }
  if bid.excludes.has(task.key) { word = :excluded }
  if extra_for(bid, task.key) is some(extra) {
    word = if taken.has(extra.name) { :taken } else { :offered }
  }

  if task.tasks.is_empty() and word == wanted { return [task.key] }
  task.tasks.flat_map(child => leaves_where(wanted, child, bid, taken, word))
}

fn itemized_cents(bid: Bid, key: Str) -> Int? {
  item = try bid.includes.first_where(each => each.task == key)
  (try item.price).units
}

pub fn prices_part_above_whole(task: NewTask, bid: Bid) -> Bool {
  if task.tasks.any(child => prices_part_above_whole(child, bid)) { return true }
  whole = itemized_cents(bid, task.key) else return false
  descendants(task).any(key => itemized_cents(bid, key) is some(cents) and cents > whole)
}

fn figure(task: NewTask, rival: Bid) -> Int? {
  if descendants(task).any(key => rival.excludes.has(key) or extra_for(rival, key) is not none) {
    return none
  }

  if extra_for(rival, task.key) is some(extra) { return extra.price.units }
  itemized_cents(rival, task.key)
}

// Each of the task's leaves has an override, or lies under a subtask that has one.
pub fn is_overridden_in_parts(task: NewTask, overridden: [Override]) -> Bool {
  not task.tasks.is_empty() and task.tasks.all(child => {
    overridden.any(each => each.task == child.key) or is_overridden_in_parts(child, overridden)
  })
}

// Returns the cents and the source of the task's own stand-in, if it has one.
fn stand_in(task: NewTask, rivals: [Bid], overridden: [Override]) -> (Int, Text)? {
  for each in overridden {
    if each.task == task.key { return (each.price.units, "override") }
  }

  var figures = rivals.filter_map(rival => figure(task, rival)).filter(cents => cents > 0).sorted()
  while figures.size > 2 { figures = copy figures[1..figures.size - 1] }
  if not figures.is_empty() and not is_overridden_in_parts(task, overridden) {
    return (figures.sum().ceil_div(figures.size), "rivals")
  }

  ((try task.estimate).units, "estimate")
}

// Returns the task, the cents and the source of each of a bid's adjustments.
pub fn adjustments(
  task: NewTask,
  bid: Bid,
  included: [Text],
  rivals: [Bid],
  overridden: [Override],
) -> List<(Text, Int, Text)> {
  if extra_for(bid, task.key) is some(extra) { return [(task.key, extra.price.units, "own_extra")] }

  separately = task.tasks.flat_map(child => adjustments(child, bid, included, rivals, overridden))
  is_all_missing = not leaves(task).any(key => included.has(key))
  if is_all_missing
      and descendants(task).all(key => extra_for(bid, key) is none)
      and stand_in(task, rivals, overridden) is some((cents, source))
      and cents >= separately.sum(charge => charge.1) {
    return [(task.key, cents, source)]
  }

  separately
}

pub fn leaves_of(job: Closed, picks: [Pick], word: Word) -> List<Text> {
  picks.flat_map(pick => {
    job.trades.flat_map(trade => leaves_where(word, trade, job.bid_for(name_of(pick)), pick.extras))
  })
}

fn has_extra(job: Closed, picks: [Pick], key: Str) -> Bool {
  picks.any(pick => extra_for(job.bid_for(name_of(pick)), key) is not none)
}

pub data Charge { task: Text, cents: Int, source: Text, extra: (BidName, Text)? = none }

// Returns every set of untaken extras that covers each of the task's gaps once. Of two that cost
// the same, the one that should win comes first.
fn covers(job: Closed, task: NewTask, picks: [Pick], gaps: [Text]) -> List<List<Charge>> {
  if not leaves(task).any(key => gaps.has(key)) { return [[]] }
  var whole = List<List<Charge>>()
  for pick in picks {
    extra = extra_for(job.bid_for(name_of(pick)), task.key) else continue
    name: (BidName, Text) = (name_of(pick), extra.name)
    whole.push([
      Charge { task: task.key, cents: extra.price.units, source: "own_extra", extra: name },
    ])
  }

  if task.tasks.is_empty() { return whole }
  var in_parts: List<List<Charge>> = [[]]
  for child in task.tasks {
    for_child = covers(job, child, picks, gaps)
    in_parts = in_parts.flat_map(earlier => for_child.map(cover => earlier + cover))
  }

  whole + in_parts
}

fn charges_in(
  job: Closed,
  task: NewTask,
  picks: [Pick],
  gaps: [Text],
  in_lump_sums: [Text],
  rivals: [Bid],
) -> List<Charge> {
  separately =
    task.tasks.flat_map(child => charges_in(job, child, picks, gaps, in_lump_sums, rivals))
  if has_extra(job, picks, task.key) {
    var options = covers(job, task, picks, gaps)
    if leaves(task).any(key => in_lump_sums.has(key)) {
      options = options.filter(cover => cover.any(each => each.task == task.key)) + [separately]
    }

    return options.min_by(option => option.sum(each => each.cents)) else panic("there's an option")
  }

  if leaves(task).all(key => gaps.has(key))
      and not descendants(task).any(key => has_extra(job, picks, key))
      and stand_in(task, rivals, job.overridden) is some((cents, source))
      and cents >= separately.sum(each => each.cents) {
    return [Charge { task: task.key, cents, source }]
  }

  separately
}

pub fn allowances(job: Closed, picks: [Pick]) -> List<Charge> {
  in_lump_sums = leaves_of(job, picks, :included)
  bought = in_lump_sums + leaves_of(job, picks, :taken)
  job.trades.flat_map(trade => {
    unpicked = job.opened(trade.key).filter(opened => {
      not picks.any(pick => pick.trade == trade.key and pick.bidder == opened.bidder)
    })

    gaps = leaves(trade).filter(key => not bought.has(key))
    charges_in(job, trade, picks, gaps, in_lump_sums, unpicked.map(opened => opened.bid))
  })
}

// The bid includes a leaf of its own trade, or offers one as an extra.
pub fn is_for_work(job: Closed, bidder: Str, trade: Str) -> Bool {
  own = job.trades.first_where(each => each.key == trade) else panic("it's a trade")
  bid = job.bid_for(BidName { bidder, trade })
  not (leaves_where(:included, own, bid) + leaves_where(:offered, own, bid)).is_empty()
}

// Returns every way to pick at most one bid from each trade, with no extras.
pub fn selections(job: Closed) -> List<List<Pick>> {
  var all: List<List<Pick>> = [[]]
  for Sealed { bidder, trade, .. } in job.bids {
    with_room = all.filter(picks => not picks.any(pick => pick.trade == trade))
    all += with_room.map(picks => picks + [Pick { bidder, trade }])
  }

  all
}

// Returns every allowed combination, with no extras.
pub fn combinations(job: Closed, only: [BidName]) -> List<List<Pick>> {
  selections(job).filter(picks => job.trades.all(trade => {
    is_named = only.any(name => name.trade == trade.key)
    if picks.first_where(each => each.trade == trade.key) is some(pick) {
      if not is_named { return is_for_work(job, pick.bidder, pick.trade) }
      return only.has(name_of(pick))
    }

    covered = leaves_of(job, picks, :included) + leaves_of(job, picks, :offered)
    has_bids = job.opened(trade.key).any(each => is_for_work(job, each.bidder, trade.key))
    not is_named and (not has_bids or leaves(trade).all(key => covered.has(key)))
  }))
}

pub fn with_best_extras(job: Closed, picks: [Pick]) -> List<Pick> {
  charged = allowances(job, picks).filter_map(each => each.extra)
  picks.map(pick => {
    own = charged.filter(((bid, _)) => bid == name_of(pick))
    Pick { ..pick, extras: own.map(((_, name)) => name) }
  })
}

// Returns these picks with every set of their extras, apart from deductions.
pub fn with_any_extras(job: Closed, bare: [Pick]) -> List<List<Pick>> {
  var choices = List<List<Pick>>.filled(1, bare)
  for at, pick in bare {
    for extra in job.bid_for(name_of(pick)).extras.filter(each => each.price >= 0) {
      var taking = copy choices
      for edit picks in taking { picks[at].extras.push(extra.name) }
      choices += taking
    }
  }

  choices
}

// Returns the total in cents, the number of gaps, and each trade's bidder or "".
pub fn sort_key(job: Closed, picks: [Pick]) -> (Int, Int, List<Text>) {
  price = picks.sum(pick => {
    bid = job.bid_for(name_of(pick))
    taken = bid.extras.filter(extra => pick.extras.has(extra.name))
    bid.lump_sum.units + taken.sum(extra => extra.price.units)
  })

  bought = leaves_of(job, picks, :included) + leaves_of(job, picks, :taken)
  (
    price + allowances(job, picks).sum(each => each.cents),
    job.trades.flat_map(trade => leaves(trade)).count(key => not bought.has(key)),
    job.trades.map(
      trade => Text(picks.first_where(pick => pick.trade == trade.key)?.bidder else "")
    ),
  )
}
