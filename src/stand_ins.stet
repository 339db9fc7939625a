// The price to put in for a task that a bid leaves out.
import json { Json }
import ./bid { OpenedBid }
import ./comparison { figures_of }
import ./dues
import ./money { Price }
import ./overrides { Overrides }
import ./scope { Offer, Term }
import ./work { Estimates, Tree }

// The figures that the bids gave for one task. The estimator is shown their range, to judge by.
pub data Figures is Json { count: Size, low: Price, median: Price, high: Price }

// An override keeps the figures that it takes the place of, since they're still shown.
pub type StandIn = override(price: Price, rivals: Figures?) | rivals(Figures) | estimate(Price)

pub fn StandIn.amount(self) -> Price {
  match self {
    :override(price, _) => price
    :rivals(figures) => figures.median
    :estimate(price) => price
  }
}

// Each stand-in in cents, or 0 where there is none.
pub spec fn cents_of(prices: [StandIn?]) -> [Int] {
  prices.map(price => if price is some(stand_in) { stand_in.amount().units } else { 0 })
}

// What a bid says that the whole of a task costs. Zero isn't a figure, and nor is a price for a
// parent of which the bid excludes a part, or offers one as an extra.
pub spec fn figure_in(tree: Tree, terms: [Term], task: Size) -> Price? {
  opaque
  :included(some(price)) | :extra(price) = try terms.get(task) else return none
  is_divided = any inner in task + 1..terms.size {
    tree.is_within(inner, task) and terms[inner] is :excluded | :extra(_)
  }

  if price > 0 and not is_divided { price } else { none }
}

spec fn median_cents(prices: [Price]) -> Int? {
  if prices.is_empty() { return none }
  sorted = prices.sorted()
  (sorted[(prices.size - 1) / 2].units + sorted[prices.size / 2].units + 1) / 2
}

// The stand-in for a task that has these figures, or 0 if there's none.
pub spec fn cents_for(
  tree: Tree,
  estimates: Estimates,
  overrides: Overrides,
  figures: [Price],
  task: Int,
) -> Int {
  claim result >= 0

  key = tree.tasks.get(task)?.key else return 0
  if overrides.price_for(key) is some(price) { return price.units }
  if overrides.cover_parts_of(tree, task) { return 0 }
  if median_cents(figures) is some(cents) { return cents }
  if estimates.prices.get(task) is some(some(price)) { price.units } else { 0 }
}

// There are figures exactly if there are prices.
pub spec fn summarizes(summary: Figures?, prices: [Price]) -> Bool {
  if prices.is_empty() { return summary is none }
  figures = summary else return false
  figures.count == prices.size
    and median_cents(prices) == figures.median.units
    and prices.has(figures.low)
    and prices.has(figures.high)
    and every price in prices { figures.low <= price <= figures.high }
}

// Returns the stand-in for the task at each position. A parent has one only if it's overridden,
// or if a bid priced it whole and the overrides under it don't cover its leaves.
//
// One list serves all of a trade's bids. A bid that has a figure for a task never needs a stand-in
// for it, so the figures that it's charged by are always its rivals'. `leveling.level` claims that.
pub fn for_each_task(
  tree: Tree,
  estimates: Estimates,
  overrides: Overrides,
  offers: [Offer],
) -> List<StandIn?> {
  require estimates.prices.size == tree.tasks.size
  require every offer in offers { offer.terms.size == tree.tasks.size }
  claim result.size == tree.tasks.size
  claim every task, stand_in in result {
    prices = offers.filter_map(offer => figure_in(tree, offer.terms, task))
    overridden = overrides.price_for(tree.tasks[task].key)
    is_in_parts = overrides.cover_parts_of(tree, task)
    match stand_in {
      some(:override(price, figures)) => overridden == price and summarizes(figures, prices)
      some(:rivals(figures)) =>
        overridden is none and not is_in_parts and summarizes(figures, prices)
      some(:estimate(price)) =>
        overridden is none and prices.is_empty() and estimates.prices[task] == price
      none => overridden is none
        and (is_in_parts or (prices.is_empty() and estimates.prices[task] is none))
    }
  }

  claim every task, cents in cents_of(result) {
    prices = offers.filter_map(offer => figure_in(tree, offer.terms, task))
    cents == cents_for(tree, estimates, overrides, prices, task)
  }

  overridden = tree.tasks.map(task => overrides.price_for(task.key))
  List.filled_by(tree.tasks.size, task => {
    summary = summarize(offers.filter_map(offer => figure(tree, offer.terms, task)))
    if overridden[task] is some(price) { return StandIn.override(price, summary) }
    if not tree.is_leaf(task)
        and tree.is_covered(
          task + 1,
          tree.tasks[task].end,
          inner => overridden[inner] is not none,
        ) {
      return none
    }

    if summary is some(figures) { return StandIn.rivals(figures) }
    StandIn.estimate(try estimates.prices[task])
  })
}

// Returns the stand-in for each of a job's tasks, drawn from the bids on that task's own trade. It
// holds one trade's bids at a time, since all of them may not fit in a request's memory.
//
// One list serves every combination too. If a bid has a figure for a task, picking that bid buys
// the task or offers it as an extra. So the figures that are charged are always unpicked bids'.
pub fn for_job(
  tree: Tree,
  estimates: Estimates,
  overrides: Overrides,
  bids_on: fn(Str) -> List<OpenedBid>,
) -> List<StandIn?> {
  claim result.size == tree.tasks.size
  claim every trade, top in tree.tasks {
    if top.parent is none {
      every task in trade..top.end {
        cents_of(result)[task]
          == cents_for(tree, estimates, overrides, figures_of(bids_on(top.key), tree, task), task)
      }
    }
  }

  var prices = List<StandIn?>()
  while prices.size < tree.tasks.size {
    invariant dues.is_whole(tree, 0, prices.size)
    invariant every earlier in 0..prices.size {
      top = tree.tasks[earlier]
      if top.parent is none {
        every task in earlier..top.end {
          cents_of(prices)[task]
            == cents_for(tree, estimates, overrides, figures_of(bids_on(top.key), tree, task), task)
        }
      }
    }

    trade = prices.size
    drawn = from_bids(tree, estimates, overrides, bids_on(tree.tasks[trade].key))
    prices.extend(drawn[trade..tree.tasks[trade].end])
  }

  prices
}

fn from_bids(
  tree: Tree,
  estimates: Estimates,
  overrides: Overrides,
  bids: [OpenedBid],
) -> List<StandIn?> {
  claim result.size == tree.tasks.size
  claim every task, cents in cents_of(result) {
    cents == cents_for(tree, estimates, overrides, figures_of(bids, tree, task), task)
  }

  offers = bids.map(opened => opened.bid.offer(tree))
  prove every task in 0..tree.tasks.size {
    offers.filter_map(offer => figure_in(tree, offer.terms, task)) == figures_of(bids, tree, task)
  } by {
    comparison.offers_give_same_figures(tree, bids, offers, task)
  }

  for_each_task(tree, estimates, overrides, offers)
}

// Returns what a bid says that the whole of a task costs, if it does.
fn figure(tree: Tree, terms: [Term], task: Size) -> Price? {
  require task < terms.size == tree.tasks.size
  claim result == figure_in(tree, terms, task)

  price = match terms[task] {
    :included(itemized) => try itemized
    :extra(offered) => offered
    :excluded | :unmentioned => return none
  }

  // Work that one bidder throws in isn't free to buy from anyone else.
  if price == 0 { return none }

  is_whole = not terms[task + 1..tree.tasks[task].end].any(term => term is :excluded | :extra(_))
  if is_whole { price } else { none }
}

// With an even count, the median is halfway between the middle two, and half a cent rounds up.
fn summarize(prices: [Price]) -> Figures? {
  claim (result is none) == prices.is_empty()
  claim if result is some(figures) {
    prices.has(figures.low)
      and prices.has(figures.high)
      and figures.low <= figures.median <= figures.high
  }

  claim summarizes(result, prices)

  if prices.is_empty() { return none }
  sorted = prices.sorted()
  count = sorted.size
  median = (sorted[(count - 1) / 2] + sorted[count / 2]).div(2, :half_up)
  Figures { count, low: sorted[0], median, high: sorted[count - 1] }
}
