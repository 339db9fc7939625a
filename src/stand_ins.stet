// The price to put in for a task that a bid leaves out.
import json { Json }
import ./money { Price }
import ./scope { Offer, Term }
import ./work { Estimates, Tree }

// The figures that the bids gave for one task. The estimator is shown their range, to judge by.
pub data Figures is Json { count: Size, low: Price, median: Price, high: Price }

pub type StandIn = rivals(Figures) | estimate(Price)

pub fn StandIn.amount(self) -> Price {
  match self {
    :rivals(figures) => figures.median
    :estimate(price) => price
  }
}

// Returns the stand-in for the task at each position. A parent has one only if a bid priced it
// whole.
//
// One list serves all of a trade's bids. A bid that has a figure for a task never needs a stand-in
// for it, so the figures that it's charged by are always its rivals'.
pub fn for_each_task(tree: Tree, estimates: Estimates, offers: [Offer]) -> List<StandIn?> {
  List.filled_by(tree.tasks.size, task => {
    prices = offers.filter_map(offer => figure(tree, offer.terms, task))
    if summarize(prices) is some(figures) { return StandIn.rivals(figures) }
    StandIn.estimate(try estimates.prices[task])
  })
}

// Returns what a bid says that the whole of a task costs, if it does.
fn figure(tree: Tree, terms: [Term], task: Size) -> Price? {
  price = match terms[task] {
    :included(itemized) => try itemized
    :extra(offered) => offered
    :excluded | :unmentioned => return none
  }

  // Work that one bidder throws in isn't free to buy from anyone else.
  if price == 0 { return none }

  is_whole = not terms[task + 1..tree.tasks[task].end].any(term => term is :excluded | :extra(_))
  if is_whole { price } else { none }
}

// With an even count, the median is halfway between the middle two, and half a cent rounds up.
fn summarize(prices: [Price]) -> Figures? {
  claim (result is none) == prices.is_empty()
  claim if result is some(figures) {
    prices.has(figures.low)
      and prices.has(figures.high)
      and figures.low <= figures.median <= figures.high
  }

  if prices.is_empty() { return none }
  sorted = prices.sorted()
  count = sorted.size
  median = (sorted[(count - 1) / 2] + sorted[count / 2]).div(2, :half_up)
  Figures { count, low: sorted[0], median, high: sorted[count - 1] }
}
