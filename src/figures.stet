// A bid's figure is the price that it gives for one task. Stand-ins are drawn from those of rivals.
part proofs/figures

import json { Json }
import ./bid { OpenedBid }
import ./money { Price }
import ./scope { Offer, Term }
import ./work { Tree }

// The figures that the bids gave for one task. The estimator is shown their range, to judge by.
pub data Figures is Json { count: Size, low: Price, median: Price, high: Price }

// Returns what a bid says that the whole of a task costs, if it does.
pub fn figure(tree: Tree, terms: [Term], task: Size) -> Price? {
  require task < terms.size == tree.tasks.size
  claim result == figure_in(tree, terms, task)

  price = match terms[task] {
    :included(itemized) => try itemized
    :extra(offered) => offered
    :excluded | :unmentioned => return none
  }

  // Work that one bidder throws in isn't free to buy from anyone else.
  if price == 0 { return none }

  is_whole = not terms[task + 1..tree.tasks[task].end].any(term => term is :excluded | :extra(_))
  if is_whole { price } else { none }
}

// With an even count, the median is halfway between the middle two, and half a cent rounds up.
pub fn summarize(prices: [Price]) -> Figures? {
  claim (result is none) == prices.is_empty()
  claim if result is some(figures) {
    prices.has(figures.low)
      and prices.has(figures.high)
      and figures.low <= figures.median <= figures.high
  }

  claim summarizes(result, prices)

  if prices.is_empty() { return none }
  sorted = prices.sorted()
  count = sorted.size
  median = (sorted[(count - 1) / 2] + sorted[count / 2]).div(2, :half_up)
  Figures { count, low: sorted[0], median, high: sorted[count - 1] }
}

// What a bid says that the whole of a task costs. Zero isn't a figure, and nor is a price for a
// parent of which the bid excludes a part, or offers one as an extra.
pub spec fn figure_in(tree: Tree, terms: [Term], task: Size) -> Price? {
  opaque
  :included(some(price)) | :extra(price) = try terms.get(task) else return none
  is_divided = any inner in task + 1..terms.size {
    tree.is_within(inner, task) and terms[inner] is :excluded | :extra(_)
  }

  if price > 0 and not is_divided { price } else { none }
}

pub spec fn median_cents(prices: [Price]) -> Int? {
  if prices.is_empty() { return none }
  sorted = prices.sorted()
  (sorted[(prices.size - 1) / 2].units + sorted[prices.size / 2].units + 1) / 2
}

// There are figures exactly if there are prices.
pub spec fn summarizes(summary: Figures?, prices: [Price]) -> Bool {
  if prices.is_empty() { return summary is none }
  figures = summary else return false
  figures.count == prices.size
    and median_cents(prices) == figures.median.units
    and prices.has(figures.low)
    and prices.has(figures.high)
    and every price in prices { figures.low <= price <= figures.high }
}

pub spec fn figures_of(bids: [OpenedBid], tree: Tree, task: Size) -> [Price] {
  bids.filter_map(opened => figure_in(tree, opened.bid.written_terms(tree), task))
}
