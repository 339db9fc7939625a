// A bid's figure is the price that it gives for one task. Stand-ins are drawn from those of rivals.
part proofs/figures

import json { Json }
import ./bid { OpenedBid }
import ./money { Price }
import ./scope { Offer, Term }
import ./work { Tree }

// The figures that the bids gave for one task. The estimator is shown their range, to judge by.
pub data Figures is Json { count: Size, low: Price, median: Price, high: Price }

// Returns what a bid says that the whole of a task costs, if it does.
pub fn figure(tree: Tree, terms: [Term], task: Size) -> Price? {
  require task < terms.size == tree.tasks.size
  claim result == figure_in(tree, terms, task)

  price = match terms[task] {
    :included(itemized) => try itemized
    :extra(offered) => offered
    :excluded | :unmentioned => return none
  }

  // Work that one bidder throws in isn't free to buy from anyone else.
  if price == 0 { return none }

  is_whole = not terms[task + 1..tree.tasks[task].end].any(term => term is :excluded | :extra(_))
  if is_whole { price } else { none }
}

// With an even count, the median is halfway between the middle two, and half a cent rounds up.
pub fn summarize(figures: [Price]) -> Figures? {
  claim (result is none) == figures.is_empty()
  claim if result is some(shown) {
    figures.has(shown.low) and figures.has(shown.high) and shown.low <= shown.median <= shown.high
  }

  claim summarizes(result, figures)

  if figures.is_empty() { return none }
  sorted = figures.sorted()
  count = sorted.size
  median = (sorted[(count - 1) / 2] + sorted[count / 2]).div(2, :half_up)
  Figures { count, low: sorted[0], median, high: sorted[count - 1] }
}

// What a bid says that the whole of a task costs. Zero isn't a figure, and nor is a price for a
// parent of which the bid excludes a part, or offers one as an extra.
pub spec fn figure_in(tree: Tree, terms: [Term], task: Size) -> Price? {
  opaque
  :included(some(price)) | :extra(price) = try terms.get(task) else return none
  is_divided = any inner in task + 1..terms.size {
    tree.is_within(inner, task) and terms[inner] is :excluded | :extra(_)
  }

  if price > 0 and not is_divided { price } else { none }
}

pub spec fn median_cents(figures: [Price]) -> Int? {
  if figures.is_empty() { return none }
  sorted = figures.sorted()
  (sorted[(figures.size - 1) / 2].units + sorted[figures.size / 2].units + 1) / 2
}

// There's a summary exactly if there are figures.
pub spec fn summarizes(summary: Figures?, figures: [Price]) -> Bool {
  if figures.is_empty() { return summary is none }
  shown = summary else return false
  shown.count == figures.size
    and median_cents(figures) == shown.median.units
    and figures.has(shown.low)
    and figures.has(shown.high)
    and every price in figures { shown.low <= price <= shown.high }
}

pub spec fn figures_of(bids: [OpenedBid], tree: Tree, task: Size) -> [Price] {
  bids.filter_map(opened => figure_in(tree, opened.bid.written_terms(tree), task))
}
