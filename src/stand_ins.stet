// The price to put in for a task that a bid leaves out.
import ./bid { OpenedBid }
import ./figures {
  figure, figure_in, Figures, figures_of, median_cents, offers_give_same_figures, summarize,
  summarizes,
}
import ./money { Price }
import ./overrides { Overrides }
import ./scope { Offer }
import ./work { Estimates, Tree }

// An override keeps the figures that it takes the place of, since they're still shown.
pub type StandIn = override(price: Price, rivals: Figures?) | rivals(Figures) | estimate(Price)

pub fn StandIn.amount(self) -> Price {
  match self {
    :override(price, _) => price
    :rivals(summary) => summary.median
    :estimate(price) => price
  }
}

// Each stand-in in cents, or 0 where there is none.
pub spec fn cents_of(stand_ins: [StandIn?]) -> [Int] {
  stand_ins.map(each => if each is some(stand_in) { stand_in.amount().units } else { 0 })
}

// The stand-in for a task that has these figures, or 0 if there's none.
pub spec fn cents_for(
  tree: Tree,
  estimates: Estimates,
  overrides: Overrides,
  figures: [Price],
  task: Int,
) -> Int {
  claim result >= 0

  key = tree.tasks.get(task)?.key else return 0
  if overrides.price_for(key) is some(price) { return price.units }
  if overrides.cover_parts_of(tree, task) { return 0 }
  if median_cents(figures) is some(cents) { return cents }
  if estimates.prices.get(task) is some(some(price)) { price.units } else { 0 }
}

// Returns the stand-in for the task at each position. A parent has one only if it's overridden,
// or if a bid priced it whole and the overrides under it don't cover its leaves.
//
// One list serves all of a trade's bids. A bid that has a figure for a task never needs a stand-in
// for it, so the figures that it's charged by are always its rivals'. `leveling.level` claims that.
pub fn for_each_task(
  tree: Tree,
  estimates: Estimates,
  overrides: Overrides,
  offers: [Offer],
) -> List<StandIn?> {
  require estimates.prices.size == tree.tasks.size
  require every offer in offers { offer.terms.size == tree.tasks.size }
  claim result.size == tree.tasks.size
  claim every task, stand_in in result {
    figures = offers.filter_map(offer => figure_in(tree, offer.terms, task))
    overridden = overrides.price_for(tree.tasks[task].key)
    is_in_parts = overrides.cover_parts_of(tree, task)
    match stand_in {
      some(:override(price, summary)) => overridden == price and summarizes(summary, figures)
      some(:rivals(summary)) =>
        overridden is none and not is_in_parts and summarizes(summary, figures)
      some(:estimate(price)) =>
        overridden is none and figures.is_empty() and estimates.prices[task] == price
      none => overridden is none
        and (is_in_parts or (figures.is_empty() and estimates.prices[task] is none))
    }
  }

  claim every task, cents in cents_of(result) {
    figures = offers.filter_map(offer => figure_in(tree, offer.terms, task))
    cents == cents_for(tree, estimates, overrides, figures, task)
  }

  overridden = tree.tasks.map(task => overrides.price_for(task.key))
  List.filled_by(tree.tasks.size, task => {
    summary = summarize(offers.filter_map(offer => figure(tree, offer.terms, task)))
    if overridden[task] is some(price) { return StandIn.override(price, summary) }
    if not tree.is_leaf(task)
        and tree.all_leaves_lie_within(
          task + 1,
          tree.tasks[task].end,
          inner => overridden[inner] is not none,
        ) {
      return none
    }

    if summary is some(rivals) { return StandIn.rivals(rivals) }
    StandIn.estimate(try estimates.prices[task])
  })
}

// Returns the stand-in for each of a job's tasks, drawn from the bids on that task's own trade. It
// holds one trade's bids at a time, since all of them may not fit in a request's memory.
//
// One list serves every combination too. If a bid has a figure for a task, picking that bid buys
// the task or offers it as an extra. So the figures that are charged are always unpicked bids'.
pub fn for_job(
  tree: Tree,
  estimates: Estimates,
  overrides: Overrides,
  bids_on: fn(Str) -> List<OpenedBid>,
) -> List<StandIn?> {
  claim result.size == tree.tasks.size
  claim every trade, top in tree.tasks {
    if top.parent is none {
      every task in trade..top.end {
        cents_of(result)[task]
          == cents_for(tree, estimates, overrides, figures_of(bids_on(top.key), tree, task), task)
      }
    }
  }

  var stand_ins = List<StandIn?>()
  while stand_ins.size < tree.tasks.size {
    invariant tree.has_whole_subtrees(0, stand_ins.size)
    invariant every earlier in 0..stand_ins.size {
      top = tree.tasks[earlier]
      if top.parent is none {
        every task in earlier..top.end {
          cents_of(stand_ins)[task]
            == cents_for(tree, estimates, overrides, figures_of(bids_on(top.key), tree, task), task)
        }
      }
    }

    trade = stand_ins.size
    drawn = from_bids(tree, estimates, overrides, bids_on(tree.tasks[trade].key))
    stand_ins.extend(drawn[trade..tree.tasks[trade].end])
  }

  stand_ins
}

fn from_bids(
  tree: Tree,
  estimates: Estimates,
  overrides: Overrides,
  bids: [OpenedBid],
) -> List<StandIn?> {
  claim result.size == tree.tasks.size
  claim every task, cents in cents_of(result) {
    cents == cents_for(tree, estimates, overrides, figures_of(bids, tree, task), task)
  }

  offers = bids.map(opened => opened.bid.offer(tree))
  prove every task in 0..tree.tasks.size {
    offers.filter_map(offer => figure_in(tree, offer.terms, task)) == figures_of(bids, tree, task)
  } by {
    offers_give_same_figures(tree, bids, offers, task)
  }

  for_each_task(tree, estimates, overrides, offers)
}
