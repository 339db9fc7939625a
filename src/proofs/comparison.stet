// Proves how one ranking compares with another, and that no bid is charged its own figures. None of
// this runs.
part of comparison

// With the lump sum, extras, rivals and overrides the same, excluding one more task never lowers a
// bid's adjusted total. `before` and `after` are its rows in the rankings of `bids` and `changed`.
pub proof fn excluding_more_never_lowers_a_total(
  tree: Tree,
  estimates: Estimates,
  overrides: Overrides,
  trade: Size,
  bids: [OpenedBid],
  changed: [OpenedBid],
  entry: Size,
  excluded: Size,
  before: RankedBid,
  after: RankedBid,
) {
  require entry < bids.size == changed.size, trade < tree.tasks.size, excluded < tree.tasks.size

  require bids.size <= 1 << 48  // Any list in code meets this, and saying so shortens the proof.

  spec rivals = bids.without(entry)
  spec terms = bids[entry].bid.written_terms(tree)

  require changed.without(entry) == rivals, changed[entry].bid.lump_sum == bids[entry].bid.lump_sum
  require changed[entry].bid.written_terms(tree) == terms.with_item_at(excluded, :excluded)
  require terms[excluded] is not :extra(_), scope.has_whole_extras(tree, terms)
  require is_row_for(before, tree, estimates, overrides, trade, bids, entry)
  require is_row_for(after, tree, estimates, overrides, trade, changed, entry)

  claim before.adjusted_total <= after.adjusted_total

  spec stand_in_cents = stand_in_cents_from(rivals, tree, estimates, overrides)
  ranking_dues.excluding_adds(tree, terms, stand_in_cents, excluded, trade)
}

// Adding a deduction to a bid, anywhere among its extras, changes nothing in its trade's ranking.
pub fn a_deduction_changes_no_ranking(
  tree: Tree,
  estimates: Estimates,
  overrides: Overrides,
  trade: Size,
  bids: List<OpenedBid>,
  entry: Size,
  at: Size,
  deduction: Extra,
) -> Bool {
  require entry < bids.size, at <= bids[entry].bid.extras.size, deduction.price < 0
  claim result

  var changed = copy bids
  changed[entry].bid.extras.insert(at, deduction)
  prove changed[entry].bid.written_terms(tree) == bids[entry].bid.written_terms(tree)
  offers = bids.map(opened => opened.bid.offer(tree))
  offers_now = changed.map(opened => opened.bid.offer(tree))
  prove offers == offers_now
  prove bids.map(opened => opened.bidder) == changed.map(opened => opened.bidder)

  before = compare(tree, estimates, overrides, trade, bids)
  after = compare(tree, estimates, overrides, trade, changed)
  prove after == before by { unfold compare }
  after == before
}

// A bid is due the same whether the stand-ins are drawn from all of the bids or just its rivals.
pub proof fn own_figures_are_unused(
  tree: Tree,
  estimates: Estimates,
  overrides: Overrides,
  trade: Size,
  bids: [OpenedBid],
  offers: [Offer],
  from_all: [Int],
  entry: Size,
) {
  require entry < bids.size == offers.size, trade < tree.tasks.size == from_all.size
  require every i, offer in offers { offer.terms == bids[i].bid.written_terms(tree) }
  require every task, cents in from_all {
    figures = offers.filter_map(offer => figure_in(tree, offer.terms, task))
    cents == stand_ins.cents_for(tree, estimates, overrides, figures, task)
  }

  spec terms = offers[entry].terms
  spec due = ranking_dues.for_bid(tree, terms, from_all)
  claim total_due(tree, estimates, overrides, trade, bids[entry].bid, bids.without(entry))
    == bids[entry].bid.lump_sum.units + ranking_dues.total(tree, due, trade, tree.tasks[trade].end)

  spec from_rivals = stand_in_cents_from(bids.without(entry), tree, estimates, overrides)
  prove every task in 0..tree.tasks.size {
    ranking_dues.for_task(tree, terms, task, from_all[task])
      == ranking_dues.for_task(tree, terms, task, from_rivals[task])
  } by {
    if figure_in(tree, terms, task) is none {
      rivals_give_all_figures(tree, bids, offers, entry, task)
    } else if terms[task] is :included(_) {
      scope.includes_last_leaf(tree, terms, task)
    }
  }
}
