// Lemmas about which bids a task's figures come from. None of this runs.
part of figures

// Reading the bids as offers doesn't change their figures.
pub proof fn offers_give_same_figures(tree: Tree, bids: [OpenedBid], offers: [Offer], task: Size) {
  require bids.size == offers.size
  require every i, offer in offers { offer.terms == bids[i].bid.written_terms(tree) }
  claim offers.filter_map(offer => figure_in(tree, offer.terms, task))
    == figures_of(bids, tree, task)
}

// Stand-ins are drawn from all of the bids, which is the same as leaving out one that has no
// figure.
pub proof fn rivals_give_all_figures(
  tree: Tree,
  bids: [OpenedBid],
  offers: [Offer],
  entry: Size,
  task: Size,
) {
  require entry < bids.size == offers.size
  require every i, offer in offers { offer.terms == bids[i].bid.written_terms(tree) }
  require figure_in(tree, offers[entry].terms, task) is none
  claim offers.filter_map(offer => figure_in(tree, offer.terms, task))
    == figures_of(bids.without(entry), tree, task)

  // Take bids off the end, until the one that's left out is the last.
  last = bids.size - 1
  if entry < last {
    rivals_give_all_figures(tree, bids[..last], offers[..last], entry, task)
  } else {
    prove every n in 0..=last {
      offers[..n].filter_map(offer => figure_in(tree, offer.terms, task))
        == figures_of(bids[..n], tree, task)
    }
  }
}
