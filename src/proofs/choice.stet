// Lemmas about what a choice's picks supply. None of this runs.
part of choice

// A leaf is a gap in the picks' supplies exactly if no pick buys it.
pub proof fn supplies_show_gaps(
  picks: [Pick],
  tree: Tree,
  leaf: Size,
  find_bid: fn(BidName) -> Bid?,
) {
  require leaf < tree.tasks.size
  claim is_gap(tree, supplies_of_picks(picks, tree, find_bid), leaf)
    == (tree.is_leaf(leaf) and not picks.any(pick => pick.buys(tree, leaf, find_bid)))

  spec each = picks.map(pick => supply_of_pick(pick, find_bid(pick.bid_name()), tree, leaf))
  prove every at, pick in picks {
    each[at].is_bought() == (tree.is_leaf(leaf) and pick.buys(tree, leaf, find_bid))
  } by {
    if find_bid(pick.bid_name()) is some(bid) { bid.keeps_its_lump_sum(tree, pick.extras, leaf) }
  }

  prove best_of(each).is_bought() == each.any(supply => supply.is_bought())
}

// A pick that supplies none of a task has no figure for it. So a stand-in that's charged draws only
// on unpicked bids.
pub proof fn picks_give_no_figures(pick: Pick, bid: Bid, tree: Tree, task: Size) {
  require task < tree.tasks.size
  require every inner in task..tree.tasks[task].end {
    supply_of_pick(pick, bid, tree, inner) is :nothing
  }

  claim figure_in(tree, bid.written_terms(tree), task) is none

  spec terms = bid.terms_with(tree, pick.extras)
  if figure_in(tree, bid.written_terms(tree), task) is not none {
    scope.includes_last_leaf(tree, terms, task)
  }
}
