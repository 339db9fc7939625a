// A term and a lemma for the proof about a choice's allowances. Neither runs.
part of reports

spec fn are_purchases_of(
  purchases: [Purchase],
  picks: [Pick],
  tree: Tree,
  find_bid: fn(BidName) -> Bid?,
) -> Bool {
  purchases.size == picks.size and every at, pick in picks {
    find_bid(pick.bid_name()) is some(bid)
      and purchases[at].terms == bid.terms_with(tree, pick.extras)
      and purchases[at].written == bid.written_terms(tree)
  }
}

proof fn supplies_show_lump_sums(
  picks: [Pick],
  tree: Tree,
  task: Size,
  find_bid: fn(BidName) -> Bid?,
) {
  require task < tree.tasks.size

  spec supplies = supplies_of_picks(picks, tree, find_bid)
  claim if has_lump_sum(supplies, task, tree.tasks[task].end) {
    has_lump_sum_work(picks, tree, task, find_bid)
  }
}
