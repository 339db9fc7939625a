// Proves how a choice's total compares with others, by making the real calls. Nothing calls this
// code. The proofs leave out a bid that names a task under an extra, which is never accepted.
import ./bid { Bid, OpenedBid }
import ./choice { Choice, Pick }
import ./comparison
import ./dues
import ./overrides { Overrides }
import ./owed
import ./stand_ins { cents_of }
import ./work { Estimates, Name, Tree }

// In a job with one trade, choosing one bid with no extras gives that bid's adjusted total.
pub fn one_bid_gets_its_adjusted_total(
  tree: Tree,
  estimates: Estimates,
  overrides: Overrides,
  bids: [OpenedBid],
  entry: Size,
  bidder: Name,
) -> ProofOnly<Bool> fails nothing {
  claim result

  if tree.tasks.first()?.end != tree.tasks.size { return proof_only(true) }
  own = bids.get(entry)?.bid else return proof_only(true)
  rows = comparison.compare(tree, estimates, overrides, 0, bids).bids
  prices = stand_ins.for_job(tree, estimates, overrides, _ => bids)
  chosen = Choice { picks: [Pick { bidder, trade: tree.tasks[0].key }] }
  report = chosen.report(tree, estimates, prices, _ => own) catch _ { return proof_only(true) }

  spec terms = own.written_terms(tree)
  spec supplies = choice.supplies_of(chosen.picks, tree, _ => own)
  offers = bids.map(opened => opened.bid.offer(tree))
  proof {
    prove tree.tasks[0].parent is none
    prove every task, cents in cents_of(prices) {
      figures = offers.filter_map(offer => stand_ins.figure_in(tree, offer.terms, task))
      cents == stand_ins.cents_for(tree, estimates, overrides, figures, task)
    } by {
      comparison.offers_give_same_figures(tree, bids, offers, task)
    }

    comparison.own_figures_are_unused(
      tree,
      estimates,
      overrides,
      0,
      bids,
      offers,
      cents_of(prices),
      entry,
    )
    prove own.terms_with(tree, chosen.picks[0].extras) == terms
    prove own.extras.filter(extra => chosen.picks[0].extras.has(extra.name)).is_empty()
    prove own.cents_with(chosen.picks[0].extras) == own.lump_sum.units
    prove report.price == own.lump_sum
    prove every task, supply in supplies { supply == owed.supply_in(tree, terms, task) } by {
      spec each = chosen.picks.map(pick => choice.supply_from(pick, own, tree, task))
      prove each == [owed.supply_in(tree, terms, task)] and supply == owed.best_of(each)
      prove owed.is_no_worse(supply, each[0])
    }

    if dues.has_whole_extras(tree, terms) {
      owed.agrees_with_dues(tree, terms, supplies, cents_of(prices), 0, tree.tasks.size)
      prove report.total.units
        == own.lump_sum.units + owed.total(tree, supplies, cents_of(prices), 0, tree.tasks.size)
      prove report.total.units
        == comparison.total_due(tree, estimates, overrides, 0, own, bids.without(entry))
    }
  }

  proof_only(
    not dues.has_whole_extras(tree, terms) or every row in rows {
      if comparison.is_row_for(row, tree, estimates, overrides, 0, bids, entry) {
        row.adjusted_total == report.total
      }
    }
  )
}
