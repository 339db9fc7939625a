// The combination of bids that the estimator chooses, and what those bids buy.
part proofs/choice

import json { Json }
import ./bid { Bid, BidName, max_extras }
import ./coverage { Purchase }
import ./figures { figure_in }
import ./refusal { bad_field }
import ./scope { is_included }
import ./supply { best_of, buys_only_leaves, is_gap, Supply, supply_of_terms }
import ./work { Name, TaskKey, Tree }

// A bid to buy, with the names of the extras to take. It's stored in this form, so it doesn't hold
// a BidName.
pub data Pick is Json { bidder: Name, trade: TaskKey, extras: List<Name> = [] }

pub fn Pick.bid_name(self) -> BidName {
  claim result.bidder == @bidder and result.trade == @trade

  BidName { bidder: @bidder, trade: @trade }
}

pub type Picks = List<Pick> where it.size <= 100, "must have at most 100 bids"

pub data Choice is Json { picks: Picks }

// Fails with a 400 unless each pick is a different bid, and offers the extras that are taken.
pub fn Choice.purchases(self, tree: Tree, find_bid: fn(BidName) -> Bid?) -> List<Purchase> {
  claim if succeeds { result.size == @picks.size and are_different_bids(@picks) }
  claim if succeeds {
    every at, pick in @picks {
      find_bid(pick.bid_name()) is some(bid)
        and result[at].price.units == bid.cents_with(pick.extras)
        and result[at].terms == bid.terms_with(tree, pick.extras)
        and result[at].written == bid.written_terms(tree)
    }
  }

  var purchases = List<Purchase>()
  for at, pick in @picks {
    if @picks[..at].any(earlier => earlier.bid_name() == pick.bid_name()) {
      fail bad_field("picks[{at}]", "is the same bid as an earlier pick", "picked_twice")
    }

    // This saves searching a huge list for each of the bid's extras.
    if pick.extras.size > max_extras {
      fail bad_field("picks[{at}].extras", "has more than a bid can offer", "too_many_extras")
    }

    chosen = find_bid(pick.bid_name())
      else fail bad_field("picks[{at}]", "isn't one of the job's bids", "unknown_bid")
    purchase = chosen.purchase(tree, pick.extras) else fail bad_field(
      "picks[{at}]",
      "repeats an extra, or has one that the bid doesn't offer",
      "unknown_extra",
    )
    purchases.push(purchase)
  }

  purchases
}

pub spec fn Pick.cents(self, find_bid: fn(BidName) -> Bid?) -> Int {
  if find_bid(@bid_name()) is some(bid) { bid.cents_with(@extras) } else { 0 }
}

// The pick's bid includes the task, either in its lump sum or in an extra that's taken.
pub spec fn Pick.buys(self, tree: Tree, task: Int, find_bid: fn(BidName) -> Bid?) -> Bool {
  find_bid(@bid_name()) is some(bid) and is_included(tree, bid.terms_with(tree, @extras), task)
}

// This takes the bid and not the lookup, so that a proof can tell when two lookups agree.
pub spec fn supply_of_pick(pick: Pick, bid: Bid?, tree: Tree, task: Int) -> Supply {
  found = bid else return :nothing
  supply_of_terms(tree, found.written_terms(tree), found.terms_with(tree, pick.extras), task)
}

// What the picks supply of the task at each position.
pub spec fn supplies_of_picks(
  picks: [Pick],
  tree: Tree,
  find_bid: fn(BidName) -> Bid?,
) -> [Supply] {
  claim buys_only_leaves(tree, result)

  range_list(0, tree.tasks.size).map(task => {
    best_of(picks.map(pick => supply_of_pick(pick, find_bid(pick.bid_name()), tree, task)))
  })
}

pub spec fn are_different_bids(picks: [Pick]) -> Bool {
  every at, pick in picks {
    every earlier in picks[..at] { earlier.bid_name() != pick.bid_name() }
  }
}
