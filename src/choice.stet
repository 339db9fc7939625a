// The combination of bids that the estimator chooses, and the report on it.
import error
import json { Json }
import ./bid { Bid }
import ./coverage { Purchase }
import ./money { Money }
import ./work { Estimates, Name, TaskKey, Tree }

// A bid to buy, with the names of the extras to take.
pub data Pick is Json { bidder: Name, trade: TaskKey, extras: List<Name> = [] }

pub type Picks = List<Pick> where it.size <= 100, "must have at most 100 bids"

pub data Choice is Json { picks: Picks }

// `price` is what the chosen bids and extras cost. It has nothing for the gaps.
pub data Report is Json {
  picks: List<Pick>,
  price: Money,
  gaps: List<GapView>,
  overlaps: List<OverlapView>,
}

pub data GapView is Json { task: Text, estimate: Money }
pub data OverlapView is Json { task: Text, estimate: Money, bids: List<BidName> }
pub data BidName is Json { bidder: Text, trade: Text }

fn Pick.bid_name(self) -> BidName { BidName { bidder: @bidder, trade: @trade } }

// Fails with a 400 unless each pick is a different bid, and offers the extras that are taken.
pub fn Choice.report(self, tree: Tree, estimates: Estimates, find_bid: fn(Pick) -> Bid?) -> Report {
  purchases = @purchases(tree, find_bid)
  found = coverage.of(tree, purchases)
  gaps = found.gaps.map(task => GapView {
    task: tree.tasks[task].key,
    estimate: estimates.total(tree, task),
  })

  overlaps = found.overlaps.map(overlap => OverlapView {
    task: tree.tasks[overlap.task].key,
    estimate: estimates.total(tree, overlap.task),
    bids: overlap.purchases.map(at => @picks[at].bid_name()),
  })

  Report { picks: @picks, price: purchases.sum(purchase => purchase.price), gaps, overlaps }
}

fn Choice.purchases(self, tree: Tree, find_bid: fn(Pick) -> Bid?) -> List<Purchase> {
  var purchases = List<Purchase>()
  for at, pick in @picks {
    if @picks[..at].any(earlier => earlier.bid_name() == pick.bid_name()) {
      fail bad_pick(at, "is the same bid as an earlier pick", "picked_twice")
    }

    chosen = find_bid(pick) else fail bad_pick(at, "isn't one of the job's bids", "unknown_bid")
    purchase = chosen.purchase(tree, pick.extras) else fail bad_pick(
      at,
      "repeats an extra, or has one that the bid doesn't offer",
      "unknown_extra",
    )
    purchases.push(purchase)
  }

  purchases
}

fn bad_pick(at: Size, reason: error.Sentence, code: error.Sentence) -> error.Error {
  error.with_field(error.bad_request(reason, code), "picks[{at}]")
}
