// Decides which bids a recommendation may draw on, and limits how many combinations they make.
import error
import json { Json }
import ./bid { Bid, BidName }
import ./refusal { bad_field }
import ./scope
import ./work { Tree }

const max_bids = 100
const max_combinations = 100_000

pub data Shortlist is Json { only: List<BidName> = [] }

// The bidders who may be picked for the trade at a position. If the trade is shortlisted, one of
// them has to be.
pub data Candidates { trade: Size, bidders: List<Text>, is_shortlisted: Bool }

pub fn Candidates.count(self) -> Int {
  @bidders.size + if @is_shortlisted { 0 } else { 1 }
}

// Returns each trade's candidates, in the order of `bids`, which names all of the job's. Fails with
// a 400 for a bad list, or else with a 409 if there are too many combinations.
pub fn Shortlist.candidates(
  self,
  tree: Tree,
  bids: [BidName],
  find_bid: fn(BidName) -> Bid?,
) -> List<Candidates> {
  @check(bids)

  // The whole product may not fit in an Int, so it's tested as it grows.
  var by_trade = List<Candidates>(), combinations = 1
  for trade in tree.trades() {
    candidates = @candidates_for(tree, trade, bids, find_bid)
    combinations *= candidates.count()
    if combinations > max_combinations {
      fail error.conflict(
        "there are over {max_combinations} combinations, so send a shortlist of bids as `only`",
        code: "too_many_combinations",
      )
    }

    by_trade.push(candidates)
  }

  by_trade
}

// Unless it's shortlisted, a bid for none of its own trade's work is no candidate.
fn Shortlist.candidates_for(
  self,
  tree: Tree,
  trade: Size,
  bids: [BidName],
  find_bid: fn(BidName) -> Bid?,
) -> Candidates {
  spec key = tree.tasks.get(trade)?.key
  claim result.trade == trade
  claim result.is_shortlisted == bids.any(name => name.trade == key and @only.has(name))
  claim every bidder: Text {
    result.bidders.has(bidder) == bids.any(name => {
      name.bidder == bidder
        and name.trade == key
        and if result.is_shortlisted {
          @only.has(name)
        } else {
          find_bid(name) is some(found)
            and scope.covers_some_of(tree, found.written_terms(tree), trade)
        }
    })
  }

  on_trade = bids.filter(name => name.trade == tree.tasks[trade].key)
  named = on_trade.filter(name => @only.has(name))
  if not named.is_empty() {
    return Candidates { trade, bidders: named.map(name => name.bidder), is_shortlisted: true }
  }

  with_work = on_trade.filter(name => {
    found = find_bid(name) else panic("it's one of the job's bids")
    scope.has_work_in(tree, trade, found.offer(tree).terms)
  })

  Candidates { trade, bidders: with_work.map(name => name.bidder), is_shortlisted: false }
}

fn Shortlist.check(self, bids: [BidName]) {
  if @only.size > max_bids {
    fail bad_field("only", "must have at most {max_bids} bids", "too_many_bids")
  }

  for at, name in @only {
    if not bids.has(name) {
      fail bad_field("only[{at}]", "isn't one of the job's bids", "unknown_bid")
    }

    if @only[..at].has(name) {
      fail bad_field("only[{at}]", "is named twice", "named_twice")
    }
  }
}
