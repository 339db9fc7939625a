// Decides which bids a recommendation may draw on, and limits how many combinations they make.
import error
import json { Json }
import ./choice { BidName }
import ./work { Tree }

const max_bids = 100
const max_combinations = 100_000

pub data Shortlist is Json { only: List<BidName> = [] }

// The bidders who may be picked for the trade at a position. If the trade is shortlisted, one of
// them has to be.
pub data Candidates { trade: Size, bidders: List<Text>, is_shortlisted: Bool }

pub fn Candidates.count(self) -> Int {
  @bidders.size + if @is_shortlisted { 0 } else { 1 }
}

// Returns each trade's candidates, in the order of `bids`, which names all of the job's. Fails with
// a 400 for a bad list, or else with a 409 if there are too many combinations.
pub fn Shortlist.candidates(self, tree: Tree, bids: [BidName]) -> List<Candidates> {
  @check(bids)
  by_trade = tree.trades().map(trade => {
    on_trade = bids.filter(name => name.trade == tree.tasks[trade].key)
    named = on_trade.filter(name => @only.has(name))
    is_shortlisted = not named.is_empty()
    bidders = (if is_shortlisted { named } else { on_trade }).map(name => name.bidder)
    Candidates { trade, bidders, is_shortlisted }
  })

  // The whole product may not fit in an Int, so it's tested as it grows.
  var combinations = 1
  for candidates in by_trade {
    combinations *= candidates.count()
    if combinations > max_combinations {
      fail error.conflict(
        "there are over {max_combinations} combinations, so send a shortlist of bids as `only`",
        code: "too_many_combinations",
      )
    }
  }

  by_trade
}

fn Shortlist.check(self, bids: [BidName]) {
  if @only.size > max_bids {
    too_many = error.bad_request("must have at most {max_bids} bids", "too_many_bids")
    fail error.with_field(too_many, "only")
  }

  for at, name in @only {
    if not bids.has(name) {
      fail bad_entry(at, "isn't one of the job's bids", "unknown_bid")
    }

    if @only[..at].has(name) { fail bad_entry(at, "is named twice", "named_twice") }
  }
}

fn bad_entry(at: Size, reason: error.Sentence, code: error.Sentence) -> error.Error {
  error.with_field(error.bad_request(reason, code), "only[{at}]")
}
