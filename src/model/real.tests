// Calls the real code on a generated job, as the routes would.
import ../bid { Bid }
import ../choice { BidName, Choice, Pick, Report }
import ../comparison { RankedBid }
import ../overrides { Overrides }
import ../recommendations
import ../shortlist { Shortlist }
import ../stand_ins { StandIn }
import ../work { Estimates, Tree }
import ./generated { Closed }

data Inputs { tree: Tree, estimates: Estimates, overrides: Overrides, stand_ins: List<StandIn?> }

fn inputs_for(job: Closed) -> Inputs {
  (tree, estimates) = work.flatten(job.trades)
  overrides = Overrides { overrides: job.overridden }
  stand_ins = stand_ins.for_job(tree, estimates, overrides, trade => job.opened(trade))
  Inputs { tree, estimates, overrides, stand_ins }
}

pub fn check_bid(job: Closed, bid: Bid) { bid.check(inputs_for(job).tree) }

pub fn ranking(job: Closed, trade: Str) -> List<RankedBid> {
  Inputs { tree, estimates, overrides, .. } = inputs_for(job)
  position = tree.find_trade(trade) else panic("it's a trade")
  comparison.compare(tree, estimates, overrides, position, job.opened(trade)).bids
}

pub fn report(job: Closed, picks: [Pick]) -> Report {
  Inputs { tree, estimates, stand_ins, .. } = inputs_for(job)
  Choice { picks }.report(tree, estimates, stand_ins, pick => job.bid_for(pick))
}

pub fn recommended(job: Closed, only: [BidName]) -> List<Report> {
  Inputs { tree, estimates, stand_ins, .. } = inputs_for(job)
  candidates = Shortlist { only }.candidates(tree, job.bids.map(each => each.name()), name => {
    job.bid_for(Pick { bidder: name.bidder, trade: name.trade })
  })

  recommendations.recommend(
    tree,
    estimates,
    stand_ins,
    candidates,
    pick => job.bid_for(pick),
  ).choices
}
