// Calls the real code on a generated job, as the routes would.
import ../bid { Bid, BidName }
import ../choice { Choice, Pick }
import ../comparison { RankedBid }
import ../overrides { Overrides }
import ../recommendations
import ../reports { Report }
import ../shortlist { Shortlist }
import ../stand_ins { StandIn }
import ../work { Estimates, Tree }
import ./generated { Closed }

data Inputs { tree: Tree, estimates: Estimates, overrides: Overrides, stand_ins: List<StandIn?> }

fn inputs_for(job: Closed) -> Inputs {
  (tree, estimates) = work.flatten(job.trades)
  overrides = Overrides { overrides: job.overridden }
  stand_ins = stand_ins.for_job(tree, estimates, overrides, trade => job.opened(trade))
  Inputs { tree, estimates, overrides, stand_ins }
}

pub fn check_bid(job: Closed, bid: Bid) { bid.check(inputs_for(job).tree) }

pub fn ranking(job: Closed, trade: Str) -> List<RankedBid> {
  Inputs { tree, estimates, overrides, .. } = inputs_for(job)
  position = tree.find_trade(trade) else panic("it's a trade")
  comparison.compare(tree, estimates, overrides, position, job.opened(trade)).bids
}

pub fn report(job: Closed, picks: [Pick]) -> Report {
  Inputs { tree, estimates, stand_ins, .. } = inputs_for(job)
  reports.for_choice(Choice { picks }, tree, estimates, stand_ins, name => job.bid_for(name))
}

pub fn recommended(job: Closed, only: [BidName]) -> List<Report> {
  Inputs { tree, estimates, stand_ins, .. } = inputs_for(job)
  names = job.bids.map(each => each.name())
  found = recommendations.for_shortlist(
    Shortlist { only },
    tree,
    estimates,
    names,
    () => stand_ins,
    name => job.bid_for(name),
  )
  found.choices
}
