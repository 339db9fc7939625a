// The routes by which an estimator compares bids once a job has closed.
import error
import json { Json }
import server/http { Request, SignedIn }
import server/verbs { Verbs }
import ./access
import ./bid { OpenedBid }
import ./comparison { Comparison }
import ./state { database }

pub fn add_routes(edit router: http.Router<Text>) {
  router.read("GET /jobs/:id/bids/:trade", list_bids)
  router.read("GET /jobs/:id/leveling/:trade", compare)
}

data BidsView is Json { bids: List<OpenedBid> }

fn list_bids(caller: SignedIn<Text>, request: Request, id: Str, trade: Str) -> BidsView {
  database.read(request, state => {
    closed = access.closed_job(state, caller.id, id)
    _ = error.found(closed.job.tree.find_trade(trade))
    BidsView { bids: closed.open_bids(state, trade) }
  })
}

// Nothing that this reads can change after closing, so it's worked out afresh and not saved.
fn compare(caller: SignedIn<Text>, request: Request, id: Str, trade: Str) -> Comparison {
  database.read(request, state => {
    closed = access.closed_job(state, caller.id, id)
    position = error.found(closed.job.tree.find_trade(trade))
    estimates = access.read_own(caller, closed.job.estimates)
    comparison.compare(closed.job.tree, estimates, position, closed.open_bids(state, trade))
  })
}
