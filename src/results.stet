// The routes by which an estimator compares and chooses bids once a job has closed.
import error
import json { Json }
import server/http { Request, Response, SignedIn }
import server/private_rows { Private }
import server/verbs { Verbs }
import ./access { ClosedJob }
import ./bid { OpenedBid }
import ./choice { Choice, Report }
import ./comparison { Comparison }
import ./overrides { no_overrides }
import ./state { database, State }

pub fn add_routes(edit router: http.Router<Text>) {
  router.read("GET /jobs/:id/bids/:trade", list_bids)
  router.read("GET /jobs/:id/leveling/:trade", compare)
  router.with(http.Options { max_body: 4 << 20 }, group => {
    // allow(mass-assignment): every field of a Choice is the estimator's to set.
    group.write("PUT /jobs/:id/choice", choose)
  })

  router.read("GET /jobs/:id/choice", show_choice)
}

pub data BidsView is Json { bids: List<OpenedBid> }

fn list_bids(caller: SignedIn<Text>, request: Request, id: Str, trade: Str) -> BidsView {
  database.read(request, state => bids_reply(state, caller, id, trade))
}

pub fn bids_reply(state: State, caller: SignedIn<Text>, id: Str, trade: Str) -> BidsView {
  closed = access.closed_job(state, caller.id, id)
  _ = error.found(closed.job.tree.find_trade(trade))
  BidsView { bids: closed.open_bids(state, trade) }
}

// Nothing that this reads can change after closing, so it's worked out afresh and not saved.
fn compare(caller: SignedIn<Text>, request: Request, id: Str, trade: Str) -> Comparison {
  database.read(request, state => comparison_reply(state, caller, id, trade))
}

pub fn comparison_reply(state: State, caller: SignedIn<Text>, id: Str, trade: Str) -> Comparison {
  closed = access.closed_job(state, caller.id, id)
  position = error.found(closed.job.tree.find_trade(trade))
  estimates = access.read_own(caller, closed.job.estimates)
  comparison.compare(
    closed.job.tree,
    estimates,
    no_overrides,
    position,
    closed.open_bids(state, trade),
  )
}

// A choice is saved even if it has gaps or overlaps, since the shop may settle those in other ways.
// It replaces any earlier one.
fn choose(caller: SignedIn<Text>, request: Request, id: Str, chosen: Choice) -> Response {
  report = database.read(request, state => {
    json.encode(report_on(chosen, state, caller, access.closed_job(state, caller.id, id)))
  })

  database.write(request, caller, (state, tx) => {
    // A closed job's bids never change, so the report stands unless the job has been deleted.
    _ = access.closed_job(state, tx.user_id, id)
    state.choices.put(id, Private(tx.user_id, chosen))
    http.json(200, report)
  })
}

fn show_choice(caller: SignedIn<Text>, request: Request, id: Str) -> Report {
  database.read(request, state => choice_reply(state, caller, id))
}

pub fn choice_reply(state: State, caller: SignedIn<Text>, id: Str) -> Report {
  closed = access.closed_job(state, caller.id, id)
  chosen = access.read_own(caller, error.found(state.choices.get(id)))
  report_on(chosen, state, caller, closed)
}

fn report_on(chosen: Choice, state: State, caller: SignedIn<Text>, closed: ClosedJob) -> Report {
  bidder_ids = state.bidder_ids(closed.id)
  estimates = access.read_own(caller, closed.job.estimates)
  chosen.report(closed.job.tree, estimates, pick => {
    closed.open_bid(state, pick.trade, try bidder_ids.get(pick.bidder))
  })
}
