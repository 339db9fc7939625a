// The routes by which an estimator compares and chooses bids once a job has closed.
import error
import json { Json }
import server/http { Request, Response, SignedIn }
import server/private_rows { Private }
import server/verbs { Verbs }
import ./access { ClosedJob }
import ./bid { OpenedBid }
import ./choice { Choice, Report }
import ./comparison { Comparison }
import ./overrides { no_overrides, Overrides }
import ./recommendations { Recommendations }
import ./shortlist { Shortlist }
import ./stand_ins { StandIn }
import ./state { database, State }

pub fn add_routes(edit router: http.Router<Text>) {
  router.read("GET /jobs/:id/bids/:trade", list_bids)
  router.read("GET /jobs/:id/leveling/:trade", compare)

  // allow(mass-assignment): every field of an Override is the estimator's to set.
  router.write("PUT /jobs/:id/overrides", set_overrides)
  router.read("GET /jobs/:id/overrides", show_overrides)
  router.with(http.Options { max_body: 4 << 20 }, group => {
    // allow(mass-assignment): every field of a Choice is the estimator's to set.
    group.write("PUT /jobs/:id/choice", choose)
  })

  router.read("GET /jobs/:id/choice", show_choice)

  // The search can outlast a request's CPU limit, and has to finish even if the server is busy.
  router.with(http.Options { slow: :finish }, group => {
    group.read("POST /jobs/:id/recommendations", recommend)
  })
}

pub data BidsView is Json { bids: List<OpenedBid> }

fn list_bids(caller: SignedIn<Text>, request: Request, id: Str, trade: Str) -> BidsView {
  database.read(request, state => bids_reply(state, caller, id, trade))
}

pub fn bids_reply(state: State, caller: SignedIn<Text>, id: Str, trade: Str) -> BidsView {
  closed = access.closed_job(state, caller.id, id)
  _ = error.found(closed.job.tree.find_trade(trade))
  BidsView { bids: closed.open_bids(state, trade) }
}

// This is worked out afresh and not saved, so it always has the latest overrides.
fn compare(caller: SignedIn<Text>, request: Request, id: Str, trade: Str) -> Comparison {
  database.read(request, state => comparison_reply(state, caller, id, trade))
}

pub fn comparison_reply(state: State, caller: SignedIn<Text>, id: Str, trade: Str) -> Comparison {
  closed = access.closed_job(state, caller.id, id)
  position = error.found(closed.job.tree.find_trade(trade))
  estimates = access.read_own(caller, closed.job.estimates)
  comparison.compare(
    closed.job.tree,
    estimates,
    overrides_of(closed, state, caller),
    position,
    closed.open_bids(state, trade),
  )
}

// This replaces the job's whole list.
fn set_overrides(caller: SignedIn<Text>, request: Request, id: Str, sent: Overrides) -> Response {
  database.write(request, caller, (state, tx) => {
    http.json_of(200, save_overrides(edit state, tx.user_id, id, sent))
  })
}

pub fn save_overrides(edit state: State, member: Str, id: Str, sent: Overrides) -> Overrides {
  list = sent.in_order_of(access.closed_job(state, member, id).job.tree)
  if list.overrides.is_empty() {
    state.overrides.remove(id)
  } else {
    state.overrides.put(id, Private(member, list))
  }

  list
}

fn show_overrides(caller: SignedIn<Text>, request: Request, id: Str) -> Overrides {
  database.read(request, state => overrides_reply(state, caller, id))
}

pub fn overrides_reply(state: State, caller: SignedIn<Text>, id: Str) -> Overrides {
  overrides_of(access.closed_job(state, caller.id, id), state, caller)
}

fn overrides_of(closed: ClosedJob, state: State, caller: SignedIn<Text>) -> Overrides {
  access.read_own(caller, state.overrides.get(closed.id) else return no_overrides)
}

// A choice is saved even if it has gaps or overlaps, since the shop may settle those in other ways.
// It replaces any earlier one.
fn choose(caller: SignedIn<Text>, request: Request, id: Str, chosen: Choice) -> Response {
  report = database.read(request, state => {
    json.encode(report_on(chosen, state, caller, access.closed_job(state, caller.id, id)))
  })

  database.write(request, caller, (state, tx) => {
    // A closed job's bids never change, so the choice is still valid unless the job has been
    // deleted. If overrides have been saved meanwhile, the report is as if they came afterward.
    _ = access.closed_job(state, tx.user_id, id)
    state.choices.put(id, Private(tx.user_id, chosen))
    http.json(200, report)
  })
}

fn show_choice(caller: SignedIn<Text>, request: Request, id: Str) -> Report {
  database.read(request, state => choice_reply(state, caller, id))
}

pub fn choice_reply(state: State, caller: SignedIn<Text>, id: Str) -> Report {
  closed = access.closed_job(state, caller.id, id)
  chosen = access.read_own(caller, error.found(state.choices.get(id)))
  report_on(chosen, state, caller, closed)
}

fn report_on(chosen: Choice, state: State, caller: SignedIn<Text>, closed: ClosedJob) -> Report {
  bidder_ids = state.bidder_ids(closed.id)
  estimates = access.read_own(caller, closed.job.estimates)
  chosen.report(closed.job.tree, estimates, stand_ins_of(closed, state, caller), pick => {
    closed.open_bid(state, pick.trade, try bidder_ids.get(pick.bidder))
  })
}

fn recommend(
  caller: SignedIn<Text>,
  request: Request,
  id: Str,
  sent: Shortlist,
) -> Recommendations {
  database.read(request, state => recommendations_reply(state, caller, id, sent))
}

pub fn recommendations_reply(
  state: State,
  caller: SignedIn<Text>,
  id: Str,
  sent: Shortlist,
) -> Recommendations {
  closed = access.closed_job(state, caller.id, id)
  candidates = sent.candidates(closed.job.tree, closed.bid_names(state))
  bidder_ids = state.bidder_ids(id)
  estimates = access.read_own(caller, closed.job.estimates)
  prices = stand_ins_of(closed, state, caller)
  recommendations.recommend(closed.job.tree, estimates, prices, candidates, pick => {
    closed.open_bid(state, pick.trade, try bidder_ids.get(pick.bidder))
  })
}

fn stand_ins_of(closed: ClosedJob, state: State, caller: SignedIn<Text>) -> List<StandIn?> {
  estimates = access.read_own(caller, closed.job.estimates)
  stand_ins.for_job(closed.job.tree, estimates, overrides_of(closed, state, caller), trade => {
    closed.open_bids(state, trade)
  })
}
