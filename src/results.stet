// The routes by which an estimator compares and chooses bids once a job has closed.
import error
import json { Json }
import server/http { Request, Response, SignedIn }
import server/private_rows { Private }
import server/verbs { Verbs }
import ./access { ClosedBids, ClosedJob }
import ./bid { OpenedBid }
import ./choice { Choice }
import ./comparison { Comparison }
import ./overrides { no_overrides, Overrides }
import ./recommendations { Recommendations }
import ./reports { Report }
import ./shortlist { Shortlist }
import ./stand_ins { StandIn }
import ./state { database, State }
import ./work { Estimates, Tree }

pub fn add_routes(edit router: http.Router<Text>) {
  router.read("GET /jobs/:id/bids/:trade", list_bids)
  router.read("GET /jobs/:id/leveling/:trade", compare)

  // allow(mass-assignment): every field of an Override is the estimator's to set.
  router.write("PUT /jobs/:id/overrides", set_overrides)
  router.read("GET /jobs/:id/overrides", show_overrides)
  router.with(http.Options { max_body: 4 << 20 }, group => {
    // allow(mass-assignment): every field of a Choice is the estimator's to set.
    group.write("PUT /jobs/:id/choice", choose)
  })

  router.read("GET /jobs/:id/choice", show_choice)

  // The search can outlast a request's CPU limit, and has to finish even if the server is busy.
  router.with(http.Options { slow: :finish }, group => {
    group.read("POST /jobs/:id/recommendations", recommend)
  })
}

pub data BidsView is Json { bids: List<OpenedBid> }

fn list_bids(caller: SignedIn<Text>, request: Request, id: Str, trade: Str) -> BidsView {
  database.read(request, state => bids_reply(state, caller, id, trade))
}

pub fn bids_reply(state: State, caller: SignedIn<Text>, id: Str, trade: Str) -> BidsView {
  closed = access.closed_job(state, caller.id, id)
  _ = error.found(closed.job.tree.find_trade(trade))
  BidsView { bids: closed.bids(state).open_all(trade) }
}

// This is worked out afresh and not saved, so it always has the latest overrides.
fn compare(caller: SignedIn<Text>, request: Request, id: Str, trade: Str) -> Comparison {
  database.read(request, state => comparison_reply(state, caller, id, trade))
}

pub fn comparison_reply(state: State, caller: SignedIn<Text>, id: Str, trade: Str) -> Comparison {
  closed = access.closed_job(state, caller.id, id)
  position = error.found(closed.job.tree.find_trade(trade))
  estimates = access.read_own(caller, closed.job.estimates)
  comparison.compare(
    closed.job.tree,
    estimates,
    overrides_of(closed, state, caller),
    position,
    closed.bids(state).open_all(trade),
  )
}

// This replaces the job's whole list.
fn set_overrides(caller: SignedIn<Text>, request: Request, id: Str, sent: Overrides) -> Response {
  database.write(request, caller, (state, tx) => {
    http.json_of(200, save_overrides(edit state, tx.user_id, id, sent))
  })
}

pub fn save_overrides(edit state: State, member: Str, id: Str, sent: Overrides) -> Overrides {
  list = sent.in_order_of(access.closed_job(state, member, id).job.tree)
  if list.overrides.is_empty() {
    state.overrides.remove(id)
  } else {
    state.overrides.put(id, Private(member, list))
  }

  list
}

fn show_overrides(caller: SignedIn<Text>, request: Request, id: Str) -> Overrides {
  database.read(request, state => overrides_reply(state, caller, id))
}

pub fn overrides_reply(state: State, caller: SignedIn<Text>, id: Str) -> Overrides {
  overrides_of(access.closed_job(state, caller.id, id), state, caller)
}

fn overrides_of(closed: ClosedJob, state: State, caller: SignedIn<Text>) -> Overrides {
  access.read_own(caller, state.overrides.get(closed.id) else return no_overrides)
}

// A choice is saved even if it has gaps or overlaps, since the shop may settle those in other ways.
// It replaces any earlier one.
fn choose(caller: SignedIn<Text>, request: Request, id: Str, chosen: Choice) -> Response {
  report = database.read(request, state => {
    closed = access.closed_job(state, caller.id, id)
    json.encode(sources_of(closed, state, caller).report_on(chosen))
  })

  database.write(request, caller, (state, tx) => {
    // A closed job's bids never change, so the choice is still valid unless the job has been
    // deleted. If overrides have been saved meanwhile, the report is as if they came afterward.
    _ = access.closed_job(state, tx.user_id, id)
    state.choices.put(id, Private(tx.user_id, chosen))
    http.json(200, report)
  })
}

fn show_choice(caller: SignedIn<Text>, request: Request, id: Str) -> Report {
  database.read(request, state => choice_reply(state, caller, id))
}

pub fn choice_reply(state: State, caller: SignedIn<Text>, id: Str) -> Report {
  closed = access.closed_job(state, caller.id, id)
  chosen = access.read_own(caller, error.found(state.choices.get(id)))
  sources_of(closed, state, caller).report_on(chosen)
}

fn recommend(
  caller: SignedIn<Text>,
  request: Request,
  id: Str,
  sent: Shortlist,
) -> Recommendations {
  database.read(request, state => recommendations_reply(state, caller, id, sent))
}

pub fn recommendations_reply(
  state: State,
  caller: SignedIn<Text>,
  id: Str,
  sent: Shortlist,
) -> Recommendations {
  sources_of(access.closed_job(state, caller.id, id), state, caller).recommend(sent)
}

// All that a choice's report draws on.
data Sources { tree: Tree, estimates: Estimates, overrides: Overrides, bids: ClosedBids }

fn sources_of(closed: ClosedJob, state: State, caller: SignedIn<Text>) -> Sources {
  Sources {
    tree: closed.job.tree,
    estimates: access.read_own(caller, closed.job.estimates),
    overrides: overrides_of(closed, state, caller),
    bids: closed.bids(state),
  }
}

fn Sources.report_on(self, chosen: Choice) -> Report {
  reports.for_choice(chosen, @tree, @estimates, @stand_ins(), name => @bids.open(name))
}

fn Sources.recommend(self, sent: Shortlist) -> Recommendations {
  names = @bids.names(@tree.trade_keys())
  recommendations.for_shortlist(
    sent,
    @tree,
    @estimates,
    names,
    () => @stand_ins(),
    name => @bids.open(name),
  )
}

fn Sources.stand_ins(self) -> List<StandIn?> {
  stand_ins.for_job(@tree, @estimates, @overrides, trade => @bids.open_all(trade))
}
