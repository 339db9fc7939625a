// The routes by which a subcontractor reads invitations and bids.
import error
import json { Json }
import server/http { Request, Response, SignedIn }
import server/private_rows { Private }
import server/verbs { Verbs }
import ./access
import ./bid { Bid }
import ./jobs { Summaries, Summary }
import ./paging { Wanted }
import ./scope
import ./state { database, State }
import ./work { TaskView, Tree }

pub fn add_routes(edit router: http.Router<Text>) {
  router.read("GET /invitations", list)
  router.read("GET /invitations/:id", show)
  router.with(http.Options { max_body: 256 << 10 }, group => {
    // allow(mass-assignment): every field of a Bid is its bidder's to set.
    group.write("PUT /invitations/:id/bids/:trade", seal)
  })

  router.read("GET /invitations/:id/bids/:trade", show_bid)
  router.write("DELETE /invitations/:id/bids/:trade", withdraw)
}

fn list(caller: SignedIn<Text>, request: Request, wanted: Wanted) -> Summaries {
  database.read(request, state => list_reply(state, caller, wanted))
}

pub fn list_reply(state: State, caller: SignedIn<Text>, wanted: Wanted) -> Summaries {
  rows = state.invitations.all_with_key(it => it.bidder, caller.id)
  page = rows.page(wanted.from, wanted.limit, ((id, _), _) => {
    jobs.summary(id, state.jobs.get(id) else panic("an invitation has a job"))
  })

  Summaries { jobs: page.items, next: page.next }
}

pub data InvitationView is Json { job: Summary, tasks: List<TaskView> }

fn show(caller: SignedIn<Text>, request: Request, id: Str) -> InvitationView {
  database.read(request, state => show_reply(state, caller, id))
}

pub fn show_reply(state: State, caller: SignedIn<Text>, id: Str) -> InvitationView {
  job = access.invited_job(state, caller.id, id)
  InvitationView { job: jobs.summary(id, job), tasks: job.tree.tasks.map(task => task.view()) }
}

// `unmentioned` warns the bidder of what will be flagged, while there's time to mend it.
pub data BidView is Json { bid: Bid, unmentioned: List<Text> }

fn bid_view(tree: Tree, trade: Size, bid: Bid) -> BidView {
  claim result.bid == bid
  claim tree.are_leaves_where(result.unmentioned, leaf => {
    tree.is_within(leaf, trade) and not scope.is_mentioned(tree, bid.written_terms(tree), leaf)
  })

  unmentioned = scope.unmentioned_leaves(tree, trade, bid.offer(tree).terms)
  BidView { bid, unmentioned: tree.keys_at(unmentioned) }
}

// This replaces the caller's earlier bid for the trade, if there is one.
fn seal(caller: SignedIn<Text>, request: Request, id: Str, trade: Str, bid: Bid) -> Response {
  database.write(request, caller, (state, tx) => {
    http.json_of(200, save_bid(edit state, tx.user_id, tx.now, id, trade, bid))
  })
}

pub fn save_bid(
  edit state: State,
  bidder: Str,
  now: Moment,
  id: Str,
  trade: Str,
  bid: Bid,
) -> BidView {
  // The rules on the stored data would also be kept by refusing every bid.
  claim succeeds
    == ((old state).jobs.row(id) is some(job)
      and (old state).invitations.row((id, bidder)) is not none
      and job.tree.tasks.any(task => task.key == trade and task.parent is none)
      and not job.is_closed
      and now < job.closes_at
      and bid.fits(job.tree))
  claim if succeeds { state.bids.row((id, trade, bidder)) == Private(bidder, bid) }
  claim state.bids.differs_only_at((old state).bids, (id, trade, bidder))

  job = access.invited_job(state, bidder, id)
  position = error.found(job.tree.find_trade(trade))
  job.check_open(now)
  bid.check(job.tree)
  state.bids.put((id, trade, bidder), Private(bidder, bid))
  bid_view(job.tree, position, bid)
}

fn show_bid(caller: SignedIn<Text>, request: Request, id: Str, trade: Str) -> BidView {
  database.read(request, state => bid_reply(state, caller, id, trade))
}

pub fn bid_reply(state: State, caller: SignedIn<Text>, id: Str, trade: Str) -> BidView {
  tree = access.invited_job(state, caller.id, id).tree
  position = error.found(tree.find_trade(trade))
  stored = error.found(state.bids.get((id, trade, caller.id)))
  bid_view(tree, position, access.read_own(caller, stored))
}

fn withdraw(caller: SignedIn<Text>, request: Request, id: Str, trade: Str) -> Response {
  database.write(request, caller, (state, tx) => {
    remove_bid(edit state, tx.user_id, tx.now, id, trade)
    http.empty(204)
  })
}

pub fn remove_bid(edit state: State, bidder: Str, now: Moment, id: Str, trade: Str) {
  job = access.invited_job(state, bidder, id)
  _ = error.found(job.tree.find_trade(trade))
  job.check_open(now)
  if not state.bids.has((id, trade, bidder)) { fail error.not_found() }
  state.bids.remove((id, trade, bidder))
}
