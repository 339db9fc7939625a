// The routes by which a subcontractor reads invitations and bids.
import error
import json { Json }
import server/http { Request, Response, SignedIn }
import server/private_rows { Private }
import server/verbs { Verbs }
import ./access
import ./bid { Bid }
import ./jobs { Summaries, Summary }
import ./paging { Wanted }
import ./scope
import ./state { database }
import ./work { TaskView, Tree }

pub fn add_routes(edit router: http.Router<Text>) {
  router.read("GET /invitations", list)
  router.read("GET /invitations/:id", show)
  router.with(http.Options { max_body: 256 << 10 }, group => {
    // allow(mass-assignment): every field of a Bid is its bidder's to set.
    group.write("PUT /invitations/:id/bids/:trade", seal)
  })

  router.read("GET /invitations/:id/bids/:trade", show_bid)
  router.write("DELETE /invitations/:id/bids/:trade", withdraw)
}

fn list(caller: SignedIn<Text>, request: Request, wanted: Wanted) -> Summaries {
  database.read(request, state => {
    rows = state.invitations.all_with_key(it => it.bidder, caller.id)
    page = rows.page(wanted.from, wanted.limit, ((id, _), _) => {
      jobs.summary(id, state.jobs.get(id) else panic("an invitation has a job"))
    })

    Summaries { jobs: page.items, next: page.next }
  })
}

data InvitationView is Json { job: Summary, tasks: List<TaskView> }

fn show(caller: SignedIn<Text>, request: Request, id: Str) -> InvitationView {
  database.read(request, state => {
    job = access.invited_job(state, caller.id, id)
    InvitationView { job: jobs.summary(id, job), tasks: job.tree.tasks.map(task => task.view()) }
  })
}

// `unmentioned` warns the bidder of what will be flagged, while there's time to mend it.
data BidView is Json { bid: Bid, unmentioned: List<Text> }

fn bid_view(tree: Tree, trade: Size, bid: Bid) -> BidView {
  unmentioned = scope.unmentioned_leaves(tree, trade, bid.offer(tree).terms)
  BidView { bid, unmentioned: tree.keys_at(unmentioned) }
}

// This replaces the caller's earlier bid for the trade, if there is one.
fn seal(caller: SignedIn<Text>, request: Request, id: Str, trade: Str, bid: Bid) -> Response {
  database.write(request, caller, (state, tx) => {
    job = access.invited_job(state, tx.user_id, id)
    position = error.found(job.tree.find_trade(trade))
    job.check_open(tx.now)
    bid.check(job.tree)
    state.bids.put((id, trade, tx.user_id), Private(tx.user_id, bid))
    http.json_of(200, bid_view(job.tree, position, bid))
  })
}

fn show_bid(caller: SignedIn<Text>, request: Request, id: Str, trade: Str) -> BidView {
  database.read(request, state => {
    tree = access.invited_job(state, caller.id, id).tree
    position = error.found(tree.find_trade(trade))
    stored = error.found(state.bids.get((id, trade, caller.id)))
    bid_view(tree, position, access.read_own(caller, stored))
  })
}

fn withdraw(caller: SignedIn<Text>, request: Request, id: Str, trade: Str) -> Response {
  database.write(request, caller, (state, tx) => {
    job = access.invited_job(state, tx.user_id, id)
    _ = error.found(job.tree.find_trade(trade))
    job.check_open(tx.now)
    if not state.bids.has((id, trade, tx.user_id)) { fail error.not_found() }
    state.bids.remove((id, trade, tx.user_id))
    http.empty(204)
  })
}
