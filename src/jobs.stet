// The routes by which an estimator runs a job.
import error
import json { Json }
import server/http { Created, Reply, Request, Response, SignedIn }
import server/private_rows { Private }
import server/verbs { Verbs }
import ./access
import ./paging { Wanted }
import ./state { database, Invitation, Job, State, year_10000 }
import ./work { Name, NewTask, TaskView }

pub fn add_routes(edit router: http.Router<Text>) {
  router.with(http.Options { max_body: 1 << 20 }, group => group.write("POST /jobs", create))
  router.read("GET /jobs", list)
  router.read("GET /jobs/:id", show)
  router.write("POST /jobs/:id/bidders", invite)
  router.write("POST /jobs/:id/close", close)
  router.write("DELETE /jobs/:id", delete)
}

// What the estimator and the bidders may all know of a job.
pub data Summary is Json { id: Text, title: Text, closes_at: Moment, is_closed: Bool }
pub data Summaries is Json { jobs: List<Summary>, next: Text? }

pub fn summary(id: Str, job: Job) -> Summary {
  Summary { id, title: job.title, closes_at: job.closes_at, is_closed: job.is_closed }
}

data NewJob is Json { title: Name, closes_at: Moment, tasks: List<NewTask> }

fn create(caller: SignedIn<Text>, request: Request, new: NewJob) -> Response {
  (tree, estimates) = work.flatten(new.tasks)
  database.write(request, caller, (state, tx) => {
    error.check(new.closes_at > tx.now, "closes_at has to be in the future", code: "past_deadline")
    error.check(new.closes_at < year_10000, "closes_at is past the year 9999", code: "far_deadline")
    id = tx.new_id()
    job = Job {
      estimator: tx.user_id,
      title: new.title,
      closes_at: new.closes_at,
      tree,
      estimates: Private(tx.user_id, estimates),
    }

    state.jobs.insert(id, job)
    Created(summary(id, job)).respond()
  })
}

fn list(caller: SignedIn<Text>, request: Request, wanted: Wanted) -> Summaries {
  database.read(request, state => list_reply(state, caller, wanted))
}

pub fn list_reply(state: State, caller: SignedIn<Text>, wanted: Wanted) -> Summaries {
  rows = state.jobs.all_with_key(it => it.estimator, caller.id)
  page = rows.page(wanted.from, wanted.limit, (id, job) => summary(id, job))
  Summaries { jobs: page.items, next: page.next }
}

pub data JobView is Json { job: Summary, tasks: List<TaskView>, bidders: List<BidderView> }

// Before closing, the estimator learns only which trades a bidder has bid on.
pub data BidderView is Json { name: Text, trades: List<Text> }

fn show(caller: SignedIn<Text>, request: Request, id: Str) -> JobView {
  database.read(request, state => show_reply(state, caller, id))
}

pub fn show_reply(state: State, caller: SignedIn<Text>, id: Str) -> JobView {
  job = access.own_job(state, caller.id, id)
  estimates = access.read_own(caller, job.estimates)
  tasks = List.filled_by(job.tree.tasks.size, at => {
    TaskView { ..job.tree.tasks[at].view(), estimate: estimates.prices[at] }
  })

  trades = job.tree.trade_keys()
  bidder_ids = state.bidder_ids(id)

  // proofs/privacy.stet's proof can follow a read of the bids in one list's `map`, but not in a
  // `filter`.
  possible = bidder_ids.values().flat_map(bidder => trades.map(trade => (trade, bidder)))
  sealed = Map.of_pairs(
    possible.map(((trade, bidder)) => ((trade, bidder), state.bids.has((id, trade, bidder))))
  )
  bidders = bidder_ids.map((name, bidder) => {
    BidderView { name, trades: trades.filter(trade => sealed.get((trade, bidder)) == true) }
  })

  JobView { job: summary(id, job), tasks, bidders }
}

data NewBidder is Json { name: Name }

// Inviting someone again changes nothing.
fn invite(caller: SignedIn<Text>, request: Request, id: Str, new: NewBidder) -> Response {
  database.write(request, caller, (state, tx) => {
    access.own_job(state, tx.user_id, id).check_open(tx.now)
    bidder = tx.members.by_name(new.name)
      else fail error.bad_request("nobody has signed up with that name", code: "unknown_member")
    error.check(bidder.id != tx.user_id, "you can't bid on your own job", code: "own_job")
    state.invitations.put((id, bidder.id), Invitation { bidder_name: bidder.name })
    http.empty(204)
  })
}

// Opens the bids to the estimator. Closing a job again changes nothing.
fn close(caller: SignedIn<Text>, request: Request, id: Str) -> Response {
  database.write(request, caller, (state, tx) => {
    var job = access.own_job(state, tx.user_id, id)
    if not job.is_closed and tx.now < job.closes_at {
      fail error.conflict("bidding is open until {job.closes_at}", code: "still_open")
    }

    job.is_closed = true
    state.jobs.put(id, job)
    http.json_of(200, summary(id, job))
  })
}

fn delete(caller: SignedIn<Text>, request: Request, id: Str) -> Response {
  database.write(request, caller, (state, tx) => {
    _ = access.own_job(state, tx.user_id, id)
    state.remove_job(id)
    http.empty(204)
  })
}
