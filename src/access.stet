// Who may see what. Handlers find rows through these functions, and don't test the caller
// themselves.
import error
import server/http { SignedIn }
import server/private_rows { Private }
import server/store
import ./bid { Bid, BidName, OpenedBid }
import ./state { BidIndexes, Job, State }

// Someone else's job gets 404, as if it didn't exist.
pub fn own_job(state: State, member: Str, id: Str) -> Job {
  claim if succeeds { state.jobs.row(id) == result and result.estimator == member }

  job = error.found(state.jobs.get(id))
  if job.estimator != member { fail error.not_found() }
  job
}

// A job that the caller runs and has closed, which is what it takes to read others' bids.
pub check ClosedJob { pub readonly id: Text, pub readonly job: Job } where job.is_closed

pub fn closed_job(state: State, member: Str, id: Str) -> ClosedJob {
  claim if succeeds {
    result.id == id
      and state.jobs.row(id) == result.job
      and result.job.estimator == member
      and result.job.is_closed
  }

  job = own_job(state, member, id)
  if not job.is_closed {
    fail error.conflict("the bids are sealed until you close the job", "sealed")
  }

  ClosedJob { id, job }
}

// A closed job's bids, which can be opened one at a time. This holds no other table, so that
// proofs/privacy.stet's proofs needn't look inside the functions that take it.
pub type ClosedBids {
  job: Text,
  bidder_ids: Map<Text, Text>,
  table: read store.Table<(Text, Text, Text), Private<Bid>, store.InMemory, BidIndexes>,
}

pub fn ClosedJob.bids(self, state: State) -> ClosedBids {
  ClosedBids { job: @id, bidder_ids: state.bidder_ids(@id), table: state.bids }
}

pub fn ClosedBids.open(self, name: BidName) -> Bid? {
  claim (result is not none)
    == (@bidder_ids.get(name.bidder) is some(id) and @table.row((@job, name.trade, id)) is not none)

  id = try @bidder_ids.get(name.bidder)
  stored = try @table.get((@job, name.trade, id))
  stored.read(private_rows.read_as(id)) else panic("a bid is its bidder's")
}

// Returns a trade's bids, in the order of their bidders' names.
pub fn ClosedBids.open_all(self, trade: Str) -> List<OpenedBid> {
  var opened = List<OpenedBid>()
  for bidder, _ in @bidder_ids {
    if @open(BidName { bidder, trade }) is some(bid) { opened.push(OpenedBid { bidder, bid }) }
  }

  opened
}

// Names the bids on these trades without opening them, in the order of their bidders' names.
pub fn ClosedBids.names(self, trades: [Text]) -> List<BidName> {
  var names = List<BidName>()
  for name, bidder in @bidder_ids {
    for trade in trades {
      if @table.has((@job, trade, bidder)) { names.push(BidName { bidder: name, trade }) }
    }
  }

  names
}

// A job that the member wasn't invited to gets 404 too.
pub fn invited_job(state: State, member: Str, id: Str) -> Job {
  claim if succeeds { state.invitations.row((id, member)) is not none }

  if not state.invitations.has((id, member)) { fail error.not_found() }
  state.jobs.get(id) else panic("an invitation has a job")
}

// Reads a row that the caller saved.
pub fn read_own<T: Copy + Owned>(caller: SignedIn<Text>, stored: Private<T>) -> T {
  claim stored.owner == caller.id

  stored.read(private_rows.read_as(caller.id)) else panic("the row was found by its owner")
}
