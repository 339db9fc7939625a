// Proves that what a member is sent doesn't depend on a job's secrets. Each proof changes a secret
// of the job `id`, and compares the replies to any request about the job `asked_id`.
//
// Nothing calls this code. Each handler passes its inputs straight to one of the functions that
// `reply_to` calls, so put any new logic there.
import error
import json
import server/http { SignedIn }
import server/private_rows { Private }
import ../bid { Bid }
import ../bidding
import ../choice { Choice }
import ../jobs
import ../overrides { Overrides }
import ../paging { Wanted }
import ../results
import ../shortlist { Shortlist }
import ../state { Job, State }
import ../work { Estimates }

// Each request that only reads the stored data, each of a bidder's writes, and setting overrides.
// Add a case for a new one.
pub type Request =
  | job_list(Wanted)
  | job
  | opened_bids(trade: Text)
  | leveling(trade: Text)
  | choice
  | recommendations(Shortlist)
  | overrides
  | set_overrides(Overrides)
  | invitation_list(Wanted)
  | invitation
  | own_bid(trade: Text)
  | seal(trade: Text, bid: Bid, now: Moment)
  | withdraw(trade: Text, now: Moment)

fn reply_to(request: Request, edit state: State, caller: SignedIn<Text>, id: Str) -> Text {
  match request {
    :job_list(wanted) => json.encode(jobs.list_reply(state, caller, wanted))
    :job => json.encode(jobs.show_reply(state, caller, id))
    :opened_bids(trade) => json.encode(results.bids_reply(state, caller, id, trade))
    :leveling(trade) => json.encode(results.comparison_reply(state, caller, id, trade))
    :choice => json.encode(results.choice_reply(state, caller, id))
    :recommendations(sent) => json.encode(results.recommendations_reply(state, caller, id, sent))
    :overrides => json.encode(results.overrides_reply(state, caller, id))
    :set_overrides(sent) => json.encode(results.save_overrides(edit state, caller.id, id, sent))
    :invitation_list(wanted) => json.encode(bidding.list_reply(state, caller, wanted))
    :invitation => json.encode(bidding.show_reply(state, caller, id))
    :own_bid(trade) => json.encode(bidding.bid_reply(state, caller, id, trade))
    :seal(trade, bid, now) =>
      json.encode(bidding.save_bid(edit state, caller.id, now, id, trade, bid))
    :withdraw(trade, now) => {
      bidding.remove_bid(edit state, caller.id, now, id, trade)
      ""
    }
  }
}

// A refusal can give a secret away too, so those are compared as well.
type Outcome = replied(Text) | refused(error.Error)

fn outcome(request: Request, state: State, caller: SignedIn<Text>, id: Str) -> Outcome {
  var draft = copy state

  // allow(lost-edit): only the reply is compared.
  :replied(reply_to(request, edit draft, caller, id) catch refusal { return :refused(refusal) })
}

// Nobody but its estimator can tell what a job's estimates are.
pub fn estimates_are_hidden(
  edit state: State,
  request: Request,
  caller: SignedIn<Text>,
  asked_id: Str,
  id: Str,
  other: Estimates,
) -> ProofOnly<Bool> fails nothing {
  claim result

  job = state.jobs.get(id) else return proof_only(true)
  if job.estimator == caller.id { return proof_only(true) }

  // A proof can't tell that a walk over the changed table finds the same jobs, so the two lists are
  // left to the tests that compare worlds.
  if request is :job_list(_) | :invitation_list(_) { return proof_only(true) }

  before = outcome(request, state, caller, asked_id)
  state.jobs.put(id, Job { ..job, estimates: Private(job.estimator, other) })
  after = outcome(request, state, caller, asked_id)
  proof_only(identical(before, after))
}

// Nobody but its estimator can tell what a job's choice is, or whether it has one.
pub fn choice_is_hidden(
  edit state: State,
  request: Request,
  caller: SignedIn<Text>,
  asked_id: Str,
  id: Str,
  other: Choice?,
) -> ProofOnly<Bool> fails nothing {
  claim result

  job = state.jobs.get(id) else return proof_only(true)
  if job.estimator == caller.id { return proof_only(true) }

  before = outcome(request, state, caller, asked_id)
  if other is some(chosen) {
    state.choices.put(id, Private(job.estimator, chosen))
  } else {
    state.choices.remove(id)
  }

  after = outcome(request, state, caller, asked_id)
  proof_only(identical(before, after))
}

// Nobody but its estimator can tell what a job's overrides are, or whether it has any.
pub fn overrides_are_hidden(
  edit state: State,
  request: Request,
  caller: SignedIn<Text>,
  asked_id: Str,
  id: Str,
  other: Overrides?,
) -> ProofOnly<Bool> fails nothing {
  claim result

  job = state.jobs.get(id) else return proof_only(true)
  if job.estimator == caller.id { return proof_only(true) }

  before = outcome(request, state, caller, asked_id)
  if other is some(list) {
    state.overrides.put(id, Private(job.estimator, list))
  } else {
    state.overrides.remove(id)
  }

  after = outcome(request, state, caller, asked_id)
  proof_only(identical(before, after))
}

// A proof can't follow a loop over the changed table, so it leaves out what these say of some other
// job that the caller has closed.
fn loops_over_bids(request: Request) -> Bool {
  request is :opened_bids(_) | :leveling(_) | :choice | :recommendations(_)
}

// Nobody but its bidder and the estimator can tell what a bid says, or whether there is one.
pub fn bid_is_hidden_from_rivals(
  edit state: State,
  request: Request,
  caller: SignedIn<Text>,
  asked_id: Str,
  id: Str,
  trade: Str,
  bidder: Str,
  other: Bid?,
) -> ProofOnly<Bool> fails nothing {
  claim result

  job = state.jobs.get(id) else return proof_only(true)
  if job.estimator == caller.id or bidder == caller.id { return proof_only(true) }
  if asked_id != id and loops_over_bids(request) { return proof_only(true) }

  before = outcome(request, state, caller, asked_id)
  if other is some(bid) {
    state.bids.put((id, trade, bidder), Private(bidder, bid))
  } else {
    state.bids.remove((id, trade, bidder))
  }

  after = outcome(request, state, caller, asked_id)
  proof_only(identical(before, after))
}

// Until closing, the estimator can tell that there's a bid, but not what it says.
pub fn bid_is_sealed_until_closing(
  edit state: State,
  request: Request,
  caller: SignedIn<Text>,
  asked_id: Str,
  id: Str,
  trade: Str,
  bidder: Str,
  other: Bid,
) -> ProofOnly<Bool> fails nothing {
  claim result

  job = state.jobs.get(id) else return proof_only(true)
  if job.is_closed or bidder == caller.id or not state.bids.has((id, trade, bidder)) {
    return proof_only(true)
  }

  if asked_id != id and loops_over_bids(request) { return proof_only(true) }

  before = outcome(request, state, caller, asked_id)
  state.bids.put((id, trade, bidder), Private(bidder, other))
  after = outcome(request, state, caller, asked_id)
  proof_only(identical(before, after))
}
