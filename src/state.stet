// The stored data, and the rules that every change to it has to pass.
import error
import server/private_rows { Private }
import server/saved_state { Tx }
import server/store
import ./bid { Bid }
import ./choice { Choice }
import ./overrides { Overrides }
import ./quota
import ./work { Estimates, Name, Tree }

// One invitation to bid. `estimator` is the id of the member who runs it.
pub data Job {
  estimator: Text,
  title: Name,
  closes_at: Moment,

  // This is saved, and not worked out from the time, so that a clock that's set back can't reopen
  // bidding once the estimator has seen the bids.
  is_closed: Bool = false,
  tree: Tree,
  estimates: Private<Estimates>,
}

// Deadlines are sent as RFC 3339 in UTC, which has four digits for the year.
pub const year_10000 = Moment.from_seconds(253_402_300_800)

// Fails with a 409 once it's too late to bid.
pub fn Job.check_open(self, now: Moment) {
  if @is_closed or now >= @closes_at {
    fail error.conflict("bidding is over", code: "bidding_over")
  }
}

pub data JobIndexes { estimator: store.Index<Text> }

pub JobIndexes is store.Indexes<Text, Job> {
  fn add_keys(edit self, _id: Text, job: Job) {
    names = job.tree.tasks.map(task => task.name) + [job.title]
    @estimator.add_amount(job.estimator, quota.row_bytes(job.tree.tasks.size, names))
  }
}

pub data Invitation { bidder_name: Text }
pub data InvitationIndexes { bidder: store.Index<Text> }

pub InvitationIndexes is store.Indexes<(Text, Text), Invitation> {
  fn add_keys(edit self, key: (Text, Text), _invitation: Invitation) { @bidder.add(key.1) }
}

// These three only total each member's bytes. A bid counts against its bidder, and not the
// estimator, who could otherwise tell its size.
pub data BidIndexes { bidder: store.Index<Text> }
pub data ChoiceIndexes { estimator: store.Index<Text> }
pub data OverrideIndexes { estimator: store.Index<Text> }

pub BidIndexes is store.Indexes<(Text, Text, Text), Private<Bid>> {
  fn add_keys(edit self, _key: (Text, Text, Text), stored: Private<Bid>) {
    Bid { lump_sum: _, includes, excludes, extras } = stored.read_for_index(@bidder)
    items = includes.size + excludes.size + extras.size
    @bidder.add_amount(stored.owner, quota.row_bytes(items, extras.map(extra => extra.name)))
  }
}

pub ChoiceIndexes is store.Indexes<Text, Private<Choice>> {
  fn add_keys(edit self, _id: Text, stored: Private<Choice>) {
    names = stored.read_for_index(@estimator).picks.flat_map(pick => pick.extras + [pick.bidder])
    @estimator.add_amount(stored.owner, quota.row_bytes(names.size, names))
  }
}

pub OverrideIndexes is store.Indexes<Text, Private<Overrides>> {
  fn add_keys(edit self, _id: Text, stored: Private<Overrides>) {
    items = stored.read_for_index(@estimator).overrides.size
    @estimator.add_amount(stored.owner, quota.row_bytes(items, []))
  }
}

pub type State {
  pub jobs: store.Table<Text, Job, store.InMemory, JobIndexes> = store.Table(),

  // By job and bidder.
  pub invitations: store.Table<(Text, Text), Invitation, store.InMemory, InvitationIndexes> =
    store.Table(),

  // By job, trade and bidder. A bid is its bidder's.
  pub bids: store.Table<(Text, Text, Text), Private<Bid>, store.InMemory, BidIndexes> =
    store.Table(),

  // By job. A choice is the estimator's.
  pub choices: store.Table<Text, Private<Choice>, store.InMemory, ChoiceIndexes> = store.Table(),

  // By job. These are the estimator's too, and a job that has none has no row.
  pub overrides: store.Table<Text, Private<Overrides>, store.InMemory, OverrideIndexes> =
    store.Table(),
}

pub State is store.Tables

// Returns the member id of each of a job's bidders by their name, in the order of the names.
pub fn State.bidder_ids(self, job: Str) -> Map<Text, Text> {
  pairs = @invitations.all()
    .under(job)
    .to_list()
    .map((((_, bidder), invitation)) => (invitation.bidder_name, bidder))
  Map.of_pairs(pairs.sorted())
}

// Invitations are left out, since the limits on jobs and bidders keep them small.
fn State.bytes_stored_by(self, member: Str) -> Int {
  @jobs.sum_by(it => it.estimator, member)
    + @bids.sum_by(it => it.bidder, member)
    + @choices.sum_by(it => it.estimator, member)
    + @overrides.sum_by(it => it.estimator, member)
}

// This is at most a couple of thousand rows, so it fits in one change.
pub fn State.remove_job(edit self, id: Str) {
  // A new table has to be listed.
  State { jobs: _, invitations: _, bids: _, choices: _, overrides: _ } = self
  @jobs.remove(id)
  _ = @invitations.remove_range(:under(id))
  _ = @bids.remove_range(:under(id))
  @choices.remove(id)
  @overrides.remove(id)
}

pub const database = saved_state.Database<State>.new()

const max_jobs = 1_000
const max_bidders = 100

pub State is saved_state.Stored {
  keeps_members = true

  fn rules(before: State, after: State, edit tx: Tx) {
    // A new table won't compile until it's listed here.
    State { jobs, invitations, bids, choices, overrides } = after

    only_own_jobs = jobs.all_changes(before.jobs, (_, old_job, new_job) => {
      is_run_by(old_job, tx.user_id) and is_run_by(new_job, tx.user_id)
    })

    kept_only_own_jobs = tx.keeps_rule("only its estimator changes a job", only_own_jobs)
    proved require kept_only_own_jobs

    own_estimates = jobs.all_changes(before.jobs, (_, old_job, new_job) => {
      old_job is not none or new_job is not some(added) or added.estimates.owner == added.estimator
    })

    kept_own_estimates = tx.keeps_rule("a new job's estimates are its estimator's", own_estimates)
    proved require kept_own_estimates

    deadlines_in_range = jobs.all_changes(before.jobs, (_, old_job, new_job) => {
      old_job is not none or new_job is not some(added) or added.closes_at < year_10000
    })

    kept_deadlines_in_range =
      tx.keeps_rule("a new job's deadline is before the year 10000", deadlines_in_range)
    proved require kept_deadlines_in_range

    only_closes = jobs.all_changes(before.jobs, (_, old_job, new_job) => match (old_job, new_job) {
      (none, some(added)) => not added.is_closed
      (some(was), some(edited)) =>
        edited == was or (tx.now >= was.closes_at and edited == Job { ..was, is_closed: true })
      (_, none) => true
    })

    kept_only_closes =
      tx.keeps_rule("a job's only edit is closing it, from its deadline on", only_closes)
    proved require kept_only_closes

    only_own_invitations = invitations.all_changes(before.invitations, ((id, _), _, _) => {
      before.jobs.get(id) is some(job) and job.estimator == tx.user_id
    })

    kept_only_own_invitations =
      tx.keeps_rule("only a job's estimator invites bidders", only_own_invitations)
    proved require kept_only_own_invitations

    // Bids are opened by way of their invitations, so removing one would hide a bid.
    invitations_stay = invitations.all_changes(before.invitations, ((id, _), _, new_invitation) => {
      if new_invitation is none { return not jobs.has(id) }
      before.jobs.get(id) is some(job) and not job.is_closed and tx.now < job.closes_at
    })

    kept_invitations_stay =
      tx.keeps_rule("an invitation is made in time, and goes only with its job", invitations_stay)
    proved require kept_invitations_stay

    only_own_bids = bids.all_changes(before.bids, ((id, _, bidder), _, new_bid) => {
      if new_bid is none and not jobs.has(id) { return true }  // It goes with its job.
      bidder == tx.user_id
        and invitations.has((id, bidder))
        and (new_bid is not some(saved) or saved.owner == bidder)
    })

    kept_only_own_bids = tx.keeps_rule("only its invited bidder changes a bid", only_own_bids)
    proved require kept_only_own_bids

    bids_in_time = bids.all_changes(before.bids, ((id, _, _), _, new_bid) => {
      if new_bid is none and not jobs.has(id) { return true }
      before.jobs.get(id) is some(job) and not job.is_closed and tx.now < job.closes_at
    })

    kept_bids_in_time = tx.keeps_rule("no bid changes from the deadline on", bids_in_time)
    proved require kept_bids_in_time

    only_own_choices = choices.all_changes(before.choices, (id, _, new_choice) => {
      before.jobs.get(id) is some(job)
        and job.estimator == tx.user_id
        and (new_choice is not some(saved) or (job.is_closed and saved.owner == tx.user_id))
    })

    kept_only_own_choices =
      tx.keeps_rule("only a closed job's estimator chooses its bids", only_own_choices)
    proved require kept_only_own_choices

    only_own_overrides = overrides.all_changes(before.overrides, (id, _, new_list) => {
      before.jobs.get(id) is some(job)
        and job.estimator == tx.user_id
        and (new_list is not some(saved) or (job.is_closed and saved.owner == tx.user_id))
    })

    kept_only_own_overrides =
      tx.keeps_rule("only a closed job's estimator overrides its stand-ins", only_own_overrides)
    proved require kept_only_own_overrides

    nothing_left = jobs.all_changes(before.jobs, (id, _, new_job) => {
      new_job is not none
        or (invitations.count_under(id) == 0
          and bids.count_under(id) == 0
          and not choices.has(id)
          and not overrides.has(id))
    })

    kept_nothing_left = tx.keeps_rule("a deleted job leaves nothing behind", nothing_left)
    proved require kept_nothing_left

    tx.guard_rule(
      "a job has at most 100 bidders",
      invitations.all_changes(
        before.invitations,
        ((id, _), _, _) => invitations.count_under(id) <= max_bidders,
      ),
      message: "This job has too many bidders.",
    )

    tx.guard_rule(
      "a member has at most 1,000 jobs",
      jobs.count_by(it => it.estimator, tx.user_id) <= max_jobs,
      message: "You have too many jobs.",
    )

    tx.guard_rule(
      "a member's rows don't grow past their quota",
      after.bytes_stored_by(tx.user_id) <= max(quota.max_bytes, before.bytes_stored_by(tx.user_id)),
      message: "You have stored too much.",
    )
  }
}

// True unless there's a job, and it's someone else's.
fn is_run_by(job: Job?, member: Str) -> Bool { job is not some(found) or found.estimator == member }
