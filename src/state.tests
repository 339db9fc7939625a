// These tests break each rule in `State.rules` on purpose. The routes never do, so nothing else
// would notice if a rule were weakened or removed.
import ./overrides { Override }
import ./samples

const deadline = Moment.epoch() + 1h

fn job_of(estimator: Str) -> Job {
  (tree, estimates) = samples.flat_kitchen()
  Job {
    estimator,
    title: "Kitchen",
    closes_at: deadline,
    tree,
    estimates: Private(estimator, estimates),
  }
}

// The shop has one job, "j", and has invited Ann.
fn open_state() -> State {
  var state = State {}
  state.jobs.insert("j", job_of("shop"))
  invite(edit state, "ann")
  state
}

fn invite(edit state: State, bidder: Str, job: Str = "j") {
  state.invitations.put((job, bidder), Invitation { bidder_name: bidder })
}

fn seal(edit state: State, bidder: Str, owner: Str) {
  state.bids.put(("j", "tops", bidder), Private(owner, Bid { lump_sum: 100 }))
}

fn state_with_bid() -> State {
  var state = open_state()
  seal(edit state, "ann", "ann")
  state
}

fn remove_bid(edit state: State) { state.bids.remove(("j", "tops", "ann")) }

fn close(edit state: State) {
  _ = state.jobs.update("j", job => { job.is_closed = true })
}

fn closed_state() -> State {
  var state = state_with_bid()
  close(edit state)
  state
}

// Returns whether the rules let `member` make this edit.
fn is_allowed(
  member: Str,
  make_edit: fn(edit State),
  before: State = open_state(),
  now: Moment = Moment.epoch(),
) -> Bool {
  var after = copy before, tx = saved_state.fake_tx(member, now)
  make_edit(edit after)
  saved_state.run_rules(before, after, edit tx)
  tx.broken_rule is none
}

test "only its estimator changes a job" {
  expect is_allowed("shop", state => state.remove_job("j"))
  expect not is_allowed("ann", state => state.remove_job("j"))
  expect not is_allowed("ann", state => state.jobs.put("j", job_of("ann")))
  expect not is_allowed("ann", state => state.jobs.put("k", job_of("shop")))
}

test "a new job's estimates are its estimator's" {
  expect is_allowed("shop", state => state.jobs.put("k", job_of("shop")))
  anns = job_of("ann").estimates
  expect not is_allowed("shop", state => state.jobs.put("k", Job {
    ..job_of("shop"),
    estimates: anns,
  }))
}

test "a new job's deadline is before the year 10000" {
  for (closes_at, expected) in [(year_10000 - 1us, true), (year_10000, false)] {
    job = Job { ..job_of("shop"), closes_at }
    expect is_allowed("shop", state => state.jobs.put("k", job)) == expected
  }
}

test "a job's only edit is closing it, from its deadline on" {
  expect is_allowed("shop", close, now: deadline)
  expect not is_allowed("shop", close, now: deadline - 1ms)
  expect not is_allowed(
    "shop",
    state => state.jobs.put("j", job_of("shop")),
    closed_state(),
    deadline,
  )
  expect not is_allowed("shop", state => state.jobs.put("k", Job {
    ..job_of("shop"),
    is_closed: true,
  }))

  sooner = Job { ..job_of("shop"), closes_at: Moment.epoch() }
  expect not is_allowed("shop", state => state.jobs.put("j", sooner))
}

test "only a job's estimator invites bidders" {
  expect is_allowed("shop", state => invite(edit state, "bo"))
  expect not is_allowed("bo", state => invite(edit state, "bo"))
  expect not is_allowed("shop", state => invite(edit state, "bo", job: "missing"))
}

test "an invitation is made only before the deadline, and goes only with its job" {
  expect not is_allowed("shop", state => state.invitations.remove(("j", "ann")), closed_state())
  expect not is_allowed("shop", state => state.invitations.remove(("j", "ann")), state_with_bid())
  expect not is_allowed("shop", state => invite(edit state, "bo"), now: deadline)
  expect not is_allowed("shop", state => invite(edit state, "bo"), closed_state())
}

test "only its invited bidder changes a bid" {
  expect is_allowed("ann", state => seal(edit state, "ann", "ann"))
  expect not is_allowed("ann", state => seal(edit state, "ann", owner: "shop"))
  expect not is_allowed("shop", state => seal(edit state, "ann", "ann"))
  expect not is_allowed("bo", state => seal(edit state, "bo", "bo"))
  expect not is_allowed("shop", remove_bid, state_with_bid())
}

test "no bid changes from the deadline on" {
  expect is_allowed("ann", remove_bid, state_with_bid(), now: deadline - 1ms)
  expect not is_allowed("ann", remove_bid, state_with_bid(), now: deadline)
  expect not is_allowed("ann", state => seal(edit state, "ann", "ann"), now: deadline)
  expect not is_allowed("ann", remove_bid, closed_state(), now: deadline - 1ms)
}

fn choose(edit state: State, owner: Str) {
  state.choices.put("j", Private(owner, Choice { picks: [] }))
}

test "only a closed job's estimator chooses its bids" {
  expect is_allowed("shop", state => choose(edit state, "shop"), closed_state())
  expect not is_allowed("shop", state => choose(edit state, "shop"), open_state())
  expect not is_allowed("shop", state => choose(edit state, "ann"), closed_state())
  expect not is_allowed("ann", state => choose(edit state, "ann"), closed_state())
}

fn override(edit state: State, owner: Str) {
  state.overrides.put("j", Private(owner, Overrides {
    overrides: [Override { task: "sink", price: 1 }],
  }))
}

test "only a closed job's estimator overrides its stand-ins" {
  expect is_allowed("shop", state => override(edit state, "shop"), closed_state())
  expect not is_allowed("shop", state => override(edit state, "shop"), open_state())
  expect not is_allowed("shop", state => override(edit state, "ann"), closed_state())
  expect not is_allowed("ann", state => override(edit state, "ann"), closed_state())

  var overridden = closed_state()
  override(edit overridden, "shop")
  expect is_allowed("shop", state => state.overrides.remove("j"), overridden)
  expect not is_allowed("ann", state => state.overrides.remove("j"), overridden)
}

test "a deleted job leaves nothing behind" {
  var chosen = closed_state()
  choose(edit chosen, "shop")
  override(edit chosen, "shop")
  expect is_allowed("shop", state => state.remove_job("j"), chosen, now: deadline)
  for kept in 0..4 {
    expect not is_allowed("shop", state => {
      state.remove_job("j")
      match kept {
        0 => invite(edit state, "ann")
        1 => seal(edit state, "ann", "ann")
        2 => choose(edit state, "shop")
        else => override(edit state, "shop")
      }
    }, chosen)
  }
}

test "a job has at most 100 bidders" {
  expect is_allowed("shop", state => for i in 1..100 { invite(edit state, "{i}") })
  expect not is_allowed("shop", state => for i in 0..100 { invite(edit state, "{i}") })
}

test "a member has at most 1,000 jobs" {
  expect is_allowed("shop", state => for i in 1..1_000 { state.jobs.put("{i}", job_of("shop")) })
  expect not is_allowed(
    "shop",
    state => for i in 0..1_000 { state.jobs.put("{i}", job_of("shop")) },
  )
}

fn job_with_tasks(estimator: Str, count: Int, name: Name) -> Job {
  leaves = List.filled_by(count - 1, i => work.NewTask { key: "{i}", name, estimate: 1 })
  (tree, estimates) = work.flatten([work.NewTask { key: "tops", name, tasks: leaves }]) catch _ {
    panic("the tree is valid")
  }

  Job { ..job_of(estimator), tree, estimates: Private(estimator, estimates) }
}

type RowKind = job | bid | choice | overrides

// Adds rows that each have 80 KB of names. Overrides have none, so a row has enough of them to
// count about the same. The job that a row is for has to be there.
fn hoard(edit state: State, kind: RowKind, member: Str, from: Int, to: Int) {
  // A new table needs a RowKind.
  State { jobs: _, invitations: _, bids: _, choices: _, overrides: _ } = state
  name: Name = "🪵".repeat(200)
  job = job_with_tasks(member, 100, name)
  extras = List.filled(100, bid.Extra { name, price: 1 })
  pick = choice.Pick { bidder: "ann", trade: "tops", extras: List.filled(100, name) }
  list = Overrides { overrides: List.filled(725, Override { task: "sink", price: 1 }) }
  for i in from..to {
    match kind {
      :job => state.jobs.put("{i}", job)
      :bid => state.bids.put(("{i}", "tops", member), Private(member, Bid { lump_sum: 1, extras }))
      :choice => state.choices.put("{i}", Private(member, Choice { picks: [pick] }))
      :overrides => state.overrides.put("{i}", Private(member, list))
    }
  }
}

test "whatever kinds of row a member saves, they may store 80 MB of names and not 104" {
  (first, second) = (each(RowKind.all), each(RowKind.all))
  var before = State {}
  hoard(edit before, first, "shop", 0, 500)
  hoard(edit before, :bid, "shop", 2_000, 2_400)
  if second is not :job {
    for i in 500..900 {
      before.jobs.put("{i}", Job { ..job_of("shop"), is_closed: second is not :bid })
      invite(edit before, "shop", job: "{i}")
    }
  }

  expect is_allowed("shop", state => hoard(edit state, second, "shop", 500, 600), before)
  expect not is_allowed("shop", state => hoard(edit state, second, "shop", 500, 900), before)
}

test "the quota has room for 1,000 jobs of 500 tasks, with names of 60 bytes" {
  job = job_with_tasks("shop", 500, "n".repeat(60))
  expect is_allowed("shop", state => for i in 1..1_000 { state.jobs.put("{i}", job) })
}

test "a member who is over the quota can still close and delete, and holds up nobody else" {
  var before = open_state()
  hoard(edit before, :bid, "shop", 0, 1_300)
  expect not is_allowed("shop", state => state.jobs.put("k", job_of("shop")), before)
  expect is_allowed("shop", close, before, now: deadline)
  expect is_allowed("shop", state => state.remove_job("j"), before)
  expect is_allowed("ann", state => seal(edit state, "ann", "ann"), before)
}
