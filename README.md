# Leveling Cabinet Bids

An HTTP service that makes subcontractors' sealed bids comparable by pricing what each leaves out,
and catches work that would be bought twice or never.

An estimator lists a job's work as a tree of tasks, and invites bidders. Each task at the top of the
tree is a *trade*, and a bid is a lump sum for one trade. After the deadline the estimator closes
the job, reads each trade's leveled ranking, asks for the cheapest ways to buy the whole job, and
chooses a combination of bids.

## Running it

    stet build
    tmp/main

It listens on `HOST` (127.0.0.1) and `PORT` (8080), and keeps its data in the folder `DATA` (data).
Anyone who can reach it may sign up, unless `JOIN_CODE` is set. Then `POST /join` also needs that
`code`, which should be long and random, since guesses aren't limited.

With it running and no code set, this plays a whole job in about five seconds:

```sh
api() { curl -s -X "$2" "127.0.0.1:8080$3" -H "Authorization: Bearer $1" ${4:+--json "$4"}; echo; }
field() { sed "s/.*\"$1\":\"\([^\"]*\)\".*/\1/"; }
sign_up() { curl -s 127.0.0.1:8080/join -d "name=$1&password=a+long+password" | field token; }
shop=$(sign_up shop) ann=$(sign_up ann) bo=$(sign_up bo)

job=$(api $shop POST /jobs '{
  "title": "Elm Street kitchen",
  "closes_at": "'$(date -u -d '+5 seconds' +%FT%TZ)'",
  "tasks": [
    {"key": "tops", "name": "Countertops", "tasks": [
      {"key": "slab", "name": "Quartz slab", "estimate": 3000},
      {"key": "sink", "name": "Sink cutout", "estimate": 200},
      {"key": "cooktop", "name": "Cooktop cutout", "estimate": 150}]},
    {"key": "install", "name": "Installation", "estimate": 2400}]}' | field id)
api $shop POST /jobs/$job/bidders '{"name": "ann"}'
api $shop POST /jobs/$job/bidders '{"name": "bo"}'

api $ann PUT /invitations/$job/bids/tops '{"lump_sum": 3500,
  "includes": [{"task": "tops"}, {"task": "sink", "price": 180}],
  "extras": [{"name": "Waterfall edge", "price": 900}]}'
api $bo PUT /invitations/$job/bids/tops '{"lump_sum": 3200,
  "includes": [{"task": "slab"}], "excludes": ["sink"]}'

sleep 5
api $shop POST /jobs/$job/close
api $shop GET /jobs/$job/leveling/tops
api $shop PUT /jobs/$job/choice '{"picks": [
  {"bidder": "ann", "trade": "tops", "extras": ["Waterfall edge"]}]}'
```

Bo's bid looks cheaper, but ranks second at 3530.00. It's charged Ann's 180.00 for the sink cutout
that it excludes, and the shop's 150.00 for the cooktop cutout, which is flagged as `unmentioned`.
The choice's price is 4400.00, and it has `install` as a gap, so its total is 6800.00. If Ann's
figure looks odd, the shop can put its own in every ranking and allowance:

```sh
api $shop PUT /jobs/$job/overrides '{"overrides": [{"task": "sink", "price": 220}]}'
```

The best bid in each trade often isn't the cheapest whole, so the shop can ask for the five
combinations with the lowest totals. The `picks` of any of them can be sent as the choice. If there
are over 100,000 combinations, a shortlist has to narrow some of the trades:

```sh
api $shop POST /jobs/$job/recommendations '{}'
api $shop POST /jobs/$job/recommendations '{"only": [{"bidder": "bo", "trade": "tops"}]}'
```

## Routes

| Who | Route | What it does |
|-|-|-|
| Anyone | `POST /join`, `POST /login` | Takes a `name` and a `password`, and returns a bearer `token` |
| | `GET /healthz` | Says that the server is up |
| Member | `POST /logout` | Ends the session |
| Estimator | `POST /jobs` | Adds a job. Each leaf of `tasks` needs an `estimate` |
| | `GET /jobs`, `GET /jobs/:id` | Lists jobs, or shows one with who has bid on what |
| | `POST /jobs/:id/bidders` | Invites a member by `name` |
| | `POST /jobs/:id/close` | Opens the bids, from the deadline on |
| | `GET /jobs/:id/bids/:trade` | Shows the bids as they were written |
| | `GET /jobs/:id/leveling/:trade` | Ranks them, with their adjustments and flags |
| | `PUT`, `GET /jobs/:id/overrides` | Replaces or shows the estimator's own prices for stand-ins |
| | `PUT`, `GET /jobs/:id/choice` | Saves or shows a combination, with its price, gaps, overlaps, allowances and total |
| | `POST /jobs/:id/recommendations` | Reports on the five cheapest combinations, and saves nothing |
| | `DELETE /jobs/:id` | Deletes a job and its bids |
| Bidder | `GET /invitations`, `GET /invitations/:id` | Lists jobs, or shows one without its estimates |
| | `PUT`, `GET`, `DELETE /invitations/:id/bids/:trade` | Seals, shows or withdraws the caller's bid |

In a bid, an inclusion's `price` is optional, and is part of the lump sum. An extra's is on top of
it, and an extra may name the `task` that it's for. One that names no task may have a negative
`price`, which makes it a *deduction*, as in `{"name": "Thinner slab", "price": -400}`. Rankings and
recommendations ignore deductions, and a choice takes those that it names in a pick's `extras`.

**A deduction that drops work makes no gap.** It names no task, so the service can't tell that
"Omit sink cutout" leaves the sink uncut, or that two deductions can't go together. Read each one
before you take it.

Amounts are JSON numbers in whole cents. The two lists of jobs take `?limit=`, and `?from=` with the
`next` of the page before. An error has an `error` code and a `message`, and often the `field` or
task at fault. NOTES.md has the finer rules and the limits.

## What's proved, and what isn't

The proofs say that an answer is right, and mostly not that one comes. They take the store library's
word for how it keeps rows.

The proofs about rankings, choices and recommendations start from a job's tasks, estimates, accepted
bids and overrides. That each route fetches the right ones is only tested. So are signing in,
reading and writing JSON, the limits on a request, crashes, disk faults, races and the largest job.

A *leaf* is a task with no subtasks. A *stand-in* is the price that's put in for work that's left
out, and an *allowance* is what a choice is charged for a gap. A bid's *figure* for a task is its
itemized price or its extra's price. It has none if that's zero, or if it excludes part of the task
or offers part as an extra.

### Tasks and bids

Proved:
- A job's tree has the tasks that were sent, in order, each with its own name, parent and estimate.
  Its keys differ, each task lies under its parent, and only the leaves have estimates.
- A bid's inclusions, exclusions and extras apply to the tasks that they name, with none dropped or
  added.
- A bid is accepted exactly when its bidder is invited, the trade is one of the job's, bidding is
  open, and the bid fits the job. No other bid is changed. Saving it can still fail, as when its
  bidder is over their quota.
- To fit, a bid names only the job's tasks, each at most once, and none under an extra. No itemized
  price is over the lump sum or the price for a task above it. It has up to 100 extras, with
  different names, and its deductions add up to no more than the lump sum.

That a deduction names no task is checked whenever an extra is read or made. Which trees are refused
is only tested.

### Leveling

Proved of a ranking:
- It has as many rows as there are bids. Each bid has a row with its own bidder's name and lump sum,
  and the rules below hold between that row and that bid.
- A leaf of the trade is flagged exactly when the bid names neither it nor a task above it. The
  bidder's own warning lists the same leaves.
- Each leaf of the trade that the bid doesn't include is charged exactly once, and nothing else is.
  A task counts as included only if the nearest word about it includes it.
- A row never charges both a task and something under it.
- An adjustment's amount is the bidder's own extra, or else the estimator's override, or else the
  median of the other bids' figures, or else the shop's estimate. A stand-in never draws on the
  bidder's own figure. A parent has no stand-in from other bids if the overrides under it cover all
  its leaves.
- If a bid leaves out all of a parent, and offers none of it as an extra, it's charged the parent's
  stand-in or its children's, whichever comes to more. Its own extra for a parent is charged as it
  is, however low.
- With the lump sum, extras, rivals and overrides the same, excluding one more task never lowers a
  bid's adjusted total.
- Each adjusted total is the lump sum plus the adjustments listed with it, to the cent. Leveling
  never lowers a bid.
- Rows go from the lowest adjusted total up, and a row's rank is one more than the number of rows
  with a lower total.
- Adding a deduction to a bid changes nothing in the ranking.

These are only tested, by examples and against a plain version on generated jobs: that a parent is
the one charged when it ties with its children, the estimate that's shown beside an adjustment, the
lists `excluded` and `beyond_trade`, and the order of tied rows. Nothing says that a stand-in is a
sensible price, which is why the estimator may override one.

### A choice

Proved of the report on a choice:
- No bid is picked twice, and the price is the lump sums plus the extras that are taken, less the
  deductions that are taken.
- The price is never below zero, and nor is the total.
- The gaps are exactly the leaves that no chosen bid or taken extra includes, and the overlaps are
  exactly those that several picks do.
- An overlap names each bid that buys its task, and no other.
- The total is the price plus the listed allowances, to the cent. Each gap is priced exactly once,
  and a task and something under it are never both charged.
- An extra that covers a leaf in a pick's lump sum is charged only if it costs no more than its gaps
  would be charged without it.
- Gaps that the picks offer in other extras are charged the cheapest set of those that covers them,
  even if a stand-in would be less. An allowance for any extra names a pick that offers it and
  hasn't taken it.
- A stand-in is charged only if no pick buys any of its task or offers any as an extra, apart from
  a larger extra that covers a lump sum's work. A parent is then charged its own stand-in or its
  children's, whichever comes to more.
- A stand-in's amount is the override, or else the median of the figures in the bids on its task's
  trade, or else the estimate. As in a ranking, figures don't price a parent whose leaves the
  overrides under it cover. No picked bid has a figure for a task that's charged its stand-in.
- In a job with one trade, choosing one bid with no extras gives that bid's adjusted total.
- Taking one more deduction lowers the price and the total by just its amount. Taking any other
  extra never lowers a total.

It's only tested that a valid choice is accepted, that an unknown extra is refused, that no gap or
overlap is listed twice, that taking a deduction leaves those lists and the allowances exactly as
they were, and what estimates are shown. So are the order of the allowances, which extra wins a tie,
and the `source` and `rivals` that are shown for a stand-in. The allowances are tested against a
plain version, which tries every set of extras, on generated jobs. Those jobs also test that merely
offering to repeat a lump sum's work never makes a choice dearer.

Checking and ordering a list of overrides are only tested, by examples.

### Recommendations

A combination is *allowed* if it has one bid from each trade, and keeps to the shortlist. A trade
that isn't shortlisted may go without if it has no bids, or if each of its leaves lies in the other
picks' lump sums or extras. A bid that includes no leaf of its own trade, and offers none as an
extra, counts here only if it's shortlisted.

It's proved that no allowed combination, whatever extras it takes apart from deductions, has a lower
total than the lowest that the search finds. That each recommendation's report has the total that
the search found for it is checked on every call.

It's also proved which of a trade's bids the search is given: those that are shortlisted, or if
there are none, those that include or offer some of the trade.

The rest is only tested, by examples and on generated jobs: that each recommendation is allowed and
is listed once, the other four places, ties, which extras are taken, that adding a deduction changes
no recommendation, and that sending one as the choice gets the same report. Checking a shortlist,
applying it to every trade, and the limit of 100,000 are only tested too. A script checks that
100,000 combinations of a job with 500 tasks and 2,000 bids take under five seconds, for a search
that runs alone.

### Who changes what

Proved for every route, and checked again at every write:
- Only its invited bidder changes a bid, and never from the deadline on or after closing, except
  that a bid is deleted with its job.
- Only its estimator changes a job, its invitations, its overrides or its choice. A job's tasks,
  estimates and deadline never change, and it can't be closed early or reopened.
- Overrides are saved only once their job is closed, and are removed when it's deleted.
- An invitation is made only while bidding is open, and is removed only with its job.

These say what can't happen. That a request makes the change it asks for is proved of sealing a bid,
and only tested of the rest, such as withdrawing a bid or saving a choice.

The limits of 100 bidders, 1,000 jobs and 100 MB are checked at every write, and aren't proved. The
limit of 10,000 idempotency keys a day is only tested.

### Secrets

Proved in src/privacy.stet, of the reply or refusal to each GET under `/jobs` and `/invitations`,
to sealing or withdrawing a bid, to setting overrides, and to asking for recommendations:
- Nobody but a job's estimator can tell what its estimates are. This proof leaves out the two lists
  of jobs.
- Nobody but a job's estimator can tell what its choice is, or whether it has one.
- Nobody but a job's estimator can tell what its overrides are, or whether it has any.
- Nobody but its bidder and the estimator can tell what a bid says, or whether there is one.
- Until closing, the estimator can't tell what a bid says.

The last two don't rule out that a bid shows through *another* job's opened bids, ranking, choice or
recommendations. A test tries that with a sealed bid. All five proofs cover the functions that make
the replies, and trust each handler to send just what its function returns. They don't cover a
refusal for being over a quota, or a new route until it's listed there. The compiler also checks
that just two functions can open a stored bid, estimate, choice or list of overrides, besides the
three that measure one for the quota.

The whole server is tested in pairs of worlds that differ only in a bid, the estimates, the
overrides or the choice. Those tests find the routes by themselves, and also try the other writes
and the two lists. Nothing checks how long a reply takes. Sealing doesn't hide bids from someone who
can read the data folder or set the server's clock forward.

The compiler checks that only src/accounts.stet can read the join code. That signing up needs it,
and that it's in no reply, log or file, is only tested.

It's proved that a ranking, a report or a search is only worked out in a read, which writers don't
wait for.
