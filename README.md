# Leveling Cabinet Bids

When a cabinet shop invites prices for countertops, finishing and installation, every bidder
includes different things, so the lowest bid may only be the one that leaves out the most. This HTTP
service makes the bids comparable by adding a price for whatever each leaves out, which is called
*leveling*. It also finds the cheapest ways to buy the whole job, and catches work that would be
bought twice or never.

The shop's *estimator* lists a job's work, and invites subcontractors to bid. Their bids stay sealed
until the deadline has passed and the estimator has closed the job. Any member may run one job and
bid on another.

## How a missing task gets its price

A job is a tree of tasks. A task with subtasks is a *parent*, and one with none is a *leaf*. The
estimator gives each leaf an *estimate*. Each task at the top of the tree is a *trade*.

A bid is a lump sum for one trade. It names the tasks that it includes and those that it excludes,
and it may offer *extras*, which cost more on top of the lump sum. A leaf that the bid doesn't
mention is flagged, and counts as left out. The price that a bid gives for one task, either as an
itemized part of its lump sum or as an extra, is its *figure* for that task.

For each task of its trade that a bid leaves out, it's charged the first of these that there is:
1. The bidder's own extra for the task.
2. The estimator's *override*, which is a price that the estimator sets once the job is closed.
3. The median of the figures in the other bids on that trade, which are its *rivals*.
4. The shop's estimate.

A price from 2, 3 or 4 is a *stand-in*, since the bidder never offered it. Each charge is an
*adjustment*, and a trade's *ranking* lists its bids by their lump sums plus their adjustments. One
odd figure from a rival can decide a ranking, so the estimate is shown beside each adjustment, and
the estimator can override the figure.

The estimator then makes a *choice* of bids and extras to buy. Its report lists the *gaps*, which
are the leaves that no picked bid buys, and the *overlaps*, which several do. Its `price` is what
the picks cost. Its `total` adds an *allowance* for the gaps, which are priced in much the same way
as in a ranking. NOTES.md has the finer rules, such as when a parent is charged whole, and the
limits.

## Running the server

    stet build
    tmp/main

It listens on `HOST` (127.0.0.1) and `PORT` (8080), and keeps its data in the folder `DATA` (data).

- Anyone who can reach it may sign up, unless `JOIN_CODE` is set. Then `POST /join` also needs that
  `code`, which should be long and random, since guesses aren't limited.
- **No route changes a password,** or resets one that has been forgotten or stolen.
- **Stop the server before you restore its data folder.** If the folder is swapped while it runs, it
  may accept bids that are then lost.
- Sealing doesn't hide bids from someone who can read the data folder, or set the server's clock
  forward.

## A job from start to end

Start the server on an empty data folder, with no join code. Then paste these blocks into a shell
that has curl and GNU date. Paste the first two together, since bidding lasts just five seconds.

The shop and three subcontractors sign up. The shop adds a job with two trades, and invites them.

```sh
api() { curl -s -X "$2" "127.0.0.1:8080$3" -H "Authorization: Bearer $1" ${4:+--json "$4"}; echo; }
field() { sed "s/.*\"$1\":\"\([^\"]*\)\".*/\1/"; }
sign_up() { curl -s 127.0.0.1:8080/join -d "name=$1&password=a+long+password" | field token; }
shop=$(sign_up shop) ann=$(sign_up ann) bo=$(sign_up bo) cy=$(sign_up cy)

job=$(api $shop POST /jobs '{
  "title": "Elm Street kitchen",
  "closes_at": "'$(date -u -d '+5 seconds' +%FT%TZ)'",
  "tasks": [
    {"key": "tops", "name": "Countertops", "tasks": [
      {"key": "slab", "name": "Quartz slab", "estimate": 3000},
      {"key": "sink", "name": "Sink cutout", "estimate": 200},
      {"key": "cooktop", "name": "Cooktop cutout", "estimate": 150}]},
    {"key": "install", "name": "Installation", "estimate": 2400}]}' | field id)
for name in ann bo cy; do api $shop POST /jobs/$job/bidders '{"name": "'$name'"}'; done
```

Each of them seals a bid. The reply to Bo warns that `cooktop` is `unmentioned`.

```sh
api $ann PUT /invitations/$job/bids/tops '{"lump_sum": 3500,
  "includes": [{"task": "tops"}, {"task": "sink", "price": 180}],
  "extras": [{"name": "Waterfall edge", "price": 900}]}'
api $bo PUT /invitations/$job/bids/tops '{"lump_sum": 3200,
  "includes": [{"task": "slab"}], "excludes": ["sink"]}'
api $cy PUT /invitations/$job/bids/install '{"lump_sum": 2300, "includes": [{"task": "install"}]}'
```

After the deadline, the shop closes the job and reads a ranking. Bo's bid looks cheaper than Ann's,
but ranks second at 3530.00. It's charged Ann's figure of 180.00 for the sink cutout, and the shop's
estimate of 150.00 for the cooktop cutout.

```sh
sleep 5
api $shop POST /jobs/$job/close
api $shop GET /jobs/$job/leveling/tops
```

The shop thinks that Ann's figure is too low, and overrides it. Bo's total becomes 3570.00.

```sh
api $shop PUT /jobs/$job/overrides '{"overrides": [{"task": "sink", "price": 220}]}'
api $shop GET /jobs/$job/leveling/tops
```

The best bid in each trade doesn't always make the cheapest whole, so the shop asks for
*recommendations*, which are the five combinations with the lowest totals. Here there are just two:
Ann and Cy at 5800.00, and Bo and Cy at 5870.00. The second request sends a *shortlist*, which keeps
`tops` to Bo's bid. A job with over 100,000 combinations needs one.

```sh
api $shop POST /jobs/$job/recommendations '{}'
api $shop POST /jobs/$job/recommendations '{"only": [{"bidder": "bo", "trade": "tops"}]}'
```

The `picks` of any recommendation can be sent as the choice. The shop takes the first, and adds
Ann's extra. The total is 6700.00, and there are no gaps or overlaps.

```sh
api $shop PUT /jobs/$job/choice '{"picks": [
  {"bidder": "ann", "trade": "tops", "extras": ["Waterfall edge"]},
  {"bidder": "cy", "trade": "install"}]}'
```

## Extras and deductions

An extra may name the `task` that it's for. One that names no task may have a negative `price`,
which makes it a *deduction*, as in `{"name": "Thinner slab", "price": -400}`. Rankings and
recommendations ignore deductions, and a choice takes those that it names in a pick's `extras`.

**A deduction that drops work makes no gap.** It names no task, so the service can't tell that
"Omit sink cutout" leaves the sink uncut, or that two deductions can't go together. Read each one
before you take it.

## Routes

| Who | Route | What it does |
|-|-|-|
| Anyone | `POST /join`, `POST /login` | Takes a `name` and a `password`, and returns a bearer `token` |
| | `GET /healthz` | Says that the server is up |
| Member | `POST /logout` | Ends that token's session, and none of the member's others |
| Estimator | `POST /jobs` | Adds a job. Each leaf of `tasks` needs an `estimate` |
| | `GET /jobs`, `GET /jobs/:id` | Lists jobs, or shows one with who has bid on what |
| | `POST /jobs/:id/bidders` | Invites a member by `name` |
| | `POST /jobs/:id/close` | Opens the bids, from the deadline on |
| | `GET /jobs/:id/bids/:trade` | Shows the bids as they were written |
| | `GET /jobs/:id/leveling/:trade` | Ranks them, with their adjustments and flags |
| | `PUT`, `GET /jobs/:id/overrides` | Replaces or shows the job's whole list of overrides |
| | `PUT`, `GET /jobs/:id/choice` | Saves or shows the choice, with its report |
| | `POST /jobs/:id/recommendations` | Reports on the five cheapest combinations, and saves nothing |
| | `DELETE /jobs/:id` | Deletes a job and its bids |
| Bidder | `GET /invitations`, `GET /invitations/:id` | Lists jobs, or shows one without its estimates |
| | `PUT`, `GET`, `DELETE /invitations/:id/bids/:trade` | Seals, shows or withdraws the caller's bid |

Amounts are JSON numbers, exact to the cent. The two lists of jobs take a `?limit=` from 1 to 200,
and `?from=` with the `next` of the page before. An error has an `error` code and a `message`, and
often the `field` or task at fault.

## What's proved, and what's only tested

A proved rule holds for every input, and a tested one has been tried on examples or generated jobs.
The proofs say that an answer is right, and mostly not that one comes. They start from a job's
tasks, estimates, accepted bids and overrides, and they trust the store library to keep its rows.

**Around the proofs.** It's only tested that each route fetches the right data. So are signing in,
reading and writing JSON, the limits on a request, crashes, disk faults, races and the largest job.
Nothing says that a stand-in is a sensible price.

### Jobs and bids
- **Proved:** A job's tree and a bid's terms are just what was sent. A bid is accepted exactly when
  its bidder is invited, bidding is open, it's for one of the job's trades, and it keeps NOTES.md's
  rules for a bid. Saving it can still fail, as when its bidder is over their quota.
- **Checked whenever an extra is read or made:** A deduction names no task.
- **Only tested:** Bad trees are refused, and a list of overrides is checked and put in order.

### A ranking
- **Proved:** A leaf of the trade is flagged exactly when the bid doesn't mention it. Each one that
  the bid leaves out is charged once, at the price described above, and nothing else is. A parent
  and its child are never both charged, and no stand-in draws on the bidder's own figure.
- **Proved:** Each adjusted total is the lump sum plus its adjustments, to the cent, and the ranks
  follow the totals. Excluding one more task never lowers a total, if nothing else changes. Adding a
  deduction changes nothing.
- **Only tested:** Ties are settled as NOTES.md says. The estimates that are shown, and the lists
  `excluded` and `beyond_trade`, are right.

### A choice
- **Proved:** The gaps and overlaps are exactly the leaves that are bought never or more than once.
  Each gap is priced once, at the amount that NOTES.md gives, and a parent and its child are never
  both charged.
- **Proved:** The price and the total add up to the cent, and are never below zero. Taking a
  deduction lowers both by just its amount, and taking any other extra never lowers the total. In a
  job with one trade, choosing one bid with no extras gives that bid's adjusted total.
- **Only tested:** A valid choice is accepted, and an unknown extra is refused. No gap or overlap is
  listed twice, and a deduction changes no gap, overlap or allowance. The allowances' order, their
  ties, and the estimates, `source` and `rivals` that are shown are right.

### Recommendations
- **Proved:** No allowed combination has a lower total than the lowest that the search finds,
  whatever extras it takes apart from deductions. The search is given the right bids for a trade.
- **Checked on every call:** Each recommendation's report has the total that the search found.
- **Only tested:** Each recommendation is allowed, is listed once, takes the right extras, and gets
  the same report as a choice. The other four places and ties are right, and deductions change
  nothing. A shortlist is checked, and is applied to every trade. The limit of 100,000 combinations
  holds, and the largest search takes under five seconds if it runs alone.

### Who changes what
- **Proved for every route, and checked again at every write:** Only its invited bidder changes a
  bid, and never from the deadline on, though it's deleted with its job. Only its estimator changes
  a job, its invitations, its overrides or its choice. A job's tasks, estimates and deadline never
  change, and it can't be closed early or reopened.
- **Checked at every write:** The limits of 100 bidders, 1,000 jobs and 100 MB hold.
- **Only tested:** A request makes the change that it asks for, which is proved only of sealing a
  bid. The limit on idempotency keys holds.

### Secrets
- **Proved:** Nobody but its estimator can tell a job's estimates, overrides or choice. Nobody but
  its bidder and the estimator can tell what a bid says, or whether there is one, and the estimator
  can't tell what it says until closing. This covers the replies and refusals to each GET under
  `/jobs` and `/invitations`, to sealing or withdrawing a bid, to setting overrides, and to asking
  for recommendations. It trusts each handler to send just what its proved function returns.
- **Only tested:** The other writes keep those secrets too, the two lists of jobs hide the
  estimates, and a sealed bid doesn't show in another job's results. Signing up needs the join code,
  which is in no reply, log or file.
- **Not covered:** The proofs leave out a refusal for being over a quota, and a new route until it's
  listed in src/proofs/privacy.stet. Nothing checks what the time that a reply takes gives away.

## Finding your way in the code

| Where in src/ | What's there |
|-|-|
| accounts, jobs, bidding, results | The routes |
| state, access | What's stored, the rules for every write, and who may read what |
| work, bid, scope | A job's tree, a bid, and which tasks a bid includes |
| figures, overrides, stand_ins, adjustment | The price of a missing task, and a charge for it |
| leveling, comparison | A trade's ranking |
| choice, coverage, supply, allowances, reports | A choice, its gaps and overlaps, and its report |
| shortlist, recommendations | The search for the cheapest combinations |
| proofs/ | Each module's lemmas, and the proofs that span modules. Nothing there runs |
| scenes/, main.tests | Tests of the whole server, by topic. scenes/setup.tests sets up a job |
| model.tests, model/ | Tests on generated jobs, and the plain version that they compare with |

`stet prove` checks the proofs, and `stet test --scripts` runs the tests.
