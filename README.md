# Leveling Cabinet Bids

An HTTP service that makes subcontractors' sealed bids comparable by pricing what each leaves out,
and catches work that would be bought twice or never.

An estimator lists a job's work as a tree of tasks, and invites bidders. Each task at the top of the
tree is a *trade*, and a bid is a lump sum for one trade. After the deadline the estimator closes
the job, reads each trade's leveled ranking, and chooses a combination of bids.

## Running it

    stet build
    tmp/main

It listens on `HOST` (127.0.0.1) and `PORT` (8080), and keeps its data in the folder `DATA` (data).
Anyone who can reach it may sign up. With it running, this plays a whole job in about five seconds:

```sh
api() { curl -s -X "$2" "127.0.0.1:8080$3" -H "Authorization: Bearer $1" ${4:+--json "$4"}; echo; }
field() { sed "s/.*\"$1\":\"\([^\"]*\)\".*/\1/"; }
sign_up() { curl -s 127.0.0.1:8080/join -d "name=$1&password=a+long+password" | field token; }
shop=$(sign_up shop) ann=$(sign_up ann) bo=$(sign_up bo)

job=$(api $shop POST /jobs '{
  "title": "Elm Street kitchen",
  "closes_at": "'$(date -u -d '+5 seconds' +%FT%TZ)'",
  "tasks": [
    {"key": "tops", "name": "Countertops", "tasks": [
      {"key": "slab", "name": "Quartz slab", "estimate": 3000},
      {"key": "sink", "name": "Sink cutout", "estimate": 200},
      {"key": "cooktop", "name": "Cooktop cutout", "estimate": 150}]},
    {"key": "install", "name": "Installation", "estimate": 2400}]}' | field id)
api $shop POST /jobs/$job/bidders '{"name": "ann"}'
api $shop POST /jobs/$job/bidders '{"name": "bo"}'

api $ann PUT /invitations/$job/bids/tops '{"lump_sum": 3500,
  "includes": [{"task": "tops"}, {"task": "sink", "price": 180}],
  "extras": [{"name": "Waterfall edge", "price": 900}]}'
api $bo PUT /invitations/$job/bids/tops '{"lump_sum": 3200,
  "includes": [{"task": "slab"}], "excludes": ["sink"]}'

sleep 5
api $shop POST /jobs/$job/close
api $shop GET /jobs/$job/leveling/tops
api $shop PUT /jobs/$job/choice '{"picks": [
  {"bidder": "ann", "trade": "tops", "extras": ["Waterfall edge"]}]}'
```

Bo's bid looks cheaper, but ranks second at 3530.00. It's charged Ann's 180.00 for the sink cutout
that it excludes, and the shop's 150.00 for the cooktop cutout, which is flagged as `unmentioned`.
The choice costs 4400.00, and has `install` as a gap.

## Routes

| Who | Route | What it does |
|-|-|-|
| Anyone | `POST /join`, `POST /login` | Takes a `name` and a `password`, and returns a bearer `token` |
| | `GET /healthz` | Says that the server is up |
| Member | `POST /logout` | Ends the session |
| Estimator | `POST /jobs` | Adds a job. Each leaf of `tasks` needs an `estimate` |
| | `GET /jobs`, `GET /jobs/:id` | Lists jobs, or shows one with who has bid on what |
| | `POST /jobs/:id/bidders` | Invites a member by `name` |
| | `POST /jobs/:id/close` | Opens the bids, from the deadline on |
| | `GET /jobs/:id/bids/:trade` | Shows the bids as they were written |
| | `GET /jobs/:id/leveling/:trade` | Ranks them, with their adjustments and flags |
| | `PUT`, `GET /jobs/:id/choice` | Saves or shows a combination, with its price, gaps and overlaps |
| | `DELETE /jobs/:id` | Deletes a job and its bids |
| Bidder | `GET /invitations`, `GET /invitations/:id` | Lists jobs, or shows one without its estimates |
| | `PUT`, `GET`, `DELETE /invitations/:id/bids/:trade` | Seals, shows or withdraws the caller's bid |

In a bid, an inclusion's `price` is optional, and is part of the lump sum. An extra's is on top of
it, and an extra may name the `task` that it's for. Amounts are JSON numbers in whole cents. The two
lists of jobs take `?limit=`, and `?from=` with the `next` of the page before. An error has an
`error` code and a `message`, and often the `field` or task at fault. NOTES.md has the finer rules
and the limits.

## What's proved, and what isn't

Proved, for any tree and any terms:
- A leaf of the trade is flagged exactly when the bid names neither it nor a task above it. A task
  counts as included only if the nearest word about it includes it.
- Each adjusted total in a ranking is the lump sum plus the adjustments listed with it, to the cent.
  Leveling never lowers a bid.
- One bid's adjustments never charge both a task and something under it.
- Each leaf of the trade that a bid doesn't include is charged exactly once, and none that it
  includes is charged.
- A ranking has as many rows as there are bids, from the lowest adjusted total up.
- The gaps are exactly the leaves that no chosen bid includes, and the overlaps are exactly those
  that several do.

Those proofs start from a flattened tree and a list of terms. Making those from what was sent,
turning the answers back into task keys, and the amount and source of each adjustment are only
tested, by examples and against a plain version on generated jobs. So is the price of a choice.

Proved for every route, and checked again at every write:
- Only its invited bidder changes a bid, and never from the deadline on or after closing, except
  that a bid is deleted with its job.
- Only its estimator changes a job, its invitations or its choice. A job's tasks, estimates and
  deadline never change, and it can't be closed early or reopened.

The compiler checks that just two functions can read a stored bid or estimate. One checks on every
call that the caller saved it. The other needs a job that's proved to be closed, and run by the
member whom the route names. That each route names its real caller, and that no reply leaks a secret
in some other way, is only tested. So are crashes, disk faults, races and the largest job. Sealing
doesn't hide bids from someone who can read the data folder or set the server's clock forward.
