# Notes

README.md explains the terms, and where a missing task's price comes from.

## Rules that must always hold

Rankings and choices:
1. A task that a bidder never mentions is flagged, and never assumed to be included.
2. Everything that a bid leaves out of its trade is priced once, and nothing that it includes is.
   Each of a choice's gaps is priced once too. Neither charges both a parent and its children.
3. An adjusted total is the bid plus its listed adjustments, and a choice's total is its price plus
   its listed allowances, to the cent.
4. A choice's price is its lump sums plus the extras that it takes, less the deductions that it
   takes, to the cent. It's never below zero.
5. A stand-in never draws on the figure of the bid that's charged it.
6. With the lump sum, extras, rivals and overrides the same, excluding one more task never lowers a
   bid's adjusted total.
7. A choice's report has all work that would be bought twice or never, and no other.
8. In a job with one trade, choosing one bid with no extras gives that bid's adjusted total.

Recommendations:

9. No allowed combination, whatever extras it takes apart from deductions, has a lower total than
   the first one recommended.
10. A recommended combination, if it's sent as the choice, gets the same report.
11. Adding a deduction to a bid changes no ranking and no recommendation.

Access:

12. The shop can't see a bid before closing. A bidder never sees a rival's bid, the shop's estimates
    or its choice, and can't tell what the overrides are, or whether there are any.
13. Only its bidder changes a bid, and nobody does from the deadline on. It otherwise goes only if
    the estimator deletes the whole job.
14. While there's a join code, nobody signs up without it. It appears in no reply or log.

## Other rules

### Accounts
- A member's name has up to 64 bytes. It can't be an email address, or have an @ after its start.
  Anyone who already has such a name can log in and run jobs, but needs another account to bid.
  Names that look alike are allowed.
- If `JOIN_CODE` is set and isn't empty, a sign-up without exactly that `code` gets 403 `bad_code`,
  even if its name is taken. Otherwise `code` is ignored. Logging in needs none.

### Jobs
- A parent is just the sum of its leaves, and has no estimate of its own.
- A deadline is in the future, and no later than the year 9999 in UTC.
- Invitations stop at the deadline, and can't be withdrawn or declined. Estimators can't invite
  themselves.
- The estimator may delete a job even once it's closed. Its overrides and choice go with it.

### Bids
- A bidder may bid on several trades. A second bid on the same trade replaces the first.
- Naming a parent mentions its children, unless the bid says otherwise of one. Merely bidding on a
  trade mentions nothing. A bid names only the job's tasks, each at most once.
- An extra takes its task out of the lump sum, even if the bid includes a task above it, so it's a
  gap until the choice takes it. The bid can't name anything under that task. A bid's extras have
  different names.
- One itemized figure can't exceed the lump sum, before any deduction, or the figure for a task
  above it. Several may add up to more, as with a discount.
- A bid's deductions count among its extras. They may add up to its lump sum, whatever its other
  extras come to, and more gets 400 `deductions_over_lump_sum`. A choice may take any of them.

### Stand-ins
- Zero isn't a figure. Nor is a price for a parent, if the bid excludes anything under it or offers
  any of it as an extra. A parent's figure is never shared out among its children.
- One rival's figure is enough for a median. That of an even number is halfway between the middle
  two, and half a cent rounds up.
- Any task may be overridden, at any amount, zero included. The list is kept in the tree's order,
  and one with an unknown or repeated task is refused.
- A parent's stand-in is its override, or else the median of the rivals' figures, unless overrides
  under it, at any depth, cover all its leaves. It's charged only if all of the parent is left out,
  no part of it is offered as an extra, and it's at least what the children would be charged by this
  same rule. Otherwise the children are charged.

### Rankings
- A bidder's own extra for a parent is charged as it is, however low.
- Another trade's work earns no credit. It's listed in `beyond_trade`.
- Equal adjusted totals share a rank, and are listed by bidder's name, with capitals first.

### Choices
- A choice may have several bids from one trade, but no bid twice. It's saved even if it has gaps or
  overlaps, and may be replaced. It spells each bidder's name as the ranking does, and so does a
  shortlist.
- Gaps that lie within the picks' untaken extras are charged the cheapest set of those that covers
  each once, even if a stand-in would be less, or one also covers work that a taken extra buys. But
  an extra that covers a leaf in any pick's lump sum is charged only if it costs no more than its
  gaps would be charged without it. One that covers no gap isn't charged, even if it's free. On a
  tie, a parent's extra beats those for its parts, and an earlier pick's beats a later one's.
- Other gaps are charged stand-ins, for which the rivals are the unpicked bids on the task's trade.
- Allowances come in the tree's order, and a saved choice's always use the latest overrides.

### Recommendations
- An *allowed* combination has one bid from each trade. A trade that a shortlist names has one of
  the bids named. Any other trade has one of its bids that includes a leaf of that trade, or offers
  one as an extra. It may go without if it has no such bid, or if each of its leaves lies in the
  other picks' lump sums or extras, and its gaps are then priced as in any choice. A bid that's left
  out is still ranked, still counts as a rival, and may be chosen.
- Each combination is listed once. It takes the extras that its allowances would otherwise charge,
  and no others. Its picks, and each pick's extras, come in the tree's order.
- Equal totals go by fewer gaps, counted once those extras are taken. Then they go by bidders'
  names, trade by trade, with no bid first.
- A shortlist with an unknown or repeated bid gets 400, and so does one of over 100.
- A trade counts as the bids that it may have, plus one if it isn't shortlisted. If the counts
  multiply to over 100,000, a valid request gets 409 `too_many_combinations`. Otherwise the answer
  is exact, and comes within five seconds if the search runs alone. A long search can get 429 if its
  member already has four running, or the server is running many.

### Limits and requests
- An amount is from 0 to 1,000,000,000.00, and only a deduction is negative. A name or title has up
  to 200 characters, and a task's key has up to 40 lower-case letters, digits, hyphens and
  underscores.
- A member has up to 1,000 jobs. A job has up to 20 trades, 500 tasks, 8 levels and 100 bidders. A
  bid has up to 100 extras, and a choice up to 100 bids.
- A job's JSON may take 1 MiB, a bid's 256 KiB, a choice's 4 MiB and any other 64 KiB. A longer one
  gets 413 even if it's within the other limits, as it can be with many long names that aren't
  ASCII.
- A member's jobs, bids, choices and lists of overrides may take 100 MB between them. Each counts as
  its names, plus 512 bytes, plus 128 for each task, term, extra, pick or override. Past that, a
  write that adds more gets 409. An empty list of overrides takes nothing. A bid counts against its
  bidder until it's withdrawn or its job is deleted.
- A member may use 10,000 `idempotency-key`s a day. A repeat gets the first reply if that was up to
  4 KiB, and otherwise 409 `already_done`. A repeated choice gets 404 once its job is deleted.
- A `from` that isn't a page's `next` gives the first page.
