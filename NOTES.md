# Notes

## Rules that must always hold
1. A task that a bidder never mentions is flagged, and never assumed to be included.
2. Each adjusted total equals the bid plus its listed adjustments, to the cent.
3. A parent task and its children are never both charged in one bid's adjustments.
4. Everything that a bid leaves out of its trade is priced once, and nothing that it includes is.
5. The check of a combination reports all work that would be bought twice or never, and no other.
6. The shop can't see a bid before closing. A bidder never sees a rival's bid, the shop's estimates
   or its choice, and can't tell what the overrides are, or whether there are any.
7. Only its bidder changes a bid, and nobody does from the deadline on. It otherwise goes only if
   the estimator deletes the whole job.
8. A stand-in never draws on the figure of the bid that's charged it.
9. With the lump sum, extras, rivals and overrides the same, excluding one more task never lowers a
   bid's adjusted total.
10. While there's a join code, nobody signs up without it. It appears in no reply or log.
11. A choice's total is its price plus its listed allowances, to the cent. Each gap is priced
    exactly once, and a parent and its children are never both charged.
12. In a job with one trade, choosing one bid with no extras gives that bid's adjusted total.
13. No allowed combination, whatever extras it takes apart from deductions, has a lower total than
    the first one recommended.
14. A recommended combination, if it's sent as the choice, gets the same report.
15. A choice's price is its lump sums plus the extras that it takes, less the deductions that it
    takes, to the cent. It's never below zero.
16. Adding a deduction to a bid changes no ranking and no recommendation.

## Other rules
- A parent is just the sum of its leaves, and has no estimate of its own. Flags, gaps and overlaps
  name leaves.
- Naming a parent mentions its children, unless the bid says otherwise of one. Merely bidding on a
  trade mentions nothing.
- A bid names a task at most once, and names nothing under a task that it offers as an extra.
- An extra takes its task out of the lump sum, even if the bid includes a task above it. It's a gap
  until the choice takes it.
- One itemized figure can't exceed the lump sum, or the figure for a task above it. Several may add
  up to more, as with a discount.
- A deduction is an extra with a negative price, and can't name a task. It counts toward the bid's
  100 extras, and its name differs from the others'.
- A bid's deductions may add up to its lump sum, whatever its other extras come to. More gets 400
  `deductions_over_lump_sum`. Itemized figures are checked against the full lump sum.
- A choice may take any of a pick's deductions. Each lowers the price and the total by its amount,
  and changes no gap, overlap or allowance.
- Missing work is charged at the bidder's own extra, or else the estimator's override, or else the
  median of the rivals' figures, even if there's only one, or else the shop's estimate.
- A bid's rivals are the other bids on the same trade, so a figure from a bid on another trade isn't
  a stand-in. Their figures are their itemized inclusions and their extras, apart from zeros.
- Another trade's work earns no credit in a ranking. It's listed, and shows as an overlap if the
  shop buys it again.
- A rival's figure for a parent counts only if it excludes nothing under it, and offers none of it
  as an extra. It's never shared out among the children.
- A parent is charged whole if the bid leaves all of it out, offers no part of it as an extra, and
  the parent has a figure that's at least what its children would be charged separately, by this
  same rule. Otherwise its children are charged.
- A bidder's own extra for a parent is charged as it is, and isn't compared with its children's
  stand-ins.
- Once a job is closed, its estimator may override any task's stand-in, at any amount, zero
  included. An override on a parent is that parent's figure, so it too gives way to children that
  cost more.
- If overrides on the tasks under a parent, at any depth, cover all its leaves, the rivals' figure
  for that parent isn't charged, in a ranking or a choice. Its own override and any extra still
  count.
- A new list of overrides replaces the job's whole list, and is kept in the tree's order. One with
  an unknown or repeated task is refused. Overrides change no flag or bid, and nothing in a choice's
  report but its allowances and total.
- The median of an even number of figures is halfway between the middle two. Half a cent rounds up.
- Equal adjusted totals share a rank, and are listed by bidder's name.
- A bidder may bid on several trades. A second bid on the same trade replaces the first.
- A deadline is in the future, and no later than the year 9999 in UTC.
- Invitations stop at the deadline, and can't be withdrawn or declined. Estimators can't invite
  themselves.
- The estimator may delete a job even once it's closed. Its bids, overrides and choice go with it.
- A choice may have several bids from one trade. It's saved even if it has gaps or overlaps, and may
  be replaced. It spells each bidder's name as the ranking does, and so does a shortlist.
- An untaken extra that covers a leaf in any pick's lump sum is charged only if it costs no more
  than its gaps would be charged without it, by smaller extras and stand-ins under these same rules.
- A choice's gaps that lie within its picks' other untaken extras are charged the cheapest set of
  those that covers each once, even if one also covers work that a taken extra buys. An extra that
  covers no gap isn't charged, even if it's free. On a tie, a parent's extra beats those for its
  parts, and an earlier pick's beats a later one's.
- A choice's other gaps are priced as in a ranking. The rivals are the unpicked bids on the task's
  trade. Allowances come in the tree's order, and a saved choice's always use the latest overrides.
- A combination has one bid from each trade. A trade may go without only if it has no bids, or if
  each of its leaves lies in the other picks' lump sums or extras. Its gaps are then priced as in
  any choice.
- Unless it's shortlisted, a bid that includes no leaf of its own trade, and offers none as an
  extra, is left out of combinations and of their count, even if it includes another trade's work.
  A trade with only such bids counts as having none. The bid is still ranked and flagged, and may be
  chosen.
- The five combinations with the lowest totals are recommended, each once, and nothing is saved.
  Each takes the extras that its allowances would otherwise charge, and no others. Its picks, and
  each pick's extras, come in the tree's order.
- Recommendations with equal totals go by fewer gaps, counted once those extras are taken. Then they
  go by bidders' names, trade by trade, with no bid first.
- A trade that a shortlist names must have one of the bids named. Other trades are unrestricted, and
  bids that are left off still count as rivals. An unknown or repeated bid gets 400, and so does a
  list of over 100.
- Each trade counts as its shortlisted bids, or if there are none, its bids plus one. If the counts
  multiply to over 100,000, a valid request for recommendations gets 409 `too_many_combinations`.
  Otherwise the answer is exact, and comes within five seconds if the search runs alone. A long
  search can get 429 if its member already has four running, or the server is running many.
- An amount is from 0 to 1,000,000,000.00, and only a deduction is negative. A name or title has up
  to 200 characters, and a task's key has up to 40 lower-case letters, digits, hyphens and
  underscores.
- A member's name has up to 64 bytes. It can't be an email address, or have an @ after its start.
  Anyone who already has such a name can log in and run jobs, but needs another account to bid.
  Names that look alike are allowed.
- If `JOIN_CODE` is set and isn't empty, a sign-up without exactly that `code` gets 403 `bad_code`,
  even if its name is taken. Otherwise `code` is ignored. Logging in needs none.
- Wrong guesses at the join code aren't limited.
- A `from` that isn't a page's `next` gives the first page.
- A member has up to 1,000 jobs. A job has up to 20 trades, 500 tasks, 8 levels and 100 bidders. A
  bid has up to 100 extras, and a choice up to 100 bids.
- A job's JSON may take 1 MiB, a bid's 256 KiB, a choice's 4 MiB and any other 64 KiB. A longer one
  gets 413 even if it's within the other limits, as it can be with many long names that aren't
  ASCII.
- A member's jobs, bids, choices and lists of overrides may take 100 MB between them. Each counts as
  its names, plus 512 bytes, plus 128 for each task, term, extra, pick or override. Past that, a
  write that adds more gets 409. An empty list of overrides takes nothing. A bid counts against its
  bidder until it's withdrawn or its job is deleted.
- A member may use 10,000 `idempotency-key`s a day. A repeat gets the first reply if that was up to
  4 KiB, and otherwise 409 `already_done`. A repeated choice gets 404 once its job is deleted.
