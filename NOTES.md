# Notes

## Open questions
- **Does naming a parent task mention its children?** We say yes. The tree is fixed before anyone
  bids, so "includes finishing" covers all that's listed under it, unless the bid says otherwise of
  a child. Merely bidding on a trade mentions nothing.
- **Which rival's figure is the stand-in?** We take the median, so that one odd figure matters
  little, and use the shop's estimate only if no rival has a figure. A lone figure is used however
  odd it is, so a bidder could inflate one to hurt a rival. Each adjustment shows the figures' range
  and the shop's estimate, so that the estimator can spot that. Should they be able to override it?
- **What if a bidder offers missing work as an optional extra?** We add their own price for it, and
  not a stand-in, since it's what the shop would pay.
- **Does work from another trade earn a credit?** We say no, since the shop pays the lump sum either
  way. It's listed, and shows as an overlap if the shop buys it again.
- **Should a figure from a bid on another trade count?** We say no, so an installer's price for the
  sink cutout is passed over for the shop's estimate.
- **Should anyone be able to sign up, and to invite anyone?** They can. Each member has a quota, but
  a handful of accounts can still fill a small server, and then nobody can bid. A stranger can take
  a subcontractor's name, or one that looks the same, and an invitation can't be declined. We could
  require a code to join.
- **May the estimator delete a job once its bids are open?** They may, which also deletes each
  bidder's copy of what they bid. Until then the bidder can't remove it, even to free their quota.
  We could keep closed jobs for a fixed time.

## Rules that must always hold
1. A task that a bidder never mentions is flagged, and never assumed to be included.
2. Each adjusted total equals the bid plus its listed adjustments, to the cent.
3. A parent task and its children are never both charged in one bid's adjustments.
4. Everything that a bid leaves out of its trade is priced once, and nothing that it includes is.
5. The check of a combination reports all work that would be bought twice or never, and no other.
6. The shop can't see a bid before closing. A bidder never sees a rival's bid, the shop's estimates
   or its choice.
7. Only its bidder changes a bid, and nobody does from the deadline on. It otherwise goes only if
   the estimator deletes the whole job.
8. A stand-in never draws on the figure of the bid that's charged it.
9. With the lump sum, extras and rivals the same, excluding one more task never lowers a bid's
   adjusted total.

## Other rules
- A parent is just the sum of its leaves, and has no estimate of its own. Flags, gaps and overlaps
  name leaves.
- A bid names a task at most once, and names nothing under a task that it offers as an extra.
- An extra takes its task out of the lump sum, even if the bid includes a task above it. It's a gap
  until the choice takes it.
- One itemized figure can't exceed the lump sum, or the figure for a task above it. Several may add
  up to more, as with a discount.
- A bid's rivals are the other bids on the same trade. Their figures are their itemized inclusions
  and their extras, apart from figures of zero.
- A rival's figure for a parent counts only if it excludes nothing under it, and offers none of it
  as an extra. It's never shared out among the children.
- A parent is charged whole if the bid leaves all of it out, offers no part of it as an extra, and
  the parent has a figure that's at least what its children would be charged separately, by this
  same rule. Otherwise its children are charged.
- The median of an even number of figures is halfway between the middle two. Half a cent rounds up.
- Equal adjusted totals share a rank, and are listed by bidder's name.
- A bidder may bid on several trades. A second bid on the same trade replaces the first.
- A deadline is in the future, and no later than the year 9999 in UTC.
- Invitations stop at the deadline, and can't be withdrawn. Estimators can't invite themselves.
- A choice may have several bids from one trade. It's saved even if it has gaps or overlaps, and may
  be replaced. It spells each bidder's name as the ranking does.
- An amount is from 0 to 1,000,000,000.00. A name or title has up to 200 characters, and a task's
  key has up to 40 lower-case letters, digits, hyphens and underscores.
- A member's name has up to 64 bytes. It can't be an email address, or have an @ after its start.
  Anyone who already has such a name can log in and run jobs, but needs another account to bid.
- A member has up to 1,000 jobs. A job has up to 20 trades, 500 tasks, 8 levels and 100 bidders. A
  bid has up to 100 extras, and a choice up to 100 bids.
- A job's JSON may take 1 MiB, a bid's 256 KiB and a choice's 4 MiB. A longer one gets 413 even if
  it's within the other limits, as it can be with many long names that aren't ASCII.
- A member's jobs, bids and choices may take 100 MB between them. Each counts as its names, plus 512
  bytes, plus 128 for each task, term, extra or pick. Past that, a write that adds more gets 409. A
  bid counts against its bidder until it's withdrawn or its job is deleted.
- A member may use 10,000 `idempotency-key`s a day. A repeat gets the first reply if that was up to
  4 KiB, and otherwise 409 `already_done`. A repeated choice gets 404 once its job is deleted.
