# Notes

## Open questions
- **Does naming a parent task mention its children?** We say yes. The tree is fixed before anyone
  bids, so "includes finishing" covers all that's listed under it, unless the bid says otherwise of
  a child. Merely bidding on a trade mentions nothing.
- **Which rival's figure is the stand-in?** We take the median, so that one odd figure matters
  little, and use the shop's estimate only if no rival has a figure. A lone figure is used however
  odd it is.
- **What if a bidder offers missing work as an optional extra?** We add their own price for it, and
  not a stand-in, since it's what the shop would pay.
- **Does work from another trade earn a credit?** We say no, since the shop pays the lump sum either
  way. It's listed, and shows as an overlap if the shop buys it again.

## Rules that must always hold
1. A task that a bidder never mentions is flagged, and never assumed to be included.
2. Each adjusted total equals the bid plus its listed adjustments, to the cent.
3. A parent task and its children are never both charged in one bid's adjustments.
4. Everything that a bid leaves out of its trade is priced once, and nothing that it includes is.
5. The check of a combination reports all work that would be bought twice or never, and no other.
6. The shop can't see a bid before closing. A bidder never sees a rival's bid or the shop's
   estimates.
7. Only its bidder changes a bid, and nobody does from the deadline on. It otherwise goes only if
   the estimator deletes the whole job.
