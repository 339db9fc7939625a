# Reviews

## 2027-01-08, of 55d7b0d

No bug was found.

### What was tried

All of it ran against the built server, over HTTP.
- 1,200 generated jobs with many ties, zeros, nested tasks, other trades' work, deductions,
  overrides and shortlists. Which bids were accepted, and every field of each ranking, choice and
  recommendation, agreed with a separate model of the rules in NOTES.md.
- Odd names, amounts, dates and JSON, and the README's example.
- Each of the estimator's routes as a stranger, a bidder and nobody, before and after closing.
- Repeats with an idempotency key, bids that race the closing, a bid whose body ends after the
  deadline, and choices that race the job's deletion.
- Kills during writes, which lost no acknowledged bid. The server refused to start on a journal that
  was cut short, or on a folder that another had open.
- Jobs with 500 tasks and 2,000 of the largest bids. A choice took up to 0.4 s, and a search of
  about 100,000 combinations up to 1 s. With 24 searches sent at once, over and over, the slowest
  took 10 s, which is past the five that NOTES.md gives. Bids on another job weren't held up.

### For the owner to decide

These follow README.md and NOTES.md, but could hurt a user. The job is the one in TICKET.md: `tops`
has `slab` (estimate 3000) and `sink` (200), and `install` is 2400.

1. **A recommendation takes deductions that can't go together.** Ann bids 3500 for all of `tops`. Bo
   bids 9000, with "Laminate instead" and "Butcher block instead" at -3000 each. Bo is recommended
   first, with both, at 5400.00 against Ann's 5900.00. So any bidder can come first by offering a
   deduction that the shop would never take. Should a recommendation take none? This is NOTES.md's
   open question.
2. **One large extra can price a small gap, and no override corrects it.** Ann bids 3000 for `slab`
   and excludes `sink`. Cy bids 2400 for `install`, and offers all of `tops` as an extra at 5000.
   The only recommendation takes that extra, buys `slab` twice, and totals 10400.00, even with
   `sink` overridden at 200. Without Cy's offer it would be 5600.00. The overlap is reported. Should
   a gap be charged its stand-in when that's less than an extra that also covers bought work?
3. **One rival's figure can decide a ranking.** Ann bids 3500 for `tops`, and itemizes `sink` at
   3500. Bo bids 3000 for `slab` alone, and is leveled to 6500.00, where the estimate would have put
   him first at 3200.00. The estimator has to notice, and override it. Should a figure that's far
   from the estimate be flagged?
4. **A bid that includes nothing can come first.** Ann bids 3500 for all of `tops`, and Bo sends
   just `{"lump_sum": 100}`. Bo ranks first at 3300.00, and the first recommendation pays him 100
   for no work. Both leaves are flagged, and are listed as gaps. Should such a bid be recommended?
5. **Any member can bury a bidder's invitations.** One member invited Ann to 1,000 jobs. She can't
   decline them, and her list doesn't say who runs each. Should she be able to?
6. **An invitation can go to a look-alike, and can't be withdrawn.** `аnn`, with a Cyrillic а, can
   sign up beside `ann`. A shop that invites it by mistake can only delete the job.
7. **The join code can be guessed at speed.** 10,000 wrong codes took 7 s, and none was held off.
8. **Whoever can read the data folder can read sealed bids.** An extra's name was there as plain
   text before closing. That matters if the shop runs the server itself.

## 2027-01-08, second review, of 742256e

No bug was found.

### What was tried

This went where the review above didn't. All of it ran against the built server, over HTTP.
- **Upgrades.** One data folder went through three earlier releases and then this one, and gained 80
  generated jobs in each. Every job could still be read, and the last upgrade changed none of 3,130
  replies. The release before this one refused to start on data with deductions, and lost nothing.
- **Storage.** The folder was reached through a link, and moved or removed while in use. Its files
  were deleted, emptied or had a bit flipped, and its writes ran out of room. Each time the server
  refused, or had the last bid. So it did after 15 kills and stops during 15,000 replaced bids.
  When the folder was swapped for an older copy, two more bids got 200 before writes got 503, and a
  restart had only the copy. So stop the server before restoring one.
- **Full limits.** An estimator at the quota could still close, search and delete, but not save a
  choice. With memory full, a new bid got 507, while closing, ranking and logging in worked.
- **Lists and accounts.** Every page of both lists, deleting while paging, and cut or swapped
  cursors. Names that differ in case or accents, odd join codes, and a logout across a restart.
- **Large jobs of other shapes,** with 8 levels, silent bids, 100 picks and replies of up to 15 MB.
  While 100 other callers read, bid or logged in, the largest search took up to 2 s, and a choice
  0.6 s. A job that was deleted during eight reads of its choice failed none of them.

### For the owner to decide

These too follow README.md and NOTES.md, and use the same job.

9. **A deduction can drop work, and no gap is reported.** Ann bids 3500 for all of `tops`, with
   "Omit sink cutout" at -150, and Cy bids 2400 for `install`. The recommendation takes it, and
   shows 5750.00 with no gaps, though nobody would cut the sink. A deduction can't name a task, so
   the service can't tell. Should it be able to, and make that task a gap when it's taken?
10. **Rivals' lump sums never price a whole trade.** Bo bids 5000 and Cy 5200 for all of `install`,
    and neither itemizes it. A third bidder bids 500, and excludes it. That bid is charged the
    estimate of 2400, shows no rivals' figures, and ranks first at 2900.00. A choice that leaves
    `install` out is allowed 2400 too. Should a lump sum for exactly one trade be its figure?
11. **The cheapest way to buy the job may not be recommended.** Ann bids 3500 for `tops`, and offers
    `install` as an extra at 1000. Cy's 9000 is the only bid on `install`. The only recommendation
    is both bids, at 12500.00, and no shortlist can leave Cy out. Choosing Ann with her extra costs
    4500.00, with no gaps. Nor are two bids on one trade ever recommended together, as for `slab`
    and `sink`. Should a trade be able to go without if an extra covers it?
12. **Overriding every leaf can change nothing.** Ann itemizes `tops` at 9000. The estimator
    overrides `slab` at 3000 and `sink` at 200, and chooses only a bid on `install`. The allowance
    is still Ann's 9000 for `tops`, and nothing says that the overrides were passed over. The parent
    has to be overridden too. Should overrides on all of its leaves outweigh a rival's figure?
13. **Capitals win ties.** `Zed` and `ann` each bid 3500 for `tops`. Zed is listed first, and is the
    first recommendation, though case doesn't tell accounts apart. Should the order ignore it?
14. **No route changes or resets a password.** An estimator who forgets one loses every job once
    their session ends, within 30 days. Whoever learns a bidder's can read and replace their bids
    for good. Should there be a way to change one?
