# Reviews

## 2027-01-08, of 55d7b0d

No bug was found.

### What was tried

All of it ran against the built server, over HTTP.
- 1,200 generated jobs with many ties, zeros, nested tasks, other trades' work, deductions,
  overrides and shortlists. Which bids were accepted, and every field of each ranking, choice and
  recommendation, agreed with a separate model of the rules in NOTES.md.
- Odd names, amounts, dates and JSON, and the README's example.
- Each of the estimator's routes as a stranger, a bidder and nobody, before and after closing.
- Repeats with an idempotency key, bids that race the closing, a bid whose body ends after the
  deadline, and choices that race the job's deletion.
- Kills during writes, which lost no acknowledged bid. The server refused to start on a journal that
  was cut short, or on a folder that another had open.
- Jobs with 500 tasks and 2,000 of the largest bids. A choice took up to 0.4 s, and a search of
  about 100,000 combinations up to 1 s. With 24 searches sent at once, over and over, the slowest
  took 10 s, which is past the five that NOTES.md gives. Bids on another job weren't held up.

### For the owner to decide

These follow README.md and NOTES.md, but could hurt a user. The job is the one in TICKET.md: `tops`
has `slab` (estimate 3000) and `sink` (200), and `install` is 2400.

1. **A recommendation takes deductions that can't go together.** Ann bids 3500 for all of `tops`. Bo
   bids 9000, with "Laminate instead" and "Butcher block instead" at -3000 each. Bo is recommended
   first, with both, at 5400.00 against Ann's 5900.00. So any bidder can come first by offering a
   deduction that the shop would never take. Should a recommendation take none? This is NOTES.md's
   open question.
2. **One large extra can price a small gap, and no override corrects it.** Ann bids 3000 for `slab`
   and excludes `sink`. Cy bids 2400 for `install`, and offers all of `tops` as an extra at 5000.
   The only recommendation takes that extra, buys `slab` twice, and totals 10400.00, even with
   `sink` overridden at 200. Without Cy's offer it would be 5600.00. The overlap is reported. Should
   a gap be charged its stand-in when that's less than an extra that also covers bought work?
3. **One rival's figure can decide a ranking.** Ann bids 3500 for `tops`, and itemizes `sink` at
   3500. Bo bids 3000 for `slab` alone, and is leveled to 6500.00, where the estimate would have put
   him first at 3200.00. The estimator has to notice, and override it. Should a figure that's far
   from the estimate be flagged?
4. **A bid that includes nothing can come first.** Ann bids 3500 for all of `tops`, and Bo sends
   just `{"lump_sum": 100}`. Bo ranks first at 3300.00, and the first recommendation pays him 100
   for no work. Both leaves are flagged, and are listed as gaps. Should such a bid be recommended?
5. **Any member can bury a bidder's invitations.** One member invited Ann to 1,000 jobs. She can't
   decline them, and her list doesn't say who runs each. Should she be able to?
6. **An invitation can go to a look-alike, and can't be withdrawn.** `аnn`, with a Cyrillic а, can
   sign up beside `ann`. A shop that invites it by mistake can only delete the job.
7. **The join code can be guessed at speed.** 10,000 wrong codes took 7 s, and none was held off.
8. **Whoever can read the data folder can read sealed bids.** An extra's name was there as plain
   text before closing. That matters if the shop runs the server itself.
