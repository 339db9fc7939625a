import ./bid { Inclusion }
import ./work { NewTask }

fn bids_on(trade: Int, count: Size) -> List<BidName> {
  List.filled_by(count, i => BidName { bidder: "s{i}", trade: "t{trade}" })
}

// The job has a trade for each count, with that many bids. Each includes its own trade.
fn candidates_in(counts: [Size], only: [BidName] = []) -> List<Candidates> {
  trades = List.filled_by(counts.size, i => NewTask { key: "t{i}", name: "Trade", estimate: 1 })
  bids = List.filled_by(counts.size, i => bids_on(i, counts[i])).flat_map(each => each)
  Shortlist { only }.candidates(work.flatten(trades).0, bids, name => {
    Bid { lump_sum: 1, includes: [Inclusion { task: name.trade }] }
  })
}

test "a shortlist narrows just the trades that it names, and its order doesn't matter" {
  expect candidates_in([3, 2, 0], bids_on(0, 2).reversed()) == [
    Candidates { trade: 0, bidders: ["s0", "s1"], is_shortlisted: true },
    Candidates { trade: 1, bidders: ["s0", "s1"], is_shortlisted: false },
    Candidates { trade: 2, bidders: [], is_shortlisted: false },
  ]
}

test "a shortlist has up to 100 of the job's bids, each once" {
  expect candidates_in([100, 1], bids_on(0, 100))[0].count() == 100
  for only in [
    bids_on(0, 100) + bids_on(1, 1),
    bids_on(1, 2),
    bids_on(2, 1),
    bids_on(0, 1) + bids_on(0, 2),
  ] {
    expect candidates_in([100, 1], only) fails error.Error { status: 400, .. }
  }
}

test "the counts may multiply to 100,000, and no more" {
  expect candidates_in([99, 99, 9, 0]).size == 4
  expect candidates_in([99, 99, 10], bids_on(2, 10)).size == 3
  expect candidates_in([99, 99, 10]) fails error.Error { status: 409, .. }
  expect candidates_in([10, 9_090]) fails error.Error { status: 409, .. }
  expect candidates_in([100; 20]) fails error.Error { status: 409, .. }
}

test "a bad shortlist is refused for that, even if there are too many combinations" {
  expect candidates_in([100; 20], bids_on(20, 1)) fails error.Error { status: 400, .. }
}
