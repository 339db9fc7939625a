// How a scene sets up a job, and the bids that scenes share.
import server/scenarios { TestClient, wait }
import ./steps { bid_on, close, invite, pick, post_job, seal, sign_up, TestBid }

// Signs up a subcontractor, and invites them.
pub fn invited(shop: TestClient, id: Str, name: Str) -> TestClient {
  bidder = sign_up(name)
  expect invite(shop, id, name).status() == 204
  bidder
}

// Returns the id of a new job. Each bidder that `bids` names has signed up, and sealed their bids.
pub fn open_job(
  shop: TestClient,
  trades: [Text],
  bids: [(Text, TestBid)] = [],
  due_in: Duration = 1h,
) -> Text {
  id = post_job(shop, closes_at: "{Clock.now() + due_in}", trades: trades).text_at("id")
  for name, own in bids.group_by(((bidder, _)) => bidder) {
    bidder = invited(shop, id, name)
    for (_, bid) in own { expect seal(bidder, id, bid).status() == 200 }
  }

  id
}

// Returns the id of a job that has closed with these bids. Bidding is kept short, since a long wait
// makes each run of a simulation slower.
pub fn closed_job(shop: TestClient, trades: [Text], bids: [(Text, TestBid)] = []) -> Text {
  due_in = 5s + 1s * bids.size
  id = open_job(shop, trades, bids, due_in)
  wait(due_in)
  expect close(shop, id).status() == 200
  id
}

pub const whole_bid = bid_on("tops", 3500, itemized: [("sink", "180")])
pub const slab_bid = bid_on("tops", 3200, includes: ["slab"], excludes: ["sink"])

pub const extra_bid =
  bid_on("tops", 3200, includes: ["slab", "set-tops"], extras: [("Sink", "sink", 210.10)])

// Ann bids on the countertops and Bo on the installation, and both would set the countertops.
pub const overlapping_bids: List<(Text, TestBid)> = [
  ("ann", extra_bid),
  ("bo", bid_on("install", 2300)),
]

pub const ann_pick = pick("ann", "tops", ["Sink"])
pub const bo_pick = pick("bo", "install")

// Ann would set the countertops, and Cy wouldn't.
pub const crossing_bids: List<(Text, TestBid)> = [
  ("ann", bid_on("tops", 3900, includes: ["tops", "set-tops"])),
  ("bo", bid_on("tops", 3600)),
  ("cy", bid_on("install", 1900, excludes: ["set-tops"])),
  ("di", bid_on("install", 2400)),
]

// Cy would install, and offers all of the countertops too.
pub const tops_as_extra_bid = bid_on("install", 2400, extras: [("Tops", "tops", 5000)])
