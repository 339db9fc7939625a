// These tests, and those in scenes/, run the real server on a simulated network, disk and clock.
// Each starts just after 09:00 on 2027-03-01. The two here try every route, and scenes/ has a file
// for each topic.
import server/access_test { Customer }
import server/request_search
import server/scenarios { TestClient, wait }
import ./scenes/setup { slab_bid }
import ./scenes/steps {
  bid_on, choose, close, invite, log_in, override, pick, post_job, recommend, seal, sign_up,
  TestBid,
}

with scenarios

pub fn with_server(scenario: fn()) { scenarios.run(main, scenario) }

// Both tests find each route by themselves, starting from the requests that are sent here.
fn set_up_customer(name: Str) -> Customer {
  (shop, spare, bidder) = (sign_up(name), log_in(name), sign_up("{name}-stone"))
  closed = job_named_for(shop, bidder, due_in: 5s)
  wait(5s)
  _ = close(shop, closed)
  expect override(shop, closed, [("cooktop", "7"), ("hang", "8")]).status() == 200
  for page in ["bids/tops", "leveling/tops", "overrides"] { _ = shop.get("/jobs/{closed}/{page}") }
  expect choose(shop, closed, [pick(bidder.name, "tops", ["{name} edge", "Sealer"])]).status()
    == 200
  expect recommend(shop, closed, [pick(bidder.name, "tops")]).status() == 200

  open = job_named_for(shop, bidder, due_in: 24h)
  _ = seal(bidder, open, TestBid { ..slab_bid, trade: "install" })
  _ = bidder.delete("/invitations/{open}/bids/install")
  for path in ["", "/{open}", "/{open}/bids/tops"] { _ = bidder.get("/invitations{path}") }
  Customer { people: [shop, bidder], leavers: [(spare, spare.new_request("POST", "/logout", ""))] }
}

// The job's title and its bid's extra have the shop's name, so that a leak of either can be seen.
fn job_named_for(shop: TestClient, bidder: TestClient, due_in: Duration) -> Text {
  id = post_job(shop, "{shop.name}'s kitchen", "{Clock.now() + due_in}").text_at("id")
  _ = invite(shop, id, bidder.name)
  edge = "{shop.name} edge"
  bid = bid_on(
    "tops",
    9,
    includes: ["set-tops"],
    itemized: [("slab", "8")],
    excludes: ["cooktop", "hang"],
    extras: [("Sealer", none, 1), (edge, "sink", 1)],
  )
  expect seal(bidder, id, bid).status() == 200
  id
}

test "each route keeps shops apart" {
  set_time_limit(5m)

  // A subcontractor works for many shops, so any of them may invite one by name.
  access_test.run(with_server, set_up_customer, [:shared_input("POST /jobs/:id/bidders", "name")])
}

test "no sequence of requests breaks a rule" (seed: request_search.Seed) {
  request_search.run(with_server, seed, set_up_customer)
}
