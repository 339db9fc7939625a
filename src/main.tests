// These tests, and those in scenes/, run the real server on a simulated network, disk and clock.
// Each starts just after 09:00 on 2027-03-01. The two here try every route, and scenes/ has a file
// for each topic.
import json
import server/access_test { Customer }
import server/request_search
import server/scenarios { wait }
import ./scenes/steps {
  choose, close, job_with_bid, log_in, override, pick_of, recommend, seal, sign_up, slab_bid,
}

with scenarios

pub fn with_server(scenario: fn()) { scenarios.run(main, scenario) }

// Both tests find each route by themselves, starting from the requests that are sent here.
fn set_up_customer(name: Str) -> Customer {
  (shop, spare, bidder) = (sign_up(name), log_in(name), sign_up("{name}-stone"))
  closed = job_with_bid(shop, bidder, Clock.now() + 5s)
  wait(5s)
  _ = close(shop, closed)
  expect override(shop, closed, [("cooktop", "7"), ("hang", "8")]).status() == 200
  for page in ["bids/tops", "leveling/tops", "overrides"] { _ = shop.get("/jobs/{closed}/{page}") }
  pick = json.object()
    .put("bidder", bidder.name)
    .put("trade", "tops")
    .put("extras", ["{name} edge", "Sealer"])
  expect choose(shop, closed, [pick.finish()]).status() == 200
  expect recommend(shop, closed, [pick_of(bidder.name, "tops")]).status() == 200

  open = job_with_bid(shop, bidder, Clock.now() + 24h)
  _ = seal(bidder, open, slab_bid, trade: "install")
  _ = bidder.delete("/invitations/{open}/bids/install")
  for path in ["", "/{open}", "/{open}/bids/tops"] { _ = bidder.get("/invitations{path}") }
  Customer { people: [shop, bidder], leavers: [(spare, spare.new_request("POST", "/logout", ""))] }
}

test "each route keeps shops apart" {
  set_time_limit(5m)

  // A subcontractor works for many shops, so any of them may invite one by name.
  access_test.run(with_server, set_up_customer, [:shared_input("POST /jobs/:id/bidders", "name")])
}

test "no sequence of requests breaks a rule" (seed: request_search.Seed) {
  request_search.run(with_server, seed, set_up_customer)
}
