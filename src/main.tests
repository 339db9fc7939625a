// These tests run the real server on a simulated network, disk and clock. Each starts just after
// 09:00 on 2027-03-01.
import json
import sim
import tasks
import server/access_test { Customer }
import server/request_search
import server/scenarios {
  Reply, TestClient, anonymous, as_user, hour, kill, move_clock, start, wait,
}
import server/two_worlds
import ./money { Money }
import ./samples

fn with_server(scenario: fn()) { scenarios.run(main, scenario) }

fn login_for(name: Str) -> Text {
  json.object().put("name", name).put("password", "a long password").finish()
}

fn join(name: Str) -> Reply { anonymous().post("/join", login_for(name)) }

fn sign_up(name: Str) -> TestClient {
  as_user(name).with_login(anonymous().post("/join", "name={name}&password={name}+password", :form))
}

fn log_in(name: Str) -> TestClient {
  as_user(name)
    .with_login(anonymous().post("/login", "name={name}&password={name}+password", :form))
}

fn raw(text: Str) -> json.RawJson {
  json.try_decode<json.RawJson>(text) else panic("it isn't JSON")
}

fn post_job(
  shop: TestClient,
  title: Str = "Kitchen",
  closes_at: Str = "2027-03-01T10:00:00Z",
  tasks_json: Str = samples.kitchen_json,
) -> Reply {
  terms = json.object().put("title", title).put("closes_at", closes_at)
  shop.post("/jobs", terms.put("tasks", raw(tasks_json)).finish())
}

fn invite(shop: TestClient, id: Str, name: Str) -> Reply {
  shop.post("/jobs/{id}/bidders", json.object().put("name", name).finish())
}

// Signs up a subcontractor, and invites them.
fn invited(shop: TestClient, id: Str, name: Str) -> TestClient {
  bidder = sign_up(name)
  expect invite(shop, id, name).status() == 204
  bidder
}

fn seal(bidder: TestClient, id: Str, bid: Str, trade: Str = "tops") -> Reply {
  bidder.put("/invitations/{id}/bids/{trade}", bid)
}

fn close(shop: TestClient, id: Str) -> Reply { shop.post("/jobs/{id}/close", "") }

fn choose(shop: TestClient, id: Str, picks: [Str]) -> Reply {
  shop.put("/jobs/{id}/choice", `{"picks":[` + picks.join(",") + "]}")
}

const whole_bid = `{"lump_sum":3500,"includes":[{"task":"tops"},{"task":"sink","price":180}]}`
const slab_bid = `{"lump_sum":3200,"includes":[{"task":"slab"}],"excludes":["sink"]}`

const extra_bid = `{"lump_sum":3200,"includes":[{"task":"slab"},{"task":"set-tops"}],`
  + `"extras":[{"name":"Sink","task":"sink","price":210.10}]}`

test "a job is saved once for each idempotency key, even across a crash" with scenarios {
  with_server(() => {
    shop = sign_up("shop").with_header("idempotency-key", "k")
    id = post_job(shop).text_at("id")
    kill()
    start([])
    expect post_job(shop).text_at("id") == id
    expect shop.get("/jobs").int_at("jobs.size") == 1
  })
}

test "a job needs a member, a title and a deadline that's still to come" with scenarios {
  with_server(() => {
    shop = sign_up("shop")
    expect post_job(anonymous()).status() == 401
    expect post_job(shop, title: " ").status() == 400
    expect post_job(shop, closes_at: "2027-03-01T09:00:00Z").text_at("error") == "past_deadline"
    expect post_job(shop, closes_at: "9999-12-31T23:59:59Z").status() == 201
  })
}

test "a deadline is one that can be sent back as RFC 3339 in UTC" with scenarios {
  with_server(() => {
    shop = sign_up("shop")
    for closes_at in ["9999-12-31T23:59:59-05:00", "9999-12-31T23:59:60Z"] {
      expect post_job(shop, closes_at: closes_at).text_at("error") == "far_deadline"
    }

    last = "9999-12-31T23:59:59.999999Z"
    expect post_job(shop, closes_at: last).text_at("closes_at") == last
  })
}

test "an estimator reads back the tasks, and lists jobs a page at a time" with scenarios {
  with_server(() => {
    shop = sign_up("shop")
    id = post_job(shop).text_at("id")
    expect shop.get("/jobs/{id}").json_at("tasks.4")
      == `{"key":"cooktop","name":"Cooktop cutout","parent":"cutouts","estimate":150.25}`
    expect sign_up("ann").get("/jobs/{id}").status() == 404

    _ = post_job(shop, "Vanity")
    next = shop.get("/jobs?limit=1").text_at("next")
    expect shop.get("/jobs?from={next}").text_at("jobs.0.title") == "Vanity"
  })
}

test "an amount is in whole cents, and from 0 to a billion" with scenarios {
  with_server(() => {
    shop = sign_up("shop")
    for (amount, status) in [
      ("0", 201),
      ("1000000000", 201),
      ("1000000000.01", 400),
      ("-1", 400),
      ("1.005", 400),
    ] {
      task = `{"key":"a","name":"A","estimate":` + amount + "}"
      body = `{"title":"T","closes_at":"2028-01-01T00:00:00Z","tasks":[` + task + "]}"
      expect shop.post("/jobs", body).status() == status
    }
  })
}

test "an invited bidder sees the tasks without their estimates, and nobody else does"
    with scenarios {
  with_server(() => {
    shop = sign_up("shop")
    id = post_job(shop).text_at("id")
    (ann, bo) = (invited(shop, id, "ann"), sign_up("bo"))
    expect ann.get("/invitations").text_at("jobs.0.id") == id
    expect ann.get("/invitations/{id}").json_at("tasks.1")
      == `{"key":"slab","name":"Slab","parent":"tops"}`
    expect ann.get("/jobs/{id}").status() == 404
    expect invite(ann, id, "bo").status() == 404
    expect bo.get("/invitations").int_at("jobs.size") == 0
    expect bo.get("/invitations/{id}").status() == 404
  })
}

test "an invitation is for another member, once, and before the deadline" with scenarios {
  with_server(() => {
    shop = sign_up("shop")
    id = post_job(shop).text_at("id")
    _ = invited(shop, id, "ann")
    expect invite(shop, id, "ANN").status() == 204
    expect shop.get("/jobs/{id}").int_at("bidders.size") == 1
    expect invite(shop, id, "nobody").text_at("error") == "unknown_member"
    expect invite(shop, id, "shop").text_at("error") == "own_job"
    wait(hour)
    expect invite(shop, id, "ann").text_at("error") == "bidding_over"
  })
}

test "nobody signs up as an email address, which no shop could invite" with scenarios {
  with_server(() => {
    expect join("ann@stone.example").text_at("error") == "bad_name"
    expect anonymous().post("/login", login_for("ann@stone.example")).status() == 401
  })
}

fn join_with(name: Str, code_json: Str) -> Reply {
  login = json.object().put("name", name).put("password", "a long password")
  anonymous().post("/join", login.put("code", raw(code_json)).finish())
}

test "with a join code, signing up needs exactly that, and logging in needs none" with scenarios {
  with_server(() => {
    expect join("ann").status() == 200
    since = scenarios.checkpoint()
    start(["JOIN_CODE=oak-42"])
    wrong_codes = [
      `"OAK-42"`,
      `"oak-4"`,
      `"oak-42 "`,
      `" oak-42"`,
      `"oak-42\u0000"`,
      `""`,
      "null",
      "42",
      `["oak-42"]`,
    ]
    refusals = [join("bo"), join("ann"), anonymous().post("/join", "\{")]
    for refusal in wrong_codes.map(code => join_with("bo", code)) + refusals {
      expect refusal.status() == 403 and refusal.text_at("error") == "bad_code"
      expect not refusal.contains("oak-42")
    }

    expect anonymous().post("/login", login_for("bo")).status() == 401
    joined = join_with("bo", `"oak-42"`)
    expect joined.text_at("name") == "bo" and not joined.contains("oak-42")
    expect as_user("bo").with_login(joined).get("/jobs").status() == 200
    expect anonymous().post("/join", "name=cy&password=a+long+password&code=oak-42", :form).status()
      == 200
    expect join_with("ann", `"oak-42"`).status() == 409
    expect anonymous().post("/login", login_for("ann")).status() == 200
    expect not since.was_logged("oak-42") and scenarios.count_files_containing("oak-42") == 0
  })
}

test "without a join code, or with an empty one, anyone may sign up" with scenarios {
  with_server(() => {
    expect join_with("ann", `"anything"`).status() == 200
    start(["JOIN_CODE="])
    expect join("bo").status() == 200 and join_with("cy", "42").status() == 200
  })
}

// Signing up, inviting and choosing each have their own rule for a name.
test "whoever can sign up can be invited, bid and be chosen" (_seed: u64) with scenarios {
  pieces = ["Ann", "stone.example", "@", " ", "&", "/", "'", "İ", "e\u{301}", "石", "\u{3000}"]
  name = List.filled_by(1 + Sim.below(4), _ => pieces[Sim.below(pieces.size)]).join("")
  with_server(() => {
    joined = join(name)
    if joined.status() == 400 and joined.text_at("error") == "bad_name" { return }

    shop = sign_up("shop")
    id = post_job(shop, closes_at: "{Clock.now() + 5s}").text_at("id")
    expect invite(shop, id, name).status() == 204
    expect seal(as_user("sub").with_login(joined), id, whole_bid).status() == 200
    wait(5s)
    _ = close(shop, id)
    ranked = shop.get("/jobs/{id}/leveling/tops").text_at("bids.0.bidder")
    pick = json.object().put("bidder", ranked).put("trade", "tops").finish()
    expect choose(shop, id, [pick]).json_at("price") == "3500.00"
  })
}

test "a bidder is told what's unmentioned, and may replace or withdraw a bid until the deadline"
    with scenarios {
  with_server(() => {
    shop = sign_up("shop")
    id = post_job(shop).text_at("id")
    ann = invited(shop, id, "ann")
    path = "/invitations/{id}/bids/tops"
    expect seal(ann, id, slab_bid).json_at("unmentioned") == `["cooktop"]`
    expect ann.delete(path).status() == 204
    expect ann.get(path).status() == 404 and ann.delete(path).status() == 404
    for bid in [slab_bid, whole_bid] { expect seal(ann, id, bid).status() == 200 }
    expect shop.get("/jobs/{id}").json_at("bidders") == `[{"name":"ann","trades":["tops"]}]`

    wait(hour)
    expect seal(ann, id, slab_bid).text_at("error") == "bidding_over"
    expect ann.delete(path).text_at("error") == "bidding_over"
    expect ann.get(path).json_at("bid.lump_sum") == "3500.00"
  })
}

test "a bid needs an invitation, a trade and the job's own tasks" with scenarios {
  with_server(() => {
    shop = sign_up("shop")
    id = post_job(shop).text_at("id")
    ann = invited(shop, id, "ann")
    expect seal(sign_up("bo"), id, slab_bid).status() == 404
    expect seal(shop, id, slab_bid).status() == 404
    expect seal(ann, id, slab_bid, trade: "slab").status() == 404
    expect seal(ann, id, `{"lump_sum":1,"excludes":["roof"]}`).text_at("field") == "roof"

    // A misspelled list mustn't be taken for an empty one.
    expect seal(ann, id, `{"lump_sum":1,"exclude":["sink"]}`).status() == 400
  })
}

test "whatever fails while several bid at once, each acknowledged bid is kept" with scenarios {
  with_server(() => {
    shop = sign_up("shop")
    id = post_job(shop).text_at("id")
    bidders = [invited(shop, id, "ann"), invited(shop, id, "bo"), invited(shop, id, "cy")]
    replies = simulate(() => tasks.map_index(3, i => seal(bidders[i], id, "\{\"lump_sum\":{i}}")))
    for i, reply in replies {
      if reply.end is :status(200) {
        expect bidders[i].get("/invitations/{id}/bids/tops").json_at("bid.lump_sum") == "{i}.00"
      }
    }
  })
}

test "neither the shop nor a rival can tell what's in a sealed bid" with scenarios {
  set_time_limit(5m)
  two_worlds.run(with_server, worlds => {
    shop = sign_up("shop")
    id = post_job(shop).text_at("id")
    (ann, bo) = (invited(shop, id, "ann"), invited(shop, id, "bo"))
    _ = seal(bo, id, slab_bid)
    _ = worlds.secretly_either(
      owner: ann,
      outsiders: [shop, bo, anonymous()],
      () => seal(ann, id, whole_bid),
      () => seal(ann, id, slab_bid),
    )

    for outsider in [shop, bo] {
      _ = close(outsider, id)
      _ = choose(outsider, id, [`{"bidder":"ann","trade":"tops"}`])
      _ = override(outsider, id, [("sink", "1")])
      _ = recommend(outsider, id)
    }
  })
}

// privacy.stet's proofs leave this case out.
test "a closed job's results say nothing of a sealed bid on another job" with scenarios {
  set_time_limit(5m)
  two_worlds.run(with_server, worlds => {
    shop = sign_up("shop")
    closed = closed_kitchen(shop)
    ann = log_in("ann")
    open = job_with_bid(shop, ann, Clock.now() + 24h)
    _ = worlds.secretly_either(
      owner: ann,
      outsiders: [shop],
      () => seal(ann, open, whole_bid),
      () => seal(ann, open, slab_bid),
    )

    expect shop.delete("/invitations/{open}/bids/tops").status() == 404
    expect choose(shop, closed, [ann_pick]).status() == 200
    expect recommend(shop, closed).status() == 200
    for page in ["bids/tops", "leveling/tops", "choice"] {
      expect shop.get("/jobs/{closed}/{page}").status() == 200
    }
  })
}

test "bids are opened only to the estimator, who can't close early" with scenarios {
  with_server(() => {
    shop = sign_up("shop")
    id = post_job(shop).text_at("id")
    ann = invited(shop, id, "ann")
    _ = seal(ann, id, slab_bid)
    expect close(shop, id).text_at("error") == "still_open"
    wait(hour)
    expect shop.get("/jobs/{id}/bids/tops").text_at("error") == "sealed"
    expect close(ann, id).status() == 404
    for _ in 0..2 { expect close(shop, id).json_at("is_closed") == "true" }
    expect shop.get("/jobs/{id}/bids/tops").json_at("bids.0.bid.excludes") == `["sink"]`
    expect shop.get("/jobs/{id}/bids/install").int_at("bids.size") == 0
    expect shop.get("/jobs/{id}/bids/slab").status() == 404
    expect ann.get("/jobs/{id}/bids/tops").status() == 404
  })
}

test "setting the clock back doesn't reopen a closed job" with scenarios {
  with_server(() => {
    shop = sign_up("shop")
    id = post_job(shop).text_at("id")
    ann = invited(shop, id, "ann")
    wait(hour)
    _ = close(shop, id)
    move_clock(-30m)
    expect seal(ann, id, slab_bid).text_at("error") == "bidding_over"
    expect close(shop, id).status() == 200
  })
}

test "a bid that races the closing is either opened or refused" with scenarios {
  with_server(() => {
    shop = sign_up("shop")
    ann = sign_up("ann")
    deadline = Clock.now() + 10s
    id = post_job(shop, closes_at: "{deadline}").text_at("id")
    _ = invite(shop, id, "ann")
    wait(deadline - Clock.now() - each(0ms, 2ms, 20ms))
    replies = simulate(only: [], () => tasks.map_index(2, i => {
      if i == 0 { return seal(ann, id, slab_bid) }
      while close(shop, id).status() == 409 { wait(1ms) }
      shop.get("/jobs/{id}/bids/tops")
    }))

    expect (replies[0].status(), replies[1].int_at("bids.size")) is (200, 1) | (409, 0)
  })
}

test "a rival learns nothing of a bid after closing either" with scenarios {
  set_time_limit(5m)
  two_worlds.run(with_server, worlds => {
    shop = sign_up("shop")
    id = post_job(shop).text_at("id")
    (ann, bo) = (invited(shop, id, "ann"), invited(shop, id, "bo"))
    _ = seal(bo, id, slab_bid)
    _ = worlds.secretly(owner: ann, outsiders: [bo, anonymous()], () => seal(ann, id, whole_bid))
    _ = bo.delete("/invitations/{id}/bids/tops")
    _ = seal(bo, id, slab_bid)
    wait(hour)
    expect close(shop, id).status() == 200
  })
}

// Every estimate is the same. Two calls put them above and below every figure in the bids.
fn post_job_estimated_at(shop: TestClient, estimate: Str) -> Reply {
  var tasks_json: Text = samples.kitchen_json
  for usual in ["3000", "200", "150.25", "1800", "600"] {
    tasks_json = tasks_json.replace(": {usual}}", ": {estimate}}")
  }

  post_job(shop, tasks_json: tasks_json)
}

test "a bidder can't tell what the shop's estimates are, before or after closing" with scenarios {
  set_time_limit(5m)
  closes = each(false, true)
  two_worlds.run(with_server, worlds => {
    (shop, ann, bo) = (sign_up("shop"), sign_up("ann"), sign_up("bo"))
    id = worlds
      .secretly_either(
        owner: shop,
        outsiders: [ann, bo, anonymous()],
        () => post_job_estimated_at(shop, "0"),
        () => post_job_estimated_at(shop, "1000000000"),
      )
      .text_at("id")

    // Bo isn't invited. Ann's bids itemize, exclude, offer and omit work that has an estimate.
    expect invite(shop, id, "ann").status() == 204
    for bid in [whole_bid, extra_bid] { expect seal(ann, id, bid).status() == 200 }
    expect ann.delete("/invitations/{id}/bids/tops").status() == 204
    expect seal(ann, id, slab_bid).status() == 200
    picks = [`{"bidder":"ann","trade":"tops"}`]
    if closes {
      wait(hour)
      expect close(shop, id).status() == 200 and choose(shop, id, picks).status() == 200
    }

    for outsider in [ann, bo] {
      expect close(outsider, id).status() == 404 and choose(outsider, id, picks).status() == 404
      expect override(outsider, id, [("sink", "1")]).status() == 404
    }
  })
}

const setting_bid = `{"lump_sum":3500,"includes":[{"task":"tops"},{"task":"set-tops"}]}`

test "the lowest lump sum loses once its omissions are priced, and a tie shares its rank"
    with scenarios {
  with_server(() => {
    shop = sign_up("shop")
    id = post_job(shop).text_at("id")
    for (name, bid) in [("cy", setting_bid), ("bo", slab_bid), ("ann", whole_bid)] {
      _ = seal(invited(shop, id, name), id, bid)
    }

    path = "/jobs/{id}/leveling/tops"
    expect shop.get(path).text_at("error") == "sealed"
    wait(hour)
    _ = close(shop, id)
    sheet = shop.get(path)
    expect sheet.text_at("bids.0.bidder") == "ann" and sheet.int_at("bids.0.rank") == 1
    expect sheet.text_at("bids.1.bidder") == "cy" and sheet.int_at("bids.1.rank") == 1
    expect sheet.json_at("bids.1.beyond_trade") == `["set-tops"]`
    expect sheet.json_at("bids.2")
      == `{"rank":3,"bidder":"bo","lump_sum":3200.00,"adjustments":[`
        + `{"task":"sink","amount":180.00,"source":"rivals",`
        + `"rivals":{"count":1,"low":180.00,"median":180.00,"high":180.00},"estimate":200.00},`
        + `{"task":"cooktop","amount":150.25,"source":"estimate","estimate":150.25}],`
        + `"adjusted_total":3530.25,"unmentioned":["cooktop"],"excluded":["sink"],"beyond_trade":[]}`
    expect shop.get("/jobs/{id}/leveling/install").json_at("bids") == "[]"
    expect log_in("ann").get(path).status() == 404

    kill()
    start([])
    expect shop.get(path).body == sheet.body
  })
}

const countertops_json = `[{"key":"tops","name":"Countertops","tasks":[`
  + `{"key":"slab","name":"Slab","estimate":3000},`
  + `{"key":"cutouts","name":"Cutouts","tasks":[`
  + `{"key":"sink","name":"Sink cutout","estimate":200},`
  + `{"key":"cooktop","name":"Cooktop cutout","estimate":150}]},`
  + `{"key":"template","name":"Template","estimate":250}]}]`

fn priced_tasks(prices: [(Str, Str)]) -> List<Text> {
  prices.map(((task, price)) => json.object().put("task", task).put("price", raw(price)).finish())
}

// A bid that includes the countertops, apart from what it excludes.
fn tops_bid(lump_sum: Int, itemized: [(Str, Str)] = [], excludes: [Str] = []) -> Text {
  includes = raw("[" + (priced_tasks(itemized) + [`{"task":"tops"}`]).join(",") + "]")
  json.object()
    .put("lump_sum", lump_sum)
    .put("includes", includes)
    .put("excludes", excludes)
    .finish()
}

// Signs up each bidder, and returns the id of a job that has closed with their bids.
fn closed_countertops(shop: TestClient, bids: [(Str, Text)]) -> Text {
  id = post_job(shop, closes_at: "{Clock.now() + 1m}", tasks_json: countertops_json).text_at("id")
  for (name, bid) in bids {
    expect seal(invited(shop, id, name), id, bid).status() == 200
  }

  wait(1m)
  expect close(shop, id).status() == 200
  id
}

// Describes each row of the ranking as "rank bidder total, task amount source, …".
fn ranking(shop: TestClient, id: Str) -> List<Text> {
  sheet = json.decode<comparison.Comparison>(shop.get("/jobs/{id}/leveling/tops").body) catch _ {
    panic("it isn't a ranking")
  }

  sheet.bids.map(row => {
    charges = row.adjustments.map(each => ", {each.task} {each.amount} {each.source.name}")
    "{row.rank} {row.bidder} {row.adjusted_total}{charges.join("")}"
  })
}

test "leaving out both cutouts doesn't beat leaving out one" with scenarios {
  separately = "sink 200.00 estimate, cooktop 150.00 estimate"
  (figure, charges) =
    each(("180", separately), ("349.99", separately), ("350", "cutouts 350.00 rivals"))
  with_server(() => {
    shop = sign_up("shop")
    id = closed_countertops(shop, [
      ("ann", tops_bid(3500, itemized: [("cutouts", figure)])),
      ("bo", tops_bid(3200, excludes: ["sink", "cooktop"])),
      ("cy", tops_bid(3200, excludes: ["sink"])),
    ])

    expect ranking(shop, id)
      == ["1 cy 3400.00, sink 200.00 estimate", "2 ann 3500.00", "3 bo 3550.00, {charges}"]
  })
}

test "one low figure for a parent doesn't outweigh others' figures for its children"
    with scenarios {
  with_server(() => {
    shop = sign_up("shop")
    id = closed_countertops(shop, [
      ("ann", tops_bid(3500, itemized: [("cutouts", "5")])),
      ("di", tops_bid(3500, itemized: [("sink", "220"), ("cooktop", "160")])),
      ("ed", tops_bid(3500, itemized: [("sink", "240"), ("cooktop", "170")])),
      ("bo", tops_bid(3200, excludes: ["cutouts"])),
    ])

    expect ranking(shop, id)[3] == "4 bo 3595.00, sink 230.00 rivals, cooktop 165.00 rivals"
  })
}

test "a parent is compared with its children at every level" with scenarios {
  with_server(() => {
    shop = sign_up("shop")
    id = closed_countertops(shop, [
      (
        "ann",
        `{"lump_sum":3500,"includes":[{"task":"tops","price":3500},{"task":"cutouts","price":400}]}`,
      ),
      ("bo", `{"lump_sum":100}`),
    ])

    expect ranking(shop, id)[1]
      == "2 bo 3750.00, slab 3000.00 estimate, cutouts 400.00 rivals, template 250.00 estimate"
    expect shop.get("/jobs/{id}/leveling/tops").json_at("bids.1.unmentioned")
      == `["slab","sink","cooktop","template"]`
  })
}

fn override(shop: TestClient, id: Str, prices: [(Str, Str)]) -> Reply {
  shop.put("/jobs/{id}/overrides", overrides_json(prices))
}

fn overrides_json(prices: [(Str, Str)]) -> Text {
  `{"overrides":[` + priced_tasks(prices).join(",") + "]}"
}

test "an override corrects a rival's odd figure, until it's cleared" with scenarios {
  with_server(() => {
    shop = sign_up("shop")
    id = closed_countertops(shop, [
      ("ann", tops_bid(3500, itemized: [("sink", "3500")])),
      ("bo", tops_bid(3000, excludes: ["sink"])),
    ])

    uncorrected: List<Text> = ["1 ann 3500.00", "2 bo 6500.00, sink 3500.00 rivals"]
    expect ranking(shop, id) == uncorrected
    expect shop.get("/jobs/{id}/overrides").body == `{"overrides":[]}`
    saved = override(shop, id, [("sink", "220")])
    expect saved.status() == 200 and saved.body == `{"overrides":[{"task":"sink","price":220.00}]}`
    for _ in 0..2 {
      expect shop.get("/jobs/{id}/overrides").body == saved.body
      expect ranking(shop, id) == ["1 bo 3220.00, sink 220.00 override", "2 ann 3500.00"]
      expect shop.get("/jobs/{id}/leveling/tops").json_at("bids.0.adjustments.0")
        == `{"task":"sink","amount":220.00,"source":"override",`
          + `"rivals":{"count":1,"low":3500.00,"median":3500.00,"high":3500.00},"estimate":200.00}`
      kill()
      start([])
    }

    expect override(shop, id, []).body == `{"overrides":[]}`
    expect ranking(shop, id) == uncorrected
  })
}

test "an override on a parent is compared with its children, and an own extra comes first"
    with scenarios {
  with_server(() => {
    shop = sign_up("shop")
    id = closed_countertops(shop, [
      ("ann", tops_bid(3500, itemized: [("cutouts", "3000")])),
      ("bo", tops_bid(3000, excludes: ["cutouts"])),
      (
        "cy",
        `{"lump_sum":3100,"includes":[{"task":"tops"}],"extras":[{"name":"S","task":"sink","price":260}]}`,
      ),
    ])

    cy = "cy 3360.00, sink 260.00 own_extra"
    expect ranking(shop, id)[0] == "1 {cy}"
    _ = override(shop, id, [("cutouts", "500")])
    expect ranking(shop, id) == ["1 {cy}", "2 ann 3500.00", "2 bo 3500.00, cutouts 500.00 override"]
    expect override(shop, id, [("sink", "0"), ("cutouts", "100")]).body
      == overrides_json([("cutouts", "100.00"), ("sink", "0.00")])
    expect ranking(shop, id)
      == ["1 bo 3150.00, sink 0.00 override, cooktop 150.00 estimate", "2 {cy}", "3 ann 3500.00"]

    // This replaces the other two, and there's no rival's figure to show.
    _ = override(shop, id, [("cooktop", "1000000000")])
    expect shop.get("/jobs/{id}/leveling/tops").json_at("bids.2.adjustments.1")
      == `{"task":"cooktop","amount":1000000000.00,"source":"override","estimate":150.00}`
    expect shop.get("/jobs/{id}/overrides").int_at("overrides.size") == 1
  })
}

test "overrides are for a closed job's estimator, and a bad list leaves the earlier one"
    with scenarios {
  with_server(() => {
    shop = sign_up("shop")
    id = post_job(shop).text_at("id")
    ann = invited(shop, id, "ann")
    (path, sink) = ("/jobs/{id}/overrides", [("sink", "220.00")])
    for (caller, status) in [(shop, 409), (ann, 404), (anonymous(), 401)] {
      expect override(caller, id, sink).status() == status and caller.get(path).status() == status
    }

    wait(hour)
    _ = close(shop, id)
    expect override(shop, id, sink).status() == 200
    expect override(ann, id, []).status() == 404 and ann.get(path).status() == 404
    expect override(shop, id, [("slab", "1"), ("roof", "1")]).text_at("error") == "unknown_task"
    expect override(shop, id, [("sink", "1"), ("sink", "1")]).text_at("error") == "named_twice"
    for price in ["-1", "1.005", "1000000000.01", "null"] {
      expect override(shop, id, [("sink", price)]).status() == 400
    }

    expect shop.put(path, "\{}").status() == 400
    expect shop.get(path).body == overrides_json(sink)
  })
}

// Ann has bid on the countertops and Bo on the installation, and both would set the countertops.
fn closed_kitchen(shop: TestClient) -> Text {
  id = post_job(shop).text_at("id")
  _ = seal(invited(shop, id, "ann"), id, extra_bid)
  _ = seal(
    invited(shop, id, "bo"),
    id,
    `{"lump_sum":2300,"includes":[{"task":"install"}]}`,
    "install",
  )
  expect choose(shop, id, [ann_pick]).text_at("error") == "sealed"
  wait(hour)
  _ = close(shop, id)
  id
}

const ann_pick = `{"bidder":"ann","trade":"tops","extras":["Sink"]}`
const bo_pick = `{"bidder":"bo","trade":"install"}`

test "a choice is checked for gaps and overlaps, and is kept" with scenarios {
  with_server(() => {
    shop = sign_up("shop")
    id = closed_kitchen(shop)
    expect shop.get("/jobs/{id}/choice").status() == 404
    expect choose(shop, id, []).int_at("gaps.size") == 5
    report = choose(shop, id, [ann_pick, bo_pick])
    expect report.json_at("price") == "5710.10"
    expect report.json_at("gaps") == `[{"task":"cooktop","estimate":150.25}]`
    expect report.json_at("overlaps")
      == `[{"task":"set-tops","estimate":600.00,"bids":[`
        + `{"bidder":"ann","trade":"tops"},{"bidder":"bo","trade":"install"}]}]`
    expect log_in("ann").get("/jobs/{id}/choice").status() == 404

    kill()
    start([])
    expect shop.get("/jobs/{id}/choice").body == report.body
  })
}

test "overrides change no flag, bid, price or other job, and go with their own" with scenarios {
  with_server(() => {
    shop = sign_up("shop")
    (id, other) = (closed_kitchen(shop), closed_countertops(shop, [("cy", slab_bid)]))
    report = choose(shop, id, [ann_pick, bo_pick])
    pages = ["{id}", "{id}/bids/tops", "{other}/overrides", "{other}/leveling/tops"]
    before = pages.map(page => shop.get("/jobs/{page}").body)
    expect override(shop, id, [("cooktop", "1"), ("set-tops", "2")]).status() == 200
    expect pages.map(page => shop.get("/jobs/{page}").body) == before
    expect shop.get("/jobs/{id}/leveling/tops").json_at("bids.0.unmentioned") == `["cooktop"]`
    overridden = shop.get("/jobs/{id}/choice")
    for field in ["picks", "price", "gaps", "overlaps"] {
      expect overridden.json_at(field) == report.json_at(field)
    }

    expect report.json_at("total") == "5860.35" and overridden.json_at("total") == "5711.10"

    expect scenarios.stored_rows("overrides").size == 1
    expect shop.delete("/jobs/{id}").status() == 204
    expect scenarios.stored_rows("overrides").is_empty()
  })
}

test "a bidder can't tell whether the shop has made a choice, or whom it chose" with scenarios {
  set_time_limit(5m)
  chooses_in_both = each(false, true)
  two_worlds.run(with_server, worlds => {
    shop = sign_up("shop")
    id = closed_kitchen(shop)
    outsiders = [log_in("ann"), log_in("bo"), anonymous()]
    report = if chooses_in_both {
      worlds.secretly_either(
        owner: shop,
        outsiders,
        () => choose(shop, id, [ann_pick]),
        () => choose(shop, id, [bo_pick]),
      )
    } else {
      worlds.secretly(owner: shop, outsiders, () => choose(shop, id, [ann_pick]))
    }

    expect report.status() == 200
    for outsider in outsiders { _ = outsider.delete("/invitations/{id}/bids/tops") }
  })
}

test "a bidder can't tell whether the shop has overrides, or what they are" with scenarios {
  set_time_limit(5m)
  overrides_in_both = each(false, true)
  two_worlds.run(with_server, worlds => {
    shop = sign_up("shop")
    id = closed_countertops(shop, [("ann", slab_bid)])
    outsiders = [log_in("ann"), anonymous()]
    saved = if overrides_in_both {
      worlds.secretly_either(
        owner: shop,
        outsiders,
        () => override(shop, id, [("sink", "0")]),
        () => override(shop, id, [("tops", "9000"), ("sink", "220")]),
      )
    } else {
      worlds.secretly(owner: shop, outsiders, () => override(shop, id, [("sink", "220")]))
    }

    expect saved.status() == 200
    for outsider in outsiders {
      _ = outsider.delete("/invitations/{id}/bids/tops")
      _ = choose(outsider, id, [`{"bidder":"ann","trade":"tops"}`])
    }
  })
}

test "a choice of what wasn't bid is refused, and leaves the earlier one" with scenarios {
  with_server(() => {
    shop = sign_up("shop")
    id = closed_kitchen(shop)
    earlier = choose(shop, id, [bo_pick]).body
    for (pick, code) in [
      (bo_pick, "picked_twice"),
      (`{"bidder":"ann","trade":"install"}`, "unknown_bid"),
      (`{"bidder":"cy","trade":"tops"}`, "unknown_bid"),
      (`{"bidder":"ann","trade":"tops","extras":["Gold"]}`, "unknown_extra"),
    ] {
      refusal = choose(shop, id, [bo_pick, pick])
      expect refusal.text_at("error") == code and refusal.text_at("field") == "picks[1]"
    }

    expect shop.get("/jobs/{id}/choice").body == earlier
  })
}

test "a pick with more extras than a bid can have is refused for that" with scenarios {
  with_server(() => {
    shop = sign_up("shop")
    extras = List.filled_by(101, i => "Extra {i}")
    pick = json.object().put("bidder", "ann").put("trade", "tops").put("extras", extras).finish()
    expect choose(shop, closed_kitchen(shop), [pick]).text_at("field") == "picks[0].extras"
  })
}

test "only its estimator deletes a job, which takes its invitations and bids and no others"
    with scenarios {
  with_server(() => {
    shop = sign_up("shop")
    id = closed_kitchen(shop)
    _ = choose(shop, id, [ann_pick])
    ann = log_in("ann")
    other = job_with_bid(shop, ann, Clock.now() + 1h)
    expect ann.delete("/jobs/{id}").status() == 404
    expect shop.delete("/jobs/{id}").status() == 204
    expect shop.get("/jobs/{id}").status() == 404
    expect ann.get("/invitations/{id}/bids/tops").status() == 404
    expect ann.get("/invitations").int_at("jobs.size") == 1
    expect ann.get("/invitations/{other}/bids/tops").status() == 200
  })
}

test "a large reply isn't kept for a repeat, since no quota would count it" with scenarios {
  with_server(() => {
    shop = sign_up("shop")
    leaves = List.filled_by(
      499,
      i => json.object().put("key", "{i}").put("name", "Leaf").put("estimate", 1).finish(),
    )
    trade = `[{"key":"all","name":"All","tasks":[` + leaves.join(",") + "]}]"
    id = post_job(shop, closes_at: "{Clock.now() + 5s}", tasks_json: trade).text_at("id")
    wait(5s)
    _ = close(shop, id)
    repeating = shop.with_header("idempotency-key", "k")
    report = choose(repeating, id, [])
    expect choose(repeating, id, []).text_at("error") == "already_done"
    expect shop.get("/jobs/{id}/choice").body == report.body
  })
}

test "a member may use 10,000 idempotency keys a day, and no more" with scenarios {
  set_time_limit(5m)
  with_server(() => {
    (shop, other) = (sign_up("shop"), sign_up("other"))
    ids = [shop, other].map(each => post_job(each).text_at("id"))
    wait(hour)
    for i in 0..10_000 {
      expect close(shop.with_header("idempotency-key", "{i}"), ids[0]).status() == 200
    }

    expect close(shop.with_header("idempotency-key", "10000"), ids[0]).status() == 429
    expect close(shop.with_header("idempotency-key", "0"), ids[0]).status() == 200
    expect close(shop, ids[0]).status() == 200
    expect close(other.with_header("idempotency-key", "10000"), ids[1]).status() == 200
  })
}

test "a choice that races the job's deletion is either reported or not found" with scenarios {
  with_server(() => {
    shop = sign_up("shop")
    id = post_job(shop, closes_at: "{Clock.now() + 5s}").text_at("id")
    wait(5s)
    _ = close(shop, id)
    replies = simulate(only: [], () => tasks.map_index(2, i => {
      if i == 0 { choose(shop, id, []) } else { shop.delete("/jobs/{id}") }
    }))

    expect (replies[0].status(), replies[1].status()) is (200 | 404, 204)
    expect shop.get("/jobs/{id}/choice").status() == 404
  })
}

test "a ranking that races new overrides and the job's deletion has one whole list" with scenarios {
  with_server(() => {
    shop = sign_up("shop")
    id = closed_countertops(shop, [("bo", tops_bid(3000, excludes: ["cutouts"]))])
    _ = override(shop, id, [("sink", "1"), ("cooktop", "2")])
    replies = simulate(only: [], () => tasks.map_index(3, i => match i {
      0 => override(shop, id, [("sink", "10"), ("cooktop", "20")])
      1 => shop.get("/jobs/{id}/leveling/tops")
      else => shop.delete("/jobs/{id}")
    }))

    expect (replies[0].status(), replies[2].status()) is (200 | 404, 204)
    expect replies[1].status() == 404
      or replies[1].json_at("bids.0.adjusted_total") is "3003.00" | "3030.00"
    expect scenarios.stored_rows("overrides").is_empty()
  })
}

// The kitchen, with a round estimate for the cooktop, and with `boxes` in place of `hang`.
fn plain_kitchen_json() -> Text {
  samples.kitchen_json.replace("150.25", "150").replace(`"hang"`, `"boxes"`)
}

// A bidder's bid, which includes its own trade and has these terms besides.
fn trade_bid(
  bidder: Str,
  trade: Str,
  lump_sum: Int,
  includes: [Str] = [],
  itemized: [(Str, Str)] = [],
  excludes: [Str] = [],
  extras: [(Str, Str?, Money)] = [],
) -> (Text, Text, Text) {
  items = ([trade] + includes).map(task => json.object().put("task", task).finish())
  offered = extras.map(((name, task, price)) => {
    extra = json.object().put("name", name).put("price", price)
    (if task is some(key) { extra.put("task", key) } else { extra }).finish()
  })

  bid = json.object()
    .put("lump_sum", lump_sum)
    .put("includes", (items + priced_tasks(itemized)).map(item => raw(item)))
    .put("excludes", excludes)
    .put("extras", offered.map(extra => raw(extra)))
  (bidder, trade, bid.finish())
}

// Signs up each bidder, and returns the id of a job that has their bids. It's due in a minute.
fn job_of(shop: TestClient, bids: [(Text, Text, Text)], tasks_json: Str) -> Text {
  id = post_job(shop, closes_at: "{Clock.now() + 1m}", tasks_json: tasks_json).text_at("id")
  for name, own in bids.group_by(bid => bid.0) {
    bidder = invited(shop, id, name)
    for (_, trade, bid) in own { expect seal(bidder, id, bid, trade).status() == 200 }
  }

  id
}

fn closed_job_of(
  shop: TestClient,
  bids: [(Text, Text, Text)],
  tasks_json: Str = plain_kitchen_json(),
) -> Text {
  id = job_of(shop, bids, tasks_json)
  wait(1m)
  expect close(shop, id).status() == 200
  id
}

fn pick_of(bidder: Str, trade: Str) -> Text {
  json.object().put("bidder", bidder).put("trade", trade).finish()
}

fn pick_taking(bidder: Str, trade: Str, extras: [Str]) -> Text {
  json.object().put("bidder", bidder).put("trade", trade).put("extras", extras).finish()
}

// Describes a report as "bidder+extra … total, task amount source, …".
fn summary(report_json: Str) -> Text {
  report = json.try_decode<choice.Report>(report_json) else panic("it isn't a report")
  picks = report.picks.map(pick => "{pick.bidder}{pick.extras.map(name => "+{name}").join("")} ")
  charges = report.allowances.map(each => ", {each.task} {each.amount} {each.source.name}")
  "{picks.join("")}{report.total}{charges.join("")}"
}

// Ann would set the countertops, and Cy wouldn't.
fn crossing_bids() -> List<(Text, Text, Text)> {
  [
    trade_bid("ann", "tops", 3900, includes: ["set-tops"]),
    trade_bid("bo", "tops", 3600),
    trade_bid("cy", "install", 1900, excludes: ["set-tops"]),
    trade_bid("di", "install", 2400),
  ]
}

test "a choice's gaps are priced, and a saved one's follow the overrides" with scenarios {
  with_server(() => {
    shop = sign_up("shop")
    id = closed_job_of(shop, crossing_bids())
    report = choose(shop, id, [pick_of("bo", "tops"), pick_of("cy", "install")])
    expect report.json_at("price") == "5500.00" and report.json_at("total") == "6100.00"
    expect report.json_at("allowances")
      == `[{"task":"set-tops","amount":600.00,"source":"estimate","estimate":600.00}]`

    expect recommend(shop, id).json_at("choices.2") == report.body

    _ = override(shop, id, [("set-tops", "250")])
    saved = shop.get("/jobs/{id}/choice")
    expect recommend(shop, id).json_at("choices.0") == saved.body
    expect summary(saved.body) == "bo cy 5750.00, set-tops 250.00 override"
    expect saved.json_at("price") == "5500.00"
    expect summary(choose(shop, id, []).body)
      == "5400.00, slab 3000.00 estimate, sink 200.00 estimate, cooktop 150.00 estimate, "
        + "boxes 1800.00 estimate, set-tops 250.00 override"
  })
}

fn both_cutouts_bid() -> (Text, Text, Text) {
  trade_bid("ann", "tops", 3000, extras: [("Both", "cutouts", 400), ("Waterfall", none, 0)])
}

fn each_cutout_bid(cooktop: Money) -> (Text, Text, Text) {
  trade_bid("cy", "install", 2400, extras: [("Cooktop", "cooktop", cooktop), ("Sink", "sink", 260)])
}

test "an allowance names the extra that it's drawn from" with scenarios {
  with_server(() => {
    shop = sign_up("shop")
    id = closed_job_of(shop, [both_cutouts_bid(), each_cutout_bid(130)])
    report = choose(shop, id, [pick_of("ann", "tops"), pick_of("cy", "install")])
    expect report.json_at("price") == "5400.00" and report.json_at("total") == "5790.00"
    expect report.json_at("allowances")
      == `[{"task":"sink","amount":260.00,"source":"own_extra","estimate":200.00,`
        + `"extra":{"bidder":"cy","trade":"install","name":"Sink"}},`
        + `{"task":"cooktop","amount":130.00,"source":"own_extra","estimate":150.00,`
        + `"extra":{"bidder":"cy","trade":"install","name":"Cooktop"}}]`
  })
}

fn recommend(shop: TestClient, id: Str, only: [Str] = []) -> Reply {
  body = if only.is_empty() { "\{}" } else { `{"only":[` + only.join(",") + "]}" }
  shop.post("/jobs/{id}/recommendations", body)
}

fn recommended(shop: TestClient, id: Str, only: [Str] = []) -> List<Text> {
  reply = recommend(shop, id, only)
  expect reply.status() == 200
  List.filled_by(reply.int_at("choices.size"), i => summary(reply.json_at("choices.{i}")))
}

test "the cheapest whole needn't have the best bid in any trade" with scenarios {
  with_server(() => {
    shop = sign_up("shop")
    id = closed_job_of(shop, crossing_bids())
    expect ranking(shop, id)[0] == "1 bo 3600.00"
    expect shop.get("/jobs/{id}/leveling/install").text_at("bids.0.bidder") == "di"
    expect recommended(shop, id) == [
      "ann cy 5800.00",
      "bo di 6000.00",
      "bo cy 6100.00, set-tops 600.00 estimate",
      "ann di 6300.00",
    ]

    reply = recommend(shop, id)
    expect reply.json_at("choices.2.price") == "5500.00"
    expect reply.text_at("choices.3.overlaps.0.task") == "set-tops"
    expect shop.get("/jobs/{id}/choice").status() == 404
  })
}

test "a recommendation takes the cheapest extras, and gets the same report as a choice"
    with scenarios {
  (cooktop, expected) =
    each((Money(130), "ann cy+Sink+Cooktop 5790.00"), (Money(140), "ann+Both cy 5800.00"))
  with_server(() => {
    shop = sign_up("shop")
    id = closed_job_of(shop, [both_cutouts_bid(), each_cutout_bid(cooktop)])
    expect recommended(shop, id) == [expected]
    reply = recommend(shop, id)
    expect reply.json_at("choices.0.gaps") == "[]"
    expect reply.json_at("choices.0.price") == reply.json_at("choices.0.total")
    picks = [0, 1].map(i => reply.json_at("choices.0.picks.{i}"))
    expect choose(shop, id, picks).body == reply.json_at("choices.0")
  })
}

test "a recommendation takes an extra that also covers bought work only if its gap costs as much"
    with scenarios {
  with_server(() => {
    shop = sign_up("shop")
    cy = trade_bid("cy", "install", 2500, includes: ["sink"])
    id = closed_job_of(shop, [both_cutouts_bid(), cy])
    expect recommended(shop, id) == ["ann cy 5650.00, cooktop 150.00 estimate"]
    _ = override(shop, id, [("cooktop", "400")])
    expect recommended(shop, id) == ["ann+Both cy 5900.00"]
    expect recommend(shop, id).text_at("choices.0.overlaps.0.task") == "sink"
  })
}

test "a parent isn't charged if another trade's bid buys a part of it" with scenarios {
  with_server(() => {
    shop = sign_up("shop")
    id = closed_job_of(shop, [
      trade_bid("ann", "tops", 3000, excludes: ["cutouts"]),
      trade_bid("bo", "tops", 3700, itemized: [("cutouts", "400"), ("cooktop", "170")]),
      trade_bid("cy", "install", 2500, includes: ["sink"]),
    ])

    expect recommended(shop, id)[0] == "ann cy 5670.00, cooktop 170.00 rivals"
  })
}

test "a trade may go without if others include it, and it isn't shortlisted" with scenarios {
  with_server(() => {
    shop = sign_up("shop")
    id = closed_job_of(shop, [
      trade_bid("ann", "tops", 5900, includes: ["install"]),
      trade_bid("bo", "tops", 3600),
      trade_bid("di", "install", 2400),
    ])

    expect recommended(shop, id) == ["ann 5900.00", "bo di 6000.00", "ann di 8300.00"]
    expect recommended(shop, id, [pick_of("di", "install")]) == ["bo di 6000.00", "ann di 8300.00"]
  })
}

test "ties go to fewer gaps and then by name, and a bid that's left off is still a rival"
    with scenarios {
  with_server(() => {
    shop = sign_up("shop")
    others = ["fay", "ed", "di", "cy"].map(name => trade_bid(name, "tops", 3500))
    id = closed_job_of(
      shop,
      others + [
        trade_bid("ann", "tops", 3500, itemized: [("cutouts", "400")]),
        trade_bid("bo", "tops", 3100, excludes: ["cutouts"]),
      ],
    )

    install = "boxes 1800.00 estimate, set-tops 600.00 estimate"
    expect recommended(shop, id)
      == ["ann", "cy", "di", "ed", "fay"].map(name => "{name} 5900.00, {install}")
    expect recommended(shop, id, [pick_of("bo", "tops")])
      == ["bo 5900.00, cutouts 400.00 rivals, {install}"]
  })
}

test "a job with no bids has one recommendation, with no picks" with scenarios {
  with_server(() => {
    shop = sign_up("shop")
    reply = recommend(shop, closed_job_of(shop, []))
    expect reply.int_at("choices.size") == 1 and reply.json_at("choices.0.picks") == "[]"
    expect reply.json_at("choices.0.total") == "5750.00"
  })
}

test "recommendations are for a closed job's estimator, with a list of its bids" with scenarios {
  with_server(() => {
    shop = sign_up("shop")
    id = job_of(shop, crossing_bids(), plain_kitchen_json())
    ann = log_in("ann")
    (on_tops, on_install) = (pick_of("ann", "tops"), pick_of("ann", "install"))
    expect recommend(shop, id).status() == 409 and recommend(shop, id, [on_install]).status() == 409
    expect recommend(ann, id).status() == 404 and recommend(anonymous(), id).status() == 401

    wait(1m)
    _ = close(shop, id)
    expect recommend(ann, id).status() == 404
    for (only, code, field) in [
      (List.filled(1, on_install), "unknown_bid", "only[0]"),
      (List.filled(2, on_tops), "named_twice", "only[1]"),
      (List.filled(101, on_tops), "too_many_bids", "only"),
    ] {
      refusal = recommend(shop, id, only)
      expect refusal.status() == 400 and recommend(ann, id, only).status() == 404
      expect refusal.text_at("error") == code and refusal.text_at("field") == field
    }

    expect shop.post("/jobs/{id}/recommendations", `{"only":[]}`).body == recommend(shop, id).body
  })
}

// The job has five trades of one task each, and nine bids on each of them, besides `more`.
fn closed_five_trades(shop: TestClient, more: [(Text, Text, Text)]) -> Text {
  keys = ["a", "b", "c", "d", "e"]
  trades =
    keys.map(key => json.object().put("key", key).put("name", key).put("estimate", 100).finish())
  bids = keys.flat_map(key => List.filled_by(9, i => trade_bid("s{i + 1}", key, 101 + i)))
  closed_job_of(shop, bids + more, "[" + trades.join(",") + "]")
}

test "exactly 100,000 combinations are searched" with scenarios {
  set_time_limit(120s)
  with_server(() => {
    shop = sign_up("shop")
    expect recommended(shop, closed_five_trades(shop, [])) == [
      "s1 s1 s1 s1 s1 505.00",
      "s1 s1 s1 s1 s2 506.00",
      "s1 s1 s1 s2 s1 506.00",
      "s1 s1 s2 s1 s1 506.00",
      "s1 s2 s1 s1 s1 506.00",
    ]
  })
}

test "more combinations than that need a shortlist" with scenarios {
  with_server(() => {
    shop = sign_up("shop")
    id = closed_five_trades(shop, [trade_bid("s10", "a", 90)])
    refusal = recommend(shop, id)
    expect refusal.status() == 409 and refusal.text_at("error") == "too_many_combinations"
    expect refusal.text_at("message").contains("shortlist")
    expect recommended(shop, id, [pick_of("s10", "a")])[0] == "s10 s1 s1 s1 s1 494.00"
  })
}

test "recommendations and a choice that race new overrides each have one whole list"
    with scenarios {
  with_server(() => {
    shop = sign_up("shop")
    id = closed_job_of(shop, [trade_bid("bo", "tops", 3000)])
    _ = override(shop, id, [("boxes", "1"), ("set-tops", "2")])
    replies = simulate(only: [], () => tasks.map_index(3, i => match i {
      0 => override(shop, id, [("boxes", "10"), ("set-tops", "20")])
      1 => recommend(shop, id)
      else => choose(shop, id, [pick_of("bo", "tops")])
    }))

    expect replies[1].json_at("choices.0.total") is "3003.00" | "3030.00"
    expect replies[2].json_at("total") is "3003.00" | "3030.00"
    expect shop.get("/jobs/{id}/choice").json_at("total") == "3030.00"
  })
}

const small_kitchen_json = `[{"key":"tops","name":"Countertops","tasks":[`
  + `{"key":"slab","name":"Slab","estimate":3000},`
  + `{"key":"sink","name":"Sink cutout","estimate":200}]},`
  + `{"key":"install","name":"Installation","estimate":2400}]`

fn thinner_slab_bid() -> (Text, Text, Text) {
  trade_bid("ann", "tops", 3500, extras: [("Thinner slab", none, -400), ("Waterfall", none, 900)])
}

test "a deduction is shown with its minus sign, and is kept" with scenarios {
  with_server(() => {
    shop = sign_up("shop")
    id = closed_job_of(shop, [thinner_slab_bid()], small_kitchen_json)
    extras = `[{"name":"Thinner slab","price":-400.00},{"name":"Waterfall","price":900.00}]`
    expect log_in("ann").get("/invitations/{id}/bids/tops").json_at("bid.extras") == extras

    kill()
    start([])
    expect shop.get("/jobs/{id}/bids/tops").json_at("bids.0.bid.extras") == extras
  })
}

test "only an extra that names no task may be negative" with scenarios {
  with_server(() => {
    shop = sign_up("shop")
    id = job_of(shop, [thinner_slab_bid()], small_kitchen_json)
    ann = log_in("ann")
    for (bid, field) in [
      (trade_bid("ann", "tops", 3500, extras: [("A", "sink", -50)]).2, "extras[0]"),
      (thinner_slab_bid().2.replace("-400.00", "-0.005"), "extras[0].price"),
      (trade_bid("ann", "tops", 3500, itemized: [("slab", "-1")]).2, "includes[1].price"),
      (trade_bid("ann", "tops", -1).2, "lump_sum"),
    ] {
      refusal = seal(ann, id, bid)
      expect refusal.status() == 400 and refusal.text_at("field") == field
    }

    twice =
      seal(ann, id, trade_bid("ann", "tops", 3500, extras: [("A", none, -10), ("A", none, 10)]).2)
    expect twice.status() == 400 and twice.text_at("error") == "duplicate_extra"

    wait(1m)
    _ = close(shop, id)
    expect override(shop, id, [("sink", "-1")]).status() == 400
  })
}

test "a ranking compares the bids before any deduction" with scenarios {
  with_server(() => {
    shop = sign_up("shop")
    id = closed_job_of(
      shop,
      [thinner_slab_bid(), trade_bid("bo", "tops", 3300)],
      small_kitchen_json,
    )
    expect ranking(shop, id) == ["1 bo 3300.00", "2 ann 3500.00"]
  })
}

test "a choice's price and total fall by the deductions that it takes" with scenarios {
  with_server(() => {
    shop = sign_up("shop")
    cy = trade_bid("cy", "install", 2400, extras: [("Shop delivers", none, -150.25)])
    id = closed_job_of(shop, [thinner_slab_bid(), cy], small_kitchen_json)
    cases: List<(List<Str>, List<Str>, Str)> = [
      ([], [], "5900.00"),
      (["Thinner slab"], [], "5500.00"),
      (["Thinner slab", "Waterfall"], ["Shop delivers"], "6249.75"),
    ]

    for (anns, cys, price) in cases {
      report =
        choose(shop, id, [pick_taking("ann", "tops", anns), pick_taking("cy", "install", cys)])
      expect report.json_at("price") == price and report.json_at("total") == price
      expect shop.get("/jobs/{id}/choice").body == report.body
    }

    twice = pick_taking("ann", "tops", ["Thinner slab", "Thinner slab"])
    expect choose(shop, id, [twice]).text_at("error") == "unknown_extra"
  })
}

test "a deduction changes no gap or allowance" with scenarios {
  with_server(() => {
    shop = sign_up("shop")
    ann = trade_bid("ann", "tops", 3000, excludes: ["sink"], extras: [("Thinner slab", none, -400)])
    id = closed_job_of(shop, [ann], small_kitchen_json)
    expect ranking(shop, id) == ["1 ann 3200.00, sink 200.00 estimate"]
    report = choose(shop, id, [pick_taking("ann", "tops", ["Thinner slab"])])
    expect report.json_at("price") == "2600.00"
    expect report.json_at("gaps")
      == `[{"task":"sink","estimate":200.00},{"task":"install","estimate":2400.00}]`
    expect summary(report.body)
      == "ann+Thinner slab 5200.00, sink 200.00 estimate, install 2400.00 estimate"
  })
}

test "deductions may take off the whole lump sum, and a bid with more leaves the earlier one"
    with scenarios {
  with_server(() => {
    shop = sign_up("shop")
    slab = [("slab", "500")]
    first =
      trade_bid("ann", "tops", 500, itemized: slab, extras: [("A", none, -300), ("B", none, -200)])
    id = job_of(shop, [first], small_kitchen_json)
    (ann, path) = (log_in("ann"), "/invitations/{id}/bids/tops")
    earlier = ann.get(path).body
    (_, _, more) = trade_bid("ann", "tops", 500, itemized: slab, extras: [
      ("A", none, -300),
      ("B", none, -200.01),
      ("C", none, 900),
    ])

    refusal = seal(ann, id, more)
    expect refusal.status() == 400 and refusal.text_at("error") == "deductions_over_lump_sum"
    expect refusal.text_at("message") == "the deductions add up to more than the lump sum"
    expect ann.get(path).body == earlier

    wait(1m)
    _ = close(shop, id)
    report = choose(shop, id, [pick_taking("ann", "tops", ["A", "B"])])
    expect report.json_at("price") == "0.00" and report.json_at("total") == "2400.00"
  })
}

test "of a bid's extras, a recommendation takes just those that fill gaps" with scenarios {
  with_server(() => {
    shop = sign_up("shop")
    cy = trade_bid("cy", "install", 2400, extras: [
      ("Shop delivers", none, -150.25),
      ("Free sample", none, 0),
      ("Cash", none, -50),
    ])

    ann = trade_bid("ann", "tops", 3400, extras: [
      ("Thinner slab", none, -400),
      ("Sink", "sink", 100),
    ])
    id = closed_job_of(shop, [ann, trade_bid("bo", "tops", 3300), cy], small_kitchen_json)
    expect recommended(shop, id) == ["bo cy 5700.00", "ann+Sink cy 5900.00"]

    reply = recommend(shop, id)
    picks = [0, 1].map(i => reply.json_at("choices.1.picks.{i}"))
    expect choose(shop, id, picks).body == reply.json_at("choices.1")
  })
}

test "a recommendation takes no deduction, and a choice still may" with scenarios {
  with_server(() => {
    shop = sign_up("shop")
    id = closed_job_of(
      shop,
      [
        trade_bid("ann", "tops", 3500, extras: [("Omit sink cutout", none, -150)]),
        trade_bid("bo", "tops", 9000, extras: [
          ("Laminate", none, -3000),
          ("Butcher block", none, -3000),
        ]),
        trade_bid("cy", "install", 2400),
      ],
      small_kitchen_json,
    )

    expect recommended(shop, id) == ["ann cy 5900.00", "bo cy 11400.00"]
    report = choose(shop, id, [pick_taking("bo", "tops", ["Laminate"]), pick_of("cy", "install")])
    expect summary(report.body) == "bo+Laminate cy 8400.00"
  })
}

// Cy would install, and offers all of the countertops too.
fn tops_as_extra_bid() -> (Text, Text, Text) {
  trade_bid("cy", "install", 2400, extras: [("Tops", "tops", 5000)])
}

test "a small gap isn't charged a large extra that would buy a lump sum's work again"
    with scenarios {
  with_server(() => {
    shop = sign_up("shop")
    ann = trade_bid("ann", "tops", 3000, excludes: ["sink"])
    id = closed_job_of(shop, [ann, tops_as_extra_bid()], small_kitchen_json)
    expect recommended(shop, id) == ["ann cy 5600.00, sink 200.00 estimate", "cy+Tops 7400.00"]
    first = recommend(shop, id)
    expect first.json_at("choices.0.price") == "5400.00"
    expect first.json_at("choices.0.gaps") == `[{"task":"sink","estimate":200.00}]`
    expect first.json_at("choices.0.overlaps") == "[]"

    expect choose(shop, id, [pick_of("ann", "tops"), pick_of("cy", "install")]).body
      == first.json_at("choices.0")
    for (price, expected) in [
      ("4999.99", "ann cy 10399.99, sink 4999.99 override"),
      ("5000", "ann cy 10400.00, tops 5000.00 own_extra"),
    ] {
      _ = override(shop, id, [("sink", price)])
      expect summary(shop.get("/jobs/{id}/choice").body) == expected
    }
  })
}

test "such an extra gives way to a smaller one, which still comes before a stand-in"
    with scenarios {
  with_server(() => {
    shop = sign_up("shop")
    ann = trade_bid("ann", "tops", 3000, extras: [("Sink", "sink", 260)])
    id = closed_job_of(shop, [ann, tops_as_extra_bid()], small_kitchen_json)
    expect recommended(shop, id)[0] == "ann+Sink cy 5660.00"
  })
}

test "an extra that repeats only a taken extra's work still comes before a stand-in"
    with scenarios {
  with_server(() => {
    shop = sign_up("shop")
    id = closed_job_of(
      shop,
      [
        ("ann", "tops", `{"lump_sum":0,"extras":[{"name":"Tops","task":"tops","price":5000}]}`),
        trade_bid("cy", "install", 2400, extras: [("Sink", "sink", 100)]),
      ],
      small_kitchen_json,
    )

    expect recommended(shop, id) == ["ann+Tops cy 7400.00"]
    report = choose(shop, id, [pick_of("ann", "tops"), pick_taking("cy", "install", ["Sink"])])
    expect report.json_at("price") == "2500.00"
    expect report.json_at("gaps") == `[{"task":"slab","estimate":3000.00}]`
    expect summary(report.body) == "ann cy+Sink 7500.00, tops 5000.00 own_extra"
  })
}

test "a trade may go without if another pick offers it as an extra" with scenarios {
  with_server(() => {
    shop = sign_up("shop")
    id = closed_job_of(
      shop,
      [
        trade_bid("ann", "tops", 3500, extras: [("Install", "install", 1000)]),
        trade_bid("bo", "tops", 3400),
        trade_bid("cy", "install", 9000),
      ],
      small_kitchen_json,
    )

    expect recommended(shop, id) == ["ann+Install 4500.00", "bo cy 12400.00", "ann cy 12500.00"]
    expect recommended(shop, id, [pick_of("cy", "install")])
      == ["bo cy 12400.00", "ann cy 12500.00"]
  })
}

test "a trade that goes without has its gaps priced as in any choice" with scenarios {
  with_server(() => {
    shop = sign_up("shop")
    id = closed_job_of(
      shop,
      [
        trade_bid("ann", "tops", 3500),
        trade_bid("bo", "more", 2000, includes: ["slab"]),
        tops_as_extra_bid(),
      ],
      small_kitchen_json.replace("2400}", `2400},{"key":"more","name":"More","estimate":1}`),
    )

    expect recommended(shop, id) == ["cy bo 4600.00, sink 200.00 estimate", "ann cy bo 7900.00"]
  })
}

test "a bid for none of its trade is recommended only if it's shortlisted" with scenarios {
  with_server(() => {
    shop = sign_up("shop")
    id = closed_job_of(
      shop,
      [
        trade_bid("ann", "tops", 3500),
        ("bo", "tops", `{"lump_sum":100}`),
        ("di", "install", `{"lump_sum":500,"excludes":["install"]}`),
      ],
      small_kitchen_json,
    )

    expect recommended(shop, id) == ["ann 5900.00, install 2400.00 estimate"]
    charges = "slab 3000.00 estimate, sink 200.00 estimate"
    bo_alone = "bo 5700.00, {charges}, install 2400.00 estimate"
    expect recommended(shop, id, [pick_of("bo", "tops")]) == [bo_alone]
    expect summary(choose(shop, id, [pick_of("bo", "tops")]).body) == bo_alone
    expect ranking(shop, id) == ["1 bo 3300.00, {charges}", "2 ann 3500.00"]
    expect shop.get("/jobs/{id}/leveling/tops").json_at("bids.0.unmentioned") == `["slab","sink"]`
  })
}

test "a bid for none of its trade doesn't count toward the combinations" with scenarios {
  set_time_limit(120s)
  with_server(() => {
    shop = sign_up("shop")
    id = closed_five_trades(shop, [("s10", "a", `{"lump_sum":0}`)])
    expect recommended(shop, id)[0] == "s1 s1 s1 s1 s1 505.00"
    expect recommended(shop, id, [pick_of("s10", "a")])[0]
      == "s10 s1 s1 s1 s1 504.00, a 100.00 estimate"
  })
}

test "overrides on all of a parent's leaves outweigh a rival's figure for it" with scenarios {
  with_server(() => {
    shop = sign_up("shop")
    id = closed_job_of(
      shop,
      [
        ("ann", "tops", `{"lump_sum":9000,"includes":[{"task":"tops","price":9000}]}`),
        ("bo", "tops", `{"lump_sum":100,"excludes":["tops"]}`),
        trade_bid("cy", "install", 2400),
      ],
      small_kitchen_json,
    )

    _ = choose(shop, id, [pick_of("cy", "install")])
    prices = [("slab", "3000"), ("sink", "250"), ("tops", "4000")]
    cases = [
      ("2 bo 9100.00", "11400.00", "tops 9000.00 rivals"),
      ("1 bo 3350.00", "5650.00", "slab 3000.00 override, sink 250.00 override"),
      ("1 bo 4100.00", "6400.00", "tops 4000.00 override"),
    ]

    for at, (row, total, charges) in cases {
      _ = override(shop, id, prices[..at + 1])
      expect ranking(shop, id).has("{row}, {charges}")
      expect summary(shop.get("/jobs/{id}/choice").body) == "cy {total}, {charges}"
    }
  })
}

type Sub = ann | bo
type Trade = tops | install

// The first job's deadline is at 10:00, and the second's at 11:00.
type Which = first | second
data Slot { job: Which, trade: Trade, sub: Sub }
type Action = seal(Slot) | withdraw(Slot) | close(Which) | wait_an_hour | crash
type Actions = List<Action> where it.size <= 16

// Checks a closed job against the lump sums that should have been kept. Each bid includes the whole
// of its trade, and no two are equal.
fn expect_results(shop: TestClient, id: Str, kept: [(Slot, Int)]) {
  for trade in Trade.all {
    bids = kept.filter(bid => bid.0.trade == trade).sorted_by(bid => bid.1)
    sheet = shop.get("/jobs/{id}/leveling/{trade.name}")
    expect sheet.int_at("bids.size") == bids.size
    for i, (slot, lump_sum) in bids {
      expect sheet.text_at("bids.{i}.bidder") == slot.sub.name
      expect sheet.json_at("bids.{i}.adjusted_total") == "{lump_sum}.00"
    }
  }

  for sub in Sub.all {
    trades = Trade.all.filter(trade => kept.any(bid => bid.0.sub == sub and bid.0.trade == trade))
    expect shop.get("/jobs/{id}").json_at("bidders.{Int(sub)}.trades")
      == json.encode(trades.map(trade => "{trade.name}"))
  }

  for (slot, lump_sum) in kept {
    pick = json.object().put("bidder", slot.sub.name).put("trade", slot.trade.name).finish()
    expect choose(shop, id, [pick]).json_at("price") == "{lump_sum}.00"
  }
}

// The proofs take the bids as given, so this checks that the routes find the right ones.
test "each job ranks and chooses from the last bids that were sealed in time" (actions: Actions)
    with scenarios {
  set_time_limit(120s)
  with_server(() => {
    (shop, subs) = (sign_up("shop"), [sign_up("ann"), sign_up("bo")])
    ids = [10, 11].map(at => post_job(shop, closes_at: "2027-03-01T{at}:00:00Z").text_at("id"))
    for id in ids {
      for sub in subs { expect invite(shop, id, sub.name).status() == 204 }
    }

    var kept = Map<Slot, Int>(), hours = 0
    for step, action in actions {
      match action {
        :seal(slot) => {
          Slot { job, trade, sub } = slot
          lump_sum = 100 - step
          bid = "\{\"lump_sum\":{lump_sum},\"includes\":[\{\"task\":\"{trade.name}\"}]}"
          status = seal(subs[Int(sub)], ids[Int(job)], bid, trade.name).status()
          expect status == if hours > Int(job) { 409 } else { 200 }
          if status == 200 { kept[slot] = lump_sum }
        }
        :withdraw(slot) => {
          Slot { job, trade, sub } = slot
          status = subs[Int(sub)].delete("/invitations/{ids[Int(job)]}/bids/{trade.name}").status()
          expect status == if hours > Int(job) { 409 } else if kept.has(slot) { 204 } else { 404 }
          if status == 204 { _ = kept.swap_remove(slot) }
        }
        :close(job) => expect close(shop, ids[Int(job)]).status()
          == if hours > Int(job) { 200 } else { 409 }
        :wait_an_hour => {
          wait(hour)
          hours += 1
        }
        :crash => {
          kill()
          start([])
        }
      }
    }

    wait(2h)
    for job in Which.all {
      expect close(shop, ids[Int(job)]).status() == 200
      expect_results(
        shop,
        ids[Int(job)],
        kept.map((slot, sum) => (slot, sum)).filter(bid => bid.0.job == job),
      )
    }
  })
}

// The next two tests find each route by themselves, starting from the requests that are sent here.
fn set_up_customer(name: Str) -> Customer {
  (shop, spare, bidder) = (sign_up(name), log_in(name), sign_up("{name}-stone"))
  closed = job_with_bid(shop, bidder, Clock.now() + 5s)
  wait(5s)
  _ = close(shop, closed)
  expect override(shop, closed, [("cooktop", "7"), ("hang", "8")]).status() == 200
  for page in ["bids/tops", "leveling/tops", "overrides"] { _ = shop.get("/jobs/{closed}/{page}") }
  pick = json.object()
    .put("bidder", bidder.name)
    .put("trade", "tops")
    .put("extras", ["{name} edge", "Sealer"])
  expect choose(shop, closed, [pick.finish()]).status() == 200
  expect recommend(shop, closed, [pick_of(bidder.name, "tops")]).status() == 200

  open = job_with_bid(shop, bidder, Clock.now() + 24h)
  _ = seal(bidder, open, slab_bid, trade: "install")
  _ = bidder.delete("/invitations/{open}/bids/install")
  for path in ["", "/{open}", "/{open}/bids/tops"] { _ = bidder.get("/invitations{path}") }
  Customer { people: [shop, bidder], leavers: [(spare, spare.new_request("POST", "/logout", ""))] }
}

fn job_with_bid(shop: TestClient, bidder: TestClient, deadline: Moment) -> Text {
  id = post_job(shop, "{shop.name}'s kitchen", "{deadline}").text_at("id")
  _ = invite(shop, id, bidder.name)
  extra = json.object().put("name", "{shop.name} edge").put("price", 1).put("task", "sink").finish()
  terms =
    `"includes":[{"task":"slab","price":8}],"extras":[{"name":"Sealer","price":1},` + extra + "]"
  expect seal(bidder, id, "\{\"lump_sum\":9,{terms}}").status() == 200
  id
}

test "each route keeps shops apart" with scenarios {
  set_time_limit(5m)

  // A subcontractor works for many shops, so any of them may invite one by name.
  access_test.run(with_server, set_up_customer, [:shared_input("POST /jobs/:id/bidders", "name")])
}

test "no sequence of requests breaks a rule" (seed: request_search.Seed) with scenarios {
  request_search.run(with_server, seed, set_up_customer)
}
