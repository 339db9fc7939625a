// Which combinations are recommended, and in what order.
import server/scenarios { anonymous, hour, TestClient, wait }
import ../main { with_server }
import ../samples { kitchen, leaf, small_kitchen }
import ./setup { closed_job, crossing_bids, open_job, tops_as_extra_bid }
import ./steps {
  bid_on, choose, close, log_in, pick, ranking, recommend, recommended, sign_up, summary, TestBid,
}

with scenarios

test "recommendations are for a closed job's estimator, with a list of its bids" {
  with_server(() => {
    shop = sign_up("shop")
    id = open_job(shop, kitchen, crossing_bids)
    ann = log_in("ann")
    (on_tops, on_install) = (pick("ann", "tops"), pick("ann", "install"))
    expect recommend(shop, id).status() == 409 and recommend(shop, id, [on_install]).status() == 409
    expect recommend(ann, id).status() == 404 and recommend(anonymous(), id).status() == 401

    wait(hour)
    _ = close(shop, id)
    expect recommend(ann, id).status() == 404
    for (only, code, field) in [
      (List.filled(1, on_install), "unknown_bid", "only[0]"),
      (List.filled(2, on_tops), "named_twice", "only[1]"),
      (List.filled(101, on_tops), "too_many_bids", "only"),
    ] {
      refusal = recommend(shop, id, only)
      expect refusal.status() == 400 and recommend(ann, id, only).status() == 404
      expect refusal.text_at("error") == code and refusal.text_at("field") == field
    }

    expect shop.post("/jobs/{id}/recommendations", `{"only":[]}`).body == recommend(shop, id).body
  })
}

test "the cheapest whole needn't have the best bid in any trade" {
  with_server(() => {
    shop = sign_up("shop")
    id = closed_job(shop, kitchen, crossing_bids)
    expect ranking(shop, id)[0] == "1 bo 3600.00"
    expect shop.get("/jobs/{id}/leveling/install").text_at("bids.0.bidder") == "di"
    expect recommended(shop, id) == [
      "ann cy 5800.00",
      "bo di 6000.00",
      "bo cy 6100.00, set-tops 600.00 estimate",
      "ann di 6300.00",
    ]

    reply = recommend(shop, id)
    expect reply.json_at("choices.2.price") == "5500.00"
    expect reply.text_at("choices.3.overlaps.0.task") == "set-tops"
    expect shop.get("/jobs/{id}/choice").status() == 404
  })
}

test "a parent isn't charged if another trade's bid buys a part of it" {
  with_server(() => {
    shop = sign_up("shop")
    id = closed_job(shop, kitchen, [
      ("ann", bid_on("tops", 3000, excludes: ["cutouts"])),
      ("bo", bid_on("tops", 3700, itemized: [("cutouts", "400"), ("cooktop", "170")])),
      ("cy", bid_on("install", 2500, includes: ["install", "sink"])),
    ])

    expect recommended(shop, id)[0] == "ann cy 5670.00, cooktop 170.00 rivals"
  })
}

test "ties go to fewer gaps and then by name, and a bid that's left off is still a rival" {
  with_server(() => {
    shop = sign_up("shop")
    others = ["fay", "ed", "di", "cy"].map(name => (Text(name), bid_on("tops", 3500)))
    id = closed_job(
      shop,
      kitchen,
      others + [
        ("ann", bid_on("tops", 3500, itemized: [("cutouts", "400")])),
        ("bo", bid_on("tops", 3100, excludes: ["cutouts"])),
      ],
    )

    install = "hang 1800.00 estimate, set-tops 600.00 estimate"
    expect recommended(shop, id)
      == ["ann", "cy", "di", "ed", "fay"].map(name => "{name} 5900.00, {install}")
    expect recommended(shop, id, [pick("bo", "tops")])
      == ["bo 5900.00, cutouts 400.00 rivals, {install}"]
  })
}

test "names break a tie with capitals first, and a pick has to match their case" {
  with_server(() => {
    shop = sign_up("shop")
    id = closed_job(shop, small_kitchen, [
      ("ann", bid_on("tops", 3500)),
      ("Zed", bid_on("tops", 3500)),
    ])
    expect ranking(shop, id) == ["1 Zed 3500.00", "1 ann 3500.00"]
    expect recommended(shop, id)
      == ["Zed", "ann"].map(name => "{name} 5900.00, install 2400.00 estimate")
    refusal = choose(shop, id, [pick("zed", "tops")])
    expect refusal.status() == 400 and refusal.text_at("error") == "unknown_bid"
  })
}

test "a choice may have two bids from one trade, but a recommendation has one" {
  with_server(() => {
    shop = sign_up("shop")
    id = closed_job(shop, small_kitchen, [
      ("ann", bid_on("tops", 2900, includes: ["slab"])),
      ("bo", bid_on("tops", 150, includes: ["sink"])),
      ("cy", bid_on("install", 2400)),
    ])

    report = choose(shop, id, [pick("ann", "tops"), pick("bo", "tops"), pick("cy", "install")])
    expect summary(report.body) == "ann bo cy 5450.00"
    expect report.json_at("gaps") == "[]" and report.json_at("overlaps") == "[]"
    expect recommended(shop, id)
      == ["ann cy 5500.00, sink 200.00 estimate", "bo cy 5550.00, slab 3000.00 estimate"]
  })
}

test "a job with no bids has one recommendation, with no picks" {
  with_server(() => {
    shop = sign_up("shop")
    reply = recommend(shop, closed_job(shop, kitchen))
    expect reply.int_at("choices.size") == 1 and reply.json_at("choices.0.picks") == "[]"
    expect reply.json_at("choices.0.total") == "5750.25"
  })
}

test "a trade may go without if others include it, and it isn't shortlisted" {
  with_server(() => {
    shop = sign_up("shop")
    id = closed_job(shop, kitchen, [
      ("ann", bid_on("tops", 5900, includes: ["tops", "install"])),
      ("bo", bid_on("tops", 3600)),
      ("di", bid_on("install", 2400)),
    ])

    expect recommended(shop, id) == ["ann 5900.00", "bo di 6000.00", "ann di 8300.00"]
    expect recommended(shop, id, [pick("di", "install")]) == ["bo di 6000.00", "ann di 8300.00"]
  })
}

test "a trade may go without if another pick offers it as an extra" {
  with_server(() => {
    shop = sign_up("shop")
    id = closed_job(shop, small_kitchen, [
      ("ann", bid_on("tops", 3500, extras: [("Install", "install", 1000)])),
      ("bo", bid_on("tops", 3400)),
      ("cy", bid_on("install", 9000)),
    ])

    expect recommended(shop, id) == ["ann+Install 4500.00", "bo cy 12400.00", "ann cy 12500.00"]
    expect recommended(shop, id, [pick("cy", "install")]) == ["bo cy 12400.00", "ann cy 12500.00"]
  })
}

test "a trade that goes without has its gaps priced as in any choice" {
  with_server(() => {
    shop = sign_up("shop")
    id = closed_job(shop, small_kitchen + [leaf("more", "More", 1)], [
      ("ann", bid_on("tops", 3500)),
      ("bo", bid_on("more", 2000, includes: ["more", "slab"])),
      ("cy", tops_as_extra_bid),
    ])

    expect recommended(shop, id) == ["cy bo 4600.00, sink 200.00 estimate", "ann cy bo 7900.00"]
  })
}

test "a bid for none of its trade is recommended only if it's shortlisted" {
  with_server(() => {
    shop = sign_up("shop")
    id = closed_job(shop, small_kitchen, [
      ("ann", bid_on("tops", 3500)),
      ("bo", bid_on("tops", 100, includes: [])),
      ("di", bid_on("install", 500, includes: [], excludes: ["install"])),
    ])

    expect recommended(shop, id) == ["ann 5900.00, install 2400.00 estimate"]
    charges = "slab 3000.00 estimate, sink 200.00 estimate"
    bo_alone = "bo 5700.00, {charges}, install 2400.00 estimate"
    expect recommended(shop, id, [pick("bo", "tops")]) == [bo_alone]
    expect summary(choose(shop, id, [pick("bo", "tops")]).body) == bo_alone
    expect ranking(shop, id) == ["1 bo 3300.00, {charges}", "2 ann 3500.00"]
    expect shop.get("/jobs/{id}/leveling/tops").json_at("bids.0.unmentioned") == `["slab","sink"]`
  })
}

test "a bid for only another trade's work is recommended only if it's shortlisted" {
  with_server(() => {
    shop = sign_up("shop")
    id = closed_job(shop, small_kitchen, [
      ("ann", bid_on("tops", 3500)),
      ("bo", bid_on("tops", 1000, includes: ["install"])),
      ("cy", bid_on("install", 2400)),
    ])

    charges = "slab 3000.00 estimate, sink 200.00 estimate"
    expect ranking(shop, id) == ["1 ann 3500.00", "2 bo 4200.00, {charges}"]
    expect shop.get("/jobs/{id}/leveling/tops").json_at("bids.1.beyond_trade") == `["install"]`
    expect recommended(shop, id) == ["ann cy 5900.00"]

    only = [pick("bo", "tops")]
    expect recommended(shop, id, only) == ["bo 4200.00, {charges}", "bo cy 6600.00, {charges}"]
    expect recommend(shop, id, only).text_at("choices.1.overlaps.0.task") == "install"
  })
}

// The job has five trades of one task each, and nine bids on each of them, besides `more`.
fn closed_five_trades(shop: TestClient, more: [(Text, TestBid)]) -> Text {
  keys = ["a", "b", "c", "d", "e"]
  bids = keys.flat_map(key => List.filled_by(9, i => ("s{i + 1}", bid_on(key, 101 + i))))
  closed_job(shop, keys.map(key => leaf(key, key, 100)), bids + more)
}

test "exactly 100,000 combinations are searched" {
  set_time_limit(120s)
  with_server(() => {
    shop = sign_up("shop")
    expect recommended(shop, closed_five_trades(shop, [])) == [
      "s1 s1 s1 s1 s1 505.00",
      "s1 s1 s1 s1 s2 506.00",
      "s1 s1 s1 s2 s1 506.00",
      "s1 s1 s2 s1 s1 506.00",
      "s1 s2 s1 s1 s1 506.00",
    ]
  })
}

test "more combinations than that need a shortlist" {
  with_server(() => {
    shop = sign_up("shop")
    id = closed_five_trades(shop, [("s10", bid_on("a", 90))])
    refusal = recommend(shop, id)
    expect refusal.status() == 409 and refusal.text_at("error") == "too_many_combinations"
    expect refusal.text_at("message").contains("shortlist")
    expect recommended(shop, id, [pick("s10", "a")])[0] == "s10 s1 s1 s1 s1 494.00"
  })
}

test "a bid for none of its trade doesn't count toward the combinations" {
  set_time_limit(120s)
  with_server(() => {
    shop = sign_up("shop")
    id = closed_five_trades(shop, [("s10", bid_on("a", 0, includes: []))])
    expect recommended(shop, id)[0] == "s1 s1 s1 s1 s1 505.00"
    expect recommended(shop, id, [pick("s10", "a")])[0]
      == "s10 s1 s1 s1 s1 504.00, a 100.00 estimate"
  })
}
