// Extras with a negative price.
import server/scenarios { hour, kill, start, wait }
import ../main { with_server }
import ../samples { small_kitchen }
import ./setup { closed_job, open_job }
import ./steps {
  bid_on, choose, close, log_in, override, pick, ranking, recommended, seal, sign_up, summary,
  TestBid,
}

with scenarios

const thinner_slab_bid =
  bid_on("tops", 3500, extras: [("Thinner slab", none, -400), ("Waterfall", none, 900)])

test "a deduction is shown with its minus sign, and is kept" {
  with_server(() => {
    shop = sign_up("shop")
    id = closed_job(shop, small_kitchen, [("ann", thinner_slab_bid)])
    extras = `[{"name":"Thinner slab","price":-400.00},{"name":"Waterfall","price":900.00}]`
    expect log_in("ann").get("/invitations/{id}/bids/tops").json_at("bid.extras") == extras

    kill()
    start([])
    expect shop.get("/jobs/{id}/bids/tops").json_at("bids.0.bid.extras") == extras
  })
}

test "only an extra that names no task may be negative" {
  with_server(() => {
    shop = sign_up("shop")
    id = open_job(shop, small_kitchen, [("ann", thinner_slab_bid)])
    ann = log_in("ann")
    for (bid, field) in [
      (bid_on("tops", 3500, extras: [("A", "sink", -50)]), "extras[0]"),
      (
        TestBid { trade: "tops", body: `{"lump_sum":3500,"extras":[{"name":"A","price":-0.005}]}` },
        "extras[0].price",
      ),
      (bid_on("tops", 3500, itemized: [("slab", "-1")]), "includes[1].price"),
      (bid_on("tops", -1), "lump_sum"),
    ] {
      refusal = seal(ann, id, bid)
      expect refusal.status() == 400 and refusal.text_at("field") == field
    }

    twice = seal(ann, id, bid_on("tops", 3500, extras: [("A", none, -10), ("A", none, 10)]))
    expect twice.status() == 400 and twice.text_at("error") == "duplicate_extra"

    wait(hour)
    _ = close(shop, id)
    expect override(shop, id, [("sink", "-1")]).status() == 400
  })
}

test "deductions may take off the whole lump sum, and a bid with more leaves the earlier one" {
  with_server(() => {
    shop = sign_up("shop")
    slab = [("slab", "500")]
    first = bid_on("tops", 500, itemized: slab, extras: [("A", none, -300), ("B", none, -200)])
    id = open_job(shop, small_kitchen, [("ann", first)])
    (ann, path) = (log_in("ann"), "/invitations/{id}/bids/tops")
    earlier = ann.get(path).body
    more = bid_on("tops", 500, itemized: slab, extras: [
      ("A", none, -300),
      ("B", none, -200.01),
      ("C", none, 900),
    ])

    refusal = seal(ann, id, more)
    expect refusal.status() == 400 and refusal.text_at("error") == "deductions_over_lump_sum"
    expect refusal.text_at("message") == "the deductions add up to more than the lump sum"
    expect ann.get(path).body == earlier

    wait(hour)
    _ = close(shop, id)
    report = choose(shop, id, [pick("ann", "tops", ["A", "B"])])
    expect report.json_at("price") == "0.00" and report.json_at("total") == "2400.00"
  })
}

test "a ranking compares the bids before any deduction" {
  with_server(() => {
    shop = sign_up("shop")
    id = closed_job(shop, small_kitchen, [("ann", thinner_slab_bid), ("bo", bid_on("tops", 3300))])
    expect ranking(shop, id) == ["1 bo 3300.00", "2 ann 3500.00"]
  })
}

test "a choice's price and total fall by the deductions that it takes" {
  with_server(() => {
    shop = sign_up("shop")
    cys_bid = bid_on("install", 2400, extras: [("Shop delivers", none, -150.25)])
    id = closed_job(shop, small_kitchen, [("ann", thinner_slab_bid), ("cy", cys_bid)])
    cases: List<(List<Str>, List<Str>, Str)> = [
      ([], [], "5900.00"),
      (["Thinner slab"], [], "5500.00"),
      (["Thinner slab", "Waterfall"], ["Shop delivers"], "6249.75"),
    ]

    for (anns, cys, price) in cases {
      report = choose(shop, id, [pick("ann", "tops", anns), pick("cy", "install", cys)])
      expect report.json_at("price") == price and report.json_at("total") == price
      expect shop.get("/jobs/{id}/choice").body == report.body
    }

    twice = pick("ann", "tops", ["Thinner slab", "Thinner slab"])
    expect choose(shop, id, [twice]).text_at("error") == "unknown_extra"
  })
}

test "a deduction changes no gap or allowance" {
  with_server(() => {
    shop = sign_up("shop")
    anns_bid = bid_on("tops", 3000, excludes: ["sink"], extras: [("Thinner slab", none, -400)])
    id = closed_job(shop, small_kitchen, [("ann", anns_bid)])
    expect ranking(shop, id) == ["1 ann 3200.00, sink 200.00 estimate"]
    report = choose(shop, id, [pick("ann", "tops", ["Thinner slab"])])
    expect report.json_at("price") == "2600.00"
    expect report.json_at("gaps")
      == `[{"task":"sink","estimate":200.00},{"task":"install","estimate":2400.00}]`
    expect summary(report.body)
      == "ann+Thinner slab 5200.00, sink 200.00 estimate, install 2400.00 estimate"
  })
}

test "a recommendation takes no deduction, and a choice still may" {
  with_server(() => {
    shop = sign_up("shop")
    id = closed_job(shop, small_kitchen, [
      ("ann", bid_on("tops", 3500, extras: [("Omit sink cutout", none, -150)])),
      (
        "bo",
        bid_on("tops", 9000, extras: [("Laminate", none, -3000), ("Butcher block", none, -3000)]),
      ),
      ("cy", bid_on("install", 2400)),
    ])

    expect recommended(shop, id) == ["ann cy 5900.00", "bo cy 11400.00"]
    report = choose(shop, id, [pick("bo", "tops", ["Laminate"]), pick("cy", "install")])
    expect summary(report.body) == "bo+Laminate cy 8400.00"
  })
}
