// Extras with a negative price.
import server/scenarios { kill, start, wait }
import ../main { with_server }
import ./steps {
  choose, close, closed_job_of, job_of, log_in, override, pick_of, pick_taking, ranking,
  recommended, seal, sign_up, small_kitchen_json, summary, trade_bid,
}

with scenarios

fn thinner_slab_bid() -> (Text, Text, Text) {
  trade_bid("ann", "tops", 3500, extras: [("Thinner slab", none, -400), ("Waterfall", none, 900)])
}

test "a deduction is shown with its minus sign, and is kept" {
  with_server(() => {
    shop = sign_up("shop")
    id = closed_job_of(shop, [thinner_slab_bid()], small_kitchen_json)
    extras = `[{"name":"Thinner slab","price":-400.00},{"name":"Waterfall","price":900.00}]`
    expect log_in("ann").get("/invitations/{id}/bids/tops").json_at("bid.extras") == extras

    kill()
    start([])
    expect shop.get("/jobs/{id}/bids/tops").json_at("bids.0.bid.extras") == extras
  })
}

test "only an extra that names no task may be negative" {
  with_server(() => {
    shop = sign_up("shop")
    id = job_of(shop, [thinner_slab_bid()], small_kitchen_json)
    ann = log_in("ann")
    for (bid, field) in [
      (trade_bid("ann", "tops", 3500, extras: [("A", "sink", -50)]).2, "extras[0]"),
      (thinner_slab_bid().2.replace("-400.00", "-0.005"), "extras[0].price"),
      (trade_bid("ann", "tops", 3500, itemized: [("slab", "-1")]).2, "includes[1].price"),
      (trade_bid("ann", "tops", -1).2, "lump_sum"),
    ] {
      refusal = seal(ann, id, bid)
      expect refusal.status() == 400 and refusal.text_at("field") == field
    }

    twice =
      seal(ann, id, trade_bid("ann", "tops", 3500, extras: [("A", none, -10), ("A", none, 10)]).2)
    expect twice.status() == 400 and twice.text_at("error") == "duplicate_extra"

    wait(1m)
    _ = close(shop, id)
    expect override(shop, id, [("sink", "-1")]).status() == 400
  })
}

test "deductions may take off the whole lump sum, and a bid with more leaves the earlier one" {
  with_server(() => {
    shop = sign_up("shop")
    slab = [("slab", "500")]
    first =
      trade_bid("ann", "tops", 500, itemized: slab, extras: [("A", none, -300), ("B", none, -200)])
    id = job_of(shop, [first], small_kitchen_json)
    (ann, path) = (log_in("ann"), "/invitations/{id}/bids/tops")
    earlier = ann.get(path).body
    (_, _, more) = trade_bid("ann", "tops", 500, itemized: slab, extras: [
      ("A", none, -300),
      ("B", none, -200.01),
      ("C", none, 900),
    ])

    refusal = seal(ann, id, more)
    expect refusal.status() == 400 and refusal.text_at("error") == "deductions_over_lump_sum"
    expect refusal.text_at("message") == "the deductions add up to more than the lump sum"
    expect ann.get(path).body == earlier

    wait(1m)
    _ = close(shop, id)
    report = choose(shop, id, [pick_taking("ann", "tops", ["A", "B"])])
    expect report.json_at("price") == "0.00" and report.json_at("total") == "2400.00"
  })
}

test "a ranking compares the bids before any deduction" {
  with_server(() => {
    shop = sign_up("shop")
    id = closed_job_of(
      shop,
      [thinner_slab_bid(), trade_bid("bo", "tops", 3300)],
      small_kitchen_json,
    )
    expect ranking(shop, id) == ["1 bo 3300.00", "2 ann 3500.00"]
  })
}

test "a choice's price and total fall by the deductions that it takes" {
  with_server(() => {
    shop = sign_up("shop")
    cy = trade_bid("cy", "install", 2400, extras: [("Shop delivers", none, -150.25)])
    id = closed_job_of(shop, [thinner_slab_bid(), cy], small_kitchen_json)
    cases: List<(List<Str>, List<Str>, Str)> = [
      ([], [], "5900.00"),
      (["Thinner slab"], [], "5500.00"),
      (["Thinner slab", "Waterfall"], ["Shop delivers"], "6249.75"),
    ]

    for (anns, cys, price) in cases {
      report =
        choose(shop, id, [pick_taking("ann", "tops", anns), pick_taking("cy", "install", cys)])
      expect report.json_at("price") == price and report.json_at("total") == price
      expect shop.get("/jobs/{id}/choice").body == report.body
    }

    twice = pick_taking("ann", "tops", ["Thinner slab", "Thinner slab"])
    expect choose(shop, id, [twice]).text_at("error") == "unknown_extra"
  })
}

test "a deduction changes no gap or allowance" {
  with_server(() => {
    shop = sign_up("shop")
    ann = trade_bid("ann", "tops", 3000, excludes: ["sink"], extras: [("Thinner slab", none, -400)])
    id = closed_job_of(shop, [ann], small_kitchen_json)
    expect ranking(shop, id) == ["1 ann 3200.00, sink 200.00 estimate"]
    report = choose(shop, id, [pick_taking("ann", "tops", ["Thinner slab"])])
    expect report.json_at("price") == "2600.00"
    expect report.json_at("gaps")
      == `[{"task":"sink","estimate":200.00},{"task":"install","estimate":2400.00}]`
    expect summary(report.body)
      == "ann+Thinner slab 5200.00, sink 200.00 estimate, install 2400.00 estimate"
  })
}

test "a recommendation takes no deduction, and a choice still may" {
  with_server(() => {
    shop = sign_up("shop")
    id = closed_job_of(
      shop,
      [
        trade_bid("ann", "tops", 3500, extras: [("Omit sink cutout", none, -150)]),
        trade_bid("bo", "tops", 9000, extras: [
          ("Laminate", none, -3000),
          ("Butcher block", none, -3000),
        ]),
        trade_bid("cy", "install", 2400),
      ],
      small_kitchen_json,
    )

    expect recommended(shop, id) == ["ann cy 5900.00", "bo cy 11400.00"]
    report = choose(shop, id, [pick_taking("bo", "tops", ["Laminate"]), pick_of("cy", "install")])
    expect summary(report.body) == "bo+Laminate cy 8400.00"
  })
}
