// The estimator's overrides, and what they do to rankings and choices.
import tasks
import server/scenarios { anonymous, hour, kill, start, wait }
import ../main { with_server }
import ../samples { kitchen, small_kitchen }
import ./setup { ann_pick, bo_pick, closed_job, invited, open_job, overlapping_bids, slab_bid }
import ./steps {
  bid_on, choose, close, override, overrides_json, pick, ranking, recommend, sign_up, summary,
}

with scenarios

test "overrides are for a closed job's estimator, and a bad list leaves the earlier one" {
  with_server(() => {
    shop = sign_up("shop")
    id = open_job(shop, kitchen)
    ann = invited(shop, id, "ann")
    (path, sink) = ("/jobs/{id}/overrides", [("sink", "220.00")])
    for (caller, status) in [(shop, 409), (ann, 404), (anonymous(), 401)] {
      expect override(caller, id, sink).status() == status and caller.get(path).status() == status
    }

    wait(hour)
    _ = close(shop, id)
    expect override(shop, id, sink).status() == 200
    expect override(ann, id, []).status() == 404 and ann.get(path).status() == 404
    expect override(shop, id, [("slab", "1"), ("roof", "1")]).text_at("error") == "unknown_task"
    expect override(shop, id, [("sink", "1"), ("sink", "1")]).text_at("error") == "named_twice"
    for price in ["-1", "1.005", "1000000000.01", "null"] {
      expect override(shop, id, [("sink", price)]).status() == 400
    }

    expect shop.put(path, "\{}").status() == 400
    expect shop.get(path).body == overrides_json(sink)
  })
}

test "an override corrects a rival's odd figure, until it's cleared" {
  with_server(() => {
    shop = sign_up("shop")
    id = closed_job(shop, kitchen, [
      ("ann", bid_on("tops", 3500, itemized: [("sink", "3500")])),
      ("bo", bid_on("tops", 3000, excludes: ["sink"])),
    ])

    uncorrected: List<Text> = ["1 ann 3500.00", "2 bo 6500.00, sink 3500.00 rivals"]
    expect ranking(shop, id) == uncorrected
    expect shop.get("/jobs/{id}/overrides").body == `{"overrides":[]}`
    saved = override(shop, id, [("sink", "220")])
    expect saved.status() == 200 and saved.body == `{"overrides":[{"task":"sink","price":220.00}]}`
    for _ in 0..2 {
      expect shop.get("/jobs/{id}/overrides").body == saved.body
      expect ranking(shop, id) == ["1 bo 3220.00, sink 220.00 override", "2 ann 3500.00"]
      expect shop.get("/jobs/{id}/leveling/tops").json_at("bids.0.adjustments.0")
        == `{"task":"sink","amount":220.00,"source":"override",`
          + `"rivals":{"count":1,"low":3500.00,"median":3500.00,"high":3500.00},"estimate":200.00}`
      kill()
      start([])
    }

    expect override(shop, id, []).body == `{"overrides":[]}`
    expect ranking(shop, id) == uncorrected
  })
}

test "an override on a parent is compared with its children, and an own extra comes first" {
  with_server(() => {
    shop = sign_up("shop")
    id = closed_job(shop, kitchen, [
      ("ann", bid_on("tops", 3500, itemized: [("cutouts", "3000")])),
      ("bo", bid_on("tops", 3000, excludes: ["cutouts"])),
      ("cy", bid_on("tops", 3100, extras: [("S", "sink", 260)])),
    ])

    cy = "cy 3360.00, sink 260.00 own_extra"
    expect ranking(shop, id)[0] == "1 {cy}"
    _ = override(shop, id, [("cutouts", "500")])
    expect ranking(shop, id) == ["1 {cy}", "2 ann 3500.00", "2 bo 3500.00, cutouts 500.00 override"]
    expect override(shop, id, [("sink", "0"), ("cutouts", "100")]).body
      == overrides_json([("cutouts", "100.00"), ("sink", "0.00")])
    expect ranking(shop, id)
      == ["1 bo 3150.25, sink 0.00 override, cooktop 150.25 estimate", "2 {cy}", "3 ann 3500.00"]

    // This replaces the other two, and there's no rival's figure to show.
    _ = override(shop, id, [("cooktop", "1000000000")])
    expect shop.get("/jobs/{id}/leveling/tops").json_at("bids.2.adjustments.1")
      == `{"task":"cooktop","amount":1000000000.00,"source":"override","estimate":150.25}`
    expect shop.get("/jobs/{id}/overrides").int_at("overrides.size") == 1
  })
}

test "overrides on all of a parent's leaves outweigh a rival's figure for it" {
  with_server(() => {
    shop = sign_up("shop")
    id = closed_job(shop, small_kitchen, [
      ("ann", bid_on("tops", 9000, includes: [], itemized: [("tops", "9000")])),
      ("bo", bid_on("tops", 100, includes: [], excludes: ["tops"])),
      ("cy", bid_on("install", 2400)),
    ])

    _ = choose(shop, id, [pick("cy", "install")])
    prices = [("slab", "3000"), ("sink", "250"), ("tops", "4000")]
    cases = [
      ("2 bo 9100.00", "11400.00", "tops 9000.00 rivals"),
      ("1 bo 3350.00", "5650.00", "slab 3000.00 override, sink 250.00 override"),
      ("1 bo 4100.00", "6400.00", "tops 4000.00 override"),
    ]

    for at, (row, total, charges) in cases {
      _ = override(shop, id, prices[..at + 1])
      expect ranking(shop, id).has("{row}, {charges}")
      expect summary(shop.get("/jobs/{id}/choice").body) == "cy {total}, {charges}"
    }
  })
}

test "overrides change no flag, bid, price or other job, and go with their own" {
  with_server(() => {
    shop = sign_up("shop")
    (id, other) =
      (closed_job(shop, kitchen, overlapping_bids), closed_job(shop, kitchen, [("cy", slab_bid)]))
    report = choose(shop, id, [ann_pick, bo_pick])
    pages = ["{id}", "{id}/bids/tops", "{other}/overrides", "{other}/leveling/tops"]
    before = pages.map(page => shop.get("/jobs/{page}").body)
    expect override(shop, id, [("cooktop", "1"), ("set-tops", "2")]).status() == 200
    expect pages.map(page => shop.get("/jobs/{page}").body) == before
    expect shop.get("/jobs/{id}/leveling/tops").json_at("bids.0.unmentioned") == `["cooktop"]`
    overridden = shop.get("/jobs/{id}/choice")
    for field in ["picks", "price", "gaps", "overlaps"] {
      expect overridden.json_at(field) == report.json_at(field)
    }

    expect report.json_at("total") == "5860.35" and overridden.json_at("total") == "5711.10"

    expect scenarios.stored_rows("overrides").size == 1
    expect shop.delete("/jobs/{id}").status() == 204
    expect scenarios.stored_rows("overrides").is_empty()
  })
}

test "a ranking that races new overrides and the job's deletion has one whole list" {
  with_server(() => {
    shop = sign_up("shop")
    id = closed_job(shop, kitchen, [("bo", bid_on("tops", 3000, excludes: ["cutouts"]))])
    _ = override(shop, id, [("sink", "1"), ("cooktop", "2")])
    replies = simulate(only: [], () => tasks.map_index(3, i => match i {
      0 => override(shop, id, [("sink", "10"), ("cooktop", "20")])
      1 => shop.get("/jobs/{id}/leveling/tops")
      else => shop.delete("/jobs/{id}")
    }))

    expect (replies[0].status(), replies[2].status()) is (200 | 404, 204)
    expect replies[1].status() == 404
      or replies[1].json_at("bids.0.adjusted_total") is "3003.00" | "3030.00"
    expect scenarios.stored_rows("overrides").is_empty()
  })
}

test "recommendations and a choice that race new overrides each have one whole list" {
  with_server(() => {
    shop = sign_up("shop")
    id = closed_job(shop, kitchen, [("bo", bid_on("tops", 3000))])
    _ = override(shop, id, [("hang", "1"), ("set-tops", "2")])
    replies = simulate(only: [], () => tasks.map_index(3, i => match i {
      0 => override(shop, id, [("hang", "10"), ("set-tops", "20")])
      1 => recommend(shop, id)
      else => choose(shop, id, [pick("bo", "tops")])
    }))

    expect replies[1].json_at("choices.0.total") is "3003.00" | "3030.00"
    expect replies[2].json_at("total") is "3003.00" | "3030.00"
    expect shop.get("/jobs/{id}/choice").json_at("total") == "3030.00"
  })
}
