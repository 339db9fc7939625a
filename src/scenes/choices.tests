// Saving a choice, and its gaps, overlaps and allowances.
import tasks
import server/scenarios { hour, kill, start, wait }
import ../main { with_server }
import ../samples { kitchen }
import ./setup { ann_pick, bo_pick, closed_job, crossing_bids, open_job, overlapping_bids }
import ./steps { choose, close, log_in, override, pick, recommend, sign_up, summary }

with scenarios

test "a closed job's choice is checked for gaps and overlaps, and is kept" {
  with_server(() => {
    shop = sign_up("shop")
    id = open_job(shop, kitchen, overlapping_bids)
    expect choose(shop, id, [ann_pick]).text_at("error") == "sealed"
    wait(hour)
    _ = close(shop, id)
    expect shop.get("/jobs/{id}/choice").status() == 404
    expect choose(shop, id, []).int_at("gaps.size") == 5
    report = choose(shop, id, [ann_pick, bo_pick])
    expect report.json_at("price") == "5710.10"
    expect report.json_at("gaps") == `[{"task":"cooktop","estimate":150.25}]`
    expect report.json_at("overlaps")
      == `[{"task":"set-tops","estimate":600.00,"bids":[`
        + `{"bidder":"ann","trade":"tops"},{"bidder":"bo","trade":"install"}]}]`
    expect log_in("ann").get("/jobs/{id}/choice").status() == 404

    kill()
    start([])
    expect shop.get("/jobs/{id}/choice").body == report.body
  })
}

test "a choice of what wasn't bid is refused, and leaves the earlier one" {
  with_server(() => {
    shop = sign_up("shop")
    id = closed_job(shop, kitchen, overlapping_bids)
    earlier = choose(shop, id, [bo_pick]).body
    for (second, code) in [
      (bo_pick, "picked_twice"),
      (pick("ann", "install"), "unknown_bid"),
      (pick("cy", "tops"), "unknown_bid"),
      (pick("ann", "tops", ["Gold"]), "unknown_extra"),
    ] {
      refusal = choose(shop, id, [bo_pick, second])
      expect refusal.text_at("error") == code and refusal.text_at("field") == "picks[1]"
    }

    expect shop.get("/jobs/{id}/choice").body == earlier
  })
}

test "a pick with more extras than a bid can have is refused for that" {
  with_server(() => {
    shop = sign_up("shop")
    extras = List.filled_by(101, i => "Extra {i}")
    id = closed_job(shop, kitchen, overlapping_bids)
    expect choose(shop, id, [pick("ann", "tops", extras)]).text_at("field") == "picks[0].extras"
  })
}

test "a choice's gaps are priced, and a saved one's follow the overrides" {
  with_server(() => {
    shop = sign_up("shop")
    id = closed_job(shop, kitchen, crossing_bids)
    report = choose(shop, id, [pick("bo", "tops"), pick("cy", "install")])
    expect report.json_at("price") == "5500.00" and report.json_at("total") == "6100.00"
    expect report.json_at("allowances")
      == `[{"task":"set-tops","amount":600.00,"source":"estimate","estimate":600.00}]`

    expect recommend(shop, id).json_at("choices.2") == report.body

    _ = override(shop, id, [("set-tops", "250")])
    saved = shop.get("/jobs/{id}/choice")
    expect recommend(shop, id).json_at("choices.0") == saved.body
    expect summary(saved.body) == "bo cy 5750.00, set-tops 250.00 override"
    expect saved.json_at("price") == "5500.00"
    expect summary(choose(shop, id, []).body)
      == "5400.25, slab 3000.00 estimate, sink 200.00 estimate, cooktop 150.25 estimate, "
        + "hang 1800.00 estimate, set-tops 250.00 override"
  })
}

test "a choice that races the job's deletion is either reported or not found" {
  with_server(() => {
    shop = sign_up("shop")
    id = closed_job(shop, kitchen)
    replies = simulate(only: [], () => tasks.map_index(2, i => {
      if i == 0 { choose(shop, id, []) } else { shop.delete("/jobs/{id}") }
    }))

    expect (replies[0].status(), replies[1].status()) is (200 | 404, 204)
    expect shop.get("/jobs/{id}/choice").status() == 404
  })
}
