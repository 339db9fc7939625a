// A trade's ranking, and when it charges a parent whole.
import server/scenarios { hour, kill, start, wait }
import ../main { with_server }
import ../samples { kitchen }
import ./setup { closed_job, open_job, slab_bid, whole_bid }
import ./steps { bid_on, close, log_in, ranking, sign_up }

with scenarios

const setting_bid = bid_on("tops", 3500, includes: ["tops", "set-tops"])

test "the lowest lump sum loses once its omissions are priced, and a tie shares its rank" {
  with_server(() => {
    shop = sign_up("shop")
    id = open_job(shop, kitchen, [("cy", setting_bid), ("bo", slab_bid), ("ann", whole_bid)])
    path = "/jobs/{id}/leveling/tops"
    expect shop.get(path).text_at("error") == "sealed"
    wait(hour)
    _ = close(shop, id)
    sheet = shop.get(path)
    expect sheet.text_at("bids.0.bidder") == "ann" and sheet.int_at("bids.0.rank") == 1
    expect sheet.text_at("bids.1.bidder") == "cy" and sheet.int_at("bids.1.rank") == 1
    expect sheet.json_at("bids.1.beyond_trade") == `["set-tops"]`
    expect sheet.json_at("bids.2")
      == `{"rank":3,"bidder":"bo","lump_sum":3200.00,"adjustments":[`
        + `{"task":"sink","amount":180.00,"source":"rivals",`
        + `"rivals":{"count":1,"low":180.00,"median":180.00,"high":180.00},"estimate":200.00},`
        + `{"task":"cooktop","amount":150.25,"source":"estimate","estimate":150.25}],`
        + `"adjusted_total":3530.25,"unmentioned":["cooktop"],"excluded":["sink"],"beyond_trade":[]}`
    expect shop.get("/jobs/{id}/leveling/install").json_at("bids") == "[]"
    expect log_in("ann").get(path).status() == 404

    kill()
    start([])
    expect shop.get(path).body == sheet.body
  })
}

test "leaving out both cutouts doesn't beat leaving out one" {
  separately = "sink 200.00 estimate, cooktop 150.25 estimate"
  (figure, charges) =
    each(("180", separately), ("350.24", separately), ("350.25", "cutouts 350.25 rivals"))
  with_server(() => {
    shop = sign_up("shop")
    id = closed_job(shop, kitchen, [
      ("ann", bid_on("tops", 3500, itemized: [("cutouts", figure)])),
      ("bo", bid_on("tops", 3200, excludes: ["sink", "cooktop"])),
      ("cy", bid_on("tops", 3200, excludes: ["sink"])),
    ])

    expect ranking(shop, id)
      == ["1 cy 3400.00, sink 200.00 estimate", "2 ann 3500.00", "3 bo 3550.25, {charges}"]
  })
}

test "one low figure for a parent doesn't outweigh others' figures for its children" {
  with_server(() => {
    shop = sign_up("shop")
    id = closed_job(shop, kitchen, [
      ("ann", bid_on("tops", 3500, itemized: [("cutouts", "5")])),
      ("di", bid_on("tops", 3500, itemized: [("sink", "220"), ("cooktop", "160")])),
      ("ed", bid_on("tops", 3500, itemized: [("sink", "240"), ("cooktop", "170")])),
      ("bo", bid_on("tops", 3200, excludes: ["cutouts"])),
    ])

    expect ranking(shop, id)[3] == "4 bo 3595.00, sink 230.00 rivals, cooktop 165.00 rivals"
  })
}

test "a parent is compared with its children at every level" {
  with_server(() => {
    shop = sign_up("shop")

    // The figure for `tops` is more than its leaves' estimates, but less than its children's
    // charges.
    figures = [("tops", "3380"), ("cutouts", "400")]
    id = closed_job(shop, kitchen, [
      ("ann", bid_on("tops", 3380, includes: [], itemized: figures)),
      ("bo", bid_on("tops", 100, includes: [])),
    ])

    expect ranking(shop, id)[1] == "2 bo 3500.00, slab 3000.00 estimate, cutouts 400.00 rivals"
    expect shop.get("/jobs/{id}/leveling/tops").json_at("bids.1.unmentioned")
      == `["slab","sink","cooktop"]`
  })
}
