// Which extras a choice's allowances charge, and which a recommendation takes.
import server/scenarios
import ../main { with_server }
import ../money { Money }
import ../samples { kitchen, small_kitchen }
import ./setup { closed_job, tops_as_extra_bid }
import ./steps { bid_on, choose, override, pick, recommend, recommended, sign_up, summary, TestBid }

with scenarios

const both_cutouts_bid =
  bid_on("tops", 3000, extras: [("Both", "cutouts", 400), ("Waterfall", none, 0)])

fn each_cutout_bid(cooktop: Money) -> TestBid {
  bid_on("install", 2400, extras: [("Cooktop", "cooktop", cooktop), ("Sink", "sink", 260)])
}

test "an allowance names the extra that it's drawn from" {
  with_server(() => {
    shop = sign_up("shop")
    id = closed_job(shop, kitchen, [("ann", both_cutouts_bid), ("cy", each_cutout_bid(130))])
    report = choose(shop, id, [pick("ann", "tops"), pick("cy", "install")])
    expect report.json_at("price") == "5400.00" and report.json_at("total") == "5790.00"
    expect report.json_at("allowances")
      == `[{"task":"sink","amount":260.00,"source":"own_extra","estimate":200.00,`
        + `"extra":{"bidder":"cy","trade":"install","name":"Sink"}},`
        + `{"task":"cooktop","amount":130.00,"source":"own_extra","estimate":150.25,`
        + `"extra":{"bidder":"cy","trade":"install","name":"Cooktop"}}]`
  })
}

test "of two extras at the same price, an allowance names the earlier pick's" {
  with_server(() => {
    shop = sign_up("shop")
    id = closed_job(shop, small_kitchen, [
      ("ann", bid_on("tops", 3000, extras: [("Sink", "sink", 250)])),
      ("cy", bid_on("install", 2400, extras: [("Cutout", "sink", 250)])),
    ])

    (ann, cy) = (pick("ann", "tops"), pick("cy", "install"))
    for (picks, name) in [([ann, cy], "Sink"), ([cy, ann], "Cutout")] {
      report = choose(shop, id, picks)
      expect report.json_at("total") == "5650.00" and report.int_at("allowances.size") == 1
      expect report.text_at("allowances.0.extra.name") == name
    }
  })
}

test "a recommendation takes the cheapest extras, and gets the same report as a choice" {
  (cooktop, expected) =
    each((Money(130), "ann cy+Sink+Cooktop 5790.00"), (Money(140), "ann+Both cy 5800.00"))
  with_server(() => {
    shop = sign_up("shop")
    id = closed_job(shop, kitchen, [("ann", both_cutouts_bid), ("cy", each_cutout_bid(cooktop))])
    expect recommended(shop, id) == [expected]
    reply = recommend(shop, id)
    expect reply.json_at("choices.0.gaps") == "[]"
    expect reply.json_at("choices.0.price") == reply.json_at("choices.0.total")
    picks = [0, 1].map(i => reply.json_at("choices.0.picks.{i}"))
    expect choose(shop, id, picks).body == reply.json_at("choices.0")
  })
}

test "of a bid's extras, a recommendation takes just those that fill gaps" {
  with_server(() => {
    shop = sign_up("shop")
    cys_bid = bid_on("install", 2400, extras: [
      ("Shop delivers", none, -150.25),
      ("Free sample", none, 0),
      ("Cash", none, -50),
    ])

    anns_bid = bid_on("tops", 3400, extras: [("Thinner slab", none, -400), ("Sink", "sink", 100)])
    id = closed_job(shop, small_kitchen, [
      ("ann", anns_bid),
      ("bo", bid_on("tops", 3300)),
      ("cy", cys_bid),
    ])
    expect recommended(shop, id) == ["bo cy 5700.00", "ann+Sink cy 5900.00"]

    reply = recommend(shop, id)
    picks = [0, 1].map(i => reply.json_at("choices.1.picks.{i}"))
    expect choose(shop, id, picks).body == reply.json_at("choices.1")
  })
}

test "a recommendation takes an extra that also covers bought work only if its gap costs as much" {
  with_server(() => {
    shop = sign_up("shop")
    cys_bid = bid_on("install", 2500, includes: ["install", "sink"])
    id = closed_job(shop, kitchen, [("ann", both_cutouts_bid), ("cy", cys_bid)])
    expect recommended(shop, id) == ["ann cy 5650.25, cooktop 150.25 estimate"]
    _ = override(shop, id, [("cooktop", "400")])
    expect recommended(shop, id) == ["ann+Both cy 5900.00"]
    expect recommend(shop, id).text_at("choices.0.overlaps.0.task") == "sink"
  })
}

test "a small gap isn't charged a large extra that would buy a lump sum's work again" {
  with_server(() => {
    shop = sign_up("shop")
    anns_bid = bid_on("tops", 3000, excludes: ["sink"])
    id = closed_job(shop, small_kitchen, [("ann", anns_bid), ("cy", tops_as_extra_bid)])
    expect recommended(shop, id) == ["ann cy 5600.00, sink 200.00 estimate", "cy+Tops 7400.00"]
    first = recommend(shop, id)
    expect first.json_at("choices.0.price") == "5400.00"
    expect first.json_at("choices.0.gaps") == `[{"task":"sink","estimate":200.00}]`
    expect first.json_at("choices.0.overlaps") == "[]"

    expect choose(shop, id, [pick("ann", "tops"), pick("cy", "install")]).body
      == first.json_at("choices.0")
    for (price, expected) in [
      ("4999.99", "ann cy 10399.99, sink 4999.99 override"),
      ("5000", "ann cy 10400.00, tops 5000.00 own_extra"),
    ] {
      _ = override(shop, id, [("sink", price)])
      expect summary(shop.get("/jobs/{id}/choice").body) == expected
    }
  })
}

test "a gap is charged a small extra, and not a stand-in or an extra that repeats a lump sum" {
  with_server(() => {
    shop = sign_up("shop")
    anns_bid = bid_on("tops", 3000, extras: [("Sink", "sink", 260)])
    id = closed_job(shop, small_kitchen, [("ann", anns_bid), ("cy", tops_as_extra_bid)])
    expect recommended(shop, id)[0] == "ann+Sink cy 5660.00"
  })
}

test "an extra that repeats only a taken extra's work still comes before a stand-in" {
  with_server(() => {
    shop = sign_up("shop")
    id = closed_job(shop, small_kitchen, [
      ("ann", bid_on("tops", 0, includes: [], extras: [("Tops", "tops", 5000)])),
      ("cy", bid_on("install", 2400, extras: [("Sink", "sink", 100)])),
    ])

    expect recommended(shop, id) == ["ann+Tops cy 7400.00"]
    report = choose(shop, id, [pick("ann", "tops"), pick("cy", "install", ["Sink"])])
    expect report.json_at("price") == "2500.00"
    expect report.json_at("gaps") == `[{"task":"slab","estimate":3000.00}]`
    expect summary(report.body) == "ann cy+Sink 7500.00, tops 5000.00 own_extra"
  })
}
