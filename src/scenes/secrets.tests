// Each of these runs the server in two worlds that differ in one secret, and compares what
// outsiders are sent. They find the routes by themselves.
import server/scenarios { anonymous, hour, wait }
import server/two_worlds
import ../main { with_server }
import ../samples { kitchen, kitchen_estimated_at }
import ./setup {
  ann_pick, bo_pick, closed_job, extra_bid, invited, open_job, overlapping_bids, slab_bid,
  whole_bid,
}
import ./steps { choose, close, invite, log_in, override, pick, post_job, recommend, seal, sign_up }

with scenarios

test "neither the shop nor a rival can tell what's in a sealed bid" {
  set_time_limit(5m)
  two_worlds.run(with_server, worlds => {
    shop = sign_up("shop")
    id = open_job(shop, kitchen)
    (ann, bo) = (invited(shop, id, "ann"), invited(shop, id, "bo"))
    _ = seal(bo, id, slab_bid)
    _ = worlds.secretly_either(
      owner: ann,
      outsiders: [shop, bo, anonymous()],
      () => seal(ann, id, whole_bid),
      () => seal(ann, id, slab_bid),
    )

    for outsider in [shop, bo] {
      _ = close(outsider, id)
      _ = choose(outsider, id, [pick("ann", "tops")])
      _ = override(outsider, id, [("sink", "1")])
      _ = recommend(outsider, id)
    }
  })
}

test "a rival learns nothing of a bid after closing either" {
  set_time_limit(5m)
  two_worlds.run(with_server, worlds => {
    shop = sign_up("shop")
    id = open_job(shop, kitchen)
    (ann, bo) = (invited(shop, id, "ann"), invited(shop, id, "bo"))
    _ = seal(bo, id, slab_bid)
    _ = worlds.secretly(owner: ann, outsiders: [bo, anonymous()], () => seal(ann, id, whole_bid))
    _ = bo.delete("/invitations/{id}/bids/tops")
    _ = seal(bo, id, slab_bid)
    wait(hour)
    expect close(shop, id).status() == 200
  })
}

// proofs/privacy.stet's proofs leave this case out.
test "a closed job's results say nothing of a sealed bid on another job" {
  set_time_limit(5m)
  two_worlds.run(with_server, worlds => {
    shop = sign_up("shop")
    closed = closed_job(shop, kitchen, overlapping_bids)
    ann = log_in("ann")
    open = open_job(shop, kitchen, due_in: 24h)
    _ = invite(shop, open, "ann")
    expect seal(ann, open, extra_bid).status() == 200
    _ = worlds.secretly_either(
      owner: ann,
      outsiders: [shop],
      () => seal(ann, open, whole_bid),
      () => seal(ann, open, slab_bid),
    )

    expect shop.delete("/invitations/{open}/bids/tops").status() == 404
    expect choose(shop, closed, [ann_pick]).status() == 200
    expect recommend(shop, closed).status() == 200
    for page in ["bids/tops", "leveling/tops", "choice"] {
      expect shop.get("/jobs/{closed}/{page}").status() == 200
    }
  })
}

test "a bidder can't tell what the shop's estimates are, before or after closing" {
  set_time_limit(5m)
  closes = each(false, true)
  two_worlds.run(with_server, worlds => {
    (shop, ann, bo) = (sign_up("shop"), sign_up("ann"), sign_up("bo"))

    // The two worlds' estimates are below and above every figure in the bids.
    id = worlds
      .secretly_either(
        owner: shop,
        outsiders: [ann, bo, anonymous()],
        () => post_job(shop, trades: kitchen_estimated_at(0)),
        () => post_job(shop, trades: kitchen_estimated_at(1_000_000_000)),
      )
      .text_at("id")

    // Bo isn't invited. Ann's bids itemize, exclude, offer and omit work that has an estimate.
    expect invite(shop, id, "ann").status() == 204
    for bid in [whole_bid, extra_bid] { expect seal(ann, id, bid).status() == 200 }
    expect ann.delete("/invitations/{id}/bids/tops").status() == 204
    expect seal(ann, id, slab_bid).status() == 200
    picks = [pick("ann", "tops")]
    if closes {
      wait(hour)
      expect close(shop, id).status() == 200 and choose(shop, id, picks).status() == 200
    }

    for outsider in [ann, bo] {
      expect close(outsider, id).status() == 404 and choose(outsider, id, picks).status() == 404
      expect override(outsider, id, [("sink", "1")]).status() == 404
    }
  })
}

test "a bidder can't tell whether the shop has made a choice, or whom it chose" {
  set_time_limit(5m)
  chooses_in_both = each(false, true)
  two_worlds.run(with_server, worlds => {
    shop = sign_up("shop")
    id = closed_job(shop, kitchen, overlapping_bids)
    outsiders = [log_in("ann"), log_in("bo"), anonymous()]
    report = if chooses_in_both {
      worlds.secretly_either(
        owner: shop,
        outsiders,
        () => choose(shop, id, [ann_pick]),
        () => choose(shop, id, [bo_pick]),
      )
    } else {
      worlds.secretly(owner: shop, outsiders, () => choose(shop, id, [ann_pick]))
    }

    expect report.status() == 200
    for outsider in outsiders { _ = outsider.delete("/invitations/{id}/bids/tops") }
  })
}

test "a bidder can't tell whether the shop has overrides, or what they are" {
  set_time_limit(5m)
  overrides_in_both = each(false, true)
  two_worlds.run(with_server, worlds => {
    shop = sign_up("shop")
    id = closed_job(shop, kitchen, [("ann", slab_bid)])
    outsiders = [log_in("ann"), anonymous()]
    saved = if overrides_in_both {
      worlds.secretly_either(
        owner: shop,
        outsiders,
        () => override(shop, id, [("sink", "0")]),
        () => override(shop, id, [("tops", "9000"), ("sink", "220")]),
      )
    } else {
      worlds.secretly(owner: shop, outsiders, () => override(shop, id, [("sink", "220")]))
    }

    expect saved.status() == 200
    for outsider in outsiders {
      _ = outsider.delete("/invitations/{id}/bids/tops")
      _ = choose(outsider, id, [pick("ann", "tops")])
    }
  })
}
