// Sealing, replacing and withdrawing bids.
import json
import tasks
import server/scenarios { hour, kill, start, TestClient, wait }
import ../main { with_server }
import ../samples { kitchen, small_kitchen }
import ./setup { invited, open_job, slab_bid, whole_bid }
import ./steps { bid_on, choose, close, invite, pick, post_job, seal, sign_up, TestBid }

with scenarios

test "a bidder is told what's unmentioned, and may replace or withdraw a bid until the deadline" {
  with_server(() => {
    shop = sign_up("shop")
    id = open_job(shop, kitchen)
    ann = invited(shop, id, "ann")
    path = "/invitations/{id}/bids/tops"
    expect seal(ann, id, slab_bid).json_at("unmentioned") == `["cooktop"]`
    expect ann.delete(path).status() == 204
    expect ann.get(path).status() == 404 and ann.delete(path).status() == 404
    for bid in [slab_bid, whole_bid] { expect seal(ann, id, bid).status() == 200 }
    expect shop.get("/jobs/{id}").json_at("bidders") == `[{"name":"ann","trades":["tops"]}]`

    wait(hour)
    expect seal(ann, id, slab_bid).text_at("error") == "bidding_over"
    expect ann.delete(path).text_at("error") == "bidding_over"
    expect ann.get(path).json_at("bid.lump_sum") == "3500.00"
  })
}

test "a bid needs an invitation, a trade and the job's own tasks" {
  with_server(() => {
    shop = sign_up("shop")
    id = open_job(shop, kitchen)
    ann = invited(shop, id, "ann")
    expect seal(sign_up("bo"), id, slab_bid).status() == 404
    expect seal(shop, id, slab_bid).status() == 404
    expect seal(ann, id, TestBid { ..slab_bid, trade: "slab" }).status() == 404
    expect seal(ann, id, bid_on("tops", 1, excludes: ["roof"])).text_at("field") == "roof"

    // A misspelled list mustn't be taken for an empty one.
    misspelled = TestBid { trade: "tops", body: `{"lump_sum":1,"exclude":["sink"]}` }
    expect seal(ann, id, misspelled).status() == 400
  })
}

test "a bid's JSON may take 256 KiB, and a longer one leaves the earlier bid" {
  with_server(() => {
    shop = sign_up("shop")
    id = open_job(shop, small_kitchen)
    cy = invited(shop, id, "cy")
    for (lump_sum, bytes, status) in [(2300, 262_144, 200), (2200, 262_145, 413)] {
      bid = bid_on("install", lump_sum)
      expect seal(cy, id, TestBid { ..bid, body: bid.body.pad_end(bytes) }).status() == status
      expect cy.get("/invitations/{id}/bids/install").json_at("bid.lump_sum") == "2300.00"
    }
  })
}

test "whatever fails while several bid at once, each acknowledged bid is kept" {
  with_server(() => {
    shop = sign_up("shop")
    id = open_job(shop, kitchen)
    bidders = [invited(shop, id, "ann"), invited(shop, id, "bo"), invited(shop, id, "cy")]
    replies =
      simulate(() => tasks.map_index(3, i => seal(bidders[i], id, bid_on("tops", i, includes: []))))
    for i, reply in replies {
      if reply.end is :status(200) {
        expect bidders[i].get("/invitations/{id}/bids/tops").json_at("bid.lump_sum") == "{i}.00"
      }
    }
  })
}

test "a bid that races the closing is either opened or refused" {
  with_server(() => {
    shop = sign_up("shop")
    ann = sign_up("ann")
    deadline = Clock.now() + 10s
    id = post_job(shop, closes_at: "{deadline}").text_at("id")
    _ = invite(shop, id, "ann")
    wait(deadline - Clock.now() - each(0ms, 2ms, 20ms))
    replies = simulate(only: [], () => tasks.map_index(2, i => {
      if i == 0 { return seal(ann, id, slab_bid) }
      while close(shop, id).status() == 409 { wait(1ms) }
      shop.get("/jobs/{id}/bids/tops")
    }))

    expect (replies[0].status(), replies[1].int_at("bids.size")) is (200, 1) | (409, 0)
  })
}

type Sub = ann | bo

type Trade = tops | install

// The first job's deadline is at 10:00, and the second's at 11:00.
type Which = first | second

data Slot { job: Which, trade: Trade, sub: Sub }

type Action = seal(Slot) | withdraw(Slot) | close(Which) | wait_an_hour | crash

type Actions = List<Action> where it.size <= 16

data KeptBid { slot: Slot, lump_sum: Int }

// Checks a closed job against the lump sums that should have been kept. Each bid includes the whole
// of its trade, and no two are equal.
fn expect_results(shop: TestClient, id: Str, kept: [KeptBid]) {
  for trade in Trade.all {
    bids = kept.filter(bid => bid.slot.trade == trade).sorted_by(bid => bid.lump_sum)
    sheet = shop.get("/jobs/{id}/leveling/{trade.name}")
    expect sheet.int_at("bids.size") == bids.size
    for i, KeptBid { slot, lump_sum } in bids {
      expect sheet.text_at("bids.{i}.bidder") == slot.sub.name
      expect sheet.json_at("bids.{i}.adjusted_total") == "{lump_sum}.00"
    }
  }

  for sub in Sub.all {
    trades =
      Trade.all.filter(trade => kept.any(bid => bid.slot.sub == sub and bid.slot.trade == trade))
    expect shop.get("/jobs/{id}").json_at("bidders.{Int(sub)}.trades")
      == json.encode(trades.map(trade => "{trade.name}"))
  }

  for KeptBid { slot, lump_sum } in kept {
    expect choose(shop, id, [pick(slot.sub.name, slot.trade.name)]).json_at("price")
      == "{lump_sum}.00"
  }
}

// The proofs take the bids as given, so this checks that the routes find the right ones.
test "each job ranks and chooses from the last bids that were sealed in time" (actions: Actions) {
  set_time_limit(120s)
  with_server(() => {
    (shop, subs) = (sign_up("shop"), [sign_up("ann"), sign_up("bo")])
    ids = [10, 11].map(at => post_job(shop, closes_at: "2027-03-01T{at}:00:00Z").text_at("id"))
    for id in ids {
      for sub in subs { expect invite(shop, id, sub.name).status() == 204 }
    }

    var kept = Map<Slot, Int>(), hours = 0
    for step, action in actions {
      match action {
        :seal(slot) => {
          Slot { job, trade, sub } = slot
          lump_sum = 100 - step
          status = seal(subs[Int(sub)], ids[Int(job)], bid_on(trade.name, lump_sum)).status()
          expect status == if hours > Int(job) { 409 } else { 200 }
          if status == 200 { kept[slot] = lump_sum }
        }
        :withdraw(slot) => {
          Slot { job, trade, sub } = slot
          status = subs[Int(sub)].delete("/invitations/{ids[Int(job)]}/bids/{trade.name}").status()
          expect status == if hours > Int(job) { 409 } else if kept.has(slot) { 204 } else { 404 }
          if status == 204 { _ = kept.swap_remove(slot) }
        }
        :close(job) => expect close(shop, ids[Int(job)]).status()
          == if hours > Int(job) { 200 } else { 409 }
        :wait_an_hour => {
          wait(hour)
          hours += 1
        }
        :crash => {
          kill()
          start([])
        }
      }
    }

    wait(2h)
    for job in Which.all {
      expect close(shop, ids[Int(job)]).status() == 200
      expect_results(
        shop,
        ids[Int(job)],
        kept.map((slot, lump_sum) => KeptBid { slot, lump_sum }).filter(bid => bid.slot.job == job),
      )
    }
  })
}
