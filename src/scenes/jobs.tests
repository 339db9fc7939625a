// Adding, reading, closing and deleting a job, and inviting its bidders.
import server/scenarios { anonymous, hour, move_clock, wait }
import ../main { with_server }
import ../samples { kitchen, small_kitchen }
import ./setup { ann_pick, closed_job, invited, open_job, overlapping_bids, slab_bid }
import ./steps { choose, close, invite, log_in, post_job, seal, sign_up }

with scenarios

test "a job needs a member, a title and a deadline that's still to come" {
  with_server(() => {
    shop = sign_up("shop")
    expect post_job(anonymous()).status() == 401
    expect post_job(shop, title: " ").status() == 400
    expect post_job(shop, closes_at: "2027-03-01T09:00:00Z").text_at("error") == "past_deadline"
    expect post_job(shop, closes_at: "9999-12-31T23:59:59Z").status() == 201
  })
}

test "a deadline is one that can be sent back as RFC 3339 in UTC" {
  with_server(() => {
    shop = sign_up("shop")
    for closes_at in ["9999-12-31T23:59:59-05:00", "9999-12-31T23:59:60Z"] {
      expect post_job(shop, closes_at: closes_at).text_at("error") == "far_deadline"
    }

    last = "9999-12-31T23:59:59.999999Z"
    expect post_job(shop, closes_at: last).text_at("closes_at") == last
  })
}

test "an amount is in whole cents, and from 0 to a billion" {
  with_server(() => {
    shop = sign_up("shop")
    for (amount, status) in [
      ("0", 201),
      ("1000000000", 201),
      ("1000000000.01", 400),
      ("-1", 400),
      ("1.005", 400),
    ] {
      task = `{"key":"a","name":"A","estimate":` + amount + "}"
      body = `{"title":"T","closes_at":"2028-01-01T00:00:00Z","tasks":[` + task + "]}"
      expect shop.post("/jobs", body).status() == status
    }
  })
}

test "an estimator reads back the tasks, and lists jobs a page at a time" {
  with_server(() => {
    shop = sign_up("shop")
    id = open_job(shop, kitchen)
    expect shop.get("/jobs/{id}").json_at("tasks.4")
      == `{"key":"cooktop","name":"Cooktop cutout","parent":"cutouts","estimate":150.25}`
    expect sign_up("ann").get("/jobs/{id}").status() == 404

    _ = post_job(shop, "Vanity")
    next = shop.get("/jobs?limit=1").text_at("next")
    expect shop.get("/jobs?from={next}").text_at("jobs.0.title") == "Vanity"
  })
}

test "each list of jobs has pages of 1 to 200, and a `from` that's no `next` gives the first" {
  with_server(() => {
    shop = sign_up("shop")
    id = open_job(shop, small_kitchen)
    for (member, path) in [(shop, "/jobs"), (invited(shop, id, "ann"), "/invitations")] {
      first = member.get(path)
      expect first.text_at("jobs.0.id") == id
        and member.get("{path}?from=nonsense").body == first.body
      for (limit, status) in [(0, 400), (1, 200), (200, 200), (201, 400)] {
        expect member.get("{path}?limit={limit}").status() == status
      }
    }
  })
}

test "an invited bidder sees the tasks without their estimates, and nobody else does" {
  with_server(() => {
    shop = sign_up("shop")
    id = open_job(shop, kitchen)
    (ann, bo) = (invited(shop, id, "ann"), sign_up("bo"))
    expect ann.get("/invitations").text_at("jobs.0.id") == id
    expect ann.get("/invitations/{id}").json_at("tasks.1")
      == `{"key":"slab","name":"Slab","parent":"tops"}`
    expect ann.get("/jobs/{id}").status() == 404
    expect invite(ann, id, "bo").status() == 404
    expect bo.get("/invitations").int_at("jobs.size") == 0
    expect bo.get("/invitations/{id}").status() == 404
  })
}

test "an invitation is for another member, once, and before the deadline" {
  with_server(() => {
    shop = sign_up("shop")
    id = open_job(shop, kitchen)
    _ = invited(shop, id, "ann")
    expect invite(shop, id, "ANN").status() == 204
    expect shop.get("/jobs/{id}").int_at("bidders.size") == 1
    expect invite(shop, id, "nobody").text_at("error") == "unknown_member"
    expect invite(shop, id, "shop").text_at("error") == "own_job"
    wait(hour)
    expect invite(shop, id, "ann").text_at("error") == "bidding_over"
  })
}

test "bids are opened only to the estimator, who can't close early" {
  with_server(() => {
    shop = sign_up("shop")
    id = open_job(shop, kitchen)
    ann = invited(shop, id, "ann")
    _ = seal(ann, id, slab_bid)
    expect close(shop, id).text_at("error") == "still_open"
    wait(hour)
    expect shop.get("/jobs/{id}/bids/tops").text_at("error") == "sealed"
    expect close(ann, id).status() == 404
    for _ in 0..2 { expect close(shop, id).json_at("is_closed") == "true" }
    expect shop.get("/jobs/{id}/bids/tops").json_at("bids.0.bid.excludes") == `["sink"]`
    expect shop.get("/jobs/{id}/bids/install").int_at("bids.size") == 0
    expect shop.get("/jobs/{id}/bids/slab").status() == 404
    expect ann.get("/jobs/{id}/bids/tops").status() == 404
  })
}

test "setting the clock back doesn't reopen a closed job" {
  with_server(() => {
    shop = sign_up("shop")
    id = open_job(shop, kitchen)
    ann = invited(shop, id, "ann")
    wait(hour)
    _ = close(shop, id)
    move_clock(-30m)
    expect seal(ann, id, slab_bid).text_at("error") == "bidding_over"
    expect close(shop, id).status() == 200
  })
}

test "only its estimator deletes a job, which takes its invitations and bids and no others" {
  with_server(() => {
    shop = sign_up("shop")
    id = closed_job(shop, kitchen, overlapping_bids)
    _ = choose(shop, id, [ann_pick])
    ann = log_in("ann")
    other = open_job(shop, kitchen)
    _ = invite(shop, other, "ann")
    _ = seal(ann, other, slab_bid)
    expect ann.delete("/jobs/{id}").status() == 404
    expect shop.delete("/jobs/{id}").status() == 204
    expect shop.get("/jobs/{id}").status() == 404
    expect ann.get("/invitations/{id}/bids/tops").status() == 404
    expect ann.get("/invitations").int_at("jobs.size") == 1
    expect ann.get("/invitations/{other}/bids/tops").status() == 200
  })
}
