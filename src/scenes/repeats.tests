// Requests that are repeated with an idempotency key.
import server/scenarios { hour, kill, start, wait }
import ../main { with_server }
import ../samples { kitchen, leaf, parent, small_kitchen }
import ./setup { closed_job, open_job }
import ./steps { bid_on, choose, close, override, pick, post_job, sign_up }

with scenarios

test "a job is saved once for each idempotency key, even across a crash" {
  with_server(() => {
    shop = sign_up("shop").with_header("idempotency-key", "k")
    id = post_job(shop).text_at("id")
    kill()
    start([])
    expect post_job(shop).text_at("id") == id
    expect shop.get("/jobs").int_at("jobs.size") == 1
  })
}

test "a repeated choice gets its first reply despite new overrides, until the job is deleted" {
  with_server(() => {
    shop = sign_up("shop")
    id = closed_job(shop, small_kitchen, [("cy", bid_on("install", 2300))])
    (repeating, picks) = (shop.with_header("idempotency-key", "k"), [pick("cy", "install")])
    first = choose(repeating, id, picks)
    expect first.json_at("total") == "5500.00"

    expect override(shop, id, [("sink", "250")]).status() == 200
    expect choose(repeating, id, picks).body == first.body
    expect shop.get("/jobs/{id}/choice").json_at("total") == "5550.00"

    expect shop.delete("/jobs/{id}").status() == 204
    expect choose(repeating, id, picks).status() == 404
  })
}

test "a large reply isn't kept for a repeat, since no quota would count it" {
  with_server(() => {
    shop = sign_up("shop")
    trade = parent("all", "All", List.filled_by(499, i => leaf("{i}", "Leaf", 1)))
    id = closed_job(shop, [trade])
    repeating = shop.with_header("idempotency-key", "k")
    report = choose(repeating, id, [])
    expect choose(repeating, id, []).text_at("error") == "already_done"
    expect shop.get("/jobs/{id}/choice").body == report.body
  })
}

test "a member may use 10,000 idempotency keys a day, and no more" {
  set_time_limit(5m)
  with_server(() => {
    (shop, other) = (sign_up("shop"), sign_up("other"))
    ids = [shop, other].map(each => open_job(each, kitchen))
    wait(hour)
    for i in 0..10_000 {
      expect close(shop.with_header("idempotency-key", "{i}"), ids[0]).status() == 200
    }

    expect close(shop.with_header("idempotency-key", "10000"), ids[0]).status() == 429
    expect close(shop.with_header("idempotency-key", "0"), ids[0]).status() == 200
    expect close(shop, ids[0]).status() == 200
    expect close(other.with_header("idempotency-key", "10000"), ids[1]).status() == 200
  })
}
