// Requests that are repeated with an idempotency key.
import server/scenarios { hour, kill, start, wait }
import ../main { with_server }
import ../samples { kitchen, leaf, parent }
import ./setup { closed_job, open_job }
import ./steps { choose, close, post_job, sign_up }

with scenarios

test "a job is saved once for each idempotency key, even across a crash" {
  with_server(() => {
    shop = sign_up("shop").with_header("idempotency-key", "k")
    id = post_job(shop).text_at("id")
    kill()
    start([])
    expect post_job(shop).text_at("id") == id
    expect shop.get("/jobs").int_at("jobs.size") == 1
  })
}

test "a large reply isn't kept for a repeat, since no quota would count it" {
  with_server(() => {
    shop = sign_up("shop")
    trade = parent("all", "All", List.filled_by(499, i => leaf("{i}", "Leaf", 1)))
    id = closed_job(shop, [trade])
    repeating = shop.with_header("idempotency-key", "k")
    report = choose(repeating, id, [])
    expect choose(repeating, id, []).text_at("error") == "already_done"
    expect shop.get("/jobs/{id}/choice").body == report.body
  })
}

test "a member may use 10,000 idempotency keys a day, and no more" {
  set_time_limit(5m)
  with_server(() => {
    (shop, other) = (sign_up("shop"), sign_up("other"))
    ids = [shop, other].map(each => open_job(each, kitchen))
    wait(hour)
    for i in 0..10_000 {
      expect close(shop.with_header("idempotency-key", "{i}"), ids[0]).status() == 200
    }

    expect close(shop.with_header("idempotency-key", "10000"), ids[0]).status() == 429
    expect close(shop.with_header("idempotency-key", "0"), ids[0]).status() == 200
    expect close(shop, ids[0]).status() == 200
    expect close(other.with_header("idempotency-key", "10000"), ids[1]).status() == 200
  })
}
