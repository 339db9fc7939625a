// Signing up, with or without a join code, and logging in and out.
import sim
import server/scenarios { anonymous, as_user, kill, start, wait }
import ../main { with_server }
import ../samples { kitchen }
import ./setup { open_job, whole_bid }
import ./steps { choose, close, invite, log_in, pick, post_join, post_login, seal, sign_up }

with scenarios

test "a name and a password may be sent as a form" {
  with_server(() => {
    for path in ["/join", "/login"] {
      reply = anonymous().post(path, "name=ann&password=ann+password", :form)
      expect as_user("ann").with_login(reply).get("/jobs").status() == 200
    }
  })
}

test "logging out ends just that token's session, for good" {
  with_server(() => {
    (first, second) = (sign_up("ann"), log_in("ann"))
    expect first.post("/logout", "").status() == 204
    for _ in 0..2 {
      expect first.get("/invitations").status() == 401
        and second.get("/invitations").status() == 200
      kill()
      start([])
    }
  })
}

test "nobody signs up as an email address, which no shop could invite" {
  with_server(() => {
    expect post_join("ann@stone.example").text_at("error") == "bad_name"
    expect post_login("ann@stone.example").status() == 401
  })
}

// Signing up, inviting and choosing each have their own rule for a name.
test "whoever can sign up can be invited, bid and be chosen" (_seed: u64) {
  pieces = ["Ann", "stone.example", "@", " ", "&", "/", "'", "İ", "e\u{301}", "石", "\u{3000}"]
  name = List.filled_by(1 + Sim.below(4), _ => pieces[Sim.below(pieces.size)]).join("")
  with_server(() => {
    joined = post_join(name)
    if joined.status() == 400 and joined.text_at("error") == "bad_name" { return }

    shop = sign_up("shop")
    id = open_job(shop, kitchen, due_in: 5s)
    expect invite(shop, id, name).status() == 204
    expect seal(as_user("sub").with_login(joined), id, whole_bid).status() == 200
    wait(5s)
    _ = close(shop, id)
    ranked = shop.get("/jobs/{id}/leveling/tops").text_at("bids.0.bidder")
    expect choose(shop, id, [pick(ranked, "tops")]).json_at("price") == "3500.00"
  })
}

test "with a join code, signing up needs exactly that, and logging in needs none" {
  with_server(() => {
    expect post_join("ann").status() == 200
    since = scenarios.checkpoint()
    start(["JOIN_CODE=oak-42"])
    wrong_codes = [
      `"OAK-42"`,
      `"oak-4"`,
      `"oak-42 "`,
      `" oak-42"`,
      `"oak-42\u0000"`,
      `""`,
      "null",
      "42",
      `["oak-42"]`,
    ]
    refusals = [post_join("bo"), post_join("ann"), anonymous().post("/join", "\{")]
    for refusal in wrong_codes.map(code => post_join("bo", code)) + refusals {
      expect refusal.status() == 403 and refusal.text_at("error") == "bad_code"
      expect not refusal.contains("oak-42")
    }

    expect post_login("bo").status() == 401
    joined = post_join("bo", `"oak-42"`)
    expect joined.text_at("name") == "bo" and not joined.contains("oak-42")
    expect as_user("bo").with_login(joined).get("/jobs").status() == 200
    expect anonymous().post("/join", "name=cy&password=a+long+password&code=oak-42", :form).status()
      == 200
    expect post_join("ann", `"oak-42"`).status() == 409
    expect post_login("ann").status() == 200
    expect not since.was_logged("oak-42") and scenarios.count_files_containing("oak-42") == 0
  })
}

test "without a join code, or with an empty one, anyone may sign up" {
  with_server(() => {
    expect post_join("ann", `"anything"`).status() == 200
    start(["JOIN_CODE="])
    expect post_join("bo").status() == 200 and post_join("cy", "42").status() == 200
  })
}
