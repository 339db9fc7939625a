// The requests that the scenes send, and short descriptions of the replies.
import json
import server/scenarios { anonymous, as_user, Reply, TestClient }
import ../comparison
import ../money { Money }
import ../reports
import ../samples { kitchen, raw }

fn credentials(name: Str) -> json.Writer {
  json.object().put("name", name).put("password", "a long password for {name}")
}

// `code_json` is sent as it is, so it needn't be a string.
pub fn post_join(name: Str, code_json: Str? = none) -> Reply {
  body = if code_json is some(code) {
    credentials(name).put("code", raw(code))
  } else {
    credentials(name)
  }

  anonymous().post("/join", body.finish())
}

pub fn post_login(name: Str) -> Reply { anonymous().post("/login", credentials(name).finish()) }

pub fn sign_up(name: Str) -> TestClient { as_user(name).with_login(post_join(name)) }
pub fn log_in(name: Str) -> TestClient { as_user(name).with_login(post_login(name)) }

pub fn post_job(
  shop: TestClient,
  title: Str = "Kitchen",
  closes_at: Str = "2027-03-01T10:00:00Z",
  trades: [Text] = kitchen,
) -> Reply {
  terms = json.object().put("title", title).put("closes_at", closes_at)
  shop.post("/jobs", terms.put("tasks", trades.map(trade => raw(trade))).finish())
}

pub fn invite(shop: TestClient, id: Str, name: Str) -> Reply {
  shop.post("/jobs/{id}/bidders", json.object().put("name", name).finish())
}

pub data TestBid { trade: Text, body: Text }

// The bid includes its own trade, unless it's given `includes`, and also what's `itemized`. Each
// extra is a name, a task and a price.
pub fn bid_on(
  trade: Str,
  lump_sum: Int,
  includes: List<Str>? = none,
  itemized: [(Str, Str)] = [],
  excludes: [Str] = [],
  extras: [(Str, Str?, Money)] = [],
) -> TestBid {
  items = (includes else [trade]).map(task => raw(json.object().put("task", task).finish()))
  offered = extras.map(((name, task, price)) => {
    extra = json.object().put("name", name).put("price", price)
    raw((if task is some(key) { extra.put("task", key) } else { extra }).finish())
  })

  body = json.object()
    .put("lump_sum", lump_sum)
    .put("includes", items + priced_tasks(itemized))
    .put("excludes", excludes)
    .put("extras", offered)
  TestBid { trade, body: body.finish() }
}

// Each price is sent as it's written, so it needn't be a valid one.
fn priced_tasks(prices: [(Str, Str)]) -> List<json.RawJson> {
  prices.map(
    ((task, price)) => raw(json.object().put("task", task).put("price", raw(price)).finish())
  )
}

pub fn seal(bidder: TestClient, id: Str, bid: TestBid) -> Reply {
  bidder.put("/invitations/{id}/bids/{bid.trade}", bid.body)
}

pub fn close(shop: TestClient, id: Str) -> Reply { shop.post("/jobs/{id}/close", "") }

pub fn overrides_json(prices: [(Str, Str)]) -> Text {
  json.object().put("overrides", priced_tasks(prices)).finish()
}

pub fn override(shop: TestClient, id: Str, prices: [(Str, Str)]) -> Reply {
  shop.put("/jobs/{id}/overrides", overrides_json(prices))
}

// With no extras, this also names a bid in a shortlist.
pub fn pick(bidder: Str, trade: Str, extras: [Str] = []) -> Text {
  name = json.object().put("bidder", bidder).put("trade", trade)
  (if extras.is_empty() { name } else { name.put("extras", extras) }).finish()
}

pub fn choose(shop: TestClient, id: Str, picks: [Str]) -> Reply {
  shop.put("/jobs/{id}/choice", `{"picks":[` + picks.join(",") + "]}")
}

pub fn recommend(shop: TestClient, id: Str, only: [Str] = []) -> Reply {
  body = if only.is_empty() { "\{}" } else { `{"only":[` + only.join(",") + "]}" }
  shop.post("/jobs/{id}/recommendations", body)
}

// Describes each row of the ranking as "rank bidder total, task amount source, …".
pub fn ranking(shop: TestClient, id: Str) -> List<Text> {
  sheet = json.decode<comparison.Comparison>(shop.get("/jobs/{id}/leveling/tops").body) catch _ {
    panic("it isn't a ranking")
  }

  sheet.bids.map(row => {
    charges = row.adjustments.map(each => ", {each.task} {each.amount} {each.source.name}")
    "{row.rank} {row.bidder} {row.adjusted_total}{charges.join("")}"
  })
}

// Describes a report as "bidder+extra … total, task amount source, …".
pub fn summary(report_json: Str) -> Text {
  report = json.try_decode<reports.Report>(report_json) else panic("it isn't a report")
  picks = report.picks.map(pick => "{pick.bidder}{pick.extras.map(name => "+{name}").join("")} ")
  charges = report.allowances.map(each => ", {each.task} {each.amount} {each.source.name}")
  "{picks.join("")}{report.total}{charges.join("")}"
}

pub fn recommended(shop: TestClient, id: Str, only: [Str] = []) -> List<Text> {
  reply = recommend(shop, id, only)
  expect reply.status() == 200
  List.filled_by(reply.int_at("choices.size"), i => summary(reply.json_at("choices.{i}")))
}
