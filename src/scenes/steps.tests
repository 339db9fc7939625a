// The requests that the scenes send, and the jobs and bids that they share.
import json
import server/scenarios { anonymous, as_user, hour, Reply, TestClient, wait }
import ../choice
import ../comparison
import ../money { Money }
import ../samples

pub fn login_for(name: Str) -> Text {
  json.object().put("name", name).put("password", "a long password").finish()
}

pub fn join(name: Str) -> Reply { anonymous().post("/join", login_for(name)) }

pub fn sign_up(name: Str) -> TestClient {
  as_user(name).with_login(anonymous().post("/join", "name={name}&password={name}+password", :form))
}

pub fn log_in(name: Str) -> TestClient {
  as_user(name)
    .with_login(anonymous().post("/login", "name={name}&password={name}+password", :form))
}

pub fn raw(text: Str) -> json.RawJson {
  json.try_decode<json.RawJson>(text) else panic("it isn't JSON")
}

pub fn post_job(
  shop: TestClient,
  title: Str = "Kitchen",
  closes_at: Str = "2027-03-01T10:00:00Z",
  tasks_json: Str = samples.kitchen_json,
) -> Reply {
  terms = json.object().put("title", title).put("closes_at", closes_at)
  shop.post("/jobs", terms.put("tasks", raw(tasks_json)).finish())
}

pub fn invite(shop: TestClient, id: Str, name: Str) -> Reply {
  shop.post("/jobs/{id}/bidders", json.object().put("name", name).finish())
}

// Signs up a subcontractor, and invites them.
pub fn invited(shop: TestClient, id: Str, name: Str) -> TestClient {
  bidder = sign_up(name)
  expect invite(shop, id, name).status() == 204
  bidder
}

pub fn seal(bidder: TestClient, id: Str, bid: Str, trade: Str = "tops") -> Reply {
  bidder.put("/invitations/{id}/bids/{trade}", bid)
}

pub fn close(shop: TestClient, id: Str) -> Reply { shop.post("/jobs/{id}/close", "") }

pub fn choose(shop: TestClient, id: Str, picks: [Str]) -> Reply {
  shop.put("/jobs/{id}/choice", `{"picks":[` + picks.join(",") + "]}")
}

pub const whole_bid = `{"lump_sum":3500,"includes":[{"task":"tops"},{"task":"sink","price":180}]}`

pub const slab_bid = `{"lump_sum":3200,"includes":[{"task":"slab"}],"excludes":["sink"]}`

pub const extra_bid = `{"lump_sum":3200,"includes":[{"task":"slab"},{"task":"set-tops"}],`
  + `"extras":[{"name":"Sink","task":"sink","price":210.10}]}`

pub const countertops_json = `[{"key":"tops","name":"Countertops","tasks":[`
  + `{"key":"slab","name":"Slab","estimate":3000},`
  + `{"key":"cutouts","name":"Cutouts","tasks":[`
  + `{"key":"sink","name":"Sink cutout","estimate":200},`
  + `{"key":"cooktop","name":"Cooktop cutout","estimate":150}]},`
  + `{"key":"template","name":"Template","estimate":250}]}]`

pub fn priced_tasks(prices: [(Str, Str)]) -> List<Text> {
  prices.map(((task, price)) => json.object().put("task", task).put("price", raw(price)).finish())
}

// A bid that includes the countertops, apart from what it excludes.
pub fn tops_bid(lump_sum: Int, itemized: [(Str, Str)] = [], excludes: [Str] = []) -> Text {
  includes = raw("[" + (priced_tasks(itemized) + [`{"task":"tops"}`]).join(",") + "]")
  json.object()
    .put("lump_sum", lump_sum)
    .put("includes", includes)
    .put("excludes", excludes)
    .finish()
}

// Signs up each bidder, and returns the id of a job that has closed with their bids.
pub fn closed_countertops(shop: TestClient, bids: [(Str, Text)]) -> Text {
  id = post_job(shop, closes_at: "{Clock.now() + 1m}", tasks_json: countertops_json).text_at("id")
  for (name, bid) in bids {
    expect seal(invited(shop, id, name), id, bid).status() == 200
  }

  wait(1m)
  expect close(shop, id).status() == 200
  id
}

// Describes each row of the ranking as "rank bidder total, task amount source, …".
pub fn ranking(shop: TestClient, id: Str) -> List<Text> {
  sheet = json.decode<comparison.Comparison>(shop.get("/jobs/{id}/leveling/tops").body) catch _ {
    panic("it isn't a ranking")
  }

  sheet.bids.map(row => {
    charges = row.adjustments.map(each => ", {each.task} {each.amount} {each.source.name}")
    "{row.rank} {row.bidder} {row.adjusted_total}{charges.join("")}"
  })
}

pub fn override(shop: TestClient, id: Str, prices: [(Str, Str)]) -> Reply {
  shop.put("/jobs/{id}/overrides", overrides_json(prices))
}

pub fn overrides_json(prices: [(Str, Str)]) -> Text {
  `{"overrides":[` + priced_tasks(prices).join(",") + "]}"
}

// Ann has bid on the countertops and Bo on the installation, and both would set the countertops.
pub fn closed_kitchen(shop: TestClient) -> Text {
  id = post_job(shop).text_at("id")
  _ = seal(invited(shop, id, "ann"), id, extra_bid)
  _ = seal(
    invited(shop, id, "bo"),
    id,
    `{"lump_sum":2300,"includes":[{"task":"install"}]}`,
    "install",
  )
  expect choose(shop, id, [ann_pick]).text_at("error") == "sealed"
  wait(hour)
  _ = close(shop, id)
  id
}

pub const ann_pick = `{"bidder":"ann","trade":"tops","extras":["Sink"]}`

pub const bo_pick = `{"bidder":"bo","trade":"install"}`

// The kitchen, with a round estimate for the cooktop, and with `boxes` in place of `hang`.
pub fn plain_kitchen_json() -> Text {
  samples.kitchen_json.replace("150.25", "150").replace(`"hang"`, `"boxes"`)
}

// A bidder's bid, which includes its own trade and has these terms besides.
pub fn trade_bid(
  bidder: Str,
  trade: Str,
  lump_sum: Int,
  includes: [Str] = [],
  itemized: [(Str, Str)] = [],
  excludes: [Str] = [],
  extras: [(Str, Str?, Money)] = [],
) -> (Text, Text, Text) {
  items = ([trade] + includes).map(task => json.object().put("task", task).finish())
  offered = extras.map(((name, task, price)) => {
    extra = json.object().put("name", name).put("price", price)
    (if task is some(key) { extra.put("task", key) } else { extra }).finish()
  })

  bid = json.object()
    .put("lump_sum", lump_sum)
    .put("includes", (items + priced_tasks(itemized)).map(item => raw(item)))
    .put("excludes", excludes)
    .put("extras", offered.map(extra => raw(extra)))
  (bidder, trade, bid.finish())
}

// Signs up each bidder, and returns the id of a job that has their bids. It's due in a minute.
pub fn job_of(shop: TestClient, bids: [(Text, Text, Text)], tasks_json: Str) -> Text {
  id = post_job(shop, closes_at: "{Clock.now() + 1m}", tasks_json: tasks_json).text_at("id")
  for name, own in bids.group_by(bid => bid.0) {
    bidder = invited(shop, id, name)
    for (_, trade, bid) in own { expect seal(bidder, id, bid, trade).status() == 200 }
  }

  id
}

pub fn closed_job_of(
  shop: TestClient,
  bids: [(Text, Text, Text)],
  tasks_json: Str = plain_kitchen_json(),
) -> Text {
  id = job_of(shop, bids, tasks_json)
  wait(1m)
  expect close(shop, id).status() == 200
  id
}

pub fn pick_of(bidder: Str, trade: Str) -> Text {
  json.object().put("bidder", bidder).put("trade", trade).finish()
}

pub fn pick_taking(bidder: Str, trade: Str, extras: [Str]) -> Text {
  json.object().put("bidder", bidder).put("trade", trade).put("extras", extras).finish()
}

// Describes a report as "bidder+extra … total, task amount source, …".
pub fn summary(report_json: Str) -> Text {
  report = json.try_decode<choice.Report>(report_json) else panic("it isn't a report")
  picks = report.picks.map(pick => "{pick.bidder}{pick.extras.map(name => "+{name}").join("")} ")
  charges = report.allowances.map(each => ", {each.task} {each.amount} {each.source.name}")
  "{picks.join("")}{report.total}{charges.join("")}"
}

// Ann would set the countertops, and Cy wouldn't.
pub fn crossing_bids() -> List<(Text, Text, Text)> {
  [
    trade_bid("ann", "tops", 3900, includes: ["set-tops"]),
    trade_bid("bo", "tops", 3600),
    trade_bid("cy", "install", 1900, excludes: ["set-tops"]),
    trade_bid("di", "install", 2400),
  ]
}

pub fn recommend(shop: TestClient, id: Str, only: [Str] = []) -> Reply {
  body = if only.is_empty() { "\{}" } else { `{"only":[` + only.join(",") + "]}" }
  shop.post("/jobs/{id}/recommendations", body)
}

pub fn recommended(shop: TestClient, id: Str, only: [Str] = []) -> List<Text> {
  reply = recommend(shop, id, only)
  expect reply.status() == 200
  List.filled_by(reply.int_at("choices.size"), i => summary(reply.json_at("choices.{i}")))
}

pub const small_kitchen_json = `[{"key":"tops","name":"Countertops","tasks":[`
  + `{"key":"slab","name":"Slab","estimate":3000},`
  + `{"key":"sink","name":"Sink cutout","estimate":200}]},`
  + `{"key":"install","name":"Installation","estimate":2400}]`

// Cy would install, and offers all of the countertops too.
pub fn tops_as_extra_bid() -> (Text, Text, Text) {
  trade_bid("cy", "install", 2400, extras: [("Tops", "tops", 5000)])
}

pub fn job_with_bid(shop: TestClient, bidder: TestClient, deadline: Moment) -> Text {
  id = post_job(shop, "{shop.name}'s kitchen", "{deadline}").text_at("id")
  _ = invite(shop, id, bidder.name)
  extra = json.object().put("name", "{shop.name} edge").put("price", 1).put("task", "sink").finish()
  terms =
    `"includes":[{"task":"slab","price":8}],"extras":[{"name":"Sealer","price":1},` + extra + "]"
  expect seal(bidder, id, "\{\"lump_sum\":9,{terms}}").status() == 200
  id
}
