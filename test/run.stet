// Runs the largest job that the limits allow through the built server, on real sockets and files.
// It's run in an empty folder, with the program's path in PROGRAM, a free port in PORT, and its
// address in URL.
import exec
import json { Json }
import settings
import tasks
import unix
import web

type Money = Decimal(2)

const top_price: Money = 1_000_000_000
const bidder_count = 100
const leaf_count = 499
const extra_count = 100

data Login is Json { name: Text, password: Text }
data Joined is Json { token: Text }
data Leaf is Json { key: Text, name: Text, estimate: Money }
data Trade is Json { key: Text, name: Text, tasks: List<Leaf> }
data NewJob is Json { title: Text, closes_at: Moment, tasks: List<Trade> }
data Job is Json { id: Text }
data Refusal is Json { error: Text }
data Inclusion is Json { task: Text, price: Money }
data Extra is Json { name: Text, task: Text?, price: Money }
data Bid is Json { lump_sum: Money, includes: List<Inclusion>, extras: List<Extra> }
data Row is Json { rank: Int, adjusted_total: Money, unmentioned: List<Text> }
data Sheet is Json { bids: List<Row> }
data Override is Json { task: Text, price: Money }
data Overrides is Json { overrides: List<Override> }
data Pick is Json { bidder: Text, trade: Text, extras: List<Text> }
data Choice is Json { picks: List<Pick> }
data Finding is Json { task: Text }
data Report is Json { price: Money, gaps: List<Finding>, overlaps: List<Finding>, total: Money }
data BidName is Json { bidder: Text, trade: Text }
data Shortlist is Json { only: List<BidName> }
data Recommended is Json { picks: List<Pick>, total: Money }
data Recommendations is Json { choices: List<Recommended> }

// Starts the server, and waits until it says that it's ready.
fn start() -> exec.Child {
  program = settings.program("PROGRAM") else panic("PROGRAM isn't set")
  options = exec.Start { output: :pipe, error: :inherit, overrides: exec.any_environment() }
  :started(server) = exec.start(program, options) else panic("the server didn't start")
  if Exec.stream(server, :output)?.next() is none { panic("the server didn't start") }
  server
}

fn sign_up(name: Str) -> web.Client {
  url = settings.url("URL") else panic("URL isn't set")
  var api = web.Client { site: web.site(url) }
  joined = api.post_json<Joined>("/join", json.encode(Login { name, password: "a long password" }))
  api.auth = web.bearer_from_secret(copy joined.token, url)
  api
}

fn key(leaf: Int) -> Text { leaf.zero_pad(40) }
fn name(leaf: Int) -> Text { leaf.zero_pad(200) }

// Every bid offers the first leaves as extras, and then itemizes the rest or says nothing of them.
fn largest_bid(is_itemized: Bool) -> Bid {
  extras = List.filled_by(extra_count, i => Extra { name: name(i), task: key(i), price: top_price })
  includes = List.filled_by(if is_itemized { leaf_count - extra_count } else { 0 }, i => {
    Inclusion { task: key(extra_count + i), price: top_price }
  })

  Bid { lump_sum: top_price, includes, extras }
}

type TooLate {}

// Fails with TooLate if the server says that the job's deadline has passed.
fn send_in_time(api: web.Client, method: Str, path: Url, body: Str) -> web.Response {
  request = web.Request { method, body: :bytes("application/json", body) }
  sent = api.send(path, request)
  if sent is :response(reply)
      and not reply.ok()
      and reply.parse_json<Refusal>().error is "bidding_over" | "past_deadline" {
    fail TooLate {}
  }

  sent.require_success(request)
}

fn leaves_from(first: Int, count: Size) -> List<Leaf> {
  List.filled_by(count, i => Leaf { key: key(first + i), name: name(first + i), estimate: 1 })
}

// Adds a job, seals each bidder's bid on every trade, and returns the job's id.
fn job_with_bids(
  shop: web.Client,
  bidders: [web.Client],
  trades: [Trade],
  bid_of: fn(Int) -> Bid,
  closes_at: Moment,
) -> Text {
  new = NewJob { title: name(0), closes_at, tasks: trades }
  id = send_in_time(shop, "POST", "/jobs", json.encode(new)).parse_json<Job>().id
  for i, bidder in bidders {
    invitation = json.object().put("name", "sub{i}").finish()
    _ = send_in_time(shop, "POST", "/jobs/{id}/bidders", invitation)
    bid = json.encode(bid_of(i))
    for trade in trades {
      _ = send_in_time(bidder, "PUT", "/invitations/{id}/bids/{trade.key}", bid)
    }
  }

  id
}

// Returns a job's id, once it has closed with a bid from every bidder. The deadline is a real one,
// so a machine that's too slow to meet it starts another job, with twice the time.
fn closed_job(
  shop: web.Client,
  bidders: [web.Client],
  trades: [Trade],
  bid_of: fn(Int) -> Bid,
  time_to_bid: Duration,
) -> Text {
  closes_at = Clock.now() + time_to_bid
  id = job_with_bids(shop, bidders, trades, bid_of, closes_at) catch TooLate(_) {
    if Clock.now() < closes_at { panic("bidding ended before its deadline") }
    return closed_job(shop, bidders, trades, bid_of, time_to_bid * 2)
  }

  if tasks.sleep(closes_at - Clock.now() + 100ms) is not :woke { panic("the wait was canceled") }
  _ = shop.post("/jobs/{id}/close", :empty)
  id
}

fn check_leveling(shop: web.Client, id: Str) {
  rows = shop.get_json<Sheet>("/jobs/{id}/leveling/all").bids
  if rows.size != bidder_count { panic("a bid is lost") }
  if rows[0].adjusted_total != top_price * (1 + extra_count) { panic("the first total is wrong") }

  last = rows[bidder_count - 1]
  if last.rank != 51 or last.adjusted_total != top_price * (1 + leaf_count) {
    panic("the last row is wrong")
  }

  if last.unmentioned.size != leaf_count - extra_count { panic("a task isn't flagged") }
}

// Overrides every task. The trade's is too low to outweigh its leaves'.
fn check_overrides(shop: web.Client, id: Str) {
  leaves = List.filled_by(leaf_count, i => Override { task: key(i), price: top_price - 1 })
  in_order = [Override { task: "all", price: top_price }] + leaves
  body = json.encode(Overrides { overrides: in_order.reversed() })
  _ = shop.request("/jobs/{id}/overrides", web.Request { method: "PUT", body: :json(body) })
  if shop.get_json<Overrides>("/jobs/{id}/overrides").overrides != in_order {
    panic("the overrides are wrong")
  }

  last = shop.get_json<Sheet>("/jobs/{id}/leveling/all").bids[bidder_count - 1]
  if last.adjusted_total
      != top_price * (1 + extra_count) + (top_price - 1) * (leaf_count - extra_count) {
    panic("the overridden total is wrong")
  }
}

fn check_choice(shop: web.Client, id: Str) {
  extras = List.filled_by(extra_count, i => name(i))
  picks = List.filled_by(bidder_count, i => Pick { bidder: "sub{i}", trade: "all", extras })
  body = json.encode(Choice { picks })
  _ = shop.request("/jobs/{id}/choice", web.Request { method: "PUT", body: :json(body) })
  report = shop.get_json<Report>("/jobs/{id}/choice")
  if report.price != top_price * (bidder_count * (1 + extra_count)) { panic("the price is wrong") }
  if report.total != report.price { panic("the total is wrong") }
  if not report.gaps.is_empty() or report.overlaps.size != leaf_count {
    panic("the findings are wrong")
  }
}

const trade_count = 20
const leaves_per_trade = 24

// Every bid offers the first leaves as extras, and itemizes all but the last of the rest. The
// bidders with lower numbers ask less for the lump sum, and more for the extras.
fn spanning_bid(bidder: Int) -> Bid {
  var bid = largest_bid(is_itemized: true)
  bid.includes.truncate(trade_count * leaves_per_trade - extra_count - 1)
  bid.lump_sum = 1_000 + Money(bidder)
  for edit item in bid.includes { item.price = 1 }
  for i, edit extra in bid.extras {
    extra.name = "🪵".repeat(198) + i.zero_pad(2)
    extra.price = if bidder == 0 { 2 } else { 1 }
  }

  bid
}

// Every extra is a deduction. Only the last bidder's take off the whole lump sum.
fn discounted_bid(bidder: Int) -> Bid {
  var bid = spanning_bid(bidder)
  bid.lump_sum = top_price
  for edit extra in bid.extras {
    extra.task = none
    extra.price = if bidder == bidder_count - 1 { -10_000_000 } else { -1 }
  }

  bid
}

// The last ten bidders offer deductions.
const first_discounter = bidder_count - 10

// All 100 bidders bid on all 20 trades, which is more than a request can hold in memory at once.
fn spanning_job(shop: web.Client, bidders: [web.Client]) -> Text {
  trades = List.filled_by(trade_count, i => {
    Trade { key: "t{i}", name: "Trade", tasks: leaves_from(i * leaves_per_trade, leaves_per_trade) }
  })

  closed_job(shop, bidders, trades, i => {
    if i < first_discounter { spanning_bid(i) } else { discounted_bid(i) }
  }, time_to_bid: 24s)
}

// The first five trades have ten bids each, and the rest have one, which makes 100,000.
fn largest_search(shop: web.Client, id: Str, first_bidder: Int) -> Recommendations {
  var only = List<BidName>()
  for at in 0..trade_count {
    for i in 0..if at < 5 { 10 } else { 1 } {
      only.push(BidName { bidder: "sub{first_bidder + i}", trade: "t{at}" })
    }
  }

  timed_search(shop, id, only)
}

fn timed_search(shop: web.Client, id: Str, only: [BidName]) -> Recommendations {
  asked_at = Clock.monotonic()
  found =
    shop.post_json<Recommendations>("/jobs/{id}/recommendations", json.encode(Shortlist { only }))
  if Clock.monotonic() - asked_at > 5s { panic("the recommendations took over five seconds") }
  found
}

fn check_recommendations(shop: web.Client, id: Str) {
  found = largest_search(shop, id, first_bidder: 0)

  // Any one bid from sub1 brings the cheaper extras. The last leaf is charged its estimate.
  total: Money = trade_count * 1_000 + 1 + extra_count + 1
  if found.choices.map(choice => choice.total) != [total; 5] { panic("a total is wrong") }
  picks = found.choices[0].picks
  if picks[4].bidder != "sub1" or picks[4].extras.size != extra_count {
    panic("the first recommendation is wrong")
  }

  body = json.encode(Choice { picks })
  _ = shop.request("/jobs/{id}/choice", web.Request { method: "PUT", body: :json(body) })
  if shop.get_json<Report>("/jobs/{id}/choice").total != total { panic("the choice is wrong") }
}

// The search takes none of the deductions, and a choice of the last bidder's takes them all.
fn check_deductions(shop: web.Client, id: Str) {
  first = largest_search(shop, id, first_discounter).choices[0]
  if first.picks.any(pick => not pick.extras.is_empty()) { panic("a deduction is taken") }

  last = bidder_count - 1
  extras = discounted_bid(last).extras.map(extra => extra.name)
  picks = List.filled_by(trade_count, i => Pick { bidder: "sub{last}", trade: "t{i}", extras })
  body = json.encode(Choice { picks })
  _ = shop.request("/jobs/{id}/choice", web.Request { method: "PUT", body: :json(body) })
  report = shop.get_json<Report>("/jobs/{id}/choice")
  if report.price != 0 { panic("the price is wrong") }
  if first.total != report.total + top_price * trade_count { panic("a total is wrong") }
}

// Nine bidders offer all five trades as extras, so any of 100,000 combinations with a bid in it is
// allowed. The other 91 bid for no work, and don't count.
fn check_going_without(shop: web.Client, bidders: [web.Client]) {
  trades =
    List.filled_by(5, i => Trade { key: "t{i}", name: "Trade", tasks: leaves_from(i * 99, 99) })
  extras = trades.map(trade => Extra { name: trade.key, task: trade.key, price: 10 })
  id = closed_job(shop, bidders, trades, i => {
    if i < 9 {
      Bid { lump_sum: 1_000, includes: [], extras }
    } else {
      Bid { lump_sum: 0, includes: [], extras: [] }
    }
  }, time_to_bid: 2s)

  first = timed_search(shop, id, only: []).choices[0]
  if first.picks.map(pick => pick.extras.size) != [5] or first.total != 1_050 {
    panic("one bid with its extras isn't first")
  }
}

// One member seals the largest bids until they're refused, which mustn't stop anyone else.
fn check_quota(shop: web.Client, honest: web.Client) {
  hoarder = sign_up("hoarder")
  leaves = List.filled_by(extra_count, i => Leaf { key: key(i), name: "Leaf", estimate: 1 })
  trades =
    List.filled_by(20, i => Trade { key: "t{i}", name: "Trade", tasks: leaves[5 * i..5 * i + 5] })
  job = json.encode(NewJob { title: "Hoard", closes_at: Clock.now() + 24h, tasks: trades })
  var bid = largest_bid(is_itemized: false)
  for i, edit extra in bid.extras { extra.name = "🪵".repeat(198) + i.zero_pad(2) }
  request = web.Request { method: "PUT", body: :json(json.encode(bid)) }

  // Each job's bids have 1.6 MB of names.
  for count in 0..70 {
    id = shop.post_json<Job>("/jobs", job).id
    for bidder in ["hoarder", "sub0"] {
      _ = shop.post("/jobs/{id}/bidders", :json(json.object().put("name", bidder).finish()))
    }

    for trade in trades {
      sent = hoarder.send("/invitations/{id}/bids/{trade.key}", request)
      if count >= 50 and sent is :response(reply) and reply.status == 409 {
        _ = honest.request("/invitations/{id}/bids/{trade.key}", request)
        return
      }

      _ = sent.require_success(request)
    }
  }

  panic("one member has stored over 100 MB")
}

fn main() {
  var server = start()
  shop = sign_up("shop")
  var bidders = List<web.Client>()
  for i in 0..bidder_count { bidders.push(sign_up("sub{i}")) }

  // No machine meets the first deadline, so every run also tests starting again.
  all = Trade { key: "all", name: "All", tasks: leaves_from(0, leaf_count) }
  id = closed_job(shop, bidders, [all], i => largest_bid(i % 2 == 0), time_to_bid: 50ms)

  // The bids are really on the disk.
  _ = exec.stop(server, :kill, 0s)
  server = start()
  _ = shop.get("/jobs/{id}/bids/all")
  check_leveling(shop, id)
  check_overrides(shop, id)
  check_choice(shop, id)
  _ = shop.request("/jobs/{id}", web.Request { method: "DELETE" })

  spanning = spanning_job(shop, bidders)
  check_recommendations(shop, spanning)
  check_deductions(shop, spanning)
  _ = shop.request("/jobs/{spanning}", web.Request { method: "DELETE" })
  check_going_without(shop, bidders)
  check_quota(shop, bidders[0])

  // On Windows, :term is a kill.
  stopped = exec.stop(server, :term, 10s)
  if stopped is not :exited(0) and Process.system() is not :windows {
    panic("the server didn't stop cleanly")
  }
}
