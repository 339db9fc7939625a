import ./money { Price }
import ./overrides { Override, Overrides }
import ./samples

// Levels the first bid for the countertops, and describes it as "task=amount … total".
fn leveled(bids: [Str], overridden: [(work.TaskKey, Price)] = []) -> Text {
  (tree, estimates) = samples.flat_kitchen()
  offers = bids.map(text => samples.bid(text).offer(tree))
  list = Overrides { overrides: overridden.map(((task, price)) => Override { task, price }) }
  found = level(tree, 0, offers[0], stand_ins.for_each_task(tree, estimates, list, offers))
  charges = found.adjustments.map(each => "{tree.tasks[each.task].key}={each.amount()} ")
  "{charges.join("")}{found.adjusted_total}"
}

const rival = `{"lump_sum":4000,"includes":[{"task":"tops"},{"task":"cutouts","price":360},{"task":"sink","price":190}]}`

test "a complete bid isn't adjusted" { expect leveled([rival]) == "4000.00" }

test "a bid that mentions nothing is charged for all of its trade, and no other" {
  expect leveled([`{"lump_sum":0.01}`]) == "slab=3000.00 sink=200.00 cooktop=150.25 3350.26"
}

test "a parent that's wholly left out is charged in place of its children" {
  bid = `{"lump_sum":3000,"includes":[{"task":"slab"}],"excludes":["sink"]}`
  expect leveled([bid, rival]) == "cutouts=360.00 3360.00"
}

test "a parent's figure that's less than its children's sum gives way to them" {
  bid = `{"lump_sum":3000,"includes":[{"task":"slab"}]}`
  expect leveled([bid, rival.replace("360", "340.24")]) == "sink=190.00 cooktop=150.25 3340.25"
  expect leveled([bid, rival.replace("360", "340.25")]) == "cutouts=340.25 3340.25"
}

test "a bidder's own extra for a parent is charged, however low it is" {
  bid = `{"lump_sum":3000,"includes":[{"task":"slab"}],"extras":[{"name":"C","task":"cutouts","price":5}]}`
  expect leveled([bid, rival]) == "cutouts=5.00 3005.00"
}

test "a parent that's partly included is charged only for the rest" {
  bid = `{"lump_sum":3000,"includes":[{"task":"tops"}],"excludes":["sink"]}`
  expect leveled([bid, rival]) == "sink=190.00 3190.00"
}

test "including a parent means nothing if each of its children is excluded" {
  bid = `{"lump_sum":3000,"includes":[{"task":"slab"},{"task":"cutouts","price":5}],"excludes":["sink","cooktop"]}`
  expect leveled([bid, rival]) == "cutouts=360.00 3360.00"
}

test "a bidder's own extra comes before any stand-in, even one for its parent" {
  bid = `{"lump_sum":3000,"includes":[{"task":"slab"}],"extras":[{"name":"S","task":"sink","price":250}]}`
  expect leveled([bid, rival]) == "sink=250.00 cooktop=150.25 3400.25"
}

test "an override takes the place of a median or an estimate, and not of the bidder's own extra" {
  bid = `{"lump_sum":3000,"extras":[{"name":"S","task":"slab","price":250}]}`
  expect leveled([bid, rival], [("slab", 1), ("sink", 0), ("cooktop", 400)])
    == "slab=250.00 sink=0.00 cooktop=400.00 3650.00"
}

test "an override on a parent is its figure, and is compared with its children" {
  bid = `{"lump_sum":3000,"includes":[{"task":"slab"}]}`
  expect leveled([bid], [("cutouts", 350.25)]) == "cutouts=350.25 3350.25"
  expect leveled([bid, rival], [("cutouts", 0)]) == "sink=190.00 cooktop=150.25 3340.25"
  expect leveled([bid], [("cutouts", 0), ("sink", 0), ("cooktop", 0)]) == "cutouts=0.00 3000.00"
}

test "overrides at any depth under a parent outweigh a rival's figure, if they cover its leaves" {
  bids = [`{"lump_sum":1}`, `{"lump_sum":9000,"includes":[{"task":"tops","price":9000}]}`]
  expect leveled(bids, [("slab", 1), ("sink", 2)]) == "tops=9000.00 9001.00"
  expect leveled(bids, [("slab", 1), ("sink", 2), ("cooktop", 0)])
    == "slab=1.00 sink=2.00 cooktop=0.00 4.00"
  expect leveled(bids, [("slab", 1), ("cutouts", 400)]) == "slab=1.00 cutouts=400.00 402.00"

  // An override that gives way to its own children still covers them.
  expect leveled(bids, [("slab", 1), ("cutouts", 0)])
    == "slab=1.00 sink=200.00 cooktop=150.25 352.25"
}

test "other trades' work and unlisted extras don't change the total" {
  bid = `{"lump_sum":3000,"includes":[{"task":"tops"},{"task":"set-tops","price":500}],"extras":[{"name":"Edge","price":9}]}`
  expect leveled([bid, rival]) == "3000.00"
}

test "equal totals share a rank" {
  expect rank([5, 3, 5, 7, 3.01]).map(place => (place.entry, place.rank))
    == [(1, 1), (4, 2), (0, 3), (2, 3), (3, 5)]
  expect rank([]).is_empty()
}
