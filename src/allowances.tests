import ./bid { Bid, Extra, Inclusion }
import ./money { Price }
import ./overrides { Override, Overrides }
import ./samples
import ./supply { pool_purchases }
import ./work { TaskKey }

// A bid that includes the slab, the installation and `more`, and offers these extras.
fn offering(extras: [(TaskKey, Price)], more: [TaskKey] = []) -> Bid {
  included: List<TaskKey> = ["slab", "install"]
  Bid {
    lump_sum: 1,
    includes: (included + more).map(task => Inclusion { task }),
    extras: extras.map(((task, price)) => Extra { name: task, task, price }),
  }
}

// Describes the allowances for buying all of the bids, as "task=amount …".
fn charged(bids: [Bid], overridden: [(TaskKey, Price)] = []) -> Text {
  (tree, estimates) = samples.flat_kitchen()
  list = Overrides { overrides: overridden.map(((task, price)) => Override { task, price }) }
  stand_ins = stand_ins.for_each_task(tree, estimates, list, [])
  supplies = pool_purchases(tree, bids.filter_map(each => each.purchase(tree, [])))
  found = for_gaps(tree, supplies, stand_ins)
  expect found.sum(each => each.amount())
    == shortfall(tree, supplies, stand_ins, 0, stand_ins.size).cost
  found.map(each => "{tree.tasks[each.task].key}={each.amount()}").join(" ")
}

test "with nothing bought, every trade is charged" {
  expect charged([]) == "slab=3000.00 sink=200.00 cooktop=150.25 hang=1800.00 set-tops=600.00"
}

test "a gap is charged the cheapest extra for it, even if its stand-in is less" {
  expect charged([offering([("sink", 900)]), offering([("sink", 800)])])
    == "sink=800.00 cooktop=150.25"
}

test "a parent's extra is charged unless those for its parts cost less" {
  whole = offering([("cutouts", 400)])
  expect charged([whole, offering([("sink", 260), ("cooktop", 140)])]) == "cutouts=400.00"
  expect charged([whole, offering([("sink", 260), ("cooktop", 139.99)])])
    == "sink=260.00 cooktop=139.99"
}

test "a parent's extra is charged if it's the only one for a gap" {
  whole = offering([("cutouts", 400)])
  expect charged([whole, offering([("sink", 1)])]) == "cutouts=400.00"
}

test "an extra that covers a lump sum's work is charged only if its gaps would cost no less" {
  (whole, with_sink) = (offering([("cutouts", 400)]), offering([], more: ["sink"]))
  expect charged([whole, with_sink]) == "cooktop=150.25"
  expect charged([whole, with_sink], [("cooktop", 400)]) == "cutouts=400.00"
  expect charged([whole, offering([("cooktop", 1)], more: ["sink"])]) == "cooktop=1.00"
  expect charged([whole, offering([("cooktop", 401)], more: ["sink"])]) == "cutouts=400.00"
}

test "an extra that covers no gap isn't charged, even if it's free" {
  expect charged([offering([("cutouts", 0)]), offering([], more: ["cutouts"])]) == ""
}

test "a parent's stand-in is charged only if it's no less than its children's" {
  expect charged([offering([])], [("cutouts", 350.25)]) == "cutouts=350.25"
  expect charged([offering([])], [("cutouts", 350.24)]) == "sink=200.00 cooktop=150.25"
}

test "a parent's stand-in isn't charged if a part is bought, or offered as an extra" {
  expect charged([offering([], more: ["sink"])], [("cutouts", 900)]) == "cooktop=150.25"
  expect charged([offering([("sink", 5)])], [("cutouts", 900)]) == "sink=5.00 cooktop=150.25"
}
