import ./overrides { no_overrides }
import ./samples

fn stand_in(key: Str, bids: [Str]) -> StandIn? {
  (tree, estimates) = samples.flat_kitchen()
  offers = bids.map(text => samples.bid(text).offer(tree))
  for_each_task(tree, estimates, no_overrides, offers)[
    tree.positions().get(key) else panic("it's a task")
  ]
}

test "rivals' itemized figures and extras come before the estimate" {
  itemized = `{"lump_sum":900,"includes":[{"task":"sink","price":100}]}`
  offered = `{"lump_sum":900,"extras":[{"name":"Sink","task":"sink","price":300.5}]}`
  expect stand_in("sink", [itemized, offered])?.amount() == 200.25
  expect stand_in("cooktop", [itemized, offered]) == StandIn.estimate(150.25)
  expect stand_in("cutouts", [itemized, offered]) is none
}

test "a figure of nothing isn't a stand-in" {
  expect stand_in("sink", [`{"lump_sum":900,"includes":[{"task":"sink","price":0}]}`])
    == StandIn.estimate(200)
}

test "a parent's figure counts only if it's for the whole of it, and isn't shared out" {
  whole = `{"lump_sum":900,"includes":[{"task":"cutouts","price":320}]}`
  part = `{"lump_sum":900,"includes":[{"task":"cutouts","price":90}],"excludes":["sink"]}`
  expect stand_in("cutouts", [whole, part])?.amount() == 320
  expect stand_in("sink", [whole, part]) == StandIn.estimate(200)
}
