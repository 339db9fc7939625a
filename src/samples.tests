// The two kitchens that the tests are about. Tasks are written as JSON, as an estimator sends them.
import json
import ./bid as bids { Bid }
import ./money { Money }
import ./work { Estimates, NewTask, Tree }

pub fn leaf(key: Str, name: Str, estimate: Money) -> Text {
  json.object().put("key", key).put("name", name).put("estimate", estimate).finish()
}

pub fn parent(key: Str, name: Str, tasks: [Text]) -> Text {
  json.object()
    .put("key", key)
    .put("name", name)
    .put("tasks", tasks.map(task => raw(task)))
    .finish()
}

pub fn raw(text: Str) -> json.RawJson {
  json.try_decode<json.RawJson>(text) else panic("it isn't JSON")
}

// Its countertops go two levels deep.
pub const kitchen = kitchen_estimated_at(none)

// If there's an amount, it's every leaf's estimate.
pub fn kitchen_estimated_at(amount: Money?) -> List<Text> {
  [
    parent("tops", "Countertops", [
      leaf("slab", "Slab", amount else 3000),
      parent("cutouts", "Cutouts", [
        leaf("sink", "Sink cutout", amount else 200),
        leaf("cooktop", "Cooktop cutout", amount else 150.25),
      ]),
    ]),
    parent("install", "Installation", [
      leaf("hang", "Hang cabinets", amount else 1800),
      leaf("set-tops", "Set countertops", amount else 600),
    ]),
  ]
}

// Its installation is a single task.
pub const small_kitchen: List<Text> = [
  parent("tops", "Countertops", [leaf("slab", "Slab", 3000), leaf("sink", "Sink cutout", 200)]),
  leaf("install", "Installation", 2400),
]

pub fn flat_kitchen() -> (Tree, Estimates) {
  trades = kitchen.map(trade => json.try_decode<NewTask>(trade) else panic("it's a task"))
  work.flatten(trades) catch _ { panic("the kitchen is valid") }
}

pub fn bid(text: Str) -> Bid { json.try_decode<Bid>(text) else panic("it isn't a bid") }
