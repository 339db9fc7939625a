// The kitchen that most tests are about.
import json
import ./bid as bids { Bid }
import ./work { Estimates, NewTask, Tree }

pub const kitchen_json = """
  [
    \{"key": "tops", "name": "Countertops", "tasks": [
      \{"key": "slab", "name": "Slab", "estimate": 3000},
      \{"key": "cutouts", "name": "Cutouts", "tasks": [
        \{"key": "sink", "name": "Sink cutout", "estimate": 200},
        \{"key": "cooktop", "name": "Cooktop cutout", "estimate": 150.25}]}]},
    \{"key": "install", "name": "Installation", "tasks": [
      \{"key": "hang", "name": "Hang cabinets", "estimate": 1800},
      \{"key": "set-tops", "name": "Set countertops", "estimate": 600}]}
  ]
  """

pub fn kitchen() -> (Tree, Estimates) {
  work.flatten(json.decode<List<NewTask>>(kitchen_json)) catch _ { panic("the kitchen is valid") }
}

pub fn bid(text: Str) -> Bid { json.try_decode<Bid>(text) else panic("it isn't a bid") }
