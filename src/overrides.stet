// The estimator's own prices, which take the place of the stand-ins for some of a job's tasks.
import json { Json }
import ./money { Price }
import ./refusal { bad_field }
import ./work { TaskKey, Tree }

pub data Override is Json { task: TaskKey, price: Price }
pub data Overrides is Json { overrides: List<Override> }

pub const no_overrides = Overrides { overrides: [] }

pub fn Overrides.price_for(self, key: Str) -> Price? {
  claim (result is none) == not @overrides.any(each => each.task == key)
  claim if result is some(price) {
    @overrides.any(each => each.task == key and each.price == price)
  }

  @overrides.first_where(each => each.task == key)?.price
}

// The task is a parent, and each of its leaves lies within an overridden task that's under it.
pub spec fn Overrides.cover_parts_of(self, tree: Tree, task: Int) -> Bool {
  opaque
  end = tree.tasks.get(task)?.end else return false
  end > task + 1 and every leaf in task + 1..end {
    if tree.is_leaf(leaf) {
      any outer in task + 1..end {
        tree.is_within(leaf, outer) and @price_for(tree.tasks[outer].key) is not none
      }
    }
  }
}

// Fails with a 400 if a task is unknown or repeated.
pub fn Overrides.in_order_of(self, tree: Tree) -> Overrides {
  positions = tree.positions()
  var by_position = List<Override?>.filled(tree.tasks.size, none)
  for each in @overrides {
    at = positions.get(each.task)
      else fail bad_field(each.task, "isn't one of the job's tasks", "unknown_task")
    if by_position[at] is not none { fail bad_field(each.task, "is named twice", "named_twice") }
    by_position[at] = each
  }

  Overrides { overrides: by_position.filter_map(each => each) }
}
