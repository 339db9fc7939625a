// A job's work, as a tree of tasks. Each task at the top is a trade, which is bid on separately.
// Work is done at the leaves, and a parent stands for all of the leaves under it.
import error
import json { Json }
import server/store
import ./money { Money, Price }
import ./refusal { bad_field }

pub const max_tasks = 500
const max_trades = 20
const max_levels = 8

pub type TaskKey = Text where is_key(it), "must be 1 to 40 lower-case letters, digits, - or _"

fn is_key(text: Str) -> Bool {
  1 <= text.size <= 40 and text.bytes.all(byte => byte is 'a'..='z' | '0'..='9' | '-' | '_')
}

pub type Name = Text
  where not it.is_blank() and it.char_count() <= 200, "must have 1 to 200 characters"

// A task's descendants follow it in its Tree, up to but not including the position `end`.
pub data Task { key: TaskKey, name: Name, parent: TaskKey?, end: Size }

// The tasks in outline order. Other modules refer to one by its position.
pub type Tree { pub readonly tasks: List<Task> }
  where tasks.size <= max_tasks, every at in 0..tasks.size { at < tasks[at].end <= tasks.size }
  // allow(slow-guard): reading the largest tree takes about 1 ms, once, as the server starts.
  claim keys_differ(@tasks)
  claim ranges_nest(@tasks, from: 0)
  claim every at in 0..@tasks.size { names_its_parent(@tasks, at, from: 0) }

pub Tree is store.Row

spec fn keys_differ(tasks: [Task]) -> Bool {
  every at in 0..tasks.size {
    every earlier in 0..at { tasks[earlier].key != tasks[at].key }
  }
}

// What's under a task's descendant is under the task too. This and the next rule ignore the tasks
// before `from`, so that they also describe a subtree while its ancestors are being built.
spec fn ranges_nest(tasks: [Task], from: Size) -> Bool {
  every outer in from..tasks.size {
    every inner in outer + 1..min(tasks[outer].end, tasks.size) {
      tasks[inner].end <= tasks[outer].end
    }
  }
}

// The task's `parent` is the nearest one whose range it's in, and is none only if it's in none.
spec fn names_its_parent(tasks: [Task], at: Int, from: Size) -> Bool {
  if not (0 <= at < tasks.size) { return false }
  key = tasks[at].parent else return every outer in from..at { tasks[outer].end <= at }
  any outer in from..at {
    tasks[outer].key == key
      and at < tasks[outer].end
      and every nearer in outer + 1..at { tasks[nearer].end <= at }
  }
}

// `inner` is the task `outer`, or is somewhere under it.
pub spec fn Tree.is_within(self, inner: Int, outer: Int) -> Bool {
  0 <= outer < @tasks.size and outer <= inner < @tasks[outer].end
}

// The range has all that's under each of its tasks.
pub spec fn Tree.has_whole_subtrees(self, from: Int, to: Int) -> Bool {
  0 <= from <= to <= @tasks.size and every task in from..to { @tasks[task].end <= to }
}

pub spec fn Tree.has_key(self, key: Str) -> Bool { @tasks.any(task => task.key == key) }

// The position of the task with this key, or -1, which nothing is within.
pub spec fn Tree.position_of(self, key: Str) -> Int {
  claim every at, task in @tasks { (task.key == key) == (result == at) }
  claim -1 <= result < @tasks.size

  @tasks.find_where(task => task.key == key) else -1
}

// `keys` has the key of each leaf that passes the test, and nothing else.
pub spec fn Tree.are_leaves_where(self, keys: [Text], passes: fn(Int) -> Bool) -> Bool {
  keys.all(key => @has_key(key))
    and every at, task in @tasks { keys.has(task.key) == (@is_leaf(at) and passes(at)) }
}

pub fn Tree.is_leaf(self, task: Size) -> Bool { @tasks[task].end == task + 1 }

// Returns whether each leaf from `from` up to `to` lies within a marked task in that range.
pub fn Tree.all_leaves_lie_within(self, from: Size, to: Size, is_marked: fn(Size) -> Bool) -> Bool {
  require to <= @tasks.size
  claim result == every leaf in from..to {
    if @is_leaf(leaf) {
      any outer in from..to { @is_within(leaf, outer) and is_marked(outer) }
    }
  }

  var task = from
  while task < to {
    // The marked tasks so far cover the leaves before `task`, and none from there on.
    invariant from <= task and every leaf in from..min(task, to) {
      if @is_leaf(leaf) {
        any outer in from..to { @is_within(leaf, outer) and is_marked(outer) }
      }
    }

    invariant every outer in from..min(task, to) {
      if is_marked(outer) { @tasks[outer].end <= task }
    }

    if is_marked(task) {
      task = @tasks[task].end
    } else if @is_leaf(task) {
      return false
    } else {
      task += 1
    }
  }

  true
}

pub fn Tree.keys_at(self, positions: [Size]) -> List<Text> { positions.map(at => @tasks[at].key) }

// Returns the position of a task at the top of the tree.
pub fn Tree.find_trade(self, key: Str) -> Size? {
  claim (result is none) == not @tasks.any(task => task.key == key and task.parent is none)
  claim if result is some(trade) {
    trade < @tasks.size
      and @tasks[trade].key == key
      and every other in 0..@tasks.size { other == trade or not @is_within(trade, other) }
  }

  @tasks.find_where(task => task.key == key and task.parent is none)
}

// Returns the position of each task at the top of the tree.
pub fn Tree.trades(self) -> List<Size> {
  var trades = List<Size>()
  for at, task in @tasks {
    if task.parent is none { trades.push(at) }
  }

  trades
}

pub fn Tree.trade_keys(self) -> List<TaskKey> {
  @tasks.filter(task => task.parent is none).map(task => task.key)
}

pub fn Tree.positions(self) -> Map<Text, Size> {
  claim every at, task in @tasks { result.get(task.key) == at }
  claim every key, at in result { at < @tasks.size and @tasks[at].key == key }

  var positions = Map<Text, Size>()
  for at, task in @tasks { positions[task.key] = at }
  positions
}

// The shop's estimate for the task at each position. Every leaf has one, and no parent does.
pub data Estimates { prices: List<Price?> }

// The estimate for a task, which for a parent is the sum of its leaves'.
pub fn Estimates.total(self, tree: Tree, task: Size) -> Money {
  @prices[task..tree.tasks[task].end].filter_map(price => price).sum(price => price)
}

// A task as the estimator writes it.
pub data NewTask is Json {
  key: TaskKey,
  name: Name,
  estimate: Price? = none,
  tasks: List<NewTask> = [],
}

// One line of a job's outline.
spec data Line { key: TaskKey, name: Name, parent: TaskKey?, estimate: Price? }

// The lines for a task as it was written, followed by those for its subtasks.
spec fn outline(new: NewTask, parent: TaskKey?) -> [Line] {
  [Line { key: new.key, name: new.name, parent, estimate: new.estimate }]
    + new.tasks.flat_map(child => outline(child, new.key))
}

// The tasks from `from` on are exactly these lines.
spec fn has_lines(tasks: [Task], estimates: [Price?], from: Size, lines: [Line]) -> Bool {
  tasks.size == estimates.size == from + lines.size and every at in from..tasks.size {
    line = lines[at - from]
    tasks[at].key == line.key
      and tasks[at].name == line.name
      and tasks[at].parent == line.parent
      and estimates[at] == line.estimate
  }
}

// Fails with a 400 unless `trades` is a tree that bids can be leveled against.
pub fn flatten(trades: [NewTask]) -> (Tree, Estimates) {
  // No task is lost, added or moved, and each keeps its own estimate.
  claim if succeeds {
    has_lines(result.0.tasks, result.1.prices, 0, trades.flat_map(trade => outline(trade, none)))
  }

  claim if succeeds {
    every at, price in result.1.prices { (price is not none) == result.0.is_leaf(at) }
  }

  error.check(1 <= trades.size <= max_trades, "a job has 1 to {max_trades} trades", "trade_count")
  var tasks = List<Task>(), estimates = List<Price?>()
  for trade in trades {
    invariant are_finished(tasks, estimates, 0)

    add_task(edit tasks, edit estimates, trade, parent: none, level: 1)
  }

  (Tree { tasks }, Estimates { prices: estimates })
}

// Each task from `from` on has its final `end`, and has an estimate exactly if it's a leaf.
spec fn are_finished(tasks: [Task], estimates: [Price?], from: Size) -> Bool {
  tasks.size == estimates.size and every at in from..tasks.size {
    at < tasks[at].end <= tasks.size and (estimates[at] is not none) == (tasks[at].end == at + 1)
  }
}

// Adds a task and all that's under it.
fn add_task(
  edit tasks: List<Task>,
  edit estimates: List<Price?>,
  new: NewTask,
  parent: TaskKey?,
  level: Int,
) {
  proved require tasks.size == estimates.size and keys_differ(tasks)
  spec start = (old tasks).size
  claim if succeeds {
    start < tasks.size <= max_tasks
      and has_lines(tasks, estimates, start, outline(new, parent))
      and every i in 0..start {
        tasks[i] == (old tasks)[i] and estimates[i] == (old estimates)[i]
      }
  }

  claim if succeeds {
    tasks[start].end == tasks.size and are_finished(tasks, estimates, start)
  }

  claim if succeeds { keys_differ(tasks) and ranges_nest(tasks, start) }
  claim if succeeds {
    every i in start + 1..tasks.size {
      tasks[i].parent is not none and names_its_parent(tasks, i, start)
    }
  }

  error.check(tasks.size < max_tasks, "a job has at most {max_tasks} tasks", "too_many_tasks")
  if level > max_levels {
    fail bad_field(new.key, "is over {max_levels} levels deep", "too_deep")
  }

  if tasks.any(task => task.key == new.key) {
    fail bad_field(new.key, "is the key of two tasks", "duplicate_task")
  }

  match (new.tasks.is_empty(), new.estimate) {
    (true, none) => fail bad_field(new.key, "needs an estimate", "no_estimate")
    (false, some(_)) => fail bad_field(new.key, "is estimated by its subtasks", "parent_estimate")
    else => {}
  }

  at = tasks.size
  tasks.push(Task { key: new.key, name: new.name, parent, end: at + 1 })
  estimates.push(new.estimate)
  spec first = tasks[at]
  for done, child in new.tasks {
    invariant at + done < tasks.size <= max_tasks and (done > 0 or tasks.size == at + 1)
    invariant has_lines(
      tasks,
      estimates,
      at + 1,
      new.tasks[..done].flat_map(each => outline(each, new.key)),
    )
    invariant tasks[at] == first and estimates[at] == new.estimate
    invariant keys_differ(tasks)
      and ranges_nest(tasks, at + 1)
      and are_finished(tasks, estimates, at + 1)

    // The new task's `end` isn't set until the loop is over, so its own children are a case apart.
    invariant every i in at + 1..tasks.size {
      tasks[i].parent is not none
        and (names_its_parent(tasks, i, at + 1)
          or (tasks[i].parent == new.key and every outer in at + 1..i { tasks[outer].end <= i }))
    }

    add_task(edit tasks, edit estimates, child, new.key, level + 1)
  }

  tasks[at].end = tasks.size
}

// A task as it's sent to clients. A bidder's copy has no estimate.
pub data TaskView is Json { key: Text, name: Text, parent: Text?, estimate: Price? = none }

pub fn Task.view(self) -> TaskView { TaskView { key: @key, name: @name, parent: @parent } }
