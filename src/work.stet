// A job's work, as a tree of tasks. Each task at the top is a trade, which is bid on separately.
// Work is done at the leaves, and a parent stands for all of the leaves under it.
import error
import json { Json }
import ./money { Money, Price }

pub const max_tasks = 500
const max_trades = 20
const max_levels = 8

pub type TaskKey = Text where is_key(it), "must be 1 to 40 lower-case letters, digits, - or _"

fn is_key(text: Str) -> Bool {
  1 <= text.size <= 40 and text.bytes.all(byte => byte is 'a'..='z' | '0'..='9' | '-' | '_')
}

pub type Name = Text
  where not it.is_blank() and it.char_count() <= 200, "must have 1 to 200 characters"

// A task's descendants follow it in its Tree, up to but not including the position `end`.
pub data Task { key: TaskKey, name: Name, parent: TaskKey?, end: Size }

// The tasks in outline order. Other modules refer to one by its position.
pub data Tree { tasks: List<Task> }
  where tasks.size <= max_tasks, every at in 0..tasks.size { at < tasks[at].end <= tasks.size }

// `inner` is the task `outer`, or is somewhere under it.
pub spec fn Tree.is_within(self, inner: Int, outer: Int) -> Bool {
  0 <= outer < @tasks.size and outer <= inner < @tasks[outer].end
}

pub fn Tree.is_leaf(self, task: Size) -> Bool { @tasks[task].end == task + 1 }

pub fn Tree.keys_at(self, positions: [Size]) -> List<Text> { positions.map(at => @tasks[at].key) }

// Returns the position of a task at the top of the tree.
pub fn Tree.find_trade(self, key: Str) -> Size? {
  @tasks.find_where(task => task.key == key and task.parent is none)
}

pub fn Tree.trade_keys(self) -> List<TaskKey> {
  @tasks.filter(task => task.parent is none).map(task => task.key)
}

pub fn Tree.positions(self) -> Map<Text, Size> {
  var positions = Map<Text, Size>()
  for at, task in @tasks { positions[task.key] = at }
  positions
}

// The shop's estimate for the task at each position. Every leaf has one, and no parent does.
pub data Estimates { prices: List<Price?> }

// The estimate for a task, which for a parent is the sum of its leaves'.
pub fn Estimates.total(self, tree: Tree, task: Size) -> Money {
  @prices[task..tree.tasks[task].end].filter_map(price => price).sum(price => price)
}

// A task as the estimator writes it.
pub data NewTask is Json {
  key: TaskKey,
  name: Name,
  estimate: Price? = none,
  tasks: List<NewTask> = [],
}

// Fails with a 400 unless `trades` is a tree that bids can be leveled against.
pub fn flatten(trades: [NewTask]) -> (Tree, Estimates) {
  error.check(1 <= trades.size <= max_trades, "a job has 1 to {max_trades} trades", "trade_count")
  var tasks = List<Task>(), prices = List<Price?>()
  for trade in trades {
    add_task(edit tasks, edit prices, trade, parent: none, level: 1)
  }

  (Tree { tasks }, Estimates { prices })
}

fn add_task(
  edit tasks: List<Task>,
  edit prices: List<Price?>,
  new: NewTask,
  parent: TaskKey?,
  level: Int,
) {
  error.check(tasks.size < max_tasks, "a job has at most {max_tasks} tasks", "too_many_tasks")
  if level > max_levels {
    fail bad_task(new.key, "is over {max_levels} levels deep", "too_deep")
  }

  if tasks.any(task => task.key == new.key) {
    fail bad_task(new.key, "is the key of two tasks", "duplicate_task")
  }

  match (new.tasks.is_empty(), new.estimate) {
    (true, none) => fail bad_task(new.key, "needs an estimate", "no_estimate")
    (false, some(_)) => fail bad_task(new.key, "is estimated by its subtasks", "parent_estimate")
    else => {}
  }

  at = tasks.size
  tasks.push(Task { key: new.key, name: new.name, parent, end: at + 1 })
  prices.push(new.estimate)
  for child in new.tasks { add_task(edit tasks, edit prices, child, new.key, level + 1) }
  tasks[at].end = tasks.size
}

// A 400 that names the task at fault.
pub fn bad_task(key: Str, reason: error.Sentence, code: error.Sentence) -> error.Error {
  error.with_field(error.bad_request(reason, code), key)
}

// A task as it's sent to clients. A bidder's copy has no estimate.
pub data TaskView is Json { key: Text, name: Text, parent: Text?, estimate: Price? = none }

pub fn Task.view(self) -> TaskView { TaskView { key: @key, name: @name, parent: @parent } }
