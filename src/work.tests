import ./samples

fn leaf(key: TaskKey) -> NewTask { NewTask { key, name: "Task", estimate: 1 } }
fn group(key: TaskKey, tasks: List<NewTask>) -> NewTask { NewTask { key, name: "Group", tasks } }
fn leaves(count: Int) -> List<NewTask> { List.filled_by(count, i => leaf("leaf-{i}")) }

fn chain(levels: Int) -> NewTask {
  if levels == 1 { leaf("last") } else { group("level-{levels}", [chain(levels - 1)]) }
}

fn refusal(trades: [NewTask]) -> Text? {
  _ = flatten(trades) catch e { return e.client_code() }
  none
}

test "each task is followed by its descendants" {
  (tree, estimates) = samples.flat_kitchen()
  expect tree.tasks.map(task => "{task.parent else ""}/{task.key}:{task.end}").join(" ")
    == "/tops:5 tops/slab:2 tops/cutouts:5 cutouts/sink:4 cutouts/cooktop:5 "
      + "/install:8 install/hang:7 install/set-tops:8"
  expect estimates.prices == [none, 3000, none, 200, 150.25, none, 1800, 600]
}

test "a key names one task" {
  expect refusal([group("a", [leaf("a")])]) == "duplicate_task"
  expect refusal([group("a", [leaf("x")]), group("b", [leaf("x")])]) == "duplicate_task"
  expect TaskKey.of("a/b") is none and TaskKey.of("") is none and TaskKey.of("Tops") is none
}

test "each leaf has an estimate, and no parent does" {
  expect refusal([group("a", [])]) == "no_estimate"
  expect refusal([NewTask { ..leaf("a"), tasks: [leaf("b")] }]) == "parent_estimate"
}

test "a tree may reach each limit, but not pass it" {
  expect refusal([]) == "trade_count"
  expect refusal(leaves(20)) is none and refusal(leaves(21)) == "trade_count"
  expect refusal([group("a", leaves(499))]) is none
  expect refusal([group("a", leaves(500))]) == "too_many_tasks"
  expect refusal([chain(8)]) is none and refusal([chain(9)]) == "too_deep"
}
