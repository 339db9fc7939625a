// A lemma about what a bid includes. It never runs.
part of scope

// A bid that includes a task, and takes none of it back, includes at least its last leaf.
pub proof fn includes_last_leaf(tree: Tree, terms: [Term], task: Size) {
  require task < terms.size == tree.tasks.size, terms[task] is :included(_)
  require every inner in task + 1..tree.tasks[task].end {
    terms[inner] is :included(_) | :unmentioned
  }

  spec last = tree.tasks[task].end - 1
  claim tree.is_leaf(last) and is_included(tree, terms, last)
}
