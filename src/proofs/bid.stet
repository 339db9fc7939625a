// Lemmas about a bid's terms and extras. None of this runs.
part of bid

// Taking extras takes nothing out of the lump sum.
pub proof fn Bid.keeps_its_lump_sum(self, tree: Tree, taken: [Text], task: Int) {
  claim if is_included(tree, @written_terms(tree), task) {
    is_included(tree, @terms_with(tree, taken), task)
  }
}

// Taking one more of a bid's extras adds its price, and includes its task.
pub proof fn Bid.takes_one_more(self, tree: Tree, taken: [Text], more: [Text], extra: Extra) {
  require names_tasks_once(tree, @includes, @excludes, @extras)
  require @extras.filter(each => each.name == extra.name) == [extra]
  require not taken.has(extra.name), more == taken + [extra.name]
  claim @cents_with(more) == @cents_with(taken) + extra.price.units
  claim every at, task in tree.tasks {
    if extra.task == task.key {
      @terms_with(tree, taken)[at] == :extra(extra.price)
        and @written_terms(tree)[at] == :extra(extra.price)
        and @terms_with(tree, more)[at] == :included(extra.price)
    } else {
      @terms_with(tree, more)[at] == @terms_with(tree, taken)[at]
    }
  }

  prove @extras.has(extra) and every each in @extras {
    if each.name == extra.name { each == extra }
  }
}

spec fn are_terms_of(
  terms: [Term],
  tree: Tree,
  includes: [Inclusion],
  excludes: [TaskKey],
  extras: [Extra],
) -> Bool {
  terms.size == tree.tasks.size
    and names_tasks_once(tree, includes, excludes, extras)
    and every at, task in tree.tasks { terms[at] == term_for(task.key, includes, excludes, extras) }
}
