// A bid as its bidder writes it, and the checks that make it mean just one thing.
part proofs/bid

import error
import json { Json }
import ./coverage { Purchase }
import ./money { Money, Price, SignedPrice }
import ./refusal { bad_field }
import ./scope { is_included, Offer, Term }
import ./work { Name, TaskKey, Tree }

pub const max_extras = 100

// A task that the lump sum includes. `price` is how much of the lump sum is for it.
pub data Inclusion is Json { task: TaskKey, price: Price? = none }

// Something that the shop may buy on top of the lump sum. It needn't be one of the job's tasks.
// One with a negative price is a deduction, which is money off.
pub data Extra is Json { name: Name, price: SignedPrice, task: TaskKey? = none }
  where task is none or price >= 0, "can't have a negative price if it names a task"

pub data Bid is Json {
  lump_sum: Price,
  includes: List<Inclusion> = [],
  excludes: List<TaskKey> = [],
  extras: List<Extra> = [],
}

// Which of a job's bids is meant.
pub data BidName is Json { bidder: Text, trade: Text }

// A bid after closing, with its bidder's name.
pub data OpenedBid is Json { bidder: Text, bid: Bid }

// What the bid, as it was written, says of the task at each position.
pub spec fn Bid.written_terms(self, tree: Tree) -> [Term] {
  tree.tasks.map(task => term_for(task.key, @includes, @excludes, @extras))
}

spec fn term_for(
  key: TaskKey,
  includes: [Inclusion],
  excludes: [TaskKey],
  extras: [Extra],
) -> Term {
  if includes.first_where(item => item.task == key) is some(item) { return :included(item.price) }
  if excludes.has(key) { return :excluded }
  if extras.first_where(extra => extra.task == key) is some(extra) { return :extra(extra.price) }
  :unmentioned
}

// The lists name only the job's tasks, and none of them twice. So the terms leave out nothing that
// the lists say.
spec fn names_tasks_once(
  tree: Tree,
  includes: [Inclusion],
  excludes: [TaskKey],
  extras: [Extra],
) -> Bool {
  includes.all(item => tree.has_key(item.task))
    and excludes.all(key => tree.has_key(key))
    and extras.all(extra => extra.task is not some(key) or tree.has_key(key))
    and every task in tree.tasks {
      includes.count(item => item.task == task.key)
          + excludes.count(key => key == task.key)
          + extras.count(extra => extra.task == task.key)
        <= 1
    }
}

// No part costs more than its whole, and nothing is named under an extra.
spec fn are_consistent(tree: Tree, lump_sum: Price, terms: [Term]) -> Bool {
  terms.size == tree.tasks.size and every at, term in terms {
    match term {
      :included(some(price)) => price <= lump_sum and subtasks_cost_at_most(price, tree, terms, at)
      :extra(_) => every inner in at + 1..tree.tasks[at].end { terms[inner] is :unmentioned }
      else => true
    }
  }
}

spec fn subtasks_cost_at_most(limit: Price, tree: Tree, terms: [Term], task: Int) -> Bool {
  every inner, term in terms {
    if inner != task and tree.is_within(inner, task) and term is :included(some(price)) {
      price <= limit
    }
  }
}

// What all of the bid's deductions take off.
pub spec fn Bid.cents_off(self) -> Int { @extras.sum(extra => max(-extra.price.units, 0)) }

pub spec fn Bid.fits(self, tree: Tree) -> Bool {
  @extras.size <= 100
    and Set.of(@extras.map(extra => extra.name)).size == @extras.size
    and @cents_off() <= @lump_sum.units
    and names_tasks_once(tree, @includes, @excludes, @extras)
    and are_consistent(tree, @lump_sum, @written_terms(tree))
}

// Fails with a 400 if the bid doesn't fit the job or contradicts itself.
pub fn Bid.check(self, tree: Tree) {
  claim succeeds == @fits(tree)

  error.check(
    @extras.size <= max_extras,
    "a bid has at most {max_extras} extras",
    "too_many_extras",
  )
  names = Set.of(@extras.map(extra => extra.name))
  error.check(names.size == @extras.size, "two extras have the same name", "duplicate_extra")
  error.check(
    @lowest_price() >= 0,
    "the deductions add up to more than the lump sum",
    "deductions_over_lump_sum",
  )

  terms = @terms(tree)
  for at, task in tree.tasks {
    if terms[at] is :included(some(price)) {
      if price > @lump_sum {
        fail bad_field(task.key, "is itemized at more than the lump sum", "item_over_lump_sum")
      }

      check_subtasks_cost_at_most(price, tree, terms, at)
    }

    if terms[at] is :extra(_) and terms[at + 1..task.end].any(term => term is not :unmentioned) {
      fail bad_field(task.key, "is an extra, so its subtasks can't be named", "divided_extra")
    }
  }
}

fn check_subtasks_cost_at_most(limit: Price, tree: Tree, terms: [Term], task: Size) {
  claim succeeds == subtasks_cost_at_most(limit, tree, terms, task)

  for inner in task + 1..tree.tasks[task].end {
    if terms[inner] is :included(some(price)) and price > limit {
      key = tree.tasks[inner].key
      fail bad_field(key, "is itemized at more than a task above it", "item_over_parent")
    }
  }
}

// What the bid costs with all of its deductions, and no other extra.
fn Bid.lowest_price(self) -> Money {
  claim result.units == @lump_sum.units - @cents_off()

  @lump_sum + @extras.filter(extra => extra.price < 0).sum(extra => extra.price)
}

// This is for a bid that has passed `check`.
pub fn Bid.offer(self, tree: Tree) -> Offer {
  claim result.lump_sum == @lump_sum and result.terms == @written_terms(tree)
  claim names_tasks_once(tree, @includes, @excludes, @extras)

  terms = @terms(tree) catch _ { panic("a saved bid fits its job") }
  Offer { lump_sum: @lump_sum, terms }
}

// The bid's terms once the named extras are bought, and so included.
pub spec fn Bid.terms_with(self, tree: Tree, extra_names: [Text]) -> [Term] {
  tree.tasks.map(task => {
    term = term_for(task.key, @includes, @excludes, @extras)
    is_taken = @extras.any(extra => extra.task == task.key and extra_names.has(extra.name))
    if is_taken and term is :extra(price) { Term.included(price) } else { term }
  })
}

pub spec fn Bid.cents_with(self, extra_names: [Text]) -> Int {
  claim result >= @lump_sum.units - @cents_off()

  @lump_sum.units
    + @extras.filter(extra => extra_names.has(extra.name)).sum(extra => extra.price.units)
}

// Returns what the shop gets if it buys this bid with the named extras, or none unless each name is
// a different one of the bid's.
pub fn Bid.purchase(self, tree: Tree, extra_names: [Text]) -> Purchase? {
  claim if result is some(bought) {
    bought.price.units == @cents_with(extra_names)
      and bought.terms == @terms_with(tree, extra_names)
      and bought.written == @written_terms(tree)
  }

  taken = @extras.filter(extra => extra_names.has(extra.name))
  if taken.size != extra_names.size { return none }

  positions = tree.positions()
  written = @offer(tree).terms
  var terms = copy written, price: Money = @lump_sum
  prove every extra in @extras {
    if extra.task is some(key) {
      tree.has_key(key) and term_for(key, @includes, @excludes, @extras) == :extra(extra.price)
    }
  }

  for done, extra in taken {
    invariant price.units == @lump_sum.units + taken[..done].sum(each => each.price.units)
    invariant terms.size == written.size and every at, task in tree.tasks {
      terms[at]
        == if taken[..done].any(each => each.task == task.key) and written[at] is :extra(offered) {
          Term.included(offered)
        } else {
          written[at]
        }
    }

    price += extra.price
    key = extra.task else continue
    terms[positions.get(key) else panic("a saved bid fits its job")] = :included(extra.price)
  }

  Purchase { price, terms, written }
}

fn Bid.terms(self, tree: Tree) -> List<Term> {
  claim succeeds == names_tasks_once(tree, @includes, @excludes, @extras)
  claim if succeeds { result == @written_terms(tree) }

  positions = tree.positions()
  var terms = List.filled(tree.tasks.size, Term.unmentioned)
  for done, item in @includes {
    invariant are_terms_of(terms, tree, @includes[..done], [], [])

    mention(edit terms, positions, item.task, :included(item.price))
  }

  for done, key in @excludes {
    invariant are_terms_of(terms, tree, @includes, @excludes[..done], [])

    mention(edit terms, positions, key, :excluded)
  }

  for done, extra in @extras {
    invariant are_terms_of(terms, tree, @includes, @excludes, @extras[..done])

    if extra.task is some(key) { mention(edit terms, positions, key, :extra(extra.price)) }
  }

  terms
}

fn mention(edit terms: List<Term>, positions: Map<Text, Size>, key: Str, term: Term) {
  at = positions.get(key) else fail bad_field(key, "isn't one of the job's tasks", "unknown_task")
  if terms[at] is not :unmentioned { fail bad_field(key, "is named twice", "named_twice") }
  terms[at] = term
}
