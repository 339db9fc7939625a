import ./samples

fn refusal(bid_json: Str) -> Text? {
  samples.bid(bid_json).check(samples.flat_kitchen().0) catch e {
    return "{e.client_code()} {error.field_of(e)}".trim()
  }

  none
}

fn terms_in_force(bid_json: Str) -> List<Term> {
  (tree, _) = samples.flat_kitchen()
  scope.terms_in_force(tree, samples.bid(bid_json).offer(tree).terms)
}

test "bidding on a trade mentions none of it" {
  expect terms_in_force(`{"lump_sum":1}`).all(term => term is :unmentioned)
}

test "the nearest word about a task is the one that holds" {
  terms = terms_in_force(
    `{"lump_sum":9,"includes":[{"task":"sink"},{"task":"tops"}],"excludes":["cutouts"]}`
  )
  [_, slab, _, sink, cooktop, _, hang, _] = terms else panic("the kitchen has eight tasks")
  expect slab is :included(_) and sink is :included(_)
  expect cooktop is :excluded and hang is :unmentioned
}

test "including a child says nothing of its sibling" {
  expect terms_in_force(`{"lump_sum":9,"includes":[{"task":"sink"}]}`)[4] is :unmentioned
}

test "a bid names only the job's tasks, each at most once" {
  expect refusal(`{"lump_sum":9,"excludes":["roof"]}`) == "unknown_task roof"
  expect refusal(`{"lump_sum":9,"includes":[{"task":"sink"}],"excludes":["sink"]}`)
    == "named_twice sink"
  expect refusal(
    `{"lump_sum":9,"excludes":["sink"],"extras":[{"name":"S","price":1,"task":"sink"}]}`
  ) == "named_twice sink"
}

test "an itemized figure is no more than the lump sum, though several may add up to more" {
  expect refusal(`{"lump_sum":9,"includes":[{"task":"sink","price":9.01}]}`)
    == "item_over_lump_sum sink"
  expect refusal(`{"lump_sum":9,"includes":[{"task":"sink","price":9},{"task":"slab","price":9}]}`)
    is none
}

test "an itemized figure is no more than the figure for any task above it" {
  for (outer, price, expected) in [
    ("cutouts", "189.99", some("item_over_parent sink")),
    ("tops", "1", some("item_over_parent sink")),
    ("cutouts", "190", none),
    ("slab", "1", none),
  ] {
    items = `{"task":"sink","price":190},` + "\{\"task\":\"{outer}\",\"price\":{price}}"
    expect refusal(`{"lump_sum":3500,"includes":[` + items + "]}") == expected
  }
}

test "an extra may cost more than the figure for a task above it, since it's on top of that" {
  extras = `"extras":[{"name":"S","price":190,"task":"sink"}]`
  expect refusal(`{"lump_sum":9,"includes":[{"task":"cutouts","price":1}],` + extras + "}") is none
}

test "an extra covers the whole of its task" {
  expect refusal(
    `{"lump_sum":9,"excludes":["sink"],"extras":[{"name":"C","price":1,"task":"cutouts"}]}`
  ) == "divided_extra cutouts"
}

test "a bid has up to 100 extras, with different names" {
  (tree, _) = samples.flat_kitchen()
  extras = List.filled_by(101, i => Extra { name: "Extra {i}", price: 1 })
  Bid { lump_sum: 9, extras: extras[..100] }.check(tree)
  expect refusal(json.encode(Bid { lump_sum: 9, extras })) == "too_many_extras"
  expect refusal(json.encode(Bid { lump_sum: 9, extras: [extras[0], extras[0]] }))
    == "duplicate_extra"
}

fn with_extras(lump_sum: Price, prices: [SignedPrice]) -> Text {
  extras = List.filled_by(prices.size, i => Extra { name: "Extra {i}", price: prices[i] })
  json.encode(Bid { lump_sum, extras })
}

test "deductions may add up to the lump sum, whatever the other extras come to" {
  expect refusal(with_extras(500, [-300, -200])) is none
  expect refusal(with_extras(500, [-300, 900, -200.01])) == "deductions_over_lump_sum"
  expect refusal(with_extras(0, [-0.01])) == "deductions_over_lump_sum"
  expect refusal(with_extras(1_000_000_000, [-1_000_000_000])) is none
  expect refusal(with_extras(1_000_000_000, [-1_000_000_000; 100])) == "deductions_over_lump_sum"
}

test "a deduction counts toward a bid's 100 extras" {
  extras = List<SignedPrice>.filled(99, 1)
  expect refusal(with_extras(9, extras + [-1])) is none
  expect refusal(with_extras(9, extras + [-1, -1])) == "too_many_extras"
}
