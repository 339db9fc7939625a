import ./samples

// Describes the result of buying each bid with the named extras.
fn checked(picks: [(Str, List<Text>)]) -> Text {
  (tree, _) = samples.flat_kitchen()
  found = of(
    tree,
    picks.map(
      ((text, extras)) => samples.bid(text).purchase(tree, extras) else panic("it offers those")
    ),
  )
  overlaps = found.overlaps.map(each => "{tree.tasks[each.task].key}{each.purchases}")
  "gaps: {tree.keys_at(found.gaps).join(" ")}; overlaps: {overlaps.join(" ")}"
}

const stone = `{"lump_sum":3000,"includes":[{"task":"tops"}],"extras":[{"name":"Sink","task":"sink","price":250},{"name":"Set","task":"set-tops","price":500},{"name":"Edge","price":0.5}]}`
const fitter = `{"lump_sum":2000,"includes":[{"task":"install"}]}`

test "with nothing chosen, every leaf is a gap" {
  expect checked([]) == "gaps: slab sink cooktop hang set-tops; overlaps: "
}

test "an extra is a gap until it's taken, even under an included parent" {
  expect checked([(stone, []), (fitter, [])]) == "gaps: sink; overlaps: "
  expect checked([(stone, ["Sink"]), (fitter, [])]) == "gaps: ; overlaps: "
}

test "a child that's bought with its parent and again by itself is an overlap" {
  expect checked([(stone, ["Sink", "Set"]), (fitter, [])]) == "gaps: ; overlaps: set-tops[0, 1]"
}

test "a purchase costs the lump sum and the extras that are taken" {
  (tree, _) = samples.flat_kitchen()
  expect samples.bid(stone).purchase(tree, ["Edge", "Sink"])?.price == 3250.50
  expect samples.bid(stone).purchase(tree, ["Sink", "Sink"]) is none
  expect samples.bid(stone).purchase(tree, ["Gold"]) is none
}
