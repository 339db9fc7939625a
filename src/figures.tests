test "the median is the middle figure, or halfway between the middle two" {
  expect summarize([900, 100, 120]) == Figures { count: 3, low: 100, median: 120, high: 900 }
  expect summarize([900, 100, 120, 1])?.median == 110
  expect summarize([0.01, 0.02])?.median == 0.02
  expect summarize([1_000_000_000, 1_000_000_000])?.median == 1_000_000_000
}
