test "each fault has its own words" {
  expect fault_text(:missed(:wash, 1)) == "Missed a wash"
  expect fault_text(:extra(:turn, 1, 2)) == "2 turns too many"
  expect fault_text(:extra(:wash, 1, 3)) == "3 washes too many"
  expect fault_text(:early(1)) == "1 day early"
  expect fault_text(:late(2)) == "2 days late"
}
