import ./sample

// These loads don't come from the solver, so that the check can be tried on wrong ones.
fn with_loads(take loads: List<List<Size>>) -> Deal? {
  Deal.checked(sample.board(), Solution { loads, order: [], dead_ends: 0 })
}

test "only a real answer makes a deal" {
  expect with_loads([[2, 3], [1, 4]]) is not none
  expect with_loads([[1, 2], [1, 4]]) is none  // The 8 is used twice.
  expect with_loads([[0, 3], [1, 4]]) is none  // A is tipped into the next band.
  expect with_loads([[1, 4], [2, 3]]) is none  // The stamps don't fit.
  expect with_loads([[2, 3]]) is none          // B is left out.
}
