test "the defaults are the ones that ISA.md gives" {
  expect Timing {} == Timing {
    fetch_width: 16,
    issue_width: 4,
    multiply: 3,
    divide: 12,
    load: 2,
    commit: 1,
    in_flight: 1,
    predictor: :last,
  }
}
