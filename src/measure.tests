test "a surplus carries forward until it's used up" {
  measures = measure([100, 100, 100], [Credit { period: 0, shipped: 250 }])
  expect measures.map(each => each.carried_in) == [0, 150, 50]
  expect measures.map(each => each.shortfall()) == [0, 0, 50]
}

test "a shortfall doesn't carry forward, and a surplus doesn't carry back" {
  measures = measure([100, 100], [Credit { period: 1, shipped: 130 }])
  expect measures.map(each => each.shortfall()) == [100, 0]
  expect measures[1].surplus() == 30
}

test "a target is met exactly, and missed by a cent" {
  expect measure([100], [Credit { period: 0, shipped: 100 }])[0].shortfall() == 0
  expect measure([100], [Credit { period: 0, shipped: 100, returned: 0.01 }])[0].shortfall() == 0.01
}

test "what wasn't supplied lowers the target" {
  measured = measure([100], [Credit { period: 0, shipped: 60, unsupplied: 30 }])[0]
  expect measured.lowered_target() == 70 and measured.shortfall() == 10
}

test "unsupplied orders beyond the target still earn their surplus" {
  measures = measure([100, 100], [Credit { period: 0, unsupplied: 150 }])
  expect measures[0].lowered_target() == 0 and measures[1].carried_in == 50
}
