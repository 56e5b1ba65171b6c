test "each lead begins on its boundary" {
  expect lead_of(1ms) == :under_a_day and lead_of(24h - 1ms) == :under_a_day
  expect lead_of(24h) == :under_three_days and lead_of(72h - 1ms) == :under_three_days
  expect lead_of(72h) == :under_a_week and lead_of(168h - 1ms) == :under_a_week
  expect lead_of(168h) == :a_week_or_more and lead_of(24h * 36_500) == :a_week_or_more
}

test "a category is believed once it has enough history" {
  expect estimate(Tally {}, 1) == 1
  expect estimate(Tally { attended: 4, missed: 15 }, 20) == 1
  expect estimate(Tally { attended: 5, missed: 15 }, 20) == 0.25
  expect estimate(Tally { attended: 20 }, 20) == 1
}

test "a share is rounded up" {
  expect estimate(Tally { attended: 1, missed: 2 }, 3) == 0.333333334
}

test "a category that never came counts as if one had" {
  expect estimate(Tally { missed: 20 }, 20) == 0.05
}

test "a visitor who may still reconfirm counts for at least the turnout of both categories" {
  (seldom, often) = (Tally { attended: 6, missed: 14 }, Tally { attended: 18, missed: 2 })
  expect estimate_undecided(seldom, Tally {}, 20) == 0.3
  expect estimate_undecided(seldom, often, 20) == 0.6
  expect estimate_undecided(often, seldom, 20) == 0.9
}

test "the other category's history doesn't make up for too little of a visitor's own" {
  expect estimate_undecided(Tally { missed: 19 }, Tally { missed: 1000 }, 20) == 1
}
