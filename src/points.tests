import ./periods { during }

// A tenant since day 0, who has waited since `start`.
fn waiting_since(start: Day, others: [Period] = []) -> Stretch {
  Stretch { household_id: 1, days: Span { start }, periods: [during(0, none, :tenancy)] + others }
}

test "a day earns once it's over" {
  expect total([], 100) == 0
  expect total([waiting_since(10)], 9) == 0
  expect total([waiting_since(10)], 10) == 0
  expect total([waiting_since(10)], 11) == 1
}

test "each level has its rate" {
  (level, rate) = each((Level.raised, 2), (Level.high, 3), (Level.urgent, 5))
  expect total([waiting_since(10, [during(0, 14, :priority(level))])], 20) == 4 * rate + 6
}

test "the best priority counts, and a suspension stops them all" {
  periods = [
    during(8, 9, :suspension),
    during(4, 6, :priority(:urgent)),
    during(2, none, :priority(:raised)),
  ]
  runs = statement([waiting_since(0, periods)], 10).map(run => (run.start, run.end, run.rate))
  expect runs == [(0, 2, 1), (2, 4, 2), (4, 6, 5), (6, 8, 2), (9, 10, 2)]
}

test "days without a tenancy earn nothing, and take nothing away" {
  periods = [during(0, 5, :tenancy), during(8, none, :tenancy), during(5, 8, :priority(:high))]
  expect total([Stretch { household_id: 1, days: Span { start: 0 }, periods }], 10) == 7
}

test "a run isn't broken by what happens in a household that the resident has left" {
  former = waiting_since(0, [during(7, 9, :suspension), during(8, 12, :priority(:high))])
  history = [Stretch { ..former, days: Span { start: 0, end: 5 } }, waiting_since(5)]
  expect statement(history, 20) == [Run { start: 0, end: 20, rate: 1 }]
}

test "the whole calendar adds up" {
  last_day = 2_932_896
  expect total([waiting_since(0, [during(0, none, :priority(:urgent))])], last_day) == 5 * last_day
}
