// How waiting days earn points.
//
// No balance is stored. Points are worked out from a household's history, which has a Stretch for
// each time that one of its residents spent waiting in some household. So to combine households is
// to join their histories, and a fact that's recorded late lands on the days that it's about.
import json { Json }
import sql { Row }
import time

pub type Day = time.DayNumber

// The days from `start` up to, but not including, `end`. With no end, it goes on.
pub data Span is Json { start: Day, end: Day? = none }

pub fn Span.covers(self, day: Int) -> Bool {
  // The other claims are written with this function, so they can't notice if it's off by a day.
  claim result == not (day < @start or (@end is some(end) and day >= end))

  @start <= day and (if @end is some(end) { day < end } else { true })
}

// Points for one day.
pub type Rate = Int where 0 <= it <= 5

const ordinary_rate = 1

pub table Level | rate: Rate {
  raised        | 2
  high          | 3
  urgent        | 5
}

claim Level.raised.rate == 2 and Level.high.rate == 3 and Level.urgent.rate == 5

pub Level is Json
pub Level is Row

pub type Effect = tenancy | priority(Level) | suspension
pub data Period is Json { days: Span, effect: Effect }

pub fn applies(periods: [Period], effect: Effect, day: Int) -> Bool {
  claim result == any period in periods { period.effect == effect and period.days.covers(day) }

  periods.any(period => period.effect == effect and period.days.covers(day))
}

// Days that a resident spent waiting in one household, and that household's circumstances.
pub data Stretch is Json { household_id: Int, days: Span, periods: List<Period> }

spec fn Stretch.earns_on(self, day: Int) -> Bool {
  @days.covers(day) and applies(@periods, :tenancy, day) and not applies(@periods, :suspension, day)
}

fn Stretch.rate_on(self, day: Int) -> Rate {
  claim (result > 0) == @earns_on(day)

  // The best priority counts, and nothing else raises the rate.
  claim every period in @periods {
    if @earns_on(day) and period.days.covers(day) and period.effect is :priority(level) {
      result >= level.rate
    }
  }

  claim result <= 1 or any period in @periods {
    period.days.covers(day) and period.effect is :priority(level) and result == level.rate
  }

  if not @days.covers(day) { return 0 }
  if not applies(@periods, :tenancy, day) or applies(@periods, :suspension, day) { return 0 }

  var best: Rate = ordinary_rate
  for level in Level.all {
    if applies(@periods, :priority(level), day) { best = max(best, level.rate) }
  }

  best
}

// A day earns once, at the best rate of anyone who waited on it.
fn rate_on(history: [Stretch], day: Int) -> Rate {
  claim every stretch in history { stretch.rate_on(day) <= result }
  claim result == 0 or any stretch in history { stretch.rate_on(day) == result }

  var best: Rate = 0
  for stretch in history { best = max(best, stretch.rate_on(day)) }
  best
}

// 0000-01-01, which no Day is before.
const first_day: Day = -719_528

// What points mean: the sum of the rates of all the days before this one.
pub spec fn earned_before(history: [Stretch], day: Int) -> Int {
  decreases day - first_day

  if day <= first_day { 0 } else { earned_before(history, day - 1) + rate_on(history, day - 1) }
}

// ## Adding up
// The rate can only change where a span starts or ends, so years are added in a few steps.

spec fn Span.is_steady(self, start: Int, end: Int) -> Bool {
  not (start < @start < end) and not (@end is some(own_end) and start < own_end < end)
}

spec fn Stretch.is_steady(self, start: Int, end: Int) -> Bool {
  @days.is_steady(start, end) and every period in @periods { period.days.is_steady(start, end) }
}

// Each `next_change` returns the first start or end after `day`, or `limit` if that's sooner.
fn Span.next_change(self, day: Day, limit: Day) -> Day {
  next = if day < @start { min(@start, limit) } else { limit }
  if @end is some(end) and day < end { min(end, next) } else { next }
}

fn Stretch.next_change(self, day: Day, limit: Day) -> Day {
  require day < limit
  claim day < result <= limit and @is_steady(day, result)

  var next = @days.next_change(day, limit)
  for period in @periods { next = period.days.next_change(day, next) }
  next
}

fn next_change(history: [Stretch], day: Day, limit: Day) -> Day {
  require day < limit
  claim day < result <= limit and every stretch in history { stretch.is_steady(day, result) }

  var next = limit
  for stretch in history { next = stretch.next_change(day, next) }
  next
}

// The first day after `start` that has another rate, or `limit` if that's sooner.
fn next_rate_change(history: [Stretch], start: Day, limit: Day) -> Day {
  require start < limit
  claim start < result <= limit
  claim every day in start..result { rate_on(history, day) == rate_on(history, start) }
  claim result == limit or rate_on(history, result) != rate_on(history, start)

  rate = rate_on(history, start)
  var end = start
  loop {
    invariant start <= end < limit and every day in start..=end { rate_on(history, day) == rate }

    next = next_change(history, end, limit)
    prove every day in end..next { rate_on(history, day) == rate } by {
      steady_days_earn_alike(history, end, next, day)
    }

    if next == limit or rate_on(history, next) != rate { return next }
    end = next
  }
}

proof fn steady_days_earn_alike(history: [Stretch], start: Day, end: Day, day: Int) {
  require start <= day < end, every stretch in history { stretch.is_steady(start, end) }
  claim rate_on(history, day) == rate_on(history, start)
}

proof fn equal_days_add_up(history: [Stretch], start: Day, end: Day, rate: Rate) {
  require start <= end, every day in start..end { rate_on(history, day) == rate }
  claim earned_before(history, end) == earned_before(history, start) + (end - start) * rate
  decreases end - start

  if start < end { equal_days_add_up(history, start, end - 1, rate) }
}

// Days in a row that each earned `rate`.
pub data Run { start: Day, end: Day, rate: Rate }

pub fn Run.points(self) -> Int { (@end - @start) * @rate }

spec fn Run.is_whole(self, history: [Stretch], today: Day) -> Bool {
  rate_on(history, @start - 1) != @rate and (@end == today or rate_on(history, @end) != @rate)
}

// The days before `today` that earned something, in order.
pub fn statement(history: [Stretch], today: Day) -> List<Run> {
  claim result.sum(run => run.points()) == earned_before(history, today)

  // Each run is of past days that earned just its rate.
  claim every run in result { run.start < run.end <= today and run.rate > 0 }
  claim every run in result {
    every day in run.start..run.end { rate_on(history, day) == run.rate }
  }

  // No day that earned is left out, and none is shown twice.
  claim every day in first_day..today {
    if rate_on(history, day) > 0 {
      any run in result { run.start <= day < run.end }
    }
  }

  claim every i in 0..result.size {
    every j in 0..i { result[j].end <= result[i].start }
  }

  // A run only starts or ends where the rate changes. A history has all the periods of a resident's
  // former households, so a break anywhere else could give away another household's dates.
  claim every run in result { run.is_whole(history, today) }

  var runs = List<Run>(), start = first_day
  while start < today {
    // The runs so far account for every day before `start`.
    invariant start <= today and runs.sum(run => run.points()) == earned_before(history, start)

    end = next_rate_change(history, start, today)
    rate = rate_on(history, start)
    proof equal_days_add_up(history, start, end, rate)
    if rate > 0 { runs.push(Run { start, end, rate }) }
    start = end
  }

  runs
}

pub fn total(history: [Stretch], today: Day) -> Int {
  claim result == earned_before(history, today)

  statement(history, today).sum(run => run.points())
}

// ## Moving
// A move splits a tenancy in two.

// Returns the days before `day`, and the rest. It's none if either part would be empty.
pub fn Span.split_at(self, day: Day) -> (Span, Span)? {
  claim (result is not none) == (@covers(day - 1) and @covers(day))

  if day == @start or not @covers(day) { return none }
  (Span { start: @start, end: day }, Span { start: day, end: @end })
}

// They give the same circumstances for each day before `today`.
pub spec fn say_the_same(first: [Period], second: [Period], today: Int) -> Bool {
  every effect: Effect {
    every day: Day {
      if day < today { applies(first, effect, day) == applies(second, effect, day) }
    }
  }
}

pub proof fn a_move_changes_no_day(
  before: [Period],
  after: [Period],
  others: [Period],
  tenancy: Span,
  day: Day,
) {
  require before == others + [Period { days: tenancy, effect: :tenancy }]
  require tenancy.split_at(day) is some((old_flat, new_flat))
    and after
      == others
        + [Period { days: old_flat, effect: :tenancy }, Period { days: new_flat, effect: :tenancy }]
  claim every today: Int { say_the_same(before, after, today) }
}

pub proof fn same_days_same_points(before: [Stretch], after: [Stretch], today: Day) {
  require before.size == after.size
  require every i in 0..before.size {
    before[i].days == after[i].days and say_the_same(before[i].periods, after[i].periods, today)
  }

  claim earned_before(before, today) == earned_before(after, today)
  decreases today - first_day

  if today > first_day {
    same_days_same_points(before, after, today - 1)
    prove every i in 0..before.size { before[i].rate_on(today - 1) == after[i].rate_on(today - 1) }
  }
}

// ## Combining

// Each past day earns the better of the two households' rates, and never both. So neither is worse
// off, and they gain nothing from the days that they both waited.
pub proof fn combining_counts_each_day_once(
  one: [Stretch],
  other: [Stretch],
  combined: [Stretch],
  today: Day,
) {
  require every stretch in one + other { combined.has(stretch) }
  require every stretch in combined { one.has(stretch) or other.has(stretch) }
  claim earned_before(combined, today) == better_of_each_day(one, other, today)
  claim earned_before(combined, today)
    >= max(earned_before(one, today), earned_before(other, today))
  claim earned_before(combined, today) <= earned_before(one, today) + earned_before(other, today)
  decreases today - first_day

  if today > first_day {
    combining_counts_each_day_once(one, other, combined, today - 1)
  }
}

spec fn better_of_each_day(one: [Stretch], other: [Stretch], day: Int) -> Int {
  decreases day - first_day

  if day <= first_day { return 0 }
  better_of_each_day(one, other, day - 1) + max(rate_on(one, day - 1), rate_on(other, day - 1))
}
