// Decides an old offer again, with the priorities as they're known now. Every other fact stays as
// it was known then, so any difference is down to a priority.
import json { Json }
import sql { Row }
import ./points { Day, Level, Period, Stretch }
import ./ranking { Score, Standing }
import ./register { Periods }

fn revise(stretch: Stretch, known_now: [Period]) -> Stretch {
  claim result.days == stretch.days
  claim every period: Period {
    result.periods.has(period)
      == if period.effect is :priority(_) {
        known_now.has(period)
      } else {
        stretch.periods.has(period)
      }
  }

  others = stretch.periods.filter(period => period.effect is not :priority(_))
  priorities = known_now.filter(period => period.effect is :priority(_))
  Stretch { household_id: stretch.household_id, days: stretch.days, periods: others + priorities }
}

fn revised_history(standing: Standing, known: Periods) -> List<Stretch> {
  claim result.size == standing.history.size
  claim every i, stretch in standing.history {
    result[i] == revise(stretch, known.of(stretch.household_id))
  }

  standing.history.map(stretch => revise(stretch, known.of(stretch.household_id)))
}

pub type Cause = late_priority | winners_priority_corrected
pub Cause is Json
pub Cause is Row

pub data Finding { cause: Cause, points_due: Int, winners_points_due: Int }

// Returns a finding if `rival` should have come before `winner` on that day.
pub fn review(rival: Standing, winner: Standing, day: Day, known: Periods) -> Finding? {
  spec due = points.earned_before(revised_history(rival, known), day)
  spec winners_due = points.earned_before(revised_history(winner, known), day)
  spec applied_earlier = not ranking.is_no_later(winner.score.applied, rival.score.applied)
  claim (result is not none)
    == (rival.bar is none and (due > winners_due or (due == winners_due and applied_earlier)))
  claim if result is some(finding) {
    finding.points_due == due and finding.winners_points_due == winners_due
  }

  // A household that lost fairly is only named if its points rose, or the winner's fell.
  claim if result is some(finding) and not rival.score.is_ahead_of(winner.score) {
    match finding.cause {
      :late_priority => due > rival.score.points
      :winners_priority_corrected => winners_due < winner.score.points
    }
  }

  if rival.bar is not none { return none }
  own = Score { ..rival.score, points: points.total(revised_history(rival, known), day) }
  winners = Score { ..winner.score, points: points.total(revised_history(winner, known), day) }
  if not own.is_ahead_of(winners) { return none }

  cause: Cause = if own.points > rival.score.points {
    :late_priority
  } else {
    :winners_priority_corrected
  }

  Finding { cause, points_due: own.points, winners_points_due: winners.points }
}

// The standing's points were right, and nothing has changed in its priorities before that day.
spec fn is_up_to_date(standing: Standing, day: Day, known: Periods) -> Bool {
  standing.score.points == points.earned_before(standing.history, day)
    and every stretch in standing.history {
      every level: Level {
        every past: Day {
          if past < day {
            points.applies(known.of(stretch.household_id), :priority(level), past)
              == points.applies(stretch.periods, :priority(level), past)
          }
        }
      }
    }
}

// A fair offer is never called into question by a priority that was recorded in time, or by one
// that only starts or ends afterward.
pub proof fn timely_priorities_name_nobody(
  rival: Standing,
  winner: Standing,
  day: Day,
  known: Periods,
) {
  require is_up_to_date(rival, day, known), is_up_to_date(winner, day, known)
  require not rival.score.is_ahead_of(winner.score)
  claim review(rival, winner, day, known) is none

  points.same_days_same_points(rival.history, revised_history(rival, known), day)
  points.same_days_same_points(winner.history, revised_history(winner, known), day)
}
