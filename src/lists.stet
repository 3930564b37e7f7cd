// Today's order, and how a household's points add up.
import error
import json { Json }
import sql { Row }
import time { Date }
import server/db { Tx }
import server/http
import server/verbs { Verbs }
import ./access { Caller }
import ./calendar
import ./households
import ./points
import ./ranking { Bar, Standing }
import ./refusals
import ./register
import ./spaces { SpaceKind }

pub fn add_routes(edit router: http.Router<Text>) {
  router.query("GET /lists/:kind", show_list)
  router.query("GET /households/:id/applications/:kind", show_statement)
}

// What any resident may know of a household. It has no names, and no reasons.
pub data Place {
  place: Int,
  household_id: Int,
  points: Int,
  applied_on: Date,
  application_id: Int,
  is_eligible: Bool,
}

pub Place is Row

pub fn places(standings: [Standing]) -> List<Place> {
  claim result.size == standings.size
  claim every i, standing in standings {
    result[i].place == i + 1
      and result[i].household_id == standing.household_id
      and result[i].points == standing.score.points
      and result[i].applied_on.day_number() == standing.score.applied.day
      and result[i].application_id == standing.score.applied.application_id
      and result[i].is_eligible == (standing.bar is none)
  }

  List.filled_by(standings.size, i => {
    standing = standings[i]
    Place {
      place: i + 1,
      household_id: standing.household_id,
      points: standing.score.points,
      applied_on: Date.from_day_number(standing.score.applied.day),
      application_id: standing.score.applied.application_id,
      is_eligible: standing.bar is none,
    }
  })
}

data WaitingList is Json { day: Date, ranking: List<Place> }

fn show_list(_: Caller, edit tx: Tx, kind: SpaceKind) -> WaitingList {
  day = calendar.today()
  ranked = ranking.rank(register.candidates(edit tx, kind, day), day.day_number())
  WaitingList { day, ranking: places(ranked.standings) }
}

pub data Line { starts_on: Date, ends_before: Date, rate: Int, points: Int }

// Only today's statement has `refusals` and `rest_ends_before`.
pub data Statement {
  day: Date,
  applied_on: Date,
  points: Int,
  bar: Bar?,
  refusals: Int? = none,
  rest_ends_before: Date? = none,
  lines: List<Line>,
}

pub Statement is Json

pub fn statement(standing: Standing, day: Date) -> Statement {
  claim result.day == day and result.applied_on.day_number() == standing.score.applied.day
  claim result.points == standing.score.points and result.bar == standing.bar

  // There's a line for each run, with the same days and rate.
  spec runs = points.statement(standing.history, day.day_number())
  claim result.lines.size == runs.size
  claim every i, line in result.lines {
    line.starts_on.day_number() == runs[i].start
      and line.ends_before.day_number() == runs[i].end
      and line.rate == runs[i].rate
      and line.points == (runs[i].end - runs[i].start) * line.rate
  }

  claim result.lines.sum(line => line.points)
    == points.earned_before(standing.history, day.day_number())

  lines = points.statement(standing.history, day.day_number()).map(run => Line {
    starts_on: Date.from_day_number(run.start),
    ends_before: Date.from_day_number(run.end),
    rate: run.rate,
    points: run.points(),
  })

  applied_on = Date.from_day_number(standing.score.applied.day)
  Statement { day, applied_on, points: standing.score.points, bar: standing.bar, lines }
}

fn show_statement(caller: Caller, edit tx: Tx, id: Int, kind: SpaceKind) -> Statement {
  households.check_visible(edit tx, caller, id)
  day = calendar.today()
  candidates = register.candidates(edit tx, kind, day)
  candidate = candidates.first_where(each => each.household_id == id) else fail error.not_found()
  rest_end = refusals.rest_ends_before(candidate.refusals, day.day_number())
  Statement {
    ..statement(candidate.standing(day.day_number()), day),
    bar: candidate.statement_bar(day.day_number()),
    refusals: refusals.spaces_refused(candidate.refusals, day.day_number()).size,
    rest_ends_before: rest_end.map(end => Date.from_day_number(end)),
  }
}
