// Reads the waiting households out of the database, as the rules in points and ranking need them.
import sql { Row, Rows }
import time { Date }
import server/db { Tx }
import ./access { Circumstances }
import ./calendar
import ./circumstances
import ./deadlines
import ./points { Effect, Level, Period, Stretch }
import ./ranking { Applied, Candidate }
import ./refusals { Refusal }
import ./spaces { SpaceKind }
import ./waits

// Each household's circumstances: those of its residents, for as long as they were in it.
pub type Periods { by_household: Map<Int, List<Period>> }

pub fn Periods.of(self, household_id: Int) -> List<Period> {
  copy @by_household.get(household_id) else []
}

pub data PeriodRow is Row {
  household_id: Int,
  kind: circumstances.Kind,
  level: Level?,
  starts_on: Date,
  ends_before: Date?,
}

fn PeriodRow.period(self) -> Period {
  effect: Effect = match @kind {
    :tenancy => :tenancy
    :suspension => :suspension
    :priority => :priority(@level else panic("the table requires a priority to have a level"))
  }

  Period { days: calendar.span(@starts_on, @ends_before), effect }
}

// The days on which each of these circumstances counts, and for which household.
pub fn periods_from(recorded: Rows<Circumstances>) -> Rows<PeriodRow> {
  """
    select household_id, kind, level,
      greatest(stay.starts_on, circumstance.starts_on) as starts_on,
      least(stay.ends_before, circumstance.ends_before) as ends_before
    from {recorded} join {access.whole_block().stays()} using (resident_id)
    where voided_at is null and daterange(stay.starts_on, stay.ends_before)
      && daterange(circumstance.starts_on, circumstance.ends_before)
    """
}

pub fn periods(edit tx: Tx) -> Periods {
  block = access.whole_block()
  rows = tx.all<PeriodRow>("""
    select * from {periods_from(block.circumstances())} counted
    union all
    select household_id, kind, level, starts_on, ends_before from {block.kept_periods()}
    order by starts_on, ends_before, kind, level
    """)

  var by_household = Map<Int, List<Period>>()
  for found in rows {
    by_household.get_or_insert(found.household_id, []).push(found.period())
  }

  Periods { by_household }
}

data RefusalRow is Row { household_id: Int, space_id: Int, refused_on: Date? }

// The unexcused refusals that each household's present residents carry. A lapse that isn't saved
// yet is that of the offer's household, since any change to the household would have saved it.
fn refusals_by_household(edit tx: Tx, kind: SpaceKind, today: Date) -> Map<Int, List<Refusal>> {
  block = access.whole_block()
  rows = tx.all<RefusalRow>("""
    select carried.household_id, space_id, closed_on as refused_on
    from {waits.carried(block.waits(), block.stays())} carried
      join {block.refusals()} on refusal.application_id = carried.id
      join {block.offers()} on offer.id = offer_id
      join {block.vacancies()} on vacancy.id = vacancy_id
    where carried.kind = {kind} and not is_excused
    union
    select household_id, space_id, answer_by + 1
    from {block.offers()} join {block.vacancies()} on vacancy.id = vacancy_id
    where kind = {kind} and {deadlines.is_overdue(today)}
    """)

  var by_household = Map<Int, List<Refusal>>()
  for found in rows {
    refused_on = found.refused_on else panic("closes_in_time requires a day")
    refusal = Refusal { space_id: found.space_id, day: refused_on.day_number() }
    by_household.get_or_insert(found.household_id, []).push(refusal)
  }

  by_household
}

// The part of a carried wait that its resident spent in the household `waited_in`. Someone who left
// the block on the day that their wait began has waited nowhere, but their application still counts
// in a tie.
data StretchRow is Row {
  household_id: Int,
  application_id: Int,
  turn: Int,
  applied_on: Date,
  waited_in: Int?,
  starts_on: Date,
  ends_before: Date?,
}

pub fn candidates(edit tx: Tx, kind: SpaceKind, today: Date) -> List<Candidate> {
  block = access.whole_block()
  known = periods(edit tx)
  refused = refusals_by_household(edit tx, kind, today)
  offered = Set.of(tx.all<Int>("""
    select household_id from {block.offers()}
    where kind = {kind} and status = 'open' and ({deadlines.is_overdue(today)}) is not true
    """))
  rows = tx.all<StretchRow>("""
    select carried.household_id, application_id, carried.id as turn, applied_on,
      stay.household_id as waited_in, greatest(stay.starts_on, began_on) as starts_on,
      stay.ends_before
    from {waits.carried(block.waits(), block.stays())} carried
      left join {block.stays()} on stay.resident_id = carried.resident_id
        and daterange(stay.starts_on, stay.ends_before) && daterange(began_on, null)
    where kind = {kind}
    order by applied_on, application_id, turn, stay.id
    """)

  var waiting = Map<Int, Candidate>()
  for found in rows {
    // The rows are in order, so a household's first has its earliest application.
    edit candidate = waiting.get_or_insert_by(found.household_id, () => Candidate {
      household_id: found.household_id,
      applied: Applied {
        day: found.applied_on.day_number(),
        application_id: found.application_id,
        turn: found.turn,
      },
      history: [],
      periods: known.of(found.household_id),
      refusals: copy refused.get(found.household_id) else [],
      has_offer: offered.has(found.household_id),
    })

    waited_in = found.waited_in else continue
    candidate.history.push_unique(Stretch {
      household_id: waited_in,
      days: calendar.span(found.starts_on, found.ends_before),
      periods: known.of(waited_in),
    })
  }

  waiting.values()
}
