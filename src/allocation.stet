// Offers each vacancy to whoever is first, and saves all that the choice was based on.
import json
import sql { Row }
import time { Date }
import server/db { Tx }
import server/jobs
import server/jobs_sql
import server/row
import ./access
import ./applications { SpaceKind }
import ./calendar
import ./deadlines
import ./points { Stretch }
import ./ranking { Applied, Bar, Score, Standing }
import ./register

// A household can become eligible with no request, as when its suspension runs out, and an offer
// can lapse.
pub fn run() {
  jobs_sql.every("offer vacancies", 1m, tx => {
    // During an upgrade, an older copy may still have been serving.
    deadlines.date_earlier_offers(edit tx)
    offer_vacancies(edit tx)
  })
}

// An offer saves an entry for everyone on its list, and a long transaction loses to every other
// write, however often it's tried. So one that has saved this many makes no more offers.
const entries_per_transaction = 1000

// It has one job while there are offers left to make, which belongs to the whole block.
data Backlog {}
Backlog is jobs_sql.Queue<Text> { name = "offer backlog" }
const backlog_owner: Text = "block"

// Makes the offers that are due. If there are many, the rest follow in the background.
pub fn offer_vacancies(edit tx: Tx) {
  if offer_some(edit tx) == :more_left and Backlog {}.count_for(edit tx, backlog_owner) == 0 {
    Backlog {}.add(edit tx, backlog_owner, "")
  }
}

pub fn run_backlog() {
  // The usual waits after a failure grow to minutes.
  options = jobs.Options { waits: [1s, 10s] }
  Backlog {}.run_calls(:exact, (_: Text, _: jobs.Job<Text>) => offer_next(), options)
}

fn offer_next() {
  if db.transaction(tx => offer_some(edit tx)) == :more_left { fail jobs.again_in(0s) }
}

data Unoffered is Row { id: Int, declined_by: List<Int> }
type Progress = finished | more_left

// The oldest vacancy goes first. One that nobody is eligible for is left for a later call.
fn offer_some(edit tx: Tx) -> Progress {
  // Counting everyone's points is costly, so it's only done where it leads to an offer.
  claim before ranking.rank(listed, today) {
    any rival in listed { rival.is_eligible(today) }
  }

  (block, day) = (access.whole_block(), calendar.today())
  deadlines.lapse_overdue(edit tx, day)
  offers = block.offers()
  var entries_saved = 0
  for kind in SpaceKind.all {
    vacancies = tx.all<Unoffered>("""
      select vacancy.id, array(
        select household_id from {offers}
        where vacancy_id = vacancy.id and status in ('declined', 'lapsed')
      ) as declined_by
      from {block.vacancies()} join {block.spaces()} on space.id = space_id
      where is_open and space.kind = {kind}
        and not exists (select 1 from {offers} where vacancy_id = vacancy.id and status = 'open')
      order by vacancy.id
      """)
    if vacancies.is_empty() { continue }

    var candidates = register.candidates(edit tx, kind, day)
    for vacancy in vacancies {
      for edit candidate in candidates {
        candidate.has_declined = vacancy.declined_by.has(candidate.household_id)
      }

      if not ranking.has_taker(candidates, day.day_number()) { continue }
      if entries_saved >= entries_per_transaction { return :more_left }
      ranked = ranking.rank(candidates, day.day_number())
      first = ranked.first else panic("someone is eligible")
      answer_by = deadlines.for_new_offer(edit tx, kind, first.household_id, day)
      offer_id = row.required(tx.execute_one<Int>("""
        insert into {offers} (vacancy_id, kind, household_id, made_on, answer_by, list_size)
        values ({vacancy.id}, {kind}, {first.household_id}, {day}, {answer_by},
          {ranked.standings.size})
        returning id
        """))
      entries_saved += tx.insert_all(block.entries(), entries_for(offer_id, ranked.standings))
      for edit candidate in candidates {
        if candidate.household_id == first.household_id { candidate.has_offer = true }
      }
    }
  }

  deadlines.forget_kept(edit tx)
  :finished
}

// One household's standing when an offer was made.
pub data Entry {
  offer_id: Int,
  place: Int,
  household_id: Int,
  points: Int,
  applied_on: Date,
  application_id: Int,
  turn: Int,
  bar: Bar?,
  history: json.AsText<List<Stretch>>,
}

pub Entry is Row

spec fn Entry.records(self, standing: Standing) -> Bool {
  @household_id == standing.household_id
    and @points == standing.score.points
    and @applied_on.day_number() == standing.score.applied.day
    and @application_id == standing.score.applied.application_id
    and @turn == standing.score.applied.turn
    and @bar == standing.bar
    and @history.value == standing.history
}

fn entries_for(offer_id: Int, standings: [Standing]) -> List<Entry> {
  claim result.size == standings.size
  claim every i, entry in result {
    entry.offer_id == offer_id and entry.place == i + 1 and entry.records(standings[i])
  }

  List.filled_by(standings.size, i => {
    standing = standings[i]
    Entry {
      offer_id,
      place: i + 1,
      household_id: standing.household_id,
      points: standing.score.points,
      applied_on: Date.from_day_number(standing.score.applied.day),
      application_id: standing.score.applied.application_id,
      turn: standing.score.applied.turn,
      bar: standing.bar,
      history: json.AsText(standing.history),
    }
  })
}

pub fn Entry.standing(self) -> Standing {
  claim @records(result)

  applied = Applied { day: @applied_on.day_number(), application_id: @application_id, turn: @turn }
  score = Score { points: @points, applied }
  Standing { household_id: @household_id, score, bar: @bar, history: @history.value }
}
