// Offers each vacancy to whoever is first, and saves all that the choice was based on.
import json
import sql { Row }
import time { Date }
import server/db { Tx }
import server/jobs
import server/jobs_sql
import server/row
import ./access
import ./calendar
import ./deadlines
import ./points { Stretch }
import ./ranking { Applied, Bar, Ranking, Score, Standing }
import ./register
import ./spaces { SpaceKind }

// A household can become eligible with no request, as when its suspension runs out, and an offer
// can lapse.
pub fn run() {
  jobs_sql.every("offer vacancies", 1m, tx => {
    // During an upgrade, an older copy may still have been serving.
    deadlines.date_earlier_offers(edit tx)
    start_offering(edit tx)
  })
}

// ## Batches
// An offer saves an entry for everyone on its list, and a long transaction loses to every other
// write, however often it's tried. So offers are made in batches, each in one transaction.

// A batch that has saved this many entries makes no more offers.
const entries_per_batch = 1000

// It has one job while there are offers left to make, which belongs to the whole block.
data Backlog {}
Backlog is jobs_sql.Queue<Text> { name = "offer backlog" }
const backlog_owner: Text = "block"

// Makes the first batch of the offers that are due, and leaves any others to the backlog's job.
pub fn start_offering(edit tx: Tx) {
  if offer_batch(edit tx) == :more_left and Backlog {}.count_for(edit tx, backlog_owner) == 0 {
    Backlog {}.add(edit tx, backlog_owner, "")
  }
}

pub fn run_backlog() {
  // The usual waits after a failure grow to minutes.
  options = jobs.Options { waits: [1s, 10s] }
  Backlog {}.run_calls(:exact, (_: Text, _: jobs.Job<Text>) => continue_offering(), options)
}

// Makes the next batch, and has the job run again if there are more.
fn continue_offering() {
  if db.transaction(tx => offer_batch(edit tx)) == :more_left { fail jobs.again_in(0s) }
}

type Progress = finished | more_left

fn offer_batch(edit tx: Tx) -> Progress {
  // Counting everyone's points is costly, so it's only done where it leads to an offer.
  claim before ranking.rank(listed, today) {
    any rival in listed { rival.is_eligible(today) }
  }

  day = calendar.today()
  deadlines.lapse_overdue(edit tx, day)
  var entries_saved = 0
  for kind in SpaceKind.all {
    if offer_on_list(edit tx, kind, day, edit entries_saved) == :more_left { return :more_left }
  }

  deadlines.forget_kept(edit tx)
  :finished
}

// Offers one list's vacancies until the batch is full. One that nobody is eligible for is left for
// a later batch.
fn offer_on_list(edit tx: Tx, kind: SpaceKind, day: Date, edit entries_saved: Int) -> Progress {
  vacancies = unoffered_vacancies(edit tx, kind)
  if vacancies.is_empty() { return :finished }

  var candidates = register.candidates(edit tx, kind, day)
  for vacancy in vacancies {
    for edit candidate in candidates {
      candidate.has_refused_vacancy = vacancy.refused_by.has(candidate.household_id)
    }

    if not ranking.has_taker(candidates, day.day_number()) { continue }
    if entries_saved >= entries_per_batch { return :more_left }
    ranked = ranking.rank(candidates, day.day_number())
    winner_id = save_offer(edit tx, vacancy.id, kind, day, ranked)
    entries_saved += ranked.standings.size
    for edit candidate in candidates {
      if candidate.household_id == winner_id { candidate.has_offer = true }
    }
  }

  :finished
}

// `refused_by` has the households that declined it, or let its offer lapse.
data Unoffered is Row { id: Int, refused_by: List<Int> }

// The oldest is first.
fn unoffered_vacancies(edit tx: Tx, kind: SpaceKind) -> List<Unoffered> {
  block = access.whole_block()
  offers = block.offers()
  tx.all<Unoffered>("""
    select vacancy.id, array(
      select household_id from {offers}
      where vacancy_id = vacancy.id and status in ('declined', 'lapsed')
    ) as refused_by
    from {block.vacancies()} join {block.spaces()} on space.id = space_id
    where is_open and space.kind = {kind}
      and not exists (select 1 from {offers} where vacancy_id = vacancy.id and status = 'open')
    order by vacancy.id
    """)
}

// ## An offer's record

// Saves an offer to whoever is first, with the whole ranking. Returns that household's id.
fn save_offer(edit tx: Tx, vacancy_id: Int, kind: SpaceKind, day: Date, ranked: Ranking) -> Int {
  block = access.whole_block()
  winner_id = ranked.first?.household_id else panic("someone is eligible")
  answer_by = deadlines.for_new_offer(edit tx, kind, winner_id, day)
  offer_id = row.required(tx.execute_one<Int>("""
    insert into {block.offers()} (vacancy_id, kind, household_id, made_on, answer_by, list_size)
    values ({vacancy_id}, {kind}, {winner_id}, {day}, {answer_by}, {ranked.standings.size})
    returning id
    """))
  _ = tx.insert_all(block.entries(), entries_for(offer_id, ranked.standings))
  winner_id
}

// One household's standing when an offer was made.
pub data Entry {
  offer_id: Int,
  place: Int,
  household_id: Int,
  points: Int,
  applied_on: Date,
  application_id: Int,
  turn: Int,
  bar: Bar?,
  history: json.AsText<List<Stretch>>,
}

pub Entry is Row

spec fn Entry.records(self, standing: Standing) -> Bool {
  @household_id == standing.household_id
    and @points == standing.score.points
    and @applied_on.day_number() == standing.score.applied.day
    and @application_id == standing.score.applied.application_id
    and @turn == standing.score.applied.turn
    and @bar == standing.bar
    and @history.value == standing.history
}

fn entries_for(offer_id: Int, standings: [Standing]) -> List<Entry> {
  claim result.size == standings.size
  claim every i, entry in result {
    entry.offer_id == offer_id and entry.place == i + 1 and entry.records(standings[i])
  }

  List.filled_by(standings.size, i => {
    standing = standings[i]
    Entry {
      offer_id,
      place: i + 1,
      household_id: standing.household_id,
      points: standing.score.points,
      applied_on: Date.from_day_number(standing.score.applied.day),
      application_id: standing.score.applied.application_id,
      turn: standing.score.applied.turn,
      bar: standing.bar,
      history: json.AsText(standing.history),
    }
  })
}

pub fn Entry.standing(self) -> Standing {
  claim @records(result)

  applied = Applied { day: @applied_on.day_number(), application_id: @application_id, turn: @turn }
  score = Score { points: @points, applied }
  Standing { household_id: @household_id, score, bar: @bar, history: @history.value }
}
