// Who is eligible, and who comes first.
import json { Json }
import sql { Row }
import ./points { Day, Period, Stretch }
import ./refusals { Refusal }

// A household's earliest open application. The id orders those that were made on the same day. The
// parts of a separated household share one, and `turn` says whose resident was put on it first.
pub data Applied { day: Day, application_id: Int, turn: Int }

// A household that's waiting. `periods` are its own circumstances.
pub data Candidate {
  household_id: Int,
  applied: Applied,
  history: List<Stretch>,
  periods: List<Period>,
  refusals: List<Refusal> = [],
  has_offer: Bool,
  has_refused_vacancy: Bool = false,  // It declined this one, or let its offer lapse.
}

// Why a household can't be offered a vacancy. Replies and saved records say `declined` for a lapse
// too.
pub type Bar = no_tenancy | suspended | has_offer | declined | resting
pub Bar is Json
pub Bar is Row

pub spec fn Candidate.is_eligible(self, today: Day) -> Bool {
  points.applies(@periods, :tenancy, today)
    and not points.applies(@periods, :suspension, today)
    and not @has_offer
    and not @has_refused_vacancy
    and not refusals.has_three_spaces(@refusals, today)
}

// The bars that also stop a household from accepting an offer that it already has.
pub fn circumstance_bar(periods: [Period], today: Day) -> Bar? {
  if not points.applies(periods, :tenancy, today) { return :no_tenancy }
  if points.applies(periods, :suspension, today) { :suspended } else { none }
}

fn Candidate.bar(self, today: Day) -> Bar? {
  if @has_refused_vacancy { return :declined }
  if @has_offer { return :has_offer }
  if circumstance_bar(@periods, today) is some(bar) { return bar }
  if refusals.is_resting(@refusals, today) { :resting } else { none }
}

// The bar on today's statement. Unlike an offer's record, it puts first what stops the household
// from accepting.
pub fn Candidate.statement_bar(self, today: Day) -> Bar? {
  claim (result is none) == @is_eligible(today)
  claim if result is some(bar) { @is_barred_by(bar, today) }
  claim if @is_barred_by(:no_tenancy, today) or @is_barred_by(:suspended, today) {
    result is some(:no_tenancy | :suspended)
  }

  circumstance_bar(@periods, today) else @bar(today)
}

// This counts nobody's points, so it's much cheaper than `rank`.
pub fn has_taker(candidates: [Candidate], today: Day) -> Bool {
  claim result == any candidate in candidates { candidate.is_eligible(today) }

  candidates.any(candidate => candidate.bar(today) is none)
}

// All that decides the order.
pub data Score { points: Int, applied: Applied }

pub fn Score.is_ahead_of(self, other: Score) -> Bool {
  claim result
    == (@points > other.points
      or (@points == other.points and not is_no_later(other.applied, @applied)))

  if @points != other.points { return @points > other.points }
  if @applied.day != other.applied.day { return @applied.day < other.applied.day }
  if @applied.application_id != other.applied.application_id {
    return @applied.application_id < other.applied.application_id
  }

  @applied.turn < other.applied.turn
}

pub data Standing { household_id: Int, score: Score, bar: Bar?, history: List<Stretch> }

spec fn Candidate.is_barred_by(self, bar: Bar, today: Day) -> Bool {
  match bar {
    :no_tenancy => not points.applies(@periods, :tenancy, today)
    :suspended => points.applies(@periods, :suspension, today)
    :has_offer => @has_offer
    :declined => @has_refused_vacancy

    // It's only given if no other bar applies.
    :resting => refusals.has_three_spaces(@refusals, today)
      and Candidate { ..self, refusals: [] }.is_eligible(today)
  }
}

// All that the standing says is true of the candidate. It's saved with an offer, and later decides
// who was passed over.
spec fn Standing.is_true_of(self, candidate: Candidate, today: Day) -> Bool {
  @household_id == candidate.household_id
    and @score.applied == candidate.applied
    and @score.points == points.earned_before(candidate.history, today)
    and @history == candidate.history
    and if @bar is some(bar) {
      candidate.is_barred_by(bar, today)
    } else {
      candidate.is_eligible(today)
    }
}

pub fn Candidate.standing(self, today: Day) -> Standing {
  claim result.is_true_of(self, today)
  claim (result.bar is none) == @is_eligible(today)

  score = Score { points: points.total(@history, today), applied: @applied }
  Standing { household_id: @household_id, score, bar: @bar(today), history: @history }
}

// Whatever a household has refused, it has the same points and the same place in a tie.
pub proof fn refusals_cost_no_place(one: Candidate, other: Candidate, today: Day) {
  require one.history == other.history and one.applied == other.applied
  claim one.standing(today).score == other.standing(today).score
}

// A barred household keeps its place in `standings`. `first` is the best of the others.
pub data Ranking { standings: List<Standing>, first: Standing? }

pub fn rank(candidates: [Candidate], today: Day) -> Ranking {
  // Everyone is listed once, with their own points, application, bar and history.
  claim result.standings.size == candidates.size
  claim every candidate in candidates {
    any standing in result.standings { standing.is_true_of(candidate, today) }
  }

  claim every standing in result.standings {
    any candidate in candidates { standing.is_true_of(candidate, today) }
  }

  claim is_permutation(result.standings, candidates.map(candidate => candidate.standing(today)))

  // Nobody is listed below a household that they're ahead of.
  claim every i in 0..result.standings.size {
    every j in 0..i {
      not result.standings[i].score.is_ahead_of(result.standings[j].score)
    }
  }

  // A space never stands empty while someone is eligible, and never goes to anyone who isn't.
  claim (result.first is not none) == any candidate in candidates { candidate.is_eligible(today) }
  claim if result.first is some(first) {
    any candidate in candidates {
      candidate.is_eligible(today)
        and candidate.household_id == first.household_id
        and candidate.applied == first.score.applied
        and points.earned_before(candidate.history, today) == first.score.points
    }
  }

  // The list bears the choice out: everyone above the winner is barred.
  claim if result.first is some(first) {
    any i in 0..result.standings.size {
      result.standings[i] == first and every j in 0..i { result.standings[j].bar is not none }
    }
  }

  // Nobody eligible has more points, or as many and an earlier application.
  claim every rival in candidates {
    if result.first is some(first) and rival.is_eligible(today) {
      points.earned_before(rival.history, today) < first.score.points
        or (points.earned_before(rival.history, today) == first.score.points
          and is_no_later(first.score.applied, rival.applied))
    }
  }

  var standings = candidates.map(candidate => candidate.standing(today))
  standings.sort_with((one, other) => one.score.is_ahead_of(other.score))
  first = copy standings.first_where(standing => standing.bar is none)
  Ranking { first, standings }
}

pub spec fn is_no_later(one: Applied, other: Applied) -> Bool {
  (one.day, one.application_id, one.turn) <= (other.day, other.application_id, other.turn)
}
