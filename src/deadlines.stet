// How long a household has to answer an offer.
import sql
import time { Date }
import ./access { Offers }

const days_to_answer = 14
const max_days_ahead = 60

// The last day to answer an offer that's made on `made_on`, unless it's extended. `kept` is that of
// the household's offer that a departure revoked.
pub fn answer_by(made_on: Date, kept: Date? = none) -> Date {
  claim result.day_number() >= made_on.day_number() + 14
  claim if kept is some(had) { result.day_number() >= had.day_number() }

  // It gives no more time than those call for.
  claim result.day_number() == made_on.day_number() + 14 or kept == result

  usual = made_on.day_number() + days_to_answer
  if kept is some(had) and had.day_number() > usual { had } else { Date.from_day_number(usual) }
}

pub fn may_extend(present: Date, wanted: Date, today: Date) -> Bool {
  claim result == (present.day_number() < wanted.day_number() <= today.day_number() + 60)

  present < wanted and wanted.day_number() - today.day_number() <= max_days_ahead
}

// True of an offer that has lapsed, but is still saved as open. A read allows for those, and a
// change first calls `answers.lapse_overdue`.
pub fn is_overdue(today: Date) -> sql.Fragment<Offers> {
  "(offer.status = 'open' and offer.answer_by < {today})"
}
