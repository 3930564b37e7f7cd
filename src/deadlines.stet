// How long a household has to answer an offer, and what happens when that time runs out.
import sql
import time { Date }
import server/db { Tx }
import ./access { Offers }
import ./calendar
import ./offers { Offer }
import ./spaces { SpaceKind }
import ./waits

const days_to_answer = 14
const max_days_ahead = 60

// The last day to answer an offer that's made on `made_on`, unless it's extended. `kept` is that of
// the household's offer that a departure revoked.
pub fn answer_by(made_on: Date, kept: Date? = none) -> Date {
  claim result.day_number() >= made_on.day_number() + 14
  claim if kept is some(had) { result.day_number() >= had.day_number() }

  // It gives no more time than those call for.
  claim result.day_number() == made_on.day_number() + 14 or kept == result

  usual = made_on.day_number() + days_to_answer
  if kept is some(had) and had.day_number() > usual { had } else { Date.from_day_number(usual) }
}

pub fn may_extend(present: Date, wanted: Date, today: Date) -> Bool {
  claim result == (present.day_number() < wanted.day_number() <= today.day_number() + 60)

  present < wanted and wanted.day_number() - today.day_number() <= max_days_ahead
}

// An open offer that was made by a build without deadlines has as long as one that's made today.
pub fn date_earlier_offers(edit tx: Tx) {
  tx.execute("""
    update {access.whole_block().offers()} set answer_by = {answer_by(calendar.today())}
    where status = 'open' and answer_by is null
    """)
}

// ## Lapses

// True of an offer that has lapsed, but is still saved as open. A read allows for those, and a
// change first calls `lapse_overdue`.
pub fn is_overdue(today: Date) -> sql.Fragment<Offers> {
  "(offer.status = 'open' and offer.answer_by < {today})"
}

// Saves each lapse that has happened by today. A change calls this before it looks at open offers,
// or alters who is waiting in a household, so that a lapse falls on those who were there for it.
pub fn lapse_overdue(edit tx: Tx, today: Date) {
  block = access.whole_block()
  lapsed = tx.execute_all<Offer>("""
    update {block.offers()} set status = 'lapsed', closed_on = answer_by + 1
    where {is_overdue(today)} returning *
    """)
  for offer in lapsed { waits.record_refusal(edit tx, block, offer) }
}

// ## Keeping a deadline through a departure
// A departure revokes the household's offers, and has them decided again. With a backlog that
// happens in a later transaction, so their deadlines are saved until then.

pub fn keep(edit tx: Tx, revoked: Offer) {
  last_day = revoked.answer_by else return
  tx.execute("""
    insert into {access.whole_block().kept_deadlines()} (kind, household_id, answer_by)
    values ({revoked.kind}, {revoked.household_id}, {last_day})
    """)
}

// The deadline of an offer that's made today. It uses up any that the household kept on that list.
pub fn for_new_offer(edit tx: Tx, kind: SpaceKind, household_id: Int, today: Date) -> Date {
  kept = tx.execute_one<Date>("""
    delete from {access.whole_block().kept_deadlines()}
    where kind = {kind} and household_id = {household_id} returning answer_by
    """)
  answer_by(today, kept)
}

// Call this once every offer that's due has been made. A household that still has a kept deadline
// got no new offer from its departure.
pub fn forget_kept(edit tx: Tx) {
  tx.execute("delete from {access.whole_block().kept_deadlines()}")
}
