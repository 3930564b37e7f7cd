// The secretary records tenancies, verified priorities and suspensions. Each names a resident, and
// counts for whichever household they're in on the day. A record is never edited: a correction
// voids it and adds another.
import error
import json { Json }
import sql { Row }
import time { Date }
import server/db { Page, Tx }
import server/http { Created }
import server/row
import server/verbs { Verbs }
import ./access { Caller, Secretary }
import ./api { Added, Name, Paging }
import ./calendar { GivenDate }
import ./erasure
import ./passed_over
import ./points { Level, Span }

pub fn add_routes(edit router: http.Router<Text>) {
  router.change("POST /residents/:id/tenancies", add_tenancy)
  router.change("POST /residents/:id/priorities", add_priority)
  router.change("POST /residents/:id/suspensions", add_suspension)
  router.query("GET /circumstances", list_circumstances)
  router.change("POST /circumstances/:id/correct", correct_dates)
  router.change("POST /circumstances/:id/move", move_flat)
  router.change("DELETE /circumstances/:id", strike_out)
}

pub type Kind = tenancy | priority | suspension
pub Kind is Json
pub Kind is Row

// `detail` is a tenancy's flat, a priority's evidence or a suspension's reason.
data Fact is Row {
  resident_id: Int,
  kind: Kind,
  level: Level? = none,
  detail: Text,
  starts_on: Date,
  ends_before: Date?,
  replaces: Int? = none,
}

fn Fact.during(self, days: Span) -> Fact {
  Fact {
    ..self,
    starts_on: Date.from_day_number(days.start),
    ends_before: days.end.map(day => Date.from_day_number(day)),
  }
}

fn record(edit tx: Tx, secretary: Secretary, fact: Fact) -> Added {
  if fact.ends_before is some(end) and end <= fact.starts_on {
    fail error.with_field(error.bad_request("a period has to end after it starts"), "ends_before")
  }

  erasure.check_not_erased(edit tx, secretary, fact.resident_id)
  added = row.required(tx.execute_one<Added>("""
    insert into {access.circumstances(secretary)}
      (resident_id, kind, level, detail, starts_on, ends_before, replaces)
    values ({fact.resident_id}, {fact.kind}, {fact.level}, {fact.detail}, {fact.starts_on},
      {fact.ends_before}, {fact.replaces})
    returning id
    """))
  review_past_offers(edit tx, secretary, fact)
  added
}

fn review_past_offers(edit tx: Tx, secretary: Secretary, changed: Fact) {
  if changed.kind == :priority {
    passed_over.review_offers(edit tx, secretary, changed.resident_id, changed.starts_on)
  }
}

// Returns what the record said, as the start of one that replaces it.
fn void(edit tx: Tx, secretary: Secretary, id: Int) -> Fact {
  fact = error.found(tx.execute_one<Fact>("""
    update {access.circumstances(secretary)} set voided_at = now()
    where id = {id} and voided_at is null returning *
    """))
  review_past_offers(edit tx, secretary, fact)
  Fact { ..fact, replaces: id }
}

data NewTenancy is Json { flat: Name, starts_on: GivenDate, ends_before: GivenDate? }

fn add_tenancy(secretary: Secretary, edit tx: Tx, id: Int, new: NewTenancy) -> Created<Added> {
  NewTenancy { flat, starts_on, ends_before } = new
  fact = Fact { resident_id: id, kind: :tenancy, detail: flat, starts_on, ends_before }
  Created(record(edit tx, secretary, fact))
}

type Note = Text where 1 <= it.char_count() <= 2000

data NewPriority is Json {
  level: Level,
  evidence: Note,
  starts_on: GivenDate,
  ends_before: GivenDate?,
}

fn add_priority(secretary: Secretary, edit tx: Tx, id: Int, new: NewPriority) -> Created<Added> {
  NewPriority { level, evidence, starts_on, ends_before } = new
  fact = Fact { resident_id: id, kind: :priority, level, detail: evidence, starts_on, ends_before }
  Created(record(edit tx, secretary, fact))
}

data NewSuspension is Json { reason: Note, starts_on: GivenDate, ends_before: GivenDate? }

fn add_suspension(
  secretary: Secretary,
  edit tx: Tx,
  id: Int,
  new: NewSuspension,
) -> Created<Added> {
  NewSuspension { reason, starts_on, ends_before } = new
  fact = Fact { resident_id: id, kind: :suspension, detail: reason, starts_on, ends_before }
  Created(record(edit tx, secretary, fact))
}

data NewDates is Json { starts_on: GivenDate, ends_before: GivenDate? }

// This is also how to end a period that was left open.
fn correct_dates(secretary: Secretary, edit tx: Tx, id: Int, new: NewDates) -> Created<Added> {
  fact = Fact {
    ..void(edit tx, secretary, id),
    starts_on: new.starts_on,
    ends_before: new.ends_before,
  }

  Created(record(edit tx, secretary, fact))
}

data Move is Json { flat: Name, moved_on: GivenDate }

spec fn Fact.covers(self, day: Int) -> Bool {
  @starts_on.day_number() <= day and not (@ends_before is some(end) and end.day_number() <= day)
}

// Returns the tenancies of the old flat and the new one.
fn split_tenancy(tenancy: Fact, move: Move) -> (Fact, Fact)? {
  spec moved_on = move.moved_on.day_number()
  claim (result is not none) == (tenancy.covers(moved_on - 1) and tenancy.covers(moved_on))

  // Each of the tenancy's days is in just one of them, and no other day is in either.
  claim if result is some((before, after)) {
    every day: Int {
      before.covers(day) == (tenancy.covers(day) and day < moved_on)
        and after.covers(day) == (tenancy.covers(day) and day >= moved_on)
    }
  }

  claim if result is some((before, after)) {
    before.detail == tenancy.detail
      and after.detail == move.flat
      and every part in [before, after] {
        part.resident_id == tenancy.resident_id and part.kind == tenancy.kind
      }
  }

  days = calendar.span(tenancy.starts_on, tenancy.ends_before)
  (before, after) = try days.split_at(move.moved_on.day_number())
  (tenancy.during(before), Fact { ..tenancy.during(after), detail: move.flat })
}

fn move_flat(secretary: Secretary, edit tx: Tx, id: Int, move: Move) -> Created<Added> {
  tenancy = void(edit tx, secretary, id)
  if tenancy.kind != :tenancy {
    fail error.conflict("that isn't a tenancy", code: "not_a_tenancy")
  }

  (before, after) = split_tenancy(tenancy, move) else fail error.conflict(
    "a move has to be during the tenancy, after its first day",
    code: "outside_tenancy",
  )

  _ = record(edit tx, secretary, before)
  Created(record(edit tx, secretary, after))
}

fn strike_out(secretary: Secretary, edit tx: Tx, id: Int) { _ = void(edit tx, secretary, id) }

pub data Circumstance is Json, Row {
  id: Int,
  resident_id: Int,
  kind: Kind,
  level: Level?,
  detail: Text?,
  starts_on: Date,
  ends_before: Date?,
  replaces: Int?,
  recorded_at: Moment,
  voided_at: Moment?,
}

data Filter is http.Query { resident_id: Int? = none }

fn list_circumstances(
  caller: Caller,
  edit tx: Tx,
  filter: Filter,
  paging: Paging,
) -> Page<Circumstance> {
  var rows = access.visible_circumstances(caller)
  if filter.resident_id is some(id) { rows = rows.where("resident_id = {id}") }
  tx.page<Circumstance>(rows, "id", paging.page())
}
