// Households apply for a kind of space. An application has a row for each resident, so that each
// takes their own waiting days with them if the household changes. Those days start on the row's
// `applied_on`. The date that's shown, and that settles ties, is its `made_on`.
import error
import json { Json }
import sql { Row }
import time { Date }
import server/db { Tx }
import server/http
import server/row
import server/verbs { Verbs }
import ./access { Caller, Secretary }
import ./allocation
import ./answers
import ./calendar { GivenDate }
import ./households
import ./spaces

pub fn add_routes(edit router: http.Router<Text>) {
  router.change("POST /households/:id/applications", apply)
  router.change("DELETE /households/:id/applications/:kind", withdraw)
}

// There's a separate list for each.
pub type SpaceKind = garage | storage
pub SpaceKind is Json
pub SpaceKind is Row

// Closed applications are kept, so this stops a resident from filling the database with them.
const max_applications_a_day = 20

// The secretary gives `applied_on` to enter an application that was made on paper.
data NewApplication is Json { kind: SpaceKind, applied_on: GivenDate? }

fn apply(caller: Caller, edit tx: Tx, id: Int, new: NewApplication) {
  households.check_visible(edit tx, caller, id)
  if new.applied_on is not none and caller.person is not :secretary {
    fail error.forbidden("only the secretary may date an application")
  }

  applied_on = new.applied_on else calendar.today()
  calendar.check_not_future("applied_on", applied_on)

  residents = households.resident_ids(edit tx, caller, id)
  if residents.is_empty() {
    fail error.conflict("nobody is in that household", code: "no_residents")
  }

  if spaces.kinds_held(edit tx, caller, id).has(new.kind) {
    fail error.conflict("that household already has such a space", code: "has_space")
  }

  applications = access.applications(caller)
  recent = row.required(tx.one<Int>("""
    select count(*) from {applications}
    where resident_id = any({residents}) and recorded_at > now() - {24h}
    """))
  if recent >= max_applications_a_day * residents.size {
    fail error.new(429, "that household has applied too often today", code: "too_many_applications")
  }

  if is_waiting(edit tx, caller, id, new.kind) {
    fail error.conflict("that household is already waiting", code: "already_waiting")
  }

  var shares_id: Int? = none
  for start in wait_starts(edit tx, caller, id, applied_on) {
    row_id = row.required(tx.execute_one<Int>("""
      insert into {applications} (resident_id, kind, made_on, applied_on, shares_id)
      values ({start.resident_id}, {new.kind}, {applied_on}, {start.day}, {shares_id}) returning id
      """))
    shares_id = shares_id else row_id
  }

  allocation.offer_vacancies(edit tx)
}

data WaitStart is Row { resident_id: Int, day: Date }

// When each resident's wait begins, if the household applied on that day. Someone who has come from
// another household since waits from the day that they came, or it would earn that one's points
// too. Before a separation formed it, a household was whichever one its first resident was in.
//
// They're in the order that they were recorded in the household, so each has the turn that they'd
// have had if the application had been entered first.
fn wait_starts(
  edit tx: Tx,
  caller: Caller,
  household_id: Int,
  applied_on: Date,
) -> List<WaitStart> {
  stays = access.visible_stays(caller)
  residents = households.resident_ids(edit tx, caller, household_id)
  tx.all<WaitStart>("""
    with founding as (
        select id, resident_id from {stays} where household_id = {household_id} order by id limit 1),
      forerunner as (
        select household_id, daterange(lag(ends_before) over past, lead(starts_on) over past) as days
        from {stays} join founding using (resident_id)
        where stay.id <= founding.id window past as (order by stay.id)),
      arrival as (
        select resident_id, min(starts_on) as in_block, max(stay.id) as present_stay_id,
          min(lower(daterange(starts_on, ends_before) * days * daterange({applied_on}, null))) as came
        from {stays} left join forerunner using (household_id)
        where resident_id = any({residents}) group by resident_id)
    select resident_id, case when came > in_block then came else {applied_on} end as day
    from arrival order by present_stay_id
    """)
}

pub fn is_waiting(edit tx: Tx, caller: Caller, household_id: Int, kind: SpaceKind) -> Bool {
  residents = households.resident_ids(edit tx, caller, household_id)
  open = tx.all<Int>("""
    select id from {access.applications(caller)}
    where resident_id = any({residents}) and kind = {kind} and outcome is null
    """)
  not open.is_empty()
}

fn withdraw(caller: Caller, edit tx: Tx, id: Int, kind: SpaceKind) {
  answers.check_none_due(edit tx, caller, id, [kind])
  if not close(edit tx, caller, id, kind, :withdrawn) { fail error.not_found() }
}

pub type Outcome = withdrawn | has_space | left
pub Outcome is Row

// Takes a household off a list, which ends its points there. Returns false if it wasn't on it.
pub fn close(
  edit tx: Tx,
  caller: Caller,
  household_id: Int,
  kind: SpaceKind,
  outcome: Outcome,
) -> Bool {
  residents = households.resident_ids(edit tx, caller, household_id)
  closed = tx.execute_and_count("""
    update {access.applications(caller)} set outcome = {outcome}, closed_at = now()
    where resident_id = any({residents}) and kind = {kind} and outcome is null
    """)
  closed > 0
}

data Wait is Row {
  resident_id: Int,
  kind: SpaceKind,
  made_on: Date,
  applied_on: Date,
  shares_id: Int,
}

// Has everyone in a household wait for whatever any of them does. A newcomer's wait starts on the
// first day that they and someone who was waiting were both in it, so it adds no points. They go on
// the earliest application that that resident carries, so the household keeps its place in a tie
// whoever moves out later.
pub fn share_within(edit tx: Tx, secretary: Secretary, household_id: Int) {
  (applications, stays) = (access.all_applications(secretary), access.stays(secretary))
  missing = tx.all<Wait>("""
    select distinct on (newcomer.resident_id, kind) newcomer.resident_id, application.kind,
      greatest(newcomer.starts_on, stay.starts_on, application.applied_on) as applied_on,
      carried.made_on, coalesce(carried.shares_id, carried.id) as shares_id
    from {applications} join {stays} using (resident_id) join {stays} newcomer using (household_id)
      join {applications} carried on coalesce(carried.passed_to_id, carried.id) = application.id
    where household_id = {household_id} and application.outcome is null
      and stay.ends_before is null and newcomer.ends_before is null
      and (newcomer.resident_id, application.kind) not in (
        select own.resident_id, own.kind from {applications} own where own.outcome is null)
    order by newcomer.resident_id, kind, applied_on, made_on, shares_id
    """)
  for wait in missing { tx.insert(applications, wait) }
}

// A resident who stays when another leaves the block, and their open row on one list.
data Survivor is Row { resident_id: Int, row_id: Int, waiting_since: Date }

// A wait begins on the first of the days that it carries. A paper application may be dated before
// its resident came to the block, and they didn't wait until then.
fn survivors(
  edit tx: Tx,
  secretary: Secretary,
  household_id: Int,
  kind: SpaceKind,
) -> List<Survivor> {
  (applications, stays) = (access.all_applications(secretary), access.stays(secretary))
  residents = households.resident_ids(edit tx, access.as_caller(secretary), household_id)
  tx.all<Survivor>("""
    select own.resident_id, own.id as row_id,
      min(greatest(carried.applied_on, stay.starts_on)) as waiting_since
    from {applications} own
      join {applications} carried on coalesce(carried.passed_to_id, carried.id) = own.id
      join {stays} on stay.resident_id = carried.resident_id
    where own.resident_id = any({residents}) and own.kind = {kind} and own.outcome is null
    group by own.resident_id, own.id
    """)
}

fn choose_heir(staying: [Survivor]) -> Survivor? {
  // The wait is never lost while someone stays, and never goes to anyone else.
  claim (result is none) == staying.is_empty()
  claim if result is some(heir) { staying.has(heir) }

  // Nobody has waited longer, or as long and has a lower number.
  claim every other in staying {
    if result is some(heir) {
      heir.waiting_since < other.waiting_since
        or (heir.waiting_since == other.waiting_since and heir.resident_id <= other.resident_id)
    }
  }

  staying.min_by(survivor => (survivor.waiting_since, survivor.resident_id))
}

// Closes the rows of a resident whose stay in that household has just ended. On each list, all that
// they carried passes to one of those who are still in it.
pub fn pass_on(edit tx: Tx, secretary: Secretary, leaver_id: Int, household_id: Int) {
  applications = access.all_applications(secretary)
  for kind in SpaceKind.all {
    closed_id = tx.execute_one<Int>("""
      update {applications} set outcome = {Outcome.left}, closed_at = now()
      where resident_id = {leaver_id} and kind = {kind} and outcome is null returning id
      """)
      else continue
    heir = choose_heir(survivors(edit tx, secretary, household_id, kind)) else continue
    tx.must_change("""
      update {applications} set passed_to_id = {heir.row_id}
      where coalesce(passed_to_id, id) = {closed_id}
      """)
  }
}
