// A wait is one resident's part of their household's application. Each resident has their own, so
// that they take their waiting days with them if the household changes. When they leave the block,
// their wait passes to someone who stays. So a resident *carries* their own open wait on a list,
// and any that have passed to it.
//
// Waits are the rows of the table `application`, whose columns have older names. Only `add` and
// `carried` use those:
//
//     In the code      Column      What it is
//     applied_on       made_on     The application's date, which replies show and ties go by
//     began_on         applied_on  The day from which this resident waits, which may be later
//     application_id   shares_id   The id of the application's first wait. It's null in that one
import sql { Row, Rows }
import time { Date }
import server/db { Tx }
import server/row
import ./access { Block, Caller, Secretary, Stays, Table, Waits }
import ./households
import ./offers { Offer }
import ./spaces { SpaceKind }

// ## The waits that a resident carries

// The id of the wait that carries this one, which is its own unless it has been passed on. The
// index application_by_carrier is on this expression.
const carried_by: Sql = "coalesce(application.passed_to_id, application.id)"

pub data CarriedWait is Row {
  id: Int,  // Its turn too, since waits are numbered as they're put on an application.
  kind: SpaceKind,
  application_id: Int,
  applied_on: Date,
  resident_id: Int,  // Who did the waiting.
  began_on: Date,
  carrier_id: Int,  // The resident who carries it.
  carriers_wait_id: Int,
  household_id: Int,         // Where the carrier lives now.
  carrier_here_since: Date,  // The carrier has waited there in person since this day.
}

// Every wait that still counts, with who carries it.
pub fn carried(waits: Rows<Waits>, stays: Rows<Stays>) -> Rows<CarriedWait> {
  """
    select application.id, own.kind,
      coalesce(application.shares_id, application.id) as application_id,
      application.made_on as applied_on, application.resident_id,
      application.applied_on as began_on, own.resident_id as carrier_id, own.id as carriers_wait_id,
      home.household_id, greatest(home.starts_on, own.applied_on) as carrier_here_since
    from {waits} own join {stays} home using (resident_id) join {waits} on {carried_by} = own.id
    where own.outcome is null and home.ends_before is null
    """
}

fn all_carried(secretary: Secretary) -> Rows<CarriedWait> {
  carried(access.all_waits(secretary).read_only(), access.stays(secretary).read_only())
}

pub fn is_waiting(edit tx: Tx, caller: Caller, household_id: Int, kind: SpaceKind) -> Bool {
  residents = households.resident_ids(edit tx, caller, household_id)
  open = tx.all<Int>("""
    select id from {access.waits(caller)}
    where resident_id = any({residents}) and kind = {kind} and outcome is null
    """)
  not open.is_empty()
}

// ## Beginning a wait

data NewWait is Row {
  resident_id: Int,
  kind: SpaceKind,
  application_id: Int?,
  applied_on: Date,
  began_on: Date,
}

fn add(edit tx: Tx, waits: Table<Waits>, new: NewWait) {
  tx.execute("""
    insert into {waits} (resident_id, kind, shares_id, made_on, applied_on)
    values ({new.resident_id}, {new.kind}, {new.application_id}, {new.applied_on}, {new.began_on})
    """)
}

// Puts everyone in a household on a new application, which takes its id from the first wait.
pub fn begin(edit tx: Tx, caller: Caller, household_id: Int, kind: SpaceKind, applied_on: Date) {
  waits = access.waits(caller)
  var application_id: Int? = none
  for start in wait_starts(edit tx, caller, household_id, applied_on) {
    WaitStart { resident_id, began_on } = start
    add(edit tx, waits, NewWait { resident_id, kind, application_id, applied_on, began_on })
    application_id = application_id else row.required(tx.one<Int>("""
      select id from {waits} where resident_id = {resident_id} and kind = {kind} and outcome is null
      """))
  }
}

data WaitStart is Row { resident_id: Int, began_on: Date }

// When each resident's wait begins, if the household applied on that day. Someone who has come from
// another household since waits from the day that they came, or it would earn that one's points
// too. The query has four steps:
//
// 1. `founding` is the first stay that was recorded in the household.
// 2. `forerunner` says which household this one was on each day. Before a separation formed it, it
//    was whichever one its founder was in. The first range of `days` has no start, and the last,
//    which is the household's own, has no end.
// 3. `arrival` has the day that each resident came to the block, and their first day in a
//    forerunner on or after the application's date. Multiplying ranges gives their overlap.
// 4. If that second day is the later one, the wait begins on it. Otherwise they came straight from
//    outside the block, and it begins on the application's date, though no day earns until they
//    came.
//
// They're in the order that they were recorded in the household, so each has the turn that they'd
// have had if the application had been entered first.
fn wait_starts(
  edit tx: Tx,
  caller: Caller,
  household_id: Int,
  applied_on: Date,
) -> List<WaitStart> {
  stays = access.visible_stays(caller)
  residents = households.resident_ids(edit tx, caller, household_id)
  tx.all<WaitStart>("""
    with founding as (
        select id, resident_id from {stays} where household_id = {household_id} order by id limit 1),
      forerunner as (
        select household_id, daterange(lag(ends_before) over past, lead(starts_on) over past) as days
        from {stays} join founding using (resident_id)
        where stay.id <= founding.id window past as (order by stay.id)),
      arrival as (
        select resident_id, max(stay.id) as present_stay_id, min(starts_on) as in_block_from,
          min(lower(daterange(starts_on, ends_before) * days * daterange({applied_on}, null)))
            as in_household_from
        from {stays} left join forerunner using (household_id)
        where resident_id = any({residents}) group by resident_id)
    select resident_id,
      case when in_household_from > in_block_from then in_household_from else {applied_on} end
        as began_on
    from arrival order by present_stay_id
    """)
}

// Has everyone in a household wait for whatever any of them does. A newcomer's wait begins on the
// first day that they and someone who was waiting were both in it, so it adds no points. They go on
// the earliest application that that resident carries, so the household keeps its place in a tie
// whoever moves out later. Several newcomers go on it in order of their numbers.
pub fn share_within(edit tx: Tx, secretary: Secretary, household_id: Int) {
  waits = access.all_waits(secretary)
  missing = tx.all<NewWait>("""
    select distinct on (newcomer.resident_id, kind) newcomer.resident_id, kind, application_id,
      applied_on, greatest(newcomer.starts_on, carrier_here_since) as began_on
    from {all_carried(secretary)} carried join {access.stays(secretary)} newcomer using (household_id)
    where household_id = {household_id} and newcomer.ends_before is null
      and (newcomer.resident_id, carried.kind) not in (
        select own.resident_id, own.kind from {waits} own where own.outcome is null)
    order by newcomer.resident_id, kind, began_on, applied_on, application_id
    """)
  for wait in missing { add(edit tx, waits, wait) }
}

// ## Refusals

// Saves a decline or a lapse against the wait of everyone who's in the household. So it goes
// wherever their days go, and ends with them. Despite its name, `application_id` here is a wait's
// id.
pub fn record_refusal(edit tx: Tx, block: Block, offer: Offer) {
  tx.execute("""
    insert into {block.refusals()} (application_id, offer_id)
    select wait.id, {offer.id}::bigint
    from {block.waits()} wait join {block.stays()} using (resident_id)
    where household_id = {offer.household_id} and ends_before is null
      and kind = {offer.kind} and outcome is null
    """)
}

// ## Ending a wait, or passing it on

pub type Outcome = withdrawn | has_space | left
pub Outcome is Row

// Takes a household off a list, which ends its points there. Returns false if it wasn't on it.
pub fn close(
  edit tx: Tx,
  caller: Caller,
  household_id: Int,
  kind: SpaceKind,
  outcome: Outcome,
) -> Bool {
  residents = households.resident_ids(edit tx, caller, household_id)
  closed = tx.execute_and_count("""
    update {access.waits(caller)} set outcome = {outcome}, closed_at = now()
    where resident_id = any({residents}) and kind = {kind} and outcome is null
    """)
  closed > 0
}

// A resident who stays when another leaves the block, and their own wait on one list.
data Survivor is Row { resident_id: Int, wait_id: Int, waiting_since: Date }

// Each has waited since the first of the days that they carry. A paper application may be dated
// before its resident came to the block, and they didn't wait until then.
fn survivors(
  edit tx: Tx,
  secretary: Secretary,
  household_id: Int,
  kind: SpaceKind,
) -> List<Survivor> {
  tx.all<Survivor>("""
    select carrier_id as resident_id, carriers_wait_id as wait_id,
      min(greatest(began_on, stay.starts_on)) as waiting_since
    from {all_carried(secretary)} carried join {access.stays(secretary)} using (resident_id)
    where carried.household_id = {household_id} and kind = {kind}
    group by carrier_id, carriers_wait_id
    """)
}

fn choose_heir(staying: [Survivor]) -> Survivor? {
  // The wait is never lost while someone stays, and never goes to anyone else.
  claim (result is none) == staying.is_empty()
  claim if result is some(heir) { staying.has(heir) }

  // Nobody has waited longer, or as long and has a lower number.
  claim every other in staying {
    if result is some(heir) {
      heir.waiting_since < other.waiting_since
        or (heir.waiting_since == other.waiting_since and heir.resident_id <= other.resident_id)
    }
  }

  staying.min_by(survivor => (survivor.waiting_since, survivor.resident_id))
}

// Closes the waits of a resident whose stay in that household has just ended. On each list, all
// that they carried passes to one of those who are still in it.
pub fn pass_on(edit tx: Tx, secretary: Secretary, leaver_id: Int, household_id: Int) {
  waits = access.all_waits(secretary)
  for kind in SpaceKind.all {
    closed_id = tx.execute_one<Int>("""
      update {waits} set outcome = {Outcome.left}, closed_at = now()
      where resident_id = {leaver_id} and kind = {kind} and outcome is null returning id
      """)
      else continue
    heir = choose_heir(survivors(edit tx, secretary, household_id, kind)) else continue
    tx.must_change(
      "update {waits} set passed_to_id = {heir.wait_id} where {carried_by} = {closed_id}"
    )
  }
}
