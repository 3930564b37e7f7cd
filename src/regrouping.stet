// Households combine and separate, and residents leave. Each takes effect today. Waiting days and
// circumstances belong to residents, so they follow without being copied or added up.
import error
import json { Json }
import time { Date }
import server/db { Tx }
import server/http { Created }
import server/verbs { Verbs }
import ./access { Secretary }
import ./allocation
import ./answers
import ./api { Added, Name }
import ./calendar
import ./households
import ./spaces { SpaceKind }
import ./waits

pub fn add_routes(edit router: http.Router<Text>) {
  router.change("POST /households/:id/combine", combine)
  router.change("POST /households/:id/separate", separate)
  router.change("POST /residents/:id/leave", leave_block)
}

// Returns a household's residents, or fails if it can't be changed now.
fn residents_to_regroup(edit tx: Tx, secretary: Secretary, id: Int) -> List<Int> {
  caller = access.as_caller(secretary)
  households.check_exists(edit tx, secretary, id)
  answers.check_none_due(edit tx, caller, id, SpaceKind.all)
  residents = households.resident_ids(edit tx, caller, id)
  if residents.is_empty() {
    fail error.conflict("nobody is in that household", code: "no_residents")
  }

  residents
}

fn end_stays(edit tx: Tx, secretary: Secretary, residents: [Int], today: Date) {
  tx.must_change("""
    update {access.stays(secretary)} set ends_before = {today}
    where resident_id = any({residents}) and ends_before is null
    """)
}

fn transfer(edit tx: Tx, secretary: Secretary, residents: [Int], household_id: Int) {
  today = calendar.today()
  end_stays(edit tx, secretary, residents, today)
  tx.execute("""
    insert into {access.stays(secretary)} (resident_id, household_id, starts_on, after_offer_id)
    select unnest({residents}::bigint[]), {household_id}, {today}::date,
      (select max(offer.id) from {access.visible_offers(access.as_caller(secretary))})
    """)
}

data Combination is Json { joining_household_id: Int }

fn combine(secretary: Secretary, edit tx: Tx, id: Int, combination: Combination) {
  joining = combination.joining_household_id
  if joining == id {
    fail error.bad_request("a household can't combine with itself")
  }

  _ = residents_to_regroup(edit tx, secretary, id)
  newcomers = residents_to_regroup(edit tx, secretary, joining)

  transfer(edit tx, secretary, newcomers, id)
  tx.execute("update {access.spaces(secretary)} set held_by = {id} where held_by = {joining}")

  caller = access.as_caller(secretary)
  for kind in spaces.kinds_held(edit tx, caller, id) {
    _ = waits.close(edit tx, caller, id, kind, :has_space)
  }

  waits.share_within(edit tx, secretary, id)
}

// The residents who form a new household, and any spaces that go with them.
data Separation is Json { name: Name, resident_ids: Set<Int>, space_ids: Set<Int> = Set() }

fn separate(secretary: Secretary, edit tx: Tx, id: Int, separation: Separation) -> Created<Added> {
  residents = residents_to_regroup(edit tx, secretary, id)
  leaving = residents.filter(resident => separation.resident_ids.has(resident))
  if leaving.size != separation.resident_ids.size {
    fail error.conflict(
      "not all of those residents are in that household",
      code: "not_in_household",
    )
  }

  if leaving.is_empty() or leaving.size == residents.size {
    fail error.conflict("each household needs a resident", code: "no_residents")
  }

  added = households.create(edit tx, secretary, separation.name)
  transfer(edit tx, secretary, leaving, added.id)
  handed_over = tx.execute_and_count("""
    update {access.spaces(secretary)} set held_by = {added.id}
    where id = any({separation.space_ids.keys()}) and held_by = {id}
    """)
  if handed_over != separation.space_ids.size {
    fail error.conflict("that household doesn't hold all of those spaces", code: "wrong_holder")
  }

  Created(added)
}

// This doesn't wait for an offer to be answered, or someone who has gone could still answer it.
fn leave_block(secretary: Secretary, edit tx: Tx, id: Int) {
  household_id = error.found(
    tx.one<Int>(
      "select household_id from {access.stays(secretary)} where resident_id = {id} and ends_before is null"
    )
  )

  answers.revoke_for_departure(edit tx, secretary, household_id)
  tx.must_change("update {access.residents(secretary)} set token_hash = null where id = {id}")
  end_stays(edit tx, secretary, [id], calendar.today())
  waits.pass_on(edit tx, secretary, id, household_id)
  allocation.start_offering(edit tx)
}
