// The secretary keeps the register of households and their residents, and hands out tokens.
import error
import json { Json }
import sql { Row }
import time { Date }
import server/auth
import server/db { Page, Tx }
import server/http { Created }
import server/row
import server/verbs { Verbs }
import ./access { Caller, Secretary }
import ./api { Added, Name, Paging }
import ./calendar { GivenDate }
import ./deadlines
import ./erasure
import ./waits

pub fn add_routes(edit router: http.Router<Text>) {
  router.query("GET /households", list_households)
  router.change("POST /households", add_household)
  router.query("GET /households/:id/stays", list_stays)
  router.change("POST /households/:id/residents", add_resident)

  // A token is never stored, so a retry can't be sent the same one. It gets a new one.
  router.change("POST /residents/:id/token", replace_token, key: :ignored)
}

data Household is Json, Row { id: Int, name: Text }

// Another household gets 404, as if it didn't exist.
pub fn check_visible(edit tx: Tx, caller: Caller, id: Int) {
  _ = error.found(tx.find<Household>(access.visible_households(caller), id))
}

pub fn check_exists(edit tx: Tx, secretary: Secretary, id: Int) {
  _ = error.found(tx.find<Household>(access.households(secretary), id))
}

// Those who are in the household now.
pub fn resident_ids(edit tx: Tx, caller: Caller, id: Int) -> List<Int> {
  tx.all<Int>("""
    select resident_id from {access.visible_stays(caller)}
    where household_id = {id} and ends_before is null order by resident_id
    """)
}

fn list_households(caller: Caller, edit tx: Tx, paging: Paging) -> Page<Household> {
  tx.page<Household>(access.visible_households(caller), "id", paging.page())
}

data NewHousehold is Json { name: Name }

fn add_household(secretary: Secretary, edit tx: Tx, new: NewHousehold) -> Created<Added> {
  Created(create(edit tx, secretary, new.name))
}

pub fn create(edit tx: Tx, secretary: Secretary, name: Str) -> Added {
  households = access.households(secretary)
  row.required(
    tx.execute_one<Added>("insert into {households} (name) values ({name}) returning id")
  )
}

data Stay is Json, Row {
  id: Int,
  resident_id: Int,
  name: Text,
  starts_on: Date,
  ends_before: Date?,
}

// Who is in the household, and who used to be.
fn list_stays(caller: Caller, edit tx: Tx, id: Int, paging: Paging) -> Page<Stay> {
  check_visible(edit tx, caller, id)
  stays: sql.Rows<Stay> = """
    select stay.id, resident_id, name, starts_on, ends_before
    from {access.visible_stays(caller)} join {access.visible_residents(caller)} on resident.id = resident_id
    where household_id = {id}
    """
  tx.page<Stay>(stays, "id", paging.page())
}

data NewResident is Json { name: Name, joined_on: GivenDate }

fn add_resident(secretary: Secretary, edit tx: Tx, id: Int, new: NewResident) -> Created<Added> {
  check_exists(edit tx, secretary, id)
  calendar.check_not_future("joined_on", new.joined_on)
  deadlines.lapse_overdue(edit tx, calendar.today())
  resident = row.required(tx.execute_one<Added>("""
    insert into {access.residents(secretary)} (name) values ({new.name}) returning id
    """))
  tx.execute("""
    insert into {access.stays(secretary)} (resident_id, household_id, starts_on)
    values ({resident.id}, {id}, {new.joined_on})
    """)
  waits.share_within(edit tx, secretary, id)
  Created(resident)
}

// The resident's last token stops working.
fn replace_token(secretary: Secretary, edit tx: Tx, id: Int) -> http.Response {
  erasure.check_not_erased(edit tx, secretary, id)
  token = auth.new_token()
  residents = access.residents(secretary)
  tx.must_change("update {residents} set token_hash = {token.hash} where id = {id}")
  http.json_with_token(201, "token", token)
}
