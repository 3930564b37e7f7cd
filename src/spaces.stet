// The garages and storage rooms, and when each came free.
import error
import json { Json }
import sql { Row }
import time { Date }
import server/db { Page, Tx }
import server/http { Created }
import server/verbs { Verbs }
import ./access { Caller, Secretary }
import ./allocation
import ./api { Added, Name, Paging }
import ./calendar
import ./deadlines
import ./households
import ./waits

pub fn add_routes(edit router: http.Router<Text>) {
  router.query("GET /spaces", list_spaces)
  router.change("POST /spaces", add_space)
  router.query("GET /vacancies", list_vacancies)
  router.change("POST /vacancies", add_vacancy)
}

// There's a separate list for each.
pub type SpaceKind = garage | storage
pub SpaceKind is Json
pub SpaceKind is Row

// `held_by` is a household.
data Space is Json, Row { id: Int, name: Text, kind: SpaceKind, held_by: Int? }

fn list_spaces(caller: Caller, edit tx: Tx, paging: Paging) -> Page<Space> {
  tx.page<Space>(access.visible_spaces(caller), "id", paging.page())
}

pub fn kinds_held(edit tx: Tx, caller: Caller, household_id: Int) -> List<SpaceKind> {
  tx.all<SpaceKind>(
    "select distinct kind from {access.visible_spaces(caller)} where held_by = {household_id} order by kind"
  )
}

// `held_by` is for a space that was let before the service began.
data NewSpace is Json { name: Name, kind: SpaceKind, held_by: Int? }

fn add_space(secretary: Secretary, edit tx: Tx, new: NewSpace) -> Created<Added> {
  if new.held_by is some(holder) {
    households.check_exists(edit tx, secretary, holder)
    if waits.is_waiting(edit tx, access.as_caller(secretary), holder, new.kind) {
      fail error.conflict(
        "a waiting household only gets a space by an offer",
        code: "already_waiting",
      )
    }
  }

  added = tx.execute_one<Added>("""
    insert into {access.spaces(secretary)} (name, kind, held_by)
    values ({new.name}, {new.kind}, {new.held_by})
    on conflict (name) do nothing returning id
    """)
    else fail error.conflict("another space has that name", code: "name_taken")
  Created(added)
}

data Vacancy is Json, Row {
  id: Int,
  space_id: Int,
  freed_on: Date,
  given_up_by: Int?,
  is_open: Bool,
}

fn list_vacancies(caller: Caller, edit tx: Tx, paging: Paging) -> Page<Vacancy> {
  tx.page<Vacancy>(access.visible_vacancies(caller), "id", paging.page())
}

// It has to name the holder, so that a stale request can't take a space from the next one.
data NewVacancy is Json { space_id: Int, given_up_by: Int? }

fn add_vacancy(secretary: Secretary, edit tx: Tx, new: NewVacancy) -> Created<Vacancy> {
  (spaces, vacancies) = (access.spaces(secretary), access.vacancies(secretary))
  space = error.found(tx.find<Space>(spaces, new.space_id))
  if space.held_by != new.given_up_by {
    fail error.conflict(
      "given_up_by has to be the household that holds the space",
      code: "wrong_holder",
    )
  }

  tx.must_change("update {spaces} set held_by = null where id = {space.id}")

  // If the space is vacant and nobody has an offer of it, start again, so that those who declined
  // it get another chance.
  deadlines.lapse_overdue(edit tx, calendar.today())
  tx.execute("""
    update {vacancies} set is_open = false
    where space_id = {space.id} and is_open and not exists (
      select 1 from {access.visible_offers(access.as_caller(secretary))}
      where offer.vacancy_id = vacancy.id and offer.status = 'open')
    """)
  vacancy = tx.execute_one<Vacancy>("""
    insert into {vacancies} (space_id, freed_on, given_up_by)
    values ({space.id}, {calendar.today()}, {new.given_up_by})
    on conflict do nothing returning *
    """)
    else fail error.conflict("that space is under offer", code: "under_offer")
  allocation.start_offering(edit tx)
  Created(vacancy)
}
