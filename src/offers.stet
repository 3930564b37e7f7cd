// Offers, and the record of who was first for each.
import error
import json { Json }
import sql { Row }
import time { Date }
import server/db { Page, Tx }
import server/http
import server/verbs { Verbs }
import ./access { Caller }
import ./allocation { Entry }
import ./api { Paging }
import ./calendar
import ./deadlines
import ./lists { Place, Statement }
import ./spaces { SpaceKind }

pub fn add_routes(edit router: http.Router<Text>) {
  router.query("GET /offers", list_offers)
  router.query("GET /offers/:id", show_offer)
  router.query("GET /offers/:id/households/:household_id", show_statement)
}

pub type Status = open | accepted | declined | revoked | lapsed
pub Status is Json
pub Status is Row

pub data Offer is Json, Row {
  id: Int,
  vacancy_id: Int,
  kind: SpaceKind,
  household_id: Int,
  made_on: Date,
  answer_by: Date?,  // It's none if the offer was closed before there were deadlines.
  status: Status,
  closed_at: Moment?,
  closed_by_secretary: Bool?,
  is_excused: Bool,
}

// An offer is shown as lapsed from midnight, whether or not that has been saved yet.
fn current_offers(caller: Caller) -> sql.Rows<Offer> {
  """
    select id, vacancy_id, kind, household_id, made_on, answer_by, closed_at, closed_by_secretary,
      is_excused,
      case when {deadlines.is_overdue(calendar.today())} then 'lapsed' else status end as status
    from {access.visible_offers(caller)}
    """
}

data Filter is http.Query {
  household_id: Int? = none,
  vacancy_id: Int? = none,
  status: Status? = none,
}

fn list_offers(caller: Caller, edit tx: Tx, filter: Filter, paging: Paging) -> Page<Offer> {
  var rows = current_offers(caller)
  if filter.household_id is some(id) { rows = rows.where("household_id = {id}") }
  if filter.vacancy_id is some(id) { rows = rows.where("vacancy_id = {id}") }
  if filter.status is some(status) { rows = rows.where("status = {status}") }
  tx.page<Offer>(rows, "id", paging.page())
}

data Decision is Json { offer: Offer, ranking: List<Place> }

fn show_offer(caller: Caller, edit tx: Tx, id: Int) -> Decision {
  offer = error.found(tx.find<Offer>(current_offers(caller), id))
  ranking = tx.all<Place>("select * from {access.visible_places(caller, id)} places order by place")
  Decision { offer, ranking }
}

// How a household's points added up, by what was known when the offer was made.
fn show_statement(caller: Caller, edit tx: Tx, id: Int, household_id: Int) -> Statement {
  offer = error.found(tx.find<Offer>(access.visible_offers(caller), id))
  entry = error.found(tx.one<Entry>("""
    select * from {access.visible_entries(caller)}
    where offer_id = {id} and household_id = {household_id}
    """))
  lists.statement(entry.standing(), offer.made_on)
}
