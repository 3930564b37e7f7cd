// A household accepts or declines its offer, or the secretary does that for it. The secretary may
// also revoke, extend or excuse one.
import error
import json { Json }
import time { Date }
import server/db { Tx }
import server/http
import server/row
import server/verbs { Verbs }
import ./access { Caller, Secretary }
import ./allocation
import ./calendar
import ./deadlines
import ./offers { Offer, Status }
import ./ranking
import ./register
import ./spaces { SpaceKind }
import ./waits

pub fn add_routes(edit router: http.Router<Text>) {
  router.change("POST /offers/:id/accept", accept)
  router.change("POST /offers/:id/decline", decline)
  router.change("POST /offers/:id/revoke", revoke)
  router.change("POST /offers/:id/extend", extend)
  router.change("POST /offers/:id/excuse", excuse)
}

fn find_open(edit tx: Tx, caller: Caller, id: Int, today: Date) -> Offer {
  deadlines.lapse_overdue(edit tx, today)
  offer = error.found(tx.find<Offer>(access.own_offers(caller), id))
  if offer.status != :open {
    fail error.conflict("that offer is no longer open", code: "offer_closed")
  }

  offer
}

fn close(edit tx: Tx, caller: Caller, id: Int, status: Status, today: Date) -> Offer {
  _ = find_open(edit tx, caller, id, today)
  row.required(tx.execute_one<Offer>("""
    update {access.own_offers(caller)}
    set status = {status}, closed_on = {today}, closed_at = now(),
      closed_by_secretary = {caller.person is :secretary}
    where id = {id} returning *
    """))
}

fn accept(caller: Caller, edit tx: Tx, id: Int) -> Offer {
  today = calendar.today()
  offer = close(edit tx, caller, id, :accepted, today)
  periods = register.periods(edit tx).of(offer.household_id)
  if ranking.circumstance_bar(periods, today.day_number()) is not none {
    fail error.conflict("that household is suspended, or has no tenancy", code: "not_eligible")
  }

  block = access.whole_block()
  space_id = row.required(
    tx.execute_one<Int>(
      "update {block.vacancies()} set is_open = false where id = {offer.vacancy_id} returning space_id"
    )
  )
  tx.must_change("update {block.spaces()} set held_by = {offer.household_id} where id = {space_id}")
  _ = waits.close(edit tx, caller, offer.household_id, offer.kind, :has_space)
  offer
}

fn decline(caller: Caller, edit tx: Tx, id: Int) -> Offer {
  offer = close(edit tx, caller, id, :declined, calendar.today())
  waits.record_refusal(edit tx, access.whole_block(), offer)
  allocation.start_offering(edit tx)
  offer
}

// Has the vacancy decided again, as after a correction. The same household may still be first.
fn revoke(secretary: Secretary, edit tx: Tx, id: Int) -> Offer {
  offer = close(edit tx, access.as_caller(secretary), id, :revoked, calendar.today())
  allocation.start_offering(edit tx)
  offer
}

data Extension is Json { answer_by: Date }

fn extend(secretary: Secretary, edit tx: Tx, id: Int, extension: Extension) -> Offer {
  (caller, today) = (access.as_caller(secretary), calendar.today())
  deadlines.date_earlier_offers(edit tx)
  offer = find_open(edit tx, caller, id, today)
  present = offer.answer_by else panic("every open offer has just been dated")
  if not deadlines.may_extend(present, extension.answer_by, today) {
    fail error.with_field(
      error.bad_request("it has to be later than the present one, and at most 60 days from today"),
      "answer_by",
    )
  }

  row.required(tx.execute_one<Offer>("""
    update {access.own_offers(caller)} set answer_by = {extension.answer_by}
    where id = {id} returning *
    """))
}

fn excuse(secretary: Secretary, edit tx: Tx, id: Int) -> Offer {
  deadlines.lapse_overdue(edit tx, calendar.today())
  offers = access.own_offers(access.as_caller(secretary))
  _ = error.found(tx.find<Offer>(offers, id))
  excused = tx.execute_one<Offer>("""
    update {offers} set is_excused = true
    where id = {id} and status in ('declined', 'lapsed') returning *
    """)
    else fail error.conflict("that offer wasn't declined, and didn't lapse", code: "not_refused")
  allocation.start_offering(edit tx)
  excused
}

// The household keeps their deadlines, for any offers that it gets when they're decided again.
pub fn revoke_for_departure(edit tx: Tx, secretary: Secretary, household_id: Int) {
  (caller, today) = (access.as_caller(secretary), calendar.today())
  for offer in open_offers(edit tx, caller, household_id, today) {
    _ = close(edit tx, caller, offer.id, :revoked, today)
    deadlines.keep(edit tx, offer)
  }
}

fn open_offers(edit tx: Tx, caller: Caller, household_id: Int, today: Date) -> List<Offer> {
  deadlines.lapse_overdue(edit tx, today)
  tx.all<Offer>("""
    select * from {access.own_offers(caller)}
    where household_id = {household_id} and status = 'open' order by id
    """)
}

// An offer is made to a household as it stands on a list, so it has to be answered before that
// household combines, separates or withdraws.
pub fn check_none_due(edit tx: Tx, caller: Caller, household_id: Int, kinds: [SpaceKind]) {
  open = open_offers(edit tx, caller, household_id, calendar.today())
  if open.any(offer => kinds.has(offer.kind)) {
    fail error.conflict("that household has to answer its offer first", code: "has_offer")
  }
}
