// A household accepts or declines its offer, or the secretary does that for it.
import error
import server/db { Tx }
import server/http
import server/row
import server/verbs { Verbs }
import ./access { Caller, Secretary }
import ./allocation
import ./applications { SpaceKind }
import ./calendar
import ./offers { Offer, Status }
import ./ranking
import ./register

pub fn add_routes(edit router: http.Router<Text>) {
  router.change("POST /offers/:id/accept", accept)
  router.change("POST /offers/:id/decline", decline)
  router.change("POST /offers/:id/revoke", revoke)
}

fn close(edit tx: Tx, caller: Caller, id: Int, status: Status) -> Offer {
  own_offers = access.own_offers(caller)
  _ = error.found(tx.find<Offer>(own_offers, id))
  tx.execute_one<Offer>("""
    update {own_offers}
    set status = {status}, closed_at = now(), closed_by_secretary = {caller.person is :secretary}
    where id = {id} and status = 'open' returning *
    """)
    else fail error.conflict("that offer is no longer open", code: "offer_closed")
}

fn accept(caller: Caller, edit tx: Tx, id: Int) -> Offer {
  offer = close(edit tx, caller, id, :accepted)
  periods = register.periods(edit tx).of(offer.household_id)
  if ranking.circumstance_bar(periods, calendar.today().day_number()) is not none {
    fail error.conflict("that household is suspended, or has no tenancy", code: "not_eligible")
  }

  block = access.whole_block()
  space_id = row.required(
    tx.execute_one<Int>(
      "update {block.vacancies()} set is_open = false where id = {offer.vacancy_id} returning space_id"
    )
  )
  tx.must_change("update {block.spaces()} set held_by = {offer.household_id} where id = {space_id}")
  _ = applications.close(edit tx, caller, offer.household_id, offer.kind, :has_space)
  offer
}

fn decline(caller: Caller, edit tx: Tx, id: Int) -> Offer {
  offer = close(edit tx, caller, id, :declined)
  allocation.offer_vacancies(edit tx)
  offer
}

// Has the vacancy decided again, as after a correction. The same household may still be first.
fn revoke(secretary: Secretary, edit tx: Tx, id: Int) -> Offer {
  offer = close(edit tx, access.as_caller(secretary), id, :revoked)
  allocation.offer_vacancies(edit tx)
  offer
}

pub fn revoke_all(edit tx: Tx, secretary: Secretary, household_id: Int) {
  caller = access.as_caller(secretary)
  for offer in open_offers(edit tx, caller, household_id) {
    _ = close(edit tx, caller, offer.id, :revoked)
  }

  allocation.offer_vacancies(edit tx)
}

fn open_offers(edit tx: Tx, caller: Caller, household_id: Int) -> List<Offer> {
  tx.all<Offer>("""
    select * from {access.own_offers(caller)}
    where household_id = {household_id} and status = 'open' order by id
    """)
}

// An offer is made to a household as it stands on a list, so it has to be answered before that
// household combines, separates or withdraws.
pub fn check_none_due(edit tx: Tx, caller: Caller, household_id: Int, kinds: [SpaceKind]) {
  if open_offers(edit tx, caller, household_id).any(offer => kinds.has(offer.kind)) {
    fail error.conflict("that household has to answer its offer first", code: "has_offer")
  }
}
