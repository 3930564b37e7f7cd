// Keeps the list of households that were passed over. It's brought up to date in the same
// transaction as each change to a priority.
import json { Json }
import sql { Row }
import time { Date }
import server/db { Page, Tx }
import server/http
import server/row
import server/verbs { Verbs }
import ./access { Caller, Secretary }
import ./allocation { Entry }
import ./api { Paging }
import ./hindsight { Cause }
import ./offers { Offer }
import ./register { Periods }

pub fn add_routes(edit router: http.Router<Text>) {
  router.query("GET /passed-over", list_passed_over)
}

data PassedOver is Json, Row {
  offer_id: Int,
  made_on: Date,
  household_id: Int,
  cause: Cause,
  points_counted: Int,
  points_due: Int,
  winner_id: Int,
  winners_points_due: Int,
}

fn list_passed_over(caller: Caller, edit tx: Tx, paging: Paging) -> Page<PassedOver> {
  tx.page<PassedOver>(access.visible_findings(caller), "offer_id, household_id", paging.page())
}

// Reviews each offer that a change to this resident's priority, from that day on, could affect.
pub fn review_offers(edit tx: Tx, secretary: Secretary, resident_id: Int, since: Date) {
  later_offers = tx.all<Offer>(
    "select * from {access.visible_offers(access.as_caller(secretary))} where made_on > {since} order by id"
  )
  if later_offers.is_empty() { return }

  known = register.periods(edit tx)
  homes = tx.all<Int>(
    "select household_id from {access.stays(secretary)} where resident_id = {resident_id}"
  )
  for offer in later_offers { review_offer(edit tx, secretary, offer, homes, known) }
}

fn review_offer(edit tx: Tx, secretary: Secretary, offer: Offer, homes: [Int], known: Periods) {
  eligible = access.visible_entries(access.as_caller(secretary))
    .where("offer_id = {offer.id} and bar is null")

  // Points can only have changed for an entry that has days in one of the resident's households.
  var rivals = tx.all<Entry>("""
    select * from {eligible} where history @> any(array(
      select jsonb_build_array(jsonb_build_object('household_id', home))
      from unnest({homes}::bigint[]) home))
    """)
  if rivals.is_empty() { return }

  // If the winner's have, then anyone may now be ahead of them, or no longer be.
  if rivals.any(rival => rival.household_id == offer.household_id) {
    rivals = tx.all<Entry>("select * from {eligible}")
  }

  winner = row.required(
    tx.one<Entry>("select * from {eligible} where household_id = {offer.household_id}")
  ).standing()
  passed_over = rivals.filter_map(rival => {
    finding = try hindsight.review(rival.standing(), winner, offer.made_on.day_number(), known)
    PassedOver {
      offer_id: offer.id,
      made_on: offer.made_on,
      household_id: rival.household_id,
      cause: finding.cause,
      points_counted: rival.points,
      points_due: finding.points_due,
      winner_id: winner.household_id,
      winners_points_due: finding.winners_points_due,
    }
  })

  (findings, reviewed) = (access.findings(secretary), rivals.map(rival => rival.household_id))
  tx.execute(
    "delete from {findings} where offer_id = {offer.id} and household_id = any({reviewed})"
  )
  _ = tx.insert_all(findings, passed_over)
}
