// The secretary erases the details of someone who has left the block. That changes nobody's
// points, since each household keeps the days that their circumstances counted for it.
import error
import server/db { Tx }
import server/http
import server/verbs { Verbs }
import ./access { Secretary }
import ./register

pub fn add_routes(edit router: http.Router<Text>) {
  router.change("POST /residents/:id/erase", erase)
}

// An unknown resident gets 404.
fn is_erased(edit tx: Tx, secretary: Secretary, id: Int) -> Bool {
  error.found(tx.one<Bool>("select is_erased from {access.residents(secretary)} where id = {id}"))
}

pub fn check_not_erased(edit tx: Tx, secretary: Secretary, id: Int) {
  if is_erased(edit tx, secretary, id) {
    fail error.conflict("that resident has been erased", code: "erased")
  }
}

// Saves a leaver's periods as their households' own, so that their circumstances can be deleted.
// Their stays are over, so those periods can't change.
fn keep_periods(edit tx: Tx, secretary: Secretary, leaver_id: Int) {
  theirs = access.circumstances(secretary).where("resident_id = {leaver_id}").read_only()
  tx.execute("""
    insert into {access.kept_periods(secretary)} (household_id, kind, level, starts_on, ends_before)
    select * from {register.periods_from(theirs)} counted
    """)
}

fn erase(secretary: Secretary, edit tx: Tx, id: Int) {
  if is_erased(edit tx, secretary, id) { return }
  present_stay = tx.one<Int>(
    "select id from {access.stays(secretary)} where resident_id = {id} and ends_before is null"
  )
  if present_stay is not none {
    fail error.conflict("that resident still lives in the block", code: "still_resident")
  }

  keep_periods(edit tx, secretary, id)
  tx.execute("delete from {access.circumstances(secretary)} where resident_id = {id}")
  tx.must_change("""
    update {access.residents(secretary)} set is_erased = true, name = '(erased)', token_hash = null
    where id = {id}
    """)
}
