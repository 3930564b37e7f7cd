// Households apply for a kind of space, and withdraw. An application is saved as a wait for each
// resident, which waits.stet explains.
import error
import json { Json }
import server/db { Tx }
import server/http
import server/row
import server/verbs { Verbs }
import ./access { Caller, Secretary }
import ./allocation
import ./answers
import ./calendar { GivenDate }
import ./households
import ./spaces { SpaceKind }
import ./waits

pub fn add_routes(edit router: http.Router<Text>) {
  router.change("POST /households/:id/applications", apply)
  router.change("DELETE /households/:id/applications/:kind", withdraw)
}

// Closed applications are kept, so this stops a resident from filling the database with them.
const max_applications_a_day = 20

// The secretary gives `applied_on` to enter an application that was made on paper.
data NewApplication is Json { kind: SpaceKind, applied_on: GivenDate? }

fn apply(caller: Caller, edit tx: Tx, id: Int, new: NewApplication) {
  households.check_visible(edit tx, caller, id)
  if new.applied_on is not none and caller.person is not :secretary {
    fail error.forbidden("only the secretary may date an application")
  }

  applied_on = new.applied_on else calendar.today()
  calendar.check_not_future("applied_on", applied_on)

  residents = households.resident_ids(edit tx, caller, id)
  if residents.is_empty() {
    fail error.conflict("nobody is in that household", code: "no_residents")
  }

  if spaces.kinds_held(edit tx, caller, id).has(new.kind) {
    fail error.conflict("that household already has such a space", code: "has_space")
  }

  recent = row.required(tx.one<Int>("""
    select count(*) from {access.waits(caller)}
    where resident_id = any({residents}) and recorded_at > now() - {24h}
    """))
  if recent >= max_applications_a_day * residents.size {
    fail error.new(429, "that household has applied too often today", code: "too_many_applications")
  }

  if waits.is_waiting(edit tx, caller, id, new.kind) {
    fail error.conflict("that household is already waiting", code: "already_waiting")
  }

  waits.begin(edit tx, caller, id, new.kind, applied_on)
  allocation.start_offering(edit tx)
}

fn withdraw(caller: Caller, edit tx: Tx, id: Int, kind: SpaceKind) {
  answers.check_none_due(edit tx, caller, id, [kind])
  if not waits.close(edit tx, caller, id, kind, :withdrawn) { fail error.not_found() }
}
