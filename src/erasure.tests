import json
import keys
import sql
import server/db
import server/scenarios { Reply, TestClient, day, kill, move_clock, start }
import server/test_db
import ./scenes { Resident, date_of, secretary, with_server }

with scenarios
with Keys, keys.KeyChecks = scenes.test_keys()

fn record(resident: Resident, route: Str, take details: json.Writer) -> Reply {
  body = details.put("starts_on", date_of(-1000)).finish()
  secretary().post("/residents/{resident.id}/{route}", body)
}

// They came to household 1 1,000 days ago, and have had a tenancy of flat 12B since then.
fn okafor(name: Str) -> Resident {
  resident = scenes.new_resident(1, name, date_of(-1000))
  expect record(resident, "tenancies", json.object().put("flat", "12B")).status() == 201
  resident
}

fn ann_okafor() -> Resident {
  expect secretary().post("/households", `{"name":"The Okafors"}`).int_at("id") == 1
  okafor("Ann")
}

fn leave(resident: Resident) {
  expect secretary().post("/residents/{resident.id}/leave", "").status() == 204
}

fn try_erasing(resident: Resident) -> Reply {
  secretary().post("/residents/{resident.id}/erase", "")
}

fn leave_and_erase(resident: Resident) {
  leave(resident)
  expect try_erasing(resident).status() == 204
}

fn conflict(reply: Reply) -> Text {
  expect reply.status() == 409
  reply.text_at("code")
}

fn names_shown(client: TestClient, household_id: Int) -> List<Text> {
  stays = client.get("/households/{household_id}/stays")
  List.filled_by(stays.int_at("items.size"), i => stays.text_at("items.{i}.name"))
}

// ## Who can be erased

test "someone who still lives in the block can't be erased" {
  has_moved = each(false, true)
  with_server(() => {
    ann = ann_okafor()
    if has_moved {
      expect scenes.move_in(ann, scenes.new_household("Dan")).status() == 204
    }

    expect conflict(try_erasing(ann)) == "still_resident"
    expect names_shown(secretary(), 1) == ["Ann"]
    expect ann.client.get("/circumstances").text_at("items.0.detail") == "12B"
    expect secretary().post("/residents/99/erase", "").status() == 404
  })
}

test "a resident who is merely named (erased) is like any other" {
  with_server(() => {
    _ = ann_okafor()
    expect conflict(try_erasing(okafor("(erased)"))) == "still_resident"
  })
}

// ## What goes

test "a resident's name is erased in every household that they were in, for good" {
  with_server(() => {
    ann = ann_okafor()
    expect scenes.move_in(ann, scenes.new_household("Dan")).status() == 204
    move_clock(day * 5)
    leave(ann)
    move_clock(day * 395)
    expect try_erasing(ann).status() == 204

    for _ in 0..2 {
      expect names_shown(secretary(), 1) == ["(erased)"]
      expect names_shown(secretary(), 2) == ["Dan", "(erased)"]
      kill()
      start([])
    }
  })
}

test "an erased resident gets no new circumstance or token, and loses any that they had" {
  with_server(() => {
    ann = ann_okafor()
    leave(ann)
    token = secretary().post("/residents/{ann.id}/token", "").text_at("token")
    expect try_erasing(ann).status() == 204
    expect scenes.with_token("Ann", token).get("/lists/garage").status() == 401

    priority = json.object().put("level", "urgent").put("evidence", "Heart failure")
    expect conflict(record(ann, "priorities", priority)) == "erased"
    expect conflict(record(ann, "tenancies", json.object().put("flat", "12B"))) == "erased"
    expect conflict(record(ann, "suspensions", json.object().put("reason", "Arrears"))) == "erased"
    expect conflict(secretary().post("/residents/{ann.id}/token", "")) == "erased"
  })
}

// ## The database's rules

// Ann is resident 1, and has been erased. Bea still lives in the block.
const forbidden_writes: List<(Str, Sql)> = [
  ("erased_has_no_name_or_token", "update resident set name = 'Ann' where id = 1"),
  ("erased_has_no_name_or_token", "update resident set token_hash = 'a' where id = 1"),
  ("erasure_is_final", "update resident set is_erased = false where id = 1"),
  ("only_leavers_are_erased", "update stay set ends_before = null where resident_id = 1"),
  (
    "only_leavers_are_erased",
    "update resident set is_erased = true, name = '(erased)', token_hash = null where id = 2",
  ),
]

test "the database refuses to undo an erasure, or to erase someone who's still there" {
  (rule, write) = each(forbidden_writes)
  with_server(() => {
    (ann, _) = (ann_okafor(), okafor("Bea"))
    leave_and_erase(ann)
    with db.Pool = db.new_pool(), db.Db = test_db.of_scene() {
      var refusal = ""
      db.transaction(tx => tx.execute(db.unchecked(write))) catch e { refusal = "{e.detail()}" }
      expect refusal.contains(rule)
    }
  })
}
