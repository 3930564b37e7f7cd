import codec
import json
import keys
import sql
import tasks
import server/scenarios { Reply, TestClient, day, kill, move_clock, start }
import server/test_db
import ./saved_rows { expect_refused_by, upgrade_from }
import ./scenes { Resident, date_of, garage_points, give_priority, leave, secretary, with_server }

with scenarios
with Keys, keys.KeyChecks = scenes.test_keys()

fn record(resident: Resident, route: Str, take details: json.Writer) -> Reply {
  body = details.put("starts_on", date_of(-1000)).finish()
  secretary().post("/residents/{resident.id}/{route}", body)
}

// They came to household 1 1,000 days ago, and have had a tenancy of flat 12B since then.
fn okafor(name: Str) -> Resident {
  resident = scenes.new_resident(1, name, date_of(-1000))
  expect record(resident, "tenancies", json.object().put("flat", "12B")).status() == 201
  resident
}

fn ann_okafor() -> Resident {
  expect secretary().post("/households", `{"name":"The Okafors"}`).int_at("id") == 1
  okafor("Ann")
}

// Ann's tenancy, priority and suspension are circumstances 1, 2 and 3.
fn ann_with_details() -> Resident {
  ann = ann_okafor()
  priority = json.object().put("level", "urgent").put("evidence", "Heart failure")
  expect record(ann, "priorities", priority).int_at("id") == 2
  expect record(ann, "suspensions", json.object().put("reason", "Arrears")).int_at("id") == 3
  ann
}

fn try_erasing(resident: Resident) -> Reply {
  secretary().post("/residents/{resident.id}/erase", "")
}

fn leave_and_erase(resident: Resident) {
  leave(resident)
  expect try_erasing(resident).status() == 204
}

fn conflict(reply: Reply) -> Text {
  expect reply.status() == 409
  reply.text_at("code")
}

fn names_shown(client: TestClient, household_id: Int) -> List<Text> {
  stays = client.get("/households/{household_id}/stays")
  List.filled_by(stays.int_at("items.size"), i => stays.text_at("items.{i}.name"))
}

// Every row of every table, as text. Bytes are in lower-case hex.
fn whole_database() -> Text {
  tables = test_db.rows("""
    select query_to_xml(format('select t::text from %I t', tablename), true, false, '')::text
    from pg_tables where schemaname = 'public' order by tablename
    """)
  tables.flat_map(table => table.filter_map(text => text)).join("")
}

fn details_stored() -> List<Str> {
  stored = whole_database()
  details: List<Str> = ["Ann", "12B", "7C", "Heart failure", "Arrears"]
  details.filter(detail => stored.contains(detail))
}

// ## Who can be erased

test "someone who still lives in the block can't be erased" {
  has_moved = each(false, true)
  with_server(() => {
    ann = ann_okafor()
    if has_moved {
      expect scenes.move_in(ann, scenes.new_household("Dan")).status() == 204
    }

    expect conflict(try_erasing(ann)) == "still_resident"
    expect names_shown(secretary(), 1) == ["Ann"]
    expect ann.client.get("/circumstances").text_at("items.0.detail") == "12B"
    expect secretary().post("/residents/99/erase", "").status() == 404
  })
}

test "a resident who is merely named (erased) is like any other" {
  with_server(() => {
    _ = ann_okafor()
    expect conflict(try_erasing(okafor("(erased)"))) == "still_resident"
  })
}

// ## What goes

test "erasing someone on the day that they leave takes their details, and keeps their stay" {
  with_server(() => {
    ann = ann_with_details()
    expect details_stored() == ["Ann", "12B", "Heart failure", "Arrears"]
    leave_and_erase(ann)
    expect secretary().get("/households").text_at("items.0.name") == "The Okafors"
    stay = json.object()
      .put("id", 1)
      .put("resident_id", ann.id)
      .put("name", "(erased)")
      .put("starts_on", date_of(-1000))
      .put("ends_before", date_of(0))
    expect secretary().get("/households/1/stays").json_at("items") == "[{stay.finish()}]"
    expect secretary().get("/circumstances").json_at("items") == "[]"
    expect details_stored() == []

    before = whole_database()
    expect try_erasing(ann).status() == 204
    expect whole_database() == before
  })
}

test "a housemate can't erase a leaver, and keeps their own details when the secretary does" {
  with_server(() => {
    (ann, bea) = (ann_okafor(), okafor("Bea"))
    leave(ann)
    expect bea.client.post("/residents/{ann.id}/erase", "").status() == 403
    expect names_shown(bea.client, 1) == ["Ann", "Bea"]
    expect try_erasing(ann).status() == 204

    for client in [secretary(), bea.client] {
      expect names_shown(client, 1) == ["(erased)", "Bea"]
      listed = client.get("/circumstances")
      expect listed.int_at("items.size") == 1 and listed.int_at("items.0.resident_id") == bea.id
      expect listed.text_at("items.0.detail") == "12B"
    }
  })
}

const dates: Str = `{"starts_on":"2027-01-01"}`
const move: Str = `{"flat":"7C","moved_on":"2027-01-01"}`

test "records that were moved, corrected or struck out are erased too" {
  with_server(() => {
    ann = ann_with_details()
    expect secretary().post("/circumstances/1/move", move).status() == 201
    expect secretary().post("/circumstances/2/correct", dates).status() == 201
    expect secretary().delete("/circumstances/3").status() == 204
    leave(ann)

    path = each("/circumstances", "/circumstances?resident_id={ann.id}")
    expect secretary().get(path).int_at("items.size") == 6 and details_stored().size == 5
    expect try_erasing(ann).status() == 204
    expect secretary().get(path).int_at("items.size") == 0 and details_stored() == []
  })
}

test "an erased record can't be moved, corrected or struck out" {
  with_server(() => {
    leave_and_erase(ann_with_details())
    expect secretary().post("/circumstances/1/move", move).status() == 404
    expect secretary().post("/circumstances/2/correct", dates).status() == 404
    expect secretary().delete("/circumstances/3").status() == 404
  })
}

test "an offer's record and a request's idempotency key keep no details" {
  with_server(() => {
    ann = ann_okafor()
    keyed = secretary().with_header("idempotency-key", "first try")
    body = `{"level":"urgent","evidence":"Heart failure","starts_on":"2027-01-01"}`
    first = keyed.post("/residents/{ann.id}/priorities", body)
    scenes.apply_on(ann, date_of(-1000))
    _ = scenes.free_garage("G1")
    leave_and_erase(ann)
    expect keyed.post("/residents/{ann.id}/priorities", body).body == first.body
    expect test_db.rows("select count(*) from acted_once") == [["1"]]
    expect details_stored() == [] and not whole_database().contains(codec.hex("Heart failure"))
  })
}

test "a resident's name is erased in every household that they were in, for good" {
  with_server(() => {
    ann = ann_okafor()
    expect scenes.move_in(ann, scenes.new_household("Dan")).status() == 204
    move_clock(day * 5)
    leave(ann)
    move_clock(day * 395)
    expect try_erasing(ann).status() == 204

    for _ in 0..2 {
      expect names_shown(secretary(), 1) == ["(erased)"]
      expect names_shown(secretary(), 2) == ["Dan", "(erased)"]
      kill()
      start([])
    }
  })
}

test "an erased resident gets no new circumstance or token, and loses any that they had" {
  with_server(() => {
    ann = ann_okafor()
    leave(ann)
    token = secretary().post("/residents/{ann.id}/token", "").text_at("token")
    expect try_erasing(ann).status() == 204
    expect scenes.with_token("Ann", token).get("/lists/garage").status() == 401

    priority = json.object().put("level", "urgent").put("evidence", "Heart failure")
    expect conflict(record(ann, "priorities", priority)) == "erased"
    expect conflict(record(ann, "tenancies", json.object().put("flat", "12B"))) == "erased"
    expect conflict(record(ann, "suspensions", json.object().put("reason", "Arrears"))) == "erased"
    expect conflict(secretary().post("/residents/{ann.id}/token", "")) == "erased"
  })
}

// ## What stays

fn waits_shown() -> List<Text> {
  paths = [
    "/lists/garage", "/households/1/applications/garage", "/offers", "/offers/1",
    "/offers/1/households/1", "/passed-over",
  ]

  paths.map(path => {
    reply = secretary().get(path)
    expect reply.status() == 200
    reply.body
  })
}

// Bea came 10 days ago, so the household's earlier days earn by Ann's circumstances alone.
fn ann_and_heir() -> (Resident, Resident) {
  ann = ann_okafor()
  scenes.apply_on(ann, date_of(-1000))
  (ann, scenes.new_joiner(1, "Bea", date_of(-10)))
}

test "a household keeps the points and the place that an erased resident earned it" {
  with_server(() => {
    (ann, bea) = ann_and_heir()
    _ = scenes.new_applicant("Dan", date_of(-1349))
    _ = give_priority(ann, "urgent", date_of(-100))
    _ = scenes.suspend(ann, date_of(-500), date_of(-450))
    struck_out = scenes.suspend(ann, date_of(-900))
    expect secretary().delete("/circumstances/{struck_out}").status() == 204
    leave(ann)
    _ = scenes.free_garage("G1")

    before = waits_shown()
    expect try_erasing(ann).status() == 204
    expect waits_shown() == before and garage_points(bea) == 1350

    // Her priority stopped counting when she left.
    move_clock(day * 3)
    expect secretary().post("/offers/1/revoke", "").status() == 200
    expect garage_points(bea) == 1353 and scenes.offered_to() == [1]
  })
}

test "an erased resident's priority still counts when an offer is reviewed" {
  was_late = each(true, false)
  with_server(() => {
    (ann, bea) = ann_and_heir()
    _ = scenes.new_applicant("Dan", date_of(-1200))
    if was_late { _ = scenes.free_garage("G1") }
    _ = give_priority(ann, "urgent", date_of(-600), date_of(-500))
    if not was_late { _ = scenes.free_garage("G1") }
    leave_and_erase(ann)

    _ = give_priority(bea, "raised", date_of(-1))
    named = secretary().get("/passed-over")
    expect named.int_at("items.size") == if was_late { 1 } else { 0 }
    if was_late { expect named.int_at("items.0.points_due") == 1401 }
  })
}

test "only the days that counted for a household are kept, with no resident's number" {
  with_server(() => {
    ann = ann_with_details()
    _ = give_priority(ann, "high", date_of(-2000), date_of(-1000))
    expect secretary().delete("/circumstances/2").status() == 204
    leave_and_erase(ann)
    kept = test_db.rows("select kept_period::text from kept_period order by kind")
    days = "{date_of(-1000)},{date_of(0)}"
    expect kept == [["(1,suspension,,{days})"], ["(1,tenancy,,{days})"]]
  })
}

// ## At the same time

test "nothing that's recorded during an erasure outlasts it" {
  (erasing_task, other) = (each(0, 1), each(0..4))
  with_server(() => {
    ann = ann_with_details()
    leave(ann)
    (path, body, statuses) = [
      ("/residents/1/tenancies", `{"flat":"7C","starts_on":"2027-01-01"}`, [201, 409]),
      ("/circumstances/1/move", move, [201, 404]),
      ("/residents/1/token", "", [201, 409]),
      ("/residents/1/erase", "", [204, 204]),
    ][other]
    _ = tasks.map_index(2, i => {
      if i == erasing_task {
        expect try_erasing(ann).status() == 204
      } else {
        expect statuses.has(secretary().post(path, body).status())
      }
    })

    expect details_stored() == []
    expect test_db.rows("select count(token_hash) from resident") == [["0"]]
  })
}

// ## Saved data

// Ann left a year ago, and her wait passed to Bea.
const earlier_leaver: Sql = """
  insert into household (name) values ('The Okafors');
  insert into resident (name) values ('Ann'), ('Bea');
  insert into stay (resident_id, household_id, starts_on, ends_before)
  values (1, 1, '2020-01-01', '2026-03-01'), (2, 1, '2026-01-01', null);
  insert into circumstance (resident_id, kind, detail, starts_on)
  values (1, 'tenancy', '12B', '2020-01-01'), (2, 'tenancy', '4A', '2026-01-01');
  insert into application (resident_id, kind, applied_on, shares_id, outcome, closed_at, passed_to_id)
  values (1, 'garage', '2024-06-04', null, 'left', '2026-03-01', 2),
    (2, 'garage', '2026-01-01', 1, null, null, null)
  """

test "someone who left under an earlier build can be erased" {
  upgrade_from(:without_erasure, [earlier_leaver], () => {
    expect secretary().post("/residents/1/erase", "").status() == 204
    expect details_stored() == []
    expect secretary().get("/households/1/applications/garage").int_at("points") == 1000
  })
}

// ## The database's rules

// Ann is resident 1, and has been erased. Bea still lives in the block.
const forbidden_writes: List<(Str, Sql)> = [
  ("erased_has_no_name_or_token", "update resident set name = 'Ann' where id = 1"),
  ("erased_has_no_name_or_token", "update resident set token_hash = 'a' where id = 1"),
  ("erasure_is_final", "update resident set is_erased = false where id = 1"),
  ("only_leavers_are_erased", "update stay set ends_before = null where resident_id = 1"),
  (
    "only_leavers_are_erased",
    "update resident set is_erased = true, name = '(erased)', token_hash = null where id = 2",
  ),
  ("erased_has_no_circumstances", "update circumstance set resident_id = 1"),
  ("only_erasure_deletes", "delete from circumstance where resident_id = 2"),
]

test "the database refuses to undo an erasure, or to erase someone who's still there" {
  (rule, write) = each(forbidden_writes)
  with_server(() => {
    (ann, _) = (ann_okafor(), okafor("Bea"))
    leave_and_erase(ann)
    expect_refused_by(rule, write)
  })
}
