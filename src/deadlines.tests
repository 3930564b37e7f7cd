import keys
import sql
import tasks
import server/scenarios { Reply, becomes_true, day, kill, move_clock, start, wait }
import server/test_db
import ./saved_rows { expect_refused_by, upgrade_from, write_directly }
import ./scenes {
  answer_offer, date_of, extend_offer, free_garage, new_applicant, offer_field, offer_to_ann,
  offered_to, secretary, with_server,
}

with scenarios
with Keys, keys.KeyChecks = scenes.test_keys()

test "each offer has 14 days of its own" {
  with_server(() => {
    ann = offer_to_ann()
    expect ann.client.get("/offers").text_at("items.0.answer_by") == date_of(14)
    move_clock(day * 10)
    expect secretary().post("/offers/1/revoke", "").text_at("answer_by") == date_of(14)
    expect offer_field(2, "answer_by") == date_of(24)
  })
}

// ## Lapsing

// The scene starts at 09:00 UTC, which is 18:00 in Japan.
test "an offer can be accepted until its last day ends at the block's own midnight" {
  (is_late, is_stopped) = (each(false, true), each(false, true))
  scenes.with_settings(["TZ=JST-9"], () => {
    ann = offer_to_ann()
    if is_stopped { kill() }
    move_clock(day * 14 + 6h - 5m)
    if is_late { move_clock(5m) }
    if is_stopped { start([]) }
    if not is_late { wait(2m) }

    expect offer_field(1, "status") == if is_late { "lapsed" } else { "open" }
    expect ann.client.post("/offers/1/accept", "").status() == if is_late { 409 } else { 200 }
  })
}

test "a lapse passes the vacancy on with no request, for 14 days from then" {
  (days, is_stopped) = each((15, false), (15, true), (40, true))
  with_server(() => {
    ann = offer_to_ann()
    if is_stopped { kill() }
    move_clock(day * days)
    if is_stopped { start([]) }
    wait(75s)

    expect test_db.rows("select status from offer order by id") == [["lapsed"], ["open"]]
    expect offered_to() == [2] and offer_field(2, "made_on") == date_of(days)
    expect offer_field(2, "answer_by") == date_of(days + 14)
    expect ann.client.get("/offers/2/households/1").text_at("bar") == "declined"
    expect scenes.garage_points(ann) == 1000 + days
    expect ann.client.get("/households/1/applications/garage").int_at("refusals") == 1
  })
}

// The background job takes a moment to notice that the clock has moved.
fn saved_status() -> Text? {
  copy test_db.rows("select status from offer where id = 1")[0][0]
}

test "a lapsed offer is closed, and reads the same before and after that's saved" {
  with_server(() => {
    _ = offer_to_ann()
    move_clock(day * 15)
    lapsed = secretary().get("/offers?status=lapsed")
    expect lapsed.int_at("items.size") == 1 and offered_to() == []
    expect offer_field(1, "status") == "lapsed"
    for given in ["accept", "decline", "revoke"] {
      expect answer_offer(1, given).text_at("code") == "offer_closed"
    }

    expect extend_offer(1, 30).text_at("code") == "offer_closed"
    expect saved_status() == "open"
    expect becomes_true(2m, () => saved_status() == "lapsed")
    expect secretary().get("/offers?status=lapsed").body == lapsed.body
    expect answer_offer(1, "accept").text_at("code") == "offer_closed"
  })
}

test "nobody closed a lapsed offer" {
  with_server(() => {
    _ = (new_applicant("ann", date_of(-1000)), free_garage("G1"))
    move_clock(day * 15)
    for delay in [0s, 2m] {
      wait(delay)
      expect offer_field(1, "status") == "lapsed"
      expect not secretary().get("/offers/1").json_at("offer").contains("closed_")
    }
  })
}

test "a lapsed offer holds nothing up, and isn't revoked by a departure" {
  (method, path, body) = each(
    ("POST", "/households/2/combine", `{"joining_household_id":1}`),
    ("POST", "/households/1/separate", `{"name":"new","resident_ids":[3]}`),
    ("DELETE", "/households/1/applications/garage", ""),
    ("POST", "/vacancies", `{"space_id":1}`),
    ("POST", "/residents/1/leave", ""),
  )
  with_server(() => {
    _ = (offer_to_ann(), scenes.new_resident(1, "al"))
    move_clock(day * 15)
    expect saved_status() == "open"
    reply = if method == "POST" { secretary().post(path, body) } else { secretary().delete(path) }
    expect reply.status() / 100 == 2 and saved_status() == "lapsed"
  })
}

test "callers who all find an offer overdue pass its vacancy on once" {
  with_server(() => {
    _ = offer_to_ann()
    move_clock(day * 15)
    statuses = tasks.map_index(3, i => {
      if i == 0 { return answer_offer(1, "accept").status() }
      secretary().post("/households/{i}/applications", `{"kind":"storage"}`).status()
    })

    expect statuses == [409, 204, 204]
    expect offered_to() == [2] and secretary().get("/offers").int_at("items.size") == 2
  })
}

test "the database refuses an answer that's dated too late, or a lapse that's dated too early" {
  write: Sql = each(
    "update offer set status = 'accepted', closed_on = answer_by + 1",
    "update offer set status = 'accepted'",
    "update offer set status = 'lapsed', closed_on = answer_by",
  )
  with_server(() => {
    _ = offer_to_ann()
    expect_refused_by("closes_in_time", write)
  })
}

// ## Extending

test "the secretary alone may extend an offer, to a later day that's at most 60 days away" {
  (days, status) = each((60, 200), (61, 409))
  with_server(() => {
    ann = offer_to_ann()
    for too_far_or_near in [-1, 13, 14, 61, 36_500] {
      expect extend_offer(1, too_far_or_near).status() == 400
    }

    expect ann.client.post("/offers/1/extend", `{"answer_by":"2027-03-31"}`).status() == 403
    expect extend_offer(2, 30).status() == 404
    expect extend_offer(1, 60).text_at("answer_by") == date_of(60)
    expect extend_offer(1, 59).status() == 400

    move_clock(day * days)
    wait(2m)
    expect ann.client.post("/offers/1/accept", "").status() == status
    expect extend_offer(1, 90).text_at("code") == "offer_closed"
  })
}

test "an offer can be extended on its last day, and the 60 days count from then" {
  with_server(() => {
    _ = offer_to_ann()
    move_clock(day * 14)
    expect extend_offer(1, 75).status() == 400
    expect extend_offer(1, 74).status() == 200
  })
}

test "of two extensions at once, the later day stands" {
  days = each([20, 30], [30, 20])
  with_server(() => {
    _ = offer_to_ann()
    _ = tasks.map_index(2, i => extend_offer(1, days[i]).status())
    expect offer_field(1, "answer_by") == date_of(30)
  })
}

// ## Saved data

// Under a build without deadlines, Ann declined three garages, and has had an offer of a fourth
// for 200 days.
const earlier_offers: Sql = """
  insert into household (name) values ('one');
  insert into resident (name) values ('ann');
  insert into stay (resident_id, household_id, starts_on) values (1, 1, '2020-01-01');
  insert into circumstance (resident_id, kind, detail, starts_on)
  values (1, 'tenancy', '4A', '2020-01-01');
  insert into application (resident_id, kind, applied_on) values (1, 'garage', '2024-06-04');
  insert into space (name, kind) select 'G' || n, 'garage' from generate_series(1, 4) n;
  insert into vacancy (space_id, freed_on) select id, '2026-08-13' from space order by id;
  with made as (
    insert into offer (vacancy_id, kind, household_id, made_on, list_size, status)
    select id, 'garage', 1, freed_on, 1, case when id < 4 then 'declined' else 'open' end
    from vacancy order by id returning id)
  insert into offer_entry select id, 1, 1, 800, '2024-06-04', 1, null, '[]' from made
  """

// The scene starts at 09:00 UTC, which is still the day before in Hawaii.
test "an offer that's already open has 14 days from the first start" {
  (time_zone, last_day) = each(("UTC0", 14), ("HST10", 13))
  upgrade_from(:without_deadlines, [earlier_offers], settings: ["TZ={time_zone}"], () => {
    expect offer_field(4, "answer_by") == date_of(last_day)
    expect secretary().get("/households/1/applications/garage").int_at("refusals") == 0
    expect not secretary().get("/offers?status=declined").contains("answer_by")

    kill()
    move_clock(day * 5)
    start([])
    expect offer_field(4, "answer_by") == date_of(last_day)
    expect answer_offer(1, "excuse").json_at("is_excused") == "true"
    expect answer_offer(4, "decline").status() == 200
    expect secretary().get("/households/1/applications/garage").int_at("refusals") == 1
  })
}

test "an offer that an older copy makes during the upgrade gets a deadline too" {
  upgrade_from(:without_deadlines, [earlier_offers], settings: ["TZ=UTC0"], () => {
    expect answer_offer(4, "decline").status() == 200
    offer_again: Sql = """
      with made as (
        insert into offer (vacancy_id, kind, household_id, made_on, list_size)
        values (4, 'garage', 1, '2027-03-01', 1) returning id)
      insert into offer_entry select id, 1, 1, 1000, '2024-06-04', 1, null, '[]' from made
      """
    write_directly(offer_again)
    expect becomes_true(2m, () => secretary().get("/offers/5").contains(date_of(14)))
  })
}
