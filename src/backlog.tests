// Many vacancies have to be offered at once. A transaction that offered them all would be so long
// that it lost to every other write. No statement takes time here, so these tests count what each
// transaction saves, and slow/lapsed_offers.py runs the real race.
import keys
import sql
import tasks
import server/scenarios { becomes_true, day, kill, move_clock, start }
import server/test_db
import ./database
import ./main
import ./scenes { date_of, extend_offer, free_garage, offered_to, secretary }

with scenarios
with Keys, keys.KeyChecks = scenes.test_keys()

// Household n has resident n, and is nth on the list.
const large_block: Sql = """
  insert into household (name) select 'A household' from generate_series(1, 500);
  insert into resident (name) select 'A tenant' from household;
  insert into stay (resident_id, household_id, starts_on) select id, id, '2020-01-01' from resident;
  insert into circumstance (resident_id, kind, detail, starts_on)
  select id, 'tenancy', '4A', '2020-01-01' from resident;
  insert into application (resident_id, kind, made_on, applied_on)
  select id, 'garage', day, day
  from (select id, date '2021-01-01' + id::int as day from resident) dated
  """

// Households 1 to 6 have just let their offers lapse. Offer 7, to household 7, runs to day 60.
// Resident 501 is that household's lodger.
fn after_lapses(scene: fn()) {
  test_db.run(main.main, database.Migrations.steps, inserts: [large_block], () => {
    for number in 1..=7 { _ = free_garage("G{number}") }
    expect extend_offer(7, 60).status() == 200
    expect scenes.new_resident(7, "lou").id == 501
    move_clock(day * 15)
    scene()
  })
}

fn expect_offered_in_short_steps(households: [Int]) {
  expect becomes_true(75s, () => offered_to() == households)
  made_together = test_db.rows("""
    select count(distinct offer_id) from offer_entry group by xmin::text order by 1 desc limit 1
    """)
  expect made_together == [["2"]]
}

test "lapsed offers are passed on in order, a few at a time, with no request" {
  set_time_limit(3m)
  after_lapses(() => expect_offered_in_short_steps([7, 2, 1, 4, 3, 6, 5]))
}

test "no request takes on the whole backlog, or changes its order" {
  set_time_limit(3m)
  (path, body, offered): (Str, Str, List<Int>) = each(
    ("/households/9/residents", `{"name":"al","joined_on":"2027-03-01"}`, [7, 2, 1, 4, 3, 6, 5]),
    ("/households/9/applications", `{"kind":"storage"}`, [7, 2, 1, 4, 3, 6, 5]),
    ("/vacancies", `{"space_id":6}`, [7, 2, 1, 4, 3, 6, 5]),
    ("/offers/1/excuse", "", [7, 2, 1, 4, 3, 6, 5]),
    ("/offers/7/decline", "", [2, 1, 4, 3, 6, 5, 8]),
    ("/offers/7/revoke", "", [2, 1, 4, 3, 6, 5, 7]),
    ("/residents/501/leave", "", [2, 1, 4, 3, 6, 5, 7]),
  )
  after_lapses(() => {
    expect secretary().post(path, body).status() / 100 == 2
    expect_offered_in_short_steps(offered)
  })
}

fn open_offer(household_id: Int, field: Str) -> Text {
  secretary().get("/offers?status=open&household_id={household_id}").text_at("items.0.{field}")
}

test "a household keeps its extension when a departure's new offer has to wait its turn" {
  set_time_limit(3m)
  is_killed = each(false, true)
  after_lapses(() => {
    expect secretary().post("/residents/501/leave", "").status() == 204
    if is_killed {
      kill()
      start([])
    }

    expect becomes_true(75s, () => offered_to().has(7))
    expect open_offer(5, "answer_by") == date_of(29) and open_offer(7, "answer_by") == date_of(60)
    expect secretary().post("/offers/{open_offer(7, "id")}/revoke", "").status() == 200
    expect open_offer(7, "answer_by") == date_of(29)
  })
}

test "callers who all meet the backlog at once offer each vacancy once" {
  set_time_limit(3m)
  after_lapses(() => {
    statuses = tasks.map_index(3, i => {
      secretary().post("/households/{i + 1}/applications", `{"kind":"storage"}`).status()
    })

    expect statuses == [204, 204, 204]
    expect_offered_in_short_steps([7, 2, 1, 4, 3, 6, 5])
    expect secretary().get("/offers").int_at("items.size") == 13
  })
}
