import keys
import sql
import server/db
import server/scenarios { becomes_true, day, kill, move_clock, start }
import server/test_db
import ./database
import ./main
import ./scenes { date_of, free_garage, new_applicant, secretary, with_server }

with scenarios
with Keys, keys.KeyChecks = scenes.test_keys()

fn offer_field(id: Int, field: Str) -> Text {
  secretary().get("/offers/{id}").text_at("offer.{field}")
}

test "each offer has 14 days of its own" {
  with_server(() => {
    ann = new_applicant("ann", date_of(-1000))
    _ = free_garage("G1")
    expect ann.client.get("/offers").text_at("items.0.answer_by") == date_of(14)
    move_clock(day * 10)
    expect secretary().post("/offers/1/revoke", "").text_at("answer_by") == date_of(14)
    expect offer_field(2, "answer_by") == date_of(24)
  })
}

// ## Saved data

// Under a build without deadlines, Ann declined three garages, and has had an offer of a fourth
// for 200 days.
const earlier_offers: Sql = """
  insert into household (name) values ('one');
  insert into resident (name) values ('ann');
  insert into stay (resident_id, household_id, starts_on) values (1, 1, '2020-01-01');
  insert into circumstance (resident_id, kind, detail, starts_on)
  values (1, 'tenancy', '4A', '2020-01-01');
  insert into application (resident_id, kind, applied_on) values (1, 'garage', '2024-06-04');
  insert into space (name, kind) select 'G' || n, 'garage' from generate_series(1, 4) n;
  insert into vacancy (space_id, freed_on) select id, '2026-08-13' from space order by id;
  with made as (
    insert into offer (vacancy_id, kind, household_id, made_on, list_size, status)
    select id, 'garage', 1, freed_on, 1, case when id < 4 then 'declined' else 'open' end
    from vacancy order by id returning id)
  insert into offer_entry select id, 1, 1, 800, '2024-06-04', 1, null, '[]' from made
  """

fn after_upgrade(time_zone: Str, scene: fn()) {
  earlier_steps = database.Migrations.steps[..29]  // The next is add_deadlines.
  test_db.run(
    main.main,
    earlier_steps,
    settings: ["TZ={time_zone}"],
    inserts: [earlier_offers],
    scene,
  )
}

// The scene starts at 09:00 UTC, which is still the day before in Hawaii.
test "an offer that's already open has 14 days from the first start" {
  (time_zone, last_day) = each(("UTC0", 14), ("HST10", 13))
  after_upgrade(time_zone, () => {
    expect offer_field(4, "answer_by") == date_of(last_day)
    expect not secretary().get("/offers?status=declined").contains("answer_by")

    kill()
    move_clock(day * 5)
    start([])
    expect offer_field(4, "answer_by") == date_of(last_day)
  })
}

test "an offer that an older copy makes during the upgrade gets a deadline too" {
  after_upgrade("UTC0", () => {
    revoke: Sql = "update offer set status = 'revoked', closed_at = now() where id = 4"
    offer_again: Sql = """
      with made as (
        insert into offer (vacancy_id, kind, household_id, made_on, list_size)
        values (4, 'garage', 1, '2027-03-01', 1) returning id)
      insert into offer_entry select id, 1, 1, 1000, '2024-06-04', 1, null, '[]' from made
      """
    with db.Pool = db.new_pool(), db.Db = test_db.of_scene() {
      db.transaction(tx => {
        for write in [revoke, offer_again] { tx.execute(db.unchecked(write)) }
      })
    }

    expect becomes_true(2m, () => secretary().get("/offers/5").contains(date_of(14)))
  })
}
