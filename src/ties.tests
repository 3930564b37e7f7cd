// Everyone on an application has its date and number, whatever order things were entered in.
import keys
import sql
import server/scenarios { day, move_clock }
import ./saved_rows { expect_refused_by, upgrade_from }
import ./scenes {
  Place, apply_on, date_of, free_garage, leave, move_in, move_out, new_resident, new_tenant,
  offered_to, ranking, secretary, with_server,
}

with scenarios
with Keys, keys.KeyChecks = scenes.test_keys()

fn place(household_id: Int, points: Int, applied_on: Int) -> Place {
  Place { household_id, points, applied_on: date_of(applied_on) }
}

test "a resident who moved in later keeps the application's date through a separation" {
  is_entered_first = each(true, false)
  with_server(() => {
    (ann, cy) = (new_tenant("ann"), new_tenant("cy"))
    if is_entered_first { apply_on(ann, date_of(-1000)) }
    _ = scenes.new_joiner(1, "bea", date_of(-100))
    if not is_entered_first { apply_on(ann, date_of(-1000)) }
    apply_on(cy, date_of(-200))
    _ = scenes.suspend(cy, date_of(-150), date_of(-50))

    expect move_out(1, [ann.id]).int_at("id") == 3
    expect ranking() == [place(3, 1000, -1000), place(1, 100, -1000), place(2, 100, -200)]
    for name in ["G1", "G2"] { _ = free_garage(name) }
    expect offered_to() == [3, 1]
  })
}

test "someone who came from another household keeps the application's date and number" {
  is_entered_first = each(true, false)
  with_server(() => {
    (ann, cy) = (new_tenant("ann"), new_tenant("cy"))
    if is_entered_first { apply_on(ann, date_of(-1000)) }
    expect move_in(cy, ann).status() == 204
    move_clock(day * 10)
    if not is_entered_first { apply_on(ann, date_of(-1000)) }

    expect move_out(1, [cy.id]).int_at("id") == 3
    expect ranking() == [place(1, 1010, -1000), place(3, 10, -1000)]
    listed = cy.client.get("/lists/garage")
    expect listed.int_at("ranking.0.application_id") == listed.int_at("ranking.1.application_id")
    expect cy.client.get("/households/3/applications/garage").text_at("applied_on")
      == date_of(-1000)
  })
}

test "a paper application has its own date, even if everyone on it came later" {
  with_server(() => {
    (ann, cy) = (new_tenant("ann"), new_tenant("cy"))
    expect move_in(cy, ann).status() == 204
    leave(ann)
    move_clock(day * 10)
    apply_on(ann, date_of(-1000))
    expect ranking() == [place(1, 10, -1000)]
  })
}

test "a combination puts residents on an application in order of their numbers" {
  with_server(() => {
    (ann, cy) = (new_tenant("ann"), new_tenant("cy"))
    di = scenes.new_applicant("di", date_of(-1000))
    for guest in [ann, di] { expect move_in(guest, cy).status() == 204 }
    move_clock(day * 10)

    // Cy was recorded in household 2 before Ann was.
    expect [ann, cy].map(resident => move_out(2, [resident.id]).int_at("id")) == [4, 5]
    expect ranking() == [place(2, 1010, -1000), place(4, 10, -1000), place(5, 10, -1000)]
  })
}

// ## Any order of entry

type DaysAgo = Int where 0 <= it <= 20
type Arrival = recorded(DaysAgo) | from_next_door
type Arrivals = List<Arrival> where 1 <= it.size <= 3

// The household applied for both kinds on one day, but its papers are entered at different times.
// Nobody has a tenancy, so everyone ties.
test "a tie is settled alike whoever is recorded before the application is entered" (
  applied: DaysAgo,
  rival_applied: DaysAgo,
  before: Arrivals,
  after: Arrivals,
) {
  set_time_limit(2m)
  with_server(() => {
    var neighbors = List.filled_by(6, i => scenes.new_household("neighbor {i}"))
    (rival, ann) = (scenes.new_household("rival"), scenes.new_household("ann"))
    var arrived = List<Int>()
    for (kind, arrivals) in [("storage", before), ("garage", after)] {
      apply_on(rival, date_of(-rival_applied), kind)
      apply_on(ann, date_of(-applied), kind)
      for arrival in arrivals {
        match arrival {
          :recorded(ago) => arrived.push(new_resident(ann.household_id, "bea", date_of(-ago)).id)
          :from_next_door => {
            neighbor = neighbors.pop() else panic("there's one for each arrival")
            expect move_in(neighbor, ann).status() == 204
            arrived.push(neighbor.id)
          }
        }
      }
    }

    // They part, and rank in the order that they were recorded in the household.
    parts: List<Int> =
      [ann.household_id] + arrived.map(id => move_out(ann.household_id, [id]).int_at("id"))
    var expected = parts.map(id => place(id, 0, -applied))
    rivals_place = if rival_applied >= applied { 0 } else { parts.size }
    expected.insert(rivals_place, place(rival.household_id, 0, -rival_applied))
    expect ranking("/lists/storage") == expected
    expect ranking("/lists/garage") == expected
  })
}

// ## Saved data

// The first test's households, as a build that gave each resident a date of their own saved them.
const earlier_separation: Sql = """
  insert into household (name) values ('one'), ('two'), ('three');
  insert into resident (name) values ('ann'), ('cy'), ('bea');
  insert into stay (resident_id, household_id, starts_on, ends_before)
  values (1, 1, '2020-01-01', '2027-03-01'), (2, 2, '2020-01-01', null),
    (3, 1, '2026-11-21', null), (1, 3, '2027-03-01', null);
  insert into circumstance (resident_id, kind, detail, starts_on, ends_before)
  values (1, 'tenancy', '4A', '2020-01-01', null), (2, 'tenancy', '5A', '2020-01-01', null),
    (3, 'tenancy', '4A', '2026-11-21', null), (2, 'suspension', 'away', '2026-10-02', '2027-01-10');
  insert into application (resident_id, kind, applied_on, shares_id)
  values (1, 'garage', '2024-06-04', null), (3, 'garage', '2026-11-21', 1),
    (2, 'garage', '2026-08-13', null)
  """

const earlier_offers: Sql = """
  insert into space (name, kind) values ('G1', 'garage'), ('G2', 'garage');
  insert into vacancy (space_id, freed_on) values (1, '2027-03-01'), (2, '2027-03-01');
  with made as (
    insert into offer (vacancy_id, kind, household_id, made_on, answer_by, list_size)
    values (1, 'garage', 3, '2027-03-01', '2027-03-15', 3),
      (2, 'garage', 2, '2027-03-01', '2027-03-15', 3))
  insert into offer_entry values
    (1, 1, 3, 1000, '2024-06-04', 1, null, '[]', 1), (1, 2, 2, 100, '2026-08-13', 3, null, '[]', 3),
    (1, 3, 1, 100, '2026-11-21', 1, null, '[]', 2),
    (2, 1, 3, 1000, '2024-06-04', 1, 'has_offer', '[]', 1),
    (2, 2, 2, 100, '2026-08-13', 3, null, '[]', 3), (2, 3, 1, 100, '2026-11-21', 1, null, '[]', 2)
  """

test "an upgrade mends the list's dates, and leaves past offers as they were" {
  upgrade_from(:without_application_dates, [earlier_separation, earlier_offers], () => {
    expect ranking() == [place(3, 1000, -1000), place(1, 100, -1000), place(2, 100, -200)]
    expect offered_to() == [3, 2]
    expect ranking("/offers/2") == [place(3, 1000, -1000), place(2, 100, -200), place(1, 100, -100)]

    // This has both offers reviewed, and earns nothing, since it's from before Bea came.
    priority =
      `{"level":"high","evidence":"letter","starts_on":"2021-01-01","ends_before":"2021-02-01"}`
    expect secretary().post("/residents/3/priorities", priority).status() == 201
    expect secretary().get("/passed-over").int_at("items.size") == 0
  })
}

test "a saved application has the earliest date of anyone on it, even one who no longer waits" {
  change: Sql = each(
    "update application set outcome = 'withdrawn', closed_at = now() where id = 1",
    """
      update application set applied_on = '2027-01-01' where id = 1;
      update application set applied_on = '2024-06-04' where id = 2
      """,
  )
  upgrade_from(:without_application_dates, [earlier_separation, change], () => {
    sharers = ranking().filter(listed => listed.household_id != 2)
    expect Set.of(sharers.map(listed => listed.applied_on)).keys() == [date_of(-1000)]
  })
}

test "the database refuses two dates for one application" {
  with_server(() => {
    _ = (scenes.new_applicant("ann", date_of(-1000)), new_resident(1, "bea", date_of(-100)))
    write: Sql = "update application set made_on = applied_on"
    expect_refused_by("application_has_one_date", write)
  })
}
