import error
import keys
import tasks
import server/scenarios { becomes_true, day, kill, move_clock, start }
import ./saved_rows { write_directly }
import ./scenes {
  add_garage, free_garage, give_priority, new_applicant, new_tenant, offered_to, secretary, suspend,
  with_server,
}

with scenarios
with Keys, keys.KeyChecks = scenes.test_keys()

test "an offer's record shows who was first, whatever is recorded later" {
  with_server(() => {
    (ann, bo) = (new_applicant("ann", "2027-01-01"), new_applicant("bo", "2027-02-01"))
    cy = new_applicant("cy", "2027-02-01")
    _ = suspend(ann, "2027-03-01")
    _ = free_garage("G1")
    expect offered_to() == [bo.household_id]

    (decision, own) = (cy.client.get("/offers/1"), cy.client.get("/offers/1/households/3"))
    expect decision.json_at("ranking.0.is_eligible") == "false"
    expect [0, 1, 2].map(i => decision.int_at("ranking.{i}.points")) == [59, 28, 28]
    expect own.int_at("lines.0.points") == 28
    expect cy.client.get("/offers/1/households/1").status() == 404

    _ = give_priority(cy, "urgent", "2027-01-01")
    kill()
    move_clock(day * 10)
    start([])
    expect cy.client.get("/offers/1").body == decision.body
    expect cy.client.get("/offers/1/households/3").body == own.body
  })
}

test "a vacancy waits for an application of its own kind" {
  with_server(() => {
    _ = free_garage("G1")
    ann = new_tenant("ann")
    _ = ann.client.post("/households/1/applications", `{"kind":"storage"}`)
    expect offered_to() == []
    _ = ann.client.post("/households/1/applications", `{"kind":"garage"}`)
    expect offered_to() == [1]
  })
}

test "a vacancy is offered once a suspension runs out" {
  with_server(() => {
    _ = suspend(new_applicant("ann", "2027-01-01"), "2027-02-01", "2027-03-02")
    _ = free_garage("G1")
    expect offered_to() == []
    move_clock(day)
    expect becomes_true(2m, () => offered_to() == [1])
  })
}

test "two spaces that come free at once go to the first two households" {
  with_server(() => {
    for name in ["ann", "bo", "cy"] { _ = new_applicant(name, "2027-01-01") }
    bodies = ["G1", "G2"].map(name => "\{\"space_id\":{add_garage(name)}}")
    statuses = tasks.map_index(4, i => secretary().post("/vacancies", bodies[i % 2]).status())
    expect statuses.sorted() == [201, 201, 409, 409]
    expect offered_to() == [1, 2]
  })
}

test "the database refuses to alter an offer's record, or to save an unfair offer" {
  change: Sql = each(
    "update offer set household_id = 2",
    "update offer set made_on = '2027-01-01'",
    "update offer_entry set points = 0 where place = 2",
    "delete from offer_entry where place = 2",
    "insert into offer_entry values (1, 3, 3, 0, '2027-01-01', 1, null, '[]')",
    """
      with made as (
        insert into offer (vacancy_id, kind, household_id, made_on, list_size, status)
        values (1, 'garage', 2, '2027-03-01', 2, 'declined') returning id)
      insert into offer_entry
      select made.id, place, household_id, points, applied_on, application_id, bar, history
      from made, offer_entry
      """,
  )
  with_server(() => {
    _ = (new_applicant("ann", "2027-01-01"), new_applicant("bo", "2027-01-01"), new_tenant("cy"))
    _ = free_garage("G1")

    // This is the code for a broken rule.
    expect write_directly(change) fails error.Error { code: "23R01", .. }
  })
}
