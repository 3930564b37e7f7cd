import keys
import sql
import tasks
import server/scenarios { Reply, day, kill, move_clock, start, wait }
import server/test_db
import ./saved_rows { expect_refused_by }
import ./scenes {
  Resident, date_of, free_garage, garage_points, leave, move_out, new_applicant, new_joiner,
  offered_to, secretary, with_server,
}

with scenarios
with Keys, keys.KeyChecks = scenes.test_keys()

fn statement_of(resident: Resident, kind: Str = "garage") -> Reply {
  household_id = resident.client.get("/households").int_at("items.0.id")
  resident.client.get("/households/{household_id}/applications/{kind}")
}

fn refusals_of(resident: Resident) -> Int { statement_of(resident).int_at("refusals") }

// Answers that household's one open offer, and returns its id.
fn answer_as(household_id: Int, given: Str) -> Int {
  id = secretary().get("/offers?status=open&household_id={household_id}").int_at("items.0.id")
  expect secretary().post("/offers/{id}/{given}", "").status() == 200
  id
}

// ## Counting

test "refusals of one space count once, for 365 days from the latest" {
  with_server(() => {
    ann = new_applicant("ann", date_of(-1000))
    _ = free_garage("G1")
    expect ann.client.post("/offers/1/decline", "").status() == 200
    for _ in 0..2 {
      move_clock(day)
      expect secretary().post("/vacancies", `{"space_id":1}`).status() == 201
      _ = answer_as(1, "decline")
    }

    expect refusals_of(ann) == 1
    move_clock(day * 364)
    expect refusals_of(ann) == 1
    move_clock(day)
    expect refusals_of(ann) == 0
  })
}

test "a lapse is a refusal on the day after the deadline, even when suspended or stopped" {
  restart_day = each(15, 100)
  with_server(() => {
    ann = new_applicant("ann", date_of(-1000))
    _ = free_garage("G1")
    _ = scenes.suspend(ann, date_of(0))
    move_clock(day * 14)
    expect refusals_of(ann) == 0

    kill()
    move_clock(day * (restart_day - 14))
    start([])
    expect refusals_of(ann) == 1
    wait(2m)
    move_clock(day * (379 - restart_day))
    expect refusals_of(ann) == 1
    move_clock(day)
    expect refusals_of(ann) == 0
  })
}

test "a revoked offer is no refusal, and a decline counts on its own list alone" {
  with_server(() => {
    ann = new_applicant("ann", date_of(-1000))
    expect ann.client.post("/households/1/applications", `{"kind":"storage"}`).status() == 204
    _ = free_garage("G1")
    _ = answer_as(1, "revoke")
    expect refusals_of(ann) == 0
    _ = answer_as(1, "decline")
    expect refusals_of(ann) == 1 and statement_of(ann, "storage").int_at("refusals") == 0
    expect not ann.client.get("/offers/2/households/1").contains("refusals")
  })
}

// ## Resting

fn rest_of(resident: Resident) -> (Int, Text, Text) {
  statement = statement_of(resident)
  (statement.int_at("refusals"), statement.text_at("bar"), statement.text_at("rest_ends_before"))
}

// Ann declines G1 on day 0, G2 on day 10 and G3 on day 20. Households 2 to 5 accept those and G4,
// which comes free on day 30. So her offers are 1, 3 and 5, and G4's is 7.
fn rest_ann() -> Resident {
  ann = new_applicant("ann", date_of(-1000))
  for number in 2..=9 { _ = new_applicant("neighbor {number}", date_of(-400)) }
  for number in 1..=3 {
    _ = free_garage("G{number}")
    _ = (answer_as(1, "decline"), answer_as(number + 1, "accept"))
    move_clock(day * 10)
  }

  _ = free_garage("G4")
  expect answer_as(5, "accept") == 7
  ann
}

test "a household that has refused three garages rests, and keeps its place" {
  with_server(() => {
    ann = rest_ann()
    record = ann.client.get("/offers/7")
    expect record.int_at("ranking.0.household_id") == 1
    expect record.int_at("ranking.0.points") == 1030
    expect record.json_at("ranking.0.is_eligible") == "false"
    expect rest_of(ann) == (3, "resting", date_of(365))

    expect ann.client.post("/households/1/applications", `{"kind":"storage"}`).status() == 204
    room = secretary().post("/spaces", `{"name":"S1","kind":"storage"}`).int_at("id")
    _ = secretary().post("/vacancies", "\{\"space_id\":{room}}")
    _ = answer_as(1, "accept")

    move_clock(day * 334)
    _ = free_garage("G5")
    _ = answer_as(6, "accept")
    move_clock(day)
    expect not statement_of(ann).contains("rest")
    _ = free_garage("G6")
    expect offered_to() == [1]
  })
}

test "another bar is shown before a rest, whose end is still given" {
  with_server(() => {
    ann = rest_ann()
    expect ann.client.get("/offers/6/households/1").text_at("bar") == "declined"
    _ = scenes.suspend(ann, date_of(30))
    expect rest_of(ann) == (3, "suspended", date_of(365))
  })
}

test "a vacancy that waits for a rest to end is offered with no request" {
  with_server(() => {
    _ = new_applicant("ann", date_of(-1000))
    for number in 1..=4 { _ = free_garage("G{number}") }
    for _ in 0..3 { _ = answer_as(1, "decline") }
    expect offered_to() == []
    move_clock(day * 365)
    wait(75s)
    expect secretary().get("/offers?status=open").int_at("items.0.vacancy_id") == 4
  })
}

// Combined households can have refused more than three spaces.
test "a rest ends when the third latest of its spaces stops counting" {
  refused = [(4, 30), (1, 0), (2, 10), (1, 40), (3, 20), (4, 5)].map(((space_id, on)) => Refusal {
    space_id,
    day: on,
  })

  expect rest_ends_before(refused, each(40, 384)) == 385
  expect rest_ends_before(refused, 385) is none
}

expect rest_ends_before([], 0) is none

// ## Who carries one

test "a combined household has each space's refusals once" {
  with_server(() => {
    (ann, bo) = (new_applicant("ann", date_of(-1000)), new_applicant("bo", date_of(-400)))
    for (name, days_later) in [("G1", 0), ("G2", 5)] {
      move_clock(day * days_later)
      _ = free_garage(name)
      _ = (answer_as(1, "decline"), answer_as(2, "decline"))
    }

    expect scenes.move_in(bo, ann).status() == 204
    expect refusals_of(ann) == 2
    move_clock(day * 5)
    _ = free_garage("G3")
    expect offered_to() == [1]
    move_clock(day * 15)
    expect rest_of(ann) == (3, "resting", date_of(365))
    expect ann.client.get("/lists/garage").json_at("ranking.0.is_eligible") == "false"
  })
}

test "a refusal follows its residents into another household, but the bar on that vacancy doesn't" {
  with_server(() => {
    (ann, cy) = (new_applicant("ann", date_of(-1000)), scenes.new_tenant("cy"))
    vacancy_id = free_garage("G1")
    _ = answer_as(1, "decline")
    expect scenes.move_in(ann, cy).status() == 204
    wait(75s)
    expect offered_to() == [2]
    expect secretary().get("/offers/2").int_at("offer.vacancy_id") == vacancy_id
    expect (garage_points(cy), refusals_of(cy)) == (1000, 1)
  })
}

// Household 1 declines three garages on day 0, and Eve joins it on day 1. Returns her on day 2.
// Neighbors take the garages.
fn join_after_refusals() -> Resident {
  for number in 1..=3 {
    neighbor = new_applicant("neighbor {number}", date_of(-400))
    _ = free_garage("G{number}")
    _ = (answer_as(1, "decline"), answer_as(neighbor.household_id, "accept"))
  }

  move_clock(day)
  eve = new_joiner(1, "eve", date_of(1))
  move_clock(day)
  eve
}

test "refusals follow those who were there for them through a separation" {
  with_server(() => {
    (ann, bea) = (new_applicant("ann", date_of(-1000)), new_joiner(1, "bea", date_of(-10)))
    eve = join_after_refusals()
    for resident in [bea, eve] { expect move_out(1, [resident.id]).status() == 201 }
    for resident in [ann, bea] { expect rest_of(resident) == (3, "resting", date_of(365)) }
    expect [ann, bea, eve].map(resident => garage_points(resident)) == [1002, 12, 1]
    expect refusals_of(eve) == 0
  })
}

test "a leaver's refusals pass with their days, and end with that wait" {
  with_server(() => {
    ann = new_applicant("ann", date_of(-1000))
    eve = join_after_refusals()
    leave(ann)
    expect garage_points(eve) == 1002 and rest_of(eve) == (3, "resting", date_of(365))

    expect eve.client.delete("/households/1/applications/garage").status() == 204
    expect eve.client.post("/households/1/applications", `{"kind":"garage"}`).status() == 204
    expect (garage_points(eve), refusals_of(eve)) == (0, 0)
  })
}

test "a paper application that undoes a withdrawal brings back the days, and not the rest" {
  with_server(() => {
    ann = rest_ann()
    expect ann.client.delete("/households/1/applications/garage").status() == 204
    scenes.apply_on(ann, date_of(-1000))
    expect (garage_points(ann), refusals_of(ann)) == (1030, 0)
    _ = free_garage("G5")
    expect offered_to() == [1]
  })
}

test "a household that declines a third garage as a fourth comes free isn't offered it" {
  declining_task = each(0, 1)
  with_server(() => {
    _ = new_applicant("ann", date_of(-1000))
    for number in 1..=3 { _ = free_garage("G{number}") }
    for _ in 0..2 { _ = answer_as(1, "decline") }
    _ = scenes.add_garage("G4")
    statuses = tasks.map_index(2, i => {
      if i == declining_task { return secretary().post("/offers/3/decline", "").status() }
      secretary().post("/vacancies", `{"space_id":4}`).status()
    })

    expect statuses.sorted() == [200, 201] and offered_to() == []
  })
}

type Change = join | separate | leave | withdraw

// The change comes before the background job has noticed the lapse.
test "a lapse falls on those who were recorded in the household at midnight" {
  change = each(Change.all)
  with_server(() => {
    ann = new_applicant("ann", date_of(-1000))
    _ = free_garage("G1")
    move_clock(day * 14)
    bea = new_joiner(1, "bea", date_of(14))
    move_clock(day)
    expect refusals_of(bea) == 1
    expect test_db.rows("select status from offer") == [["open"]]

    match change {
      :join => {
        eve = new_joiner(1, "eve", date_of(-2000))
        expect move_out(1, [eve.id]).status() == 201
        expect refusals_of(eve) == 0
      }
      :separate => expect move_out(1, [bea.id]).status() == 201
      :leave => leave(ann)
      :withdraw => {
        expect bea.client.delete("/households/1/applications/garage").status() == 204
        scenes.apply_on(bea, date_of(-1000))
      }
    }

    wait(2m)
    expect refusals_of(bea) == if change == :withdraw { 0 } else { 1 }
  })
}

// ## Excusing

fn excuse(id: Int) -> Reply { secretary().post("/offers/{id}/excuse", "") }

test "excusing a refusal ends a rest, and leaves the record as it was" {
  with_server(() => {
    ann = rest_ann()
    (record, before) = (ann.client.get("/offers/7"), ann.client.get("/offers/3"))
    expect before.json_at("offer.is_excused") == "false"
    expect ann.client.post("/offers/3/excuse", "").status() == 403

    excused = excuse(3)
    expect excused.body == before.json_at("offer").replace(`excused":false`, `excused":true`)
    expect excuse(3).body == excused.body
    expect ann.client.get("/offers/3").json_at("offer") == excused.body
    expect refusals_of(ann) == 2 and not statement_of(ann).contains("rest")
    expect ann.client.get("/offers/7").body == record.body
    expect ann.client.get("/offers/7/households/1").text_at("bar") == "resting"

    _ = scenes.give_priority(ann, "urgent", date_of(-100), date_of(0))
    expect secretary().get("/passed-over").int_at("items.size") == 0
    _ = free_garage("G5")
    expect offered_to() == [1]

    _ = answer_as(1, "revoke")
    for accepted_revoked_or_open in [7, 8, 9] {
      expect excuse(accepted_revoked_or_open).text_at("code") == "not_refused"
    }

    expect excuse(10).status() == 404
  })
}

test "a lapse can be excused from midnight, which gives no other chance at that vacancy" {
  with_server(() => {
    ann = new_applicant("ann", date_of(-1000))
    _ = free_garage("G1")
    move_clock(day * 15)
    expect excuse(1).text_at("status") == "lapsed"
    wait(2m)
    expect refusals_of(ann) == 0 and offered_to() == []
  })
}

test "a space still counts while another refusal of it isn't excused" {
  with_server(() => {
    ann = new_applicant("ann", date_of(-1000))
    _ = free_garage("G1")
    _ = answer_as(1, "decline")
    expect secretary().post("/vacancies", `{"space_id":1}`).status() == 201
    expect excuse(answer_as(1, "decline")).status() == 200 and refusals_of(ann) == 1
    expect excuse(1).status() == 200 and refusals_of(ann) == 0
  })
}

// Offer 1 is declined and excused, 2 is revoked, 3 is declined and 4 is open. Each write has the
// name of the rule that refuses it.
const bad_writes: List<(Str, Sql)> = [
  ("offer_closes_once", "update offer set is_excused = false where id = 1"),
  ("offer_closes_once", "update offer set closed_on = closed_on - 365 where id = 1"),
  ("offer_closes_once", "update offer set status = 'declined', is_excused = true where id = 2"),
  ("offer_closes_once", "update offer set status = 'revoked' where id = 3"),
  ("offer_closes_once", "update offer set answer_by = answer_by - 1 where id = 4"),
  ("offer_closes_once", "update offer set answer_by = null where id = 4"),
  ("only_refusals_are_excused", "update offer set is_excused = true where id = 2"),
  ("only_refusals_are_excused", "update offer set is_excused = true where id = 4"),
]

test "the database lets a closed offer only be excused, and a deadline only move later" {
  with_server(() => {
    for name in ["ann", "bo", "cy"] { _ = new_applicant(name, date_of(-1000)) }
    _ = free_garage("G1")
    expect excuse(answer_as(1, "decline")).status() == 200
    _ = (answer_as(2, "revoke"), answer_as(2, "decline"))
    for (rule, write) in bad_writes { expect_refused_by(rule, write) }
  })
}
