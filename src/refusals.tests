import keys
import server/scenarios { Reply, day, kill, move_clock, start, wait }
import server/test_db
import ./scenes {
  Resident, date_of, free_garage, garage_points, move_out, new_applicant, new_resident, offered_to,
  secretary, with_server,
}

with scenarios
with Keys, keys.KeyChecks = scenes.test_keys()

fn applicant(name: Str, days_ago: Int) -> Resident { new_applicant(name, date_of(-days_ago)) }

// They've had a tenancy of their own since they came to household 1.
fn joiner(name: Str, joined_on: Int) -> Resident {
  resident = new_resident(1, name, date_of(joined_on))
  _ = scenes.give_tenancy(resident, date_of(joined_on))
  resident
}

fn statement_of(resident: Resident, kind: Str = "garage") -> Reply {
  household_id = resident.client.get("/households").int_at("items.0.id")
  resident.client.get("/households/{household_id}/applications/{kind}")
}

fn refusals_of(resident: Resident) -> Int { statement_of(resident).int_at("refusals") }

// Answers that household's one open offer, and returns its id.
fn answer_as(household_id: Int, given: Str) -> Int {
  id = secretary().get("/offers?status=open&household_id={household_id}").int_at("items.0.id")
  expect secretary().post("/offers/{id}/{given}", "").status() == 200
  id
}

// ## Counting

test "refusals of one space count once, for 365 days from the latest" {
  with_server(() => {
    ann = applicant("ann", 1000)
    _ = free_garage("G1")
    expect ann.client.post("/offers/1/decline", "").status() == 200
    for _ in 0..2 {
      move_clock(day)
      expect secretary().post("/vacancies", `{"space_id":1}`).status() == 201
      _ = answer_as(1, "decline")
    }

    expect refusals_of(ann) == 1
    move_clock(day * 364)
    expect refusals_of(ann) == 1
    move_clock(day)
    expect refusals_of(ann) == 0
  })
}

test "a lapse is a refusal on the day after the deadline, even when suspended or stopped" {
  restart_day = each(15, 100)
  with_server(() => {
    ann = applicant("ann", 1000)
    _ = free_garage("G1")
    _ = scenes.suspend(ann, date_of(0))
    move_clock(day * 14)
    expect refusals_of(ann) == 0

    kill()
    move_clock(day * (restart_day - 14))
    start([])
    expect refusals_of(ann) == 1
    wait(2m)
    move_clock(day * (379 - restart_day))
    expect refusals_of(ann) == 1
    move_clock(day)
    expect refusals_of(ann) == 0
  })
}

test "a revoked offer is no refusal, and a decline counts on its own list alone" {
  with_server(() => {
    ann = applicant("ann", 1000)
    expect ann.client.post("/households/1/applications", `{"kind":"storage"}`).status() == 204
    _ = free_garage("G1")
    _ = answer_as(1, "revoke")
    expect refusals_of(ann) == 0
    _ = answer_as(1, "decline")
    expect refusals_of(ann) == 1 and statement_of(ann, "storage").int_at("refusals") == 0
    expect not ann.client.get("/offers/2/households/1").contains("refusals")
  })
}

// ## Who carries one

type Change = join | separate | leave | withdraw

// The change comes before the background job has noticed the lapse.
test "a lapse falls on those who were recorded in the household at midnight" {
  change = each(Change.all)
  with_server(() => {
    ann = applicant("ann", 1000)
    _ = free_garage("G1")
    move_clock(day * 14)
    bea = joiner("bea", 14)
    move_clock(day)
    expect refusals_of(bea) == 1
    expect test_db.rows("select status from offer") == [["open"]]

    match change {
      :join => {
        eve = joiner("eve", -2000)
        expect move_out(1, [eve.id]).status() == 201
        expect refusals_of(eve) == 0
      }
      :separate => expect move_out(1, [bea.id]).status() == 201
      :leave => expect secretary().post("/residents/{ann.id}/leave", "").status() == 204
      :withdraw => {
        expect bea.client.delete("/households/1/applications/garage").status() == 204
        scenes.apply_on(bea, date_of(-1000))
      }
    }

    wait(2m)
    expect refusals_of(bea) == if change == :withdraw { 0 } else { 1 }
  })
}
