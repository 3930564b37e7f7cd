import json
import server/access_test { Customer }
import server/request_search
import server/scenarios { day, move_clock }
import server/test_db
import server/two_worlds
import ./scenes { secretary, with_server }

with scenarios
with Keys, keys.KeyChecks = scenes.test_keys()

fn answer_all(resident: scenes.Resident, answer: Str) {
  loop {
    open = resident.client.get("/offers?status=open&household_id={resident.household_id}")
    if open.int_at("items.size") == 0 { return }
    expect resident.client.post("/offers/{open.int_at("items.0.id")}/{answer}", "").status() == 200
  }
}

// The test can't find working requests for these routes by itself.
fn regroup_neighbors() {
  (host, guest) = (scenes.new_household("a host"), scenes.new_household("a guest"))
  tenancy = scenes.give_tenancy(host, "2020-01-01")
  _ = secretary().post("/circumstances/{tenancy}/move", `{"flat":"9C","moved_on":"2027-02-10"}`)
  suspension = scenes.suspend(host, "2027-01-01")
  _ = secretary().post("/circumstances/{suspension}/correct", `{"starts_on":"2027-02-10"}`)
  _ = scenes.move_in(guest, host)
  _ = scenes.move_out(host.household_id, [guest.id])
  for step in ["leave", "erase"] { _ = secretary().post("/residents/{guest.id}/{step}", "") }
}

// A household that was passed over for one offer, and has another open.
fn set_up_household(name: Str) -> Customer {
  regroup_neighbors()

  // The second outranks the first, so its offers don't depend on what the first has done.
  year = if name == access_test.names[0] { 2027 } else { 2021 }
  resident = scenes.new_applicant(name, "{year}-02-11")
  answer_all(resident, "decline")  // The test may have left vacancies that nobody took.
  rival = scenes.Resident { ..scenes.new_applicant("a rival", "{year}-02-01"), client: secretary() }
  answer_all(rival, "decline")
  lodger = scenes.new_resident(resident.household_id, "{name}'s lodger")
  vacancy = scenes.free_garage("G{resident.id}")
  offer = secretary().get("/offers?vacancy_id={vacancy}").int_at("items.0.id")

  priority = json.object()
    .put("level", "urgent")
    .put("evidence", "{name}'s diagnosis")
    .put("starts_on", "2027-02-01")
  _ = secretary().post("/residents/{resident.id}/priorities", priority.finish())
  _ = scenes.extend_offer(offer, 30)
  _ = secretary().post("/offers/{offer}/revoke", "")
  answer_all(resident, "decline")
  answer_all(rival, "accept")
  declined = secretary().get("/offers?vacancy_id={vacancy}&status=declined").int_at("items.0.id")
  _ = secretary().post("/offers/{declined}/excuse", "")

  applications = "/households/{resident.household_id}/applications"
  _ = resident.client.post(applications, `{"kind":"storage"}`)
  _ = resident.client.delete("{applications}/storage")
  _ = resident.client.post(applications, `{"kind":"storage"}`)
  room = json.object().put("name", "S{resident.id}").put("kind", "storage").finish()
  room_id = secretary().post("/spaces", room).int_at("id")
  _ = secretary().post("/vacancies", json.object().put("space_id", room_id).finish())
  answer_all(resident, "accept")

  _ = scenes.free_garage("H{resident.id}")
  _ = resident.client.get("/offers?status=open&household_id={resident.household_id}")
  _ = resident.client.get("{applications}/garage")
  _ = resident.client.get("/households/{resident.household_id}/stays")
  missed = resident.client.get("/passed-over").int_at("items.0.offer_id")
  _ = resident.client.get("/offers/{missed}/households/{resident.household_id}")

  Customer {
    people: [resident.client],
    staff: [secretary()],
    staff_only: [
      "POST /households",
      "POST /households/:id/residents",
      "POST /households/:id/combine",
      "POST /households/:id/separate",
      "/residents/*",
      "POST DELETE /circumstances/*",
      "POST /spaces",
      "POST /vacancies",
      "POST /offers/:id/revoke",
      "POST /offers/:id/extend",
      "POST /offers/:id/excuse",
    ],
    never_changes: [
      ([resident.client], "select * from circumstance"),
      ([resident.client], "select * from stay"),
      ([resident.client], "select id, name, is_erased from resident order by id"),
      (
        [resident.client],
        "select * from offer where household_id <> {resident.household_id} and status <> 'open' order by id",
      ),
    ],
    leavers: [(lodger.client, secretary().new_request("POST", "/residents/{lodger.id}/leave", ""))],
  }
}

// This finds each route by itself, including any that are added later.
test "each route keeps households apart" {
  set_time_limit(10m)
  access_test.run(
    with_server,
    set_up_household,
    [
      :shared("GET /lists/:kind"),
      :shared("GET /spaces"),
      :shared("GET /vacancies"),
      :shared("GET /offers"),
      :shared("GET /offers/:id"),
      :shared_table("space"),
      :shared_table("vacancy"),

      // One household's decline creates the next one's offer. `never_changes` covers these.
      :shared_table("offer"),
    ],
    read_rows: test_db.rows,
  )
}

test "no request breaks one of the database's rules, or gets a 500" {
  seed: request_search.Seed = each(0, 1)  // Each takes about half a minute.
  set_time_limit(10m)
  request_search.run(with_server, seed, name => {
    household = set_up_household(name)
    Customer { people: household.staff + household.people }
  })
}

// The access test can't try all of these, since some only work once.
const secretarys_requests: List<(Str, Str)> = [
  ("/households/1/residents", `{"name":"al","joined_on":"2027-01-01"}`),
  ("/households/1/combine", `{"joining_household_id":2}`),
  ("/spaces", `{"name":"G1","kind":"garage","held_by":1}`),
  ("/spaces", `{"name":"G2","kind":"garage","held_by":1}`),
  ("/households/1/separate", `{"name":"new","resident_ids":[2,3],"space_ids":[1,2]}`),
  ("/vacancies", `{"space_id":1,"given_up_by":3}`),
  ("/residents/1/tenancies", `{"flat":"9C","starts_on":"2027-01-01"}`),
  ("/residents/2/suspensions", `{"reason":"noise","starts_on":"2027-01-01"}`),
  ("/residents/2/leave", ""),
  ("/residents/2/erase", ""),
]

test "a resident is refused requests that work for the secretary" {
  with_server(() => {
    (ann, _) = (scenes.new_tenant("ann"), scenes.new_tenant("bo"))
    for (path, body) in secretarys_requests {
      expect ann.client.post(path, body).status() == 403
      expect secretary().post(path, body).status() / 100 == 2
    }
  })
}

// ## After a change of household

// Households 1, 2 and 3 are waiting, and the garage is offered to the last. A late priority then
// shows that Bo, in household 2, was passed over.
fn pass_over_bo() -> (scenes.Resident, scenes.Resident) {
  (ann, bo) = (scenes.new_applicant("ann", "2027-02-11"), scenes.new_applicant("bo", "2027-02-11"))
  _ = scenes.new_applicant("cy", "2027-02-01")
  _ = scenes.free_garage("G1")
  _ = scenes.give_priority(bo, "urgent", "2027-02-11")
  (ann, bo)
}

// The households whose points for that offer are explained to the resident.
fn statements_shown(resident: scenes.Resident, offer_id: Int) -> List<Int> {
  [1, 2, 3, 4].filter(id => {
    resident.client.get("/offers/{offer_id}/households/{id}").status() != 404
  })
}

fn findings_shown(resident: scenes.Resident) -> Int {
  resident.client.get("/passed-over").int_at("items.size")
}

test "passing through a household doesn't show that it was once suspended" {
  with_server(() => {
    ann = scenes.new_tenant("ann")
    bo = scenes.new_applicant("bo", "2027-01-01")
    _ = scenes.new_applicant("cy", "2027-02-01")
    _ = scenes.suspend(bo, "2027-02-20", "2027-03-10")
    _ = scenes.free_garage("G1")

    move_clock(day * 14)
    expect scenes.move_in(ann, bo).status() == 204
    expect scenes.move_out(bo.household_id, [ann.id]).status() == 201
    move_clock(day * 5)
    expect ann.client.get("/offers/1/households/2").status() == 404
    expect bo.client.get("/offers/1/households/2").text_at("bar") == "suspended"
  })
}

test "an offer's private record stays with those who were in the household for it" {
  (days_before, days_together, does_ann_go) = (each(0, 14), each(0, 5), each(true, false))
  with_server(() => {
    (ann, bo) = pass_over_bo()
    move_clock(day * days_before)
    expect scenes.move_in(ann, bo).status() == 204
    expect statements_shown(ann, 1) == [1] and findings_shown(ann) == 0

    // This makes offer 2, while they're together.
    expect secretary().post("/offers/1/decline", "").status() == 200
    expect ann.client.post("/offers/2/decline", "").status() == 200
    move_clock(day * days_together)
    expect scenes.move_out(2, [if does_ann_go { ann.id } else { bo.id }]).status() == 201
    _ = scenes.free_garage("G2")

    expect statements_shown(ann, 1) == [1] and findings_shown(ann) == 0
    expect statements_shown(bo, 1) == [2] and findings_shown(bo) == 1
    expect statements_shown(ann, 2) == [2] and statements_shown(bo, 2) == [2]
    expect statements_shown(ann, 3) == [if does_ann_go { 4 } else { 2 }]
    expect statements_shown(bo, 3) == [if does_ann_go { 2 } else { 4 }]
  })
}

test "a resident who has separated can't act for their former household" {
  with_server(() => {
    (ann, al) = (scenes.new_applicant("ann", "2027-02-01"), scenes.new_resident(1, "al"))
    expect scenes.move_out(1, [al.id]).status() == 201
    expect al.client.delete("/households/1/applications/garage").status() == 404
    expect al.client.post("/households/1/applications", `{"kind":"storage"}`).status() == 404
    expect al.client.get("/households/1/stays").status() == 404

    _ = scenes.free_garage("G1")
    expect al.client.post("/offers/1/accept", "").status() == 404
    expect al.client.post("/offers/1/decline", "").status() == 404
    expect ann.client.post("/offers/1/accept", "").status() == 200
  })
}

test "a resident who is recorded late sees the offers from the day that they joined" {
  with_server(() => {
    _ = pass_over_bo()
    move_clock(day)
    there = scenes.new_resident(2, "al", "2027-03-01")
    later = scenes.new_resident(2, "di", "2027-03-02")
    expect statements_shown(there, 1) == [2] and findings_shown(there) == 1
    expect statements_shown(later, 1) == [] and findings_shown(later) == 0
  })
}

// Either suspension costs the same points, and bars Bo from the offer. That much is in the list.
test "no neighbor or former housemate can tell when or why a household was suspended" {
  set_time_limit(15m)
  two_worlds.run(with_server, worlds => {
    (bo, former) = (scenes.new_applicant("bo", "2027-01-01"), scenes.new_resident(1, "al"))
    (neighbor, guest) = (scenes.new_applicant("cy", "2027-02-01"), scenes.new_tenant("ann"))
    expect scenes.move_out(1, [former.id]).status() == 201
    _ = scenes.give_tenancy(former, "2027-03-01")

    move_clock(day * 20)
    _ = scenes.suspend(bo, "2027-03-21", "2027-03-22")
    path = "/residents/{bo.id}/suspensions"
    arrears = `{"reason":"arrears","starts_on":"2027-03-05","ends_before":"2027-03-08"}`
    prison = `{"reason":"in prison","starts_on":"2027-03-12","ends_before":"2027-03-15"}`
    _ = worlds.secretly_either(
      owner: bo.client,
      outsiders: [former.client, neighbor.client, guest.client],
      () => secretary().post(path, arrears),
      () => secretary().post(path, prison),
    )

    _ = scenes.free_garage("G1")
    move_clock(day * 14)
    expect scenes.move_in(guest, bo).status() == 204
    expect scenes.move_out(1, [guest.id]).status() == 201
    for id in 1..=5 {
      worlds.also_get(["/offers/1/households/{id}", "/households/{id}/applications/garage"])
    }
  })
}

// Records the text for resident 1 in each kind of circumstance, and takes it back in each way.
fn misfile(text: Str) -> scenarios.Reply {
  dated = json.object().put("starts_on", "2027-01-01")
  tenancy = secretary().post("/residents/1/tenancies", dated.put("flat", text).finish())
  move = `{"flat":"9C","moved_on":"2027-02-01"}`
  new_flat = secretary().post("/circumstances/{tenancy.int_at("id")}/move", move).int_at("id")
  expect secretary().delete("/circumstances/{new_flat - 1}").status() == 204

  evidence = dated.put("level", "urgent").put("evidence", text).finish()
  priority = secretary().post("/residents/1/priorities", evidence).int_at("id")
  corrected = secretary().post("/circumstances/{priority}/correct", `{"starts_on":"2027-02-01"}`)
  expect secretary().delete("/circumstances/{corrected.int_at("id")}").status() == 204

  suspension = secretary().post("/residents/1/suspensions", dated.put("reason", text).finish())
  secretary().delete("/circumstances/{suspension.int_at("id")}")
}

// This tries every route, including any that are added later.
test "no resident can tell what a record said once it no longer stands" {
  set_time_limit(15m)
  two_worlds.run(with_server, worlds => {
    (cy, housemate) = (scenes.new_applicant("cy", "2027-02-01"), scenes.new_resident(1, "al"))
    _ = worlds.secretly_either(
      owner: secretary(),
      outsiders: [cy.client, housemate.client],
      () => misfile("Ann has heart failure"),
      () => misfile("Bo is in prison"),
    )

    _ = scenes.free_garage("G1")
    worlds.also_get(["/circumstances?resident_id=1", "/circumstances?limit=2"])
  })
}
