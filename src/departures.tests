// What a household keeps when a resident leaves the block. The first eight are the council's cases.
import keys
import time
import server/scenarios
import ./scenes {
  Resident, free_garage, garage_points, give_priority, move_in, move_out, offered_to, secretary,
  with_server,
}

with scenarios
with Keys, keys.KeyChecks = scenes.test_keys()

fn ago(days: Int) -> Text {
  "{time.Date { year: 2027, month: 3, day: 1 }.plus_days(-days) else panic("it's a few years")}"
}

// They've had a tenancy of their own since they came.
fn joiner(household_id: Int, name: Str, days: Int) -> Resident {
  resident = scenes.new_resident(household_id, name, ago(days))
  _ = scenes.give_tenancy(resident, ago(days))
  resident
}

fn applicant(name: Str, days: Int) -> Resident { scenes.new_applicant(name, ago(days)) }

// Ann and Bea are household 1, and Dan is household 2.
fn ann_bea_and_dan() -> (Resident, Resident, Resident) {
  (ann, dan) = (applicant("ann", 1000), applicant("dan", 400))
  (ann, joiner(1, "bea", 10), dan)
}

fn leave(resident: Resident) {
  expect secretary().post("/residents/{resident.id}/leave", "").status() == 204
}

// Each household and its points, in order.
fn ranking(kind: Str = "garage") -> List<(Int, Int)> {
  listed = secretary().get("/lists/{kind}")
  List.filled_by(listed.int_at("ranking.size"), i => {
    (listed.int_at("ranking.{i}.household_id"), listed.int_at("ranking.{i}.points"))
  })
}

test "a household keeps its statement when its applicant leaves, and is offered the garage" {
  is_already_free = each(false, true)
  with_server(() => {
    (ann, bea, _) = ann_bea_and_dan()
    before = bea.client.get("/households/1/applications/garage")
    expect before.int_at("points") == 1000 and before.text_at("applied_on") == ago(1000)

    if is_already_free { _ = free_garage("G1") }
    leave(ann)
    expect bea.client.get("/households/1/applications/garage").body == before.body
    if not is_already_free { _ = free_garage("G1") }
    expect offered_to() == [1]
    expect bea.client.get("/offers/1").text_at("offer.status")
      == if is_already_free { "revoked" } else { "open" }
  })
}

test "a household keeps its place in a tie when its applicant leaves" {
  with_server(() => {
    (ann, _, _) = ann_bea_and_dan()
    _ = applicant("flo", 1000)
    leave(ann)
    expect ranking() == [(1, 1000), (3, 1000), (2, 400)]
  })
}

test "a leaver's days follow one resident through a separation" {
  does_bea_go = each(true, false)
  with_server(() => {
    (ann, bea, _) = ann_bea_and_dan()
    cy = joiner(1, "cy", 5)
    leave(ann)
    expect move_out(1, [if does_bea_go { bea.id } else { cy.id }]).status() == 201
    expect (garage_points(bea), garage_points(cy)) == (1000, 5)
  })
}

test "a leaver's days pass on again, until nobody stays" {
  joined = each(0, 7, 2000)
  with_server(() => {
    (ann, bea, _) = ann_bea_and_dan()
    cy = joiner(1, "cy", 5)
    leave(ann)
    leave(bea)
    expect garage_points(cy) == 1000
    leave(cy)
    expect ranking() == [(2, 400)]
    _ = joiner(1, "eve", joined)
    expect ranking() == [(2, 400)]
  })
}

test "a leaver's days earn only once in a combination" {
  with_server(() => {
    (ann, bea, dan) = ann_bea_and_dan()
    _ = give_priority(dan, "raised", ago(100))
    expect garage_points(dan) == 500
    leave(ann)
    expect move_in(bea, dan).status() == 204
    expect ranking() == [(2, 1100)]
  })
}

test "a leaver's days end when the household withdraws" {
  with_server(() => {
    (ann, bea, _) = ann_bea_and_dan()
    leave(ann)
    expect bea.client.delete("/households/1/applications/garage").status() == 204
    expect bea.client.post("/households/1/applications", `{"kind":"garage"}`).status() == 204
    expect garage_points(bea) == 0

    // A paper application brings back only the days that Bea waited in person.
    expect bea.client.delete("/households/1/applications/garage").status() == 204
    scenes.apply_on(bea, ago(1000))
    expect garage_points(bea) == 10
  })
}

test "a leaver's late priority can show that their household was passed over" {
  with_server(() => {
    (ann, bea, _) = ann_bea_and_dan()
    _ = applicant("flo", 1200)
    leave(ann)
    _ = free_garage("G1")
    expect offered_to() == [3]

    _ = give_priority(ann, "urgent", ago(600), ago(500))
    named = secretary().get("/passed-over")
    expect named.int_at("items.size") == 1 and named.int_at("items.0.household_id") == 1
    expect named.int_at("items.0.points_counted") == 1000
    expect named.int_at("items.0.points_due") == 1400
    expect bea.client.get("/passed-over").body == named.body
  })
}

test "a leaver's days don't lengthen the wait of a resident who is recorded late" {
  with_server(() => {
    (ann, bea, _) = ann_bea_and_dan()
    leave(ann)
    eve = joiner(1, "eve", 2000)
    expect garage_points(eve) == 1000
    expect move_out(1, [eve.id]).status() == 201
    expect (garage_points(eve), garage_points(bea)) == (10, 1000)
  })
}
