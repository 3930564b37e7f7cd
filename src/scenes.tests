// Steps for the tests that run the real server beside an empty database, on a simulated network
// and clock. Every scene starts on 2027-03-01.
import json { Json }
import keys { FakeKeys }
import time
import server/db { Schema }
import server/scenarios { Reply, TestClient, as_user }
import server/test_db
import ./database
import ./main

// ## The server and its callers

const secretary_token: Str = "the secretary's token for tests"

// The test database accepts any client, so its password is empty.
pub fn test_keys() -> FakeKeys {
  FakeKeys.with_keys([("DATABASE_URL", "".bytes), ("SECRETARY_TOKEN", secretary_token.bytes)])
}

pub fn with_settings(settings: [Str], scene: fn()) {
  test_db.run(main.main, database.Migrations.steps, settings: settings, scene)
}

pub fn with_server(scene: fn()) { with_settings([], scene) }

// The date that's so many days into a scene. A negative day is before it starts.
pub fn date_of(scene_day: Int) -> Text {
  "{time.Date { year: 2027, month: 3, day: 1 }.plus_days(scene_day) else panic("it's a few years")}"
}

pub fn with_token(name: Str, token: Str) -> TestClient {
  as_user(name).with_header("authorization", "Bearer {token}")
}

pub fn secretary() -> TestClient { with_token("secretary", secretary_token) }

// ## Residents and their circumstances

pub data Resident { id: Int, household_id: Int, client: TestClient }

pub fn new_resident(household_id: Int, name: Str, joined_on: Str = "2020-01-01") -> Resident {
  body = json.object().put("name", name).put("joined_on", joined_on).finish()
  id = secretary().post("/households/{household_id}/residents", body).int_at("id")
  token = secretary().post("/residents/{id}/token", "").text_at("token")
  Resident { id, household_id, client: with_token(name, token) }
}

// Adds a household of one.
pub fn new_household(name: Str) -> Resident {
  body = json.object().put("name", "{name}'s household").finish()
  new_resident(secretary().post("/households", body).int_at("id"), name)
}

pub fn give_tenancy(resident: Resident, starts_on: Str, ends_before: Str? = none) -> Int {
  body = json.object()
    .put("flat", "4A")
    .put("starts_on", starts_on)
    .put("ends_before", ends_before)
    .finish()
  secretary().post("/residents/{resident.id}/tenancies", body).int_at("id")
}

// Adds a household of one, who has been a tenant since 2020.
pub fn new_tenant(name: Str) -> Resident {
  resident = new_household(name)
  _ = give_tenancy(resident, "2020-01-01")
  resident
}

// Adds a resident who has had a tenancy of their own since they came.
pub fn new_joiner(household_id: Int, name: Str, joined_on: Str) -> Resident {
  resident = new_resident(household_id, name, joined_on)
  _ = give_tenancy(resident, joined_on)
  resident
}

pub fn give_priority(
  resident: Resident,
  level: Str,
  starts_on: Str,
  ends_before: Str? = none,
) -> Int {
  body = json.object()
    .put("level", level)
    .put("evidence", "a doctor's letter")
    .put("starts_on", starts_on)
    .put("ends_before", ends_before)
    .finish()
  secretary().post("/residents/{resident.id}/priorities", body).int_at("id")
}

pub fn suspend(resident: Resident, starts_on: Str, ends_before: Str? = none) -> Int {
  body = json.object()
    .put("reason", "rent arrears")
    .put("starts_on", starts_on)
    .put("ends_before", ends_before)
    .finish()
  secretary().post("/residents/{resident.id}/suspensions", body).int_at("id")
}

// ## Lists

// Enters a paper application.
pub fn apply_on(resident: Resident, applied_on: Str, kind: Str = "garage") {
  body = json.object().put("kind", kind).put("applied_on", applied_on).finish()
  expect secretary().post("/households/{resident.household_id}/applications", body).status() == 204
}

pub fn new_applicant(name: Str, applied_on: Str) -> Resident {
  resident = new_tenant(name)
  apply_on(resident, applied_on)
  resident
}

pub fn garage_points(resident: Resident) -> Int {
  household_id = resident.client.get("/households").int_at("items.0.id")
  resident.client.get("/households/{household_id}/applications/garage").int_at("points")
}

pub data Place is Json { household_id: Int, points: Int, applied_on: Text }

// The order on a list, or in an offer's record.
pub fn ranking(path: Str = "/lists/garage") -> List<Place> {
  json.decode<List<Place>>(secretary().get(path).json_at("ranking"))
}

// ## Spaces and offers

pub fn add_garage(name: Str) -> Int {
  body = json.object().put("name", name).put("kind", "garage").finish()
  secretary().post("/spaces", body).int_at("id")
}

// Adds a garage, and returns the id of its vacancy.
pub fn free_garage(name: Str) -> Int {
  body = json.object().put("space_id", add_garage(name)).finish()
  secretary().post("/vacancies", body).int_at("id")
}

// The households that have an open offer, in the order that those were made.
pub fn offered_to() -> List<Int> {
  listed = secretary().get("/offers?status=open")
  List.filled_by(listed.int_at("items.size"), i => listed.int_at("items.{i}.household_id"))
}

pub fn offer_field(id: Int, field: Str) -> Text {
  secretary().get("/offers/{id}").text_at("offer.{field}")
}

pub fn answer_offer(id: Int, given: Str) -> Reply { secretary().post("/offers/{id}/{given}", "") }

// Ann, in household 1, is offered a garage on day 0. Bo, in household 2, is next.
pub fn offer_to_ann() -> Resident {
  (ann, _) = (new_applicant("ann", date_of(-1000)), new_applicant("bo", date_of(-400)))
  _ = free_garage("G1")
  ann
}

pub fn extend_offer(id: Int, scene_day: Int) -> Reply {
  secretary()
    .post("/offers/{id}/extend", json.object().put("answer_by", date_of(scene_day)).finish())
}

// ## Changes of household

// Combines the guest's household into the host's.
pub fn move_in(guest: Resident, host: Resident) -> Reply {
  body = json.object().put("joining_household_id", guest.household_id).finish()
  secretary().post("/households/{host.household_id}/combine", body)
}

pub fn move_out(household_id: Int, resident_ids: [Int], space_ids: [Int] = []) -> Reply {
  body = json.object()
    .put("name", "A new household")
    .put("resident_ids", resident_ids)
    .put("space_ids", space_ids)
    .finish()
  secretary().post("/households/{household_id}/separate", body)
}

pub fn leave(resident: Resident) {
  expect secretary().post("/residents/{resident.id}/leave", "").status() == 204
}
