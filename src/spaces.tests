import keys
import server/scenarios
import ./saved_rows { expect_refused_by }
import ./scenes { free_garage, new_applicant, new_tenant, secretary, with_server }

with scenarios
with Keys, keys.KeyChecks = scenes.test_keys()

const held_garage: Str = `{"name":"G1","kind":"garage","held_by":1}`

test "a household can't wait for a second garage until it has given up the first" {
  with_server(() => {
    (ann, path) = (new_tenant("ann").client, "/households/1/applications")
    expect secretary().post("/spaces", held_garage).status() == 201
    expect secretary().post("/spaces", held_garage).text_at("code") == "name_taken"
    expect ann.post(path, `{"kind":"garage"}`).text_at("code") == "has_space"
    expect ann.post(path, `{"kind":"storage"}`).status() == 204

    expect secretary().post("/vacancies", `{"space_id":1}`).text_at("code") == "wrong_holder"
    expect secretary().post("/vacancies", `{"space_id":1,"given_up_by":1}`).status() == 201
    expect ann.get("/vacancies").text_at("items.0.freed_on") == "2027-03-01"
    expect ann.get("/spaces").json_at("items") == `[{"id":1,"name":"G1","kind":"garage"}]`
    expect ann.post(path, `{"kind":"garage"}`).status() == 204
  })
}

test "a new space can't be handed to a household that's waiting, or that doesn't exist" {
  with_server(() => {
    expect secretary().post("/spaces", held_garage).status() == 404
    _ = new_applicant("ann", "2027-02-01")
    expect secretary().post("/spaces", held_garage).text_at("code") == "already_waiting"
  })
}

// Garage 1 went to household 1, which gave it up, and then to 2. Garage 2 went to household 3,
// which gave it up, and is under offer to 4. Garage 3 has never been let, and 4 is vacant with no
// offer. Household 5 separated from 2, and left the garage behind.
fn let_some_garages() {
  for name in ["ann", "bo", "cy", "di"] { _ = new_applicant(name, "2027-01-01") }
  _ = free_garage("G1")
  expect secretary().post("/offers/1/accept", "").status() == 200
  expect secretary().post("/vacancies", `{"space_id":1,"given_up_by":1}`).int_at("id") == 2
  expect secretary().post("/offers/2/accept", "").status() == 200
  _ = free_garage("G2")
  expect secretary().post("/offers/3/accept", "").status() == 200
  expect secretary().post("/vacancies", `{"space_id":2,"given_up_by":3}`).int_at("id") == 4
  _ = scenes.add_garage("G3")
  expect free_garage("G4") == 5 and scenes.offered_to() == [4]
  expect scenes.move_out(2, [scenes.new_resident(2, "bo's son").id]).int_at("id") == 5
}

// Each has the name of the rule that refuses it.
const bad_writes: List<(Str, Sql)> = [
  ("space_is_held_or_vacant", "insert into vacancy (space_id, freed_on) values (1, '2027-03-01')"),
  ("space_is_held_or_vacant", "update vacancy set is_open = false where id = 5"),
  (
    "offer_fits_its_vacancy",
    "update offer set status = 'accepted', closed_on = made_on where id = 4",
  ),
  ("offer_fits_its_vacancy", "update space set kind = 'storage' where id = 2"),
  (
    "offer_fits_its_vacancy",
    """
      with closed as (update vacancy set is_open = false where id = 4 returning *)
      insert into vacancy (space_id, freed_on) select space_id, freed_on from closed
      """,
  ),
  ("vacancy_is_final", "update vacancy set space_id = 3 where id = 5"),
  ("vacancy_is_final", "update vacancy set given_up_by = 4 where id = 2"),
  (
    "offer_starts_unaccepted",
    """
      with freed as (
        insert into vacancy (space_id, freed_on, is_open) values (1, '2027-03-01', false) returning id),
      made as (
        insert into offer (vacancy_id, kind, household_id, made_on, list_size, status)
        select id, 'garage', 4, '2027-03-01', 1, 'accepted' from freed returning id)
      insert into offer_entry select id, 1, 4, 59, '2027-01-01', 4, null, '[]' from made
      """,
  ),
  (
    "accepting_gives_the_space",
    """
      with accepted as (update offer set status = 'accepted', closed_on = made_on where id = 4),
        closed as (update vacancy set is_open = false where id = 4 returning *)
      insert into vacancy (space_id, freed_on) select space_id, freed_on from closed
      """,
  ),
  ("space_passes_on_fairly", "update space set held_by = 1 where id = 1"),
  ("space_passes_on_fairly", "update space set held_by = 4 where id = 3"),

  // The space follows a resident who had already gone.
  ("space_passes_on_fairly", "update space set held_by = 5 where id = 1"),

  // The vacancy names the wrong holder.
  (
    "space_passes_on_fairly",
    """
      with freed as (update space set held_by = null where id = 1)
      insert into vacancy (space_id, freed_on, given_up_by) values (1, '2027-03-01', 1)
      """,
  ),

  // The last holder takes it back, on the strength of its old offer.
  (
    "space_passes_on_fairly",
    """
      with revoked as (update offer set status = 'revoked', closed_on = made_on where id = 4),
        closed as (update vacancy set is_open = false where id = 4)
      update space set held_by = 3 where id = 2
      """,
  ),
]

test "the database ties who holds a space to its vacancies and offers" {
  with_server(() => {
    let_some_garages()
    for (rule, write) in bad_writes { expect_refused_by(rule, write) }
  })
}
