import keys
import server/scenarios
import ./scenes { new_applicant, new_tenant, secretary, with_server }

with scenarios
with Keys, keys.KeyChecks = scenes.test_keys()

const held_garage: Str = `{"name":"G1","kind":"garage","held_by":1}`

test "a household can't wait for a second garage until it has given up the first" {
  with_server(() => {
    (ann, path) = (new_tenant("ann").client, "/households/1/applications")
    expect secretary().post("/spaces", held_garage).status() == 201
    expect secretary().post("/spaces", held_garage).text_at("code") == "name_taken"
    expect ann.post(path, `{"kind":"garage"}`).text_at("code") == "has_space"
    expect ann.post(path, `{"kind":"storage"}`).status() == 204

    expect secretary().post("/vacancies", `{"space_id":1}`).text_at("code") == "wrong_holder"
    expect secretary().post("/vacancies", `{"space_id":1,"given_up_by":1}`).status() == 201
    expect ann.get("/vacancies").text_at("items.0.freed_on") == "2027-03-01"
    expect ann.get("/spaces").json_at("items") == `[{"id":1,"name":"G1","kind":"garage"}]`
    expect ann.post(path, `{"kind":"garage"}`).status() == 204
  })
}

test "a new space can't be handed to a household that's waiting, or that doesn't exist" {
  with_server(() => {
    expect secretary().post("/spaces", held_garage).status() == 404
    _ = new_applicant("ann", "2027-02-01")
    expect secretary().post("/spaces", held_garage).text_at("code") == "already_waiting"
  })
}
