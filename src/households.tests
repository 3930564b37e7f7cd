import json
import keys
import server/scenarios { anonymous }
import ./scenes { new_household, new_resident, secretary, with_server, with_token }

with scenarios
with Keys, keys.KeyChecks = scenes.test_keys()

test "only the secretary adds a household" {
  with_server(() => {
    body = `{"name":"The Okafors"}`
    expect anonymous().post("/households", body).status() == 401
    expect with_token("stranger", "a guess").post("/households", body).status() == 401
    expect secretary().post("/households", `{"name":""}`).status() == 400
    expect secretary().post("/households", body).int_at("id") == 1
    expect new_household("ann").client.post("/households", body).status() == 403
  })
}

test "only the secretary hands out tokens, and a new token ends the last one" {
  with_server(() => {
    ann = new_household("ann")
    expect ann.client.post("/residents/{ann.id}/token", "").status() == 403
    expect secretary().post("/residents/99/token", "").status() == 404
    expect secretary().post("/residents/{ann.id}/token", "").status() == 201
    expect ann.client.get("/households").status() == 401
  })
}

test "a resident sees only their own household" {
  with_server(() => {
    (ann, bo) = (new_household("ann"), new_household("bo"))
    _ = new_resident(ann.household_id, "al")
    expect secretary().get("/households").int_at("items.size") == 2
    expect bo.client.get("/households").json_at("items") == `[{"id":2,"name":"bo's household"}]`
    expect ann.client.get("/households/1/stays").text_at("items.1.name") == "al"
    expect bo.client.get("/households/1/stays").status() == 404
  })
}

test "a resident joins a real household, on a day that has come" {
  with_server(() => {
    path = "/households/{new_household("ann").household_id}/residents"
    expect secretary().post(path, `{"name":"al","joined_on":"2027-03-02"}`).status() == 400
    expect secretary().post(path, `{"name":"al","joined_on":"0000-03-01"}`).status() == 400
    body = `{"name":"al","joined_on":"2027-03-01"}`
    expect secretary().post("/households/99/residents", body).status() == 404
    expect secretary().post(path, body).status() == 201
  })
}

test "a household's name has up to 200 characters, however many bytes they take" {
  (length, status) = each((200, 201), (201, 400))
  with_server(() => {
    body = json.object().put("name", "é".repeat(length)).finish()
    expect secretary().post("/households", body).status() == status
  })
}
