import keys
import server/scenarios { anonymous }
import ./scenes { secretary, with_server, with_token }

with scenarios
with Keys, keys.KeyChecks = scenes.test_keys()

test "only the secretary adds a household" {
  with_server(() => {
    body = `{"name":"The Okafors"}`
    expect anonymous().post("/households", body).status() == 401
    expect with_token("stranger", "a guess").post("/households", body).status() == 401
    expect secretary().post("/households", `{"name":""}`).status() == 400
    expect secretary().post("/households", body).int_at("id") == 1
  })
}
