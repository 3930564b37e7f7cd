import keys
import tasks
import server/scenarios { day, move_clock }
import server/test_db
import ./scenes { new_resident, new_tenant, secretary, with_server }

with scenarios
with Keys, keys.KeyChecks = scenes.test_keys()

const path: Str = "/households/1/applications"
const garage: Str = `{"kind":"garage"}`

test "a household is on each list once, and only it or the secretary can change that" {
  with_server(() => {
    (ann, bo) = (new_tenant("ann"), new_tenant("bo"))
    expect bo.client.post(path, garage).status() == 404
    expect ann.client.post(path, garage).status() == 204
    expect ann.client.post(path, garage).text_at("code") == "already_waiting"
    expect secretary().post(path, `{"kind":"storage"}`).status() == 204

    expect bo.client.delete("{path}/garage").status() == 404
    expect ann.client.delete("{path}/garage").status() == 204
    expect ann.client.delete("{path}/garage").status() == 404
    expect secretary().delete("{path}/storage").status() == 204
  })
}

test "only the secretary backdates an application, and nobody postdates one" {
  with_server(() => {
    ann = new_tenant("ann")
    body = `{"kind":"garage","applied_on":"2027-02-02"}`
    expect ann.client.post(path, body).status() == 403
    expect secretary().post(path, body.replace("-02-", "-03-")).status() == 400
    expect secretary().post(path, body).status() == 204
  })
}

test "a household with nobody in it can't apply" {
  with_server(() => {
    _ = secretary().post("/households", `{"name":"empty"}`)
    expect secretary().post(path, garage).text_at("code") == "no_residents"
  })
}

test "when two of a household apply at once, it's listed once" {
  with_server(() => {
    residents = [new_tenant("ann"), new_resident(1, "al")]
    statuses = tasks.map_index(2, i => residents[i].client.post(path, garage).status())
    expect statuses.sorted() == [204, 409]
    expect test_db.rows("select id from application").size == 2
  })
}

test "applying over and over is refused until the next day" {
  with_server(() => {
    ann = new_tenant("ann")
    for _ in 0..20 {
      expect ann.client.post(path, garage).status() == 204
      expect ann.client.delete("{path}/garage").status() == 204
    }

    expect ann.client.post(path, garage).status() == 429
    move_clock(day)
    expect ann.client.post(path, garage).status() == 204
  })
}

test "the limit on applying is the household's, and counts both lists" {
  with_server(() => {
    (ann, cy, _) = (new_tenant("ann"), new_tenant("cy"), new_resident(1, "lou"))
    for kind in ["garage", "storage"] {
      for _ in 0..10 {
        expect ann.client.post(path, garage.replace("garage", kind)).status() == 204
        expect ann.client.delete("{path}/{kind}").status() == 204
      }
    }

    refused = ann.client.post(path, garage)
    expect refused.status() == 429 and refused.text_at("code") == "too_many_applications"
    expect cy.client.post("/households/2/applications", garage).status() == 204
  })
}
