import keys
import server/scenarios
import ./scenes {
  give_priority, give_tenancy, new_household, new_resident, new_tenant, secretary, suspend,
  with_server,
}

with scenarios
with Keys, keys.KeyChecks = scenes.test_keys()

test "a circumstance is shown only to the secretary and the resident that it names" {
  with_server(() => {
    ann = new_tenant("ann")
    al = new_resident(ann.household_id, "al")
    _ = give_priority(ann, "high", "2027-01-01")
    _ = suspend(ann, "2027-02-01", "2027-02-10")
    expect ann.client.get("/circumstances").text_at("items.1.level") == "high"
    expect secretary().get("/circumstances?resident_id={ann.id}").int_at("items.size") == 3
    expect secretary().get("/circumstances?resident_id={al.id}").int_at("items.size") == 0
    expect al.client.get("/circumstances?resident_id={ann.id}").int_at("items.size") == 0
  })
}

test "a priority needs the secretary, a resident, evidence and dates in order" {
  with_server(() => {
    ann = new_household("ann")
    path = "/residents/{ann.id}/priorities"
    body =
      `{"level":"high","evidence":"letter","starts_on":"2027-01-01","ends_before":"2027-01-02"}`
    expect ann.client.post(path, body).status() == 403
    expect secretary().post("/residents/99/priorities", body).status() == 404
    expect secretary().post(path, body.replace("letter", "")).status() == 400
    expect secretary().post(path, body.replace("01-02", "01-01")).status() == 400
    expect secretary().post(path, body).status() == 201
  })
}

test "evidence or a reason has up to 2,000 characters, however many bytes they take" {
  (length, status) = each((2000, 201), (2001, 400))
  with_server(() => {
    _ = new_tenant("ann")
    (dated, text) = (json.object().put("starts_on", "2027-01-01"), "é".repeat(length))
    priority = dated.put("level", "high").put("evidence", text).finish()
    expect secretary().post("/residents/1/priorities", priority).status() == status
    suspension = dated.put("reason", text).finish()
    expect secretary().post("/residents/1/suspensions", suspension).status() == status
  })
}

test "a priority can't start before 1900" {
  (starts_on, status) = each(("1900-01-01", 201), ("1899-12-31", 400))
  with_server(() => {
    _ = new_tenant("ann")
    body = json.object().put("level", "high").put("evidence", "letter").put("starts_on", starts_on)
    expect secretary().post("/residents/1/priorities", body.finish()).status() == status
  })
}

test "a correction keeps what it replaced, and one that's refused changes nothing" {
  with_server(() => {
    ann = new_household("ann")
    id = suspend(ann, "2027-02-01")
    path = "/circumstances/{id}/correct"
    body = `{"starts_on":"2027-02-01","ends_before":"2027-02-05"}`
    expect secretary().post(path, body.replace("02-05", "01-05")).status() == 400
    corrected = secretary().post(path, body).int_at("id")
    expect secretary().post(path, body).status() == 404

    listed = ann.client.get("/circumstances")
    expect listed.text_at("items.0.voided_at").starts_with("2027-03-01")
    expect listed.int_at("items.1.replaces") == id
    expect listed.text_at("items.1.ends_before") == "2027-02-05"

    expect secretary().delete("/circumstances/{corrected}").status() == 204
    expect secretary().delete("/circumstances/{corrected}").status() == 404
  })
}

test "a move leaves no gap between the two tenancies" {
  with_server(() => {
    ann = new_household("ann")
    path = "/circumstances/{give_tenancy(ann, "2027-01-01", "2027-06-01")}/move"
    body = `{"flat":"9C","moved_on":"2027-02-01"}`
    expect secretary().post(path, body.replace("02-01", "01-01")).status() == 409
    expect secretary().post(path, body.replace("02-01", "06-01")).status() == 409
    expect secretary().post(path, body).status() == 201

    listed = ann.client.get("/circumstances")
    expect listed.contains(`"detail":"4A","starts_on":"2027-01-01","ends_before":"2027-02-01"`)
    expect listed.contains(`"detail":"9C","starts_on":"2027-02-01","ends_before":"2027-06-01"`)

    suspension = suspend(ann, "2027-01-01")
    expect secretary().post("/circumstances/{suspension}/move", body).status() == 409
  })
}

test "a resident can't change even their own circumstances" {
  with_server(() => {
    ann = new_tenant("ann").client
    expect ann.post("/circumstances/1/correct", `{"starts_on":"2019-01-01"}`).status() == 403
    expect ann.post("/circumstances/1/move", `{"flat":"9C","moved_on":"2027-02-01"}`).status()
      == 403
    expect ann.delete("/circumstances/1").status() == 403
  })
}

data Listed is Json { detail: Text? }

fn details_shown(client: scenarios.TestClient, path: Str) -> List<Text?> {
  json.decode<List<Listed>>(client.get(path).json_at("items")).map(listed => listed.detail)
}

test "misfiled evidence is hidden from its resident once it's replaced or struck out" {
  path = each("/circumstances", "/circumstances?resident_id=1")
  with_server(() => {
    cy = new_tenant("cy").client
    evidence: Text = "Ann has heart failure"
    body =
      json.object().put("level", "urgent").put("evidence", evidence).put("starts_on", "2027-01-01")
    expect secretary().post("/residents/1/priorities", body.finish()).int_at("id") == 2
    expect secretary().post("/circumstances/2/correct", `{"starts_on":"2027-02-01"}`).int_at("id")
      == 3
    expect details_shown(cy, path) == ["4A", none, evidence]

    expect secretary().delete("/circumstances/3").status() == 204
    expect details_shown(cy, path) == ["4A", none, none]
    expect cy.get(path).body.count("detail") == 1
    expect details_shown(secretary(), path) == ["4A", evidence, evidence]
  })
}
