import keys
import tasks
import server/scenarios { day, move_clock }
import ./scenes {
  free_garage, garage_points, give_priority, new_applicant, new_resident, offered_to, secretary,
  suspend, with_server,
}

with scenarios
with Keys, keys.KeyChecks = scenes.test_keys()

test "accepting gives a household the space, and takes it off that list alone" {
  with_server(() => {
    (ann, bo) =
      (new_applicant("ann", "2027-01-01").client, new_applicant("bo", "2027-02-01").client)
    _ = ann.post("/households/1/applications", `{"kind":"storage"}`)
    _ = free_garage("G1")
    expect bo.post("/offers/1/accept", "").status() == 404
    expect bo.post("/offers/1/decline", "").status() == 404
    expect ann.delete("/households/1/applications/garage").text_at("code") == "has_offer"

    expect ann.post("/offers/1/accept", "").json_at("closed_by_secretary") == "false"
    expect ann.post("/offers/1/decline", "").text_at("code") == "offer_closed"
    expect bo.get("/spaces").int_at("items.0.held_by") == 1
    expect ann.get("/households/1/applications/garage").status() == 404
    expect ann.get("/households/1/applications/storage").status() == 200

    expect secretary().post("/vacancies", `{"space_id":1,"given_up_by":1}`).status() == 201
    expect offered_to() == [2]
  })
}

test "a decline costs no points, and passes the vacancy to whoever is first that day" {
  with_server(() => {
    (ann, _) = (new_applicant("ann", "2027-01-01"), new_applicant("bo", "2027-02-24"))
    _ = give_priority(new_applicant("cy", "2027-03-01"), "urgent", "2027-03-01")
    _ = free_garage("G1")
    move_clock(day * 2)
    expect ann.client.post("/offers/1/decline", "").status() == 200
    expect garage_points(ann) == 61
    _ = free_garage("G2")
    expect offered_to() == [3, 1]
  })
}

test "a household that's suspended after its offer can't accept it" {
  with_server(() => {
    ann = new_applicant("ann", "2027-01-01")
    _ = free_garage("G1")
    _ = suspend(ann, "2027-03-01", "2027-03-02")
    expect ann.client.post("/offers/1/accept", "").text_at("code") == "not_eligible"
    move_clock(day)
    expect ann.client.post("/offers/1/accept", "").status() == 200
  })
}

test "revoking an offer can't skip the household that's first" {
  with_server(() => {
    (_, bo) = (new_applicant("ann", "2027-01-01"), new_applicant("bo", "2027-02-01"))
    _ = free_garage("G1")
    expect bo.client.post("/offers/1/revoke", "").status() == 403
    _ = secretary().post("/offers/1/revoke", "")
    expect offered_to() == [1]
    _ = give_priority(bo, "urgent", "2027-02-01")
    _ = secretary().post("/offers/2/revoke", "")
    expect offered_to() == [2]
  })
}

test "a space that everyone declined is offered afresh if it's listed again" {
  with_server(() => {
    _ = new_applicant("ann", "2027-01-01")
    _ = free_garage("G1")
    expect secretary().post("/offers/1/decline", "").json_at("closed_by_secretary") == "true"
    expect offered_to() == []
    expect secretary().post("/vacancies", `{"space_id":1}`).status() == 201
    expect offered_to() == [1]
  })
}

test "when one resident accepts as another declines, only one answer counts" {
  answers = each(["accept", "decline"], ["decline", "accept"])
  with_server(() => {
    residents = [new_applicant("ann", "2027-01-01"), new_resident(1, "al")]
    _ = new_applicant("bo", "2027-02-01")
    _ = free_garage("G1")
    statuses =
      tasks.map_index(2, i => residents[i].client.post("/offers/1/{answers[i]}", "").status())
    expect statuses.sorted() == [200, 409]

    is_accepted = secretary().get("/offers/1").text_at("offer.status") == "accepted"
    expect secretary().get("/spaces").contains(`"held_by":1`) == is_accepted
    expect offered_to().is_empty() == is_accepted
  })
}

test "a space that's accepted as the secretary steps in is either held or on offer, never both" {
  accepting_task = each(0, 1)
  (path, body) =
    each(("/offers/1/revoke", ""), ("/residents/2/leave", ""), ("/vacancies", `{"space_id":1}`))
  with_server(() => {
    (ann, _) = (new_applicant("ann", "2027-01-01"), new_resident(1, "al"))
    _ = new_applicant("bo", "2027-02-01")
    _ = free_garage("G1")
    statuses = tasks.map_index(2, i => {
      if i == accepting_task { return ann.client.post("/offers/1/accept", "").status() }
      secretary().post(path, body).status()
    })

    (anns, secretarys) = (statuses[accepting_task], statuses[1 - accepting_task])
    expect match path {
      "/vacancies" => (anns, secretarys) == (200, 409)
      "/residents/2/leave" => anns is 200 | 409 and secretarys == 204
      else => statuses.sorted() == [200, 409]
    }

    expect secretary().get("/spaces").contains(`"held_by":1`) == (anns == 200)
    expect offered_to().size == if anns == 200 { 0 } else { 1 }
  })
}

test "a decline that's retried after a lost reply makes one new offer" {
  set_time_limit(5m)
  with_server(() => {
    ann = new_applicant("ann", "2027-01-01").client.with_header("idempotency-key", "k")
    _ = new_applicant("bo", "2027-02-01")
    _ = free_garage("G1")
    _ = simulate(only: [:lost_reply], () => ann.post("/offers/1/decline", ""))
    expect ann.post("/offers/1/decline", "").status() == 200
    expect offered_to() == [2] and ann.get("/offers").int_at("items.size") == 2
  })
}
