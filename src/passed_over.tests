import keys
import tasks
import server/scenarios { day, move_clock }
import ./scenes {
  free_garage, give_priority, move_in, new_applicant, new_tenant, offered_to, secretary, suspend,
  with_server,
}

with scenarios
with Keys, keys.KeyChecks = scenes.test_keys()

fn named() -> List<Int> {
  listed = secretary().get("/passed-over")
  List.filled_by(listed.int_at("items.size"), i => listed.int_at("items.{i}.household_id"))
}

test "a late priority names the household only once it would have won" {
  with_server(() => {
    (ann, bo) = (new_applicant("ann", "2027-02-01"), new_applicant("bo", "2027-02-11"))
    _ = free_garage("G1")
    _ = ann.client.post("/offers/1/accept", "")
    move_clock(day * 30)

    // This makes it 28 each on the offer's day, and Ann applied first.
    priority = give_priority(bo, "raised", "2027-02-19")
    expect named() == []

    corrected = secretary().post("/circumstances/{priority}/correct", `{"starts_on":"2027-02-18"}`)
    found = bo.client.get("/passed-over")
    expect named() == [2] and found.text_at("items.0.cause") == "late_priority"
    expect found.contains(
      `"points_counted":18,"points_due":29,"winner_id":1,"winners_points_due":28`
    )
    expect ann.client.get("/passed-over").int_at("items.size") == 0
    expect ann.client.get("/spaces").int_at("items.0.held_by") == 1

    _ = secretary().delete("/circumstances/{corrected.int_at("id")}")
    expect named() == []
  })
}

test "a household that was suspended, or not on the list, wasn't passed over" {
  with_server(() => {
    (_, bo) = (new_applicant("ann", "2027-02-01"), new_applicant("bo", "2027-02-11"))
    _ = suspend(bo, "2027-03-01")
    _ = free_garage("G1")
    _ = give_priority(bo, "urgent", "2027-01-01")
    _ = give_priority(new_applicant("cy", "2027-02-11"), "urgent", "2027-01-01")
    expect named() == []
  })
}

test "striking out the winner's priority names everyone who should have come first" {
  with_server(() => {
    for applied_on in ["2027-02-01", "2027-02-02", "2027-02-20"] {
      _ = new_applicant(applied_on, applied_on)
    }

    priority = give_priority(new_applicant("di", "2027-02-11"), "urgent", "2027-01-01")
    _ = free_garage("G1")
    _ = secretary().delete("/circumstances/{priority}")
    expect named() == [1, 2]
    expect secretary().get("/passed-over").text_at("items.0.cause") == "winners_priority_corrected"
  })
}

test "a late priority is followed through a combination, before or after the offer" {
  with_server(() => {
    (_, bo) = (new_applicant("ann", "2027-02-01"), new_applicant("bo", "2027-02-11"))
    _ = free_garage("G1")
    move_clock(day)
    _ = move_in(bo, new_tenant("cy"))
    _ = secretary().post("/offers/1/revoke", "")
    _ = give_priority(bo, "urgent", "2027-02-11", "2027-02-20")
    expect named() == [2, 3]
    expect bo.client.get("/passed-over").int_at("items.size") == 2
    expect bo.client.get("/offers/1/households/2").int_at("points") == 18
  })
}

test "a priority that's recorded as a space comes free either counts or is reported" {
  priority_task = each(0, 1)
  with_server(() => {
    (_, bo) = (new_applicant("ann", "2027-02-01"), new_applicant("bo", "2027-02-11"))
    _ = scenes.add_garage("G1")
    _ = tasks.map_index(2, i => {
      if i == priority_task { return give_priority(bo, "urgent", "2027-01-01") }
      secretary().post("/vacancies", `{"space_id":1}`).int_at("id")
    })

    expect (offered_to() == [2] and named() == []) or (offered_to() == [1] and named() == [2])
  })
}
