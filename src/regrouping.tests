import keys
import tasks
import server/scenarios { day, move_clock }
import ./scenes {
  Resident, free_garage, garage_points, give_priority, give_tenancy, move_in, move_out,
  new_applicant, new_resident, new_tenant, secretary, suspend, with_server,
}

with scenarios
with Keys, keys.KeyChecks = scenes.test_keys()

test "when households combine, each day counts once, at the better rate" {
  is_reversed = each(false, true)
  with_server(() => {
    (ann, bo) = (new_applicant("ann", "2027-02-01"), new_applicant("bo", "2027-02-11"))
    _ = suspend(ann, "2027-02-06", "2027-02-16")
    _ = give_priority(bo, "high", "2027-02-21")
    expect (garage_points(ann), garage_points(bo)) == (5 + 13, 10 + 8 * 3)

    expect (if is_reversed { move_in(ann, bo) } else { move_in(bo, ann) }).status() == 204
    listed = ann.client.get("/lists/garage")
    expect listed.int_at("ranking.size") == 1
      and listed.text_at("ranking.0.applied_on") == "2027-02-01"
    expect garage_points(bo) == 5 + 10 + 8 * 3

    // A late priority counts only for the days that its own household was waiting.
    _ = give_priority(bo, "raised", "2027-01-01", "2027-02-13")
    move_clock(day)
    expect garage_points(ann) == 39 + 2 + 3
  })
}

test "moving in and out again shares only the days that were spent together" {
  with_server(() => {
    (ann, bo) = (new_applicant("ann", "2027-02-01"), new_tenant("bo"))
    _ = give_priority(bo, "urgent", "2020-01-01")
    _ = move_in(bo, ann)
    expect garage_points(bo) == 28
    move_clock(day * 2)
    _ = move_out(ann.household_id, [bo.id])
    expect (garage_points(ann), garage_points(bo)) == (38, 10)
  })
}

test "both parts of a household keep its points, and reuniting doesn't double them" {
  with_server(() => {
    (ann, al) = (new_applicant("ann", "2027-02-01"), new_resident(1, "al"))
    apart = Resident { ..al, household_id: move_out(1, [al.id]).int_at("id") }
    expect al.client.get("/households/2/applications/garage").text_at("bar") == "no_tenancy"
    expect al.client.get("/households/1/applications/garage").status() == 404
    _ = give_tenancy(al, "2027-03-01")
    move_clock(day)
    expect (garage_points(ann), garage_points(al)) == (29, 29)
    _ = move_in(apart, ann)
    expect garage_points(al) == 29
  })
}

test "several residents separate together, with their own days and circumstances" {
  with_server(() => {
    ann = new_applicant("ann", "2027-02-01")
    (al, gran) = (new_resident(1, "al", "2027-02-11"), new_resident(1, "gran", "2027-02-21"))
    di = new_resident(1, "di")
    _ = give_priority(gran, "high", "2020-01-01")
    _ = give_tenancy(al, "2027-03-01")
    for name in ["S1", "S2", "S3"] {
      _ = secretary().post("/spaces", "\{\"name\":\"{name}\",\"kind\":\"storage\",\"held_by\":1}")
    }

    expect move_out(1, [gran.id, al.id], space_ids: [1, 3]).int_at("id") == 2
    everyone = [ann, al, gran, di]
    expect everyone.map(resident => resident.client.get("/households").int_at("items.0.id"))
      == [1, 2, 2, 1]
    expect [0, 1, 2].map(i => al.client.get("/spaces").int_at("items.{i}.held_by")) == [2, 1, 2]
    expect al.client.get("/households/2/applications/garage").text_at("applied_on") == "2027-02-01"

    // The eight days that Al and Gran both waited count once.
    expect (garage_points(ann), garage_points(al)) == (20 + 8 * 3, 10 + 8 * 3)
    move_clock(day)
    expect (garage_points(di), garage_points(gran)) == (44 + 1, 34 + 3)
  })
}

test "two separations at once that name the same resident don't both happen" {
  with_server(() => {
    _ = new_applicant("ann", "2027-02-01")
    ids = ["al", "di", "gran"].map(name => new_resident(1, name).id)
    expect tasks.map_index(2, i => move_out(1, ids[i..i + 2]).status()).sorted() == [201, 409]
    expect secretary().get("/lists/garage").int_at("ranking.size") == 2
  })
}

test "combining doesn't shed a suspension" {
  with_server(() => {
    (ann, bo) = (new_tenant("ann"), new_applicant("bo", "2027-02-01"))
    _ = suspend(bo, "2027-02-20")
    _ = move_in(bo, ann)
    expect bo.client.get("/households/1/applications/garage").text_at("bar") == "suspended"
  })
}

test "a space goes with its household, and ends the other's wait" {
  with_server(() => {
    (ann, bo) = (new_applicant("ann", "2027-02-01"), new_tenant("bo"))
    _ = secretary().post("/spaces", `{"name":"G1","kind":"garage","held_by":2}`)
    _ = move_in(bo, ann)
    expect ann.client.get("/spaces").int_at("items.0.held_by") == 1
    expect ann.client.get("/lists/garage").int_at("ranking.size") == 0

    expect move_out(1, [bo.id], space_ids: [1, 2]).text_at("code") == "wrong_holder"
    new_id = move_out(1, [bo.id], space_ids: [1]).int_at("id")
    expect ann.client.get("/spaces").int_at("items.0.held_by") == new_id
  })
}

test "a regrouping that makes no sense is refused, as is any while an offer is open" {
  with_server(() => {
    (ann, al, bo) = (new_applicant("ann", "2027-02-01"), new_resident(1, "al"), new_tenant("bo"))
    expect move_in(ann, ann).status() == 400
    expect move_out(1, []).text_at("code") == "no_residents"
    expect move_out(1, [ann.id, al.id]).text_at("code") == "no_residents"
    expect move_out(1, [bo.id]).text_at("code") == "not_in_household"

    _ = free_garage("G1")
    for reply in [move_in(ann, bo), move_in(bo, ann), move_out(1, [al.id])] {
      expect reply.text_at("code") == "has_offer"
    }
  })
}

test "two households that join each other at once become one" {
  with_server(() => {
    both = [new_applicant("ann", "2027-02-01"), new_applicant("bo", "2027-02-11")]
    expect tasks.map_index(2, i => move_in(both[i], both[1 - i]).status()).sorted() == [204, 409]
    expect both.map(resident => garage_points(resident)) == [28, 28]
  })
}

test "a paper application earns nothing for days in a household that hadn't applied" {
  with_server(() => {
    (ann, bo) = (new_tenant("ann"), new_tenant("bo"))
    _ = give_priority(bo, "urgent", "2020-01-01")
    _ = new_applicant("cy", "2027-01-01")
    _ = move_in(bo, ann)
    move_clock(day * 2)

    scenes.apply_on(ann, "2027-02-01")
    expect garage_points(ann) == 28 + 2 * 5
    _ = free_garage("G1")
    expect scenes.offered_to() == [3]
  })
}

type Guest = Int where 0 <= it <= 2
type Visits = List<Guest> where 1 <= it.size <= 8

// Each day one of the guests moves in with Ann, or out again if they're with her.
test "an application earns the same whether it's entered on the day or later" (visits: Visits) {
  set_time_limit(2m)
  with_server(() => {
    ann = new_tenant("ann")
    expect ann.client.post("/households/1/applications", `{"kind":"storage"}`).status() == 204
    var guests = List.filled_by(3, i => new_tenant("guest {i}"))
    for i, level in ["raised", "high", "urgent"] {
      _ = give_priority(guests[i], level, "2020-01-01")
    }

    for visit in visits {
      move_clock(day)
      edit guest = guests[visit]
      if guest.household_id == ann.household_id {
        guest.household_id = move_out(ann.household_id, [guest.id]).int_at("id")
      } else {
        expect move_in(guest, ann).status() == 204
        guest.household_id = ann.household_id
      }
    }

    scenes.apply_on(ann, "2027-03-01")
    expect ann.client.get("/households/1/applications/garage").body
      == ann.client.get("/households/1/applications/storage").body
  })
}

test "a paper application goes back through a separation, so a guest's own can still be entered" {
  with_server(() => {
    (ann, bo) = (new_tenant("ann"), new_tenant("bo"))
    _ = give_priority(bo, "high", "2020-01-01")
    _ = move_in(bo, ann)
    move_clock(day * 2)

    apart = Resident { ..bo, household_id: move_out(1, [bo.id]).int_at("id") }
    scenes.apply_on(apart, "2027-02-11")
    _ = move_in(apart, ann)
    expect garage_points(ann) == (18 + 2) * 3
  })
}
