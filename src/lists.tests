import keys
import server/scenarios { day, move_clock }
import server/test_db
import ./scenes {
  apply_on, date_of, free_garage, garage_points, give_priority, give_tenancy, new_applicant,
  new_household, new_resident, secretary, suspend, with_server,
}

with scenarios
with Keys, keys.KeyChecks = scenes.test_keys()

test "the list shows neighbors the order, and only a household its reasons" {
  with_server(() => {
    (ann, bo) = (new_applicant("ann", "2027-02-01"), new_applicant("bo", "2027-02-11"))
    _ = give_priority(bo, "urgent", "2027-02-15")
    _ = suspend(bo, "2027-02-25")
    expect ann.client.get("/lists/garage").json_at("ranking.0")
      == `{"place":1,"household_id":2,"points":54,"applied_on":"2027-02-11","application_id":2,"is_eligible":false}`
    expect ann.client.get("/lists/storage").int_at("ranking.size") == 0
    expect garage_points(ann) == 28

    own = bo.client.get("/households/2/applications/garage")
    expect own.text_at("bar") == "suspended" and own.int_at("lines.size") == 2
    expect own.json_at("lines.1")
      == `{"starts_on":"2027-02-15","ends_before":"2027-02-25","rate":5,"points":50}`
    expect ann.client.get("/households/2/applications/garage").status() == 404
  })
}

test "a move loses no points" {
  with_server(() => {
    ann = new_household("ann")
    tenancy = give_tenancy(ann, "2020-01-01")
    apply_on(ann, "2027-02-01")
    body = `{"flat":"9C","moved_on":"2027-02-10"}`
    expect secretary().post("/circumstances/{tenancy}/move", body).status() == 201
    expect garage_points(ann) == 28
    move_clock(day * 2)
    expect garage_points(ann) == 30
  })
}

test "a priority counts from the day that its resident joins, and not once it's struck out" {
  with_server(() => {
    ann = new_applicant("ann", "2027-02-01")
    priority = give_priority(new_resident(1, "gran", "2027-02-27"), "high", "2020-01-01")
    expect garage_points(ann) == 26 + 2 * 3
    _ = secretary().delete("/circumstances/{priority}")
    expect garage_points(ann) == 28
  })
}

test "withdrawing gives up the points" {
  with_server(() => {
    ann = new_applicant("ann", "2027-02-01")
    _ = ann.client.delete("/households/1/applications/garage")
    _ = ann.client.post("/households/1/applications", `{"kind":"garage"}`)
    expect garage_points(ann) == 0
  })
}

// The scene starts at 09:00 UTC, which is 18:00 in Japan.
test "a day ends at the block's own midnight" {
  scenes.with_settings(["TZ=JST-9"], () => {
    ann = new_applicant("ann", "2027-03-01")
    move_clock(5h)
    expect garage_points(ann) == 0
    move_clock(1h)
    expect garage_points(ann) == 1
  })
}

data Barred is Json { bar: Text? }

fn bar_shown(kind: Str) -> Text? {
  json.decode<Barred>(secretary().get("/households/1/applications/{kind}").body).bar
}

fn is_listed_as_eligible(kind: Str, place: Int) -> Bool {
  secretary().get("/lists/{kind}").json_at("ranking.{place - 1}.is_eligible") == "true"
}

test "an open offer is a bar on that list until it lapses, and a suspension is shown before it" {
  with_server(() => {
    (ann, _) = (new_applicant("ann", date_of(-1000)), new_applicant("cy", date_of(-400)))
    expect ann.client.post("/households/1/applications", `{"kind":"storage"}`).status() == 204
    _ = free_garage("G1")
    listed = ann.client.get("/lists/garage")
    expect listed.int_at("ranking.0.household_id") == 1
      and listed.int_at("ranking.0.points") == 1000
    expect not is_listed_as_eligible("garage", 1) and bar_shown("garage") == "has_offer"
    expect is_listed_as_eligible("garage", 2)
    expect is_listed_as_eligible("storage", 1) and bar_shown("storage") is none

    _ = suspend(ann, date_of(0), date_of(3))
    expect bar_shown("garage") == "suspended"
    move_clock(day * 14)
    expect bar_shown("garage") == "has_offer"

    move_clock(day)
    expect is_listed_as_eligible("garage", 1) and bar_shown("garage") is none
    expect ann.client.get("/households/1/applications/garage").int_at("refusals") == 1
    expect test_db.rows("select status from offer") == [["open"]]
  })
}

test "today's statement says why a household can't accept, and an offer's why it was skipped" {
  bar = each("suspended", "no_tenancy")
  with_server(() => {
    (ann, _) = (new_applicant("ann", date_of(-1000)), new_applicant("cy", date_of(-400)))
    _ = free_garage("G1")
    if bar == "suspended" {
      _ = suspend(ann, date_of(0))
    } else {
      expect secretary().delete("/circumstances/1").status() == 204
    }

    _ = free_garage("G2")
    expect bar_shown("garage") == bar
    expect ann.client.get("/offers/2/households/1").text_at("bar") == "has_offer"
  })
}
