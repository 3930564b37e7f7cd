// What happens to a household's wait and its offers when a resident leaves the block.
import keys
import sql
import tasks
import server/scenarios { day, move_clock }
import ./saved_rows { expect_refused_by, upgrade_from }
import ./scenes {
  Resident, answer_offer, apply_on, date_of, extend_offer, free_garage, garage_points,
  give_priority, give_tenancy, leave, move_in, move_out, new_applicant, new_joiner, new_resident,
  offer_field, offer_to_ann, offered_to, secretary, suspend, with_server,
}

with scenarios
with Keys, keys.KeyChecks = scenes.test_keys()

// Ann and Bea are household 1, and Dan is household 2.
fn ann_bea_and_dan() -> (Resident, Resident, Resident) {
  (ann, dan) = (new_applicant("ann", date_of(-1000)), new_applicant("dan", date_of(-400)))
  (ann, new_joiner(1, "bea", date_of(-10)), dan)
}

// Each household and its points, in order.
fn points_listed(kind: Str = "garage") -> List<(Int, Int)> {
  scenes.ranking("/lists/{kind}").map(place => (place.household_id, place.points))
}

// ## What a household keeps

test "those who stay keep their points when a resident leaves the block" {
  with_server(() => {
    (ann, al) = (new_applicant("ann", "2027-02-01"), new_resident(1, "al"))
    leave(ann)
    expect ann.client.get("/lists/garage").status() == 401
    expect garage_points(al) == 28
    leave(al)
    expect secretary().get("/lists/garage").int_at("ranking.size") == 0
  })
}

test "a household keeps its statement when its applicant leaves, and is offered the garage" {
  is_already_free = each(false, true)
  with_server(() => {
    (ann, bea, _) = ann_bea_and_dan()
    if is_already_free { _ = free_garage("G1") }
    before = bea.client.get("/households/1/applications/garage")
    expect before.int_at("points") == 1000 and before.text_at("applied_on") == date_of(-1000)

    leave(ann)
    expect bea.client.get("/households/1/applications/garage").body == before.body
    if not is_already_free { _ = free_garage("G1") }
    expect offered_to() == [1]
    expect bea.client.get("/offers/1").text_at("offer.status")
      == if is_already_free { "revoked" } else { "open" }
  })
}

test "a leaver's days follow one resident through a separation" {
  does_bea_go = each(true, false)
  with_server(() => {
    (ann, bea, _) = ann_bea_and_dan()
    cy = new_joiner(1, "cy", date_of(-5))
    leave(ann)
    expect move_out(1, [if does_bea_go { bea.id } else { cy.id }]).status() == 201
    expect (garage_points(bea), garage_points(cy)) == (1000, 5)
  })
}

test "a leaver's days pass on again, until nobody stays" {
  joined = each(0, 7, 2000)
  with_server(() => {
    (ann, bea, _) = ann_bea_and_dan()
    cy = new_joiner(1, "cy", date_of(-5))
    leave(ann)
    leave(bea)
    expect garage_points(cy) == 1000
    leave(cy)
    expect points_listed() == [(2, 400)]
    _ = new_joiner(1, "eve", date_of(-joined))
    expect points_listed() == [(2, 400)]
  })
}

test "a leaver's days earn only once in a combination" {
  with_server(() => {
    (ann, bea, dan) = ann_bea_and_dan()
    _ = give_priority(dan, "raised", date_of(-100))
    expect garage_points(dan) == 500
    leave(ann)
    expect move_in(bea, dan).status() == 204
    expect points_listed() == [(2, 1100)]
  })
}

test "a leaver's days end when the household withdraws" {
  with_server(() => {
    (ann, bea, _) = ann_bea_and_dan()
    leave(ann)
    expect bea.client.delete("/households/1/applications/garage").status() == 204
    expect bea.client.post("/households/1/applications", `{"kind":"garage"}`).status() == 204
    expect garage_points(bea) == 0

    // A paper application brings back only the days that Bea waited in person.
    expect bea.client.delete("/households/1/applications/garage").status() == 204
    apply_on(bea, date_of(-1000))
    expect garage_points(bea) == 10
  })
}

test "a leaver's late priority can show that their household was passed over" {
  with_server(() => {
    (ann, bea, _) = ann_bea_and_dan()
    _ = new_applicant("flo", date_of(-1200))
    leave(ann)
    _ = free_garage("G1")
    expect offered_to() == [3]

    _ = give_priority(ann, "urgent", date_of(-600), date_of(-500))
    named = secretary().get("/passed-over")
    expect named.int_at("items.size") == 1 and named.int_at("items.0.household_id") == 1
    expect named.int_at("items.0.points_counted") == 1000
    expect named.int_at("items.0.points_due") == 1400
    expect bea.client.get("/passed-over").body == named.body
  })
}

test "a leaver's days don't lengthen the wait of a resident who is recorded late" {
  with_server(() => {
    (ann, bea, _) = ann_bea_and_dan()
    leave(ann)
    eve = new_joiner(1, "eve", date_of(-2000))
    expect garage_points(eve) == 1000
    expect move_out(1, [eve.id]).status() == 201
    expect (garage_points(eve), garage_points(bea)) == (10, 1000)
  })
}

test "a household keeps both garages from a combination, even when everyone has left" {
  with_server(() => {
    (ann, cy) = (scenes.new_tenant("ann"), scenes.new_tenant("cy"))
    _ = secretary().post("/spaces", `{"name":"G1","kind":"garage","held_by":1}`)
    _ = secretary().post("/spaces", `{"name":"G2","kind":"garage","held_by":2}`)
    expect move_in(cy, ann).status() == 204
    held = secretary().get("/spaces")
    expect [0, 1].map(i => held.int_at("items.{i}.held_by")) == [1, 1]

    for resident in [ann, cy] { leave(resident) }
    expect secretary().get("/spaces").body == held.body
    expect secretary().get("/vacancies").int_at("items.size") == 0
  })
}

// ## Who the days pass to

test "a leaver's days go to whoever has waited longest, whenever the paper was entered" {
  (cys_days, points) = each((5, (5, 1000)), (10, (1000, 10)), (11, (1000, 10)))
  is_entered_first = each(true, false)
  with_server(() => {
    ann = scenes.new_tenant("ann")
    if is_entered_first { apply_on(ann, date_of(-1000)) }
    (cy, bea) = (new_joiner(1, "cy", date_of(-cys_days)), new_joiner(1, "bea", date_of(-10)))
    if not is_entered_first { apply_on(ann, date_of(-1000)) }

    leave(ann)
    expect move_out(1, [cy.id]).status() == 201
    expect (garage_points(cy), garage_points(bea)) == points
  })
}

test "days that have passed to a resident count toward who has waited longest" {
  with_server(() => {
    (ann, bea, dan) = ann_bea_and_dan()
    flo = new_applicant("flo", date_of(-1200))
    leave(ann)
    for guest in [dan, flo] { expect move_in(guest, bea).status() == 204 }
    leave(flo)
    expect move_out(1, [dan.id]).status() == 201
    expect (garage_points(bea), garage_points(dan)) == (1200, 400)
  })
}

test "each list has its own heir, who keeps days from the leaver's earlier household" {
  with_server(() => {
    (ann, bea, cy) = (
      new_applicant("ann", date_of(-1000)),
      new_applicant("bea", date_of(-20)),
      new_applicant("cy", date_of(-10)),
    )
    for (resident, days) in [(ann, 500), (bea, 10), (cy, 20)] {
      apply_on(resident, date_of(-days), "storage")
    }

    for guest in [ann, cy] { expect move_in(guest, bea).status() == 204 }
    move_clock(day)
    leave(ann)
    expect move_out(2, [cy.id]).int_at("id") == 4
    expect points_listed("garage") == [(2, 1001), (4, 11)]
    expect points_listed("storage") == [(4, 501), (2, 11)]

    // Those days go by Ann's household, and not by Bea's.
    _ = give_priority(bea, "urgent", date_of(-300), date_of(-200))
    _ = suspend(ann, date_of(-150), date_of(-100))
    expect (points_listed("garage")[0], points_listed("storage")[0]) == ((2, 951), (4, 451))
  })
}

// ## Ties

test "a household keeps its place in a tie when its applicant leaves" {
  with_server(() => {
    (ann, _, _) = ann_bea_and_dan()
    _ = new_applicant("flo", date_of(-1000))
    leave(ann)
    expect points_listed() == [(1, 1000), (3, 1000), (2, 400)]
  })
}

test "a household keeps its place in a tie when those left in it were recorded late" {
  does_ann_leave = each(true, false)
  with_server(() => {
    (ann, _) = (new_applicant("ann", "2027-02-01"), new_applicant("bo", "2027-02-01"))
    _ = give_tenancy(new_resident(1, "al"), "2020-01-01")
    if does_ann_leave {
      leave(ann)
    } else {
      expect move_out(1, [ann.id]).status() == 201
      _ = suspend(ann, "2027-03-01")
    }

    _ = free_garage("G1")
    expect offered_to() == [1]
  })
}

test "an application that's made on the day its resident leaves still counts in a tie" {
  with_server(() => {
    (ann, _, bea) = (
      new_applicant("ann", date_of(0)),
      new_applicant("dan", date_of(0)),
      new_applicant("bea", date_of(0)),
    )
    expect move_in(bea, ann).status() == 204
    leave(ann)
    expect points_listed() == [(1, 0), (2, 0)]

    // A newcomer goes on Ann's application, since that's now Bea's earliest.
    expect move_out(1, [new_joiner(1, "cy", date_of(0)).id]).int_at("id") == 4
    expect points_listed() == [(1, 0), (4, 0), (2, 0)]
  })
}

test "a household keeps its place ahead of one that separated from it" {
  with_server(() => {
    (ann, al, _) = (
      new_applicant("ann", date_of(-1000)),
      new_joiner(1, "al", date_of(-2000)),
      new_joiner(1, "bea", date_of(-2000)),
    )
    expect move_out(1, [al.id]).status() == 201
    leave(ann)
    expect points_listed() == [(1, 1000), (2, 1000)]
  })
}

// ## Open offers and their deadlines

test "an open offer is decided again when a resident leaves the block" {
  (joined_on, is_al_a_tenant) = (each("2020-01-01", "2027-02-20"), each(true, false))
  with_server(() => {
    (ann, _) = (new_applicant("ann", "2027-02-01"), new_applicant("bo", "2027-02-11"))
    al = new_resident(1, "al", joined_on)
    if is_al_a_tenant { _ = give_tenancy(al, joined_on) }
    _ = free_garage("G1")
    leave(ann)
    expect secretary().get("/offers/1").text_at("offer.status") == "revoked"
    expect ann.client.post("/offers/2/decline", "").status() == 401
    expect offered_to() == [if is_al_a_tenant { 1 } else { 2 }]
  })
}

test "a lodger's departure leaves the later of the old deadline and 14 days" {
  (extended_to, last_day): (Int?, Int) = each((60, 60), (20, 20), (18, 19), (none, 19))
  with_server(() => {
    (ann, lou) = (offer_to_ann(), new_resident(1, "lou"))
    if extended_to is some(later) { expect extend_offer(1, later).status() == 200 }
    move_clock(day * 5)
    leave(lou)
    expect offer_field(1, "status") == "revoked" and offered_to() == [1]
    expect offer_field(2, "answer_by") == date_of(last_day)

    move_clock(day * (last_day - 5))
    expect ann.client.get("/households/1/applications/garage").int_at("refusals") == 0
    expect ann.client.post("/offers/2/accept", "").status() == 200
  })
}

test "an extension stays with its household when a departure gives it another garage" {
  with_server(() => {
    (_, lou) = (offer_to_ann(), new_resident(2, "lou"))
    _ = free_garage("G2")
    expect extend_offer(2, 60).status() == 200 and answer_offer(1, "decline").status() == 200
    move_clock(day * 5)
    leave(lou)
    expect offered_to() == [2, 1]
    expect [3, 4].map(id => secretary().get("/offers/{id}").int_at("offer.vacancy_id")) == [1, 2]
    expect [3, 4].map(id => offer_field(id, "answer_by")) == [date_of(60), date_of(19)]
  })
}

test "an extension doesn't pass to another household, or outlast the secretary's revoking" {
  does_ann_leave = each(true, false)
  with_server(() => {
    (ann, _) = (offer_to_ann(), new_resident(1, "lou"))
    expect extend_offer(1, 60).status() == 200
    move_clock(day * 5)
    if does_ann_leave { leave(ann) } else { expect answer_offer(1, "revoke").status() == 200 }
    expect offered_to() == [if does_ann_leave { 2 } else { 1 }]
    expect offer_field(2, "answer_by") == date_of(19)
  })
}

test "a household that lost its offer by a departure has 14 days for a later one" {
  with_server(() => {
    (ann, lou) = (offer_to_ann(), new_resident(1, "lou"))
    expect extend_offer(1, 60).status() == 200
    leave(ann)
    _ = (give_tenancy(lou, date_of(0)), free_garage("G2"))
    expect offered_to() == [2, 1] and offer_field(3, "answer_by") == date_of(14)
  })
}

// ## At the same time

test "no day is lost when a leaver and their heir leave at once" {
  first = each(0, 1)
  with_server(() => {
    (ann, bea, _) = ann_bea_and_dan()
    _ = new_joiner(1, "cy", date_of(-5))
    _ = tasks.map_index(2, i => leave(if i == first { ann } else { bea }))
    expect points_listed() == [(1, 1000), (2, 400)]
  })
}

test "a withdrawal ends the days of a resident who leaves at the same time" {
  first = each(0, 1)
  with_server(() => {
    (ann, bea, _) = ann_bea_and_dan()
    _ = tasks.map_index(2, i => {
      if i == first { return leave(ann) }
      expect bea.client.delete("/households/1/applications/garage").status() == 204
    })

    expect points_listed() == [(2, 400)]
    expect bea.client.post("/households/1/applications", `{"kind":"garage"}`).status() == 204
    expect points_listed() == [(2, 400), (1, 0)]
  })
}

// ## Saved data

// Ann left yesterday, under a build that passed nothing on. Bea and Cy stayed.
const earlier_departure: Sql = """
  insert into household (name) values ('one');
  insert into resident (name) values ('ann'), ('bea'), ('cy');
  insert into stay (resident_id, household_id, starts_on, ends_before)
  values (1, 1, '2020-01-01', '2027-02-28'), (2, 1, '2027-02-19', null), (3, 1, '2027-02-24', null);
  insert into circumstance (resident_id, kind, detail, starts_on)
  select resident_id, 'tenancy', '4A', starts_on from stay;
  insert into application (resident_id, kind, applied_on, shares_id, outcome, closed_at)
  values (1, 'garage', '2024-06-04', null, 'left', '2027-02-28'),
    (2, 'garage', '2027-02-19', 1, null, null), (3, 'garage', '2027-02-24', 1, null, null)
  """

test "a departure that was recorded before waits passed on stays as it was" {
  upgrade_from(:without_passed_waits, [earlier_departure], () => {
    expect points_listed() == [(1, 10)]
    expect secretary().post("/residents/2/leave", "").status() == 204
    expect points_listed() == [(1, 10)]
  })
}

test "the database refuses to pass on a wait that's open, or that was withdrawn" {
  is_withdrawn = each(false, true)
  with_server(() => {
    (_, _, dan) = ann_bea_and_dan()
    if is_withdrawn {
      expect dan.client.delete("/households/2/applications/garage").status() == 204
    }

    write: Sql = "update application set passed_to_id = 1 where resident_id = 2"
    expect_refused_by("only_leavers_pass_on", write)
  })
}
