// Takes an action on the real server and on the model, and expects both to allow it or to refuse
// it. main.tests has the runs that use these.
import json
import server/scenarios { day, move_clock }
import ./expectations {
  both_lists, expect_no_less_time, expect_offered_as_listed, open_offers, waits_shown, worked,
}
import ./model { Fact, Kind, Model, Person, Space, Vacancy, What }
import ./scenes { date_of, secretary }

type Days = Int where 1 <= it <= 9
type DaysAhead = Int where 0 <= it <= 70

// Chooses one of a list, however long it is by then.
pub type Pick = Int where 0 <= it <= 59

pub type Action =
  | pass(Days)
  | record(Pick, What, Days, Days?)
  | correct(Pick, Days, Days?)
  | move(Pick, Days)
  | strike_out(Pick)
  | apply(Kind, Pick, Days?)
  | withdraw(Kind, Pick)
  | join(Pick, Days)
  | leave(Pick)
  | erase(Pick)
  | combine(Pick, Pick)
  | separate(Pick, Pick, Pick)
  | add_vacant(Kind)
  | add_held(Kind, Pick)
  | vacate(Pick)
  | accept(Pick)
  | decline(Pick)
  | revoke(Pick)
  | extend(Pick, DaysAhead)
  | excuse(Pick)

// Takes the items whose bits are set in `pick`.
fn some_of<T: Copy>(items: [T], pick: Int) -> List<T> {
  var chosen = List<T>()
  for i, item in items {
    if i < 6 and ((pick >> i) & 1) == 1 { chosen.push(item) }
  }

  chosen
}

// They may have left the block.
fn Model.pick_person(self, pick: Pick) -> Person { model.everyone[pick % @arrivals.size] }

// It may be empty, but the larger it is, the likelier.
fn Model.pick_household(self, pick: Pick) -> Int {
  homes = model.everyone.map(person => @tower.home(person)).filter(home => home != model.nowhere)
  choices = homes + @households.filter(id => not homes.has(id)).last_items(1)
  choices[pick % choices.size]
}

fn period(first: Int, last: Int?) -> json.Writer {
  json.object()
    .put("starts_on", date_of(first))
    .put("ends_before", last.map(end => date_of(end + 1)))
}

pub fn record(edit world: Model, person: Person, what: What, first: Int, last: Int?) {
  dates = period(first, last)
  (path, body) = match what {
    :tenancy => ("tenancies", dates.put("flat", "4A"))
    :suspension => ("suspensions", dates.put("reason", "arrears"))
    else => ("priorities", dates.put("level", what.name).put("evidence", "a letter"))
  }

  reply = secretary().post("/residents/{person + 1}/{path}", body.finish())
  if not worked(reply, not world.erased.has(person)) { return }
  world.tower.facts.push(Fact { id: reply.int_at("id"), person, what, first, last })
}

fn correct(edit world: Model, pick: Pick, first: Int, last: Int?) {
  if world.tower.facts.is_empty() { return }
  at = pick % world.tower.facts.size
  fact = world.tower.facts[at]
  reply = secretary().post("/circumstances/{fact.id}/correct", period(first, last).finish())
  if not worked(reply, not world.erased.has(fact.person)) { return }
  _ = world.tower.facts.remove(at)
  world.tower.facts.push(Fact { ..fact, id: reply.int_at("id"), first, last })
}

fn strike_out(edit world: Model, pick: Pick) {
  if world.tower.facts.is_empty() { return }
  at = pick % world.tower.facts.size
  fact = world.tower.facts[at]
  is_erased = world.erased.has(fact.person)
  expect secretary().delete("/circumstances/{fact.id}").status()
    == if is_erased { 404 } else { 204 }
  if not is_erased { _ = world.tower.facts.remove(at) }
}

fn move_flat(edit world: Model, pick: Pick, moved_on: Int) {
  if world.tower.facts.is_empty() { return }
  at = pick % world.tower.facts.size
  fact = world.tower.facts[at]
  listed = both_lists()
  body = json.object().put("flat", "9C").put("moved_on", date_of(moved_on)).finish()
  reply = secretary().post("/circumstances/{fact.id}/move", body)
  expect both_lists() == listed

  is_allowed = fact.what == :tenancy and fact.covers(moved_on - 1) and fact.covers(moved_on)
  if not worked(reply, is_allowed and not world.erased.has(fact.person)) { return }
  id = reply.int_at("id")
  world.tower.facts[at] = Fact { ..fact, id: id - 1, last: moved_on - 1 }
  world.tower.facts.push(Fact { ..fact, id, first: moved_on })
}

fn apply(edit world: Model, kind: Kind, household: Int, applied_on: Int?) {
  body = json.object().put("kind", kind.name).put("applied_on", applied_on.map(date_of)).finish()
  is_allowed = not world.tower.members(household).is_empty()
    and not world.tower.queue(kind).has(household)
    and not world.holds(kind, household)
  if worked(secretary().post("/households/{household}/applications", body), is_allowed) {
    world.enroll(kind, household, applied_on else world.tower.today())
  }
}

pub fn join(edit world: Model, household: Int, joined_on: Int) {
  newcomer = model.everyone.get(world.arrivals.size) else return
  expect scenes.new_resident(household, "resident {newcomer}", date_of(joined_on)).id
    == newcomer + 1
  world.arrivals.push((household, joined_on))
  world.tower.admit(newcomer, household, joined_on)
}

fn leave(edit world: Model, person: Person) {
  home = world.tower.home(person)
  (before, offers_before) = (waits_shown(home), open_offers())
  if not worked(secretary().post("/residents/{person + 1}/leave", ""), home != model.nowhere) {
    return
  }

  world.tower.see_off(person)
  world.decide_again(home)

  // This doesn't ask the model what the household should have kept.
  if not world.tower.members(home).is_empty() { expect waits_shown(home) == before }
  expect_no_less_time(offers_before)
}

fn erase(edit world: Model, person: Person) {
  before = both_lists()
  reply = secretary().post("/residents/{person + 1}/erase", "")
  expect both_lists() == before
  if worked(reply, world.tower.home(person) == model.nowhere) { world.erased.add(person) }
}

fn Model.can_regroup(self, household: Int) -> Bool {
  not @tower.members(household).is_empty() and not @offered_to().has(household)
}

fn combine(edit world: Model, host: Int, guest: Int) {
  body = json.object().put("joining_household_id", guest).finish()
  is_allowed = host != guest and world.can_regroup(host) and world.can_regroup(guest)
  if not worked(secretary().post("/households/{host}/combine", body), is_allowed) { return }

  world.tower.rehouse(world.tower.members(guest), host)
  for space in world.spaces_of(guest) { world.hand_over(space.id, host) }
  for kind in Kind.all {
    if world.holds(kind, host) { world.tower.unlist(kind, host) }
    world.tower.share(kind, world.tower.members(host), host, world.tower.today())
  }
}

fn separate(edit world: Model, household: Int, who: Pick, which_spaces: Pick) {
  members = world.tower.members(household)
  leaving = some_of(members, who + 1)
  taken = some_of(world.spaces_of(household), which_spaces).map(space => space.id)
  reply = scenes.move_out(household, leaving.map(person => person + 1), taken)
  if not worked(reply, world.can_regroup(household) and 0 < leaving.size < members.size) { return }
  id = reply.int_at("id")
  world.households.push(id)
  world.founders[id] = (leaving[0], world.tower.today())
  world.tower.rehouse(leaving, id)
  for space_id in taken { world.hand_over(space_id, id) }
}

fn add_space(edit world: Model, kind: Kind, held_by: Int?) {
  id = world.spaces.size + 1
  body = json.object().put("name", "Space {id}").put("kind", kind.name).put("held_by", held_by)
  is_allowed = not (held_by is some(holder) and world.tower.queue(kind).has(holder))
  if worked(secretary().post("/spaces", body.finish()), is_allowed) {
    world.spaces.push(Space { id, kind, held_by })
  }
}

// Its holder gives the space up, or if it has none, it's listed afresh.
fn vacate(edit world: Model, space_id: Int) {
  body =
    json.object().put("space_id", space_id).put("given_up_by", world.spaces[space_id - 1].held_by)
  is_allowed =
    world.vacancies.all(vacancy => vacancy.space_id != space_id or vacancy.offer_id is none)
  listed = secretary().get("/lists/{world.spaces[space_id - 1].kind.name}").json_at("ranking")
  reply = secretary().post("/vacancies", body.finish())
  if not worked(reply, is_allowed) { return }
  expect_offered_as_listed(reply.int_at("id"), listed)
  world.hand_over(space_id, none)
  world.vacancies.retain(vacancy => vacancy.space_id != space_id)
  world.vacancies.push(Vacancy { space_id })
}

type Answer = accept | decline | revoke

fn answer(edit world: Model, pick: Pick, given: Answer) {
  open = world.vacancies.filter_map(vacancy => vacancy.offer_id)
  if open.is_empty() { return }
  id = open[pick % open.size]
  at = world.vacancies.find_where(vacancy => vacancy.offer_id == id) else panic("it was just found")
  household = world.winner(id)
  if given != :accept {
    expect secretary().post("/offers/{id}/{given.name}", "").status() == 200
    if given == :decline { world.refuse(at) } else { world.vacancies[at].offer_id = none }
    return
  }

  is_allowed = world.tower.is_in_good_standing(household, world.tower.today())
  if not worked(secretary().post("/offers/{id}/accept", ""), is_allowed) { return }
  filled = world.vacancies.remove(at)
  world.hand_over(filled.space_id, household)
  world.tower.unlist(world.offers[id - 1].kind, household)
}

// The offer may be closed.
fn extend(edit world: Model, pick: Pick, last_day: Int) {
  if world.offers.is_empty() { return }
  at = world.offers.size - 1 - pick % world.offers.size
  is_allowed = world.vacancies.any(vacancy => vacancy.offer_id == at + 1)
    and world.offers[at].last_day < last_day <= world.tower.today() + 60
  if worked(scenes.extend_offer(at + 1, last_day), is_allowed) {
    world.offers[at].last_day = last_day
  }
}

fn excuse(edit world: Model, pick: Pick) {
  if world.offers.is_empty() { return }
  id = pick % world.offers.size + 1
  if worked(secretary().post("/offers/{id}/excuse", ""), world.offers[id - 1].was_refused) {
    world.tower.excuse(id)
  }
}

pub fn act(edit world: Model, action: Action) {
  today = world.tower.today()
  match action {
    :pass(days) => {
      move_clock(day * days)
      for _ in 0..days { world.start_next_day() }
    }
    :record(pick, what, ago, length) => {
      record(
        edit world,
        world.pick_person(pick),
        what,
        today + 1 - ago,
        length.map(days => today - ago + days),
      )
    }
    :correct(pick, ago, length) => {
      correct(edit world, pick, today + 1 - ago, length.map(days => today - ago + days))
    }
    :move(pick, ago) => move_flat(edit world, pick, today + 2 - ago)
    :strike_out(pick) => strike_out(edit world, pick)
    :apply(kind, pick, ago) =>
      apply(edit world, kind, world.pick_household(pick), ago.map(days => max(today - days, 0)))
    :withdraw(kind, pick) => {
      home = world.pick_household(pick)
      reply = secretary().delete("/households/{home}/applications/{kind.name}")
      is_allowed = world.tower.queue(kind).has(home) and not world.offered_to([kind]).has(home)
      if worked(reply, is_allowed) { world.tower.unlist(kind, home) }
    }
    :join(pick, ago) => join(edit world, world.pick_household(pick), max(today + 1 - ago, 0))
    :leave(pick) => leave(edit world, world.pick_person(pick))
    :erase(pick) => erase(edit world, world.pick_person(pick))
    :combine(host, guest) =>
      combine(edit world, world.pick_household(host), world.pick_household(guest))
    :separate(pick, who, spaces) => separate(edit world, world.pick_household(pick), who, spaces)
    :add_vacant(kind) => {
      add_space(edit world, kind, none)
      vacate(edit world, world.spaces.size)
    }
    :add_held(kind, pick) => add_space(edit world, kind, world.pick_household(pick))
    :vacate(pick) => vacate(edit world, pick % world.spaces.size + 1)
    :accept(pick) => answer(edit world, pick, :accept)
    :decline(pick) => answer(edit world, pick, :decline)
    :revoke(pick) => answer(edit world, pick, :revoke)
    :extend(pick, days) => extend(edit world, pick, today + days)
    :excuse(pick) => excuse(edit world, pick)
  }
}
