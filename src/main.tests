// Tests of the whole server.
import json
import keys
import time
import server/scenarios { Reply, becomes_true, day, move_clock }
import ./model { Fact, Model, Person, Vacancy, What }
import ./scenes { secretary, with_server }

with scenarios
with Keys, keys.KeyChecks = scenes.test_keys()

// ## Against the model

type Days = Int where 1 <= it <= 9

// Chooses one of a list, however long it is by then.
type Pick = Int where 0 <= it <= 59

type Action =
  | pass(Days)
  | record(Person, What, Days, Days?)
  | correct(Pick, Days, Days?)
  | move(Pick, Days)
  | strike_out(Pick)
  | apply(Person)
  | withdraw(Person)
  | combine(Person, Person)
  | separate(Person)
  | free_garage
  | accept(Pick)
  | decline(Pick)
  | revoke(Pick)

type Actions = List<Action> where 15 <= it.size <= 30

fn date_of(scene_day: Int) -> Text {
  "{time.Date { year: 2027, month: 3, day: 1 }.plus_days(scene_day) else panic("it's in 2027")}"
}

fn period(first: Int, last: Int?) -> json.Writer {
  json.object()
    .put("starts_on", date_of(first))
    .put("ends_before", last.map(end => date_of(end + 1)))
}

fn record(edit world: Model, person: Person, what: What, first: Int, last: Int?) {
  dates = period(first, last)
  (path, body) = match what {
    :tenancy => ("tenancies", dates.put("flat", "4A"))
    :suspension => ("suspensions", dates.put("reason", "arrears"))
    else => ("priorities", dates.put("level", what.name).put("evidence", "a letter"))
  }

  id = secretary().post("/residents/{person + 1}/{path}", body.finish()).int_at("id")
  world.tower.facts.push(Fact { id, person, what, first, last })
}

// Expects the request to have worked just if the model allows it.
fn worked(reply: Reply, is_allowed: Bool) -> Bool {
  expect reply.status() / 100 == if is_allowed { 2 } else { 4 }
  is_allowed
}

fn correct(edit world: Model, pick: Pick, first: Int, last: Int?) {
  if world.tower.facts.is_empty() { return }
  fact = world.tower.facts.remove(pick % world.tower.facts.size)
  reply = secretary().post("/circumstances/{fact.id}/correct", period(first, last).finish())
  world.tower.facts.push(Fact { ..fact, id: reply.int_at("id"), first, last })
}

fn move_flat(edit world: Model, pick: Pick, moved_on: Int) {
  if world.tower.facts.is_empty() { return }
  at = pick % world.tower.facts.size
  fact = world.tower.facts[at]
  listed = secretary().get("/lists/garage").body
  body = json.object().put("flat", "9C").put("moved_on", date_of(moved_on)).finish()
  reply = secretary().post("/circumstances/{fact.id}/move", body)
  expect secretary().get("/lists/garage").body == listed

  is_allowed = fact.what == :tenancy and fact.covers(moved_on - 1) and fact.covers(moved_on)
  if not worked(reply, is_allowed) { return }
  id = reply.int_at("id")
  world.tower.facts[at] = Fact { ..fact, id: id - 1, last: moved_on - 1 }
  world.tower.facts.push(Fact { ..fact, id, first: moved_on })
}

fn combine(edit world: Model, host: Int, guest: Int) {
  body = json.object().put("joining_household_id", guest).finish()
  is_allowed = host != guest and not world.offered_to().any(id => id == host or id == guest)
  if not worked(secretary().post("/households/{host}/combine", body), is_allowed) { return }

  world.tower.rehouse(world.tower.members(guest), host)
  if world.holders.has(guest) { world.holders.push(host) }
  if world.holders.has(host) { world.tower.unlist(host) }
  if world.tower.queue().has(host) { world.tower.enroll(host) }
}

type Answer = accept | decline | revoke

fn answer(edit world: Model, pick: Pick, given: Answer) {
  open = world.vacancies.filter_map(vacancy => vacancy.offer_id)
  if open.is_empty() { return }
  id = open[pick % open.size]
  at = world.vacancies.find_where(vacancy => vacancy.offer_id == id) else panic("it was just found")
  household = world.winner(id)
  if given != :accept {
    expect secretary().post("/offers/{id}/{given.name}", "").status() == 200
    if given == :decline { world.vacancies[at].declined_by.push(household) }
    world.vacancies[at].offer_id = none
    return
  }

  is_allowed = world.tower.is_in_good_standing(household, world.tower.today())
  if not worked(secretary().post("/offers/{id}/accept", ""), is_allowed) { return }
  world.vacancies.remove(at)
  world.holders.push(household)
  world.tower.unlist(household)
}

fn act(edit world: Model, turn: Int, action: Action) {
  today = world.tower.today()
  match action {
    :pass(days) => {
      move_clock(day * days)
      world.tower.diary.grow_by(days, copy world.tower.diary[today])
    }
    :record(person, what, ago, length) => {
      record(edit world, person, what, today + 1 - ago, length.map(days => today - ago + days))
    }
    :correct(pick, ago, length) => {
      correct(edit world, pick, today + 1 - ago, length.map(days => today - ago + days))
    }
    :move(pick, ago) => move_flat(edit world, pick, today + 2 - ago)
    :strike_out(pick) => if not world.tower.facts.is_empty() {
      fact = world.tower.facts.remove(pick % world.tower.facts.size)
      expect secretary().delete("/circumstances/{fact.id}").status() == 204
    }
    :apply(person) => {
      home = world.tower.home(person)
      reply = secretary().post("/households/{home}/applications", `{"kind":"garage"}`)
      is_allowed = not world.tower.queue().has(home) and not world.holders.has(home)
      if worked(reply, is_allowed) { world.tower.enroll(home) }
    }
    :withdraw(person) => {
      home = world.tower.home(person)
      reply = secretary().delete("/households/{home}/applications/garage")
      is_allowed = world.tower.queue().has(home) and not world.offered_to().has(home)
      if worked(reply, is_allowed) { world.tower.unlist(home) }
    }
    :combine(host, guest) => combine(edit world, world.tower.home(host), world.tower.home(guest))
    :separate(person) => {
      home = world.tower.home(person)
      reply = scenes.move_out(home, [person + 1])
      is_allowed = world.tower.members(home).size > 1 and not world.offered_to().has(home)
      if worked(reply, is_allowed) { world.tower.rehouse([person], reply.int_at("id")) }
    }
    :free_garage => {
      _ = scenes.free_garage("G{turn}")
      world.vacancies.push(Vacancy {})
    }
    :accept(pick) => answer(edit world, pick, :accept)
    :decline(pick) => answer(edit world, pick, :decline)
    :revoke(pick) => answer(edit world, pick, :revoke)
  }
}

fn pairs_at(path: Str, list: Str, one: Str, other: Str) -> List<(Int, Int)> {
  reply = secretary().get(path)
  List.filled_by(reply.int_at("{list}.size"), i => {
    (reply.int_at("{list}.{i}.{one}"), reply.int_at("{list}.{i}.{other}"))
  })
}

// Each run starts with a close race that's already been decided, so that late priorities matter.
const opening: List<Action> = [
  :apply(2),
  :apply(0),
  :pass(2),
  :apply(1),
  :pass(5),
  :free_garage,
  :decline(0),
  :decline(0),
]

test "points, offers and who was passed over all agree with the model" (actions: Actions) {
  set_time_limit(5m)
  with_server(() => {
    var world = Model {}
    for person in model.everyone {
      _ = scenes.new_household("resident {person}")
      record(edit world, person, :tenancy, 0, none)
    }

    for turn, action in opening + actions {
      act(edit world, turn, action)
      world.make_offers()
      expect becomes_true(2m, () => scenes.offered_to() == world.offered_to())
      expect pairs_at("/lists/garage", "ranking", "household_id", "points")
        == world.tower.queue().map(household => (household, world.tower.points(household)))
      expect pairs_at("/passed-over", "items", "offer_id", "household_id") == world.passed_over()
    }
  })
}
