// Takes the same actions on the whole server and on a model, and compares them.
import json { Json }
import keys
import server/scenarios { Reply, TestClient, becomes_true, day, move_clock }
import ./model { Fact, Finding, Kind, Model, Person, Space, Tower, Vacancy, What }
import ./scenes { date_of, secretary, with_server }

with scenarios
with Keys, keys.KeyChecks = scenes.test_keys()

// ## Actions

type Days = Int where 1 <= it <= 9
type DaysAhead = Int where 0 <= it <= 70

// Chooses one of a list, however long it is by then.
type Pick = Int where 0 <= it <= 59

type Action =
  | pass(Days)
  | record(Pick, What, Days, Days?)
  | correct(Pick, Days, Days?)
  | move(Pick, Days)
  | strike_out(Pick)
  | apply(Kind, Pick, Days?)
  | withdraw(Kind, Pick)
  | join(Pick, Days)
  | leave(Pick)
  | erase(Pick)
  | combine(Pick, Pick)
  | separate(Pick, Pick, Pick)
  | add_vacant(Kind)
  | add_held(Kind, Pick)
  | vacate(Pick)
  | accept(Pick)
  | decline(Pick)
  | revoke(Pick)
  | extend(Pick, DaysAhead)
  | excuse(Pick)

type Actions = List<Action> where 15 <= it.size <= 30

// Takes the items whose bits are set in `pick`.
fn some_of<T: Copy>(items: [T], pick: Int) -> List<T> {
  var chosen = List<T>()
  for i, item in items {
    if i < 6 and ((pick >> i) & 1) == 1 { chosen.push(item) }
  }

  chosen
}

// They may have left the block.
fn Model.pick_person(self, pick: Pick) -> Person { model.everyone[pick % @arrivals.size] }

// It may be empty, but the larger it is, the likelier.
fn Model.pick_household(self, pick: Pick) -> Int {
  homes = model.everyone.map(person => @tower.home(person)).filter(home => home != model.nowhere)
  choices = homes + @households.filter(id => not homes.has(id)).last_items(1)
  choices[pick % choices.size]
}

fn period(first: Int, last: Int?) -> json.Writer {
  json.object()
    .put("starts_on", date_of(first))
    .put("ends_before", last.map(end => date_of(end + 1)))
}

fn record(edit world: Model, person: Person, what: What, first: Int, last: Int?) {
  dates = period(first, last)
  (path, body) = match what {
    :tenancy => ("tenancies", dates.put("flat", "4A"))
    :suspension => ("suspensions", dates.put("reason", "arrears"))
    else => ("priorities", dates.put("level", what.name).put("evidence", "a letter"))
  }

  reply = secretary().post("/residents/{person + 1}/{path}", body.finish())
  if not worked(reply, not world.erased.has(person)) { return }
  world.tower.facts.push(Fact { id: reply.int_at("id"), person, what, first, last })
}

// Expects the request to have worked just if the model allows it.
fn worked(reply: Reply, is_allowed: Bool) -> Bool {
  expect reply.status() / 100 == if is_allowed { 2 } else { 4 }
  is_allowed
}

fn correct(edit world: Model, pick: Pick, first: Int, last: Int?) {
  if world.tower.facts.is_empty() { return }
  at = pick % world.tower.facts.size
  fact = world.tower.facts[at]
  reply = secretary().post("/circumstances/{fact.id}/correct", period(first, last).finish())
  if not worked(reply, not world.erased.has(fact.person)) { return }
  _ = world.tower.facts.remove(at)
  world.tower.facts.push(Fact { ..fact, id: reply.int_at("id"), first, last })
}

fn strike_out(edit world: Model, pick: Pick) {
  if world.tower.facts.is_empty() { return }
  at = pick % world.tower.facts.size
  fact = world.tower.facts[at]
  is_erased = world.erased.has(fact.person)
  expect secretary().delete("/circumstances/{fact.id}").status()
    == if is_erased { 404 } else { 204 }
  if not is_erased { _ = world.tower.facts.remove(at) }
}

fn both_lists() -> List<Text> {
  Kind.all.map(kind => secretary().get("/lists/{kind.name}").body)
}

fn move_flat(edit world: Model, pick: Pick, moved_on: Int) {
  if world.tower.facts.is_empty() { return }
  at = pick % world.tower.facts.size
  fact = world.tower.facts[at]
  listed = both_lists()
  body = json.object().put("flat", "9C").put("moved_on", date_of(moved_on)).finish()
  reply = secretary().post("/circumstances/{fact.id}/move", body)
  expect both_lists() == listed

  is_allowed = fact.what == :tenancy and fact.covers(moved_on - 1) and fact.covers(moved_on)
  if not worked(reply, is_allowed and not world.erased.has(fact.person)) { return }
  id = reply.int_at("id")
  world.tower.facts[at] = Fact { ..fact, id: id - 1, last: moved_on - 1 }
  world.tower.facts.push(Fact { ..fact, id, first: moved_on })
}

fn apply(edit world: Model, kind: Kind, household: Int, applied_on: Int?) {
  body = json.object().put("kind", kind.name).put("applied_on", applied_on.map(date_of)).finish()
  is_allowed = not world.tower.members(household).is_empty()
    and not world.tower.queue(kind).has(household)
    and not world.holds(kind, household)
  if worked(secretary().post("/households/{household}/applications", body), is_allowed) {
    world.enroll(kind, household, applied_on else world.tower.today())
  }
}

fn join(edit world: Model, household: Int, joined_on: Int) {
  newcomer = model.everyone.get(world.arrivals.size) else return
  expect scenes.new_resident(household, "resident {newcomer}", date_of(joined_on)).id
    == newcomer + 1
  world.arrivals.push((household, joined_on))
  world.tower.admit(newcomer, household, joined_on)
}

data Position is Json { household_id: Int, points: Int, applied_on: Text, application_id: Int }

// Both lists, apart from who is eligible, with the lines of that household's statements.
fn waits_shown(household: Int) -> List<(Position, Text?)> {
  Kind.all.flat_map(kind => {
    listed = json.decode<List<Position>>(secretary().get("/lists/{kind.name}").json_at("ranking"))
    listed.map(position => {
      path = "/households/{household}/applications/{kind.name}"
      lines: Text? = if position.household_id == household {
        secretary().get(path).json_at("lines")
      } else {
        none
      }

      (position, lines)
    })
  })
}

data OpenOffer is Json { id: Int, kind: Kind, household_id: Int, answer_by: Text }

fn open_offers() -> List<OpenOffer> {
  json.decode<List<OpenOffer>>(secretary().get("/offers?status=open").json_at("items"))
}

fn leave(edit world: Model, person: Person) {
  home = world.tower.home(person)
  (before, offers_before) = (waits_shown(home), open_offers())
  if not worked(secretary().post("/residents/{person + 1}/leave", ""), home != model.nowhere) {
    return
  }

  world.tower.see_off(person)
  world.decide_again(home)

  // This doesn't ask the model what the household should have kept.
  if not world.tower.members(home).is_empty() { expect waits_shown(home) == before }
  for offer in open_offers() {
    had = offers_before.first_where(
      each => (each.kind, each.household_id) == (offer.kind, offer.household_id)
    )
    if had is some(earlier) { expect offer.answer_by >= earlier.answer_by }
  }
}

fn erase(edit world: Model, person: Person) {
  before = both_lists()
  reply = secretary().post("/residents/{person + 1}/erase", "")
  expect both_lists() == before
  if worked(reply, world.tower.home(person) == model.nowhere) { world.erased.add(person) }
}

fn Model.can_regroup(self, household: Int) -> Bool {
  not @tower.members(household).is_empty() and not @offered_to().has(household)
}

fn combine(edit world: Model, host: Int, guest: Int) {
  body = json.object().put("joining_household_id", guest).finish()
  is_allowed = host != guest and world.can_regroup(host) and world.can_regroup(guest)
  if not worked(secretary().post("/households/{host}/combine", body), is_allowed) { return }

  world.tower.rehouse(world.tower.members(guest), host)
  for space in world.spaces_of(guest) { world.hand_over(space.id, host) }
  for kind in Kind.all {
    if world.holds(kind, host) { world.tower.unlist(kind, host) }
    world.tower.share(kind, world.tower.members(host), host, world.tower.today())
  }
}

fn separate(edit world: Model, household: Int, who: Pick, which_spaces: Pick) {
  members = world.tower.members(household)
  leaving = some_of(members, who + 1)
  taken = some_of(world.spaces_of(household), which_spaces).map(space => space.id)
  reply = scenes.move_out(household, leaving.map(person => person + 1), taken)
  if not worked(reply, world.can_regroup(household) and 0 < leaving.size < members.size) { return }
  id = reply.int_at("id")
  world.households.push(id)
  world.founders[id] = (leaving[0], world.tower.today())
  world.tower.rehouse(leaving, id)
  for space_id in taken { world.hand_over(space_id, id) }
}

fn add_space(edit world: Model, kind: Kind, held_by: Int?) {
  id = world.spaces.size + 1
  body = json.object().put("name", "Space {id}").put("kind", kind.name).put("held_by", held_by)
  is_allowed = not (held_by is some(holder) and world.tower.queue(kind).has(holder))
  if worked(secretary().post("/spaces", body.finish()), is_allowed) {
    world.spaces.push(Space { id, kind, held_by })
  }
}

// This doesn't ask the model who is eligible.
fn expect_offered_as_listed(vacancy_id: Int, listed: Str) {
  made = secretary().get("/offers?vacancy_id={vacancy_id}")
  if json.decode<List<Place>>(listed).any(place => place.is_eligible) {
    expect secretary().get("/offers/{made.int_at("items.0.id")}").json_at("ranking") == listed
  } else {
    expect made.int_at("items.size") == 0
  }
}

// Its holder gives the space up, or if it has none, it's listed afresh.
fn vacate(edit world: Model, space_id: Int) {
  body =
    json.object().put("space_id", space_id).put("given_up_by", world.spaces[space_id - 1].held_by)
  is_allowed =
    world.vacancies.all(vacancy => vacancy.space_id != space_id or vacancy.offer_id is none)
  listed = secretary().get("/lists/{world.spaces[space_id - 1].kind.name}").json_at("ranking")
  reply = secretary().post("/vacancies", body.finish())
  if not worked(reply, is_allowed) { return }
  expect_offered_as_listed(reply.int_at("id"), listed)
  world.hand_over(space_id, none)
  world.vacancies.retain(vacancy => vacancy.space_id != space_id)
  world.vacancies.push(Vacancy { space_id })
}

type Answer = accept | decline | revoke

fn answer(edit world: Model, pick: Pick, given: Answer) {
  open = world.vacancies.filter_map(vacancy => vacancy.offer_id)
  if open.is_empty() { return }
  id = open[pick % open.size]
  at = world.vacancies.find_where(vacancy => vacancy.offer_id == id) else panic("it was just found")
  household = world.winner(id)
  if given != :accept {
    expect secretary().post("/offers/{id}/{given.name}", "").status() == 200
    if given == :decline { world.refuse(at) } else { world.vacancies[at].offer_id = none }
    return
  }

  is_allowed = world.tower.is_in_good_standing(household, world.tower.today())
  if not worked(secretary().post("/offers/{id}/accept", ""), is_allowed) { return }
  filled = world.vacancies.remove(at)
  world.hand_over(filled.space_id, household)
  world.tower.unlist(world.offers[id - 1].kind, household)
}

// The offer may be closed.
fn extend(edit world: Model, pick: Pick, last_day: Int) {
  if world.offers.is_empty() { return }
  at = world.offers.size - 1 - pick % world.offers.size
  is_allowed = world.vacancies.any(vacancy => vacancy.offer_id == at + 1)
    and world.offers[at].last_day < last_day <= world.tower.today() + 60
  if worked(scenes.extend_offer(at + 1, last_day), is_allowed) {
    world.offers[at].last_day = last_day
  }
}

fn excuse(edit world: Model, pick: Pick) {
  if world.offers.is_empty() { return }
  id = pick % world.offers.size + 1
  if worked(secretary().post("/offers/{id}/excuse", ""), world.offers[id - 1].was_refused) {
    world.tower.excuse(id)
  }
}

fn act(edit world: Model, action: Action) {
  today = world.tower.today()
  match action {
    :pass(days) => {
      move_clock(day * days)
      for _ in 0..days { world.start_next_day() }
    }
    :record(pick, what, ago, length) => {
      record(
        edit world,
        world.pick_person(pick),
        what,
        today + 1 - ago,
        length.map(days => today - ago + days),
      )
    }
    :correct(pick, ago, length) => {
      correct(edit world, pick, today + 1 - ago, length.map(days => today - ago + days))
    }
    :move(pick, ago) => move_flat(edit world, pick, today + 2 - ago)
    :strike_out(pick) => strike_out(edit world, pick)
    :apply(kind, pick, ago) =>
      apply(edit world, kind, world.pick_household(pick), ago.map(days => max(today - days, 0)))
    :withdraw(kind, pick) => {
      home = world.pick_household(pick)
      reply = secretary().delete("/households/{home}/applications/{kind.name}")
      is_allowed = world.tower.queue(kind).has(home) and not world.offered_to([kind]).has(home)
      if worked(reply, is_allowed) { world.tower.unlist(kind, home) }
    }
    :join(pick, ago) => join(edit world, world.pick_household(pick), max(today + 1 - ago, 0))
    :leave(pick) => leave(edit world, world.pick_person(pick))
    :erase(pick) => erase(edit world, world.pick_person(pick))
    :combine(host, guest) =>
      combine(edit world, world.pick_household(host), world.pick_household(guest))
    :separate(pick, who, spaces) => separate(edit world, world.pick_household(pick), who, spaces)
    :add_vacant(kind) => {
      add_space(edit world, kind, none)
      vacate(edit world, world.spaces.size)
    }
    :add_held(kind, pick) => add_space(edit world, kind, world.pick_household(pick))
    :vacate(pick) => vacate(edit world, pick % world.spaces.size + 1)
    :accept(pick) => answer(edit world, pick, :accept)
    :decline(pick) => answer(edit world, pick, :decline)
    :revoke(pick) => answer(edit world, pick, :revoke)
    :extend(pick, days) => extend(edit world, pick, today + days)
    :excuse(pick) => excuse(edit world, pick)
  }
}

// ## What the server has to show

data Place is Json { household_id: Int, points: Int, applied_on: Text, is_eligible: Bool }

fn expect_ranking(path: Str, tower: Tower, kind: Kind, is_eligible: fn(Int) -> Bool) {
  expected = tower.queue(kind).map(id => {
    Place {
      household_id: id,
      points: tower.points(kind, id),
      applied_on: date_of(tower.applied_on(kind, id)),
      is_eligible: is_eligible(id),
    }
  })

  expect json.decode<List<Place>>(secretary().get(path).json_at("ranking")) == expected
}

data Line is Json { starts_on: Text, ends_before: Text, rate: Int }

fn expect_statement(reply: Reply, rates: [Int]) {
  var expected = List<Line>(), start = 0
  for run in rates.chunks_by(rate => rate) {
    end = start + run.size
    if run[0] > 0 {
      expected.push(Line { starts_on: date_of(start), ends_before: date_of(end), rate: run[0] })
    }

    start = end
  }

  expect json.decode<List<Line>>(reply.json_at("lines")) == expected
}

data Eligibility is Json { bar: Text?, refusals: Int, rest_ends_before: Text? }

fn expect_eligibility(reply: Reply, world: Model, kind: Kind, household: Int) {
  tower = world.tower
  var end = tower.today()
  while tower.refusals(kind, household, end) >= 3 { end += 1 }
  expect json.decode<Eligibility>(reply.body) == Eligibility {
    bar: world.bar(kind, household),
    refusals: tower.refusals(kind, household, tower.today()),
    rest_ends_before: if end > tower.today() { date_of(end) } else { none },
  }
}

fn findings_shown(client: TestClient) -> List<Finding> {
  json.decode<List<Finding>>(client.get("/passed-over").json_at("items"))
}

fn expect_present(world: Model) {
  tower = world.tower
  expect becomes_true(2m, () => scenes.offered_to() == world.offered_to())
  for offer in open_offers() {
    expect offer.answer_by == date_of(world.offers[offer.id - 1].last_day)
  }

  for kind in Kind.all {
    expect_ranking("/lists/{kind.name}", tower, kind, id => world.bar(kind, id) is none)
  }

  expect findings_shown(secretary()) == world.passed_over()
  expect json.decode<List<Space>>(secretary().get("/spaces").json_at("items")) == world.spaces
}

data Named is Json { resident_id: Int, name: Text }
data Recorded is Json { id: Int, detail: Text?, voided_at: Text? }

fn records_shown(client: TestClient, person: Person) -> List<Recorded> {
  reply = client.get("/circumstances?resident_id={person + 1}&limit=100")
  json.decode<List<Recorded>>(reply.json_at("items"))
}

fn expect_details(world: Model) {
  for household in world.households {
    stays = secretary().get("/households/{household}/stays").json_at("items")
    for stay in json.decode<List<Named>>(stays) {
      person = model.everyone[stay.resident_id - 1]
      expect stay.name == if world.erased.has(person) { "(erased)" } else { "resident {person}" }
    }
  }

  for person in model.everyone[..world.arrivals.size] {
    listed = records_shown(secretary(), person)
    expect listed.all(item => item.detail is not none)
    if world.erased.has(person) {
      expect listed == []
      continue
    }

    own = world.tower.facts.filter(fact => fact.person == person).map(fact => fact.id)
    expect listed.filter(item => item.voided_at is none).map(item => item.id) == own.sorted()
  }
}

fn expect_residents_view(world: Model, person: Person) {
  issued = secretary().post("/residents/{person + 1}/token", "")
  if not worked(issued, not world.erased.has(person)) { return }
  token = issued.text_at("token")
  (client, home) = (scenes.with_token("resident {person}", token), world.tower.home(person))
  if home == model.nowhere {
    expect client.get("/passed-over").status() == 403
    return
  }

  for kind in Kind.all {
    for household in world.tower.queue(kind) {
      reply = client.get("/households/{household}/applications/{kind.name}")
      if not worked(reply, household == home) { continue }
      expect_statement(reply, world.tower.rates(kind, home))
      expect_eligibility(reply, world, kind, home)
    }
  }

  for i, offer in world.offers {
    for household in offer.then.queue(offer.kind) {
      reply = client.get("/offers/{i + 1}/households/{household}")
      if worked(reply, household == world.home_at(offer, person)) {
        expect_statement(reply, offer.then.rates(offer.kind, household))
      }
    }
  }

  own = world.passed_over().filter(finding => {
    finding.household_id == world.home_at(world.offers[finding.offer_id - 1], person)
  })

  expect findings_shown(client) == own
  expect records_shown(client, person) == records_shown(secretary(), person).map(item => {
    stands = world.tower.facts.any(fact => fact.id == item.id)
    Recorded { ..item, detail: if stands { item.detail } else { none } }
  })
}

// ## Runs

// Each run starts with a close race that's already been decided, so that late priorities matter.
// It also has a household of three, so that several can separate.
const opening: List<Action> = [
  :apply(:garage, 2, none),
  :apply(:garage, 0, none),
  :pass(2),
  :apply(:garage, 1, none),
  :apply(:storage, 0, none),
  :apply(:storage, 3, 1),
  :pass(5),
  :add_vacant(:garage),
  :decline(0),
  :decline(0),
  :join(0, 4),
  :join(0, 2),
]

fn compare_with_model(actions: [Action]) {
  var world = Model {}
  for person in model.everyone[..4] {
    id = secretary().post("/households", `{"name":"A household"}`).int_at("id")
    world.households.push(id)
    join(edit world, id, 0)
    record(edit world, person, :tenancy, 0, none)
  }

  for action in actions {
    act(edit world, action)
    for kind in Kind.all { world.make_offers(kind) }
    expect_present(world)
  }

  // Whatever has happened since, each offer's record shows the list as it was.
  for i, offer in world.offers {
    expect_ranking("/offers/{i + 1}", offer.then, offer.kind, id => offer.eligible.has(id))
  }

  expect_details(world)
  for person in model.everyone[..world.arrivals.size] { expect_residents_view(world, person) }
}

test "points, offers, who was passed over and who sees what all agree with the model" (
  actions: Actions,
) {
  set_time_limit(5m)
  with_server(() => compare_with_model(opening + actions))
}

test "the priority of a resident who was recorded late is reviewed like any other" {
  with_server(() => {
    compare_with_model(opening + [:record(4, :high, 2, none)])
    expect findings_shown(secretary()).map(finding => finding.household_id) == [1]
  })
}

type Regrouping = join(Pick, Days) | leave(Pick) | combine(Pick, Pick) | separate(Pick, Pick)
type Regroupings = List<Regrouping> where 6 <= it.size <= 12

fn Regrouping.action(self) -> Action {
  match self {
    :join(pick, ago) => :join(pick, ago)
    :leave(pick) => :leave(pick)
    :combine(host, guest) => :combine(host, guest)
    :separate(pick, who) => :separate(pick, who, 0)
  }
}

// No day passes, so nobody has a point, and only the applications decide the order.
test "a tie goes to the earlier application, whoever has come and gone since" (
  changes: Regroupings,
) {
  set_time_limit(2m)
  applications = List.filled_by(4, i => Action.apply(:garage, [2, 0, 3, 1][i], none))
  regroupings = changes.map(change => change.action())
  with_server(() => compare_with_model(applications + regroupings + [:add_vacant(:garage)]))
}

type DailyRegroupings = List<Regrouping> where 4 <= it.size <= 8

// Residents have different rates, so it shows if a day is counted in the wrong household.
const priorities: List<Action> = [
  :record(1, :raised, 1, none),
  :record(2, :high, 1, none),
  :record(3, :urgent, 1, none),
]

test "paper applications agree with the model, however the households have changed since" (
  changes: DailyRegroupings,
) {
  set_time_limit(2m)
  days = changes.flat_map(change => [Action.pass(1), change.action()])
  papers = List.filled_by(8, i => Action.apply(:garage, i, 9))
  with_server(() => compare_with_model(priorities + days + papers))
}

// Four waits of different lengths and rates end up in one household, on both lists.
const gathering: List<Action> = [
  :apply(:garage, 1, none),
  :apply(:storage, 2, none),
  :pass(2),
  :apply(:garage, 3, none),
  :apply(:storage, 1, none),
  :pass(2),
  :apply(:garage, 2, none),
  :apply(:storage, 0, none),
  :pass(2),
  :combine(0, 1),
  :combine(2, 3),
  :pass(1),
  :combine(0, 2),
  :join(0, 3),
]

type Founder = Int where 0 <= it <= 3

test "a leaver's days agree with the model, however the household changes afterward" (
  leaver: Founder,
  changes: DailyRegroupings,
) {
  set_time_limit(2m)
  days = changes.flat_map(change => [change.action(), Action.pass(1)])

  // In the end they part, which shows who has which days.
  partings = List.filled_by(6, i => Action.separate(i, 0, 0))
  with_server(() => compare_with_model(priorities + gathering + [:leave(leaver)] + days + partings))
}

// The first household has three lodgers, and an offer on each list. The second has one lodger, and
// an offer of a garage. The third waits for a storage room.
const lodging: List<Action> = [
  :apply(:garage, 1, none),
  :add_vacant(:garage),
  :apply(:garage, 0, none),
  :apply(:storage, 0, none),
  :apply(:storage, 2, none),
  :add_vacant(:garage),
  :add_vacant(:storage),
  :join(0, 1),
  :join(0, 1),
  :join(0, 1),
  :join(1, 1),
]

type Upset = leave(Pick) | extend(Pick, DaysAhead) | revoke(Pick) | decline(Pick) | pass(Days)
type Upsets = List<Upset> where 4 <= it.size <= 8

fn Upset.action(self) -> Action {
  match self {
    :leave(pick) => :leave(pick)
    :extend(pick, days) => :extend(pick, days)
    :revoke(pick) => :revoke(pick)
    :decline(pick) => :decline(pick)
    :pass(days) => :pass(days)
  }
}

type Extension = Int where 15 <= it <= 60

test "a departure never shortens the time to answer, on either list" (
  for_storage: Extension,
  for_garage: Extension,
  upsets: Upsets,
) {
  set_time_limit(2m)
  extensions: List<Action> = [:extend(0, for_storage), :extend(1, for_garage)]
  actions = lodging + extensions + upsets.map(upset => upset.action()) + [:leave(4), :leave(5)]
  with_server(() => compare_with_model(actions))
}

type LaterActions = List<Action> where 6 <= it.size <= 12

// The household parts before the offer, so that there's a rival to review.
test "an erased resident's days agree with the model, whatever is recorded afterward" (
  leaver: Founder,
  actions: LaterActions,
) {
  set_time_limit(3m)
  erasure: List<Action> = [
    :record(leaver, :suspension, 5, 1),
    :separate(0, 1, 0),
    :pass(1),
    :add_vacant(:garage),
    :record(leaver, :urgent, 4, 2),
    :leave(leaver),
    :erase(leaver),
  ]

  with_server(() => compare_with_model(priorities + gathering + erasure + actions))
}

// The first household ends up resting, with a newcomer who carries no refusal. The second and the
// fourth have each refused two garages, and the third holds one.
const refusing: List<Action> = [
  :apply(:garage, 0, none),
  :apply(:garage, 2, none),
  :join(0, 1),
  :add_vacant(:garage),
  :decline(0),
  :accept(0),
  :pass(1),
  :apply(:garage, 1, none),
  :apply(:garage, 3, none),
  :join(1, 1),
  :add_vacant(:garage),
  :decline(0),
  :decline(0),
  :decline(0),
  :pass(1),
  :add_vacant(:garage),
  :decline(0),
  :decline(0),
  :decline(0),
  :join(0, 1),
]

test "the runs about refusals start with one household resting, and two that are close to it" {
  with_server(() => {
    compare_with_model(refusing)
    statements = [1, 2, 4].map(id => secretary().get("/households/{id}/applications/garage"))
    expect statements.map(statement => statement.int_at("refusals")) == [3, 2, 2]
  })
}

type Turn =
  | regroup(Regrouping)
  | free_garage
  | decline_all
  | lapse
  | start_again(Pick)
  | excuse(Pick)

type Turns = List<Turn> where 5 <= it.size <= 10

fn Turn.actions(self) -> List<Action> {
  match self {
    :regroup(change) => [change.action()]
    :free_garage => [:add_vacant(:garage)]
    :decline_all => List.filled(3, Action.decline(0))
    :lapse => [:pass(9), :pass(6)]
    :start_again(pick) => [:withdraw(:garage, pick), :apply(:garage, pick, none)]
    :excuse(pick) => [:excuse(pick)]
  }
}

test "refusals and rests agree with the model, however the households change" (turns: Turns) {
  set_time_limit(3m)
  partings = List.filled_by(4, i => Action.separate(i, 0, 0))
  actions = refusing + turns.flat_map(turn => turn.actions()) + partings
  with_server(() => compare_with_model(actions))
}
