// What the server has to show in the runs of main.tests.
import json { Json }
import server/scenarios { Reply, TestClient, becomes_true }
import ./model { Finding, Kind, Model, Person, Space, Tower }
import ./scenes { date_of, secretary }

// Expects the request to have worked just if the model allows it.
pub fn worked(reply: Reply, is_allowed: Bool) -> Bool {
  expect reply.status() / 100 == if is_allowed { 2 } else { 4 }
  is_allowed
}

// ## Compared with the model

data Place is Json { household_id: Int, points: Int, applied_on: Text, is_eligible: Bool }

fn expect_ranking(path: Str, tower: Tower, kind: Kind, is_eligible: fn(Int) -> Bool) {
  expected = tower.queue(kind).map(id => {
    Place {
      household_id: id,
      points: tower.points(kind, id),
      applied_on: date_of(tower.applied_on(kind, id)),
      is_eligible: is_eligible(id),
    }
  })

  expect json.decode<List<Place>>(secretary().get(path).json_at("ranking")) == expected
}

// Whatever has happened since, each offer's record shows the list as it was.
pub fn expect_past_offers(world: Model) {
  for i, offer in world.offers {
    expect_ranking("/offers/{i + 1}", offer.then, offer.kind, id => offer.eligible.has(id))
  }
}

data Line is Json { starts_on: Text, ends_before: Text, rate: Int }

fn expect_statement(reply: Reply, rates: [Int]) {
  var expected = List<Line>(), start = 0
  for run in rates.chunks_by(rate => rate) {
    end = start + run.size
    if run[0] > 0 {
      expected.push(Line { starts_on: date_of(start), ends_before: date_of(end), rate: run[0] })
    }

    start = end
  }

  expect json.decode<List<Line>>(reply.json_at("lines")) == expected
}

data Eligibility is Json { bar: Text?, refusals: Int, rest_ends_before: Text? }

fn expect_eligibility(reply: Reply, world: Model, kind: Kind, household: Int) {
  tower = world.tower
  var end = tower.today()
  while tower.refusals(kind, household, end) >= 3 { end += 1 }
  expect json.decode<Eligibility>(reply.body) == Eligibility {
    bar: world.bar(kind, household),
    refusals: tower.refusals(kind, household, tower.today()),
    rest_ends_before: if end > tower.today() { date_of(end) } else { none },
  }
}

pub fn findings_shown(client: TestClient) -> List<Finding> {
  json.decode<List<Finding>>(client.get("/passed-over").json_at("items"))
}

pub fn expect_present(world: Model) {
  tower = world.tower
  expect becomes_true(2m, () => scenes.offered_to() == world.offered_to())
  for offer in open_offers() {
    expect offer.answer_by == date_of(world.offers[offer.id - 1].last_day)
  }

  for kind in Kind.all {
    expect_ranking("/lists/{kind.name}", tower, kind, id => world.bar(kind, id) is none)
  }

  expect findings_shown(secretary()) == world.passed_over()
  expect json.decode<List<Space>>(secretary().get("/spaces").json_at("items")) == world.spaces
}

data Named is Json { resident_id: Int, name: Text }
data Recorded is Json { id: Int, detail: Text?, voided_at: Text? }

fn records_shown(client: TestClient, person: Person) -> List<Recorded> {
  reply = client.get("/circumstances?resident_id={person + 1}&limit=100")
  json.decode<List<Recorded>>(reply.json_at("items"))
}

pub fn expect_details(world: Model) {
  for household in world.households {
    stays = secretary().get("/households/{household}/stays").json_at("items")
    for stay in json.decode<List<Named>>(stays) {
      person = model.everyone[stay.resident_id - 1]
      expect stay.name == if world.erased.has(person) { "(erased)" } else { "resident {person}" }
    }
  }

  for person in model.everyone[..world.arrivals.size] {
    listed = records_shown(secretary(), person)
    expect listed.all(item => item.detail is not none)
    if world.erased.has(person) {
      expect listed == []
      continue
    }

    own = world.tower.facts.filter(fact => fact.person == person).map(fact => fact.id)
    expect listed.filter(item => item.voided_at is none).map(item => item.id) == own.sorted()
  }
}

pub fn expect_residents_view(world: Model, person: Person) {
  issued = secretary().post("/residents/{person + 1}/token", "")
  if not worked(issued, not world.erased.has(person)) { return }
  token = issued.text_at("token")
  (client, home) = (scenes.with_token("resident {person}", token), world.tower.home(person))
  if home == model.nowhere {
    expect client.get("/passed-over").status() == 403
    return
  }

  for kind in Kind.all {
    for household in world.tower.queue(kind) {
      reply = client.get("/households/{household}/applications/{kind.name}")
      if not worked(reply, household == home) { continue }
      expect_statement(reply, world.tower.rates(kind, home))
      expect_eligibility(reply, world, kind, home)
    }
  }

  for i, offer in world.offers {
    for household in offer.then.queue(offer.kind) {
      reply = client.get("/offers/{i + 1}/households/{household}")
      if worked(reply, household == world.home_at(offer, person)) {
        expect_statement(reply, offer.then.rates(offer.kind, household))
      }
    }
  }

  own = world.passed_over().filter(finding => {
    finding.household_id == world.home_at(world.offers[finding.offer_id - 1], person)
  })

  expect findings_shown(client) == own
  expect records_shown(client, person) == records_shown(secretary(), person).map(item => {
    stands = world.tower.facts.any(fact => fact.id == item.id)
    Recorded { ..item, detail: if stands { item.detail } else { none } }
  })
}

// ## Compared before and after an action
// These don't ask the model, so they hold even if it shares a mistake with the server.

pub fn both_lists() -> List<Text> {
  Kind.all.map(kind => secretary().get("/lists/{kind.name}").body)
}

pub data Position is Json { household_id: Int, points: Int, applied_on: Text, application_id: Int }

// Both lists, apart from who is eligible, with the lines of that household's statements.
pub fn waits_shown(household: Int) -> List<(Position, Text?)> {
  Kind.all.flat_map(kind => {
    listed = json.decode<List<Position>>(secretary().get("/lists/{kind.name}").json_at("ranking"))
    listed.map(position => {
      path = "/households/{household}/applications/{kind.name}"
      lines: Text? = if position.household_id == household {
        secretary().get(path).json_at("lines")
      } else {
        none
      }

      (position, lines)
    })
  })
}

pub data OpenOffer is Json { id: Int, kind: Kind, household_id: Int, answer_by: Text }

pub fn open_offers() -> List<OpenOffer> {
  json.decode<List<OpenOffer>>(secretary().get("/offers?status=open").json_at("items"))
}

// No household has less time to answer than it had on that list.
pub fn expect_no_less_time(offers_before: [OpenOffer]) {
  for offer in open_offers() {
    had = offers_before.first_where(
      each => (each.kind, each.household_id) == (offer.kind, offer.household_id)
    )
    if had is some(earlier) { expect offer.answer_by >= earlier.answer_by }
  }
}

// A new vacancy's offer has just the ranking that the list showed.
pub fn expect_offered_as_listed(vacancy_id: Int, listed: Str) {
  made = secretary().get("/offers?vacancy_id={vacancy_id}")
  if json.decode<List<Place>>(listed).any(place => place.is_eligible) {
    expect secretary().get("/offers/{made.int_at("items.0.id")}").json_at("ranking") == listed
  } else {
    expect made.int_at("items.size") == 0
  }
}
