// A slow model of the rules, which keeps a diary and counts every day of it. It shares no code
// with the server.
import json { Json }

// The first four are there from the start, and the rest may join.
pub type Person = Int where 0 <= it <= 7
pub const everyone: List<Person> = [0, 1, 2, 3, 4, 5, 6, 7]

// The household of someone who hasn't come yet, or has left the block.
pub const nowhere = 0

pub type Kind = garage | storage
pub type What = tenancy | suspension | raised | high | urgent
pub data Fact { id: Int, person: Person, what: What, first: Int, last: Int? }

pub fn Fact.covers(self, day: Int) -> Bool { @first <= day <= (@last else day) }
pub fn Fact.is_priority(self) -> Bool { @what is :raised | :high | :urgent }

// The day that someone's wait began, their application's number, and their turn among all who have
// been put on one.
pub type Applied = (Int, Int, Int)

pub data Refused { offer_id: Int, space_id: Int, day: Int }

// `diary` has everyone's household for each day so far, and `moved_in` the day that each came to
// their present one. `register` has the order in which they were recorded there. `inherited` has
// the leavers whose waits have passed to someone.
pub data Tower {
  diary: List<List<Int>> = [everyone.map(_ => nowhere)],
  moved_in: List<Int?> = everyone.map(_ => none),
  register: List<Person> = [],
  applied: Map<(Kind, Person), Applied> = Map(),
  inherited: Map<(Kind, Person), List<(Person, Applied)>> = Map(),
  refused: Map<(Kind, Person), List<Refused>> = Map(),
  application_dates: List<Int> = [],
  turns: Int = 0,
  facts: List<Fact> = [],
}

pub fn Tower.today(self) -> Int { @diary.size - 1 }
pub fn Tower.home(self, person: Person) -> Int { @diary[@today()][person] }

pub fn Tower.members(self, household: Int) -> List<Person> {
  everyone.filter(person => @home(person) == household)
}

fn Tower.has(self, household: Int, what: What, day: Int) -> Bool {
  @facts.any(fact => {
    fact.what == what and fact.covers(day) and @diary[day][fact.person] == household
  })
}

pub fn Tower.is_in_good_standing(self, household: Int, day: Int) -> Bool {
  @has(household, :tenancy, day) and not @has(household, :suspension, day)
}

// The waits that count as this person's own, each with who did the waiting.
fn Tower.waits(self, kind: Kind, person: Person) -> List<(Person, Applied)> {
  own = @applied.get((kind, person)) else return []
  [(person, own)] + (@inherited.get((kind, person)) else [])
}

// The date and number of the earliest application that this person carries, and their turn on it.
fn Tower.earliest(self, kind: Kind, person: Person) -> (Int, Int, Int)? {
  @waits(kind, person)
    .map(((_, (_, number, turn))) => (@application_dates[number], number, turn))
    .min()
}

pub fn Tower.applied_on(self, kind: Kind, household: Int) -> Int {
  (day, _, _) = @members(household).filter_map(person => @earliest(kind, person)).min()
    else panic("the household is waiting")
  day
}

fn Tower.earned(self, wait: (Person, Applied), day: Int) -> Int {
  (person, (since, _, _)) = wait
  household = @diary[day][person]
  if day < since or household == nowhere or not @is_in_good_standing(household, day) { return 0 }
  if @has(household, :urgent, day) { return 5 }
  if @has(household, :high, day) { return 3 }
  if @has(household, :raised, day) { 2 } else { 1 }
}

// What the household has earned on each past day.
pub fn Tower.rates(self, kind: Kind, household: Int) -> List<Int> {
  waits = @members(household).flat_map(person => @waits(kind, person))
  List.filled_by(@today(), day => waits.map(wait => @earned(wait, day)).max() else 0)
}

pub fn Tower.points(self, kind: Kind, household: Int) -> Int { @rates(kind, household).sum() }

pub fn Tower.refusals(self, kind: Kind, household: Int, day: Int) -> Int {
  carried = @members(household).flat_map(person => copy @refused.get((kind, person)) else [])
  counted = carried.filter(refused => 0 <= day - refused.day <= 364)
  Set.of(counted.map(refused => refused.space_id)).size
}

pub fn Tower.excuse(edit self, offer_id: Int) {
  for _, edit carried in @refused { carried.retain(refused => refused.offer_id != offer_id) }
}

// The waiting households, with the first at the front.
pub fn Tower.queue(self, kind: Kind) -> List<Int> {
  rows = everyone.filter_map(person => {
    application = try @earliest(kind, person)
    (-@points(kind, @home(person)), application, @home(person))
  })

  var households = List<Int>()
  for (_, _, household) in rows.sorted() { households.push_unique(household) }
  households
}

fn Tower.put_on(edit self, kind: Kind, person: Person, day: Int, application: Int) {
  if @applied.has((kind, person)) { return }
  @turns += 1
  @applied[(kind, person)] = (day, application, @turns)
}

// Joining makes no new application. The rest of the household go on the earliest of these people's.
pub fn Tower.share(edit self, kind: Kind, people: [Person], household: Int, day: Int) {
  (_, application, _) = people.filter_map(person => @earliest(kind, person)).min() else return
  for person in @members(household) { @put_on(kind, person, day, application) }
}

fn Tower.end_wait(edit self, kind: Kind, person: Person) {
  _ = @applied.swap_remove((kind, person))
  _ = @inherited.swap_remove((kind, person))
  _ = @refused.swap_remove((kind, person))
}

pub fn Tower.unlist(edit self, kind: Kind, household: Int) {
  for person in @members(household) { @end_wait(kind, person) }
}

pub fn Tower.rehouse(edit self, people: [Person], household: Int) {
  today = @today()
  for person in people {
    @diary[today][person] = household
    @moved_in[person] = today
  }

  @register.retain(person => not people.has(person))
  @register.extend(people)
}

// A newcomer waits from their first day beside someone who has been waiting there ever since.
pub fn Tower.admit(edit self, newcomer: Person, household: Int, joined_on: Int) {
  others = @members(household)
  @moved_in[newcomer] = joined_on
  @register.push(newcomer)
  for day in joined_on..=@today() { @diary[day][newcomer] = household }
  for kind in Kind.all {
    for day in joined_on..=@today() {
      waiting = others.filter(other => @has_waited_at_home_since(kind, other, day))
      @share(kind, waiting, household, day)
    }
  }
}

fn Tower.has_waited_at_home_since(self, kind: Kind, person: Person, day: Int) -> Bool {
  (applied_on, _, _) = @applied.get((kind, person)) else return false
  applied_on <= day and @moved_in[person] is some(came) and came <= day
}

fn Tower.was_waiting(self, kind: Kind, person: Person, day: Int) -> Bool {
  @waits(kind, person)
    .any(((waiter, (since, _, _))) => since <= day and @diary[day][waiter] != nowhere)
}

fn Tower.first_to_wait(self, kind: Kind, people: [Person]) -> Person? {
  for day in 0..=@today() {
    for person in people {
      if @was_waiting(kind, person, day) { return person }
    }
  }

  none
}

pub fn Tower.see_off(edit self, person: Person) {
  staying = @members(@home(person)).filter(other => other != person)
  for kind in Kind.all {
    if @first_to_wait(kind, staying) is some(heir) {
      passed = @waits(kind, person)
      @inherited.get_or_insert((kind, heir), []).append(passed)
      refused = copy @refused.get((kind, person)) else []
      @refused.get_or_insert((kind, heir), []).append(refused)
    }

    @end_wait(kind, person)
  }

  @rehouse([person], nowhere)
}

// `eligible` is in order, so the offer went to its first.
pub data Offer {
  kind: Kind,
  then: Tower,
  eligible: List<Int>,
  last_day: Int,
  was_refused: Bool = false,
}

pub data Space is Json { id: Int, kind: Kind, held_by: Int? }
pub data Vacancy { space_id: Int, refused_by: List<Int> = [], offer_id: Int? = none }

// `arrivals` has each person's first household, and the day that they joined it. `founders` has the
// first resident of each household that was formed by a separation, and the day of that. The facts
// of those who are `erased` still count, but nobody can see or change them.
pub data Model {
  tower: Tower = Tower {},
  households: List<Int> = [],
  arrivals: List<(Int, Int)> = [],
  founders: Map<Int, (Person, Int)> = Map(),
  spaces: List<Space> = [],
  vacancies: List<Vacancy> = [],
  offers: List<Offer> = [],
  erased: Set<Person> = Set(),
}

// The household that this one was, or was part of, on that day.
fn Model.forerunner(self, household: Int, day: Int) -> Int {
  (founder, formed_on) = @founders.get(household) else return household
  if day >= formed_on { return household }
  (first_home, joined_on) = @arrivals[founder]
  if day < joined_on { first_home } else { @tower.diary[day][founder] }
}

// Someone who has come from another household since `applied_on` waits from the day that they came.
pub fn Model.enroll(edit self, kind: Kind, household: Int, applied_on: Int) {
  number = @tower.application_dates.size
  @tower.application_dates.push(applied_on)
  for person in @tower.register.filter(each => @tower.home(each) == household) {
    var came = applied_on
    while @tower.diary[came][person] != @forerunner(household, came) { came += 1 }
    (_, joined_on) = @arrivals[person]
    since = if came > joined_on { came } else { applied_on }
    @tower.put_on(kind, person, since, number)
  }
}

pub fn Model.spaces_of(self, household: Int) -> List<Space> {
  @spaces.filter(space => space.held_by == household)
}

pub fn Model.holds(self, kind: Kind, household: Int) -> Bool {
  @spaces_of(household).any(space => space.kind == kind)
}

pub fn Model.hand_over(edit self, space_id: Int, household: Int?) {
  @spaces[space_id - 1].held_by = household
}

pub fn Model.winner(self, offer_id: Int) -> Int { @offers[offer_id - 1].eligible[0] }

pub fn Model.offered_to(self, kinds: [Kind] = Kind.all) -> List<Int> {
  open = @vacancies.filter_map(vacancy => vacancy.offer_id).sorted()
  open.filter(id => kinds.has(@offers[id - 1].kind)).map(id => @winner(id))
}

// Why the household isn't eligible, as today's statement gives it.
pub fn Model.bar(self, kind: Kind, household: Int) -> Text? {
  today = @tower.today()
  if not @tower.has(household, :tenancy, today) { return "no_tenancy" }
  if @tower.has(household, :suspension, today) { return "suspended" }
  if @offered_to([kind]).has(household) { return "has_offer" }
  if @tower.refusals(kind, household, today) >= 3 { "resting" } else { none }
}

// The household that has this vacancy's offer declines it, or lets it lapse.
pub fn Model.refuse(edit self, at: Int) {
  id = @vacancies[at].offer_id else panic("only an offer can be refused")
  (kind, household) = (@offers[id - 1].kind, @winner(id))
  refused = Refused { offer_id: id, space_id: @vacancies[at].space_id, day: @tower.today() }
  for person in @tower.members(household) {
    @tower.refused.get_or_insert((kind, person), []).push(refused)
  }

  @offers[id - 1].was_refused = true
  @vacancies[at].refused_by.push(household)
  @vacancies[at].offer_id = none
}

pub fn Model.start_next_day(edit self) {
  yesterday = @tower.today()
  @tower.diary.push(copy @tower.diary[yesterday])
  for at in 0..@vacancies.size {
    if @vacancies[at].offer_id is some(id) and @offers[id - 1].last_day == yesterday { @refuse(at) }
  }
}

pub fn Model.make_offers(edit self, kind: Kind) {
  for i in 0..@vacancies.size {
    vacancy = @vacancies[i]
    if vacancy.offer_id is not none or @spaces[vacancy.space_id - 1].kind != kind { continue }
    eligible = @tower.queue(kind).filter(household => {
      @bar(kind, household) is none and not vacancy.refused_by.has(household)
    })

    if eligible.is_empty() { continue }
    @offers.push(Offer { kind, then: @tower, eligible, last_day: @tower.today() + 14 })
    @vacancies[i].offer_id = @offers.size
  }
}

// After a departure, the household's offers are revoked. A new one lasts at least as long.
pub fn Model.decide_again(edit self, household: Int) {
  var revoked = List<Offer>()
  for at in 0..@vacancies.size {
    if @vacancies[at].offer_id is some(id) and @winner(id) == household {
      revoked.push(@offers[id - 1])
      @vacancies[at].offer_id = none
    }
  }

  first_new = @offers.size
  for kind in Kind.all { @make_offers(kind) }
  for edit offer in @offers[first_new..] {
    earlier = revoked.first_where(each => each.kind == offer.kind) else continue
    if offer.eligible[0] == household { offer.last_day = max(offer.last_day, earlier.last_day) }
  }
}

// The household that someone was in when the offer was made, even if that wasn't yet recorded.
pub fn Model.home_at(self, offer: Offer, person: Person) -> Int {
  if offer.then.moved_in[person] is not none { return offer.then.home(person) }
  (household, joined_on) = @arrivals[person]
  if joined_on <= offer.then.today() { household } else { nowhere }
}

pub data Finding is Json {
  offer_id: Int,
  household_id: Int,
  points_counted: Int,
  points_due: Int,
  winner_id: Int,
  winners_points_due: Int,
}

pub fn Model.passed_over(self) -> List<Finding> {
  var named = List<Finding>()
  for i, offer in @offers {
    facts = offer.then.facts.filter(fact => not fact.is_priority())
      + @tower.facts.filter(fact => fact.is_priority())

    // A priority may be that of a resident who was themselves recorded late.
    day = offer.then.today()
    revised = Tower { ..offer.then, facts, diary: @tower.diary[..day] + offer.then.diary[day..] }
    winner_id = offer.eligible[0]
    for household_id in revised.queue(offer.kind) {
      if household_id == winner_id { break }
      if not offer.eligible.has(household_id) { continue }
      named.push(Finding {
        offer_id: i + 1,
        household_id,
        points_counted: offer.then.points(offer.kind, household_id),
        points_due: revised.points(offer.kind, household_id),
        winner_id,
        winners_points_due: revised.points(offer.kind, winner_id),
      })
    }
  }

  named.sorted_by(finding => (finding.offer_id, finding.household_id))
}
