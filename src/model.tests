// A slow model of the rules, which keeps a diary and counts every day of it. It shares no code
// with the server.
import json { Json }

// The first four are there from the start, and the rest may join.
pub type Person = Int where 0 <= it <= 7
pub const everyone: List<Person> = [0, 1, 2, 3, 4, 5, 6, 7]

// The household of someone who hasn't come yet, or has left the block.
pub const nowhere = 0

pub type What = tenancy | suspension | raised | high | urgent
pub data Fact { id: Int, person: Person, what: What, first: Int, last: Int? }

pub fn Fact.covers(self, day: Int) -> Bool { @first <= day <= (@last else day) }
pub fn Fact.is_priority(self) -> Bool { @what is :raised | :high | :urgent }

// Each list has an item for each person, but `diary` has everyone's household for each day so far.
// `moved_in` is the day that they came to their present one. An application is its day, and its
// number.
pub data Tower {
  diary: List<List<Int>> = [everyone.map(_ => nowhere)],
  moved_in: List<Int?> = everyone.map(_ => none),
  applied: List<(Int, Int)?> = everyone.map(_ => none),
  applications_made: Int = 0,
  facts: List<Fact> = [],
}

pub fn Tower.today(self) -> Int { @diary.size - 1 }
pub fn Tower.home(self, person: Person) -> Int { @diary[@today()][person] }

pub fn Tower.members(self, household: Int) -> List<Person> {
  everyone.filter(person => @home(person) == household)
}

fn Tower.has(self, household: Int, what: What, day: Int) -> Bool {
  @facts.any(fact => {
    fact.what == what and fact.covers(day) and @diary[day][fact.person] == household
  })
}

pub fn Tower.is_in_good_standing(self, household: Int, day: Int) -> Bool {
  @has(household, :tenancy, day) and not @has(household, :suspension, day)
}

fn Tower.earned(self, person: Person, day: Int) -> Int {
  (since, _) = @applied[person] else return 0
  household = @diary[day][person]
  if day < since or household == nowhere or not @is_in_good_standing(household, day) { return 0 }
  if @has(household, :urgent, day) { return 5 }
  if @has(household, :high, day) { return 3 }
  if @has(household, :raised, day) { 2 } else { 1 }
}

pub fn Tower.points(self, household: Int) -> Int {
  var total = 0
  for day in 0..@today() {
    total += (@members(household).map(person => @earned(person, day)).max() else 0)
  }

  total
}

// The waiting households, with the first at the front.
pub fn Tower.queue(self) -> List<Int> {
  rows =
    everyone.filter_map(person => (-@points(@home(person)), try @applied[person], @home(person)))
  var households = List<Int>()
  for (_, _, household) in rows.sorted() { households.push_unique(household) }
  households
}

pub fn Tower.enroll(edit self, household: Int, day: Int) {
  for person in @members(household) {
    if @applied[person] is not none { continue }
    @applications_made += 1
    @applied[person] = (day, @applications_made)
  }
}

pub fn Tower.unlist(edit self, household: Int) {
  for person in @members(household) { @applied[person] = none }
}

pub fn Tower.rehouse(edit self, people: [Person], household: Int) {
  today = @today()
  for person in people {
    @diary[today][person] = household
    @moved_in[person] = today
  }
}

// A newcomer waits from their first day beside someone who has been waiting there ever since.
pub fn Tower.admit(edit self, newcomer: Person, household: Int, joined_on: Int) {
  others = @members(household)
  @moved_in[newcomer] = joined_on
  for day in joined_on..=@today() { @diary[day][newcomer] = household }
  for day in joined_on..=@today() {
    has_company = others.any(other => {
      @applied[other] is some((since, _))
        and @moved_in[other] is some(came)
        and max(since, came) <= day
    })

    if has_company { @enroll(household, day) }
  }
}

pub fn Tower.see_off(edit self, person: Person) {
  @applied[person] = none
  @rehouse([person], nowhere)
}

// `eligible` is in order, so the offer went to its first.
pub data Offer { then: Tower, eligible: List<Int> }
pub data Space is Json { id: Int, held_by: Int? }
pub data Vacancy { space_id: Int, declined_by: List<Int> = [], offer_id: Int? = none }

pub data Model {
  tower: Tower = Tower {},
  households: List<Int> = [],
  spaces: List<Space> = [],
  vacancies: List<Vacancy> = [],
  offers: List<Offer> = [],
}

pub fn Model.spaces_of(self, household: Int) -> List<Space> {
  @spaces.filter(space => space.held_by == household)
}

pub fn Model.hand_over(edit self, space_id: Int, household: Int?) {
  @spaces[space_id - 1].held_by = household
}

pub fn Model.winner(self, offer_id: Int) -> Int { @offers[offer_id - 1].eligible[0] }

pub fn Model.offered_to(self) -> List<Int> {
  @vacancies.filter_map(vacancy => vacancy.offer_id).sorted().map(id => @winner(id))
}

pub fn Model.make_offers(edit self) {
  for i in 0..@vacancies.size {
    eligible = @tower.queue().filter(household => {
      @tower.is_in_good_standing(household, @tower.today())
        and not @offered_to().has(household)
        and not @vacancies[i].declined_by.has(household)
    })

    if @vacancies[i].offer_id is not none or eligible.is_empty() { continue }
    @offers.push(Offer { then: @tower, eligible })
    @vacancies[i].offer_id = @offers.size
  }
}

// Each pair is an offer and a household.
pub fn Model.passed_over(self) -> List<(Int, Int)> {
  var named = List<(Int, Int)>()
  for i, offer in @offers {
    facts = offer.then.facts.filter(fact => not fact.is_priority())
      + @tower.facts.filter(fact => fact.is_priority())

    // A priority may be that of a resident who was themselves recorded late.
    day = offer.then.today()
    revised = Tower { ..offer.then, facts, diary: @tower.diary[..day] + offer.then.diary[day..] }
    for household in revised.queue() {
      if household == offer.eligible[0] { break }
      if offer.eligible.has(household) { named.push((i + 1, household)) }
    }
  }

  named.sorted()
}
