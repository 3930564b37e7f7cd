// A slow model of the rules, which keeps a diary and counts every day of it. It shares no code
// with the server.

pub type Person = Int where 0 <= it <= 3
pub const everyone: List<Person> = [0, 1, 2, 3]

pub type What = tenancy | suspension | raised | high | urgent
pub data Fact { id: Int, person: Person, what: What, first: Int, last: Int? }

pub fn Fact.covers(self, day: Int) -> Bool { @first <= day <= (@last else day) }
pub fn Fact.is_priority(self) -> Bool { @what is :raised | :high | :urgent }

// Each list has an item for each person, but `diary` has everyone's household for each day so far.
// An application is its day, and its number.
pub data Tower {
  diary: List<List<Int>> = [[1, 2, 3, 4]],
  applied: List<(Int, Int)?> = [none, none, none, none],
  applications_made: Int = 0,
  facts: List<Fact> = [],
}

pub fn Tower.today(self) -> Int { @diary.size - 1 }
pub fn Tower.home(self, person: Person) -> Int { @diary[@today()][person] }

pub fn Tower.members(self, household: Int) -> List<Person> {
  everyone.filter(person => @home(person) == household)
}

fn Tower.has(self, household: Int, what: What, day: Int) -> Bool {
  @facts.any(fact => {
    fact.what == what and fact.covers(day) and @diary[day][fact.person] == household
  })
}

pub fn Tower.is_in_good_standing(self, household: Int, day: Int) -> Bool {
  @has(household, :tenancy, day) and not @has(household, :suspension, day)
}

fn Tower.earned(self, person: Person, day: Int) -> Int {
  (since, _) = @applied[person] else return 0
  household = @diary[day][person]
  if day < since or not @is_in_good_standing(household, day) { return 0 }
  if @has(household, :urgent, day) { return 5 }
  if @has(household, :high, day) { return 3 }
  if @has(household, :raised, day) { 2 } else { 1 }
}

pub fn Tower.points(self, household: Int) -> Int {
  var total = 0
  for day in 0..@today() {
    total += (@members(household).map(person => @earned(person, day)).max() else 0)
  }

  total
}

// The waiting households, with the first at the front.
pub fn Tower.queue(self) -> List<Int> {
  rows =
    everyone.filter_map(person => (-@points(@home(person)), try @applied[person], @home(person)))
  var households = List<Int>()
  for (_, _, household) in rows.sorted() { households.push_unique(household) }
  households
}

pub fn Tower.enroll(edit self, household: Int) {
  for person in @members(household) {
    if @applied[person] is not none { continue }
    @applications_made += 1
    @applied[person] = (@today(), @applications_made)
  }
}

pub fn Tower.unlist(edit self, household: Int) {
  for person in @members(household) { @applied[person] = none }
}

pub fn Tower.rehouse(edit self, people: [Person], household: Int) {
  today = @today()
  for person in people { @diary[today][person] = household }
}

// `eligible` is in order, so the offer went to its first.
pub data Offer { then: Tower, eligible: List<Int> }
pub data Vacancy { declined_by: List<Int> = [], offer_id: Int? = none }

pub data Model {
  tower: Tower = Tower {},
  holders: List<Int> = [],
  vacancies: List<Vacancy> = [],
  offers: List<Offer> = [],
}

pub fn Model.winner(self, offer_id: Int) -> Int { @offers[offer_id - 1].eligible[0] }

pub fn Model.offered_to(self) -> List<Int> {
  @vacancies.filter_map(vacancy => vacancy.offer_id).sorted().map(id => @winner(id))
}

pub fn Model.make_offers(edit self) {
  for i in 0..@vacancies.size {
    eligible = @tower.queue().filter(household => {
      @tower.is_in_good_standing(household, @tower.today())
        and not @offered_to().has(household)
        and not @vacancies[i].declined_by.has(household)
    })

    if @vacancies[i].offer_id is not none or eligible.is_empty() { continue }
    @offers.push(Offer { then: @tower, eligible })
    @vacancies[i].offer_id = @offers.size
  }
}

// Each pair is an offer and a household.
pub fn Model.passed_over(self) -> List<(Int, Int)> {
  var named = List<(Int, Int)>()
  for i, offer in @offers {
    facts = offer.then.facts.filter(fact => not fact.is_priority())
      + @tower.facts.filter(fact => fact.is_priority())
    revised = Tower { ..offer.then, facts }
    for household in revised.queue() {
      if household == offer.eligible[0] { break }
      if offer.eligible.has(household) { named.push((i + 1, household)) }
    }
  }

  named.sorted()
}
