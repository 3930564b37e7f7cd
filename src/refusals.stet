// Which of a household's refusals count on a day, and whether it rests.
import ./points { Day }

const days_counted = 365
const spaces_to_rest = 3

// A decline or a lapse.
pub data Refusal { space_id: Int, day: Day }

pub fn Refusal.counts_on(self, day: Int) -> Bool {
  claim result == (@day <= day <= @day + 364)

  @day <= day < @day + days_counted
}

pub fn spaces_refused(refusals: [Refusal], day: Int) -> Set<Int> {
  claim every space_id: Int {
    result.has(space_id)
      == any refusal in refusals { refusal.space_id == space_id and refusal.counts_on(day) }
  }

  var spaces = Set<Int>()
  for refusal in refusals {
    if refusal.counts_on(day) { spaces.add(refusal.space_id) }
  }

  spaces
}

// Says who has to rest, without the code's constants or its way of counting.
pub spec fn has_three_spaces(refusals: [Refusal], day: Int) -> Bool {
  any a in refusals {
    any b in refusals {
      any c in refusals {
        a.space_id != b.space_id
          and a.space_id != c.space_id
          and b.space_id != c.space_id
          and a.day <= day <= a.day + 364
          and b.day <= day <= b.day + 364
          and c.day <= day <= c.day + 364
      }
    }
  }
}

pub fn is_resting(refusals: [Refusal], day: Int) -> Bool {
  claim result == has_three_spaces(refusals, day)

  spaces = spaces_refused(refusals, day)
  spec ids = spaces.keys()
  prove if ids.size >= 3 {
    spaces.has(ids[0])
      and spaces.has(ids[1])
      and spaces.has(ids[2])
      and ids[0] != ids[1]
      and ids[0] != ids[2]
      and ids[1] != ids[2]
  }

  prove every refusal in refusals {
    if refusal.counts_on(day) { ids.has(refusal.space_id) }
  }

  spaces.size >= spaces_to_rest
}

// The first day on which the household will no longer rest, if it does today.
pub fn rest_ends_before(refusals: [Refusal], today: Day) -> Day? {
  claim (result is not none) == is_resting(refusals, today)
  claim if result is some(end) {
    today < end
      and not is_resting(refusals, end)
      and every day in today..end { is_resting(refusals, day) }
  }

  var end = today
  while is_resting(refusals, end) { end += 1 }
  if end == today { none } else { end }
}
