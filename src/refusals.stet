// Which of a household's refusals count on a day.
import ./points { Day }

const days_counted = 365

// A decline or a lapse.
pub data Refusal { space_id: Int, day: Day }

pub fn Refusal.counts_on(self, day: Int) -> Bool {
  claim result == (@day <= day <= @day + 364)

  @day <= day < @day + days_counted
}

pub fn spaces_refused(refusals: [Refusal], day: Int) -> Set<Int> {
  claim every space_id: Int {
    result.has(space_id)
      == any refusal in refusals { refusal.space_id == space_id and refusal.counts_on(day) }
  }

  var spaces = Set<Int>()
  for refusal in refusals {
    if refusal.counts_on(day) { spaces.add(refusal.space_id) }
  }

  spaces
}
