import ./periods { during }
import ./points { Span }

// A tenant since day 0.
fn applicant(id: Int, applied_on: Day, others: [Period] = []) -> Candidate {
  periods: List<Period> = [during(0, none, :tenancy)] + others
  Candidate {
    household_id: id,
    applied: Applied { day: applied_on, application_id: id, turn: id },
    history: [Stretch { household_id: id, days: Span { start: applied_on }, periods }],
    periods,
    has_offer: false,
  }
}

fn first_on(today: Day, candidates: [Candidate]) -> Int? {
  rank(candidates, today).first?.household_id
}

test "a priority overtakes a longer wait on the day after they tie" {
  candidates = [applicant(1, 10, [during(10, none, :priority(:raised))]), applicant(2, 0)]
  expect first_on(19, candidates) == 2
  expect first_on(20, candidates) == 2
  expect first_on(21, candidates) == 1
}

test "of two applications on one day, the first wins" {
  expect first_on(each(5, 50), [applicant(2, 5), applicant(1, 5)]) == 1
}

const three_refusals = List.filled_by(3, space_id => Refusal { space_id, day: 20 })

test "a barred household keeps its place, but isn't first" {
  (barred, bar) = each(
    (applicant(1, 0, [during(20, 21, :suspension)]), Bar.suspended),
    (Candidate { ..applicant(1, 0), periods: [during(0, 20, :tenancy)] }, Bar.no_tenancy),
    (Candidate { ..applicant(1, 0), has_offer: true }, Bar.has_offer),
    (Candidate { ..applicant(1, 0), has_refused_vacancy: true }, Bar.declined),
    (Candidate { ..applicant(1, 0), refusals: three_refusals }, Bar.resting),
    (
      Candidate { ..applicant(1, 0, [during(20, 21, :suspension)]), refusals: three_refusals },
      Bar.suspended,
    ),
  )
  ranked = rank([applicant(2, 10), barred], 20)
  expect ranked.standings[0].bar == bar and ranked.first?.household_id == 2
  expect first_on(20, [barred]) is none
}

expect first_on(20, []) is none
