// Dates, as they are at the block.
import error
import settings
import time { Date }
import zone { Zone }
import ./points { Span }

pub fn today() -> Date { settings.Given<Zone>.get().to_local(Clock.now()).date }

// A date in a request. An earlier year can only be a slip, such as 0027 for 2027.
pub type GivenDate = Date where it.year >= 1900

pub fn check_not_future(field: Str, date: Date) {
  if date > today() {
    fail error.with_field(error.bad_request("that date is in the future"), field)
  }
}

pub fn span(starts_on: Date, ends_before: Date?) -> Span {
  Span { start: starts_on.day_number(), end: ends_before.map(date => date.day_number()) }
}
