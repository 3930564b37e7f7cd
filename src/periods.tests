// For the tests that work out points and rankings without a server.
import ./points { Day, Effect, Period, Span }

pub fn during(start: Day, end: Day?, effect: Effect) -> Period {
  Period { days: Span { start, end }, effect }
}
