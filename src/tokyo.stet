// The salon's calendar.
import time

// Japan has no daylight saving time, so its offset is fixed.
pub fn date(moment: Moment) -> time.Date { time.date(moment + 9h) }

test "the day changes at midnight in Tokyo" {
  midnight = time.parse("2027-03-01T15:00:00Z") else panic("that's a moment")
  expect "{date(midnight - 1ms)}" == "2027-03-01"
  expect "{date(midnight)}" == "2027-03-02"
}
