// The salon's calendar.
import calls
import time

// Japan has no daylight saving time, so its offset is fixed.
pub fn date(moment: Moment) -> time.Date { time.date(moment + 9h) }

pub fn check_has_come(done_on: time.Date, now: Moment) {
  if done_on > date(now) {
    fail calls.invalid("That day hasn't come yet.", field: "done_on")
  }
}

// For a refusal's message.
pub fn in_words(day: time.Date) -> Text { "{time.month_names[day.month - 1]} {day.day}" }

test "the day changes at midnight in Tokyo" {
  midnight = time.parse("2027-03-01T15:00:00Z") else panic("that's a moment")
  expect "{date(midnight - 1ms)}" == "2027-03-01"
  expect "{date(midnight)}" == "2027-03-02"
}
