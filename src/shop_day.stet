// The shop's days. Nigeria is an hour ahead of UTC all year.

const ahead_of_utc = 1h

// The latest midnight in Lagos.
pub fn start_of_day(now: Moment) -> Moment {
  // It's 23:00 UTC to the microsecond, and under a day ago. A clock before 1970 is left out, since
  // no midnight comes before the first Moment.
  claim if now >= Moment.epoch() {
    result.micros().floor_mod(86_400_000_000) == 23 * 3_600_000_000
      and 0 <= now.micros() - result.micros() < 86_400_000_000
  }

  (now + ahead_of_utc).round_down(24h) - ahead_of_utc
}

expect start_of_day(Moment.epoch() + 22h + 59m) == Moment.epoch() - 1h
expect start_of_day(Moment.epoch() + 23h) == Moment.epoch() + 23h

test "a day starts at midnight exactly, though the clock counts in microseconds" {
  (midnight, tick) = (Moment.epoch() + 23h, 0.001ms)
  expect start_of_day(midnight + each(tick * 55, 9h + tick * 55, 24h - tick)) == midnight
  expect start_of_day(midnight - tick) == midnight - 24h
}
