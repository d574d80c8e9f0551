// The shop's days. Nigeria is an hour ahead of UTC all year.

const day_ms = 24 * 60 * 60 * 1_000
const offset_ms = 60 * 60 * 1_000

// The latest midnight in Lagos.
pub fn start_of_day(now: Moment) -> Moment {
  now - Duration.from_ms((now.ms() + offset_ms).floor_mod(day_ms))
}

expect start_of_day(Moment.epoch() + 22h + 59m) == Moment.epoch() - 1h
expect start_of_day(Moment.epoch() + 23h) == Moment.epoch() + 23h
