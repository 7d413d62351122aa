// A crop year runs from July 1 to June 30, in UTC, and is named for the year that it begins in.
import time { Date }

pub type CropYear = Int where 2000 <= it <= 2100

const first_month = 7
const seeding_month = 4

pub fn start_of(year: CropYear) -> Moment {
  (Date.of(year, first_month, 1) else panic("every year has a July 1")).start_of_day()
}

pub fn at(moment: Moment) -> CropYear? {
  date = time.date(moment)
  CropYear.of(if date.month >= first_month { date.year } else { date.year - 1 })
}

// The crop year that's about to begin, if its crop may already be in the ground.
pub fn seeded_at(moment: Moment) -> CropYear? {
  date = time.date(moment)
  if seeding_month <= date.month < first_month { CropYear.of(date.year) } else { none }
}

expect "{start_of(2026)}".starts_with("2026-07-01T00:00:00")
expect at(start_of(2026)) == 2026 and at(start_of(2026) - 1ms) == 2025
expect at(start_of(2000) - 1ms) is none
