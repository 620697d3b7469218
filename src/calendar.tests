import ./helpers { date }

fn two_years() -> Calendar {
  var calendar = Calendar.new()
  calendar.add_target(date("2025-01-01"), Target { through: date("2025-12-31"), amount: 100 })
  calendar.add_target(date("2025-01-01"), Target { through: date("2026-12-31"), amount: 200 })
  calendar
}

test "a period includes its last day, and one more follows the last target" {
  calendar = two_years()
  days = ["2025-01-01", "2025-12-31", "2026-01-01", "2026-12-31", "2027-01-01", "9999-12-31"]
  expect days.map(day => calendar.period_on(date(day))) == [0, 0, 1, 1, 2, 2]
  expect calendar.quotas() == [100, 200, 0]
}

test "a target can't overlap another, or be set once its period is over" {
  var calendar = two_years()
  expect calendar.add_target(date("2025-06-01"), Target {
    through: date("2026-12-31"),
    amount: 1,
  }) fails :target_overlaps(_)

  half_year = Target { through: date("2027-06-30"), amount: 1 }
  expect calendar.add_target(date("2027-07-01"), half_year) fails :target_in_the_past
  calendar.add_target(date("2027-06-30"), half_year)
  expect calendar.period_on(date("2027-07-01")) == 3
}
