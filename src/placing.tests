import ./calendar { Crew }
import ./samples { january, january_at, panels, steady, wall, weekday_site }

fn placed_after(freed: Hour?, move_hours: Int) -> Hour {
  placing_hour(weekday_site(), FormSet { ..panels(), move_hours }, wall(), freed)
}

test "a pour waits for its date, the forms, their move and the crew" {
  expect placed_after(none, 99) == january_at(4, 8)
  expect placed_after(january_at(1, 0), 0) == january_at(4, 8)
  expect placed_after(january_at(5, 8), 0) == january_at(5, 8)
  expect placed_after(january_at(5, 9), 0) == january_at(6, 8)
  expect placed_after(january_at(5, 7), 25) == january_at(6, 8)
  expect placed_after(january_at(5, 7), 26) == january_at(7, 8)
  expect placed_after(january_at(15, 9), 0) == january_at(19, 8)
  expect placed_after(january_at(29, 9), 0) fails Refusal.after_forecast
  expect placed_after(january_at(5, 7), Int.max_value()) fails Refusal.after_forecast
}

test "nothing is placed after the forecast's last hour" {
  site = Site { forecast: steady(60.0), crew: Crew {} }
  last = Pour { ..wall(), earliest: january(31), hour: 15 }
  expect placing_hour(site, panels(), last, none) == january_at(31, 15)
  expect placing_hour(site, panels(), Pour { ..last, hour: 16 }, none) fails Refusal.after_forecast
}
