// Decides when a pour is placed. `freed` is when its forms came off their previous pour, if any.
import ./calendar { Day, Hour, day_of }
import ./cure { Refusal, Site }
import ./job { FormSet, Pour }

spec fn may_place(site: Site, forms: FormSet, pour: Pour, freed: Hour?, day: Day) -> Bool {
  pour.earliest.day_number() <= day
    and day * 24 + pour.hour <= site.forecast.last_hour()
    and site.crew.works_on(day)
    and (freed is not some(hour) or hour + forms.move_hours <= day * 24 + pour.hour)
}

pub spec fn is_first_chance(
  site: Site,
  forms: FormSet,
  pour: Pour,
  freed: Hour?,
  placed: Hour,
) -> Bool {
  placed == day_of(placed) * 24 + pour.hour
    and may_place(site, forms, pour, freed, day_of(placed))
    and every day: Day {
      day >= day_of(placed) or not may_place(site, forms, pour, freed, day)
    }
}

// A pour is placed at its own hour, on the first working day that it and the forms are both ready.
pub fn placing_hour(site: Site, forms: FormSet, pour: Pour, freed: Hour?) -> Hour {
  claim if succeeds and freed is some(hour) { hour + forms.move_hours <= result }
  claim if succeeds { is_first_chance(site, forms, pour, freed, result) }
  claim if fails {
    every day: Day { not may_place(site, forms, pour, freed, day) }
  }

  earliest = pour.earliest.day_number()
  first_day = if freed is some(hour) { max(earliest, day_of(hour)) } else { earliest }
  for day in first_day..=site.forecast.last_day {
    placed = calendar.hour_on(day, pour.hour)
    if placed > site.forecast.last_hour() { break }
    is_moving = freed is some(hour) and placed - hour < forms.move_hours
    if not is_moving and site.crew.works_on(day) { return placed }
  }

  fail Refusal.after_forecast
}
