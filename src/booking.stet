// One pour's place in a plan, and the course that its concrete takes.
import ./bill { Bill, WholeDays }
import ./calendar { Hour }
import ./cure { Release, Setup, Site }
import ./job { FormSet, Pour, Price, Treatment }
import ./section { Section }
import ./stripped { Stripped }
import ./weather { Forecast }
import ./wrapping

pub data Booking {
  pour: Pour,
  treatment: Treatment,
  placed: Hour,
  release: Release,
  bare: Stripped,
  rent_days: WholeDays,
  trip: Price?,  // if the set came back from the yard for this pour
  bill: Bill,
}

pub fn Booking.setup(self, forms: FormSet) -> Setup {
  Setup { pour: @pour, forms, treatment: @treatment }
}

// It's placed, released and bared in that order, and only a wrap parts the last two.
pub fn Booking.is_in_order(self) -> Bool {
  @placed <= @release.hour <= @bare.hour
    and (@treatment.wrap is not none or @bare.hour == @release.hour)
}

pub spec fn Booking.state_at(self, forecast: Forecast, forms: FormSet, hour: Int) -> Section {
  @setup(forms).state_at(forecast, @placed, hour)
}

// The pour at any hour: in its forms, then in any wrap, and then bare.
pub spec fn Booking.course_at(self, forecast: Forecast, forms: FormSet, hour: Int) -> Section {
  if hour <= @release.hour { return @state_at(forecast, forms, hour) }
  if hour <= @bare.hour {
    return wrapping.state_at(forecast, @setup(forms), @release, hour)
  }

  @bare.state_at(forecast, @treatment.properties(), 0.0, hour)
}

pub spec fn Booking.records_its_cure(self, site: Site, forms: FormSet) -> Bool {
  site.forecast.first_hour() <= @placed
    and @release.hour <= site.forecast.last_hour()
    and identical(@release.section, @state_at(site.forecast, forms, @release.hour))
}

pub spec fn Booking.is_never_harmed(self, forecast: Forecast, forms: FormSet) -> Bool {
  @bare.hour + 168 <= forecast.last_hour() and every hour in @placed..=@bare.hour + 168 {
    cure.is_unharmed(@course_at(forecast, forms, hour), @treatment.properties(), @pour)
  }
}

// When the forms came off the last of these.
pub spec fn freed_by(bookings: [Booking]) -> Hour? { bookings.last()?.release.hour }
