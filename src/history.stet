// Replays a booked pour hour by hour. The search keeps only where each cure ends.
import ./calendar { Hour }
import ./cure { Setup }
import ./job { FormSet }
import ./rotation { Booking }
import ./section { Section }
import ./weather { Air, Forecast }

pub data Snapshot { hour: Hour, outside: Air, section: Section }

// Each hour from placing through release.
pub fn in_forms(forecast: Forecast, forms: FormSet, booking: Booking) -> List<Snapshot> {
  require forecast.first_hour() <= booking.placed, booking.release.hour <= forecast.last_hour()

  setup = Setup { pour: booking.pour, forms, treatment: booking.treatment }
  var section = setup.fresh_section(), snapshots = List<Snapshot>()
  for hour in booking.placed..=booking.release.hour {
    if hour > booking.placed { _ = setup.advance(edit section, forecast, hour - 1) }
    snapshots.push(Snapshot { hour, outside: forecast.air_at(hour), section })
  }

  snapshots
}
