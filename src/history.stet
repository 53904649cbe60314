// Replays a booked pour hour by hour. The search keeps only where each cure ends.
import ./calendar { Hour }
import ./job { FormSet }
import ./rotation { Booking }
import ./section { Section }
import ./stripped { Stripped, no_cover }
import ./weather { Air, Forecast }

pub data Snapshot { hour: Hour, outside: Air, section: Section }

// Each hour from placing through release.
pub fn in_forms(forecast: Forecast, forms: FormSet, booking: Booking) -> List<Snapshot> {
  require forecast.first_hour() <= booking.placed, booking.release.hour <= forecast.last_hour()

  // The hourly sheet and the warnings show the same cure that the release was decided on.
  claim if booking.placed <= booking.release.hour {
    result.size == booking.release.hour - booking.placed + 1
  }

  claim every index, snapshot in result {
    snapshot.hour == booking.placed + index
      and identical(snapshot.section, booking.state_at(forecast, forms, snapshot.hour))
  }

  setup = booking.setup(forms)
  var section = setup.fresh_section(), snapshots = List<Snapshot>()
  for hour in booking.placed..=booking.release.hour {
    invariant snapshots.size == hour - booking.placed
    invariant identical(section, booking.state_at(forecast, forms, hour - 1))

    if hour > booking.placed { _ = setup.advance(edit section, forecast, hour - 1) }
    snapshots.push(Snapshot { hour, outside: forecast.air_at(hour), section })
  }

  snapshots
}

// What this pour has become by `hour`, if it has stood bare in the weather since its release.
pub spec fn bare_state_at(forecast: Forecast, booking: Booking, hour: Int) -> Section {
  bare = Stripped { hour: booking.release.hour, section: booking.release.section }
  bare.state_at(forecast, booking.treatment.properties(), 0.0, hour)
}

// The hours after release with both faces open to the air, as far as the forecast goes.
pub fn left_bare(forecast: Forecast, booking: Booking, hours: Size) -> List<Snapshot> {
  require forecast.first_hour() <= booking.release.hour

  claim result.size == max(0, min(hours, forecast.last_hour() - booking.release.hour))
  claim every index, snapshot in result {
    snapshot.hour == booking.release.hour + 1 + index
      and identical(snapshot.section, bare_state_at(forecast, booking, snapshot.hour))
  }

  released = booking.release.hour
  var section = booking.release.section, snapshots = List<Snapshot>()
  for start in released..min(released + hours, forecast.last_hour()) {
    invariant identical(section, bare_state_at(forecast, booking, start))

    stripped.advance(edit section, booking.treatment.properties(), forecast.air_at(start), no_cover)
    snapshots.push(Snapshot { hour: start + 1, outside: forecast.air_at(start + 1), section })
  }

  snapshots
}
