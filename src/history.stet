// Replays a booked pour hour by hour. The search keeps only where each cure ends.
import ./booking { Booking }
import ./calendar { Hour }
import ./job { FormSet }
import ./mix { Mix }
import ./section { Section }
import ./stripped { Stripped, no_cover }
import ./weather { Air, Forecast }

pub data Snapshot { hour: Hour, outside: Air, section: Section }

// Each hour from placing through release.
pub fn in_forms(forecast: Forecast, forms: FormSet, booking: Booking) -> List<Snapshot> {
  require forecast.first_hour() <= booking.placed, booking.release.hour <= forecast.last_hour()

  // The hourly sheet and the warnings show the same cure that the release was decided on.
  claim if booking.placed <= booking.release.hour {
    result.size == booking.release.hour - booking.placed + 1
  }

  claim every index, snapshot in result {
    snapshot.hour == booking.placed + index
      and identical(snapshot.section, booking.state_at(forecast, forms, snapshot.hour))
  }

  setup = booking.setup(forms)
  var section = setup.fresh_section(), snapshots = List<Snapshot>()
  for hour in booking.placed..=booking.release.hour {
    invariant snapshots.size == hour - booking.placed
    invariant identical(section, booking.state_at(forecast, forms, hour - 1))

    if hour > booking.placed { _ = setup.advance(edit section, forecast, hour - 1) }
    snapshots.push(Snapshot { hour, outside: forecast.air_at(hour), section })
  }

  snapshots
}

// Each hour from placing through the bare hour.
pub fn covered(forecast: Forecast, forms: FormSet, booking: Booking) -> List<Snapshot> {
  claim if booking.is_in_order() and booking.bare.hour <= forecast.last_hour() {
    result.size == booking.bare.hour - booking.placed + 1
  }

  claim if booking.placed <= booking.release.hour {
    every index, snapshot in result {
      snapshot.hour == booking.placed + index
        and identical(snapshot.section, booking.course_at(forecast, forms, snapshot.hour))
    }
  }

  formed = in_forms(forecast, forms, booking)
  wrap = booking.treatment.wrap else return formed
  (mix, hours) = (booking.treatment.properties(), booking.bare.hour - booking.release.hour)
  formed + out_of_forms(forecast, booking.release.stripped(), mix, wrap.r_value, hours)
}

// What this pour has become by `hour`, if it has stood in the weather since its bare hour.
pub spec fn bare_state_at(forecast: Forecast, booking: Booking, hour: Int) -> Section {
  booking.bare.state_at(forecast, booking.treatment.properties(), 0.0, hour)
}

// The hours after the bare hour with both faces open to the air, as far as the forecast goes.
pub fn left_bare(forecast: Forecast, booking: Booking, hours: Size) -> List<Snapshot> {
  require forecast.first_hour() <= booking.bare.hour

  claim result.size == max(0, min(hours, forecast.last_hour() - booking.bare.hour))
  claim every index, snapshot in result {
    snapshot.hour == booking.bare.hour + 1 + index
      and identical(snapshot.section, bare_state_at(forecast, booking, snapshot.hour))
  }

  out_of_forms(forecast, booking.bare, booking.treatment.properties(), no_cover, hours)
}

fn out_of_forms(
  forecast: Forecast,
  since: Stripped,
  mix: Mix,
  cover_r: F64,
  hours: Size,
) -> List<Snapshot> {
  require forecast.first_hour() <= since.hour

  claim result.size == max(0, min(hours, forecast.last_hour() - since.hour))
  claim every index, snapshot in result {
    snapshot.hour == since.hour + 1 + index
      and identical(snapshot.section, since.state_at(forecast, mix, cover_r, snapshot.hour))
  }

  var section = since.section, snapshots = List<Snapshot>()
  for start in since.hour..min(since.hour + hours, forecast.last_hour()) {
    invariant identical(section, since.state_at(forecast, mix, cover_r, start))

    stripped.advance(edit section, mix, forecast.air_at(start), cover_r)
    snapshots.push(Snapshot { hour: start + 1, outside: forecast.air_at(start + 1), section })
  }

  snapshots
}
