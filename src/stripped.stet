// Follows a pour after its forms are off.
import ./calendar { Hour }
import ./mix { Mix }
import ./section { Exposure, Section }
import ./weather { Air, Forecast }

// The concrete at an hour when its forms, or its wrap, come off.
pub data Stripped { hour: Hour, section: Section }

pub const no_cover = 0.0

// Steps the section through one hour, with both faces in the wind under only this R-value.
pub fn advance(edit section: Section, mix: Mix, air: Air, cover_r: F64) {
  face = Exposure(air.temperature_f, air.wind_mph, cover_r)
  section.advance_hour(mix, face, face)
}

// This is `advance` in the form that a claim can call.
fn an_hour_later(section: Section, mix: Mix, air: Air, cover_r: F64) -> Section {
  var later = copy section
  advance(edit later, mix, air, cover_r)
  later
}

// What the concrete has become by `hour`, if it has stood in the weather under this cover since.
pub spec fn Stripped.state_at(
  self,
  forecast: Forecast,
  mix: Mix,
  cover_r: F64,
  hour: Int,
) -> Section {
  decreases hour - @hour

  if not (forecast.first_hour() <= @hour < hour <= forecast.last_hour()) { return @section }
  earlier = @state_at(forecast, mix, cover_r, hour - 1)
  an_hour_later(earlier, mix, forecast.air_at(hour - 1), cover_r)
}
