// Follows one pour through the forecast, and decides when its forms may come off.
import ./calendar { Crew, Hour }
import ./job { FormSet, Heater, Pour, Treatment, WholeHours }
import ./mix { Mix }
import ./section { Exposure, Layers, Section }
import ./stripped { Stripped, no_cover }
import ./weather { Forecast }

// ACI 306 finds that concrete of this strength survives being frozen.
const frost_proof_psi = 500.0

pub const hours_watched_bare = 7 * 24

pub data Site { forecast: Forecast, crew: Crew }

// A pour in its forms, under one treatment.
pub data Setup { pour: read Pour, forms: read FormSet, treatment: read Treatment }

// The hour that the forms come off, and the state of the concrete then. `fuel_hours` is what each
// heater burned, in hours at full fire.
pub data Release { hour: Hour, section: Section, fuel_hours: WholeHours }

pub fn Release.stripped(self) -> Stripped { Stripped { hour: @hour, section: @section } }

pub type Refusal =
  | weak_mix
  | freezes
  | passes_gap
  | before_forecast
  | after_forecast
  | still_in_forms
  | no_safe_week(in_forms_until: Hour)

pub table Refusal.reason(self) -> Str {
  :weak_mix        => "the lab curve never reaches the required strength"
  :freezes         => "freezes before it has 500 psi"
  :passes_gap      => "passes its gap while covered"
  :before_forecast => "would be placed before the forecast begins, at 05:00 on its first day"
  :after_forecast  => "can't be placed before the forecast ends"
  :still_in_forms  => "is still in its forms when the forecast ends"
  :no_safe_week(_) => "has no safe bare week in the forecast"
}

pub spec fn every_layer_is_strong(section: Section, mix: Mix, pour: Pour) -> Bool {
  every age in section.lab_hours { mix.psi_at(age) >= pour.required_psi }
}

fn is_strong(section: Section, mix: Mix, pour: Pour) -> Bool {
  section.lab_hours.all(age => mix.psi_at(age) >= pour.required_psi)
}

// The gap is judged over three spans, and each name ends with its own:
// - `at_moment` is one set of temperatures.
// - `all_hour` is a whole hour, and the three quarter hours before it.
// - `all_stay` is every such hour that a pour spends in its forms.
//
// Claims use the `is_within_gap` functions. The code calls the `meets_gap_limit` ones, each of
// which is proved equal to the spec for its span.
pub spec fn is_within_gap_at_moment(temperatures: Layers, pour: Pour) -> Bool {
  every core in temperatures {
    every surface in temperatures { core - surface <= pour.max_gap_f }
  }
}

// Every pair of layers is compared, since a deck's warmest layer isn't its middle one, and a
// heated surface can be warmer than the core.
fn meets_gap_limit_at_moment(temperatures: Layers, pour: Pour) -> Bool {
  claim result == is_within_gap_at_moment(temperatures, pour)

  // This runs at every step of a protected pour, and counting is faster than a second `all`.
  temperatures.all(a => temperatures.count(b => a - b <= pour.max_gap_f) == temperatures.size)
}

pub spec fn is_within_gap_all_hour(section: Section, pour: Pour) -> Bool {
  is_within_gap_at_moment(section.temperatures, pour)
    and every temperatures in section.between_hours { is_within_gap_at_moment(temperatures, pour) }
}

// Anything that watches the gap over time needs this, since a gap can open and close within the
// hour.
pub fn meets_gap_limit_all_hour(section: Section, pour: Pour) -> Bool {
  claim result == is_within_gap_all_hour(section, pour)

  meets_gap_limit_at_moment(section.temperatures, pour)
    and section.between_hours.all(temperatures => meets_gap_limit_at_moment(temperatures, pour))
}

// The limits are written out again, so that a slip in a constant can't change this too.
pub spec fn freezes_while_fresh(section: Section, mix: Mix) -> Bool {
  any layer, temperature in section.temperatures {
    temperature < 32.0 and mix.psi_at(section.lab_hours[layer]) < 500.0
  }
}

pub fn is_frost_damaged(section: Section, properties: Mix) -> Bool {
  claim result == freezes_while_fresh(section, properties)

  for layer, temperature in section.temperatures {
    if temperature < mix.freezing_f
        and properties.psi_at(section.lab_hours[layer]) < frost_proof_psi {
      return true
    }
  }

  false
}

pub spec fn is_unharmed(section: Section, mix: Mix, pour: Pour) -> Bool {
  is_within_gap_all_hour(section, pour) and not freezes_while_fresh(section, mix)
}

pub fn Setup.fresh_section(self) -> Section { Section(F64(@pour.thickness_in), @pour.placed_f) }

// With no wrap to go into, a protected pour has only its forms to wait in.
fn Setup.waits_in_forms(self) -> Bool { @pour.protect and @treatment.wrap is none }

// A heater can't cool, or give more than its full fire.
fn warming(heater: Heater, outside_f: F64) -> F64 {
  (heater.thermostat_f - outside_f).clamp(0.0, heater.max_rise_f)
}

// Steps the section through the hour that begins at `hour`. Returns the degrees by which the
// heaters warmed the air.
pub fn Setup.advance(self, edit section: Section, forecast: Forecast, hour: Hour) -> F64 {
  proved require forecast.first_hour() <= hour <= forecast.last_hour()

  air = forecast.air_at(hour)
  (rise_f, wind_mph) = match @treatment.heater {
    some(heater) => (warming(heater, air.temperature_f), 0.0)  // Its enclosure stops the wind.
    none => (0.0, air.wind_mph)
  }

  blanket_r: F64 = @treatment.blanket?.r_value else 0.0
  formed = Exposure(air.temperature_f + rise_f, wind_mph, @forms.r_value + blanket_r)
  other_face = match @pour.shape {
    :wall => formed
    :deck => Exposure(air.temperature_f + rise_f, wind_mph, blanket_r)
  }

  section.advance_hour(@treatment.properties(), other_face, formed)
  rise_f
}

// This is `advance` in the form that a claim can call.
fn Setup.an_hour_later(self, section: Section, forecast: Forecast, hour: Hour) -> Section {
  proved require forecast.first_hour() <= hour <= forecast.last_hour()

  var later = copy section
  _ = @advance(edit later, forecast, hour)
  later
}

// What this pour has become by `hour`, if it was placed fresh at `placed` and has had the weather
// of each hour since.
pub spec fn Setup.state_at(self, forecast: Forecast, placed: Int, hour: Int) -> Section {
  decreases hour - placed

  if not (forecast.first_hour() <= placed < hour <= forecast.last_hour()) {
    return @fresh_section()
  }

  @an_hour_later(@state_at(forecast, placed, hour - 1), forecast, hour - 1)
}

pub spec fn Setup.escapes_frost(self, forecast: Forecast, placed: Int, through: Int) -> Bool {
  every hour in placed..=through {
    not freezes_while_fresh(@state_at(forecast, placed, hour), @treatment.properties())
  }
}

// The code judges a stay an hour at a time, in `check_covered`.
pub spec fn Setup.is_within_gap_all_stay(
  self,
  forecast: Forecast,
  placed: Int,
  through: Int,
) -> Bool {
  every hour in placed..=through {
    is_within_gap_all_hour(@state_at(forecast, placed, hour), @pour)
  }
}

// The hours are written out again, so that a slip in the constant can't change this too.
pub spec fn Setup.has_safe_week(self, forecast: Forecast, bare: Stripped) -> Bool {
  properties = @treatment.properties()
  bare.hour + 168 <= forecast.last_hour() and every hour in bare.hour + 1..=bare.hour + 168 {
    is_unharmed(bare.state_at(forecast, properties, 0.0, hour), properties, @pour)
  }
}

pub fn has_week_after(forecast: Forecast, hour: Hour) -> Bool {
  hour + hours_watched_bare <= forecast.last_hour()
}

// Tries the next week bare, and stops at the first harm.
pub fn Setup.is_safe_to_bare(self, forecast: Forecast, bare: Stripped) -> Bool {
  proved require forecast.first_hour() <= bare.hour and has_week_after(forecast, bare.hour)

  claim result == @has_safe_week(forecast, bare)

  properties = @treatment.properties()
  var section = copy bare.section
  for start in bare.hour..bare.hour + hours_watched_bare {
    // The section follows the bare pour.
    invariant identical(section, bare.state_at(forecast, properties, 0.0, start))

    // It has come to no harm so far.
    invariant every hour in bare.hour + 1..=start {
      is_unharmed(bare.state_at(forecast, properties, 0.0, hour), properties, @pour)
    }

    stripped.advance(edit section, properties, forecast.air_at(start), no_cover)
    prove identical(section, bare.state_at(forecast, properties, 0.0, start + 1))
    if is_frost_damaged(section, properties) or not meets_gap_limit_all_hour(section, @pour) {
      return false
    }
  }

  true
}

// The concrete is ready at this hour, and the crew is there to strip it.
spec fn Setup.is_ready(self, site: Site, placed: Int, hour: Int) -> Bool {
  section = @state_at(site.forecast, placed, hour)
  site.forecast.first_hour() <= placed < hour <= site.forecast.last_hour()
    and every_layer_is_strong(section, @treatment.properties(), @pour)
    and is_within_gap_at_moment(section.temperatures, @pour)
    and site.crew.can_strip_at(hour)
}

pub spec fn Setup.may_release(self, site: Site, placed: Int, hour: Int) -> Bool {
  if not @is_ready(site, placed, hour) { return false }
  if not @pour.protect or @treatment.wrap is not none { return true }
  section = @state_at(site.forecast, placed, hour)
  @has_safe_week(site.forecast, Stripped { hour, section })
}

pub spec fn Setup.must_stay(self, site: Site, placed: Int, through: Int) -> Bool {
  every hour in placed..=through { not @may_release(site, placed, hour) }
}

// The reason that's given for ruling a treatment out is true.
spec fn Setup.deserves(self, refusal: Refusal, site: Site, placed: Int) -> Bool {
  last_hour = site.forecast.last_hour()
  match refusal {
    :weak_mix => every tested in @treatment.properties().strength {
      tested.psi < @pour.required_psi
    }
    :freezes => any hour in placed..=last_hour {
      @must_stay(site, placed, hour - 1)
        and freezes_while_fresh(@state_at(site.forecast, placed, hour), @treatment.properties())
    }
    :passes_gap => @pour.protect and any hour in placed..=last_hour {
      @must_stay(site, placed, hour - 1)
        and not is_within_gap_all_hour(@state_at(site.forecast, placed, hour), @pour)
    }
    :before_forecast => placed < site.forecast.first_hour()
    :after_forecast => false
    :still_in_forms => @must_stay(site, placed, last_hour)
    :no_safe_week(hour) => @pour.protect
      and @treatment.wrap is none
      and @is_ready(site, placed, hour)
      and hour + 168 > last_hour
      and @must_stay(site, placed, hour - 1)
  }
}

// Adding up an hour at a time leaves a rounding error, far smaller than this, which mustn't be
// billed as the start of another hour.
const negligible_fuel_hours = 1e-6

// Fuel is paid for in whole hours.
fn fuel_hours(heater: Heater?, degree_hours: F64) -> WholeHours {
  lit = heater else return 0
  (degree_hours / lit.max_rise_f - negligible_fuel_hours).ceil().to_int()
    else panic("a heater burns an hour each hour at most")
}

// Rules out a treatment that has let the covered concrete come to harm. Frost at this hour is named
// ahead of any gap since the previous one.
pub fn Setup.check_covered(self, section: Section) {
  if is_frost_damaged(section, @treatment.properties()) { fail Refusal.freezes }
  if @pour.protect and not meets_gap_limit_all_hour(section, @pour) { fail Refusal.passes_gap }
}

// Finds the first hour at which the concrete is ready and the crew is there to strip it. A
// protected pour with no wrap also waits until it's safe to bare.
pub fn release(site: Site, setup: Setup, placed: Hour) -> Release {
  claim if succeeds {
    identical(result.section, setup.state_at(site.forecast, placed, result.hour))
  }

  claim if succeeds {
    every_layer_is_strong(result.section, setup.treatment.properties(), setup.pour)
  }

  claim if succeeds {
    is_within_gap_at_moment(result.section.temperatures, setup.pour)
  }

  claim if succeeds { setup.escapes_frost(site.forecast, placed, result.hour) }
  claim if succeeds and setup.pour.protect {
    setup.is_within_gap_all_stay(site.forecast, placed, result.hour)
  }

  claim if succeeds {
    site.forecast.first_hour() <= placed < result.hour <= site.forecast.last_hour()
  }

  // No rent is paid for waiting longer than the rules ask, and no treatment is ruled out wrongly.
  claim if succeeds {
    setup.may_release(site, placed, result.hour) and setup.must_stay(site, placed, result.hour - 1)
  }

  claim if fails refusal { setup.deserves(refusal, site, placed) }

  properties = setup.treatment.properties()
  if placed < site.forecast.first_hour() { fail Refusal.before_forecast }
  if properties.strength.all(tested => tested.psi < setup.pour.required_psi) {
    fail Refusal.weak_mix
  }

  var section = setup.fresh_section(), degree_hours = 0.0
  for start in placed..site.forecast.last_hour() {
    invariant identical(section, setup.state_at(site.forecast, placed, start))
    invariant setup.escapes_frost(site.forecast, placed, start)
    invariant not setup.pour.protect or setup.is_within_gap_all_stay(site.forecast, placed, start)
    invariant setup.must_stay(site, placed, start)

    degree_hours += setup.advance(edit section, site.forecast, start)
    hour = start + 1
    setup.check_covered(section)
    is_ready = is_strong(section, properties, setup.pour)
      and meets_gap_limit_at_moment(section.temperatures, setup.pour)
      and site.crew.can_strip_at(hour)
    if not is_ready { continue }
    if setup.waits_in_forms() {
      if not has_week_after(site.forecast, hour) { fail Refusal.no_safe_week(hour) }
      if not setup.is_safe_to_bare(site.forecast, Stripped { hour, section }) { continue }
    }

    return Release { hour, section, fuel_hours: fuel_hours(setup.treatment.heater, degree_hours) }
  }

  fail Refusal.still_in_forms
}
