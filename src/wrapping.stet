// Follows a released pour in its wrap, and decides when that may come off.
import ./cure { Refusal, Release, Setup, Site }
import ./section { Section }
import ./stripped { Stripped }
import ./weather { Forecast }

// What this pour has become by `hour`, if it has been in its wrap since its release.
pub spec fn state_at(forecast: Forecast, setup: Setup, release: Release, hour: Int) -> Section {
  wrap_r: F64 = setup.treatment.wrap?.r_value else 0.0
  wrapped = Stripped { hour: release.hour, section: release.section }
  wrapped.state_at(forecast, setup.treatment.properties(), wrap_r, hour)
}

pub spec fn escapes_harm(forecast: Forecast, setup: Setup, release: Release, through: Int) -> Bool {
  every hour in release.hour + 1..=through {
    section = state_at(forecast, setup, release, hour)
    cure.is_unharmed(section, setup.treatment.properties(), setup.pour)
  }
}

spec fn may_unwrap(site: Site, setup: Setup, release: Release, hour: Int) -> Bool {
  section = state_at(site.forecast, setup, release, hour)
  release.hour < hour <= site.forecast.last_hour()
    and site.crew.can_strip_at(hour)
    and setup.has_safe_week(site.forecast, Stripped { hour, section })
}

spec fn must_stay(site: Site, setup: Setup, release: Release, through: Int) -> Bool {
  every hour in release.hour..=through { not may_unwrap(site, setup, release, hour) }
}

// A pour is bare at its release, or if it has a wrap, at the first hour that this may come off.
pub spec fn is_bared_at(site: Site, setup: Setup, release: Release, bare: Stripped) -> Bool {
  identical(bare.section, state_at(site.forecast, setup, release, bare.hour))
    and if setup.treatment.wrap is none {
      bare.hour == release.hour
    } else {
      may_unwrap(site, setup, release, bare.hour) and must_stay(site, setup, release, bare.hour - 1)
    }
}

// The reason that's given for ruling a wrap out is true.
spec fn is_deserved(refusal: Refusal, site: Site, setup: Setup, release: Release) -> Bool {
  (forecast, last_hour) = (site.forecast, site.forecast.last_hour())
  match refusal {
    :freezes => any hour in release.hour..=last_hour {
      must_stay(site, setup, release, hour - 1)
        and cure.freezes_while_fresh(
          state_at(forecast, setup, release, hour),
          setup.treatment.properties(),
        )
    }
    :passes_gap => any hour in release.hour..=last_hour {
      must_stay(site, setup, release, hour - 1)
        and not cure.is_within_gap_all_hour(state_at(forecast, setup, release, hour), setup.pour)
    }
    :no_safe_week(hour) => hour == release.hour and must_stay(site, setup, release, last_hour)
    else => false
  }
}

// Finds the pour's bare hour, and the state of the concrete then.
pub fn bare(site: Site, setup: Setup, release: Release) -> Stripped {
  require site.forecast.first_hour() <= release.hour <= site.forecast.last_hour()

  claim if succeeds { release.hour <= result.hour <= site.forecast.last_hour() }
  claim if succeeds { is_bared_at(site, setup, release, result) }
  claim if succeeds and setup.pour.protect {
    escapes_harm(site.forecast, setup, release, result.hour)
  }

  claim if fails refusal {
    setup.treatment.wrap is not none and is_deserved(refusal, site, setup, release)
  }

  var now = release.stripped()
  wrap = setup.treatment.wrap else return now
  for start in release.hour..site.forecast.last_hour() {
    air = site.forecast.air_at(start)
    stripped.advance(edit now.section, setup.treatment.properties(), air, wrap.r_value)
    now.hour = start + 1
    setup.check_covered(now.section)
    if not site.crew.can_strip_at(now.hour) { continue }
    if not cure.has_week_after(site.forecast, now.hour) { break }
    if setup.is_safe_to_bare(site.forecast, now) { return now }
  }

  fail Refusal.no_safe_week(release.hour)
}
