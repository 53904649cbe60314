// Finds what a plan would hide: harm that the release rules don't look at, and savings that may lie
// past the forecast's end.
import ./booking { Booking }
import ./calendar { Hour, Minute }
import ./cure
import ./history { Snapshot }
import ./job { FormSet, Pour }
import ./search { Solution }
import ./section { Section, gap_across, minutes_per_step }
import ./weather { Forecast }

// ACI 301's limit, above which concrete may swell and crack years later.
const max_temperature_f = 160.0

// A temperature or a gap, and when it's reached.
pub data Reading { degrees: F64, hour: Hour, minute: Minute = 0 }

pub Reading is Shown {
  fn text(self) -> Text {
    "{@degrees.to_fixed(1)} F on {calendar.describe(@hour, @minute)}"
  }
}

pub type Warning =
  | overheats(Reading)
  | gap_in_forms(Reading)
  | gap_when_bare(Reading)
  | frost_when_bare(hour: Hour)
  | forecast_ends
  | may_get_cheaper

pub Warning is Shown {
  fn text(self) -> Text {
    match self {
      :overheats(peak) => "the concrete passes {max_temperature_f} F, reaching {peak}"
      :gap_in_forms(widest) => "before release, the gap reaches {widest}"
      :gap_when_bare(widest) => "if left bare, the gap reaches {widest}"
      :frost_when_bare(hour) =>
        "if left bare, it freezes with under 500 psi on {calendar.describe(hour)}"
      :forecast_ends => "the forecast ends too soon to check the week after release"
      :may_get_cheaper => "a longer forecast may allow a cheaper plan"
    }
  }
}

pub fn for_set(set: Solution) -> List<Warning> {
  if set.may_get_cheaper { [:may_get_cheaper] } else { [] }
}

spec fn freezes_bare(forecast: Forecast, booking: Booking, hour: Int) -> Bool {
  section = history.bare_state_at(forecast, booking, hour)
  cure.freezes_while_fresh(section, booking.treatment.properties())
}

pub fn for_booking(forecast: Forecast, forms: FormSet, booking: Booking) -> List<Warning> {
  require booking.is_in_order()

  // If a pour has no warning, the forecast has the whole week after its bare hour. The hours are
  // written out again, so that a slip in the constant can't change these claims too.
  claim if result.is_empty() { booking.bare.hour + 168 <= forecast.last_hour() }

  // It has no frost in that week. Any earlier frost would have ruled its treatment out.
  claim if result.is_empty() {
    every elapsed in 1..=168 {
      not freezes_bare(forecast, booking, booking.bare.hour + elapsed)
    }
  }

  // It's within its gap at every quarter hour, from placing until that week ends.
  claim if result.is_empty() {
    every hour in booking.placed..=booking.bare.hour + 168 {
      cure.is_within_gap_all_hour(booking.course_at(forecast, forms, hour), booking.pour)
    }
  }

  // No layer is over 160 F at any hour of that time. The limit is written out again too.
  claim if result.is_empty() {
    every hour in booking.placed..=booking.bare.hour + 168 {
      every degrees in booking.course_at(forecast, forms, hour).temperatures { degrees <= 160.0 }
    }
  }

  covered = history.covered(forecast, forms, booking)
  bare = history.left_bare(forecast, booking, cure.hours_watched_bare)
  course = covered + bare
  prove every elapsed in 1..=bare.size { bare[elapsed - 1].hour == booking.bare.hour + elapsed }
  prove if bare.size == 168 {
    every hour in booking.placed..=booking.bare.hour + 168 {
      identical(course[hour - booking.placed].section, booking.course_at(forecast, forms, hour))
    }
  }

  var warnings = List<Warning>()
  if worst_heat(course) is some(peak) { warnings.push(:overheats(peak)) }
  if worst_gap(covered, booking.pour) is some(widest) { warnings.push(:gap_in_forms(widest)) }
  if worst_gap(bare, booking.pour) is some(widest) { warnings.push(:gap_when_bare(widest)) }

  // Without this step, the claim about the gap takes a long search to prove.
  prove if warnings.is_empty() {
    every snapshot in course { cure.is_within_gap_all_hour(snapshot.section, booking.pour) }
  }

  mix = booking.treatment.properties()
  if bare.first_where(snapshot => cure.is_frost_damaged(snapshot.section, mix)) is some(frozen) {
    warnings.push(:frost_when_bare(frozen.hour))
  }

  if bare.size < cure.hours_watched_bare { warnings.push(:forecast_ends) }
  warnings
}

// The highest temperature and its earliest hour, if it's over the limit.
fn worst_heat(snapshots: [Snapshot]) -> Reading? {
  if snapshots.all(snapshot => is_cool_enough(snapshot.section)) { return none }
  peak = try snapshots.max_by(snapshot => snapshot.section.warmest_f())
  Reading { degrees: peak.section.warmest_f(), hour: peak.hour }
}

fn is_cool_enough(section: Section) -> Bool {
  section.temperatures.all(degrees => degrees <= max_temperature_f)
}

// The widest gap and its earliest time, if it's over the pour's limit.
fn worst_gap(snapshots: [Snapshot], pour: Pour) -> Reading? {
  if snapshots.all(snapshot => cure.meets_gap_limit_all_hour(snapshot.section, pour)) {
    return none
  }

  snapshots.flat_map(snapshot => gaps_through(snapshot)).max_by(gap => gap.degrees)
}

// The gap at each quarter of the hour that ends at this snapshot, earliest first.
fn gaps_through(snapshot: Snapshot) -> List<Reading> {
  between = snapshot.section.between_hours
  earlier = List.filled_by(between.size, index => Reading {
    degrees: gap_across(between[index]),
    hour: snapshot.hour - 1,
    minute: minutes_per_step * (index + 1),
  })

  earlier + [Reading { degrees: snapshot.section.gap_f(), hour: snapshot.hour }]
}
