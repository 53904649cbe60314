// One set of forms, as it moves from pour to pour.
part proofs/rotation

import ./bill { Bill, Usage, WholeDays }
import ./booking { Booking }
import ./calendar { Day, Hour, day_of }
import ./cure { Setup, Site }
import ./job { FormSet, Pour, Price, Treatment, WholeHours }
import ./placing { is_first_chance, placing_hour }
import ./wrapping

// A run of days that a set is on rent. Its `rent` includes the `trip` that came before it, if any.
pub data Stretch { first_day: Day, last_day: Day, days: WholeDays, trip: Price, rent: Price }

pub type Rotation {
  pub readonly site: ProofOnly<Site>,
  pub readonly forms: FormSet,
  pub readonly bookings: List<Booking> = [],
}
  // The state recorded at a release is the one that the pour has reached by that hour.
  claim every booking in @bookings { booking.records_its_cure(@site, @forms) }
  // Forms come off only when the weakest layer is strong enough, and the gap is acceptable.
  claim every booking in @bookings {
    cure.every_layer_is_strong(
      booking.release.section,
      booking.treatment.properties(),
      booking.pour,
    ) and cure.every_gap_is_acceptable(booking.release.section, booking.pour)
  }
  // Fresh concrete never freezes in its forms.
  claim every booking in @bookings {
    booking.setup(@forms).escapes_frost(@site.forecast, booking.placed, booking.release.hour)
  }
  // From placing until a week after its bare hour, a protected pour comes to no harm.
  claim every booking in @bookings {
    not booking.pour.protect or booking.is_never_harmed(@site.forecast, @forms)
  }
  // Forms come off at the first hour that the concrete is ready and the crew is there, and for a
  // protected pour with no wrap, that it's safe to bare.
  claim every booking in @bookings {
    booking.setup(@forms).may_release(@site, booking.placed, booking.release.hour)
      and booking.setup(@forms).must_stay(@site, booking.placed, booking.release.hour - 1)
  }
  // A wrap comes off at the first later hour that the crew is there and it's safe to bare.
  claim every booking in @bookings {
    wrapping.is_bared_at(@site, booking.setup(@forms), booking.release, booking.bare)
  }
  // Each pour is placed as early as it can be.
  claim every index, booking in @bookings {
    is_first_chance(@site, @forms, booking.pour, freed_by(@bookings[..index]), booking.placed)
  }
  // The set serves one pour at a time, and has time to move between them.
  claim every booking in @bookings { booking.placed < booking.release.hour }
  claim every later in 0..@bookings.size {
    every earlier in 0..later {
      @bookings[earlier].release.hour + @forms.move_hours <= @bookings[later].placed
    }
  }
  // A pour's release and cost follow from its treatment and the hour that the forms were freed.
  claim every index, booking in @bookings {
    attempt(@site, @forms, booking.pour, booking.treatment, freed_by(@bookings[..index]))
      == (booking.release.hour, booking.bill.total)
  }
  // The set goes back to the yard just when that costs less than a pour's idle days would.
  claim every index, booking in @bookings {
    booking.trip == trip_due(@forms, idle_days(freed_by(@bookings[..index]), booking.placed))
  }
  // A pour pays through its release, from its placing if the set has just come from the yard, and
  // otherwise from the day after the previous release.
  claim every index, booking in @bookings {
    booking.rent_days
      == if index == 0 or booking.trip is not none {
        days_spanned([booking])
      } else {
        booking.release.hour.floor_div(24) - @bookings[index - 1].release.hour.floor_div(24)
      }
  }
  // The days charged are exactly the calendar days for which the set is held.
  claim @bookings.sum(booking => booking.rent_days) == days_held(@bookings)
  claim every booking in @bookings {
    booking.bill.form_rent == @forms.rent_per_day * booking.rent_days + (booking.trip else 0)
  }
  // Trips never make the set dearer than keeping it on rent throughout.
  claim @bookings.sum(booking => booking.bill.form_rent.units)
    <= @forms.rent_per_day.units * days_spanned(@bookings)
  // Blankets, heaters and wraps are charged for the calendar days of their own pour.
  claim every booking in @bookings {
    booking.bill.prices(
      booking.pour,
      booking.treatment,
      days_spanned([booking]),
      booking.bare.hour.floor_div(24) - booking.release.hour.floor_div(24),
      booking.release.fuel_hours,
    )
  }

// From the first placing through the last release.
pub spec fn days_spanned(bookings: [Booking]) -> Int {
  if bookings.size == 0 { return 0 }
  bookings[bookings.size - 1].release.hour.floor_div(24) - bookings[0].placed.floor_div(24) + 1
}

spec fn idle_days(freed: Hour?, placed: Hour) -> Int {
  released = freed else return 0
  max(placed.floor_div(24) - released.floor_div(24) - 1, 0)
}

spec fn trip_due(forms: FormSet, days_idle: Int) -> Price? {
  price = try forms.round_trip
  if forms.rent_per_day.units * days_idle > price.units { price } else { none }
}

spec fn days_at_yard(bookings: [Booking]) -> Int {
  last = bookings.last() else return 0
  earlier = bookings[..bookings.size - 1]
  days_at_yard(earlier)
    + if last.trip is none { 0 } else { idle_days(freed_by(earlier), last.placed) }
}

spec fn days_held(bookings: [Booking]) -> Int { days_spanned(bookings) - days_at_yard(bookings) }

// What the yard would charge for the set, in cents.
pub spec fn Rotation.rent_due(self) -> Int {
  @forms.rent_per_day.units * days_held(@bookings)
    + @bookings.sum(booking => (booking.trip else 0).units)
}

pub spec fn freed_by(bookings: [Booking]) -> Hour? { bookings.last()?.release.hour }

pub fn Rotation.new(site: Site, forms: FormSet) -> Rotation {
  Rotation { site: proof_only(site), forms }
}

pub spec fn Rotation.pours(self) -> [Pour] { @bookings.map(booking => booking.pour) }

// When the set came off its latest pour, if it has had one.
pub fn Rotation.freed(self) -> Hour? { @bookings.last()?.release.hour }

pub fn Rotation.sums(self) -> Bill {
  claim if succeeds { result.total == @bookings.sum(booking => booking.bill.total) }

  // However the days are split among the pours, the rent is what the yard would charge.
  claim if succeeds { result.form_rent.units == @rent_due() }

  proof bills_come_to_rent_due(self)
  bill.sum(@bookings.map(booking => booking.bill))
}

spec fn Stretch.adds_up(self, forms: FormSet) -> Bool {
  @days == @last_day - @first_day + 1
    and @rent.units == forms.rent_per_day.units * @days + @trip.units
}

// Earliest first. Each trip to the yard ends one stretch and starts another.
pub fn Rotation.stretches(self) -> List<Stretch> {
  claim if succeeds {
    every stretch in result { stretch.adds_up(@forms) }
  }

  claim if succeeds { result.sum(stretch => stretch.rent.units) == @rent_due() }

  proof bills_come_to_rent_due(self)
  var stretches = List<Stretch>()
  for index, booking in @bookings {
    invariant stretches.is_empty() == (index == 0)
    invariant index == 0
      or (stretches.last() is some(last)
        and last.last_day == @bookings[index - 1].release.hour.floor_div(24))
    invariant every stretch in stretches { stretch.adds_up(@forms) }
    invariant stretches.sum(stretch => stretch.rent.units)
      == @bookings[..index].sum(done => done.bill.form_rent.units)

    var stretch = Stretch {
      first_day: day_of(booking.placed),
      last_day: day_of(booking.release.hour),
      days: booking.rent_days,
      trip: booking.trip else 0,
      rent: booking.bill.form_rent,
    }

    if booking.trip is none and stretches.pop() is some(so_far) {
      prove so_far.adds_up(@forms)
      stretch = Stretch {
        ..so_far,
        last_day: stretch.last_day,
        days: so_far.days + stretch.days,
        rent: bill.add(so_far.rent, stretch.rent),
      }
    }

    prove stretch.adds_up(@forms)
    stretches.push(stretch)
  }

  stretches
}

// The hour of release and the total that booking this pour would give, or none if it would fail.
// Only claims call this.
pub fn attempt(
  site: Site,
  forms: FormSet,
  pour: Pour,
  treatment: Treatment,
  freed: Hour?,
) -> (Hour, Price)? {
  placed = placing_hour(site, forms, pour, freed) catch _ { return none }
  setup = Setup { pour, forms, treatment }
  release = cure.release(site, setup, placed) catch _ { return none }
  bare = wrapping.bare(site, setup, release) catch _ { return none }
  used = usage(forms, freed, placed, release.hour, bare.hour, release.fuel_hours)
  charges = bill.for_pour(pour, forms, treatment, used) catch _ { return none }
  (release.hour, charges.total)
}

// Gives the set its next pour.
pub fn Rotation.book(edit self, site: Site, pour: Pour, treatment: Treatment) {
  proved require identical(site, @site)

  claim identical(@site, old @site) and identical(@forms, old @forms)
  claim if fails {
    attempt(site, @forms, pour, treatment, freed_by(old @bookings)) is none
  }

  claim if succeeds { identical(@pours(), (old self).pours() + [pour]) }
  claim if succeeds {
    @bookings.last() is some(booking)
      and identical(@bookings, old @bookings + [booking])
      and identical(booking.treatment, treatment)
      and attempt(site, @forms, pour, treatment, freed_by(old @bookings))
        == (booking.release.hour, booking.bill.total)
  }

  freed = @freed()
  placed = placing_hour(site, @forms, pour, freed)
  setup = Setup { pour, forms: @forms, treatment }
  release = cure.release(site, setup, placed)
  bare = wrapping.bare(site, setup, release)
  used = usage(@forms, freed, placed, release.hour, bare.hour, release.fuel_hours)
  charges = bill.for_pour(pour, @forms, treatment, used)
  booking = Booking {
    pour,
    treatment,
    placed,
    release,
    bare,
    rent_days: used.rent_days,
    trip: used.trip,
    bill: charges,
  }

  prove if pour.protect { booking.is_never_harmed(site.forecast, @forms) } by {
    protection_holds(booking, site, @forms)
  }

  prove booking.trip == trip_due(@forms, idle_days(freed_by(@bookings), placed))
  proof adds_no_more_than_its_days(@bookings, booking, @forms)
  @bookings.push(booking)
}

// The price of sending the set back between two pours, if that's less than its idle days' rent.
fn trip_between(forms: FormSet, freed: Hour?, placed: Hour) -> Price? {
  claim result == trip_due(forms, idle_days(freed, placed))

  price = try forms.round_trip
  days_between = day_of(placed) - day_of(try freed) - 1

  // This may be too large for a Price, which mustn't refuse a job that will never pay it.
  idle_cents = i128(forms.rent_per_day.units) * days_between
  if idle_cents > price.units { price } else { none }
}

// The previous pour paid through the day that it freed the forms, so this one pays from the next,
// including any days that the set stood waiting. After a trip, it pays from its own placing.
pub fn usage(
  forms: FormSet,
  freed: Hour?,
  placed: Hour,
  released: Hour,
  bare: Hour,
  fuel_hours: WholeHours,
) -> Usage {
  require (freed else placed) <= placed <= released <= bare

  trip = trip_between(forms, freed, placed)
  first_day: Int = if trip is none and freed is some(hour) {
    day_of(hour) + 1
  } else {
    day_of(placed)
  }

  Usage {
    rent_days: day_of(released) - first_day + 1,
    curing_days: day_of(released) - day_of(placed) + 1,
    fuel_hours,
    days_after_release: day_of(bare) - day_of(released),
    trip,
  }
}
