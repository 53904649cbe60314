// One set of forms, as it moves from pour to pour.
part proofs/rotation

import ./bill { Bill }
import ./booking { Booking, freed_by }
import ./calendar { Hour }
import ./cure { Setup, Site }
import ./job { FormSet, Pour, Price, Treatment }
import ./placing { is_first_chance, placing_hour }
import ./rent { days_held, days_spanned, idle_days, trip_due }
import ./wrapping

pub type Rotation {
  pub readonly site: ProofOnly<Site>,
  pub readonly forms: FormSet,
  pub readonly bookings: List<Booking> = [],
}
  // The state recorded at a release is the one that the pour has reached by that hour.
  claim every booking in @bookings { booking.records_its_cure(@site, @forms) }
  // Forms come off only when the weakest layer is strong enough, and the gap is acceptable.
  claim every booking in @bookings {
    cure.every_layer_is_strong(
      booking.release.section,
      booking.treatment.properties(),
      booking.pour,
    ) and cure.is_within_gap_at_moment(booking.release.section.temperatures, booking.pour)
  }
  // Fresh concrete never freezes in its forms.
  claim every booking in @bookings {
    booking.setup(@forms).escapes_frost(@site.forecast, booking.placed, booking.release.hour)
  }
  // From placing until a week after its bare hour, a protected pour comes to no harm.
  claim every booking in @bookings {
    not booking.pour.protect or booking.is_never_harmed(@site.forecast, @forms)
  }
  // Forms come off at the first hour that the concrete is ready and the crew is there, and for a
  // protected pour with no wrap, that it's safe to bare.
  claim every booking in @bookings {
    booking.setup(@forms).may_release(@site, booking.placed, booking.release.hour)
      and booking.setup(@forms).must_stay(@site, booking.placed, booking.release.hour - 1)
  }
  // A wrap comes off at the first later hour that the crew is there and it's safe to bare.
  claim every booking in @bookings {
    wrapping.is_bared_at(@site, booking.setup(@forms), booking.release, booking.bare)
  }
  // Each pour is placed as early as it can be.
  claim every index, booking in @bookings {
    is_first_chance(@site, @forms, booking.pour, freed_by(@bookings[..index]), booking.placed)
  }
  // The set serves one pour at a time, and has time to move between them.
  claim every booking in @bookings { booking.placed < booking.release.hour }
  claim every later in 0..@bookings.size {
    every earlier in 0..later {
      @bookings[earlier].release.hour + @forms.move_hours <= @bookings[later].placed
    }
  }
  // A pour's release and cost follow from its treatment and the hour that the forms were freed.
  claim every index, booking in @bookings {
    attempt(@site, @forms, booking.pour, booking.treatment, freed_by(@bookings[..index]))
      == (booking.release.hour, booking.bill.total)
  }
  // The set goes back to the yard just when that costs less than a pour's idle days would.
  claim every index, booking in @bookings {
    booking.trip == trip_due(@forms, idle_days(freed_by(@bookings[..index]), booking.placed))
  }
  // A pour pays through its release, from its placing if the set has just come from the yard, and
  // otherwise from the day after the previous release.
  claim every index, booking in @bookings {
    booking.rent_days
      == if index == 0 or booking.trip is not none {
        days_spanned([booking])
      } else {
        booking.release.hour.floor_div(24) - @bookings[index - 1].release.hour.floor_div(24)
      }
  }
  // The days charged are exactly the calendar days for which the set is held.
  claim @bookings.sum(booking => booking.rent_days) == days_held(@bookings)
  claim every booking in @bookings {
    booking.bill.form_rent == @forms.rent_per_day * booking.rent_days + (booking.trip else 0)
  }
  // Trips never make the set dearer than keeping it on rent throughout.
  claim @bookings.sum(booking => booking.bill.form_rent.units)
    <= @forms.rent_per_day.units * days_spanned(@bookings)
  // Blankets, heaters and wraps are charged for the calendar days of their own pour.
  claim every booking in @bookings {
    booking.bill.prices(
      booking.pour,
      booking.treatment,
      days_spanned([booking]),
      booking.bare.hour.floor_div(24) - booking.release.hour.floor_div(24),
      booking.release.fuel_hours,
    )
  }

pub fn Rotation.new(site: Site, forms: FormSet) -> Rotation {
  Rotation { site: proof_only(site), forms }
}

pub spec fn Rotation.pours(self) -> [Pour] { @bookings.map(booking => booking.pour) }

// When the set came off its latest pour, if it has had one.
pub fn Rotation.freed(self) -> Hour? { @bookings.last()?.release.hour }

// What the yard would charge for the set, in cents.
pub spec fn Rotation.rent_due(self) -> Int {
  @forms.rent_per_day.units * days_held(@bookings)
    + @bookings.sum(booking => (booking.trip else 0).units)
}

pub fn Rotation.sums(self) -> Bill {
  claim if succeeds { result.total == @bookings.sum(booking => booking.bill.total) }

  // However the days are split among the pours, the rent is what the yard would charge.
  claim if succeeds { result.form_rent.units == @rent_due() }

  proof bills_come_to_rent_due(self)
  bill.sum(@bookings.map(booking => booking.bill))
}

// The hour of release and the total that booking this pour would give, or none if it would fail.
// Only claims call this.
pub fn attempt(
  site: Site,
  forms: FormSet,
  pour: Pour,
  treatment: Treatment,
  freed: Hour?,
) -> (Hour, Price)? {
  placed = placing_hour(site, forms, pour, freed) catch _ { return none }
  setup = Setup { pour, forms, treatment }
  release = cure.release(site, setup, placed) catch _ { return none }
  bare = wrapping.bare(site, setup, release) catch _ { return none }
  used = rent.usage(forms, freed, placed, release.hour, bare.hour, release.fuel_hours)
  charges = bill.for_pour(pour, forms, treatment, used) catch _ { return none }
  (release.hour, charges.total)
}

// Gives the set its next pour.
pub fn Rotation.book(edit self, site: Site, pour: Pour, treatment: Treatment) {
  proved require identical(site, @site)

  claim identical(@site, old @site) and identical(@forms, old @forms)
  claim if fails {
    attempt(site, @forms, pour, treatment, freed_by(old @bookings)) is none
  }

  claim if succeeds { identical(@pours(), (old self).pours() + [pour]) }
  claim if succeeds {
    @bookings.last() is some(booking)
      and identical(@bookings, old @bookings + [booking])
      and identical(booking.treatment, treatment)
      and attempt(site, @forms, pour, treatment, freed_by(old @bookings))
        == (booking.release.hour, booking.bill.total)
  }

  freed = @freed()
  placed = placing_hour(site, @forms, pour, freed)
  setup = Setup { pour, forms: @forms, treatment }
  release = cure.release(site, setup, placed)
  bare = wrapping.bare(site, setup, release)
  used = rent.usage(@forms, freed, placed, release.hour, bare.hour, release.fuel_hours)
  charges = bill.for_pour(pour, @forms, treatment, used)
  booking = Booking {
    pour,
    treatment,
    placed,
    release,
    bare,
    rent_days: used.rent_days,
    trip: used.trip,
    bill: charges,
  }

  prove if pour.protect { booking.is_never_harmed(site.forecast, @forms) } by {
    protection_holds(booking, site, @forms)
  }

  prove booking.trip == trip_due(@forms, idle_days(freed_by(@bookings), placed))
  proof adds_no_more_than_its_days(@bookings, booking, @forms)
  @bookings.push(booking)
}
