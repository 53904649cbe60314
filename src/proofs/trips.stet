// Why a round trip never raises a set's total. The treatments that were cheapest without it still
// work with it, at no more cost, and the search finds nothing dearer than those. The program never
// calls these functions.
part of search

// `listed` is the job's sets once this one has its price. It may be any list, since each set is
// planned alone.
pub fn trip_never_raises_the_total(
  site: Site,
  job: Job,
  forms: FormSet,
  price: Price,
  listed: List<FormSet>,
) -> ProofOnly<Bool> {
  require forms.round_trip is none

  claim if succeeds { result }

  priced = FormSet { ..forms, round_trip: price }
  kept = cheapest(site, job, forms).rotation
  sent = cheapest(site, Job { ..job, forms: listed }, priced).rotation
  rival = rebooked(site, kept, price)
  prove is_candidate(rival, site, Job { ..job, forms: listed }, priced)
  proof_only(cents_for(sent.bookings) <= cents_for(kept.bookings))
}

// The same pours and treatments, on a set that has a round trip at this price.
fn rebooked(site: Site, kept: Rotation, price: Price) -> Rotation {
  proved require identical(site, kept.site) and kept.forms.round_trip is none

  claim succeeds
  claim if succeeds {
    identical(result.site, site)
      and identical(result.forms, FormSet { ..kept.forms, round_trip: price })
      and are_alike(result.bookings, kept.bookings)
      and cents_for(result.bookings) <= cents_for(kept.bookings)
  }

  var sent = Rotation(site, FormSet { ..kept.forms, round_trip: price })
  for index, booking in kept.bookings {
    invariant identical(sent.site, site)
      and identical(sent.forms, FormSet { ..kept.forms, round_trip: price })
    invariant are_alike(sent.bookings, kept.bookings[..index])
    invariant freed_by(sent.bookings) == freed_by(kept.bookings[..index])
    invariant cents_for(sent.bookings) <= cents_for(kept.bookings[..index])

    proof trip_never_costs_more(
      site,
      kept.forms,
      price,
      booking.pour,
      booking.treatment,
      freed_by(kept.bookings[..index]),
    )
    sent.book(site, booking.pour, booking.treatment)
  }

  sent
}

// A round trip changes no pour's release, and never raises its bill.
proof fn trip_never_costs_more(
  site: Site,
  forms: FormSet,
  price: Price,
  pour: Pour,
  treatment: Treatment,
  freed: Hour?,
) {
  require forms.round_trip is none

  claim if rotation.attempt(site, forms, pour, treatment, freed) is some((released, kept)) {
    rotation.attempt(site, FormSet { ..forms, round_trip: price }, pour, treatment, freed)
        is some((hour, sent))
      and hour == released
      and sent <= kept
  }
}

spec fn are_alike(these: [Booking], those: [Booking]) -> Bool {
  these.size == those.size and every index, booking in these {
    identical(booking.pour, those[index].pour)
      and identical(booking.treatment, those[index].treatment)
  }
}
