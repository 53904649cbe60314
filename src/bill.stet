// Turns days and fuel into dollars and cents.
import ./job { Blanket, FormSet, Heater, Pour, Price, Rental, Treatment, Usd, WholeHours }

pub type WholeDays = Int where it >= 0

// A set of forms may be on rent for more days than a pour is in it, and blankets and heaters
// aren't. A wrap is on for the last of the `curing_days`, and for `days_after_release` more.
// There's a `trip` if the forms came back from the yard for this pour.
pub data Usage {
  rent_days: WholeDays,
  curing_days: WholeDays,
  fuel_hours: WholeHours,
  days_after_release: WholeDays = 0,
  trip: Price? = none,
}

// An amount doesn't fit in 64 bits.
pub data TooLarge {}

pub type Bill {
  pub readonly form_rent: Price,
  pub readonly heating: Price,
  pub readonly blankets: Price,
  pub readonly mix_extra: Price,
  pub readonly total: Price,
}
  // Costs total to the cent.
  claim @total == @form_rent + @heating + @blankets + @mix_extra

fn Bill.new(form_rent: Price, heating: Price, blankets: Price, mix_extra: Price) -> Bill {
  total = add(add(form_rent, heating), add(blankets, mix_extra))
  Bill { form_rent, heating, blankets, mix_extra, total }
}

// In the order that they're printed.
pub fn Bill.amounts(self) -> [Price; 5] { [@form_rent, @heating, @blankets, @mix_extra, @total] }

// What a treatment comes to, in cents.
pub spec fn Bill.prices(
  self,
  pour: Pour,
  treatment: Treatment,
  days: Int,
  days_after_release: Int,
  fuel_hours: Int,
) -> Bool {
  heating = match treatment.heater {
    none => 0
    some(heater) => needed(heater.rental.value, pour)
      * (cents_for_one(heater.rental.value, days) + heater.fuel_per_hour.units * fuel_hours)
  }

  (blanket, wrap) = (treatment.blanket, treatment.wrap)
  blankets = if blanket is some(first) and wrap is some(second) and first.name == second.name {
    cents_to_cover(blanket, pour, days + days_after_release)
  } else {
    cents_to_cover(blanket, pour, days) + cents_to_cover(wrap, pour, 1 + days_after_release)
  }

  // Area times thickness is in thousandths of an inch over a square foot, and a yard has 324,000.
  exact_extra = treatment.mix.extra_per_yard.units * pour.area_sq_ft * pour.thickness_in.units
  @heating.units == heating
    and @blankets.units == blankets
    and -162_000 < @mix_extra.units * 324_000 - exact_extra <= 162_000
}

spec fn needed(rental: Rental, pour: Pour) -> Int { pour.area_sq_ft.ceil_div(rental.covers_sq_ft) }

spec fn cents_for_one(rental: Rental, days: Int) -> Int {
  rental.setup.units + rental.rent_per_day.units * days
}

spec fn cents_to_cover(cover: Blanket?, pour: Pour, days: Int) -> Int {
  blanket = cover else return 0
  2 * needed(blanket.rental.value, pour) * cents_for_one(blanket.rental.value, days)
}

pub fn for_pour(pour: Pour, forms: FormSet, treatment: Treatment, usage: Usage) -> Bill {
  claim if succeeds {
    result.form_rent == forms.rent_per_day * usage.rent_days + (usage.trip else 0)
  }

  claim if succeeds {
    result.prices(pour, treatment, usage.curing_days, usage.days_after_release, usage.fuel_hours)
  }

  Bill(
    add(times(forms.rent_per_day, usage.rent_days), usage.trip else 0),
    if treatment.heater is some(heater) { heating_cost(heater, pour, usage) } else { 0 },
    covering_cost(treatment, pour, usage),
    mix_cost(treatment.mix.extra_per_yard, pour),
  )
}

// Adds up each column.
pub fn sum(bills: [Bill]) -> Bill {
  claim if succeeds {
    result.form_rent == bills.sum(bill => bill.form_rent)
      and result.heating == bills.sum(bill => bill.heating)
      and result.blankets == bills.sum(bill => bill.blankets)
      and result.mix_extra == bills.sum(bill => bill.mix_extra)
      and result.total == bills.sum(bill => bill.total)
  }

  var sums = Bill(0, 0, 0, 0)
  for bill in bills {
    sums = Bill(
      add(sums.form_rent, bill.form_rent),
      add(sums.heating, bill.heating),
      add(sums.blankets, bill.blankets),
      add(sums.mix_extra, bill.mix_extra),
    )
  }

  sums
}

fn heating_cost(heater: Heater, pour: Pour, usage: Usage) -> Price {
  rental = heater.rental.value
  cost_of_one =
    add(rental_cost(rental, usage.curing_days), times(heater.fuel_per_hour, usage.fuel_hours))
  times(cost_of_one, pour.area_sq_ft.ceil_div(rental.covers_sq_ft))
}

// A blanket that stays on as the wrap is one rental. Otherwise, both pay for the day of release.
fn covering_cost(treatment: Treatment, pour: Pour, usage: Usage) -> Price {
  if treatment.wrap is some(wrap) and treatment.blanket?.name == wrap.name {
    return blanket_cost(treatment.blanket, pour, usage.curing_days + usage.days_after_release)
  }

  add(
    blanket_cost(treatment.blanket, pour, usage.curing_days),
    blanket_cost(treatment.wrap, pour, 1 + usage.days_after_release),
  )
}

// Each of the two faces takes whole blankets.
fn blanket_cost(cover: Blanket?, pour: Pour, days: WholeDays) -> Price {
  blanket = cover else return 0
  rental = blanket.rental.value
  one_face = times(rental_cost(rental, days), pour.area_sq_ft.ceil_div(rental.covers_sq_ft))
  times(one_face, 2)
}

fn rental_cost(rental: Rental, days: WholeDays) -> Price {
  add(rental.setup, times(rental.rent_per_day, days))
}

// This is the only amount that's ever rounded.
fn mix_cost(per_yard: Price, pour: Pour) -> Price {
  // A cubic yard covers a square foot to this depth, in a thickness's thousandths of an inch.
  yard_depth = 27 * 12 * 1000
  times(per_yard, pour.area_sq_ft).mul_div(pour.thickness_in.units, yard_depth, :half_up)
    else fail TooLarge {}
}

pub fn add(a: Price, b: Price) -> Price {
  claim if a.units + b.units > Int.max_value() { fails } else { succeeds and result == a + b }

  Usd.units(a.units.checked_add(b.units) else fail TooLarge {})
}

fn times(price: Price, count: Int) -> Price {
  require count >= 0

  claim if price.units * count > Int.max_value() {
    fails
  } else {
    succeeds and result == price * count
  }

  Usd.units(price.units.checked_mul(count) else fail TooLarge {})
}
