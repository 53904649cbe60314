import format
import ./job { PricedMix }
import ./samples { burner, panels, quilt, untreated, wall }

const usage = Usage { rent_days: 5, curing_days: 3, fuel_hours: 17 }

fn Bill.columns(self) -> Text { "{@form_rent} {@heating} {@blankets} {@mix_extra} {@total}" }

fn fully_treated(area_sq_ft: Int) -> Bill {
  mix = PricedMix { ..untreated().mix, extra_per_yard: 10 }
  for_pour(
    Pour { ..wall(), area_sq_ft },
    panels(),
    Treatment { mix, blanket: quilt(), heater: burner() },
    usage,
  )
}

test "an untreated pour costs only its rent" {
  expect for_pour(wall(), panels(), untreated(), usage).columns() == "500.05 0.00 0.00 0.00 500.05"
}

test "a trip is part of the rent" {
  expect for_pour(wall(), panels(), untreated(), Usage { ..usage, trip: 90.5 }).columns()
    == "590.55 0.00 0.00 0.00 590.55"
}

// A heater costs 50 + 3 x 30 + 17 x 1.11 = 158.87, and a blanket 4 + 3 x 2.25 = 10.75.
test "heaters and blankets are rented whole" {
  expect fully_treated(900).columns() == "500.05 158.87 64.50 333.33 1056.75"
  expect fully_treated(1000).columns() == "500.05 158.87 86.00 370.37 1115.29"
  expect fully_treated(1001).columns() == "500.05 317.74 86.00 370.74 1274.53"
}

// Eight quilts cost 32 to set up and 18 a day. Four tarps cost 40 and 4.
test "a wrap is priced like a blanket, and as one rental if it was on the forms too" {
  rental = Rental { covers_sq_ft: 600, rent_per_day: 1, setup: 10 }
  tarp = Blanket { name: "tarp", r_value: 1.0, rental: format.Flat(rental) }
  twin = Blanket { ..quilt(), name: "twin" }
  (treatment, cost) = each(
    (Treatment { ..untreated(), wrap: quilt() }, "158.00"),
    (Treatment { ..untreated(), blanket: quilt(), wrap: tarp }, "154.00"),
    (Treatment { ..untreated(), blanket: quilt(), wrap: quilt() }, "194.00"),
    (Treatment { ..untreated(), blanket: quilt(), wrap: twin }, "244.00"),
  )

  charges = for_pour(wall(), panels(), treatment, Usage { ..usage, days_after_release: 6 })
  expect "{charges.blankets}" == cost
}

test "a mix's extra cost is rounded once, with half a cent going up" {
  expect mix_cost(0.01, Pour { ..wall(), area_sq_ft: 27, thickness_in: 6 }) == 0.01
  expect mix_cost(0.01, Pour { ..wall(), area_sq_ft: 27, thickness_in: 5.999 }) == 0
}

test "bills add up by column" {
  expect sum([fully_treated(900), fully_treated(1001)]).columns()
    == "1000.10 476.61 150.50 704.07 2331.28"
  expect sum([]).total == 0
}

test "an amount that's too large is refused" {
  expect fully_treated(Int.max_value()) fails TooLarge {}
  largest = Bill(Usd.units(Int.max_value()), 0, 0, 0)
  expect sum([largest, Bill(0, 0.01, 0, 0)]) fails TooLarge {}
}
