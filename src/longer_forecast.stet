// Decides whether a set is warned that a longer forecast may allow a cheaper plan.
//
// More days of weather can only help a choice of treatments that the forecast's end has stopped.
// The set is warned if, through the last day that such a choice is sure to hold the forms, either
// of these is less than the set's total:
// - rent alone, for every day since the set's first placing
// - what the choice has cost, which a trip can bring under that rent.
//
// Neither covers the other. In test/golden/three_sets.json, each of them alone warns one set.
part of search

// Follows every choice of treatments. Of those that free the forms at the same hour, it only needs
// the one that has spent least. It counts cents in an i128, since an amount that's too large for a
// Price mustn't refuse a job that will never pay it.
fn leaves_room_to_save(stages: [Stage], chosen: Rotation) -> Bool {
  first = chosen.bookings.first() else return false
  total = chosen.sums().total.units
  var least_spent: Map<Hour?, i128> = Map.of_pairs([(none, 0)])
  for stage in stages {
    for freed, spent in replace(edit least_spent, Map()) {
      for index, outcome in stage.outcomes(freed) {
        match outcome {
          :works(quote) => {
            cost = spent + quote.bill.total.units
            edit least = least_spent.get_or_insert(quote.released, cost)
            least = min(least, cost)
          }
          :refused(refusal) => {
            until = held_until(refusal, stage.site) else continue
            if rent_alone(chosen.forms, first.placed, until) < total { return true }
            if stage.bill_until(index, freed, until) is some(so_far)
                and spent + so_far.total.units < total {
              return true
            }
          }
        }
      }
    }
  }

  false
}

// If the forecast's end stopped a pour, the hour until which it's sure to hold the forms.
fn held_until(refusal: Refusal, site: Site) -> Hour? {
  match refusal {
    :after_forecast | :still_in_forms => site.forecast.last_hour()
    :no_safe_week(in_forms_until) => in_forms_until
    :weak_mix | :freezes | :passes_gap | :before_forecast => none
  }
}

fn rent_alone(forms: FormSet, since: Hour, until: Hour) -> i128 {
  i128(forms.rent_per_day.units) * (calendar.day_of(until) - calendar.day_of(since) + 1)
}

// A stopped treatment's bill, with no fuel, or none if it's too large to count. A pour that wasn't
// placed is billed as if placed at the last hour, since no later placing costs less.
fn Stage.bill_until(self, index: Size, freed: Hour?, until: Hour) -> Bill? {
  placed = placing_hour(@site, @forms, @pour, freed) catch _ { until }
  usage = rent.usage(@forms, freed, placed, until, until, 0)
  bill.for_pour(@pour, @forms, @treatments[index], usage) catch _ { return none }
}
