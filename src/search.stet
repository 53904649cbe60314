// Chooses the cheapest treatments for the pours that share one set of forms.
//
// A pour's cheapest treatment may push the next pour into a weekend or a cold snap, so they can't
// be chosen one at a time. But later pours depend only on the hour at which the forms are freed. So
// a forward pass finds each hour at which that can happen, a backward pass finds the least that
// the remaining pours cost from there, and a third pass books the best treatments. A fourth, in
// longer_forecast.stet, decides whether more days of weather may allow a cheaper plan.
part longer_forecast, proofs/search, proofs/trips

import parallel
import ./bill { Bill }
import ./booking { Booking, freed_by }
import ./calendar { Hour }
import ./cure { Refusal, Setup, Site }
import ./job { FormSet, Job, Pour, Price, Treatment, WholeHours, is_among }
import ./placing { placing_hour }
import ./rent
import ./rotation { Rotation }
import ./wrapping

// `with_later_pours` is this bill plus the least that the set's later pours then cost. It's none if
// they can't all be done.
pub data Quote { released: Hour, bare: Hour, bill: Bill, with_later_pours: Price? }

pub type Outcome = works(Quote) | refused(Refusal)

// What each treatment would have done for one pour, after the pours before it went as planned.
pub data Comparison { options: List<(Treatment, Outcome)>, chosen: Size, least: Price }

pub data Solution {
  rotation: Rotation,
  comparisons: List<Comparison>,  // one for each of the rotation's bookings
  may_get_cheaper: Bool,          // with a longer forecast
}

// No choice of treatments gets this pour out of its forms. The refusals are those for the earliest
// that the forms could be free.
pub data NoPlan { pour: Text, refusals: List<(Treatment, Refusal)> }

type Trial = released(hour: Hour, bare: Hour, fuel_hours: WholeHours) | refused(Refusal)

// One pour's part of the search.
type Stage {
  site: read Site,
  forms: read FormSet,
  pour: Pour,
  treatments: List<Treatment>,
  // For each hour at which the pour may be placed, how it cures under each treatment.
  trials: Map<Hour, List<Trial>> = Map(),
  // For each hour at which it may be released, the least that the later pours cost, if they can be
  // done.
  later_costs: Map<Hour, Price> = Map(),
}
  // A saved trial is never for another hour or treatment.
  claim every placed, trials in @trials {
    trials.size == @treatments.size and every index, trial in trials {
      trial.is_true_to(ending(@site, @forms, @pour, @treatments[index], placed))
    }
  }

// Any way at all to book the set's pours in order, with treatments that the job offers them.
pub spec fn is_candidate(rotation: Rotation, site: Site, job: Job, forms: FormSet) -> Bool {
  identical(rotation.site, site)
    and identical(rotation.forms, forms)
    and identical(rotation.pours(), job.pours_on(forms))
    and every booking in rotation.bookings { job.offers(booking.pour, booking.treatment) }
}

pub spec fn cents_for(bookings: [Booking]) -> Int {
  bookings.sum(booking => booking.bill.total.units)
}

pub spec fn is_impossible(site: Site, job: Job, forms: FormSet) -> Bool {
  every rival: Rotation { not is_candidate(rival, site, job, forms) }
}

pub spec fn is_cheapest(chosen: Rotation, site: Site, job: Job, forms: FormSet) -> Bool {
  every rival: Rotation {
    not is_candidate(rival, site, job, forms)
      or cents_for(chosen.bookings) <= cents_for(rival.bookings)
  }
}

pub fn cheapest(site: Site, job: Job, forms: FormSet) -> Solution {
  claim if succeeds { is_candidate(result.rotation, site, job, forms) }
  claim if succeeds { is_cheapest(result.rotation, site, job, forms) }
  claim if fails NoPlan { .. } { is_impossible(site, job, forms) }

  var stages = explore(site, job, forms)
  find_later_costs(edit stages)
  (rotation, comparisons) = book_best(site, job, forms, stages)
  may_get_cheaper = leaves_room_to_save(stages, rotation)
  Solution { rotation, comparisons, may_get_cheaper }
}

fn explore(site: Site, job: Job, forms: FormSet) -> List<Stage> {
  claim if succeeds {
    result.size == job.pours_on(forms).size
      and are_for(result, site, job, forms)
      and are_explored(result)
  }

  claim if fails NoPlan { .. } { is_impossible(site, job, forms) }

  var stages = List<Stage>(), freed_hours: List<Hour?> = [none]
  for index, pour in job.pours.filter(pour => pour.forms == forms.name) {
    invariant stages.size == index and are_for(stages, site, job, forms)
    invariant are_explored(stages)
    invariant every freed: Hour? {
      not may_be_freed(stages, index, freed) or freed_hours.has(freed)
    }

    stage = Stage.new(site, job, forms, pour, freed_hours)
    releases = stage.release_hours()
    if releases.is_empty() {
      prove every rival: Rotation {
        if is_candidate(rival, site, job, forms) { false }
      } by {
        is_reached(stages + [stage], rival, site, job, forms, index + 1)
      }

      fail stage.no_plan(freed_hours[0])
    }

    freed_hours = releases.map(hour => some(hour))
    stages.push(stage)
  }

  stages
}

fn Stage.new(site: Site, job: Job, forms: FormSet, pour: Pour, freed_hours: [Hour?]) -> Stage {
  from site, forms

  claim result.is_for(site, job, forms, pour)
  claim every freed in freed_hours { result.has_tried(freed) }

  var stage = Stage { site, forms, pour, treatments: job.treatments_for(pour) }
  for freed in freed_hours { stage.run_trials(freed) }

  stage
}

fn Stage.run_trials(edit self, freed: Hour?) {
  claim identical(self, Stage { ..old self, trials: @trials })
  claim @has_tried(freed)
  claim every hour: Hour {
    if may_end_at(old @trials, hour) { may_end_at(@trials, hour) }
  }

  placed = placing_hour(@site, @forms, @pour, freed) catch _ { return }
  if @trials.has(placed) { return }
  @trials[placed] = parallel.map(@treatments, treatment => @trial(treatment, placed))
}

fn Stage.trial(self, treatment: Treatment, placed: Hour) -> Trial {
  claim result.is_true_to(ending(@site, @forms, @pour, treatment, placed))

  setup = Setup { pour: @pour, forms: @forms, treatment }
  release = cure.release(@site, setup, placed) catch refusal { return :refused(refusal) }
  bare = wrapping.bare(@site, setup, release) catch refusal { return :refused(refusal) }
  :released(release.hour, bare.hour, release.fuel_hours)
}

// Earliest first.
fn Stage.release_hours(self) -> List<Hour> {
  claim every hour: Hour {
    if may_end_at(@trials, hour) { result.has(hour) }
  }

  var hours = Set<Hour>()
  for _, trials in @trials {
    hours.extend(trials.filter_map(trial => if trial is :released(hour, _, _) {
      hour
    } else {
      none
    }))
  }

  hours.keys().sorted()
}

fn find_later_costs(edit stages: List<Stage>) {
  claim stages.size == (old stages).size
  claim every index, stage in stages {
    identical(stage, Stage { ..(old stages)[index], later_costs: stage.later_costs })
  }

  claim if succeeds { are_priced(stages) }

  for index in reverse 0..stages.size {
    invariant every at in index..stages.size { is_priced(stages, at) }

    costs = least_costs(stages.get(index + 1), stages[index].release_hours())
    stages[index].later_costs = costs
  }
}

// The least that the next pour and those after it cost, from each of these hours.
fn least_costs(next: read Stage?, hours: [Hour]) -> Map<Hour, Price> {
  claim if succeeds {
    every hour in hours {
      if next is some(stage) {
        stage.is_least(result.get(hour), hour)
      } else {
        result.get(hour) is some(cost) and cost == 0
      }
    }
  }

  var costs = Map<Hour, Price>()
  for index, hour in hours {
    invariant every known, cost in costs {
      if next is some(stage) { stage.is_least(cost, known) } else { cost == 0 }
    }

    invariant every at in 0..index {
      costs.has(hours[at]) or (next is some(stage) and stage.is_least(none, hours[at]))
    }

    if next is not some(stage) {
      costs[hour] = 0
    } else if best_of(stage.outcomes(hour)) is some((cost, _, _)) {
      costs[hour] = cost
    }
  }

  costs
}

fn book_best(
  site: Site,
  job: Job,
  forms: FormSet,
  stages: [Stage],
) -> (Rotation, List<Comparison>) {
  proved require stages.size == job.pours_on(forms).size and are_for(stages, site, job, forms)
  proved require are_explored(stages) and are_priced(stages)

  claim if succeeds { is_candidate(result.0, site, job, forms) }
  claim if succeeds { is_cheapest(result.0, site, job, forms) }

  var booked = Rotation(site, forms), comparisons = List<Comparison>()
  spec var least: Price = 0
  for index, stage in stages {
    invariant identical(booked.pours(), job.pours_on(forms)[..index])
    invariant every booking in booked.bookings { job.offers(booking.pour, booking.treatment) }

    invariant may_be_freed(stages, index, freed_by(booked.bookings))
    invariant index == 0 or stages[0].is_least(least, none)
    invariant if freed_by(booked.bookings) is some(hour) {
      index > 0
        and stages[index - 1].later_costs.get(hour) is some(later)
        and cents_for(booked.bookings) + later.units <= least.units
    }

    comparison = stage.compare(booked.freed())
    spec least = if index == 0 { comparison.least } else { least }
    prove index == 0 or is_priced(stages, index - 1)
    prove stage.has_tried(booked.freed())
    booked.book(site, stage.pour, stage.treatments[comparison.chosen]) catch Refusal(_) {
      panic("this treatment worked in its trial")
    }

    comparisons.push(comparison)
  }

  prove cents_for(booked.bookings) <= least.units
  prove every rival: Rotation {
    if is_candidate(rival, site, job, forms) { least.units <= cents_for(rival.bookings) }
  } by {
    if stages.size > 0 { costs_no_less(stages, rival, site, job, forms, 0, least) }
  }

  (booked, comparisons)
}

// Returns the best outcome's cost, release and index, which is also the order that they rank in.
fn best_of(outcomes: [Outcome]) -> (Price, Hour, Size)? {
  claim every outcome in outcomes {
    if outcome.cents() is some(cents) { result is some((cost, _, _)) and cost.units <= cents }
  }

  claim if result is some((cost, _, index)) {
    index < outcomes.size and outcomes[index].cents() == cost.units
  }

  var ranks = List<(Price, Hour, Size)>()
  for index, outcome in outcomes {
    invariant every at in 0..index {
      if outcomes[at].cents() is some(cents) {
        any rank in ranks { rank.0.units == cents }
      }
    }

    if outcome is :works(quote) and quote.with_later_pours is some(cost) {
      ranks.push((cost, quote.released, index))
    }
  }

  ranks.min()
}

// The outcome of each treatment, if the forms were freed at this hour.
fn Stage.outcomes(self, freed: Hour?) -> List<Outcome> {
  claim if succeeds { result.size == @treatments.size }
  claim if succeeds {
    every index, outcome in result { outcome.cents() == @cost_with(index, freed) }
  }

  placed = placing_hour(@site, @forms, @pour, freed) catch refusal {
    return List.filled(@treatments.size, Outcome.refused(refusal))
  }

  trials = @trials.get(placed) else panic("the forward pass tried every placing hour")
  List.filled_by(trials.size, index => match trials[index] {
    :refused(refusal) => Outcome.refused(refusal)
    :released(hour, bare, fuel_hours) => {
      usage = rent.usage(@forms, freed, placed, hour, bare, fuel_hours)
      Outcome.works(@quote(hour, bare, bill.for_pour(@pour, @forms, @treatments[index], usage)))
    }
  })
}

fn Stage.quote(self, released: Hour, bare: Hour, charges: Bill) -> Quote {
  with_later_pours = @later_costs.get(released).map(later => bill.add(charges.total, later))
  Quote { released, bare, bill: charges, with_later_pours }
}

fn Stage.compare(self, freed: Hour?) -> Comparison {
  claim if succeeds {
    @is_least(result.least, freed) and @cost_with(result.chosen, freed) == result.least.units
  }

  outcomes = @outcomes(freed)
  (least, _, chosen) = best_of(outcomes) else panic("the forward pass found a way through")
  options = List.filled_by(outcomes.size, index => (@treatments[index], outcomes[index]))
  Comparison { options, chosen, least }
}

fn Stage.no_plan(self, freed: Hour?) -> NoPlan {
  var refusals = List<(Treatment, Refusal)>()
  for index, outcome in @outcomes(freed) {
    if outcome is :refused(refusal) { refusals.push((@treatments[index], refusal)) }
  }

  NoPlan { pour: @pour.name, refusals }
}
