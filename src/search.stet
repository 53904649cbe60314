// Chooses the cheapest treatments for the pours that share one set of forms.
//
// A pour's cheapest treatment may push the next pour into a weekend or a cold snap, so they can't
// be chosen one at a time. But later pours depend only on the hour at which the forms are freed. So
// a forward pass finds each hour at which that can happen, a backward pass finds the least that
// the remaining pours cost from there, and a last pass books the best treatments.
part proofs/search, proofs/trips

import parallel
import ./bill { Bill }
import ./calendar { Hour }
import ./cure { Refusal, Setup, Site }
import ./job { FormSet, Job, Pour, Price, Treatment, WholeHours, is_among }
import ./rotation { Booking, Rotation, freed_by }
import ./wrapping

// `with_later_pours` is this bill plus the least that the set's later pours then cost. It's none if
// they can't all be done.
pub data Quote { released: Hour, bare: Hour, bill: Bill, with_later_pours: Price? }

pub type Outcome = works(Quote) | refused(Refusal)

// What each treatment would have done for one pour, after the pours before it went as planned.
pub data Comparison { options: List<(Treatment, Outcome)>, chosen: Size, least: Price }

// There's a comparison for each of the rotation's bookings. If the forecast's end stopped any
// choices of treatments, even ones that are in no comparison, each of them would hold the forms
// until `cut_short_at` at least, and cost `cut_short_cost` at least, if that can be counted.
pub data Solution {
  rotation: Rotation,
  comparisons: List<Comparison>,
  cut_short_at: Hour?,
  cut_short_cost: Price?,
}

// No choice of treatments gets this pour out of its forms. The refusals are those for the earliest
// that the forms could be free. `has_protected_pour` is about the whole job.
pub data NoPlan { pour: Text, refusals: List<(Treatment, Refusal)>, has_protected_pour: Bool }

type Trial = released(hour: Hour, bare: Hour, fuel_hours: WholeHours) | refused(Refusal)

// One pour's part of the search.
type Stage {
  site: read Site,
  forms: read FormSet,
  pour: Pour,
  treatments: List<Treatment>,
  // For each hour at which the pour may be placed, how it cures under each treatment.
  trials: Map<Hour, List<Trial>> = Map(),
  // For each hour at which it may be released, the least that the later pours cost, if they can be
  // done.
  later_costs: Map<Hour, Price> = Map(),
  // For each choice that the forecast's end stops at this pour, how long it's sure to hold the
  // forms.
  cut_short_at: List<Hour> = [],
}
  // A saved trial is never for another hour or treatment.
  claim every placed, trials in @trials {
    trials.size == @treatments.size and every index, trial in trials {
      trial.is_true_to(ending(@site, @forms, @pour, @treatments[index], placed))
    }
  }

// Any way at all to book the set's pours in order, with treatments that the job offers them.
pub spec fn is_candidate(rotation: Rotation, site: Site, job: Job, forms: FormSet) -> Bool {
  identical(rotation.site, site)
    and identical(rotation.forms, forms)
    and identical(rotation.pours(), job.pours_on(forms))
    and every booking in rotation.bookings { job.offers(booking.pour, booking.treatment) }
}

pub spec fn cents_for(bookings: [Booking]) -> Int {
  bookings.sum(booking => booking.bill.total.units)
}

pub spec fn is_impossible(site: Site, job: Job, forms: FormSet) -> Bool {
  every rival: Rotation { not is_candidate(rival, site, job, forms) }
}

pub spec fn is_cheapest(chosen: Rotation, site: Site, job: Job, forms: FormSet) -> Bool {
  every rival: Rotation {
    not is_candidate(rival, site, job, forms)
      or cents_for(chosen.bookings) <= cents_for(rival.bookings)
  }
}

pub fn cheapest(site: Site, job: Job, forms: FormSet) -> Solution {
  claim if succeeds { is_candidate(result.rotation, site, job, forms) }
  claim if succeeds { is_cheapest(result.rotation, site, job, forms) }
  claim if fails NoPlan { .. } { is_impossible(site, job, forms) }

  var stages = explore(site, job, forms)
  find_later_costs(edit stages)
  book_best(site, job, forms, stages)
}

fn explore(site: Site, job: Job, forms: FormSet) -> List<Stage> {
  claim if succeeds {
    result.size == job.pours_on(forms).size
      and are_for(result, site, job, forms)
      and are_explored(result)
  }

  claim if fails NoPlan { .. } { is_impossible(site, job, forms) }

  var stages = List<Stage>(), freed_hours: List<Hour?> = [none]
  for index, pour in job.pours.filter(pour => pour.forms == forms.name) {
    invariant stages.size == index and are_for(stages, site, job, forms)
    invariant are_explored(stages)
    invariant every freed: Hour? {
      not may_be_freed(stages, index, freed) or freed_hours.has(freed)
    }

    stage = Stage.new(site, job, forms, pour, freed_hours)
    releases = stage.release_hours()
    if releases.is_empty() {
      prove every rival: Rotation {
        if is_candidate(rival, site, job, forms) { false }
      } by {
        is_reached(stages + [stage], rival, site, job, forms, index + 1)
      }

      fail stage.no_plan(job, freed_hours[0])
    }

    freed_hours = releases.map(hour => some(hour))
    stages.push(stage)
  }

  stages
}

fn Stage.new(site: Site, job: Job, forms: FormSet, pour: Pour, freed_hours: [Hour?]) -> Stage {
  from site, forms

  claim result.is_for(site, job, forms, pour)
  claim every freed in freed_hours { result.has_tried(freed) }

  var stage = Stage { site, forms, pour, treatments: job.treatments_for(pour) }
  for freed in freed_hours { stage.run_trials(freed) }

  stage
}

fn Stage.run_trials(edit self, freed: Hour?) {
  claim identical(self, Stage { ..old self, trials: @trials, cut_short_at: @cut_short_at })
  claim @has_tried(freed)
  claim every hour: Hour {
    if may_end_at(old @trials, hour) { may_end_at(@trials, hour) }
  }

  placed = rotation.placing_hour(@site, @forms, @pour, freed) catch _ {
    @cut_short_at.push(@site.forecast.last_hour())
    return
  }

  if @trials.has(placed) { return }
  trials = parallel.map(@treatments, treatment => @trial(treatment, placed))
  @cut_short_at.extend(trials.filter_map(trial => {
    if trial is :refused(refusal) { held_until(refusal, @site) } else { none }
  }))

  @trials[placed] = trials
}

// If the forecast's end stopped a pour, the hour until which it's sure to hold the forms.
fn held_until(refusal: Refusal, site: Site) -> Hour? {
  match refusal {
    :after_forecast | :still_in_forms => site.forecast.last_hour()
    :no_safe_week(in_forms_until) => in_forms_until
    :weak_mix | :freezes | :passes_gap | :before_forecast => none
  }
}

fn Stage.trial(self, treatment: Treatment, placed: Hour) -> Trial {
  claim result.is_true_to(ending(@site, @forms, @pour, treatment, placed))

  setup = Setup { pour: @pour, forms: @forms, treatment }
  release = cure.release(@site, setup, placed) catch refusal { return :refused(refusal) }
  bare = wrapping.bare(@site, setup, release) catch refusal { return :refused(refusal) }
  :released(release.hour, bare.hour, release.fuel_hours)
}

// Earliest first.
fn Stage.release_hours(self) -> List<Hour> {
  claim every hour: Hour {
    if may_end_at(@trials, hour) { result.has(hour) }
  }

  var hours = Set<Hour>()
  for _, trials in @trials {
    hours.extend(trials.filter_map(trial => if trial is :released(hour, _, _) {
      hour
    } else {
      none
    }))
  }

  hours.keys().sorted()
}

fn find_later_costs(edit stages: List<Stage>) {
  claim stages.size == (old stages).size
  claim every index, stage in stages {
    identical(stage, Stage { ..(old stages)[index], later_costs: stage.later_costs })
  }

  claim if succeeds { are_priced(stages) }

  for index in reverse 0..stages.size {
    invariant every at in index..stages.size { is_priced(stages, at) }

    costs = least_costs(stages.get(index + 1), stages[index].release_hours())
    stages[index].later_costs = costs
  }
}

// The least that the next pour and those after it cost, from each of these hours.
fn least_costs(next: read Stage?, hours: [Hour]) -> Map<Hour, Price> {
  claim if succeeds {
    every hour in hours {
      if next is some(stage) {
        stage.is_least(result.get(hour), hour)
      } else {
        result.get(hour) is some(cost) and cost == 0
      }
    }
  }

  var costs = Map<Hour, Price>()
  for index, hour in hours {
    invariant every known, cost in costs {
      if next is some(stage) { stage.is_least(cost, known) } else { cost == 0 }
    }

    invariant every at in 0..index {
      costs.has(hours[at]) or (next is some(stage) and stage.is_least(none, hours[at]))
    }

    if next is not some(stage) {
      costs[hour] = 0
    } else if best_of(stage.outcomes(hour)) is some((cost, _, _)) {
      costs[hour] = cost
    }
  }

  costs
}

fn book_best(site: Site, job: Job, forms: FormSet, stages: [Stage]) -> Solution {
  proved require stages.size == job.pours_on(forms).size and are_for(stages, site, job, forms)
  proved require are_explored(stages) and are_priced(stages)

  claim if succeeds { is_candidate(result.rotation, site, job, forms) }
  claim if succeeds { is_cheapest(result.rotation, site, job, forms) }

  cut_short_at = stages.flat_map(stage => stage.cut_short_at).min()
  var solution = Solution {
    rotation: Rotation(site, forms),
    comparisons: [],
    cut_short_at,
    cut_short_cost: least_cost_cut_short(stages),
  }

  spec var least: Price = 0
  for index, stage in stages {
    invariant identical(solution.rotation.pours(), job.pours_on(forms)[..index])
    invariant every booking in solution.rotation.bookings {
      job.offers(booking.pour, booking.treatment)
    }

    invariant may_be_freed(stages, index, freed_by(solution.rotation.bookings))
    invariant index == 0 or stages[0].is_least(least, none)
    invariant if freed_by(solution.rotation.bookings) is some(hour) {
      index > 0
        and stages[index - 1].later_costs.get(hour) is some(later)
        and cents_for(solution.rotation.bookings) + later.units <= least.units
    }

    comparison = stage.compare(solution.rotation.freed())
    spec least = if index == 0 { comparison.least } else { least }
    prove index == 0 or is_priced(stages, index - 1)
    prove stage.has_tried(solution.rotation.freed())
    solution.rotation.book(site, stage.pour, stage.treatments[comparison.chosen]) catch Refusal(_) {
      panic("this treatment worked in its trial")
    }

    solution.comparisons.push(comparison)
  }

  prove cents_for(solution.rotation.bookings) <= least.units
  prove every rival: Rotation {
    if is_candidate(rival, site, job, forms) { least.units <= cents_for(rival.bookings) }
  } by {
    if stages.size > 0 { costs_no_less(stages, rival, site, job, forms, 0, least) }
  }

  solution
}

// Of the choices that the forecast's end stops, the least that one has cost by then. A choice whose
// cost is too large to count can't be cheaper than the plan, so it's passed over.
fn least_cost_cut_short(stages: [Stage]) -> Price? {
  var costs = List<Price>(), least_spent: Map<Hour?, Price> = Map.of_pairs([(none, 0)])
  for stage in stages {
    for freed, spent in replace(edit least_spent, Map()) {
      for index, outcome in stage.outcomes(freed) {
        charges = match outcome {
          :works(quote) => quote.bill
          :refused(refusal) => stage.bill_cut_short(index, freed, refusal) else continue
        }

        cost = bill.add(spent, charges.total) catch _ { continue }
        if outcome is :works(quote) {
          edit least = least_spent.get_or_insert(quote.released, cost)
          least = min(least, cost)
        } else {
          costs.push(cost)
        }
      }
    }
  }

  costs.min()
}

// If the forecast's end stopped this treatment, its bill until then, with no fuel. A pour that
// wasn't placed is billed as if placed at the last hour, since no later placing costs less.
fn Stage.bill_cut_short(self, index: Size, freed: Hour?, refusal: Refusal) -> Bill? {
  until = try held_until(refusal, @site)
  placed = rotation.placing_hour(@site, @forms, @pour, freed) catch _ { until }
  usage = rotation.usage(@forms, freed, placed, until, until, 0)
  bill.for_pour(@pour, @forms, @treatments[index], usage) catch _ { return none }
}

// Returns the best outcome's cost, release and index, which is also the order that they rank in.
fn best_of(outcomes: [Outcome]) -> (Price, Hour, Size)? {
  claim every outcome in outcomes {
    if outcome.cents() is some(cents) { result is some((cost, _, _)) and cost.units <= cents }
  }

  claim if result is some((cost, _, index)) {
    index < outcomes.size and outcomes[index].cents() == cost.units
  }

  var ranks = List<(Price, Hour, Size)>()
  for index, outcome in outcomes {
    invariant every at in 0..index {
      if outcomes[at].cents() is some(cents) {
        any rank in ranks { rank.0.units == cents }
      }
    }

    if outcome is :works(quote) and quote.with_later_pours is some(cost) {
      ranks.push((cost, quote.released, index))
    }
  }

  ranks.min()
}

// The outcome of each treatment, if the forms were freed at this hour.
fn Stage.outcomes(self, freed: Hour?) -> List<Outcome> {
  claim if succeeds { result.size == @treatments.size }
  claim if succeeds {
    every index, outcome in result { outcome.cents() == @cost_with(index, freed) }
  }

  placed = rotation.placing_hour(@site, @forms, @pour, freed) catch refusal {
    return List.filled(@treatments.size, Outcome.refused(refusal))
  }

  trials = @trials.get(placed) else panic("the forward pass tried every placing hour")
  List.filled_by(trials.size, index => match trials[index] {
    :refused(refusal) => Outcome.refused(refusal)
    :released(hour, bare, fuel_hours) => {
      usage = rotation.usage(@forms, freed, placed, hour, bare, fuel_hours)
      Outcome.works(@quote(hour, bare, bill.for_pour(@pour, @forms, @treatments[index], usage)))
    }
  })
}

fn Stage.quote(self, released: Hour, bare: Hour, charges: Bill) -> Quote {
  with_later_pours = @later_costs.get(released).map(later => bill.add(charges.total, later))
  Quote { released, bare, bill: charges, with_later_pours }
}

fn Stage.compare(self, freed: Hour?) -> Comparison {
  claim if succeeds {
    @is_least(result.least, freed) and @cost_with(result.chosen, freed) == result.least.units
  }

  outcomes = @outcomes(freed)
  (least, _, chosen) = best_of(outcomes) else panic("the forward pass found a way through")
  options = List.filled_by(outcomes.size, index => (@treatments[index], outcomes[index]))
  Comparison { options, chosen, least }
}

fn Stage.no_plan(self, job: Job, freed: Hour?) -> NoPlan {
  var refusals = List<(Treatment, Refusal)>()
  for index, outcome in @outcomes(freed) {
    if outcome is :refused(refusal) { refusals.push((@treatments[index], refusal)) }
  }

  NoPlan { pour: @pour.name, refusals, has_protected_pour: job.has_protected_pour() }
}
