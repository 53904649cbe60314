// Chooses the cheapest treatments for the pours that share one set of forms.
//
// A pour's cheapest treatment may push the next pour into a weekend or a cold snap, so they can't
// be chosen one at a time. But later pours depend only on the hour at which the forms are freed. So
// a forward pass finds each hour at which that can happen, a backward pass finds the least that
// the remaining pours cost from there, and a last pass books the best treatments.
import parallel
import ./bill { Bill }
import ./calendar { Hour }
import ./cure { Refusal, Setup, Site }
import ./job { FormSet, Job, Pour, Price, Treatment, WholeHours }
import ./rotation { Rotation }

// `with_later_pours` is this bill plus the least that the set's later pours then cost. It's none if
// they can't all be done.
pub data Quote { released: Hour, bill: Bill, with_later_pours: Price? }

pub type Outcome = works(Quote) | refused(Refusal)

// What each treatment would have done for one pour, after the pours before it went as planned.
pub data Comparison { options: List<(Treatment, Outcome)>, chosen: Size, least: Price }

// There's a comparison for each of the rotation's bookings.
pub data Solution { rotation: Rotation, comparisons: List<Comparison> }

// No choice of treatments gets this pour out of its forms. The refusals are those for the earliest
// that the forms could be free.
pub data NoPlan { pour: Text, refusals: List<(Treatment, Refusal)> }

type Trial = released(hour: Hour, fuel_hours: WholeHours) | refused(Refusal)

// One pour's part of the search.
type Stage {
  site: read Site,
  forms: read FormSet,
  pour: Pour,
  treatments: List<Treatment>,
  // For each hour at which the pour may be placed, how it cures under each treatment.
  trials: Map<Hour, List<Trial>> = Map(),
  // For each hour at which it may be released, the least that the later pours cost, if they can be
  // done.
  later_costs: Map<Hour, Price> = Map(),
}

pub fn cheapest(site: Site, job: Job, forms: FormSet) -> Solution {
  claim if succeeds {
    identical(result.rotation.site, site) and identical(result.rotation.forms, forms)
  }

  claim if succeeds { identical(result.rotation.pours(), job.pours_on(forms)) }

  var stages = List<Stage>(), freed_hours: List<Hour?> = [none]
  pours = job.pours.filter(pour => pour.forms == forms.name)
  for index, pour in pours {
    invariant stages.size == index
      and every at, stage in stages { identical(stage.pour, pours[at]) }

    var stage = Stage { site, forms, pour, treatments: job.treatments_for(pour) }
    for freed in freed_hours { stage.run_trials(freed) }
    releases = stage.release_hours()
    if releases.is_empty() { fail stage.no_plan(freed_hours[0]) }
    freed_hours = releases.map(hour => some(hour))
    stages.push(stage)
  }

  find_later_costs(edit stages)

  var solution = Solution { rotation: Rotation(site, forms), comparisons: [] }
  for index, stage in stages {
    invariant identical(solution.rotation.pours(), pours[..index])

    comparison = stage.compare(solution.rotation.freed())
    solution.rotation.book(site, stage.pour, stage.treatments[comparison.chosen]) catch Refusal(_) {
      panic("this treatment worked in its trial")
    }

    solution.comparisons.push(comparison)
  }

  solution
}

fn Stage.run_trials(edit self, freed: Hour?) {
  placed = rotation.placing_hour(@site, @forms, @pour, freed) catch _ { return }
  if @trials.has(placed) { return }
  @trials[placed] = parallel.map(@treatments, treatment => @trial(treatment, placed))
}

fn Stage.trial(self, treatment: Treatment, placed: Hour) -> Trial {
  release = cure.release(
    @site,
    Setup { pour: @pour, forms: @forms, treatment },
    placed,
  ) catch refusal {
    return :refused(refusal)
  }

  :released(release.hour, release.fuel_hours)
}

// Earliest first.
fn Stage.release_hours(self) -> List<Hour> {
  var hours = Set<Hour>()
  for _, trials in @trials {
    for trial in trials {
      if trial is :released(hour, _) { hours.add(hour) }
    }
  }

  hours.keys().sorted()
}

fn find_later_costs(edit stages: List<Stage>) {
  claim stages.size == (old stages).size
  claim every index, stage in stages { identical(stage.pour, (old stages)[index].pour) }

  for index in reverse 0..stages.size {
    for hour in stages[index].release_hours() {
      if index == stages.size - 1 {
        stages[index].later_costs[hour] = 0
      } else if best_of(stages[index + 1].outcomes(hour)) is some((cost, _, _)) {
        stages[index].later_costs[hour] = cost
      }
    }
  }
}

// Returns the best outcome's cost, release and index, which is also the order that they rank in.
fn best_of(outcomes: [Outcome]) -> (Price, Hour, Size)? {
  var ranks = List<(Price, Hour, Size)>()
  for index, outcome in outcomes {
    if outcome is :works(quote) and quote.with_later_pours is some(cost) {
      ranks.push((cost, quote.released, index))
    }
  }

  ranks.min()
}

// The outcome of each treatment, if the forms were freed at this hour.
fn Stage.outcomes(self, freed: Hour?) -> List<Outcome> {
  placed = rotation.placing_hour(@site, @forms, @pour, freed) catch refusal {
    return List.filled(@treatments.size, Outcome.refused(refusal))
  }

  trials = @trials.get(placed) else panic("the forward pass tried every placing hour")
  List.filled_by(trials.size, index => match trials[index] {
    :refused(refusal) => Outcome.refused(refusal)
    :released(hour, fuel_hours) => {
      usage = rotation.usage(freed, placed, hour, fuel_hours)
      Outcome.works(@quote(hour, bill.for_pour(@pour, @forms, @treatments[index], usage)))
    }
  })
}

fn Stage.quote(self, released: Hour, charges: Bill) -> Quote {
  with_later_pours = @later_costs.get(released).map(later => bill.add(charges.total, later))
  Quote { released, bill: charges, with_later_pours }
}

fn Stage.compare(self, freed: Hour?) -> Comparison {
  outcomes = @outcomes(freed)
  (least, _, chosen) = best_of(outcomes) else panic("the forward pass found a way through")
  options = List.filled_by(outcomes.size, index => (@treatments[index], outcomes[index]))
  Comparison { options, chosen, least }
}

fn Stage.no_plan(self, freed: Hour?) -> NoPlan {
  var refusals = List<(Treatment, Refusal)>()
  for index, outcome in @outcomes(freed) {
    if outcome is :refused(refusal) { refusals.push((@treatments[index], refusal)) }
  }

  NoPlan { pour: @pour.name, refusals }
}
