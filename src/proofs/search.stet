// Why the search finds the cheapest rotation. Any rival's releases are among the hours that the
// forward pass found (`is_reached`), and from each of those, the backward pass recorded no more
// than the rival goes on to pay (`costs_no_less`). The third pass pays just what was recorded.
part of search

// The release, the bare hour and the fuel, or none if the treatment is ruled out. Only claims call
// this.
fn ending(
  site: Site,
  forms: FormSet,
  pour: Pour,
  treatment: Treatment,
  placed: Hour,
) -> (Hour, Hour, WholeHours)? {
  setup = Setup { pour, forms, treatment }
  release = cure.release(site, setup, placed) catch _ { return none }
  bare = wrapping.bare(site, setup, release) catch _ { return none }
  (release.hour, bare.hour, release.fuel_hours)
}

spec fn Trial.is_true_to(self, end: (Hour, Hour, WholeHours)?) -> Bool {
  match self {
    :released(hour, bare, fuel_hours) => end == (hour, bare, fuel_hours)
    :refused(_) => end is none
  }
}

spec fn Stage.attempt(self, index: Int, freed: Hour?) -> (Hour, Price)? {
  rotation.attempt(@site, @forms, @pour, try @treatments.get(index), freed)
}

// One of these trials releases the pour at this hour.
spec fn may_end_at(tried: Map<Hour, List<Trial>>, hour: Hour) -> Bool {
  any _, trials in tried {
    any trial in trials { trial is :released(end, _, _) and end == hour }
  }
}

// What this treatment and the later pours cost together, in cents.
spec fn Stage.cost_with(self, index: Int, freed: Hour?) -> Int? {
  (released, total) = try @attempt(index, freed)
  total.units + (try @later_costs.get(released)).units
}

// No treatment costs less than `least`, and one costs just that. It's none if none of them works.
spec fn Stage.is_least(self, least: Price?, freed: Hour?) -> Bool {
  (every index in 0..@treatments.size {
    if @cost_with(index, freed) is some(cents) { least is some(cost) and cost.units <= cents }
  })
    and (least is not some(cost)
      or any index in 0..@treatments.size { @cost_with(index, freed) == cost.units })
}

spec fn Stage.has_tried(self, freed: Hour?) -> Bool {
  every index in 0..@treatments.size {
    if @attempt(index, freed) is some((released, _)) { may_end_at(@trials, released) }
  }
}

spec fn Outcome.cents(self) -> Int? {
  if self is :works(quote) and quote.with_later_pours is some(cost) { cost.units } else { none }
}

spec fn Stage.is_for(self, site: Site, job: Job, forms: FormSet, pour: Pour) -> Bool {
  identical(@site, site)
    and identical(@forms, forms)
    and identical(@pour, pour)
    and every treatment: Treatment {
      is_among(treatment, @treatments) == job.offers(pour, treatment)
    }
}

spec fn are_for(stages: [Stage], site: Site, job: Job, forms: FormSet) -> Bool {
  stages.size <= job.pours_on(forms).size
    and every index, stage in stages { stage.is_for(site, job, forms, job.pours_on(forms)[index]) }
}

// The set may be free at this hour, once it has been through the first `done` stages.
spec fn may_be_freed(stages: [Stage], done: Int, freed: Hour?) -> Bool {
  match freed {
    none => done == 0
    some(hour) => 0 < done <= stages.size and may_end_at(stages[done - 1].trials, hour)
  }
}

// What the forward pass achieves.
spec fn are_explored(stages: [Stage]) -> Bool {
  every index, stage in stages {
    every freed: Hour? {
      not may_be_freed(stages, index, freed) or stage.has_tried(freed)
    }
  }
}

spec fn is_priced(stages: [Stage], index: Int) -> Bool {
  0 <= index < stages.size and every hour: Hour {
    if may_end_at(stages[index].trials, hour) {
      later = stages[index].later_costs.get(hour)
      if index == stages.size - 1 {
        later is some(cost) and cost == 0
      } else {
        stages[index + 1].is_least(later, hour)
      }
    }
  }
}

// What the backward pass achieves.
spec fn are_priced(stages: [Stage]) -> Bool {
  every index in 0..stages.size { is_priced(stages, index) }
}

// Each of a candidate's bookings is one of its stage's attempts.
proof fn find_attempt(
  stages: [Stage],
  rival: Rotation,
  site: Site,
  job: Job,
  forms: FormSet,
  index: Int,
) {
  require are_for(stages, site, job, forms),
    is_candidate(rival, site, job, forms),
    0 <= index < stages.size

  claim index < rival.bookings.size and any choice in 0..stages[index].treatments.size {
    stages[index].attempt(choice, freed_by(rival.bookings[..index]))
      == (rival.bookings[index].release.hour, rival.bookings[index].bill.total)
  }

  prove is_among(rival.bookings[index].treatment, stages[index].treatments)
}

proof fn is_reached(
  stages: [Stage],
  rival: Rotation,
  site: Site,
  job: Job,
  forms: FormSet,
  done: Int,
) {
  require are_for(stages, site, job, forms),
    are_explored(stages),
    is_candidate(rival, site, job, forms),
    0 <= done <= stages.size
  decreases done

  claim done <= rival.bookings.size and may_be_freed(stages, done, freed_by(rival.bookings[..done]))

  if done > 0 {
    is_reached(stages, rival, site, job, forms, done - 1)
    find_attempt(stages, rival, site, job, forms, done - 1)
  }
}

proof fn costs_no_less(
  stages: [Stage],
  rival: Rotation,
  site: Site,
  job: Job,
  forms: FormSet,
  index: Int,
  least: Price?,
) {
  require are_for(stages, site, job, forms),
    are_explored(stages),
    are_priced(stages),
    is_candidate(rival, site, job, forms)
  require 0 <= index < stages.size, stages.size == rival.bookings.size
  require stages[index].is_least(least, freed_by(rival.bookings[..index]))
  decreases stages.size - index

  claim least is some(cost) and cost.units <= cents_for(rival.bookings[index..])

  released = rival.bookings[index].release.hour
  later = stages[index].later_costs.get(released)
  is_reached(stages, rival, site, job, forms, index + 1)
  find_attempt(stages, rival, site, job, forms, index)
  if index + 1 < stages.size {
    costs_no_less(stages, rival, site, job, forms, index + 1, later)
  }
}
