// The plan for a whole job. Sets of forms don't affect each other, so each is planned alone.
import ./bill { Bill }
import ./cure { Site }
import ./job { Job, are_distinct }
import ./rotation { Rotation }
import ./search { NoPlan, Solution }
import ./weather { Forecast }

pub type Plan {
  pub readonly job: Job,
  pub readonly site: Site,
  pub readonly sets: List<Solution>,
  pub readonly sums: Bill,
}
  // Every set was cured in this weather, by this crew.
  claim every set in @sets { identical(set.rotation.site, @site) }
  // The job's total is that of every pour, to the cent.
  claim @sums.total == @sets.sum(set => set.rotation.bookings.sum(booking => booking.bill.total))
  // Its rent is what the yard would charge for all the sets.
  claim @sums.form_rent.units == @sets.sum(set => set.rotation.rent_due())

pub fn Plan.new(job: Job, take forecast: Forecast) -> Plan {
  proved require job.gives_each_pour_a_set()

  claim if succeeds {
    identical(result.site, Site { forecast: old forecast, crew: job.crew })
  }

  // Every pour is in the plan exactly once, on its own set of forms and in the order listed: its
  // set is there, no set is there twice, and each set has just its own pours.
  claim if succeeds {
    every pour in job.pours { set_names(result.sets).has(pour.forms) }
  }

  claim if succeeds { are_distinct(set_names(result.sets)) }
  claim if succeeds {
    every set in result.sets { serves_its_pours(set.rotation, job) }
  }

  // No other choice of treatments is cheaper for any set, and so none is for the job.
  claim if succeeds {
    every set in result.sets {
      search.is_candidate(set.rotation, result.site, job, set.rotation.forms)
        and search.is_cheapest(set.rotation, result.site, job, set.rotation.forms)
    }
  }

  // A job is only turned down if no choice of treatments gets some set through its pours.
  claim if fails NoPlan { .. } {
    any forms in job.forms {
      search.is_impossible(Site { forecast: old forecast, crew: job.crew }, job, forms)
    }
  }

  site = Site { forecast, crew: job.crew }
  var sets = List<Solution>()
  for index, forms in job.forms {
    invariant every set in sets {
      serves_its_pours(set.rotation, job) and identical(set.rotation.site, site)
    }

    invariant every set in sets {
      any at in 0..index { job.forms[at].name == set.rotation.forms.name }
    }

    // Each set so far has its own cheapest rotation.
    invariant every set in sets {
      search.is_candidate(set.rotation, site, job, set.rotation.forms)
        and search.is_cheapest(set.rotation, site, job, set.rotation.forms)
    }

    invariant are_distinct(set_names(sets))
    invariant every pour in job.pours {
      every at in 0..index {
        job.forms[at].name != pour.forms or set_names(sets).has(pour.forms)
      }
    }

    if job.pours.any(pour => pour.forms == forms.name) {
      sets.push(search.cheapest(site, job, forms))
    }
  }

  bills = sets.map(set => set.rotation.sums())

  // Without this step, the job's total takes a long search to prove.
  prove every index, set in sets {
    bills[index].total == set.rotation.bookings.sum(booking => booking.bill.total)
  }

  Plan { job, site, sets, sums: bill.sum(bills) }
}

spec fn set_names(sets: [Solution]) -> [Text] { sets.map(set => set.rotation.forms.name) }

spec fn serves_its_pours(rotation: Rotation, job: Job) -> Bool {
  rotation.bookings.size > 0
    and identical(rotation.pours(), job.pours_on(rotation.forms))
    and any forms in job.forms { identical(forms, rotation.forms) }
}
