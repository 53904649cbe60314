// The plan for a whole job. Sets of forms don't affect each other, so each is planned alone.
import ./bill { Bill }
import ./cure { Site }
import ./job { Job }
import ./search { Solution }
import ./weather { Forecast }

pub type Plan {
  pub readonly site: Site,
  pub readonly sets: List<Solution>,
  pub readonly sums: Bill,
}
  // Every set was cured in this weather, by this crew.
  claim every set in @sets { identical(set.rotation.site, @site) }
  // The job's total is that of every pour, to the cent.
  claim @sums.total == @sets.sum(set => set.rotation.bookings.sum(booking => booking.bill.total))

pub fn Plan.new(job: Job, take forecast: Forecast) -> Plan {
  site = Site { forecast, crew: job.crew }
  used = job.forms.filter(forms => job.pours.any(pour => pour.forms == forms.name))
  sets = used.map(forms => search.cheapest(site, job, forms))
  sums = bill.sum(sets.map(set => set.rotation.sums()))
  Plan { site, sets, sums }
}
