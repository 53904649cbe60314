// Decides what's shown of a job, in the report, the sheet of costs and the reasons for no plan.
import ./calendar { Hour }
import ./job { Component, Job, Treatment }

pub table Milestone | title: Str {
  released          | "Released"
  bare              | "Bare"
}

// The report heads a column with the `title` of a component or a milestone. The sheet and the
// reasons print its `name`.
pub data Layout { components: List<Component>, milestones: List<Milestone>, shows_trips: Bool }

// Wraps and bare hours are shown for every pour if the job protects any, and otherwise for none.
// Trips are shown if any set has a price for one, even a set with no pours.
pub fn Layout.of(job: Job) -> Layout {
  shows_trips = job.forms.any(forms => forms.round_trip is not none)
  if job.pours.any(pour => pour.protect) {
    Layout { components: Component.all, milestones: Milestone.all, shows_trips }
  } else {
    Layout { components: [:mix, :blanket, :heater], milestones: [:released], shows_trips }
  }
}

pub fn Layout.names(self, treatment: Treatment) -> List<Text> {
  @components.map(component => treatment.name_of(component))
}

pub fn Layout.hours(self, released: Hour, bare: Hour) -> List<Hour> {
  @milestones.map(milestone => match milestone {
    :released => released
    :bare => bare
  })
}
