// Lays a plan out as tables for people to read.
import printf
import time { Date }
import unicode { Align }
import ./bill { Bill }
import ./booking { Booking }
import ./calendar { Hour }
import ./cure { Refusal }
import ./job { Job, Treatment, Usd }
import ./layout { Layout }
import ./mix { Mix }
import ./plan { Plan }
import ./search { Comparison, NoPlan }
import ./section { Section }
import ./stretches
import ./warnings { Warning }

pub fn text(plan: Plan) -> Text {
  layout = Layout.of(plan.job)
  var tables = List<Text>()
  for set in plan.sets {
    for index, booking in set.rotation.bookings {
      tables.push(options(layout, booking, set.comparisons[index]))
    }
  }

  tables += [legend, release_dates(layout, plan), form_rent(layout, plan), costs(layout, plan)]
  lines = warning_lines(plan)
  if not lines.is_empty() { tables.push("WARNINGS\n{lines.join("\n")}\n") }
  tables.join("\n")
}

pub fn warning_lines(plan: Plan) -> List<Text> {
  var lines = List<Text>()
  for set in plan.sets {
    for booking in set.rotation.bookings {
      for warning in warnings.for_booking(plan.site.forecast, set.rotation.forms, booking) {
        lines.push(warning_line(booking.pour.name, warning))
      }
    }

    for warning in warnings.for_set(set) {
      lines.push(warning_line(set.rotation.forms.name, warning))
    }
  }

  lines
}

fn warning_line(name: Str, warning: Warning) -> Text {
  "{printf.replace_control_chars(name)}: {warning}"
}

const legend = """
  * marks the plan's choice. "Job" is what another choice would add to the whole job,
  counting its effect on later pours, or "stuck" if they couldn't all be done.

  """

// The first `text_columns` are aligned left, and the numbers after them right.
fn titled_table(title: Str, text_columns: Size, rows: [List<Text>]) -> Text {
  alignments = List.filled_by(rows[0].size, column => if column < text_columns {
    Align.left
  } else {
    Align.right
  })

  "{title}\n{unicode.format_table(rows, alignments)}"
}

fn dollars(amount: Usd) -> Text { amount.text().with_commas() }

// Rounded down, so that strength is never overstated.
pub fn weakest_psi(section: Section, mix: Mix) -> Text {
  mix.psi_at(section.least_lab_hours()).floor().to_fixed(0)
}

fn options(layout: Layout, booking: Booking, comparison: Comparison) -> Text {
  labels: List<Text> = [""] + name_headings(layout) + time_headings(layout)
  var rows: List<List<Text>> = [labels + cost_headings + ["Job"]]
  var ruled_out = ""
  for index, (treatment, outcome) in comparison.options {
    match outcome {
      :works(quote) => {
        mark = if index == comparison.chosen { "*" } else { "" }
        added =
          quote.with_later_pours.map(cost => "+{dollars(cost - comparison.least)}") else "stuck"
        times = time_cells(layout, quote.released, quote.bare)
        rows.push([mark] + layout.names(treatment) + times + cost_cells(quote.bill) + [added])
      }
      :refused(refusal) => ruled_out.add("x  {explain(layout, treatment, refusal)}\n")
    }
  }

  name = printf.replace_control_chars(booking.pour.name)
  title = "OPTIONS ($) for {name}, placed {calendar.describe(booking.placed)}"
  titled_table(title, labels.size, rows) + ruled_out
}

// Why there's no plan, with a line for each treatment of the pour that can't be done.
pub fn reasons(job: Job, failure: NoPlan) -> List<Text> {
  layout = Layout.of(job)
  failure.refusals.map(((treatment, refusal)) => explain(layout, treatment, refusal))
}

fn explain(layout: Layout, treatment: Treatment, refusal: Refusal) -> Text {
  named = layout.components.map(component => "{component.name} {treatment.name_of(component)}")
  printf.replace_control_chars("{named.join(", ")}: {refusal.reason()}")
}

fn release_dates(layout: Layout, plan: Plan) -> Text {
  labels: List<Text> = ["Pour", "Forms", "Placed"] + time_headings(layout)
  var rows: List<List<Text>> = [labels + ["Weakest psi", "Gap F"]]
  for set in plan.sets {
    for booking in set.rotation.bookings {
      placing: List<Text> = [
        booking.pour.name,
        set.rotation.forms.name,
        calendar.describe(booking.placed),
      ]
      rows.push(
        placing + time_cells(layout, booking.release.hour, booking.bare.hour) + [
          weakest_psi(booking.release.section, booking.treatment.properties()).with_commas(),
          booking.release.section.gap_f().to_fixed(1),
        ]
      )
    }
  }

  titled_table("RELEASE DATES", labels.size, rows)
}

fn form_rent(layout: Layout, plan: Plan) -> Text {
  var headings: List<Text> = ["Forms", "From", "Through", "Days", "Per day"]
  if layout.shows_trips { headings.push("Trip") }
  var rows: List<List<Text>> = [headings + ["Rent"]]
  for set in plan.sets {
    for stretch in stretches.of(set.rotation) {
      var cells: List<Text> = [
        set.rotation.forms.name,
        "{Date.from_day_number(stretch.first_day)}",
        "{Date.from_day_number(stretch.last_day)}",
        "{stretch.days}",
        dollars(set.rotation.forms.rent_per_day),
      ]
      if layout.shows_trips { cells.push(dollars(stretch.trip)) }
      rows.push(cells + [dollars(stretch.rent)])
    }
  }

  titled_table("FORM RENT ($)", 3, rows)
}

fn costs(layout: Layout, plan: Plan) -> Text {
  labels: List<Text> = ["Pour"] + name_headings(layout)
  var rows: List<List<Text>> = [labels + ["Days"] + cost_headings]
  for set in plan.sets {
    for booking in set.rotation.bookings {
      rows.push(
        [booking.pour.name]
          + layout.names(booking.treatment)
          + ["{booking.rent_days}"]
          + cost_cells(booking.bill)
      )
    }
  }

  rows.push(["Total"] + List.filled(labels.size, Text("")) + cost_cells(plan.sums))
  titled_table("COSTS ($)", labels.size, rows)
}

fn name_headings(layout: Layout) -> List<Text> {
  layout.components.map(component => Text(component.title))
}

fn time_headings(layout: Layout) -> List<Text> {
  layout.milestones.map(milestone => Text(milestone.title))
}

fn time_cells(layout: Layout, released: Hour, bare: Hour) -> List<Text> {
  layout.hours(released, bare).map(hour => calendar.describe(hour))
}

const cost_headings: List<Text> = ["Rent", "Heating", "Blankets", "Mix extra", "Total"]

fn cost_cells(bill: Bill) -> List<Text> { bill.amounts().map(amount => dollars(amount)) }
