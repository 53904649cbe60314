// Writes a plan as CSV, for a spreadsheet.
import csv
import ./calendar
import ./history
import ./layout { Layout }
import ./plan { Plan }
import ./report

// A row for each pour. There's no total, so that a column can be summed.
pub fn costs(plan: Plan) -> Text {
  var sheet = csv.Writer.for_people(',', line_ending: :lf)
  layout = Layout.of(plan.job)
  sheet.write_row(
    ["pour", "forms"]
      + layout.components.map(component => Text(component.name))
      + ["placed"]
      + layout.milestones.map(milestone => Text(milestone.name))
      + ["rent_days", "form_rent", "heating", "blankets", "mix_extra", "total"]
  )

  for set in plan.sets {
    for booking in set.rotation.bookings {
      names = [booking.pour.name, set.rotation.forms.name] + layout.names(booking.treatment)
      shown_hours = [booking.placed] + layout.hours(booking.release.hour, booking.bare.hour)
      times = shown_hours.map(hour => calendar.timestamp(hour))
      amounts = booking.bill.amounts().map(amount => amount.text())
      sheet.write_row(names + times + ["{booking.rent_days}"] + amounts)
    }
  }

  sheet.take_text()
}

// A row for each hour that each pour is in its forms or its wrap.
pub fn hours(plan: Plan) -> Text {
  var sheet = csv.Writer.for_people(',', line_ending: :lf)
  sheet.write_row(["pour", "time", "outside_f", "coldest_f", "warmest_f", "gap_f", "weakest_psi"])
  for set in plan.sets {
    for booking in set.rotation.bookings {
      for snapshot in history.covered(plan.site.forecast, set.rotation.forms, booking) {
        sheet.write_row([
          booking.pour.name,
          calendar.timestamp(snapshot.hour),
          snapshot.outside.temperature_f.to_fixed(1),
          snapshot.section.coldest_f().to_fixed(1),
          snapshot.section.warmest_f().to_fixed(1),
          snapshot.section.gap_f().to_fixed(1),
          report.weakest_psi(snapshot.section, booking.treatment.properties()),
        ])
      }
    }
  }

  sheet.take_text()
}
