// Writes a plan as CSV, for a spreadsheet.
import csv
import ./calendar
import ./history
import ./plan { Plan }
import ./report

// A row for each hour that each pour is in its forms.
pub fn hours(plan: Plan) -> Text {
  var sheet = csv.Writer.for_people(',', line_ending: :lf)
  sheet.write_row(["pour", "time", "outside_f", "coldest_f", "warmest_f", "gap_f", "weakest_psi"])
  for set in plan.sets {
    for booking in set.rotation.bookings {
      for snapshot in history.in_forms(plan.site.forecast, set.rotation.forms, booking) {
        sheet.write_row([
          booking.pour.name,
          calendar.timestamp(snapshot.hour),
          snapshot.outside.temperature_f.to_fixed(1),
          snapshot.section.coldest_f().to_fixed(1),
          snapshot.section.warmest_f().to_fixed(1),
          report.gap(snapshot.section),
          report.weakest_psi(snapshot.section, booking.treatment.properties()),
        ])
      }
    }
  }

  sheet.take_text()
}
