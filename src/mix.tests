import ./samples { is_near, standard_mix }

test "strength follows the lab's results, and never passes the last" {
  (hours, psi) = each(
    (0.0, 0.0),
    (6.0, 0.0),
    (15.0, 500.0),
    (24.0, 1000.0),
    (48.0, 1600.0),
    (168.0, 3000.0),
    (672.0, 4200.0),
    (9000.0, 4200.0),
  )

  expect standard_mix().psi_at(hours) == psi
}

test "older concrete is no weaker, and has given off no less heat" (a: u16, b: u16) {
  (younger, older) = (F64(min(a, b)) / 16.0, F64(max(a, b)) / 16.0)
  expect standard_mix().psi_at(younger) <= standard_mix().psi_at(older)
  expect standard_mix().heat_at(younger) <= standard_mix().heat_at(older)
}

// These are exp(5000 (1/293.15 - 1/T)) at 0, 10, 20 and 40 C, worked out separately.
test "concrete ages by Arrhenius's law, and not at all while it's frozen" {
  (temperature, rate) = each((31.9, 0.0), (32.0, 0.287), (50.0, 0.548), (68.0, 1.0), (104.0, 2.972))
  expect is_near(Mix { ..standard_mix(), lab_f: 68.0 }.aging_rate(temperature), rate, 0.001)
}

test "a cubic foot with 20 lb of cement gives off 3,400 Btu, half of it in 20 lab hours" {
  expect standard_mix().heat_at(0.0) == 0.0
  expect is_near(standard_mix().heat_at(20.0), 1700.0, 0.01)
  expect is_near(standard_mix().heat_at(1e9), 3400.0, 0.01)
}

test "a curve that's empty, unsorted, falling or earlier than the set is refused" {
  curve = each(
    "",
    `{"days": 3, "psi": 900}, {"days": 1, "psi": 1000}`,
    `{"days": 1, "psi": 900}, {"days": 1, "psi": 1000}`,
    `{"days": 1, "psi": 900}, {"days": 3, "psi": 800}`,
    `{"days": 0.25, "psi": 900}`,
  )

  expect json.decode<Mix>(
    `{"cement_lb_per_yard": 540, "strength": [` + curve + "]}"
  ) fails json.Error { .. }
}

type Quarters = Int where 0 <= it <= 4

// Every claim about strength or frost rests on `psi_at`, so it's tried on curves of any shape,
// including level ones.
test "any lab curve is met at each result, and followed in straight lines between" (
  steps: [(u8, u8); 4],
  set_hours: u8,
  quarters: Quarters,
) {
  var points: List<(F64, F64)> = [(F64(set_hours) + 1.0, 0.0)], psi = 1.0
  for (hours, gain) in steps {
    psi += F64(gain) * 10.0
    points.push((points[points.size - 1].0 + F64(hours) + 1.0, psi))
  }

  strength = points[1..].map(point => LabResult { days: point.0 / 24.0, psi: point.1 })
  drawn = Mix { strength, set_hours: points[0].0, cement_lb_per_yard: 0.0 }
  share = F64(quarters) / 4.0
  for index in 1..points.size {
    (from, to) = (points[index - 1], points[index])
    age = from.0 * (1.0 - share) + to.0 * share
    expect is_near(drawn.psi_at(age), from.1 * (1.0 - share) + to.1 * share, 1e-6)
  }

  expect drawn.psi_at(points[0].0 * share) == 0.0
  expect drawn.psi_at(1e9) == psi
}
