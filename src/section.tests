import ./samples { is_near, standard_mix }

const core = layer_count / 2

fn inert_mix() -> Mix { Mix { ..standard_mix(), cement_lb_per_yard: 0.0 } }

fn Section.after(take self, hours: Int, mix: Mix, front: Exposure, back: Exposure) -> Section {
  var section = self
  for _ in 0..hours { section.advance_hour(mix, front, back) }
  section
}

// ASHRAE gives R-0.17 for the air film in a wind of 15 mph.
expect is_near(1.0 / Exposure(20.0, 15.0, 5.0).conductance, 5.17, 0.01)

test "a sealed pour keeps all the heat that its cement gives off" {
  sealed = Exposure { air_f: 0.0, conductance: 0.0 }
  section = Section(each(1.0, 12.0, 120.0), 60.0).after(200, standard_mix(), sealed, sealed)
  rise = standard_mix().heat_at(section.heat_hours[core]) / 36.0
  expect rise > 90.0
  expect section.temperatures.all(temperature => is_near(temperature, 60.0 + rise, 1e-6))
}

// An hour at 100 F is worth 2.26 in the lab, one at 110 F is worth 3.00, and one at 140 F, 6.60.
test "warmth above 110 F speeds the heat, and earns no more strength" {
  (temperature, for_strength, for_heat) = each((100.0, 2.26, 2.26), (140.0, 3.0, 6.6))
  air = Exposure(temperature, 0.0, 0.0)
  section = Section(12.0, temperature).after(1, inert_mix(), air, air)
  expect is_near(section.lab_hours[core], for_strength, 0.01)
  expect is_near(section.heat_hours[core], for_heat, 0.01)
}

// This is the textbook's series for a plane wall, whose first term at a Biot number of 1 has the
// root 0.8603 and the factor 1.1191.
test "a wall with no cement cools as the exact solution does" {
  air = Exposure { air_f: 0.0, conductance: 1.3 }
  section = Section(24.0, 100.0).after(36, inert_mix(), air, air)
  fourier = 1.3 / 36.0 * 36.0
  middle = 111.91 * (-0.8603 * 0.8603 * fourier).exp()
  expect is_near(section.temperatures[core], middle, 0.3)
  expect is_near(section.temperatures[0], middle * 0.8603.cos(), 0.3)
}

// So thin and well covered a wall cools as one lump. It holds 3 Btu for each degree, and loses 0.2
// an hour, so it's about 1.6 F cooler at each quarter hour.
test "a section has its temperatures at each quarter of the latest hour" {
  (air, hours) = (Exposure { air_f: 0.0, conductance: 0.1 }, each(1, 2))
  section = Section(1.0, 100.0).after(hours, inert_mix(), air, air)
  for index, share in [0.25, 0.5, 0.75] {
    expected_f = 100.0 * (-0.2 / 3.0 * (F64(hours - 1) + share)).exp()
    expect section.between_hours[index].all(temperature => is_near(temperature, expected_f, 0.2))
  }
}

test "between warm air and cold, three equal resistances share the drop equally" {
  (warm, cold) =
    (Exposure { air_f: 90.0, conductance: 1.3 }, Exposure { air_f: 0.0, conductance: 1.3 })
  section = Section(12.0, 70.0).after(500, inert_mix(), warm, cold)
  expect is_near(section.temperatures[0], 60.0, 1e-6)
  expect is_near(section.temperatures[layer_count - 1], 30.0, 1e-6)
}

// A plain solver to compare with, which takes explicit steps of 5 seconds on 41 even layers, and
// has the standard mix's formulas written out. It returns each layer's temperature and lab age.
fn reference(inches: F64, hours: Int, front: Exposure, back: Exposure) -> ([F64; 41], [F64; 41]) {
  (spacing, step) = (inches / 12.0 / 40.0, 1.0 / 720.0)
  var temperatures = [65.0; 41], ages = [0.0; 41], heats = [0.0; 41]
  for _ in 0..hours * 720 {
    var inflow = front.conductance * (front.air_f - temperatures[0])
    for i in 0..=40 {
      outflow = if i == 40 {
        back.conductance * (temperatures[i] - back.air_f)
      } else {
        1.3 * (temperatures[i] - temperatures[i + 1]) / spacing
      }

      ages[i] += step * (9000.0 / 532.67 - 9000.0 / (temperatures[i] + 459.67)).exp()
      heat = 3400.0 * (-13.8629 / ages[i]).exp()
      width = if i == 0 or i == 40 { spacing / 2.0 } else { spacing }
      temperatures[i] += ((inflow - outflow) * step / width + heat - heats[i]) / 36.0
      heats[i] = heat
      inflow = outflow
    }
  }

  (temperatures, ages)
}

test "the faces and the core agree with a much finer solver" {
  (inches, hours) = (each(8.0, 24.0, 72.0), each(18, 72))
  (front, back) = (Exposure(40.0, 10.0, 0.0), Exposure(40.0, 10.0, 3.0))
  section = Section(inches, 65.0).after(hours, standard_mix(), front, back)
  (temperatures, ages) = reference(inches, hours, front, back)
  for (layer, fine_layer) in [(0, 0), (core, 20), (layer_count - 1, 40)] {
    expect is_near(section.temperatures[layer], temperatures[fine_layer], 1.0)
    expect is_near(section.heat_hours[layer] / ages[fine_layer], 1.0, 0.03)
  }
}

// The claims can't see a temperature that's impossible, or not a number, which would pass for one
// that isn't freezing.
test "at the extremes of the input, heat comes only from the air and the cement" {
  properties = Mix {
    ..standard_mix(),
    cement_lb_per_yard: each(0.0, 2000.0),
    heat_btu_per_lb: 300.0,
    half_heat_hours: each(0.1, 1000.0),
    activation_k: each(1000.0, 10_000.0),
    lab_f: each(40.0, 180.0),
  }

  (placed_f, air_f) = (each(32.0, 140.0), each(-130.0, 212.0))
  (bare, covered) = (Exposure(air_f, 250.0, 0.0), Exposure(air_f, 0.0, 200.0))
  var section = Section(each(1.0, 240.0), placed_f)
  for _ in 0..24 {
    ages = section.lab_hours
    section.advance_hour(properties, bare, covered)
    rise = properties.cement_lb_per_yard / 27.0 * 300.0 / 36.0
    for layer, temperature in section.temperatures {
      expect min(placed_f, air_f) - 1e-6 <= temperature <= max(placed_f, air_f) + rise + 1e-6
      expect 0.0 <= section.lab_hours[layer] - ages[layer] <= properties.max_credited_rate() + 1e-6
    }
  }
}
