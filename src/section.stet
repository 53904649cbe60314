// Steps the temperature and age of each layer through the thickness of a pour.
import math { pi }
import ./mix { Mix }

const layer_count = 13
const steps_per_hour = 4
pub const minutes_per_step = 60 / steps_per_hour

// These are typical of normal-weight concrete.
const conductivity = 1.3    // Btu per hour, foot and degree
const heat_capacity = 36.0  // Btu per cubic foot and degree

pub type Layers = [F64; layer_count]

// What one face of a pour loses its heat to. Conductance is in Btu per hour, square foot and
// degree.
pub data Exposure { air_f: F64, conductance: F64 }

// `r_value` is that of the forms and blankets. The film of air outside them thins in the wind.
pub fn Exposure.new(air_f: F64, wind_mph: F64, r_value: F64) -> Exposure {
  air_film = 1.0 / (1.5 + 0.3 * wind_mph)
  Exposure { air_f, conductance: 1.0 / (r_value + air_film) }
}

// One square foot of a pour, at a whole hour. The first and last layers lie on its two faces.
// `between_hours` has its temperatures at 15, 30 and 45 minutes past the previous hour, which for a
// fresh pour are just those that it's placed at.
pub type Section {
  pub readonly temperatures: Layers,
  pub readonly between_hours: [Layers; steps_per_hour - 1],
  pub readonly lab_hours: Layers = [0.0; layer_count],  // the age that counts toward strength
  heat_hours: Layers = [0.0; layer_count],              // the age that counts toward heat
  heat_given_off: Layers = [0.0; layer_count],          // Btu per cubic foot
  last_change: Layers = [0.0; layer_count],             // degrees, over the latest step
  widths_ft: Layers,
  links: [F64; layer_count - 1],  // the conductance from each layer to the next
}

// Layers are thinnest at the faces, where the temperature changes most sharply.
fn depth_share(layer: Int) -> F64 { (1.0 - (pi * F64(layer) / F64(layer_count - 1)).cos()) / 2.0 }

pub fn Section.new(thickness_in: F64, placed_f: F64) -> Section {
  var widths_ft = [0.0; layer_count], links = [0.0; layer_count - 1]
  for layer in 0..layer_count - 1 {
    spacing_ft = thickness_in / 12.0 * (depth_share(layer + 1) - depth_share(layer))
    widths_ft[layer] += spacing_ft / 2.0
    widths_ft[layer + 1] += spacing_ft / 2.0
    links[layer] = conductivity / spacing_ft
  }

  temperatures = [placed_f; layer_count]
  Section { temperatures, between_hours: [temperatures; steps_per_hour - 1], widths_ft, links }
}

pub fn gap_across(temperatures: Layers) -> F64 {
  (temperatures.max() else never) - (temperatures.min() else never)
}

pub fn Section.warmest_f(self) -> F64 { @temperatures.max() else never }
pub fn Section.coldest_f(self) -> F64 { @temperatures.min() else never }
pub fn Section.gap_f(self) -> F64 { gap_across(@temperatures) }
pub fn Section.least_lab_hours(self) -> F64 { @lab_hours.min() else never }

pub fn Section.advance_hour(edit self, mix: Mix, front: Exposure, back: Exposure) {
  hours = 1.0 / F64(steps_per_hour)
  for step in 0..steps_per_hour {
    before = @temperatures
    if step > 0 { @between_hours[step - 1] = before }
    @hydrate(mix, hours)
    @conduct(front, back, hours)
    for layer in 0..layer_count { @last_change[layer] = @temperatures[layer] - before[layer] }
  }
}

// Ages each layer at its own temperature, and warms it by the heat that this releases.
fn Section.hydrate(edit self, mix: Mix, hours: F64) {
  max_credited_rate = mix.max_credited_rate()
  for layer in 0..layer_count {
    // The temperature at the start of the step would lag behind a core that's heating quickly.
    midway_f = @temperatures[layer] + @last_change[layer] / 2.0
    rate = mix.aging_rate(midway_f)
    @lab_hours[layer] += min(rate, max_credited_rate) * hours
    @heat_hours[layer] += rate * hours
    heat = mix.heat_at(@heat_hours[layer])
    @temperatures[layer] += (heat - @heat_given_off[layer]) / heat_capacity
    @heat_given_off[layer] = heat
  }
}

// Takes one backward Euler step, which is stable however thin the layers are. It solves for the
// change in each temperature, so that rounding can't move a pour that's at rest across a limit. The
// equations are tridiagonal, so they're solved by the Thomas algorithm: a sweep from the front
// writes each change as `offset + weight * next`, and a sweep from the back fills them in.
fn Section.conduct(edit self, front: Exposure, back: Exposure, hours: F64) {
  var offsets = [0.0; layer_count], weights = [0.0; layer_count]
  var offset = 0.0, weight = 0.0, link_before = front.conductance
  var inflow = front.conductance * (front.air_f - @temperatures[0])
  for layer in 0..layer_count {
    (link_after, after_f) = if layer == layer_count - 1 {
      (back.conductance, back.air_f)
    } else {
      (@links[layer], @temperatures[layer + 1])
    }

    outflow = link_after * (@temperatures[layer] - after_f)
    storage = heat_capacity * @widths_ft[layer] / hours
    pivot = storage + link_before * (1.0 - weight) + link_after
    offset = (inflow - outflow + link_before * offset) / pivot
    weight = link_after / pivot
    offsets[layer] = offset
    weights[layer] = weight
    link_before = link_after
    inflow = outflow
  }

  var next = 0.0
  for layer in reverse 0..layer_count {
    next = offsets[layer] + weights[layer] * next
    @temperatures[layer] += next
  }
}
