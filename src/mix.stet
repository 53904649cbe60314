// How a mix gains strength and gives off heat, by the maturity method of ASTM C1074. A temperature
// history is reduced to a lab age: the hours that the same curing would have taken in the lab.
import json { Json }

pub type Psi = F64 where 1.0 <= it <= 50_000.0, "must be from 1 to 50,000 psi"
pub type TestAge = F64 where 0.01 <= it <= 3650.0, "must be from 0.01 to 3,650 days"
pub type LabTemperature = F64 where 40.0 <= it <= 180.0, "must be from 40 to 180 F"
pub type LabHours = F64 where 0.1 <= it <= 1000.0, "must be from 0.1 to 1,000 hours"
pub type CementContent = F64 where 0.0 <= it <= 2000.0, "must be from 0 to 2,000 lb"
pub type HydrationHeat = F64 where 0.0 <= it <= 300.0, "must be from 0 to 300 Btu/lb"
pub type Activation = F64 where 1000.0 <= it <= 10_000.0, "must be from 1,000 to 10,000 K"

// The strength at which the lab's cylinders broke, at one age.
pub data LabResult { days: TestAge, psi: Psi }

pub type Curve = List<LabResult>
  where it.size > 0 and is_rising(it), "must list results by age, with no loss of strength"

fn is_rising(results: [LabResult]) -> Bool {
  for index in 1..results.size {
    (earlier, later) = (results[index - 1], results[index])
    if later.days <= earlier.days or later.psi < earlier.psi { return false }
  }

  true
}

pub data Mix {
  strength: Curve,
  lab_f: LabTemperature = 73.0,
  set_hours: LabHours = 6.0,          // the lab age at which strength starts to rise
  activation_k: Activation = 5000.0,  // the activation energy over the gas constant
  cement_lb_per_yard: CementContent,
  heat_btu_per_lb: HydrationHeat = 170.0,  // all that a pound of cement ever gives off
  half_heat_hours: LabHours = 20.0,        // the lab age by which half of that is out
} where sets_before_tests(set_hours, strength), "set_hours must come before the first lab result"

pub Mix is Json

fn sets_before_tests(set_hours: F64, results: [LabResult]) -> Bool {
  results.all(tested => set_hours < tested.days * 24.0)
}

pub const freezing_f = 32.0

fn kelvin(fahrenheit: F64) -> F64 { (fahrenheit + 459.67) / 1.8 }

// The lab hours that one hour at this temperature is worth. Frozen concrete gets no credit.
pub fn Mix.aging_rate(self, temperature_f: F64) -> F64 {
  if temperature_f < freezing_f { return 0.0 }
  (@activation_k * (1.0 / kelvin(@lab_f) - 1.0 / kelvin(temperature_f))).exp()
}

// The maturity method overstates the strength of concrete that cures hot, so heat beyond this earns
// no more credit toward strength. It still speeds the release of heat.
const warmest_credited_f = 110.0

// The most lab hours that one hour can add toward strength. A lab curve holds at the lab's own
// temperature, however warm that was.
pub fn Mix.max_credited_rate(self) -> F64 { @aging_rate(max(warmest_credited_f, @lab_f)) }

// Follows straight lines from the set through the lab's results, and stays level after the last.
pub fn Mix.psi_at(self, lab_hours: F64) -> F64 {
  if lab_hours <= @set_hours { return 0.0 }

  var earlier_hours: F64 = @set_hours, earlier_psi = 0.0
  for tested in @strength {
    hours = tested.days * 24.0
    if lab_hours < hours {
      // Dividing last keeps a whole number of psi exact, where it may be just what's required.
      gain = (tested.psi - earlier_psi) * (lab_hours - earlier_hours) / (hours - earlier_hours)
      return earlier_psi + gain
    }

    earlier_hours = hours
    earlier_psi = tested.psi
  }

  earlier_psi
}

// The Btu that a cubic foot has given off by this age. This is Freiesleben Hansen and Pedersen's
// exponential curve, with a shape parameter of 1.
pub fn Mix.heat_at(self, lab_hours: F64) -> F64 {
  if lab_hours <= 0.0 { return 0.0 }
  @cement_lb_per_yard / 27.0 * @heat_btu_per_lb * (-@half_heat_hours / lab_hours).exp2()
}
