// What the accountant enters: prices, mixes and pours.
import format
import json { Json }
import time { Date }
import ./calendar { Crew, HourOfDay }
import ./mix { Mix, Psi }
import ./weather { Fahrenheit }

pub type Usd = Decimal(2)
pub type Price = Usd where it >= 0, "can't be negative"
pub type Inches = Decimal(3)
pub type Thickness = Inches where 1 <= it <= 240, "must be from 1 to 240 inches"
pub type SquareFeet = Int where it >= 1, "must be at least 1"
pub type WholeHours = Int where it >= 0, "can't be negative"
pub type RValue = F64 where 0.0 <= it <= 100.0, "must be from 0 to 100"
pub type Degrees = F64 where 1.0 <= it <= 200.0, "must be from 1 to 200 F"
pub type FreshTemperature = F64 where 32.0 <= it <= 140.0, "must be from 32 to 140 F"

pub data FormSet {
  name: Text,
  rent_per_day: Price,
  r_value: RValue,
  move_hours: WholeHours = 0,  // to strip, clean and set up again
  round_trip: Price? = none,   // for the yard to fetch the set and bring it again
}

// The prices of one blanket or one heater. `setup` is paid at each pour that uses it.
pub data Rental { covers_sq_ft: SquareFeet, rent_per_day: Price, setup: Price = 0 }

pub data Blanket { name: Text, r_value: RValue, rental: format.Flat<Rental> }

// A heater warms an enclosure around the pour toward `thermostat_f`. At full fire, it holds that
// air `max_rise_f` above the air outside, and burns `fuel_per_hour`.
pub data Heater {
  name: Text,
  thermostat_f: Fahrenheit,
  max_rise_f: Degrees,
  fuel_per_hour: Price,
  rental: format.Flat<Rental>,
}

pub data PricedMix { name: Text, extra_per_yard: Price = 0, properties: format.Flat<Mix> }

// A wall has forms on both faces. A deck has them below, and is open on top.
pub type Shape = wall | deck

// The names that a pour may choose among. If there's no list, it may use any.
pub type Choices = List<Text> where it.size > 0, "must have at least one name"

// The name for going without a blanket, a heater or a wrap.
pub const no_equipment = "none"

pub data Pour {
  name: Text,
  forms: Text,
  earliest: Date,
  hour: HourOfDay = 8,
  shape: Shape,
  thickness_in: Thickness,
  area_sq_ft: SquareFeet,  // of one face
  placed_f: FreshTemperature,
  required_psi: Psi,
  max_gap_f: Degrees = 35.0,
  protect: Bool = false,  // against thermal shock, by staying covered until it's safe to bare
  mixes: Choices?,
  blankets: Choices?,
  heaters: Choices?,
  wraps: Choices?,
} where protect or wraps is none, "wraps can only be listed if protect is true"

pub data Job {
  crew: Crew = Crew {},
  forms: List<FormSet>,
  mixes: List<PricedMix>,
  blankets: List<Blanket> = [],
  heaters: List<Heater> = [],
  pours: List<Pour>,
}

Job is Json

// One way to cure a pour. The blanket goes over its forms, and the wrap replaces them at release.
pub data Treatment { mix: PricedMix, blanket: Blanket?, heater: Heater?, wrap: Blanket? = none }

pub type JobError =
  | nothing_listed(list: LogLine)
  | blank_name(list: LogLine)
  | name_taken(list: LogLine, name: Text)
  | unknown_name(pour: Text, list: LogLine, name: Text)

pub JobError is Shown {
  fn text(self) -> LogLine {
    match self {
      :nothing_listed(list) => "{list}: at least one is needed"
      :blank_name(list) => "{list}: a name is blank"
      :name_taken(list, name) => "{list}: the name {name} is already taken"
      :unknown_name(pour, list, name) => "pour {pour}: {name} isn't among the {list}"
    }
  }
}

// Each pour names one set of forms, and only one.
pub spec fn Job.gives_each_pour_a_set(self) -> Bool {
  names = @forms.map(forms => forms.name)
  are_distinct(names) and every pour in @pours { names.has(pour.forms) }
}

pub spec fn are_distinct(names: [Text]) -> Bool {
  every later in 0..names.size {
    every earlier in 0..later { names[earlier] != names[later] }
  }
}

pub spec fn Job.pours_on(self, forms: FormSet) -> [Pour] {
  @pours.filter(pour => pour.forms == forms.name)
}

// A misspelled field is refused, since its default could quietly change a price or a limit.
pub fn parse(source: [u8]) -> Job {
  claim if succeeds { result.gives_each_pour_a_set() }

  job = json.decode_strict<Job>(source, accepts_non_finite: false)
  check_names("pours", job.pours.map(pour => pour.name))
  job.check_list("forms", job.forms.map(forms => forms.name), pour => [pour.forms])
  job.check_list("mixes", job.mixes.map(mix => mix.name), pour => pour.mixes)
  blankets = job.blankets.map(blanket => blanket.name) + [no_equipment]
  job.check_list("blankets", blankets, pour => pour.blankets)
  job.check_list("blankets", blankets, pour => pour.wraps)
  heaters = job.heaters.map(heater => heater.name) + [no_equipment]
  job.check_list("heaters", heaters, pour => pour.heaters)
  job
}

fn check_names(list: LogLine, names: [Text]) {
  claim if succeeds { are_distinct(names) }

  if names.is_empty() { fail JobError.nothing_listed(list) }
  var seen = Set<Text>()
  for name in names {
    if name.is_blank() { fail JobError.blank_name(list) }
    if seen.has(name) { fail JobError.name_taken(list, name) }
    seen.add(name)
  }
}

// Checks the names in one list, and that the pours refer to no others.
fn Job.check_list(self, list: LogLine, names: [Text], named_by: fn(Pour) -> Choices?) {
  claim if succeeds { are_distinct(names) }
  claim if succeeds {
    every pour in @pours {
      if named_by(pour) is some(choices) {
        every name in choices { names.has(name) }
      }
    }
  }

  check_names(list, names)
  for pour in @pours {
    choices = named_by(pour) else continue
    for name in choices {
      if not names.has(name) { fail JobError.unknown_name(pour.name, list, name) }
    }
  }
}

pub spec fn is_among<T: Exact>(item: T, items: [T]) -> Bool {
  any listed in items { identical(listed, item) }
}

// The job lists each part of this treatment, and the pour may use it.
pub spec fn Job.offers(self, pour: Pour, treatment: Treatment) -> Bool {
  @offers_mix(pour, treatment.mix)
    and @offers_blanket(pour, treatment.blanket)
    and @offers_heater(pour, treatment.heater)
    and @offers_wrap(pour, treatment.wrap)
}

spec fn Job.offers_mix(self, pour: Pour, mix: PricedMix) -> Bool {
  is_among(mix, @mixes) and is_allowed(pour.mixes, mix.name)
}

spec fn Job.offers_blanket(self, pour: Pour, blanket: Blanket?) -> Bool {
  item = blanket else return is_allowed(pour.blankets, "none")
  is_among(item, @blankets) and is_allowed(pour.blankets, item.name)
}

spec fn Job.offers_heater(self, pour: Pour, heater: Heater?) -> Bool {
  item = heater else return is_allowed(pour.heaters, "none")
  is_among(item, @heaters) and is_allowed(pour.heaters, item.name)
}

spec fn Job.offers_wrap(self, pour: Pour, wrap: Blanket?) -> Bool {
  item = wrap else return is_allowed(pour.wraps, "none")
  pour.protect and is_among(item, @blankets) and is_allowed(pour.wraps, item.name)
}

spec fn is_allowed(choices: Choices?, name: Text) -> Bool {
  choices is not some(names) or names.has(name)
}

fn allows(choices: Choices?, name: Str) -> Bool {
  names = choices else return true
  names.any(allowed => allowed == name)
}

// Going without comes first, and then each item in the order listed.
fn equipment_choices<T: Copy>(items: [T], choices: Choices?, name_of: fn(T) -> Text) -> List<T?> {
  var allowed = List<T?>()
  if allows(choices, no_equipment) { allowed.push(none) }
  for item in items {
    if allows(choices, name_of(item)) { allowed.push(item) }
  }

  allowed
}

// Every combination of a mix, a blanket, a heater and a wrap that the pour allows.
pub fn Job.treatments_for(self, pour: Pour) -> List<Treatment> {
  claim every treatment: Treatment { is_among(treatment, result) == @offers(pour, treatment) }

  mixes = @mixes.filter(mix => allows(pour.mixes, mix.name))
  blankets = equipment_choices(@blankets, pour.blankets, item => item.name)
  heaters = equipment_choices(@heaters, pour.heaters, item => item.name)
  wrappers: [Blanket] = if pour.protect { @blankets } else { [] }
  wraps = equipment_choices(wrappers, pour.wraps, item => item.name)
  prove every mix: PricedMix { is_among(mix, mixes) == @offers_mix(pour, mix) }
  prove every blanket: Blanket? {
    is_among(blanket, blankets) == @offers_blanket(pour, blanket)
  }

  prove every heater: Heater? { is_among(heater, heaters) == @offers_heater(pour, heater) }
  prove every wrap: Blanket? { is_among(wrap, wraps) == @offers_wrap(pour, wrap) }
  combinations(mixes, blankets, heaters, wraps)
}

fn combinations(
  mixes: [PricedMix],
  blankets: [Blanket?],
  heaters: [Heater?],
  wraps: [Blanket?],
) -> List<Treatment> {
  claim every made in result {
    is_among(made.mix, mixes)
      and is_among(made.blanket, blankets)
      and is_among(made.heater, heaters)
      and is_among(made.wrap, wraps)
  }

  claim every mix in mixes {
    every blanket in blankets {
      every heater in heaters {
        every wrap in wraps { is_among(Treatment { mix, blanket, heater, wrap }, result) }
      }
    }
  }

  var treatments = List<Treatment>()
  for mix in mixes {
    for blanket in blankets {
      for heater in heaters {
        for wrap in wraps { treatments.push(Treatment { mix, blanket, heater, wrap }) }
      }
    }
  }

  treatments
}

pub table Component | title: Str {
  mix               | "Mix"
  blanket           | "Blanket"
  heater            | "Heater"
  wrap              | "Wrap"
}

pub fn Treatment.name_of(self, component: Component) -> Text {
  match component {
    :mix => @mix.name
    :blanket => @blanket?.name else no_equipment
    :heater => @heater?.name else no_equipment
    :wrap => @wrap?.name else no_equipment
  }
}

pub fn Treatment.properties(self) -> read Mix { @mix.properties.value }
