import json { Json }
import ./rules/geometry { foot, inch }
import ./rules/limits { Limits }
import ./units { System, Unit }

pub table Field      | label: Str                   | is_slope: Bool | least: Int | most: Int {
  max_ramp_slope     | "Steepest slope"             | true           | 0          | 10_000
  max_rise           | "Most rise between landings" | false          | 0          | 1000 * foot
  min_landing        | "Shortest landing"           | false          | inch       | 1000 * foot
  min_curb_landing   | "Shortest curb-ramp landing" | false          | inch       | 1000 * foot
  max_landing_slope  | "Steepest landing"           | true           | 0          | 10_000
  max_crossing_slope | "Steepest crossing"          | true           | 0          | 10_000
  max_lip            | "Tallest lip"                | false          | 0          | 10 * foot
  max_gap            | "Deepest hollow"             | false          | inch / 100 | 10 * foot
  straightedge       | "Straightedge length"        | false          | 6 * inch   | 20 * foot
  ramp_above         | "A ramp is steeper than"     | true           | 100        | 3000
  step_above         | "A step is taller than"      | false          | inch / 4   | 10 * foot
}

pub fn Field.allows(self, value: Int) -> Bool { @least <= value <= @most }

pub fn Field.unit(self, system: System) -> Unit {
  if @is_slope { :percent } else { system.short }
}

pub data Settings { limits: Limits = Limits {}, system: System = :customary }
  where Field.all.all(field => field.allows(value_of(limits, field)))

pub Settings is Json

pub fn value_of(limits: Limits, field: Field) -> Int {
  match field {
    :max_ramp_slope => limits.max_ramp_slope
    :max_rise => limits.max_rise
    :min_landing => limits.min_landing
    :min_curb_landing => limits.min_curb_landing
    :max_landing_slope => limits.max_landing_slope
    :max_crossing_slope => limits.max_crossing_slope
    :max_lip => limits.max_lip
    :max_gap => limits.max_gap
    :straightedge => limits.straightedge
    :ramp_above => limits.ramp_above
    :step_above => limits.step_above
  }
}

pub fn with_value(limits: Limits, field: Field, value: Int) -> Limits {
  claim value_of(result, field) == value
  claim every other: Field {
    other == field or value_of(result, other) == value_of(limits, other)
  }

  match field {
    :max_ramp_slope => Limits { ..limits, max_ramp_slope: value }
    :max_rise => Limits { ..limits, max_rise: value }
    :min_landing => Limits { ..limits, min_landing: value }
    :min_curb_landing => Limits { ..limits, min_curb_landing: value }
    :max_landing_slope => Limits { ..limits, max_landing_slope: value }
    :max_crossing_slope => Limits { ..limits, max_crossing_slope: value }
    :max_lip => Limits { ..limits, max_lip: value }
    :max_gap => Limits { ..limits, max_gap: value }
    :straightedge => Limits { ..limits, straightedge: value }
    :ramp_above => Limits { ..limits, ramp_above: value }
    :step_above => Limits { ..limits, step_above: value }
  }
}
