import json { Json }
import ./geometry { inch }

// What the inspector enters. The defaults follow the 2010 ADA Standards where those give a figure.
pub data Limits {
  straightedge: Int = 24 * inch,
  max_ramp_slope: Int = 833,
  max_rise: Int = 30 * inch,
  min_landing: Int = 60 * inch,
  min_curb_landing: Int = 48 * inch,
  max_landing_slope: Int = 208,
  max_crossing_slope: Int = 500,
  max_lip: Int = inch / 4,
  max_gap: Int = inch / 4,
  // Ground that's steeper than this is a ramp.
  ramp_above: Int = 500,
  // A face that's taller than this is a step.
  step_above: Int = 2 * inch,
}

pub Limits is Json
