// Where the straightedge lies, and which stretch of the route is in the close-up.
import ../rules/geometry { Span, inch }
import ./survey

pub var shown = Span { from: 60 * inch, to: 160 * inch }
var station = 94 * inch

pub live sample = survey.profile.nearest_sample(@station)
pub live reading = survey.readings[@sample]
