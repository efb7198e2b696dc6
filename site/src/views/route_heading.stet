import ../rules/cautions { cautioned_landings, lip_doubt }
import ../rules/faces { close_spacing }
import ../state/survey

live widest_spacing = survey.profile.widest_spacing(survey.profile.span())
live close = cautioned_landings(survey.profile, survey.layout.parts, survey.marks, survey.limits)
live doubt = lip_doubt(survey.profile, survey.limits.max_lip)

pub view RouteHeading() {
  length = survey.profile.span().length()

  <header class="route-heading">
    <hgroup>
      <h2>{survey.route.name}</h2>
      <p>
        if survey.route.source is :example(_) { "A made-up example · " }
        "{survey.profile.points.size.with_commas()} heights along {survey.system.station(length)}"
      </p>
    </hgroup>
    if survey.findings.is_empty() {
      <span class="tally passing">"No findings"</span>
    } else {
      <a class="tally failing" href="#results">
        {survey.findings.size.with_noun("finding", "findings")}
      </a>
    }
  </header>
  if survey.route.problem is some(problem) {
    <p class="caution">"This saved route may have been misread. {problem}"</p>
  }
  if @widest_spacing > close_spacing {
    <p class="caution">
      "Some heights are {survey.system.length(@widest_spacing)} apart, so lips and hollows between them may be missed."
    </p>
  }
  if not @close.is_empty() {
    system = survey.system
    places = @close.map(flat => "from {system.station(flat.from)} to {system.station(flat.to)}")
    <p class="caution">
      if places is [place] {
        "These heights can't settle whether the landing {place} is long enough. Measure it on site."
      } else {
        "These heights can't settle whether the landings {places.join(", ")} are long enough. Measure each on site."
      }
    </p>
  }
  if @doubt is some(cause) {
    <p class="caution">
      match cause {
        :texture => "Lips of up to 2 mm (0.08 in) may be missed, whatever your limit."
        :uneven => "Some heights are uneven, so lips of up to 3/16 in (4.8 mm) may be missed."
      }
    </p>
  }
  if length < survey.limits.straightedge {
    <p class="caution">"This route is shorter than the straightedge, which has been cut to fit."</p>
  }
}
