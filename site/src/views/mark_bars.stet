// The inspector's marks, on the drawings. Each shows in full, even where a part keeps its own name.
import ../drawing/scales { Across }
import ../state/survey
import ../units { Unit }
import ./scenery { letter_width }

// A bar along each mark, with a tick at each end, and under it as much of a label as fits.
pub view MarkBars(across: Across, y: F64) {
  for mark in survey.marks.along(across.span) key mark.span.from {
    (left, right) = across.edges(mark.span)
    title = mark.part_kind().title
    limit = "at most {Unit.percent.brief(mark.limit(survey.limits))}"
    labels: List<Text> = ["{title} · {limit}", title]

    <g class="mark part-{mark.part_kind().name}">
      <rect x={left} y={y} width={right - left} height="4"/>
      for end in [mark.span.from, mark.span.to] {
        if across.span.has(end) { <path d="M{across.x(end)},{y}v12"/> }
      }
      if labels.first_where(label => F64(label.size) * letter_width < right - left) is some(label) {
        <text x={(left + right) / 2.0} y={y + 17.0}>{label}</text>
      }
    </g>
  }
}
