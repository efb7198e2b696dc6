import ./answers { inspected }
import ./reading { read_all }
import ./surfaces { rough }

test "on rough ground, every position that fails is in a finding" (moves: [(u8, i8)]) {
  (ground, entered, unmarked) = (rough(moves), Limits {}, Marks())
  (report, readings) = (inspected(ground), read_all(ground, entered.straightedge))
  evidence = Evidence {
    profile: ground,
    readings,
    layout: report.layout,
    landings: report.landings,
    ramps: report.ramps,
    marks: unmarked,
    limits: entered,
  }

  for shown in readings {
    for failed in [evidence.slope_failure(shown), evidence.gap_failure(shown)] {
      failure = failed else continue
      expect report.findings.any(
        one => one.kind == failure.kind
          and one.span.covers(failure.span)
          and one.worst >= failure.worst
      )
    }
  }
}
