import ../rules/geometry { Span }

test "a pin is left out if it's out of view or would cover another, and labels share the room" {
  findings = [100, 110, 300, 900].map(at => Finding {
    kind: :lip,
    span: Span { from: at - 1, to: at + 1 },
    worst: 1,
    worst_at: at,
  })

  across = Across { span: Span { from: 0, to: 800 }, width: 800.0 }
  expect place_pins(findings, across, _ => true)
    == [Pin { index: 0, x: 100.0, room: 200.0 }, Pin { index: 2, x: 300.0, room: 200.0 }]
}
