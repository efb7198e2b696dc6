fn failure(kind: Kind, from: Int, to: Int, worst: Int) -> Finding {
  Finding { kind, span: Span { from, to }, worst, worst_at: from }
}

test "failures that touch or overlap become one, in whatever order they come" {
  failures = [failure(:hollow, 8, 12, 3), failure(:hollow, 0, 5, 4), failure(:hollow, 5, 20, 9)]
  expect merge(failures) == [Finding { ..failure(:hollow, 0, 20, 9), worst_at: 5 }]
}

test "failures stay apart if there's ground between them, or they're of different kinds" {
  failures = [failure(:lip, 0, 5, 4), failure(:lip, 6, 9, 3), failure(:hollow, 4, 7, 1)]
  expect merge(failures) == failures
}

test "the worst of two short landings is the shorter" {
  failures = [failure(:short_landing, 0, 5, 5), failure(:short_landing, 5, 8, 3)]
  expect merge(failures).map(finding => finding.worst) == [3]
}

expect merge([]).is_empty()
