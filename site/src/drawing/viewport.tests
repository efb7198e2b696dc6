import ../rules/surfaces { inches, span }

test "zooming keeps the anchor in place, and stops at the narrowest view" {
  route = span(0.0, 100.0)
  expect zoomed(span(0.0, 40.0), inches(10.0), 2.0, route) == span(5.0, 25.0)
  expect zoomed(span(10.0, 16.0), inches(11.0), 2.0, route) == span(10.0, 16.0)
}

test "a view scrolls only as far as it has to" {
  expect revealing(span(0.0, 80.0), span(30.0, 50.0)) == span(0.0, 80.0)
  expect revealing(span(0.0, 80.0), span(70.0, 90.0)) == span(20.0, 100.0)
}
