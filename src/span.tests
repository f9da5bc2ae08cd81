test "fractions and times convert both ways, and stop at the ends" {
  span = Span(100s, 300s)
  expect [-1e300, 0.25, 1e300].map(fraction => span.time_at(fraction)) == [100s, 150s, 300s]
  expect [0s, 150s, 1h].map(time => span.fraction_at(time)) == [0.0, 0.25, 1.0]
}

test "a fraction can always be drawn" (span: Span, time: Duration) {
  expect 0.0 <= span.fraction_at(time) <= 1.0
}

expect Span(5s, 5s).fraction_at(5s) == 0.0
