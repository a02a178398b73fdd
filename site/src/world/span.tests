import shading { vec2 }

test "a span sags downward, and is the same from either end" {
  (west, east) = (vec2(0, 0), vec2(100, 0))
  expect (Span(west, east).point(0.5) - vec2(50, 7)).length() < 0.01
  expect (Span(west, east, lane: 3).point(0.25) - Span(east, west, lane: 3).point(0.75)).length()
    < 0.01
  (along, aside) = Span(west, east).locate(vec2(50, 10))
  expect (along - 0.5).abs() < 0.01 and (aside - 3).abs() < 0.01
}
