test "a slice of a triangle narrows as it rises" {
  triangle = symmetric(:red, [(10, 0), (0, 20)])
  expect slice([triangle], 5.0) == [Span { paint: :red, left: -7.5, right: 7.5 }]
  expect slice([triangle], 21.0).is_empty()
}

test "a slice through an arch has a gap" {
  arch = polygon(:clay, [(0, 0), (2, 0), (2, 5), (6, 5), (6, 0), (8, 0), (8, 9), (0, 9)])
  expect slice([arch], 1.0).map(span => (span.left, span.right)) == [(0.0, 2.0), (6.0, 8.0)]
}

test "a later shape covers an earlier one" {
  spans = slice([block(:clay, 0, 0, 9, 9), block(:ink, 3, 3, 5, 5)], 4.0)
  expect paint_at(spans, 1.0) == :clay and paint_at(spans, 4.0) == :ink
  expect paint_at(spans, 10.0) is none
}
