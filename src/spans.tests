test "neighbors are joined only if they have the same label and language" {
  var painter = Painter.new()
  painter.paint(2, :text, 0)
  painter.paint(3, :text, 0)
  painter.paint(5, :text, 1)
  painter.paint(6, :number, 1)

  expect painter.finish() == [
    Span { start: 0, end: 3, label: :text, language: 0 },
    Span { start: 3, end: 5, label: :text, language: 1 },
    Span { start: 5, end: 6, label: :number, language: 1 },
  ]
}

test "painting no bytes makes no span" {
  var painter = Painter.new()
  painter.paint(0, :string, 0)
  expect painter.finish().is_empty()
}

fn styled(changes: [(Size, StyleSet)]) -> List<(Size, Label, StyleSet)> {
  var painter = Painter.new()
  painter.paint(4, :keyword, 0)
  painter.paint(8, :text, 0)
  painter.paint(12, :over_limit, 0)

  with_styles(painter.finish(), changes.map(((at, styles)) => StyleChange { at, styles }))
    .map(span => (span.end, span.label, span.styles))
}

test "a span is cut where its styles change, and keeps its label" {
  expect styled([(1, 2), (4, 3), (6, 0)])
    == [(1, :keyword, 0), (4, :keyword, 2), (6, :text, 3), (8, :text, 0), (12, :over_limit, 0)]
}

test "a style that ends and starts again at one place cuts nothing" {
  expect styled([(0, 1), (2, 0), (2, 1), (8, 0)])
    == [(4, :keyword, 1), (8, :text, 1), (12, :over_limit, 0)]
}

test "text that's over the limit has no styles" {
  expect styled([(4, 1), (10, 2)]) == [(4, :keyword, 0), (8, :text, 1), (12, :over_limit, 0)]
}
