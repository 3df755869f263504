test "neighbors are joined only if they have the same label and language" {
  var painter = Painter.new()
  painter.paint(2, :text, 0)
  painter.paint(3, :text, 0)
  painter.paint(5, :text, 1)
  painter.paint(6, :number, 1)

  expect painter.finish() == [
    Span { start: 0, end: 3, label: :text, language: 0 },
    Span { start: 3, end: 5, label: :text, language: 1 },
    Span { start: 5, end: 6, label: :number, language: 1 },
  ]
}

test "painting no bytes makes no span" {
  var painter = Painter.new()
  painter.paint(0, :string, 0)
  expect painter.finish().is_empty()
}
