// Labeled spans, and the one way to make them, which can't leave a gap or an overlap.

// What a span's bytes are.
pub type Label =
  | text
  | keyword
  | number
  | punctuation
  | string
  // A string's escape, and the character that it protects.
  | escape
  | comment
  // A marker that opens or closes an embedded language.
  | delimiter
  // The rest of a page that went over one of the `Limits`.
  | over_limit

// Bit `i` is set for the style at position `i` of `Grammar.style_names`.
pub type StyleSet = u32

// The bytes from `start` up to `end`. Those count from the start of the line, so an edit to another
// line never moves a span. `language` is a position in the list of descriptions.
pub data Span { start: Size, end: Size, label: Label, styles: StyleSet = 0, language: Size }

// Whether the spans cover the bytes from 0 to `size` in order, with no gap, overlap or empty span.
pub spec fn covers(spans: [Span], size: Int) -> Bool {
  if spans.size == 0 { return size == 0 }
  spans[0].start == 0
    and spans[spans.size - 1].end == size
    and (every span in spans { span.start < span.end })
    and (every i in 1..spans.size { spans[i - 1].end == spans[i].start })
}

spec fn end_of(spans: [Span]) -> Int { spans.last()?.end else 0 }

// A byte's label and language. Only `styled_colors_of` gives it styles.
pub spec data Color { label: Label, language: Int, styles: StyleSet = 0 }

// Keywords, numbers and punctuation count as text.
spec fn coarse_color(label: Label, language: Int) -> Color {
  Color { label: if label is :keyword | :number | :punctuation { :text } else { label }, language }
}

// Returns the color of each byte that the spans cover, with all code as text.
pub spec fn coarse_colors_of(spans: [Span]) -> [Color] {
  last = spans.last() else return []
  filled(
    coarse_colors_of(spans[..spans.size - 1]),
    last.end,
    coarse_color(last.label, last.language),
  )
}

// The same, but keywords, numbers and punctuation keep their labels.
pub spec fn exact_colors_of(spans: [Span]) -> [Color] {
  last = spans.last() else return []
  filled(exact_colors_of(spans[..spans.size - 1]), last.end, Color {
    label: last.label,
    language: last.language,
  })
}

// The same, with each byte's styles too.
pub spec fn styled_colors_of(spans: [Span]) -> [Color] {
  last = spans.last() else return []
  Span { end, label, language, styles, .. } = last
  filled(styled_colors_of(spans[..spans.size - 1]), end, Color { label, language, styles })
}

// Whether no text that's over the limit has a style.
pub spec fn is_plain_over_limit(spans: [Span]) -> Bool {
  every span in spans { span.label != :over_limit or span.styles == 0 }
}

// Adds `color` until there are `size` colors.
pub spec fn filled(colors: [Color], size: Int, color: Color) -> [Color] {
  decreases size - colors.size
  claim result.size == max(size, colors.size)

  if size <= colors.size { colors } else { filled(colors, size - 1, color) + [color] }
}

pub proof fn filling_adds_up(colors: [Color], first: Int, size: Int, color: Color) {
  about filled(filled(colors, first, color), size, color)

  require first <= size

  claim filled(filled(colors, first, color), size, color) == filled(colors, size, color)
}

proof fn filling_moves_along(before: [Color], colors: [Color], size: Int, color: Color) {
  decreases size - colors.size
  claim filled(before + colors, before.size + size, color) == before + filled(colors, size, color)

  if size > colors.size { filling_moves_along(before, colors, size - 1, color) }
}

// Labels a line from left to right. `end` is how far it has got.
pub type Painter { spans: List<Span> = [], pub readonly end: Size = 0 }
  claim covers(@spans, @end) and coarse_colors_of(@spans).size == @end
  claim styled_colors_of(@spans).size == @end
  claim exact_colors_of(@spans).size == @end and is_plain_over_limit(@spans)

pub spec fn Painter.coarse_colors(self) -> [Color] { coarse_colors_of(@spans) }

pub fn Painter.new() -> Painter { Painter {} }

// Labels the bytes from `@end` up to `end`, as part of the last span if that looks the same.
pub fn Painter.paint(edit self, end: Size, label: Label, language: Size, styles: StyleSet = 0) {
  require end >= @end
  proved require label != :over_limit or styles == 0
  claim @end == end
  claim @coarse_colors() == filled((old self).coarse_colors(), end, coarse_color(label, language))
  claim exact_colors_of(@spans)
    == filled(exact_colors_of(old @spans), end, Color { label, language })
  claim styled_colors_of(@spans)
    == filled(styled_colors_of(old @spans), end, Color { label, language, styles })

  if end == @end { return }
  if @spans.last() is some(last)
      and last.label == label
      and last.language == language
      and last.styles == styles {
    @spans[@spans.size - 1].end = end
  } else {
    @spans.push(Span { start: @end, end, label, styles, language })
  }

  @end = end
}

pub fn Painter.finish(take self) -> List<Span> {
  claim covers(result, old @end) and coarse_colors_of(result) == (old self).coarse_colors()
  claim is_plain_over_limit(result)

  @spans
}

// Moves a line's spans along by `size` bytes, which become text with no style.
pub fn with_text_before(spans: [Span], size: Size, language: Size) -> List<Span> {
  proved require covers(spans, end_of(spans)) and is_plain_over_limit(spans)
  require size + (spans.last()?.end else 0) <= Size.max_items()
  claim covers(result, size + end_of(spans)) and is_plain_over_limit(result)

  // Every byte that's moved keeps its label, its language and its styles.
  spec text = filled([], size, Color { label: :text, language })
  claim styled_colors_of(result) == text + styled_colors_of(spans)
    and coarse_colors_of(result) == text + coarse_colors_of(spans)

  var painter = Painter.new()
  painter.paint(size, :text, language)
  for count, span in spans {
    invariant painter.end == size + end_of(spans[..count])
    invariant styled_colors_of(painter.spans) == text + styled_colors_of(spans[..count])
    invariant painter.coarse_colors() == text + coarse_colors_of(spans[..count])

    spec styled = Color { label: span.label, language: span.language, styles: span.styles }
    proof filling_moves_along(text, styled_colors_of(spans[..count]), span.end, styled)
    proof filling_moves_along(
      text,
      coarse_colors_of(spans[..count]),
      span.end,
      coarse_color(span.label, span.language),
    )
    painter.paint(size + span.end, span.label, span.language, span.styles)
  }

  painter.finish()
}

// The bytes from `at` up to the next change have these styles.
pub data StyleChange { at: Size, styles: StyleSet }

// Cuts a line's spans wherever the styles change. The changes are in order, and of several at one
// place the last counts.
pub fn with_styles(take spans: List<Span>, changes: [StyleChange]) -> List<Span> {
  proved require covers(spans, end_of(spans)) and is_plain_over_limit(spans)
  claim covers(result, end_of(old spans)) and is_plain_over_limit(result)

  // Whatever the changes are, every byte keeps its label and its language.
  claim exact_colors_of(result) == exact_colors_of(old spans)
    and coarse_colors_of(result) == coarse_colors_of(old spans)

  if changes.is_empty() { return spans }

  var painter = Painter.new(), styles: StyleSet = 0, next = 0
  for count, span in spans {
    invariant painter.end == end_of(spans[..count])

    // The spans so far have been painted again with the labels that they had.
    invariant exact_colors_of(painter.spans) == exact_colors_of(spans[..count])

    while painter.end < span.end {
      decreases span.end - painter.end + changes.size - next
      invariant exact_colors_of(painter.spans)
        == filled(exact_colors_of(spans[..count]), painter.end, Color {
          label: span.label,
          language: span.language,
        })

      invariant painter.coarse_colors() == filled(
        coarse_colors_of(spans[..count]),
        painter.end,
        coarse_color(span.label, span.language),
      )

      if changes.get(next) is some(change) and change.at <= painter.end {
        styles = change.styles
        next += 1
      } else {
        end = min(span.end, changes.get(next)?.at else span.end)
        painter.paint(
          end,
          span.label,
          span.language,
          if span.label == :over_limit { 0 } else { styles },
        )
      }
    }
  }

  painter.finish()
}
