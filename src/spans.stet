// Labeled spans, and the one way to make them, which can't leave a gap or an overlap.

// What a span's bytes are.
pub type Label =
  | text
  | keyword
  | number
  | punctuation
  | string
  // A string's escape, and the character that it protects.
  | escape
  | comment
  // A marker that opens or closes an embedded language.
  | delimiter
  // The rest of a page that went over one of the `Limits`.
  | over_limit

// The bytes from `start` up to `end`. Those count from the start of the line, so an edit to another
// line never moves a span. `language` is a position in the list of descriptions.
pub data Span { start: Size, end: Size, label: Label, language: Size }

// Whether the spans cover the bytes from 0 to `size` in order, with no gap, overlap or empty span.
pub spec fn covers(spans: [Span], size: Int) -> Bool {
  if spans.size == 0 { return size == 0 }
  spans[0].start == 0
    and spans[spans.size - 1].end == size
    and (every span in spans { span.start < span.end })
    and (every i in 1..spans.size { spans[i - 1].end == spans[i].start })
}

// Labels a line from left to right. `end` is how far it has got.
pub type Painter { spans: List<Span> = [], pub readonly end: Size = 0 }
  claim covers(@spans, @end)

pub fn Painter.new() -> Painter { Painter {} }

// Labels the bytes from `@end` up to `end`, as part of the last span if that's labeled the same.
pub fn Painter.paint(edit self, end: Size, label: Label, language: Size) {
  require end >= @end
  claim @end == end

  if end == @end { return }
  if @spans.last() is some(last) and last.label == label and last.language == language {
    @spans[@spans.size - 1].end = end
  } else {
    @spans.push(Span { start: @end, end, label, language })
  }

  @end = end
}

pub fn Painter.finish(take self) -> List<Span> {
  claim covers(result, old @end)

  @spans
}
