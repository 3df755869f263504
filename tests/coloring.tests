// Ways to color a whole page, for the tests that call the library as a host would.

import nestlight { Grammar, Highlighter, Label, Language, Limits, Line, Span }
import random { Rng }

// Starts a page that's in the first of the languages.
pub fn start_page(languages: [Language], limits: Limits = Limits {}) -> Highlighter {
  Highlighter.new(Grammar.new(languages, limits), languages[0].name)
}

// Pushes the chunks, and ends the page.
pub fn lines_of(take highlighter: Highlighter, chunks: [[u8]]) -> List<Line> {
  var lines = List<Line>()
  for chunk in chunks { lines.append(highlighter.push(chunk)) }
  lines.push(highlighter.finish())
  lines
}

// The same, with the page cut into chunks of a random size.
pub fn in_chunks(take highlighter: Highlighter, page: [u8], edit rng: Rng) -> List<Line> {
  size = rng.between(1, if rng.chance(0.5) { 40 } else { page.size + 1 })
  lines_of(highlighter, page.chunks(size).list())
}

pub fn spans_of(lines: [Line]) -> List<Span> { lines.flat_map(line => line.spans) }

// Returns each byte's label and language, and its styles.
pub fn each_byte(lines: [Line]) -> List<((Label, Size), u32)> {
  spans_of(lines).flat_map(
    span => List.filled(span.end - span.start, ((span.label, span.language), span.styles))
  )
}
