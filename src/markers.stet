// Rule 5 of NOTES.md, for markers: one author's closer isn't another's.

part of delimiter

// Whether the piece at `index` is the closer's first `same_marker`, and the next one shows where
// `marker` stops: it's the end of the line, or text that begins with none of the marker's bytes.
spec fn Delimiter.bounds(self, index: Int, marker: [u8]) -> Bool {
  if @steps.find_where(step => step is :same_marker) != index { return false }
  match @steps.get(index + 1) {
    some(:line_end) => true
    some(:text(text)) => text.size > 0 and every byte in marker { not @is_same(byte, text[0]) }
    else => false
  }
}

// At any one place, a closer such as `]==]` or a heredoc's name matches for one marker only, even
// if another marker begins with it, or it begins with another.
pub proof fn Delimiter.closes_one_marker(
  self,
  line: [u8],
  start: Size,
  index: Int,
  own: [u8],
  other: [u8],
) {
  require start < line.size <= Size.max_items() and max(own.size, other.size) <= Size.max_items()
  require @bounds(index, own) and @bounds(index, other) and own != other
  claim @match_at(line, start, own) is none or @match_at(line, start, other) is none

  @stays_unmatched(index + 2, @steps.size, line, start, own)
  @stays_unmatched(index + 2, @steps.size, line, start, other)
  @ignores_marker(index, line, start, own, other)
  if @reached(index + 2, line, start, own) is not none
      and @reached(index + 2, line, start, other) is not none
      and @reached(index, line, start, own) is some(at) {
    // The shorter marker would be followed by a byte of the longer one, and not by its bound.
    prove if own.size < other.size { line[at + own.size] == other[own.size] }
  }
}

proof fn Delimiter.stays_unmatched(
  self,
  count: Int,
  later: Int,
  line: [u8],
  start: Size,
  marker: [u8],
) {
  require 0 <= count <= later <= @steps.size
    and start <= line.size <= Size.max_items()
    and marker.size <= Size.max_items()
  decreases later
  claim if @reached(count, line, start, marker) is none {
    @reached(later, line, start, marker) is none
  }

  if count < later { @stays_unmatched(count, later - 1, line, start, marker) }
}

proof fn Delimiter.ignores_marker(self, count: Int, line: [u8], start: Size, a: [u8], b: [u8]) {
  require 0 <= count <= @steps.size
    and start <= line.size <= Size.max_items()
    and max(a.size, b.size) <= Size.max_items()
  require every i in 0..count { @steps[i] is not :same_marker }
  decreases count
  claim @reached(count, line, start, a) == @reached(count, line, start, b)

  if count > 0 { @ignores_marker(count - 1, line, start, a, b) }
}
