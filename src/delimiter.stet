// Checks a delimiter's pieces, and matches them against a line.

part markers

import ./byte_set { ByteSet }
import ./description { Piece, Problem }
import ./words { is_word_byte }

// What a run's bytes are kept as.
type Capture = nothing | marker | language_name

// A Piece, with its set of characters as a table.
type Step =
  | text(List<u8>)
  | run(chars: ByteSet, at_least: Size, capture: Capture)
  | same_marker
  | through(text: List<u8>, not_past: ByteSet)
  | line_start
  | line_end
  | word_edge
  | not_before(List<u8>)
  | not_through(text: List<u8>, not_past: ByteSet)
  | before_or_end(ByteSet)
  | attribute(name: List<u8>, not_past: ByteSet)

const blanks = ascii_set(" \t")

pub type Delimiter {
  steps: List<Step> = [],

  // The steps after a `look_ahead`, if there is one.
  ahead: List<Step>? = none,

  ignores_case: Bool,
  max_run: Size,

  // Every match begins with one of these.
  first_bytes: ByteSet = ByteSet.new(),

  // Whether a piece so far needs some text, so that no later one can be the first to match any.
  needs_text: Bool = false,
}

// `marker` and `language_name` are empty if the delimiter has no such piece.
pub data Match { end: Size, marker: [u8], language_name: [u8] }

pub fn Delimiter.opener(pieces: [Piece], ignores_case: Bool, max_run: Size) -> Delimiter
    fails Problem {
  var delimiter = Delimiter { ignores_case, max_run }
  for i, piece in pieces {
    is_misplaced = match piece {
      :same_marker => true
      :marker(_, _) => pieces[..i].any(earlier => earlier is :marker(_, _))
      :language_name(_, _) => pieces[..i].any(earlier => earlier is :language_name(_, _))
      else => false
    }

    if is_misplaced { fail :misplaced_piece(piece) }
    delimiter.add(piece, piece)
  }

  if not delimiter.needs_text { fail :empty_delimiter }
  delimiter
}

pub fn Delimiter.closer(
  pieces: [Piece],
  opener: [Piece],
  ignores_case: Bool,
  max_run: Size,
) -> Delimiter fails Problem {
  var delimiter = Delimiter { ignores_case, max_run }
  for piece in pieces {
    match piece {
      :marker(_, _) | :language_name(_, _) => fail :misplaced_piece(piece)
      :same_marker => {
        marker = opener.first_where(it => it is :marker(_, _)) else fail :misplaced_piece(piece)
        delimiter.add(piece, marker)
      }
      else => delimiter.add(piece, piece)
    }
  }

  if not delimiter.needs_text { fail :empty_delimiter }
  delimiter
}

// `shape` says what text the piece can match. For `same_marker`, it's the opener's marker.
fn Delimiter.add(edit self, piece: Piece, shape: Piece) fails Problem {
  if piece is :look_ahead and @ahead is none {
    @ahead = []
    return
  }

  step = @step_for(piece)
  if edit @ahead is some(ahead) {
    if piece is :marker(_, _) | :language_name(_, _) { fail :misplaced_piece(piece) }
    ahead.push(step)
    return
  }

  @steps.push(step)
  if @needs_text { return }

  match @step_for(shape) {
    :text(text) => if text.first() is some(first) {
      @first_bytes.add_all(ByteSet.of_bytes_where(byte => @is_same(byte, first)))
      @needs_text = true
    }
    :run(chars, at_least, _) => {
      @first_bytes.add_all(chars)
      @needs_text = at_least > 0
    }
    :through(text, _) => {
      @first_bytes.add_all(ByteSet.of_bytes_where(_ => true))
      @needs_text = not text.is_empty()
    }
    :attribute(_, _) => {
      @first_bytes.add_all(ByteSet.of_bytes_where(_ => true))
      @needs_text = true
    }
    :same_marker | :line_start | :line_end | :word_edge => {}
    :not_before(_) | :not_through(_, _) | :before_or_end(_) => {}
  }
}

fn Delimiter.step_for(self, piece: Piece) -> Step fails Problem {
  match piece {
    :text(text) => :text(one_line(text))
    :run(chars, at_least) => :run(@set_of(chars), at_least, :nothing)
    :marker(chars, at_least) => :run(@set_of(chars), at_least, :marker)
    :language_name(chars, at_least) => :run(@set_of(chars), at_least, :language_name)
    :up_to(chars) => {
      ends = @set_of(chars)
      :run(ByteSet.of_bytes_where(byte => not ends.has(byte)), 0, :nothing)
    }
    :same_marker => :same_marker
    :through(text, not_past) => :through(one_line(text), @set_of(not_past))
    :line_start => :line_start
    :line_end => :line_end
    :word_edge => :word_edge
    :not_before(text) => :not_before(one_line(text))
    :not_through(text, not_past) => :not_through(one_line(text), @set_of(not_past))
    :before_or_end(chars) => :before_or_end(@set_of(chars))
    :attribute(name, not_past) => :attribute(one_line(name), @set_of(not_past))
    // `add` takes a delimiter's first one.
    :look_ahead => fail :misplaced_piece(piece)
  }
}

fn Delimiter.set_of(self, chars: Str) -> ByteSet fails Problem {
  var set = ByteSet.of_ascii(chars)
  if @ignores_case {
    set.add_all(ByteSet.of_ascii(chars.lower_ascii() + chars.upper_ascii()))
  }

  set
}

fn one_line(text: Str) -> List<u8> fails Problem {
  if text.has('\n') { fail :line_break_in_delimiter }
  copy text.bytes
}

// Whether the byte at `at` is one of those after the first in a UTF-8 character.
fn is_inside_char(line: [u8], at: Size) -> Bool {
  require at < line.size

  if line[at] is not 0x80..=0xBF { return false }
  for back in 1..4 {
    if line.decode_char(at - back) is some((_, size)) and size > back { return true }
  }

  false
}

// Whether a match can begin at the byte, other than at the start of a line.
pub spec fn Delimiter.can_start_at(self, byte: u8) -> Bool {
  @steps.first() is not some(:line_start) and @first_bytes.has(byte)
}

pub spec fn Delimiter.starts_in(self, starts: ByteSet) -> Bool {
  every byte: u8 {
    if @can_start_at(byte) { starts.has(byte) }
  }
}

pub fn Delimiter.add_starts_to(self, edit starts: ByteSet) {
  claim every byte: u8 {
    starts.has(byte) == ((old starts).has(byte) or @can_start_at(byte))
  }

  if @steps.first() is not some(:line_start) { starts.add_all(@first_bytes) }
}

// `line` has no line break. A closer is given the marker that its opener matched. It's inline
// since most calls end at the first byte.
pub inline fn Delimiter.match_at(self, line: [u8], start: Size, open_marker: [u8] = []) -> Match? {
  from line
  require start < line.size
  claim if result is some(found) { start < found.end <= line.size }
  claim if result is not none and start > 0 { @can_start_at(line[start]) }

  // The pieces match one after another, and the marker is what its piece matched. The match ends
  // where those before a `look_ahead` do.
  claim if result is some(found) {
    @reached(@steps.size, line, start, open_marker) == found.end
      and found.marker == @marker_in(@steps.size, line, start, open_marker)
      and @matches_ahead(line, found.end, open_marker)
  }

  claim if @reached(@steps.size, line, start, open_marker) is some(end) and end > start {
    result is not none
      or not @first_bytes.has(line[start])
      or is_inside_char(line, start)
      or not @matches_ahead(line, end, open_marker)
  }

  if not @first_bytes.has(line[start]) or is_inside_char(line, start) { return none }

  var at = start, marker = line[..0], language_name = line[..0]
  for count, step in @steps {
    invariant @reached(count, line, start, open_marker) == at

    end = try @step_end(step, line, at, open_marker)
    if step is :run(_, _, :marker) { marker = line[at..end] }
    if step is :run(_, _, :language_name) { language_name = line[at..end] }
    at = end
  }

  // Only a damaged checkpoint can do this, by giving a marker that's too short.
  if at == start { return none }
  if not @matches_ahead(line, at, open_marker) { return none }
  Match { end: at, marker, language_name }
}

// Whether the pieces after a `look_ahead` match from `start`. It's true if there are none.
fn Delimiter.matches_ahead(self, line: [u8], start: Size, open_marker: [u8]) -> Bool {
  require start <= line.size

  ahead = @ahead else return true
  var at = start
  for step in ahead {
    at = @step_end(step, line, at, open_marker) else return false
  }

  true
}

// Returns where the first `count` pieces end, if they match from `start`.
spec fn Delimiter.reached(self, count: Int, line: [u8], start: Size, marker: [u8]) -> Size? {
  require count <= @steps.size
    and start <= line.size <= Size.max_items()
    and marker.size <= Size.max_items()
  claim if result is some(end) { start <= end <= line.size }

  if count <= 0 { return start }
  @step_end(@steps[count - 1], line, try @reached(count - 1, line, start, marker), marker)
}

// Returns what the marker matched, if that's among the first `count` pieces.
spec fn Delimiter.marker_in(self, count: Int, line: [u8], start: Size, marker: [u8]) -> [u8] {
  require count <= @steps.size
    and start <= line.size <= Size.max_items()
    and marker.size <= Size.max_items()

  if count <= 0 { return [] }
  if @steps[count - 1] is :run(_, _, :marker)
      and @reached(count - 1, line, start, marker) is some(from)
      and @reached(count, line, start, marker) is some(end) {
    return line[from..end]
  }

  @marker_in(count - 1, line, start, marker)
}

fn Delimiter.step_end(self, step: Step, line: [u8], at: Size, open_marker: [u8]) -> Size? {
  require at <= line.size
  claim if result is some(end) { at <= end <= line.size }

  // An author's marker is the whole of its run, and a closer repeats it byte for byte.
  claim if step is :run(chars, at_least, _) and result is some(end) {
    end - at >= at_least
      and (every byte in line[at..end] { chars.has(byte) })
      and (end == line.size or not chars.has(line[end]))
  }

  claim if step is :same_marker {
    if open_marker.is_prefix_of(line[at..]) {
      result is some(end) and end == at + open_marker.size
    } else {
      result is none
    }
  }

  // What these look at is left for the next piece, or for the rest of the line.
  claim if step is :not_before(_) | :not_through(_, _) | :before_or_end(_) and result is some(end) {
    end == at
  }

  // No piece reads far past `max_run`, or a long line of near misses would take quadratic time.
  reach = at + min(@max_run, line.size - at)

  match step {
    :text(text) => if @has_text(line, at, text) { return at + text.size }
    :run(chars, at_least, _) => {
      end = chars.run_end(line[..reach], at)
      is_too_long = end < line.size and chars.has(line[end])
      if end - at >= at_least and not is_too_long { return end }
    }
    :same_marker => if line[at..].starts_with(open_marker) { return at + open_marker.size }
    :through(text, not_past) => return @through_end(line, at, reach, text, not_past)
    :line_start => if at == 0 { return at }
    :line_end => if at == line.size { return at }
    :word_edge => {
      is_in_word = 0 < at < line.size and is_word_byte(line[at - 1]) and is_word_byte(line[at])
      if not is_in_word { return at }
    }
    :not_before(text) => if not @has_text(line, at, text) { return at }
    :not_through(text, not_past) => if @through_end(line, at, reach, text, not_past) is none {
      return at
    }
    :before_or_end(chars) => if at == line.size or chars.has(line[at]) { return at }
    :attribute(name, not_past) => return @attribute_end(line, at, reach, name, not_past)
  }

  none
}

fn Delimiter.through_end(
  self,
  line: [u8],
  at: Size,
  reach: Size,
  text: [u8],
  not_past: ByteSet,
) -> Size? {
  claim if result is some(end) { at <= end <= line.size }

  for from in at..=reach {
    if @has_text(line, from, text) { return from + text.size }
    if from < line.size and not_past.has(line[from]) { break }
  }

  none
}

fn Delimiter.attribute_end(
  self,
  line: [u8],
  at: Size,
  reach: Size,
  name: [u8],
  not_past: ByteSet,
) -> Size? {
  require reach <= line.size
  claim if result is some(end) { at <= end <= line.size }

  for before in at..reach {
    if not_past.has(line[before]) { break }
    if blanks.has(line[before]) and @has_text(line, before + 1, name) {
      after = before + 1 + name.size
      sign = line[..after + min(@max_run, line.size - after)].skip(after, blanks)
      if line.get(sign) == '=' { return sign + 1 }
    }
  }

  none
}

fn Delimiter.has_text(self, line: [u8], at: Size, text: [u8]) -> Bool {
  claim result
    == (at + text.size <= line.size and every i, byte in text { @is_same(line[at + i], byte) })

  if text.size > line.size - at { return false }
  for i, byte in text {
    if not @is_same(line[at + i], byte) { return false }
  }

  true
}

fn Delimiter.is_same(self, a: u8, b: u8) -> Bool {
  a == b or (@ignores_case and a.lower_ascii() == b.lower_ascii())
}
