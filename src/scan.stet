// Labels one line. It finds the delimiters first, and then the words between them, so no word can
// hide a delimiter.

import ./delimiter { Match }
import ./reading {
  Place, is_reading, keeps_safe_frames, reading_keeps_safe_frames, start_of, text_of,
}
import ./rules { Kind, Rules }
import ./spans { Label, Painter, Span, covers, is_plain_over_limit, with_styles, with_text_before }
import ./stack { Ending, Frame, Stack, may_end, styles_fit }
import ./styling { Styler }

// A byte order mark. Names shorten that to `bom`, so that it isn't taken for an author's marker.
const bom: [u8] = [0xEF, 0xBB, 0xBF]

// `text` is the line without its line break.
type Scanner {
  rules: read Rules,
  text: [u8],
  painter: Painter = Painter.new(),
  styler: Styler,
  is_break_escaped: Bool = false,
}
  claim @rules.is_complete() and styles_fit(@rules, @styler.open)

// Returns the spans of a line and its line break, and leaves the stack ready for the next line.
pub fn scan_line(rules: Rules, line: [u8], edit stack: Stack) -> List<Span> {
  proved require rules.is_complete() and stack.fits(rules)
  claim covers(result, line.size) and is_plain_over_limit(result)
  claim is_reading(rules, old stack, line, result, stack)
  claim keeps_safe_frames(rules, old stack, line, stack) by {
    reading_keeps_safe_frames(rules, old stack, line, result, stack)
  }

  claim stack.fits(rules)
  claim never panics
  claim terminates

  has_bom = stack.is_bom_allowed and line.starts_with(bom)
  stack.leave_top()
  if not has_bom { return scan_whole(rules, line, edit stack) }

  // The scan never gets the byte order mark, so no delimiter can take it or see it.
  rest = scan_whole(rules, line[bom.size..], edit stack)
  with_text_before(rest, bom.size, stack.page_language)
}

// The same, for a line or the rest of one in which no byte order mark is special.
fn scan_whole(rules: Rules, line: [u8], edit stack: Stack) -> List<Span> {
  proved require rules.is_complete() and stack.fits(rules) and not stack.is_bom_allowed
  claim covers(result, line.size) and is_plain_over_limit(result)
  claim is_reading(rules, old stack, line, result, stack)
  claim stack.fits(rules)

  var scanner = Scanner { rules, text: without_break(line), styler: Styler.new(rules, stack) }
  scanner.scan(edit stack)

  spec scanned = scanner.place(stack, scanner.text.size)
  while not stack.is_over_limit and scanner.find_line_ending(stack) is some(ending) {
    decreases stack.frames.size
    invariant scanner.place(stack, scanner.text.size).read_break(rules, scanner.text)
      == scanned.read_break(rules, scanner.text)

    prove ending.index < stack.frames.size
    stack.close(rules, ending.index)
    prove stack.frames.size == ending.index
    scanner.is_break_escaped = false
  }

  scanner.painter.paint(line.size, plain_label(rules, stack), stack.language())
  scanner.styler.read_break(rules, scanner.text.size, stack)
  stack.set_styles(scanner.styler.open)
  with_styles(scanner.painter.finish(), scanner.styler.changes)
}

fn without_break(line: [u8]) -> [u8] {
  claim result == text_of(line)

  if line.last() != '\n' { return line }
  line[..line.size - if line.size > 1 and line[line.size - 2] == '\r' { 2 } else { 1 }]
}

// The label of text that has no meaning of its own.
fn plain_label(rules: Rules, stack: Stack) -> Label {
  proved require stack.fits(rules)

  if stack.is_over_limit { return :over_limit }
  if stack.literal(rules) is some(region) { delimiter_label(region.kind) } else { :text }
}

table delimiter_label(kind: Kind) -> Label {
  :comment => :comment
  :string  => :string
  :embed   => :delimiter
}

// The reading's place when the scan is at `at`. Plain text is painted later, at the next delimiter.
spec fn Scanner.place(self, stack: Stack, at: Int) -> Place {
  painted = Place {
    ..start_of(stack),
    is_escaped: @is_break_escaped,
    colors: @painter.coarse_colors(),
  }

  painted.plain_up_to(@rules, at)
}

spec fn Scanner.read_from(self, stack: Stack, at: Int) -> Place {
  @place(stack, at).read_text(@rules, @text)
}

fn Scanner.scan(edit self, edit stack: Stack) {
  proved require @rules.is_complete() and stack.fits(@rules)
  proved require not @is_break_escaped and not stack.is_bom_allowed
  require @painter.end == 0
  claim @place(stack, @text.size) == start_of(old stack).read_text(@rules, @text)
  claim stack.is_over_limit or @painter.end == @text.size
  claim @text == old @text and @painter.end <= @text.size
  claim identical(@rules, old @rules)
  claim stack.fits(@rules)

  var at = 0
  while at < @text.size and not stack.is_over_limit {
    decreases @text.size - at
    invariant @painter.end <= at <= @text.size and (at == @text.size or not @is_break_escaped)
    invariant @read_from(stack, at) == start_of(old stack).read_text(@rules, @text)

    @read_delimiter(at, edit stack)
    at = max(at + 1, @painter.end)

    stops = stack.mode(@rules).stops
    while at < @text.size and not stops.has(@text[at]) {
      invariant at == @text.size or not @is_break_escaped
      invariant @read_from(stack, at) == start_of(old stack).read_text(@rules, @text)

      proof @place(stack, at).passes_byte(@rules, @text, stops)
      at += 1
    }
  }

  proof if stack.is_over_limit { @place(stack, at).passes_rest(@rules, @text) }

  if not stack.is_over_limit { @paint_up_to(@text.size, stack) }
}

// Paints the text before a delimiter, which has none in it.
fn Scanner.paint_up_to(edit self, end: Size, stack: Stack) {
  proved require stack.fits(@rules)
  require @painter.end <= end <= @text.size
  claim @painter.end == end
  claim if not stack.is_over_limit {
    @painter.coarse_colors() == (old self).place(stack, end).colors
  }

  language = stack.language()
  if stack.literal(@rules) is some(region) {
    @painter.paint(end, delimiter_label(region.kind), language)
  } else {
    @styler.read_code(@rules, @text, @painter.end, end, stack)
    @rules.language(language).vocabulary.paint(@text[..end], language, edit @painter)
  }
}

// If a closer, an escape or an opener is at `at`, acts on the first of those, and paints to its
// end. Otherwise it counts any bracket that's there, which is painted later with the code around
// it.
fn Scanner.read_delimiter(edit self, at: Size, edit stack: Stack) {
  proved require @rules.is_complete() and stack.fits(@rules)
  proved require not stack.is_over_limit and not @is_break_escaped and not stack.is_bom_allowed
  require @painter.end <= at < @text.size
  claim @read_from(stack, max(at + 1, @painter.end)) == (old self).read_from(old stack, at)
  claim if @is_break_escaped { @painter.end == @text.size }
  claim stack.fits(@rules)
  claim @text == old @text and @painter.end <= @text.size

  spec here = @place(stack, at)
  spec next = here.next(@rules, @text)
  prove here.at() == at
  prove here.read_text(@rules, @text) == next.read_text(@rules, @text)

  if @find_winning_closer(at, stack) is some(ending) {
    @paint_up_to(at, stack)
    prove @place(stack, at) == here
    @close(ending, edit stack)
    prove @place(stack, @painter.end) == next
  } else if @find_escape(at, stack) is some(end) {
    @paint_up_to(at, stack)
    prove @place(stack, at) == here
    prove next == Place { ..here.labeled(end, :escape), is_escaped: true }
    @escape(end, edit stack)
    prove @read_from(stack, @painter.end) == next.read_text(@rules, @text)
  } else if @find_inner_comment(at, stack) is some(end) {
    prove next == here.labeled(end, :comment).nested()
    prove @place(stack, @painter.end).labeled(end, :comment) == here.labeled(end, :comment)
    @nest(end, edit stack)
  } else if @find_opener(at, stack) is some((region, found)) {
    @paint_up_to(at, stack)
    prove @place(stack, at) == here
    prove next == here.after_opener(@rules, region, found)
    @open(region, found, edit stack)
  } else if @find_bracket(at, stack) is some(count) {
    stack.set_brackets(count)
    prove @place(stack, at + 1) == next
  } else {
    prove @place(stack, at + 1) == next
  }
}

spec fn as_pair(ending: Ending?) -> (Int, Int)? { ((try ending).index, (try ending).end) }

// The innermost closer wins, but that of a string which closes last gives way to an embed's.
fn Scanner.find_winning_closer(self, at: Size, stack: Stack) -> Ending? {
  proved require stack.fits(@rules)
  proved require @painter.end <= at and not @is_break_escaped
  require at < @text.size
  claim if result is some(ending) {
    may_end(@rules, stack.frames, ending.index) and at < ending.end <= @text.size
  }

  claim @place(stack, at).winning_closer(@rules, @text) == as_pair(result)

  innermost = try @find_closer(at, stack, embeds_only: false)
  region = @rules.region(stack.frames[innermost.index].region)
  if not (region.kind == :string and region.closes_last) { return innermost }
  @find_closer(at, stack, embeds_only: true) else innermost
}

fn Scanner.find_closer(self, at: Size, stack: Stack, embeds_only: Bool) -> Ending? {
  proved require stack.fits(@rules)
  proved require @painter.end <= at
  require at < @text.size
  claim if result is some(ending) {
    may_end(@rules, stack.frames, ending.index) and at < ending.end <= @text.size
  }

  // The reading looks only at embeds after an escape.
  claim Place { ..@place(stack, at), is_escaped: embeds_only }.closer(
    @rules, @text, stack.frames.size,
  ) == as_pair(result)

  stack.find_ending(@rules, embeds_only, (frame, region) => {
    (try (try region.close).match_at(@text, at, frame.marker)).end
  })
}

// For a region that ends with its line, the line break is a closer like any other.
fn Scanner.find_line_ending(self, stack: Stack) -> Ending? {
  proved require stack.fits(@rules)
  claim if result is some(ending) { may_end(@rules, stack.frames, ending.index) }
  claim @place(stack, @text.size).closer(@rules, @text, stack.frames.size) == as_pair(result)

  stack.find_ending(@rules, embeds_only: @is_break_escaped, end_of: (_, region) => {
    if region.ends_with_line { @text.size } else { none }
  })
}

fn Scanner.find_escape(self, at: Size, stack: Stack) -> Size? {
  proved require stack.fits(@rules)
  require at < @text.size
  claim if @painter.end <= at { result == @place(stack, at).escape_end(@rules, @text) }

  escape = try (try stack.literal(@rules)).escape
  (try escape.match_at(@text, at)).end
}

fn Scanner.find_inner_comment(self, at: Size, stack: Stack) -> Size? {
  proved require stack.fits(@rules)
  require at < @text.size
  claim if @painter.end <= at { result == @place(stack, at).inner_comment(@rules, @text) }

  frame = try stack.frames.last()
  region = @rules.region(frame.region)
  if not region.nests { return none }

  found = try region.open.match_at(@text, at)
  if found.marker == frame.marker { found.end } else { none }
}

// Returns the region whose opener is longest, and its match.
fn Scanner.find_opener(self, at: Size, stack: Stack) -> (Size, Match)? {
  from self
  proved require @rules.is_complete() and stack.fits(@rules)
  require at < @text.size
  claim if result is some((position, found)) {
    position < @rules.regions.size and at < found.end <= @text.size
  }

  claim if @painter.end <= at {
    result == @place(stack, at).longest(@rules, @text, @place(stack, at).openers(@rules))
  }

  var best: (Size, Match)? = none
  openers = stack.mode(@rules).openers
  for count, region in openers {
    invariant if @painter.end <= at {
      best == @place(stack, at).longest(@rules, @text, openers[..count])
    }

    found = @rules.region(region).open.match_at(@text, at) else continue
    if best is some((_, longest)) and longest.end >= found.end { continue }
    best = (region, found)
  }

  best
}

// If one of the innermost embed's brackets is at `at`, returns how many are open after it.
fn Scanner.find_bracket(self, at: Size, stack: Stack) -> Size? {
  proved require stack.fits(@rules)
  require at < @text.size
  claim if @painter.end <= at { result == @place(stack, at).brackets_after(@rules, @text) }

  frame = try stack.frames.last()
  pair = try @rules.region(frame.region).brackets
  if frame.open_brackets > 0 and pair.close.match_at(@text, at) is not none {
    return frame.open_brackets - 1
  }

  // No page is long enough to fill the count, but a forged checkpoint could.
  if pair.open.match_at(@text, at) is not none { Size.of(frame.open_brackets + 1) } else { none }
}

// An embed's delimiters belong to the language around it.
fn Scanner.open(edit self, position: Size, found: Match, edit stack: Stack) {
  proved require @rules.is_complete() and position < @rules.regions.size
  proved require stack.fits(@rules) and not stack.is_over_limit and not stack.is_bom_allowed
  require @painter.end < found.end
  claim @painter.end == if stack.is_over_limit { old @painter.end } else { found.end }
  claim @place(stack, max(old @painter.end + 1, @painter.end))
    == (old self).place(old stack, old @painter.end).after_opener(@rules, position, found)

  region = @rules.region(position)
  outer = stack.language()
  named = if found.language_name.is_empty() {
    none
  } else {
    @rules.find_language(found.language_name)
  }

  stack.open(@rules, Frame {
    region: position,
    language: named else region.language,
    marker: found.marker,
  })

  if not stack.is_over_limit {
    @painter.paint(found.end, delimiter_label(region.kind), outer)
  }
}

fn Scanner.close(edit self, ending: Ending, edit stack: Stack) {
  require ending.index < stack.frames.size and @painter.end <= ending.end
  proved require stack.fits(@rules) and may_end(@rules, stack.frames, ending.index)
  proved require not @is_break_escaped
  claim @painter.end == ending.end
  claim @place(stack, ending.end)
    == (old self).place(old stack, old @painter.end).after_closer(@rules, ending.index, ending.end)

  kind = @rules.region(stack.frames[ending.index].region).kind
  start = @painter.end
  spec closed = @place(stack, start).after_closer(@rules, ending.index, ending.end)
  stack.close_one_level(@rules, ending.index)
  prove stack.frames == closed.frames
  @painter.paint(ending.end, delimiter_label(kind), stack.language())
  prove @painter.coarse_colors() == closed.colors
  prove @place(stack, ending.end) == closed

  @styler.leave_embeds(@rules, start, stack)
}

// `end` is where the inner comment's opener ends.
fn Scanner.nest(edit self, end: Size, edit stack: Stack) {
  require stack.frames.size > 0 and @painter.end <= end
  claim @painter.end == end
  claim @place(stack, end)
    == (old self).place(old stack, old @painter.end).labeled(end, :comment).nested()

  spec labeled = @place(stack, @painter.end).labeled(end, :comment)
  @painter.paint(end, :comment, stack.language())
  prove @place(stack, end) == labeled
  stack.nest()
  prove stack.frames == labeled.nested().frames
  prove stack.is_over_limit == labeled.nested().is_over_limit
}

// `after` is where the escape ends. It hides the string's own closer, but not an embed's, since the
// language around that knows nothing of escapes.
fn Scanner.escape(edit self, after: Size, edit stack: Stack) {
  proved require stack.fits(@rules) and not stack.is_over_limit and not @is_break_escaped
  require @painter.end <= after <= @text.size
  claim after <= @painter.end <= @text.size
  claim if @is_break_escaped { @painter.end == @text.size }

  spec escaped = Place {
    ..(old self).place(old stack, old @painter.end).labeled(after, :escape),
    is_escaped: true,
  }

  claim @place(stack, @painter.end)
    == if after == @text.size { escaped } else { escaped.next(@rules, @text) }

  @painter.paint(after, :escape, stack.language())

  if after == @text.size {
    @is_break_escaped = true
  } else if @find_closer(after, stack, embeds_only: true) is some(ending) {
    @close(ending, edit stack)
  } else {
    @painter.paint(char_end(@text, after), :escape, stack.language())
  }
}

// A byte that isn't part of a UTF-8 character counts as a character.
fn char_end(text: [u8], at: Size) -> Size {
  require at < text.size

  at + if text.decode_char(at) is some((_, size)) { size } else { 1 }
}
