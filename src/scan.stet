// Labels one line. It finds the delimiters first, and then the words between them, so no word can
// hide a delimiter.

import ./delimiter { Match }
import ./rules { Kind, Rules }
import ./spans { Label, Painter, Span, covers }
import ./stack { Ending, Frame, Stack, may_end }

// `text` is the line without its line break.
type Scanner {
  rules: read Rules,
  text: [u8],
  painter: Painter = Painter.new(),
  is_break_escaped: Bool = false,
}

// Returns the spans of a line and its line break, and leaves the stack ready for the next line.
pub fn scan_line(rules: Rules, line: [u8], edit stack: Stack) -> List<Span> {
  proved require rules.is_complete() and stack.fits(rules)
  claim covers(result, line.size)
  claim stack.fits(rules)
  claim never panics
  claim terminates

  var scanner = Scanner { rules, text: without_break(line) }
  scanner.scan(edit stack)

  while not stack.is_over_limit and scanner.find_line_ending(stack) is some(ending) {
    decreases stack.frames.size

    stack.close(rules, ending.index)
    scanner.is_break_escaped = false
  }

  scanner.painter.paint(line.size, plain_label(rules, stack), stack.language())
  scanner.painter.finish()
}

fn without_break(line: [u8]) -> [u8] {
  if line.last() != '\n' { return line }
  line[..line.size - if line.size > 1 and line[line.size - 2] == '\r' { 2 } else { 1 }]
}

// The label of text that has no meaning of its own.
fn plain_label(rules: Rules, stack: Stack) -> Label {
  proved require stack.fits(rules)

  if stack.is_over_limit { return :over_limit }
  if stack.literal(rules) is some(region) { delimiter_label(region.kind) } else { :text }
}

table delimiter_label(kind: Kind) -> Label {
  :comment => :comment
  :string  => :string
  :embed   => :delimiter
}

fn Scanner.scan(edit self, edit stack: Stack) {
  proved require @rules.is_complete() and stack.fits(@rules)
  require @painter.end == 0
  claim @text == old @text and @painter.end <= @text.size
  claim identical(@rules, old @rules)
  claim stack.fits(@rules)

  var at = 0
  while at < @text.size and not stack.is_over_limit {
    decreases @text.size - at

    @read_delimiter(at, edit stack)
    at = max(at + 1, @painter.end)

    stops = stack.mode(@rules).stops
    while at < @text.size and not stops.has(@text[at]) { at += 1 }
  }

  if not stack.is_over_limit { @paint_up_to(@text.size, stack) }
}

// Paints the text before a delimiter, which has none in it.
fn Scanner.paint_up_to(edit self, end: Size, stack: Stack) {
  proved require stack.fits(@rules)
  require @painter.end <= end <= @text.size
  claim @painter.end == end

  language = stack.language()
  if stack.literal(@rules) is some(region) {
    @painter.paint(end, delimiter_label(region.kind), language)
  } else {
    @rules.language(language).vocabulary.paint(@text[..end], language, edit @painter)
  }
}

// If a closer, an escape or an opener is at `at`, acts on the first of those, and paints to its
// end.
fn Scanner.read_delimiter(edit self, at: Size, edit stack: Stack) {
  proved require @rules.is_complete() and stack.fits(@rules)
  require @painter.end <= at < @text.size
  claim stack.fits(@rules)
  claim @text == old @text and @painter.end <= @text.size

  if @find_closer(at, stack, is_escaped: false) is some(ending) {
    @paint_up_to(at, stack)
    @close(ending, edit stack)
  } else if @find_escape(at, stack) is some(end) {
    @paint_up_to(at, stack)
    @escape(end, edit stack)
  } else if @find_inner_comment(at, stack) is some(end) {
    @painter.paint(end, :comment, stack.language())
    stack.nest()
  } else if @find_opener(at, stack) is some((region, found)) {
    @paint_up_to(at, stack)
    @open(region, found, edit stack)
  }
}

fn Scanner.find_closer(self, at: Size, stack: Stack, is_escaped: Bool) -> Ending? {
  proved require stack.fits(@rules)
  require at < @text.size
  claim if result is some(ending) {
    may_end(@rules, stack.frames, ending.index) and at < ending.end <= @text.size
  }

  stack.find_ending(@rules, is_escaped, (frame, region) => {
    (try (try region.close).match_at(@text, at, frame.marker)).end
  })
}

// For a region that ends with its line, the line break is a closer like any other.
fn Scanner.find_line_ending(self, stack: Stack) -> Ending? {
  proved require stack.fits(@rules)
  claim if result is some(ending) { may_end(@rules, stack.frames, ending.index) }

  stack.find_ending(@rules, @is_break_escaped, (_, region) => {
    if region.ends_with_line { @text.size } else { none }
  })
}

fn Scanner.find_escape(self, at: Size, stack: Stack) -> Size? {
  proved require stack.fits(@rules)
  require at < @text.size

  escape = try (try stack.literal(@rules)).escape
  (try escape.match_at(@text, at)).end
}

fn Scanner.find_inner_comment(self, at: Size, stack: Stack) -> Size? {
  proved require stack.fits(@rules)
  require at < @text.size

  frame = try stack.frames.last()
  region = @rules.region(frame.region)
  if not region.nests { return none }

  found = try region.open.match_at(@text, at)
  if found.marker == frame.marker { found.end } else { none }
}

// Returns the region whose opener is longest, and its match.
fn Scanner.find_opener(self, at: Size, stack: Stack) -> (Size, Match)? {
  from self
  proved require @rules.is_complete() and stack.fits(@rules)
  require at < @text.size
  claim if result is some((position, found)) {
    position < @rules.regions.size and at < found.end <= @text.size
  }

  var best: (Size, Match)? = none
  for region in stack.mode(@rules).openers {
    found = @rules.region(region).open.match_at(@text, at) else continue
    if best is some((_, longest)) and longest.end >= found.end { continue }
    best = (region, found)
  }

  best
}

// An embed's delimiters belong to the language around it.
fn Scanner.open(edit self, position: Size, found: Match, edit stack: Stack) {
  proved require @rules.is_complete() and position < @rules.regions.size
  require @painter.end <= found.end

  region = @rules.region(position)
  outer = stack.language()
  named = if found.language_name.is_empty() {
    none
  } else {
    @rules.find_language(found.language_name)
  }

  stack.open(@rules, Frame {
    region: position,
    language: named else region.language,
    marker: found.marker,
  })

  if not stack.is_over_limit {
    @painter.paint(found.end, delimiter_label(region.kind), outer)
  }
}

fn Scanner.close(edit self, ending: Ending, edit stack: Stack) {
  require ending.index < stack.frames.size and @painter.end <= ending.end
  proved require stack.fits(@rules) and may_end(@rules, stack.frames, ending.index)

  kind = @rules.region(stack.frames[ending.index].region).kind
  stack.close_one_level(@rules, ending.index)
  @painter.paint(ending.end, delimiter_label(kind), stack.language())
}

// `after` is where the escape ends. It hides the string's own closer, but not an embed's, since the
// language around that knows nothing of escapes.
fn Scanner.escape(edit self, after: Size, edit stack: Stack) {
  proved require stack.fits(@rules)
  require @painter.end <= after <= @text.size
  claim after <= @painter.end <= @text.size

  @painter.paint(after, :escape, stack.language())

  if after == @text.size {
    @is_break_escaped = true
  } else if @find_closer(after, stack, is_escaped: true) is some(ending) {
    @close(ending, edit stack)
  } else {
    @painter.paint(char_end(@text, after), :escape, stack.language())
  }
}

// A byte that isn't part of a UTF-8 character counts as a character.
fn char_end(text: [u8], at: Size) -> Size {
  require at < text.size

  at + if text.decode_char(at) is some((_, size)) { size } else { 1 }
}
