// What a line means, said for claims: it's read from left to right, one delimiter or one byte at a
// time. `scan_line` is proved to agree with this, so it can't open or end anything on its own.

part endings

import ./byte_set { ByteSet }
import ./delimiter { Delimiter, Match }
import ./rules { BracketPair, Region, Rules }
import ./spans { Color, Label, Span, coarse_colors_of, filled }
import ./stack { Frame, Stack, has_brackets, is_exposed, is_kind, may_end }

// How far a line has been read. There's a color for each byte so far.
pub spec data Place {
  page_language: Size,
  frames: List<Frame>,
  is_over_limit: Bool,
  is_escaped: Bool = false,
  colors: List<Color> = [],
}

// Whether reading the line in the state `before` gives the spans' colors, and the state `after`.
pub spec fn is_reading(
  rules: Rules,
  before: Stack,
  line: [u8],
  spans: [Span],
  after: Stack,
) -> Bool {
  skipped = if before.is_bom_allowed and starts_with_bom(line) { 3 } else { 0 }
  bom = filled([], skipped, Color { label: :text, language: before.page_language })
  end = start_of(before).read_line(rules, line[skipped..])
  end == Place { ..start_of(after), is_escaped: end.is_escaped, colors: end.colors }
    and coarse_colors_of(spans) == bom + end.colors
    and not after.is_bom_allowed
}

// Whether the text begins with a byte order mark.
pub spec fn starts_with_bom(text: [u8]) -> Bool {
  text.size >= 3 and text[0] == 0xEF and text[1] == 0xBB and text[2] == 0xBF
}

pub spec fn start_of(stack: Stack) -> Place {
  Place {
    page_language: stack.page_language,
    frames: stack.frames,
    is_over_limit: stack.is_over_limit,
  }
}

pub spec fn Place.read_line(self, rules: Rules, line: [u8]) -> Place {
  text = text_of(line)
  @read_text(rules, text).read_break(rules, text).plain_up_to(rules, line.size)
}

// Returns the line without its LF or CR LF.
pub spec fn text_of(line: [u8]) -> [u8] {
  if line.last() != '\n' { return line }
  text = line[..line.size - 1]
  if text.last() == '\r' { text[..text.size - 1] } else { text }
}

pub spec fn Place.read_text(self, rules: Rules, text: [u8]) -> Place {
  decreases text.size - @at()

  if @at() >= text.size { self } else { @next(rules, text).read_text(rules, text) }
}

// Ends each region that ends with its line, from the inside out.
pub spec fn Place.read_break(self, rules: Rules, text: [u8]) -> Place {
  decreases @frames.size

  if @is_over_limit { return self }
  (index, _) = @closer(rules, text, @frames.size) else return self
  Place { ..self, frames: @frames[..index], is_escaped: false }.read_break(rules, text)
}

// Reads one delimiter, escape or escaped character, or else one byte.
pub spec fn Place.next(self, rules: Rules, text: [u8]) -> Place {
  require @at() < text.size
  claim @at() < result.at() <= text.size

  if @is_over_limit {
    @plain_up_to(rules, @at() + 1)
  } else if @winning_closer(rules, text) is some((index, end)) {
    @after_closer(rules, index, end)
  } else if @is_escaped {
    size = if text.decode_char(@at()) is some((_, size)) { size } else { 1 }
    Place { ..@labeled(@at() + size, :escape), is_escaped: false }
  } else if @escape_end(rules, text) is some(end) {
    Place { ..@labeled(end, :escape), is_escaped: true }
  } else if @inner_comment(rules, text) is some(end) {
    @labeled(end, :comment).nested()
  } else if @longest(rules, text, @openers(rules)) is some((position, opener)) {
    @after_opener(rules, position, opener)
  } else if @brackets_after(rules, text) is some(count) {
    @with_brackets(count).plain_up_to(rules, @at() + 1)
  } else {
    @plain_up_to(rules, @at() + 1)
  }
}

// Returns the innermost frame that ends here, and where its closer ends. A string that closes last
// gives way to a frame around it.
pub spec fn Place.winning_closer(self, rules: Rules, text: [u8]) -> (Int, Int)? {
  claim if result is some((index, end)) {
    0 <= index < @frames.size and @closer_end(rules, text, index) == end
  }

  (index, end) = try @closer(rules, text, @frames.size)
  region = rules.regions[@frames[index].region]
  if region.kind == :string and region.closes_last and @closer(rules, text, index) is some(outer) {
    outer
  } else {
    (index, end)
  }
}

// Returns the innermost of the first `count` frames that ends here, and where its closer ends.
pub spec fn Place.closer(self, rules: Rules, text: [u8], count: Int) -> (Int, Int)? {
  claim if result is some((index, end)) {
    0 <= index < count and @closer_end(rules, text, index) == end
  }

  claim every index in 0..count {
    if index > (result?.0 else -1) { @closer_end(rules, text, index) is none }
  }

  if count <= 0 { return none }
  if @closer_end(rules, text, count - 1) is some(end) {
    (count - 1, end)
  } else {
    @closer(rules, text, count - 1)
  }
}

// At the end of the text, the line break is the closer.
pub spec fn Place.closer_end(self, rules: Rules, text: [u8], index: Int) -> Int? {
  if not is_exposed(rules, @frames, index, embeds_only: @is_escaped) { return none }

  region = rules.regions[@frames[index].region]
  if @at() >= text.size {
    return if region.ends_with_line { text.size } else { none }
  }

  (try @found(region.close, text, @frames[index].marker)).end
}

pub spec fn Place.after_closer(self, rules: Rules, index: Int, end: Int) -> Place {
  require 0 <= index < @frames.size and @frames[index].region < rules.regions.size

  frame = @frames[index]
  frames = if frame.inner_comments > 0 {
    @frames.with_item_at(index, Frame { ..frame, inner_comments: frame.inner_comments - 1 })
  } else {
    @frames[..index]
  }

  Place { ..self, frames, is_escaped: false }.labeled(end, label_of(rules.regions[frame.region]))
}

pub spec fn Place.escape_end(self, rules: Rules, text: [u8]) -> Int? {
  (try @found((try @literal(rules)).escape, text, [])).end
}

// Returns the end of an opener that repeats the innermost comment's, if that comment nests.
pub spec fn Place.inner_comment(self, rules: Rules, text: [u8]) -> Int? {
  frame = try @frames.last()
  region = try rules.regions.get(frame.region)
  opener = try @found(region.open, text, [])
  if region.nests and opener.marker == frame.marker { opener.end } else { none }
}

pub spec fn Place.nested(self) -> Place {
  frame = @frames.last() else return self
  more = Size.of(frame.inner_comments + 1) else return Place { ..self, is_over_limit: true }
  @with_innermost(Frame { ..frame, inner_comments: more })
}

pub spec fn Place.with_brackets(self, count: Size) -> Place {
  frame = @frames.last() else return self
  @with_innermost(Frame { ..frame, open_brackets: count })
}

spec fn Place.with_innermost(self, frame: Frame) -> Place {
  require @frames.size > 0

  Place { ..self, frames: @frames.with_item_at(@frames.size - 1, frame) }
}

// Returns how many brackets are open in the innermost frame after this one, if one of its own is
// here. A closing bracket with no pair is ordinary code.
pub spec fn Place.brackets_after(self, rules: Rules, text: [u8]) -> Size? {
  frame = try @frames.last()
  pair = try (try rules.regions.get(frame.region)).brackets
  if frame.open_brackets > 0 and @found(pair.close, text, []) is not none {
    return frame.open_brackets - 1
  }

  if @found(pair.open, text, []) is not none { Size.of(frame.open_brackets + 1) } else { none }
}

pub spec fn Place.openers(self, rules: Rules) -> [Size] {
  if @literal(rules) is some(region) { return region.mode.openers }
  if rules.languages.get(@language()) is some(syntax) { syntax.mode.openers } else { [] }
}

// Returns the first of the regions whose openers are longest here, and its match.
pub spec fn Place.longest(self, rules: Rules, text: [u8], regions: [Size]) -> (Size, Match)? {
  claim if result is some((position, opener)) {
    regions.has(position)
      and position < rules.regions.size
      and @found(rules.regions[position].open, text, []) == opener
  }

  position = try regions.last()
  earlier = @longest(rules, text, regions[..regions.size - 1])
  opener = @found(rules.regions.get(position)?.open, text, []) else return earlier
  if earlier is some((_, best)) and best.end >= opener.end { earlier } else { (position, opener) }
}

pub spec fn Place.after_opener(self, rules: Rules, position: Size, opener: Match) -> Place {
  require position < rules.regions.size

  markers = @frames.sum(frame => frame.marker.size) + opener.marker.size
  if @frames.size >= rules.limits.max_depth or markers > rules.limits.max_marker_bytes {
    return Place { ..self, is_over_limit: true }.plain_up_to(rules, @at() + 1)
  }

  region = rules.regions[position]
  named = if opener.language_name.is_empty() {
    none
  } else {
    rules.find_language(opener.language_name)
  }

  frame = Frame { region: position, language: named else region.language, marker: opener.marker }
  Place { ..@labeled(opener.end, label_of(region)), frames: @frames + [frame] }
}

pub spec fn Place.found(self, delimiter: Delimiter?, text: [u8], marker: [u8]) -> Match? {
  claim if result is some(found) { @at() < found.end <= text.size }

  if @at() >= text.size or max(text.size, marker.size) > Size.max_items() { return none }
  (try delimiter).match_at(text, @at(), marker)
}

pub spec fn Place.at(self) -> Int { @colors.size }
pub spec fn Place.language(self) -> Size { @frames.last()?.language else @page_language }

pub spec fn Place.literal(self, rules: Rules) -> Region? {
  region = try rules.regions.get((try @frames.last()).region)
  if region.kind == :embed { none } else { region }
}

// Colors the bytes up to `end` as part of whatever is open.
pub spec fn Place.plain_up_to(self, rules: Rules, end: Int) -> Place {
  if @is_over_limit { return @labeled(end, :over_limit) }
  @labeled(end, if @literal(rules) is some(region) { label_of(region) } else { :text })
}

pub spec fn Place.labeled(self, end: Int, label: Label) -> Place {
  Place { ..self, colors: filled(@colors, end, Color { label, language: @language() }) }
}

spec fn label_of(region: Region) -> Label {
  match region.kind {
    :comment => :comment
    :string => :string
    :embed => :delimiter
  }
}

// Nothing begins at a byte that the mode doesn't stop at.
pub proof fn Place.passes_byte(self, rules: Rules, text: [u8], stops: ByteSet) {
  require rules.is_complete() and 0 < @at() < text.size and not @is_escaped
  require every frame in @frames { frame.region < rules.regions.size }
  require @language() < rules.languages.size
  require stops == (@literal(rules)?.mode else rules.languages[@language()].mode).stops
  require not stops.has(text[@at()])
  claim @next(rules, text) == @plain_up_to(rules, @at() + 1)

  prove every index in 0..@frames.size { @closer_end(rules, text, index) is none }
  prove @longest(rules, text, @openers(rules)) is none
}

pub proof fn Place.passes_rest(self, rules: Rules, text: [u8]) {
  require @is_over_limit
  decreases text.size - @at()
  claim @read_text(rules, text) == @plain_up_to(rules, text.size)

  if @at() < text.size { @next(rules, text).passes_rest(rules, text) }
}
