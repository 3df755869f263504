// Colors streaming wiki source that embeds scripts and settings inside one another.

pub module

// A page is written by a stranger, so each index and sum has to be proved.
must only panic explicitly

part src/whole_pages

import ./src/checkpoint
import ./src/description
import ./src/reading { is_reading, keeps_safe_frames, starts_with_bom }
import ./src/rules { Rules }
import ./src/scan { scan_line }
import ./src/spans
import ./src/stack { Stack }

pub type Language = description.Language
pub type CommentRule = description.CommentRule
pub type StringRule = description.StringRule
pub type EmbedRule = description.EmbedRule
pub type Brackets = description.Brackets
pub type StyleRule = description.StyleRule
pub type Reach = description.Reach
pub type Piece = description.Piece
pub type Limits = description.Limits
pub type BadDescription = description.BadDescription
pub type Problem = description.Problem
pub type Label = spans.Label
pub type Span = spans.Span
pub type Checkpoint = checkpoint.Checkpoint
pub type BadCheckpoint = checkpoint.BadCheckpoint

// One line of the page.
pub data Line {
  // The state at the start of this line.
  checkpoint: Checkpoint,

  // The number of bytes, with the line break. The spans cover each of them once, in order.
  size: Size,
  spans: List<Span>,
}

pub data UnknownLanguage { name: Text }

UnknownLanguage is Shown {
  fn text(self) -> Text { "the language {@name} has no description" }
}

// A set of languages that can embed one another. Make it once, and share it among pages and
// threads.
pub type Grammar { rules: Frozen<Rules> }
  claim @rules.is_complete()

export fn Grammar.new(languages: [Language], limits: Limits) -> Grammar fails BadDescription {
  Grammar { rules: Frozen.of(Rules.new(languages, limits)) }
}

// Returns each style's name once, in the order that the descriptions first use them. The name at
// position `i` stands for bit `i` of a span's `styles`.
export fn Grammar.style_names(self) -> List<Text> { copy @rules.styles.names }

// Colors one page, as its text arrives.
pub type Highlighter {
  rules: Frozen<Rules>,

  // What's open at the start of the unfinished line.
  stack: Stack,
  unfinished_line: List<u8> = [],
}
  claim @rules.is_complete() and @stack.fits(@rules)
  claim has_no_break(@unfinished_line)
  claim @stack.frames.size <= @rules.limits.max_depth
  claim @stack.frames.sum(frame => frame.marker.size) <= @rules.limits.max_marker_bytes
  claim @stack.styles.size <= @rules.limits.max_styles
  claim every method except [finish] { identical(@rules, old @rules) }

// Starts at the top of a page that's in the named language.
export fn Highlighter.new(grammar: Grammar, language: Str) -> Highlighter fails UnknownLanguage {
  claim if succeeds { identical(result.rules, grammar.rules) }
  claim if grammar.rules.find_language(language) is some(position) {
    succeeds
      and result.stack == Stack.at_top(grammar.rules, position)
      and result.unfinished_line.is_empty()
  } else {
    fails
  }

  claim never panics

  position = grammar.rules.find_language(language) else fail UnknownLanguage { name: language }
  Highlighter { rules: grammar.rules, stack: Stack.at_top(grammar.rules, position) }
}

// Starts at the line that the checkpoint came with. Push the page from that line's first byte.
export fn Highlighter.resume(grammar: Grammar, from: Checkpoint) -> Highlighter
    fails BadCheckpoint {
  claim if succeeds { identical(result.rules, grammar.rules) }
  claim if checkpoint.load(grammar.rules, from) returns saved {
    succeeds and result.stack == saved and result.unfinished_line.is_empty()
  } else {
    fails
  }

  claim never panics
  claim terminates

  Highlighter { rules: grammar.rules, stack: checkpoint.load(grammar.rules, from) }
}

// Returns the checkpoint of the line that hasn't come out yet.
export fn Highlighter.checkpoint(self) -> Checkpoint {
  claim checkpoint.load(@rules, result) == @stack
  claim never panics

  checkpoint.save(@rules, @stack)
}

// Takes the next bytes of the page, and returns the lines that they complete. A chunk can end
// anywhere, even inside a character.
export fn Highlighter.push(edit self, chunk: [u8]) -> List<Line> {
  // No byte is lost or counted twice, and each line's spans cover it.
  claim result.sum(line => line.size) + @unfinished_line.size
    == old @unfinished_line.size + chunk.size
  claim every line in result { spans.covers(line.spans, line.size) }
  claim every line in result { spans.is_plain_over_limit(line.spans) }
  claim never panics
  claim terminates

  // The lines end at the line breaks, and each is colored as resuming at it would, however its
  // bytes were cut into chunks.
  spec text = old @unfinished_line + chunk

  claim @unfinished_line.size <= text.size
    and @unfinished_line == text[text.size - @unfinished_line.size..]
  claim replay(@rules, old @stack, result, text[..text.size - @unfinished_line.size]) == @stack

  var lines = List<Line>(), at = 0
  spec var cut = 0
  while chunk[at..].find('\n') is some(offset) {
    // `cut` is where the unfinished line starts in `text`.
    invariant cut == lines.sum(line => line.size)
    invariant @unfinished_line == text[cut..old @unfinished_line.size + at]
    invariant has_no_break(@unfinished_line)
    invariant replay(@rules, old @stack, lines, text[..cut]) == @stack

    end = at + offset + 1
    spec earlier = lines
    spec before = @stack
    spec next = old @unfinished_line.size + end

    prove text[cut..next] == @unfinished_line + chunk[at..end]
    if @unfinished_line.is_empty() {
      lines.push(color_line(@rules, chunk[at..end], edit @stack))
    } else {
      @unfinished_line.extend(chunk[at..end])
      lines.push(color_line(@rules, @unfinished_line, edit @stack))
      @unfinished_line.clear()
    }

    prove lines[..lines.size - 1] == earlier and lines[lines.size - 1].size == next - cut
    prove text[..next][..cut] == text[..cut] and text[..next][cut..] == text[cut..next]
    prove is_whole_line(text[cut..next])
    prove replay_line(@rules, before, lines[lines.size - 1], text[cut..next]) == @stack

    at = end
    spec cut = next
  }

  @unfinished_line.extend(chunk[at..])
  lines
}

// Ends the page, and returns its last line, which is empty if the page ends with a line break.
export fn Highlighter.finish(take self) -> Line {
  claim result.size == old @unfinished_line.size and spans.covers(result.spans, result.size)
  claim spans.is_plain_over_limit(result.spans)
  claim replay_line(old @rules, old @stack, result, old @unfinished_line) is not none
  claim never panics
  claim terminates

  color_line(@rules, @unfinished_line, edit @stack)
}

fn color_line(rules: Rules, line: [u8], edit stack: Stack) -> Line {
  proved require rules.is_complete() and stack.fits(rules)

  // The line's checkpoint and bytes are enough to get its spans again, and the next line's state.
  claim replay_line(rules, old stack, result, line) == stack

  start = checkpoint.save(rules, stack)
  Line { checkpoint: start, size: line.size, spans: scan_line(rules, line, edit stack) }
}

// Colors a line from its checkpoint alone, and returns the states before and after it too. Only
// claims call this.
fn recolor(rules: Rules, from: Checkpoint, line: [u8]) -> (Stack, List<Span>, Stack)? {
  proved require rules.is_complete()

  before = checkpoint.load(rules, from) catch _ { return none }
  var stack = copy before
  labeled = scan_line(rules, line, edit stack)
  (before, labeled, stack)
}

// Returns the state after a line, if its checkpoint is the one for `start` and gives its spans, and
// those and that state are what src/reading.stet and src/endings.stet say.
spec fn replay_line(rules: Rules, start: Stack, line: Line, text: [u8]) -> Stack? {
  if line.size != text.size or text.size > Size.max_items() or not rules.is_complete() {
    return none
  }

  (before, labeled, after) = try recolor(rules, line.checkpoint, text)
  is_saved = before == start and line.checkpoint == checkpoint.save(rules, before)
  is_colored = labeled == line.spans and is_reading(rules, start, text, line.spans, after)
  if is_saved and is_colored and keeps_safe_frames(rules, start, text, after) {
    after
  } else {
    none
  }
}

// Returns the state after the lines, if they divide up `text` at its line breaks, and each one
// starts in the state that the one before it left.
spec fn replay(rules: Rules, start: Stack, lines: [Line], text: [u8]) -> Stack? {
  last = lines.last() else return if text.is_empty() { start } else { none }
  cut = text.size - last.size
  if cut < 0 or not is_whole_line(text[cut..]) { return none }

  before = try replay(rules, start, lines[..lines.size - 1], text[..cut])
  replay_line(rules, before, last, text[cut..])
}

spec fn has_no_break(text: [u8]) -> Bool {
  every byte in text { byte != '\n' }
}

spec fn is_whole_line(text: [u8]) -> Bool {
  text.last() == '\n' and has_no_break(text[..text.size - 1])
}
