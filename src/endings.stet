// Rules 3 and 5 of NOTES.md: what can end a language, a string or a comment. They're proved of each
// step in reading a line, and of the rest of a line from any place in it.

part of reading

// Whether the frame is a language whose description doesn't let it end inside the frame `inner`.
spec fn is_held_by(rules: Rules, frame: Frame, inner: Frame) -> Bool {
  syntax = rules.languages.get(frame.language) else return false
  in_string = is_kind(rules, inner, :string) and not syntax.ends_inside_strings
  in_comment = is_kind(rules, inner, :comment) and not syntax.ends_inside_comments
  is_kind(rules, frame, :embed) and (in_string or in_comment)
}

// Whether the frame's closer, with the marker that its own opener had, is at `at`.
spec fn has_closer(rules: Rules, frame: Frame, text: [u8], at: Int) -> Bool {
  close = rules.regions.get(frame.region)?.close else return false
  0 <= at < text.size <= Size.max_items() and close.match_at(text, at, frame.marker) is not none
}

// Whether the frame is a string whose closer gives way to another.
spec fn closes_last(rules: Rules, frame: Frame) -> Bool {
  is_kind(rules, frame, :string) and rules.regions.get(frame.region)?.closes_last == true
}

// No closer or line break ends a language from inside a string or a comment, however far inside,
// unless its description says so.
pub proof fn held_language_stays(place: Place, rules: Rules, text: [u8], outer: Int, inner: Int) {
  require 0 <= outer < inner < place.frames.size
  require is_held_by(rules, place.frames[outer], place.frames[inner])
  claim if place.closer(rules, text, place.frames.size) is some((ended, _)) { ended > outer }
  claim if place.at() < text.size {
    place.frames[..=outer].is_prefix_of(place.next(rules, text).frames)
  }
}

// If its description does say so, its closer ends it there, unless that's the closer of a string
// that doesn't close last. An embed that has brackets is the exception.
pub proof fn closer_ends_language(
  place: Place,
  rules: Rules,
  text: [u8],
  around: [Frame],
  language: Frame,
  string: Frame,
) {
  require place.frames == around + [language, string] and not place.is_over_limit
  require is_kind(rules, language, :embed)
    and is_kind(rules, string, :string)
    and language.inner_comments == 0
    and not has_brackets(rules, language)
  require rules.languages.get(language.language)?.ends_inside_strings == true
  require has_closer(rules, language, text, place.at())
  require place.is_escaped
    or closes_last(rules, string)
    or not has_closer(rules, string, text, place.at())
  claim place.next(rules, text).frames == around
}

// A tag or a fence ends at its closer whatever is open inside it, and with any count of brackets,
// if the languages allow that. Only an inner closer at the same place could come first.
pub proof fn closer_ends_all_inside(place: Place, rules: Rules, text: [u8], index: Int) {
  require may_end(rules, place.frames, index) and not place.is_over_limit
  require is_kind(rules, place.frames[index], :embed)
    and rules.regions[place.frames[index].region].closes_inner
    and not has_brackets(rules, place.frames[index])
    and place.frames[index].inner_comments == 0
  require has_closer(rules, place.frames[index], text, place.at())
  require every inner in index + 1..place.frames.size {
    closes_last(rules, place.frames[inner])
      or not has_closer(rules, place.frames[inner], text, place.at())
  }

  claim place.next(rules, text).frames == place.frames[..index]
}

// In a string, a comment or another embed, nothing changes the count of an embed that has brackets,
// and it only ends along with something around it.
pub proof fn inner_text_pairs_with_nothing(place: Place, rules: Rules, text: [u8], index: Int) {
  require 0 <= index < place.frames.size - 1 and has_brackets(rules, place.frames[index])
  require is_kind(rules, place.frames[index], :embed) and place.at() < text.size

  spec after = place.next(rules, text).frames
  claim after.size < index or after.get(index) == place.frames[index]
}

// While one of its brackets is open, an embed only ends along with something around it.
pub proof fn open_bracket_holds_embed(place: Place, rules: Rules, text: [u8], index: Int) {
  require 0 <= index < place.frames.size and has_brackets(rules, place.frames[index])
  require is_kind(rules, place.frames[index], :embed) and place.frames[index].open_brackets > 0
  claim if place.at() < text.size { place.next(rules, text).frames.size != index }
  claim place.closer_end(rules, text, index) is none
}

// In an embed's own code, a closing bracket that has a pair ends nothing, and neither does an
// opening one put the page over the limit. Both stay code, unless another delimiter is at the same
// place.
pub proof fn brackets_pair_up(
  place: Place,
  rules: Rules,
  text: [u8],
  around: [Frame],
  frame: Frame,
  pair: BracketPair,
) {
  require place.frames == around + [frame] and not place.is_over_limit and not place.is_escaped
  require is_kind(rules, frame, :embed)
    and rules.regions[frame.region].brackets == pair
    and not rules.regions[frame.region].nests
  require place.at() < text.size <= Size.max_items() and frame.open_brackets < Size.max_items()
  require place.closer(rules, text, around.size) is none
    and place.longest(rules, text, place.openers(rules)) is none

  spec closes = frame.open_brackets > 0 and pair.close.match_at(text, place.at()) is not none
  spec opens = pair.open.match_at(text, place.at()) is not none
    and (frame.open_brackets > 0 or not has_closer(rules, frame, text, place.at()))
  claim if closes or opens {
    place.next(rules, text) == Place {
      ..place.labeled(place.at() + 1, :text),
      frames: around
        + [Frame { ..frame, open_brackets: frame.open_brackets + if closes { -1 } else { 1 } }],
    }
  }
}

// A frame, with all that's inside it, only ends at its own closer, once its inner comments have
// ended and its brackets have paired up.
pub proof fn only_own_closer_ends(place: Place, rules: Rules, text: [u8]) {
  require place.at() < text.size
  claim if place.frames.get(place.next(rules, text).frames.size) is some(ended) {
    has_closer(rules, ended, text, place.at())
      and ended.inner_comments == 0
      and if is_kind(rules, ended, :embed) and has_brackets(rules, ended) {
        ended.open_brackets == 0
      }
  }
}

// The line break only ends a frame that's described as ending with its line.
pub proof fn only_own_break_ends(place: Place, rules: Rules, text: [u8]) {
  require place.at() >= text.size
  decreases place.frames.size
  claim place.read_break(rules, text).frames.is_prefix_of(place.frames)
  claim if place.frames.get(place.read_break(rules, text).frames.size) is some(ended) {
    ends_with_line(rules, ended)
  }

  if not place.is_over_limit and place.closer(rules, text, place.frames.size) is some((index, _)) {
    only_own_break_ends(
      Place { ..place, frames: place.frames[..index], is_escaped: false },
      rules,
      text,
    )
  }
}

spec fn ends_with_line(rules: Rules, frame: Frame) -> Bool {
  rules.regions.get(frame.region)?.ends_with_line == true
}

// The innermost frame's closer ends one of its inner comments, or if it has none, the frame. That's
// unless a bracket is open in it, or it gives way to another closer.
pub proof fn own_closer_ends(
  place: Place,
  rules: Rules,
  text: [u8],
  around: [Frame],
  frame: Frame,
) {
  require place.frames == around + [frame] and not place.is_over_limit and not place.is_escaped
  require has_closer(rules, frame, text, place.at())
  require if has_brackets(rules, frame) { frame.open_brackets == 0 }
  require if closes_last(rules, frame) { place.closer(rules, text, around.size) is none }
  claim place.next(rules, text).frames
    == if frame.inner_comments == 0 {
      around
    } else {
      around + [Frame { ..frame, inner_comments: frame.inner_comments - 1 }]
    }
}

// In a comment that nests, an opener with the same marker calls for one more closer, unless a
// closer or an escape is at the same place.
pub proof fn inner_opener_nests(
  place: Place,
  rules: Rules,
  text: [u8],
  around: [Frame],
  frame: Frame,
) {
  require place.frames == around + [frame] and not place.is_over_limit and not place.is_escaped
  require place.at() < text.size <= Size.max_items() and frame.inner_comments < Size.max_items()
  require rules.regions.get(frame.region) is some(region)
    and region.nests
    and region.open.match_at(text, place.at())?.marker == frame.marker
  require place.closer(rules, text, place.frames.size) is none
    and place.escape_end(rules, text) is none
  claim place.next(rules, text).frames
    == around + [Frame { ..frame, inner_comments: frame.inner_comments + 1 }]
}

// Counts the places where the frame's closer could be, from `at` to the end of the text.
spec fn count_closers(rules: Rules, frame: Frame, text: [u8], at: Int) -> Int {
  decreases text.size - at
  claim result >= 0

  if at >= text.size { return 0 }
  count_closers(rules, frame, text, at + 1) + if has_closer(rules, frame, text, at) { 1 } else { 0 }
}

// Whether the rest of the line has too few of the frame's closers to end it.
spec fn outlasts(rules: Rules, frame: Frame, text: [u8], at: Int) -> Bool {
  not ends_with_line(rules, frame) and count_closers(rules, frame, text, at) <= frame.inner_comments
}

// Whether the frame at `index` outlasts the line, and so do those around it, unless it holds its
// language open. Then it doesn't matter which of their closers the line has.
spec fn Place.is_safe(self, rules: Rules, text: [u8], index: Int) -> Bool {
  frame = @frames.get(index) else return false
  if not outlasts(rules, frame, text, @at()) { return false }
  if index > 0 and is_held_by(rules, @frames[index - 1], frame) { return true }
  every outer in 0..index {
    @frames[outer].inner_comments == 0 and outlasts(rules, @frames[outer], text, @at())
  }
}

// Whether the frames up to `index` are still open. Only that one's counts may have changed.
spec fn Place.keeps(self, earlier: Place, index: Int) -> Bool {
  0 <= index < min(@frames.size, earlier.frames.size)
    and @frames[..index] == earlier.frames[..index]
    and Frame { ..@frames[index], inner_comments: 0, open_brackets: 0 }
      == Frame { ..earlier.frames[index], inner_comments: 0, open_brackets: 0 }
}

// A string, a comment or a block is still open after a line that has too few of its own closers,
// and so is all that's around it, however long the line is and whatever else it holds.
pub proof fn safe_frame_stays(place: Place, rules: Rules, line: [u8], index: Int) {
  require place.is_safe(rules, text_of(line), index)
  claim place.read_line(rules, line).keeps(place, index)

  text = text_of(line)
  text_keeps(place, rules, text, index)
  break_keeps(place.read_text(rules, text), rules, text, index)
}

// The same of a whole line, between the states `before` and `after`.
pub spec fn keeps_safe_frames(rules: Rules, before: Stack, line: [u8], after: Stack) -> Bool {
  every index in 0..before.frames.size {
    if start_of(before).is_safe(rules, text_of(line), index) {
      start_of(after).keeps(start_of(before), index)
    }
  }
}

pub proof fn reading_keeps_safe_frames(
  rules: Rules,
  before: Stack,
  line: [u8],
  spans: [Span],
  after: Stack,
) {
  require before.fits(rules) and is_reading(rules, before, line, spans, after)
  claim keeps_safe_frames(rules, before, line, after)

  prove every index in 0..before.frames.size {
    if start_of(before).is_safe(rules, text_of(line), index) {
      start_of(after).keeps(start_of(before), index)
    }
  } by {
    safe_frame_stays(start_of(before), rules, line, index)
  }
}

proof fn closers_run_out(rules: Rules, frame: Frame, text: [u8], at: Int, later: Int) {
  require at <= later
  decreases later - at
  claim count_closers(rules, frame, text, later) <= count_closers(rules, frame, text, at)

  if at < later { closers_run_out(rules, frame, text, at + 1, later) }
}

proof fn step_keeps(place: Place, rules: Rules, text: [u8], index: Int) {
  require place.at() < text.size and place.is_safe(rules, text, index)
  claim place.next(rules, text).keeps(place, index)
  claim place.next(rules, text).is_safe(rules, text, index)

  next = place.next(rules, text)
  frame = place.frames[index]
  prove every outer in 0..index { place.closer_end(rules, text, outer) is none }
  closers_run_out(rules, frame, text, place.at() + 1, next.at())
  prove every outer in 0..index {
    count_closers(rules, place.frames[outer], text, next.at())
      <= count_closers(rules, place.frames[outer], text, place.at())
  }
}

proof fn text_keeps(place: Place, rules: Rules, text: [u8], index: Int) {
  require place.is_safe(rules, text, index)
  decreases text.size - place.at()
  claim place.read_text(rules, text).keeps(place, index)
  claim place.read_text(rules, text).is_safe(rules, text, index)
  claim place.read_text(rules, text).at() >= text.size

  if place.at() < text.size {
    step_keeps(place, rules, text, index)
    text_keeps(place.next(rules, text), rules, text, index)
  }
}

proof fn break_keeps(place: Place, rules: Rules, text: [u8], index: Int) {
  require place.at() >= text.size and place.is_safe(rules, text, index)
  decreases place.frames.size
  claim place.read_break(rules, text).keeps(place, index)

  if not place.is_over_limit and place.closer(rules, text, place.frames.size) is some((ended, _)) {
    break_keeps(
      Place { ..place, frames: place.frames[..ended], is_escaped: false },
      rules,
      text,
      index,
    )
  }
}
