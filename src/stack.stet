// The languages, strings and comments that are open, which is all that one line passes to the next.

import ./rules { Mode, Region, Rules }

// One open region. `nesting` counts the comments that are open inside a comment.
pub data Frame { region: Size, language: Size, marker: List<u8> = [], nesting: Size = 0 }

pub type Stack {
  pub readonly page_language: Size,

  // The innermost is last.
  pub readonly frames: List<Frame> = [],

  // Once a region has been dropped, its closer would be taken for another's. So this stays set.
  pub readonly is_over_limit: Bool = false,
}

// The frame at `index` ends with the text up to `end`.
pub data Ending { index: Size, end: Size }

pub fn Stack.new(page_language: Size) -> Stack { Stack { page_language } }

// Rebuilds a stack from outside data, or returns none if that doesn't fit the rules.
pub fn Stack.restore(
  rules: Rules,
  page_language: Size,
  take frames: List<Frame>,
  is_over_limit: Bool,
) -> Stack? {
  stack = Stack { page_language, frames, is_over_limit }
  if stack.fits(rules) { stack } else { none }
}

// Whether the stack is within the limits, and names only languages and regions that exist.
pub fn Stack.fits(self, rules: Rules) -> Bool {
  @page_language < rules.languages.size
    and @frames.all(
      frame => frame.region < rules.regions.size and frame.language < rules.languages.size
    )
    and @frames.size <= rules.limits.max_depth
    and marker_bytes(@frames) <= rules.limits.max_marker_bytes
}

fn marker_bytes(frames: [Frame]) -> i128 { frames.sum(frame => i128(frame.marker.size)) }

pub fn Stack.language(self) -> Size {
  if @frames.last() is some(frame) { frame.language } else { @page_language }
}

// Returns the string or the comment that the text is in, or none if it's code.
pub fn Stack.literal(self, rules: Rules) -> read Region? {
  from rules

  region = rules.region((try @frames.last()).region)
  if region.kind == :embed { none } else { region }
}

pub fn Stack.mode(self, rules: Rules) -> read Mode {
  from rules

  if @literal(rules) is some(region) { region.mode } else { rules.language(@language()).mode }
}

pub fn Stack.open(edit self, rules: Rules, take frame: Frame) {
  markers = marker_bytes(@frames) + frame.marker.size
  if @frames.size >= rules.limits.max_depth or markers > rules.limits.max_marker_bytes {
    @is_over_limit = true
  } else {
    @frames.push(frame)
  }
}

// Counts one more comment inside the innermost frame.
pub fn Stack.nest(edit self) {
  require @frames.size > 0

  // No page is long enough to fill the count, but a forged checkpoint could.
  edit frame = @frames[@frames.size - 1]
  if Size.of(frame.nesting + 1) is some(more) {
    frame.nesting = more
  } else {
    @is_over_limit = true
  }
}

// Returns the innermost frame that can end here, and for which `end_of` finds an end. After an
// escape, the string can't end by itself.
pub fn Stack.find_ending(
  self,
  rules: Rules,
  is_escaped: Bool,
  end_of: pure fn(Frame, Region) -> Size?,
) -> Ending? {
  // Whether each of these is open inside the frame that's being looked at.
  var has_string = false, has_comment = false, has_embed = false

  for index, frame in reverse @frames {
    region = rules.region(frame.region)
    if region.kind == :embed {
      // A language that can't end here keeps all those around it open too.
      syntax = rules.language(frame.language)
      if has_string and not syntax.ends_inside_strings { return none }
      if has_comment and not syntax.ends_inside_comments { return none }
    }

    can_end = match region.kind {
      :embed => region.closes_inner or not has_embed
      :string | :comment => index == @frames.size - 1 and not is_escaped
    }

    if can_end and end_of(frame, region) is some(end) { return Ending { index, end } }

    match region.kind {
      :string => has_string = true
      :comment => has_comment = true
      :embed => has_embed = true
    }
  }

  none
}

// Ends the frame at `index`, and all that are inside it.
pub fn Stack.close(edit self, index: Size) { @frames.truncate(index) }

// Acts on a frame's closer, which ends an inner comment if the frame has one.
pub fn Stack.close_one_level(edit self, index: Size) {
  require index < @frames.size

  if @frames[index].nesting > 0 { @frames[index].nesting -= 1 } else { @close(index) }
}
