// The languages, strings, comments and styles that are open, which is all that one line passes to
// the next.

import ./rules { Kind, Mode, Region, Rules }

// One open region.
pub data Frame {
  region: Size,
  language: Size,
  marker: List<u8> = [],

  // In a comment, how many more are open inside it. Each needs a closer of its own.
  inner_comments: Size = 0,

  // In an embed that has brackets, how many of those wait for their pair.
  open_brackets: Size = 0,
}

// Whether the frame's region and language exist. Only a region that has brackets counts them, and
// it counts no comments.
pub fn Frame.fits(self, rules: Rules) -> Bool {
  region = rules.regions.get(@region) else return false
  @language < rules.languages.size
    and if region.brackets is none { @open_brackets == 0 } else { @inner_comments == 0 }
}

// One open style. `depth` is how many frames were open when it was, which says what embed it's in.
pub data OpenStyle { rule: Size, depth: Size }

pub type Stack {
  pub readonly page_language: Size,

  // The innermost is last.
  pub readonly frames: List<Frame> = [],

  // Once a region has been dropped, its closer would be taken for another's. So this stays set.
  pub readonly is_over_limit: Bool = false,

  // The latest is last. These are set once for each line, after its colors are known.
  pub readonly styles: List<OpenStyle> = [],

  // Whether the next line is the first of a page whose language allows a byte order mark.
  pub readonly is_bom_allowed: Bool = false,
}
  // Only these two remove a frame, and their callers have to prove that it may end.
  claim every method except [close, close_one_level] { @frames.size >= old @frames.size }

// The frame at `index` ends with the text up to `end`.
pub data Ending { index: Size, end: Size }

// The state at the start of a page's first line.
pub fn Stack.at_top(rules: Rules, page_language: Size) -> Stack {
  Stack { page_language, is_bom_allowed: rules.allows_bom(page_language) }
}

// Rebuilds a stack from outside data, or returns none if that doesn't fit the rules.
pub fn Stack.restore(
  rules: Rules,
  page_language: Size,
  take frames: List<Frame>,
  is_over_limit: Bool,
  take styles: List<OpenStyle>,
  is_bom_allowed: Bool,
) -> Stack? {
  stack = Stack { page_language, frames, is_over_limit, styles, is_bom_allowed }
  if stack.fits(rules) { stack } else { none }
}

// Whether the stack is within the limits, and names only languages, regions and styles that exist.
// Nothing can be open before a byte order mark.
pub fn Stack.fits(self, rules: Rules) -> Bool {
  @page_language < rules.languages.size
    and @frames.all(frame => frame.fits(rules))
    and @frames.size <= rules.limits.max_depth
    and marker_bytes(@frames) <= rules.limits.max_marker_bytes
    and styles_fit(rules, @styles)
    and (not @is_bom_allowed or (rules.allows_bom(@page_language) and @has_nothing_open()))
}

fn Stack.has_nothing_open(self) -> Bool {
  @frames.is_empty() and @styles.is_empty() and not @is_over_limit
}

pub fn styles_fit(rules: Rules, styles: [OpenStyle]) -> Bool {
  styles.size <= rules.limits.max_styles and styles.all(style => style.rule < rules.styles.all.size)
}

fn marker_bytes(frames: [Frame]) -> i128 { frames.sum(frame => i128(frame.marker.size)) }

pub fn Stack.language(self) -> Size {
  if @frames.last() is some(frame) { frame.language } else { @page_language }
}

// Returns the string or the comment that the text is in, or none if it's code.
pub fn Stack.literal(self, rules: Rules) -> read Region? {
  from rules
  proved require @fits(rules)

  region = rules.region((try @frames.last()).region)
  if region.kind == :embed { none } else { region }
}

pub fn Stack.mode(self, rules: Rules) -> read Mode {
  from rules
  proved require @fits(rules)

  if @literal(rules) is some(region) { region.mode } else { rules.language(@language()).mode }
}

pub fn Stack.open(edit self, rules: Rules, take frame: Frame) {
  proved require frame.fits(rules) and not @is_bom_allowed
  claim if (old self).fits(rules) { @fits(rules) }

  markers = marker_bytes(@frames) + frame.marker.size
  if @frames.size >= rules.limits.max_depth or markers > rules.limits.max_marker_bytes {
    @is_over_limit = true
  } else {
    @frames.push(frame)
  }
}

pub fn Stack.set_styles(edit self, take styles: List<OpenStyle>) { @styles = styles }

// Notes that the first line has begun, so no byte order mark can come any more.
pub fn Stack.leave_top(edit self) { @is_bom_allowed = false }

// Counts one more comment inside the innermost frame.
pub fn Stack.nest(edit self) {
  require @frames.size > 0
  claim every rules: Rules {
    if (old self).fits(rules) and not has_brackets(rules, @frames[@frames.size - 1]) {
      @fits(rules)
    }
  }

  // No page is long enough to fill the count, but a forged checkpoint could.
  edit frame = @frames[@frames.size - 1]
  if Size.of(frame.inner_comments + 1) is some(more) {
    frame.inner_comments = more
  } else {
    @is_over_limit = true
  }
}

// Sets how many brackets are open in the innermost frame.
pub fn Stack.set_brackets(edit self, count: Size) {
  require @frames.size > 0
  claim every rules: Rules {
    if (old self).fits(rules) and has_brackets(rules, @frames[@frames.size - 1]) { @fits(rules) }
  }

  @frames[@frames.size - 1].open_brackets = count
}

pub spec fn is_kind(rules: Rules, frame: Frame, kind: Kind) -> Bool {
  rules.regions.get(frame.region) is some(region) and region.kind == kind
}

pub spec fn has_brackets(rules: Rules, frame: Frame) -> Bool {
  rules.regions.get(frame.region) is some(region) and region.brackets is not none
}

// Whether the language of the frame `outer` lets itself be ended from inside the frame `inner`.
pub spec fn allows(rules: Rules, outer: Frame, inner: Frame) -> Bool {
  syntax = rules.languages.get(outer.language) else return false
  (syntax.ends_inside_strings or not is_kind(rules, inner, :string))
    and (syntax.ends_inside_comments or not is_kind(rules, inner, :comment))
}

// Whether ending the frames from `index` on ends no language inside a string or a comment, unless
// that language's description says so.
pub spec fn may_end(rules: Rules, frames: [Frame], index: Int) -> Bool {
  0 <= index < frames.size and every outer in index..frames.size {
    every inner in outer + 1..frames.size {
      if is_kind(rules, frames[outer], :embed) { allows(rules, frames[outer], frames[inner]) }
    }
  }
}

// Whether the frame at `index` would end if its closer came next.
pub spec fn is_exposed(rules: Rules, frames: [Frame], index: Int, embeds_only: Bool) -> Bool {
  frame = frames.get(index) else return false
  region = rules.regions.get(frame.region) else return false
  if region.kind != :embed { return index == frames.size - 1 and not embeds_only }
  if region.brackets is not none { return index == frames.size - 1 and frame.open_brackets == 0 }

  may_end(rules, frames, index)
    and (region.closes_inner
      or every inner in index + 1..frames.size { not is_kind(rules, frames[inner], :embed) })
}

// What's open inside a frame, however far inside.
data Inside { has_string: Bool = false, has_comment: Bool = false, has_embed: Bool = false }

fn Inside.add(edit self, kind: Kind) {
  match kind {
    :string => @has_string = true
    :comment => @has_comment = true
    :embed => @has_embed = true
  }
}

// Whether a frame would end if its closer came next.
type Exposure =
  | exposed
  // It wouldn't, but a frame around it might.
  | hidden
  // A string or a comment holds its language open, and so all that's around that too.
  | held

// It's inline since it's asked of each open frame, wherever a delimiter could be.
inline fn exposure(
  rules: Rules,
  frame: Frame,
  inside: Inside,
  is_innermost: Bool,
  embeds_only: Bool,
) -> Exposure {
  proved require frame.fits(rules)

  region = rules.region(frame.region)
  if region.kind != :embed {
    return if is_innermost and not embeds_only { :exposed } else { :hidden }
  }

  if inside.has_string and not rules.language(frame.language).ends_inside_strings { return :held }
  if inside.has_comment and not rules.language(frame.language).ends_inside_comments { return :held }
  if inside.has_embed and not region.closes_inner { return :hidden }
  if region.brackets is none or (is_innermost and frame.open_brackets == 0) {
    :exposed
  } else {
    :hidden
  }
}

// Returns the innermost frame that can end here, and for which `end_of` finds an end. With
// `embeds_only`, a string or a comment can only end along with an embed around it.
pub fn Stack.find_ending(
  self,
  rules: Rules,
  embeds_only: Bool,
  end_of: pure fn(Frame, Region) -> Size?,
) -> Ending? {
  proved require @fits(rules)
  claim if result is some(ending) { may_end(rules, @frames, ending.index) }
  claim if result is some(Ending { index, end }) {
    is_exposed(rules, @frames, index, embeds_only)
      and end_of(@frames[index], rules.regions[@frames[index].region]) == end
  }

  claim every index, frame in @frames {
    if index > (result?.index else -1) and is_exposed(rules, @frames, index, embeds_only) {
      end_of(frame, rules.regions[frame.region]) is none
    }
  }

  var inside = Inside {}
  for index, frame in reverse @frames {
    invariant index == @frames.size or may_end(rules, @frames, index)
    invariant inside.has_string
      == any inner in index..@frames.size { is_kind(rules, @frames[inner], :string) }
    invariant inside.has_comment
      == any inner in index..@frames.size { is_kind(rules, @frames[inner], :comment) }
    invariant inside.has_embed
      == any inner in index..@frames.size { is_kind(rules, @frames[inner], :embed) }
    invariant every inner in index..@frames.size {
      if is_exposed(rules, @frames, inner, embeds_only) {
        end_of(@frames[inner], rules.regions[@frames[inner].region]) is none
      }
    }

    region = rules.region(frame.region)
    match exposure(rules, frame, inside, is_innermost: index == @frames.size - 1, embeds_only) {
      :exposed => if end_of(frame, region) is some(end) { return Ending { index, end } }
      :hidden => {}
      :held => return none
    }

    inside.add(region.kind)
  }

  none
}

// Ends the frame at `index`, and all that are inside it.
pub fn Stack.close(edit self, rules: Rules, index: Size) {
  proved require may_end(rules, @frames, index)
  claim if (old self).fits(rules) { @fits(rules) }

  @frames.truncate(index)
}

// Acts on a frame's closer, which ends an inner comment if the frame has one.
pub fn Stack.close_one_level(edit self, rules: Rules, index: Size) {
  require index < @frames.size
  proved require may_end(rules, @frames, index)
  claim if (old self).fits(rules) { @fits(rules) }

  if @frames[index].inner_comments > 0 {
    @frames[index].inner_comments -= 1
  } else {
    @close(rules, index)
  }
}
