// Finds where a line's styles begin and end. The scan tells it what's code, and takes nothing back
// from it, so no style can hide or move another delimiter.

import ./rules { Rules }
import ./spans { StyleChange, StyleSet }
import ./stack { OpenStyle, Stack, styles_fit }

pub type Styler {
  // The latest is last.
  pub readonly open: List<OpenStyle>,
  pub readonly changes: List<StyleChange> = [],
}

// What a style's delimiter does. A closer has a position in `open`, and an opener one in the rules.
type Action = close(Size) | open(Size)

pub fn Styler.new(rules: Rules, stack: Stack) -> Styler {
  proved require stack.fits(rules)
  claim result.open == stack.styles

  var styler = Styler { open: stack.styles }
  styler.change_at(rules, 0)
  styler
}

// Reads the code from `start` up to `end`, which is all that's between two other delimiters. `text`
// is the whole line, without its line break.
pub fn Styler.read_code(edit self, rules: Rules, text: [u8], start: Size, end: Size, stack: Stack) {
  proved require rules.is_complete() and stack.fits(rules) and styles_fit(rules, @open)
  require end <= text.size
  claim styles_fit(rules, @open)

  mode = rules.styles.modes[stack.language()]
  if mode.openers.is_empty() { return }

  var at = start
  while at < end {
    decreases end - at

    if (at == 0 or mode.stops.has(text[at]))
        and @find_delimiter(rules, text, at, end, stack) is some((action, after)) {
      @act(rules, action, at, after, stack.frames.size)
      at = after
    } else {
      at += 1
    }
  }
}

// Returns the longest delimiter at `at` that ends by `code_end`, and where it does.
fn Styler.find_delimiter(
  self,
  rules: Rules,
  text: [u8],
  at: Size,
  code_end: Size,
  stack: Stack,
) -> (Action, Size)? {
  proved require rules.is_complete() and stack.fits(rules) and styles_fit(rules, @open)
  require at < text.size
  claim if result is some((_, end)) { at < end <= code_end }
  claim if result is some((:open(rule), _)) { rule < rules.styles.all.size }

  // A style's closer is only seen in the embed where it opened.
  claim if result is some((:close(index), _)) {
    index < @open.size and @open[index].depth == stack.frames.size
  }

  // These are tried in the order that breaks a tie.
  var best: (Action, Size)? = none
  for index, style in reverse @open {
    if style.depth == stack.frames.size
        and rules.styles.all[style.rule].close is some(close)
        and close.match_at(text, at) is some(found)
        and (best?.1 else at) < found.end <= code_end {
      best = (:close(index), found.end)
    }
  }

  for rule in rules.styles.modes[stack.language()].openers {
    if rules.styles.all[rule].open.match_at(text, at) is some(found)
        and (best?.1 else at) < found.end <= code_end {
      best = (:open(rule), found.end)
    }
  }

  best
}

// The delimiter is from `start` up to `end`, inside `depth` frames.
fn Styler.act(edit self, rules: Rules, action: Action, start: Size, end: Size, depth: Size) {
  proved require styles_fit(rules, @open)
  proved require if action is :close(index) { index < @open.size }
  proved require if action is :open(rule) { rule < rules.styles.all.size }
  claim styles_fit(rules, @open)

  match action {
    :close(index) => {
      _ = @open.remove(index)
      @change_at(rules, end)
    }
    :open(rule) => if rules.styles.all[rule].reach == :opener {
      @change_at(rules, start, also: rules.styles.all[rule].styles)
      @change_at(rules, end)
    } else if @open.size < rules.limits.max_styles {
      @open.push(OpenStyle { rule, depth })
      @change_at(rules, start)
    }
  }
}

// Ends the styles of the embeds that the closing marker at `at` has taken off the stack.
pub fn Styler.leave_embeds(edit self, rules: Rules, at: Size, stack: Stack) {
  proved require styles_fit(rules, @open)
  claim styles_fit(rules, @open)

  if @open.is_empty() { return }
  @open.retain(style => style.depth <= stack.frames.size)
  @change_at(rules, at)
}

// The line break is at `at`, and has already ended whatever it ends on the stack. If it's inside a
// string or a comment, every style is in fewer frames than it is.
pub fn Styler.read_break(edit self, rules: Rules, at: Size, stack: Stack) {
  proved require styles_fit(rules, @open)
  claim styles_fit(rules, @open)

  if @open.is_empty() { return }
  depth = stack.frames.size
  @open.retain(style => {
    is_across_lines = rules.styles.all[style.rule].reach == :any_line
    not stack.is_over_limit and (style.depth < depth or (style.depth == depth and is_across_lines))
  })

  @change_at(rules, at)
}

// Gives the bytes from `at` on the styles that are open.
fn Styler.change_at(edit self, rules: Rules, at: Size, also: StyleSet = 0) {
  proved require styles_fit(rules, @open)

  var styles = also
  for style in @open { styles |= rules.styles.all[style.rule].styles }
  if styles != (@changes.last()?.styles else 0) { @changes.push(StyleChange { at, styles }) }
}
