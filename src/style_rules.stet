// Checks the descriptions' style rules, and turns them into the tables that styles are found with.

import ./byte_set { ByteSet }
import ./delimiter { Delimiter }
import ./description { BadDescription, Language, Problem, Reach, StyleRule, max_style_names }
import ./spans { StyleSet }

// One rule. `styles` holds just the style that it names.
pub data Style { styles: StyleSet, open: Delimiter, close: Delimiter?, reach: Reach }

// What to look for in one language's code.
pub data StyleMode {
  // The language's rules, in the order that breaks a tie.
  openers: List<Size> = [],

  // None of their delimiters begins at any other byte, unless that's the first of its line.
  stops: ByteSet = ByteSet.new(),
}

pub type StyleRules {
  // A name's position is its bit in a StyleSet.
  pub readonly names: List<Text> = [],
  pub readonly all: List<Style> = [],

  // There's one for each language.
  pub readonly modes: List<StyleMode> = [],
}
  claim every mode in @modes {
    every position in mode.openers { position < @all.size }
  }

pub fn StyleRules.new(languages: [Language], max_run: Size) -> StyleRules fails BadDescription {
  claim if succeeds { result.modes.size == languages.size }

  var rules = StyleRules {}
  for language in languages {
    rules.add_language(language, max_run) catch problem {
      fail BadDescription { language: language.name, problem }
    }
  }

  rules
}

fn StyleRules.add_language(edit self, language: Language, max_run: Size) fails Problem {
  var mode = StyleMode {}
  for rule in language.styles {
    style = new_style(rule, style_named(rule.name, edit @names), language.ignores_case, max_run)
    style.open.add_starts_to(edit mode.stops)
    if style.close is some(close) { close.add_starts_to(edit mode.stops) }
    mode.openers.push(@all.size)
    @all.push(style)
  }

  @modes.push(mode)
}

// Returns the set of just the style with that name, and adds the name if it's new.
fn style_named(name: Str, edit names: List<Text>) -> StyleSet fails Problem {
  if name.is_empty() { fail :empty_style_name }

  position = names.find_where(known => known == name) else names.size
  if position >= max_style_names { fail :too_many_style_names(name) }
  if position == names.size { names.push(name) }
  u32(1) << position
}

fn new_style(rule: StyleRule, styles: StyleSet, ignores_case: Bool, max_run: Size) -> Style
    fails Problem {
  // `Delimiter.closer` refuses these in the closer.
  if rule.open.first_where(piece => piece is :marker(_, _) | :language_name(_, _)) is some(piece) {
    fail :misplaced_piece(piece)
  }

  has_closer = not rule.close.is_empty()
  if rule.reach == :opener and has_closer { fail :unused_closer(rule.name) }
  if rule.reach == :any_line and not has_closer { fail :missing_closer(rule.name) }

  Style {
    styles,
    open: Delimiter.opener(rule.open, ignores_case, max_run),
    close: if has_closer {
      Delimiter.closer(rule.close, rule.open, ignores_case, max_run)
    } else {
      none
    },
    reach: rule.reach,
  }
}
