// Checks a list of descriptions, and turns it into the tables that a line is scanned with.

import ./byte_set { ByteSet }
import ./delimiter { Delimiter }
import ./description {
  BadDescription, CommentRule, EmbedRule, Language, Limits, Piece, Problem, StringRule,
}
import ./style_rules { StyleRules }
import ./words { Vocabulary }

pub type Kind = comment | string | embed

// What to look for in a language's code, or inside a string or a comment.
pub data Mode {
  // The regions that can open here, in the order that breaks a tie.
  openers: List<Size> = [],

  // No opener, closer, escape or bracket is at any other byte, unless that's the first of its line.
  stops: ByteSet = ByteSet.new(),
}

// A kind of comment, string or embed.
pub data Region {
  kind: Kind,
  open: Delimiter,
  close: Delimiter?,
  ends_with_line: Bool,

  // The language of what's inside, unless the opener names one.
  language: Size,

  escape: Delimiter? = none,
  closes_last: Bool = false,
  nests: Bool = false,
  closes_inner: Bool = false,
  brackets: BracketPair? = none,

  // An embed uses its language's mode instead.
  mode: Mode = Mode {},
}

pub data BracketPair { open: Delimiter, close: Delimiter }

// One language.
pub data Syntax {
  vocabulary: Vocabulary,
  mode: Mode,
  ends_inside_strings: Bool,
  ends_inside_comments: Bool,
  allows_byte_order_mark: Bool,
}

pub type Rules {
  pub readonly languages: List<Syntax> = [],
  pub readonly regions: List<Region> = [],
  pub readonly styles: StyleRules,
  pub readonly limits: Limits,
  pub readonly fingerprint: u32,

  // Each language's position, by its name in lower case.
  positions: Map<List<u8>, Size> = Map(),
}

// Whether the tables name only the first `count` languages.
spec fn Rules.names_only(self, count: Int) -> Bool {
  (every _, position in @positions { position < count })
    and (every region in @regions { region.language < count })
}

// Whether each region that can open in the mode has been added, and the mode stops at its opener.
pub spec fn Rules.has_openers(self, mode: Mode) -> Bool {
  every position in mode.openers {
    position < @regions.size and @regions[position].open.starts_in(mode.stops)
  }
}

// Whether the region stops at its own escape, and at an inner comment. Only a comment has those,
// and it has no brackets.
spec fn Region.stops_inside(self) -> Bool {
  (if @escape is some(escape) { escape.starts_in(@mode.stops) })
    and (if @nests {
      @kind == :comment and @brackets is none and @open.starts_in(@mode.stops)
    })
}

spec fn Region.closes_in(self, stops: ByteSet) -> Bool {
  if @close is some(close) { close.starts_in(stops) }
}

// Whether the stops have every embed's closer, and the brackets that decide where that counts.
spec fn Rules.has_embed_stops(self, stops: ByteSet) -> Bool {
  every region in @regions {
    (if region.kind == :embed { region.closes_in(stops) })
      and (if region.brackets is some(pair) {
        pair.open.starts_in(stops) and pair.close.starts_in(stops)
      })
  }
}

spec fn Rules.has_all_closers_and_brackets(self) -> Bool {
  (every syntax in @languages { @has_embed_stops(syntax.mode.stops) })
    and (every region in @regions {
      @has_embed_stops(region.mode.stops) and region.closes_in(region.mode.stops)
    })
}

spec fn Rules.has_all_openers(self) -> Bool {
  (every syntax in @languages { @has_openers(syntax.mode) })
    and (every region in @regions { @has_openers(region.mode) and region.stops_inside() })
}

// Whether every language and region that the tables name has been added, and each mode stops
// wherever a delimiter could begin.
pub spec fn Rules.is_complete(self) -> Bool {
  @names_only(@languages.size)
    and @has_all_openers()
    and @has_all_closers_and_brackets()
    and @styles.modes.size == @languages.size
}

pub fn Rules.new(languages: [Language], limits: Limits) -> Rules fails BadDescription {
  // What `stack.may_end` and `allows_bom` read is what the descriptions say.
  claim if succeeds {
    result.languages.size == languages.size and every i in 0..languages.size {
      result.languages[i].ends_inside_strings == languages[i].ends_inside_strings
        and result.languages[i].ends_inside_comments == languages[i].ends_inside_comments
        and result.languages[i].allows_byte_order_mark == languages[i].allows_byte_order_mark
    }
  }

  claim if succeeds { result.limits == limits and result.is_complete() }

  var rules = Rules {
    styles: StyleRules.new(languages, limits.max_run),
    limits,
    fingerprint: description.fingerprint(languages, limits),
  }

  for position, language in languages {
    if rules.find_language(language.name) is not none {
      fail BadDescription { language: language.name, problem: :repeated_name }
    }

    rules.positions[language.name.bytes.lower_ascii()] = position
  }

  for position, language in languages {
    invariant rules.languages.size == position and rules.names_only(languages.size)

    rules.add_language(language) catch problem {
      fail BadDescription { language: language.name, problem }
    }
  }

  rules.stop_at_closers_and_brackets()
  rules
}

pub fn Rules.find_language(self, name: [u8]) -> Size? { @positions.get(name.lower_ascii()) }

pub fn Rules.language(self, position: Size) -> read Syntax {
  proved require position < @languages.size

  @languages.get(position) else panic("a language's position comes from these rules")
}

// Whether there's such a language, and its pages may begin with a byte order mark.
pub fn Rules.allows_bom(self, position: Size) -> Bool {
  @languages.get(position)?.allows_byte_order_mark == true
}

pub fn Rules.region(self, position: Size) -> read Region {
  proved require position < @regions.size

  @regions.get(position) else panic("a region's position comes from these rules")
}

fn Rules.add_language(edit self, language: Language) fails Problem {
  claim every count: Int {
    if (old self).names_only(count) and old @languages.size < count { @names_only(count) }
  }

  claim if succeeds and (old self).has_all_openers() { @has_all_openers() }

  var mode = Mode {}
  for rule in language.comments { @add_region(@comment(rule, language), edit mode) }
  for rule in language.strings {
    var region = @string(rule, language)
    for inner in rule.embeds { @add_region(@embed(inner, language), edit region.mode) }
    @add_region(region, edit mode)
  }

  for rule in language.embeds { @add_region(@embed(rule, language), edit mode) }

  @languages.push(Syntax {
    vocabulary: Vocabulary.new(language),
    mode,
    ends_inside_strings: language.ends_inside_strings,
    ends_inside_comments: language.ends_inside_comments,
    allows_byte_order_mark: language.allows_byte_order_mark,
  })
}

// `outer` is the mode that the region can open in.
fn Rules.add_region(edit self, take region: Region, edit outer: Mode) {
  outer.openers.push(@regions.size)
  region.open.add_starts_to(edit outer.stops)
  @regions.push(region)
}

fn Rules.comment(self, rule: CommentRule, owner: Language) -> Region fails Problem {
  var region = @new_region(:comment, rule.open, rule.close, owner)

  // Nothing could close an inner comment that has no closer.
  region.nests = rule.nests and not rule.close.is_empty()
  if region.nests { region.open.add_starts_to(edit region.mode.stops) }
  region
}

fn Rules.string(self, rule: StringRule, owner: Language) -> Region fails Problem {
  var region = @new_region(:string, rule.open, rule.close, owner)
  if rule.ends_with_line { region.ends_with_line = true }
  region.closes_last = rule.closes_last

  if rule.escape is some(char) {
    escape = @one_char(char, owner)
    escape.add_starts_to(edit region.mode.stops)
    region.escape = escape
  }

  region
}

fn Rules.embed(self, rule: EmbedRule, owner: Language) -> Region fails Problem {
  var region = @new_region(:embed, rule.open, rule.close, owner)
  if rule.ends_with_line { region.ends_with_line = true }
  region.language = @find_language(rule.language) else fail :unknown_language(rule.language)
  region.closes_inner = rule.closes_inner
  if rule.brackets is some(pair) {
    region.brackets = BracketPair {
      open: @one_char(pair.open, owner),
      close: @one_char(pair.close, owner),
    }
  }

  region
}

fn Rules.one_char(self, char: Char, owner: Language) -> Delimiter fails Problem {
  Delimiter.opener([:text("{char}")], owner.ignores_case, @limits.max_run)
}

// `owner` is the language that's being added, which will be the next in the list.
fn Rules.new_region(self, kind: Kind, open: [Piece], close: [Piece], owner: Language) -> Region
    fails Problem {
  if kind != :embed and open.first_where(piece => piece is :language_name(_, _)) is some(piece) {
    fail :misplaced_piece(piece)
  }

  Region {
    kind,
    open: Delimiter.opener(open, owner.ignores_case, @limits.max_run),
    close: if close.is_empty() {
      none
    } else {
      Delimiter.closer(close, open, owner.ignores_case, @limits.max_run)
    },
    ends_with_line: close.is_empty(),
    language: @languages.size,
  }
}

// A string or a comment can end at its own closer, and anything can end at an embed's. An embed's
// brackets go with its closer, since an author can name any language for it.
fn Rules.stop_at_closers_and_brackets(edit self) {
  proved require @names_only(@languages.size) and @has_all_openers()
  proved require @styles.modes.size == @languages.size
  claim @is_complete()

  embed_stops = @embed_stops()
  for edit syntax in @languages { syntax.mode.stops.add_all(embed_stops) }
  for edit region in @regions { region.stop_at_closers_and_brackets(embed_stops) }
}

// Returns the bytes where any embed's closer or brackets can begin.
fn Rules.embed_stops(self) -> ByteSet {
  claim @has_embed_stops(result)

  var starts = ByteSet.new()
  for region in @regions {
    if region.kind == :embed and region.close is some(close) { close.add_starts_to(edit starts) }
    if region.brackets is some(pair) {
      pair.open.add_starts_to(edit starts)
      pair.close.add_starts_to(edit starts)
    }
  }

  starts
}

fn Region.stop_at_closers_and_brackets(edit self, embed_stops: ByteSet) {
  claim self == Region { ..old self, mode: Mode { ..old @mode, stops: @mode.stops } }
  claim @mode.stops.has_all(old @mode.stops) and @mode.stops.has_all(embed_stops)
  claim @closes_in(@mode.stops)

  @mode.stops.add_all(embed_stops)
  if @close is some(close) { close.add_starts_to(edit @mode.stops) }
}
