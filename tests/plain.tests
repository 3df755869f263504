// A slow, plain highlighter, which says what the library has to do. It works straight from the
// descriptions, labels one byte at a time, and calls none of the library's code.

import nestlight {
  Brackets, CommentRule, EmbedRule, Label, Language, Limits, Piece, StringRule, StyleRule,
}

// A byte's label and language.
pub type Color = (Label, Size)

// A rule of any kind. `label` is what its delimiters get, and so says which kind.
data Rule {
  label: Label,
  open: List<Piece>,
  close: List<Piece>,
  ends_with_line: Bool = false,
  nests: Bool = false,
  closes_inner: Bool = false,
  closes_last: Bool = false,
  brackets: Brackets? = none,
  escape: Char? = none,
  embeds: List<EmbedRule> = [],
  language: Text = "",
}

// `owner` is the language that has the rule. `depth` is 1 unless comments are nested. No two in a
// page have the same `id`. `unpaired` counts the opening brackets that wait for a closing one.
data Open {
  rule: Rule,
  owner: Size,
  language: Size,
  marker: List<u8>,
  depth: Int = 1,
  unpaired: Int = 0,
  id: Int,
}

data Found { end: Size, marker: List<u8> = [], name: List<u8> = [] }

// `home` is the `id` of the embed where the style opened, or 0 for the page.
data OpenStyle { rule: StyleRule, home: Int }

type Plain {
  languages: List<Language>,
  limits: Limits,
  open: List<Open> = [],
  is_over_limit: Bool = false,
  line: List<u8> = [],

  // A byte of code is `:text` here until its line's words are labeled.
  colors: List<Color> = [],

  // For each byte of the line, the page's 0 and the `id` of all that the byte is inside. A marker
  // isn't inside its own embed.
  homes: List<List<Int>> = [],
  last_id: Int = 0,
  styles: List<OpenStyle> = [],
}

// Colors a page that's in the first of the languages, and names each byte's styles in sorted order.
pub fn highlight(
  languages: [Language],
  limits: Limits,
  page: [u8],
) -> (List<Color>, List<List<Text>>) {
  var plain = Plain { languages, limits }, all = List<Color>(), styles = List<List<Text>>()
  if languages[0].allows_byte_order_mark and page.decode_char(0) is some(('\u{FEFF}', size)) {
    all.grow_to(size, (:text, 0))
    styles.grow_to(size, [])
  }

  for line in page[all.size..].split_inclusive('\n') {
    plain.line = line.strip_suffix("\r\n") else line.strip_suffix("\n") else line
    plain.colors = []
    plain.homes = []
    plain.read_line()
    plain.label_words()
    plain.fill(line.size, plain.background())
    all.extend(plain.colors)
    styles.append(plain.style_line())
  }

  (all, styles)
}

fn Plain.language(self) -> Size { @open.last()?.language else 0 }

fn Plain.fill(edit self, end: Size, label: Label) {
  @colors.grow_to(end, (label, @language()))
  @fill_homes(end)
}

fn Plain.fill_homes(edit self, end: Size) { @homes.grow_to(end, [0] + @open.map(open => open.id)) }

// A byte that isn't part of a UTF-8 character counts as a character.
fn Plain.char_end(self) -> Size {
  @colors.size + if @line.decode_char(@colors.size) is some((_, size)) { size } else { 1 }
}

fn Plain.background(self) -> Label {
  if @is_over_limit { return :over_limit }
  if @open.last() is some(top) and top.rule.label != :delimiter { top.rule.label } else { :text }
}

fn Plain.read_line(edit self) {
  var is_escaped = false
  while @colors.size < @line.size and not @is_over_limit {
    if @try_close(is_escaped) {
      is_escaped = false
    } else if is_escaped {
      @fill(@char_end(), :escape)
      is_escaped = false
    } else if @open.last()?.rule.escape is some(char)
        and @find([:text("{char}")], @language(), []) is some(escape) {
      @fill(escape.end, :escape)
      is_escaped = true
    } else if not @try_nest() and not @try_open() {
      @pair_bracket()
      @fill(@char_end(), @background())
    }
  }

  if @is_over_limit { return }
  for index in reverse 0..@open.size {
    rule = @open[index].rule
    if (rule.ends_with_line or rule.close.is_empty()) and @can_end(index, is_escaped) {
      @open.truncate(index)
      is_escaped = false
    }
  }
}

fn Plain.can_end(self, index: Size, is_escaped: Bool) -> Bool {
  inner = @open[index + 1..]
  rule = @open[index].rule
  if rule.label != :delimiter { return inner.is_empty() and not is_escaped }
  if rule.brackets is not none { return inner.is_empty() and @open[index].unpaired == 0 }
  if not rule.closes_inner and inner.any(open => open.rule.label == :delimiter) { return false }

  for ended in index..@open.size {
    if @open[ended].rule.label != :delimiter { continue }
    language = @languages[@open[ended].language]
    for open in @open[ended..] {
      if open.rule.label == :string and not language.ends_inside_strings { return false }
      if open.rule.label == :comment and not language.ends_inside_comments { return false }
    }
  }

  true
}

fn Plain.try_close(edit self, is_escaped: Bool) -> Bool {
  // Of several closers, the first in this order wins.
  order = List
    .filled_by(@open.size, index => index)
    .sorted_by(index => (@open[index].rule.closes_last, -index))
  for index in order {
    open = copy @open[index]
    if open.rule.close.is_empty() or not @can_end(index, is_escaped) { continue }
    found = @find(open.rule.close, open.owner, open.marker) else continue

    @colors.grow_to(found.end, (open.rule.label, open.owner))
    @open[index].depth -= 1
    if @open[index].depth == 0 { @open.truncate(index) }
    @fill_homes(found.end)
    return true
  }

  false
}

fn Plain.try_nest(edit self) -> Bool {
  top = @open.last() else return false
  if not top.rule.nests or top.rule.close.is_empty() { return false }
  found = @find(top.rule.open, top.owner, []) else return false
  if found.marker != top.marker { return false }

  @fill(found.end, :comment)
  @open[@open.size - 1].depth += 1
  true
}

fn Plain.pair_bracket(edit self) {
  top = copy (@open.last() else return)
  Brackets { open, close } = top.rule.brackets else return
  if top.unpaired > 0 and @find([:text("{close}")], top.owner, []) is not none {
    @open[@open.size - 1].unpaired -= 1
  } else if @find([:text("{open}")], top.owner, []) is not none {
    @open[@open.size - 1].unpaired += 1
  }
}

fn Plain.try_open(edit self) -> Bool {
  owner = @language()
  matches = @rules_here().filter_map(rule => (rule, try @find(rule.open, owner, [])))
  longest = matches.map(((_, found)) => found.end).max() else return false
  (rule, found) = matches.first_where(((_, it)) => it.end == longest) else panic("one is longest")

  markers = @open.sum(open => open.marker.size) + found.marker.size
  if @open.size + 1 > @limits.max_depth or markers > @limits.max_marker_bytes {
    @is_over_limit = true
    return true
  }

  @fill(found.end, rule.label)
  language = @named(found.name) else @named(rule.language) else owner
  @last_id += 1
  @open.push(Open { rule, owner, language, marker: found.marker, id: @last_id })
  true
}

fn Plain.named(self, name: [u8]) -> Size? {
  @languages.find_where(language => language.name.bytes.equals_no_case_ascii(name))
}

fn Plain.rules_here(self) -> List<Rule> {
  if @open.last() is some(top) and top.rule.label != :delimiter {
    return top.rule.embeds.map(of_embed)
  }

  language = @languages[@language()]
  language.comments.map(of_comment)
    + language.strings.map(of_string)
    + language.embeds.map(of_embed)
}

fn of_comment(rule: CommentRule) -> Rule {
  Rule { label: :comment, open: rule.open, close: rule.close, nests: rule.nests }
}

fn of_string(rule: StringRule) -> Rule {
  StringRule { open, close, ends_with_line, escape, embeds, closes_last } = rule
  Rule { label: :string, open, close, ends_with_line, escape, embeds, closes_last }
}

fn of_embed(rule: EmbedRule) -> Rule {
  EmbedRule { open, close, language, ends_with_line, closes_inner, brackets } = rule
  Rule { label: :delimiter, open, close, language, ends_with_line, closes_inner, brackets }
}

// Matches the pieces at the first byte that has no color yet.
fn Plain.find(self, pieces: [Piece], owner: Size, marker: [u8]) -> Found? {
  @find_at(@colors.size, pieces, owner, marker)
}

fn Plain.find_at(self, start: Size, pieces: [Piece], owner: Size, marker: [u8]) -> Found? {
  var found = Found { end: start }, end: Size? = none
  for piece in pieces {
    if piece is :look_ahead { end = found.end }
    size = try @piece_size(piece, found.end, @languages[owner].ignores_case, marker)
    if piece is :marker(_, _) { found.marker = @line[found.end..found.end + size] }
    if piece is :language_name(_, _) { found.name = @line[found.end..found.end + size] }
    found.end += size
  }

  Found { ..found, end: end else found.end }
}

fn Plain.piece_size(self, piece: Piece, at: Size, ignores_case: Bool, marker: [u8]) -> Size? {
  rest = @line[at..]
  match piece {
    :text(text) => if fold(rest.first_items(text.size), ignores_case) == fold(text, ignores_case) {
      return text.size
    }
    :run(chars, least) | :marker(chars, least) | :language_name(chars, least) => {
      size = rest.find_where(byte => not is_among(byte, chars, ignores_case)) else rest.size
      if least <= size <= @limits.max_run { return size }
    }
    :up_to(chars) => {
      size = rest.find_where(byte => is_among(byte, chars, ignores_case)) else rest.size
      if size <= @limits.max_run { return size }
    }
    :same_marker => if rest.starts_with(marker) { return marker.size }
    :through(text, not_past) => {
      near = rest.first_items(@limits.max_run + text.size)
      size = try fold(near, ignores_case).find_bytes(fold(text, ignores_case))
      is_blocked = rest[..size].any(byte => is_among(byte, not_past, ignores_case))
      if not is_blocked { return size + text.size }
    }
    :line_start => if at == 0 { return 0 }
    :line_end => if rest.is_empty() { return 0 }
    :word_edge => if at == 0 or rest.is_empty() or not @line[at - 1..at + 1].all(is_wordy) {
      return 0
    }
    :not_before(text) => if @piece_size(:text(text), at, ignores_case, marker) is none { return 0 }
    :not_through(text, not_past) => {
      if @piece_size(:through(text, not_past), at, ignores_case, marker) is none { return 0 }
    }
    :before_or_end(chars) => {
      if rest.first_items(1).all(byte => is_among(byte, chars, ignores_case)) { return 0 }
    }
    :attribute(name, not_past) => for gap in 1..=min(rest.size, @limits.max_run) {
      if is_among(rest[gap - 1], not_past, ignores_case) { break }
      if rest[gap - 1] is not ' ' | '\t' { continue }
      named = gap + (@piece_size(:text(name), at + gap, ignores_case, marker) else continue)
      sign = named + (@piece_size(:run(" \t", 0), at + named, ignores_case, marker) else continue)
      if rest[sign..].starts_with("=") { return sign + 1 }
    }
    :look_ahead => return 0
  }

  none
}

fn fold(text: [u8], ignores_case: Bool) -> List<u8> {
  if ignores_case { text.lower_ascii() } else { copy text }
}

fn is_among(byte: u8, chars: Str, ignores_case: Bool) -> Bool {
  chars.bytes.any(char => if ignores_case {
    char.lower_ascii() == byte.lower_ascii()
  } else {
    char == byte
  })
}

fn is_wordy(byte: u8) -> Bool {
  byte.is_letter() or byte.is_digit() or byte == '_' or byte > 127
}

fn Plain.word_end(self, start: Size, language: Language) -> Size {
  var end = start
  while end < @colors.size
      and @colors[end].0 == :text
      and (is_wordy(@line[end]) or language.word_chars.bytes.has(@line[end])) {
    end += 1
  }

  end
}

fn Plain.label_words(edit self) {
  var at = 0
  while at < @colors.size {
    language = copy @languages[@colors[at].1]
    var end = @word_end(at, language), label = @colors[at].0
    word = fold(@line[at..end], language.ignores_case)

    if end == at {
      end += 1
      if label == :text and language.punctuation.bytes.has(@line[at]) { label = :punctuation }
    } else if language.keywords.any(keyword => fold(keyword, language.ignores_case) == word) {
      label = :keyword
    } else if language.has_numbers and word[0].is_digit() {
      label = :number
      is_code = end + 1 < @colors.size and @colors[end].0 == :text and @colors[end + 1].0 == :text
      if is_code and @line[end] == '.' and @line[end + 1].is_digit() {
        end = @word_end(end + 1, language)
      }
    }

    for i in at..end { @colors[i].0 = label }
    at = end
  }
}

// Returns the names of the styles on each byte of a line that has all its colors.
fn Plain.style_line(edit self) -> List<List<Text>> {
  var names = List<List<Text>>()
  while names.size < @colors.size {
    at = names.size
    homes = copy @homes[at]
    @styles.retain(style => homes.has(style.home))
    if @colors[at].0 == :over_limit { @styles.clear() }
    if at >= @line.size and @is_code(at) {
      @styles.retain(style => style.rule.reach != :line or style.home != homes.last())
    }

    (end, covering) = @take_style_delimiter(at) else (at + 1, @style_names())
    var sorted = covering.sorted()
    sorted.dedup()
    names.grow_to(end, sorted)
  }

  names
}

fn Plain.is_code(self, at: Size) -> Bool {
  @colors[at].0 is :text | :keyword | :number | :punctuation
}

fn Plain.style_names(self) -> List<Text> { @styles.map(style => style.rule.name) }

// Returns where a style's delimiter ends, if it's at `at` and takes only code.
fn Plain.style_end(self, at: Size, pieces: [Piece]) -> Size? {
  if pieces.is_empty() { return none }

  language = @colors[at].1
  end = (try @find_at(at, pieces, language, [])).end
  for taken in at..end {
    if not @is_code(taken) or @colors[taken].1 != language { return none }
  }

  end
}

// Acts on the delimiter that wins at `at`, and returns its end and the styles that cover it.
fn Plain.take_style_delimiter(edit self, at: Size) -> (Size, List<Text>)? {
  is_inside_char =
    [1, 2, 3].any(back => @line.decode_char(at - back) is some((_, size)) and size > back)
  if at >= @line.size or is_inside_char { return none }

  home = @homes[at].last() else panic("every byte is in the page")
  rules = copy @languages[@colors[at].1].styles
  closers =
    @styles.map(style => if style.home == home { @style_end(at, style.rule.close) } else { none })
  openers = rules.map(rule => @style_end(at, rule.open))
  end = try (closers + openers).filter_map(it => it).max()

  before = @style_names()
  if closers.find_last_where(it => it == end) is some(index) {
    _ = @styles.remove(index)
    return (end, before)
  }

  rule = rules[openers.find_where(it => it == end) else panic("one is longest")]
  if rule.reach != :opener {
    if @styles.size >= @limits.max_styles { return (end, before) }
    @styles.push(OpenStyle { rule, home })
  }

  (end, before + [rule.name])
}
