// Compares the library with the plain highlighter, on random pages and random descriptions.

import nestlight {
  Brackets, CommentRule, EmbedRule, Grammar, Highlighter, Language, Limits, Piece, Reach,
  StringRule, StyleRule,
}
import random { Rng }
import /src/samples
import ./coloring { each_byte, in_chunks, start_page }
import ./plain { Color }

// Checks that each line is covered and has a small checkpoint, that the colors and styles are the
// plain version's, and that neither chunks nor resuming change anything. On a page of over 100
// lines, it resumes at about 10 of them.
fn check(languages: [Language], limits: Limits, page: [u8], edit rng: Rng) {
  grammar = Grammar.new(languages, limits)
  lines = in_chunks(Highlighter.new(grammar, languages[0].name), page, edit rng)
  expect lines.size == page.count(byte => byte == '\n') + 1

  style_names = grammar.style_names()
  style_bytes = if style_names.is_empty() { 0 } else { 1 + 4 * limits.max_styles }

  var colors = List<Color>(), styles = List<List<Text>>()
  for number, line in lines {
    expect line.checkpoint.bytes.size
      <= 12 + 6 * limits.max_depth + limits.max_marker_bytes + style_bytes

    offset = colors.size
    if lines.size <= 100 or rng.below(lines.size) < 10 {
      resumed = Highlighter.resume(grammar, line.checkpoint)
      expect in_chunks(resumed, page[offset..], edit rng) == lines[number..]
    }

    for i, span in line.spans {
      expect i == 0
        or colors.last() != (span.label, span.language)
        or line.spans[i - 1].styles != span.styles
      expect offset + span.start == colors.size and span.start < span.end
      expect not is_inside_char(page, offset + span.end)
      colors.grow_to(offset + span.end, (span.label, span.language))
      styles.grow_to(offset + span.end, names_in(span.styles, style_names))
    }

    expect colors.size == offset + line.size
  }

  expect (colors, styles) == plain.highlight(languages, limits, page)
}

fn names_in(styles: u32, style_names: [Text]) -> List<Text> {
  var found = List<Text>()
  for bit in 0..32 {
    if ((styles >> bit) & 1) == 1 { found.push(style_names[bit]) }
  }

  found.sorted()
}

fn is_inside_char(page: [u8], at: Size) -> Bool {
  [1, 2, 3].any(
    back => back <= at and page.decode_char(at - back) is some((_, size)) and size > back
  )
}

fn pick(edit rng: Rng, choices: [Str]) -> Text { copy choices[rng.below(choices.size)] }

fn random_page(edit rng: Rng, parts: [Str]) -> Text {
  List.filled_by(rng.below(80), _ => pick(edit rng, parts)).join("")
}

// A random page in which some parts are repeated hundreds of times. That makes long lines, long
// runs, deep nesting and many lines, in whatever happens to be open.
fn long_page(edit rng: Rng, parts: [Str]) -> Text {
  var page = ""
  for _ in 0..4 {
    page.add(random_page(edit rng, parts))
    page.add((pick(edit rng, parts) + pick(edit rng, ["", " "])).repeat(rng.below(1200)))
  }

  page + random_page(edit rng, parts)
}

// Stray and cut-off parts of characters, an overlong quote, a surrogate, and bytes that UTF-8 never
// has.
const bad_parts: List<List<u8>> = [
  [0x80],
  [0xA9],
  [0xC3],
  [0xE2, 0x82],
  [0xF0, 0x9F, 0x98],
  [0xC0, 0xA2],
  [0xED, 0xA0, 0x80],
  [0xFF],
  [0],
]

// Puts bad parts anywhere in the page, even inside a delimiter or a character.
fn damaged(edit rng: Rng, page: [u8]) -> List<u8> {
  var bytes = List<u8>()
  for byte in page {
    bytes.push(byte)
    if rng.chance(0.1) { bytes.extend(bad_parts[rng.below(bad_parts.size)]) }
  }

  bytes
}

const sample_parts = [
  "<lua>",
  "</lua>",
  "<JS>",
  "</js>",
  "<ini>",
  "</ini>",
  `{{`,
  `}}`,
  "<!--",
  "-->",
  "\n~~~",
  "\n~~~\n",
  "~",
  "lua",
  "js",
  ":",
  "--",
  "[[",
  "]]",
  "[=[",
  "]=]",
  "\"",
  "\"",
  "'",
  "\\",
  "/*",
  "*/",
  "<<a",
  "a",
  "if",
  "let",
  "1",
  ".",
  " ",
  "é",
  "\n",
  "\n",
  "\r",
]

test "pages in the sample languages agree with the plain version" (seed: u64) {
  var rng = random.new(seed)
  for _ in 0..10 {
    check(samples.languages, Limits {}, random_page(edit rng, sample_parts), edit rng)
  }
}

test "pages with code in their strings agree with the plain version" (seed: u64) {
  var rng = random.new(seed)
  parts = ["~", "~$(", "$(", "(", ")", ")", "\"", "/*", "*/", "<js>", "</js>", "\n", "\n~~~", "js"]
  languages = with_random_styles(edit rng, samples.with_literals(), parts)
  check(languages, Limits {}, "~~~js\n" + random_page(edit rng, parts), edit rng)
}

// With so few characters, delimiters often overlap, tie and hide one another.
const texts = ["<", ">", "<<", "a", "B", "=", "=>", "\\", "é", "1"]
const sets = ["=", "ab", "<=", "B "]
const names = ["a", "b", "ab"]

const small_parts = [
  "<", ">", "a", "A", "b", "B", "=", "\\", "é", "€", "😀", "1", ".", " ", "\n", "\r\n",
]

fn random_piece(edit rng: Rng) -> Piece {
  match rng.below(11) {
    0 => :run(pick(edit rng, sets), rng.below(2))
    1 => :through(pick(edit rng, texts), pick(edit rng, sets))
    2 => :line_start
    3 => :line_end
    4 => :word_edge
    5 => :not_before(pick(edit rng, texts))
    6 => :not_through(pick(edit rng, texts), pick(edit rng, sets))
    7 => :up_to(pick(edit rng, sets))
    8 => :before_or_end(pick(edit rng, sets))
    9 => :attribute(pick(edit rng, texts), pick(edit rng, sets))
    else => :text(pick(edit rng, texts))
  }
}

fn random_pieces(edit rng: Rng, special: Piece?) -> List<Piece> {
  var pieces: List<Piece> = [:text(pick(edit rng, texts))]
  for _ in 0..rng.below(2) {
    pieces.insert(rng.below(pieces.size + 1), random_piece(edit rng))
  }

  if special is some(piece) { pieces.insert(rng.below(pieces.size + 1), piece) }
  pieces
}

// Returns pieces to put at the end of a delimiter, which are usually none.
fn random_look(edit rng: Rng) -> List<Piece> {
  if rng.chance(0.8) { return [] }
  [Piece.look_ahead] + List.filled_by(rng.below(3), _ => random_piece(edit rng))
}

// Returns an opener, which ends with `last` unless it looks ahead, and its closer.
fn random_pair(edit rng: Rng, last: [Piece] = []) -> (List<Piece>, List<Piece>) {
  has_marker = rng.chance(0.3)
  marker: Piece = :marker(pick(edit rng, sets), rng.below(2))
  open = random_pieces(edit rng, if has_marker { marker } else { none })
  close = random_pieces(edit rng, if has_marker { :same_marker } else { none })
  (
    open + last + random_look(edit rng),
    if rng.chance(0.15) { [] } else { close + random_look(edit rng) },
  )
}

fn random_embed(edit rng: Rng) -> EmbedRule {
  name: List<Piece> = if rng.chance(0.3) { [:language_name("abB", 0)] } else { [] }
  (open, close) = random_pair(edit rng, name)
  EmbedRule {
    open,
    close,
    language: pick(edit rng, names),
    ends_with_line: rng.chance(0.2),
    closes_inner: rng.chance(0.5),
    brackets: if rng.chance(0.25) { random_brackets(edit rng) } else { none },
  }
}

fn random_brackets(edit rng: Rng) -> Brackets {
  chars: [Char] = ['<', '>', '.', 'b', 'é']
  Brackets { open: chars[rng.below(chars.size)], close: chars[rng.below(chars.size)] }
}

fn random_string(edit rng: Rng) -> StringRule {
  (open, close) = random_pair(edit rng)
  StringRule {
    open,
    close,
    ends_with_line: rng.chance(0.4),
    escape: if rng.chance(0.7) { rng.choice(['\\', 'é', 'a']) } else { none },
    embeds: List.filled_by(rng.below(2), _ => random_embed(edit rng)),
    closes_last: rng.chance(0.3),
  }
}

fn random_comment(edit rng: Rng) -> CommentRule {
  (open, close) = random_pair(edit rng)
  CommentRule { open, close, nests: rng.chance(0.5) }
}

fn random_language(edit rng: Rng, name: Str) -> Language {
  Language {
    name,
    keywords: List.filled_by(2, _ => pick(edit rng, ["a", "B", "ab", "é", "1"])),
    word_chars: pick(edit rng, ["", "=", "."]),
    punctuation: pick(edit rng, ["", "<>=."]),
    has_numbers: rng.chance(0.5),
    ignores_case: rng.chance(0.5),
    comments: List.filled_by(rng.below(2), _ => random_comment(edit rng)),
    strings: List.filled_by(rng.below(3), _ => random_string(edit rng)),
    embeds: List.filled_by(rng.between(1, 3), _ => random_embed(edit rng)),
    ends_inside_strings: rng.chance(0.5),
    ends_inside_comments: rng.chance(0.5),
  }
}

test "random descriptions agree with the plain version" (seed: u64) {
  var rng = random.new(seed)
  languages = names.map(name => random_language(edit rng, name))
  tight = Limits { max_depth: rng.below(6), max_marker_bytes: rng.below(4), max_run: rng.below(4) }
  for limits in [Limits {}, Limits {}, Limits {}, tight] {
    check(languages, limits, random_page(edit rng, small_parts), edit rng)
  }
}

// A style's delimiter is often a whole run, a single letter or part of another delimiter.
fn random_style_pieces(edit rng: Rng, parts: [Str]) -> List<Piece> {
  pieces: List<Piece> = match rng.below(4) {
    0 => [:run(pick(edit rng, sets), 1)]
    1 => random_pieces(edit rng, none)
    else => [:text(pick(edit rng, parts.filter(part => not part.has('\n'))))]
  }

  pieces + random_look(edit rng)
}

fn random_style(edit rng: Rng, parts: [Str]) -> StyleRule {
  reach = Reach.all[rng.below(Reach.all.size)]
  has_closer = reach == :any_line or (reach == :line and rng.chance(0.7))
  StyleRule {
    name: pick(edit rng, ["p", "P", "q", "r", "s", "t"]),
    open: random_style_pieces(edit rng, parts),
    close: if has_closer { random_style_pieces(edit rng, parts) } else { [] },
    reach,
  }
}

fn with_random_styles(edit rng: Rng, languages: [Language], parts: [Str]) -> List<Language> {
  languages.map(language => Language {
    ..language,
    styles: List.filled_by(rng.below(7), _ => random_style(edit rng, parts)),
  })
}

test "random styles agree with the plain version" (seed: u64) {
  set_time_limit(120s)
  var rng = random.new(seed)
  unstyled = names.map(name => random_language(edit rng, name))
  languages = with_random_styles(edit rng, unstyled, small_parts)
  styled_samples = with_random_styles(edit rng, samples.languages, sample_parts)
  tight = Limits { max_depth: rng.below(6), max_run: rng.below(4), max_styles: rng.below(4) }
  for limits in [Limits {}, Limits {}, tight] {
    check(languages, limits, random_page(edit rng, small_parts), edit rng)
    check(styled_samples, limits, random_page(edit rng, sample_parts), edit rng)
  }

  check(languages, Limits {}, damaged(edit rng, random_page(edit rng, small_parts)), edit rng)
}

test "long pages with styles agree with the plain version" (seed: u64) {
  set_time_limit(120s)
  var rng = random.new(seed)
  languages = with_random_styles(edit rng, samples.languages, sample_parts)
  check(languages, Limits {}, long_page(edit rng, sample_parts), edit rng)
}

// This doesn't use the plain version.
test "styles change no byte's label or language" (seed: u64) {
  var rng = random.new(seed)
  random_languages = names.map(name => random_language(edit rng, name))
  for (languages, parts) in [
    (random_languages, small_parts[..]),
    (samples.languages, sample_parts[..]),
  ] {
    styled = with_random_styles(edit rng, languages, parts)
    page = random_page(edit rng, parts)
    with_styles = each_byte(in_chunks(start_page(styled), page, edit rng))
    without = each_byte(in_chunks(start_page(languages), page, edit rng))
    expect with_styles.map(((color, _)) => color) == without.map(((color, _)) => color)
  }
}

// Makes each of the delimiter's matches look at the letters and signs that follow it.
fn with_idle_look(pieces: [Piece]) -> List<Piece> {
  if pieces.is_empty() or pieces.has(:look_ahead) { return copy pieces }
  pieces + [Piece.look_ahead, :run("<>aAbB=\\1. ", 0)]
}

// This doesn't use the plain version. The pages are too short for `max_run` to stop the look.
test "text that a delimiter only looks at keeps its own colors" (seed: u64) {
  var rng = random.new(seed)
  languages = names.map(name => random_language(edit rng, name))
  var looking = copy languages
  for edit language in looking {
    for edit rule in language.comments {
      rule.open = with_idle_look(rule.open)
      rule.close = with_idle_look(rule.close)
    }

    for edit rule in language.strings {
      rule.open = with_idle_look(rule.open)
      rule.close = with_idle_look(rule.close)
    }

    for edit rule in language.embeds {
      rule.open = with_idle_look(rule.open)
      rule.close = with_idle_look(rule.close)
    }
  }

  before = start_page(languages)
  after = start_page(looking)
  for _ in 0..4 {
    page = random_page(edit rng, small_parts)
    expect in_chunks(after, page, edit rng).map(line => line.spans)
      == in_chunks(before, page, edit rng).map(line => line.spans)
  }
}

fn swap_case(page: [u8]) -> List<u8> {
  page.map(byte => if byte.is_letter() { byte ^ 0x20 } else { byte })
}

// This doesn't use the plain version. Markers that were the same still are, and no others.
test "if every language ignores case, swapping a page's case changes no span" (seed: u64) {
  var rng = random.new(seed)
  languages = names.map(name => Language { ..random_language(edit rng, name), ignores_case: true })
  highlighter = start_page(languages)
  for _ in 0..4 {
    page = random_page(edit rng, small_parts)
    lines = in_chunks(highlighter, page, edit rng)
    swapped = in_chunks(highlighter, swap_case(page), edit rng)
    expect lines.map(line => line.spans) == swapped.map(line => line.spans)
  }
}

test "pages that aren't UTF-8 agree with the plain version" (seed: u64) {
  var rng = random.new(seed)
  languages = names.map(name => random_language(edit rng, name))
  for _ in 0..4 {
    check(languages, Limits {}, damaged(edit rng, random_page(edit rng, small_parts)), edit rng)
    check(
      samples.languages,
      Limits {},
      damaged(edit rng, random_page(edit rng, sample_parts)),
      edit rng,
    )
  }
}

test "every byte agrees with the plain version, in a word, before a delimiter and after an escape" {
  var rng = random.new(0)
  for value in 0..256 {
    byte = [u8(value)]
    page = concat(["<ini>", byte, "lua:\n<js><lua>if", byte, "if 1", byte, "\"\\", byte, "\"if"])
    check(samples.languages, Limits {}, page, edit rng)
  }
}

// Random delimiters take at most four pieces, or they would seldom match.
test "delimiters of many pieces agree with the plain version" (seed: u64) {
  open: List<Piece> = [
    :text("<<"),
    :run(" ", 0),
    :run("'", 0),
    :marker("ab", 1),
    :run("'", 0),
    :word_edge,
  ]
  close: List<Piece> = [:line_start, :run(" ", 0), :same_marker, :run(";", 0), :line_end]
  heredocs = Language {
    name: "heredocs",
    comments: [CommentRule { open: open + [:text("#")], close, nests: true }],
    strings: [StringRule { open, close }],
    embeds: [EmbedRule { open: open + [:text(";")], close, language: "heredocs" }],
  }

  var rng = random.new(seed)
  parts = ["<<a", "<< 'ab'", "#", ";", " ", "b", "\n", "\n", "\na", "\n ab"]
  check([heredocs], Limits {}, random_page(edit rng, parts), edit rng)
}

// A random delimiter's attribute seldom matches.
test "attributes agree with the plain version" (seed: u64) {
  var rng = random.new(seed)
  attribute: Piece =
    :attribute(pick(edit rng, ["a", "a", "a a", " ", ""]), pick(edit rng, [">", " ", ""]))
  open: List<Piece> = if rng.chance(0.7) { [:text("<"), attribute] } else { [attribute] }
  tags = Language {
    name: "tags",
    ignores_case: rng.chance(0.5),
    strings: [StringRule { open, close: [:text(">")] }],
  }

  parts = ["<", "<", ">", " ", " ", "\t", " a", " a", "A", "=", "=", "é", "\n"]
  for limits in [Limits {}, Limits { max_run: rng.below(5) }] {
    check([tags], limits, random_page(edit rng, parts), edit rng)
  }
}

test "long pages agree with the plain version" (seed: u64) {
  set_time_limit(120s)
  var rng = random.new(seed)
  languages = names.map(name => random_language(edit rng, name))
  check(languages, Limits {}, damaged(edit rng, long_page(edit rng, small_parts)), edit rng)
  check(samples.languages, Limits {}, long_page(edit rng, sample_parts), edit rng)
}

// Each of these goes past what 16 bits can count.
test "a long stay in a string, a comment or a block agrees with the plain version" {
  set_time_limit(120s)
  (opener, closer) = each(
    ("<lua>[=[", "]]</lua>\n]=]"),
    ("<lua>'", "</lua>\n'"),
    ("<js>/*/*", "*/</js>\n*/"),
    ("<js>\"", "\\</js>\n"),
    ("~~~~lua\n", "\n~~~\nif\n~~~~\n"),
  )

  var rng = random.new(0)
  stay = each("a", "\n").repeat(70_000)
  check(samples.languages, Limits {}, "{opener}{stay}{closer}if</lua></js>if", edit rng)
}

test "a comment that's nested 70,000 deep agrees with the plain version" {
  set_time_limit(120s)
  var rng = random.new(0)
  page = "<js>" + "/* ".repeat(70_000) + "\n" + "*/ ".repeat(69_999) + "let\n*/let"
  check(samples.languages, Limits {}, page, edit rng)
}

// These closers tie, and some would take the start of a comment or a template.
test "styles that share their delimiters agree with the plain version" (seed: u64) {
  var rng = random.new(seed)
  delimiters = ["a", "b", "aa", "a<", `b{`]
  styles = ["p", "q", "r", "s"].map(name => StyleRule {
    name,
    open: [:text(pick(edit rng, delimiters))],
    close: [:text(pick(edit rng, delimiters))],
    reach: if rng.chance(0.5) { :line } else { :any_line },
  })

  languages = samples.languages.map(language => Language { ..language, styles })
  parts = ["a", "a", "b", "b", "<", "<!--", "-->", `{{`, `}}`, "\n"]
  check(languages, Limits {}, random_page(edit rng, parts), edit rng)
}

const mark = "\u{FEFF}"

// Adds rules that would take a byte order mark or see one, if they could.
fn with_rules_for_marks(edit rng: Rng, language: Language) -> Language {
  var changed = Language { ..language, allows_byte_order_mark: rng.chance(0.7) }
  open = random_pieces(edit rng, :text(mark))
  match rng.below(4) {
    0 => changed.comments.push(CommentRule { open: [:text(mark)] })
    1 => changed.strings.push(StringRule { open, close: [:text(mark)] })
    2 => changed.embeds.push(EmbedRule { open, language: language.name })
    else => changed.keywords.push(mark)
  }

  changed
}

// Returns random descriptions and the samples, each with the parts of its pages.
fn grammars_for_marks(edit rng: Rng) -> List<(List<Language>, List<Str>)> {
  random_languages = names.map(name => random_language(edit rng, name))
  [(random_languages, small_parts[..]), (samples.languages, sample_parts[..])].map(
    ((languages, parts)) => {
      marked_parts = parts + [mark, mark, "\n\u{FEFF}"]
      marked = languages.map(language => with_rules_for_marks(edit rng, language))
      (with_random_styles(edit rng, marked, marked_parts), marked_parts)
    }
  )
}

test "pages with byte order marks agree with the plain version" (seed: u64) {
  set_time_limit(120s)
  var rng = random.new(seed)
  for (languages, parts) in grammars_for_marks(edit rng) {
    tight = Limits { max_depth: rng.below(3), max_run: rng.below(4), max_styles: rng.below(3) }
    check(languages, Limits {}, random_page(edit rng, parts), edit rng)
    check(languages, Limits {}, mark + random_page(edit rng, parts), edit rng)
    check(languages, tight, mark + random_page(edit rng, parts), edit rng)
    check(languages, Limits {}, damaged(edit rng, mark + random_page(edit rng, parts)), edit rng)
  }
}

// This doesn't use the plain version.
test "a byte order mark changes no label, language or style of the page behind it" (seed: u64) {
  var rng = random.new(seed)
  for (languages, parts) in grammars_for_marks(edit rng) {
    on = languages.map(language => Language { ..language, allows_byte_order_mark: true })
    off = languages.map(language => Language { ..language, allows_byte_order_mark: false })
    page = random_page(edit rng, parts)
    marked = each_byte(in_chunks(start_page(on), mark + page, edit rng))
    expect marked[mark.size..] == each_byte(in_chunks(start_page(off), page, edit rng))
    if not page.starts_with(mark) {
      expect marked[mark.size..] == each_byte(in_chunks(start_page(on), page, edit rng))
    }

    // Nor do the other languages' settings change a span or a checkpoint.
    expect in_chunks(start_page(off[..1] + on[1..]), mark + page, edit rng)
      == in_chunks(start_page(off), mark + page, edit rng)
  }
}
