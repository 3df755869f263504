// Makes random pages, and then random descriptions.

import nestlight { Brackets, CommentRule, EmbedRule, Language, Piece, Reach, StringRule, StyleRule }
import random { Rng }
import /src/samples

pub fn pick(edit rng: Rng, choices: [Str]) -> Text { copy choices[rng.below(choices.size)] }

// The parts of a page in the sample languages.
pub const sample_parts = [
  "<lua>",
  "</lua>",
  "<JS>",
  "</js>",
  "<ini>",
  "</ini>",
  `{{`,
  `}}`,
  "<!--",
  "-->",
  "\n~~~",
  "\n~~~\n",
  "~",
  "lua",
  "js",
  ":",
  "--",
  "[[",
  "]]",
  "[=[",
  "]=]",
  "\"",
  "\"",
  "'",
  "\\",
  "/*",
  "*/",
  "<<a",
  "a",
  "if",
  "let",
  "1",
  ".",
  " ",
  "é",
  "\n",
  "\n",
  "\r",
]

// The parts of a page in random languages.
pub const small_parts = [
  "<", ">", "a", "A", "b", "B", "=", "\\", "é", "€", "😀", "1", ".", " ", "\n", "\r\n",
]

pub const bom = "\u{FEFF}"

pub fn random_page(edit rng: Rng, parts: [Str]) -> Text {
  List.filled_by(rng.below(80), _ => pick(edit rng, parts)).join("")
}

// A random page in which some parts are repeated hundreds of times. That makes long lines, long
// runs, deep nesting and many lines, in whatever happens to be open.
pub fn long_page(edit rng: Rng, parts: [Str]) -> Text {
  var page = ""
  for _ in 0..4 {
    page.add(random_page(edit rng, parts))
    page.add((pick(edit rng, parts) + pick(edit rng, ["", " "])).repeat(rng.below(1200)))
  }

  page + random_page(edit rng, parts)
}

// Stray and cut-off parts of characters, an overlong quote, a surrogate, and bytes that UTF-8 never
// has.
const bad_parts: List<List<u8>> = [
  [0x80],
  [0xA9],
  [0xC3],
  [0xE2, 0x82],
  [0xF0, 0x9F, 0x98],
  [0xC0, 0xA2],
  [0xED, 0xA0, 0x80],
  [0xFF],
  [0],
]

// Puts bad parts anywhere in the page, even inside a delimiter or a character.
pub fn damaged(edit rng: Rng, page: [u8]) -> List<u8> {
  var bytes = List<u8>()
  for byte in page {
    bytes.push(byte)
    if rng.chance(0.1) { bytes.extend(bad_parts[rng.below(bad_parts.size)]) }
  }

  bytes
}

// With so few characters, delimiters often overlap, tie and hide one another.
const texts = ["<", ">", "<<", "a", "B", "=", "=>", "\\", "é", "1"]
const sets = ["=", "ab", "<=", "B "]
const names = ["a", "b", "ab"]

fn random_piece(edit rng: Rng) -> Piece {
  match rng.below(11) {
    0 => :run(pick(edit rng, sets), rng.below(2))
    1 => :through(pick(edit rng, texts), pick(edit rng, sets))
    2 => :line_start
    3 => :line_end
    4 => :word_edge
    5 => :not_before(pick(edit rng, texts))
    6 => :not_through(pick(edit rng, texts), pick(edit rng, sets))
    7 => :up_to(pick(edit rng, sets))
    8 => :before_or_end(pick(edit rng, sets))
    9 => :attribute(pick(edit rng, texts), pick(edit rng, sets))
    else => :text(pick(edit rng, texts))
  }
}

fn random_pieces(edit rng: Rng, special: Piece?) -> List<Piece> {
  var pieces: List<Piece> = [:text(pick(edit rng, texts))]
  for _ in 0..rng.below(2) {
    pieces.insert(rng.below(pieces.size + 1), random_piece(edit rng))
  }

  if special is some(piece) { pieces.insert(rng.below(pieces.size + 1), piece) }
  pieces
}

// Returns pieces to put at the end of a delimiter, which are usually none.
fn random_look(edit rng: Rng) -> List<Piece> {
  if rng.chance(0.8) { return [] }
  [Piece.look_ahead] + List.filled_by(rng.below(3), _ => random_piece(edit rng))
}

// Returns an opener, which ends with `last` unless it looks ahead, and its closer.
fn random_pair(edit rng: Rng, last: [Piece] = []) -> (List<Piece>, List<Piece>) {
  has_marker = rng.chance(0.3)
  marker: Piece = :marker(pick(edit rng, sets), rng.below(2))
  open = random_pieces(edit rng, if has_marker { marker } else { none })
  close = random_pieces(edit rng, if has_marker { :same_marker } else { none })
  (
    open + last + random_look(edit rng),
    if rng.chance(0.15) { [] } else { close + random_look(edit rng) },
  )
}

fn random_embed(edit rng: Rng) -> EmbedRule {
  name: List<Piece> = if rng.chance(0.3) { [:language_name("abB", 0)] } else { [] }
  (open, close) = random_pair(edit rng, name)
  EmbedRule {
    open,
    close,
    language: pick(edit rng, names),
    ends_with_line: rng.chance(0.2),
    closes_inner: rng.chance(0.5),
    brackets: if rng.chance(0.25) { random_brackets(edit rng) } else { none },
  }
}

fn random_brackets(edit rng: Rng) -> Brackets {
  chars: [Char] = ['<', '>', '.', 'b', 'é']
  Brackets { open: chars[rng.below(chars.size)], close: chars[rng.below(chars.size)] }
}

fn random_string(edit rng: Rng) -> StringRule {
  (open, close) = random_pair(edit rng)
  StringRule {
    open,
    close,
    ends_with_line: rng.chance(0.4),
    escape: if rng.chance(0.7) { rng.choice(['\\', 'é', 'a']) } else { none },
    embeds: List.filled_by(rng.below(2), _ => random_embed(edit rng)),
    closes_last: rng.chance(0.3),
  }
}

fn random_comment(edit rng: Rng) -> CommentRule {
  (open, close) = random_pair(edit rng)
  CommentRule { open, close, nests: rng.chance(0.5) }
}

fn random_language(edit rng: Rng, name: Str) -> Language {
  Language {
    name,
    keywords: List.filled_by(2, _ => pick(edit rng, ["a", "B", "ab", "é", "1"])),
    word_chars: pick(edit rng, ["", "=", "."]),
    punctuation: pick(edit rng, ["", "<>=."]),
    has_numbers: rng.chance(0.5),
    ignores_case: rng.chance(0.5),
    comments: List.filled_by(rng.below(2), _ => random_comment(edit rng)),
    strings: List.filled_by(rng.below(3), _ => random_string(edit rng)),
    embeds: List.filled_by(rng.between(1, 3), _ => random_embed(edit rng)),
    ends_inside_strings: rng.chance(0.5),
    ends_inside_comments: rng.chance(0.5),
  }
}

// Returns three languages that embed one another. `small_parts` suits their pages.
pub fn random_languages(edit rng: Rng) -> List<Language> {
  names.map(name => random_language(edit rng, name))
}

// A style's delimiter is often a whole run, a single letter or part of another delimiter.
fn random_style_pieces(edit rng: Rng, parts: [Str]) -> List<Piece> {
  pieces: List<Piece> = match rng.below(4) {
    0 => [:run(pick(edit rng, sets), 1)]
    1 => random_pieces(edit rng, none)
    else => [:text(pick(edit rng, parts.filter(part => not part.has('\n'))))]
  }

  pieces + random_look(edit rng)
}

fn random_style(edit rng: Rng, parts: [Str]) -> StyleRule {
  reach = Reach.all[rng.below(Reach.all.size)]
  has_closer = reach == :any_line or (reach == :line and rng.chance(0.7))
  StyleRule {
    name: pick(edit rng, ["p", "P", "q", "r", "s", "t"]),
    open: random_style_pieces(edit rng, parts),
    close: if has_closer { random_style_pieces(edit rng, parts) } else { [] },
    reach,
  }
}

pub fn with_random_styles(edit rng: Rng, languages: [Language], parts: [Str]) -> List<Language> {
  languages.map(language => Language {
    ..language,
    styles: List.filled_by(rng.below(7), _ => random_style(edit rng, parts)),
  })
}

// Adds rules that would take a byte order mark or see one, if they could.
fn with_rules_for_boms(edit rng: Rng, language: Language) -> Language {
  var changed = Language { ..language, allows_byte_order_mark: rng.chance(0.7) }
  open = random_pieces(edit rng, :text(bom))
  match rng.below(4) {
    0 => changed.comments.push(CommentRule { open: [:text(bom)] })
    1 => changed.strings.push(StringRule { open, close: [:text(bom)] })
    2 => changed.embeds.push(EmbedRule { open, language: language.name })
    else => changed.keywords.push(bom)
  }

  changed
}

// Returns random descriptions and the samples, each with the parts of its pages.
pub fn grammars_for_boms(edit rng: Rng) -> List<(List<Language>, List<Str>)> {
  [(random_languages(edit rng), small_parts[..]), (samples.languages, sample_parts[..])].map(
    ((languages, parts)) => {
      parts_with_bom = parts + [bom, bom, "\n\u{FEFF}"]
      with_bom = languages.map(language => with_rules_for_boms(edit rng, language))
      (with_random_styles(edit rng, with_bom, parts_with_bom), parts_with_bom)
    }
  )
}
