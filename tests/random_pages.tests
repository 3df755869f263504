// Compares the library with the plain highlighter, on random pages and random descriptions.

import nestlight {
  CommentRule, EmbedRule, Grammar, Highlighter, Language, Limits, Piece, StringRule, StyleRule,
}
import random { Rng }
import /src/samples
import ./coloring { in_chunks }
import ./generators {
  damaged, grammars_for_boms, long_page, bom, pick, random_languages, random_page, sample_parts,
  small_parts, with_random_styles,
}
import ./plain { Color }

// Checks that each line is covered and has a small checkpoint, that the colors and styles are the
// plain version's, and that neither chunks nor resuming change anything. On a page of over 100
// lines, it resumes at about 10 of them.
fn check(languages: [Language], limits: Limits, page: [u8], edit rng: Rng) {
  grammar = Grammar.new(languages, limits)
  lines = in_chunks(Highlighter.new(grammar, languages[0].name), page, edit rng)
  expect lines.size == page.count(byte => byte == '\n') + 1

  style_names = grammar.style_names()
  style_bytes = if style_names.is_empty() { 0 } else { 1 + 4 * limits.max_styles }

  var colors = List<Color>(), styles = List<List<Text>>()
  for number, line in lines {
    expect line.checkpoint.bytes.size
      <= 12 + 6 * limits.max_depth + limits.max_marker_bytes + style_bytes

    offset = colors.size
    if lines.size <= 100 or rng.below(lines.size) < 10 {
      resumed = Highlighter.resume(grammar, line.checkpoint)
      expect in_chunks(resumed, page[offset..], edit rng) == lines[number..]
    }

    for i, span in line.spans {
      expect i == 0
        or colors.last() != (span.label, span.language)
        or line.spans[i - 1].styles != span.styles
      expect offset + span.start == colors.size and span.start < span.end
      expect not is_inside_char(page, offset + span.end)
      colors.grow_to(offset + span.end, (span.label, span.language))
      styles.grow_to(offset + span.end, names_in(span.styles, style_names))
    }

    expect colors.size == offset + line.size
  }

  expect (colors, styles) == plain.highlight(languages, limits, page)
}

fn names_in(styles: u32, style_names: [Text]) -> List<Text> {
  var found = List<Text>()
  for bit in 0..32 {
    if ((styles >> bit) & 1) == 1 { found.push(style_names[bit]) }
  }

  found.sorted()
}

fn is_inside_char(page: [u8], at: Size) -> Bool {
  [1, 2, 3].any(
    back => back <= at and page.decode_char(at - back) is some((_, size)) and size > back
  )
}

test "pages in the sample languages agree with the plain version" (seed: u64) {
  var rng = random.new(seed)
  for _ in 0..10 {
    check(samples.languages, Limits {}, random_page(edit rng, sample_parts), edit rng)
  }
}

test "pages with code in their strings agree with the plain version" (seed: u64) {
  var rng = random.new(seed)
  parts = ["~", "~$(", "$(", "(", ")", ")", "\"", "/*", "*/", "<js>", "</js>", "\n", "\n~~~", "js"]
  languages = with_random_styles(edit rng, samples.with_literals(), parts)
  check(languages, Limits {}, "~~~js\n" + random_page(edit rng, parts), edit rng)
}

test "random descriptions agree with the plain version" (seed: u64) {
  var rng = random.new(seed)
  languages = random_languages(edit rng)
  tight = Limits { max_depth: rng.below(6), max_marker_bytes: rng.below(4), max_run: rng.below(4) }
  for limits in [Limits {}, Limits {}, Limits {}, tight] {
    check(languages, limits, random_page(edit rng, small_parts), edit rng)
  }
}

test "random styles agree with the plain version" (seed: u64) {
  set_time_limit(120s)
  var rng = random.new(seed)
  unstyled = random_languages(edit rng)
  languages = with_random_styles(edit rng, unstyled, small_parts)
  styled_samples = with_random_styles(edit rng, samples.languages, sample_parts)
  tight = Limits { max_depth: rng.below(6), max_run: rng.below(4), max_styles: rng.below(4) }
  for limits in [Limits {}, Limits {}, tight] {
    check(languages, limits, random_page(edit rng, small_parts), edit rng)
    check(styled_samples, limits, random_page(edit rng, sample_parts), edit rng)
  }

  check(languages, Limits {}, damaged(edit rng, random_page(edit rng, small_parts)), edit rng)
}

test "long pages with styles agree with the plain version" (seed: u64) {
  set_time_limit(120s)
  var rng = random.new(seed)
  languages = with_random_styles(edit rng, samples.languages, sample_parts)
  check(languages, Limits {}, long_page(edit rng, sample_parts), edit rng)
}

test "pages that aren't UTF-8 agree with the plain version" (seed: u64) {
  var rng = random.new(seed)
  languages = random_languages(edit rng)
  for _ in 0..4 {
    check(languages, Limits {}, damaged(edit rng, random_page(edit rng, small_parts)), edit rng)
    check(
      samples.languages,
      Limits {},
      damaged(edit rng, random_page(edit rng, sample_parts)),
      edit rng,
    )
  }
}

test "every byte agrees with the plain version, in a word, before a delimiter and after an escape" {
  var rng = random.new(0)
  for value in 0..256 {
    byte = [u8(value)]
    page = concat(["<ini>", byte, "lua:\n<js><lua>if", byte, "if 1", byte, "\"\\", byte, "\"if"])
    check(samples.languages, Limits {}, page, edit rng)
  }
}

// Random delimiters take at most four pieces, or they would seldom match.
test "delimiters of many pieces agree with the plain version" (seed: u64) {
  open: List<Piece> = [
    :text("<<"),
    :run(" ", 0),
    :run("'", 0),
    :marker("ab", 1),
    :run("'", 0),
    :word_edge,
  ]
  close: List<Piece> = [:line_start, :run(" ", 0), :same_marker, :run(";", 0), :line_end]
  heredocs = Language {
    name: "heredocs",
    comments: [CommentRule { open: open + [:text("#")], close, nests: true }],
    strings: [StringRule { open, close }],
    embeds: [EmbedRule { open: open + [:text(";")], close, language: "heredocs" }],
  }

  var rng = random.new(seed)
  parts = ["<<a", "<< 'ab'", "#", ";", " ", "b", "\n", "\n", "\na", "\n ab"]
  check([heredocs], Limits {}, random_page(edit rng, parts), edit rng)
}

// A random delimiter's attribute seldom matches.
test "attributes agree with the plain version" (seed: u64) {
  var rng = random.new(seed)
  attribute: Piece =
    :attribute(pick(edit rng, ["a", "a", "a a", " ", ""]), pick(edit rng, [">", " ", ""]))
  open: List<Piece> = if rng.chance(0.7) { [:text("<"), attribute] } else { [attribute] }
  tags = Language {
    name: "tags",
    ignores_case: rng.chance(0.5),
    strings: [StringRule { open, close: [:text(">")] }],
  }

  parts = ["<", "<", ">", " ", " ", "\t", " a", " a", "A", "=", "=", "é", "\n"]
  for limits in [Limits {}, Limits { max_run: rng.below(5) }] {
    check([tags], limits, random_page(edit rng, parts), edit rng)
  }
}

test "long pages agree with the plain version" (seed: u64) {
  set_time_limit(120s)
  var rng = random.new(seed)
  languages = random_languages(edit rng)
  check(languages, Limits {}, damaged(edit rng, long_page(edit rng, small_parts)), edit rng)
  check(samples.languages, Limits {}, long_page(edit rng, sample_parts), edit rng)
}

// Each of these goes past what 16 bits can count.
test "a long stay in a string, a comment or a block agrees with the plain version" {
  set_time_limit(120s)
  (opener, closer) = each(
    ("<lua>[=[", "]]</lua>\n]=]"),
    ("<lua>'", "</lua>\n'"),
    ("<js>/*/*", "*/</js>\n*/"),
    ("<js>\"", "\\</js>\n"),
    ("~~~~lua\n", "\n~~~\nif\n~~~~\n"),
  )

  var rng = random.new(0)
  stay = each("a", "\n").repeat(70_000)
  check(samples.languages, Limits {}, "{opener}{stay}{closer}if</lua></js>if", edit rng)
}

test "a comment that's nested 70,000 deep agrees with the plain version" {
  set_time_limit(120s)
  var rng = random.new(0)
  page = "<js>" + "/* ".repeat(70_000) + "\n" + "*/ ".repeat(69_999) + "let\n*/let"
  check(samples.languages, Limits {}, page, edit rng)
}

// These closers tie, and some would take the start of a comment or a template.
test "styles that share their delimiters agree with the plain version" (seed: u64) {
  var rng = random.new(seed)
  delimiters = ["a", "b", "aa", "a<", `b{`]
  styles = ["p", "q", "r", "s"].map(name => StyleRule {
    name,
    open: [:text(pick(edit rng, delimiters))],
    close: [:text(pick(edit rng, delimiters))],
    reach: if rng.chance(0.5) { :line } else { :any_line },
  })

  languages = samples.languages.map(language => Language { ..language, styles })
  parts = ["a", "a", "b", "b", "<", "<!--", "-->", `{{`, `}}`, "\n"]
  check(languages, Limits {}, random_page(edit rng, parts), edit rng)
}

test "pages with byte order marks agree with the plain version" (seed: u64) {
  set_time_limit(120s)
  var rng = random.new(seed)
  for (languages, parts) in grammars_for_boms(edit rng) {
    tight = Limits { max_depth: rng.below(3), max_run: rng.below(4), max_styles: rng.below(3) }
    check(languages, Limits {}, random_page(edit rng, parts), edit rng)
    check(languages, Limits {}, bom + random_page(edit rng, parts), edit rng)
    check(languages, tight, bom + random_page(edit rng, parts), edit rng)
    check(languages, Limits {}, damaged(edit rng, bom + random_page(edit rng, parts)), edit rng)
  }
}
