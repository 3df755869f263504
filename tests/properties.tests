// Rules that hold of any description and page. Each colors two versions and compares them, so none
// relies on the plain highlighter.

import nestlight { Language, Piece }
import random
import /src/samples
import ./coloring { each_byte, in_chunks, start_page }
import ./generators {
  grammars_for_boms, bom, random_languages, random_page, sample_parts, small_parts,
  with_random_styles,
}

// Makes each of the delimiter's matches look at the letters and signs that follow it.
fn with_idle_look(pieces: [Piece]) -> List<Piece> {
  if pieces.is_empty() or pieces.has(:look_ahead) { return copy pieces }
  pieces + [Piece.look_ahead, :run("<>aAbB=\\1. ", 0)]
}

fn swap_case(page: [u8]) -> List<u8> {
  page.map(byte => if byte.is_letter() { byte ^ 0x20 } else { byte })
}

test "styles change no byte's label or language" (seed: u64) {
  var rng = random.new(seed)
  for (languages, parts) in [
    (random_languages(edit rng), small_parts[..]),
    (samples.languages, sample_parts[..]),
  ] {
    styled = with_random_styles(edit rng, languages, parts)
    page = random_page(edit rng, parts)
    with_styles = each_byte(in_chunks(start_page(styled), page, edit rng))
    without = each_byte(in_chunks(start_page(languages), page, edit rng))
    expect with_styles.map(((color, _)) => color) == without.map(((color, _)) => color)
  }
}

// The pages are too short for `max_run` to stop the look.
test "text that a delimiter only looks at keeps its own colors" (seed: u64) {
  var rng = random.new(seed)
  languages = random_languages(edit rng)
  var looking = copy languages
  for edit language in looking {
    for edit rule in language.comments {
      rule.open = with_idle_look(rule.open)
      rule.close = with_idle_look(rule.close)
    }

    for edit rule in language.strings {
      rule.open = with_idle_look(rule.open)
      rule.close = with_idle_look(rule.close)
    }

    for edit rule in language.embeds {
      rule.open = with_idle_look(rule.open)
      rule.close = with_idle_look(rule.close)
    }
  }

  before = start_page(languages)
  after = start_page(looking)
  for _ in 0..4 {
    page = random_page(edit rng, small_parts)
    expect in_chunks(after, page, edit rng).map(line => line.spans)
      == in_chunks(before, page, edit rng).map(line => line.spans)
  }
}

// Markers that were the same still are, and no others.
test "if every language ignores case, swapping a page's case changes no span" (seed: u64) {
  var rng = random.new(seed)
  languages =
    random_languages(edit rng).map(language => Language { ..language, ignores_case: true })
  highlighter = start_page(languages)
  for _ in 0..4 {
    page = random_page(edit rng, small_parts)
    lines = in_chunks(highlighter, page, edit rng)
    swapped = in_chunks(highlighter, swap_case(page), edit rng)
    expect lines.map(line => line.spans) == swapped.map(line => line.spans)
  }
}

test "a byte order mark changes no label, language or style of the page behind it" (seed: u64) {
  var rng = random.new(seed)
  for (languages, parts) in grammars_for_boms(edit rng) {
    on = languages.map(language => Language { ..language, allows_byte_order_mark: true })
    off = languages.map(language => Language { ..language, allows_byte_order_mark: false })
    page = random_page(edit rng, parts)
    with_bom = each_byte(in_chunks(start_page(on), bom + page, edit rng))
    expect with_bom[bom.size..] == each_byte(in_chunks(start_page(off), page, edit rng))
    if not page.starts_with(bom) {
      expect with_bom[bom.size..] == each_byte(in_chunks(start_page(on), page, edit rng))
    }

    // Nor do the other languages' settings change a span or a checkpoint.
    expect in_chunks(start_page(off[..1] + on[1..]), bom + page, edit rng)
      == in_chunks(start_page(off), bom + page, edit rng)
  }
}
