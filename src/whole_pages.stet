// Rules 2, 4 and 10 of NOTES.md, proved of whole pages. These functions make the calls that a host
// would, and only claims use them.

part of nestlight

// The lines of a page are the same wherever it's cut into chunks.
fn cuts_change_nothing(
  grammar: Grammar,
  language: Str,
  chunks: [List<u8>],
  recut: [List<u8>],
) -> Bool {
  proved require joined(chunks) == joined(recut)
  claim if succeeds { result }

  top = Highlighter.new(grammar, language)
  lines = all_lines(top, chunks)
  again = all_lines(top, recut)
  proof page_has_one_coloring(grammar.rules, top.stack, lines, again, joined(chunks))
  lines == again
}

// Resuming at any line of a page gives the lines that starting from the top does. The text from
// that line on may have been edited: `rest` is what it is now, and `edited` is the whole new page.
fn resuming_changes_nothing(
  grammar: Grammar,
  language: Str,
  page: [List<u8>],
  number: Size,
  rest: [List<u8>],
  edited: [List<u8>],
) -> ProofOnly<Bool> {
  claim never fails BadCheckpoint
  claim if succeeds { result }

  top = Highlighter.new(grammar, language)
  lines = all_lines(top, page)
  line = lines.get(number) else return proof_only(true)
  proof page_splits(grammar.rules, top.stack, lines, joined(page), number)

  middle = Highlighter.resume(grammar, line.checkpoint)
  resumed = all_lines(middle, rest)
  from_top = all_lines(top, edited)

  spec above = joined(page)[..size_of(lines[..number])]
  proof page_joins(
    grammar.rules,
    top.stack,
    lines[..number],
    above,
    middle.stack,
    resumed,
    joined(rest),
  )
  proof if joined(edited) == above + joined(rest) {
    page_has_one_coloring(
      grammar.rules,
      top.stack,
      from_top,
      lines[..number] + resumed,
      joined(edited),
    )
  }

  proof_only(if joined(edited) == above + joined(rest) { from_top == lines[..number] + resumed })
}

// Where the page's language allows a byte order mark, one in front of the page changes nothing
// behind it.
fn bom_changes_nothing(
  grammar: Grammar,
  language: Str,
  page: [List<u8>],
  page_with_bom: [List<u8>],
) -> ProofOnly<Bool> {
  proved require gains_bom(joined(page), joined(page_with_bom))
  claim if succeeds { result }

  top = Highlighter.new(grammar, language)
  lines = all_lines(top, page)
  with_bom = all_lines(top, page_with_bom)

  spec position = top.stack.page_language
  spec is_allowed = grammar.rules.languages[position].allows_byte_order_mark
  proof if is_allowed {
    page_ignores_bom(grammar.rules, top.stack, lines, with_bom, joined(page), joined(page_with_bom))
  }

  proof_only(if is_allowed { differ_by_bom(lines, with_bom, position) })
}

// Whether `with_bom` is a byte order mark and then `text`, which doesn't begin with one.
spec fn gains_bom(text: [u8], with_bom: [u8]) -> Bool {
  starts_with_bom(with_bom) and with_bom[3..] == text and not starts_with_bom(text)
}

// Whether `with_bom` has three bytes of text with no style, and then every label, language and
// style that `lines` has.
spec fn differ_by_bom(lines: [Line], with_bom: [Line], language: Size) -> Bool {
  bom = spans.filled([], 3, spans.Color { label: :text, language })
  0 < lines.size == with_bom.size
    and spans.styled_colors_of(with_bom[0].spans) == bom + spans.styled_colors_of(lines[0].spans)
    and with_bom[1..] == lines[1..]
}

fn all_lines(start: Highlighter, chunks: [List<u8>]) -> List<Line> {
  proved require start.unfinished_line.is_empty()
  claim is_page(start.rules, start.stack, result, joined(chunks))

  var highlighter = copy start, lines = List<Line>()
  spec var done: [u8] = []
  for count, chunk in chunks {
    // `done` is the text of the lines so far.
    invariant joined(chunks[..count]) == done + highlighter.unfinished_line

    // Those lines leave the highlighter's state.
    invariant replay(highlighter.rules, start.stack, lines, done) == highlighter.stack

    spec before = highlighter.stack
    spec text = highlighter.unfinished_line + chunk
    fresh = highlighter.push(chunk)
    spec whole = text[..text.size - highlighter.unfinished_line.size]
    proof replay_joins(highlighter.rules, start.stack, lines, done, before, fresh, whole)

    lines.append(fresh)
    spec done = done + whole
  }

  lines.push(highlighter.finish())
  lines
}

spec fn joined(chunks: [List<u8>]) -> [u8] {
  last = chunks.last() else return []
  joined(chunks[..chunks.size - 1]) + last
}

// Whether these are all the lines of `text`, of which only the last has no line break.
spec fn is_page(rules: Rules, start: Stack, lines: [Line], text: [u8]) -> Bool {
  last = lines.last() else return false
  cut = text.size - last.size
  cut >= 0
    and has_no_break(text[cut..])
    and replay(rules, start, lines[..lines.size - 1], text[..cut]) is some(before)
    and replay_line(rules, before, last, text[cut..]) is not none
}

spec fn size_of(lines: [Line]) -> Int { lines.sum(line => line.size) }

proof fn replay_ends_at_break(rules: Rules, start: Stack, lines: [Line], text: [u8]) {
  require replay(rules, start, lines, text) is not none
  claim if lines.is_empty() { text.is_empty() } else { text.last() == '\n' }
  claim size_of(lines) == text.size
}

proof fn replay_joins(
  rules: Rules,
  start: Stack,
  above: [Line],
  head: [u8],
  middle: Stack,
  below: [Line],
  tail: [u8],
) {
  require replay(rules, start, above, head) == middle
  require replay(rules, middle, below, tail) is not none
  decreases below.size
  claim replay(rules, start, above + below, head + tail) == replay(rules, middle, below, tail)

  if below.last() is some(last) {
    cut = tail.size - last.size
    replay_joins(rules, start, above, head, middle, below[..below.size - 1], tail[..cut])
  }
}

proof fn page_joins(
  rules: Rules,
  start: Stack,
  above: [Line],
  head: [u8],
  middle: Stack,
  below: [Line],
  tail: [u8],
) {
  require replay(rules, start, above, head) == middle and is_page(rules, middle, below, tail)
  claim is_page(rules, start, above + below, head + tail)

  cut = tail.size - below[below.size - 1].size
  replay_joins(rules, start, above, head, middle, below[..below.size - 1], tail[..cut])
}

// Whether the checkpoint of the line at `number` holds the state that the lines above it leave.
spec fn resumes_at(rules: Rules, start: Stack, lines: [Line], text: [u8], number: Int) -> Bool {
  0 <= number < lines.size
    and 0 <= size_of(lines[..number]) <= text.size
    and checkpoint.load(rules, lines[number].checkpoint) returns saved
    and replay(rules, start, lines[..number], text[..size_of(lines[..number])]) == saved
}

proof fn replay_splits(rules: Rules, start: Stack, lines: [Line], text: [u8], number: Int) {
  require replay(rules, start, lines, text) is not none and 0 <= number < lines.size
  decreases lines.size
  claim resumes_at(rules, start, lines, text, number)

  last = lines.size - 1
  cut = text.size - lines[last].size
  replay_ends_at_break(rules, start, lines[..last], text[..cut])
  if number < last {
    replay_splits(rules, start, lines[..last], text[..cut], number)
  }
}

proof fn page_splits(rules: Rules, start: Stack, lines: [Line], text: [u8], number: Int) {
  require is_page(rules, start, lines, text) and 0 <= number < lines.size
  claim resumes_at(rules, start, lines, text, number)

  last = lines.size - 1
  cut = text.size - lines[last].size
  replay_ends_at_break(rules, start, lines[..last], text[..cut])
  if number < last {
    replay_splits(rules, start, lines[..last], text[..cut], number)
  }
}

proof fn replay_has_one_coloring(rules: Rules, start: Stack, a: [Line], b: [Line], text: [u8]) {
  require replay(rules, start, a, text) is not none and replay(rules, start, b, text) is not none
  decreases a.size
  claim a == b

  if a.last() is some(x) and b.last() is some(y) {
    // Both last lines start after the same line break.
    prove x.size == y.size
    cut = text.size - x.size
    replay_has_one_coloring(rules, start, a[..a.size - 1], b[..b.size - 1], text[..cut])
  }
}

proof fn page_has_one_coloring(rules: Rules, start: Stack, a: [Line], b: [Line], text: [u8]) {
  require is_page(rules, start, a, text) and is_page(rules, start, b, text)
  claim a == b

  cut = text.size - a[a.size - 1].size
  replay_has_one_coloring(rules, start, a[..a.size - 1], b[..b.size - 1], text[..cut])
}

proof fn line_ignores_bom(rules: Rules, top: Stack, a: Line, b: Line, text: [u8], with_bom: [u8]) {
  require top.is_bom_allowed and gains_bom(text, with_bom)
  require replay_line(rules, top, a, text) is not none
  require replay_line(rules, top, b, with_bom) is not none
  claim replay_line(rules, top, a, text) == replay_line(rules, top, b, with_bom)
  claim differ_by_bom([a], [b], top.page_language)
}

proof fn replay_ignores_bom(
  rules: Rules,
  top: Stack,
  a: [Line],
  b: [Line],
  text: [u8],
  with_bom: [u8],
) {
  require top.is_bom_allowed and gains_bom(text, with_bom)
  require replay(rules, top, a, text) is not none and replay(rules, top, b, with_bom) is not none
  decreases a.size
  claim replay(rules, top, a, text) == replay(rules, top, b, with_bom)
  claim differ_by_bom(a, b, top.page_language)

  (x, y) = (a[a.size - 1], b[b.size - 1])
  (cut, cut_with_bom) = (text.size - x.size, with_bom.size - y.size)
  replay_ends_at_break(rules, top, a[..a.size - 1], text[..cut])
  replay_ends_at_break(rules, top, b[..b.size - 1], with_bom[..cut_with_bom])
  if a.size == 1 {
    line_ignores_bom(rules, top, x, y, text, with_bom)
  } else {
    // Both last lines start after the same line break.
    prove cut_with_bom == cut + 3
    replay_ignores_bom(
      rules,
      top,
      a[..a.size - 1],
      b[..b.size - 1],
      text[..cut],
      with_bom[..cut_with_bom],
    )
  }
}

proof fn page_ignores_bom(
  rules: Rules,
  top: Stack,
  a: [Line],
  b: [Line],
  text: [u8],
  with_bom: [u8],
) {
  require top.is_bom_allowed and gains_bom(text, with_bom)
  require is_page(rules, top, a, text) and is_page(rules, top, b, with_bom)
  claim differ_by_bom(a, b, top.page_language)

  (x, y) = (a[a.size - 1], b[b.size - 1])
  (cut, cut_with_bom) = (text.size - x.size, with_bom.size - y.size)
  replay_ends_at_break(rules, top, b[..b.size - 1], with_bom[..cut_with_bom])
  if a.size == 1 {
    line_ignores_bom(rules, top, x, y, text, with_bom)
  } else {
    replay_ignores_bom(
      rules,
      top,
      a[..a.size - 1],
      b[..b.size - 1],
      text[..cut],
      with_bom[..cut_with_bom],
    )
  }
}
