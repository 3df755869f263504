// Pages that begin with a byte order mark. In a page here, ◊ stands for one.

import nestlight {
  CommentRule, EmbedRule, Grammar, Highlighter, Label, Language, Limits, Piece, StyleRule,
}
import ./coloring { lines_of, spans_of, start_page }

const bom = "\u{FEFF}"

// Its comments open with the mark.
const notes = Language {
  name: "notes",
  has_numbers: true,
  comments: [CommentRule { open: [:text(bom)] }],
  allows_byte_order_mark: true,
}

// Returns the end and the label of each span, in a page that's in the first of the languages.
fn labels(languages: [Language], page: Str, limits: Limits = Limits {}) -> List<(Size, Label)> {
  spans_of(lines_of(start_page(languages, limits), [page.replace("◊", bom)]))
    .map(span => (span.end, span.label))
}

test "no delimiter takes the page's mark, even one whose text is that character" {
  expect labels([notes], "◊12 ◊a") == [(3, :text), (5, :number), (6, :text), (10, :comment)]
}

test "only the page's own language decides" {
  off = Language { ..notes, name: "off", allows_byte_order_mark: false }
  expect labels([off], "◊12 ◊a") == [(10, :comment)]
  expect labels([off, notes], "◊12 ◊a") == [(10, :comment)]
  expect labels([notes, off], "◊12") == [(3, :text), (5, :number)]

  outer = Language { name: "outer", embeds: [EmbedRule { open: [:text("<")], language: "notes" }] }
  expect labels([outer, notes], "<◊1") == [(1, :delimiter), (5, :comment)]
}

test "a second mark, and one on a later line, are read as any other text is" {
  expect labels([notes], "◊◊1") == [(3, :text), (7, :comment)]
  expect labels([notes], "\n◊1") == [(1, :text), (4, :comment)]
  expect labels([notes], "◊\n◊1") == [(4, :text), (4, :comment)]
}

test "a part of a mark is a letter" {
  part = bom.bytes[..each(1, 2)]
  [line] = lines_of(start_page([notes]), [part, "12"]) else panic("there's one line")
  expect line.spans.map(span => (span.end, span.label)) == [(part.size + 2, :text)]
}

test "the first line and its first word start after the mark" {
  edge: Piece = each(Piece.line_start, :word_edge)
  edged = Language { ..notes, comments: [CommentRule { open: [edge, :text("a")] }] }
  expect labels([edged], "◊ab") == [(3, :text), (5, :comment)]
}

test "the mark joins only text that has no style" {
  star = StyleRule { name: "star", open: [:line_start, :text("*")], reach: :line }
  starred = Language { ..notes, styles: [star] }
  expect labels([starred], "◊") == [(3, :text)]
  expect labels([starred], "◊a\r\n") == [(6, :text)]

  [line] = lines_of(start_page([starred]), [bom, "*a"]) else panic("there's one line")
  expect line.spans.map(span => (span.end, span.styles)) == [(3, 0), (5, 1)]
}

test "the mark is text even if the page goes over the limit right after it" {
  expect labels([notes], "◊◊a", Limits { max_depth: 0 }) == [(3, :text), (7, :over_limit)]
}

test "a page can be cut inside its mark, and resumed at any line" {
  page = "{bom}1\n{bom}1".bytes
  whole = lines_of(start_page([notes]), [page])
  cut = each(0..=page.size)
  expect lines_of(start_page([notes]), [page[..cut], page[cut..]]) == whole

  grammar = Grammar.new([notes], Limits {})
  expect lines_of(Highlighter.resume(grammar, whole[0].checkpoint), [page]) == whole
  expect lines_of(Highlighter.resume(grammar, whole[1].checkpoint), [page[5..]]) == whole[1..]
}
