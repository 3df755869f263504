import ./src/samples { languages, show }
import ./tests/coloring { lines_of, spans_of, start_page }

const page = "é <lua>--[=[\r\n]]\n\n]=]\"é\\\r\n</lua>\" 1.5\n</lua>\n~~~js\n<<a\n~~~\n" + `{{b}}`

fn grammar() -> Grammar { Grammar.new(languages, Limits {}) }

fn from_top(chunks: [[u8]]) -> List<Line> { lines_of(start_page(languages), chunks) }

test "a line comes out as soon as its line break goes in" {
  var highlighter = Highlighter.new(grammar(), "Lua")
  expect highlighter.push("i").is_empty()

  lines = highlighter.push("f\nen")
  expect lines.size == 1 and show("if\n", lines[0].spans) == "lua.keyword(if)lua.text(\n)"
  expect highlighter.push("d").is_empty()
  expect show("end", highlighter.finish().spans) == "lua.keyword(end)"
}

test "a page has one more line than it has line breaks" {
  expect from_top([]).map(line => line.size) == [0]
  expect from_top(["a\r\n\nb\rc\n"]).map(line => line.size) == [3, 1, 4, 0]
}

test "a page's language needs a description" {
  expect Highlighter.new(grammar(), "cobol") fails UnknownLanguage { name: "cobol" }
}

test "a page can be cut anywhere" {
  whole = from_top([page])
  cut = each(0..=page.size)
  expect from_top([page.bytes[..cut], [], page.bytes[cut..]]) == whole
}

test "a page can arrive a byte at a time" {
  expect from_top(page.bytes.chunks(1).list()) == from_top([page])
}

test "resuming at any line gives the lines that starting from the top does" {
  whole = from_top([page])
  var offset = 0
  for number, line in whole {
    resumed = Highlighter.resume(grammar(), line.checkpoint)
    expect lines_of(resumed, [page.bytes[offset..]]) == whole[number..]
    offset += line.size
  }
}

test "a highlighter's checkpoint is that of its unfinished line" {
  var highlighter = Highlighter.new(grammar(), "wiki")
  _ = highlighter.push("<lua>\n")
  start = highlighter.checkpoint()
  _ = highlighter.push("[[")
  expect highlighter.checkpoint() == start and highlighter.finish().checkpoint == start
}

test "lines that start in the same state have equal checkpoints" {
  lines = from_top(["a\n<lua>[=[\nb]=]</lua>\n<lua>[==[\n"])
  expect lines[0].checkpoint == lines[1].checkpoint and lines[1].checkpoint == lines[3].checkpoint
  expect lines[2].checkpoint != lines[1].checkpoint and lines[2].checkpoint != lines[4].checkpoint
}

test "a page that's over the limit still is after resuming" {
  lines = from_top([`{{`.repeat(41) + "\na"])
  resumed = lines_of(Highlighter.resume(grammar(), lines[1].checkpoint), ["a"])
  expect show("a", resumed[0].spans) == "wiki.over_limit(a)"
}

// Returns the end, the label and the language of each span, in a page that's in the first language.
fn spans_in(described: [Language], text: Str) -> List<(Size, Label, Size)> {
  spans_of(lines_of(start_page(described), [text]))
    .map(span => (span.end, span.label, span.language))
}

test "an opener that begins with its marker takes the last max_run bytes of a longer run" {
  ticks = StringRule { open: [:marker("`", 1)], close: [:same_marker], ends_with_line: true }
  expect spans_in([Language { name: "a", strings: [ticks] }], "`".repeat(300) + "\nb")
    == [(44, :text, 0), (301, :over_limit, 0), (1, :over_limit, 0)]
}

test "an open bracket keeps a one-line embed open, and a closing one with no pair is code" {
  brackets = Brackets { open: '(', close: ')' }
  outer = Language {
    name: "a",
    embeds: [EmbedRule { open: [:text("!")], language: "b", brackets }],
  }

  expect spans_in([outer, Language { name: "b" }], "!)(\n)x\ny")
    == [(1, :delimiter, 0), (4, :text, 1), (2, :text, 1), (3, :text, 0), (1, :text, 0)]
}

test "a comment nests only at its own rule's opener" {
  comments = ["/*", "/**"].map(open => CommentRule {
    open: [:text(open)],
    close: [:text("*/")],
    nests: true,
  })

  expect spans_in([Language { name: "a", comments }], "/** /* */x")
    == [(9, :comment, 0), (10, :text, 0)]
}
