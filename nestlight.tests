import ./src/samples { languages, show }

const page = "é <lua>--[=[\r\n]]\n\n]=]\"é\\\r\n</lua>\" 1.5\n</lua>\n~~~js\n<<a\n~~~\n" + `{{b}}`

fn grammar() -> Grammar { Grammar.new(languages, Limits {}) }

fn lines_of(take highlighter: Highlighter, chunks: [[u8]]) -> List<Line> {
  var lines = List<Line>()
  for chunk in chunks { lines.append(highlighter.push(chunk)) }
  lines.push(highlighter.finish())
  lines
}

fn from_top(chunks: [[u8]]) -> List<Line> { lines_of(Highlighter.new(grammar(), "wiki"), chunks) }

test "a line comes out as soon as its line break goes in" {
  var highlighter = Highlighter.new(grammar(), "Lua")
  expect highlighter.push("i").is_empty()

  lines = highlighter.push("f\nen")
  expect lines.size == 1 and show("if\n", lines[0].spans) == "lua.keyword(if)lua.text(\n)"
  expect highlighter.push("d").is_empty()
  expect show("end", highlighter.finish().spans) == "lua.keyword(end)"
}

test "a page has one more line than it has line breaks" {
  expect from_top([]).map(line => line.size) == [0]
  expect from_top(["a\r\n\nb\rc\n"]).map(line => line.size) == [3, 1, 4, 0]
}

test "a page's language needs a description" {
  expect Highlighter.new(grammar(), "cobol") fails UnknownLanguage { name: "cobol" }
}

test "a page can be cut anywhere" {
  whole = from_top([page])
  cut = each(0..=page.size)
  expect from_top([page.bytes[..cut], [], page.bytes[cut..]]) == whole
}

test "a page can arrive a byte at a time" {
  expect from_top(page.bytes.chunks(1).list()) == from_top([page])
}
