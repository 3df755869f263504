const long_bracket: List<Piece> = [:text("["), :marker("=", 0), :text("[")]

const tag: List<Piece> = [
  :text("<code"),
  :word_edge,
  :through("lang=", ">"),
  :language_name("alu", 1),
  :through(">", ""),
]

// Returns the text that the opener matches at `at`, with runs of up to 8 bytes.
fn opened(pieces: [Piece], line: Str, at: Size = 0, ignores_case: Bool = false) -> Text? {
  found = try Delimiter.opener(pieces, ignores_case, 8).match_at(line, at)
  copy line[at..found.end]
}

test "an opener keeps the author's marker, and its closer has to repeat it" {
  found = try Delimiter.opener(long_bracket, false, 8).match_at("x[==[y", 1)
  expect found.end == 5 and found.marker == "==".bytes

  closer = Delimiter.closer([:text("]"), :same_marker, :text("]")], long_bracket, false, 8)
  expect closer.match_at("]==]", 0, found.marker)?.end == 4
  expect closer.match_at(each("]]", "]=]", "]===]", "]=="), 0, found.marker) is none
}

test "a closer that ends with its marker matches the start of a longer one" {
  closer = Delimiter.closer([:text("]"), :same_marker], long_bracket, false, 8)
  expect closer.match_at("]==", 0, "=")?.end == 2 and closer.match_at("]=", 0, "==") is none
}

test "a closer that begins with its marker matches the end of a longer one" {
  heredoc: List<Piece> = [:text("<<"), :marker("ABCDEKN", 1)]
  loose = Delimiter.closer([:same_marker, :line_end], heredoc, false, 8)
  exact = Delimiter.closer([:line_start, :same_marker, :line_end], heredoc, false, 8)
  expect loose.match_at("BACKEND", 4, "END")?.end == 7
  expect exact.match_at("BACKEND", each(0..7), "END") is none
}

test "a tag names its language among other attributes" {
  found = try Delimiter.opener(tag, false, 8).match_at("<code a lang=lua b>x", 0)
  expect found.end == 19 and found.language_name == "lua".bytes
  expect opened(tag, each("<code>lang=lua>", "<codex lang=lua>", "<code lang=>", "<code")) is none
}

test "an attribute is the first with its name that has a blank before it and `=` after it" {
  lang: List<Piece> = [:text("<"), :attribute("la", ">")]
  taken = each("< la=", "<\tla \t=", "< xla= la=", "< la la=", "< lan= la=", "<' la=")
  expect opened(lang, "{taken} la=") == taken
  expect opened(lang, each("<la=", "< la", "< la-=", "<> la=", "< LA=", "< ")) is none
  expect opened(lang, "< LA=", ignores_case: true) == "< LA="
}

test "an attribute can be max_run bytes away, and have as many blanks before its `=`" {
  lang: List<Piece> = [:text("<"), :attribute("la", "")]
  expect opened(lang, "<1234567 la        =") == "<1234567 la        ="
  expect opened(lang, each("<12345678 la=", "< la         =")) is none
}

test "case matters unless the language ignores it" {
  expect opened(tag, "<CODE LANG=lua>") is none
  expect opened(tag, "<CODE LANG=lua>", ignores_case: true) == "<CODE LANG=lua>"
  expect opened([:text("rem")], "REM", ignores_case: true) == "REM"
}

test "a set has both cases of its letters, if the language ignores case" {
  expect opened(tag, "<code lang=LUA>") is none
  expect opened(tag, "<code lang=LUA>", ignores_case: true) == "<code lang=LUA>"
  expect opened([:run("X", 1), :marker("y", 1)], "xXyY", ignores_case: true) == "xXyY"
  expect opened([:text("<"), :through(">", "x")], "<X>") == "<X>"
  expect opened([:text("<"), :through(">", "x")], "<X>", ignores_case: true) is none
}

test "a delimiter can be tied to the start and the end of its line" {
  alone: List<Piece> = [:line_start, :run(" ", 0), :text("END"), :line_end]
  expect opened(alone, "END") == "END" and opened(alone, "  END") == "  END"
  expect opened(alone, "xEND", at: 1) is none and opened(alone, "END;") is none
}

test "a piece takes up to max_run bytes, and never just part of a longer run" {
  expect opened([:text("#"), :marker("=", 1)], "#========") == "#========"
  expect opened([:text("#"), :marker("=", 1)], "#=========") is none
  expect opened([:text("<"), :through(">", "")], "<12345678>") == "<12345678>"
  expect opened([:text("<"), :through(">", "")], "<123456789>") is none
}

test "a run can take anything up to some characters, or to the end of the line" {
  word: List<Piece> = [:text("#"), :up_to(" x")]
  expect opened(word, "#é1 a") == "#é1" and opened(word, "# ") == "#"
  expect opened(word, "#aX") == "#aX" and opened(word, "#aX", ignores_case: true) == "#a"
  expect opened(word, "#12345678") == "#12345678" and opened(word, "#123456789") is none
}

test "a piece can rule out the text that comes next" {
  single: List<Piece> = [:text("<"), :not_before("<a")]
  expect opened(single, each("<", "<<", "<<A", "< <a")) == "<"
  expect opened(single, "<<a") is none and opened(single, "<<A", ignores_case: true) is none
}

test "a piece can rule out text that's up to max_run bytes ahead" {
  unclosed: List<Piece> = [:text("<"), :not_through("/>", ">")]
  expect opened(unclosed, each("</>", "<a/b/>", "<12345678/>")) is none
  expect opened(unclosed, each("<", "<a/b>", "<a>/>", "<123456789/>")) == "<"
  expect opened(unclosed + [:through(">", "")], "<a/b>c") == "<a/b>"
}

test "a piece can ask for one of some characters next, or the end of the line" {
  name: List<Piece> = [:text("<b"), :before_or_end(" x")]
  expect opened(name, each("<b", "<b ", "<bx")) == "<b"
  expect opened(name, each("<b-", "<bé", "<b\r", "<bX")) is none
  expect opened(name, "<bX", ignores_case: true) == "<b"
  expect opened([:before_or_end("a")], "a") fails :empty_delimiter
}

test "the pieces after a look_ahead have to match, but aren't part of the delimiter" {
  call: List<Piece> = [:text("$"), :look_ahead, :through("(", " "), :not_before(")")]
  expect opened(call, each("$(", "$f(x)", "$12345678(")) == "$"
  expect opened(call, each("$", "$f (x)", "$f()", "$123456789(")) is none
}

test "a closer can look ahead for its marker" {
  closer = Delimiter.closer([:text("]"), :look_ahead, :same_marker], long_bracket, false, 8)
  expect closer.match_at("]==", 0, "==")?.end == 1 and closer.match_at("]=", 0, "==") is none
}

test "a delimiter looks ahead once, and keeps nothing that it sees" {
  piece = each(Piece.look_ahead, :marker("a", 1), :language_name("a", 1), :same_marker)
  expect opened([:text("a"), :look_ahead, piece], "x") fails Problem.misplaced_piece(piece)
}

test "a delimiter that could match nothing, or never match, is refused" {
  expect opened([], "x") fails :empty_delimiter
  expect opened([:line_start, :text(""), :run("a", 0)], "x") fails :empty_delimiter
  expect Delimiter.closer([:same_marker], long_bracket, false, 8) fails :empty_delimiter
  expect opened([:not_before("a"), :not_through("a", "")], "x") fails :empty_delimiter
  expect opened([:look_ahead, :text("a")], "x") fails :empty_delimiter
  expect opened([:text("a"), :not_before("\n")], "x") fails :line_break_in_delimiter
  expect opened([:text("a\nb")], "x") fails :line_break_in_delimiter
  expect opened([:run("é", 1)], "x") fails :not_ascii("é")
}

test "a piece is refused where it has no meaning" {
  expect opened([:text("a"), :same_marker], "x") fails :misplaced_piece(:same_marker)
  expect opened([:marker("a", 1), :marker("b", 1)], "x") fails :misplaced_piece(:marker("b", 1))
  expect opened(tag + [:language_name("a", 1)], "x") fails :misplaced_piece(_)
  expect Delimiter.closer([:same_marker], tag, false, 8) fails :misplaced_piece(:same_marker)
  expect Delimiter.closer(long_bracket, long_bracket, false, 8) fails :misplaced_piece(_)
}

test "a delimiter never begins inside a character" {
  char = each("é", "€", "😀")
  for at in 1..char.size {
    expect Delimiter.opener([:through("=", "")], false, 8).match_at("{char}=", at) is none
  }
}

test "a delimiter can begin at a byte that's part of no character" {
  expect Delimiter.opener([:through("=", "")], false, 1).match_at(['a', 0xA9, '='], 1)?.end == 3
}
