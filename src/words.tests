const lua = Language { name: "lua", keywords: ["if", "end"], punctuation: "=.", has_numbers: true }

// Shows each span that isn't plain text as label(bytes).
fn show(language: Language, code: Str) -> Text {
  var painter = Painter.new()
  Vocabulary.new(language).paint(code, 0, edit painter)

  painter.finish()
    .map(span => {
      part = code[span.start..span.end]
      if span.label == :text { "{part}" } else { "{span.label.name}({part})" }
    })
    .join("")
}

test "a keyword has to be a whole word" {
  expect show(lua, "if iffy end_ bend éend end") == "keyword(if) iffy end_ bend éend keyword(end)"
}

test "case matters unless the language ignores it" {
  expect show(lua, "IF") == "IF"
  expect show(Language { ..lua, keywords: ["If"], ignores_case: true }, "iF") == "keyword(iF)"
}

test "a number takes letters and one fraction" {
  expect show(lua, "x1=0xFF") == "x1punctuation(=)number(0xFF)"
  expect show(lua, "1.5.2 3..") == "number(1.5)punctuation(.)number(2) number(3)punctuation(..)"
  expect show(Language { name: "prose" }, "1.5") == "1.5"
}

test "a language can add characters to its words" {
  css = Language { name: "css", keywords: ["font", "font-size"], word_chars: "-" }
  expect show(css, "font-size font-face") == "keyword(font-size) font-face"
}

test "a keyword that could never be found is refused" {
  keyword = each("", "else if", "a-b")
  expect Vocabulary.new(Language { ..lua, keywords: [keyword] }) fails :not_a_word(_)
}

test "a set of characters has to be ASCII" {
  expect Vocabulary.new(Language { ..lua, punctuation: "«" }) fails :not_ascii("«")
}
