import ./description { Limits, StringRule }
import ./samples { js_literal, show, top, with_literals }

fn colored(language: Str, page: Str, limits: Limits = Limits {}) -> Text {
  rules = Rules.new(with_literals(), limits)
  var stack = top(rules, language)
  var shown = ""
  for line in page.split_inclusive('\n') {
    shown.add(show(line, scan_line(rules, line, edit stack)))
  }

  shown
}

test "a string hides keywords, comments and its escaped quote" {
  expect colored("lua", `if"if--\"\é"1`)
    == `lua.keyword(if)lua.string("if--)lua.escape(\"\é)lua.string(")lua.number(1)`
}

test "an escape protects one character, and not the stray bytes after it" {
  // In Windows-1252, 0x85 is an ellipsis.
  rules = Rules.new(samples.languages, Limits {})
  var stack = top(rules, "lua")
  spans = scan_line(rules, ['"', '\\', 'n', 0x85, '"'], edit stack)
  expect spans.map(span => (span.end, span.label)) == [(1, :string), (3, :escape), (5, :string)]
}

test "a one-line string or comment ends before the line break" {
  br = each("\n", "\r\n")
  expect colored("lua", "\"a{br}if") == "lua.string(\"a)lua.text({br})lua.keyword(if)"
  expect colored("lua", "--a{br}if") == "lua.comment(--a)lua.text({br})lua.keyword(if)"
}

test "an escaped line break continues a string for one line" {
  br = each("\n", "\r\n")
  expect colored("lua", "\"\\{br}if\nif")
    == "lua.string(\")lua.escape(\\)lua.string({br})lua.string(if)lua.text(\n)lua.keyword(if)"
}

test "the longest opener wins" {
  expect colored("lua", "--[[a]]if") == "lua.comment(--[[a]])lua.keyword(if)"
  expect colored("lua", "--[a]]if") == "lua.comment(--[a]]if)"
}

test "a nested comment ends at its own closer" {
  expect colored("js", "/*/*\n*/let*/let") == "js.comment(/*/*\n)js.comment(*/let*/)js.keyword(let)"
  expect colored("wiki", "<!--<!---->a") == "wiki.comment(<!--<!---->)a"
}

test "only the author's own marker nests or closes" {
  expect colored("lua", "[=[]]]==]]=]if") == "lua.string([=[]]]==]]=])lua.keyword(if)"
  expect colored("lua", "--[=[--[[]=]if") == "lua.comment(--[=[--[[]=])lua.keyword(if)"
  expect colored("js", "<<ab\nabc\n ab\nab\nlet")
    == "js.string(<<ab\n)js.string(abc\n)js.string( ab\n)js.string(ab)js.text(\n)js.keyword(let)"
}

test "an embed's delimiters belong to the language around it" {
  expect colored("wiki", "if<LUA>if</Lua>if")
    == "ifwiki.delimiter(<LUA>)lua.keyword(if)wiki.delimiter(</Lua>)if"
}

test "the author names a fence's language, and an unknown one gets the default" {
  expect colored("wiki", "~~~~lua\n~~~\nif\n~~~~\nif")
    == "wiki.delimiter(~~~~lua)lua.text(\n)lua.text(~~~\n)lua.keyword(if)lua.text(\n)wiki.delimiter(~~~~)\nif"
  expect colored("wiki", "~~~cobol\nif") == "wiki.delimiter(~~~cobol)plain.text(\n)plain.text(if)"
}

test "a language that ignores case reads an embedded language's name in capitals" {
  expect colored("wiki", "~~~LUA\nif") == "wiki.delimiter(~~~LUA)lua.text(\n)lua.keyword(if)"
}

test "a closer inside a string ends the language only if its description says so" {
  expect colored("wiki", `<lua>"</lua>"if`)
    == `wiki.delimiter(<lua>)lua.string("</lua>")lua.keyword(if)`
  expect colored("wiki", `<js>"</js>"let`)
    == `wiki.delimiter(<js>)js.string(")wiki.delimiter(</js>)"let`
}

test "a closer inside a comment ends the language only if its description says so" {
  expect colored("wiki", "<lua>--[[--[[</lua>a")
    == "wiki.delimiter(<lua>)lua.comment(--[[--[[)wiki.delimiter(</lua>)a"
  expect colored("wiki", "<js>/*</js>") == "wiki.delimiter(<js>)js.comment(/*</js>)"
}

test "an escape doesn't hide an embed's closer" {
  expect colored("wiki", `<js>"\</js>a`).ends_with(`js.escape(\)wiki.delimiter(</js>)a`)
  expect colored("wiki", `<lua>"\</lua>`).ends_with(`lua.escape(\<)lua.string(/lua>)`)
}

test "every language that would end has to allow a closer inside a string" {
  expect colored("wiki", `<js><lua>"</js>`).ends_with(`lua.string("</js>)`)
  expect colored("wiki", `<ini><js>"</ini>`).ends_with(`js.string("</ini>)`)
  expect colored("wiki", `<lua>'{{</lua>`).ends_with(`lua.delimiter({{)</lua>`)
}

test "a string can embed a language, which hides the string's closer" {
  expect colored("lua", `'a{{'}}b'if`)
    == `lua.string('a)lua.delimiter({{)'lua.delimiter(}})lua.string(b')lua.keyword(if)`
}

test "a tag ends the languages inside it, and a bracket doesn't" {
  expect colored("wiki", "<js><lua>if</js>if").ends_with("lua.keyword(if)wiki.delimiter(</js>)if")
  expect colored("wiki", `{{<lua>}}</lua>}}`)
    == `wiki.delimiter({{<lua>)lua.text(}})wiki.delimiter(</lua>}})`
}

test "a one-line embed ends with its line, unless a string holds it open" {
  expect colored("ini", "lua:--a\nif")
    == "ini.delimiter(lua:)lua.comment(--a)ini.text(\n)ini.text(if)"
  expect colored("ini", "lua:[[\n]]if\nif").ends_with("lua.keyword(if)ini.text(\n)ini.text(if)")
  expect colored("ini", "js:\"\\\nlet").ends_with("js.escape(\\)ini.text(\n)ini.text(let)")
}

test "a page is over the limit from the opener that doesn't fit" {
  limits = Limits { max_depth: 2, max_marker_bytes: 3 }
  expect colored("wiki", `{{{{a}}}}b`, limits) == `wiki.delimiter({{{{)awiki.delimiter(}}}})b`
  expect colored("wiki", `{{{{a{{}}` + "\nb", limits)
    == `wiki.delimiter({{{{)awiki.over_limit({{}}` + "\n)wiki.over_limit(b)"
  expect colored("wiki", "~~~lua\n[[]][=[", limits).ends_with("lua.string([[]])lua.over_limit([=[)")
}

test "an embed's brackets pair up, and stay code" {
  expect colored("js", "~$(((\n)))(~)")
    == "js.string(~)js.delimiter($()js.punctuation((()js.text(\n)js.punctuation()))js.delimiter())js.string((~)js.punctuation())"
}

test "a bracket in a string, a comment or another embed pairs with nothing and ends nothing" {
  (open, close) = each(("\"", "\""), ("/*", "*/"), ("~", "~"), ("<lua>", "</lua>"))
  expect colored("js", "~$({open}{each("(", ")")}{close})~").ends_with(")js.string(~)")
}

test "brackets count toward no limit, and don't hide the closer of an embed around them" {
  page = "<js>~$(" + "(".repeat(100) + "</js>a"
  expect colored("wiki", page, Limits { max_depth: 3 }).ends_with("((()wiki.delimiter(</js>)a")
}

test "a string that closes last gives way to its language's closer, and to no other text" {
  expect colored("wiki", "~~~js\n~\n~~~\na").ends_with("js.string(~\n)wiki.delimiter(~~~)\na")
  expect colored("wiki", "~~~~js\n~\n~~~\na").ends_with("js.string(~~~)js.text(\n)js.text(a)")
}

test "any other string's closer wins over its language's" {
  rules = Rules.new(with_literals(StringRule { ..js_literal, closes_last: false }), Limits {})
  var stack = top(rules)
  for line in ["~~~js\n", "~\n"] { _ = scan_line(rules, line, edit stack) }
  expect show("~~~", scan_line(rules, "~~~", edit stack)) == "js.string(~~~)"
}
