fn embedding(name: Str) -> Language {
  Language { name: "wiki", embeds: [EmbedRule { open: [:text("<")], language: name }] }
}

test "a language can embed itself or a later one, whatever the case of its name" {
  rules = Rules.new([embedding(each("Lua", "lua", "wiki")), Language { name: "LUA" }], Limits {})
  expect rules.find_language("lUa") == 1 and rules.find_language("js") is none
}

test "an embedded language needs a description" {
  expect Rules.new([embedding("lua")], Limits {}) fails BadDescription {
    language: "wiki",
    problem: :unknown_language("lua"),
  }
}

test "two languages can't share a name" {
  expect Rules.new(
    [Language { name: "lua" }, Language { name: "Lua" }],
    Limits {},
  ) fails BadDescription { language: "Lua", problem: :repeated_name }
}

test "only an embed can name a language" {
  lua = Language { name: "lua", strings: [StringRule { open: [:language_name("a", 1)] }] }
  expect Rules.new([lua], Limits {}) fails BadDescription { problem: :misplaced_piece(_), .. }
}

test "a message says which description is wrong, and how" {
  problem = each(
    (Problem.repeated_name, "the name is already taken"),
    (:unknown_language("js"), "the embedded language js has no description"),
    (:not_a_word("a b"), "the keyword \"a b\" isn't one word"),
    (:empty_style_name, "a style has no name"),
    (:too_many_style_names("b"), "the style b is one more than the 32 allowed"),
    (:unused_closer("b"), "the style b covers only its opener, but has a closer"),
    (:missing_closer("b"), "the style b reaches across lines, but has no closer"),
  )

  bad = BadDescription { language: "lua", problem: problem.0 }
  expect "{bad}" == "in the description of lua, {problem.1}"
}
