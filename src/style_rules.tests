import ./description { Piece }

const star: List<Piece> = [:text("*")]

fn named(name: Str) -> StyleRule { StyleRule { name, open: star, reach: :opener } }
fn numbered(count: Size) -> List<StyleRule> { List.filled_by(count, i => named("s{i}")) }

fn rules_of(wiki: [StyleRule], ini: [StyleRule]) -> StyleRules {
  StyleRules.new(
    [Language { name: "wiki", styles: wiki }, Language { name: "ini", styles: ini }],
    9,
  )
}

// Returns why a rule of the second language is refused, if it is.
fn problem_with(open: [Piece], close: [Piece], reach: Reach) -> Problem? {
  _ = rules_of([named("a")], [StyleRule { name: "b", open, close, reach }]) catch bad {
    expect bad.language == "ini"
    return bad.problem
  }

  none
}

test "rules with exactly the same name share a style, even across languages" {
  rules = rules_of(["b", "a", "b"].map(named), ["B", "a", "a "].map(named))
  expect rules.names == ["b", "a", "B", "a "]
  expect rules.all.map(style => style.styles) == [1, 2, 1, 4, 2, 8]
}

test "a grammar can have 32 names, and the language that has one more is refused" {
  expect rules_of(numbered(32), numbered(32)).all[63].styles == 0x8000_0000
  expect rules_of(numbered(32), numbered(33)) fails BadDescription {
    language: "ini",
    problem: :too_many_style_names("s32"),
  }
}

test "a style needs a name" {
  expect rules_of([named("")], []) fails BadDescription {
    language: "wiki",
    problem: :empty_style_name,
  }
}

test "a rule has a closer if its reach needs one, and none if it can't use one" {
  expect problem_with(star, [], :opener) is none
  expect problem_with(star, star, :opener) == :unused_closer("b")
  expect problem_with(star, [], :line) is none and problem_with(star, star, :line) is none
  expect problem_with(star, [], :any_line) == :missing_closer("b")
  expect problem_with(star, star, :any_line) is none
}

test "a style's delimiter has no marker or language's name" {
  piece = each(Piece.marker("=", 1), :same_marker, :language_name("a", 1))
  pieces = star + each(List<Piece>(), [:look_ahead]) + [piece]
  expect problem_with(pieces, [], :opener) == :misplaced_piece(piece)
  expect problem_with(star, pieces, :line) == :misplaced_piece(piece)
}

test "what's refused in other delimiters is refused in a style's" {
  bad: List<(List<Piece>, Problem)> = [
    ([:line_end], :empty_delimiter),
    ([:look_ahead, :text("a")], :empty_delimiter),
    ([:text("a\nb")], :line_break_in_delimiter),
    ([:run("é", 1)], :not_ascii("é")),
    ([:text("a"), :look_ahead, :look_ahead], :misplaced_piece(:look_ahead)),
  ]

  for (pieces, problem) in bad {
    expect problem_with(pieces, star, :line) == problem
    expect problem_with(star, pieces, :any_line) == problem
  }

  expect problem_with([], [], :opener) == :empty_delimiter
}
