import ./checkpoint
import ./description { Language, Limits, Piece, StyleRule }
import ./samples
import ./scan { scan_line }

fn text(text: Str) -> List<Piece> { [:text(text)] }
fn alone(name: Str, open: [Piece]) -> StyleRule { StyleRule { name, open, reach: :opener } }

fn in_line(name: Str, open: Str, close: Str) -> StyleRule {
  StyleRule { name, open: text(open), close: text(close), reach: :line }
}

fn across(name: Str, open: Str, close: Str) -> StyleRule {
  StyleRule { ..in_line(name, open, close), reach: :any_line }
}

// Gives every sample language the styles, and shows each run of them as names«bytes». Each line is
// resumed from its checkpoint.
fn styled(styles: [StyleRule], page: Str, limits: Limits = Limits {}) -> Text {
  rules = Rules.new(samples.languages.map(language => Language { ..language, styles }), limits)
  var stack = samples.top(rules), shown = "", current: StyleSet = 0
  for line in page.split_inclusive('\n') {
    stack = checkpoint.load(rules, checkpoint.save(rules, stack))
    for span in scan_line(rules, line, edit stack) {
      if span.styles != current {
        if current != 0 { shown.add("»") }
        for bit, name in rules.styles.names {
          if ((span.styles >> bit) & 1) == 1 { shown.add(name) }
        }

        if span.styles != 0 { shown.add("«") }
        current = span.styles
      }

      shown.add(line[span.start..span.end])
    }
  }

  shown + if current != 0 { "»" } else { "" }
}

const round = in_line("R", "(", ")")
const stars = across("S", "*", "*")

test "a style reaches as far as its rule says" {
  br = each("\n", "\r\n")
  expect styled([alone("A", text("@"))], "a@b") == "aA«@»b"
  expect styled([round], "a(b)c(d{br}e)") == "aR«(b)»cR«(d»{br}e)"
  expect styled([StyleRule { ..round, close: [] }], "(a)b{br}c") == "R«(a)b»{br}c"
  expect styled([stars], "a*b{br}{br}c*d*e") == "aS«*b{br}{br}c*»dS«*e»"
}

test "a delimiter counts only in code, which can be a keyword, a number or punctuation" {
  expect styled([round], `<!--(--><lua>"(\("(a"b)"--)`) == `<!--(--><lua>"(\("R«(a"b)"--)»`
  expect styled([alone("A", text("f=1"))], "<lua>if=12") == "<lua>iA«f=1»2"
  expect styled([alone("A", text("lua"))], "<lua>lua</lua>") == "<lua>A«lua»</lua>"
}

test "a delimiter that runs past the code doesn't count, but it can look there" {
  short = alone("S", text("a"))
  expect styled([alone("L", text("a<")), short], "a<!---->a<") == "S«a»<!---->L«a<»"
  expect styled([in_line("A", "(", "a<")], "(a<!---->a<b") == "A«(a<!---->a<»b"
  expect styled([alone("A", [:run("a<", 1)])], "aa<!---->aa") == "aa<!---->A«aa»"
  expect styled([alone("A", [:text("a"), :look_ahead, :text("<!")])], "aa<!--") == "aA«a»<!--"
}

test "a delimiter follows its language on case" {
  expect styled([in_line("A", "x", "y")], "XaYa<lua>Xa") == "A«XaY»a<lua>Xa"
}

test "the delimiter that starts first wins, and then the longest" {
  expect styled([alone("A", text("bcd")), alone("B", text("ab"))], "abcd") == "B«ab»cd"
  expect styled([stars, across("D", "**", "**")], "*a**b") == "S«*a»SD«**b»"
}

test "a tie goes to the closer that was opened last, and then to the first opener" {
  expect styled([in_line("A", "a", "."), in_line("B", "b", ".")], "ba.-.-") == "B«b»AB«a.»B«-.»-"
  expect styled([alone("A", text(")")), round], "())") == "R«()»A«)»"
  expect styled([round, alone("A", text("("))], "(a") == "R«(a»"
}

test "a closer ends only its own opening" {
  expect styled([round, stars], "(a*b)c*d") == "R«(a»RS«*b)»S«c*»d"
  expect styled([round], "((a)b)c)") == "R«((a)b)»c)"
  expect styled([round, across("R", "[", "]")], "([)a]b") == "R«([)a]»b"
}

test "a closer isn't seen in a deeper embed, even of the same language" {
  expect styled([round], `(a{{b)c}}d)e`) == `R«(a{{b)c}}d)»e`
}

test "a style ends before its embed's closing marker" {
  expect styled([stars], `{{*a}}{{b*c}}`) == `{{S«*a»}}{{bS«*c»}}`
  expect styled([stars], `{{{{*a{{b}}}}}}`) == `{{{{S«*a{{b}}»}}}}`
  expect styled([round, stars], "<js>(<lua>*</js>a") == "<js>R«(<lua>»RS«*»</js>a"
  expect styled([stars], "<lua>*--</lua>a") == "<lua>S«*--»</lua>a"
  expect styled([stars], `<js>*"\</js>a`) == `<js>S«*"\»</js>a`
  expect styled([stars], `<lua>'{{*a}}b'c`) == `<lua>'{{S«*a»}}b'c`
  expect styled([stars], "<ini>lua:*a\nb") == "<ini>lua:S«*a»\nb"
}

test "only a line break in its own embed's code ends a style" {
  expect styled([round], "(<!--\n-->\na") == "R«(<!--\n-->»\na"
  expect styled([round], "<lua>(\"\\\n\"\na") == "<lua>R«(\"\\\n\"»\na"
  expect styled([round], "(<lua>\n</lua>\na") == "R«(<lua>\n</lua>»\na"
}

test "the line break that ends a comment, a string or an embed is in the code around it" {
  (tag, inner) = each(("<lua>", "--"), ("<lua>", "\""), ("<ini>", " lua:"))
  expect styled([round], "{tag}({inner}a\nb") == "{tag}R«({inner}a»\nb"
}

test "an opener beyond the limit is passed over whole, unless it's for the opener alone" {
  rules = [round, in_line("D", "@@", ")"), alone("A", text("@"))]
  expect styled(rules, "(@@@)a", Limits { max_styles: 1 }) == "R«(@@»RA«@»R«)»a"
  expect styled(rules, "(a@", Limits { max_styles: 0 }) == "(aA«@»"
  expect styled(rules, `({{@@}})@@`, Limits { max_styles: 1 }) == `R«({{@@}})»D«@@»`
}

test "styles count toward no other limit, and text that's over one has none" {
  expect styled([stars, round], `*(({{a{{*` + "\n*", Limits { max_depth: 1 })
    == `S«*»SR«(({{a»{{*` + "\n*"
}
