import ./description {
  Brackets, CommentRule, EmbedRule, Language, Limits, Piece, StringRule, StyleRule,
}
import ./samples { code_in_literal, js_literal, languages, position, top, with_literals }
import ./scan { scan_line }

fn sample_rules() -> Rules { Rules.new(languages, Limits {}) }

// The samples, where wiki has one style.
fn styled_rules() -> Rules {
  var styled = copy languages
  styled[position("wiki")].styles = [
    StyleRule { name: "a", open: [:text("(")], close: [:text(")")], reach: :any_line },
  ]
  Rules.new(styled, Limits {})
}

// The samples, where only the named one allows a byte order mark.
fn rules_with_bom(name: Str) -> Rules {
  var changed = copy languages
  changed[position(name)].allows_byte_order_mark = true
  Rules.new(changed, Limits {})
}

// Returns the state after the first line of a page that's in the named language.
fn stack_after(line: Str, rules: Rules, name: Str = "wiki") -> Stack {
  var stack = top(rules, name)
  _ = scan_line(rules, line, edit stack)
  stack
}

fn checkpoint_after(line: Str, rules: Rules) -> Checkpoint { save(rules, stack_after(line, rules)) }

// Loads a checkpoint that has a good checksum, whatever it holds.
fn load_forged(rules: Rules, saved: Saved) -> Stack { load(rules, write_saved(rules, saved)) }

test "a checkpoint takes 8 bytes, and 5 and the marker for each open region" {
  expect checkpoint_after("text\n", sample_rules()).bytes.size == 8
  expect checkpoint_after("<lua>[==[\n", sample_rules()).bytes.size == 8 + 5 + 5 + 2
}

test "nesting a comment hardly adds to a checkpoint" {
  expect checkpoint_after("<js>" + "/* ".repeat(10_000) + "\n", sample_rules()).bytes.size
    == 8 + 5 + 5 + 2
}

test "a checkpoint with a changed or a missing byte is refused" {
  rules = sample_rules()
  largest = `{{`.repeat(38) + "<lua>[" + "=".repeat(128) + "[\n"
  good = checkpoint_after(each("<lua>[==[\n", largest[..]), rules)
  for at in 0..good.bytes.size {
    var changed = copy good
    changed.bytes[at] ^= 1
    expect load(rules, changed) fails BadCheckpoint {}
    expect load(rules, Checkpoint { bytes: good.bytes[..at] }) fails BadCheckpoint {}
  }
}

test "a checkpoint is refused once the descriptions or the limits have changed" {
  saved = checkpoint_after("<lua>\n", sample_rules())
  var changed = copy languages
  edit language = changed[each(0..languages.size)]
  language.ends_inside_strings = not language.ends_inside_strings

  expect load(sample_rules(), saved) succeeds
  expect load(Rules.new(changed, Limits {}), saved) fails BadCheckpoint {}
  expect load(Rules.new(languages, Limits { max_run: 9 }), saved) fails BadCheckpoint {}
}

test "a checkpoint is refused once any setting has changed" {
  open: List<Piece> = [:text("<")]
  comment = CommentRule { open }
  string = StringRule { open }
  embed_rule = EmbedRule { open, language: "a" }
  before = Language { name: "a", comments: [comment], strings: [string], embeds: [embed_rule] }
  after = each(
    Language { ..before, keywords: ["a"] },
    Language { ..before, word_chars: "-" },
    Language { ..before, punctuation: "-" },
    Language { ..before, has_numbers: true },
    Language { ..before, ignores_case: true },
    Language { ..before, ends_inside_strings: true },
    Language { ..before, ends_inside_comments: false },
    Language { ..before, styles: [StyleRule { name: "s", open, reach: :opener }] },
    Language { ..before, allows_byte_order_mark: true },
    Language { ..before, comments: [CommentRule { ..comment, close: open }] },
    Language { ..before, comments: [CommentRule { ..comment, nests: true }] },
    Language { ..before, strings: [StringRule { ..string, close: open }] },
    Language { ..before, strings: [StringRule { ..string, ends_with_line: true }] },
    Language { ..before, strings: [StringRule { ..string, escape: '-' }] },
    Language { ..before, strings: [StringRule { ..string, embeds: [embed_rule] }] },
    Language { ..before, strings: [StringRule { ..string, closes_last: true }] },
    Language { ..before, embeds: [EmbedRule { ..embed_rule, close: open }] },
    Language { ..before, embeds: [EmbedRule { ..embed_rule, ends_with_line: true }] },
    Language { ..before, embeds: [EmbedRule { ..embed_rule, closes_inner: true }] },
    Language {
      ..before,
      embeds: [EmbedRule { ..embed_rule, brackets: Brackets { open: '(', close: ')' } }],
    },
  )

  rules = Rules.new([before], Limits {})
  saved = save(rules, Stack.at_top(rules, 0))
  expect load(rules, saved) succeeds
  expect load(Rules.new([after], Limits {}), saved) fails BadCheckpoint {}
}

test "a checkpoint is refused once the styles or their limit have changed" {
  bold = StyleRule { name: "bold", open: [:text("*")], close: [:text("*")], reach: :line }
  wiki = position("wiki")
  var before = copy languages
  before[wiki].styles = [bold]
  rules = Rules.new(before, Limits {})
  saved = save(rules, top(rules))
  expect load(Rules.new(before, Limits {}), saved) succeeds
  expect load(Rules.new(before, Limits { max_styles: 9 }), saved) fails BadCheckpoint {}

  var after = copy before
  match each(0..4) {
    0 => after[wiki].styles.clear()
    1 => after[wiki].styles = [StyleRule { ..bold, reach: :any_line }]
    2 => after[wiki].styles = [StyleRule { ..bold, close: [] }]
    else => after[position("lua")].styles = replace(edit after[wiki].styles, [])
  }

  expect load(Rules.new(after, Limits {}), saved) fails BadCheckpoint {}
}

test "a checkpoint that an earlier revision stored is refused" {
  rules = Rules.new([Language { name: "wiki" }], Limits {})
  stored = Checkpoint { bytes: [99, 0, 96, 0, 207, 150, 194, 201] }
  expect load(rules, stored) fails BadCheckpoint {}
}

test "a checkpoint that an earlier build of this revision stored still opens" {
  open: List<Piece> = [:line_start, :marker("~", 3), :language_name("a", 0), :through(">", "<")]
  close: List<Piece> = [:word_edge, :same_marker, :text("!"), :run(" ", 0), :line_end]
  wiki = Language { name: "wiki", embeds: [EmbedRule { open, close, language: "wiki" }] }
  stored = Checkpoint { bytes: [99, 0, 97, 100, 0, 0, 67, 126, 126, 126, 0, 0, 212, 86, 113, 121] }
  expect load(Rules.new([wiki], Limits {}), stored).frames
    == [Frame { region: 0, language: 0, marker: "~~~".bytes }]
}

// These bytes came from the last build that had no styles.
test "descriptions without styles give the checkpoints that they always did" {
  body: List<u8> = [99, 0, 99, 100, 1, 0, 64, 0, 100, 2, 1, 64, 0, 100, 7, 1, 65, 61, 1, 0]
  (limits, checksum) = each(
    (Limits {}, [u8(34), 245, 56, 72]),
    (Limits { max_styles: 1 }, [u8(34), 245, 56, 72]),
    (Limits { max_depth: 5, max_marker_bytes: 6, max_run: 7 }, [u8(212), 142, 81, 253]),
  )

  rules = Rules.new(languages, limits)
  stack = stack_after(`{{<lua>--[=[--[=[` + "\n", rules)
  stored = Checkpoint { bytes: concat([body, checksum]) }
  expect save(rules, stack) == stored and load(rules, stored) == stack
}

test "a forged checkpoint can't name what isn't there, or go over the limits" {
  rules = sample_rules()
  frame: SavedFrame = (0, 0, [], 0)
  expect load_forged(rules, Saved { frames: List.filled(40, frame) }) succeeds

  long_marker = List.filled(129, u8('='))
  bad = each(
    Saved { frames: List.filled(41, frame) },
    Saved { frames: [(0, 0, long_marker, 0)] },
    Saved { page: languages.size },
    Saved { frames: [(rules.regions.size, 0, [], 0)] },
    Saved { frames: [(0, languages.size, [], 0)] },
  )

  expect load_forged(rules, bad) fails BadCheckpoint {}
  expect load(rules, Checkpoint { bytes: seal([], rules.fingerprint) }) fails BadCheckpoint {}
}

test "a forged frame that's accepted can't crash or hang a scan" {
  rules = sample_rules()
  for region in 0..rules.regions.size {
    for line in ["/*--[[\n", "*/]]-->\"'</lua></js>\n", "\n", "a\n", "~~~"] {
      var stack = load_forged(rules, Saved { frames: [(region, position("lua"), [], 1 << 56)] })
      expect scan_line(rules, line, edit stack).last()?.end == line.size
    }
  }
}

test "open brackets hardly add to a checkpoint, and a forged count of them can't crash a scan" {
  rules = Rules.new(with_literals(), Limits {})
  var stack = stack_after("~$(" + "(".repeat(10_000) + "\n", rules, "js")
  expect save(rules, stack).bytes.size == 8 + 5 + 5 + 2

  stack.set_brackets(1 << 56)
  expect scan_line(rules, "(()\n", edit stack).last()?.end == 4
}

test "a checkpoint is refused once an embed's brackets or a string's closes_last have changed" {
  rules = Rules.new(with_literals(), Limits {})
  saved = save(rules, top(rules))

  var changed = with_literals()
  match each(0..3) {
    0 => changed = with_literals(StringRule {
      ..js_literal,
      embeds: [EmbedRule { ..code_in_literal, brackets: none }],
    })
    1 => changed = with_literals(StringRule { ..js_literal, closes_last: false })
    else => {
      edit strings = changed[position("lua")].strings
      strings[each(0..strings.size)].closes_last = true
    }
  }

  expect load(Rules.new(changed, Limits {}), saved) fails BadCheckpoint {}
}

test "styles add a byte to a checkpoint, and 3 for each that's open" {
  expect checkpoint_after("()\n", styled_rules()).bytes.size == 9
  expect checkpoint_after("(".repeat(100) + "\n", styled_rules()).bytes.size == 9 + 8 * 3
}

test "a style that has ended leaves nothing in a checkpoint" {
  expect checkpoint_after(`(){{(}}` + "\n", styled_rules())
    == checkpoint_after("\n", styled_rules())

  over_limit = `{{`.repeat(41) + "\n"
  expect checkpoint_after("(" + over_limit, styled_rules())
    == checkpoint_after(over_limit, styled_rules())
}

test "a forged checkpoint can't name a style that isn't there, or have too many" {
  rules = styled_rules()
  expect load_forged(rules, Saved { styles: List.filled(8, (0, 0)) }) succeeds
  expect load_forged(rules, Saved { styles: List.filled(9, (0, 0)) }) fails BadCheckpoint {}
  expect load_forged(rules, Saved { styles: [(1, 0)] }) fails BadCheckpoint {}
}

test "a forged style that's in no embed is gone after a line" {
  var stack = load_forged(styled_rules(), Saved { styles: [(0, 1 << 56), (0, 1)] })
  expect scan_line(styled_rules(), ")\n", edit stack).last()?.end == 2
    and stack == top(styled_rules())
}

// These bytes came from the last build that knew nothing of byte order marks.
test "descriptions with styles give the checkpoints that they always did" {
  expect save(styled_rules(), top(styled_rules(), "lua")).bytes
    == [100, 1, 96, 0, 96, 68, 178, 208, 231]

  frames: List<u8> = [100, 0, 99, 100, 1, 0, 64, 0, 100, 2, 1, 64, 0, 100, 9, 1, 65, 61, 0]
  rest: List<u8> = [0, 97, 98, 0, 1, 245, 29, 131, 16]
  expect checkpoint_after(`{{(<lua>[=[` + "\n", styled_rules()).bytes == frames + rest
}

test "a checkpoint says whether a byte order mark may come next, and is no larger" {
  name = each(languages).name
  rules = rules_with_bom(name)
  var stack = top(rules, name)
  first = save(rules, stack)
  expect load(rules, first) == stack and stack.is_bom_allowed

  // After that, the state is as it would be if the language didn't allow one.
  _ = scan_line(rules, "\n", edit stack)
  second = save(rules, stack)
  expect load(rules, second) == stack and stack == top(sample_rules(), name)
  expect first.bytes.size == 8 and second.bytes.size == 8
}

test "a checkpoint is refused once its page's language allows the mark, or no longer does" {
  name = each(languages).name
  (off, on) = (sample_rules(), rules_with_bom(name))
  expect load(on, save(off, top(off, name))) fails BadCheckpoint {}
  expect load(off, save(on, top(on, name))) fails BadCheckpoint {}
  expect load(off, save(on, stack_after("\n", on, name))) fails BadCheckpoint {}
}

test "allowing the mark in another language changes none of a page's checkpoints" {
  rules = rules_with_bom("lua")
  expect save(rules, top(rules)) == checkpoint_after("\n", sample_rules())
  expect checkpoint_after("<lua>[=[\n", rules) == checkpoint_after("<lua>[=[\n", sample_rules())
}

test "a forged checkpoint can't allow the mark in another language, or with anything open" {
  rules = rules_with_bom("wiki")
  expect load_forged(rules, Saved { page: -1 }) == top(rules)
  expect load_forged(rules, Saved { page: -1, frames: [(0, 0, [], 0)] }) fails BadCheckpoint {}
  expect load_forged(rules, Saved { page: -1, is_over_limit: true }) fails BadCheckpoint {}

  code = each(-3, -4, -1 - 2 * languages.size, Int.min_value(), Int.max_value())
  expect load_forged(rules, Saved { page: code }) fails BadCheckpoint {}
}

// These bytes came from the build that first had all of these settings.
test "brackets, closes_last and byte order marks give the checkpoints that they always did" {
  var described = with_literals()
  described[position("wiki")].allows_byte_order_mark = true
  rules = Rules.new(described, Limits {})
  expect save(rules, top(rules)).bytes == [99, 32, 96, 0, 4, 82, 250, 121]
  expect checkpoint_after("<js>~$(((/*/*\n", rules).bytes == [
    99, 33, 100, 100, 3, 2, 64, 0, 100, 16, 2, 64, 0, 100, 15, 2, 64, 2, 100, 12, 2, 64, 1, 0, 137,
    232, 206, 45,
  ]
}
