import ./description {
  Brackets, CommentRule, EmbedRule, Language, Limits, Piece, StringRule, StyleRule,
}
import ./samples { languages }
import ./scan { scan_line }

fn sample_rules() -> Rules { Rules.new(languages, Limits {}) }

fn checkpoint_after(line: Str) -> Checkpoint {
  rules = sample_rules()
  var stack = Stack.new(0)
  _ = scan_line(rules, line, edit stack)
  save(rules, stack)
}

// Loads a checkpoint that has a good checksum, whatever it holds.
fn load_forged(rules: Rules, saved: Saved) -> Stack { load(rules, write_saved(rules, saved)) }

test "a checkpoint takes 8 bytes, and 5 and the marker for each open region" {
  expect checkpoint_after("text\n").bytes.size == 8
  expect checkpoint_after("<lua>[==[\n").bytes.size == 8 + 5 + 5 + 2
}

test "nesting a comment hardly adds to a checkpoint" {
  expect checkpoint_after("<js>" + "/* ".repeat(10_000) + "\n").bytes.size == 8 + 5 + 5 + 2
}

test "a checkpoint with a changed or a missing byte is refused" {
  rules = sample_rules()
  largest = `{{`.repeat(38) + "<lua>[" + "=".repeat(128) + "[\n"
  good = checkpoint_after(each("<lua>[==[\n", largest[..]))
  for at in 0..good.bytes.size {
    var changed = copy good
    changed.bytes[at] ^= 1
    expect load(rules, changed) fails BadCheckpoint {}
    expect load(rules, Checkpoint { bytes: good.bytes[..at] }) fails BadCheckpoint {}
  }
}

test "a checkpoint is refused once the descriptions or the limits have changed" {
  saved = checkpoint_after("<lua>\n")
  var changed = copy languages
  edit language = changed[each(0..languages.size)]
  language.ends_inside_strings = not language.ends_inside_strings

  expect load(sample_rules(), saved) succeeds
  expect load(Rules.new(changed, Limits {}), saved) fails BadCheckpoint {}
  expect load(Rules.new(languages, Limits { max_run: 9 }), saved) fails BadCheckpoint {}
}

test "a checkpoint is refused once any setting has changed" {
  open: List<Piece> = [:text("<")]
  comment = CommentRule { open }
  string = StringRule { open }
  embed_rule = EmbedRule { open, language: "a" }
  before = Language { name: "a", comments: [comment], strings: [string], embeds: [embed_rule] }
  after = each(
    Language { ..before, keywords: ["a"] },
    Language { ..before, word_chars: "-" },
    Language { ..before, punctuation: "-" },
    Language { ..before, has_numbers: true },
    Language { ..before, ignores_case: true },
    Language { ..before, ends_inside_strings: true },
    Language { ..before, ends_inside_comments: false },
    Language { ..before, styles: [StyleRule { name: "s", open, reach: :opener }] },
    Language { ..before, allows_byte_order_mark: true },
    Language { ..before, comments: [CommentRule { ..comment, close: open }] },
    Language { ..before, comments: [CommentRule { ..comment, nests: true }] },
    Language { ..before, strings: [StringRule { ..string, close: open }] },
    Language { ..before, strings: [StringRule { ..string, ends_with_line: true }] },
    Language { ..before, strings: [StringRule { ..string, escape: '-' }] },
    Language { ..before, strings: [StringRule { ..string, embeds: [embed_rule] }] },
    Language { ..before, strings: [StringRule { ..string, closes_last: true }] },
    Language { ..before, embeds: [EmbedRule { ..embed_rule, close: open }] },
    Language { ..before, embeds: [EmbedRule { ..embed_rule, ends_with_line: true }] },
    Language { ..before, embeds: [EmbedRule { ..embed_rule, closes_inner: true }] },
    Language {
      ..before,
      embeds: [EmbedRule { ..embed_rule, brackets: Brackets { open: '(', close: ')' } }],
    },
  )

  rules = Rules.new([before], Limits {})
  saved = save(rules, Stack.at_top(rules, 0))
  expect load(rules, saved) succeeds
  expect load(Rules.new([after], Limits {}), saved) fails BadCheckpoint {}
}

test "a checkpoint is refused once the styles or their limit have changed" {
  bold = StyleRule { name: "bold", open: [:text("*")], close: [:text("*")], reach: :line }
  var before = copy languages
  before[0].styles = [bold]
  saved = save(Rules.new(before, Limits {}), Stack.new(0))
  expect load(Rules.new(before, Limits {}), saved) succeeds
  expect load(Rules.new(before, Limits { max_styles: 9 }), saved) fails BadCheckpoint {}

  var after = copy before
  match each(0..4) {
    0 => after[0].styles.clear()
    1 => after[0].styles[0].reach = :any_line
    2 => after[0].styles[0].close.clear()
    else => after[1].styles = replace(edit after[0].styles, [])
  }

  expect load(Rules.new(after, Limits {}), saved) fails BadCheckpoint {}
}

test "a checkpoint that an earlier revision stored is refused" {
  rules = Rules.new([Language { name: "wiki" }], Limits {})
  stored = Checkpoint { bytes: [99, 0, 96, 0, 207, 150, 194, 201] }
  expect load(rules, stored) fails BadCheckpoint {}
}

test "a checkpoint that an earlier build of this revision stored still opens" {
  open: List<Piece> = [:line_start, :marker("~", 3), :language_name("a", 0), :through(">", "<")]
  close: List<Piece> = [:word_edge, :same_marker, :text("!"), :run(" ", 0), :line_end]
  wiki = Language { name: "wiki", embeds: [EmbedRule { open, close, language: "wiki" }] }
  stored = Checkpoint { bytes: [99, 0, 97, 100, 0, 0, 67, 126, 126, 126, 0, 0, 212, 86, 113, 121] }
  expect load(Rules.new([wiki], Limits {}), stored).frames
    == [Frame { region: 0, language: 0, marker: "~~~".bytes }]
}

// These bytes came from the last build that had no styles.
test "descriptions without styles give the checkpoints that they always did" {
  body: List<u8> = [99, 0, 99, 100, 1, 0, 64, 0, 100, 2, 1, 64, 0, 100, 7, 1, 65, 61, 1, 0]
  (limits, checksum) = each(
    (Limits {}, [u8(34), 245, 56, 72]),
    (Limits { max_styles: 1 }, [u8(34), 245, 56, 72]),
    (Limits { max_depth: 5, max_marker_bytes: 6, max_run: 7 }, [u8(212), 142, 81, 253]),
  )

  rules = Rules.new(languages, limits)
  var stack = Stack.new(0)
  _ = scan_line(rules, `{{<lua>--[=[--[=[` + "\n", edit stack)

  stored = Checkpoint { bytes: concat([body, checksum]) }
  expect save(rules, stack) == stored and load(rules, stored) == stack
}

test "a forged checkpoint can't name what isn't there, or go over the limits" {
  rules = sample_rules()
  frame: SavedFrame = (0, 0, [], 0)
  expect load_forged(rules, Saved { frames: List.filled(40, frame) }) succeeds

  long_marker = List.filled(129, u8('='))
  bad = each(
    Saved { frames: List.filled(41, frame) },
    Saved { frames: [(0, 0, long_marker, 0)] },
    Saved { page: languages.size },
    Saved { frames: [(rules.regions.size, 0, [], 0)] },
    Saved { frames: [(0, languages.size, [], 0)] },
  )

  expect load_forged(rules, bad) fails BadCheckpoint {}
  expect load(rules, Checkpoint { bytes: seal([], rules.fingerprint) }) fails BadCheckpoint {}
}

test "a forged frame that's accepted can't crash or hang a scan" {
  rules = sample_rules()
  for region in 0..rules.regions.size {
    for line in ["/*--[[\n", "*/]]-->\"'</lua></js>\n", "\n", "a\n", "~~~"] {
      var stack = load_forged(rules, Saved { frames: [(region, 1, [], 1 << 56)] })
      expect scan_line(rules, line, edit stack).last()?.end == line.size
    }
  }
}

test "open brackets hardly add to a checkpoint, and a forged count of them can't crash a scan" {
  rules = Rules.new(samples.with_literals(), Limits {})
  var stack = Stack.new(2)
  _ = scan_line(rules, "~$(" + "(".repeat(10_000) + "\n", edit stack)
  expect save(rules, stack).bytes.size == 8 + 5 + 5 + 2

  stack.set_brackets(1 << 56)
  expect scan_line(rules, "(()\n", edit stack).last()?.end == 4
}

test "a checkpoint is refused once an embed's brackets or a string's closes_last have changed" {
  var changed = samples.with_literals()
  saved = save(Rules.new(changed, Limits {}), Stack.new(0))
  match each(0..3) {
    0 => changed[2].strings[2].embeds[0].brackets = none
    1 => changed[2].strings[2].closes_last = false
    else => changed[1].strings[0].closes_last = true
  }

  expect load(Rules.new(changed, Limits {}), saved) fails BadCheckpoint {}
}

fn styled_rules() -> Rules {
  var styled = copy languages
  styled[0].styles = [
    StyleRule { name: "a", open: [:text("(")], close: [:text(")")], reach: :any_line },
  ]
  Rules.new(styled, Limits {})
}

fn styled_checkpoint(line: Str) -> Checkpoint {
  var stack = Stack.new(0)
  _ = scan_line(styled_rules(), line, edit stack)
  save(styled_rules(), stack)
}

test "styles add a byte to a checkpoint, and 3 for each that's open" {
  expect styled_checkpoint("()\n").bytes.size == 9
  expect styled_checkpoint("(".repeat(100) + "\n").bytes.size == 9 + 8 * 3
}

test "a style that has ended leaves nothing in a checkpoint" {
  expect styled_checkpoint(`(){{(}}` + "\n") == styled_checkpoint("\n")

  over_limit = `{{`.repeat(41) + "\n"
  expect styled_checkpoint("(" + over_limit) == styled_checkpoint(over_limit)
}

test "a forged checkpoint can't name a style that isn't there, or have too many" {
  rules = styled_rules()
  expect load_forged(rules, Saved { styles: List.filled(8, (0, 0)) }) succeeds
  expect load_forged(rules, Saved { styles: List.filled(9, (0, 0)) }) fails BadCheckpoint {}
  expect load_forged(rules, Saved { styles: [(1, 0)] }) fails BadCheckpoint {}
}

test "a forged style that's in no embed is gone after a line" {
  var stack = load_forged(styled_rules(), Saved { styles: [(0, 1 << 56), (0, 1)] })
  expect scan_line(styled_rules(), ")\n", edit stack).last()?.end == 2 and stack == Stack.new(0)
}

// These bytes came from the last build that knew nothing of byte order marks.
test "descriptions with styles give the checkpoints that they always did" {
  expect save(styled_rules(), Stack.new(1)).bytes == [100, 1, 96, 0, 96, 68, 178, 208, 231]

  frames: List<u8> = [100, 0, 99, 100, 1, 0, 64, 0, 100, 2, 1, 64, 0, 100, 9, 1, 65, 61, 0]
  rest: List<u8> = [0, 97, 98, 0, 1, 245, 29, 131, 16]
  expect styled_checkpoint(`{{(<lua>[=[` + "\n").bytes == frames + rest
}

// Only the language at `position` allows a byte order mark.
fn rules_with_mark(position: Size) -> Rules {
  var changed = copy languages
  changed[position].allows_byte_order_mark = true
  Rules.new(changed, Limits {})
}

test "a checkpoint says whether a byte order mark may come next, and is no larger" {
  language = each(0..languages.size)
  rules = rules_with_mark(language)
  var stack = Stack.at_top(rules, language)
  first = save(rules, stack)
  expect load(rules, first) == stack and stack.is_mark_allowed

  _ = scan_line(rules, "\n", edit stack)
  second = save(rules, stack)
  expect load(rules, second) == stack and stack == Stack.new(language)
  expect first.bytes.size == 8 and second.bytes.size == 8
}

test "a checkpoint is refused once its page's language allows the mark, or no longer does" {
  language = each(0..languages.size)
  (off, on) = (sample_rules(), rules_with_mark(language))
  expect load(on, save(off, Stack.at_top(off, language))) fails BadCheckpoint {}
  expect load(off, save(on, Stack.at_top(on, language))) fails BadCheckpoint {}
  expect load(off, save(on, Stack.new(language))) fails BadCheckpoint {}
}

test "allowing the mark in another language changes none of a page's checkpoints" {
  rules = rules_with_mark(1)
  var stack = Stack.at_top(rules, 0)
  expect save(rules, stack) == checkpoint_after("\n")

  _ = scan_line(rules, "<lua>[=[\n", edit stack)
  expect save(rules, stack) == checkpoint_after("<lua>[=[\n")
}

test "a forged checkpoint can't allow the mark in another language, or with anything open" {
  rules = rules_with_mark(0)
  expect load_forged(rules, Saved { page: -1 }) == Stack.at_top(rules, 0)
  expect load_forged(rules, Saved { page: -1, frames: [(0, 0, [], 0)] }) fails BadCheckpoint {}
  expect load_forged(rules, Saved { page: -1, is_over_limit: true }) fails BadCheckpoint {}

  code = each(-3, -4, -1 - 2 * languages.size, Int.min_value(), Int.max_value())
  expect load_forged(rules, Saved { page: code }) fails BadCheckpoint {}
}

// These bytes came from the build that first had all of these settings.
test "brackets, closes_last and byte order marks give the checkpoints that they always did" {
  var described = samples.with_literals()
  described[0].allows_byte_order_mark = true
  rules = Rules.new(described, Limits {})
  var stack = Stack.at_top(rules, 0)
  expect save(rules, stack).bytes == [99, 32, 96, 0, 4, 82, 250, 121]

  _ = scan_line(rules, "<js>~$(((/*/*\n", edit stack)
  expect save(rules, stack).bytes == [
    99, 33, 100, 100, 3, 2, 64, 0, 100, 16, 2, 64, 0, 100, 15, 2, 64, 2, 100, 12, 2, 64, 1, 0, 137,
    232, 206, 45,
  ]
}
