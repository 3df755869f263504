// What the caller says about each language, and what can be wrong with that. Before you add,
// rename or move a field here, read src/checkpoint_format.stet, since stored checkpoints depend on
// them.

part checkpoint_format

import bytes
import crc
import json { Json }

pub data Language {
  name: Text,

  // Each is one word. A word is made of letters, digits, `_`, anything outside ASCII, and the
  // `word_chars`.
  keywords: List<Text> = [],

  // More ASCII characters that can be part of a word, such as "-" for CSS.
  word_chars: Text = "",

  // The ASCII characters that are labeled as punctuation.
  punctuation: Text = "",

  // Whether a word that begins with a digit is labeled as a number.
  has_numbers: Bool = false,

  // Whether the case of ASCII letters is ignored in keywords, escapes and every piece of a
  // delimiter but `same_marker`.
  ignores_case: Bool = false,

  // Where several of these could open, the longest opener wins. A tie goes to the first comment,
  // then the first string, and then the first embed.
  comments: List<CommentRule> = [],
  strings: List<StringRule> = [],
  embeds: List<EmbedRule> = [],

  // Whether this language's closing marker ends it even inside a string, as `</script>` does.
  ends_inside_strings: Bool = false,

  // The same for comments.
  ends_inside_comments: Bool = true,

  // These are laid over the colors, and never change them. Where several could open or close, the
  // longest delimiter wins. A tie goes to the closer that was opened last, and then the first rule.
  styles: List<StyleRule> = [],

  // Whether a page in this language may begin with a byte order mark, the bytes EF BB BF. That mark
  // is text with no style, and the first line is read as though it started just after it. This has
  // no effect where the language is embedded.
  allows_byte_order_mark: Bool = false,
}

// A comment with no `close` ends with its line.
pub data CommentRule {
  open: List<Piece>,
  close: List<Piece> = [],

  // Whether each `open` inside the comment needs a `close` of its own, if it has the same marker.
  nests: Bool = false,
}

// A string with no `close` ends with its line.
pub data StringRule {
  open: List<Piece>,
  close: List<Piece> = [],

  // Whether it also ends with its line if it has a `close`. An escaped line break continues it.
  ends_with_line: Bool = false,

  // This takes the meaning from the next character.
  escape: Char? = none,

  // The languages that can be embedded in the string, as with `${` in JavaScript.
  embeds: List<EmbedRule> = [],

  // Whether its closer gives way to that of a language which can end at the same place, as a
  // backtick does to a closing fence. Otherwise the string's closer wins.
  closes_last: Bool = false,
}

// A part of the page that's in another language. One with no `close` ends with its line.
pub data EmbedRule {
  open: List<Piece>,
  close: List<Piece> = [],

  // The embedded language, unless `open` has a `language_name` that matches a known one.
  language: Text,

  // Whether it also ends with its line if it has a `close`.
  ends_with_line: Bool = false,

  // Whether its end also ends the languages that are still open inside it. That suits a tag or a
  // fence, and not a bracket such as `}}`, which an inner language may use for something else.
  closes_inner: Bool = false,

  // Brackets that pair up in the embed's own code, as braces do in JavaScript's `${…}`. With these,
  // it can only end itself in that code, and outside every pair. So it never does in a string, a
  // comment or another embed, whatever `closes_inner` and its language say.
  brackets: Brackets? = none,
}

// These stay code, and count toward no limit. One that's part of a string's, a comment's or an
// embed's delimiter pairs with nothing.
pub data Brackets { open: Char, close: Char }

// A style, such as bold, which covers its opener, its closer and all that's between them. Those
// count only in the language's own code, and can't have a `marker` or a `language_name`.
pub data StyleRule {
  // Rules with exactly the same name share a style, even across languages.
  name: Text,
  open: List<Piece>,
  close: List<Piece> = [],
  reach: Reach,
}

// How far a style goes. It also ends with the embed where it opened, before that closing marker.
pub type Reach =
  // The opener alone. The rule can't have a `close`.
  | opener
  // To the `close`, if there is one, or else up to the first line break in its own embed's code.
  | line
  // To the `close`, on any line. The rule has to have one.
  | any_line

// How many different names a grammar's styles can have. Each is one bit of a span's `styles`.
pub const max_style_names = 32

// These keep checkpoints small and highlighting fast, whatever a page's author writes. From the
// opener that would go over `max_depth` or `max_marker_bytes`, a page is labeled `over_limit`.
// None can be over 2^56, and raising any of them lets a hostile page take longer.
pub data Limits {
  // How many languages, strings and comments can be open at once, inside the page's own language.
  // A comment counts once, however deeply it nests.
  max_depth: Size = 40,

  // The total size of the authors' markers that are open at once.
  max_marker_bytes: Size = 128,

  // The most bytes in one run of a delimiter, or that `through` or `attribute` passes over. Text
  // that needs more isn't a delimiter there. But where an opener begins with its marker, the last
  // `max_run` bytes of a longer run are taken for one. `not_through` looks just as far.
  max_run: Size = 256,

  // How many styles can be open at once. An opener beyond that is passed over, and opens nothing.
  // A rule for the opener alone always applies.
  max_styles: Size = 8,
}

// A delimiter is a list of pieces that match one after another, within one line. A piece takes as
// much as it can, and gives nothing back. `chars` lists ASCII characters.
pub type Piece =
  | text(Text)
  // A run of any of the `chars`.
  | run(chars: Text, at_least: Size)
  // In an opener, a run that the author chooses and the closer has to repeat, as a heredoc's name.
  | marker(chars: Text, at_least: Size)
  // In a closer, exactly what the opener's `marker` matched. That can be part of a longer marker,
  // unless the pieces on both sides rule it out, as `line_start` and `line_end` do.
  | same_marker
  // In an embed's opener, a run that names the embedded language.
  | language_name(chars: Text, at_least: Size)
  // Everything up to and including the first `text`, if none of `not_past` comes before that.
  | through(text: Text, not_past: Text)
  | line_start
  | line_end
  // Anywhere but between two letters, digits, underscores or characters outside ASCII.
  | word_edge
  // Anywhere that `text` wouldn't match. It takes no text.
  | not_before(Text)
  // Anywhere that `through` wouldn't match. It takes no text.
  | not_through(text: Text, not_past: Text)
  // The delimiter ends here. The pieces after this have to match too, but what they match keeps
  // its own colors, and can begin another delimiter. They can't be a `marker` or a `language_name`.
  | look_ahead
  // A run of anything but these characters, which may be empty. It stops at the end of the line.
  | up_to(Text)
  // Just before one of these characters, or at the end of the line. It takes no text.
  | before_or_end(Text)
  // Like `through`, but for the first `name` that has a blank before it, and any blanks and `=`
  // after it. It takes those too. A blank is a space or a tab, and quotes hide nothing.
  | attribute(name: Text, not_past: Text)

// `language` is the name in the description that's wrong.
pub data BadDescription { language: Text, problem: Problem }

BadDescription is Shown {
  fn text(self) -> Text { "in the description of {@language}, {@problem}" }
}

pub type Problem =
  | repeated_name
  | unknown_language(Text)
  | not_a_word(Text)
  | not_ascii(Text)
  | empty_delimiter
  | line_break_in_delimiter
  | misplaced_piece(Piece)
  | empty_style_name
  // This and the next two have the style's name.
  | too_many_style_names(Text)
  | unused_closer(Text)
  | missing_closer(Text)

Problem is Shown {
  fn text(self) -> Text {
    match self {
      :repeated_name => "the name is already taken"
      :unknown_language(name) => "the embedded language {name} has no description"
      :not_a_word(keyword) => "the keyword \"{keyword}\" isn't one word"
      :not_ascii(chars) => "the set \"{chars}\" has a character outside ASCII"
      :empty_delimiter => "a delimiter could match no text at all"
      :line_break_in_delimiter => "a delimiter has a line break, but can only match within a line"
      :misplaced_piece(piece) => "a delimiter has the piece {piece} where it has no meaning"
      :empty_style_name => "a style has no name"
      :too_many_style_names(name) =>
        "the style {name} is one more than the {max_style_names} allowed"
      :unused_closer(name) => "the style {name} covers only its opener, but has a closer"
      :missing_closer(name) => "the style {name} reaches across lines, but has no closer"
    }
  }
}
