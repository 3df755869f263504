// What the caller says about each language, and what can be wrong with that.

pub data Language {
  name: Text,

  // Each is one word. A word is made of letters, digits, `_`, anything outside ASCII, and the
  // `word_chars`.
  keywords: List<Text> = [],

  // More ASCII characters that can be part of a word, such as "-" for CSS.
  word_chars: Text = "",

  // The ASCII characters that are labeled as punctuation.
  punctuation: Text = "",

  // Whether a word that begins with a digit is labeled as a number.
  has_numbers: Bool = false,

  // Whether the case of ASCII letters is ignored in keywords and delimiters.
  ignores_case: Bool = false,
}

// A delimiter is a list of pieces that match one after another, within one line. A piece takes as
// much as it can, and gives nothing back. `chars` lists ASCII characters.
pub type Piece =
  | text(Text)
  // A run of any of the `chars`.
  | run(chars: Text, at_least: Size)
  // In an opener, a run that the author chooses and the closer has to repeat, as a heredoc's name.
  | marker(chars: Text, at_least: Size)
  // In a closer, exactly what the opener's `marker` matched.
  | same_marker
  // In an embed's opener, a run that names the embedded language.
  | language_name(chars: Text, at_least: Size)
  // Everything up to and including the first `text`, if none of `not_past` comes before that.
  | through(text: Text, not_past: Text)
  | line_start
  | line_end
  // Anywhere but between two letters, digits, underscores or characters outside ASCII.
  | word_edge

pub type Problem =
  | not_a_word(Text)
  | not_ascii(Text)
  | empty_delimiter
  | line_break_in_delimiter
  | misplaced_piece(Piece)

Problem is Shown {
  fn text(self) -> Text {
    match self {
      :not_a_word(keyword) => "the keyword \"{keyword}\" isn't one word"
      :not_ascii(chars) => "the set \"{chars}\" has a character outside ASCII"
      :empty_delimiter => "a delimiter could match no text at all"
      :line_break_in_delimiter => "a delimiter has a line break, but can only match within a line"
      :misplaced_piece(piece) => "a delimiter has the piece {piece} where it has no meaning"
    }
  }
}
