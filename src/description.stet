// What the caller says about each language, and what can be wrong with that.

pub data Language {
  name: Text,

  // Each is one word. A word is made of letters, digits, `_`, anything outside ASCII, and the
  // `word_chars`.
  keywords: List<Text> = [],

  // More ASCII characters that can be part of a word, such as "-" for CSS.
  word_chars: Text = "",

  // The ASCII characters that are labeled as punctuation.
  punctuation: Text = "",

  // Whether a word that begins with a digit is labeled as a number.
  has_numbers: Bool = false,

  // Whether the case of ASCII letters is ignored in keywords and delimiters.
  ignores_case: Bool = false,
}

pub type Problem = not_a_word(Text) | not_ascii(Text)

Problem is Shown {
  fn text(self) -> Text {
    match self {
      :not_a_word(keyword) => "the keyword \"{keyword}\" isn't one word"
      :not_ascii(chars) => "the set \"{chars}\" has a character outside ASCII"
    }
  }
}
