// Labels the code between delimiters as keywords, numbers, punctuation and text.

import ./byte_set { ByteSet }
import ./description { Language, Problem }
import ./spans { Color, Label, Painter, filled }

// Whether the byte is part of a word in every language. Counting all bytes outside ASCII keeps a
// span from ending inside a character.
pub fn is_word_byte(byte: u8) -> Bool {
  byte is 'a'..='z' | 'A'..='Z' | '0'..='9' | '_' or byte >= 128
}

pub type Vocabulary {
  word_bytes: ByteSet,
  punctuation: ByteSet,
  has_numbers: Bool,
  ignores_case: Bool,

  // These are in lower case if the language ignores case.
  keywords: Set<List<u8>> = Set(),

  // The `size_bit` of each keyword, by its first byte in lower case. It saves hashing most words.
  keyword_sizes: [u64; 256] = [0; 256],
}

pub fn Vocabulary.new(language: Language) -> Vocabulary fails Problem {
  var vocabulary = Vocabulary {
    word_bytes: ByteSet.of_ascii(language.word_chars),
    punctuation: ByteSet.of_ascii(language.punctuation),
    has_numbers: language.has_numbers,
    ignores_case: language.ignores_case,
  }

  vocabulary.word_bytes.add_all(ByteSet.of_bytes_where(is_word_byte))
  for keyword in language.keywords { vocabulary.add_keyword(keyword) }
  vocabulary
}

fn Vocabulary.add_keyword(edit self, keyword: Str) fails Problem {
  word = keyword.bytes
  if word.is_empty() or @word_bytes.run_end(word, 0) < word.size { fail :not_a_word(keyword) }

  @keyword_sizes[word[0].lower_ascii()] |= size_bit(word.size)
  if @ignores_case { @keywords.put(word.lower_ascii()) } else { @keywords.add(word) }
}

fn size_bit(size: Size) -> u64 { u64(1) << (size % 64) }

fn Vocabulary.is_keyword(self, word: [u8]) -> Bool {
  require word.size > 0

  if (@keyword_sizes[word[0].lower_ascii()] & size_bit(word.size)) == 0 { return false }
  if @ignores_case { @keywords.has(word.lower_ascii()) } else { @keywords.has(word) }
}

// Labels what the painter hasn't yet of `code`, which is a line up to its next delimiter.
pub fn Vocabulary.paint(self, code: [u8], language: Size, edit painter: Painter) {
  require painter.end <= code.size
  claim painter.end == code.size
  claim painter.coarse_colors()
    == filled((old painter).coarse_colors(), code.size, Color { label: :text, language })

  var at = painter.end
  while at < code.size {
    invariant painter.coarse_colors()
      == filled((old painter).coarse_colors(), painter.end, Color { label: :text, language })

    (end, label) = @token(code, at)

    // Most tokens are plain text, so each run of them is painted at once.
    if label != :text {
      painter.paint(at, :text, language)
      painter.paint(end, label, language)
    }

    at = end
  }

  painter.paint(code.size, :text, language)
}

// Returns the end and the label of the word, the number or the other byte at `at`.
fn Vocabulary.token(self, code: [u8], at: Size) -> (Size, Label) {
  require at < code.size
  claim at < result.0 <= code.size
  claim result.1 is :text | :keyword | :number | :punctuation

  first = code[at]
  if not @word_bytes.has(first) {
    return (at + 1, if @punctuation.has(first) { :punctuation } else { :text })
  }

  end = @word_bytes.run_end(code, at + 1)
  if @is_keyword(code[at..end]) { return (end, :keyword) }
  if not (@has_numbers and first.is_digit()) { return (end, :text) }

  has_fraction = end + 1 < code.size and code[end] == '.' and code[end + 1].is_digit()
  (if has_fraction { @word_bytes.run_end(code, end + 1) } else { end }, :number)
}
