// All that a stored checkpoint depends on: its layout, and the fingerprint of the descriptions and
// limits that it works with. Callers keep these bytes, so they mustn't change (rule 8 of NOTES.md).
// It's a part of `description` because a type's `is Json` line has to be in the type's own module.
//
// A checkpoint is a `Saved`, written as a tuple in Stet's binary format, and then a checksum:
//
//     (page, frames, is_over_limit)            in a grammar that has no styles
//     (page, frames, is_over_limit, styles)    in any other
//     4 bytes, low first                       their CRC-32, starting from the fingerprint
//
// To add a setting and keep stored checkpoints working:
// 1. Give it a default with which every page is colored as it is today.
// 2. Keep that default out of the fingerprint. An optional that's none is left out already. Any
//    other field needs a `skip` below.
// 3. If it's skipped, add it at the end of `fingerprint` for just the grammars that use it.
//    Otherwise a checkpoint would outlive a change to it, and resume with wrong colors.
// 4. If it passes something new from line to line, save that only for those grammars too.
// 5. Add it to "a checkpoint is refused once any setting has changed", in src/checkpoint.tests.
//
// The names of a description's fields and cases, and the order of its fields, are in the
// fingerprint as well. If a test that holds stored bytes fails, mend the code and keep the bytes.

part of description

pub data Saved {
  page: PageCode = 0,
  frames: List<SavedFrame> = [],
  is_over_limit: Bool = false,
  styles: List<SavedStyle> = [],
}

// A frame's region, language, marker and count. That counts open brackets if the region has
// brackets, and otherwise inner comments. It's a tuple since a record is written with its names.
pub type SavedFrame = (Size, Size, [u8], Size)

// An open style's rule and depth.
pub type SavedStyle = (Size, Size)

// The position of the page's language, and its `BomState`, as one number.
pub type PageCode = Int

// Whether a line may begin with a byte order mark.
pub type BomState =
  // The page's language doesn't allow one.
  | not_allowed
  // It does, and this is the first line.
  | may_come_next
  // It does, and this is a later line.
  | too_late

pub table page_code(language: Size, bom_state: BomState) -> PageCode {
  _ | :not_allowed   => language
  _ | :may_come_next => -2 * language - 1
  _ | :too_late      => -2 * language - 2
}

pub fn read_page_code(code: PageCode) -> (Size, BomState)? {
  if code >= 0 { return (try Size.of(code), :not_allowed) }
  (try Size.of((-1 - code) / 2), if code % 2 != 0 { :may_come_next } else { :too_late })
}

pub fn encode_saved(take saved: Saved, has_styles: Bool) -> List<u8> {
  Saved { page, frames, is_over_limit, styles } = take saved
  if has_styles {
    bytes.encode((page, frames, is_over_limit, styles))
  } else {
    bytes.encode((page, frames, is_over_limit))
  }
}

pub fn decode_saved(body: [u8], has_styles: Bool) -> Saved? {
  if has_styles {
    (page, frames, is_over_limit, styles) =
      try bytes.try_decode<(PageCode, List<SavedFrame>, Bool, List<SavedStyle>)>(body)
    Saved { page, frames, is_over_limit, styles }
  } else {
    (page, frames, is_over_limit) = try bytes.try_decode<(PageCode, List<SavedFrame>, Bool)>(body)
    Saved { page, frames, is_over_limit }
  }
}

const checksum_size = 4

// Adds the checksum, which shows both damage and a change of descriptions.
pub fn seal(take body: List<u8>, grammar_fingerprint: u32) -> List<u8> {
  claim unseal(result, grammar_fingerprint) == old body[..]

  body.put_le32(crc.crc32(grammar_fingerprint, body))
  body
}

pub fn unseal(sealed: [u8], grammar_fingerprint: u32) -> [u8]? {
  body = try sealed.slice(0, sealed.size - checksum_size)
  if sealed.le32(body.size) == crc.crc32(grammar_fingerprint, body) { body } else { none }
}

// Every fingerprint has the JSON of the languages and the limits, with these left out.
Language is Json {
  skip styles

  // This one is in the page code instead, so it outdates only the pages in its own language.
  skip allows_byte_order_mark
}

Limits is Json { skip max_styles }
StringRule is Json { skip closes_last }

// This leaves out `brackets` for an embed that has none.
EmbedRule is Json { writes_null = false }
StyleRule is Json

// Add one whenever the same descriptions would leave something else open after a line. That
// outdates every stored checkpoint, which would otherwise resume with colors that starting from the
// top doesn't give.
const revision = 1

// A number that changes with the descriptions, their order, the limits or the revision.
pub fn fingerprint(languages: [Language], limits: Limits) -> u32 {
  var text = json.encode(languages) + json.encode(limits)
  add_styles_if_used(languages, limits, edit text)
  add_closes_last_if_used(languages, edit text)
  crc.crc32(revision, text)
}

fn add_styles_if_used(languages: [Language], limits: Limits, edit text: Text) {
  if languages.all(language => language.styles.is_empty()) { return }
  for language in languages { text.add(json.encode(language.styles)) }
  text.add_int(limits.max_styles)
}

fn add_closes_last_if_used(languages: [Language], edit text: Text) {
  settings = languages.flat_map(language => language.strings.map(rule => rule.closes_last))
  if settings.has(true) { text.add(json.encode(settings)) }
}
