// Saves a stack as a few bytes, and reads it back.

import bytes
import crc
import ./rules { Rules }
import ./stack { Frame, OpenStyle, Stack }

// The state at the start of a line. It holds no position, beyond whether a byte order mark may come
// next. If a line's checkpoint is the same after an edit above it, so are the colors from there on.
// The bytes can be stored, and work with any Grammar that's made from the same descriptions and
// limits, until a version of this library reads those differently.
pub data Checkpoint { bytes: List<u8> }

pub data BadCheckpoint {}

BadCheckpoint is Shown {
  fn text(self) -> Text {
    "the checkpoint is damaged, or was made by another version or with other descriptions or limits"
  }
}

// A Stack's fields, as tuples, since a record is written with its fields' names.
type SavedFrame = (Size, Size, [u8], Size)
type SavedStyle = (Size, Size)
type StyledStack = (PageCode, List<SavedFrame>, Bool, List<SavedStyle>)

// A grammar with no styles saves what it did before there were any.
type SavedStack = (PageCode, List<SavedFrame>, Bool)

// The position of the page's language. One that allows a byte order mark has two negative codes
// instead, an odd one for the first line and an even one for the rest. So the other languages save
// what they did before there were marks, and no checkpoint outlives a change to that setting.
type PageCode = Int

const checksum_size = 4

pub fn save(rules: Rules, stack: Stack) -> Checkpoint {
  claim if stack.fits(rules) { load(rules, result) == stack }

  page = page_code(rules, stack)
  frames = stack.frames.map(save_frame)
  if rules.styles.all.is_empty() {
    saved: SavedStack = (page, frames, stack.is_over_limit)
    return seal(rules, bytes.encode(saved))
  }

  styles = stack.styles.map(style => (style.rule, style.depth))
  saved: StyledStack = (page, frames, stack.is_over_limit, styles)
  seal(rules, bytes.encode(saved))
}

pub fn load(rules: Rules, checkpoint: Checkpoint) -> Stack fails BadCheckpoint {
  claim if succeeds { result.fits(rules) }

  body = unseal(rules, checkpoint) else fail BadCheckpoint {}
  (page, saved, is_over_limit, saved_styles) = decode(rules, body) else fail BadCheckpoint {}
  (page_language, is_mark_allowed) = read_page_code(rules, page) else fail BadCheckpoint {}
  frames = saved.map(frame => load_frame(rules, frame))
  styles = saved_styles.map(((rule, depth)) => OpenStyle { rule, depth })
  Stack.restore(rules, page_language, frames, is_over_limit, styles, is_mark_allowed)
    else fail BadCheckpoint {}
}

// A frame that fits has at most one count that isn't 0, and its region says which.
fn save_frame(frame: Frame) -> SavedFrame {
  (frame.region, frame.language, frame.marker, max(frame.inner_comments, frame.open_brackets))
}

fn load_frame(rules: Rules, saved: SavedFrame) -> Frame {
  (region, language, marker, count) = saved
  if rules.regions.get(region) is some(known) and known.brackets is not none {
    Frame { region, language, marker, open_brackets: count }
  } else {
    Frame { region, language, marker, inner_comments: count }
  }
}

fn page_code(rules: Rules, stack: Stack) -> PageCode {
  if not rules.allows_mark(stack.page_language) { return stack.page_language }
  -2 * stack.page_language - if stack.is_mark_allowed { 1 } else { 2 }
}

// Returns the page's language, and whether a byte order mark may come next.
fn read_page_code(rules: Rules, code: PageCode) -> (Size, Bool)? {
  language = try Size.of(if code < 0 { (-1 - code) / 2 } else { code })
  if rules.allows_mark(language) != (code < 0) { return none }
  (language, code < 0 and code % 2 != 0)
}

fn decode(rules: Rules, body: [u8]) -> StyledStack? {
  if not rules.styles.all.is_empty() { return bytes.try_decode<StyledStack>(body) }

  (page, frames, is_over_limit) = try bytes.try_decode<SavedStack>(body)
  (page, frames, is_over_limit, [])
}

// The checksum starts from the fingerprint, so it shows both damage and a change of descriptions.
fn seal(rules: Rules, take body: List<u8>) -> Checkpoint {
  claim unseal(rules, result) == old body[..]

  body.put_le32(crc.crc32(rules.fingerprint, body))
  Checkpoint { bytes: body }
}

fn unseal(rules: Rules, checkpoint: Checkpoint) -> [u8]? {
  from checkpoint

  body = try checkpoint.bytes.slice(0, checkpoint.bytes.size - checksum_size)
  if checkpoint.bytes.le32(body.size) == crc.crc32(rules.fingerprint, body) { body } else { none }
}
