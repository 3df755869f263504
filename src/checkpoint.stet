// Saves a stack as a few bytes, and reads it back.

import bytes
import crc
import ./rules { Rules }
import ./stack { Frame, OpenStyle, Stack }

// The state at the start of a line. It holds no position, so if a line's checkpoint is the same
// after an edit above it, so are the colors from there on. The bytes can be stored, and work with
// any Grammar that's made from the same descriptions and limits, until a version of this library
// reads those differently.
pub data Checkpoint { bytes: List<u8> }

pub data BadCheckpoint {}

BadCheckpoint is Shown {
  fn text(self) -> Text {
    "the checkpoint is damaged, or was made by another version or with other descriptions or limits"
  }
}

// A Stack's fields, as tuples, since a record is written with its fields' names.
type SavedFrame = (Size, Size, List<u8>, Size)
type SavedStyle = (Size, Size)
type StyledStack = (Size, List<SavedFrame>, Bool, List<SavedStyle>)

// A grammar with no styles saves what it did before there were any.
type SavedStack = (Size, List<SavedFrame>, Bool)

const checksum_size = 4

pub fn save(rules: Rules, stack: Stack) -> Checkpoint {
  claim if stack.fits(rules) { load(rules, result) == stack }

  frames = stack.frames.map(frame => (frame.region, frame.language, frame.marker, frame.nesting))
  if rules.styles.all.is_empty() {
    saved: SavedStack = (stack.page_language, frames, stack.is_over_limit)
    return seal(rules, bytes.encode(saved))
  }

  styles = stack.styles.map(style => (style.rule, style.depth))
  saved: StyledStack = (stack.page_language, frames, stack.is_over_limit, styles)
  seal(rules, bytes.encode(saved))
}

pub fn load(rules: Rules, checkpoint: Checkpoint) -> Stack fails BadCheckpoint {
  claim if succeeds { result.fits(rules) }

  body = unseal(rules, checkpoint) else fail BadCheckpoint {}
  (page_language, saved, is_over_limit, saved_styles) = decode(rules, body)
    else fail BadCheckpoint {}
  frames =
    saved.map(((region, language, marker, nesting)) => Frame { region, language, marker, nesting })
  styles = saved_styles.map(((rule, depth)) => OpenStyle { rule, depth })
  Stack.restore(rules, page_language, frames, is_over_limit, styles) else fail BadCheckpoint {}
}

fn decode(rules: Rules, body: [u8]) -> StyledStack? {
  if not rules.styles.all.is_empty() { return bytes.try_decode<StyledStack>(body) }

  (page_language, frames, is_over_limit) = try bytes.try_decode<SavedStack>(body)
  (page_language, frames, is_over_limit, [])
}

// The checksum starts from the fingerprint, so it shows both damage and a change of descriptions.
fn seal(rules: Rules, take body: List<u8>) -> Checkpoint {
  claim unseal(rules, result) == old body[..]

  body.put_le32(crc.crc32(rules.fingerprint, body))
  Checkpoint { bytes: body }
}

fn unseal(rules: Rules, checkpoint: Checkpoint) -> [u8]? {
  from checkpoint

  body = try checkpoint.bytes.slice(0, checkpoint.bytes.size - checksum_size)
  if checkpoint.bytes.le32(body.size) == crc.crc32(rules.fingerprint, body) { body } else { none }
}
