// Saves a stack as a few bytes, and reads it back.

import bytes
import crc
import ./rules { Rules }
import ./stack { Frame, Stack }

// The state at the start of a line. It holds no position, so if a line's checkpoint is the same
// after an edit above it, so are the colors from there on. The bytes can be stored, and work with
// any Grammar that's made from the same descriptions and limits, until a version of this library
// reads those differently.
pub data Checkpoint { bytes: List<u8> }

pub data BadCheckpoint {}

BadCheckpoint is Shown {
  fn text(self) -> Text {
    "the checkpoint is damaged, or was made by another version or with other descriptions or limits"
  }
}

// A Stack's fields, as tuples, since a record is written with its fields' names.
type SavedFrame = (Size, Size, List<u8>, Size)
type SavedStack = (Size, List<SavedFrame>, Bool)

const checksum_size = 4

pub fn save(rules: Rules, stack: Stack) -> Checkpoint {
  claim if stack.fits(rules) { load(rules, result) == stack }

  frames = stack.frames.map(frame => (frame.region, frame.language, frame.marker, frame.nesting))
  saved: SavedStack = (stack.page_language, frames, stack.is_over_limit)
  seal(rules, bytes.encode(saved))
}

pub fn load(rules: Rules, checkpoint: Checkpoint) -> Stack fails BadCheckpoint {
  claim if succeeds { result.fits(rules) }

  body = unseal(rules, checkpoint) else fail BadCheckpoint {}
  (page_language, saved, is_over_limit) = bytes.try_decode<SavedStack>(body)
    else fail BadCheckpoint {}
  frames =
    saved.map(((region, language, marker, nesting)) => Frame { region, language, marker, nesting })
  Stack.restore(rules, page_language, frames, is_over_limit) else fail BadCheckpoint {}
}

// The checksum starts from the fingerprint, so it shows both damage and a change of descriptions.
fn seal(rules: Rules, take body: List<u8>) -> Checkpoint {
  claim unseal(rules, result) == old body[..]

  body.put_le32(crc.crc32(rules.fingerprint, body))
  Checkpoint { bytes: body }
}

fn unseal(rules: Rules, checkpoint: Checkpoint) -> [u8]? {
  from checkpoint

  body = try checkpoint.bytes.slice(0, checkpoint.bytes.size - checksum_size)
  if checkpoint.bytes.le32(body.size) == crc.crc32(rules.fingerprint, body) { body } else { none }
}
