// Saves a stack as a few bytes, and reads it back. src/checkpoint_format.stet has their layout.

import ./description {
  BomState, Saved, SavedFrame, decode_saved, encode_saved, page_code, read_page_code, seal, unseal,
}
import ./rules { Rules }
import ./stack { Frame, OpenStyle, Stack }

// The state at the start of a line. It holds no position, beyond whether a byte order mark may come
// next. If a line's checkpoint is the same after an edit above it, so are the colors from there on.
// The bytes can be stored, and work with any Grammar that's made from the same descriptions and
// limits, until a version of this library reads those differently.
pub data Checkpoint { bytes: List<u8> }

pub data BadCheckpoint {}

BadCheckpoint is Shown {
  fn text(self) -> Text {
    "the checkpoint is damaged, or was made by another version or with other descriptions or limits"
  }
}

pub fn save(rules: Rules, stack: Stack) -> Checkpoint {
  claim if stack.fits(rules) { load(rules, result) == stack }

  write_saved(rules, Saved {
    page: page_code(stack.page_language, bom_state(rules, stack)),
    frames: stack.frames.map(save_frame),
    is_over_limit: stack.is_over_limit,
    styles: stack.styles.map(style => (style.rule, style.depth)),
  })
}

pub fn load(rules: Rules, checkpoint: Checkpoint) -> Stack fails BadCheckpoint {
  claim if succeeds { result.fits(rules) }

  saved = read_saved(rules, checkpoint) else fail BadCheckpoint {}
  (page_language, saved_bom) = read_page_code(saved.page) else fail BadCheckpoint {}
  stack = Stack.restore(
    rules,
    page_language,
    frames: saved.frames.map(frame => load_frame(rules, frame)),
    is_over_limit: saved.is_over_limit,
    styles: saved.styles.map(((rule, depth)) => OpenStyle { rule, depth }),
    is_bom_allowed: saved_bom == :may_come_next,
  ) else fail BadCheckpoint {}

  if bom_state(rules, stack) != saved_bom { fail BadCheckpoint {} }
  stack
}

fn write_saved(rules: Rules, take saved: Saved) -> Checkpoint {
  Checkpoint { bytes: seal(encode_saved(saved, has_styles(rules)), rules.fingerprint) }
}

fn read_saved(rules: Rules, checkpoint: Checkpoint) -> Saved? {
  from checkpoint

  decode_saved(try unseal(checkpoint.bytes, rules.fingerprint), has_styles(rules))
}

fn has_styles(rules: Rules) -> Bool { not rules.styles.all.is_empty() }

fn bom_state(rules: Rules, stack: Stack) -> BomState {
  if not rules.allows_bom(stack.page_language) { return :not_allowed }
  if stack.is_bom_allowed { :may_come_next } else { :too_late }
}

// A frame that fits has at most one count that isn't 0, and its region says which.
fn save_frame(frame: Frame) -> SavedFrame {
  (frame.region, frame.language, frame.marker, max(frame.inner_comments, frame.open_brackets))
}

fn load_frame(rules: Rules, saved: SavedFrame) -> Frame {
  (region, language, marker, count) = saved
  if rules.regions.get(region) is some(known) and known.brackets is not none {
    Frame { region, language, marker, open_brackets: count }
  } else {
    Frame { region, language, marker, inner_comments: count }
  }
}
