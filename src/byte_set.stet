// A set of bytes that takes one load to test. An AsciiSet won't do, since words and delimiters can
// have bytes outside ASCII.

import ./description { Problem }

pub type ByteSet { members: [Bool; 256] }

pub fn ByteSet.new() -> ByteSet { ByteSet { members: [false; 256] } }

pub fn ByteSet.of_bytes_where(is_member: fn(u8) -> Bool) -> ByteSet {
  var set = ByteSet.new()
  for byte in 0..256 { set.members[byte] = is_member(u8(byte)) }
  set
}

// Reads a set from a description. A set with half of a character in it could end a span inside one.
pub fn ByteSet.of_ascii(chars: Str) -> ByteSet fails Problem {
  if not chars.is_ascii() { fail :not_ascii(chars) }

  var set = ByteSet.new()
  for byte in chars.bytes { set.add(byte) }
  set
}

pub fn ByteSet.add(edit self, byte: u8) { @members[byte] = true }

pub fn ByteSet.add_all(edit self, other: ByteSet) {
  claim every byte: u8 { @has(byte) == ((old self).has(byte) or other.has(byte)) }

  for byte in 0..256 {
    if other.members[byte] { @members[byte] = true }
  }
}

pub fn ByteSet.has(self, byte: u8) -> Bool { @members[byte] }

pub spec fn ByteSet.has_all(self, other: ByteSet) -> Bool {
  every byte: u8 {
    if other.has(byte) { @has(byte) }
  }
}

// Returns where the run of this set's bytes that begins at `start` ends.
pub fn ByteSet.run_end(self, text: [u8], start: Size) -> Size {
  require start <= text.size
  claim start <= result <= text.size
  claim every at in start..result { @has(text[at]) }
  claim result == text.size or not @has(text[result])

  var at = start
  while at < text.size and @has(text[at]) { at += 1 }
  at
}
