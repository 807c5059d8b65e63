// Rules out that a text has any of some rare characters, without decoding it. A loop over a name's
// characters is several times slower, since the processor can't guess their sizes.

// For each first byte, a bit for each second byte that makes it the start of such a character.
pub type Sieve { seconds: [u64; 256] }

// Only the characters below U+10000 are tried.
pub fn Sieve.new(is_rare: fn(Char) -> Bool) -> Sieve {
  var seconds = [u64(0); 256]
  for code in 0..0x1_0000 {
    char = Char.of(u32(code)) else continue
    if not is_rare(char) { continue }
    text = "{char}"
    seconds[text[0]] |= if text.size == 1 { ~u64(0) } else { u64(1) << (text[1] & 63) }
  }

  Sieve { seconds }
}

// It's also true of a text with another character that starts with the same two bytes.
pub inline fn Sieve.catches(self, text: Str) -> Bool {
  var caught: u64 = 0, next: u8 = 0
  for byte in reverse text.bytes {
    caught |= @seconds[byte] >> (next & 63)
    next = byte
  }

  caught & 1 == 1
}
