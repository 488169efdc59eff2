// A hash of some numbers and texts. It catches mix-ups and damage, but not forgery.
//
// Fingerprints are saved, so a change to how they're worked out would strand every open plan.

import fnv

pub type Fingerprint { hash: u64 }

pub fn Fingerprint.new() -> Fingerprint { Fingerprint { hash: fnv.hash_64([]) } }

pub fn Fingerprint.add_number(edit self, number: Int) {
  @hash = fnv.hash_64(u64.wrap(number).le_bytes(), earlier: @hash)
}

// The size goes first, so that "ab" and then "c" differs from "a" and then "bc".
pub fn Fingerprint.add_text(edit self, text: Str) {
  @add_number(text.size)
  @hash = fnv.hash_64(text, earlier: @hash)
}

// It's saved as text, since many tools that handle JSON would round so large a number.
pub fn Fingerprint.hex(self) -> Text { @hash.hex(16) }
