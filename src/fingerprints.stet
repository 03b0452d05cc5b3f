// A few bits that say which bytes, and which pairs of neighbors, a text may have. They rule out
// most texts without reading them, but can't show that one matches.

pub type Fingerprint { bits: [u64; 8] }

pub fn Fingerprint.of(bytes: [u8]) -> Fingerprint {
  var fingerprint = Fingerprint { bits: [0; 8] }
  for at, byte in bytes {
    fingerprint.add_pair(0, byte)
    if at > 0 { fingerprint.add_pair(bytes[at - 1], byte) }
  }

  fingerprint
}

pub fn Fingerprint.add_pair(edit self, first: u8, second: u8) {
  hash = ((u32(first) * 256 + u32(second)) *% 0x9e37_79b1) >> 23
  @bits[hash / 64] |= u64(1) << (hash % 64)
}

pub fn Fingerprint.covers(self, other: Fingerprint) -> Bool {
  var lacking: u64 = 0
  for at, bits in other.bits { lacking |= bits & ~@bits[at] }
  lacking == 0
}
