// A few bits that say which bytes, and which pairs of neighbors, a text may have. They rule out
// most texts without reading them, but can't show that one matches.

pub type Fingerprint { bits: [u64; 8] }

pub spec fn Fingerprint.has_pair(self, first: u8, second: u8) -> Bool {
  hash = hash_of(first, second)
  @bits[hash / 64] & (u64(1) << (hash % 64)) != 0
}

// Whether this has the byte at a position of a text, and its pair with the one before it.
pub spec fn Fingerprint.has_byte_at(self, bytes: [u8], at: Int) -> Bool {
  0 <= at < bytes.size
    and @has_pair(0, bytes[at])
    and (at == 0 or @has_pair(bytes[at - 1], bytes[at]))
}

pub spec fn Fingerprint.has_all(self, other: Fingerprint) -> Bool {
  every at in 0..8 { other.bits[at] & ~@bits[at] == 0 }
}

pub fn Fingerprint.of(bytes: [u8]) -> Fingerprint {
  claim every at in 0..bytes.size { result.has_byte_at(bytes, at) }

  // It has nothing else, so it's covered by any other that has those.
  claim every other: Fingerprint {
    if every at in 0..bytes.size { other.has_byte_at(bytes, at) } { other.has_all(result) }
  }

  var fingerprint = Fingerprint { bits: [0; 8] }
  for at, byte in bytes {
    invariant every i in 0..at { fingerprint.has_byte_at(bytes, i) }

    fingerprint.add_pair(0, byte)
    if at > 0 { fingerprint.add_pair(bytes[at - 1], byte) }
  }

  fingerprint
}

fn hash_of(first: u8, second: u8) -> u32 { ((u32(first) * 256 + u32(second)) *% 0x9e37_79b1) >> 23 }

pub fn Fingerprint.add_pair(edit self, first: u8, second: u8) {
  claim @has_pair(first, second)
  claim every a: u8, b: u8 {
    if (old self).has_pair(a, b) { @has_pair(a, b) }
  }

  claim every other: Fingerprint {
    if other.has_all(old self) and other.has_pair(first, second) { other.has_all(self) }
  }

  hash = hash_of(first, second)
  spec before = @bits[hash / 64]
  @bits[hash / 64] |= u64(1) << (hash % 64)
  prove every word: u64 {
    if before & ~word == 0 and word & (u64(1) << (hash % 64)) != 0 { @bits[hash / 64] & ~word == 0 }
  }
}

pub fn Fingerprint.covers(self, other: Fingerprint) -> Bool {
  claim result == @has_all(other)

  var lacking: u64 = 0
  for at, bits in other.bits { lacking |= bits & ~@bits[at] }
  lacking == 0
}
