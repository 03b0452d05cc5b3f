// Shows that a query which an outline has can only have the pairs in the outline's fingerprint.
part of outlines

spec fn Outline.is_before_mark(self, byte: u8) -> Bool {
  any at in 1..@bytes.size { @bytes[at - 1] == byte and is_mark(@bytes[at]) }
}

// Whether a reader's text may have `byte` just before the one at this position.
spec fn Outline.may_precede(self, byte: u8, at: Int) -> Bool {
  0 < at <= @bytes.size
    and (@bytes[at - 1] == byte or (is_mark(@bytes[at - 1]) and @is_before_mark(byte)))
}

// Whether each of the text's first bytes is somewhere that the one before it may precede.
spec fn Outline.has_pairs(self, text: [u8], count: Int) -> Bool {
  count <= text.size and every i in 0..count {
    any at, byte in @bytes {
      byte == text[i] and (i == 0 or @may_precede(text[i - 1], at))
    }
  }
}

// Whether a match of this many bytes could be under way at a position.
spec fn Outline.is_under_way(self, text: [u8], count: Int, at: Int) -> Bool {
  count == 0 or (count > 0 and @has_pairs(text, count) and @may_precede(text[count - 1], at))
}

spec fn Outline.are_under_way(self, text: [u8], offset: Int, progress: Progress, at: Int) -> Bool {
  every n in 0..64 {
    if has_bit(progress, n) { @is_under_way(text, offset + n, at) }
  }
}

// Whether these matches could be waiting at a mark, to go on after any other.
spec fn Outline.are_waiting(self, text: [u8], offset: Int, progress: Progress) -> Bool {
  every n in 0..64 {
    count = offset + n
    if has_bit(progress, n) and count != 0 {
      count > 0 and @has_pairs(text, count) and @is_before_mark(text[count - 1])
    }
  }
}

spec fn Outline.are_ends(self, text: [u8], count: Int, ends: [Size]) -> Bool {
  every end in ends { @is_under_way(text, count, end + 1) }
}
