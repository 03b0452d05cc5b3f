// What was typed into the search box, made ready to be matched a byte at a time.
import text_search
import ./fingerprints { Fingerprint }

// Removes what a search ignores: case, accents, hints on where to break a line, and the kind and
// number of spaces. A space at either end is kept, since it may separate this from the words around
// it.
pub fn simplified(text: Str) -> Text {
  var simple = ""
  for char in text_search.fold(text).chars {
    if char is '\u{200b}' | '\u{2060}' | '\u{feff}' { continue }  // `fold` drops soft hyphens.
    if not char.is_space() {
      simple.push_char(char)
    } else if not simple.ends_with(" ") {
      simple.push(' ')
    }
  }

  simple
}

// The matches that are under way, as in the Shift-And algorithm. Bit n is set if what was just read
// can end with the first n bytes of a section.
pub type Progress = u64

// A long query is cut into sections, so that the progress through each fits in one number.
pub const section_size = 63

pub type Query {
  pub readonly text: Text,
  pub readonly fingerprint: Fingerprint,
  pub readonly sections: List<Section>,
}
  claim @fingerprint == Fingerprint.of(@text.bytes)
  claim @sections.size == @text.size.ceil_div(section_size)
  claim every at, section in @sections { section.is_for(@text.bytes, at * section_size) }

pub type Section {
  reaches: [Progress; 256],  // For each byte, the bits that it can move a match on to.
  keeps: [Progress; 256],    // For each byte, the bits that it leaves as they are.
  complete: Progress,
  pub readonly start: Progress,
}

pub spec fn has_bit(progress: Progress, n: Int) -> Bool { 0 <= n < 64 and (progress >> n) & 1 == 1 }

// Whether this is the section of `text` that begins at `offset`.
pub spec fn Section.is_for(self, text: [u8], offset: Int) -> Bool {
  size = min(text.size - offset, section_size)
  0 <= offset < text.size
    and @complete == Progress(1) << size
    and @start == (if offset == 0 { 1 } else { 0 })
    and every n in 0..64, byte: u8 {
      is_reached = 1 <= n <= size and text[offset + n - 1] == byte
      has_bit(@reaches[byte], n) == is_reached
        and has_bit(@keeps[byte], n) == ((n == 0 and offset == 0) or (is_reached and byte == ' '))
    }
}

pub fn Query.new(typed: Str) -> Query {
  claim result.text == simplified(typed).trim()

  text = copy simplified(typed).trim()
  var sections = List<Section>()
  for at in 0..text.size.ceil_div(section_size) {
    invariant sections.size == at
      and every i, section in sections { section.is_for(text.bytes, i * section_size) }

    sections.push(Section(text.bytes, at * section_size))
  }

  Query { fingerprint: Fingerprint.of(text.bytes), text, sections }
}

fn Section.new(text: [u8], offset: Size) -> Section {
  require offset < text.size
  claim result.is_for(text, offset)

  bytes = text[offset..min(offset + section_size, text.size)]
  var reaches = [Progress(0); 256]
  for at, byte in bytes {
    invariant every n in 0..64, each: u8 {
      has_bit(reaches[each], n) == (1 <= n <= at and bytes[n - 1] == each)
    }

    reaches[byte] |= Progress(2) << at
  }

  // The first section can begin anywhere, and several spaces count as one.
  start: Progress = if offset == 0 { 1 } else { 0 }
  var keeps = [start; 256]
  keeps[' '] |= reaches[' ']
  Section { reaches, keeps, complete: Progress(1) << bytes.size, start }
}

pub fn Section.after(self, progress: Progress, byte: u8) -> Progress {
  ((progress <<% 1) & @reaches[byte]) | (progress & @keeps[byte])
}

pub fn Section.is_complete(self, progress: Progress) -> Bool { progress & @complete != 0 }

// A match moves on by the query's next byte, and stays as it is through repeated spaces.
pub proof fn Section.moves_on(self, text: [u8], offset: Int, progress: Progress, byte: u8) {
  require @is_for(text, offset)
  claim every n in 0..64 {
    is_next = 1 <= n <= text.size - offset and text[offset + n - 1] == byte
    has_bit(@after(progress, byte), n)
      == ((has_bit(progress, n - 1) and is_next)
        or (has_bit(progress, n) and (offset + n == 0 or (is_next and byte == ' '))))
  }

  claim @is_complete(@after(progress, byte))
    == has_bit(@after(progress, byte), min(text.size - offset, section_size))
}

pub proof fn bit_of_either(a: Progress, b: Progress, n: Int) {
  about has_bit(a | b, n)
  claim has_bit(a | b, n) == (has_bit(a, n) or has_bit(b, n))
}

pub proof fn bit_of_both(a: Progress, b: Progress, n: Int) {
  about has_bit(a & b, n)
  claim has_bit(a & b, n) == (has_bit(a, n) and has_bit(b, n))
}
