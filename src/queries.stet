// What was typed into the search box, made ready to be matched a byte at a time.
import text_search
import ./fingerprints { Fingerprint }

// Removes what a search ignores: case, accents, and the kind and number of spaces. A space at
// either end is kept, since it may separate this from the words around it.
pub fn simplified(text: Str) -> Text {
  var simple = ""
  for char in text_search.fold(text).chars {
    if not char.is_space() {
      simple.push_char(char)
    } else if not simple.ends_with(" ") {
      simple.push(' ')
    }
  }

  simple
}

// The matches that are under way, as in the Shift-And algorithm. Bit n is set if what was just read
// can end with the first n bytes of a section.
pub type Progress = u64

// A long query is cut into sections, so that the progress through each fits in one number.
const section_size = 63

pub type Query {
  pub readonly text: Text,
  pub readonly fingerprint: Fingerprint,
  pub readonly sections: List<Section>,
}

pub type Section {
  reaches: [Progress; 256],  // For each byte, the bits that it can move a match on to.
  keeps: [Progress; 256],    // For each byte, the bits that it leaves as they are.
  complete: Progress,
  pub readonly start: Progress,
}

pub fn Query.new(typed: Str) -> Query {
  text = copy simplified(typed).trim()
  var sections = List<Section>()
  for bytes in text.bytes.chunks(section_size) {
    sections.push(Section(bytes, is_first: sections.is_empty()))
  }

  Query { fingerprint: Fingerprint.of(text.bytes), text, sections }
}

fn Section.new(bytes: [u8], is_first: Bool) -> Section {
  var reaches = [Progress(0); 256]
  for at, byte in bytes { reaches[byte] |= Progress(2) << at }

  // The first section can begin anywhere, and several spaces count as one.
  start: Progress = if is_first { 1 } else { 0 }
  var keeps = [start; 256]
  keeps[' '] |= reaches[' ']
  Section { reaches, keeps, complete: Progress(1) << bytes.size, start }
}

pub fn Section.after(self, progress: Progress, byte: u8) -> Progress {
  ((progress <<% 1) & @reaches[byte]) | (progress & @keeps[byte])
}

pub fn Section.is_complete(self, progress: Progress) -> Bool { progress & @complete != 0 }
