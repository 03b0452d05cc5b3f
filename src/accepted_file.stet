// Keeps the acceptances in accepted.txt, with a line for each and tabs between its fields.
import io
import json
import ./acceptances { Acceptance, Acceptances, Change }
import ./digests
import ./language_tags { is_tag }
import ./loading { LoadError }
import ./problems { Kind }

const byte_order_mark = "\u{feff}"

// The screen is frozen while a save waits for another program's.
const longest_wait = 5s

pub fn load(folder: Path) -> Acceptances {
  contents = io.read("{folder}/accepted.txt") catch io.Error { reason: :missing, .. } { [] }
  Acceptances(parse(contents))
}

// Makes a change to what the file holds by now, and returns the outcome.
pub fn save(folder: Path, change: Change) -> Acceptances {
  // This path refuses a link, which could lead to a message file.
  file = folder.inside("accepted.txt") else panic("it's a plain name")
  var saved = List<Acceptance>()
  io.update(file, wait: longest_wait, contents => {
    saved = change.applied_to(parse(contents else []))
    Set.of(saved.map(line_for)).keys().sorted().join("").into_bytes()
  })

  Acceptances(saved)
}

// A key can hold anything, so it's written as in JSON, but without the quotes.
fn line_for(acceptance: Acceptance) -> Text {
  quoted = json.encode(acceptance.key).replace(byte_order_mark, `\ufeff`)
  "{quoted[1..quoted.size - 1]}\t{acceptance.tag}\t{acceptance.subject}\t{acceptance.digest}\n"
}

fn parse(contents: [u8]) -> List<Acceptance> {
  var all = List<Acceptance>()
  for at, line in (contents.strip_prefix(byte_order_mark) else contents).split('\n').list() {
    if line.trim().is_empty() { continue }
    all.push(parse_line(line)
      else fail LoadError { message: "accepted.txt, line {at + 1}: this isn't an acceptance" })
  }

  all
}

fn parse_line(line: [u8]) -> Acceptance? {
  [key, tag, subject, digest] =
    (try line.utf8()).trim_suffix("\r").split('\t').list() else return none
  kind = try Kind.all.first_where(kind => kind.mark == subject.cut(' ').0)
  is_digest =
    digest.size == digests.size and digest.bytes.all(byte => byte is '0'..='9' | 'a'..='f')
  if not (is_tag(tag) and kind.can_be_accepted() and is_digest) { return none }
  Acceptance { key: try json.try_decode<Text>("\"{key}\""), tag, subject, digest }
}
