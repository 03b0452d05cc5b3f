// Fills a reading in with a sample, which gives the words on a reader's screen.
import unicode
import ./catalog { Catalog, LanguageId }
import ./choices { Value }
import ./clues { picks }
import ./plurals
import ./reading { Gap, Piece, Reading }
import ./samples { Sample }
import ./syntax { Placeholder }

pub data Span { text: Text, language: LanguageId, kind: SpanKind }
pub type SpanKind = words | value | gap

// What decides the values that a message prints, besides the sample.
pub data StandIns {
  // The placeholders in all languages. A guess depends on a placeholder's position here, so that
  // two that were swapped look different.
  names: [Text],

  // A name that choices look at prints the team's value only when it has its value here.
  team_sample: read Sample,
}

pub fn fill(catalog: Catalog, reading: Reading, sample: Sample, stand_ins: StandIns) -> List<Span> {
  // The words are just those of the branches that the sample picks, each with its language.
  claim every language: LanguageId, text: Text {
    result.has(Span { text, language, kind: :words })
      == has_words(catalog, reading.pieces, sample, language, text)
  }

  fill_pieces(catalog, reading.pieces, sample, stand_ins)
}

spec fn has_words(
  catalog: Catalog,
  pieces: [Piece],
  sample: Sample,
  language: LanguageId,
  text: Str,
) -> Bool {
  any piece in pieces {
    match piece.content {
      :text(words) => words == text and piece.language == language
      :choice(choice, branches) => any at, branch in branches {
        picks(catalog, piece.language, choice, sample, at)
          and has_words(catalog, branch, sample, language, text)
      }
      :placeholder(_) | :gap(_) => false
    }
  }
}

fn fill_pieces(
  catalog: Catalog,
  pieces: [Piece],
  sample: Sample,
  stand_ins: StandIns,
) -> List<Span> {
  claim every language: LanguageId, text: Text {
    result.has(Span { text, language, kind: :words })
      == has_words(catalog, pieces, sample, language, text)
  }

  var spans = List<Span>()
  for done, piece in pieces {
    invariant every id: LanguageId, text: Text {
      spans.has(Span { text, language: id, kind: :words })
        == has_words(catalog, pieces[..done], sample, id, text)
    }

    language = piece.language
    match piece.content {
      :text(text) => spans.push(Span { text, language, kind: :words })
      :gap(gap) => spans.push(Span { text: gap_text(gap), language, kind: :gap })
      :placeholder(placeholder) => {
        text = printed(catalog, language, placeholder, sample.get(placeholder.name), stand_ins)
        spans.push(Span { text, language, kind: :value })
      }
      :choice(choice, branches) => {
        value = sample.get(choice.name) else panic("a sample has a value for every choice")
        branch = branches[catalog.fork(language, choice).pick(value)]
        spans.append(fill_pieces(catalog, branch, sample, stand_ins))
      }
    }
  }

  spans
}

// `sampled` is the sample's value for the placeholder, if a choice looks at it.
pub fn printed(
  catalog: Catalog,
  language: LanguageId,
  placeholder: Placeholder,
  sampled: Value?,
  stand_ins: StandIns,
) -> Text {
  // The team's text is printed just as it's written, whatever the format or the language.
  claim if catalog.team_values.get(placeholder.name) is some(:word(text))
      and sampled == stand_ins.team_sample.get(placeholder.name)
      and placeholder.offset == 0 {
    result == text
  }

  (name, tag) = (placeholder.name[..], catalog.tag(language))
  if catalog.team_values.get(name) is some(given) and sampled == stand_ins.team_sample.get(name) {
    // Digits in a text have picked a plural's branch as a count, and its # has to agree.
    return written(if placeholder.offset > 0 { given.as_number() } else { given }, placeholder, tag)
  }

  written(value_of(placeholder, sampled, stand_ins.names), placeholder, tag)
}

pub fn plain_text(spans: [Span]) -> Text { spans.map(span => span.text[..]).join("") }

pub fn gap_text(gap: Gap) -> Text {
  match gap {
    :missing(key) => "‹missing {key}›"
    :broken(key, _, _) => "‹broken {key}›"
    :circular(_) => "‹loop›"
    :too_large => "‹too large›"
  }
}

const people: List<Text> = ["Kari", "Ola", "Amina", "Piotr", "Máret", "Yusuf", "Olena", "Linh"]

// A placeholder whose name begins or ends with one of these is taken to be that kind of value.
const person_words: List<Text> = ["navn", "namn", "name"]
const date_words: List<Text> = ["dato", "date", "frist", "deadline"]

const amount_words: List<Text> = [
  "beløp", "belop", "amount", "sum", "total", "sats", "inntekt", "income",
]

const count_words: List<Text> = [
  "antall", "count", "nummer", "number", "dager", "days", "uker", "weeks",
]

// Returns the sample's value if it has one that can be printed, and otherwise a stand-in.
fn value_of(placeholder: Placeholder, sampled: Value?, names: [Text]) -> Value {
  if sampled is some(value) and value is not :unlisted {
    return if placeholder.format is :number | :percent | :money(_) {
      value.as_number()
    } else {
      value
    }
  }

  position = names.find(placeholder.name) else panic("every placeholder is among the names")
  person = Value.word(people[position % people.size])
  date = Value.word("{(position % 28 + 1).zero_pad(2)}.03.2027")
  amount = Value.number(12_450 + 1000 * position)
  count = Value.number(3 + position)
  match placeholder.format {
    :date => date
    :time => :word("{((9 + position) % 24).zero_pad(2)}:30")
    :percent => :word("{60 + position}\u{a0}%")
    :number if suggests(placeholder.name, count_words) => count
    :number | :money(_) => amount
    :plain if suggests(placeholder.name, person_words) => person
    :plain if suggests(placeholder.name, date_words) => date
    :plain if suggests(placeholder.name, amount_words) => amount
    :plain if suggests(placeholder.name, count_words) => count
    :plain => person
  }
}

fn suggests(name: Str, words: [Text]) -> Bool {
  lower = unicode.lower(name)
  words.any(word => lower.starts_with(word) or lower.ends_with(word))
}

// The marks that go between thousands, and before a fraction.
table separators(name: Str) -> (Str, Str)? {
  "en" or "so" or "sw" or "am" or "ti" or "ar" or "fa" or "ckb" => (",", ".")
  "ur" or "hi" or "pa" or "ta" or "th" or "zh" or "ja" or "ko" => (",", ".")
  "prs" or "he" or "om" or "bn" or "ne" or "my" or "fil" or "tl" => (",", ".")
  "da" or "de" or "nl" or "is" or "es" or "it" or "pt" or "ro" or "el" => (".", ",")
  "hr" or "bs" or "sr" or "tr" or "ku" or "ps" or "vi" or "id" => (".", ",")
  "sl" or "mk" or "kmr" => (".", ",")
  "pt-pt"               => norwegian_separators
  else                  => none
}

const norwegian_separators: (Str, Str) = ("\u{a0}", ",")

fn written(value: Value, placeholder: Placeholder, tag: Str) -> Text {
  (is_negative, number) = value.less(placeholder.offset) else return value.text()
  (thousands, decimal) =
    plurals.lineage(tag).filter_map(name => separators(name)).first() else norwegian_separators
  sign = if is_negative { "-" } else { "" }
  (whole, has_half) = if placeholder.format is :percent {
    (100 * number.whole + (if number.has_half { 50 } else { 0 }), false)
  } else {
    (Int(number.whole), number.has_half)
  }

  fraction = if has_half { "{decimal}5" } else { "" }
  digits = "{sign}{whole.with_commas().replace(",", thousands)}{fraction}"
  match placeholder.format {
    :percent => "{digits}\u{a0}%"
    :money(unit) => "{digits}\u{a0}{unit}"
    :plain | :number | :date | :time => digits
  }
}
