// Fills a reading in with a sample, which gives the words on a reader's screen.
import ./catalog { Catalog, LanguageId }
import ./clues { picks }
import ./guesses { Guesses }
import ./language_tags
import ./reading { Gap, Piece, Reading }
import ./samples { Sample }
import ./syntax { Format, Placeholder }
import ./values { Value }

pub data Span { text: Text, language: LanguageId, kind: SpanKind }
pub type SpanKind = words | value | gap

// All that decides what one message prints, besides the sample. A placeholder gets the team's value
// if the sample has that, or else the sample's own, or else a guess.
pub data Filler {
  catalog: read Catalog,
  team_sample: read Sample,  // The values that stand for the team's in a sample.
  guesses: read Guesses,
}

pub fn Filler.fill(self, reading: Reading, sample: Sample) -> List<Span> {
  // The words are just those of the branches that the sample picks, each with its language.
  claim every language: LanguageId, text: Text {
    result.has(Span { text, language, kind: :words })
      == has_words(@catalog, reading.pieces, sample, language, text)
  }

  @fill_pieces(reading.pieces, sample)
}

spec fn has_words(
  catalog: Catalog,
  pieces: [Piece],
  sample: Sample,
  language: LanguageId,
  text: Str,
) -> Bool {
  any piece in pieces {
    match piece.content {
      :text(words) => words == text and piece.language == language
      :choice(choice, branches) => any at, branch in branches {
        picks(catalog, piece.language, choice, sample, at)
          and has_words(catalog, branch, sample, language, text)
      }
      :placeholder(_) | :gap(_) => false
    }
  }
}

fn Filler.fill_pieces(self, pieces: [Piece], sample: Sample) -> List<Span> {
  claim every language: LanguageId, text: Text {
    result.has(Span { text, language, kind: :words })
      == has_words(@catalog, pieces, sample, language, text)
  }

  var spans = List<Span>()
  for done, piece in pieces {
    invariant every id: LanguageId, text: Text {
      spans.has(Span { text, language: id, kind: :words })
        == has_words(@catalog, pieces[..done], sample, id, text)
    }

    language = piece.language
    match piece.content {
      :text(text) => spans.push(Span { text, language, kind: :words })
      :gap(gap) => spans.push(Span { text: gap_text(gap), language, kind: :gap })
      :placeholder(placeholder) => {
        text = @printed(placeholder, language, sample.get(placeholder.name))
        spans.push(Span { text, language, kind: :value })
      }
      :choice(choice, branches) => {
        value = sample.get(choice.name) else panic("a sample has a value for every choice")
        branch = branches[@catalog.fork(language, choice).pick(value)]
        spans.append(@fill_pieces(branch, sample))
      }
    }
  }

  spans
}

// Returns what the team gave for a name, if a sample has that. `sampled` is the sample's value for
// the name, or none if no choice looks at it, and then every sample has the team's.
pub fn Filler.team_value(self, name: Str, sampled: Value?) -> read Value? {
  if sampled != @team_sample.get(name) { return none }
  @catalog.team_values.get(name)
}

// `sampled` is the sample's value for the placeholder, if a choice looks at it.
pub fn Filler.printed(
  self,
  placeholder: Placeholder,
  language: LanguageId,
  sampled: Value?,
) -> Text {
  // The team's text is printed just as it's written, whatever the format or the language.
  claim if @catalog.team_values.get(placeholder.name) is some(:word(text))
      and sampled == @team_sample.get(placeholder.name)
      and placeholder.offset == 0 {
    result == text
  }

  tag = @catalog.tag(language)
  if @team_value(placeholder.name, sampled) is some(given) {
    return written(given, placeholder, tag)
  }

  if sampled is some(value) and value is not :unlisted {
    is_numeric = placeholder.format is :number | :percent | :money(_)
    return written(if is_numeric { value.as_number() } else { value }, placeholder, tag)
  }

  match @guesses.of(placeholder) {
    :person(text) | :date(text) | :time(text) => text
    :number(hundredths) => written_number(hundredths, placeholder.format, tag)
  }
}

pub fn gap_text(gap: Gap) -> Text {
  match gap {
    :missing(key) => "‹missing {key}›"
    :broken(key, _, _) => "‹broken {key}›"
    :circular(_) => "‹loop›"
    :too_large => "‹too large›"
  }
}

fn written(value: Value, placeholder: Placeholder, tag: Str) -> Text {
  // A text is printed as it's written, unless a # has to take an offset off its digits.
  if value is :word(text) and placeholder.offset == 0 { return text }

  hundredths = value.hundredths_after(placeholder.offset) else return value.text()
  sign = if hundredths < 0 { "-" } else { "" }
  sign + written_number(hundredths.abs(), placeholder.format, tag)
}

fn written_number(hundredths: Int, format: Format, tag: Str) -> Text {
  marks = language_tags.separators(tag)
  (whole, rest) = if format is :percent {
    (hundredths, 0)
  } else {
    (hundredths / 100, hundredths % 100)
  }

  fraction = if rest == 0 { "" } else { "{marks.decimal}{rest.zero_pad(2).trim_suffix("0")}" }
  digits = "{whole.with_commas().replace(",", marks.thousands)}{fraction}"
  match format {
    :percent => "{digits}\u{a0}%"
    :money(unit) => "{digits}\u{a0}{unit}"
    :plain | :number | :date | :time => digits
  }
}
