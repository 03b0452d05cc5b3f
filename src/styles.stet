// The colors of languages and problems.
import colors { ColorSupport }
import extra/tui { Color, Run, Style }
import ./catalog { Catalog, LanguageId }
import ./filling { Span }
import ./problems { Kind }

pub const muted = Style { dim: true }
pub const strong = Style { bold: true }
pub const alarm = Style { color: :red, bold: true }

// Middle tones, which show on dark and light backgrounds. Red is kept for problems. The first ten
// still differ once they're reduced to sixteen colors.
const palette: List<u8> = [33, 34, 172, 170, 37, 99, 142, 126, 67, 78, 211, 94]

fn language_color(language: LanguageId) -> Color {
  // A borrowed phrase can't be taken for the reader's own words, or for a problem.
  claim result is :numbered(_) | :rgb(_, _, _)

  if palette.get(language) is some(number) { return :numbered(number) }
  :rgb(u8(60 + language * 47 % 131), u8(70 + language * 89 % 137), u8(70 + language * 61 % 149))
}

pub fn tag(catalog: Catalog, language: LanguageId) -> Run {
  claim result.style.color == language_color(language)

  Run { text: catalog.tag(language), style: Style { color: language_color(language), bold: true } }
}

pub fn kind_style(kind: Kind) -> Style {
  if kind.is_serious { alarm } else { Style {} }
}

pub fn marks(kinds: [Kind]) -> List<Run> {
  kinds.map(kind => Run { text: kind.mark, style: kind_style(kind) })
}

// Whether a run is this span in the color of its language's tag, or in none if it's the reader's.
spec fn is_painted(span: Span, reader: LanguageId, run: Run) -> Bool {
  run.text == span.text
    and (span.kind is :gap
      or run.style.color
        == if span.language == reader { :usual } else { language_color(span.language) })
}

// A reader's own words are plain, so that any color means that a phrase is borrowed. Showing its
// origin says the same without color, as in "Call [nb: oss]".
pub fn painted(
  catalog: Catalog,
  spans: [Span],
  reader: LanguageId,
  shows_origins: Bool,
) -> List<Run> {
  claim shows_origins
    or (result.size == spans.size
      and every at, span in spans { is_painted(span, reader, result[at]) })
  claim every span in spans {
    any run in result { is_painted(span, reader, run) }
  }

  var runs = List<Run>()
  for at, span in spans {
    language = span.language
    style = Style { color: if language == reader { :usual } else { language_color(language) } }
    is_bracketed = shows_origins and language != reader
    if is_bracketed and spans.get(at - 1)?.language != language {
      runs.push(Run { text: "[{catalog.tag(language)}: ", style })
    }

    runs.push(Run { text: span.text, style: span_style(span, style) })
    if is_bracketed and spans.get(at + 1)?.language != language {
      runs.push(Run { text: "]", style })
    }
  }

  runs
}

fn span_style(span: Span, words: Style) -> Style {
  match span.kind {
    :words => words
    :value => Style { ..words, underline: true }
    :gap => alarm
  }
}

test "no two of a thousand languages share a color" {
  expect Set.of(List.filled_by(1000, language => language_color(language))).size == 1000
}

// Sixteen colors leave ten, without the reds and the grays.
test "languages differ from each other and from red in what a terminal is sent" {
  (support, count) = each((ColorSupport.ansi16, 10), (ColorSupport.ansi256, 20))
  all = List.filled_by(count, language => language_color(language)) + [Color.red, :numbered(9)]
  sent = all.map(color => tui.format_runs([Run { text: "x", style: Style { color } }], support))
  expect Set.of(sent).size == all.size
}
