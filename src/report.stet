// The open problems as lines of text, for translators and builds.
import ./acceptances { Acceptances }
import ./catalog { Catalog, LanguageId }
import ./comparison { Audience, Comparison }
import ./findings { Finding, Judge }

// Adds a line for each open problem in one language, or with none, in any. Returns whether one of
// them was serious.
pub fn write<E>(
  audience: Audience,
  acceptances: Acceptances,
  language: LanguageId?,
  add: fn([u8]) fails E,
) -> Bool {
  var is_serious = false
  for key in audience.catalog.keys() {
    (compared, accepted) = (audience.compare(key), acceptances.of(key))
    for finding in reported(Judge { catalog: audience.catalog, compared, accepted }, language) {
      add(line_for(audience.catalog, compared, finding))
      if finding.problem.kind().is_serious { is_serious = true }
    }
  }

  is_serious
}

fn reported(judge: Judge, language: LanguageId?) -> List<Finding> {
  claim every finding in result {
    (language is none or language == finding.language)
      and not judge.accepts(finding.language, finding.problem)
      and judge.compared.versions.get(finding.language) is some(version)
      and any problem in version.problems { identical(finding.problem, problem) }
  }

  claim every id, version in judge.compared.versions, problem in version.problems {
    if (language is none or language == id) and not judge.accepts(id, problem) {
      any finding in result {
        finding.language == id and identical(finding.problem, problem)
      }
    }
  }

  judge.findings()
    .flat_map(own => own)
    .filter(
      finding => finding.standing.is_open and (language is none or language == finding.language)
    )
}

fn line_for(catalog: Catalog, compared: Comparison, finding: Finding) -> Text {
  original = if compared.original is some(id) { catalog.written(id, compared.key) } else { none }
  fields = [
    on_one_line(compared.key),
    catalog.tag(finding.language),
    finding.problem.kind().mark,
    on_one_line(finding.line(catalog)),
    on_one_line(original else ""),
    on_one_line(catalog.written(finding.language, compared.key) else ""),
  ]
  fields.join("\t") + "\n"
}

fn on_one_line(text: Str) -> Text {
  var line = ""
  for char in text.replace("\r\n", "\n").chars {
    is_break = char is '\t'..='\r' | '\u{85}' | '\u{2028}' | '\u{2029}'
    line.push_char(if is_break { ' ' } else { char })
  }

  line
}
