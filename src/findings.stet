// Which of a message's problems are open. The marks, the narrowing and the report all ask here.
import ./acceptances { Acceptance, Change }
import ./catalog { Catalog, LanguageId }
import ./comparison { Comparison }
import ./digests
import ./problems { Kind, Problem }

pub table Standing | is_open: Bool | ending: Str {
  unjudged         | true          | ""
  changed          | true          | " (changed since accepted)"
  accepted         | false         | " (accepted)"
}

pub data Finding { language: LanguageId, problem: Problem, standing: Standing }

pub fn Finding.line(self, catalog: Catalog) -> Text {
  @problem.describe(catalog) + @standing.ending
}

// A message, and the acceptances that are saved for it.
pub data Judge { catalog: read Catalog, compared: read Comparison, accepted: [Acceptance] }

// Whether an acceptance is for this very problem, message and language, and the texts as they are.
pub spec fn Judge.accepts(self, language: Int, problem: Problem) -> Bool {
  problem.kind() is not :circular | :missing | :broken and any each in @accepted {
    each.key == @compared.key
      and @catalog.languages.get(language)?.tag == each.tag
      and problem.subject() == each.subject
      and digests.of(@catalog, @compared, language) == each.digest
  }
}

// Returns one reader's problems, in the order of their kinds.
fn Judge.findings_for(self, language: LanguageId) -> List<Finding> {
  @compared.versions[language].problems
    .map(problem => Finding { language, problem, standing: @standing(language, problem) })
    .sorted_by(finding => Int(finding.problem.kind()))
}

// Returns each reader's problems in turn.
pub fn Judge.findings(self) -> List<List<Finding>> {
  List.filled_by(@compared.versions.size, language => @findings_for(language))
}

fn Judge.standing(self, language: LanguageId, problem: Problem) -> Standing {
  saved = @saved_for(language, problem)
  if saved.is_empty() { return :unjudged }
  digest = digests.of(@catalog, @compared, language)
  if saved.any(each => each.digest == digest) { :accepted } else { :changed }
}

// Returns this problem's acceptances, whatever texts they were for.
fn Judge.saved_for(self, language: LanguageId, problem: Problem) -> List<Acceptance> {
  @accepted.filter(each => {
    each.key == @compared.key
      and each.tag == @catalog.tag(language)
      and problem.subject() == each.subject
  })
}

// Returns the change that accepts a problem or takes that back, or none if it can't be accepted.
pub fn Judge.toggled(self, finding: Finding) -> Change? {
  current = Acceptance {
    key: @compared.key,
    tag: @catalog.tag(finding.language),
    subject: try finding.problem.subject(),
    digest: digests.of(@catalog, @compared, finding.language),
  }

  if finding.standing is :accepted { return Change { removed: [current] } }
  Change { removed: @saved_for(finding.language, finding.problem), added: [current] }
}

// Returns the kinds that give a mark, the worst first.
pub fn open_kinds(found: [Finding]) -> List<Kind> {
  Kind.all.filter(kind => found.any(it => it.standing.is_open and it.problem.kind() == kind))
}
