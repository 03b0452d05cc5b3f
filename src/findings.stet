// Which of a message's problems are open. The marks, the narrowing and the report all ask here.
import ./acceptances { Acceptance, Change }
import ./catalog { Catalog, LanguageId }
import ./comparison { Comparison }
import ./digests
import ./problems { Kind, Problem }

pub table Standing | is_open: Bool | ending: Str {
  unjudged         | true          | ""
  changed          | true          | " (changed since accepted)"
  accepted         | false         | " (accepted)"
}

pub data Finding { language: LanguageId, problem: Problem, standing: Standing }

pub fn Finding.line(self, catalog: Catalog) -> Text {
  @problem.describe(catalog) + @standing.ending
}

// A message, and the acceptances that are saved for it.
pub data Judge { catalog: read Catalog, compared: read Comparison, accepted: [Acceptance] }

// Whether an acceptance is for this very problem, message and language, and the texts as they are.
pub spec fn Judge.accepts(self, language: Int, problem: Problem) -> Bool {
  problem.kind() is not :circular | :missing | :broken and any each in @accepted {
    each.key == @compared.key
      and @catalog.languages.get(language)?.tag == each.tag
      and problem.subject() == each.subject
      and digests.of(@catalog, @compared, language) == each.digest
  }
}

// Whether these are just one reader's problems, and each is open unless it's accepted.
pub spec fn Judge.are_findings(self, language: Int, found: [Finding]) -> Bool {
  version = @compared.versions.get(language) else return false
  (every problem in version.problems {
    any finding in found { identical(finding.problem, problem) }
  })
    and every finding in found {
      finding.language == language
        and (any problem in version.problems { identical(finding.problem, problem) })
        and finding.standing.is_open != @accepts(language, finding.problem)
    }
}

// Returns one reader's problems, in the order of their kinds.
fn Judge.findings_for(self, language: LanguageId) -> List<Finding> {
  claim @are_findings(language, result)

  @compared.versions[language].problems
    .map(problem => Finding { language, problem, standing: @standing(language, problem) })
    .sorted_by(finding => Int(finding.problem.kind()))
}

// Returns each reader's problems in turn.
pub fn Judge.findings(self) -> List<List<Finding>> {
  claim result.size == @compared.versions.size
  claim every language, found in result { @are_findings(language, found) }

  List.filled_by(@compared.versions.size, language => @findings_for(language))
}

fn Judge.standing(self, language: LanguageId, problem: Problem) -> Standing {
  claim (result is :accepted) == @accepts(language, problem)

  saved = @saved_for(language, problem)
  if saved.is_empty() { return :unjudged }
  digest = digests.of(@catalog, @compared, language)
  if saved.any(each => each.digest == digest) { :accepted } else { :changed }
}

// Returns this problem's acceptances, whatever texts they were for.
fn Judge.saved_for(self, language: LanguageId, problem: Problem) -> List<Acceptance> {
  @accepted.filter(each => {
    each.key == @compared.key
      and each.tag == @catalog.tag(language)
      and problem.subject() == each.subject
  })
}

// Returns the change that accepts a problem or takes that back, or none if it can't be accepted.
pub fn Judge.toggled(self, finding: Finding) -> Change? {
  claim (result is none) == (finding.problem.kind() is :circular | :missing | :broken)

  // No other problem's acceptance is made or lost.
  claim if result is some(change) {
    every each in change.removed + change.added {
      each.key == @compared.key
        and each.tag == @catalog.tag(finding.language)
        and finding.problem.subject() == each.subject
    }
  }

  current = Acceptance {
    key: @compared.key,
    tag: @catalog.tag(finding.language),
    subject: try finding.problem.subject(),
    digest: digests.of(@catalog, @compared, finding.language),
  }

  if finding.standing is :accepted { return Change { removed: [current] } }
  Change { removed: @saved_for(finding.language, finding.problem), added: [current] }
}

// Returns the kinds that give a mark, the worst first.
pub fn open_kinds(found: [Finding]) -> List<Kind> {
  claim every kind: Kind {
    result.has(kind)
      == any finding in found { finding.standing.is_open and finding.problem.kind() == kind }
  }

  Kind.all.filter(kind => found.any(it => it.standing.is_open and it.problem.kind() == kind))
}

pub fn has_accepted(found: [Finding]) -> Bool { found.any(it => not it.standing.is_open) }

// Whether these are just the kinds of a reader's problems that aren't accepted, and say if any is.
pub spec fn Judge.are_marks(self, language: Int, kinds: [Kind], is_any_accepted: Bool) -> Bool {
  version = @compared.versions.get(language) else return false
  is_any_accepted == (any problem in version.problems { @accepts(language, problem) })
    and every kind: Kind {
      kinds.has(kind) == any problem in version.problems {
        problem.kind() == kind and not @accepts(language, problem)
      }
    }
}

pub proof fn marks_are_right(
  judge: Judge,
  language: Int,
  found: [Finding],
  kinds: [Kind],
  is_any_accepted: Bool,
) {
  require judge.are_findings(language, found)
  require is_any_accepted == any finding in found { not finding.standing.is_open }
  require every kind: Kind {
    kinds.has(kind)
      == any finding in found { finding.standing.is_open and finding.problem.kind() == kind }
  }

  claim judge.are_marks(language, kinds, is_any_accepted)
}
