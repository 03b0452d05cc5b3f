// A message's problems in all its languages.
import ./catalog { LanguageId }
import ./comparison { Comparison }
import ./problems { Problem }

pub data Finding { language: LanguageId, problem: Problem }

// They're in the order of their languages, and then of their kinds.
pub fn all_in(compared: Comparison) -> List<Finding> {
  var found = List<Finding>()
  for language, version in compared.versions {
    for problem in version.problems { found.push(Finding { language, problem }) }
  }

  found.sorted_by(finding => (finding.language, Int(finding.problem.kind())))
}
