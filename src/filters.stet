// What the designer has narrowed the list by.
import ./catalog { LanguageId }
import ./overview { Entry }
import ./problems { Kind }
import ./queries { Query }

pub type Wanted = everything | any_problem | only(Kind)

pub data Filter {
  screen: Text? = none,
  wording: Text = "",
  problem: Wanted = :everything,
  language: LanguageId? = none,  // Whose problems count. With none, everyone's do.
}

// Returns the positions of the entries that pass every part of the filter.
pub fn Filter.apply(self, entries: [Entry]) -> List<Size> {
  claim every at in result { at < entries.size }
  claim every i in 1..result.size { result[i - 1] < result[i] }
  claim every at, entry in entries {
    result.has(at)
      == (is_on_screen(entry, @screen)
        and has_wording(entry, Query(@wording))
        and has_problem(entry, @problem, @language))
  }

  query = Query(@wording)
  var passed = List<Size>()
  for at, entry in entries {
    if is_on_screen(entry, @screen)
        and has_problem(entry, @problem, @language)
        and has_wording(entry, query) {
      passed.push(at)
    }
  }

  passed
}

fn is_on_screen(entry: Entry, screen: Text?) -> Bool { screen is none or screen == entry.screen }

fn has_wording(entry: Entry, query: Query) -> Bool { entry.wording.has(query) }

fn has_problem(entry: Entry, wanted: Wanted, language: LanguageId?) -> Bool {
  match wanted {
    :everything => true
    :any_problem => not entry.kinds_in(language).is_empty()
    :only(kind) => entry.kinds_in(language).has(kind)
  }
}
