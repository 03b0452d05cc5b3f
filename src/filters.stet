// What the designer has narrowed the list by.
import ./catalog { LanguageId }
import ./overview { Entry }
import ./problems { Kind }
import ./queries { Query }

pub type Wanted = everything | any_problem | only(Kind) | accepted

pub data Filter {
  screen: Text? = none,
  wording: Text = "",
  problem: Wanted = :everything,
  language: LanguageId? = none,  // Whose problems count. With none, everyone's do.
}

// Says which entries are listed. It shares no test with `apply`, so that a slip can't change both.
spec fn Filter.wants(self, entry: Entry, query: Query) -> Bool {
  is_flagged = any id, kinds in entry.kinds, kind in kinds {
    (@language is none or @language == id) and (@problem is :any_problem or @problem == :only(kind))
  }

  is_accepted = any id, has_one in entry.has_accepted {
    (@language is none or @language == id) and has_one
  }

  (if @screen is some(screen) { entry.screen == screen })
    and entry.wording.matches(query)
    and (@problem is :everything or is_flagged or (@problem is :accepted and is_accepted))
}

// Returns the positions of the entries that pass every part of the filter.
pub fn Filter.apply(self, entries: [Entry]) -> List<Size> {
  claim every at in result { at < entries.size }
  claim every i in 1..result.size { result[i - 1] < result[i] }
  claim every at, entry in entries { result.has(at) == @wants(entry, Query(@wording)) }

  query = Query(@wording)
  var passed = List<Size>()
  for at, entry in entries {
    invariant every each in passed { each < at }
    invariant every i in 0..at { passed.has(i) == @wants(entries[i], query) }

    if is_on_screen(entry, @screen)
        and has_problem(entry, @problem, @language)
        and entry.wording.has(query) {
      passed.push(at)
    }
  }

  passed
}

fn is_on_screen(entry: Entry, screen: Text?) -> Bool { screen is none or screen == entry.screen }

fn has_problem(entry: Entry, wanted: Wanted, language: LanguageId?) -> Bool {
  match wanted {
    :everything => true
    :any_problem => not entry.kinds_in(language).is_empty()
    :only(kind) => entry.kinds_in(language).has(kind)
    :accepted => if language is some(id) {
      entry.has_accepted[id]
    } else {
      entry.has_accepted.has(true)
    }
  }
}
