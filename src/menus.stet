// The menus that set one part of the filter.
import ./catalog { Catalog, LanguageId }
import ./filters { Filter, Wanted }
import ./overview { Entry }
import ./problems { Kind }

pub table Topic | key: Char | title: Str {
  screen        | 's'       | "Screen"
  problem       | 'p'       | "Problem"
  language      | 'l'       | "Language"
}

pub data Menu { topic: Topic, items: List<Item>, selected: Size }

// The filter that choosing this item gives, and how many messages pass it.
pub data Item { filter: Filter, count: Size }

pub fn Menu.new(topic: Topic, current: Filter, catalog: Catalog, entries: [Entry]) -> Menu {
  offered = alternatives(topic, current, catalog, entries)

  // The items all have the same wording, and that's the slow part, so it's only searched for once.
  found = Set.of(Filter { wording: current.wording }.apply(entries))
  Menu {
    topic,
    items: offered.map(filter => Item {
      filter,
      count: Filter { ..filter, wording: "" }.apply(entries).count(at => found.has(at)),
    }),
    selected: offered.find(current) else panic("the current choice came from this menu"),
  }
}

fn alternatives(topic: Topic, current: Filter, catalog: Catalog, entries: [Entry]) -> List<Filter> {
  match topic {
    :screen => {
      screens = Set.of(entries.map(entry => copy entry.screen)).keys().sorted()
      [Filter { ..current, screen: none }] + screens.map(screen => Filter { ..current, screen })
    }
    :problem => {
      wanted = [Wanted.everything, Wanted.any_problem]
        + Kind.all.map(kind => Wanted.only(kind))
        + [Wanted.accepted]
      wanted.map(problem => Filter { ..current, problem })
    }
    :language => [Filter { ..current, language: none }]
      + List.filled_by(catalog.languages.size, id => Filter { ..current, language: LanguageId(id) })
  }
}

// Says what the filter has for this topic.
pub fn Topic.setting(self, filter: Filter, catalog: Catalog) -> Text {
  match self {
    :screen if filter.screen == "" => "(no screen)"
    :screen => filter.screen else "All"
    :problem => match filter.problem {
      :everything => "All messages"
      :any_problem => "Any problem"
      :only(kind) => "{kind.title} ({kind.mark})"
      :accepted => "Accepted"
    }
    :language => if filter.language is some(id) { catalog.tag(id) } else { "All" }
  }
}
