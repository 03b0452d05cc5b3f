// Works out when a reader gets each branch of a message, and which values they then learn.
import ./catalog { Catalog, LanguageId }
import ./clues { Clue, picks }
import ./conditions { Condition }
import ./reading { Piece, Reading }
import ./samples { Sample, Space, is_among }
import ./syntax { Choice }
import ./values { Value }

// A branch, or the top level of a message, and when a reader gets it.
pub data Route {
  condition: Condition,
  printed: List<Text>,   // The placeholders that are directly in it.
  deciding: List<Text>,  // The names that the choices directly in it look at.
  implied: Text?,        // A name whose value the reader can tell from getting this branch.
}

// Whether a reader who gets this branch learns the value of `name`.
pub fn Route.conveys(self, name: Str) -> Bool { @printed.has(name) or @implied == name }

// Whether this branch prints `name`, or goes on to pick another by it.
pub fn Route.uses(self, name: Str) -> Bool { @printed.has(name) or @deciding.has(name) }

pub spec fn have_clue(routes: [Route], clue: Clue) -> Bool {
  any route in routes {
    route.condition.admits(clue.sample) and match clue.way {
      :printed => route.printed.has(clue.name)
      :deciding => route.deciding.has(clue.name)
      :told => route.implied == clue.name
    }
  }
}

// Whether these routes have just the clues that the reading has, for every sample of these values.
pub spec fn are_routes_of(
  routes: [Route],
  catalog: Catalog,
  reading: Reading,
  values: Map<Text, List<Value>>,
) -> Bool {
  every clue: Clue {
    if is_among(clue.sample, values) {
      have_clue(routes, clue) == clue.is_in(catalog, reading.pieces)
    }
  }
}

// Returns a route for the top level, and one for each branch that can be reached, without repeats.
pub fn through(space: Space, catalog: Catalog, reading: Reading) -> List<Route> {
  claim are_routes_of(result, catalog, reading, space.values)

  routes_under(space, catalog, reading.pieces, Condition {}, none)
}

fn routes_under(
  space: Space,
  catalog: Catalog,
  pieces: [Piece],
  condition: Condition,
  implied: Str?,
) -> List<Route> {
  claim every clue: Clue {
    if is_among(clue.sample, space.values) {
      have_clue(result, clue)
        == (condition.admits(clue.sample)
          and (is_implied(clue, implied) or clue.is_in(catalog, pieces)))
    }
  }

  var routes: List<Route> = [Route { condition, printed: [], deciding: [], implied }]
  for piece in pieces {
    if piece.content is :placeholder(placeholder) {
      _ = routes[0].printed.push_unique(placeholder.name)
    }

    if piece.content is :choice(choice, branches) {
      _ = routes[0].deciding.push_unique(choice.name)
      add_routes(
        edit routes,
        routes_into(space, catalog, piece.language, choice, branches, condition),
      )
    }
  }

  routes
}

spec fn is_implied(clue: Clue, implied: Str?) -> Bool {
  clue.way is :told and implied is some(name) and name == clue.name
}

fn routes_into(
  space: Space,
  catalog: Catalog,
  language: LanguageId,
  choice: Choice,
  branches: [List<Piece>],
  condition: Condition,
) -> List<Route> {
  claim every clue: Clue {
    if is_among(clue.sample, space.values) {
      have_clue(result, clue)
        == (condition.admits(clue.sample) and any at, branch in branches {
          picks(catalog, language, choice, clue.sample, at)
            and (clue.is_told(catalog, language, choice, at) or clue.is_in(catalog, branch))
        })
    }
  }

  fork = catalog.fork(language, choice)
  is_telling = space.telling_branches.get(fork) else panic("the space was made from this reading")
  groups = fork.grouped(space.values_of(choice.name))
  prove every sample: Sample, at: Size {
    if is_among(sample, space.values) {
      picks(catalog, language, choice, sample, at)
        == (groups.get(at) is some(values)
          and sample.get(choice.name) is some(value)
          and values.has(value))
    }
  }

  var routes = List<Route>()
  for at, values in groups {
    invariant every clue: Clue {
      if is_among(clue.sample, space.values) {
        have_clue(routes, clue)
          == (condition.admits(clue.sample) and any i, branch in branches {
            not _rest.has(i)
              and picks(catalog, language, choice, clue.sample, i)
              and (clue.is_told(catalog, language, choice, i) or clue.is_in(catalog, branch))
          })
      }
    }

    inner = condition.limited(choice.name, values) else continue
    told: Str? = if is_telling[at] { choice.name[..] } else { none }
    routes.append(routes_under(space, catalog, branches[at], inner, told))
  }

  routes
}

fn add_routes(edit routes: List<Route>, more: [Route]) {
  claim routes.size >= (old routes).size and identical(routes[..(old routes).size], old routes)
  claim every clue: Clue {
    have_clue(routes, clue) == (have_clue(old routes, clue) or have_clue(more, clue))
  }

  for route in more { _ = routes.push_unique(route) }
}
