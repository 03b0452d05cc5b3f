import ./fixtures { catalog_of }
import ./reading { Reader }
import ./routes { Route }

// Returns the space of message "a", and each language's routes through it.
pub fn explore(lines: [Str]) -> (Space, List<List<Route>>) {
  catalog = catalog_of(lines)
  readings = List.filled_by(catalog.languages.size, id => Reader(catalog, id).read(catalog, "a"))
  space = Space(catalog, readings)
  (space, readings.map(reading => routes.through(space, catalog, reading)))
}

pub fn spelled(sample: Sample) -> Text { sample.map((_, value) => value.text()).join(" ") }

fn samples_of(lines: [Str]) -> List<Text> {
  (space, routes) = explore(lines)
  space.cover(routes.flat_map(own => own.map(route => route.condition))).map(spelled)
}

test "a message with no choice has one sample" { expect samples_of([`nb a=Hei {navn}`]) == [""] }

test "every language's forms are reached, through includes too" {
  lines = [
    `nb a={@b}`,
    `nb b={n, plural, one {} other {}}`,
    `pl b={n, plural, few {} many {} other {}}`,
  ]
  expect samples_of(lines) == ["1", "2", "5"]
}

test "choices that are side by side share their samples" {
  expect samples_of([`nb a={n, plural, one {} other {}} {s, select, x {} y {} other {}}`])
    == ["1 x", "1 other", "2 y"]
}

test "a nested choice is reached through the branch around it" {
  expect samples_of([`nb a={s, select, x {} other {{n, plural, one {} other {}}}}`])
    == ["x 1", "other 1", "other 2"]
}
