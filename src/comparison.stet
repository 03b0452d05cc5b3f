// One message in every language: what each reader gets, what's wrong with it, and samples to show.
import unicode
import ./catalog { Catalog, LanguageId }
import ./choices { Fork, Value }
import ./filling { Span }
import ./problems { Kind, Problem }
import ./reading { Reader, Reading, each_piece }
import ./samples { Condition, Route, Sample, Space }

pub data Comparison {
  key: Text,
  versions: List<Version>,  // One for each language.
  original: LanguageId?,    // The version whose placeholders the others should have.
  samples: List<Sample>,
  values: Map<Text, List<Value>>,  // Enough to reach every combination of branches.
  names: List<Text>,               // The placeholders of all the versions.
}

pub data Version {
  reading: Reading,
  names: List<Text>,
  routes: List<Route>,
  problems: List<Problem> = [],
}

pub fn Version.kinds(self) -> List<Kind> {
  Kind.all.filter(kind => @problems.any(problem => problem.kind() == kind))
}

fn Version.routes_for(self, sample: Sample) -> List<Route> {
  @routes.filter(route => route.condition.holds_for(sample))
}

fn Version.prints(self, name: Str, sample: Sample) -> Bool {
  @routes_for(sample).any(route => route.printed.has(name))
}

// A catalog that's ready to be read in each of its languages.
pub type Audience { pub readonly catalog: Catalog, readers: List<Reader> }

pub fn Audience.new(take catalog: Catalog) -> Audience {
  readers = List.filled_by(catalog.languages.size, id => Reader(catalog, id))
  Audience { catalog, readers }
}

pub fn Audience.compare(self, key: Str) -> Comparison {
  readings = @readers.map(reader => reader.read(@catalog, key))
  space = Space(@catalog, readings)
  var versions = readings.map(reading => Version {
    reading,
    names: reading.names(),
    routes: space.routes(@catalog, reading),
  })

  // The original is the source's version, unless that's missing or broken.
  original = versions.find_where(version => is_readable(version.reading, key))
  for id in 0..versions.size {
    if original is some(at) and is_readable(versions[id].reading, key) {
      versions[id].problems = placeholder_problems(space, versions[at], versions[id])
    }

    versions[id].problems.append(own_problems(@catalog, space, versions[id].reading))
  }

  Comparison {
    key,
    original,
    samples: space.cover(worth_showing(versions)),
    values: space.values,
    names: Set.of(versions.flat_map(version => version.names)).keys(),
    versions,
  }
}

pub fn Comparison.fill(self, catalog: Catalog, reader: LanguageId, sample: Sample) -> List<Span> {
  filling.fill(catalog, @versions[reader].reading, sample, @names)
}

// Whether some row shows this value for a name. A word that no select names has a stand-in, which
// is only shown where it's printed.
pub fn Comparison.shows(self, name: Str, value: Value) -> Bool {
  @samples.any(sample => {
    sample.get(name) == value
      and (value is not :unlisted or @versions.any(version => version.prints(name, sample)))
  })
}

// Returns the placeholders that the original prints for this sample, and this reader doesn't get.
pub fn Comparison.dropped_in(self, reader: LanguageId, sample: Sample) -> List<Text> {
  original = @original else return []
  taken = @versions[reader].routes_for(sample)
  printed = Set.of(@versions[original].routes_for(sample).flat_map(route => route.printed))
  printed.keys().filter(name => not taken.any(route => route.conveys(name)))
}

// Every problem's example, and every branch.
fn worth_showing(versions: [Version]) -> List<Condition> {
  examples = versions.flat_map(version => version.problems.filter_map(problem => problem.example()))
  examples.map(example => Condition.only(example))
    + versions.flat_map(version => version.routes.map(route => route.condition))
}

// Whether there's a message to compare, even if something that it includes has a gap.
fn is_readable(reading: Reading, key: Str) -> Bool {
  reading.gaps.all(gap => match gap {
    :missing(other) | :broken(other, _, _) => other != key
    :circular(_) => true
    :too_large => false
  })
}

fn placeholder_problems(space: Space, original: Version, translation: Version) -> List<Problem> {
  // A name is called invented exactly when the translation has it and the original doesn't.
  claim every name: Text {
    result.has(:invented(name)) == (translation.names.has(name) and not original.names.has(name))
  }

  // No name of the original's vanishes without a flag.
  claim every name in original.names {
    translation.names.has(name)
      or any problem in result { problem is :dropped(lost, _) and lost == name }
  }

  dropped = original.names.filter_map(name => {
    Problem.dropped(name, try when_dropped(space, original, translation, name))
  })

  invented = translation.names.filter(name => not original.names.has(name))
  dropped + invented.map(name => Problem.invented(name))
}

// Returns values for which the original prints `name`, and the translation doesn't get it across.
fn when_dropped(space: Space, original: Version, translation: Version, name: Str) -> Sample? {
  if not translation.names.has(name) { return Sample() }

  conveying = translation.routes.filter(route => route.conveys(name)).map(route => route.condition)
  for route in original.routes {
    if not route.printed.has(name) { continue }
    if space.find_outside(route.condition, conveying) is some(sample) { return sample }
  }

  none
}

// The problems that a reading has whatever the original says.
fn own_problems(catalog: Catalog, space: Space, reading: Reading) -> List<Problem> {
  var found = reading.gaps.map(gap => Problem.gap(gap))
  languages = languages_of(reading)
  if languages.size > 1 { found.push(:mixed(languages, reading.borrowed)) }

  for problem in samples.forks_of(catalog, reading).flat_map(fork => plural_problems(space, fork)) {
    _ = found.push_unique(problem)
  }

  if reading.origin is some(origin) and origin != reading.reader { found.push(:fallback(origin)) }
  found
}

// Returns the languages that supply words, and not just punctuation or values. The reader's counts
// if the message is their own, since they then expect all of it in their language.
fn languages_of(reading: Reading) -> List<LanguageId> {
  var languages = Set<LanguageId>()
  if reading.origin == reading.reader { languages.add(reading.reader) }
  each_piece(reading.pieces, piece => {
    if piece.content is :text(text) and text.chars.any(unicode.is_letter) {
      languages.add(piece.language)
    }
  })

  languages.keys()
}

fn plural_problems(space: Space, fork: Fork) -> List<Problem> {
  if fork.choice.kind is :select { return [] }
  if not fork.rules.is_known() { return [:unknown_rules] }

  name = fork.choice.name
  lacking = fork.lacking_forms().map((form, value) => {
    Problem.lacking_form(form, Map.of_pairs([(name, space.equivalent(name, value))]))
  })

  lacking + fork.unused_labels().map(label => Problem.unused_branch(name, label))
}
