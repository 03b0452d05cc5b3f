// Every language's messages, and which of them a reader gets.
import ./choices { Fork }
import ./fallbacks
import ./plurals { Rules }
import ./syntax { Choice, Message }
import ./values { Value }

// A position in `Catalog.languages`.
pub type LanguageId = Size

// The language that the others are translated from.
pub const source: LanguageId = 0

// One language's texts by their keys, and the languages that it names as its fallbacks.
pub data Translation { tag: Text, texts: Map<Text, Text>, fallbacks: List<LanguageId> = [] }

pub data Language {
  tag: Text,
  rules: Rules,
  texts: Map<Text, Text>,  // Each message as it's written.
  messages: Map<Text, Message>,
  fallbacks: List<LanguageId>,  // All that are tried after this one, nearest first.
}

pub type Catalog {
  pub readonly languages: List<Language>,
  pub readonly team_values: Map<Text, Value>,  // The team's own sample values, by placeholder.
}

// A message, and the language that it was found in.
pub data Found { language: LanguageId, message: Message }

// The first translation is the source language's.
pub fn Catalog.new(
  translations: [Translation],
  take team_values: Map<Text, Value> = Map(),
) -> Catalog {
  require translations.all(it => it.fallbacks.all(id => id < translations.size))

  claim result.team_values == old team_values

  // Each language has just the messages that it was given, whatever is in them.
  claim result.languages.size == translations.size
  claim every id, language in result.languages, key: Text {
    language.messages.has(key) == translations[id].texts.has(key)
  }

  claim every id, language in result.languages, key, message in language.messages {
    translations[id].texts.get(key) is some(text) and message == syntax.parse(text)
  }

  // Its fallbacks are all that it and the source lead to, with the nearest first.
  claim every id, language in result.languages {
    named = translations.map(translation => copy translation.fallbacks)
    fallbacks.is_complete(named, id, language.fallbacks)
      and fallbacks.is_nearest_first(named, id, language.fallbacks)
      and fallbacks.is_as_named(named, id, language.fallbacks)
  }

  named = translations.map(translation => copy translation.fallbacks)
  var languages = List<Language>()
  for id, translation in translations {
    languages.push(Language {
      tag: translation.tag,
      rules: Rules(translation.tag),
      texts: translation.texts,
      messages: Map.of_pairs(translation.texts.map((key, text) => (copy key, syntax.parse(text)))),
      fallbacks: fallbacks.in_order(named, id),
    })
  }

  Catalog { languages, team_values }
}

pub fn Catalog.tag(self, id: LanguageId) -> Str { @languages[id].tag }

pub fn Catalog.id_of(self, tag: Str) -> LanguageId? {
  @languages.find_where(language => language.tag == tag)
}

// A choice follows the rules of the language that it's written in, whoever is reading.
pub fn Catalog.fork(self, written_in: LanguageId, choice: Choice) -> Fork {
  Fork { choice, rules: @languages[written_in].rules }
}

// Returns the keys that any language has, sorted.
pub fn Catalog.keys(self) -> List<Text> {
  claim every key: Text {
    result.has(key) == @languages.any(language => language.messages.has(key))
  }

  claim result.all_distinct(key => key)

  Set.of(@languages.flat_map(language => language.messages.keys())).keys().sorted()
}

spec fn Catalog.lacks(self, id: Int, key: Str) -> Bool {
  0 <= id < @languages.size and not @languages[id].messages.has(key)
}

// What `find` gives, for other claims to name.
pub spec fn Catalog.origin(self, reader: Int, key: Str) -> Int? {
  own = try @languages.get(reader)
  if own.messages.has(key) { return reader }
  at = try own.fallbacks.find_where(
    id => @languages.get(id) is some(other) and other.messages.has(key)
  )
  Int(own.fallbacks[at])
}

pub spec fn Catalog.message(self, reader: Int, key: Str) -> Message? {
  (try @languages.get(try @origin(reader, key))).messages.get(key)
}

// Returns the message that a reader gets. Every fallback is decided here.
pub fn Catalog.find(self, reader: LanguageId, key: Str) -> Found? {
  require reader < @languages.size

  // A reader's own message always wins, whatever is in it, so empty text stays empty.
  claim if @languages[reader].messages.get(key) is some(own) {
    result is some(found) and found.language == reader and found.message == own
  }

  // The message is unchanged, and is credited to the language that wrote it.
  claim if result is some(found) {
    @languages[found.language].messages.get(key) == found.message
  }

  // A fallback is the nearest one that has the message.
  claim if result is some(found) and @lacks(reader, key) {
    any at, id in @languages[reader].fallbacks {
      id == found.language
        and every nearer in 0..at { @lacks(@languages[reader].fallbacks[nearer], key) }
    }
  }

  // A reader goes without only if every fallback lacks it too.
  claim if result is none {
    every id in @languages[reader].fallbacks { @lacks(id, key) }
  }

  claim result?.language == @origin(reader, key) and result?.message == @message(reader, key)

  own = @languages[reader]
  if own.messages.get(key) is some(message) { return Found { language: reader, message } }
  for language in own.fallbacks {
    if @languages[language].messages.get(key) is some(message) {
      return Found { language, message }
    }
  }

  none
}

// Returns the text that a reader gets, as it's written.
pub fn Catalog.written(self, reader: LanguageId, key: Str) -> Str? {
  from self

  @languages[(try @find(reader, key)).language].texts.get(key)
}
