// Says what a reader can learn from a message, for the claims on routes and placeholders.
import ./catalog { Catalog, LanguageId }
import ./reading { Piece, Reading }
import ./samples { Sample }
import ./syntax { Choice }

// A value is printed, or picks a branch. It's told by a branch that no other value picks.
pub spec type Way = printed | deciding | told

// That the text for this sample uses the value of `name` in this way.
pub spec data Clue { sample: Sample, name: Text, way: Way }

pub spec fn Clue.is_in(self, catalog: Catalog, pieces: [Piece]) -> Bool {
  claim if result { reading.has_name(pieces, @name) }

  any piece in pieces {
    match piece.content {
      :placeholder(placeholder) => @way is :printed and placeholder.name == @name
      :choice(choice, branches) => (@way is :deciding and choice.name == @name)
        or any at, branch in branches {
          picks(catalog, piece.language, choice, @sample, at)
            and (@is_told(catalog, piece.language, choice, at) or @is_in(catalog, branch))
        }
      :text(_) | :gap(_) => false
    }
  }
}

// Whether this sample takes a reader into one of a choice's branches.
pub spec fn picks(
  catalog: Catalog,
  language: LanguageId,
  choice: Choice,
  sample: Sample,
  at: Int,
) -> Bool {
  sample.get(choice.name) is some(value)
    and catalog.fork(language, choice) returns _
    and catalog.fork(language, choice).pick(value) returns _
    and catalog.fork(language, choice).pick(value) == at
}

pub spec fn Clue.is_told(
  self,
  catalog: Catalog,
  language: LanguageId,
  choice: Choice,
  at: Int,
) -> Bool {
  @way is :told
    and choice.name == @name
    and catalog.fork(language, choice) returns _
    and catalog.fork(language, choice).telling_branches() returns _
    and catalog.fork(language, choice).telling_branches().get(at) == true
}

// Whether the original prints `name` for this sample, and the translation doesn't get it across.
pub spec fn is_lost(
  catalog: Catalog,
  original: Reading,
  translation: Reading,
  sample: Sample,
  name: Text,
) -> Bool {
  Clue { sample, name, way: :printed }.is_in(catalog, original.pieces)
    and not Clue { sample, name, way: :printed }.is_in(catalog, translation.pieces)
    and not Clue { sample, name, way: :told }.is_in(catalog, translation.pieces)
}

// Whether the translation prints `name` for this sample, and the original has no use for it.
pub spec fn is_added(
  catalog: Catalog,
  original: Reading,
  translation: Reading,
  sample: Sample,
  name: Text,
) -> Bool {
  Clue { sample, name, way: :printed }.is_in(catalog, translation.pieces)
    and not Clue { sample, name, way: :printed }.is_in(catalog, original.pieces)
    and not Clue { sample, name, way: :deciding }.is_in(catalog, original.pieces)
}
