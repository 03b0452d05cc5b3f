// All that a search can find a message by: its key, its placeholders, and what its readers can get.
import ./catalog { LanguageId }
import ./filling
import ./fingerprints { Fingerprint }
import ./grid { Grid }
import ./markup
import ./outlines { Outline }
import ./queries { Query }
import ./reading { Piece, each_piece }
import ./syntax { Placeholder }

pub type Wording {
  fixed: List<u8>,  // A line for the key, each placeholder, and each text that never varies.
  varying: List<(Fingerprint, Outline)>,
}
  claim every each in @varying { each.1.is_covered_by(each.0) }

pub fn Wording.new(grid: Grid) -> Wording {
  compared = grid.compared
  labels = [compared.key] + compared.names.map(name => "\{{name}}")
  var lines = Set.of(labels.map(label => queries.simplified(label).into_bytes()))
  var varying = Set<Outline>()
  for version in compared.versions {
    // Readers don't see markup, but the designer does, and may type it.
    pieces = version.reading.pieces
    for keeps_markup in [false, true] {
      if keeps_markup and not has_markup(pieces) { continue }
      var outline = Outline()
      Outliner { grid, keeps_markup }.add_pieces(edit outline, pieces)
      if outline.varies() { varying.add(outline) } else { lines.add(outline.bytes) }
    }
  }

  Wording {
    fixed: lines.keys().join("\n"),
    varying: varying.map(outline => (outline.fingerprint(), copy outline)),
  }
}

// Whether reading every text, with no fingerprints, would find the query.
pub spec fn Wording.matches(self, query: Query) -> Bool {
  @fixed.contains(query.text)
    or any each in @varying { each.1.has(query) returns _ and each.1.has(query) }
}

// A query has no line breaks, so it can't run from one text into the next.
pub fn Wording.has(self, query: Query) -> Bool {
  // The fingerprints only save time, and never change the answer.
  claim result == @matches(query)

  @fixed.contains(query.text)
    or @varying.any(
      ((fingerprint, outline)) => fingerprint.covers(query.fingerprint) and outline.has(query)
    )
}

fn has_markup(pieces: [Piece]) -> Bool {
  var found = false
  each_piece(pieces, piece => {
    if piece.content is :text(text) and markup.left_out(text) != text { found = true }
  })

  found
}

data Outliner { grid: read Grid, keeps_markup: Bool }

fn Outliner.add_pieces(self, edit outline: Outline, pieces: [Piece]) {
  for piece in pieces {
    match piece.content {
      :text(text) => outline.add_words(if @keeps_markup { text } else { markup.left_out(text) })
      :gap(gap) => outline.add_words(filling.gap_text(gap))
      :placeholder(placeholder) => @add_placeholder(edit outline, placeholder, piece.language)
      :choice(choice, branches) => {
        fork = @grid.catalog.fork(piece.language, choice)
        values = @grid.compared.values.get(choice.name) else panic("every choice has values")
        outline.add_choice(
          @id_of(choice.name),
          values.map(value => fork.pick(value)),
          (edit inner, at) => { @add_pieces(edit inner, branches[at]) },
        )
      }
    }
  }
}

// A value that choices look at has to agree with them, so it's a choice too, with a branch for each
// value. One that the open message doesn't show can still pick their branches, but can't be typed.
fn Outliner.add_placeholder(
  self,
  edit outline: Outline,
  placeholder: Placeholder,
  language: LanguageId,
) {
  (name, filler) = (placeholder.name[..], @grid.filler())
  values = @grid.compared.values.get(name)
    else return outline.add_words(filler.printed(placeholder, language, none))

  outline.add_choice(
    @id_of(name),
    List.filled_by(values.size, at => Size(at)),
    (edit inner, at) => {
      if not @grid.shows(name, values[at]) { return inner.add_unknown() }
      inner.add_words(filler.printed(placeholder, language, values[at]))
    },
  )
}

fn Outliner.id_of(self, name: Str) -> Size {
  @grid.compared.names.find(name) else panic("every choice is among the names")
}
