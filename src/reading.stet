// Puts a message together as one reader gets it, with its fallbacks and includes followed.
part recipes

import ./catalog { Catalog, Found, LanguageId }
import ./loops { Loops }
import ./syntax { Choice, Label, Part, Placeholder }

// A few dozen messages that each include the next twice would otherwise fill any memory.
const max_included_size = 100_000
const max_included_depth = 1000

pub data Reading {
  reader: LanguageId,
  origin: LanguageId?,  // The language that the message itself was found in.
  pieces: List<Piece> = [],
  borrowed: Map<Text, LanguageId> = Map(),  // The included messages that came from a fallback.
  gaps: List<Gap> = [],
}

// A part of a message, and the language that it's written in.
pub data Piece { language: LanguageId, content: Content }

pub type Content =
  | text(Text)
  | placeholder(Placeholder)
  | choice(Choice, branches: List<List<Piece>>)
  | gap(Gap)

// Why the reader gets nothing at some place.
pub type Gap =
  | missing(key: Text)
  | broken(key: Text, language: LanguageId, reason: Text)
  | circular(keys: List<Text>)
  | too_large

// Loops belong to a reader, since a fallback can close one that no single file has.
pub type Reader { id: LanguageId, loops: Loops }

spec fn leads(catalog: Catalog, reader: Int, key: Str, next: Str) -> Bool {
  catalog.message(reader, key) is some(:parsed(parts)) and syntax.has_include(parts, next)
}

// Whether `keys` goes from `key` to `next` and all the way back, in the messages that a reader
// gets.
pub spec fn is_loop(catalog: Catalog, reader: Int, keys: [Text], key: Str, next: Str) -> Bool {
  keys.size >= 2
    and keys[0] == key
    and keys[1] == next
    and keys[keys.size - 1] == key
    and every i in 1..keys.size { leads(catalog, reader, keys[i - 1], keys[i]) }
}

// Whether this has a full loop for each include that's part of one, and for no other.
pub spec fn Reader.is_for(self, catalog: Catalog, id: Int) -> Bool {
  @id == id and every key: Text, next: Text {
    match @loops.get((key, next)) {
      some(keys) => is_loop(catalog, id, keys, key, next)
      none => every keys: List<Text> { not is_loop(catalog, id, keys, key, next) }
    }
  }
}

pub fn Reader.new(catalog: Catalog, id: LanguageId) -> Reader {
  claim result.is_for(catalog, id)
  claim terminates

  includes = includes_for(catalog, id)
  Reader { id, loops: loops.all_loops(includes) }
}

fn includes_for(catalog: Catalog, id: LanguageId) -> loops.Includes {
  claim every key: Text, next: Text {
    loops.leads(result, key, next) == leads(catalog, id, key, next)
  }

  var includes = loops.Includes()
  keys = catalog.keys()
  for at, key in keys {
    invariant every each: Text, next: Text {
      loops.leads(includes, each, next) == (keys[..at].has(each) and leads(catalog, id, each, next))
    }

    if catalog.find(id, key)?.message is some(:parsed(parts)) {
      includes[key] = syntax.includes(parts)
    }
  }

  includes
}

pub fn Reader.read(self, catalog: Catalog, key: Str) -> Reading {
  claim terminates

  // The pieces are the message's own parts and those of its includes, each with its language.
  claim result.reader == @id and result.origin == catalog.origin(@id, key)
  claim Recipe { catalog, reader: self }.makes_message(key, max_included_depth, result.pieces)

  // Each include of the message's that's part of a loop is reported, and only those loops that the
  // reader has.
  claim every next: Text {
    if leads(catalog, @id, key, next) and @loops.get((key, next)) is some(keys) {
      result.gaps.has(:circular(keys))
    }
  }

  claim are_loops_of(self, result.gaps)

  reading = Reading { reader: @id, origin: catalog.find(@id, key)?.language }
  var builder = Builder { catalog, reader: self, root: key, reading }
  pieces = builder.message(key, max_included_depth)
  Reading { ..builder.reading, pieces }
}

type Builder {
  catalog: read Catalog,
  reader: read Reader,
  root: Str,
  reading: Reading,
  included_size: Int = 0,
}

spec fn are_loops_of(reader: Reader, gaps: [Gap]) -> Bool {
  every gap in gaps {
    if gap is :circular(keys) {
      any _, known in reader.loops { known == keys }
    }
  }
}

// Whether a step left the gaps that were there, and added no loop that the reader lacks.
spec fn Builder.follows(self, before: Builder) -> Bool {
  identical(@catalog, before.catalog)
    and identical(@reader, before.reader)
    and @reading.reader == before.reading.reader
    and @reading.origin == before.reading.origin
    and (every gap in before.reading.gaps { @reading.gaps.has(gap) })
    and if are_loops_of(@reader, before.reading.gaps) { are_loops_of(@reader, @reading.gaps) }
}

spec fn Builder.recipe(self) -> Recipe { Recipe { catalog: @catalog, reader: @reader } }

spec fn Builder.has_loops_in(self, parts: [Part], key: Str) -> Bool {
  every next: Text {
    if syntax.has_include(parts, next) and @reader.loops.get((key, next)) is some(keys) {
      @reading.gaps.has(:circular(keys))
    }
  }
}

// `levels` is how many more includes and choices may be entered, one inside another.
fn Builder.message(edit self, key: Str, levels: Int) -> List<Piece> {
  decreases (max(levels, 0), 1, 0)
  claim terminates
  claim @follows(old self)
  claim @recipe().makes_message(key, levels, result)
  claim if @catalog.message(@reader.id, key) is some(:parsed(parts)) { @has_loops_in(parts, key) }

  Found { language, message } = @catalog.find(@reader.id, key) else return @gap(:missing(key))
  if language != @reader.id and key != @root { @reading.borrowed[key] = language }
  match message {
    :parsed(parts) => @parts(parts, key, language, levels)
    :broken(reason) => @gap(:broken(key, language, reason))
  }
}

fn Builder.parts(
  edit self,
  parts: [Part],
  key: Str,
  language: LanguageId,
  levels: Int,
) -> List<Piece> {
  decreases (max(levels, 0), 0, syntax.part_count(parts) + 1)
  claim @follows(old self) and @has_loops_in(parts, key)
  claim @recipe().makes_parts(parts, key, language, levels, result)

  var pieces = List<Piece>()
  for at, part in parts {
    // The loops of the parts so far have all been reported.
    invariant @follows(old self) and @has_loops_in(parts[..at], key)

    // The pieces so far are those of the parts so far.
    invariant @recipe().makes_parts(parts[..at], key, language, levels, pieces)

    spec before = pieces
    if key != @root {
      @included_size += if part is :text(text) { text.size } else { 1 }
    }

    match part {
      :text(text) => pieces.push(Piece { language, content: :text(text) })
      :placeholder(placeholder) =>
        pieces.push(Piece { language, content: :placeholder(placeholder) })
      :choice(choice, branches) => {
        var filled = List<List<Piece>>()
        for done, branch in branches {
          invariant @follows(old self) and @has_loops_in(parts[..at], key)
          invariant every i in 0..done { @has_loops_in(branches[i], key) }
          invariant filled.size == done and every i in 0..done {
            @recipe().makes_parts(branches[i], key, language, levels - 1, filled[i])
          }

          filled.push(@parts(branch, key, language, levels - 1))
        }

        pieces.push(Piece { language, content: :choice(choice, filled) })
      }
      :include(next) => pieces.append(@include(key, next, levels))
    }

    prove pieces[..before.size] == before
    prove @recipe().makes_part(part, key, language, levels, pieces[before.size..])
  }

  pieces
}

// An include that's part of a loop isn't followed at all.
fn Builder.include(edit self, key: Str, next: Str, levels: Int) -> List<Piece> {
  decreases (max(levels, 0), 0, 0)
  claim @follows(old self)
  claim every language: Int {
    @recipe().makes_part(:include(next), key, language, levels, result)
  }

  claim if @reader.loops.get((key, next)) is some(keys) { @reading.gaps.has(:circular(keys)) }

  if @reader.loops.get((copy key, copy next)) is some(keys) { return @gap(:circular(keys)) }
  if @included_size > max_included_size or levels <= 0 { return @gap(:too_large) }
  @message(next, levels - 1)
}

fn Builder.gap(edit self, gap: Gap) -> List<Piece> {
  _ = @reading.gaps.push_unique(gap)
  [Piece { language: @reader.id, content: :gap(gap) }]
}

// Calls `visit` on each piece, in every branch.
pub fn each_piece(pieces: [Piece], visit: fn(Piece)) {
  for piece in pieces {
    visit(piece)
    if piece.content is :choice(_, branches) {
      for branch in branches { each_piece(branch, visit) }
    }
  }
}

// Whether some branch prints the value of `name`, or chooses by it.
pub spec fn has_name(pieces: [Piece], name: Str) -> Bool {
  any piece in pieces {
    match piece.content {
      :placeholder(placeholder) => placeholder.name == name
      :choice(choice, branches) => choice.name == name
        or any branch in branches { has_name(branch, name) }
      :text(_) | :gap(_) => false
    }
  }
}

// Returns the name of each value that the reading prints or chooses by, in order of first use.
pub fn Reading.names(self) -> List<Text> {
  claim every name: Text { result.has(name) == has_name(@pieces, name) }

  var names = Set<Text>()
  add_names(@pieces, edit names)
  names.keys()
}

fn add_names(pieces: [Piece], edit names: Set<Text>) {
  claim every name: Text {
    names.has(name) == ((old names).has(name) or has_name(pieces, name))
  }

  for at, piece in pieces {
    invariant every name: Text {
      names.has(name) == ((old names).has(name) or has_name(pieces[..at], name))
    }

    match piece.content {
      :placeholder(placeholder) => { names.add(placeholder.name) }
      :choice(choice, branches) => {
        names.add(choice.name)
        spec before = names
        for done, branch in branches {
          invariant every name: Text {
            names.has(name)
              == (before.has(name) or any i in 0..done { has_name(branches[i], name) })
          }

          add_names(branch, edit names)
        }
      }
      :text(_) | :gap(_) => {}
    }
  }
}

// Whether a select on `name`, in any branch, has this label.
pub spec fn has_label(pieces: [Piece], name: Str, label: Label) -> Bool {
  any piece in pieces {
    piece.content is :choice(choice, branches)
      and ((choice.kind is :select and choice.name == name and choice.labels.has(label))
        or any branch in branches { has_label(branch, name, label) })
  }
}

// Returns the labels of all the selects on each name.
pub fn Reading.labels(self) -> Map<Text, Set<Label>> {
  claim every name: Text, label: Label {
    is_listed(result, name, label) == has_label(@pieces, name, label)
  }

  claim every _, own in result { own.has(:other) }

  var labels = Map<Text, Set<Label>>()
  add_labels(@pieces, edit labels)
  labels
}

pub spec fn is_listed(labels: Map<Text, Set<Label>>, name: Str, label: Label) -> Bool {
  labels.get(name) is some(own) and own.has(label)
}

fn add_labels(pieces: [Piece], edit labels: Map<Text, Set<Label>>) {
  proved require every _, own in labels { own.has(:other) }
  claim every _, own in labels { own.has(:other) }
  claim every name: Text, label: Label {
    is_listed(labels, name, label)
      == (is_listed(old labels, name, label) or has_label(pieces, name, label))
  }

  for at, piece in pieces {
    invariant every _, own in labels { own.has(:other) }
    invariant every name: Text, label: Label {
      is_listed(labels, name, label)
        == (is_listed(old labels, name, label) or has_label(pieces[..at], name, label))
    }

    :choice(choice, branches) = piece.content else continue
    if choice.kind is :select {
      labels.get_or_insert(choice.name, Set()).extend(choice.labels)
    }

    spec before = labels
    for done, branch in branches {
      invariant every _, own in labels { own.has(:other) }
      invariant every name: Text, label: Label {
        is_listed(labels, name, label)
          == (is_listed(before, name, label)
            or any i in 0..done { has_label(branches[i], name, label) })
      }

      add_labels(branch, edit labels)
    }
  }
}
