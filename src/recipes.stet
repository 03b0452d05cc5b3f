// Says which pieces a reader has to get, for the claims in reading.stet. Any include may be cut off
// as too large here, so the limits are only tested. `levels` only shows that these definitions end.
part of reading

spec data Recipe { catalog: Catalog, reader: Reader }

spec fn Recipe.makes_message(self, key: Str, levels: Int, pieces: [Piece]) -> Bool {
  decreases (max(levels, 0), 1, 0)

  language = @catalog.origin(@reader.id, key)
    else return only_gap(pieces) is some(:missing(lacked)) and lacked == key
  match @catalog.message(@reader.id, key) {
    some(:parsed(parts)) => @makes_parts(parts, key, language, levels, pieces)
    else => only_gap(pieces) is some(:broken(named, id, _)) and named == key and id == language
  }
}

// Each part makes the next stretch of the pieces.
spec fn Recipe.makes_parts(
  self,
  parts: [Part],
  key: Str,
  language: Int,
  levels: Int,
  pieces: [Piece],
) -> Bool {
  decreases (max(levels, 0), 0, 2 * syntax.part_count(parts) + 1)

  last = parts.last() else return pieces.is_empty()
  any cut in 0..=pieces.size {
    @makes_parts(parts[..parts.size - 1], key, language, levels, pieces[..cut])
      and @makes_part(last, key, language, levels, pieces[cut..])
  }
}

spec fn Recipe.makes_part(
  self,
  part: Part,
  key: Str,
  language: Int,
  levels: Int,
  pieces: [Piece],
) -> Bool {
  decreases (max(levels, 0), 0, 2 * syntax.part_count([part]))

  if part is :include(next) {
    if @reader.loops.get((key, next)) is some(keys) { return only_gap(pieces) == :circular(keys) }
    return only_gap(pieces) == :too_large
      or (levels > 0 and @makes_message(next, levels - 1, pieces))
  }

  [piece] = pieces else return false
  piece.language == language and match (part, piece.content) {
    (:text(written), :text(text)) => text == written
    (:placeholder(written), :placeholder(placeholder)) => placeholder == written
    (:choice(written, branches), :choice(choice, filled)) => choice == written
      and filled.size == branches.size
      and every at, branch in branches {
        @makes_parts(branch, key, language, levels - 1, filled[at])
      }
    else => false
  }
}

spec fn only_gap(pieces: [Piece]) -> Gap? {
  if pieces is [Piece { content: :gap(gap), .. }] { gap } else { none }
}
