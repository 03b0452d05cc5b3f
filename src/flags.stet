// Says what a version's problems flag, for the claims in versions.stet and comparison.stet.
import ./catalog { Catalog }
import ./problems { Problem }
import ./reading { Reading, has_label, is_loop }
import ./syntax { Label }

pub spec fn flags_drop(problems: [Problem], name: Str) -> Bool {
  any problem in problems { problem is :dropped(lost, _) and lost == name }
}

pub spec fn flags_invention(problems: [Problem], name: Str) -> Bool {
  any problem in problems { problem is :invented(added, _) and added == name }
}

// A label is flagged exactly when the original has it, and the translation selects on that name
// without it. Every select has the label `other`.
pub spec fn flags_branches(problems: [Problem], original: Reading, translation: Reading) -> Bool {
  every name: Text, label: Label {
    flags_label(problems, name, label)
      == (has_label(original.pieces, name, label)
        and has_label(translation.pieces, name, :other)
        and not has_label(translation.pieces, name, label))
  }
}

pub spec fn flags_label(problems: [Problem], name: Str, label: Label) -> Bool {
  any problem in problems {
    problem is :lacking_branches(selected, lacked, _) and selected == name and lacked.has(label)
  }
}

// Whether each loop that a reader has through this message is flagged in full, and no loop is made
// up.
pub spec fn flags_loops(problems: [Problem], catalog: Catalog, reader: Int, key: Str) -> Bool {
  (every next: Text, keys: List<Text> {
    if is_loop(catalog, reader, keys, key, next) {
      any problem in problems {
        problem is :gap(:circular(shown)) and is_loop(catalog, reader, shown, key, next)
      }
    }
  })
    and every problem in problems {
      if problem is :gap(:circular(keys)) {
        keys.size >= 2 and is_loop(catalog, reader, keys, keys[0], keys[1])
      }
    }
}

// This is kept apart from `is_readable`, which it checks.
pub spec fn is_unreadable(reading: Reading, key: Str) -> Bool {
  any gap in reading.gaps {
    gap is :too_large or (gap is :missing(other) | :broken(other, _, _) and other == key)
  }
}
