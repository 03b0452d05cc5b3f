// Says what a version's problems flag, for the claims in versions.stet and comparison.stet.
import ./problems { Problem }
import ./reading { Reading, has_label }
import ./syntax { Label }

pub spec fn flags_drop(problems: [Problem], name: Str) -> Bool {
  any problem in problems { problem is :dropped(lost, _) and lost == name }
}

pub spec fn flags_invention(problems: [Problem], name: Str) -> Bool {
  any problem in problems { problem is :invented(added, _) and added == name }
}

// A label is flagged exactly when the original has it, and the translation selects on that name
// without it. Every select has the label `other`.
pub spec fn flags_branches(problems: [Problem], original: Reading, translation: Reading) -> Bool {
  every name: Text, label: Label {
    flags_label(problems, name, label)
      == (has_label(original.pieces, name, label)
        and has_label(translation.pieces, name, :other)
        and not has_label(translation.pieces, name, label))
  }
}

pub spec fn flags_label(problems: [Problem], name: Str, label: Label) -> Bool {
  any problem in problems {
    problem is :lacking_branches(selected, lacked, _) and selected == name and lacked.has(label)
  }
}

// This is kept apart from `is_readable`, which it checks.
pub spec fn is_unreadable(reading: Reading, key: Str) -> Bool {
  any gap in reading.gaps {
    gap is :too_large or (gap is :missing(other) | :broken(other, _, _) and other == key)
  }
}
