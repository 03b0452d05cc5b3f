// The problems that a designer has judged harmless.

// `subject` says which problem it is, and `digest` which texts it was judged on.
pub data Acceptance { key: Text, tag: Text, subject: Text, digest: Text }

pub type Acceptances { by_key: Map<Text, List<Acceptance>> = Map() }

pub fn Acceptances.new(all: [Acceptance] = []) -> Acceptances {
  claim every key: Text, each: Acceptance {
    result.of(key).has(each) == (all.has(each) and each.key == key)
  }

  Acceptances { by_key: all.group_by(each => copy each.key) }
}

// Returns those for one message.
pub fn Acceptances.of(self, key: Str) -> List<Acceptance> { @by_key.get(key) else [] }

// One step of the designer's. It names what it removes, since others may have saved more by now.
pub data Change { removed: List<Acceptance> = [], added: List<Acceptance> = [] }

pub fn Change.applied_to(self, saved: [Acceptance]) -> List<Acceptance> {
  claim every each: Acceptance {
    result.has(each) == (@added.has(each) or (saved.has(each) and not @removed.has(each)))
  }

  saved.filter(each => not @removed.has(each)) + @added
}
