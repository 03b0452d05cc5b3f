// Sets of samples, such as all those that reach one branch.
import ./samples { Sample, extends }
import ./values { Value }

// The values that each name may have. A name that isn't listed may have any.
pub data Condition { allowed: Map<Text, List<Value>> = Map() }

pub spec fn Condition.admits(self, sample: Sample) -> Bool {
  every name, values in @allowed { sample.get(name) is some(value) and values.has(value) }
}

// Whether a sample meets what this says about these names, whatever it says about others.
pub spec fn Condition.admits_on(self, names: Set<Text>, sample: Sample) -> Bool {
  every name, values in @allowed {
    if names.has(name) { sample.get(name) is some(value) and values.has(value) }
  }
}

pub spec fn Condition.implies(self, other: Condition) -> Bool {
  every sample: Sample {
    if @admits(sample) { other.admits(sample) }
  }
}

pub fn Condition.only(sample: Sample) -> Condition {
  claim every other: Sample { result.admits(other) == extends(other, sample) }

  var condition = Condition {}
  for name, value in sample { condition.allowed[name] = [value] }
  condition
}

pub fn Condition.holds_for(self, sample: Sample) -> Bool {
  claim result == @admits(sample)

  @allowed.all((name, values) => sample.get(name) is some(value) and values.has(value))
}

pub fn Condition.allows(self, name: Str, value: Value) -> Bool {
  values = @allowed.get(name) else return true
  values.has(value)
}

pub fn Condition.example(self) -> Sample {
  claim @admits(result)
  claim every name: Text { result.get(name) == @allowed.get(name)?.first() }
  claim every _, values in @allowed { values.size > 0 }

  Map.of_pairs(@allowed.map((name, values) => (copy name, copy values[0])))
}

pub fn Condition.overlaps(self, other: Condition) -> Bool {
  claim result or every sample: Sample { not (@admits(sample) and other.admits(sample)) }

  other.allowed.all((name, values) => {
    own = @allowed.get(name) else return true
    own.any(value => values.has(value))
  })
}

// Narrows this to where `other` holds too. The two have to overlap.
pub fn Condition.narrow(edit self, other: Condition) {
  claim @implies(old self) and @implies(other)

  for name, values in other.allowed {
    invariant @implies(old self)
    invariant every done, theirs in other.allowed {
      _rest.has(done)
        or (@allowed.get(done) is some(own) and every value in own { theirs.has(value) })
    }

    @allowed.get_or_insert(name, values).retain(value => values.has(value))
  }
}

// Returns this condition with `name` limited to `values`, or none if it could never hold then.
pub fn Condition.limited(self, name: Str, values: [Value]) -> Condition? {
  claim every sample: Sample {
    (result is some(left) and left.admits(sample))
      == (@admits(sample) and sample.get(name) is some(value) and values.has(value))
  }

  claim every names: Set<Text>, sample: Sample {
    is_within = sample.get(name) is some(value) and values.has(value)
    if result is some(left) and @admits_on(names, sample) and (is_within or not names.has(name)) {
      left.admits_on(names, sample)
    }
  }

  claim every names: Set<Text>, sample: Sample {
    if result is none and names.has(name) and @admits_on(names, sample) {
      not (sample.get(name) is some(value) and values.has(value))
    }
  }

  var limited = copy self
  edit left = limited.allowed.get_or_insert(name, values)
  left.retain(value => values.has(value))
  if left.is_empty() { none } else { limited }
}
