// The values that choices look at. A select goes by a value's spelling, and a plural by its amount.
// Digits are only ever read as a number, by `count`, and a number is never made into a word.

pub type Value =
  | number(Int)
  | half_past(Int)  // That number and a half.
  | word(Text)
  | unlisted  // Any word that no select names.

pub Value is Shown {
  fn text(self) -> Text {
    match self {
      :number(number) => "{number}"
      :half_past(number) => "{number}.5"
      :word(word) => word
      :unlisted => "other"
    }
  }
}

// Returns the whole number that a plural takes this for. Plain digits may have leading zeros.
pub fn Value.count(self) -> Int? {
  match self {
    :number(number) => number
    :word(word) => Int(try Size.of(try word.parse_digits(10)))
    :half_past(_) | :unlisted => none
  }
}

// Returns the count in place of a word, if that keeps its spelling, so that no choice can tell the
// two apart. "1" becomes 1, but "01" stays as it is.
pub fn Value.as_number(self) -> Value {
  if self is :word(word) and @count() is some(n) and "{n}" == word { :number(n) } else { self }
}

// Returns the amount that's left once a plural's offset is taken off, which may be negative. It's
// in hundredths, as a guessed number is.
pub fn Value.hundredths_after(self, offset: u32) -> Int? {
  match self {
    :half_past(number) => 100 * (number - offset) + 50
    :number(_) | :word(_) | :unlisted => 100 * ((try @count()) - offset)
  }
}
