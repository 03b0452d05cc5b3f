// The values that choices look at. A select goes by a value's spelling, and a plural by its amount.
// Digits are only ever read as a number, by `count`, and a number is never made into a word.
import ./plurals { Number }

pub type Value =
  | number(Int)
  | half_past(Int)  // That number and a half.
  | word(Text)
  | unlisted  // Any word that no select names.

pub Value is Shown {
  fn text(self) -> Text {
    match self {
      :number(number) => "{number}"
      :half_past(number) => "{number}.5"
      :word(word) => word
      :unlisted => "other"
    }
  }
}

// Returns the whole number that a plural takes this for. Plain digits may have leading zeros.
pub fn Value.count(self) -> Int? {
  match self {
    :number(number) => number
    :word(word) => Int(try Size.of(try word.parse_digits(10)))
    :half_past(_) | :unlisted => none
  }
}

// Returns the count in place of a word, if that keeps its spelling, so that no choice can tell the
// two apart. "1" becomes 1, but "01" stays as it is.
pub fn Value.as_number(self) -> Value {
  if self is :word(word) and @count() is some(n) and "{n}" == word { :number(n) } else { self }
}

// Returns the number that decides the form in a plural with this offset. It has no sign, so 0 and 2
// have the same form if the offset is 1.
pub fn Value.distance_from(self, offset: u32) -> Number? {
  if self is :half_past(number) {
    whole = if number >= offset { number - offset } else { offset - number - 1 }
    return Number { whole: Size(whole), has_half: true }
  }

  Number { whole: Size(((try @count()) - offset).abs()) }
}

// Returns the amount to print once a plural's offset is taken off, which may be negative. It's in
// hundredths, as a guessed number is.
pub fn Value.hundredths_after(self, offset: u32) -> Int? {
  if self is :half_past(number) { return 100 * (number - offset) + 50 }
  100 * ((try @count()) - offset)
}
