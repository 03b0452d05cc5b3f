// Parses a message: ICU MessageFormat, plus {@key} to include another message.
import scan { Scanner }
import unicode
import ./plurals { Form }

pub type Part =
  | text(Text)
  | placeholder(Placeholder)
  | include(key: Text)
  | choice(Choice, branches: List<List<Part>>)  // There's a branch for each of the choice's labels.

// A value that's printed. A plural's # is one too, and is the only kind that has an offset.
pub data Placeholder { name: Text, format: Format = :plain, offset: u32 = 0 }
pub type Format = plain | number | percent | money(unit: Text) | date | time

// A value that picks one of several branches.
pub data Choice { name: Text, kind: ChoiceKind, offset: u32 = 0, labels: List<Label> }
  where labels.has(:other)

pub type ChoiceKind = plural | selectordinal | select
pub type Label = exact(Int) | form(Form) | word(Text) | other

pub Label is Shown {
  fn text(self) -> Text {
    match self {
      :exact(number) => "={number}"
      :form(form) => form.name
      :word(word) => word
      :other => "other"
    }
  }
}

// A mistake in one message is shown like any other problem, and doesn't stop the rest from loading.
pub type Message = parsed(List<Part>) | broken(reason: Text)

pub fn parse(source: Str) -> Message {
  var input = scan.new(source)
  parts = parse_parts(edit input, none) catch e {
    return match e {
      scan.ParseError(mistake) => broken(source, mistake)
      TooDeep(_) => :broken("its choices are nested too deeply")
    }
  }

  if not input.is_at_end() { return broken(source, input.error("nothing opened the }")) }
  :parsed(parts)
}

fn broken(source: Str, mistake: scan.ParseError) -> Message {
  position = source.first_bytes(mistake.offset).char_count() + 1
  :broken("{mistake.message} at character {position}")
}

// Reads up to a closing brace or the end. `count` is what # stands for, directly inside a plural.
fn parse_parts(edit input: Scanner, count: Placeholder?) -> List<Part> {
  max_depth 100

  var parts = List<Part>()
  while input.peek() is some(next) and next != '}' {
    if input.eat("\{") {
      parts.push(parse_argument(edit input))
      expect_token(edit input, "}")
    } else if count is some(placeholder) and input.eat("#") {
      parts.push(:placeholder(placeholder))
    } else {
      parts.push(:text(parse_text(edit input, count is not none)))
    }
  }

  parts
}

fn is_special(char: Char, is_in_plural: Bool) -> Bool {
  char is '{' | '}' or (is_in_plural and char == '#')
}

// An apostrophe only starts a quotation if a special character follows, so "it's" needs no escape.
fn parse_text(edit input: Scanner, is_in_plural: Bool) -> Text {
  var text = "", is_quoted = false
  while input.peek() is some(char) and (is_quoted or not is_special(char, is_in_plural)) {
    _ = input.next()
    if char != '\'' or input.eat("'") {
      text.push_char(char)
    } else if is_quoted or (input.peek() is some(next) and is_special(next, is_in_plural)) {
      is_quoted = not is_quoted
    } else {
      text.push_char(char)
    }
  }

  text
}

// Whether this is white space, outside the wording. Those who write from right to left put
// direction marks there. The Scanner's own methods for tokens don't skip them, so use those below.
fn is_space(char: Char) -> Bool {
  char is ' ' | '\t' | '\n' | '\r' | '\u{c}' | '\u{200e}' | '\u{200f}'
}

fn skip_to_token(edit input: Scanner) -> Char? {
  _ = input.eat_chars_while(is_space)
  input.peek()
}

fn eat_token(edit input: Scanner, token: Str) -> Bool {
  _ = skip_to_token(edit input)
  input.eat(token)
}

fn expect_token(edit input: Scanner, token: Str) {
  _ = skip_to_token(edit input)
  input.expect_token(token)
}

// Reads what's between a pair of braces.
fn parse_argument(edit input: Scanner) -> Part {
  if eat_token(edit input, "@") {
    key = unicode.trim_where(input.eat_chars_while(char => not is_special(char, false)), is_space)
    if key.is_empty() { fail input.error("expected the key of a message") }
    return :include(key)
  }

  name = parse_word(edit input, "a name")
  if not eat_token(edit input, ",") { return :placeholder(Placeholder { name }) }

  type_name = parse_word(edit input, "a type")
  if ChoiceKind.from_name(type_name) is some(kind) { return parse_choice(edit input, name, kind) }
  :placeholder(Placeholder { name, format: parse_format(edit input, type_name) })
}

fn parse_format(edit input: Scanner, type_name: Str) -> Format {
  start = input.offset() - type_name.size
  style = if eat_token(edit input, ",") { parse_style(edit input) } else { "" }
  match type_name {
    "date" => :date
    "time" => :time
    "number" if style.contains("percent") => :percent
    "number" if style == "currency" => :money("kr")
    "number" if style.cut_text("currency/").1 is some(rest) =>
      :money(unicode.split_prefix_where(rest, char => not is_space(char)).0)
    "number" => :number
    else => fail input.error_at(start, "there's no type called {type_name}")
  }
}

// A style stops at any brace that isn't quoted, so that a later placeholder's } can't close it.
// Unlike in the wording, ICU takes every apostrophe here to start or end a quotation.
fn parse_style(edit input: Scanner) -> Text {
  start = input.offset()
  loop {
    _ = input.eat_chars_while(char => char is not '{' | '}' | '\'')
    end = input.offset()
    if not input.eat("'") { return unicode.trim_where(input.text_since(start), is_space) }
    _ = input.eat_until('\'')
    if not input.eat("'") { fail input.error_at(end, "nothing closes the apostrophe") }
  }
}

fn parse_choice(edit input: Scanner, name: Str, kind: ChoiceKind) -> Part {
  expect_token(edit input, ",")
  var offset: u32 = 0
  if kind is not :select and eat_token(edit input, "offset:") {
    offset = u32.of(parse_number(edit input)) else fail input.error("the offset is too large")
  }

  count: Placeholder? = if kind is :select {
    none
  } else {
    Placeholder { name, format: :number, offset }
  }

  var labels = List<Label>(), branches = List<List<Part>>()
  while skip_to_token(edit input) is some(next) and next != '}' {
    start = input.offset()
    label = parse_label(edit input, kind)
    if labels.has(label) { fail input.error_at(start, "the branch {label} is repeated") }
    labels.push(label)
    expect_token(edit input, "\{")
    branches.push(parse_parts(edit input, count))
    expect_token(edit input, "}")
  }

  if not labels.has(:other) { fail input.error("expected a branch called other") }
  :choice(Choice { name, kind, offset, labels }, branches)
}

fn parse_label(edit input: Scanner, kind: ChoiceKind) -> Label {
  if kind is not :select and input.eat("=") {
    return :exact(parse_number(edit input, is_signed: true))
  }

  start = input.offset()
  word = parse_word(edit input, "the name of a branch")
  if word == "other" { return :other }
  if kind is :select { return :word(word) }
  :form(Form.from_name(word) else fail input.error_at(start, "{word} isn't a plural form"))
}

fn parse_number(edit input: Scanner, is_signed: Bool = false) -> Int {
  start = input.offset()
  word = parse_word(edit input, "a whole number")
  (sign, digits) = if is_signed and word.starts_with("-") { (-1, word[1..]) } else { (1, word[..]) }
  if digits.parse_digits(10) is some(number) and Size.of(number) is not none {
    return sign * number
  }

  fail input.error_at(start, "expected a whole number")
}

// Names may be written in any alphabet, as "beløp" and "नाम" are.
fn is_in_word(char: Char) -> Bool {
  unicode.is_letter(char)
    or unicode.category(char) is :nonspacing_mark | :spacing_mark | :enclosing_mark
      | :decimal_number
    or char is '_' | '-' | '.'
}

fn parse_word(edit input: Scanner, expected: Str) -> Text {
  _ = skip_to_token(edit input)
  word = input.eat_chars_while(is_in_word)
  if word.is_empty() { fail input.error("expected {expected}") }
  word
}

// The number of parts, in every branch. A walk through them ends because this gets smaller.
pub spec fn part_count(parts: [Part]) -> Int {
  claim result >= 0

  parts.sum(part => match part {
    :choice(_, branches) => 1 + branches.sum(branch => part_count(branch))
    :text(_) | :placeholder(_) | :include(_) => 1
  })
}

pub spec fn has_include(parts: [Part], key: Str) -> Bool {
  any part in parts {
    match part {
      :include(included) => included == key
      :choice(_, branches) => any branch in branches { has_include(branch, key) }
      :text(_) | :placeholder(_) => false
    }
  }
}

// Returns the keys that these parts include directly, in any branch.
pub fn includes(parts: [Part]) -> List<Text> {
  claim every key: Text { result.has(key) == has_include(parts, key) }
  claim terminates

  parts.flat_map(part => match part {
    :include(key) => [key]
    :choice(_, branches) => branches.flat_map(branch => includes(branch))
    :text(_) | :placeholder(_) => []
  })
}
