// Markup such as <b> and </lenke>, which styles a text, and which its readers don't see.

const name_bytes = ascii_set_where(byte => byte.is_letter() or byte.is_digit())

// Returns what follows the markup, given what follows a "<", or none if the "<" doesn't begin any.
fn after_markup(rest: Str) -> Str? {
  named = rest.trim_prefix("/")
  if not (try named.get(0)).is_letter() { return none }
  named.trim_start_chars(name_bytes).strip_prefix(">")
}

// The same, for markup that breaks the line.
fn after_break(rest: Str) -> Str? {
  rest.strip_prefix("br>") else rest.strip_prefix("br/>") else rest.strip_prefix("br />")
}

// A line break parts the words around it, so it leaves a space.
pub fn left_out(text: Str) -> Text {
  stretches = text.split('<').list()
  var seen = copy stretches[0]
  for rest in stretches[1..] {
    seen.add(
      if after_break(rest) is some(next) { " {next}" } else { after_markup(rest) else "<{rest}" }
    )
  }

  seen
}
