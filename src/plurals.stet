// Which plural form a language uses for a number, by the rules of Unicode's CLDR.
import ./language_tags { code_of, lineage }

pub type Form = zero | one | two | few | many | other

// A sample number. Some forms are only for fractions, and a half is enough to reach them all.
pub data Number { whole: Size, has_half: Bool = false }

// How a language counts things. Each rule is named after one of the languages that follow it.
type Counting =
  | english
  | danish
  | icelandic
  | persian
  | tigrinya
  | french
  | spanish
  | polish
  | ukrainian
  | croatian
  | slovenian
  | czech
  | lithuanian
  | latvian
  | romanian
  | sami
  | arabic
  | hebrew
  | filipino
  | vietnamese

table counting(code: Str) -> Counting? {
  "nb" or "nn" or "no" or "sv" or "fi" or "et" => :english
  "en" or "de" or "nl" or "el" or "bg" or "hu" => :english
  "sq" or "tr" or "ku" or "ckb" or "ps" or "ur" => :english
  "so" or "sw" or "ta" or "om"                 => :english
  "ne" or "kmr"                                => :english
  "da"                                         => :danish
  "is" or "mk"                                 => :icelandic
  "fa" or "prs" or "am" or "hi" or "bn"        => :persian
  "ti" or "pa"                                 => :tigrinya
  "fr" or "pt"                                 => :french
  "es" or "it" or "pt-pt"                      => :spanish
  "pl"                                         => :polish
  "uk" or "ru" or "be"                         => :ukrainian
  "hr" or "bs" or "sr"                         => :croatian
  "sl"                                         => :slovenian
  "cs" or "sk"                                 => :czech
  "lt"                                         => :lithuanian
  "lv"                                         => :latvian
  "ro"                                         => :romanian
  "se" or "sma" or "smj" or "smn" or "sms"     => :sami
  "ar"                                         => :arabic
  "he"                                         => :hebrew
  "fil" or "tl"                                => :filipino
  "vi" or "th" or "my" or "id"                 => :vietnamese
  "zh" or "ja" or "ko"                         => :vietnamese
  else                                         => none
}

pub type Rules { code: Text, counting: Counting? }

// Returns the rules for a tag such as "nb" or "en-GB". An unknown language only has `other`.
pub fn Rules.new(tag: Str) -> Rules {
  Rules { code: code_of(tag), counting: lineage(tag).filter_map(name => counting(name)).first() }
}

pub fn Rules.is_known(self) -> Bool { @counting is not none }

// The form for an amount, as in "2 days".
pub fn Rules.cardinal(self, number: Number) -> Form {
  rule = @counting else return :other
  if number.has_half { fraction_form(rule, number.whole) } else { whole_form(rule, number.whole) }
}

fn whole_form(rule: Counting, n: Size) -> Form {
  match rule {
    :english | :danish | :spanish | :polish | :czech | :romanian if n == 1 => :one
    :sami | :arabic | :hebrew if n == 1 => :one
    :persian | :tigrinya | :french if n <= 1 => :one
    :icelandic | :ukrainian | :croatian | :lithuanian | :latvian if ending(n) == 1 => :one
    :slovenian if n % 100 == 1 => :one
    :filipino if n % 10 is not 4 | 6 | 9 => :one
    :sami | :arabic | :hebrew if n == 2 => :two
    :slovenian if n % 100 == 2 => :two
    :slovenian if n % 100 is 3 | 4 => :few
    :polish | :ukrainian | :croatian if 2 <= ending(n) <= 4 => :few
    :czech if 2 <= n <= 4 => :few
    :lithuanian if 2 <= ending(n) <= 9 => :few
    :romanian if n == 0 or 1 <= n % 100 <= 19 => :few
    :polish | :ukrainian => :many
    :french | :spanish if n > 0 and n % 1_000_000 == 0 => :many
    :latvian if ending(n) is 0 | 11..=19 => :zero
    :arabic if n == 0 => :zero
    :arabic if 3 <= n % 100 <= 10 => :few
    :arabic if n % 100 >= 11 => :many
    else => :other
  }
}

// The form for `whole` and a half.
table fraction_form(rule: Counting, whole: Size) -> Form {
  :danish or :french      | 0..=1 => :one
  :persian or :hebrew     | 0     => :one
  :filipino               | _     => :one
  :romanian or :slovenian | _     => :few
  :czech or :lithuanian   | _     => :many
  _                       | _     => :other
}

// Whether a fraction has the form of its whole part when it's a position. Elsewhere it has `other`.
pub fn Rules.ranks_fractions(self) -> Bool { @code == "mk" }

// The form for a position, as in "2nd day".
pub fn Rules.ordinal(self, number: Number) -> Form {
  if number.has_half and not @ranks_fractions() { return :other }
  n = number.whole
  match @code {
    "en" | "mk" if ending(n) == 1 => :one
    "en" | "mk" if ending(n) == 2 => :two
    "en" | "uk" if ending(n) == 3 => :few
    "be" if ending(n) is 2 | 3 => :few
    "mk" if ending(n) is 7 | 8 => :many
    "sv" if 1 <= ending(n) <= 2 => :one
    "fr" | "ro" | "vi" | "sq" | "hi" | "fil" | "tl" if n == 1 => :one
    "ne" if 1 <= n <= 4 => :one
    "bn" if n is 1 | 5 | 7..=10 => :one
    "hu" if n is 1 | 5 => :one
    "it" if n is 8 | 11 | 80 | 800 => :many
    "sq" if ending(n) == 4 => :many
    "hi" | "bn" if n is 2 | 3 => :two
    "hi" | "bn" if n == 4 => :few
    "hi" | "bn" if n == 6 => :many
    else => :other
  }
}

// The part of a number that a noun agrees with: its last digit, or its last two if they're a teen.
fn ending(n: Size) -> Int {
  if 11 <= n % 100 <= 19 { n % 100 } else { n % 10 }
}
