// Guesses the value of each placeholder in a message, once for all of its languages.
import unicode
import ./reading { Reading, each_piece }
import ./syntax { Format, Label, Placeholder }

// A number is in hundredths, since a percentage is a share of one.
pub type Guess = person(Text) | date(Text) | time(Text) | number(hundredths: Int)

table can_print(format: Format, guess: Guess) -> Bool {
  :plain                           | _          => true
  :number or :percent or :money(_) | :number(_) => true
  :date                            | :date(_)   => true
  :time                            | :time(_)   => true
  _                                | _          => false
}

// Each name has a guess for each of its formats, in order of first use, or just one if it has none.
pub type Guesses { by_name: Map<Text, List<Guess>> }

pub fn Guesses.new(readings: [Reading]) -> Guesses {
  usages = usages_in(readings)
  var by_name = Map<Text, List<Guess>>()
  for name, usage in usages {
    position = by_name.size
    formats: List<Format> = if usage.formats.is_empty() { [:plain] } else { usage.formats }
    by_name[name] = formats.map(format => {
      var retries: Size = 0
      loop {
        guess = guess_for(name, format, position, usages.size, retries)
        if not usage.labels.any(label => is_label(guess, format, label)) { return guess }
        retries += 1
      }
    })
  }

  Guesses { by_name }
}

// It's always the first that will do, so all the formats that can share a value get the same one.
pub fn Guesses.of(self, placeholder: Placeholder) -> Guess {
  own = @by_name.get(placeholder.name) else panic("every placeholder has a guess")
  own.first_where(guess => can_print(placeholder.format, guess))
    else panic("each of its formats has a guess")
}

// What all the versions say of one name: its formats, apart from the plain one, and its labels.
data Usage { formats: List<Format> = [], labels: Set<Label> = Set() }

// The names are in order of first use.
fn usages_in(readings: [Reading]) -> Map<Text, Usage> {
  var usages = Map<Text, Usage>()
  for reading in readings {
    each_piece(reading.pieces, piece => match piece.content {
      :placeholder(Placeholder { name, format, .. }) => {
        edit usage = usages.get_or_insert(name, Usage {})
        if format is not :plain { _ = usage.formats.push_unique(format) }
      }
      :choice(choice, _) => usages.get_or_insert(choice.name, Usage {}).labels.extend(choice.labels)
      :text(_) | :gap(_) => {}
    })
  }

  usages
}

// A guess is printed for `other`, so it mustn't be a value that has its own branch, or look like
// one.
fn is_label(guess: Guess, format: Format, label: Label) -> Bool {
  :word(word) = label else return false
  match guess {
    :person(text) | :date(text) | :time(text) => word == text
    :number(hundredths) => word.to_float() is some(number)
      and (number == F64(hundredths) / 100 or (format is :percent and number == F64(hundredths)))
  }
}

const people: List<Text> = ["Kari", "Ola", "Amina", "Piotr", "Máret", "Yusuf", "Olena", "Linh"]

// A label can't have a space, so these are never taken.
const spare_people: List<Text> = [
  "Anne Lise", "Jon Erik", "Siv Hege", "Per Arne", "Inga Marja", "Tor Inge", "Eva Marie",
  "Odd Einar",
]

// A placeholder whose name begins or ends with one of these is taken to be that kind of value.
const person_words: List<Text> = ["navn", "namn", "name"]
const date_words: List<Text> = ["dato", "date", "frist", "deadline"]

const amount_words: List<Text> = [
  "beløp", "belop", "amount", "sum", "total", "sats", "inntekt", "income",
]

const count_words: List<Text> = [
  "antall", "count", "nummer", "number", "dager", "days", "uker", "weeks",
]

// A guess depends on the name's position among the message's, so that two that were swapped look
// different. Each retry has to give a new value, or one that can't be a label.
fn guess_for(name: Str, format: Format, position: Size, name_count: Size, retries: Size) -> Guess {
  step = position + retries * name_count
  pool = if retries == 0 { people[..] } else { spare_people[..] }
  person = Guess.person(pool[position % pool.size])
  date = Guess.date("{(position % 28 + 1).zero_pad(2)}.03.{2027 + retries}")
  amount = Guess.number(100 * (12_450 + 1000 * step))
  count = Guess.number(100 * (3 + step))
  match format {
    :date => date
    :time => :time("{((9 + position) % 24).zero_pad(2)}:30")
    :percent => :number(60 + step)
    :number if suggests(name, count_words) => count
    :number | :money(_) => amount
    :plain if suggests(name, person_words) => person
    :plain if suggests(name, date_words) => date
    :plain if suggests(name, amount_words) => amount
    :plain if suggests(name, count_words) => count
    :plain => person
  }
}

fn suggests(name: Str, words: [Text]) -> Bool {
  lower = unicode.lower(name)
  words.any(word => lower.starts_with(word) or lower.ends_with(word))
}
