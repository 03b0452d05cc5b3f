// Guesses the value of each placeholder in a message, once for all of its languages.
import unicode
import ./reading { Reading, each_piece }
import ./syntax { Format, Placeholder }

// A number is in hundredths, since a percentage is a share of one.
pub type Guess = person(Text) | date(Text) | time(Text) | number(hundredths: Int)

table can_print(format: Format, guess: Guess) -> Bool {
  :plain                           | _          => true
  :number or :percent or :money(_) | :number(_) => true
  :date                            | :date(_)   => true
  :time                            | :time(_)   => true
  _                                | _          => false
}

// Each name has a guess for each of its formats, in order of first use, or just one if it has none.
pub type Guesses { by_name: Map<Text, List<Guess>> }

pub fn Guesses.new(readings: [Reading]) -> Guesses {
  var by_name = Map<Text, List<Guess>>()
  for name, formats in formats_in(readings) {
    position = by_name.size
    by_name[name] = if formats.is_empty() {
      [guess_for(name, :plain, position)]
    } else {
      formats.map(format => guess_for(name, format, position))
    }
  }

  Guesses { by_name }
}

// It's always the first that will do, so all the formats that can share a value get the same one.
pub fn Guesses.of(self, placeholder: Placeholder) -> Guess {
  own = @by_name.get(placeholder.name) else panic("every placeholder has a guess")
  own.first_where(guess => can_print(placeholder.format, guess))
    else panic("each of its formats has a guess")
}

// Returns every name in order of first use, with its formats other than the plain one.
fn formats_in(readings: [Reading]) -> Map<Text, List<Format>> {
  var formats = Map<Text, List<Format>>()
  for reading in readings {
    each_piece(reading.pieces, piece => match piece.content {
      :placeholder(Placeholder { name, format, .. }) => {
        edit own = formats.get_or_insert(name, [])
        if format is not :plain { _ = own.push_unique(format) }
      }
      :choice(choice, _) => { _ = formats.get_or_insert(choice.name, []) }
      :text(_) | :gap(_) => {}
    })
  }

  formats
}

const people: List<Text> = ["Kari", "Ola", "Amina", "Piotr", "Máret", "Yusuf", "Olena", "Linh"]

// A placeholder whose name begins or ends with one of these is taken to be that kind of value.
const person_words: List<Text> = ["navn", "namn", "name"]
const date_words: List<Text> = ["dato", "date", "frist", "deadline"]

const amount_words: List<Text> = [
  "beløp", "belop", "amount", "sum", "total", "sats", "inntekt", "income",
]

const count_words: List<Text> = [
  "antall", "count", "nummer", "number", "dager", "days", "uker", "weeks",
]

// A guess depends on the name's position among the message's, so that two that were swapped look
// different.
fn guess_for(name: Str, format: Format, position: Size) -> Guess {
  person = Guess.person(people[position % people.size])
  date = Guess.date("{(position % 28 + 1).zero_pad(2)}.03.2027")
  amount = Guess.number(100 * (12_450 + 1000 * position))
  count = Guess.number(100 * (3 + position))
  match format {
    :date => date
    :time => :time("{((9 + position) % 24).zero_pad(2)}:30")
    :percent => :number(60 + position)
    :number if suggests(name, count_words) => count
    :number | :money(_) => amount
    :plain if suggests(name, person_words) => person
    :plain if suggests(name, date_words) => date
    :plain if suggests(name, amount_words) => amount
    :plain if suggests(name, count_words) => count
    :plain => person
  }
}

fn suggests(name: Str, words: [Text]) -> Bool {
  lower = unicode.lower(name)
  words.any(word => lower.starts_with(word) or lower.ends_with(word))
}
