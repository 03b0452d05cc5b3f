// The values that are guessed, from the text that they're filled into to the screens and the
// search. printed_values.tests checks them in random messages.
import system { FakeDisk }
import ./filling { shown }
import ./filters { search }
import ./fixtures { rows_of }
import ./screens { app_of, finds, frame_after, has_text, left, wide_lines }

with Fs, Disk, FileInfo, FileControl = FakeDisk.new()

test "guesses suit their names, and differ from each other" {
  expect shown([`nb a={fra} {til} {sluttDato} {Beløp} {antallBarn}`])
    == "Kari Ola 03.03.2027 15_450 7"
}

test "guesses follow their formats" {
  expect shown([`en a={a, number, currency} {b, number, percent} {c, date} {d, time}`])
    == "12,450_kr 61_% 03.03.2027 12:30"
}

test "a placeholder's first format picks its guess, for every other that can print that" {
  (text, expected) = each(
    (`{days} {days, number} {days, number, currency}`, "3 3 3_kr"),
    (`{days} {days, number, currency} {days, number}`, "12_450 12_450_kr 12_450"),
    (`{x} {x, date} {x, number, currency} {x, time}`, "01.03.2027 01.03.2027 12_450_kr 09:30"),
    (`{dato} {dato, time} {dato, date}`, "09:30 09:30 01.03.2027"),
  )
  expect shown(["nb a={text}"]) == expected
}

test "a guessed percentage is a share of one in any other format" {
  expect shown([`nb a={x, number, percent} {x} {x, number, currency}`]) == "60_% 0,6 0,6_kr"
  expect shown([`en a={a} {x} {x, number, percent} {x, number}`]) == "Kari 0.61 61_% 0.61"
}

test "a placeholder has the same value where another language gives it a format" {
  (nb, en, in_nb, in_en) = each(
    (
      `Du har {totalDays, number} dager igjen.`,
      `You have {totalDays} days left.`,
      "Du har 3 dager igjen.",
      "You have 3 days left.",
    ),
    (
      `Du får {utbetaling, number, currency}.`,
      `You get NOK {utbetaling}.`,
      "Du får 12_450_kr.",
      "You get NOK 12,450.",
    ),
    (
      `Du får kr {utbetaling}.`,
      `You get {utbetaling, number, currency}.`,
      "Du får kr 12_450.",
      "You get 12,450_kr.",
    ),
    (`Svar innen {x, date}.`, `Reply by {x}.`, "Svar innen 01.03.2027.", "Reply by 01.03.2027."),
  )
  expect wide_lines([], app_of(["nb a={nb}", "en a={en}"])).has("a · · {in_nb}")
  expect wide_lines(["\r"], app_of(["nb a={nb}", "en a={en}"])).has("{in_nb} {in_en}")
}

test "a guess has each language's separators, or Norwegian's, and a currency only where it's named" {
  lines = [`nb a={x, number, ::currency/EUR} {y, number, integer}`, `ca a={x} {y}`, `en a={x} {y}`]
  app = app_of(lines)
  expect wide_lines([], app).has("a · · · 12_450_EUR 13_450")
  expect wide_lines(["\r"], app).has("12_450_EUR 13_450 12_450 13_450 12,450 13,450")
}

test "a guess that's printed for other is none of the labels" {
  text = `Du har {antall, select, 1 {ett barn} 2 {to barn} 3 {tre barn} other {{antall} barn}}`
  children = app_of(["nb a={text}"])
  expect wide_lines(["\r"], children).filter(line => line.starts_with("Du har"))
    == ["Du har ett barn", "Du har to barn", "Du har tre barn", "Du har 4 barn"]
  expect finds(children, "du har 4 barn") and finds(children, "har tre barn")
  expect not finds(children, "har 3 barn")

  greeting = app_of([`nb a={navn, select, Kari {Hei, sjef} other {Hei, {navn}}}`])
  expect not has_text(frame_after([each("", "\r")], greeting), "Hei, Kari")
}

test "a guess that steps past a label still differs from the others" {
  (text, row) = each(
    (`{antall, select, 03 {} other {{antall}}} {dager}`, "antall = other: 5 4"),
    (`{x, select, 60 {} other {{x, number, percent}}}`, "x = other: 61\u{a0}%"),
    (`{fra, select, Kari {} other {{fra}}} {til}`, "fra = other: Anne Lise Ola"),
  )
  expect rows_of(["nb a={text}"])[1] == row
}

test "a search finds just the value that the languages share" {
  days =
    app_of([`nb a=Du har {totalDays, number} dager igjen.`, `en a=You have {totalDays} days left.`])
  expect finds(days, "you have 3 days") and not finds(days, "you have 12,450 days")

  amount = app_of([`nb a=Du får kr {utbetaling}.`, `en a=You get {utbetaling, number, currency}.`])
  expect finds(amount, "kr 12 450") and not finds(amount, "kr kari")
}

test "a guess for any other word is found only if a row prints it" {
  expect search([`nb a={s, select, mor {} other {}}{t, select, x {} other {Hei {s}}}`], "kari")
    == "a"

  lines = [`nb a={s, select, mor {} other {}}{t, select, x {Hei {s}} other {}}`]
  expect search(lines, "hei mor") == "a" and search(lines, "kari") == ""
}
