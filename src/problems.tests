import ./comparison { Audience }
import ./fixtures { catalog_of }

// Returns the subject and the line of each problem that the second language has in the message a.
fn subjects_in(lines: [Str]) -> List<Text> {
  audience = Audience(catalog_of(lines))
  audience.compare("a").versions[1].problems.map(problem => {
    "{problem.subject() else "none"}: {problem.describe(audience.catalog)}"
  })
}

test "each sort of problem has the subject that earlier runs have saved" {
  (text, subject) = each(
    ("en a=", `D {s}`),
    (`en a={s, select, x {{t}} other {}}`, `I {t}`),
    (`en a={s, select, other {}}`, `S {s}`),
    (`en a={s, select, x {{@b}} other {}}`, "M"),
    (`en a={s, plural, other {}}`, `P {s} lacks one #1`),
    (`en a={s, plural, one {} two {} other {}}`, `P {s} never picks two`),
    (`xx a={s, plural, other {}}`, "P unknown rules"),
    ("en", "F"),
    (`en a={`, "none"),
  )
  found = subjects_in([`nb a={s, select, x {} other {}}`, "nb b=Hei", text])
  expect found.map(line => line.cut(':').0) == [subject]
}

test "two plurals that lack the same form are told apart" {
  text = `en a={n, plural, other {}}{n, selectordinal, =1 {} two {} few {} other {}}`
  expect subjects_in([`nb a={n, plural, one {} other {}}`, text]) == [
    `P {n} lacks one #1: Lacks the plural form one, as when n = 1`,
    `P {n} lacks one #2: Lacks the plural form one, as when n = 21`,
  ]
}

// The first two plurals need `many` for 5 and 15, which go the same ways until English names 15.
test "a subject stays with its plural when another language splits a shared line" {
  plurals = [0, 10, 37].map(offset => "\{n, plural, offset:{offset} one \{} few \{} other \{}}")
  lines = [`nb a={n, plural, one {} other {}}`, "pl a={plurals.join("")}"]
  (shared, split) = (subjects_in(lines), subjects_in(lines + [`en a={n, plural, =15 {} other {}}`]))
  expect shared.map(line => line.words().list()[4]) == ["#1:", "#3:"]
  expect split.map(line => line.words().list()[4]) == ["#1:", "#2:", "#3:"]
}
