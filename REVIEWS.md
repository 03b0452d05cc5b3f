# Reviews

## 2027-01-09, after the team's sample values
One bug that matters, and four small ones. Each was seen in the built program. nb is the source, and a message's key is `a` unless it's named.

### Bugs, worst first
1. **A missing `}` after a style isn't marked B, and the words after it vanish.**
   - Input: nb's `a` is `Du får {beløp, number, currency}. Les mer: {@b}`, en's is `You get {beløp, number, currency. Read more: {@b}`, and `b` is `nav.no` in both.
   - Right: en is marked B, and the report exits with 3. The text has two `{` and one `}`, and a mistake inside a message marks it as broken (NOTES.md). ICU 72 refuses it for its unmatched braces, so no reader gets it.
   - Seen: en reads "You get 12,450", with "No problems". The report is empty and exits with 0.
   - In the original, the same slip blames a correct translation. With nb `Svar innen {frist, date, long, ellers mister du {ytelse}.` and en `Reply by {frist, date, long}, or you lose {ytelse}.`, nb has no mark, and en has "Invents {ytelse}".
2. **A borrowed telephone number is marked M if it has a tag around it.**
   - Input: nb's `a` is `Ring {@t}`, and its `t` is `<lenke>55 55 33 33</lenke>`. en's `a` is `Call {@t}`, and it has no `t`.
   - Right: no mark on `a`. A borrowed telephone number isn't flagged (NOTES.md), and readers don't see tags (README.md).
   - Seen: "Mixes en and nb; t is from nb".
3. **A team's text doesn't always pick the plural branch that README.md says.**
   - Input: `{n, plural, one {# dag} other {# dager}}`, with `"n": "01"`.
   - Right: "01 dag", since a text of plain digits counts as that number.
   - Seen: "01 dager", which a search finds too. Likewise `"05"` takes Polish to `other`, its form for fractions.
   - The other way around, any other text should pick `other`. In Czech, `"2.5"` does, but `"1.5"` picks `many`.
4. **In tmux, a line with a soft hyphen (U+00AD) can lose its last letters.** It depends on the terminal: tmux gives that character a column.
   - Input: nb, nn and en all have `"Søk om arbeids\u00adavklarings\u00adpenger i dag"`. Open it in 60 columns, and in 100.
   - Right: the whole sentence, as in 80 columns.
   - Seen: in 60, the word "i" is gone. In 100, "penger" has lost its "r".
5. **A team's count adds rows that show no new branch, and don't have the team's value.**
   - Input: `{r, select, a {A} b {B} c {C} d {D} other {O}} {n, plural, one {én dag} other {# dager}}`, with `"n": 14`.
   - Right: five rows with 14, and one for "én dag". The later rows are for the remaining branches, with the program's values only where the team's won't do (README.md).
   - Seen: nine rows, four of them with n = 1.

### For the owner to decide
These look deliberate, and most are in README.md or NOTES.md, but each could hurt a user.
- **Should one select hide another's renamed branch?** en's `a` is `{r, select, mother {Mother} other {Father}} {@b}`, where nb has `mor`. If en's `b` selects on `r` with `mor`, a mother reads "Father she". Nothing is marked, and the report exits with 0.
- **Should a build pass if a language's plural rules aren't known?** nb prints `{beløp}` in both `one` and `other`, and Catalan only in `other`. That's marked P and not D, so the report exits with 0.
- **Should a file whose name isn't a language tag be skipped in silence?** Beside nb.json, the files pl.JSON, messages_en.json and sr@latin.json each dropped a placeholder. The report was empty and exited with 0.
- **Should an unknown style be ignored?** A translated `{beløp, number, valuta}`, for the original's `currency`, has no mark.
- **Should a team's text be able to fail a build?** With a Polish original that prints `{x}` just in `other`, and Czech just in `many`, the report is empty. `"n": "mange"` adds a D, and it exits with 3.
- **Should a team's text in a plural show a form that no reader gets?** `"1 000"`, as copied from a screenshot, gives Polish "1 000 dnia", its form for fractions.
- **Should a team's number always be printed as a count?** 60 as a percentage reads "6 000 %", and the year 2027 reads "2 027".
- **Should a guess outlive the team's value?** nb is `Du får {y}.`, and only en selects on `y`. If the team's value is one of en's labels, a row still reads "Du får Kari.", and `får kari` finds it.
- **Should `{n, spellout}` and `{n, ordinal}` be broken?** ICU has both. They're marked B, which can't be accepted.
- **Should a message file be allowed to link to another folder?** It stops the program with exit code 1, and advice about package.stet that a designer can't use.

### Tried, with nothing else found
- Odd sample values and bad files: `-0`, `1e400`, repeated names, control characters, UTF-16, a file cut short, and deep nesting.
- 120 random catalogs from 29 languages, with selects, plurals, ordinals and offsets on the same names. None crashed, and each report was the same with and without a team's values.
- 4,425 small slips in three messages, against ICU 72's parser, which found bug 1.
- Accepting from two programs, taking it back, replacing a message file meanwhile, cutting accepted.txt short, a linked folder, and keys that are empty or have tabs.
- Scrolling a letter that's taller than the screen, tiny terminals, and searches with soft hyphens, curly apostrophes and other alphabets.
- Sizes: 20,000 messages in ten languages with 5,000 team values, 10,000 in forty languages, and a select of 250 countries in 200 messages. Each started and reported in under 6 seconds.
