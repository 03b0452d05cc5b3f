# Reviews
The first review's bugs 1 and 3, and the second's 1 to 4, have since been fixed.

## 2027-01-09, after the team's sample values
One bug that matters, and four small ones. Each was seen in the built program. nb is the source, and a message's key is `a` unless it's named.

### Bugs, worst first
1. **A missing `}` after a style isn't marked B, and the words after it vanish.**
   - Input: nb's `a` is `Du får {beløp, number, currency}. Les mer: {@b}`, en's is `You get {beløp, number, currency. Read more: {@b}`, and `b` is `nav.no` in both.
   - Right: en is marked B, and the report exits with 3. The text has two `{` and one `}`, and a mistake inside a message marks it as broken (NOTES.md). ICU 72 refuses it for its unmatched braces, so no reader gets it.
   - Seen: en reads "You get 12,450", with "No problems". The report is empty and exits with 0.
   - In the original, the same slip blames a correct translation. With nb `Svar innen {frist, date, long, ellers mister du {ytelse}.` and en `Reply by {frist, date, long}, or you lose {ytelse}.`, nb has no mark, and en has "Invents {ytelse}".
2. **A borrowed telephone number is marked M if it has a tag around it.**
   - Input: nb's `a` is `Ring {@t}`, and its `t` is `<lenke>55 55 33 33</lenke>`. en's `a` is `Call {@t}`, and it has no `t`.
   - Right: no mark on `a`. A borrowed telephone number isn't flagged (NOTES.md), and readers don't see tags (README.md).
   - Seen: "Mixes en and nb; t is from nb".
3. **A team's text doesn't always pick the plural branch that README.md says.**
   - Input: `{n, plural, one {# dag} other {# dager}}`, with `"n": "01"`.
   - Right: "01 dag", since a text of plain digits counts as that number.
   - Seen: "01 dager", which a search finds too. Likewise `"05"` takes Polish to `other`, its form for fractions.
   - The other way around, any other text should pick `other`. In Czech, `"2.5"` does, but `"1.5"` picks `many`.
4. **In tmux, a line with a soft hyphen (U+00AD) can lose its last letters.** It depends on the terminal: tmux gives that character a column.
   - Input: nb, nn and en all have `"Søk om arbeids\u00adavklarings\u00adpenger i dag"`. Open it in 60 columns, and in 100.
   - Right: the whole sentence, as in 80 columns.
   - Seen: in 60, the word "i" is gone. In 100, "penger" has lost its "r".
5. **A team's count adds rows that show no new branch, and don't have the team's value.**
   - Input: `{r, select, a {A} b {B} c {C} d {D} other {O}} {n, plural, one {én dag} other {# dager}}`, with `"n": 14`.
   - Right: five rows with 14, and one for "én dag". The later rows are for the remaining branches, with the program's values only where the team's won't do (README.md).
   - Seen: nine rows, four of them with n = 1.

### For the owner to decide
These look deliberate, and most are in README.md or NOTES.md, but each could hurt a user.
- **Should one select hide another's renamed branch?** en's `a` is `{r, select, mother {Mother} other {Father}} {@b}`, where nb has `mor`. If en's `b` selects on `r` with `mor`, a mother reads "Father she". Nothing is marked, and the report exits with 0.
- **Should a build pass if a language's plural rules aren't known?** nb prints `{beløp}` in both `one` and `other`, and Catalan only in `other`. That's marked P and not D, so the report exits with 0.
- **Should a file whose name isn't a language tag be skipped in silence?** Beside nb.json, the files pl.JSON, messages_en.json and sr@latin.json each dropped a placeholder. The report was empty and exited with 0.
- **Should an unknown style be ignored?** A translated `{beløp, number, valuta}`, for the original's `currency`, has no mark.
- **Should a team's text be able to fail a build?** With a Polish original that prints `{x}` just in `other`, and Czech just in `many`, the report is empty. `"n": "mange"` adds a D, and it exits with 3.
- **Should a team's text in a plural show a form that no reader gets?** `"1 000"`, as copied from a screenshot, gives Polish "1 000 dnia", its form for fractions.
- **Should a team's number always be printed as a count?** 60 as a percentage reads "6 000 %", and the year 2027 reads "2 027".
- **Should a guess outlive the team's value?** nb is `Du får {y}.`, and only en selects on `y`. If the team's value is one of en's labels, a row still reads "Du får Kari.", and `får kari` finds it.
- **Should `{n, spellout}` and `{n, ordinal}` be broken?** ICU has both. They're marked B, which can't be accepted.
- **Should a message file be allowed to link to another folder?** It stops the program with exit code 1, and advice about package.stet that a designer can't use.

### Tried, with nothing else found
- Odd sample values and bad files: `-0`, `1e400`, repeated names, control characters, UTF-16, a file cut short, and deep nesting.
- 120 random catalogs from 29 languages, with selects, plurals, ordinals and offsets on the same names. None crashed, and each report was the same with and without a team's values.
- 4,425 small slips in three messages, against ICU 72's parser, which found bug 1.
- Accepting from two programs, taking it back, replacing a message file meanwhile, cutting accepted.txt short, a linked folder, and keys that are empty or have tabs.
- Scrolling a letter that's taller than the screen, tiny terminals, and searches with soft hyphens, curly apostrophes and other alphabets.
- Sizes: 20,000 messages in ten languages with 5,000 team values, 10,000 in forty languages, and a select of 250 countries in 200 messages. Each started and reported in under 6 seconds.

## 2027-01-09, a second review of the same code
This looked where the review above didn't, and that one's bugs weren't tried again. It found six more, each seen in the built program. The first two matter most, and none loses data. As above, nb is the source, and a message's key is `a`.

### Bugs, worst first
1. **One placeholder gets two different values in the same row.**
   - Input: nb is `Du har {totalDays, number} dager igjen.`, and en is `You have {totalDays} days left.`
   - Right: the same number in both. The translation is correct, and a row is what each language shows for the same values.
   - Seen: "Du har 3 dager igjen." beside "You have 12,450 days left." A search for `you have 3 days` finds nothing, though the open message shows 3 for that placeholder (rule 8).
   - Likewise `Du får {utbetaling, number, currency}.` and `You get NOK {utbetaling}.` read "Du får 12 450 kr." and "You get NOK Kari."
2. **An invisible direction mark inside braces gets a correct text marked B.** Those who write Arabic or Persian use such marks to keep a placeholder in place.
   - Input: nb is `Hei, {navn}!`, and ar is `"مرحبا {navn\u200f}"`. The same goes for U+200E, and for either mark before a name or between a plural's branches.
   - Right: no mark. Texts are in ICU MessageFormat (README.md), where both marks are white space, and ICU 72 takes each of these.
   - Seen: "Broken: a in ar: expected `}` at character 12", where a `}` seems to be. The report exits with 3, and a B can't be accepted.
3. **A select's `other` can print a guess that has its own branch.**
   - Input: `{antall, select, 1 {ett barn} 2 {to barn} 3 {tre barn} other {{antall} barn}}`.
   - Right: the row for `other` has a number that picks `other`. A reader with 3 gets "tre barn", so no reader gets "3 barn" (rule 9).
   - Seen: that row reads "3 barn", and a search for `3 barn` lists the message.
4. **A search misses words that have a zero-width space in them.**
   - Input: `"Søk om arbeids\u200bavklarings\u200bpenger i dag"`, and a search for `arbeidsavklaringspenger`.
   - Right: it's listed (rule 8), as it is with a soft hyphen. The list and the open message show just that word.
   - Seen: "0 of" the messages, with or without spaces typed at the breaks. U+2060 and U+FEFF do the same, so `ring oss` misses `"Ring\u2060 oss"`.
5. **In a low terminal, ↓ and End don't scroll the help.**
   - Input: the demo in 80 columns and 15 rows. Press `?`, and then ↓ or End.
   - Right: it scrolls to the marks B, M, P and F. The help itself says that those keys scroll.
   - Seen: nothing moves. Page Down works.
6. **The list adds a question mark at a Windows line break.**
   - Input: `"Linje en\r\nLinje to"`.
   - Right: "Linje en↵Linje to". The open message and the report both take CR LF as one line break.
   - Seen: "Linje en?↵Linje to".

### For the owner to decide
Each of these lets a real mistake pass a build, since the report exits with 0.
- **Should one acceptance cover a drop in every branch?** nb is `{r, select, avslag {Du skylder {beløp}} ja {Du får {beløp}} other {Sats: {beløp}}}`, and en has the amount only in `other`. The one line is "Drops {beløp} when r = avslag". Accepting that also clears the drop for `ja`, which no line names.
- **Should a select in place of a plural pass?** nb is `Du har {n, plural, one {én dag} other {# dager}}`, and en is `You have {n, select, one {one day} other {{n} days}}`. Readers get "1 days". The open message also makes up the count "one", so nb reads "Du har one dager", and a search finds that.
- **Should a lost offset pass?** nb is `{n, plural, offset:1 =1 {Du} one {Du og én til} other {Du og # andre}}`, and en is `{n, plural, =1 {You} other {You and # others}}`. "Du og 2 andre" is then "You and 3 others".
- **Should a select's value pass when it's printed in place of the select?** nb is `{r, select, mor {Mor} other {Far}} søker`, and en is `{r} applies`, which gives its readers the Norwegian label.
- **Should a name or a label that ICU refuses pass?** ICU 72 refuses `{first-name}`, `{user.name}` and the label `ikke-innvilget`, so its readers get no text. The other way around, it takes `{n, Number}`, `=1.5` and the `}` in `Hei :-}`, which are marked B.
- **Should `--language en --language pl` be refused?** It reports on pl alone, without saying so, and exits with 0 though en has a D.

### Tried, with nothing else found
- 150 random plurals and ordinals in each of 65 languages, against ICU 72's rules. All 9,262 drops, lacking forms and unused branches agreed.
- 900 random texts with apostrophes, `#` and braces, against ICU 72's output. The program printed them alike, apart from those that it marks B for a lone `}`.
- Searches in Arabic, Persian, Hindi, Thai, Korean, Turkish, Greek and Vietnamese, with direction marks, and pasted with tabs and line breaks.
- Folders named `.`, `..` or with wildcards, one that's replaced while a message is open, stray and odd JSON files, a full disk for the report, and huge numbers in labels.
- Keys pressed behind a menu, resizing, and the accept menu with twenty languages.
- Sizes: 20,000 screens in the menu, and four plurals or three selects nested in opposite orders in ten languages, each in about a second or less. The slowest was a select of 250 countries in each of 12 branches, in ten languages. That takes 0.6 seconds for each such message, at the start and whenever it's opened.
