# What Each Language Shows

This terminal program shows an application's translated messages as their readers get them, with every language side by side. It follows fallbacks, includes and plural forms, so that a designer can find mixed languages and missing amounts before a reader does. It never changes your message files, and only writes accepted.txt beside them.

## Browsing your messages
Build the program, and give it a folder with a JSON file for each language. The folder demo has five languages, with mistakes made on purpose.

    stet build
    tmp/main demo

The program lists the messages, with a letter under each language that has a problem. Press End, ↑ and Enter to open `utbetaling.neste`. Its rows have sample values that between them reach every branch, and borrowed words have the color of the language that they came from. You can see that Polish loses the amount for 2 days, and that Ukrainian says "one day" for 21. The problems are listed below the rows.

    D pl  Drops {beløp} when dager = 2
    D uk  Drops {dager} when dager = 21

| Where | Keys |
|-|-|
| The list | ↑ ↓ move, and Enter opens a message. `s`, `/` and `p` narrow by screen, wording and problem. `l` picks the language whose words are listed and whose problems count. `c` clears all four. |
| An open message | ↑ ↓ scroll to more rows and the problems. ← → show languages that don't fit. `n` and `p` go to the next and previous message, `a` accepts a problem, and Esc goes back. |
| Both | `t` names the language of each borrowed phrase, for when color won't do. `?` explains the marks, and `q` quits. |

### Your files
Name each file by its language's tag, as in nb.json and en-GB.json. Keys may be flat or nested, and a key's first part is its screen. Texts are in ICU MessageFormat, and `{@key}` includes another message.

    {
      "felles.dager": "{dager, plural, one {én dag} other {# dager}}",
      "utbetaling.neste": "Du får {beløp, number, currency} for {@felles.dager}."
    }

A reader whose language lacks a message gets the *source* language's. An optional languages.json names the source, and the fallbacks to try before it. Each language that it names needs a file. If it names no source, that's nb, no or en, in that order and in any region, or else the first file by name.

    { "source": "nb", "fallbacks": { "pl": ["en"] } }

A file with bad JSON, a repeated key or a value that isn't text stops the program with exit code 1. A mistake inside one message only marks that message as broken.

### The marks
Each language's version of a message is compared with the *original*. That's the source's version, or if it's missing or broken, the next language's. The first six marks are serious.

| Mark | Problem | What it means |
|-|-|-|
| D | Dropped placeholder | The reader doesn't get a value that the original gives, in some branch or in all. |
| I | Invented placeholder | The text has a placeholder where the original has no use for it. |
| S | Missing branch | A select lacks one of the original's labels, so those readers get the text for `other`. |
| L | Loop of includes | Messages include each other in a circle. The problem's line gives the whole loop. |
| X | Missing, with no fallback | Neither the language nor its fallbacks have the message, or one that it includes. |
| B | Broken message | The text, or one that it includes, can't be understood or is too large. |
| M | Mixed languages | The reader gets words in more than one language. |
| P | Plural forms | A plural lacks a form that its language needs, or has a branch that no number picks, or its language's rules aren't known. |
| F | Fallback, untranslated | The reader gets another language's text. |

## Checking a build
With `--report`, the program prints the problems that haven't been accepted, and exits. It needs no terminal. `--language` keeps the report to one language, whose tag has to be spelled as in its file's name.

    $ tmp/main demo --report --language pl | cut -f 1-4 | tail -n 2
    soknad.mottatt	pl	M	Mixes pl and en; felles.kontakt is from en; felles.telefon is from nb
    utbetaling.neste	pl	D	Drops {beløp} when dager = 2

Each problem in each language is a line of six fields, with tabs between them. They are the key, the language, the mark, the problem's line, the original as written, and the text that the reader gets, as written. A missing text is an empty field, and a tab or line break in a field becomes a space. The lines are in the list's order of keys and then languages, and then in the order of the marks above.

| Exit code | Meaning |
|-|-|
| 0 | Nothing worse than M, P or F was printed. |
| 1 | A file can't be loaded, or the report can't be written. |
| 2 | The language has no file, or the command line is wrong, as when it has `--language` without `--report`. |
| 3 | A D, I, S, L, X or B was printed, so a build can stop on it. |

## Limits to know before you trust a build
**These mistakes pass.**
- A label is renamed in one select, but another select on that placeholder still has it, perhaps in an included message.
- A select stands in place of a plural.
- A plural has lost its offset.
- A select's value is printed in place of the select, so readers get the original's label.
- A format or a style is changed, or a style is unknown, as in `{beløp, number, valuta}`. An unknown format, as in `{beløp, tall}`, is marked B.
- Markup such as `<b>` is dropped.
- A plural form such as `one` drops a placeholder, in a language whose [plural rules aren't known](#languages). That's only marked P.
- A name or a label is one that ICU refuses, such as `{first-name}` or `ikke-innvilget`.

**A build may check less than you think.**
- One acceptance covers a placeholder's drop in every branch, though the problem's line names just one.
- A file whose name isn't a language tag, such as messages_en.json, is skipped in silence.
- If you give `--language` more than once, only the last counts.

**A build may fail though your files are right.**
- `{n, spellout}`, `{n, ordinal}`, `{n, Number}`, the label `=1.5` and a lone `}` are marked B, though ICU takes them.
- A message file that links to another folder is refused, with exit code 1 and "access is denied".

**Five bugs are known, and aren't fixed.**
- A borrowed telephone number is marked M if it has markup around it.
- In tmux, a line with a soft hyphen (U+00AD) can lose its last letters.
- Giving your own value for a count can add rows that show no new branch, and don't have your value.
- In a low terminal, ↓ and End don't scroll the help. Page Down does.
- The list shows a question mark at a Windows line break.

## Accepting problems
Some problems are harmless, such as an untranslated telephone number. In an open message, `a` opens a menu of each language's problems. Enter accepts one, or takes its acceptance back. Those marked L, X or B can't be accepted. An acceptance covers one problem, in one message, for one language, and doesn't spread through includes or fallbacks.

An accepted problem has no mark, and doesn't count under its kind or Any problem. Every other problem is *open*. The open message still shows an accepted problem's line, ending in "(accepted)", and Accepted in the problem menu lists the messages that have one.

**An acceptance holds only while the reader's version and the original are as they were.** That covers each one's text as written, all that it includes, and the language that each of those comes from. Otherwise the problem is open, its line ends in "(changed since accepted)", and you can accept it anew. Other messages and languages, a file's layout and the line's example values make no difference.

A language that rightly needs fewer branches than the original is marked S too, though extra labels alone are fine. To clear the mark, accept it, or repeat the text under each of the original's labels.

Each change is saved at once, in accepted.txt in the folder, which is meant for version control.

## Searching
Press `/` and type. A message is listed if your words appear, one after another, in a text that some reader can get from it. That covers every combination of branches that can occur together, even if the open message has no row for it, and text that comes through includes and fallbacks.

Readers don't see markup such as `<b>` and `</lenke>`, so a text is searched both as it's written and with all its markup left out. `Du <b>får</b> svar` is found by `du får svar` and by `<b>får`. `<br>`, `<br/>` and `<br />` each leave a space.

The files can't say which names and numbers real readers have. So **a filled-in name, number or date matches only the sample values that the open message shows for that placeholder.** In the demo, `mor til 2 barn` is found and `mor til 7 barn` isn't. If a screenshot has other values, type the words before or after them, or give them in languages.json.

## Giving your own sample values
The program guesses a placeholder's value from its format or its name, and uses a first name when it can't. So `Du får {ytelse} fra {kontor}.` reads "Du får Kari fra Ola." To give better values, add them to languages.json, by the placeholder's exact name.

    { "samples": { "ytelse": "dagpenger", "kontor": "Nav Grünerløkka", "beløp": 18200 } }

The list, the open message and the search then have your value in place of the guess, in every language, and through includes and fallbacks. Other placeholders keep their values, and a name that no message uses is ignored.

- **A text** is printed exactly as it's written, whatever the placeholder's format. Braces and markup in it mean nothing.
- **A whole number,** from 0 to 999,999,999, is printed as a count is, with the language's separators and the placeholder's currency. As a percentage, 1 is 100 %, so give a text such as `"60 %"` there.
- **Anything else,** or an empty text, stops the program as it starts, with exit code 1 and the placeholder's name, even if no message uses it.

If a plural or a select looks at the placeholder, your value picks its branch, in the list and in the open message's first rows. The rows after those show the remaining branches and the problems' examples, with the program's own values where yours won't do. So with `"dager": 14`, you see "14 dager", and then "én dag".

## What's proved
The proofs start once the files are read and their texts parsed, and stop before anything is drawn or printed. So noticing that a text is broken is only tested, and so is what ends up on the screen. The proofs don't rule out a crash.

- **Fallbacks.** A reader gets their own text whenever there is one, even if it's empty, and otherwise that of the first fallback that has it. Their language's fallbacks come before the source's, the nearest first, and no other language is tried. Those that their language names are tried in the order named. The order of further ones that are equally near is only tested, and so is which ones a language names, in languages.json or by its tag.
- **Includes.** Putting a message together always ends, and gives the message's own parts in order. Each include is replaced by what that reader gets for it, or by a gap that says it's missing, broken, a loop or too large. It's only tested that a missing, broken or too large message is then flagged X or B, that no other is, and where the limits on size lie.
- **Loops.** If a message is part of a loop for some reader, it's flagged for them with every step of a real loop. No loop is made up. It's only tested that the loop is a shortest one, and that a message which merely leads into a loop is flagged too.
- **Placeholders.** A name is flagged as dropped exactly when the translation lacks it altogether, or loses it for some sample values. It's flagged as invented exactly when the original lacks it altogether, or when for some sample values the translation prints it, and the original neither prints it nor picks a branch by it. If it takes certain values to bring that out, a row has them. Finding the branches that tell the count without printing it, as "one day" does, is only tested.
- **Missing branches.** A label is flagged exactly when one of the original's selects has it, and the translation selects on that name but never with that label. The extra labels that the line names are only tested.
- **Your own values.** If plurals or selects look at your values, at least one row is made for all of them together. Where your text is filled in, it's just as you wrote it, except for a `#` with an offset. It's only tested that this row takes the branches that your values should, that your values reach the list, the search and every placeholder, that numbers are printed rightly, and that your values don't change the problems or other placeholders' values.
- **Colors.** Each phrase in a row has the color of the language that wrote it, unless that's the reader's own. The colors of filled-in values are only tested, and so is that languages differ in color. The first 10 do on a terminal with 16 colors, 20 with 256, and 1,000 with full color.
- **The list.** It holds, in order, exactly the messages that match the chosen screen, problem and language, and that the search finds. That's still so after each acceptance. The menus are only tested, and so is which kind each problem counts as.
- **Acceptances.** A problem is open unless it was accepted for that message and language, with the same digest of the texts. An L, X or B is always open. A message's marks in the list, and the problems that the report picks from it, are just the open ones. Accepting a problem, or taking that back, changes no other problem's acceptances. It's only tested that doing so takes effect, that accepted.txt tells a reader's problems apart, that the digest changes just when the texts do, and that the report goes through every message and has the right exit code.
- **The search.** It skips most texts to save time, and that never changes its answer. It's only tested that it finds what readers can get, that it finds nothing else, and that it ends.

Placeholders and missing branches aren't compared in a version that's itself flagged as missing, broken or too large.

Wherever these rules speak of sample values, it's only tested which branch a value picks, and that the samples go every way that real values can. They don't in a language whose plural rules aren't known, so its plurals are marked P. And their only fractions are halves, which reach every branch, but not every combination of two languages' branches.

## What's only tested
Everything else is only tested, including that every branch has a row, and that each branch which your own values can reach has a row with them. `stet prove` checks the proofs, and `stet test --scripts` runs the tests.

- Rows, flags and searches are compared with a slow model on random catalogs in Bokmål, English, Polish and Ukrainian. Those have branching fallbacks, loops, missing and broken messages, two counts, offsets, ordinals, formatted numbers and dates, and markup, and each is tried with and without a team's values. The search is also compared with every text of messages whose choices depend heavily on each other.
- Acceptances are compared with that model too, as texts and fallbacks change. Saving is tested with several programs at once, a failing disk and power cuts. The limits in package.stet keep the program from writing any file but accepted.txt.
- Values are read back from random rows, to check that each placeholder has just one, and that it picks the branches shown. That includes a select and a plural on the same name, which the model never has.
- Random messages lose each closing brace in turn, to check that they're then broken.
- Every known language's plural rules, for amounts and positions, are tested against CLDR's conditions as ICU 72 has them, on the whole and half numbers up to 1,124 and some in the millions. The separators in numbers are tested against a table of ICU's.

## Fine points
NOTES.md has the rules that this page leaves out.

### Languages
The plural rules and number separators of these languages are known, in any region or script: am, ar, be, bg, bn, bs, ckb, cs, da, de, el, en, es, et, fa, fi, fil, fr, he, hi, hr, hu, id, is, it, ja, kmr, ko, ku, lt, lv, mk, my, nb, ne, nl, nn, no, om, pa, pl, prs, ps, pt, ro, ru, se, sk, sl, sma, smj, smn, sms, so, sq, sr, sv, sw, ta, th, ti, tl, tr, uk, ur, vi and zh. Dari (prs) follows fa, and Kurmanji (kmr) follows ku. A plural in any other language is marked P, and is shown with its `other` branch unless one names the number.

### Guessed values
A placeholder's value is guessed once for the whole message, from the first format that it's given. That's in the source, or else in the next language, even through an include. If it has no format anywhere, its name decides. So `{beløp, number, currency}` in nb and `NOK {beløp}` in en read "12 450 kr" and "NOK 12,450".

- Numbers, amounts and percentages share one number. A percentage is a share of one, so "60 %" reads "0,6" where it has no format, or just a number's.
- A date, a time and a number can't share a value. Each of them gets its own guess, and the first is the one that's printed where there's no format.
- A guess is never one of the placeholder's labels, in any language's select, since it's printed for `other`. It moves on to a larger number, a later year or another name.

### Your own text in a plural
A text of plain digits counts as that number, so `"01"` reads "01 dag", and `#` takes any offset off it. It may have any number of leading zeros, and then up to 16 digits, or 17 as far as 72,057,594,037,927,936. Any other text picks `other`.

Your values don't change the marks, the acceptances or the report, unless a placeholder is lost or invented just where your text goes a way that no number does. A text may take two languages' plurals to `other`, as with a Polish original and Lithuanian, or `"01"` may pick a plural's `one` but not a select's `1`. Such a problem is flagged too.

### Saved acceptances
accepted.txt has a sorted line for each acceptance, with tabs between the key, the language, the problem and a digest of the texts.

    felles.telefon	en	F	c70b9e4138f571622564bc7419f51eea

Saving keeps every other acceptance that's in the file by then, even for messages that are gone. If it fails, the menu says why, and nothing changes. Only this program's saves wait for each other, so an editor's or git's write in the instant before one can be lost. Just looking writes nothing. A line that can't be understood, such as a merge's `<<<<<<< HEAD`, stops the program as it starts, with exit code 1 and the line's number.

If accepting takes a message off the list, it stays open, and `n` and `p` go to its former neighbors.

### Contrived messages
A search never gives up or guesses, so a contrived message can make it hang, and even Ctrl-C has to wait for it. That takes about twenty optional paragraphs that all have the typed words and all occur twice, and a search that spans both copies. A search also can't join a й that's written as и and a combining breve, if the breve begins another branch or include.

Contrived files can be slow to load too. A loop of 5,000 messages takes about 20 seconds and 2 GB. Choices nested 200 deep through includes take more than 40 seconds, as does a select that prints its value in each of 1,000 branches.
