# What Each Language Shows

Browses an application's translated messages as readers would get them. It follows fallbacks, includes and plural forms, to expose mixed languages and missing amounts. It never changes your message files, and only writes accepted.txt beside them.

    stet build
    tmp/main demo

The demo has mistakes on purpose. Press End, ↑ and Enter to open `utbetaling.neste`, where Polish loses the amount for 2 days, and Ukrainian says "one day" for 21.

| Where | Keys |
|-|-|
| The list | ↑ ↓ move, and Enter opens. `s`, `/` and `p` narrow by screen, wording and problem. `l` picks the language whose words are listed and whose problems count. `c` clears all four. |
| An open message | ↑ ↓ scroll to more samples and the list of problems. ← → show languages that don't fit. `n` and `p` go to the next and previous message, `a` accepts a problem, and Esc goes back. |
| Both | `t` names the language of each borrowed phrase, for when color won't do. `?` explains the marks, and `q` quits. |

## Guessed values
A placeholder's value is guessed once for the whole message, from **the first format that it's given**: in the source, or else in the next language, even through an include. If it has no format anywhere, its name decides. So `{beløp, number, currency}` in nb and `NOK {beløp}` in en read "12 450 kr" and "NOK 12,450".

- **Numbers, amounts and percentages share one number.** A percentage is a share of one, so "60 %" reads "0,6" where it has no format, or just a number's.
- **A date, a time and a number can't share a value.** Each of them gets its own guess, and the first is the one that's printed where there's no format.
- **A guess is never one of the placeholder's labels,** in any language's select, since it's printed for `other`. It moves on to a larger number, a later year or another name.

## Your own sample values
The program uses a first name when it can't guess, so `Du får {ytelse} fra {kontor}.` reads "Du får Kari fra Ola." To give better ones, add them to languages.json, by the placeholder's exact name.

    { "samples": { "ytelse": "dagpenger", "kontor": "Nav Grünerløkka", "beløp": 18200 } }

The list, the open message and the search then have your value in place of the guess, in every language, and through includes and fallbacks. Other placeholders keep their values, and a name that no message uses is ignored.

- **A text** is printed exactly as it's written, whatever the placeholder's format. Braces and tags in it mean nothing.
- **A whole number,** from 0 to 999,999,999, is printed as a count is, with the language's separators and the placeholder's currency. As a percentage, 1 is 100 %, so give a text such as `"60 %"` there.
- **Anything else,** or an empty text, stops the program as it starts, with exit code 1 and the placeholder's name, even if no message uses it.

If a plural or a select looks at the placeholder, your value picks its branch, in the list and in the open message's first rows. The rows after those show the remaining branches and the problems' examples, with the program's own values where yours won't do. So with `"dager": 14`, you see "14 dager", and then "én dag". In a plural, a text of plain digits counts as that number, so `"01"` reads "01 dag", and `#` takes any offset off it. It may have any number of leading zeros, and then up to 16 digits, or 17 as far as 72,057,594,037,927,936. Any other text picks `other`. A select goes by the exact spelling.

Marks, acceptances and the report stay as they were. The one exception is a placeholder that's lost or invented just where your text goes a way that no number does. It may take two languages' plurals to `other`, as with a Polish original and Lithuanian, or `"01"` may pick a plural's `one` but not a select's `1`. That's flagged too.

## Accepting problems
Some problems are harmless, such as an untranslated telephone number. In an open message, `a` opens a menu of each language's problems. Enter accepts one, or takes its acceptance back. Those marked L, X or B can't be accepted. An acceptance covers one problem, in one message, for one language, and doesn't spread through includes or fallbacks.

An accepted problem has no mark, and doesn't count under its kind or Any problem. Every other problem is *open*. The open message still shows its line, ending in "(accepted)", and Accepted in the problem menu lists the messages that have one. If accepting takes a message off the list, it stays open, and `n` and `p` go to its former neighbors.

**An acceptance holds only while the reader's version and the original are as they were:** each one's text as written, all that it includes, and the language that each of those comes from. Otherwise the problem is open, its line ends in "(changed since accepted)", and you can accept it anew. Other messages and languages, a file's layout and the line's example values make no difference.

Each change is saved at once, in accepted.txt in the folder, which is meant for version control. It has a sorted line for each acceptance, with tabs between the key, the language, the problem and a digest of the texts.

    felles.telefon	en	F	c70b9e4138f571622564bc7419f51eea

Saving keeps every other acceptance that's in the file by then, even for messages that are gone. If it fails, the menu says why, and nothing changes. Just looking writes nothing. A line that can't be understood, such as a merge's `<<<<<<< HEAD`, stops the program as it starts, with exit code 1 and the line's number.

## Reporting
    tmp/main demo --report
    tmp/main demo --report --language pl

This prints the open problems and exits, and needs no terminal. Each problem in each language is a line of six fields, with tabs between them: the key, the language, the mark, the problem's line, the original as written, and the text that the reader gets, as written. A missing text is an empty field, and a tab or line break in a field becomes a space. The lines are in the list's order of keys and then languages, and then in the help's order of marks.

| Exit code | Meaning |
|-|-|
| 0 | Nothing worse than M, P or F was printed. |
| 1 | A file can't be loaded, or the report can't be written. |
| 2 | The language has no file, or the command line is wrong. |
| 3 | A D, I, S, L, X or B was printed, so a build can stop on it. |

## Missing branches
If a translator renames a select's branch or leaves one out, those readers get the text for `other`, which may say the opposite. So a version is marked S if it selects on a placeholder without one of the original's labels for it. Extra labels alone are fine. **A language that rightly needs fewer branches is flagged too.** To clear the mark, accept it, or repeat the text under each of the original's labels.

## Searching
A search lists a message if the words that you type appear, in a row, in a text that some reader can get from it. That covers every combination of branches that can occur together, even if the open message has no row for it, and text that comes through includes and fallbacks.

Readers don't see tags such as `<b>` and `</lenke>`, so a text is searched both as it's written and with all its tags left out. `Du <b>får</b> svar` is found by `du får svar` and by `<b>får`. `<br>`, `<br/>` and `<br />` each leave a space.

The files can't say which names and numbers real readers have. So **a filled-in name, number or date matches only the sample values that the open message shows for that placeholder.** In the demo, `mor til 2 barn` is found and `mor til 7 barn` isn't. If a screenshot has other values, type the words before or after them, or give them in languages.json.

A search never gives up or guesses, so a contrived message can make it hang, and even Ctrl-C has to wait for it. That takes about twenty optional paragraphs that all have the typed words and all occur twice, and a search that spans both copies. It also can't join a й that's written as и and a combining breve, if the breve begins another branch or include.

## Your files
Give it a folder with a JSON file for each language, such as nb.json and en-GB.json. Keys may be flat or nested, and a key's first part is its screen. Texts are in ICU MessageFormat, and `{@key}` includes another message.

    {
      "felles.dager": "{dager, plural, one {én dag} other {# dager}}",
      "utbetaling.neste": "Du får {beløp, number, currency} for {@felles.dager}."
    }

An optional languages.json names the source language, and the fallbacks to try before it. Each language in it needs a file. It can also have your own sample values, as above.

    { "source": "nb", "fallbacks": { "pl": ["en"] } }

The plural rules and number separators of these languages are known, in any region or script: am, ar, be, bg, bn, bs, ckb, cs, da, de, el, en, es, et, fa, fi, fil, fr, he, hi, hr, hu, id, is, it, ja, kmr, ko, ku, lt, lv, mk, my, nb, ne, nl, nn, no, om, pa, pl, prs, ps, pt, ro, ru, se, sk, sl, sma, smj, smn, sms, so, sq, sr, sv, sw, ta, th, ti, tl, tr, uk, ur, vi and zh. Dari (prs) follows fa, and Kurmanji (kmr) follows ku. A plural in any other language is marked P, and is shown with its `other` branch unless one names the number.

Contrived files can be slow to load too. A loop of 5,000 messages takes about 20 seconds and 2 GB. Choices nested 200 deep through includes take more than 40 seconds, as does a select that prints its value in each of 1,000 branches.

## What's proved
The proofs start once the files are read and their texts parsed, and stop before anything is drawn or printed. So noticing that a text is broken is only tested, and so is what ends up on the screen. The proofs don't rule out a crash.

- **Fallbacks.** A reader gets their own text whenever there is one, even if it's empty, and otherwise that of the first fallback that has it. Their language's fallbacks come before the source's, the nearest first, and no other language is tried. Those that their language names are tried in the order named. Only tested: the order of further ones that are equally near, and which ones a language names, in languages.json or by its tag.
- **Putting a message together** always ends. It gives the message's own parts in order. Each include is replaced by what that reader gets for it, or by a gap that says it's missing, broken, a loop or too large. Only tested: that a missing, broken or too large message is then flagged X or B, that no other is, and the limits on size.
- **Loops.** If a message is part of a loop for some reader, it's flagged for them with every step of a real loop. No loop is made up. Only tested: that it's a shortest one, and that a message which merely leads into a loop is flagged too.
- **Placeholders.** A name is flagged as dropped exactly when the translation lacks it altogether, or loses it for some sample values. It's flagged as invented exactly when the original lacks it altogether, or when for some sample values the translation prints it, and the original neither prints it nor picks a branch by it. If it takes certain values to bring that out, a row has them. Only tested: which branches tell the count without printing it, as "one day" does.
- **Missing branches.** A label is flagged exactly when one of the original's selects has it, and the translation selects on that name but never with that label. So one select that has the label, even in an included message, hides another that lacks it. Only tested: the extra labels that the line names.
- **Your own values.** If plurals or selects look at your values, at least one row is made for all of them together. Where your text is filled in, it's just as you wrote it, except for a `#` with an offset. The rest is only tested: that this row takes the branches that your values should, that your values reach the list, the search and every placeholder, how numbers are printed, and that problems and other placeholders' values stay as they were.
- **Colors.** Each phrase in a row has the color of the language that wrote it, unless that's the reader's own. Only tested: the colors of filled-in values, and that languages differ in color. The first 10 do on a terminal with 16 colors, 20 with 256, and 1,000 with full color.
- **The list** holds, in order, exactly the messages that match the chosen screen, problem and language, and that the search finds. That still holds after each acceptance. Only tested: which kind each problem counts as, and the menus.
- **Acceptances.** A problem is open unless it was accepted for that message and language, with the same digest of the texts. An L, X or B is always open. A message's marks in the list, and the problems that the report picks from it, are just the open ones. Accepting a problem, or taking that back, changes no other problem's acceptances. Only tested: that doing so takes effect, that accepted.txt tells a reader's problems apart, that the digest changes just when the texts do, that the report goes through every message, and its exit code.
- **The search** skips most texts to save time, and that never changes its answer. Only tested: that it finds what readers can get, that it finds nothing else, and that it ends.

Placeholders and missing branches aren't compared in a version that's itself flagged as missing, broken or too large.

Wherever these rules speak of sample values, two things are only tested: which branch a value picks, and that the samples go every way that real values can. They don't in a language whose plural rules aren't known, so its plurals are marked P. And their only fractions are halves, which reach every branch, but not every combination of two languages' branches.

## What's only tested
Everything else, including that every branch has a row, and that each branch which your own values can reach has a row with them. Rows, flags and searches are compared with a slow model on random catalogs in Bokmål, English, Polish and Ukrainian. Those have branching fallbacks, loops, missing and broken messages, two counts, offsets, ordinals, formatted numbers and dates, and tags, and each is tried with and without a team's values. The search is also compared with every text of messages whose choices depend heavily on each other.

Acceptances are compared with that model too, as texts and fallbacks change. Saving is tested with several programs at once, a failing disk and power cuts. Only this program's saves wait for each other, so an editor's or git's write in the instant before one can be lost. The limits in package.stet keep it from writing any other file.

Values are also read back from random rows, to check that each placeholder has just one, and that it picks the branches shown. That includes a select and a plural on the same name, which the model never has. Random messages lose each closing brace in turn, to check that they're then broken. Every known language's plural rules, for amounts and positions, are tested against CLDR's conditions as ICU 72 has them, on the whole and half numbers up to 1,124 and some in the millions. The separators in numbers are tested against a table of ICU's.
