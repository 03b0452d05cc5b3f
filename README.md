# What Each Language Shows

Browses an application's translated messages as readers would get them. It follows fallbacks, includes and plural forms, to expose mixed languages and missing amounts. It only reads your files.

    stet build
    tmp/main demo

The demo has mistakes on purpose. Press End, ↑ and Enter to open `utbetaling.neste`, where Polish loses the amount for 2 days, and Ukrainian says "one day" for 21.

| Where | Keys |
|-|-|
| The list | ↑ ↓ move, and Enter opens. `s`, `/` and `p` narrow by screen, wording and problem. `l` picks the language whose words are listed and whose problems count. `c` clears all four. |
| An open message | ↑ ↓ scroll to more samples and the list of problems. ← → show languages that don't fit. `n` and `p` go to the next and previous message, and Esc goes back. |
| Both | `t` names the language of each borrowed phrase, for when color won't do. `?` explains the marks, and `q` quits. |

## Missing branches
If a translator renames a select's branch or leaves one out, those readers get the text for `other`, which may say the opposite. So a version is marked S if it selects on a placeholder without one of the original's labels for it. Extra labels alone are fine. **A language that rightly needs fewer branches is flagged too.** To clear the mark, repeat the text under each of the original's labels.

## Searching
A search lists a message if the words that you type appear, in a row, in a text that some reader can get from it. That covers every combination of branches that can occur together, even if the open message has no row for it, and text that comes through includes and fallbacks.

Readers don't see tags such as `<b>` and `</lenke>`, so a text is searched both as it's written and with all its tags left out. `Du <b>får</b> svar` is found by `du får svar` and by `<b>får`. `<br>`, `<br/>` and `<br />` each leave a space.

The files can't say which names and numbers real readers have. So **a filled-in name, number or date matches only the sample values that the open message shows for that placeholder.** In the demo, `mor til 2 barn` is found and `mor til 7 barn` isn't. If a screenshot has other values, type the words before or after them.

A search never gives up or guesses, so a contrived message can make it hang, and even Ctrl-C has to wait for it. That takes about twenty optional paragraphs that all have the typed words and all occur twice, and a search that spans both copies. It also can't join a й that's written as и and a combining breve, if the breve begins another branch or include.

## Your files
Give it a folder with a JSON file for each language, such as nb.json and en-GB.json. Keys may be flat or nested, and a key's first part is its screen. Texts are in ICU MessageFormat, and `{@key}` includes another message.

    {
      "felles.dager": "{dager, plural, one {én dag} other {# dager}}",
      "utbetaling.neste": "Du får {beløp, number, currency} for {@felles.dager}."
    }

An optional languages.json names the source language, and the fallbacks to try before it. Each language in it needs a file.

    { "source": "nb", "fallbacks": { "pl": ["en"] } }

The plural rules and number separators of these languages are known, in any region or script: am, ar, be, bg, bn, bs, ckb, cs, da, de, el, en, es, et, fa, fi, fil, fr, he, hi, hr, hu, id, is, it, ja, kmr, ko, ku, lt, lv, mk, my, nb, ne, nl, nn, no, om, pa, pl, prs, ps, pt, ro, ru, se, sk, sl, sma, smj, smn, sms, so, sq, sr, sv, sw, ta, th, ti, tl, tr, uk, ur, vi and zh. Dari (prs) follows fa, and Kurmanji (kmr) follows ku. A plural in any other language is marked P, and is shown with its `other` branch unless one names the number.

Contrived files can be slow to load too. A loop of 5,000 messages takes about 20 seconds and 2 GB. Choices nested 200 deep through includes take more than 40 seconds, as does a select that prints its value in each of 1,000 branches.

## What's proved
The proofs start once the files are read and their texts parsed, and stop before anything is drawn. They're about calls that return, so they don't rule out a crash.

- **Fallbacks.** A reader gets their own text whenever there is one, even if it's empty, and otherwise that of the first fallback that has it. Their fallbacks are just the languages that theirs and the source lead to. Their own come before the source's, the nearest first, and those that they name themselves are in the order named. The order of two further ones that are equally near is only tested, and so is working out which ones a language names, from languages.json or from its own tag.
- **Putting a message together** always ends. It gives the message's own parts in order, with each include replaced by what that reader gets for it, or by a mark for what's missing, broken, a loop or too large. That an include is only called too large past the limits is only tested.
- **Loops.** If one of a message's includes is part of a loop for some reader, the message is flagged for them with a real loop that has every step. No other loop is made up. It's only tested that the loop is a shortest one, and that a message which merely leads into a loop is flagged too.
- **Placeholders.** A name is flagged as dropped exactly when just the original has it, or the translation loses it for some combination of sample values, and a row then shows that loss. It's flagged as invented exactly when just the translation has it, or prints it for sample values where the original neither prints it nor picks a branch by it, and a row then shows that. A version that's missing, broken or too large is flagged as that instead. Three things that this rests on are only tested: which branch a value picks, which branches tell the count without printing it, and that the sample values go every way that real ones can. They don't in a language whose plural rules aren't known, and its plurals are flagged for that. The only fractions among them are halves, which reach every branch but not every combination of two languages' branches.
- **Missing branches.** A label is flagged exactly when one of the original's selects has it, and the translation selects on that name but never with that label. That's for versions that aren't missing, broken or too large. The extra labels that its line names are only tested.
- **Colors.** Each phrase in a row is credited to the language that wrote it, and is given that language's color unless it's the reader's own. The colors of filled-in values are only tested, and so is that languages differ in color: the first 10 on a terminal with 16 colors, 20 with 256, and 1,000 with full color.
- **The list** holds, in order, exactly the messages that are on the chosen screen, have the chosen problem in the chosen language, and are found by the search. Which kind each problem counts as is only tested, and so are the menus.
- **The search's fingerprints,** which let it skip most texts, never change its answer. The rest of the search is only tested: that it finds what readers can get, that it finds nothing else, and that it ends.

## What's only tested
Everything else, including that every branch has a row. Rows, flags and searches are compared with a slow model on random catalogs in Bokmål, English, Polish and Ukrainian. Those have branching fallbacks, loops, missing and broken messages, two counts, offsets, ordinals, formatted numbers and dates, and tags. The search is also compared with every text of messages whose choices depend heavily on each other.

The model never has a select and a plural on the same name, which just has example tests. Every known language's plural rules, for amounts and positions, are tested against CLDR's conditions as ICU 72 has them, on the whole and half numbers up to 1,124 and some in the millions. The separators in numbers are tested against a table of ICU's.
