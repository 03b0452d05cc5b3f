# What Each Language Shows

Browses an application's translated messages as readers would get them. It follows fallbacks, includes and plural forms, to expose mixed languages and missing amounts. It only reads your files.

    stet build
    tmp/main demo

The demo has mistakes on purpose. Press End, ↑ and Enter to open `utbetaling.neste`, where Polish loses the amount for 2 days, and Ukrainian says "one day" for 21.

| Where | Keys |
|-|-|
| The list | ↑ ↓ move, and Enter opens. `s`, `/` and `p` narrow by screen, wording and problem. `l` picks the language whose words are listed and whose problems count. `c` clears all four. |
| An open message | ↑ ↓ scroll to more samples and the list of problems. ← → show languages that don't fit. `n` and `p` go to the next and previous message, and Esc goes back. |
| Both | `t` names the language of each borrowed phrase, for when color won't do. `?` explains the marks, and `q` quits. |

## Searching
A search lists a message if the words that you type appear, in a row, in a text that some reader can get from it. That covers every combination of branches that can occur together, even if the open message has no row for it, and text that comes through includes and fallbacks.

The files can't say which names and numbers real readers have. So **a filled-in name, number or date matches only the sample values that the open message shows for that placeholder.** In the demo, `mor til 2 barn` is found and `mor til 7 barn` isn't. If a screenshot has other values, type the words before or after them.

A search never gives up or guesses, so a contrived message can make it slow. That takes dozens of optional paragraphs that all have the typed words and all occur twice, and a search that spans both copies.

## Your files
Give it a folder with a JSON file for each language, such as nb.json and en-GB.json. Keys may be flat or nested, and a key's first part is its screen. Texts are in ICU MessageFormat, and `{@key}` includes another message.

    {
      "felles.dager": "{dager, plural, one {én dag} other {# dager}}",
      "utbetaling.neste": "Du får {beløp, number, currency} for {@felles.dager}."
    }

An optional languages.json names the source language, and the fallbacks to try before it. Each language in it needs a file.

    { "source": "nb", "fallbacks": { "pl": ["en"] } }

## What's proved
- Looking a message up gives the reader's own text whenever there is one, even if it's empty. Otherwise it gives the first of their fallbacks that has it, and says which language that was. Reading the files and putting the fallbacks in order are only tested.
- The search for a loop through an include finds one whenever there is one, and what it finds is a real loop with every step. Collecting the includes, showing the loop and that the search ends are only tested.
- When a translation is compared with the original, every placeholder name that it lacks is flagged as dropped, and exactly those that it adds are flagged as invented. Collecting the names, and finding one that's dropped in just some branches, are only tested.
- The list always holds exactly the messages that pass the tests for screen, wording and problem, in order. Those three are themselves only tested.

Everything else is only tested. Samples, borrowed phrases, drops in single branches and searches are compared with a slow model on random catalogs. The plural rules were written by hand after CLDR and have example tests, but haven't been compared with CLDR's own data.
