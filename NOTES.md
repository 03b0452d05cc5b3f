# Notes

## Rules that must always hold
1. A reader gets a fallback only when their language lacks the message, and then from the nearest language that has it.
2. Text that was left empty on purpose stays empty.
3. A translation that drops or invents a placeholder is always flagged, even in just one branch.
4. A version that selects on a placeholder, and lacks one of the original's labels for it, is always flagged.
5. A text with an unclosed placeholder is always marked B.
6. Messages that include each other in a circle are reported with the full loop, and never hang the program.
7. Every branch that a reader could get is shown by some sample.
8. A row agrees with itself. A placeholder has one value in every language, wherever its formats can share one, and a printed value is one that picks the branches shown with it.
9. Opening a message shows what its readers get with the values that the team gave.
10. A borrowed phrase has the color of the language that it came from.
11. Narrowing the list never hides a message that matches, and never shows one that doesn't. So a search lists a message if a reader can get the typed words with the sample values, whatever markup is among them, and never for a sentence that no reader can get from it.
12. Accepting a problem takes away its mark, but never its line. It covers only that very problem, and only while the texts that it was judged on are unchanged.
13. The marks, the narrowing and the report always agree on which problems are open.
14. Saving never loses another acceptance, and never changes a message file.

## Other rules
### Reading a message
- A reader tries the fallbacks that their language names, then the ones that those name, and last the source and its fallbacks. A regional language that names none tries its nearest general one first, as en-GB does en and sr-Latn-RS does sr-Latn.
- A null is absent. Blank or broken text isn't, so it doesn't fall back.
- An included message is looked up in the reader's language, even if the text around it is a fallback. That's how a Polish phrase ends up inside an English sentence.
- A fallback follows the plural rules of the language that it's written in, and not the reader's.
- Each include that's part of a circle is reported with the shortest full loop through it, and isn't followed.
- Includes stop being followed after about 100,000 bytes or 1,000 levels, and choices nest at most 99 deep. Past those, the message is marked as broken.
- A brace in a style has to be quoted. As in ICU, every apostrophe there starts or ends a quotation, so `{t, time, h o'clock}` is unclosed, and `{d, date, long it's '}'` is closed.
- The direction marks U+200E and U+200F are white space wherever a space means nothing inside braces. In the wording, they stay.

### Problems
- A reader is flagged for the problems of whatever they get, including a fallback's and an included message's.
- Placeholders and labels are compared with the original's after includes are followed, so writing an included phrase out isn't a problem.
- An original that includes a message that's broken, missing or a loop is still the original, without that message's placeholders or labels. Until it's mended, a translation that has those placeholders is flagged for inventing them, and one that drops them isn't flagged.
- Empty text drops the original's placeholders, and is flagged for that.
- A branch needn't print its count if just one whole number picks it, as with "one day" in English but not in Ukrainian. That holds even if a fraction picks it too, as 1.5 does in Danish.
- A count can be below a plural's offset, down to 0, so a branch that only such a count picks has a row and is checked for placeholders. But such a count doesn't stop "you and one other" from telling the count, or make a plural lack a form. Counts are never negative, so no number picks a branch such as `=-1`.
- If it takes certain values to drop or invent a placeholder, the problem's line gives them.
- Only a select's labels count as missing branches, since each language has its own plural forms. A version with no select on a placeholder is only checked for dropping it.
- A missing branch's line names the placeholder, the labels that are lacking, and any that only this version has.
- A message is mixed only if a borrowed phrase has letters, so a borrowed telephone number is colored but not flagged.
- A plural lacks a form if it leaves to `other` one that its language needs for a whole number below a million.
- In a language whose plural rules aren't known, a branch for a form such as `one` has no row, and isn't searched or checked for placeholders. This is an exception to rules 3, 7 and 11.

### Values
- A select goes by the exact spelling, as ICU's does, so a team's `"01"` doesn't pick its branch `1`. Leading zeros only make no difference in a plural.
- A value that only selects look at is printed as it's written, even if it's all digits, except where it's given a number's format. So the year 2027 reads "2027" where it has no format, even if it has one elsewhere.
- A select's `other` keeps its guess if the team's value is one of the message's labels.
- A label rules out a guessed number however it spells it, as `03` does 3. Both `0.6` and `60` rule out "60 %".
- A team's number may be written in any way that JSON has, such as `18200.0` or `1e3`.
- Dates, times, currencies and percentages are laid out the same way in every language, and a style such as `integer` or `long` is ignored. Numbers have Western digits in groups of three, with their language's separators, or Norwegian's if it isn't known. Only pt-PT has its own region's.

### Searching
- A search also finds keys and `{placeholder}` names, and ignores case, accents and the kind and number of spaces. It also ignores soft hyphens, U+200B, U+2060 and U+FEFF, both in the texts and in what's typed.
- A search finds the words that mark a gap, such as `‹missing klage.rett›`, which is how to find what includes a missing key.
- A placeholder's sample values are those above the open message's rows, and the guesses that are printed in them. Any other value can still pick branches, but a match can't touch the place where it's printed.
- Markup is `<name>` or `</name>`, where the name is an ASCII letter and then any ASCII letters or digits, or else `<br/>` or `<br />`. It's written whole, with no placeholder, include or branch's edge inside it, and needs no partner. Any other `<` is plain text, and so is markup in a team's text. `<BR>` and `</br>` leave no space.
- The screens show markup as it's written, and an apostrophe before `<` doesn't begin a quotation.

### Accepting and reporting
- The menu for accepting lists the problems in the report's order, including those that can't be accepted. An accepted line has no mark before it, there or in the open message. The menu closes after Enter, unless it has to say why nothing changed.
- Accepting anew replaces the old acceptance, so changing the texts back opens the problem again.
- What a version includes is all that its includes lead to for that reader, in any branch, even around a loop. Adding a message that was missing there is a change.
- An acceptance still holds if one of its texts counted as broken when it was saved and doesn't now, or the other way around, unless that changes which version is the original, or what's included.
- An acceptance whose problem is gone stays in accepted.txt, and isn't shown or counted.
- Saving also brings in what others have accepted or taken back since the program started. It only replaces an outdated acceptance that the program had already read, and taking one back leaves any for other texts.
- Saving fails if accepted.txt is a link, or by then has a line that can't be understood. Blank lines, repeated lines, CR LF and a byte-order mark are understood, and aren't written back.
- In the report, a problem's line has its "(changed since accepted)". CR LF is one line break, and Unicode's other line breaks count too. The original's field is empty if no language's version can be read.
