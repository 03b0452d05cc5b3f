# Notes

## Open questions
SPEC.md is a short brief, so these were decided without the owner.
- **What do the message files look like?** One JSON file for each language, with ICU MessageFormat texts, as react-intl has them. ICU can't include a message, so that's written `{@key}`.
- **Whose language is an included message looked up in?** The reader's, even if the text around it is a fallback. That's how a Polish phrase ends up inside an English sentence.
- **Whose plural rules does a fallback follow?** Those of the language that it's written in, and not the reader's.
- **Does empty text drop the original's placeholders?** Yes. It stays empty, and is flagged too, since the brief says "any translation".

## Rules that must always hold
1. A reader gets a fallback only when their language lacks the message, and then from the nearest language that has it.
2. Text that was left empty on purpose stays empty.
3. A translation that drops or invents a placeholder is always flagged, even if it drops it in just one branch.
4. Messages that include each other in a circle are reported with the full loop, and never hang the program.
5. Every branch that a reader could get is shown by some sample.
6. A borrowed phrase has the color of the language that it came from.
7. Narrowing the list never hides a message that matches, and never shows one that doesn't.
