# Notes

## Rules that must always hold
1. If I apply an explanation's steps to its dictionary form, I get exactly the word that was written.
2. Apart from its capitals, each mutation or ending step is a row of the tutors' tables.
3. I'm shown every reading that the tutors' tables allow, and none that they don't. The words before and grammar.csv only change the fits, the reasons and the order. Wherever an apostrophe goes, I'm still shown every reading, among the other spellings if need be.
4. A letter that the tables write with two characters, such as ll, is never changed by halves.
5. Every reason that I'm given is true, wherever an apostrophe goes: its word is at that place in my text, and a trigger or a row of grammar.csv has it call for that mutation. A reading has a reason just when it's `expected` or `mutation_missing`.
6. A phrase that's written exactly as listed, within a paragraph, is found whatever its length and capitals, unless its form has two apostrophes in a row at one end.
7. After a listed phrase's first word, none of its words is called `mutation_missing`.
8. The word that I tap is answered before any more work is done on my pages.
9. Every word of a page that was accepted is answered once, in order, with the listed phrases that it's part of, even if I've stopped sending.
10. A request that's refused with its `id` changes no answer to any other request.
11. A warning changes no answer.

## Other rules
These are the ones that aren't in SPEC.md, in README.md or in its pages on the tables and the protocol.

### Words and phrases
- A word is a run of letters and digits. A hyphenated word is one word, and its parts aren't looked up.
- Capitals, apostrophes curled either way, kinds of hyphen and space, soft hyphens inside a word and the encoding of an accent don't make a different word. A missing accent does, so "dwr" isn't read as "dŵr".
- Letters are read from the left, longest first, wherever they are. So the ng of "Bangor" counts as one letter, which matters only to an ending that would remove "gor".
- A phrase's punctuation has to match, including an apostrophe at either end ("o'r gora'"), and it doesn't cross a blank line or a page. Phrases may overlap, and their words still get their own readings.
- A word or a phrase of over 512 bytes matches only if it's written exactly as in the tables, and a gap of over 512 bytes counts as a blank line.

### Where an apostrophe goes
A spelling is *listed* if it's an entry's form or a trigger's word. The tables *know* it if it's listed or has a reading. The first of these rules that applies decides.

- **A1.** An apostrophe between two words goes with the second whenever the tables know the second with it, so "ma'r" is "ma" and "'r" even if "ma'" is listed. That includes a spelling with an apostrophe at each end ("'na'").
- **A2.** A word takes a spelling that's listed ("f'", "'ma"), or else one that has a reading ("gynta'", from "cynta'"). Where they tie, it takes the one with the fewest apostrophes, and then the one that ends with an apostrophe. So a trigger's word that has no entry can be chosen over a spelling that has readings, which is then another spelling.
- **A3.** An apostrophe that's left between two words goes with the second ("i'w"), unless the tables know that word without it ("enw" in "d'enw").
- **A4.** Any other is a quotation mark, even between two words.

### Fits
- The word before counts across spaces, one line break and quotation marks. It doesn't across other punctuation, a blank line or the start of a page. LF, CR, CR LF and Unicode's next line and line separator each end a line, and its paragraph separator is a blank line.
- A word has the triggers of its spellings with a quotation mark on either side, but not with an apostrophe that's part of the next word.
- A listed phrase that has the word before also excuses this word's other spellings, and any other phrase that begins with it.
- The phrases that count for a trigger or a row of grammar.csv are those that the replies show. Punctuation inside one, as in "wel, wel", doesn't stop it being a source, and nor does an unknown last word. A phrase never counts as a single word between.
- Endings that differ only in `kind` or `becomes` look the same to a learner. Their readings are shown as one if the triggers give them the same fit, whatever grammar.csv says. That one has the best of their fits, and the reasons of all that have that fit.

### Steps
- A form that isn't in plain spelling, such as one with a curled apostrophe, gets a `spelling` step before its ending or mutation, even if the written word is spelled the same way. That step keeps the form's capitals, unless changing them saves a step at the end.
- A mutation or an ending is shown in lower case, between `spelling` steps, if it can't carry the capitals. That takes a capital that isn't one character for one, such as İ, among the letters that it changes, or a word at the limit of 512 bytes.

### The server
- A row of grammar.csv gets one warning for each unknown kind, however often it has that kind, in the order `after`, `through`, `kind`.
- Tables that stop the server get no warnings. In a warning, a kind that isn't one short word of ASCII is put in quotes, and one of over 1,000 bytes is cut short.
- Connections take turns, a few dozen words at a time. While pages keep the server fully busy, a new connection waits in line to be let in, which can take seconds.
