# Reviews

## 2027-01-07, at a2790d5

### Bug
**An entry that ends in an apostrophe turns off the triggers of 'r and 'n after it.**

- Input: add the colloquial `ma',verb-form,is` to the sample dictionary, and send the page `Ma'r gath`. A tap on `gath` with `before` "Ma'r " does the same, and so does a curled apostrophe.
- Right answer: `gath` is cath, `expected`, with the soft mutation of `'r` as its reason. The tables have the trigger `'r,soft,feminine`, and have that word only as `'r`, so by NOTES.md the apostrophe is part of it. The same rule gives the apostrophe to `ma'` too, but knowing one more word shouldn't cost the next its trigger. Without the new entry, the answer is right.
- What it did: the words are `Ma'`, `r` and `gath`. `r` has no readings, and `'r` is only among its `other_spellings`. `gath` has `previous` "r", and is `unexplained` with no reason. Likewise `dda` in `Ma'n dda` is `unexplained`, and the mistake in `Ma'r cath` is `plain`, not `mutation_missing`. There's no warning.

### For the owner to decide
All of these were seen, with the sample tables unless it says otherwise. Each follows the documents, or they leave it open, but each could mislead a learner or a tutor.

1. Should the other spellings of the word before count for its triggers? In `'i llyfr hi` ("her book"), the apostrophe is taken for a quotation mark, so `llyfr` is called `mutation_missing` because of `i`. In `wedi 'i chael`, `chael` is `unexplained`. Both are right in `a'i llyfr hi` and `wedi'i chael`.
2. Should a trigger that ends in an apostrophe need an entry? With `d',soft,,` and no entry for `d'`, `ardd` in `d'ardd` is `unexplained`, and the row gets no warning. With the entry, it's `expected`.
3. Should a mutation be called missing across a line break, or from one quotation into the next? After the heading `Y gath` and one line break, `Mawr` is `mutation_missing`. So is `Cath` in `"Mae gen i" "Cath"`.
4. Should `ei cath` and `ei tad` be `plain`? Both are mistakes, but `ei` also has the trigger `added-h`, which leaves a consonant alone, and one trigger is enough.
5. May an app trim a tap's `before` and `after`, as README.md's examples do? The space is only put back between two letters or digits. So `wel` after "wel," loses the phrase `wel, wel`, and `i` after "‘ci’" is answered as `’i` ("his, her"), with `i` as another spelling.
6. Should these slips in the tables be reported? Each starts the server without a word. With `ll/rh` in `except`, `llaw` in `y llaw` is `mutation_missing`. A grammar.csv that's a broken link to a file in the same folder counts as not there. A dictionary that's cut short inside an unquoted meaning loses the rest of its rows.
7. Is it all right that a capital changes the order? `Lan` puts llan ahead of glan, whose dropped g needs a `spelling` step, while they tie in `lan`. This belongs with the open question in NOTES.md.
8. Should a word that's hyphenated at the end of a line be found? `di-`, a line break and `waith` are two unknown words.
9. Are these times acceptable? A page of 58,500 words took 0.7 s. With 1,000 sayings of up to 15 words that begin with common words, it took 9 s. With 100 endings that add nothing, it took 23 s, and with 3,000 it was stopped after about four minutes. In the runs that finished, another app's tap waited 22 ms at most.

### What else was tried, with no bug found
- Steps: the ticket's eight cases, and 45,000 pages built from known readings on 120 drawn sets of tables, with drawn capitals, accents, apostrophes, hyphens and spaces. Each known reading was found, each explanation gave its word, and a tap matched its page. In the 80 sets without odd letters such as İ, the steps' capitals and number were checked against README.md too.
- Requests: ids at their limits, repeated and null fields, halves of surrogate pairs, lines at 256 KiB and just over, HTTP, and the server's own replies sent back.
- Connections: 200,000 taps in a row, a full queue of pages, 900 apps, slow readers and a slow upload for over a minute, an app that stops sending, and taps and pages during a shutdown.
- Tables: a byte order mark, other encodings and line ends, stray quotes and commas, missing and extra columns, a file given twice, links, a file emptied while the server ran, and a million entries.

Not tried: a server that's short of memory or full, and the 30 minutes' idle limit in real time.
