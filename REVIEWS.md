# Reviews

## 2027-01-07, at a2790d5

### Bug
**An entry that ends in an apostrophe turns off the triggers of 'r and 'n after it.**

- Input: add the colloquial `ma',verb-form,is` to the sample dictionary, and send the page `Ma'r gath`. A tap on `gath` with `before` "Ma'r " does the same, and so does a curled apostrophe.
- Right answer: `gath` is cath, `expected`, with the soft mutation of `'r` as its reason. The tables have the trigger `'r,soft,feminine`, and have that word only as `'r`, so by NOTES.md the apostrophe is part of it. The same rule gives the apostrophe to `ma'` too, but knowing one more word shouldn't cost the next its trigger. Without the new entry, the answer is right.
- What it did: the words are `Ma'`, `r` and `gath`. `r` has no readings, and `'r` is only among its `other_spellings`. `gath` has `previous` "r", and is `unexplained` with no reason. Likewise `dda` in `Ma'n dda` is `unexplained`, and the mistake in `Ma'r cath` is `plain`, not `mutation_missing`. There's no warning.

### For the owner to decide
All of these were seen, with the sample tables unless it says otherwise. Each follows the documents, or they leave it open, but each could mislead a learner or a tutor.

1. Should the other spellings of the word before count for its triggers? In `'i llyfr hi` ("her book"), the apostrophe is taken for a quotation mark, so `llyfr` is called `mutation_missing` because of `i`. In `wedi 'i chael`, `chael` is `unexplained`. Both are right in `a'i llyfr hi` and `wedi'i chael`.
2. Should a trigger that ends in an apostrophe need an entry? With `d',soft,,` and no entry for `d'`, `ardd` in `d'ardd` is `unexplained`, and the row gets no warning. With the entry, it's `expected`.
3. Should a mutation be called missing across a line break, or from one quotation into the next? After the heading `Y gath` and one line break, `Mawr` is `mutation_missing`. So is `Cath` in `"Mae gen i" "Cath"`.
4. Should `ei cath` and `ei tad` be `plain`? Both are mistakes, but `ei` also has the trigger `added-h`, which leaves a consonant alone, and one trigger is enough.
5. May an app trim a tap's `before` and `after`, as README.md's examples do? The space is only put back between two letters or digits. So `wel` after "wel," loses the phrase `wel, wel`, and `i` after "‘ci’" is answered as `’i` ("his, her"), with `i` as another spelling.
6. Should these slips in the tables be reported? Each starts the server without a word. With `ll/rh` in `except`, `llaw` in `y llaw` is `mutation_missing`. A grammar.csv that's a broken link to a file in the same folder counts as not there. A dictionary that's cut short inside an unquoted meaning loses the rest of its rows.
7. Is it all right that a capital changes the order? `Lan` puts llan ahead of glan, whose dropped g needs a `spelling` step, while they tie in `lan`. This belongs with the open question in NOTES.md.
8. Should a word that's hyphenated at the end of a line be found? `di-`, a line break and `waith` are two unknown words.
9. Are these times acceptable? A page of 58,500 words took 0.7 s. With 1,000 sayings of up to 15 words that begin with common words, it took 9 s. With 100 endings that add nothing, it took 23 s, and with 3,000 it was stopped after about four minutes. In the runs that finished, another app's tap waited 22 ms at most.

### What else was tried, with no bug found
- Steps: the ticket's eight cases, and 45,000 pages built from known readings on 120 drawn sets of tables, with drawn capitals, accents, apostrophes, hyphens and spaces. Each known reading was found, each explanation gave its word, and a tap matched its page. In the 80 sets without odd letters such as İ, the steps' capitals and number were checked against README.md too.
- Requests: ids at their limits, repeated and null fields, halves of surrogate pairs, lines at 256 KiB and just over, HTTP, and the server's own replies sent back.
- Connections: 200,000 taps in a row, a full queue of pages, 900 apps, slow readers and a slow upload for over a minute, an app that stops sending, and taps and pages during a shutdown.
- Tables: a byte order mark, other encodings and line ends, stray quotes and commas, missing and extra columns, a file given twice, links, a file emptied while the server ran, and a million entries.

Not tried: a server that's short of memory or full, and the 30 minutes' idle limit in real time.

## 2027-01-07, at 1db32d4
A second review of the same code, which looks where the first didn't. The first one's bug and questions still stand.

### Bugs
Both are small, and each needs a row that the sample tables lack.

**1. A trigger that has no entry is lost after an unlisted d'.**

- Input: add `annwyl,soft,,` to the sample triggers.csv, and send the page `d'annwyl dad` ("your dear father"). A curled apostrophe does the same, and so does a tap on `dad` with `before` "d'annwyl ".
- Right answer: the second word is `annwyl`, and `dad` is tad, `expected`, because of it. By NOTES.md, an apostrophe between two words goes with the second "unless the tables know that word only without it", and they have only `annwyl`. A trigger needs no entry elsewhere: `dy annwyl dad` and `f'annwyl dad` are right with the same tables.
- What it did: the second word is `'annwyl`, and `dad` is `unexplained` with no reason. The mistake in `d'annwyl tad` is `plain`, not `mutation_missing`. There's no warning. With an entry for annwyl, `dad` is `expected`.

**2. A listed phrase of over 512 bytes that begins with a capital isn't found, even when it's written exactly as listed.**

- Input: add an entry whose form is `"Mae " + "cath " * 101 + "fach"` (513 bytes), and send just that text as a page. A tap on `Mae`, with the rest as `after`, does the same. So does a verse of 614 bytes that begins "Mae hen wlad fy nhadau".
- Right answer: each word has the phrase. NOTES.md's limit only asks that such a phrase be "written exactly as in the tables", and its rules 2 and 6 promise the rest. README.md also says that the search tries each phrase whose first word and number of words match the text.
- What it did: the row loads with no warning, and every word's `phrases` is empty. The phrase is found if the form and the page both begin with `mae`, or are both a byte shorter.

### For the owner to decide
These were all seen too, and are numbered on from the first review's.

10. Should a listed phrase excuse a trigger, as it does a row of grammar? With entries for `byth` and `am byth`, `byth` in the correct "Cymru am byth" is `mutation_missing` because of `am`. That follows README.md, but leaves tutors no way to list the exception.
11. May an app read its replies at the learner's pace? One that sent a page of 21 KB and read 800 bytes every second, about three words, was reset after 162 s, with 475 of its 5,000 words. The log says that it "didn't read anything" for a minute, which is the server library's limit. Ten words a second was fine for five minutes.
12. Should one long entry slow every page? A page of 67,200 words took 0.7 s with the sample tables, 2.3 s with one more entry of 27 words, and 8 to 15 s with one of 81. With one of 500 words it took 43 s. None of those entries was in the page. With 81 words, another app's tap waited 8 ms at most.
13. Should text from PDFs and web pages be tidied more? `ﬀordd`, with the ligature U+FB00, is unknown. A zero-width space or a word joiner splits a word, and a zero-width space after `y ` stops its trigger. So do the quotation marks `„` and `‹`. In `mae´r gath`, with an acute accent or a backtick for the apostrophe, `gath` is `unexplained`. A form feed counts as a space, so a mutation is called missing across a page break.
14. Should a mutation of a vowel cover its accented forms? `hôl` in `ei hôl` is unknown, though the tables have `ôl` and `added-h,o,ho`. README.md doesn't tell tutors that each accent needs its own row.
15. Is one page enough to count as "far more than their share" of memory? With `STET_MEMORY=64M`, 20 apps each sent one page of 130,000 one-letter words, and 3 were reset with no `busy`. With 128M, 60 apps that each sent a page of 65,000 ordinary words were all answered.

### What else was tried, with no bug found
- The idle limit in real time, after no request, a tap, a page, a bad request and a request sent in pieces. Each app was answered after 29 minutes, and closed at 30. One that took 31 minutes to read its pages got them all.
- A server that's full, for want of files or of memory. Newcomers got `full`, the apps that it had carried on, and a freed place was used again.
- A server that's short of memory, from heavy apps or from 100,000 entries in 48 MB. It stayed up, and a light app beside the heavy ones got every answer.
- 12,000 connections that sent pages, taps and bad requests in drawn pieces, and then stopped sending. Each got the right number of replies. Padded and escaped pages, and 3,000 apps that left in the middle of a page, didn't build up memory.
- 15,000 drawn sentences inside quotation marks, brackets or emoji, which changed no reading, fit or phrase. A tap on a word of each matched its page.
- Tables: warnings' line numbers after blank rows and cells of several lines, two files joined into one, odd spaces in kinds, and 30,000 warnings into a slow pipe.
