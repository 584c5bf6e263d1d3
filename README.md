# Welsh Reading Helper

A TCP server that traces Welsh words to their dictionary forms, through changed first letters (mutations) and endings. A reading app sends whole pages and tapped words over one connection. The server streams back every reading of each word with an explanation, ranked by the words before and with the reasons for its mutation, along with the listed phrases that the word is part of. Taps are answered ahead of pages.

    stet build
    tmp/main --listen 127.0.0.1:7070 --tables tables

There's no sign-in or encryption, and nothing is saved. To try it, from bash in another terminal:

    exec 3<>/dev/tcp/127.0.0.1/7070
    echo '{"type":"tap","id":1,"word":"gath","before":"ei"}' >&3
    head -2 <&3

That prints two lines, of which the first is wrapped here:

    {"type":"word","id":1,"written":"gath","previous":"ei","readings":[
      {"form":"cath","kinds":["noun","feminine","plural-od"],"meaning":"cat","fit":"expected",
       "because":[{"word":"ei","between":0,"mutation":"soft"}],
       "steps":[{"change":"mutation","name":"soft","remove":"c","add":"g","gives":"gath"}]}],
     "other_spellings":[],"phrases":[]}
    {"type":"done","id":1,"words":1}

## The tutors' tables
The folder has six CSV files in UTF-8, each with a header row. Only grammar.csv may be left out. Other columns are ignored. They're read at startup, and a bad row stops the server with its file and line. `tables/` is a small sample to start from, which no tutor has checked.

| File | Columns | A row says |
|-|-|-|
| letters.csv | `letter` | `ll` is one letter, so no rule changes half of it. |
| dictionary.csv | `form,kinds,meaning` | `cath,noun feminine plural-od,cat` is an entry. Its kinds are any labels that you like. A form of several words, such as `ar ôl`, is a phrase. |
| mutations.csv | `mutation,from,to` | `soft,c,g` changes a first c to g. With a blank `to`, the letter is dropped. |
| endings.csv | `ending,kind,remove,add,becomes` | `plural,plural-od,,od,noun plural` adds od to entries of the kind `plural-od`, and the result counts as `noun plural` for triggers and grammar. A blank `kind` means any entry, and a blank `becomes` keeps its kinds. For an irregular form, remove the whole word. |
| triggers.csv | `word,mutation,kind,except` | `y,soft,feminine,ll rh` means that y calls for the soft mutation in a feminine word, unless that begins with ll or rh. `kind` and `except` may be blank. |
| grammar.csv | `rule,after,through,mutation,kind,except,always` | `feminine noun,noun feminine,adjective,soft,adjective,,yes` means that any feminine noun calls for the soft mutation in the adjectives after it. See below. |

A list of kinds or letters has spaces between its items, and no commas or semicolons. The columns `kind` and `through` take just one.

A kind that nothing has matches nothing, so it may be misspelled. The server still starts, since the entries may come later, but it first prints a line on standard error for each such kind in a row:

    warning: endings.csv, line 20: no entry has the kind plural-ion
    warning: triggers.csv, line 25: no entry has, and no ending gives, the kind femenine
    warning: grammar.csv, line 3: no entry has, and no ending gives, the kind adjectiv

The endings come first, then the triggers and then the grammar, each in the order of its file. A kind in those last two may be in an entry or in any ending's `becomes`, and a blank kind gets no warning. Kinds are always compared exactly, so `Noun` isn't `noun`.

A reading is an entry with at most one ending, and then at most one mutation. Write each of those once, with no extra rows for capitals: `nasal,c,ngh` also turns Cymru into Nghymru.

A trigger's word needs no entry. Where an apostrophe is taken for a quotation mark, but the word's spelling with it is a trigger, those triggers count as well as the word's own. So in "wedi 'i thad", the word before is `i`, and thad is `expected` because of `'i`.

### Mutations after a kind of word
In "y gath ddu fach", both adjectives mutate because cath is a feminine noun. One row of grammar.csv says that for every feminine noun, however it's spelled or mutated.

| Column | Has |
|-|-|
| `rule` | The name that learners see. It can't be blank. |
| `after` | One or more kinds, all of which the earlier word has to have. |
| `through` | One kind of word that may come between, or blank for none. |
| `mutation`, `kind`, `except` | The same as in a trigger. |
| `always` | `yes` if leaving the mutation out is a mistake, and otherwise `no`. |

A row's *source* is an earlier word, or a listed phrase such as "ystafell wely", with a reading that has all of the `after` kinds. A reading's kinds are its ending's `becomes`, if it has any, and else its entry's. So the plural "cathod" isn't feminine here. The source's own fit doesn't matter, and its other spellings don't count.

The source has to end just before the word. With `through`, **up to three words** may come between, if each has a reading of that kind. So in "cath ddu fach fawr dda lawn", the row reaches dda, but not lawn. Only spaces, a line break and quotation marks may lie in each gap, so it doesn't reach across "cath, ddu".

A reading with the mutation that a row calls for is `expected`. Telling a learner that a mutation is missing takes more. A `plain` reading only becomes `mutation_missing`, as du does in "cath du", when all of these hold:

- The row's `always` is `yes`, its mutation would change the word, and no word comes between. So "cath ddu bach" is left alone.
- Every reading of the word before, and of each listed phrase that ends there, has all of the `after` kinds. So "fan mawr" is left alone, since fan may be the masculine man, and so is "pen blwydd da".
- The word before has no trigger for this reading's kinds. If it has one, its triggers decide.
- No listed phrase has both the word before and this word.

Such a phrase excuses a trigger too, so after a listed phrase's first word, no mutation is ever missing. To make an exception, such as "nos da" or "am byth", add it to the dictionary.

Phrases and other spellings are ranked in the same way, from their first word. The table never adds or hides a reading.

## The protocol
Each message is one line of JSON in UTF-8, ending in a newline. The app gives a request a whole number as its `id`, and needn't wait for the replies before it sends another. But an app that sends over 4 MiB ahead has to read as it goes, or each side waits for the other until the connection is closed.

| Request | Asks about |
|-|-|
| `{"type":"page","id":1,"text":"Mae'r gath yn cysgu."}` | Every word of the text. |
| `{"type":"tap","id":2,"word":"mhen","before":"fy","after":"blwydd"}` | One word. `before` and `after` have the text on either side, for ranking and phrases, so `before` should reach back to any source. Either may be left out or null, which is the same. |

In any text of a request, an escape for half of a surrogate pair, such as a lone `\ud83d`, is read as U+FFFD. That isn't a letter, counts as punctuation, and takes three bytes in a page's offsets. So an app may cut its text in the middle of an emoji.

A request gets a `word` reply for each of its words, in order, and then `done` with their number. A tap's replies may come in the middle of a page's. A `word` has:

- `written`, the word just as it was sent, and for a page `start`, its offset in bytes of UTF-8.
- `previous`, the word just before, if it's close enough to rank the readings.
- `readings`, best first, which is empty for an unknown word.
- `other_spellings`, each with its own `written` and `readings`. An apostrophe beside a word may be part of it or a quotation mark, so `written` is the likeliest spelling, and these are the others that have readings. Show them too: the `i` of "wedi 'i" comes with `'i`.
- `phrases`, each with its own `written` and `readings`, and how many of its words come before and after this one (`words_before` and `words_after`).

A reading has its entry's `form`, `kinds` and `meaning`, its `steps`, its `fit` and `because`. From best to worst, the fits are:

| `fit` | The reading |
|-|-|
| `expected` | has a mutation that a trigger or a row of grammar calls for |
| `plain` | has no mutation, and needs none |
| `unexplained` | has a mutation that nothing calls for |
| `mutation_missing` | lacks a mutation that the triggers or a row of grammar require |

`because` has the reasons for that fit, as in `[{"word":"gath","between":1,"mutation":"soft","rule":"feminine noun"}]`. `word` is the source as it was written, and `between` counts the words between. A trigger's reason has the word before, in the spelling whose trigger it is, 0, and no `rule`. An `expected` reading lists each trigger, and each row with each of its sources, that calls for its mutation. A `mutation_missing` reading lists those that make it so, and for the other fits the list is empty. The nearest come first, and equal reasons are given once.

To apply a step, swap `remove` for `add`: at the start of the word if its `change` is `mutation`, at the end for `ending`, and as the whole word for `spelling`, which covers differences such as a curled apostrophe. `gives` is the result.

A mutation's or an ending's step carries its own capitals, so "Nghymru" has just this one:

    {"change":"mutation","name":"nasal","remove":"C","add":"Ngh","gives":"Nghymru"}

`remove` has the capitals of the word that the step is applied to. `add` has those of the written word, except that letters which the mutation goes on to replace are in lower case. A capital still takes a `spelling` step if the form and the written word differ in a letter that no rule removes or adds. Among readings with the same fit, the one with the fewest steps comes first.

| Written | Form | Steps, as `remove` → `add` |
|-|-|-|
| Gath | cath | c → G |
| fai | Mai | M → f |
| Aeth | mynd | mynd → Aeth |
| Gŵn | ci | ci → cŵn, and then c → G |
| Cath | cath | the spelling cath → Cath |
| GATH | cath | c → G, and then the spelling Gath → GATH |
| Ardd | gardd | g → nothing, and then the spelling ardd → Ardd |

An error is `{"type":"error","code":…,"message":…}`. If it also has an `id`, it refuses just that one request. The connection stays open and no other request is changed, even one with the same `id`.

- `busy` refuses a page, because 1,024 pages or 4 MiB of them would be waiting, or the tables have left the server short of memory. Send that page again later.
- `bad_request` with an `id` refuses a JSON object that has just one `id`, a whole number from -2^63 to 2^63 - 1, but isn't a request. Its `type` is unknown or missing, or a field is unknown, missing, repeated or of the wrong type.

An error with no `id` closes the connection, and its unfinished pages are dropped. Its code is `bad_request` (any other bad line), `too_long` (a line of over 256 KiB), `full` or `shutting_down`.

## Limits
- A real mistake just inside a quotation can be missed. In ‘i Bangor’, the quotation mark could be the apostrophe of `'i`, so Bangor is `plain`.
- A heading needs a blank line after it. With just a line break, its last word counts as the word before, and can make a mutation seem missing.
- Beside punctuation, a tap's `before` and `after` must keep their spaces. The server only puts one back between two letters or digits, so `wel` after "wel," loses the phrase "wel, wel".
- A mutation needs its own row for each accented vowel. `added-h,o,ho` doesn't turn ôl into hôl, which takes `added-h,ô,hô`.
- An app must read its replies as they come, and not at the learner's pace. One that reads only a few words a second may be disconnected partway through a page.
- Long phrases slow every page, even one that doesn't have them. One entry of 27 words makes a page take about four times as long.
- A word or a phrase is only looked for with as many words as its form. So `cynta'` with the ending `af` isn't found in "cynta'af", and nor is a phrase once a rule has removed one of its words altogether.
- A form with two apostrophes in a row at one end, such as `''na fo`, loads but is never found. A word or a phrase takes in only one apostrophe on each side.
- The server allows 1 MB of memory for each connection, but an app that queues all the pages it may holds about 10 MB. When memory is short, apps that hold far more than their share may be disconnected without a `busy`, while lighter apps carry on.

## What's proved, and what's tested
The proofs hold for any tables that load and any request. They say that an answer is right, and not that it comes or how soon: a panic or a limit would close that connection.

Several of the rules below rely on these jobs, which are only tested:

- Telling which characters are letters or capitals, and which spellings are the same word.
- Telling which word a hyphen or an apostrophe goes with. Only the likeliest spelling of an earlier word counts, and for triggers that spelling with its quotation marks, so a wrong guess can give the next word a wrong fit.
- Telling where a paragraph ends, and which gaps a trigger or a row of grammar reaches across, other than a single space.
- Passing the files to the tables, and a request to the code that answers it.
- Writing an error, and the names in the replies' JSON.

| About | Proved | Only tested |
|-|-|-|
| The tables | The server has every row that was read from the files, with what the tutors wrote in its cells, and no others. | Reading CSV into rows, splitting a list, which rows are refused, doing without grammar.csv, and the warnings. |
| Explanations | Applying a reading's steps to its dictionary form gives exactly the written word or phrase. Apart from its capitals, each mutation or ending step is a row of the tables. Steps that carry capitals are partly checked on every call instead, and are given in lower case if the check fails. | That `add` has the written word's capitals, and that no step is spent on capitals which a rule could carry. |
| Readings | A word has every reading that the tables allow, once each, and no others, whatever the words before are. So do its other spellings. Readings that look the same are shown as one just if the triggers give them the same fit, so grammar.csv adds and hides none. | |
| Letters | A rule removes only whole letters. So if letters.csv has ll, a mutation of l never changes a word that begins with ll. | |
| Fits | Each reading has the `fit` that the triggers and the rows of grammar give it, unless a phrase excuses it. Readings that are shown as one have the best of their fits. The best fit comes first, and then the fewest steps. A mutation is only called missing if the tables have one that would be `expected`, and never after the first word of a listed phrase that the search tries. | Finding the phrases that excuse a word or are a row's source, as under Phrases. |
| Reasons | A reading has a reason just when it's `expected` or `mutation_missing`. Each reason's word is in the text, as far back as it says, and calls for that mutation by a trigger or the named row. No reason is left out or given twice, and the nearest come first. | The same as for fits. |
| Words | A text's words are in order and don't overlap, and each letter or digit is in just one. A tap is about the words that it touches, not counting their apostrophes. | Adding a space where a tap's word would run into its `before` or `after`. That a tap with the text on either side gets the same answer as that word of a page. |
| Phrases | A phrase that's shown is a stretch of the text around its word, with all of its readings and no others. The search tries each phrase whose first word, mutated or not, and number of words match the text. | That this finds every listed phrase that's there, which includes picking out a form's first word and counting its words. The order of phrases. |
| Bad requests | A line that's found bad is refused before the next is read. That only ends the connection if the refusal has no `id`, and otherwise no page is dropped. | Which lines are requests and what they say, including nulls and halves of surrogate pairs. Which `id` a refusal has, and that the other replies are just as they would have been. |
| Pages | A page is queued, or is refused as `busy` because the queue or the server's memory has no room for it. The queue stays within its limits, and the oldest page goes first. A page is answered a batch of words at a time, each word once and in order, and then `done`. Each reply is one line of JSON. If the server finishes with an app that has closed its sending side, each page that it accepted has had its `done`. | That the server reads all that such an app sent, notices that it has stopped, and goes on to finish. |
| Taps | Before each batch of a page, the server looks for more requests from that app, unless it has stopped sending, and answers every tap that it finds. Readings are only searched for within a batch. | How long a batch takes, and that other apps' pages give a tap its turn. That the look finds all that has arrived, and how much of a page is already on its way ahead of a tap's answer. |

src/tutor.tests draws tables and pages, and checks whole replies, with their reasons and steps, against a slow model of a tutor, from the CSV files to the JSON. It also checks which word gets an apostrophe, and which triggers count beside one. src/phrases.tests draws phrases of up to 1,100 bytes, and checks that each is found when it's written as listed. src/job.tests draws text, and checks that tapping a word changes no answer, and that respelling the page changes no reading or fit. src/main.tests runs the server on a simulated network, with drawn nulls, escapes, mistakes in requests and kinds in the tables.

test/load.py runs the built server with 108,000 words, 5,000 phrases, 1,000 endings and 50 rows of grammar. With those tables, the largest page of prose (45,000 words) took about 0.9 s, or 0.4 s without grammar.csv. Each row is tried at each word, so 1,000 rows made the largest pages take up to 15 s. A page is split into words in one go, which holds up a tap for about 4 ms. The pages that load.py builds to be slow held one up for less than 0.2 s. A connected app's tap typically took 0.08 ms on an idle server, and a few milliseconds while 100 other apps streamed the largest pages.
