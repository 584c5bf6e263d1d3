# Welsh Reading Helper

A TCP server that traces Welsh words to their dictionary forms, through changed first letters (mutations) and endings. A reading app sends whole pages and tapped words over one connection. The server streams back every reading of each word with an explanation, ranked by the word before, along with the listed phrases that the word is part of. Taps are answered ahead of pages.

    stet build
    tmp/main --listen 127.0.0.1:7070 --tables tables

There's no sign-in or encryption, and nothing is saved. To try it, from bash in another terminal:

    exec 3<>/dev/tcp/127.0.0.1/7070
    echo '{"type":"tap","id":1,"word":"gath","before":"ei"}' >&3
    head -2 <&3

That prints two lines, of which the first is wrapped here:

    {"type":"word","id":1,"written":"gath","previous":"ei","readings":[
      {"form":"cath","kinds":["noun","feminine","plural-od"],"meaning":"cat","fit":"expected",
       "steps":[{"change":"mutation","name":"soft","remove":"c","add":"g","gives":"gath"}]}],
     "phrases":[]}
    {"type":"done","id":1,"words":1}

## The tutors' tables
The folder has five CSV files in UTF-8, each with a header row. Other columns are ignored. They're read at startup, and a bad row stops the server with its file and line. `tables/` is a small sample to start from.

| File | Columns | A row says |
|-|-|-|
| letters.csv | `letter` | `ll` is one letter, so no rule changes half of it. |
| dictionary.csv | `form,kinds,meaning` | `cath,noun feminine plural-od,cat` is an entry. Its kinds are any labels that you like. A form of several words, such as `ar ôl`, is a phrase. |
| mutations.csv | `mutation,from,to` | `soft,c,g` changes a first c to g. With a blank `to`, the letter is dropped. |
| endings.csv | `ending,kind,remove,add,becomes` | `plural,plural-od,,od,noun plural` adds od to entries of the kind `plural-od`, and the result counts as `noun plural` for triggers. A blank `kind` means any entry, and a blank `becomes` keeps its kinds. For an irregular form, remove the whole word. |
| triggers.csv | `word,mutation,kind,except` | `y,soft,feminine,ll rh` means that y calls for the soft mutation in a feminine word, unless that begins with ll or rh. `kind` and `except` may be blank. |

A reading is an entry with at most one ending, and then at most one mutation.

## The protocol
Each message is one line of JSON in UTF-8, ending in a newline. The app gives a request a whole number as its `id`, and needn't wait for the replies before it sends another.

| Request | Asks about |
|-|-|
| `{"type":"page","id":1,"text":"Mae'r gath yn cysgu."}` | Every word of the text. |
| `{"type":"tap","id":2,"word":"mhen","before":"fy","after":"blwydd"}` | One word. `before` and `after` are optional, and have the text on either side, for ranking and phrases. |

A request gets a `word` reply for each of its words, in order, and then `done` with their number. A tap's replies may come in the middle of a page's. A `word` has:

- `written`, the word just as it was sent, and for a page `start`, its offset in bytes of UTF-8.
- `previous`, the word that ranked its readings, if there was one.
- `readings`, best first, which is empty for an unknown word.
- `phrases`, each with its own `written` and `readings`, and how many of its words come before and after this one (`words_before` and `words_after`).

A reading has its entry's `form`, `kinds` and `meaning`, its `steps`, and its `fit`. From best to worst, that's:

| `fit` | The reading |
|-|-|
| `expected` | has a mutation that the word before calls for |
| `plain` | has no mutation, and needs none |
| `unexplained` | has a mutation that the word before doesn't call for |
| `mutation_missing` | lacks the mutation that the word before calls for |

To apply a step, swap `remove` for `add`: at the start of the word if its `change` is `mutation`, at the end for `ending`, and as the whole word for `spelling`, which covers differences such as capitals. `gives` is the result.

An error is `{"type":"error","code":…,"message":…}`. With the code `busy` it also has the `id` of a page that was refused, because 1,024 pages or 4 MiB of them would be waiting or the server is short of memory. Send that page again later. The other codes close the connection, and its unfinished pages are dropped: `bad_request`, `too_long` (a line of over 256 KiB), `full` and `shutting_down`.

## What's proved, and what's tested
Proved, for any tables once they're loaded, and any request that's answered:
- Applying a reading's steps to its dictionary form gives exactly the written word or phrase. Apart from changes of spelling, those steps are rows of the tables.
- A word's readings include every one that the tables allow, and no others, whatever the word before is. They're sorted by `fit`.
- A rule applies only to whole letters. So a rule for l never changes a word that begins with ll.
- The pages that wait on a connection stay within their limits.

The first two rely on one function to say which spellings are the same word, and that's only tested.

Only tested: reading the CSV files, splitting text into words, finding the word before and the phrases, choosing each `fit`, writing the JSON, answering each word of a page once and in order, and answering taps ahead of pages. The search is also tested against a slow model.

test/load.py runs the built server with 108,000 words, 5,000 phrases and 1,000 endings. With those tables, the largest page of prose (45,000 words) took about 0.3 s. A connected app's tap typically took 0.05 ms on an idle server, and 13 ms while 100 other apps streamed the largest pages.
