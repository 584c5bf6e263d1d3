# Welsh Reading Helper

Welsh words can change their first letter after certain other words, so a learner may meet "gath" and need to look up "cath". That change is called a *mutation*. This server traces Welsh words back to their dictionary forms, through mutations and endings, and explains each step.

Tutors supply the dictionary and the changes as CSV files. A reading app sends whole pages and single tapped words over one TCP connection, and a tap is answered ahead of the pages.

- Tutors: [TABLES.md](TABLES.md) says how to write the tables.
- Authors of apps: [PROTOCOL.md](PROTOCOL.md) has every request, reply and error.
- Programmers: [NOTES.md](NOTES.md) has the rules that must always hold, and [AGENTS.md](AGENTS.md) has a map of the code.

## Running it
Build the server, and start it with the sample tables. It has no sign-in or encryption, and it saves nothing.

    stet build
    tmp/main --listen 127.0.0.1:7070 --tables tables

From bash in another terminal, connect and tap the word "gath" in "ei gath" (his cat):

    exec 3<>/dev/tcp/127.0.0.1/7070
    echo '{"type":"tap","id":1,"word":"gath","before":"ei"}' >&3
    head -2 <&3

That prints two lines, of which the first is wrapped here. It says that the word is cath, whose c has become g because "ei" calls for the soft mutation.

    {"type":"word","id":1,"written":"gath","previous":"ei","readings":[
      {"form":"cath","kinds":["noun","feminine","plural-od"],"meaning":"cat","fit":"expected",
       "because":[{"word":"ei","between":0,"mutation":"soft"}],
       "steps":[{"change":"mutation","name":"soft","remove":"c","add":"g","gives":"gath"}]}],
     "other_spellings":[],"phrases":[]}
    {"type":"done","id":1,"words":1}

Now send a short page, "y gath ddu" (the black cat), and pick out a few fields of its replies:

    echo '{"type":"page","id":2,"text":"y gath ddu"}' >&3
    head -4 <&3 | grep -oE '"(written|form|fit)":"[^"]*"|"words":[0-9]+' | paste -sd'  \n'

Each word has a reply, and the last line counts them:

    "written":"y" "form":"y" "fit":"plain"
    "written":"gath" "form":"cath" "fit":"expected"
    "written":"ddu" "form":"du" "fit":"expected"
    "words":3

## What an answer says
A *reading* is one way to get the written word: an entry of the dictionary with at most one ending, and then at most one mutation. A word may have several readings, and the learner is shown all of them.

An earlier word may *call for* a mutation. The tables can say that of one word, which is then a *trigger*, or of a whole kind of word, by a *row of grammar*. A reading's *fit* says how well it agrees with them. The best fit comes first:

| Fit | The reading | Example |
|-|-|-|
| `expected` | has a mutation that a trigger or a row of grammar calls for. | y **gath** |
| `plain` | has no mutation, and needs none. | y **ci** |
| `unexplained` | has a mutation that nothing calls for. | y **gi** |
| `mutation_missing` | lacks a mutation that a trigger or a row of grammar requires. | y **cath** |

An answer also has the listed *phrases* that the word is part of, such as "ar ôl". An apostrophe beside a word may be part of it or a quotation mark, so the server picks the likeliest spelling, and gives the rest that have readings as *other spellings*.

## Limits
- A real mistake just inside a quotation can be missed. In ‘i Bangor’, the quotation mark could be the apostrophe of `'i`, so Bangor is `plain`.
- A heading needs a blank line after it. With just a line break, its last word counts as the word before, and can make a mutation seem missing.
- A mutation needs its own row for each accented vowel. `added-h,o,ho` doesn't turn ôl into hôl, which takes `added-h,ô,hô`.
- A word or a phrase is only looked for with as many words as its form. So `cynta'` with the ending `af` isn't found in "cynta'af", and nor is a phrase once a mutation or an ending has removed one of its words altogether.
- A form with two apostrophes in a row at one end, such as `''na fo`, loads but is never found. A word or a phrase takes in only one apostrophe on each side.
- Long phrases slow every page, even one that doesn't have them. One entry of 27 words makes a page take about four times as long.
- Each row of grammar is tried at each word. With large tables, the largest page of prose (45,000 words) took about 0.9 s with 50 rows and 0.4 s with none, but 1,000 rows made the largest pages take up to 15 s.
- Beside punctuation, a tap's `before` and `after` must keep their spaces. The server only puts one back between two letters or digits, so `wel` after "wel," loses the phrase "wel, wel".
- An app must read its replies as they come, and not at the learner's pace. One that reads only a few words a second may be disconnected partway through a page.
- The server allows 1 MB of memory for each connection, but an app that queues all the pages it may holds about 10 MB. When memory is short, apps that hold far more than their share may be disconnected without a `busy` error, while lighter apps carry on.

## What's proved, and what's only tested
    stet prove --thorough
    stet test --thorough --scripts

The proofs hold for any tables that load and any request. They say that an answer is right, and not that it comes or how soon, since a panic or a limit would close that connection.

### Proved
- **Tables.** The server has every row that was read from the files, with what the tutors wrote in its cells, and no others.
- **Words.** A text's words are in order and don't overlap, and each letter or digit is in just one. A tap is about the words that it touches, not counting their apostrophes.
- **Readings.** A word has every reading that the tables allow and no others, whatever the words before are. So do its other spellings. Each is shown once, and readings that look the same are shown as one just if the triggers give them the same fit.
- **Letters.** A mutation or an ending removes only whole letters. So if the tables have the letter ll, a mutation of l never changes a word that begins with ll.
- **Explanations.** Applying a reading's steps to its dictionary form gives exactly what was written. Apart from its capitals, each mutation or ending step is a row of the tables. For steps that carry capitals, part of that is checked on every call, and they're given in lower case if the check fails.
- **Phrases.** A phrase that's shown is a stretch of the text around its word, with all of its readings and no others. The search tries each phrase whose first word, mutated or not, and number of words match the text.
- **Fits.** Each reading has the fit that the triggers and the rows of grammar give it, unless a listed phrase excuses it. Readings that are shown as one have the best of their fits. The best fit comes first, and then the fewest steps. A mutation is only called missing if the tables have one that would be `expected`, and never after the first word of a listed phrase that the search tries.
- **Reasons.** A reading has a reason just when it's `expected` or `mutation_missing`. Each reason's word is in the text, as far back as it says, and calls for that mutation by a trigger or the named row. No reason is left out or given twice, and the nearest come first.
- **Pages.** A page is queued, or is refused as `busy` because the queue or the server's memory has no room for it. The queue stays within its limits, and the oldest page goes first. Each word is answered once and in order, and then comes `done`. Each reply is one line of JSON. If the server finishes with an app that has closed its sending side, each page that it accepted has had its `done`.
- **Taps.** A page is answered a batch of words at a time, and readings are only searched for within a batch. Before each batch, the server looks for more requests from that app, unless it has stopped sending, and answers every tap that it finds.
- **Bad requests.** A line that's found bad is refused before the next is read. That only ends the connection if the refusal has no `id`, and otherwise no page is dropped.

### Only tested
The proofs rely on several of these jobs, so a mistake in one could still give a wrong answer.

- **Tables.** Tests cover reading the CSV files, splitting lists, refusing bad rows, doing without grammar.csv, and the warnings.
- **Spelling.** Tests cover which characters are letters or capitals, and which spellings are the same word. They check that a step has the written word's capitals, and that none is spent on capitals which a mutation or an ending could carry.
- **Words.** Tests cover which word a hyphen or an apostrophe goes with. A wrong guess can give the next word a wrong fit. They also cover where a paragraph ends, and which gaps other than a single space a trigger or a row of grammar reaches across.
- **Phrases.** Tests check that the search finds every listed phrase that's there, and puts them in order. Fits and reasons depend on finding them, since a phrase can excuse a mutation or call for one.
- **Requests.** Tests cover which lines are requests, what they say, and which `id` a refusal has. They check that a refusal changes no other reply, and that a tap gets the same answer as that word of a page, with a space added where it would run into the text beside it.
- **Connections.** Tests check that the server reads all that has arrived, notices when an app stops sending, and goes on to finish its pages. They cover passing the files and the requests to the proved code, writing errors, and the names in the replies' JSON.
- **Speed.** Tests cover how long a batch takes, how much of a page is already on its way ahead of a tap's answer, and that other apps' pages give a tap its turn.

Many of the tests draw tables and pages at random, and compare whole replies with a slow model of a tutor. Others run the server on a simulated network.

test/load.py runs the built server with 108,000 words, 5,000 phrases, 1,000 endings and 50 rows of grammar. With those tables, a tap typically took 0.08 ms on an idle server, and a few milliseconds while 100 other apps streamed the largest pages. Splitting the largest page into words held up a tap for about 4 ms, and the pages that are built to be slow held one up for less than 0.2 s.
