# The protocol

This page is for the authors of reading apps. [README.md](README.md) has a first example, explains *readings* and their *fits*, and gives the server's [limits](README.md#limits).

An app keeps one TCP connection open. Each message is one line of JSON in UTF-8, ending in a newline. The app needn't wait for the replies to one request before it sends another. But an app that sends over 4 MiB ahead has to read as it goes, or each side waits for the other until the connection is closed.

## Requests
| Request | What it asks about |
|-|-|
| `{"type":"page","id":1,"text":"Mae'r gath yn cysgu."}` | Every word of the text. |
| `{"type":"tap","id":2,"word":"mhen","before":"fy","after":"blwydd"}` | One word. |

The app chooses each `id`, which is a whole number from -2^63 to 2^63 - 1. It has no point or exponent, and may be in quotes only if it's 2^53 or more away from zero.

A tap's `before` and `after` have the text on either side, for ranking and phrases. So `before` should reach back to any word or phrase that could call for a mutation, which may have up to three words after it. Either field may be left out or null, which is the same. A tap on "mae'r" is answered as two words, and a tap on punctuation as none.

In any text of a request, an escape for half of a surrogate pair, such as a lone `\ud83d`, is read as U+FFFD. That isn't a letter, counts as punctuation, and takes three bytes in a page's offsets. So an app may cut its text in the middle of an emoji.

## Replies
A request gets a `word` reply for each of its words, in order, and then `done`, whose `words` is their number. Each has the request's `id`. Pages are answered in the order that they came, and a tap's replies may come in the middle of a page's.

| Field of a `word` | What it has |
|-|-|
| `written` | The word just as it was sent, with the apostrophes that are likeliest to be part of it. |
| `start` | Its offset in bytes of UTF-8. Only a page's words have this. |
| `previous` | The word just before, if that's close enough to rank the readings. |
| `readings` | Its readings, best first. The list is empty for an unknown word. |
| `other_spellings` | The same word with or without the apostrophes beside it, where that has readings. Each has its own `written` and `readings`. Show them too: the `i` of "wedi 'i" comes with `'i`. |
| `phrases` | The listed phrases that it's part of. Each has its own `written` and `readings`, and says how many of its words come before and after this one, in `words_before` and `words_after`. |

A reading has its entry's `form`, `kinds` and `meaning`, its `fit`, the reasons for that in `because`, and its `steps`.

### Fits and reasons
From best to worst, the fits are `expected`, `plain`, `unexplained` and `mutation_missing`. Among readings with the same fit, the one with the fewest `steps` comes first, and ties come in no promised order. Other spellings are ranked in the same way, and so are phrases, from their first word.

A reason looks like this:

    {"word":"gath","between":1,"mutation":"soft","rule":"feminine noun"}

`word` is the earlier word or phrase as it was written, and `between` counts the words between. `rule` names the row of grammar. A trigger's reason has no `rule`, its `between` is 0, and its `word` is the word before, in the spelling whose trigger it is.

An `expected` reading lists each trigger that calls for its mutation, and each row of grammar with each word or phrase from which it does. A `mutation_missing` reading lists those that make it so, and for the other fits the list is empty. Equal reasons are given once. The nearest come first, and ties come in no promised order.

### Steps
The steps lead from the `form` to the written word. To apply one, swap `remove` for `add`: at the start of the word if its `change` is `mutation`, at the end for `ending`, and as the whole word for `spelling`, which covers differences such as a curled apostrophe. `gives` is the result.

A mutation's or an ending's step carries its own capitals, so "Nghymru" has just this one:

    {"change":"mutation","name":"nasal","remove":"C","add":"Ngh","gives":"Nghymru"}

`remove` has the capitals of the word that the step is applied to. `add` has those of the written word, except that letters which the mutation goes on to replace are in lower case. If the form and the written word differ in the capital of a letter that no mutation or ending removes or adds, the steps end with one `spelling` step.

| Written | Form | Steps, as `remove` → `add` |
|-|-|-|
| Gath | cath | c → G |
| fai | Mai | M → f |
| Aeth | mynd | mynd → Aeth |
| Gŵn | ci | ci → cŵn, and then c → G |
| Cath | cath | the spelling cath → Cath |
| GATH | cath | c → G, and then the spelling Gath → GATH |
| Ardd | gardd | g → nothing, and then the spelling ardd → Ardd |

## Errors
An error is `{"type":"error","code":…,"message":…}`. If it also has an `id`, it refuses just that one request. The connection stays open and no other request is changed, even one with the same `id`.

- `busy` refuses a page, because 1,024 pages or 4 MiB of them would be waiting, or the tables have left the server short of memory. Send that page again later.
- `bad_request` refuses a JSON object that has just one `id`, written as a request's would be, but isn't a request. Its `type` is unknown or missing, or a field is unknown, missing, repeated or of the wrong type.

An error with no `id` closes the connection, and its unfinished pages are dropped.

- `bad_request` is for any other bad line. That includes a blank line, and one that isn't UTF-8, as when half of a surrogate pair is sent as bytes and not as an escape.
- `too_long` is for a line of over 256 KiB.
- `full` means that the server has no room for another connection.
- `shutting_down` means that the server is stopping. It first goes on answering the app's pages, for up to about 3 seconds.

A connection is also closed after 30 minutes with no request, or after a minute of being stalled partway through a request or a reply.
