# Writing the tables

This page is for tutors. It uses the words *reading*, *trigger* and *fit*, which [README.md](README.md#what-an-answer-says) explains, and README.md also has the server's [limits](README.md#limits).

The tables are six CSV files in one folder, which a spreadsheet can save as UTF-8. Copy `tables/` to start from. It's a small sample, which no tutor has checked. The server reads the files when it starts, so restart it after a change.

Each file begins with a row that names its columns, and any other columns are ignored. A list of kinds or letters has spaces between its items, and no commas or semicolons. The columns `kind` and `through` take just one kind.

## letters.csv
    letter
    ll

This lists the letters that are written with more than one character. No mutation or ending changes half of one.

## dictionary.csv
    form,kinds,meaning
    cath,noun feminine plural-od,cat
    ar ôl,preposition,after

Each row is an entry. Its *kinds* are any labels that you like, by which the other tables pick out entries. They're compared exactly, so `Noun` isn't `noun`.

A form has to begin and end with a word, which may have an apostrophe, as `'r` does. A form of several words is a phrase. It may be mutated at its start and take an ending at its end, and it gets its fit from the words before its first.

## mutations.csv
    mutation,from,to
    soft,c,g
    soft,g,

The first row says that the soft mutation changes a first c to g. With a blank `to`, the letter is dropped.

Mutations and endings may have only letters. Write each once, with no extra rows for capitals: `nasal,c,ngh` also turns Cymru into Nghymru.

## endings.csv
    ending,kind,remove,add,becomes
    plural,plural-od,,od,noun plural
    plural,irregular,ci,cŵn,noun plural

The first row adds od to entries of the kind `plural-od`. For triggers and grammar, the result has the kinds in `becomes`, so "cathod" is a `noun plural` and is no longer feminine. A blank `kind` means any entry, and a blank `becomes` keeps the entry's kinds. For an irregular form, remove the whole word, as the second row does.

## triggers.csv
    word,mutation,kind,except
    y,soft,feminine,ll rh

This row says that y calls for the soft mutation in the next word, if that's feminine and doesn't begin with ll or rh. Both `kind` and `except` may be blank. So gath is `expected` in "y gath", and cath is `mutation_missing` in "y cath".

- A trigger is one word, which needs no entry in the dictionary.
- It's matched as it's written, and not when it's mutated, so list "ddau" as well as "dau".
- If a word has several triggers, a reading only has to agree with one. So "ei gardd" is `plain`, since ei may call for the aspirate mutation, which leaves a g alone.
- Where an apostrophe is taken for a quotation mark, but the word's spelling with it is a trigger, those triggers count as well as the word's own. So in "wedi 'i thad", the word before is `i`, and thad is `expected` because of `'i`.

## grammar.csv
    rule,after,through,mutation,kind,except,always
    feminine noun,noun feminine,adjective,soft,adjective,,yes

In "y gath ddu fach", both adjectives mutate because cath is a feminine noun. This one row says that for every feminine noun, however it's spelled or mutated. This is the only file that you may leave out.

| Column | What it has |
|-|-|
| `rule` | The name that learners see. It can't be blank. |
| `after` | One or more kinds, all of which the earlier word has to have. |
| `through` | One kind of word that may come between, or blank for none. |
| `mutation`, `kind`, `except` | The same as in a trigger. |
| `always` | `yes` if leaving the mutation out is a mistake, and otherwise `no`. Write it in lower case. |

A row's *source* is an earlier word, or a listed phrase such as "ystafell wely", with a reading that has all of the `after` kinds. The source's own fit doesn't matter, and its other spellings don't count.

The source has to end just before the word. With `through`, up to three words may come between, if each has a reading of that kind. So in "cath ddu fach fawr dda lawn", the row reaches dda, but not lawn. Only spaces, a line break and quotation marks may lie in each gap, so it doesn't reach across "cath, ddu".

A reading with the mutation that a row calls for is `expected`. Telling a learner that a mutation is missing takes more. A `plain` reading only becomes `mutation_missing`, as du does in "cath du", when all of these hold:

- The row's `always` is `yes`, its mutation would change the word, and no word comes between. So "cath ddu bach" is left alone.
- Every reading of the word before, and of each listed phrase that ends there, has all of the `after` kinds. So "fan mawr" is left alone, since fan may be the masculine man, and so is "pen blwydd da".
- The word before has no trigger for this reading's kinds, with or without its quotation marks. If it has one, its triggers decide.
- No listed phrase has both the word before and this word.

## Making an exception
To allow "nos da" or "am byth", add it to the dictionary as a phrase. After a listed phrase's first word, no mutation is ever missing, whether a trigger or a row of grammar calls for it.

## Errors and warnings
A bad row stops the server, which prints its file and line. A file that's empty or can't be read stops it too, even grammar.csv.

A kind that nothing has matches nothing, so it may be misspelled. The server still starts, since the entries may come later, but it first prints a line on standard error for each such kind in a row:

    warning: endings.csv, line 20: no entry has the kind plural-ion
    warning: triggers.csv, line 25: no entry has, and no ending gives, the kind femenine
    warning: grammar.csv, line 3: no entry has, and no ending gives, the kind adjectiv

The endings come first, then the triggers and then the grammar, each in the order of its file. A kind in those last two may be in an entry or in any ending's `becomes`, and a blank kind gets no warning.
