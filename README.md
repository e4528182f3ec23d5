# Interactive Spelling Session

This is a spelling checker that several writing tools can share over TCP. A caller chooses a
dictionary and sends a document. The server stops at each unknown word, suggests corrections, and
waits to hear whether to replace, skip or learn it. It passes over addresses and marked code, and at
the end it returns the corrected document.

## Review a document
Build the server, and start it with the sample dictionary.

    stet build
    tmp/main --listen 127.0.0.1:7070 --dictionaries dictionaries

In another terminal, connect with `nc 127.0.0.1 7070`. Type the lines that are marked `>`, without
the mark. The server sends those that are marked `<`.

    < READY spelling 1
    > USE en
    < OK
    > REVIEW 55
    > Teh fox visited Zorb's CITYS. See `wrk` at zorb.example
    < UNKNOWN 0 Teh: The
    > PICK 1
    < UNKNOWN 16 Zorb's: Word's
    > LEARN
    < UNKNOWN 23 CITYS: CITY, CITY'S, CITIES, ITS, CATS, IT'S, CAT'S
    > REPLACE cities
    < DONE 56
    < The fox visited Zorb's CITIES. See `wrk` at zorb.example
    > QUIT
    < BYE quit

The 55 is the document's size in bytes, and the number in each question is the word's offset. The
replacement took the capitals of `CITYS`. Neither the code nor the address was questioned.

The server has no sign-in and no TLS, so listen where only your tools can reach it. It saves nothing.

## Protocol
A session is one connection. Commands and replies are lines of UTF-8. A command may be in either
case, and may end in LF or CR LF. Each gets one reply, so commands can be sent ahead. Sizes and
offsets count bytes.

| Command | What it does | Reply |
|-|-|-|
| `DICTIONARIES` | Lists the names | `DICTIONARIES en fr` |
| `USE name` | Chooses a dictionary | `OK` |
| `REVIEW size`, then that many bytes and a line ending | Starts a review | `UNKNOWN` or `DONE` |
| `QUIT` | Ends the session, at any time | `BYE quit` |

`UNKNOWN offset word: first, second` asks about the word at that offset in the document as it was
sent. It has up to eight suggestions, likeliest first, and no colon if it has none. Each answer gets
the next `UNKNOWN`, or `DONE size`, followed by the corrected document and an LF.

| Answer | What it does |
|-|-|
| `PICK n` | Replaces the word with suggestion n, counting from 1 |
| `REPLACE text` | Replaces it with the text. Text with no capitals takes the word's capitalization |
| `EXACT text` | Replaces it with exactly the text. With nothing after the space, deletes it |
| `SKIP` | Leaves it, this once |
| `LEARN` | Leaves it, and accepts it in any capitalization, document and dictionary until the session ends |
| `FINISH` | Leaves it and the rest of the document |
| `ALL`, then `PICK n`, `REPLACE text`, `EXACT text` or `SKIP` | Gives that answer here, and for each later occurrence that would be questioned |
| `UNDO` | Takes back the latest answer that still stands, with all that it settled, and asks its question again |

`ALL` takes `Teh` and `teh` for one word, as `LEARN` does, and writes the answer for each
occurrence's own capitals. So picking `PARIS` for `PARISS` turns `pariss` into `Paris`. Where a picked
correction wouldn't pass the checker, that occurrence is questioned in its turn. What's settled isn't
questioned, stands even after `FINISH` or `LEARN`, and doesn't carry into another document.
`ALL SKIP` teaches nothing. `UNDO` can be repeated, back to a review's first question or its latest
`LEARN`.

`ERROR code explanation` means that the command had no effect, and that any question still stands.
A refused command isn't an answer, so `UNDO` doesn't count it. The codes are `unknown-dictionary`,
`no-dictionary`, `not-reviewing`, `answer-expected`, `no-such-suggestion`, `too-large`,
`learned-full` and `nothing-to-undo`.

`BYE code` ends the session, and drops any review. The codes are `quit`, `bad-command` (only outside
a review), `bad-size`, `too-large`, `line-too-long`, `idle`, `full` and `shutdown`.

## Remembered corrections
Once a word has been corrected with `PICK` or `REPLACE`, with or without `ALL`, its latest correction
is suggestion 1 whenever it's questioned again, until the session ends. The usual suggestions follow
without repeating it, up to eight in all. Words are the same if `LEARN` treats them so.

- The correction takes each occurrence's capitals and apostrophes. Like any suggestion, it isn't
  offered where the checker would question it, or if it has a `NOSUGGEST` word.
- Typed capitals are kept, unless lower case would have given the same replacement. So `Phone` for
  `Fone` is remembered as `phone`.
- `UNDO` brings back what was remembered before the answer. The other answers leave the correction as
  it was, and so does a refused answer, or picking it again.

## What's passed over
The server passes over addresses, such as URLs, mail addresses and paths, and over code that's marked
as in Markdown. NOTES.md has the exact rules for both.

Inline code is between backticks. It may wrap onto any line of its paragraph, even one that starts
with `|`, or with a number that starts no list. In a table it ends with its row, but not with its
cell. A table is known by its divider, such as `:-- | --:`, with or without outer bars.

Three or more backticks or tildes open a block of code only if a later line closes it. Otherwise
their line is prose. In a quote, a block ends with the quote, closed or not. A heading's underline
opens nothing. That's four or more tildes from the first column, just below a line of prose, and at
least as long as it.

## Dictionaries
Whoever runs the server supplies the dictionaries, and a caller can't upload its own. Each `NAME.dic`
in the folder, with its `NAME.aff`, is read at the start. They're in Hunspell's format, in UTF-8. The
`en` here is a sample of some 200 stems, so bring a full one for real use.

`PFX`, `SFX`, `FLAG`, `NEEDAFFIX`, `NOSUGGEST` and `ONLYINCOMPOUND` are understood. Directives that
only tune suggestions or allow compounds are ignored, and src/hunspell.stet lists them. Between a
condition's brackets, each vowel sign is a choice of its own, and `é` is one letter, composed or not.

## Limits
### Sizes and times
- A command may have 4 KiB, though a reply may be longer.
- A document may have 4 MiB, and its corrected version 8 MiB. That counts every approved replacement,
  even those further on, and an `ALL` whose whole result would be over it changes nothing.
- A session's learned words may have 256 KiB in all.
- A caller may be silent for 30 minutes between commands. It has five minutes to send a document, and
  may be silent for one of them at a time.
- A caller is cut off if a reply can't be sent for a minute. So one that sends commands ahead has to
  read meanwhile.
- Every stem is spelled out with its affixes at the start, which takes about 80 MB for 360,000 words.
  At that size a question takes about a millisecond, and a 4 MiB document a fraction of a second.

### Answers and suggestions
- Neither a `LEARN` nor any answer before it can be taken back.
- `DONE` ends the review, so the answer that brings it is final, even if it's an `ALL`.
- Typed text is remembered only if it's words with single spaces between them, in 128 bytes at most.
  Other text leaves the word's remembered correction as it was.
- A session remembers corrections for 10,000 words. After that, answers still work and those words'
  corrections still change, but no word is added.
- A word of over 128 bytes gets no suggestions, and is never added to those 10,000.

### Documents that are misread
The server gives no warning of any of these.
- Prose can be mistaken for an address, and go unchecked. That happens after `}/`, `>/` or `](`, in
  `wrod.1`, and in a footnote that starts like `cats/dgos (two)`.
- A word that touches a byte that isn't UTF-8 is passed over.
- A forgotten fence may pair with a later block's, or with an underline, even past the end of its
  list item. The prose between them is passed over, and that block's code may be questioned.
- Three tildes under `API`, or a row that's shorter than its heading, may still open a block. So may
  a row of tildes above a heading.
- An underline counts only from the first column, so not in a quote, where it opens a block.
- A bare fence of four or more tildes, just below a line that's no longer, is taken for an
  underline, so its code is questioned.
- An unclosed fence's backticks may pair with as many later in the same paragraph, as inline code.

### Dictionary files
- Any directive that's neither understood nor ignored stops the server from starting, and so does an
  affix with flags of its own. The server names the line.
- A dictionary's file can't link outside its folder.
- A file that's cut short, or has a comment after an entry, may lose words without warning.
- A prefix's condition sees the word with its suffix.
- Between a condition's brackets, a letter and a mark that Unicode doesn't compose are two choices.
  So a stem that ends in a bare `ड` meets a condition that lists `ड` and a nukta. Written as U+095C,
  they're one choice.

## What's proved
These hold for every input on which the server doesn't panic or run out of memory. Some rest on jobs
that are only tested, which the next section lists.

- **Questions.** Each is about the next word of prose that isn't in the dictionary, learned or
  settled by an `ALL`. A document comes back only at `FINISH`, or when no such word is left.
- **Words.** In prose, a run of the letters A to Z always counts as a word if it has spaces or ASCII
  punctuation, other than `'` and `_`, on both sides.
- **Offsets.** A question shows its word and an offset, and the document, as it was sent, has that
  word at that offset. Passing over an address or code shifts no offset.
- **Replacements.** A document comes back byte for byte, apart from its replacements. Only `PICK`,
  `REPLACE` and `EXACT` make one, and they always do unless they're refused. Without `ALL`, an answer
  changes just the word that was shown. It's then refused only for a suggestion that isn't there,
  with nothing to undo, or at one of the size limits.
- **`ALL`.** It settles only later occurrences of the same word that would have been questioned, and
  it never takes the result past 8 MiB.
- **`UNDO`.** It restores the text, the place in it, what's settled and the answers left to take
  back, just as they were before the answer. A refused answer changes none of those, and `UNDO` never
  goes past a `LEARN`.
- **Learning.** A session's learned words are exactly those that its own caller taught with `LEARN`,
  and no question is about one of them.
- **Remembering.** A correction is stored only after its own caller's `PICK` or `REPLACE` has been
  carried out, and only for the word that was shown. Storing it changes no other word's correction.
  No word is added if it's over 128 bytes, or if there are 10,000 already.
- **Suggestions.** A word's list is made without duplicates.
- **Affixes.** A dictionary's words are exactly its stems, except those that need an affix, and what
  they make with the prefixes and suffixes that their own flags allow. A rule applies exactly when
  the stem (for a prefix, with any suffix) meets its condition, has what it strips, and would keep a
  letter. A rule belongs only to the flag that its line names. Once a condition's accents have been
  composed, each character, dot or pair of brackets in it is read as one test, in order.
- **Known words.** A dictionary accepts its words as they're listed, capitalized and in capitals,
  and nothing else.
- **Capitalization.** Suggestions follow the word, and so does `REPLACE` text that has no capitals.
  For a word like `TEH`, they're put in capitals. For a word like `Teh`, they get a first capital,
  unless they have one of their own before any space or apostrophe, as `iPhone` does. A suggestion
  that only adds a space keeps the word's own letters instead. What counts as a capital is proved
  for A to Z.

That a suggestion passes the checker is checked on every call. Each one is searched for unknown
words, and dropped if it has any. It's proved that none skips this check, and that the search misses
nothing.

## What's only tested
- **What counts as prose.** Finding addresses and code is only tested, so it isn't proved that every
  misspelling is questioned. The same goes for finding other words than plain ones, such as `café` or
  one in curly quotes.
- **Which spellings are one word.** That covers `LEARN`, `ALL` and remembered corrections, and the
  different ways to write an accent or an apostrophe.
- **Commands.** Reading a command's name and argument is only tested. So are the limits that aren't
  named as proved, and that a review uses the dictionary that was chosen.
- **Suggestions.** Which ones are offered, and in what order, is only tested. No claim says that any
  is offered.
- **`ALL`.** It's only tested that it finds every later occurrence, that each gets the answer that
  was given, and that it's refused only when it has to be.
- **`UNDO`.** It's only tested that it takes back the right remembered correction, and that the
  question has the same suggestions again.
- **Remembering.** It's only tested which text is stored, and that each correction is stored and then
  offered first.
- **Dictionary files.** Reading their stems, flags and accents is only tested. So is composing a
  condition, in which a letter keeps its accents and vowel signs stay apart, in any order.
- **Capitals.** It's only tested how a word is written in capitals, that a suggestion gains no other
  capitals, and which letters beyond A to Z are capitals.

## The code
A review goes through these modules in src/, roughly from the top down.

| Job | Where it's done |
|-|-|
| Starting | `main` reads the options and listens, and `catalog` loads the folder of dictionaries. |
| Making words | `hunspell` reads the two files, `affix` applies their rules, and `dictionary` holds the words. |
| Talking | `talk` holds one session's conversation, and `protocol` reads and writes its lines. `background` runs long work on another thread. |
| Finding the prose | `prose` blanks out what `code` and `addresses` find, and `words` splits the rest into words. |
| Checking | `checker` accepts a word that's in the dictionary or in `learned`. `writing` knows a word's capitals, accents and apostrophes. |
| Suggesting | `suggest` ranks the words that `lexicon` finds within a small `distance`. It starts with the correction in `remembered`. |
| Answering | `answers` carries out an answer, and `repeats` finds what an `ALL` settles. `draft` holds the corrected text, and can take an answer back. |

A module's tests are in the .tests file beside it. These others try the program more widely.

| Tests | What they try |
|-|-|
| src/main.tests and src/conversations/ | They hold whole conversations with the server, with a file for each subject. |
| src/model.tests and src/offers.tests | They compare generated sessions with plain models of the answers and of what's remembered. |
| src/prose.tests | It generates documents that mix words, addresses and code, in each kind of block and with each line ending. |
| src/fences.tests and src/paragraphs.tests | They compare the fenced blocks, tables and paragraphs that are found with plain models. |
| src/dictionary_files.tests | It compares generated dictionaries with a model, and tries each two characters that Unicode composes. |
| src/capitals.tests | It tries each letter of Unicode that has two cases. |
| test/run.stet | It sends the largest inputs to the built server, and times the documents in test/shapes.stet. |

Run `stet prove --thorough` to prove the claims, and `stet test --thorough --scripts` for all the
tests.
