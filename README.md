# Interactive Spelling Session

A TCP server that walks a caller through a document one doubtful word at a time. It stops at each
unknown word, suggests corrections, waits to hear whether to replace, skip or learn it, and then
returns the corrected document. It passes over addresses and marked code.

## Try it

    stet build
    tmp/main --listen 127.0.0.1:7070 --dictionaries dictionaries

Then connect with `nc 127.0.0.1 7070`, and type the lines that are marked `>`.

    < READY spelling 1
    > USE en
    < OK
    > REVIEW 55
    > Teh fox visited Zorb's CITYS. See `wrk` at zorb.example
    < UNKNOWN 0 Teh: The
    > PICK 1
    < UNKNOWN 16 Zorb's: Word's
    > LEARN
    < UNKNOWN 23 CITYS: CITY, CITY'S, CITIES, ITS, CATS, IT'S, CAT'S
    > REPLACE cities
    < DONE 56
    < The fox visited Zorb's CITIES. See `wrk` at zorb.example
    > QUIT
    < BYE quit

The server has no sign-in and no TLS, so listen where only your tools can reach it. It saves nothing.

## Protocol
Commands and replies are lines of UTF-8. A command may be in either case, and may end in LF or
CR LF. Each gets one reply, so they can be sent ahead. A caller that does so has to read meanwhile,
since it's cut off if a reply can't be sent for a minute. Sizes and offsets count bytes.

| Command | What it does | Reply |
|-|-|-|
| `DICTIONARIES` | Lists the names | `DICTIONARIES en fr` |
| `USE name` | Chooses a dictionary | `OK` |
| `REVIEW size`, then that many bytes and a line ending | Starts a review | `UNKNOWN` or `DONE` |
| `QUIT` | Ends the session, at any time | `BYE quit` |

`UNKNOWN offset word: first, second` asks about the word at that offset in the document as it was
sent. It has up to eight suggestions, likeliest first, and no colon if it has none. Each answer gets
the next `UNKNOWN`, or `DONE size`, followed by the corrected document and an LF.

| Answer | What it does |
|-|-|
| `PICK n` | Replaces the word with suggestion n, counting from 1 |
| `REPLACE text` | Replaces it with the text. Text with no capitals takes the word's capitalization |
| `EXACT text` | Replaces it with exactly the text. With nothing after the space, deletes it |
| `SKIP` | Leaves it, this once |
| `LEARN` | Leaves it, and accepts it in any capitalization until the connection closes |
| `FINISH` | Leaves it and the rest of the document |
| `ALL`, then `PICK n`, `REPLACE text`, `EXACT text` or `SKIP` | Gives that answer here, and for each later occurrence that would be questioned |
| `UNDO` | Takes back the latest answer that still stands, with all that it settled, and asks its question again |

`ALL` takes `Teh` and `teh` for one word, as `LEARN` does, and writes the answer for each
occurrence's own capitals. So picking `PARIS` for `PARISS` turns `pariss` into `Paris`. Where a picked
correction wouldn't pass the checker, that occurrence is questioned in its turn. What's settled isn't
questioned, stands even after `FINISH` or `LEARN`, and doesn't carry into another document.
`ALL SKIP` teaches nothing.

`UNDO` can be repeated, back to a review's first question. It has two limits:
- Neither a `LEARN` nor any answer before it can be taken back.
- `DONE` ends the review, so the answer that brings it is final, even if it's an `ALL`.

`ERROR code explanation` means that the command had no effect, and that any question still stands.
The codes are `unknown-dictionary`, `no-dictionary`, `not-reviewing`, `answer-expected`,
`no-such-suggestion`, `too-large`, `learned-full` and `nothing-to-undo`.

`BYE code` ends the session, and drops any review. The codes are `quit`, `bad-command` (only outside
a review), `bad-size`, `too-large`, `line-too-long`, `idle`, `full` and `shutdown`.

A command may have 4 KiB, though a reply may be longer. A document may have 4 MiB, its corrected
version 8 MiB, and a session's learned words 256 KiB in all. A caller may be silent for 30 minutes
between commands. It has five minutes to send a document, and may be silent for one of them at a
time. The 8 MiB counts every approved replacement, even those further on, and an `ALL` whose whole
result would be over it changes nothing.

## Remembered corrections
Once a word has been corrected with `PICK` or `REPLACE`, with or without `ALL`, its latest correction
is suggestion 1 whenever it's questioned again, until the connection closes. The usual suggestions
follow without repeating it, up to eight in all. Words are the same if `LEARN` treats them so.

- It takes each occurrence's capitals and apostrophes. Like any suggestion, it isn't offered where
  the checker would question it, or if it has a `NOSUGGEST` word.
- Typed text counts only if it's words with single spaces between them, in 128 bytes at most.
- Typed capitals are kept, unless lower case would have given the same replacement. So `Phone` for
  `Fone` is remembered as `phone`.
- Picking it, other text, other answers and refused answers leave it as it was. `UNDO` brings back
  what was remembered before the answer.
- A session remembers corrections for 10,000 words. After that, answers still work and those words'
  corrections still change, but no word is added.
- A word of over 128 bytes gets no suggestions, and is never added.

## What's passed over
Inline code may wrap onto any line of its paragraph, even one that starts with `|`, or with a number
that starts no list. A table is known by its divider, such as `:-- | --:`, with or without outer bars.
Code ends with its row, but not with its cell. NOTES.md has the exact rules, and those for addresses.

Some prose goes unchecked, with no warning:
- Text can be mistaken for an address: after `}/`, `>/` or `](`, in `wrod.1`, or in a footnote that
  starts like `cats/dgos (two)`.
- A word that touches a byte that isn't UTF-8 is passed over.

## Fenced blocks
Three or more backticks or tildes open a block of code only if a later line closes it. Otherwise
their line is prose. In a quote, a block ends with the quote, closed or not. A heading's underline
opens nothing: that's four or more tildes from the first column, just below a line of prose, and at
least as long as it. NOTES.md has the exact rules.

Some documents can't be settled by those rules, and there's no warning of it:
- A forgotten fence may pair with a later block's, or with an underline, even past the end of its
  list item. The prose between them is passed over, and that block's code may be questioned.
- Three tildes under `API`, or a row that's shorter than its heading, may still open a block. So may
  a row of tildes above a heading.
- An underline counts only from the first column, so not in a quote, where it opens a block.
- A bare fence of four or more tildes, just below a line that's no longer, is taken for an
  underline, so its code is questioned.
- An unclosed fence's backticks may pair with as many later in the same paragraph, as inline code.

## Dictionaries
Each `NAME.dic` in the folder, with its `NAME.aff`, is read at the start. They're in Hunspell's
format, in UTF-8. The `en` here is a sample of some 200 stems, so bring a full one for real use.

`PFX`, `SFX`, `FLAG`, `NEEDAFFIX`, `NOSUGGEST` and `ONLYINCOMPOUND` are understood. Directives that
only tune suggestions or allow compounds are ignored (src/hunspell.stet lists them). Any other
directive, or an affix with flags of its own, stops the server from starting, and it names the line.

- A dictionary's file can't link outside its folder.
- A file that's cut short, or has a comment after an entry, may lose words without warning.
- A prefix's condition sees the word with its suffix.
- Between a condition's brackets, each vowel sign is a choice of its own, and `é` is one letter,
  composed or not.
- There, a letter and a mark that Unicode doesn't compose are two choices. So a stem that ends in a
  bare `ड` meets a condition that lists `ड` and a nukta. Written as U+095C, they're one choice.

Every stem is spelled out with its affixes at the start, which takes about 80 MB for 360,000 words.
At that size a question takes about a millisecond, and a 4 MiB document a fraction of a second.

## What's proved, and what isn't
Proved, for every input on which the server doesn't panic or run out of memory:
- **Questions.** Each is about the next word of prose that isn't in the dictionary, learned or
  settled by an `ALL`. A document comes back only at `FINISH`, or when no such word is left. A run of
  the letters A to Z always counts as a word if it has spaces or ASCII punctuation, other than `'`
  and `_`, on both sides. Finding any other word, such as `café` or one in curly quotes, is only
  tested.
- **Offsets.** A question shows its word and an offset, and the document, as it was sent, has that
  word at that offset.
- **Replacements.** A document comes back byte for byte, apart from its replacements. Only `PICK`,
  `REPLACE` and `EXACT` make one, and they always do unless they're refused. Without `ALL`, it
  changes just the word that was shown, and an answer is refused only for a suggestion that isn't
  there, with nothing to undo, or at one of the size limits.
- **`ALL`.** It settles only later occurrences of the same word that would have been questioned, and
  it never takes the result past 8 MiB. That it finds all of them, that each gets the answer that
  was given, and that it's refused only when it has to be, are only tested.
- **`UNDO`.** It restores the text, the place in it, what's settled and the answers left to take
  back, just as they were before the answer. A refused answer changes none of those, and `UNDO`
  never goes past a `LEARN`. That the question has the same suggestions again is only tested.
- **Learning.** A session's learned words are exactly those that its own caller taught with `LEARN`,
  and no question is about one of them.
- **Remembering.** A correction is stored only after its own caller's `PICK` or `REPLACE` has been
  carried out, and only for the word that was shown. Storing it changes no other word's correction.
  No word is added if it's over 128 bytes, or if there are 10,000 already. The list of suggestions
  is made without duplicates. Which text is stored, that each such answer is stored and then offered
  first, and that `UNDO` takes back the right one, are only tested.
- **Affixes.** A dictionary's words are exactly its stems (except those that need an affix), and what
  they make with the prefixes and suffixes that their own flags allow. A rule applies exactly when
  the stem (for a prefix, with any suffix) meets its condition, has what it strips, and would keep a
  letter. A rule belongs only to the flag that its line names. Once a condition's accents have been
  composed, each character, dot or pair of brackets in it is read as one test, in order. Composing
  them is only tested: that a letter keeps its accents, and that vowel signs between brackets stay
  apart, in any order. So is the rest of reading the files, including the stems and their flags and
  accents.
- **Known words.** A dictionary accepts its words as they're listed, capitalized and in capitals,
  and nothing else. Working out how a word is written in capitals is only tested.
- **Capitalization.** Suggestions, and `REPLACE` text that has no capitals, follow the word:
  - For a word in capitals, such as `TEH`, they're put in capitals.
  - For a word like `Teh`, they get a first capital, unless they have a capital of their own before
    any space or apostrophe, as `iPhone` does.
  - A suggestion that only adds a space keeps the word's own letters instead.

  That a suggestion gains no other capitals is only tested. What counts as a capital is proved for
  A to Z, and tested for each other letter of Unicode that has two cases.

Checked on every call: each suggestion is searched for unknown words by the review's checker, and
dropped if that finds one. It's proved that none skips this check, and that the search misses nothing.

Only tested, though the rules above depend on some of it:
- Reading a command's name and argument.
- Which spellings count as the same word for `LEARN`, `ALL` and remembered corrections, and that the
  different ways to write an accent or an apostrophe are treated alike.
- Which parts of a document are prose, and which are addresses or code. So it isn't proved that every
  misspelling is questioned, only that passing over an address or code shifts no word's offset.
  src/prose.tests generates documents that have them next to each other, to words and to marks, in
  lists, quotes, headings and tables, with each kind of line ending. It also tries Unicode's closing
  marks before a slash, and runs of underscores. src/fences.tests and src/paragraphs.tests compare
  the fenced blocks, tables and paragraphs that are found with plain models, and test/run.stet times
  4 MiB of unclosed fences and of tables.
- That files give the right words from end to end. src/dictionary_files.tests writes generated
  dictionaries in each style of flags, and compares them with a model that takes affixes off. It also
  puts each two characters that Unicode can compose between a condition's brackets, in each order.
- Which suggestions are offered and in what order, that a review uses the dictionary that was
  chosen, and the limits. No claim says that any is offered. Generated sessions are compared with a
  plain model (src/model.tests, and src/offers.tests for what's remembered), and test/run.stet sends
  the largest inputs to the built server.

## The code
src/talk.stet holds the conversation, and protocol.stet its wire format. hunspell, affix and
dictionary make the words. prose, code, addresses and words find what to check, checker decides, and
suggest, lexicon and distance propose corrections. draft applies them and takes them back, and
repeats finds what an `ALL` settles. learned and remembered keep a session's words and corrections.
