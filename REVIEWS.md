# Reviews

## 2027-01-07, at 3421401
Three bugs, all rare. In each, a misspelling in prose is passed over without warning, against rule 5
of NOTES.md. None was found in remembered corrections, and no text was lost or changed unasked.

### What was tried, on the built server
- The ticket's cases 1 to 6, and case 7 with an `UNDO` that frees the 10,000th place. Corrections
  across a `USE`, with `NOSUGGEST`, `ß` and Greek, and for words of 128 and 129 bytes.
- 600 random sessions, four at once, with `ALL`, `UNDO` and `LEARN`. Their 18,000 lists of
  suggestions matched a separate model of the ticket.
- Over a hundred documents with prose that looks like an address or code, or stands next to one.
- Forty 4 MiB documents, most of them hostile: no reply took over 0.7 s. A result of exactly 8 MiB,
  two million corrections (170 MB), 120 large documents in one session, and 80,000 stems.
- Malformed answers, a line that's too long, a half-closed connection, a shutdown in mid-review, and
  dictionaries that are cut short or linked.

### Bugs, worst first
Each input is a document that's reviewed with `en`.

1. **A backtick pairs across the rows of a table that has no `|` at the start of its lines.**

       use | what
       --- | ---
       ` | teh first
       `wrk` | the other

   It should ask about `teh` and `first`, and not `wrk`, as it does when each line starts with `|`.
   Markdown makes those bars optional, and NOTES.md says that each table row starts a paragraph.
   It asked only about `wrk`. So it passed over the prose, and questioned marked code.

2. **A word after a slash is taken for a path, if one of several ordinary marks comes before it.**
   `We use 5 m³/yaer` should ask about `yaer`, as `We use 5 m/yaer` does. It asked only about `m`.
   `„yes“/wrod`, `「yes」/wrod`, `{yes}/wrod` and `Word®/wrod` should each ask about `wrod`, as
   `“yes”/wrod` does. Each got `DONE` at once. `<b>yes</b>/wrod` missed it too. NOTES.md says that a
   slash after a word doesn't start a path, even with closing marks between them.

3. **A footnote's first words are taken for a link's target, if a bracket or a quote follows.**
   `[^1]: cats/dgos (two of each) were there` should ask about `dgos`, as
   `[^1]: cats/dgos were there` does. NOTES.md says that only a title may follow a target on its
   line, and that anything else there is prose. It got `DONE` at once, and so did
   `[1]: cats/dgos "she said" and went`.

### For the owner to decide
Each of these was seen. They follow the rules as written, or no rule covers them, but they could
hurt a user.
- **Should a stray fence bring a warning?** All four cases in README.md's "Fenced blocks" happen as
  it says. The worst is a forgotten fence, which hides all the prose up to the next block, and then
  has that block's code questioned.
- **Should a typed name or acronym keep its capitals?** NOTES.md's open question goes beyond
  `London`. After `REPLACE NASA` for `ZQ`, nothing is offered for `Zq` or `zq`. After
  `REPLACE I see` for `Zq`, nothing is offered for `zq`.
- **Should a typed word that isn't in the dictionary displace a correction?** After `REPLACE cat` and
  then `REPLACE Smith` for `zq`, neither is offered. Names are what writers most often have to type.
- **Is a tenth of a second for each `ALL` quick enough?** It's within rule 11, but it adds up. A 4 MiB
  document with 975 different unknown words took 104 s with `ALL SKIP`, and 0.4 s with a `SKIP` for
  each of their 9,685 occurrences.
- **Should a dictionary that's cut short be refused?** A `.dic` that ends in the middle of `receive`
  loads without warning, though its first line counts more stems. Then `recei` passes, and is
  suggested for `receive`. An `.aff` that's cut between two groups loads too.
- **Should a document that isn't UTF-8 bring a warning?** In Windows-1252, a word that touches a
  curly quote or apostrophe is never checked, so `“teh” cat` comes back as if it were right.
- **Should `](` always start a link's target?** `in [1](acording to him)` is no link in Markdown, but
  `acording` is passed over.
- **Should an ending after code or emphasis be a word?** The `s` of `**cat**'s` is questioned. So is
  the emoji `ℹ️`, which Unicode counts as a letter.
- **Should a dictionary's file be allowed to link outside its folder?** The server refuses to start,
  and says why, but README.md doesn't mention it.

## 2027-01-07, a second review, at cb224f4
Three more bugs, all rare. The first can change marked code without asking. The code is the same as
in the review above, so its bugs and questions still stand, and aren't repeated here.

### What was tried, on the built server
- Real Markdown files with 50,000 words, compared with what rustdoc renders as prose and as code.
  The differences that were read, a sample of some 200, showed no bug. Also some 150 short documents
  with wrapped code, tables, nested fences, paths and invisible characters.
- Some thirty small dictionaries, with odd comments, flags and line endings, and in a dozen
  languages. Three generated ones with 100,000 to 300,000 stems: the largest took 44 s and 770 MB to
  load, and then about 50 ms for a question.
- 1,500 misspellings, with 8,444 words in the dictionary. A separate model agreed on which words may
  be suggested, and on how many.
- 3,521 letters with a case or an accent, in dictionaries and with `LEARN`. Only oddities failed: a
  first capital of several characters, as for `ǰ` or `ᾷ`, and an `i` with a combining dot for `İ`.
- The time limits: 400 s of silence at a question, a document that took 266 s to send, 8 MiB read
  over ten minutes, and a line left half sent. Also lines of 4,095 to 4,097 bytes.
- A full server, 100 reviews of 4 MB at once, and 200 callers that reset in mid-review. The other
  sessions' results were right, and the memory was given back.

### Bugs, worst first
1. **Inline code is taken for prose, if it wraps onto a line that starts with `|` or with `10)`.**
   Review this with `en`:

       The wrk: use `cat wrk
       | grp` to see teh `dgo`

   It should ask about the first `wrk` and `teh` alone, as it does when the `|` ends the line above.
   There's no table here, so Markdown reads one paragraph with two pieces of code, and rustdoc
   agrees. It asked about both `wrk`s, `grp` and `dgo`, and passed over `teh`, against rule 5 of
   NOTES.md. `ALL REPLACE work` at the first question changed the code to `cat work`, unseen.

   This one should ask only about `teh`, since a list can break into a paragraph only at number 1.
   It asked about `wrk`, `grp` and `dgo` instead. A line that starts with `2020. ` does the same.

       Use `wrk(a,
       10) grp` to see teh `dgo`

2. **A suffix is accepted on a stem that its condition rules out, if the condition lists two vowel
   signs in a certain order.** The `.dic` has the Bengali stems `মা/A` and `আলো/A`. The `.aff` has
   `SFX A Y 1` and `SFX A 0 র [^XY]`, where X is U+09C7 and Y is U+09BE. Review `মার আলোর`.

   It should ask about `মার` alone, since `মা` ends in Y and `আলো` in neither. It does with `[^YX]`,
   which is the same set. With `[^XY]` it accepted `মার`, against rule 2, and questioned `আলোর`.
   Tamil's U+0BC6 and U+0BBE also let a wrong word pass. README.md lists "A condition is read as
   it's written" as proved.

3. **A name with two underscores inside it is questioned.** `my__wrk` should bring `DONE`, as `my_wrk`
   does, since NOTES.md says that a token with an inner underscore is passed over. It asked about
   `wrk`, and about both halves of the CSS class `card__titel`.

### For the owner to decide
Each of these was seen. They follow the rules as written, or no rule covers them, but they could
hurt a user.
- **Should a table's cell end inline code?** It does in Markdown, but NOTES.md goes by rows. So the
  row ``| ` | teh first, like `wrk` |`` has `wrk` questioned, and its prose passed over.
- **Should an underline count in a quote?** It doesn't, so in a quoted mail, `> The cat` and
  `> ~~~~~~~` hide all the rest of the quote. Indented underlines pair up and hide prose too.
- **Should a footnote's number make an address?** Text that's pasted from a paper has `wrod.1 The`,
  and `wrod` is passed over. So is `TEH` in `THE END.TEH CAT`, though `end.Teh` is checked.
- **Should a typed correction keep its curly apostrophe?** After `REPLACE don’t` for `dont`, the next
  `dont` is offered only `don't`. Picking it mixes the two kinds, so the writer has to type it again.
- **Should `well-known` be remembered?** Typed text with a hyphen isn't, as it's not "words with
  single spaces between them".
- **Should entries such as `etc.` and `'tis` be matched?** They load, but `etc` and `tis` are
  questioned where the document has them just as they're listed. So is a Malayalam word that ends in
  a zero-width joiner.
- **Should `NOSUGGEST` on a word bar the name that's spelled like it?** With `dick/!` and `Dick` both
  listed, `Dikc` isn't offered `Dick`, even after `REPLACE Dick`.
- **Should a prefix's condition look at the stem alone?** README.md says that the stem has to meet it,
  but a suffix's letters count too. With a prefix that needs four letters, `ungo` is questioned and
  `ungoing` passes.
- **Should a comment at the end of a dictionary's line bring a warning?** `dog # pet` loses `dog`, and
  `SFX S 0 s # plural` loses every plural. Both load without a word.
- **Does "a line may have 4 KiB" cover replies?** A run of 5,000 letters, such as a DNA sequence,
  brings an `UNKNOWN` line of 5,010 bytes, which could break a caller that trusts the limit.
- **Should a blank line end a session?** Between reviews it brings `BYE bad-command`, so one extra
  Enter in `nc` loses the learned words and the remembered corrections.
