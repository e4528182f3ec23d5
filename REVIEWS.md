# Reviews

## 2027-01-07, at 3421401
Three bugs, all rare. In each, a misspelling in prose is passed over without warning, against rule 5
of NOTES.md. None was found in remembered corrections, and no text was lost or changed unasked.

### What was tried, on the built server
- The ticket's cases 1 to 6, and case 7 with an `UNDO` that frees the 10,000th place. Corrections
  across a `USE`, with `NOSUGGEST`, `ß` and Greek, and for words of 128 and 129 bytes.
- 600 random sessions, four at once, with `ALL`, `UNDO` and `LEARN`. Their 18,000 lists of
  suggestions matched a separate model of the ticket.
- Over a hundred documents with prose that looks like an address or code, or stands next to one.
- Forty 4 MiB documents, most of them hostile: no reply took over 0.7 s. A result of exactly 8 MiB,
  two million corrections (170 MB), 120 large documents in one session, and 80,000 stems.
- Malformed answers, a line that's too long, a half-closed connection, a shutdown in mid-review, and
  dictionaries that are cut short or linked.

### Bugs, worst first
Each input is a document that's reviewed with `en`.

1. **A backtick pairs across the rows of a table that has no `|` at the start of its lines.**

       use | what
       --- | ---
       ` | teh first
       `wrk` | the other

   It should ask about `teh` and `first`, and not `wrk`, as it does when each line starts with `|`.
   Markdown makes those bars optional, and NOTES.md says that each table row starts a paragraph.
   It asked only about `wrk`. So it passed over the prose, and questioned marked code.

2. **A word after a slash is taken for a path, if one of several ordinary marks comes before it.**
   `We use 5 m³/yaer` should ask about `yaer`, as `We use 5 m/yaer` does. It asked only about `m`.
   `„yes“/wrod`, `「yes」/wrod`, `{yes}/wrod` and `Word®/wrod` should each ask about `wrod`, as
   `“yes”/wrod` does. Each got `DONE` at once. `<b>yes</b>/wrod` missed it too. NOTES.md says that a
   slash after a word doesn't start a path, even with closing marks between them.

3. **A footnote's first words are taken for a link's target, if a bracket or a quote follows.**
   `[^1]: cats/dgos (two of each) were there` should ask about `dgos`, as
   `[^1]: cats/dgos were there` does. NOTES.md says that only a title may follow a target on its
   line, and that anything else there is prose. It got `DONE` at once, and so did
   `[1]: cats/dgos "she said" and went`.

### For the owner to decide
Each of these was seen. They follow the rules as written, or no rule covers them, but they could
hurt a user.
- **Should a stray fence bring a warning?** All four cases in README.md's "Fenced blocks" happen as
  it says. The worst is a forgotten fence, which hides all the prose up to the next block, and then
  has that block's code questioned.
- **Should a typed name or acronym keep its capitals?** NOTES.md's open question goes beyond
  `London`. After `REPLACE NASA` for `ZQ`, nothing is offered for `Zq` or `zq`. After
  `REPLACE I see` for `Zq`, nothing is offered for `zq`.
- **Should a typed word that isn't in the dictionary displace a correction?** After `REPLACE cat` and
  then `REPLACE Smith` for `zq`, neither is offered. Names are what writers most often have to type.
- **Is a tenth of a second for each `ALL` quick enough?** It's within rule 11, but it adds up. A 4 MiB
  document with 975 different unknown words took 104 s with `ALL SKIP`, and 0.4 s with a `SKIP` for
  each of their 9,685 occurrences.
- **Should a dictionary that's cut short be refused?** A `.dic` that ends in the middle of `receive`
  loads without warning, though its first line counts more stems. Then `recei` passes, and is
  suggested for `receive`. An `.aff` that's cut between two groups loads too.
- **Should a document that isn't UTF-8 bring a warning?** In Windows-1252, a word that touches a
  curly quote or apostrophe is never checked, so `“teh” cat` comes back as if it were right.
- **Should `](` always start a link's target?** `in [1](acording to him)` is no link in Markdown, but
  `acording` is passed over.
- **Should an ending after code or emphasis be a word?** The `s` of `**cat**'s` is questioned. So is
  the emoji `ℹ️`, which Unicode counts as a letter.
- **Should a dictionary's file be allowed to link outside its folder?** The server refuses to start,
  and says why, but README.md doesn't mention it.
