# Notes

## Rules that must always hold
1. My document comes back byte for byte, apart from the replacements that I approved.
2. A prefix or a suffix is accepted only on a stem that allows it.
3. I'm never offered a suggestion that the checker would itself question.
4. A word that I've taught it is never questioned again in my session, and nobody else's session
   learns it.
5. It stops at every unknown word in my prose that I haven't settled, in order, and never in an
   address or in marked code.
6. A correction keeps the capitalization of the word that it replaces.
7. Outside a quote, nothing is passed over as a fenced block unless it has both an opening and a
   closing fence, and an underline never opens one.
8. A 4 MiB document gets its first reply in about a second at most, however many unclosed fences it
   has, of whatever lengths and indents.
9. After `UNDO`, my session goes on exactly as if I had never given that answer.
10. `ALL` changes only places where I would have been asked about that word, and every other byte
    comes back as it would have.
11. On a 4 MiB document, each `ALL` or `UNDO` is answered in about a second at most, even if the
    word occurs a million times.
12. Remembering my corrections changes only what's suggested: I'm asked about the same words, and
    nothing is replaced without my answer.
13. No other session is affected by my corrections.
14. Marked code is never questioned or changed, wherever its line wraps, and the prose around it is
    checked.
15. The order of the choices between a condition's brackets never changes which words pass, so long
    as each letter keeps its accents.

## Other rules that a user would notice
The owner has decided these:
- In doubt an address runs on, so `http://a.org,teh`, `teh-a.org` and `teh.I` are passed over whole.
- What only might be an address is questioned: `src/main`, `.bashrc`, the `my` of `my--site.com`,
  `Example.Com`, the label of `[text][label]`, and what follows a comma in a `mailto:` link.
- Marked code is Markdown's backticks and fenced blocks. Indented blocks are prose, and so is HTML,
  with its `<code>`, tags and entities.
- Capitals follow Unicode's general rules, whatever the language. So Turkish `İyi`, German `STRAẞE`,
  and Greek capitals without their accents are questioned.
- Whoever runs the server supplies the dictionaries, as a folder of Hunspell `.aff` and `.dic`
  files. A caller picks one by name, and can't upload its own.
- A dictionary that uses what isn't understood is refused. README.md says which parts those are.
- A session is one connection. Its learned words outlast a document and a change of dictionary, and
  are forgotten when it closes.
- A word that was learned as `Zorblax` passes in any capitalization, even as `zorblax`.
- A replacement that the caller types follows the original's capitalization, if it's all in lower
  case. `EXACT` puts text in as it's typed.
- `ALL` takes words to be the same if `LEARN` does. It leaves alone earlier or settled occurrences,
  spellings that the dictionary accepts, and text that a replacement put in.
- If several words were shown as one suggestion, `ALL PICK` takes the one with the fewest capitals,
  and then the first in byte order.
- A picked split isn't made where its space would fall at a soft hyphen, or inside a letter such as
  the `ß` that stands for `SS`. `ALL PICK` leaves that occurrence unsettled.
- My latest `PICK` or `REPLACE` for a word is its first suggestion, until the connection closes.
  README.md says which typed text counts, how it's written, and how many words are remembered.
- A name that I type for a capitalized word doesn't keep its capital. So `London` for `Zq` is
  remembered as `london`, which is offered for `Zq` and `ZQ`, but not for `zq`.
- The points in REVIEWS.md are settled as the program stands. README.md gives the limits among them.

These follow from them, or were chosen here:
- A word is a run of letters, with any apostrophes inside it. Hyphens and slashes separate words, so
  a dictionary entry such as `e-mail` or `ad hoc` is never matched or suggested.
- A token with a digit, an inner underscore or a byte that isn't UTF-8 is passed over. A run of
  underscores counts as one does, so `my__wrk` and the path `/__wrk` are, but `__wrod__` is checked.
- A word passes as it's listed, all in capitals, or with a first capital if it's listed with none.
  So `paris` and `IPhone` are questioned. A capital after an apostrophe doesn't count, so `l'Europe`
  passes as `L'Europe`, and is suggested that way for a word with a first capital.
- A learned word passes with any of `i`, `ı`, `I` and `İ`.
- Curly and straight apostrophes are the same, and so are composed and decomposed accents. Soft
  hyphens are ignored. A suggestion has a curly apostrophe if the word had one.
- An affix rule sees `é` as one letter, so a condition can't name just its accent.
- Between a condition's brackets, each vowel sign as written is a choice of its own. So is a length
  mark, such as Tamil's U+0BD7. A Korean syllable is one letter there, composed or not.
- A correction with capitals of its own keeps them: `Iphone` becomes `iPhone`, and `paris` `Paris`.
- A lone capital, or a mixture such as `TEh` or `tEH`, passes on only the case of its first letter.
  A first capital goes after any opening marks, as in `'Tis`, but not after a digit.
- Addresses are URLs, mail addresses, `@handles`, the targets of Markdown links, paths such as
  `/usr`, `~/bin` and `C:\Users`, and anything with a dot or a colon between letters or digits, such
  as `example.com`. But `end.Next` is read as two words, since it looks like a missing space.
- A number with up to three decimals, or a time, makes no address, so `2.5-inch` is checked.
- A URL, or a host with a path, ends at a space, a double quote, a backtick, a bracket that it didn't
  open, or one of `< > | — … 。 ， 、`. Any other address ends at a mark that isn't one of
  `. _ - + % @ / \ : ~ = & ? #` or an apostrophe, and unless it's a path, at `--`, `.-` or `...`
  too.
- In `[label]: target`, the target has a slash, or starts with `#` or `<`. Its line ends after it, or
  goes on as a title would, with a quote or a `(`. Anything else there is prose, even a lone word.
- A slash that follows a word, code, a currency sign or `°` doesn't start a path, even with closing
  marks between them. So both words of `**yes**/no` are checked. Those marks are `* _ ~ . ? ! % + #`,
  `-`, `®`, `™`, `©`, any quotation mark, any raised or lowered digit, and any closing bracket but `}`
  and `>`.
- A document's lines may end in LF, CR LF or CR, and it may start with a byte order mark.
- A line is an underline if it's four or more tildes from the first column, with only spaces or tabs
  after them, just below a line that isn't blank, is no part of a fenced block, and has no more
  characters than there are tildes. It ends its paragraph. In an open block, it closes as any fence.
- Those characters are code points, without trailing spaces or tabs, or the document's byte order
  mark. A sequence that isn't UTF-8 counts as one. A line of spaces, tabs and form feeds is blank.
- Outside a quote, a fence that no later line closes is ordinary prose, and doesn't end its
  paragraph. Later fences are judged afresh. A list item's end closes nothing.
- A fence that opens in a quote ends at the first line that isn't quoted as deeply, closed or not.
- A backtick that isn't closed in its paragraph marks nothing. Each list item, heading, table row
  and deeper quote starts a paragraph.
- Outside a table, a leading `|` doesn't break a paragraph. Nor does a list number other than 1, if
  it's quoted as deeply as the paragraph, and starts at or beyond the column of the paragraph's first
  text. There `01` is 1, and a tab goes to the next fourth column. A fence may follow any number.
- A divider is a line that has, after any quote marks, only `|`, `-`, `:` and blanks, with at least
  one `|` and one `-`. So `- | -` is one. A table starts at the line just above it, unless that's
  blank or part of a fenced block.
- A table ends before a blank line, heading, list item, fence or change of quote depth, even one at
  its divider. An underline ends it too, but a rule such as `---` or an unclosed fence doesn't. Each
  of its lines is a row, and a paragraph of its own. A cell doesn't end code.
- A fence that is quoted more deeply than the opening one, or indented four more columns, is code.
- Suggestions are dictionary words and learned words within two edits (one, for a word of under four
  letters), and ways to split the word in two. A word of over 128 bytes gets none.
- A `NOSUGGEST` word is never suggested, even if another entry makes the same word.
- A learned word is suggested as it was first written, so one that was in capitals stays in them.
- A learned word takes no affixes. Text that the caller types as a replacement isn't checked.
- Whether an `ALL PICK`'s result passes is judged when it's given, so a later `LEARN` settles no more.
  An occurrence that's too long to get suggestions still gets the correction.
- A remembered correction isn't offered where the checker would question it, or if it has a
  `NOSUGGEST` word. It still displaces the one before it, and a `LEARN` or a `USE` may let it pass.
- `UNDO` brings back the correction that was remembered before, or frees the word's place.
- Typed text is measured as it's typed, and remembered with composed accents, straight apostrophes
  and no soft hyphens. A usual suggestion that differs from it only in those is a repeat.
- `ALL PICK` of a remembered correction writes that one everywhere, even if a word with fewer
  capitals would have been shown the same way.
- A spelling of over 128 bytes isn't offered a remembered correction. Replacing it still changes the
  correction, if a shorter spelling of the word has one.
- A `LEARN` that's refused isn't an answer, so those before it can still be taken back.
- One space follows a command's name, and any others are part of its argument.
- A `REVIEW` with a bad size ends the session even in the middle of a review, which is then lost.
- How many sessions there may be depends on the machine's memory. Any more callers get `BYE full`.
- The server exits with 2 for a bad option, and with 1 if it can't use a dictionary or listen.
