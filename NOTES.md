# Notes

## Rules that must always hold
1. My document comes back byte for byte, apart from the replacements that I approved. `ALL` changes
   only places where I would have been asked about that word.
2. A prefix or a suffix is accepted only on a stem that allows it. The order of the choices between a
   condition's brackets never changes which words pass, so long as each letter keeps its accents.
3. I'm never offered a suggestion that the checker would itself question.
4. A word that I've taught it is never questioned again in my session. No other session is affected
   by the words that I teach or by my corrections.
5. It stops at every unknown word in my prose that I haven't settled, in order. It never questions or
   changes an address or marked code, wherever the code's line wraps.
6. A correction keeps the capitalization of the word that it replaces.
7. Outside a quote, nothing is passed over as a fenced block unless it has both an opening and a
   closing fence, and an underline never opens one.
8. On a 4 MiB document, the first reply and each reply to `ALL` or `UNDO` take about a second at
   most. That's so however many unclosed fences it has, of whatever lengths and indents, and even if
   the word occurs a million times.
9. After `UNDO`, my session goes on exactly as if I had never given that answer.
10. Remembering my corrections changes only what's suggested: I'm asked about the same words, and
    nothing is replaced without my answer.

## Other rules that a user would notice
SPEC.md and README.md give the rest.

### Words
- A word is a run of letters, with any apostrophes inside it. Hyphens and slashes separate words, so
  a dictionary entry such as `e-mail` or `ad hoc` is never matched or suggested.
- A token with a digit or an inner underscore is passed over. A run of underscores counts as one
  does, so `my__wrk` and the path `/__wrk` are, but `__wrod__` is checked.
- Curly and straight apostrophes are the same, and so are composed and decomposed accents. Soft
  hyphens are ignored.
- A document's lines may end in LF, CR LF or CR, and it may start with a byte order mark.

### Capitals
- Capitals follow Unicode's general rules, whatever the language. So Turkish `İyi`, German `STRAẞE`,
  and Greek capitals without their accents are questioned.
- A word passes with a first capital only if it's listed that way or with none. So `IPhone` is
  questioned, as `paris` is. A capital after an apostrophe doesn't count, so `l'Europe` passes as
  `L'Europe`, and is suggested that way for a word with a first capital.
- A correction with capitals of its own keeps them: `Iphone` becomes `iPhone`, and `paris` `Paris`.
- A lone capital, or a mixture such as `TEh` or `tEH`, passes on only the case of its first letter.
  A first capital goes after any opening marks, as in `'Tis`, but not after a digit.

### Addresses
- Addresses are URLs, mail addresses, `@handles`, the targets of Markdown links, paths such as
  `/usr`, `~/bin` and `C:\Users`, and anything with a dot or a colon between letters or digits, such
  as `example.com`. But `end.Next` is read as two words, since it looks like a missing space.
- A number with up to three decimals, or a time, makes no address, so `2.5-inch` is checked.
- What only might be an address is questioned: `src/main`, `.bashrc`, the `my` of `my--site.com`,
  `Example.Com`, the label of `[text][label]`, and what follows a comma in a `mailto:` link.
- In doubt an address runs on, so `http://a.org,teh`, `teh-a.org` and `teh.I` are passed over whole.
- A URL, or a host with a path, ends at a space, a double quote, a backtick, a bracket that it didn't
  open, or one of `< > | — … 。 ， 、`. Any other address ends at a mark that isn't one of
  `. _ - + % @ / \ : ~ = & ? #` or an apostrophe, and unless it's a path, at `--`, `.-` or `...`
  too.
- In `[label]: target`, the target has a slash, or starts with `#` or `<`. Its line ends after it, or
  goes on as a title would, with a quote or a `(`. Anything else there is prose, even a lone word.
- A slash that follows a word, code, a currency sign or `°` doesn't start a path, even with closing
  marks between them. So both words of `**yes**/no` are checked. Those marks are `* _ ~ . ? ! % + #`,
  `-`, `®`, `™`, `©`, any quotation mark, any raised or lowered digit, and any closing bracket but `}`
  and `>`.

### Fenced blocks and underlines
- Indented blocks are prose, and so is HTML, with its `<code>`, tags and entities.
- A fence may follow any list number. One that's quoted more deeply than the opening one, or indented
  four more columns, is code. Before a fence, a tab counts as four columns wherever it stands.
- Outside a quote, a fence that no later line closes doesn't end its paragraph, and later fences are
  judged afresh. A list item's end closes nothing.
- A block that opens in a quote ends at the first line that isn't quoted as deeply.
- An underline has only spaces or tabs after its tildes. The line above it is no part of a fenced
  block, and isn't blank, as one of only spaces, tabs and form feeds is.
- That line's length is in code points, without trailing spaces or tabs, or the document's byte order
  mark. A sequence that isn't UTF-8 counts as one.
- An underline ends its paragraph. In an open block, it closes as any fence does.

### Inline code, paragraphs and tables
- A backtick that isn't closed in its paragraph marks nothing. Each list item, heading, table row
  and deeper quote starts a paragraph.
- A list number other than 1 doesn't break a paragraph, if it's quoted as deeply as the paragraph,
  and starts at or beyond the column of the paragraph's first text. There `01` is 1, and a tab goes
  to the next fourth column.
- A divider is a line that has, after any quote marks, only `|`, `-`, `:` and blanks, with at least
  one `|` and one `-`. So `- | -` is one. A table starts at the line just above it, unless that's
  part of a fenced block, or blank after any quote marks.
- A table ends before a blank line, heading, list item, fence or change of quote depth, even one at
  its divider. An underline ends it too, but a rule such as `---` or an unclosed fence doesn't. Each
  of its lines is a row.

### Suggestions and typed text
- Suggestions are dictionary words and learned words within two edits (one, for a word of under four
  letters), and ways to split the word in two. One has a curly apostrophe if the word had one.
- A `NOSUGGEST` word is never suggested, even if another entry makes the same word.
- Text that the caller types as a replacement isn't checked.

### Learned words
- A learned word takes no affixes, and passes with any of `i`, `ı`, `I` and `İ`.
- It's suggested as it was first written, so one that was in capitals stays in them.

### `ALL`
- It leaves alone occurrences that are already settled, spellings that the dictionary accepts, and
  text that a replacement put in.
- If several words were shown as one suggestion, `ALL PICK` takes the one with the fewest capitals,
  and then the first in byte order. But if it was a remembered correction, that one is written
  everywhere.
- A picked split isn't made where its space would fall at a soft hyphen, or inside a letter such as
  the `ß` that stands for `SS`. `ALL PICK` leaves that occurrence unsettled.
- Whether an `ALL PICK`'s result passes is judged when it's given, so a later `LEARN` settles no more.
  An occurrence that's too long to get suggestions still gets the correction.

### Remembered corrections
- A name that I type for a capitalized word doesn't keep its capital. So `London` for `Zq` is
  remembered as `london`, which is offered for `Zq` and `ZQ`, but not for `zq`.
- A correction that can't be offered still displaces the one before it, and a `LEARN` or a `USE` may
  let it pass.
- Typed text is measured as it's typed, and remembered with composed accents, straight apostrophes
  and no soft hyphens. A usual suggestion that differs from it only in those is a repeat.
- Replacing a spelling of over 128 bytes changes the correction, if a shorter spelling of the word
  has one.
- Taking back a word's first correction frees its place among the 10,000.

### Affix conditions
- An affix rule sees `é` as one letter, so a condition can't name just its accent.
- Between brackets, a length mark such as Tamil's U+0BD7 is a choice of its own, as a vowel sign is.
  A Korean syllable is one letter there, composed or not.

### Sessions and the server
- One space follows a command's name, and any others are part of its argument.
- A `REVIEW` with a bad size ends the session even in the middle of a review, which is then lost.
- How many sessions there may be depends on the machine's memory. Any more callers get `BYE full`.
- The server exits with 2 for a bad option, and with 1 if it can't use a dictionary or listen.
