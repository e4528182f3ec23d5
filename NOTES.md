# Notes

## Open questions
SPEC.md is a brief, so these were decided here.

- **Who supplies the dictionaries, and in what form?** Whoever runs the server, as a folder of
  Hunspell `.aff` and `.dic` files. A caller picks one by name, and can't upload its own.
- **What is marked code?** Markdown's backticks and fenced blocks. HTML's `<code>` and indented
  blocks are read as prose.
- **What is a session?** One connection. Its learned words outlast a document and a change of
  dictionary, and are forgotten when it closes.
- **Is a word that was learned as `Zorblax` questioned as `zorblax`?** No. SPEC.md says "never
  questioned again", so it passes in any capitalization.
- **Does a replacement that the caller types follow the original's capitalization?** Yes, if it's
  all in lower case. Another answer puts text in exactly as it's typed.

## Rules that must always hold
1. My document comes back byte for byte, apart from the replacements that I approved.
2. A prefix or a suffix is accepted only on a stem that allows it.
3. I'm never offered a suggestion that the checker would itself question.
4. A word that I've taught it is never questioned again in my session, and nobody else's session
   learns it.
5. It stops at every unknown word in my prose, in order, and never in an address or in marked code.
6. A correction keeps the capitalization of the word that it replaces.
