# Interactive Spelling Session

A TCP server that walks a caller through a document, one doubtful word at a time. SPEC.md has the brief.
