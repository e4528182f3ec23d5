fn left_of(document: Str) -> Text { without_code(document).utf8_lossy().words().list().join(" ") }

test "code in backticks is left out" {
  expect without_code("a `é c` d") == "a        d"
  expect left_of("a ``b ` c`` d `e`f") == "a d f"
  expect left_of("a `b\nc` d") == "a d"
  expect left_of("```a``` b\nc") == "b c"
}

test "a backtick that is escaped, or isn't closed in its paragraph, marks nothing" {
  expect left_of("a `b") == "a `b"
  expect left_of("a ``b `c` d") == "a ``b d"
  expect left_of("a `b\r\n \r\nc` d") == "a `b c` d"
  expect left_of("a \\`b `c\\` d") == "a \\`b d"
  expect left_of("a `b\n~~~\nc\n~~~\nd` e") == "a `b d` e"
}

test "code may go on to the next line of a list item or a quote, but not to the next block" {
  expect left_of("- a `b\n  c` d") == "- a d"
  expect left_of("> a `b\n> c` d") == "> a d"
  expect left_of("- > a `b\n  > c` d") == "- > a d"
  expect left_of("a `b\n-c\n#d\n1.5` e") == "a e"
  mark = each("-", "1)", ">", "#", "===\n")
  expect left_of("a `b\n{mark} c` d") == "a `b {mark.trim()} c` d"
}

test "whatever follows a number that code wraps onto is more of the paragraph" {
  rest = each("", "> ", "- ", "1. ", "# ")
  expect left_of("a `b\n{each("2.", "99999999999999999999)")} {rest}\nc` d") == "a d"
}

test "a backslash that is itself escaped doesn't escape a backtick" {
  expect left_of("a \\\\`b` c") == "a \\\\ c"
  expect left_of("a \\\\\\`b` c") == "a \\\\\\`b` c"
}

test "a fenced block is left out, with its label" {
  expect left_of("a\n```rust\nb\n\nc\n```\nd") == "a d"
  expect left_of("a\r\n~~~\r\nb\r\n~~~~ \r\nd") == "a d"
  expect left_of("1. ```\n   b\n\n   ```\nc") == "c"
  expect left_of("> ```\n> b\n> ```\n> c") == "> c"
}

test "only a bare fence of the same kind, and as long, closes a block" {
  expect left_of("````\na\n```\nb\n~~~~\nc\n```` x\nd\n````\ne") == "e"
}

test "a fence that is never closed is a line of prose like any other" {
  expect left_of("a\n```\nb\n\nc") == "a ``` b c"
  expect left_of("a `b\n~~~\nc` d") == "a d"
  expect left_of("```a\nb``` c") == "c"
}

test "an underline closes a block that is open" { expect left_of("~~~\na\n\nb\n~~~~\nc") == "c" }

test "a fence that is quoted or indented further doesn't close a block" {
  expect left_of("```\n{each("> ", "    ", "\t")}```\na\n   ```\nb") == "b"
  expect left_of("\t```\na\n    ```\nb") == "b"
}

test "a fence may follow a byte order mark" {
  expect left_of("\u{feff}```\na\n\nb\n```\nc") == "\u{feff} c"
}

test "a line may end in CR alone" {
  expect left_of("a\r~~~\rb\r~~~\rc") == "a c"
  expect left_of("a `\r\rb `c`") == "a ` b"
}

test "tildes after anything but a quote's or a list's mark open no block" {
  text = each("*~~~*", "-~~~-", "...~~~", "2024 ~~~ a", "1.~~~")
  expect left_of("{text}\nb") == "{text} b"
}

test "a fenced block in a quote ends where the quote does" {
  expect left_of("> ```\n> a\n\nb\n\n```\nc\n```\nd") == "b d"
}

test "a table ends at a heading's underline, and not at a rule or a stray fence" {
  expect left_of("a\n-|-\nb\n~~~~\n`c\nd` e") == "a -|- b ~~~~ e"
  line = each("---", "```")
  expect left_of("a\n-|-\n{line}\n` c\n`d` e") == "a -|- {line} ` c e"
}

test "a cell doesn't end code" { expect left_of("a\n-|-\nb `c | d` e") == "a -|- b e" }

test "a heading is a paragraph by itself, in a list item or with a tab" {
  expect left_of("- # a `\n  b `c`") == "- # a ` b"
  expect left_of("#\ta `\nb `c`") == "# a ` b"
}

test "a quote's blank line may be underlined, but heads no table" {
  expect left_of(">\n~~~~\na\n\n~~~~") == "> ~~~~ a ~~~~"
  expect left_of(">\n> -|-\n> `a\n> b` c") == "> > -|- > c"
}

test "an empty list item ends a paragraph, but may head a table" {
  expect left_of("`a\n- \nb` c") == "`a - b` c"
  expect left_of("- \n-|-\n`a\nb` c") == "- -|- `a b` c"
}

test "a tab after a space reaches the fifth column before a fence, and the fourth before text" {
  expect left_of(" ```\n \t```\na\n```\nb") == "b"
  expect left_of(" \t`a\n    2. b` c") == "c"
}
