// Conversations about what a review passes over: addresses, fenced blocks and inline code.
import server/scenarios
import ./helpers {
  begin, done, expect_questions, expect_replies, review, sample, send, with_dictionary,
  with_small_dictionaries,
}

test "a review passes over addresses and marked code" with scenarios {
  with_small_dictionaries(() => {
    begin("ann")
    start = "See http://zzzz.org, zzzz@zzzz.org and `zzzz`:\n```\nzzzz\n```\n"
    expect review("ann", "{start}zzzz") == "UNKNOWN {start.size} zzzz\n"
    expect send("ann", "REPLACE cat\n") == done("{start}cat")
  })
}

test "a word after a slash is checked, with marks between the slash and another" with scenarios {
  document = "a cat³/yaer, „yes“/wrod, 「yes」/teh, Word®/dgo"
  expect_questions(document, [(8, "yaer"), (24, "wrod"), (40, "teh"), (52, "dgo")])
}

test "a path may be in quotes, or follow a placeholder" with scenarios {
  expect_questions("see „/zq/zq“ and 「/zq」 or \{the}/zq or <the>/zq", [])
}

test "a name may have several underscores in a row" with scenarios {
  expect_questions("my__wrk card__titel a___zq __wrod__", [(29, "wrod")])
}

test "a footnote, a note's number and an underline in a quote may hide prose" with scenarios {
  document = "[^1]: cats/dgos (two)\n\nwrod.1 teh\n\n> The cat\n> ~~~~~~~\n> wrod\n\ndgo"
  expect_questions(document, [(30, "teh"), (63, "dgo")])
}

test "a typo under a heading that's underlined with tildes is corrected" with scenarios {
  with_dictionary(sample, () => {
    begin("ann")
    expect review("ann", "Words\n~~~~~\n\nteh dog\n") == "UNKNOWN 13 teh: the\n"
    expect send("ann", "PICK 1\n") == done("Words\n~~~~~\n\nthe dog\n")
  })
}

test "two underlines don't hide the section between them" with scenarios {
  document = "Caf\u{e9}\r\n~~~~\r\nteh\r\n\r\nMore\r\n~~~~~~ \r\nwrod"
  expect_questions(document, [(13, "teh"), (35, "wrod")])
}

test "tildes that are shorter than the line above still mark code" with scenarios {
  expect_questions("See this:\n~~~~\nzq\n~~~~\nteh", [(23, "teh")])
}

test "three tildes underline nothing, and nor do four below a closing fence" with scenarios {
  expect_questions("or\n~~~\nzq\n~~~\n~~~~\nzq\n~~~~\nteh", [(27, "teh")])
}

test "a fence that is never closed hides nothing" with scenarios {
  expect_questions("```\nzq\n\nteh", [(4, "zq"), (8, "teh")])
}

test "a fence that is left open in a list item hides nothing" with scenarios {
  expect_questions("- one\n  ```\n  zq\n- teh\n\nwrod", [(14, "zq"), (19, "teh"), (24, "wrod")])
}

test "a stray fence's own line is prose, and a later block is still code" with scenarios {
  expect_questions("~~~zq\nteh\n\n```\nzq\n\nzq\n```\nwrod", [(3, "zq"), (6, "teh"), (26, "wrod")])
}

test "a fence that is left open in a quote marks the rest of the quote" with scenarios {
  expect_questions("> ```\n> zq\n\nteh", [(12, "teh")])
}

test "before a fence, a tab counts as four columns wherever it stands" with scenarios {
  expect_questions(" ```\nzq\n \t```\nwrod\n```\nteh", [(23, "teh")])
}

test "a fence after just a tab closes one that's indented by a space" with scenarios {
  expect_questions(" ```\nzq\n\t```\nwrod\n```\nteh", [(13, "wrod"), (22, "teh")])
}

test "backticks don't pair across the rows of a table without outer bars" with scenarios {
  expect_questions("use | what\n:-- | --:\n` | teh cat\n`wrk` | the other", [(25, "teh")])
}

test "code that wraps onto a bar isn't questioned" with scenarios {
  expect_questions("The wrk: use `cat wrk\n| grp` to see teh `dgo`", [(4, "wrk"), (36, "teh")])
}

test "ALL doesn't change code that wraps onto a bar" with scenarios {
  expect_replies("The wrk: use `cat wrk\n| grp` to see teh `dgo`", "UNKNOWN 4 wrk:", [
    ("ALL REPLACE work", "UNKNOWN 36 teh:"),
    ("SKIP", done("The work: use `cat wrk\n| grp` to see teh `dgo`")),
  ])
}

test "code may wrap onto a bar after a table has ended" with scenarios {
  (bar, teh, wrod) = each(("", 25, 65), ("| ", 31, 73))
  rows = ["use | what", ":-- | --:", "` | teh cat", "`wrk` | the other"].map(row => "{bar}{row}\n")
  expect_questions("{rows.join("")}\nSee `a\n| zq` wrod", [(teh, "teh"), (wrod, "wrod")])
}

test "code may wrap onto a number other than 1" with scenarios {
  (first, second, offset) =
    each(("", "10)", 28), ("", "2020.", 30), ("> ", "> 10)", 32), ("- ", "  10)", 32))
  expect_questions("{first}Use `wrk(a,\n{second} grp` to see teh `dgo`", [(offset, "teh")])
}

test "a list that starts at 1 breaks into a paragraph" with scenarios {
  expect_questions("Use `wrk(a,\n1) grp` to see teh `dgo`", [(5, "wrk"), (15, "grp"), (32, "dgo")])
}

test "a list's next item starts a paragraph, whatever its number" with scenarios {
  document = "9. a ` teh\n10. `wrk` the\n\n    a ` wrod\n11. `zq` the"
  expect_questions(document, [(7, "teh"), (34, "wrod")])
}
