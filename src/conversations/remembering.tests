// Conversations in which earlier corrections are offered again.
import tasks
import server/scenarios { close }
import ./helpers {
  begin, done, expect_replies, no_such_suggestion, nothing_to_undo, review, sample, send, too_large,
  with_dictionary, with_small_dictionaries,
}

const first_wrod = "UNKNOWN 0 wrod: word, words, world, work, wrote, who, good, from\n"

test "the latest pick is offered first" with scenarios {
  expect_replies("wrod wrod Wrod", first_wrod, [
    ("PICK 3", "UNKNOWN 5 wrod: world, word, words, work, wrote, who, good, from\n"),
    ("PICK 4", "UNKNOWN 10 Wrod: Work, Word, Words, World, Wrote, Who, Good, From\n"),
    ("PICK 1", done("world work Work")),
  ])
}

test "a correction outlasts its document, for its own word and session" with scenarios {
  with_dictionary(sample, () => {
    begin("ann")
    expect review("ann", "wrod") == first_wrod
    expect send("ann", "REPLACE letter\n") == done("letter")
    expect review("ann", "WROD wrod's")
      == "UNKNOWN 0 WROD: LETTER, WORD, WORDS, WORLD, WORK, WROTE, WHO, GOOD\n"
    expect send("ann", "SKIP\n") == "UNKNOWN 5 wrod's: word's, words, world's\n"
    expect send("ann", "SKIP\n") == done("WROD wrod's")
    begin("bob")
    expect review("bob", "wrod") == first_wrod
  })
}

test "ALL PICK writes a remembered phrase for each occurrence" with scenarios {
  expect_replies("Zq", "UNKNOWN 0 Zq\n", [
    ("REPLACE Thank you", done("Thank you")),
    ("REVIEW 8\nzq ZQ Zq", "UNKNOWN 0 zq: thank you\n"),
    ("ALL PICK 1", done("thank you THANK YOU Thank you")),
  ])
}

test "picking a remembered correction leaves its capitals as they were typed" with scenarios {
  expect_replies("zq ZQ Zq", "UNKNOWN 0 zq\n", [
    ("REPLACE in London", "UNKNOWN 3 ZQ: IN LONDON\n"),
    ("PICK 1", "UNKNOWN 6 Zq: In London\n"),
    ("PICK 1", done("in London IN LONDON In London")),
  ])
}

test "a name that's typed for a capitalized word isn't offered in lower case" with scenarios {
  expect_replies("Zq ZQ zq", "UNKNOWN 0 Zq\n", [
    ("REPLACE London", "UNKNOWN 3 ZQ: LONDON\n"),
    ("PICK 1", "UNKNOWN 6 zq\n"),
    ("EXACT  a ", "DONE 17\nLondon LONDON  a \n"),
  ])
}

test "other answers leave what's remembered as it was" with scenarios {
  expect_replies("zq zq zq zq zq", "UNKNOWN 0 zq\n", [
    ("REPLACE cat", "UNKNOWN 3 zq: cat\n"),
    ("EXACT dog", "UNKNOWN 6 zq: cat\n"),
    ("REPLACE dog, fox", "UNKNOWN 9 zq: cat\n"),
    ("PICK 2", no_such_suggestion),
    ("SKIP", "UNKNOWN 12 zq: cat\n"),
    ("FINISH", done("cat dog dog, fox zq zq")),
    ("REVIEW 2\nzq", "UNKNOWN 0 zq: cat\n"),
  ])
}

test "answers with ALL are remembered, and take each occurrence's apostrophe" with scenarios {
  expect_replies("ALOT zq's", "UNKNOWN 0 ALOT:", [
    ("ALL PICK 2", "UNKNOWN 5 zq's"),
    ("ALL REPLACE don't", done("A LOT don't")),
    ("REVIEW 11\nAlot Zq’s", "UNKNOWN 0 Alot: A lot, Lot, All, Also, At, Lots, About, Got\n"),
    ("PICK 1", "UNKNOWN 5 Zq’s: Don’t, It’s\n"),
    ("PICK 1", done("A lot Don’t")),
  ])
}

test "a session remembers corrections for 10,000 words" with scenarios {
  slips = List.filled_by(10_001, n => {
    "zqzq" + [n / 676, n / 26 % 26, n % 26].map(i => "{Char(u8('a' + i))}").join("")
  })

  with_dictionary(sample, () => {
    begin("ann")
    expect review("ann", slips.join(" ")) == "UNKNOWN 0 zqzqaaa\n"
    for n in 100..=10_000 by 100 {
      expect send("ann", "REPLACE cat\n".repeat(100)).ends_with("UNKNOWN {8 * n} {slips[n]}\n")
    }

    expect send("ann", "REPLACE cat\n") == done("cat ".repeat(10_001).trim())
    expect review("ann", "zqzqoup zqzqouq zqzqaaa zqzqaaa") == "UNKNOWN 0 zqzqoup: cat\n"
    expect send("ann", "SKIP\n") == "UNKNOWN 8 zqzqouq\n"
    expect send("ann", "SKIP\n") == "UNKNOWN 16 zqzqaaa: cat\n"
    expect send("ann", "REPLACE dog\n") == "UNKNOWN 24 zqzqaaa: dog\n"
  })
}

test "an answer that's refused as too large isn't remembered" with scenarios {
  expect_replies("zq qz qz {"zq ".repeat(2095)}", "UNKNOWN 0 zq\n", [
    ("ALL EXACT {"x".repeat(4001)}", "UNKNOWN 3 qz\n"),
    ("EXACT {"x".repeat(412)}", "UNKNOWN 6 qz\n"),
    ("REPLACE cat", too_large),
    ("ALL REPLACE cat", too_large),
    ("UNDO", "UNKNOWN 3 qz\n"),
  ])
}

test "UNDO brings back what was remembered before the answer" with scenarios {
  expect_replies("zq zq zq teh", "UNKNOWN 0 zq\n", [
    ("REPLACE cat", "UNKNOWN 3 zq: cat\n"),
    ("ALL REPLACE dog", "UNKNOWN 9 teh:"),
    ("UNDO", "UNKNOWN 3 zq: cat\n"),
    ("UNDO", "UNKNOWN 0 zq\n"),
    ("REPLACE fox\nFINISH", "UNKNOWN 3 zq: fox\n{done("fox zq zq teh")}"),
    ("REVIEW 5\nzq zq\nSKIP", "UNKNOWN 0 zq: fox\nUNKNOWN 3 zq: fox\n"),
    ("UNDO", "UNKNOWN 0 zq: fox\n"),
  ])
}

test "a correction from before a LEARN comes back at a later UNDO" with scenarios {
  expect_replies("zq qz zq zq", "UNKNOWN 0 zq\n", [
    ("REPLACE cat", "UNKNOWN 3 qz\n"),
    ("LEARN", "UNKNOWN 6 zq: cat, qz\n"),
    ("REPLACE dog", "UNKNOWN 9 zq: dog, qz\n"),
    ("UNDO", "UNKNOWN 6 zq: cat, qz\n"),
    ("UNDO", nothing_to_undo),
    ("ALL PICK 1", "DONE 14\ncat qz cat cat\n"),
  ])
}

test "a remembered correction is offered only while it passes the checker" with scenarios {
  with_small_dictionaries(() => {
    begin("ann")
    expect review("ann", "zq zq zq chat") == "UNKNOWN 0 zq\n"
    expect send("ann", "REPLACE cat\nREPLACE chat\n") == "UNKNOWN 3 zq: cat\nUNKNOWN 6 zq\n"
    expect send("ann", "FINISH\nUSE fr\n") == done("cat chat zq chat") + "OK\n"
    expect review("ann", "zq") == "UNKNOWN 0 zq: chat\n"
    expect send("ann", "SKIP\nUSE en\n") == done("zq") + "OK\n"
    expect review("ann", "zq chat zq") == "UNKNOWN 0 zq\n"
    expect send("ann", "SKIP\nLEARN\n").ends_with("UNKNOWN 8 zq: chat\n")
  })
}

test "callers that correct one word at once each get their own correction" with scenarios {
  with_small_dictionaries(() => {
    names = ["cat", "city", "sheep"]
    for name in names { begin(name) }
    replies = simulate(only: [], () => tasks.map(names, name => {
      review(name, "zq zq") + send(name, "REPLACE {name}\n") + send(name, "PICK 1\n")
    }))

    for i, name in names {
      expect replies[i] == "UNKNOWN 0 zq\nUNKNOWN 3 zq: {name}\n{done("{name} {name}")}"
    }

    close("cat")
    begin("cat")
    expect review("cat", "zq") == "UNKNOWN 0 zq\n"
  })
}
