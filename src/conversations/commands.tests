// Conversations about how commands and documents are read, and which ones are refused.
import server/scenarios { close }
import ./helpers {
  answer_expected, begin, connect, done, last_words, no_dictionary, not_reviewing, review, sample,
  send, unknown_dictionary, with_dictionary, with_small_dictionaries,
}

fn expect_unknown_command(line: Str) {
  with_small_dictionaries(() => {
    begin("ann")
    expect review("ann", "zzzz") == "UNKNOWN 0 zzzz\n"
    expect send("ann", "{line}\nSKIP\n") == answer_expected + done("zzzz")
    expect last_words("ann", "{line}\n") == "BYE bad-command\n"
  })
}

test "a caller chooses among the dictionaries in the folder" with scenarios {
  with_small_dictionaries(() => {
    connect("ann")
    expect send("ann", "DICTIONARIES\n") == "DICTIONARIES en fr\n"
    expect send("ann", "USE fr\n") == "OK\n"
    expect send("ann", each("USE de\n", "USE ../words/en\n", "USE \n")) == unknown_dictionary
  })
}

test "a line that isn't a command ends the session" with scenarios {
  with_small_dictionaries(() => {
    connect("ann")
    expect last_words("ann", each("HELO there\nQUIT\n", "QUIT now\n", "\n")) == "BYE bad-command\n"
    connect("bob")
    expect last_words("bob", "x".repeat(5000)) == "BYE line-too-long\n"
  })
}

test "a command at the wrong time is refused, and changes nothing" with scenarios {
  with_small_dictionaries(() => {
    connect("ann")
    expect review("ann", "QUIT\n") == no_dictionary
    expect send("ann", "SKIP\n") == not_reviewing
    expect send("ann", "USE en\nUSE de\n") == "OK\n{unknown_dictionary}"
    expect review("ann", "the zzzz") == "UNKNOWN 4 zzzz\n"
    for slip in ["USE fr", "DICTIONARIES", "REVIEW 5\nSKIP\n", "SKPI", "REPLACE", "REPLACE ", ""] {
      expect send("ann", "{slip}\n") == answer_expected
    }

    expect send("ann", "REPLACE cat\n") == done("the cat")
  })
}

test "a replacement that isn't UTF-8 is refused, and changes nothing" with scenarios {
  with_small_dictionaries(() => {
    begin("ann")
    expect review("ann", "the zzzz") == "UNKNOWN 4 zzzz\n"
    expect send("ann", concat(["EXACT caf", [u8(0xe9)], "\n"])) == answer_expected
    expect send("ann", "SKIP\n") == done("the zzzz")
  })
}

test "UNDO takes no argument" with scenarios { expect_unknown_command(each("UNDO 1", "UNDO ")) }

test "ALL goes only before PICK, REPLACE, EXACT or SKIP, with one space" with scenarios {
  rest = each(
    "",
    " ",
    " LEARN",
    " FINISH",
    " UNDO",
    " QUIT",
    " ALL SKIP",
    " REVIEW 4",
    "  SKIP",
    " SKIP ",
    " PICK",
    " PICK one",
    " REPLACE ",
    " EXACT",
  )
  expect_unknown_command("ALL{rest}")
}

test "a document may arrive in parts, and a caller that leaves midway harms nobody" with scenarios {
  with_small_dictionaries(() => {
    begin("ann")
    begin("bob")
    expect send("ann", "REVIEW 8\nthe z") == "" and send("bob", "REVIEW 8\nthe q") == ""
    close("bob")
    expect send("ann", "zzz\r\n") == "UNKNOWN 4 zzzz\n"
    expect send("ann", "REPLACE cat\n") == done("the cat")
  })
}

test "a wrong size ends the session" with scenarios {
  with_small_dictionaries(() => {
    begin("ann")
    wrong = each("REVIEW\n", "REVIEW \n", "REVIEW -1\n", "REVIEW 1 2\n", "REVIEW 2\nzzzz\nSKIP\n")
    expect last_words("ann", wrong) == "BYE bad-size\n"
  })
}

test "a wrong size ends the session even in the middle of a review" with scenarios {
  with_dictionary(sample, () => {
    begin("ann")
    expect review("ann", "zq") == "UNKNOWN 0 zq\n"
    expect last_words("ann", "REVIEW x\n") == "BYE bad-size\n"
  })
}

test "a document over the limit ends the session" with scenarios {
  with_small_dictionaries(() => {
    begin("ann")
    expect last_words("ann", "REVIEW {each("4194305", "9".repeat(30))}\n") == "BYE too-large\n"
  })
}
