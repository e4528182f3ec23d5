// Whole conversations with the real main, on a simulated network and clock.
import tasks
import server/scenarios { checkpoint, close, run_command, send_sigterm, wait }
import ./conversations/helpers {
  answer_expected, begin, connect, done, exchange, last_words, learned_full, no_dictionary,
  no_such_suggestion, not_reviewing, review, sample, send, unknown_dictionary, with_dictionary,
  with_small_dictionaries,
}

test "a caller is greeted, and can quit" with scenarios {
  with_small_dictionaries(() => {
    connect("ann")
    expect last_words("ann", each("QUIT\n", "quit\r\n")) == "BYE quit\n"
  })
}

test "a line that isn't a command ends the session" with scenarios {
  with_small_dictionaries(() => {
    connect("ann")
    expect last_words("ann", each("HELO there\nQUIT\n", "QUIT now\n", "\n")) == "BYE bad-command\n"
    connect("bob")
    expect last_words("bob", "x".repeat(5000)) == "BYE line-too-long\n"
  })
}

test "a caller has half an hour to think" with scenarios {
  with_small_dictionaries(() => {
    connect("ann")
    wait(29m)
    expect send("ann", "") == ""
    wait(2m)
    expect last_words("ann", "") == "BYE idle\n"
  })
}

test "a shutdown doesn't wait for an idle caller" with scenarios {
  with_small_dictionaries(() => {
    connect("ann")
    since = checkpoint()
    send_sigterm()
    expect since.exit_codes() == [0]
    expect last_words("ann", "") == "BYE shutdown\n"
  })
}

test "a caller chooses among the dictionaries in the folder" with scenarios {
  with_small_dictionaries(() => {
    connect("ann")
    expect send("ann", "DICTIONARIES\n") == "DICTIONARIES en fr\n"
    expect send("ann", "USE fr\n") == "OK\n"
    expect send("ann", each("USE de\n", "USE ../words/en\n", "USE \n")) == unknown_dictionary
  })
}

fn expect_no_start(files: [(Str, [u8])], complaint: Str) {
  scenarios.run(main, autostart: false, files: files, scene: () => {
    ending = run_command("--listen 127.0.0.1:8090 --dictionaries words")
    expect ending.exit_code == 1
    expect ending.stderr.contains(complaint)
  })
}

test "the server doesn't start without a dictionary" with scenarios {
  expect_no_start([("words/en.aff", "".bytes)], "has no .dic file")
}

test "the server doesn't start if a dictionary has no .aff file" with scenarios {
  expect_no_start([("words/en.dic", "0".bytes)], "words/en.aff")
}

test "the server doesn't start if a dictionary's name has a space" with scenarios {
  expect_no_start([("words/en US.dic", "0".bytes)], "needs a name that is one word")
}

test "the server doesn't start if a dictionary has a mistake, and names its line" with scenarios {
  expect_no_start(
    [("words/en.aff", "\nSFX S".bytes), ("words/en.dic", "0".bytes)],
    "line 2 of en.aff: \"expected a flag",
  )
}

test "a review stops at each unknown word, and returns the corrected document" with scenarios {
  with_small_dictionaries(() => {
    begin("ann")
    expect review("ann", "Zzzz cats  qqqq\r\n\tXXXX, Jjjj unlocks Wwww.") == "UNKNOWN 0 Zzzz\n"
    expect send("ann", "REPLACE the\n") == "UNKNOWN 11 qqqq\n"
    expect send("ann", "SKIP\n") == "UNKNOWN 18 XXXX\n"
    expect send("ann", "REPLACE a lot\n") == "UNKNOWN 24 Jjjj\n"
    expect send("ann", "EXACT and\n") == "UNKNOWN 37 Wwww\n"
    expect send("ann", "REPLACE iPods\n") == done("The cats  qqqq\r\n\tA LOT, and unlocks iPods.")
    expect review("ann", "") == done("")
    expect review("ann", "The cities") == done("The cities")
  })
}

test "FINISH keeps the corrections so far, and leaves the rest alone" with scenarios {
  with_small_dictionaries(() => {
    begin("ann")
    expect review("ann", "zzzz zzzz zzzz zzzz") == "UNKNOWN 0 zzzz\n"
    expect send("ann", "EXACT \n") == "UNKNOWN 5 zzzz\n"
    expect send("ann", "FINISH\n") == done(" zzzz zzzz zzzz")
  })
}

test "bytes that aren't text come back as they were" with scenarios {
  with_small_dictionaries(() => {
    begin("ann")
    odd = concat([" caf", [u8(0xe9), 0, 0xff, 0x0d], "\nQUIT\n"])
    expect review("ann", concat([odd, "zzzz", odd])) == "UNKNOWN 9 QUIT\n"
    expect exchange("ann", "SKIP\nREPLACE cat\nFINISH\n")
      == concat(["UNKNOWN 14 zzzz\nUNKNOWN 27 QUIT\nDONE 31\n", odd, "cat", odd, "\n"])
  })
}

test "a command at the wrong time is refused, and changes nothing" with scenarios {
  with_small_dictionaries(() => {
    connect("ann")
    expect review("ann", "QUIT\n") == no_dictionary
    expect send("ann", "SKIP\n") == not_reviewing
    expect send("ann", "USE en\nUSE de\n") == "OK\n{unknown_dictionary}"
    expect review("ann", "the zzzz") == "UNKNOWN 4 zzzz\n"
    for slip in ["USE fr", "DICTIONARIES", "REVIEW 5\nSKIP\n", "SKPI", "REPLACE", "REPLACE ", ""] {
      expect send("ann", "{slip}\n") == answer_expected
    }

    expect send("ann", "REPLACE cat\n") == done("the cat")
  })
}

test "a replacement that isn't UTF-8 is refused, and changes nothing" with scenarios {
  with_small_dictionaries(() => {
    begin("ann")
    expect review("ann", "the zzzz") == "UNKNOWN 4 zzzz\n"
    expect send("ann", concat(["EXACT caf", [u8(0xe9)], "\n"])) == answer_expected
    expect send("ann", "SKIP\n") == done("the zzzz")
  })
}

test "a word that there's no room to learn is refused, and is questioned again" with scenarios {
  with_small_dictionaries(() => {
    begin("ann")
    long = "z".repeat((256 << 10) - 3)
    expect review("ann", "{long} qqqq qqqq") == "UNKNOWN 0 {long}\n"
    expect send("ann", "LEARN\n") == "UNKNOWN {long.size + 1} qqqq\n"
    expect send("ann", "LEARN\n") == learned_full
    expect send("ann", "SKIP\n") == "UNKNOWN {long.size + 6} qqqq\n"
  })
}

test "a wrong size ends the session" with scenarios {
  with_small_dictionaries(() => {
    begin("ann")
    wrong = each("REVIEW\n", "REVIEW \n", "REVIEW -1\n", "REVIEW 1 2\n", "REVIEW 2\nzzzz\nSKIP\n")
    expect last_words("ann", wrong) == "BYE bad-size\n"
  })
}

test "a document over the limit ends the session" with scenarios {
  with_small_dictionaries(() => {
    begin("ann")
    expect last_words("ann", "REVIEW {each("4194305", "9".repeat(30))}\n") == "BYE too-large\n"
  })
}

test "a learned word isn't questioned again, in any document or dictionary" with scenarios {
  with_small_dictionaries(() => {
    begin("ann")
    expect review("ann", "Zzzz zzzz ZZZZ zzzzs") == "UNKNOWN 0 Zzzz\n"
    expect send("ann", "LEARN\n") == "UNKNOWN 15 zzzzs: Zzzz\n"
    expect send("ann", "SKIP\n") == done("Zzzz zzzz ZZZZ zzzzs")
    expect send("ann", "USE fr\n") == "OK\n"
    expect review("ann", "le zzzz zzzzs") == "UNKNOWN 8 zzzzs: Zzzz\n"
  })
}

test "callers that review at once keep their own documents and learned words" with scenarios {
  with_small_dictionaries(() => {
    names = ["qqqq", "xxxx", "zzzz"]
    for name in names { begin(name) }
    replies = simulate(only: [], () => tasks.map(names, name => {
      review(name, "{name} {name}")
        + send(name, "LEARN\n")
        + review(name, "qqqq xxxx zzzz")
        + send(name, "EXACT 1\nEXACT 2\n")
    }))

    expect replies[0]
      == "UNKNOWN 0 qqqq\n{done("qqqq qqqq")}UNKNOWN 5 xxxx\nUNKNOWN 10 zzzz\n{done("qqqq 1 2")}"
    expect replies[1]
      == "UNKNOWN 0 xxxx\n{done("xxxx xxxx")}UNKNOWN 0 qqqq\nUNKNOWN 10 zzzz\n{done("1 xxxx 2")}"
    expect replies[2]
      == "UNKNOWN 0 zzzz\n{done("zzzz zzzz")}UNKNOWN 0 qqqq\nUNKNOWN 5 xxxx\n{done("1 2 zzzz")}"

    // The next session on the same name starts afresh.
    expect last_words("zzzz", "QUIT\n") == "BYE quit\n"
    close("zzzz")
    begin("zzzz")
    expect review("zzzz", "zzzz") == "UNKNOWN 0 zzzz\n"
  })
}

test "a caller picks a suggestion by its number" with scenarios {
  with_small_dictionaries(() => {
    begin("ann")
    expect review("ann", "Teh CITYS, alot") == "UNKNOWN 0 Teh: The\n"
    for number in [0, 2] { expect send("ann", "PICK {number}\n") == no_such_suggestion }

    expect send("ann", "PICK one\n") == answer_expected
    expect send("ann", "PICK 1\n") == "UNKNOWN 4 CITYS: CITY, CITIES, CATS\n"
    expect send("ann", "PICK 2\n") == "UNKNOWN 11 alot: lot, a lot, at\n"
    expect send("ann", "PICK 2\n") == done("The CITIES, a lot")
  })
}

test "the session in README.md, with the sample dictionary" with scenarios {
  with_dictionary(sample, () => {
    begin("ann")
    expect send("ann", "REVIEW 55\nTeh fox visited Zorb's CITYS. See `wrk` at zorb.example\n")
      == "UNKNOWN 0 Teh: The\n"
    expect send("ann", "PICK 1\n") == "UNKNOWN 16 Zorb's: Word's\n"
    expect send("ann", "LEARN\n")
      == "UNKNOWN 23 CITYS: CITY, CITY'S, CITIES, ITS, CATS, IT'S, CAT'S\n"
    expect send("ann", "REPLACE cities\n")
      == "DONE 56\nThe fox visited Zorb's CITIES. See `wrk` at zorb.example\n"
  })
}

test "a document may arrive in parts, and a caller that leaves midway harms nobody" with scenarios {
  with_small_dictionaries(() => {
    begin("ann")
    begin("bob")
    expect send("ann", "REVIEW 8\nthe z") == "" and send("bob", "REVIEW 8\nthe q") == ""
    close("bob")
    expect send("ann", "zzz\r\n") == "UNKNOWN 4 zzzz\n"
    expect send("ann", "REPLACE cat\n") == done("the cat")
  })
}

test "a review that is cut off by QUIT or a shutdown returns no document" with scenarios {
  with_small_dictionaries(() => {
    for caller in ["ann", "bob"] {
      begin(caller)
      expect review(caller, "zzzz") == "UNKNOWN 0 zzzz\n"
    }

    expect last_words("ann", "QUIT\n") == "BYE quit\n"
    send_sigterm()
    expect last_words("bob", "") == "BYE shutdown\n"
  })
}

fn expect_unknown_command(line: Str) {
  with_small_dictionaries(() => {
    begin("ann")
    expect review("ann", "zzzz") == "UNKNOWN 0 zzzz\n"
    expect send("ann", "{line}\nSKIP\n") == answer_expected + done("zzzz")
    expect last_words("ann", "{line}\n") == "BYE bad-command\n"
  })
}

test "UNDO takes no argument" with scenarios { expect_unknown_command(each("UNDO 1", "UNDO ")) }

test "ALL goes only before PICK, REPLACE, EXACT or SKIP, with one space" with scenarios {
  rest = each(
    "",
    " ",
    " LEARN",
    " FINISH",
    " UNDO",
    " QUIT",
    " ALL SKIP",
    " REVIEW 4",
    "  SKIP",
    " SKIP ",
    " PICK",
    " PICK one",
    " REPLACE ",
    " EXACT",
  )
  expect_unknown_command("ALL{rest}")
}

test "a wrong size ends the session even in the middle of a review" with scenarios {
  with_dictionary(sample, () => {
    begin("ann")
    expect review("ann", "zq") == "UNKNOWN 0 zq\n"
    expect last_words("ann", "REVIEW x\n") == "BYE bad-size\n"
  })
}

test "a caller may be silent for a minute in the middle of a document" with scenarios {
  with_dictionary(sample, () => {
    begin("ann")
    expect send("ann", "REVIEW 8\nthe z") == ""
    wait(57s)
    expect send("ann", "") == ""
    wait(2s)
    expect last_words("ann", "") == "BYE idle\n"
  })
}

test "the server exits with 2 for a bad option" with scenarios {
  scenarios.run(main, autostart: false, scene: () => {
    expect run_command("--nonsense").exit_code == 2
  })
}
