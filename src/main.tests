// Whole conversations with the real main, on a simulated network and clock.
import tasks
import server/scenarios { checkpoint, close, run_command, send_sigterm, wait }
import ./conversations/helpers {
  answer_expected, begin, connect, done, exchange, expect_replies, last_words, learned_full,
  no_dictionary, no_such_suggestion, not_reviewing, nothing_to_undo, review, sample, send,
  too_large, unknown_dictionary, with_dictionary, with_small_dictionaries,
}

test "a caller is greeted, and can quit" with scenarios {
  with_small_dictionaries(() => {
    connect("ann")
    expect last_words("ann", each("QUIT\n", "quit\r\n")) == "BYE quit\n"
  })
}

test "a line that isn't a command ends the session" with scenarios {
  with_small_dictionaries(() => {
    connect("ann")
    expect last_words("ann", each("HELO there\nQUIT\n", "QUIT now\n", "\n")) == "BYE bad-command\n"
    connect("bob")
    expect last_words("bob", "x".repeat(5000)) == "BYE line-too-long\n"
  })
}

test "a caller has half an hour to think" with scenarios {
  with_small_dictionaries(() => {
    connect("ann")
    wait(29m)
    expect send("ann", "") == ""
    wait(2m)
    expect last_words("ann", "") == "BYE idle\n"
  })
}

test "a shutdown doesn't wait for an idle caller" with scenarios {
  with_small_dictionaries(() => {
    connect("ann")
    since = checkpoint()
    send_sigterm()
    expect since.exit_codes() == [0]
    expect last_words("ann", "") == "BYE shutdown\n"
  })
}

test "a caller chooses among the dictionaries in the folder" with scenarios {
  with_small_dictionaries(() => {
    connect("ann")
    expect send("ann", "DICTIONARIES\n") == "DICTIONARIES en fr\n"
    expect send("ann", "USE fr\n") == "OK\n"
    expect send("ann", each("USE de\n", "USE ../words/en\n", "USE \n")) == unknown_dictionary
  })
}

fn expect_no_start(files: [(Str, [u8])], complaint: Str) {
  scenarios.run(main, autostart: false, files: files, scene: () => {
    ending = run_command("--listen 127.0.0.1:8090 --dictionaries words")
    expect ending.exit_code == 1
    expect ending.stderr.contains(complaint)
  })
}

test "the server doesn't start without a dictionary" with scenarios {
  expect_no_start([("words/en.aff", "".bytes)], "has no .dic file")
}

test "the server doesn't start if a dictionary has no .aff file" with scenarios {
  expect_no_start([("words/en.dic", "0".bytes)], "words/en.aff")
}

test "the server doesn't start if a dictionary's name has a space" with scenarios {
  expect_no_start([("words/en US.dic", "0".bytes)], "needs a name that is one word")
}

test "the server doesn't start if a dictionary has a mistake, and names its line" with scenarios {
  expect_no_start(
    [("words/en.aff", "\nSFX S".bytes), ("words/en.dic", "0".bytes)],
    "line 2 of en.aff: \"expected a flag",
  )
}

test "a review stops at each unknown word, and returns the corrected document" with scenarios {
  with_small_dictionaries(() => {
    begin("ann")
    expect review("ann", "Zzzz cats  qqqq\r\n\tXXXX, Jjjj unlocks Wwww.") == "UNKNOWN 0 Zzzz\n"
    expect send("ann", "REPLACE the\n") == "UNKNOWN 11 qqqq\n"
    expect send("ann", "SKIP\n") == "UNKNOWN 18 XXXX\n"
    expect send("ann", "REPLACE a lot\n") == "UNKNOWN 24 Jjjj\n"
    expect send("ann", "EXACT and\n") == "UNKNOWN 37 Wwww\n"
    expect send("ann", "REPLACE iPods\n") == done("The cats  qqqq\r\n\tA LOT, and unlocks iPods.")
    expect review("ann", "") == done("")
    expect review("ann", "The cities") == done("The cities")
  })
}

test "FINISH keeps the corrections so far, and leaves the rest alone" with scenarios {
  with_small_dictionaries(() => {
    begin("ann")
    expect review("ann", "zzzz zzzz zzzz zzzz") == "UNKNOWN 0 zzzz\n"
    expect send("ann", "EXACT \n") == "UNKNOWN 5 zzzz\n"
    expect send("ann", "FINISH\n") == done(" zzzz zzzz zzzz")
  })
}

test "bytes that aren't text come back as they were" with scenarios {
  with_small_dictionaries(() => {
    begin("ann")
    odd = concat([" caf", [u8(0xe9), 0, 0xff, 0x0d], "\nQUIT\n"])
    expect review("ann", concat([odd, "zzzz", odd])) == "UNKNOWN 9 QUIT\n"
    expect exchange("ann", "SKIP\nREPLACE cat\nFINISH\n")
      == concat(["UNKNOWN 14 zzzz\nUNKNOWN 27 QUIT\nDONE 31\n", odd, "cat", odd, "\n"])
  })
}

test "a command at the wrong time is refused, and changes nothing" with scenarios {
  with_small_dictionaries(() => {
    connect("ann")
    expect review("ann", "QUIT\n") == no_dictionary
    expect send("ann", "SKIP\n") == not_reviewing
    expect send("ann", "USE en\nUSE de\n") == "OK\n{unknown_dictionary}"
    expect review("ann", "the zzzz") == "UNKNOWN 4 zzzz\n"
    for slip in ["USE fr", "DICTIONARIES", "REVIEW 5\nSKIP\n", "SKPI", "REPLACE", "REPLACE ", ""] {
      expect send("ann", "{slip}\n") == answer_expected
    }

    expect send("ann", "REPLACE cat\n") == done("the cat")
  })
}

test "a replacement that isn't UTF-8 is refused, and changes nothing" with scenarios {
  with_small_dictionaries(() => {
    begin("ann")
    expect review("ann", "the zzzz") == "UNKNOWN 4 zzzz\n"
    expect send("ann", concat(["EXACT caf", [u8(0xe9)], "\n"])) == answer_expected
    expect send("ann", "SKIP\n") == done("the zzzz")
  })
}

test "a word that there's no room to learn is refused, and is questioned again" with scenarios {
  with_small_dictionaries(() => {
    begin("ann")
    long = "z".repeat((256 << 10) - 3)
    expect review("ann", "{long} qqqq qqqq") == "UNKNOWN 0 {long}\n"
    expect send("ann", "LEARN\n") == "UNKNOWN {long.size + 1} qqqq\n"
    expect send("ann", "LEARN\n") == learned_full
    expect send("ann", "SKIP\n") == "UNKNOWN {long.size + 6} qqqq\n"
  })
}

test "a wrong size ends the session" with scenarios {
  with_small_dictionaries(() => {
    begin("ann")
    wrong = each("REVIEW\n", "REVIEW \n", "REVIEW -1\n", "REVIEW 1 2\n", "REVIEW 2\nzzzz\nSKIP\n")
    expect last_words("ann", wrong) == "BYE bad-size\n"
  })
}

test "a document over the limit ends the session" with scenarios {
  with_small_dictionaries(() => {
    begin("ann")
    expect last_words("ann", "REVIEW {each("4194305", "9".repeat(30))}\n") == "BYE too-large\n"
  })
}

test "a learned word isn't questioned again, in any document or dictionary" with scenarios {
  with_small_dictionaries(() => {
    begin("ann")
    expect review("ann", "Zzzz zzzz ZZZZ zzzzs") == "UNKNOWN 0 Zzzz\n"
    expect send("ann", "LEARN\n") == "UNKNOWN 15 zzzzs: Zzzz\n"
    expect send("ann", "SKIP\n") == done("Zzzz zzzz ZZZZ zzzzs")
    expect send("ann", "USE fr\n") == "OK\n"
    expect review("ann", "le zzzz zzzzs") == "UNKNOWN 8 zzzzs: Zzzz\n"
  })
}

test "callers that review at once keep their own documents and learned words" with scenarios {
  with_small_dictionaries(() => {
    names = ["qqqq", "xxxx", "zzzz"]
    for name in names { begin(name) }
    replies = simulate(only: [], () => tasks.map(names, name => {
      review(name, "{name} {name}")
        + send(name, "LEARN\n")
        + review(name, "qqqq xxxx zzzz")
        + send(name, "EXACT 1\nEXACT 2\n")
    }))

    expect replies[0]
      == "UNKNOWN 0 qqqq\n{done("qqqq qqqq")}UNKNOWN 5 xxxx\nUNKNOWN 10 zzzz\n{done("qqqq 1 2")}"
    expect replies[1]
      == "UNKNOWN 0 xxxx\n{done("xxxx xxxx")}UNKNOWN 0 qqqq\nUNKNOWN 10 zzzz\n{done("1 xxxx 2")}"
    expect replies[2]
      == "UNKNOWN 0 zzzz\n{done("zzzz zzzz")}UNKNOWN 0 qqqq\nUNKNOWN 5 xxxx\n{done("1 2 zzzz")}"

    // The next session on the same name starts afresh.
    expect last_words("zzzz", "QUIT\n") == "BYE quit\n"
    close("zzzz")
    begin("zzzz")
    expect review("zzzz", "zzzz") == "UNKNOWN 0 zzzz\n"
  })
}

test "a caller picks a suggestion by its number" with scenarios {
  with_small_dictionaries(() => {
    begin("ann")
    expect review("ann", "Teh CITYS, alot") == "UNKNOWN 0 Teh: The\n"
    for number in [0, 2] { expect send("ann", "PICK {number}\n") == no_such_suggestion }

    expect send("ann", "PICK one\n") == answer_expected
    expect send("ann", "PICK 1\n") == "UNKNOWN 4 CITYS: CITY, CITIES, CATS\n"
    expect send("ann", "PICK 2\n") == "UNKNOWN 11 alot: lot, a lot, at\n"
    expect send("ann", "PICK 2\n") == done("The CITIES, a lot")
  })
}

test "the session in README.md, with the sample dictionary" with scenarios {
  with_dictionary(sample, () => {
    begin("ann")
    expect send("ann", "REVIEW 55\nTeh fox visited Zorb's CITYS. See `wrk` at zorb.example\n")
      == "UNKNOWN 0 Teh: The\n"
    expect send("ann", "PICK 1\n") == "UNKNOWN 16 Zorb's: Word's\n"
    expect send("ann", "LEARN\n")
      == "UNKNOWN 23 CITYS: CITY, CITY'S, CITIES, ITS, CATS, IT'S, CAT'S\n"
    expect send("ann", "REPLACE cities\n")
      == "DONE 56\nThe fox visited Zorb's CITIES. See `wrk` at zorb.example\n"
  })
}

test "a document may arrive in parts, and a caller that leaves midway harms nobody" with scenarios {
  with_small_dictionaries(() => {
    begin("ann")
    begin("bob")
    expect send("ann", "REVIEW 8\nthe z") == "" and send("bob", "REVIEW 8\nthe q") == ""
    close("bob")
    expect send("ann", "zzz\r\n") == "UNKNOWN 4 zzzz\n"
    expect send("ann", "REPLACE cat\n") == done("the cat")
  })
}

test "a review that is cut off by QUIT or a shutdown returns no document" with scenarios {
  with_small_dictionaries(() => {
    for caller in ["ann", "bob"] {
      begin(caller)
      expect review(caller, "zzzz") == "UNKNOWN 0 zzzz\n"
    }

    expect last_words("ann", "QUIT\n") == "BYE quit\n"
    send_sigterm()
    expect last_words("bob", "") == "BYE shutdown\n"
  })
}

test "UNDO brings back each question as it was, as far as the first" with scenarios {
  with_small_dictionaries(() => {
    begin("ann")
    var questions: List<Text> = [review("ann", "The Teh CITYS, alot zzzz qqqq")]
    for answer in ["PICK 1", "SKIP", "REPLACE sheep", "EXACT "] {
      questions.push(send("ann", "{answer}\n"))
      expect send("ann", "PICK 9\n") == no_such_suggestion
    }

    for question in reverse questions[..4] { expect send("ann", "undo\r\n") == question }
    expect send("ann", "UNDO\n") == nothing_to_undo
    expect send("ann", "REPLACE cat\n") == questions[1]
    expect send("ann", "FINISH\n") == done("The Cat CITYS, alot zzzz qqqq")
  })
}

test "LEARN and DONE make the answers so far final" with scenarios {
  with_small_dictionaries(() => {
    begin("ann")
    expect review("ann", "qqqq zzzz xxxx jjjj") == "UNKNOWN 0 qqqq\n"
    expect send("ann", "EXACT 1\nLEARN\n") == "UNKNOWN 5 zzzz\nUNKNOWN 10 xxxx\n"
    expect send("ann", "EXACT 2\nUNDO\n") == "UNKNOWN 15 jjjj\nUNKNOWN 10 xxxx\n"
    expect send("ann", "UNDO\n") == nothing_to_undo
    expect send("ann", "SKIP\nEXACT 3\n") == "UNKNOWN 15 jjjj\n{done("1 zzzz xxxx 3")}"
    expect send("ann", "UNDO\n") == not_reviewing
    expect review("ann", "qqqq") == "UNKNOWN 0 qqqq\n"
    expect send("ann", "UNDO\n") == nothing_to_undo
  })
}

test "a LEARN that is refused makes nothing final" with scenarios {
  with_small_dictionaries(() => {
    begin("ann")
    long = "z".repeat((256 << 10) + 1)
    expect review("ann", "qqqq {long}") == "UNKNOWN 0 qqqq\n"
    expect send("ann", "SKIP\n") == "UNKNOWN 5 {long}\n"
    expect send("ann", "LEARN\n") == learned_full
    expect send("ann", "UNDO\n") == "UNKNOWN 0 qqqq\n"
  })
}

fn expect_unknown_command(line: Str) {
  with_small_dictionaries(() => {
    begin("ann")
    expect review("ann", "zzzz") == "UNKNOWN 0 zzzz\n"
    expect send("ann", "{line}\nSKIP\n") == answer_expected + done("zzzz")
    expect last_words("ann", "{line}\n") == "BYE bad-command\n"
  })
}

test "UNDO takes no argument" with scenarios { expect_unknown_command(each("UNDO 1", "UNDO ")) }

test "ALL goes only before PICK, REPLACE, EXACT or SKIP, with one space" with scenarios {
  rest = each(
    "",
    " ",
    " LEARN",
    " FINISH",
    " UNDO",
    " QUIT",
    " ALL SKIP",
    " REVIEW 4",
    "  SKIP",
    " SKIP ",
    " PICK",
    " PICK one",
    " REPLACE ",
    " EXACT",
  )
  expect_unknown_command("ALL{rest}")
}

test "what ALL PICK settled stands after FINISH" with scenarios {
  expect_replies("Teh dog, teh wrod, TEH cat", "UNKNOWN 0 Teh:", [
    ("ALL PICK 1", "UNKNOWN 13 wrod:"),
    ("FINISH", done("The dog, the wrod, THE cat")),
    ("UNDO", not_reviewing),
    ("ALL SKIP", not_reviewing),
  ])
}

test "ALL leaves earlier occurrences, code, addresses and other words" with scenarios {
  expect_replies("zq zq `zq` zq.org zq's Zq-dog", "UNKNOWN 0 zq\n", [
    ("SKIP", "UNKNOWN 3 zq\n"),
    ("all replace cat", "UNKNOWN 18 zq's"),
    ("SKIP", done("zq cat `zq` zq.org zq's Cat-dog")),
  ])
}

test "ALL PICK writes the correction as it would be suggested in each place" with scenarios {
  expect_replies("PARISS pariss ALOT alot Alot don'tt Don’tt", "UNKNOWN 0 PARISS:", [
    ("ALL PICK 1", "UNKNOWN 14 ALOT:"),
    ("ALL PICK 2", "UNKNOWN 29 don'tt:"),
    ("ALL PICK 1", done("PARIS Paris A LOT a lot A lot don't Don’t")),
  ])
}

test "ALL leaves accepted spellings, and text that a replacement put in" with scenarios {
  expect_replies("paris Paris zq pAris PARIS Zq", "UNKNOWN 0 paris:", [
    ("ALL EXACT zq", "UNKNOWN 12 zq\n"),
    ("ALL EXACT x", done("zq Paris x zq PARIS x")),
  ])
}

test "an occurrence whose correction wouldn't pass is questioned in its turn" with scenarios {
  (answer, middle) = each(("LEARN", "inparis"), ("ALL SKIP", "inparis"), ("ALL EXACT ", ""))
  expect_replies("INPARIS inparis inParis", "UNKNOWN 0 INPARIS: IN PARIS", [
    ("ALL PICK 1", "UNKNOWN 8 inparis"),
    (answer, done("IN PARIS {middle} in Paris")),
  ])
}

test "ALL SKIP teaches nothing, and doesn't outlast its document" with scenarios {
  expect_replies("zorb zorbb Zorb", "UNKNOWN 0 zorb", [
    ("ALL LEARN", answer_expected),
    ("ALL PICK 9", no_such_suggestion),
    ("ALL SKIP", "UNKNOWN 5 zorbb\n"),
    ("SKIP", done("zorb zorbb Zorb")),
    ("REVIEW 15\nzorb zorbb Zorb", "UNKNOWN 0 zorb"),
    ("SKIP\nSKIP", "UNKNOWN 5 zorbb\nUNKNOWN 11 Zorb"),
  ])
}

test "UNDO takes back all that an answer settled" with scenarios {
  expect_replies("teh wrod teh zq", "UNKNOWN 0 teh:", [
    ("UNDO", nothing_to_undo),
    ("ALL PICK 1", "UNKNOWN 4 wrod:"),
    ("PICK 1", "UNKNOWN 13 zq\n"),
    ("UNDO", "UNKNOWN 4 wrod:"),
    ("UNDO", "UNKNOWN 0 teh:"),
    ("SKIP", "UNKNOWN 4 wrod:"),
    ("LEARN", "UNKNOWN 9 teh:"),
    ("UNDO", nothing_to_undo),
    ("PICK 1", "UNKNOWN 13 zq\n"),
    ("SKIP", done("teh wrod the zq")),
  ])
}

test "the limit counts the replacements that are further on" with scenarios {
  expect_replies("zq teh {"zq ".repeat(2095)}", "UNKNOWN 0 zq\n", [
    ("ALL EXACT {"x".repeat(4002)}", too_large),
    ("UNDO", nothing_to_undo),
    ("ALL EXACT {"x".repeat(4001)}", "UNKNOWN 3 teh:"),
    ("EXACT {"x".repeat(416)}", too_large),
    ("EXACT {"x".repeat(415)}", "DONE 8388608\n"),
  ])
}

test "UNDO gives back the room that an ALL took" with scenarios {
  expect_replies("zq teh {"zq ".repeat(2095)}", "UNKNOWN 0 zq\n", [
    ("ALL EXACT {"x".repeat(4001)}", "UNKNOWN 3 teh:"),
    ("ALL EXACT {"x".repeat(416)}", too_large),
    ("UNDO\nSKIP", "UNKNOWN 0 zq\nUNKNOWN 3 teh:"),
    ("ALL EXACT {"x".repeat(416)}", "UNKNOWN 7 zq\n"),
  ])
}

test "an ALL fits a full document if it shrinks one place as much as it grows another"
    with scenarios {
  expect_replies("zq teh \u{e9}\u{e9} e\u{301}e\u{301} {"zq ".repeat(2095)}", "UNKNOWN 0 zq\n", [
    ("ALL EXACT {"x".repeat(4001)}", "UNKNOWN 3 teh:"),
    ("EXACT {"x".repeat(403)}", "UNKNOWN 7 "),
    ("EXACT 12345", too_large),
    ("ALL EXACT 12345", "DONE 8388608\n"),
  ])
}

const first_wrod = "UNKNOWN 0 wrod: word, words, world, work, wrote, who, good, from\n"

test "the latest pick is offered first" with scenarios {
  expect_replies("wrod wrod Wrod", first_wrod, [
    ("PICK 3", "UNKNOWN 5 wrod: world, word, words, work, wrote, who, good, from\n"),
    ("PICK 4", "UNKNOWN 10 Wrod: Work, Word, Words, World, Wrote, Who, Good, From\n"),
    ("PICK 1", done("world work Work")),
  ])
}

test "a correction outlasts its document, for its own word and session" with scenarios {
  with_dictionary(sample, () => {
    begin("ann")
    expect review("ann", "wrod") == first_wrod
    expect send("ann", "REPLACE letter\n") == done("letter")
    expect review("ann", "WROD wrod's")
      == "UNKNOWN 0 WROD: LETTER, WORD, WORDS, WORLD, WORK, WROTE, WHO, GOOD\n"
    expect send("ann", "SKIP\n") == "UNKNOWN 5 wrod's: word's, words, world's\n"
    expect send("ann", "SKIP\n") == done("WROD wrod's")
    begin("bob")
    expect review("bob", "wrod") == first_wrod
  })
}

test "ALL PICK writes a remembered phrase for each occurrence" with scenarios {
  expect_replies("Zq", "UNKNOWN 0 Zq\n", [
    ("REPLACE Thank you", done("Thank you")),
    ("REVIEW 8\nzq ZQ Zq", "UNKNOWN 0 zq: thank you\n"),
    ("ALL PICK 1", done("thank you THANK YOU Thank you")),
  ])
}

test "picking a remembered correction leaves its capitals as they were typed" with scenarios {
  expect_replies("zq ZQ Zq", "UNKNOWN 0 zq\n", [
    ("REPLACE in London", "UNKNOWN 3 ZQ: IN LONDON\n"),
    ("PICK 1", "UNKNOWN 6 Zq: In London\n"),
    ("PICK 1", done("in London IN LONDON In London")),
  ])
}

test "other answers leave what's remembered as it was" with scenarios {
  expect_replies("zq zq zq zq zq", "UNKNOWN 0 zq\n", [
    ("REPLACE cat", "UNKNOWN 3 zq: cat\n"),
    ("EXACT dog", "UNKNOWN 6 zq: cat\n"),
    ("REPLACE dog, fox", "UNKNOWN 9 zq: cat\n"),
    ("PICK 2", no_such_suggestion),
    ("SKIP", "UNKNOWN 12 zq: cat\n"),
    ("FINISH", done("cat dog dog, fox zq zq")),
    ("REVIEW 2\nzq", "UNKNOWN 0 zq: cat\n"),
  ])
}

test "answers with ALL are remembered, and take each occurrence's apostrophe" with scenarios {
  expect_replies("ALOT zq's", "UNKNOWN 0 ALOT:", [
    ("ALL PICK 2", "UNKNOWN 5 zq's"),
    ("ALL REPLACE don't", done("A LOT don't")),
    ("REVIEW 11\nAlot Zq’s", "UNKNOWN 0 Alot: A lot, Lot, All, Also, At, Lots, About, Got\n"),
    ("PICK 1", "UNKNOWN 5 Zq’s: Don’t, It’s\n"),
    ("PICK 1", done("A lot Don’t")),
  ])
}

test "a session remembers corrections for 10,000 words" with scenarios {
  slips = List.filled_by(10_001, n => {
    "zqzq" + [n / 676, n / 26 % 26, n % 26].map(i => "{Char(u8('a' + i))}").join("")
  })

  with_dictionary(sample, () => {
    begin("ann")
    expect review("ann", slips.join(" ")) == "UNKNOWN 0 zqzqaaa\n"
    for n in 100..=10_000 by 100 {
      expect send("ann", "REPLACE cat\n".repeat(100)).ends_with("UNKNOWN {8 * n} {slips[n]}\n")
    }

    expect send("ann", "REPLACE cat\n") == done("cat ".repeat(10_001).trim())
    expect review("ann", "zqzqoup zqzqouq zqzqaaa zqzqaaa") == "UNKNOWN 0 zqzqoup: cat\n"
    expect send("ann", "SKIP\n") == "UNKNOWN 8 zqzqouq\n"
    expect send("ann", "SKIP\n") == "UNKNOWN 16 zqzqaaa: cat\n"
    expect send("ann", "REPLACE dog\n") == "UNKNOWN 24 zqzqaaa: dog\n"
  })
}

test "an answer that's refused as too large isn't remembered" with scenarios {
  expect_replies("zq qz qz {"zq ".repeat(2095)}", "UNKNOWN 0 zq\n", [
    ("ALL EXACT {"x".repeat(4001)}", "UNKNOWN 3 qz\n"),
    ("EXACT {"x".repeat(412)}", "UNKNOWN 6 qz\n"),
    ("REPLACE cat", too_large),
    ("ALL REPLACE cat", too_large),
    ("UNDO", "UNKNOWN 3 qz\n"),
  ])
}

test "UNDO brings back what was remembered before the answer" with scenarios {
  expect_replies("zq zq zq teh", "UNKNOWN 0 zq\n", [
    ("REPLACE cat", "UNKNOWN 3 zq: cat\n"),
    ("ALL REPLACE dog", "UNKNOWN 9 teh:"),
    ("UNDO", "UNKNOWN 3 zq: cat\n"),
    ("UNDO", "UNKNOWN 0 zq\n"),
    ("REPLACE fox\nFINISH", "UNKNOWN 3 zq: fox\n{done("fox zq zq teh")}"),
    ("REVIEW 5\nzq zq\nSKIP", "UNKNOWN 0 zq: fox\nUNKNOWN 3 zq: fox\n"),
    ("UNDO", "UNKNOWN 0 zq: fox\n"),
  ])
}

test "a remembered correction is offered only while it passes the checker" with scenarios {
  with_small_dictionaries(() => {
    begin("ann")
    expect review("ann", "zq zq zq chat") == "UNKNOWN 0 zq\n"
    expect send("ann", "REPLACE cat\nREPLACE chat\n") == "UNKNOWN 3 zq: cat\nUNKNOWN 6 zq\n"
    expect send("ann", "FINISH\nUSE fr\n") == done("cat chat zq chat") + "OK\n"
    expect review("ann", "zq") == "UNKNOWN 0 zq: chat\n"
    expect send("ann", "SKIP\nUSE en\n") == done("zq") + "OK\n"
    expect review("ann", "zq chat zq") == "UNKNOWN 0 zq\n"
    expect send("ann", "SKIP\nLEARN\n").ends_with("UNKNOWN 8 zq: chat\n")
  })
}

test "callers that correct one word at once each get their own correction" with scenarios {
  with_small_dictionaries(() => {
    names = ["cat", "city", "sheep"]
    for name in names { begin(name) }
    replies = simulate(only: [], () => tasks.map(names, name => {
      review(name, "zq zq") + send(name, "REPLACE {name}\n") + send(name, "PICK 1\n")
    }))

    for i, name in names {
      expect replies[i] == "UNKNOWN 0 zq\nUNKNOWN 3 zq: {name}\n{done("{name} {name}")}"
    }

    close("cat")
    begin("cat")
    expect review("cat", "zq") == "UNKNOWN 0 zq\n"
  })
}

test "a correction from before a LEARN comes back at a later UNDO" with scenarios {
  expect_replies("zq qz zq zq", "UNKNOWN 0 zq\n", [
    ("REPLACE cat", "UNKNOWN 3 qz\n"),
    ("LEARN", "UNKNOWN 6 zq: cat, qz\n"),
    ("REPLACE dog", "UNKNOWN 9 zq: dog, qz\n"),
    ("UNDO", "UNKNOWN 6 zq: cat, qz\n"),
    ("UNDO", nothing_to_undo),
    ("ALL PICK 1", "DONE 14\ncat qz cat cat\n"),
  ])
}

test "a name that's typed for a capitalized word isn't offered in lower case" with scenarios {
  expect_replies("Zq ZQ zq", "UNKNOWN 0 Zq\n", [
    ("REPLACE London", "UNKNOWN 3 ZQ: LONDON\n"),
    ("PICK 1", "UNKNOWN 6 zq\n"),
    ("EXACT  a ", "DONE 17\nLondon LONDON  a \n"),
  ])
}

test "a wrong size ends the session even in the middle of a review" with scenarios {
  with_dictionary(sample, () => {
    begin("ann")
    expect review("ann", "zq") == "UNKNOWN 0 zq\n"
    expect last_words("ann", "REVIEW x\n") == "BYE bad-size\n"
  })
}

test "a caller may be silent for a minute in the middle of a document" with scenarios {
  with_dictionary(sample, () => {
    begin("ann")
    expect send("ann", "REVIEW 8\nthe z") == ""
    wait(57s)
    expect send("ann", "") == ""
    wait(2s)
    expect last_words("ann", "") == "BYE idle\n"
  })
}

test "the server exits with 2 for a bad option" with scenarios {
  scenarios.run(main, autostart: false, scene: () => {
    expect run_command("--nonsense").exit_code == 2
  })
}
