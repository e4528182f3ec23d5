// Conversations in which ALL answers for a word's later occurrences too.
import server/scenarios
import ./helpers {
  answer_expected, done, expect_replies, no_such_suggestion, not_reviewing, nothing_to_undo,
  too_large,
}

test "what ALL PICK settled stands after FINISH" with scenarios {
  expect_replies("Teh dog, teh wrod, TEH cat", "UNKNOWN 0 Teh:", [
    ("ALL PICK 1", "UNKNOWN 13 wrod:"),
    ("FINISH", done("The dog, the wrod, THE cat")),
    ("UNDO", not_reviewing),
    ("ALL SKIP", not_reviewing),
  ])
}

test "ALL leaves earlier occurrences, code, addresses and other words" with scenarios {
  expect_replies("zq zq `zq` zq.org zq's Zq-dog", "UNKNOWN 0 zq\n", [
    ("SKIP", "UNKNOWN 3 zq\n"),
    ("all replace cat", "UNKNOWN 18 zq's"),
    ("SKIP", done("zq cat `zq` zq.org zq's Cat-dog")),
  ])
}

test "ALL PICK writes the correction as it would be suggested in each place" with scenarios {
  expect_replies("PARISS pariss ALOT alot Alot don'tt Don’tt", "UNKNOWN 0 PARISS:", [
    ("ALL PICK 1", "UNKNOWN 14 ALOT:"),
    ("ALL PICK 2", "UNKNOWN 29 don'tt:"),
    ("ALL PICK 1", done("PARIS Paris A LOT a lot A lot don't Don’t")),
  ])
}

test "ALL leaves accepted spellings, and text that a replacement put in" with scenarios {
  expect_replies("paris Paris zq pAris PARIS Zq", "UNKNOWN 0 paris:", [
    ("ALL EXACT zq", "UNKNOWN 12 zq\n"),
    ("ALL EXACT x", done("zq Paris x zq PARIS x")),
  ])
}

test "an occurrence whose correction wouldn't pass is questioned in its turn" with scenarios {
  (answer, middle) = each(("LEARN", "inparis"), ("ALL SKIP", "inparis"), ("ALL EXACT ", ""))
  expect_replies("INPARIS inparis inParis", "UNKNOWN 0 INPARIS: IN PARIS", [
    ("ALL PICK 1", "UNKNOWN 8 inparis"),
    (answer, done("IN PARIS {middle} in Paris")),
  ])
}

test "ALL SKIP teaches nothing, and doesn't outlast its document" with scenarios {
  expect_replies("zorb zorbb Zorb", "UNKNOWN 0 zorb", [
    ("ALL LEARN", answer_expected),
    ("ALL PICK 9", no_such_suggestion),
    ("ALL SKIP", "UNKNOWN 5 zorbb\n"),
    ("SKIP", done("zorb zorbb Zorb")),
    ("REVIEW 15\nzorb zorbb Zorb", "UNKNOWN 0 zorb"),
    ("SKIP\nSKIP", "UNKNOWN 5 zorbb\nUNKNOWN 11 Zorb"),
  ])
}

test "the limit counts the replacements that are further on" with scenarios {
  expect_replies("zq teh {"zq ".repeat(2095)}", "UNKNOWN 0 zq\n", [
    ("ALL EXACT {"x".repeat(4002)}", too_large),
    ("UNDO", nothing_to_undo),
    ("ALL EXACT {"x".repeat(4001)}", "UNKNOWN 3 teh:"),
    ("EXACT {"x".repeat(416)}", too_large),
    ("EXACT {"x".repeat(415)}", "DONE 8388608\n"),
  ])
}

test "an ALL fits a full document if it shrinks one place as much as it grows another"
    with scenarios {
  expect_replies("zq teh \u{e9}\u{e9} e\u{301}e\u{301} {"zq ".repeat(2095)}", "UNKNOWN 0 zq\n", [
    ("ALL EXACT {"x".repeat(4001)}", "UNKNOWN 3 teh:"),
    ("EXACT {"x".repeat(403)}", "UNKNOWN 7 "),
    ("EXACT 12345", too_large),
    ("ALL EXACT 12345", "DONE 8388608\n"),
  ])
}
