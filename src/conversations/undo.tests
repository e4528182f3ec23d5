// Conversations in which UNDO takes answers back.
import server/scenarios
import ./helpers {
  begin, done, expect_replies, learned_full, no_such_suggestion, not_reviewing, nothing_to_undo,
  review, send, too_large, with_small_dictionaries,
}

test "UNDO brings back each question as it was, as far as the first" with scenarios {
  with_small_dictionaries(() => {
    begin("ann")
    var questions: List<Text> = [review("ann", "The Teh CITYS, alot zzzz qqqq")]
    for answer in ["PICK 1", "SKIP", "REPLACE sheep", "EXACT "] {
      questions.push(send("ann", "{answer}\n"))
      expect send("ann", "PICK 9\n") == no_such_suggestion
    }

    for question in reverse questions[..4] { expect send("ann", "undo\r\n") == question }
    expect send("ann", "UNDO\n") == nothing_to_undo
    expect send("ann", "REPLACE cat\n") == questions[1]
    expect send("ann", "FINISH\n") == done("The Cat CITYS, alot zzzz qqqq")
  })
}

test "LEARN and DONE make the answers so far final" with scenarios {
  with_small_dictionaries(() => {
    begin("ann")
    expect review("ann", "qqqq zzzz xxxx jjjj") == "UNKNOWN 0 qqqq\n"
    expect send("ann", "EXACT 1\nLEARN\n") == "UNKNOWN 5 zzzz\nUNKNOWN 10 xxxx\n"
    expect send("ann", "EXACT 2\nUNDO\n") == "UNKNOWN 15 jjjj\nUNKNOWN 10 xxxx\n"
    expect send("ann", "UNDO\n") == nothing_to_undo
    expect send("ann", "SKIP\nEXACT 3\n") == "UNKNOWN 15 jjjj\n{done("1 zzzz xxxx 3")}"
    expect send("ann", "UNDO\n") == not_reviewing
    expect review("ann", "qqqq") == "UNKNOWN 0 qqqq\n"
    expect send("ann", "UNDO\n") == nothing_to_undo
  })
}

test "a LEARN that is refused makes nothing final" with scenarios {
  with_small_dictionaries(() => {
    begin("ann")
    long = "z".repeat((256 << 10) + 1)
    expect review("ann", "qqqq {long}") == "UNKNOWN 0 qqqq\n"
    expect send("ann", "SKIP\n") == "UNKNOWN 5 {long}\n"
    expect send("ann", "LEARN\n") == learned_full
    expect send("ann", "UNDO\n") == "UNKNOWN 0 qqqq\n"
  })
}

test "UNDO takes back all that an answer settled" with scenarios {
  expect_replies("teh wrod teh zq", "UNKNOWN 0 teh:", [
    ("UNDO", nothing_to_undo),
    ("ALL PICK 1", "UNKNOWN 4 wrod:"),
    ("PICK 1", "UNKNOWN 13 zq\n"),
    ("UNDO", "UNKNOWN 4 wrod:"),
    ("UNDO", "UNKNOWN 0 teh:"),
    ("SKIP", "UNKNOWN 4 wrod:"),
    ("LEARN", "UNKNOWN 9 teh:"),
    ("UNDO", nothing_to_undo),
    ("PICK 1", "UNKNOWN 13 zq\n"),
    ("SKIP", done("teh wrod the zq")),
  ])
}

test "UNDO gives back the room that an ALL took" with scenarios {
  expect_replies("zq teh {"zq ".repeat(2095)}", "UNKNOWN 0 zq\n", [
    ("ALL EXACT {"x".repeat(4001)}", "UNKNOWN 3 teh:"),
    ("ALL EXACT {"x".repeat(416)}", too_large),
    ("UNDO\nSKIP", "UNKNOWN 0 zq\nUNKNOWN 3 teh:"),
    ("ALL EXACT {"x".repeat(416)}", "UNKNOWN 7 zq\n"),
  ])
}
