// Conversations in which each word gets an answer of its own, and the document comes back.
import server/scenarios
import ./helpers {
  answer_expected, begin, done, exchange, no_such_suggestion, review, sample, send, with_dictionary,
  with_small_dictionaries,
}

test "the session in README.md, with the sample dictionary" with scenarios {
  with_dictionary(sample, () => {
    begin("ann")
    expect send("ann", "REVIEW 55\nTeh fox visited Zorb's CITYS. See `wrk` at zorb.example\n")
      == "UNKNOWN 0 Teh: The\n"
    expect send("ann", "PICK 1\n") == "UNKNOWN 16 Zorb's: Word's\n"
    expect send("ann", "LEARN\n")
      == "UNKNOWN 23 CITYS: CITY, CITY'S, CITIES, ITS, CATS, IT'S, CAT'S\n"
    expect send("ann", "REPLACE cities\n")
      == "DONE 56\nThe fox visited Zorb's CITIES. See `wrk` at zorb.example\n"
  })
}

test "a review stops at each unknown word, and returns the corrected document" with scenarios {
  with_small_dictionaries(() => {
    begin("ann")
    expect review("ann", "Zzzz cats  qqqq\r\n\tXXXX, Jjjj unlocks Wwww.") == "UNKNOWN 0 Zzzz\n"
    expect send("ann", "REPLACE the\n") == "UNKNOWN 11 qqqq\n"
    expect send("ann", "SKIP\n") == "UNKNOWN 18 XXXX\n"
    expect send("ann", "REPLACE a lot\n") == "UNKNOWN 24 Jjjj\n"
    expect send("ann", "EXACT and\n") == "UNKNOWN 37 Wwww\n"
    expect send("ann", "REPLACE iPods\n") == done("The cats  qqqq\r\n\tA LOT, and unlocks iPods.")
    expect review("ann", "") == done("")
    expect review("ann", "The cities") == done("The cities")
  })
}

test "a caller picks a suggestion by its number" with scenarios {
  with_small_dictionaries(() => {
    begin("ann")
    expect review("ann", "Teh CITYS, alot") == "UNKNOWN 0 Teh: The\n"
    for number in [0, 2] { expect send("ann", "PICK {number}\n") == no_such_suggestion }

    expect send("ann", "PICK one\n") == answer_expected
    expect send("ann", "PICK 1\n") == "UNKNOWN 4 CITYS: CITY, CITIES, CATS\n"
    expect send("ann", "PICK 2\n") == "UNKNOWN 11 alot: lot, a lot, at\n"
    expect send("ann", "PICK 2\n") == done("The CITIES, a lot")
  })
}

test "FINISH keeps the corrections so far, and leaves the rest alone" with scenarios {
  with_small_dictionaries(() => {
    begin("ann")
    expect review("ann", "zzzz zzzz zzzz zzzz") == "UNKNOWN 0 zzzz\n"
    expect send("ann", "EXACT \n") == "UNKNOWN 5 zzzz\n"
    expect send("ann", "FINISH\n") == done(" zzzz zzzz zzzz")
  })
}

test "bytes that aren't text come back as they were" with scenarios {
  with_small_dictionaries(() => {
    begin("ann")
    odd = concat([" caf", [u8(0xe9), 0, 0xff, 0x0d], "\nQUIT\n"])
    expect review("ann", concat([odd, "zzzz", odd])) == "UNKNOWN 9 QUIT\n"
    expect exchange("ann", "SKIP\nREPLACE cat\nFINISH\n")
      == concat(["UNKNOWN 14 zzzz\nUNKNOWN 27 QUIT\nDONE 31\n", odd, "cat", odd, "\n"])
  })
}
