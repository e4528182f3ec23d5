// Starts the real main on a simulated network and clock, and talks to it as a caller does.
import server/scenarios { write_bytes }
import /src/main

// The text of one dictionary's two files.
pub data Files { aff: Text = "", dic: Text }

const sample_aff: Str = embed "../../dictionaries/en.aff"
const sample_dic: Str = embed "../../dictionaries/en.dic"

// The `en` that comes with the program.
pub const sample: Files = Files { aff: sample_aff, dic: sample_dic }

const small_aff = """
  PFX U Y 1
  PFX U 0 un .
  SFX S Y 2
  SFX S y ies [^aeiou]y
  SFX S 0 s [^y]
  """

const small_stems = "a and at cat/S city/S doesn't in lock/US lot Paris sat see sheep the"

pub const unknown_dictionary = "ERROR unknown-dictionary DICTIONARIES lists the names\n"
pub const no_dictionary = "ERROR no-dictionary choose one with USE first\n"
pub const not_reviewing = "ERROR not-reviewing send a document with REVIEW first\n"
pub const answer_expected = "ERROR answer-expected answer for the word, or FINISH\n"
pub const no_such_suggestion = "ERROR no-such-suggestion suggestions are counted from 1\n"
pub const too_large = "ERROR too-large the corrected document would be over its limit\n"
pub const learned_full = "ERROR learned-full this session has no room for the word\n"

pub const nothing_to_undo =
  "ERROR nothing-to-undo this review has no answer that can be taken back\n"

pub fn done(document: Str) -> Text { "DONE {document.size}\n{document}\n" }

fn with_files(files: [(Str, [u8])], scene: fn()) {
  scenarios.run(
    main.main,
    settings: ["--listen", "127.0.0.1:8090", "--dictionaries", "words"],
    files: files,
    scene,
  )
}

// Runs the scene on a server whose only dictionary is `en`.
pub fn with_dictionary(en: Files, scene: fn()) {
  with_files([("words/en.aff", en.aff.bytes), ("words/en.dic", en.dic.bytes)], scene)
}

// Runs the scene on a server whose `en` and `fr` have so few words that they seldom suggest any.
pub fn with_small_dictionaries(scene: fn()) {
  small_dic = "14\n{small_stems.replace(" ", "\n")}"
  with_files(
    [
      ("words/fr.aff", "".bytes),
      ("words/fr.dic", "3\nle\nchat\nécole\n".bytes),
      ("words/en.aff", small_aff.bytes),
      ("words/en.dic", small_dic.bytes),
      ("words/README", "This isn't a dictionary.".bytes),
    ],
    scene,
  )
}

// Sends bytes on the named connection, and returns what arrives within a second.
pub fn exchange(caller: Str, sent: [u8]) -> List<u8> { write_bytes(caller, sent, 1s).bytes() }

pub fn send(caller: Str, text: [u8]) -> Text { exchange(caller, text).utf8_lossy() }

// Sends text that should end the session, and returns the server's last words.
pub fn last_words(caller: Str, text: [u8]) -> Text {
  reply = write_bytes(caller, text, 1s)
  expect reply.is_closed()
  reply.bytes().utf8_lossy()
}

pub fn connect(caller: Str) { expect send(caller, "") == "READY spelling 1\n" }

// Connects, and chooses `en`.
pub fn begin(caller: Str) {
  connect(caller)
  expect send(caller, "USE en\n") == "OK\n"
}

pub fn review(caller: Str, document: [u8]) -> Text {
  send(caller, concat(["REVIEW {document.size}\n", document, "\n"]))
}

// Skips each word. Those must be the only questions, and the document must come back as it was.
pub fn expect_questions(document: Str, questions: [(Int, Str)], en: Files = sample) {
  with_dictionary(en, () => {
    begin("ann")
    var reply = review("ann", document)
    for (offset, word) in questions {
      expect reply.trim().cut(':').0 == "UNKNOWN {offset} {word}"
      reply = send("ann", "SKIP\n")
    }

    expect reply == done(document)
  })
}

// Reviews a document with the sample dictionary. Each reply has to start as it's given here.
pub fn expect_replies(document: Str, first: Str, turns: [(Str, Str)]) {
  with_dictionary(sample, () => {
    begin("ann")
    expect review("ann", document).first_bytes(first.size) == first
    for (line, reply) in turns {
      expect send("ann", "{line}\n").first_bytes(reply.size) == reply
    }
  })
}
