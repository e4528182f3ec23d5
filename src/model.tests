// Compares generated sessions with a plain model. The documents are put together from pieces whose
// meaning is known, so the model needs no scanner and calls nothing of the server's.
import server/scenarios { write_bytes }
import ./main

type Meaning = fine | doubtful(key: Text, suggestion: Text?, typed: Text)

type Piece =
  | stem
  | affixed
  | wrong_affix
  | lower_typo
  | capitalized_typo
  | shouted_typo
  | accented
  | url
  | mail
  | inline_code
  | fenced_code
  | not_utf8

// `typed` is what "REPLACE dog" should put in the piece's place.
fn Piece.describe(self) -> (List<u8>, Meaning) {
  match self {
    :stem => ("Sheep", :fine)
    :affixed => ("unlocks", :fine)
    :wrong_affix => ("sheeps", :doubtful("sheeps", "sheep", "dog"))
    :lower_typo => ("lokc", :doubtful("lokc", "lock", "dog"))
    :capitalized_typo => ("Lokc", :doubtful("lokc", "Lock", "Dog"))
    :shouted_typo => ("LOKC", :doubtful("lokc", "LOCK", "DOG"))
    :accented => ("Éé’é", :doubtful("éé’é", none, "Dog"))
    :url => ("<http://lokc/sheeps>", :fine)
    :mail => ("lokc@sheeps.org", :fine)
    :inline_code => ("`lokc sheeps`", :fine)
    :fenced_code => ("\n```\nlokc\n\nsheeps\n```\n", :fine)
    :not_utf8 => (concat(["lokc", [u8(0xff), 0]]), :fine)
  }
}

table Gap   | text: Str {
  space     | " "
  comma     | ",\t"
  line      | ".\r\n"
  paragraph | "\n\n"
  dash      | " — "
}

type Action = pick | replace | exact | skip | learn | finish
type Step { piece: Piece, gap: Gap, action: Action }

// Everything that the caller sends, and everything but the suggestions that it should be told.
type Script { sent: List<u8> = [], expected: List<u8> = [], learned: List<Text> = [] }

fn Script.add_review(edit self, steps: [Step]) {
  var document = List<u8>(), corrected = List<u8>(), answers = "", is_finished = false
  for step in steps {
    (original, meaning) = step.piece.describe()
    var text = copy original
    if meaning is :doubtful(key, suggestion, typed) and not is_finished and not @learned.has(key) {
      @expected.extend(concat(["UNKNOWN {document.size} ", original, "\n"]))
      (answer, replacement): (Str, Text?) = match step.action {
        :pick if suggestion is not none => ("PICK 1", suggestion)
        :replace => ("REPLACE dog", typed)
        :exact => ("EXACT `é", "`é")
        :pick | :skip => ("SKIP", none)
        :learn => ("LEARN", none)
        :finish => ("FINISH", none)
      }

      answers.add("{answer}\n")
      if replacement is some(new) { text = copy new.bytes }
      if step.action is :learn { @learned.push(key) }
      is_finished = step.action is :finish
    }

    document.extend(concat([original, step.gap.text]))
    corrected.extend(concat([text, step.gap.text]))
  }

  @sent.extend(concat(["REVIEW {document.size}\n", document, "\n", answers]))
  @expected.extend(concat(["DONE {corrected.size}\n", corrected, "\n"]))
}

fn without_suggestions(received: [u8]) -> List<u8> {
  received.split('\n')
    .map(line => if line.starts_with("UNKNOWN ") { line.cut(':').0 } else { line })
    .join("\n")
}

test "a session agrees with the model" (first: List<Step>, second: List<Step>) with scenarios {
  var script = Script { sent: "USE en\n", expected: "READY spelling 1\nOK\n" }
  script.add_review(first)
  script.add_review(second)
  scenarios.run(
    main.main,
    settings: ["--listen", "127.0.0.1:8090", "--dictionaries", "words"],
    files: [
      ("words/en.aff", "PFX U Y 1\nPFX U 0 un\nSFX S Y 1\nSFX S 0 s".bytes),
      ("words/en.dic", "2\nlock/US\nsheep".bytes),
    ],
    scene: () => {
      expect without_suggestions(write_bytes("ann", script.sent, 1s).bytes()) == script.expected
    },
  )
}
