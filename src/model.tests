// Compares generated sessions with a plain model. The documents are put together from pieces whose
// meaning is known, so the model needs no scanner and calls nothing of the server's.
import random
import server/scenarios
import ./conversations/helpers { Files, exchange, nothing_to_undo, with_dictionary }

type Meaning = fine | doubtful(key: Text, suggestion: Text?, typed: Text)

type Piece =
  | stem
  | affixed
  | wrong_affix
  | lower_typo
  | capitalized_typo
  | shouted_typo
  | accented
  | proper_name
  | lower_name
  | joined
  | lower_joined
  | shouted_joined
  | url
  | mail
  | inline_code
  | fenced_code
  | not_utf8

// `typed` is what "REPLACE dog" should put in the piece's place. "dog" isn't in the dictionary, so
// it's never offered again. offers.tests models the corrections that are.
fn Piece.describe(self) -> (List<u8>, Meaning) {
  match self {
    :stem => ("Sheep", :fine)
    :affixed => ("unlocks", :fine)
    :wrong_affix => ("sheeps", :doubtful("sheeps", "sheep", "dog"))
    :lower_typo => ("lokc", :doubtful("lokc", "lock", "dog"))
    :capitalized_typo => ("Lokc", :doubtful("lokc", "Lock", "Dog"))
    :shouted_typo => ("LOKC", :doubtful("lokc", "LOCK", "DOG"))
    :accented => ("Éé’é", :doubtful("éé’é", none, "Dog"))
    :proper_name => ("Paris", :fine)
    :lower_name => ("paris", :doubtful("paris", "Paris", "dog"))
    :joined => ("inParis", :doubtful("inparis", "in Paris", "dog"))
    :lower_joined => ("inparis", :doubtful("inparis", none, "dog"))
    :shouted_joined => ("INPARIS", :doubtful("inparis", "IN PARIS", "DOG"))
    :url => ("<http://lokc/sheeps>", :fine)
    :mail => ("lokc@sheeps.org", :fine)
    :inline_code => ("`lokc sheeps`", :fine)
    :fenced_code => ("\n```\nlokc\n\nsheeps\n```\n", :fine)
    :not_utf8 => (concat(["lokc", [u8(0xff), 0]]), :fine)
  }
}

table Gap   | text: Str {
  space     | " "
  comma     | ",\t"
  line      | ".\r\n"
  paragraph | "\n\n"
  dash      | " — "
}

type Action = pick | replace | exact | skip | undo | learn | finish

// A review's nth step gives the document's nth piece, and the caller's nth answer.
type Step { piece: Piece, gap: Gap, action: Action, is_for_all: Bool }

// Everything that the caller sends, and everything but the suggestions that it should be told.
type Script { sent: List<u8> = [], expected: List<u8> = [], learned: List<Text> = [] }

// A piece in its document. `settled` is what an answer has put there.
type Place {
  offset: Int,
  original: List<u8>,
  meaning: Meaning,
  gap: Gap,
  settled: List<u8>? = none,
}

fn Place.outcome(self, action: Action, learned: [Text]) -> List<u8>? {
  :doubtful(_, suggestion, typed) = @meaning else return none
  match action {
    // Only then does it pass.
    :pick if @original == "inparis" and learned.has("paris") => "in paris"
    :pick => copy (try suggestion).bytes
    :replace => copy typed.bytes
    :exact => copy "`é".bytes
    else => @original
  }
}

fn Place.open_key(self, learned: [Text]) -> Text? {
  :doubtful(key, _, _) = @meaning else return none
  if @settled is none and not learned.has(key) { key } else { none }
}

table command(action: Action) -> Str {
  :pick    => "PICK 1"
  :replace => "REPLACE dog"
  :exact   => "EXACT `é"
  :skip    => "SKIP"
  :undo    => "UNDO"
  :learn   => "LEARN"
  :finish  => "FINISH"
}

fn Script.add_review(edit self, steps: [Step]) {
  var document = List<u8>(), places = List<Place>()
  for step in steps {
    (original, meaning) = step.piece.describe()
    places.push(Place { offset: document.size, original, meaning, gap: step.gap })
    document.extend(concat([original, step.gap.text]))
  }

  var past = List<List<Place>>(), answers = "", turn = 0
  while places.find_where(place => place.open_key(@learned) is not none) is some(at) {
    asked = places[at]
    key = asked.open_key(@learned) else panic("it's open")
    @expected.extend(concat(["UNKNOWN {asked.offset} ", asked.original, "\n"]))
    while past.is_empty() and steps.get(turn)?.action is some(:undo) {
      answers.add("UNDO\n")
      @expected.extend(nothing_to_undo)
      turn += 1
    }

    var action = steps.get(turn)?.action else Action.replace
    is_for_all = steps.get(turn)?.is_for_all else false
    turn += 1
    if asked.outcome(action, @learned) is none { action = :skip }
    match action {
      :pick | :replace | :exact | :skip => {
        if is_for_all { answers.add("ALL ") }
        past.push(places)
        for i in at..if is_for_all { places.size } else { at + 1 } {
          if places[i].open_key(@learned) == key {
            places[i].settled = places[i].outcome(action, @learned)
          }
        }
      }
      :undo => places = past.pop() else panic("that one was refused")
      :learn => {
        @learned.push(key)
        past.clear()
      }
      :finish => {}
    }

    answers.add("{command(action)}\n")
    if action is :finish { break }
  }

  corrected = places.flat_map(place => concat([place.settled else place.original, place.gap.text]))
  @sent.extend(concat(["REVIEW {document.size}\n", document, "\n", answers]))
  @expected.extend(concat(["DONE {corrected.size}\n", corrected, "\n"]))
}

fn without_suggestions(received: [u8]) -> List<u8> {
  received.split('\n')
    .map(line => if line.starts_with("UNKNOWN ") { line.cut(':').0 } else { line })
    .join("\n")
}

fn expect_agreement(first: [Step], second: [Step]) {
  var script = Script { sent: "USE en\n", expected: "READY spelling 1\nOK\n" }
  script.add_review(first)
  script.add_review(second)
  en = Files {
    aff: "PFX U Y 1\nPFX U 0 un\nSFX S Y 1\nSFX S 0 s",
    dic: "4\nlock/US\nsheep\nin\nParis",
  }

  with_dictionary(en, () => {
    expect without_suggestions(exchange("ann", script.sent)) == script.expected
  })
}

test "a session agrees with the model" (first: List<Step>, second: List<Step>) with scenarios {
  expect_agreement(first, second)
}

// Most generated reviews are short, or soon finished. These repeat words, and undo several answers.
fn long_review(edit rng: random.Rng) -> List<Step> {
  List.filled_by(60, _ => Step {
    piece: Piece.all[rng.below(Piece.all.size)],
    gap: Gap.all[rng.below(Gap.all.size)],
    action: match rng.below(40) {
      0 => :finish
      1..=2 => :learn
      3..=19 => :undo
      else => [Action.pick, :replace, :exact, :skip][rng.below(4)]
    },
    is_for_all: rng.below(2) == 0,
  })
}

test "a long session agrees with the model" (seed: u64) with scenarios {
  var rng = random.new(seed)
  first = long_review(edit rng)
  expect_agreement(first, long_review(edit rng))
}
