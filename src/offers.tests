// Compares the suggestions of generated sessions with a plain model of what's remembered. It calls
// nothing of the server's, and takes an answer back by going back to a copy of everything.
import random
import server/scenarios
import ./conversations/helpers { Files, send, with_dictionary }

// `usual` is what a new session suggests for it in lower case.
table Slip | usual: Str {
  lokc     | "lock, locks, lot"
  alot     | "lot, a lot"
  pariss   | "Paris"
}

type Style = lower | capitalized | shouted

fn Style.write(self, text: Str) -> Text {
  match self {
    :lower => text
    :capitalized => text[..1].upper_ascii() + text[1..]
    :shouted => text.upper_ascii()
  }
}

const typed_texts: List<Text> = [
  "dog", "Dog", "DOG", "locks", "a lot", "a Paris", "Paris", "paris", "zorb", "dog, dog",
]

fn passes(text: Str) -> Bool { text != "paris" and text.lower_ascii() != "zorb" }

type Place { offset: Int, slip: Slip, style: Style, settled: Text? = none }

fn Place.word(self) -> Text { @style.write(@slip.name) }

type State { places: List<Place> = [], latest: Map<Slip, Text> = Map() }

// The corrections behind the suggestions, before they take the place's capitals.
fn State.offers(self, place: Place) -> List<Text> {
  var offers = place.slip.usual.split_text(", ").map(text => "{text}")
  if @latest.get(place.slip) is some(text) and passes(place.style.write(text)) {
    offers.retain(usual => place.style.write(usual) != place.style.write(text))
    offers.insert(0, text)
  }

  offers
}

// Gives a random answer for the place at `at`, and returns its command.
fn State.answer(edit self, at: Int, edit rng: random.Rng) -> Text {
  asked = @places[at]
  offers = @offers(asked)
  number = rng.below(offers.size)
  typed = typed_texts[rng.below(typed_texts.size)]
  lowered = typed.lower_ascii()
  (command, text, follows_style) = match rng.below(6) {
    0 => ("SKIP", "{asked.slip.name}", true)
    1 => ("EXACT {typed}", typed, false)
    2..=3 => {
      @latest[asked.slip] = offers[number]
      ("PICK {number + 1}", offers[number], true)
    }
    else => {
      if not typed.has(',') {
        @latest[asked.slip] = if asked.style.write(lowered) == typed { lowered } else { typed }
      }

      ("REPLACE {typed}", typed, typed == lowered)
    }
  }

  is_for_all = rng.below(5) == 0
  for i in at..if is_for_all { @places.size } else { at + 1 } {
    edit place = @places[i]
    if place.slip == asked.slip and place.settled is none {
      place.settled = if follows_style { place.style.write(text) } else { text }
      if command.starts_with("PICK") and not passes(place.style.write(text)) {
        place.settled = none
      }
    }
  }

  if is_for_all { "ALL {command}" } else { command }
}

type Script { sent: Text = "USE en\n", expected: Text = "READY spelling 1\nOK\n" }

fn Script.add_review(edit self, edit state: State, edit rng: random.Rng) {
  var document = "", past = List<State>()
  state.places.clear()
  for _ in 0..15 {
    (slip, style) = (Slip.all[rng.below(3)], Style.all[rng.below(3)])
    state.places.push(Place { offset: document.size, slip, style })
    document.add("{style.write(slip.name)} ")
  }

  @sent.add("REVIEW {document.size}\n{document}\n")
  while state.places.find_where(place => place.settled is none) is some(at) {
    asked = state.places[at]
    shown = state.offers(asked).map(text => asked.style.write(text))
    @expected.add("UNKNOWN {asked.offset} {asked.word()}: {shown.join(", ")}\n")
    if rng.below(30) == 0 {
      @sent.add("FINISH\n")
      break
    }

    if rng.below(5) < 2 and past.pop() is some(earlier) {
      @sent.add("UNDO\n")
      state = earlier
    } else {
      past.push(state)
      @sent.add("{state.answer(at, edit rng)}\n")
    }
  }

  corrected = state.places.map(place => "{place.settled else place.word()} ").join("")
  @expected.add("DONE {corrected.size}\n{corrected}\n")
}

test "a session's suggestions agree with the model" (seed: u64) with scenarios {
  var rng = random.new(seed), script = Script {}, state = State {}
  for _ in 0..3 { script.add_review(edit state, edit rng) }
  with_dictionary(Files { dic: "6\na\ndog\nlock\nlocks\nlot\nParis" }, () => {
    expect send("ann", script.sent) == script.expected
  })
}
