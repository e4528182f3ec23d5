// Tries the built server over real sockets, with a dictionary of real size, the largest documents
// and many callers. It's given the program's path in PROGRAM, and a free port in PORT.
import exec
import io
import net
import random
import settings
import tasks
import unicode
import server/listener { Connection }
import ./characters
import ./shapes { max_document_size, room }

// Makes 60,000 stems and about 360,000 words. Only "cat" has a c in it.
fn write_dictionary() {
  var rng = random.new(1), dic = "60000\ncat/S\n"
  letters = "aaabdeeeefghiiklmnnooprrssttuvwy"
  for _ in 0..60_000 {
    for _ in 0..5 + rng.below(6) { dic.push_char(Char(letters[rng.below(letters.size)])) }
    dic.add("/SU\n")
  }

  io.make_folders("words")
  io.save("words/en.aff", "PFX U Y 1\nPFX U 0 un\nSFX S Y 2\nSFX S 0 s\nSFX S 0 ing\n")
  io.save("words/en.dic", dic)
  io.save("words/tiny.aff", "")
  io.save("words/tiny.dic", "2\ncat\ncats\n")
}

fn read_line(edit caller: Connection) -> Text { caller.read_line(8 << 20).utf8_lossy() }

fn expect_line(edit caller: Connection, start: Str) {
  line = read_line(edit caller)
  if not line.starts_with(start) {
    panic("expected {start.first_bytes(80)}, got {line.first_bytes(80)}")
  }
}

fn expect_document(edit caller: Connection, document: [u8]) {
  expect_line(edit caller, "DONE {document.size}")
  if caller.read_exact(document.size + 1) != concat([document, "\n"]) { panic("wrong document") }
}

// A reply should take about a second at most. The rest is room for a slow or busy machine.
fn expect_quick_reply(edit caller: Connection, command: Str, start: Str) {
  started = Clock.monotonic()
  caller.send("{command}\n")
  expect_line(edit caller, start)
  if Clock.monotonic() - started > 5s { panic("the reply to {command.first_bytes(20)} was slow") }
}

fn send_document(edit caller: Connection, document: [u8]) {
  caller.send(concat(["REVIEW {document.size}\n", document, "\n"]))
}

// Prints how long the session took, unless it has no name.
fn with_session(port: net.Port, name: Str, work: fn(edit Connection) fails listener.EndReason) {
  started = Clock.monotonic()
  socket = net.connect("127.0.0.1", port)
  var caller = listener.wrap_outgoing(socket.id(), 60s)
  caller.send("USE en\n")
  expect_line(edit caller, "READY")
  expect_line(edit caller, "OK")
  work(edit caller)
  if not name.is_empty() { Console.print("{name}: {Clock.monotonic() - started}") }
}

// The largest document that is `filler` over and over, and then one typo.
fn largest_document(edit caller: Connection, filler: Str) {
  body = filler.repeat(room / filler.size) + " ".repeat(room % filler.size)
  command = "REVIEW {max_document_size}\n{body}\n\nCtas"
  expect_quick_reply(edit caller, command, "UNKNOWN {max_document_size - 4} Ctas: Cats")
  caller.send("PICK 1\n")
  expect_document(edit caller, "{body}\n\nCats")
}

// Normalizing it has to sort two million accents.
fn word_of_accents() -> Text { "c" + "\u{301}\u{323}".repeat((1 << 20) - 1) }

fn largest_word(edit caller: Connection, word: Str) {
  send_document(edit caller, word)
  expect_line(edit caller, "UNKNOWN 0 {word}")
  caller.send("LEARN\nSKIP\n")
  expect_line(edit caller, "ERROR learned-full")
  expect_document(edit caller, word)
}

// A session that has learned a word also looks each unknown word up among its own.
fn largest_word_after_learning(edit caller: Connection, word: Str) {
  teach(edit caller, "cc")
  largest_word(edit caller, word)
}

fn is_accent(c: Char) -> Bool { unicode.category(c) is :nonspacing_mark | :spacing_mark }

// How many accents an accent is made of, or 0 for a letter.
fn accents_in(text: Str) -> Int {
  if text.chars.all(c => is_accent(c)) { unicode.nfd(text).char_count() } else { 0 }
}

// Returns the letter or accent of Unicode that has the most of `measure` for each of its bytes.
fn most_swollen(measure: fn(Str) -> Int) -> Text {
  parts = characters.all().filter(c => unicode.is_letter(c) or is_accent(c)).map(c => "{c}")
  parts.max_by(part => F64(measure(part)) / F64(part.size)) else panic("there are letters")
}

// Each replacement adds 4,000 bytes, so the 2,097th would take the document past 8 MiB.
fn largest_correction(edit caller: Connection) {
  long = "x".repeat(4001)
  send_document(edit caller, "c ".repeat(2100))
  for _ in 0..2097 {
    expect_line(edit caller, "UNKNOWN")
    caller.send("EXACT {long}\n")
  }

  expect_line(edit caller, "ERROR too-large")
  caller.send("FINISH\n")
  expect_document(edit caller, "{long} ".repeat(2096) + "c ".repeat(4))
}

fn long_way_back(edit caller: Connection) {
  document = "c ".repeat(2001)
  send_document(edit caller, document)
  expect_line(edit caller, "UNKNOWN 0 c")
  for n in 1..=2000 {
    expect_quick_reply(edit caller, "EXACT cat", "UNKNOWN {2 * n} c")
  }

  for n in reverse 0..2000 { expect_quick_reply(edit caller, "UNDO", "UNKNOWN {2 * n} c") }
  caller.send("UNDO\nFINISH\n")
  expect_line(edit caller, "ERROR nothing-to-undo")
  expect_document(edit caller, document)
}

// Fills the quota with 2,048 words that all look alike, which is the most work for suggestions.
fn most_learned(edit caller: Connection) {
  taught = List.filled_by(2049, n => n.to_radix(2, 128).replace("0", "c").replace("1", "d"))
  send_document(edit caller, taught.join(" "))
  for _ in taught {
    expect_line(edit caller, "UNKNOWN")
    caller.send("LEARN\n")
  }

  expect_line(edit caller, "ERROR learned-full")
  caller.send("SKIP\n")
  expect_document(edit caller, taught.join(" "))
  send_document(edit caller, taught[..2048].join(" "))
  expect_document(edit caller, taught[..2048].join(" "))
}

// Fills the session's memory with the longest words and corrections, and then frees one place.
fn most_remembered(edit caller: Connection) {
  slips = List.filled_by(10_002, n => n.to_radix(2, 128).replace("0", "c").replace("1", "d"))
  phrase = "{"cat ".repeat(31)}cats"
  expect_quick_reply(edit caller, "USE tiny", "OK")  // Searching en so often takes ten seconds.
  send_document(edit caller, slips.join(" "))
  expect_line(edit caller, "UNKNOWN 0 ")
  for _ in 0..10_000 {
    expect_quick_reply(edit caller, "REPLACE {phrase}", "UNKNOWN")
  }

  for answer in ["UNDO", "EXACT {phrase}", "REPLACE {phrase}"] {
    expect_quick_reply(edit caller, answer, "UNKNOWN")
  }

  caller.send("REPLACE {phrase}\n")
  expect_document(edit caller, List.filled(slips.size, phrase).join(" "))
  for (n, offer) in [(0, ": {phrase}"), (9999, ""), (10_000, ": {phrase}"), (10_001, "")] {
    send_document(edit caller, slips[n])
    if read_line(edit caller) != "UNKNOWN 0 {slips[n]}{offer}" { panic("wrong offer for word {n}") }
    caller.send("SKIP\n")
    expect_document(edit caller, slips[n])
  }
}

// A session that remembers a correction also looks each unknown word up among those.
fn largest_word_after_correcting(edit caller: Connection) {
  send_document(edit caller, "cc {word_of_accents()}")
  expect_line(edit caller, "UNKNOWN 0 cc")
  expect_quick_reply(edit caller, "REPLACE cat", "UNKNOWN 3 c")
  expect_quick_reply(edit caller, "ALL REPLACE cat", "DONE 7")
}

// `body` is one unknown word over and over, and `picked` is what its first suggestion makes of
// that.
fn most_repeated(edit caller: Connection, body: Str, picked: Str) {
  send_document(edit caller, "{body}Ctas")
  expect_line(edit caller, "UNKNOWN 0 ")
  expect_quick_reply(edit caller, "ALL REPLACE {"é".repeat(2000)}", "ERROR too-large")
  for answer in ["ALL SKIP", "ALL EXACT ", "ALL REPLACE é"] {
    expect_quick_reply(edit caller, answer, "UNKNOWN {body.size} Ctas")
    expect_quick_reply(edit caller, "UNDO", "UNKNOWN 0 ")
  }

  expect_quick_reply(edit caller, "ALL PICK 1", "UNKNOWN {body.size} Ctas")
  caller.send("ALL PICK 1\n")
  expect_document(edit caller, "{picked}Cats")
}

fn teach(edit caller: Connection, word: Str) {
  send_document(edit caller, word)
  expect_line(edit caller, "UNKNOWN 0 {word}")
  caller.send("LEARN\n")
  expect_document(edit caller, word)
}

fn most_occurrences(edit caller: Connection) {
  count = (max_document_size - 4) / 2
  teach(edit caller, "z")
  most_repeated(edit caller, "c ".repeat(count), "z ".repeat(count))
}

// Two learned words that have run together, with different capitals each time.
fn most_spellings(edit caller: Connection) {
  halves = List.filled_by(512, n => n.to_radix(2, 9).replace("0", "ж").replace("1", "Ж"))
  phrases = List.filled_by((max_document_size - 4) / 37, n => "{halves[n / 512]} {halves[n % 512]}")
  body = phrases.map(phrase => phrase.replace(" ", "")).join(" ")
  teach(edit caller, halves[0])
  most_repeated(edit caller, "{body} ", "{phrases.join(" ")} ")
}

fn short_review(edit caller: Connection, number: Int) {
  send_document(edit caller, "{number} ctas ".repeat(10))
  for _ in 0..10 {
    expect_line(edit caller, "UNKNOWN")
    caller.send("PICK 1\n")
  }

  expect_document(edit caller, "{number} cats ".repeat(10))
}

fn try_largest_documents(port: net.Port) {
  for shape in shapes.all() {
    with_session(
      port,
      "4 MiB of {shape.name}",
      caller => largest_document(edit caller, shape.filler),
    )
  }
}

// Each of these is one word of 4 MiB, which mustn't run its session out of time or memory.
fn try_largest_words(port: net.Port) {
  with_session(port, "a word of letters", caller => {
    largest_word(edit caller, "c".repeat(max_document_size))
  })

  with_session(port, "a word of accents", caller => largest_word(edit caller, word_of_accents()))
  with_session(
    port,
    "a word too long to remember",
    caller => largest_word_after_correcting(edit caller),
  )
  for (how, part) in [
    ("is composed", most_swollen(text => unicode.nfc(text).size)),
    ("is taken apart", most_swollen(text => unicode.nfd(text).char_count())),
    ("is put in capitals", most_swollen(text => unicode.upper(text).size)),
    ("has its accents taken apart", most_swollen(text => accents_in(text))),
  ] {
    word = "C" + part.repeat((max_document_size - 1) / part.size)
    with_session(port, "a word that grows as it {how}", caller => {
      largest_word_after_learning(edit caller, word)
    })
  }
}

fn try_limits(port: net.Port) {
  with_session(port, "the largest correction", caller => largest_correction(edit caller))
  with_session(port, "the most learned", caller => most_learned(edit caller))
  with_session(port, "the most remembered", caller => most_remembered(edit caller))
  with_session(port, "the most occurrences", caller => most_occurrences(edit caller))
  with_session(port, "the most spellings", caller => most_spellings(edit caller))
  with_session(port, "a long way back", caller => long_way_back(edit caller))
}

fn try_many_callers(port: net.Port) {
  _ = tasks.map_index(50, n => with_session(port, "", caller => short_review(edit caller, n)))
}

fn main() {
  program = Env.get("PROGRAM") else panic("PROGRAM isn't set")
  port = settings.port("PORT") else panic("PORT isn't set")
  write_dictionary()
  command = exec.any_program(program, ["--listen", "127.0.0.1:{port}", "--dictionaries", "words"])
  :started(server) = exec.start(command, exec.Start { output: :pipe, error: :inherit })
    else panic("the server didn't start")
  if Exec.stream(server, :output)?.next() is none { panic("the server didn't start") }

  try_largest_documents(port)
  try_largest_words(port)
  try_limits(port)
  try_many_callers(port)
  if exec.stop(server, :term, 10s) is not :exited(0) { panic("the server didn't stop cleanly") }
}
