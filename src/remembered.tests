import unicode

// A session's corrections, and one review's history of them.
type Session { remembered: Remembered = Remembered.new(), history: History = History.new() }

fn Session.get(self, word: Str) -> Source? { @remembered.get(word) }

fn Session.put(edit self, word: Str, source: Source) {
  @history.push(@remembered.put(word, source))
}

fn Session.undo(edit self) {
  if @history.pop() is some(change) { @remembered.undo(change) }
}

test "a word has its latest correction, however it's written" {
  var session = Session {}
  session.put("Zé’s", :listed("cat"))
  session.put("ze\u{301}'s", :listed("dog"))
  expect session.get("Z\u{ad}É'S") == :listed("dog")
  expect session.get("zé") is none
}

test "each answer is taken back by itself, even one that changed nothing" {
  var session = Session {}
  session.put("zq", :split("Z"))
  session.put("zq", :listed("dog"))
  session.put("zq", :listed("dog"))
  session.undo()
  expect session.get("zq") == :listed("dog")
  session.undo()
  expect session.get("zq") == :split("Z")
  session.undo()
  expect session.get("zq") is none
}

test "an earlier review's answer isn't taken back" {
  var session = Session {}
  session.put("zq", :listed("cat"))
  session.history = History.new()
  session.history.push(none)
  session.undo()
  expect session.get("zq") == :listed("cat")
}

test "no word is added after 10,000, until one is taken back" {
  var session = Session {}
  for n in 0..=10_000 { session.put("w{n}", :listed("cat")) }
  session.put("w0", :listed("dog"))
  expect session.get("w0") == :listed("dog") and session.get("w9999") == :listed("cat")
  expect session.get("w10000") is none
  for _ in 0..3 { session.undo() }
  session.put("w10000", :listed("fox"))
  expect session.get("w9999") is none and session.get("w10000") == :listed("fox")
}

test "a spelling of over 128 bytes adds no word, but changes one that's there" {
  var session = Session {}
  (short, long) = ("é".repeat(64), List.filled(64, "e\u{301}").join("\u{ad}"))
  session.put(long, :listed("cat"))
  expect session.get(short) is none
  session.put(short, :listed("dog"))
  expect session.get(short) == :listed("dog")
  session.put(long, :listed("fox"))
  expect session.get(short) == :listed("fox")
}

test "each character adds as much to a key as max_spelling_size assumes" {
  for code in 0..0x30000 {
    c = Char.of(u32(code)) else continue
    if c == '\u{ad}' { continue }
    expect 1 <= unicode.nfd(learned.key_of("{c}")).char_count() <= 2 * c.utf8_size()
  }
}
