import unicode

test "a word has its latest correction, however it's written" {
  var remembered = Remembered.new()
  remembered.put(0, "Zé’s", :listed("cat"))
  remembered.put(9, "ze\u{301}'s", :listed("dog"))
  expect remembered.get("Z\u{ad}É'S") == :listed("dog")
  expect remembered.get("zé") is none
}

test "each answer is taken back by itself, even one that changed nothing" {
  var remembered = Remembered.new()
  remembered.put(0, "zq", :split("Z"))
  remembered.put(3, "zq", :listed("dog"))
  remembered.put(6, "zq", :listed("dog"))
  remembered.undo(6)
  expect remembered.get("zq") == :listed("dog")
  remembered.undo(3)
  expect remembered.get("zq") == :split("Z")
  remembered.undo(0)
  expect remembered.get("zq") is none
}

test "an earlier review's answer at the same offset isn't taken back" {
  var remembered = Remembered.new()
  remembered.put(0, "zq", :listed("cat"))
  remembered.make_final()
  remembered.undo(0)
  expect remembered.get("zq") == :listed("cat")
}

test "no word is added after 10,000, until one is taken back" {
  var remembered = Remembered.new()
  for n in 0..=10_000 { remembered.put(n, "w{n}", :listed("cat")) }
  remembered.put(10_001, "w0", :listed("dog"))
  expect remembered.get("w0") == :listed("dog") and remembered.get("w9999") == :listed("cat")
  expect remembered.get("w10000") is none
  for n in reverse 9999..=10_001 { remembered.undo(n) }
  remembered.put(10_000, "w10000", :listed("fox"))
  expect remembered.get("w9999") is none and remembered.get("w10000") == :listed("fox")
}

test "a spelling of over 128 bytes adds no word, but changes one that's there" {
  var remembered = Remembered.new()
  (short, long) = ("é".repeat(64), List.filled(64, "e\u{301}").join("\u{ad}"))
  remembered.put(0, long, :listed("cat"))
  expect remembered.get(short) is none
  remembered.put(1000, short, :listed("dog"))
  expect remembered.get(short) == :listed("dog")
  remembered.put(2000, long, :listed("fox"))
  expect remembered.get(short) == :listed("fox")
}

test "each character adds as much to a key as max_spelling_size assumes" {
  for code in 0..0x30000 {
    c = Char.of(u32(code)) else continue
    if c == '\u{ad}' { continue }
    expect 1 <= unicode.nfd(learned.key_of("{c}")).char_count() <= 2 * c.utf8_size()
  }
}
