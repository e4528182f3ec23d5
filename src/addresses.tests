fn left_of(document: Str) -> Text {
  var text = copy document.bytes
  blank_out(edit text, document)
  text.utf8_lossy().words().list().join(" ")
}

test "an address is left out" {
  address = each(
    "https://exampel.com/a_(b),c;d?e=f&g[]=h#top",
    "https://exampel.org/wiki/Bose–Einstien·x",
    "http://[::1]:80/pth",
    "WWW.Exampel.Org/a,b",
    "exampel.com/pth",
    "EXAMPEL.COM",
    "bücher.de",
    "Ann.O'Neil+tag@exampel.org",
    "mailto:ann@exampel.org",
    "@handel",
    "urn:isbn:abc",
    "fe80::abcd",
    "/usr/shar",
    "~/bni",
    "../srcs",
    "C:\\Usres\\Ann",
    "notse.txt",
    "~/.bashcr",
    "/_srcs",
    "~/__pycahce__",
    "C:/Usres",
    "git+https://exampel.org/a...b",
    "exampel.com/a_(b),c",
  )

  expect left_of("see {address} now") == "see now"
  expect left_of("see\u{a0}{address}\u{a0}now") == "see\u{a0} \u{a0}now"
  expect left_of("<{address}>") == "< >"
  expect left_of("see—{address}—now") == "see— —now"
}

test "a link's label is prose, and its target isn't" {
  expect left_of("[the label](docs/setpu) now") == "[the label]( ) now"
  expect left_of("[the label](http://a.b/c) now") == "[the label]( ) now"
  expect left_of("[label]: docs/setpu\n[^1]: a note") == "[label]: [^1]: a note"
  expect left_of("[label](<not\nclosed> now") == "[label](<not closed> now"
}

test "ordinary punctuation doesn't make an address" {
  text =
    each("the end.", "end.Next", "and/or", "wait...what", "...so", "note: this", "a @ b", "a--b")
  expect left_of(text) == text
}

test "nor does a slash after a word's closing marks, or a missing space in another script" {
  text = each("**yes**/no", "“yes”/no", "C++/Java", "Mr./Mrs.", "pre-/post", "конец.Дальше")
  expect left_of(text) == text
}

test "an address doesn't take the word next to it" {
  expect left_of("|http://a.b|teh|") == "| |teh|"
  expect left_of("(http://a.b)teh") == "( )teh"
  expect left_of("teh:http://a.b") == "teh:"
  expect left_of("teh--a.org--teh") == "teh- --teh"
}

test "a link's target may have blanks before it" {
  expect left_of("[label]( docs/setpu ) now") == "[label]( ) now"
  expect left_of("[label]:{each("   ", "\t", "\n  ")}docs/setpu\nnow") == "[label]: now"
}

test "a target that's given apart from its link may be an anchor, or be in angle brackets" {
  expect left_of("[label]: {each("#setpu", "<my notse>")} \"title\"") == "[label]: \"title\""
}

test "a sentence after a label and a colon isn't a link's target" {
  text = each("[^1]: either/or, he said", "[Ann]: yes/no is fine")
  expect left_of(text) == text
}

test "a number, a time or a price doesn't make an address of the words that it's joined to" {
  text = each("2.5-yaer-old", "10:30-ish", "$9.99/mnoth", "10 €/mnoth", "90°/secnod")
  expect left_of(text) == text
}

test "an abbreviation doesn't take the word after its hyphen" {
  expect left_of("U.S.-basde") == ".-basde"
}

test "a URL ends at any bracket that it didn't open" {
  expect left_of("\{http://a.b}teh") == "\{ }teh"
  expect left_of("（http://a.b）teh") == "（ ）teh"
}
