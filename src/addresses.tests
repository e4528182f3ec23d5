fn left_of(document: Str) -> Text {
  var text = copy document.bytes
  blank_out(edit text)
  text.utf8_lossy().words().list().join(" ")
}

test "an address is left out" {
  address = each(
    "https://exampel.com/a_(b),c;d?e=f&g[]=h#top",
    "https://exampel.org/wiki/Bose–Einstien·x",
    "http://[::1]:80/pth",
    "WWW.Exampel.Org/a,b",
    "exampel.com/pth",
    "EXAMPEL.COM",
    "bücher.de",
    "Ann.O'Neil+tag@exampel.org",
    "mailto:ann@exampel.org",
    "@handel",
    "urn:isbn:abc",
    "fe80::abcd",
    "/usr/shar",
    "~/bni",
    "../srcs",
    "C:\\Usres\\Ann",
    "notse.txt",
  )

  expect left_of("see {address} now") == "see now"
  expect left_of("see\u{a0}{address}\u{a0}now") == "see\u{a0} \u{a0}now"
  expect left_of("<{address}>") == "< >"
  expect left_of("see—{address}—now") == "see— —now"
}

test "a link's label is prose, and its target isn't" {
  expect left_of("[the label](docs/setpu) now") == "[the label]( ) now"
  expect left_of("[the label](http://a.b/c) now") == "[the label]( now"
}

test "ordinary punctuation doesn't make an address" {
  text =
    each("the end.", "end.Next", "and/or", "wait...what", "...so", "note: this", "a @ b", "a--b")
  expect left_of(text) == text
}
