import ./hunspell
import ./learned { Learned }

const aff = """
  NOSUGGEST !
  PFX U Y 1
  PFX U 0 un .
  SFX S Y 2
  SFX S y ies [^aeiou]y
  SFX S 0 s [^y]
  """

fn suggested(stems: Str, word: Str, taught_words: [Str] = [], latest: Source? = none) -> Text {
  dictionary = hunspell.parse(aff, "0\n{stems.replace(" ", "\n")}")
  var taught = Learned.new()
  for known in taught_words { expect taught.add(known) }
  corrections(Checker { dictionary, taught }, word, latest).map(shown => shown.text).join(", ")
}

test "suggestions have the affixes that their stems allow, and no others" {
  expect suggested("city/S", "citys") == "city, cities"
  expect suggested("lock/US", "unlokcs") == "unlocks, unlock"
  expect suggested("lock/S", "unlokcs") == ""
}

test "the likeliest comes first" {
  expect suggested("Ted beh tea the", "teh") == "the, tea, beh, Ted"
  expect suggested("pairs Paris parish", "paris") == "Paris, pairs, parish"
  expect suggested("a lot allot aloe slow", "alot") == "allot, lot, aloe, a lot, slow"
}

test "suggestions follow the word's capitals, and none is repeated" {
  expect suggested("the", "Teh") == "The"
  expect suggested("a lot", "ALOT") == "LOT, A LOT"
  expect suggested("polish Polish", "Polsih") == "Polish"
  expect suggested("iPhone", "Iphone") == "iPhone"
  expect suggested("doesn't", "dosen’t") == "doesn’t"
}

test "a learned word is suggested too" {
  expect suggested("the", "zorblx", ["zorblax"]) == "zorblax"
}

test "a stem that is marked NOSUGGEST never is, in any form" {
  expect suggested("darn/S! barn", "Darnn") == "Barn"
  expect suggested("darn/S! it", "darnsit") == ""
}

expect suggested("ba ca da fa ga ha ja ka la ma", "xa") == "ba, ca, da, fa, ga, ha, ja, ka"
expect suggested("a".repeat(200), "a".repeat(201)) == ""

test "a name after an apostrophe doesn't cost a sentence its first capital" {
  expect suggested("l'Europe", "L'Eurpoe") == "L'Europe"
  expect hunspell.parse("PFX L Y 1\nPFX L 0 l'", "1\nEurope/L").accepts("L'Europe")
}

// What `other` becomes, when `suggestion` is picked for `word`.
fn carried(stems: Str, word: Str, suggestion: Text, other: Str) -> Text? {
  dictionary = hunspell.parse(aff, "0\n{stems.replace(" ", "\n")}")
  var taught = Learned.new()
  expect taught.add("Zorblax")
  checker = Checker { dictionary, taught }
  offered = corrections(checker, word)
  picked = offered.first_where(shown => shown.text == suggestion) else panic("it isn't offered")
  correction_from(checker, picked.source, other)
}

test "a picked word takes each occurrence's capitals and apostrophes" {
  expect carried("the", "TEH", "THE", "teh") == "the"
  expect carried("Paris", "PARISS", "PARIS", "pariss") == "Paris"
  expect carried("iPhone", "IPHONEE", "IPHONE", "Iphonee") == "iPhone"
  expect carried("don't", "don'tt", "don't", "Don’tt") == "Don’t"
  expect carried("don't", "DON’TT", "DON’T", "don'tt") == "don't"
  expect carried("the", "ZORBLX", "ZORBLAX", "zorblx") == "Zorblax"
}

test "of the words behind one suggestion, the one with the fewest capitals is picked" {
  expect carried("Polish POLISH polish", "POLSIH", "POLISH", "polsih") == "polish"
  expect carried("Polish polish", "polsih", "Polish", "pOLSIH") == "Polish"
  expect carried("eBay Ebay EBay", "EBAYY", "EBAY", "ebayy") == "Ebay"
  expect carried("maße masse", "MASSEE", "MASSE", "massee") == "masse"
  expect carried("ba ca da fa ga ha ja Ka ka", "XA", "KA", "xa") == "ka"
}

test "a picked split falls between the same letters, however they're written" {
  expect carried("a lot", "ALOT", "A LOT", "Alot") == "A lot"
  expect carried("café in", "CAFÉIN", "CAFÉ IN", "cafe\u{301}in") == "cafe\u{301} in"
  expect carried("don't go", "don'tgo", "don't go", "Don’tgo") == "Don’t go"
  expect carried("groß see", "GROSSSEE", "GROSS SEE", "großsee") == "groß see"
  expect carried("into it", "intoit", "into it", "in\u{ad}toit") == "in\u{ad}to it"
  expect carried("한 글", "한글", "한 글", unicode.nfd("한글")) == unicode.nfd("한 글")
}

test "a picked split isn't made where it wouldn't be suggested" {
  expect carried("in Paris", "INPARIS", "IN PARIS", "inparis") is none
  expect carried("a lot", "alot", "a lot", "a\u{ad}lot") is none
  expect carried("das see", "DASSEE", "DAS SEE", "daßee") is none
}

test "the latest correction comes first, once, and within the eight" {
  stems = "ba ca da fa ga ha ja ka la ma"
  expect suggested(stems, "xa", latest: :listed("da")) == "da, ba, ca, fa, ga, ha, ja, ka"
  expect suggested(stems, "Xa", latest: :listed("ma")) == "Ma, Ba, Ca, Da, Fa, Ga, Ha, Ja"
  expect suggested("a lot", "ALOT", latest: :split("A")) == "A LOT, LOT"
  expect suggested("a lot", "Alot", latest: :listed("a lot")) == "A lot, Lot"
  expect suggested("café into", "cafe\u{301}into", latest: :listed("café into")) == "café into"
}

test "the latest correction is left out where no such suggestion may be made" {
  expect suggested("the", "teh", latest: :listed("the zorb")) == "the"
  expect suggested("the", "teh", ["zorb"], :listed("the zorb")) == "the zorb, the"
  expect suggested("the darn/S!", "Teh", latest: :listed("the darns")) == "The"
  expect suggested("in Paris", "inparis", latest: :split("IN")) == "Paris"
  expect suggested("the", "z".repeat(128), latest: :listed("the")) == "the"
  expect suggested("the", "z".repeat(129), latest: :listed("the")) == ""
}

test "typed text counts only if it's words with single spaces, in 128 bytes" {
  for text in ["cat", "don't go", "é".repeat(64)] {
    expect typed_source(text, "zq") == :listed(text)
  }

  for text in [
    "", " ", " a", "a ", "a  b", "a\tb", "a, b", "a-b", "a.b", "`a`", "'tis", "3rd", "a_b",
  ] {
    expect typed_source(text, "zq") is none
  }

  expect typed_source("é".repeat(64) + "a", "zq") is none
}

test "typed capitals are kept, unless lower case would have given the same replacement" {
  expect typed_source("Phone", "Fone") == :listed("phone")
  expect typed_source("PHONE", "FONE") == :listed("phone")
  expect typed_source("Phone", each("fone", "FONE")) == :listed("Phone")
  expect typed_source("PHONE", "Fone") == :listed("PHONE")
  expect typed_source("In London", "Zq") == :listed("In London")
  expect typed_source("ΟΔΟΣ", "ZQ") == :listed("οδος")
  expect typed_source("İzmir", "Zq") == :listed("İzmir")
}

expect typed_source("Ca\u{ad}fe\u{301}’s", "Zq") == :listed("café's")
