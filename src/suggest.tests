import ./hunspell
import ./learned { Learned }

const aff = """
  NOSUGGEST !
  PFX U Y 1
  PFX U 0 un .
  SFX S Y 2
  SFX S y ies [^aeiou]y
  SFX S 0 s [^y]
  """

fn suggested(stems: Str, word: Str, taught_words: [Str] = []) -> Text {
  dictionary = hunspell.parse(aff, "0\n{stems.replace(" ", "\n")}")
  var taught = Learned.new()
  for known in taught_words { expect taught.add(known) }
  corrections(Checker { dictionary, taught }, word).join(", ")
}

test "suggestions have the affixes that their stems allow, and no others" {
  expect suggested("city/S", "citys") == "city, cities"
  expect suggested("lock/US", "unlokcs") == "unlocks, unlock"
  expect suggested("lock/S", "unlokcs") == ""
}

test "the likeliest comes first" {
  expect suggested("Ted beh tea the", "teh") == "the, tea, beh, Ted"
  expect suggested("pairs Paris parish", "paris") == "Paris, pairs, parish"
  expect suggested("a lot allot aloe slow", "alot") == "allot, lot, aloe, a lot, slow"
}

test "suggestions follow the word's capitals, and none is repeated" {
  expect suggested("the", "Teh") == "The"
  expect suggested("a lot", "ALOT") == "LOT, A LOT"
  expect suggested("polish Polish", "Polsih") == "Polish"
  expect suggested("iPhone", "Iphone") == "iPhone"
  expect suggested("doesn't", "dosen’t") == "doesn’t"
}

test "a learned word is suggested too" {
  expect suggested("the", "zorblx", ["zorblax"]) == "zorblax"
}

test "a stem that is marked NOSUGGEST never is, in any form" {
  expect suggested("darn/S! barn", "Darnn") == "Barn"
  expect suggested("darn/S! it", "darnsit") == ""
}

expect suggested("ba ca da fa ga ha ja ka la ma", "xa") == "ba, ca, da, fa, ga, ha, ja, ka"
expect suggested("a".repeat(200), "a".repeat(201)) == ""

test "a name after an apostrophe doesn't cost a sentence its first capital" {
  expect suggested("l'Europe", "L'Eurpoe") == "L'Europe"
  expect hunspell.parse("PFX L Y 1\nPFX L 0 l'", "1\nEurope/L").accepts("L'Europe")
}
