test "a correction follows the original's capitals" {
  expect imitate("the", "teh") == "the"
  expect imitate("the", "Teh") == "The"
  expect imitate("the", "TEH") == "THE"
  expect imitate("the", "TEh") == "The"
  expect imitate("the", "tEH") == "the"
  expect imitate("ox", "X") == "Ox"
  expect imitate("a lot", "Alot") == "A lot"
  expect imitate("in Paris", "Inparis") == "In Paris"
  expect imitate("école", "Ecole") == "École"
  expect imitate("straße", "STRASE") == "STRASSE"
  expect imitate("", "Teh") == ""
}

test "typed text follows the original's capitals, unless it has its own" {
  expect adapt_typed("the cat", "Teh") == "The cat"
  expect adapt_typed("the cat", "TEH") == "THE CAT"
  expect adapt_typed("the Cat", each("teh", "Teh", "TEH")) == "the Cat"
}

test "a capital comes after any opening marks, but not after a digit" {
  expect adapt_typed("'tis", "Tiss") == "'Tis"
  expect adapt_typed(" *“the”*", "Teh") == " *“The”*"
  expect adapt_typed("ʻokina", "ʻOkinna") == "ʻOkina"
  expect adapt_typed("3rd", "Thrid") == "3rd"
  expect adapt_typed("...", "Teh") == "..."
}

test "a name keeps its own capitals, unless the original is all in capitals" {
  expect imitate("Paris", "pariss") == "Paris"
  expect imitate("iPhone", "Iphone") == "iPhone"
  expect imitate("iPhone", "IFONE") == "IPHONE"
}

test "a correction follows the original's apostrophe" {
  expect imitate("doesn't", "dosn’t") == "doesn’t"
  expect imitate("doesn't", "DOSN'T") == "DOESN'T"
}

expect normalize("cafe\u{301}’s") == "café's"
expect normalize("spel\u{ad}ling") == "spelling"
