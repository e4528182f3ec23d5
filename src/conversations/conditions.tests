// Conversations with dictionaries whose affixes have accents or vowel signs in their conditions.
import server/scenarios
import ./helpers { Files, expect_questions }

test "a condition may list two vowel signs in either order" with scenarios {
  signs = each("\u{9c7}\u{9be}", "\u{9be}\u{9c7}")
  (opening, offset, word) = each(("[^", 0, "মার"), ("[", 10, "আলোর"))
  aff = "SFX A Y 1\nSFX A 0 র {opening}{signs}]"
  expect_questions("মার আলোর", [(offset, word)], Files { aff, dic: "2\nমা/A\nআলো/A" })
}

test "a letter and its accent are one choice in a condition" with scenarios {
  aff = "SFX A Y 1\nSFX A 0 s [e\u{301}]"
  expect_questions("cafés cakes", [(7, "cakes")], Files { aff, dic: "2\ncafé/A\ncake/A" })
}

test "a letter and a mark that Unicode doesn't compose are two choices" with scenarios {
  aff = "SFX A Y 1\nSFX A 0 र [\u{921}\u{93c}]"
  expect_questions("कर डर", [(0, "कर")], Files { aff, dic: "2\nक/A\nड/A" })
}

test "that letter is one choice if it's written as one character" with scenarios {
  aff = "SFX A Y 1\nSFX A 0 र [\u{95c}]"
  expect_questions("कर डर", [(0, "कर"), (7, "डर")], Files { aff, dic: "2\nक/A\nड/A" })
}
