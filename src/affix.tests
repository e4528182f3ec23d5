fn groups() -> List<Group> {
  vowels = "aeiou".char_list()
  plurals: List<Rule> = [
    Rule { strip: "y", add: "ies", condition: [:none_of(vowels), :one_of(['y'])] },
    Rule { add: "s", condition: [:one_of(vowels), :one_of(['y'])] },
    Rule { add: "s", condition: [:none_of(['y'])] },
  ]

  before_p = Rule { add: "im", condition: [:one_of(['p']), :anything] }
  [
    Group { side: :suffix, flag: "S", combines: true, rules: plurals },
    Group { side: :suffix, flag: "N", combines: false, rules: [Rule { add: "ness" }] },
    Group { side: :suffix, flag: "E", combines: true, rules: [Rule { strip: "é", add: "er" }] },
    Group { side: :prefix, flag: "U", combines: true, rules: [Rule { add: "un" }] },
    Group { side: :prefix, flag: "I", combines: false, rules: [before_p] },
    Group { side: :prefix, flag: "X", combines: true, rules: [Rule { strip: "in", add: "ex" }] },
  ]
}

fn forms(text: Str, flags: Str) -> Text {
  affixed_forms(groups(), Stem { text, flags: flags.words().map(flag => "{flag}") }).join(" ")
}

test "a stem takes only the affixes that it allows" {
  expect forms("lock", "") == ""
  expect forms("lock", "S") == "locks"
  expect forms("lock", "U") == "unlock"
  expect forms("lock", "Z") == ""
}

test "a condition looks at the end that the affix goes on" {
  expect forms("city", "S") == "cities"
  expect forms("day", "S") == "days"
  expect forms("y", "S") == ""
  expect forms("pure", "I") == "impure"
  expect forms("up", "I") == ""
  expect forms("p", "I") == ""
}

test "a rule strips only what is there, and never the whole stem" {
  expect forms("aimé", "E") == "aimer"
  expect forms("aime", "E") == ""
  expect forms("é", "E") == ""
  expect forms("inhale", "X") == "exhale"
  expect forms("hale", "X") == ""
}

test "a prefix and a suffix go together only if both combine" {
  expect forms("lock", "S U") == "unlock locks unlocks"
  expect forms("kind", "N U") == "unkind kindness"
  expect forms("port", "S I") == "import ports"
}
