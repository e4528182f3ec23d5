const english = """
  # A comment
  SET UTF-8
  TRY esianrtolcdugmphbyfvkwz
  NEEDAFFIX *
  ONLYINCOMPOUND c

  PFX U Y 1
  PFX U 0 un

  SFX S Y 3
  SFX S y ies [^aeiou]y
  # Another, among the rules
  SFX S 0 s   [aeiou]y  is:plural
  SFX S 0 s   .[^y]
  """

// Returns those of the words that the dictionary accepts.
fn accepted(aff: Str, dic: Str, words: Str) -> Text {
  parsed = parse(aff, dic)
  words.words().filter(word => parsed.accepts(word)).join(" ")
}

test "rules apply to the stems that have their flag" {
  dic = "4\ncity/S\nday/S\nlock/US\nsheep\n"
  expect accepted(english, dic, "cities citys days daies unlocks uncity sheep sheeps")
    == "cities days unlocks sheep"
}

test "a stem may need an affix, or be only for compounds" {
  expect accepted(english, "2\nkempt/U*\nth/cS\n", "kempt unkempt th ths") == "unkempt"
}

test "notes, comments, byte order marks and CR LF aren't part of a stem" {
  dic = "\u{feff}9\r\ncat/S\tpo:noun\r\ndog po:noun\r\n\tbird\r\n\r\nad hoc/S\r\nkm\\/S\r\n"
  expect accepted("\u{feff}{english}", dic, "cats dog dogs bird ad hoc km") == "cats dog"
}

test "a one-letter stem with a colon for a flag isn't taken for a note" {
  expect accepted("SFX : Y 1\nSFX : 0 s .", "1\nx/: po:noun", "x xs") == "x xs"
}

test "a flag may be two letters, a number or any one character" {
  expect accepted("FLAG long\nSFX ab Y 1\nSFX ab 0 s .", "2\nx/cdab\ny/cabd", "xs ys") == "xs"
  expect accepted("FLAG num\nSFX 12 Y 1\nSFX 12 0 s .", "2\nx/3,12\ny/1,2", "xs ys") == "xs"
  expect accepted("FLAG UTF-8\nSFX é Y 1\nSFX é 0 s .", "2\nx/é\ny/è", "xs ys") == "xs"
}

test "a stem's accents are composed before a rule looks at it" {
  expect accepted("SFX E Y 1\nSFX E é er [mn]é", "1\naime\u{301}/E", "aimé aimer") == "aimé aimer"
}

fn problem(aff: Str, dic: Str = "0") -> Text {
  _ = parse(aff, dic) catch e { return "{e.file.name}:{e.line_number}: {e.problem}" }
  "none"
}

test "a mistake is reported with its line" {
  expect problem("SFX S Y") == "aff:1: expected a flag, Y or N, and a count"
  expect problem("SFX S y 1") == "aff:1: expected Y or N after the flag"
  expect problem("SFX S Y -1") == "aff:1: expected a count of rules"
  expect problem("SFX SS Y 1") == "aff:1: expected a single flag"
  expect problem("SFX S Y 2\nSFX S 0 s") == "aff:2: the last group lacks a rule"
  expect problem("SFX S Y 1\nTRY abc") == "aff:2: expected another affix rule"
  expect problem("SFX S Y 1\nPFX S 0 s") == "aff:2: expected another rule for the same flag"
  expect problem("SFX S Y 1\nSFX T 0 s") == "aff:2: expected another rule for the same flag"
  expect problem("SFX S Y 1\nSFX S 0 s [ab") == "aff:2: a [ in the condition is never closed"
  expect problem("", "cat\n") == "dic:1: expected the number of stems"
  expect problem("", "1\n/S") == "dic:2: expected a stem before the flags"
  expect problem("FLAG long", "1\ncat/S") == "dic:2: each flag needs two letters"
  expect problem("FLAG num", "1\ncat/1,") == "dic:2: each flag has to be a number"
}

test "what would change the meaning of a dictionary is refused, and not ignored" {
  expect problem("SET ISO8859-1") == "aff:1: only UTF-8 is supported"
  expect problem("\nFORBIDDENWORD !") == "aff:2: this use of FORBIDDENWORD isn't supported"
  expect problem("AF 1") == "aff:1: this use of AF isn't supported"
  expect problem("SFX B Y 1\nSFX B 0 able/S .") == "aff:2: an affix can't have flags of its own"
}

test "no lines make the reader panic" (rule: Text, stem: Text) {
  _ = problem("SFX S Y 1\nSFX S {rule}", "1\n{stem}/S")
  _ = problem("FLAG long\nPFX {rule}", "1\nx/{stem}")
}

// Unicode's composed form writes Hindi's U+095C as U+0921 and a dot.
test "a letter in a condition isn't taken apart" {
  dic = "2\n\u{92a}\u{921}/A\n\u{92a}\u{95c}/A"
  words = "\u{92a}\u{921}\u{930} \u{92a}\u{95c}\u{930}"
  expect accepted("SFX A Y 1\nSFX A 0 \u{930} [\u{95c}\u{95d}]", dic, words)
    == "\u{92a}\u{95c}\u{930}"
}

test "a suffix may begin with an accent" {
  expect accepted("SFX A Y 1\nSFX A 0 \u{301} e", "1\ncafe/A", "café Café CAFÉ") == "café Café CAFÉ"
}
