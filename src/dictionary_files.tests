// Writes generated dictionaries out as Hunspell files, and compares what's read back with a plain
// model. The model goes the other way from the server: it takes affixes off the word in question.
import unicode
import /test/characters
import ./hunspell

// With two letters, rules and stems often meet. One of them takes two bytes.
table Letter | text: Str {
  a          | "a"
  e          | "é"
}

type Letters = List<Letter> where it.size <= 2

// In each style, a careless reader would find some of these flags inside the others.
table Flag    | one: Str | long: Str | number: Str {
  first       | "A"      | "ab"      | "1"
  second      | ":"      | "ba"      | "12"
  third       | "é"      | "aé"      | "2"
  needs_affix | "a"      | "aa"      | "21"
  compound    | "#"      | "bb"      | "121"
}

table Test | text: Str | takes_a: Bool | takes_e: Bool {
  anything | "."       | true          | true
  a        | "a"       | true          | false
  e        | "é"       | false         | true
  either   | "[éxa]"   | true          | true
  only_e   | "[.é^]"   | false         | true
  not_a    | "[^xa]"   | false         | true
  not_e    | "[^é]"    | true          | false
  not_dot  | "[^.]"    | true          | true
}

type Condition = List<Test> where it.size <= 2
type AffixFlag = Flag where it is :first | :second | :third
data Rule { strip: Letter?, add: Letters, condition: Condition }
type Rules = List<Rule> where it.size <= 3
data Group { is_prefix: Bool, flag: AffixFlag, combines: Bool, rules: Rules }
type Groups = List<Group> where it.size <= 5
type Flags = List<Flag> where it.size <= 3
data Stem { first: Letter, rest: Letters, flags: Flags }
type Stems = List<Stem> where it.size <= 5

type FlagStyle = one | long | number

// The ways to write one dictionary that mustn't change its meaning.
data Layout { style: FlagStyle, has_crlf: Bool, has_notes: Bool, is_decomposed: Bool }

fn Layout.flags(self, flags: [Flag]) -> Text {
  match @style {
    :one => flags.map(flag => flag.one).join("")
    :long => flags.map(flag => flag.long).join("")
    :number => flags.map(flag => flag.number).join(",")
  }
}

fn Layout.accents(self, text: Str) -> Text {
  if @is_decomposed { text.replace("é", "e\u{301}") } else { text }
}

fn spell(letters: [Letter]) -> Text { letters.map(letter => letter.text).join("") }

fn Layout.field(self, letters: [Letter]) -> Text {
  if letters.is_empty() { "0" } else { @accents(spell(letters)) }
}

fn Layout.file(self, lines: [Text]) -> Text {
  if @has_crlf { "\u{feff}{lines.join("\r\n")}\r\n" } else { lines.join("\n") }
}

fn Rule.stripped(self) -> List<Letter> {
  if @strip is some(letter) { [letter] } else { [] }
}

fn Layout.aff(self, groups: [Group]) -> Text {
  var lines: List<Text> = [
    match @style {
      :one => "FLAG UTF-8"
      :long => "FLAG long"
      :number => "FLAG num"
    },
    "NEEDAFFIX {@flags([:needs_affix])}",
    "ONLYINCOMPOUND {@flags([:compound])}",
  ]

  for group in groups {
    start = "{if group.is_prefix { "PFX" } else { "SFX" }} {@flags([group.flag])}"
    lines.push("{start} {if group.combines { "Y" } else { "N" }} {group.rules.size}")
    for rule in group.rules {
      condition = @accents(rule.condition.map(part => part.text).join(""))
      line = "{start} {@field(rule.stripped())}\t{@field(rule.add)}  {condition}"
      if @has_notes { lines.append(["", "# {start} 0 aa ."]) }
      lines.push(if @has_notes and not condition.is_empty() { "{line} is:plural" } else { line })
    }
  }

  @file(lines)
}

fn Stem.letters(self) -> List<Letter> { [@first] + @rest }

fn Layout.dic(self, stems: [Stem]) -> Text {
  var lines: List<Text> = ["{stems.size}"]
  for i, stem in stems {
    flags = if stem.flags.is_empty() { "" } else { "/{@flags(stem.flags)}" }
    notes = if not @has_notes { "" } else if i % 2 == 0 { " po:A/A" } else { "\tA 1" }
    lines.push("{@field(stem.letters())}{flags}{notes}")
  }

  @file(lines)
}

fn Test.takes(self, letter: Letter) -> Bool {
  if letter is :a { @takes_a } else { @takes_e }
}

// Returns what the word was before the rule made it. A suffix is a prefix of the word backward.
fn Rule.undo(self, is_prefix: Bool, word: [Letter]) -> List<Letter>? {
  (letters, add, tests) = if is_prefix {
    (copy word, copy @add, copy @condition)
  } else {
    (word.reversed(), @add.reversed(), @condition.reversed())
  }

  if letters.size <= add.size or letters[..add.size] != add { return none }
  base = @stripped() + letters[add.size..]
  for i, part in tests {
    if not part.takes(try base.get(i)) { return none }
  }

  if is_prefix { base } else { base.reversed() }
}

fn Group.undo(self, word: [Letter]) -> List<List<Letter>> {
  @rules.filter_map(rule => rule.undo(@is_prefix, word))
}

fn Stem.makes(self, groups: [Group], word: [Letter]) -> Bool {
  if @flags.has(:compound) { return false }
  if word == @letters() and not @flags.has(:needs_affix) { return true }
  allowed = groups.filter(group => @flags.has(group.flag))
  suffixes = allowed.filter(group => group.combines and not group.is_prefix)
  allowed.any(outer => outer.undo(word).any(base => {
    base == @letters()
      or (outer.is_prefix
        and outer.combines
        and suffixes.any(inner => inner.undo(base).has(@letters())))
  }))
}

// Every word that's no longer than the longest stem with both affixes.
fn all_words() -> List<List<Letter>> {
  var found: List<List<Letter>> = [[]]
  for shorter in 0..127 {
    for letter in Letter.all { found.push(found[shorter] + [letter]) }
  }

  found
}

fn expect_agreement(groups: [Group], stems: [Stem], layout: Layout) {
  parsed = hunspell.parse(layout.aff(groups), layout.dic(stems))
  accepted = all_words().map(word => spell(word)).filter(word => parsed.accepts(word))
  expected = all_words().filter(word => stems.any(stem => stem.makes(groups, word)))
  expect accepted == expected.map(word => spell(word))
}

test "generated files have just the words that the model gives them" (
  groups: Groups,
  stems: Stems,
  layout: Layout,
) {
  expect_agreement(groups, stems, layout)
}

// Generated stems seldom allow both a prefix and a suffix that suit them, so here one does.
test "so does a stem that allows a prefix and a suffix" (
  prefixes: Rules,
  suffixes: Rules,
  stem: Stem,
  layout: Layout,
) {
  groups = [
    Group { is_prefix: true, flag: :first, combines: each(true, false), rules: prefixes },
    Group { is_prefix: false, flag: :second, combines: each(true, false), rules: suffixes },
  ]

  expect_agreement(groups, [Stem { ..stem, flags: [:second, :first] }], layout)
}

// Every character that Unicode can also write as several.
fn compound_letters() -> List<Text> {
  characters.all().map(c => "{c}").filter(letter => unicode.nfd(letter).char_count() > 1)
}

// Returns the letters that break a rule, so that a failure shows them all. The rule gets each
// letter, its first part and the rest.
fn letters_that_break(rule: fn(Str, Str, Str) -> Bool fails hunspell.Invalid) -> Text {
  compound_letters()
    .filter(letter => {
      parts = unicode.nfd(letter)
      base = "{parts.char_list()[0]}"
      not rule(letter, base, parts.trim_prefix(base))
    })
    .join(" ")
}

test "a condition tells any letter from the one that it's built on" {
  (condition, takes_letter, takes_base) =
    each(("?", true, false), ("[2?]", true, false), ("[^?2]", false, true), (".", true, true))
  expect "" == letters_that_break((letter, base, _) => {
    wanted = condition.replace("?", letter)
    aff = "SFX S Y 1\nSFX S 0 s 1{wanted}\nPFX P Y 1\nPFX P 0 p {wanted}1"
    parsed = hunspell.parse(aff, "2\n{letter}1{letter}/SP\n{base}1{base}/SP")
    [(letter, takes_letter), (base, takes_base)].all(((end, is_taken)) => {
      parsed.accepts("{end}1{end}s") == is_taken and parsed.accepts("p{end}1{end}") == is_taken
    })
  })
}

test "a stem and an affix may each have a part of any letter" {
  expect "" == letters_that_break((letter, base, rest) => {
    aff = "SFX S Y 1\nSFX S 0 {rest}s\nPFX P Y 1\nPFX P 0 p{base}"
    parsed = hunspell.parse(aff, "2\nq{base}/S\n{rest}q/P")
    parsed.accepts("q{letter}s") and parsed.accepts("p{letter}q")
  })
}

// Each character that Unicode composes from two others, after those two.
fn compositions() -> List<(Char, Char, Char)> {
  compound_letters().filter_map(letter => {
    parts = unicode.nfd(letter).char_list()
    whole = letter.char_list()[0]
    for at in 1..parts.size {
      if [parts[..at], parts[at..]].map(
        half => unicode.nfc(half.map(c => "{c}").join("")).char_list()
      ) is [[first], [second]] and unicode.compose_chars(first, second) == whole {
        return (first, second, whole)
      }
    }

    none
  })
}

// Unicode sorts the accents on a letter by their classes, and U+0345 has the last class.
fn is_accent(c: Char) -> Bool { unicode.nfd("\u{345}{c}") == "{c}\u{345}" }

// Whether the two are parts of one letter, and not choices. Korean's syllables count as letters.
fn is_one_letter(first: Char, second: Char) -> Bool {
  is_sign = unicode.category(first) is :nonspacing_mark | :spacing_mark
  (is_accent(second) and not is_sign) or unicode.script(first) is :hangul
}

// For each of the letters, whether a stem that starts and ends in it takes a prefix and a suffix.
fn meeting(condition: Str, letters: [Char]) -> List<(Bool, Bool)> {
  aff = "PFX P Y 1\nPFX P 0 p1 {condition}\nSFX S Y 1\nSFX S 0 1s {condition}"
  letters.map(letter => {
    stem = "{letter}1{letter}"
    parsed = hunspell.parse(aff, "1\n{stem}/PS")
    (parsed.accepts("p1{stem}"), parsed.accepts("{stem}1s"))
  })
}

test "brackets have just the choices that are written, in any order, whichever would compose" {
  (opening, is_listed_taken) = each(("[", true), ("[^", false))
  for (first, second, whole) in compositions() {
    letters = [first, second, whole, 'q']
    (choices, listed): (List<Text>, List<Char>) = if is_one_letter(first, second) {
      (["{first}{second}", "e\u{301}", "q"], [whole, 'é', 'q'])
    } else {
      (["{first}", "{second}", "q"], [first, second, 'q'])
    }

    expected = letters
      .map(letter => listed.has(letter) == is_listed_taken)
      .map(is_taken => (is_taken, is_taken))
    for [a, b, c] in [[0, 1, 2], [0, 2, 1], [1, 0, 2], [1, 2, 0], [2, 0, 1], [2, 1, 0]] {
      condition = "{opening}{choices[a]}{choices[b]}{choices[c]}]"
      expect (condition, meeting(condition, letters)) == (condition, expected)
    }
  }
}

test "outside brackets, a condition's parts compose as a stem's do" {
  for (first, second, whole) in compositions() {
    condition = "{first}{second}[1]{first}{second}"
    expect (condition, meeting(condition, [whole])) == (condition, [(true, true)])
  }
}
