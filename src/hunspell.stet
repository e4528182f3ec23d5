// Reads a dictionary in Hunspell's format: an .aff file of rules, and a .dic file of stems.
import unicode
import ./affix { Flag, Group, LetterTest, Rule, Side, Stem }
import ./dictionary { Dictionary, Entry }
import ./writing

pub type File = aff | dic
pub data Invalid { file: File, line_number: Int, problem: Text }

// What's wrong with one line, before its number is known.
type BadLine { problem: Text }

fn bad_line(problem: Str) -> BadLine { BadLine { problem } }

// Without these, fewer words are accepted or suggested, but no wrong one is. Any other directive
// that isn't understood is refused, since it may be there to rule a word out.
const ignored_directives = """
  NAME VERSION HOME LANG TRY KEY MAP PHONE REP WORDCHARS BREAK ICONV OCONV MAXNGRAMSUGS MAXDIFF
  ONLYMAXDIFF NOSPLITSUGS SUGSWITHDOTS COMPOUNDMIN COMPOUNDRULE COMPOUNDFLAG
  """

type FlagStyle = one_letter | two_letters | numbers

// What the lines of an .aff file have said so far.
type Affixes {
  flag_style: FlagStyle = :one_letter,
  groups: List<Group> = [],
  rules_owed: Int = 0,  // how many more rules the last group's heading announced
  needs_affix: Flag? = none,
  no_suggest: Flag? = none,
  only_in_compound: Flag? = none,
}

fn Affixes.flags(self, text: Str) -> List<Flag> {
  letters = text.char_list()
  match @flag_style {
    :one_letter => letters.map(letter => "{letter}")
    :two_letters => {
      if letters.size % 2 != 0 { fail bad_line("each flag needs two letters") }
      List.filled_by(letters.size / 2, i => "{letters[2 * i]}{letters[2 * i + 1]}")
    }
    :numbers => text.split(',').map(digits => {
      number = digits.parse_digits(10) else fail bad_line("each flag has to be a number")
      "{number}"
    })
  }
}

fn Affixes.flag(self, text: Str) -> Flag {
  [flag] = @flags(text) else fail bad_line("expected a single flag")
  flag
}

// Whether `part` of a condition is one of the four ways to write this test: ".", "a", "[ab]",
// "[^ab]".
spec fn spells_test(part: [Char], test: LetterTest) -> Bool {
  match test {
    :anything => part == ['.']
    :none_of(listed) => part == ['[', '^'] + listed + [']'] and not listed.has(']')
    :one_of(listed) => (part == listed and listed is [letter] and letter is not ('.' | '['))
      or (part == ['['] + listed + [']'] and not listed.has(']') and listed.first() != '^')
  }
}

// Whether the condition is these tests, written one after another with nothing left over.
spec fn spells(condition: [Char], tests: [LetterTest]) -> Bool {
  decreases tests.size

  last = tests.last() else return condition.is_empty()
  any at in 0..condition.size {
    spells(condition[..at], tests[..tests.size - 1]) and spells_test(condition[at..], last)
  }
}

// Returns the first test of the condition, and how many characters it takes.
fn first_test(condition: [Char]) -> (LetterTest, Size) {
  require not condition.is_empty()
  claim if succeeds {
    1 <= result.1 <= condition.size and spells_test(condition[..result.1], result.0)
  }

  claim fails == (condition[0] == '[' and not condition.has(']'))

  if condition[0] == '.' { return (:anything, 1) }
  if condition[0] != '[' { return (:one_of([condition[0]]), 1) }
  end = condition.find(']') else fail bad_line("a [ in the condition is never closed")
  if condition[1] == '^' { return (:none_of(copy condition[2..end]), end + 1) }
  (:one_of(copy condition[1..end]), end + 1)
}

fn parse_condition(text: Str) -> List<LetterTest> {
  claim if succeeds { spells(text.char_list(), result) }

  condition = text.char_list()
  var tests = List<LetterTest>(), at: Size = 0
  while at < condition.size {
    (test, size) = first_test(condition[at..])
    tests.push(test)
    at += size
  }

  tests
}

// Accents are the marks that scripts share, and the two nuktas that compose with a letter. Any
// other mark counts as a vowel sign, which is harmless for those like a virama, that join no
// letter.
fn is_vowel_sign(c: Char) -> Bool {
  match c {
    '\u{93c}' | '\u{110ba}' => false
    '\u{16d63}'..='\u{16d6a}' => true  // Unicode lists Kirat Rai's vowel signs as letters.
    else => unicode.category(c) is :nonspacing_mark | :spacing_mark
      and unicode.script(c) is not :inherited
  }
}

// Composes a condition's letters as a stem's are. But between brackets each vowel sign is a choice
// of its own, so it mustn't join its neighbor as it would in a word.
fn compose_condition(text: Str) -> Text {
  var is_in_brackets = false
  writing.compose_except(text, c => {
    if c is '[' | ']' { is_in_brackets = c == '[' }
    is_in_brackets and is_vowel_sign(c)
  })
}

fn parse_letters(field: Str) -> Text {
  if field == "0" { "" } else { writing.compose(field) }
}

fn directive_of(side: Side) -> Str {
  if side is :prefix { "PFX" } else { "SFX" }
}

fn Affixes.start_group(edit self, side: Side, fields: [Str]) {
  [flag, combines, count, ..] = fields else fail bad_line("expected a flag, Y or N, and a count")
  if combines is not ("Y" | "N") { fail bad_line("expected Y or N after the flag") }
  @rules_owed = count.parse_digits(10) else fail bad_line("expected a count of rules")
  @groups.push(Group { side, flag: @flag(flag), combines: combines == "Y", rules: [] })
}

fn Affixes.add_rule(edit self, fields: [Str]) {
  require @rules_owed > 0 and not @groups.is_empty()

  // A rule joins only the group that has its line's side and flag, and has its line's parts.
  spec earlier = old @groups
  spec group = earlier[earlier.size - 1]
  claim if succeeds {
    fields is [directive, flag, strip, add, ..]
      and directive == if group.side is :prefix { "PFX" } else { "SFX" }
      and (old self).flag(flag) == group.flag
      and @groups.size == earlier.size
      and @groups[..earlier.size - 1] == earlier[..earlier.size - 1]
      and @groups[earlier.size - 1] is Group { side, flag: kept_flag, combines, rules }
      and (side, kept_flag, combines) == (group.side, group.flag, group.combines)
      and rules.last() is some(rule)
      and rules == group.rules + [rule]
      and (rule.strip, rule.add) == (parse_letters(strip), parse_letters(add))
      and spells(compose_condition(fields.get(4) else ".").char_list(), rule.condition)
  }

  [directive, flag, strip, add, ..] = fields else fail bad_line("expected another affix rule")
  last = @groups.size - 1
  if directive != directive_of(@groups[last].side) or @flag(flag) != @groups[last].flag {
    fail bad_line("expected another rule for the same flag")
  }

  if add.has('/') { fail bad_line("an affix can't have flags of its own") }
  condition = parse_condition(compose_condition(fields.get(4) else "."))
  @groups[last].rules.push(Rule { strip: parse_letters(strip), add: parse_letters(add), condition })
  @rules_owed -= 1
}

fn Affixes.read_line(edit self, line: Str) {
  fields = line.words().list()
  if fields.is_empty() or fields[0].starts_with("#") { return }
  if @rules_owed > 0 { return @add_rule(fields) }
  match fields {
    ["PFX", ..] => @start_group(:prefix, fields[1..])
    ["SFX", ..] => @start_group(:suffix, fields[1..])
    ["SET", "UTF-8", ..] => {}
    ["SET", ..] => fail bad_line("only UTF-8 is supported")
    ["FLAG", "UTF-8", ..] => @flag_style = :one_letter
    ["FLAG", "long", ..] => @flag_style = :two_letters
    ["FLAG", "num", ..] => @flag_style = :numbers
    ["NEEDAFFIX", flag, ..] => @needs_affix = @flag(flag)
    ["NOSUGGEST", flag, ..] => @no_suggest = @flag(flag)
    ["ONLYINCOMPOUND", flag, ..] => @only_in_compound = @flag(flag)
    else => {
      if not ignored_directives.words().has(fields[0]) {
        fail bad_line("this use of {fields[0]} isn't supported")
      }
    }
  }
}

fn has_flag(stem: Stem, flag: Flag?) -> Bool { flag is some(wanted) and stem.flags.has(wanted) }

// Cuts off the notes on grammar, which follow a tab or look like " po:noun".
fn without_notes(line: Str) -> Text {
  parts = line.cut('\t').0.words().list()
  [stem, ..] = parts else return ""
  more = parts[1..]
  ([stem] + more[..more.find_where(part => part.get(2) == ':') else more.size]).join(" ")
}

// Returns none for a line that adds no word.
fn Affixes.parse_entry(self, line: Str) -> Entry? {
  entry = without_notes(line)

  // A stem with a slash in it, written "\/", could never be one word of a document.
  if entry.is_empty() or entry.starts_with("#") or entry.contains("\\/") { return none }
  (text, flags) = entry.cut('/')
  if text.is_empty() { fail bad_line("expected a stem before the flags") }
  stem = Stem {
    text: writing.compose(text),
    flags: if flags is some(listed) { @flags(listed.cut(' ').0) } else { [] },
  }

  if has_flag(stem, @only_in_compound) { return none }
  Entry {
    stem,
    needs_affix: has_flag(stem, @needs_affix),
    is_never_suggested: has_flag(stem, @no_suggest),
  }
}

fn lines_of(text: Str) -> List<Str> { text.trim_prefix("\u{feff}").lines() }

fn parse_affixes(aff: Str) -> Affixes {
  var affixes = Affixes {}
  lines = lines_of(aff)
  for index, line in lines {
    affixes.read_line(line) catch e {
      fail Invalid { file: :aff, line_number: index + 1, problem: e.problem }
    }
  }

  if affixes.rules_owed > 0 {
    fail Invalid { file: :aff, line_number: lines.size, problem: "the last group lacks a rule" }
  }

  affixes
}

fn parse_entries(affixes: Affixes, dic: Str) -> List<Entry> {
  lines = lines_of(dic)

  // Hunspell takes the count only as a hint, and real files often have it wrong.
  if not (lines.first() is some(count) and count.trim().parse_digits(10) is not none) {
    fail Invalid { file: :dic, line_number: 1, problem: "expected the number of stems" }
  }

  var entries = List<Entry>()
  for index in 1..lines.size {
    parsed = affixes.parse_entry(lines[index]) catch e {
      fail Invalid { file: :dic, line_number: index + 1, problem: e.problem }
    }

    if parsed is some(entry) { entries.push(entry) }
  }

  entries
}

pub fn parse(aff: Str, dic: Str) -> Dictionary {
  affixes = parse_affixes(aff)
  dictionary.build(affixes.groups, parse_entries(affixes, dic))
}
