// Prefix and suffix rules, and the words that they make from a stem.

// The name of a group of rules. A stem lists the groups that it allows.
pub type Flag = Text

pub data Stem { text: Text, flags: List<Flag> = [] }

pub type Side = prefix | suffix

// What one letter of a stem has to be.
pub type LetterTest = anything | one_of(List<Char>) | none_of(List<Char>)

// Takes `strip` off one end of a stem and puts `add` there, if that end meets the condition.
pub data Rule { strip: Text = "", add: Text, condition: List<LetterTest> = [] }

// A word may have both a prefix and a suffix only if both of their groups say `combines`.
pub data Group { side: Side, flag: Flag, combines: Bool, rules: List<Rule> }

fn LetterTest.passes(self, letter: Char) -> Bool {
  match self {
    :anything => true
    :one_of(letters) => letters.has(letter)
    :none_of(letters) => not letters.has(letter)
  }
}

spec fn allows(test: LetterTest, letter: Char) -> Bool {
  test is :anything
    or (test is :one_of(listed) and any c in listed { c == letter })
    or (test is :none_of(listed) and every c in listed { c != letter })
}

// Each test looks at one letter, counting inward from the end that the affix goes on.
spec fn meets(condition: [LetterTest], side: Side, letters: [Char]) -> Bool {
  condition.size <= letters.size and every depth in 0..condition.size {
    match side {
      :prefix => allows(condition[depth], letters[depth])
      :suffix => allows(condition[condition.size - 1 - depth], letters[letters.size - 1 - depth])
    }
  }
}

fn Rule.fits(self, side: Side, base: Str) -> Bool {
  claim result == meets(@condition, side, base.char_list())

  letters = base.char_list()
  if letters.size < @condition.size { return false }
  start = if side is :prefix { 0 } else { letters.size - @condition.size }
  for i, test in @condition {
    if not test.passes(letters[start + i]) { return false }
  }

  true
}

// Returns none if the rule doesn't suit `base`, or would leave nothing of it.
fn Rule.apply(self, side: Side, base: Str) -> Text? {
  spec has_strip = if side is :prefix { base.starts_with(@strip) } else { base.ends_with(@strip) }
  claim (result is not none)
    == (has_strip and @strip.size < base.size and meets(@condition, side, base.char_list()))

  claim if result is some(word) {
    spec kept = base.size - @strip.size
    kept > 0 and match side {
      :prefix => base.starts_with(@strip) and word.bytes == @add.bytes + base.bytes[@strip.size..]
      :suffix => base.ends_with(@strip) and word.bytes == base.bytes[..kept] + @add.bytes
    }
  }

  if base.size <= @strip.size or not @fits(side, base) { return none }
  match side {
    :prefix => @add + try base.strip_prefix(@strip)
    :suffix => (try base.strip_suffix(@strip)) + @add
  }
}

// Whether one affix that the stem allows turns `base` into `word`.
spec fn adds_affix(
  groups: [Group],
  stem: Stem,
  side: Side,
  is_paired: Bool,
  base: Str,
  word: Text,
) -> Bool {
  any group in groups {
    group.side == side
      and stem.flags.has(group.flag)
      and (group.combines or not is_paired)
      and any rule in group.rules { rule.apply(side, base) == word }
  }
}

// Whether `word` is the stem with a prefix, a suffix or both, each of which the stem allows.
pub spec fn is_affixed(groups: [Group], stem: Stem, word: Text) -> Bool {
  adds_affix(groups, stem, :prefix, false, stem.text, word)
    or adds_affix(groups, stem, :suffix, false, stem.text, word)
    or any suffixed: Text {
      adds_affix(groups, stem, :suffix, true, stem.text, suffixed)
        and adds_affix(groups, stem, :prefix, true, suffixed, word)
    }
}

fn with_one_affix(
  groups: [Group],
  stem: Stem,
  side: Side,
  is_paired: Bool,
  base: Str,
) -> List<Text> {
  claim every word: Text {
    result.has(word) == adds_affix(groups, stem, side, is_paired, base, word)
  }

  var words = List<Text>()
  for group in groups {
    if group.side == side and (group.combines or not is_paired) and stem.flags.has(group.flag) {
      words.append(group.rules.filter_map(rule => rule.apply(side, base)))
    }
  }

  words
}

// Returns every word that affixes make from the stem.
pub fn affixed_forms(groups: [Group], stem: Stem) -> List<Text> {
  claim every word: Text { result.has(word) == is_affixed(groups, stem, word) }

  // A stem that allows nothing takes no affix, whatever the rules are.
  claim if stem.flags.is_empty() { result.is_empty() }

  with_both = with_one_affix(groups, stem, :suffix, true, stem.text)
    .flat_map(suffixed => with_one_affix(groups, stem, :prefix, true, suffixed))
  with_one_affix(groups, stem, :prefix, false, stem.text)
    + with_one_affix(groups, stem, :suffix, false, stem.text)
    + with_both
}
