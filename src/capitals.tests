// Tries the rules for capitals on every letter of Unicode that has more than one case.
import unicode
import /test/characters
import ./affix { Stem }
import ./checker { Checker }
import ./dictionary { Entry }
import ./learned { Learned }
import ./suggest
import ./writing

// One word, in the three ways that a document may have it.
data Cases { lower: Text, capitalized: Text, shouted: Text }

fn cased_letters() -> List<Char> {
  characters.all().filter(
    c => unicode.is_letter(c) and (unicode.upper("{c}") != "{c}" or unicode.lower_char(c) != c)
  )
}

// The word has the letter at its start, and again in its middle.
fn cases_of(letter: Char, ending: Str) -> Cases {
  small = unicode.lower_char(letter)
  rest = "q{small}{ending}"
  Cases {
    lower: "{small}{rest}",
    capitalized: "{unicode.title_char(small)}{rest}",
    shouted: unicode.upper("{small}{rest}"),
  }
}

fn Cases.all(self) -> List<Text> { [@lower, @capitalized, @shouted] }

// Returns the letters that break a rule, so that a failure shows them all.
fn letters_that_break(rule: fn(Char) -> Bool) -> Text {
  letters = cased_letters()
  expect letters.size > 2800
  letters.filter(letter => not rule(letter)).map(letter => "{letter}").join(" ")
}

test "a typed correction follows a word in any script" {
  expect "" == letters_that_break(letter => {
    word = cases_of(letter, "rt")
    word.all().map(original => writing.adapt_typed("the cat", original))
      == ["the cat", if word.capitalized == word.lower { "the cat" } else { "The cat" }, "THE CAT"]
  })
}

test "a dictionary's word passes in each of its cases" {
  expect "" == letters_that_break(letter => {
    word = cases_of(letter, "rt")
    known = dictionary.build([], [Entry { stem: Stem { text: writing.normalize(word.lower) } }])
    word.all().all(written => known.accepts(written))
  })
}

test "a typo is offered the word in the typo's own case" {
  expect "" == letters_that_break(letter => {
    word = cases_of(letter, "rt")
    known = dictionary.build([], [Entry { stem: Stem { text: writing.normalize(word.lower) } }])
    taught = Learned.new()
    cases_of(letter, "tr")
        .all()
        .map(
          typo => suggest.corrections(Checker { dictionary: known, taught }, typo)
            .map(s => unicode.nfc(s.text))
            .join(", ")
        )
      == word.all().map(s => unicode.nfc(s))
  })
}

test "a word that's learned in one case is known in the others" {
  expect "" == letters_that_break(letter => {
    spellings = cases_of(letter, "rt").all() + ["{letter}Q{letter}RT"]
    spellings.all(first => {
      var taught = Learned.new()
      taught.add(first) and spellings.all(later => taught.has(later))
    })
  })
}

test "an elided word takes a first capital as it would alone, whatever it's joined to" {
  joint = each("'", "’")
  name = each("rome", "Rome", "ROME", "iPhone")
  expect "" == letters_that_break(letter => {
    word = cases_of(letter, "")
    listed = writing.normalize("{word.lower}'{name}")
    checker = Checker {
      dictionary: dictionary.build([], [Entry { stem: Stem { text: listed } }]),
      taught: Learned.new(),
    }

    right = "{word.capitalized}{joint}{name}"
    checker.accepts(right)
      and suggest.corrections(checker, "{right}x").map(s => unicode.nfc(s.text))
        == [unicode.nfc(right)]
  })
}
