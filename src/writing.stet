// The different ways to write one word: its capitals, its accents and its apostrophes.
import unicode

part proofs/writing

const curly_apostrophe = "\u{2019}"
const soft_hyphen = "\u{ad}"

pub type Casing = as_listed | capitalized | all_capitals

// A few letters, such as "ǅ", have a capital of their own for the start of a word.
fn is_capital(c: Char) -> Bool {
  unicode.is_upper(c) or unicode.category(c) is :titlecase_letter
}

fn has_case(c: Char) -> Bool { is_capital(c) or unicode.is_lower(c) }

// A lone capital counts as `capitalized`, so that "X" is corrected to "Ox" and not to "OX".
pub fn casing_of(word: Str) -> Casing {
  letters = word.char_list().filter(c => has_case(c))
  if letters.is_empty() or not is_capital(letters[0]) { return :as_listed }
  if letters.size > 1 and letters.all(c => is_capital(c)) { :all_capitals } else { :capitalized }
}

pub fn has_capital(text: Str) -> Bool { text.chars.any(c => is_capital(c)) }

pub fn capital_count(text: Str) -> Int { text.char_list().count(c => is_capital(c)) }

spec fn is_initial(c: Char) -> Bool { has_case(c) or c.is_digit() }

// Whether `cased` is `text` with a capital for its first letter, and with no other change.
spec fn has_gained_capital(text: Str, cased: Str) -> Bool {
  letters = text.char_list()
  match letters.find_where(c => is_initial(c)) {
    some(at) if not has_capital(text.cut(' ').0.cut('\'').0) =>
      cased.char_list() == letters.with_item_at(at, unicode.title_char(letters[at]))
    else => cased == text
  }
}

// The capital goes after any opening marks, as in "'Tis", but not after a digit. A first word that
// has capitals of its own, such as "iPhone", is left as it is. An apostrophe ends that word, so
// "l'Europe" becomes "L'Europe".
pub fn capitalize(text: Str) -> Text {
  claim has_gained_capital(text, result)

  if has_capital(text.cut(' ').0.cut('\'').0) { return text }
  var opening = "", rest = text
  while rest.next_char() is some(c) {
    invariant text.char_list() == opening.char_list() + rest.char_list()
    invariant every mark in opening.char_list() { not is_initial(mark) }

    if has_case(c) or c.is_digit() { return "{opening}{unicode.title_char(c)}{rest}" }
    opening.push_char(c)
  }

  text
}

// Returns the form in which words are stored and compared: composed accents, straight apostrophes
// and no soft hyphens.
pub fn normalize(word: Str) -> Text {
  if word.bytes.is_ascii() { return word }
  unicode.nfc(word.replace(curly_apostrophe, "'").replace(soft_hyphen, ""))
}

// Returns the form in which affix rules see letters. It's the normal form, except that this leaves
// whole the few letters that the normal form takes apart, such as Hindi's U+095C.
pub fn compose(text: Str) -> Text { compose_except(text, _ => false) }

// The same, except that a character that `stands_apart` is joined to neither of its neighbors. That
// is asked once of each character, in order, unless the text is in normal form already.
pub fn compose_except(text: Str, stands_apart: fn(Char) -> Bool) -> Text {
  if normalize(text) == text { return text }
  var composed = "", run = ""
  for c in text.chars {
    if stands_apart(c) or unicode.nfc("{c}").char_count() != 1 {
      composed.add("{normalize(run)}{c}")
      run.clear()
    } else {
      run.push_char(c)
    }
  }

  composed + normalize(run)
}

// Returns the form in which a word in capitals is compared. Some, like "ΐ", come apart in capitals.
pub fn shout(word: Str) -> Text { normalize(unicode.upper(word)) }

// Whether `cased` is `text`, written with the capitalization of `original`.
pub spec fn follows(original: Str, text: Str, cased: Str) -> Bool {
  letters = original.char_list().filter(c => has_case(c))
  if letters.size >= 2 and every c in letters { is_capital(c) } {
    cased == unicode.upper(text)
  } else if letters.size >= 1 and is_capital(letters[0]) {
    has_gained_capital(text, cased)
  } else {
    cased == text
  }
}

fn with_casing_of(original: Str, text: Str) -> Text {
  claim follows(original, text, result)

  match casing_of(original) {
    :as_listed => text
    :capitalized => capitalize(text)
    :all_capitals => unicode.upper(text)
  }
}

pub spec fn imitates(original: Str, text: Str, written: Str) -> Bool {
  if not original.contains(curly_apostrophe) { return follows(original, text, written) }
  any cased: Text {
    follows(original, text, cased) and written.bytes == cased.replace("'", curly_apostrophe)
  }
}

// Writes `text` with the capitalization of `original`, and with its kind of apostrophe.
pub fn imitate(text: Str, original: Str) -> Text {
  claim imitates(original, text, result)

  cased = with_casing_of(original, text)
  if original.contains(curly_apostrophe) { cased.replace("'", curly_apostrophe) } else { cased }
}

// Text that the caller typed follows the original's capitalization, unless it has capitals already.
pub fn adapt_typed(text: Str, original: Str) -> Text {
  claim if has_capital(text) { result == text } else { follows(original, text, result) }

  if has_capital(text) { text } else { with_casing_of(original, text) }
}
