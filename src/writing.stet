// The different ways to write one word: its capitals, its accents and its apostrophes.
import unicode

const curly_apostrophe = "\u{2019}"
const soft_hyphen = "\u{ad}"

pub type Casing = as_listed | capitalized | all_capitals

// A lone capital counts as `capitalized`, so that "X" is corrected to "Ox" and not to "OX".
pub fn casing_of(word: Str) -> Casing {
  letters = word.char_list()
  if not (letters.first() is some(first) and unicode.is_upper(first)) { return :as_listed }
  is_shouted =
    letters.count(c => unicode.is_upper(c)) > 1 and not letters.any(c => unicode.is_lower(c))
  if is_shouted { :all_capitals } else { :capitalized }
}

pub fn has_capital(text: Str) -> Bool { text.char_list().any(c => unicode.is_upper(c)) }

// A first word that has capitals of its own, such as "iPhone", is left as it is.
pub fn capitalize(text: Str) -> Text {
  if has_capital(text.cut(' ').0) { return text }
  var rest = text
  first = rest.next_char() else return text
  "{unicode.title_char(first)}{rest}"
}

// Returns the form in which words are stored and compared: composed accents, straight apostrophes
// and no soft hyphens.
pub fn normalize(word: Str) -> Text {
  if word.bytes.is_ascii() { return word }
  unicode.nfc(word.replace(curly_apostrophe, "'").replace(soft_hyphen, ""))
}

fn with_casing(text: Str, casing: Casing) -> Text {
  match casing {
    :as_listed => text
    :capitalized => capitalize(text)
    :all_capitals => unicode.upper(text)
  }
}

// Writes `text` with the capitalization of `original`, and with its kind of apostrophe.
pub fn imitate(text: Str, original: Str) -> Text {
  cased = with_casing(text, casing_of(original))
  if original.contains(curly_apostrophe) { cased.replace("'", curly_apostrophe) } else { cased }
}

// Text that the caller typed follows the original's capitalization, unless it has capitals already.
pub fn adapt_typed(text: Str, original: Str) -> Text {
  if has_capital(text) { text } else { with_casing(text, casing_of(original)) }
}
