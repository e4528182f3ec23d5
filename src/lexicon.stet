// A list of words that can be searched for those that look like a misspelling.
import text_search
import unicode
import ./distance
import ./words

// Longer words are neither suggested nor given suggestions, which bounds the work for each.
pub const max_word_size = 128

// A summary of a word, which rules out nearly all of a lexicon without comparing any text.
// `letters` has a bit for each letter that occurs, and several letters may share one.
data Outline { length: Int, letters: u64 }

// Drops capitals and accents. By itself, text_search leaves the capitals of some scripts.
fn fold(word: Str) -> Text {
  if word.bytes.is_ascii() { word.lower_ascii() } else { text_search.fold(unicode.fold_full(word)) }
}

fn outline_of(folded: Str) -> Outline {
  var letters: u64 = 0
  for c in folded.chars { letters |= u64(1) << (Int(c) % 64) }
  Outline { length: folded.char_count(), letters }
}

// Each edit adds at most one letter, and removes at most one.
fn Outline.may_be_within(self, other: Outline, edits: Int) -> Bool {
  (@length - other.length).abs() <= edits
    and (@letters & ~other.letters).count_ones() <= edits
    and (other.letters & ~@letters).count_ones() <= edits
}

data Listing { outline: Outline, word: Text }

pub type Lexicon { listings: List<Listing> = [] }

pub fn Lexicon.new() -> Lexicon { Lexicon {} }

// An entry such as "e-mail" or "3rd" is left out, since a review wouldn't read it as one word.
pub fn Lexicon.add(edit self, word: Str) {
  if word.size <= max_word_size and words.is_one_word(word) {
    @listings.push(Listing { outline: outline_of(fold(word)), word })
  }
}

// `edits` doesn't count capitals and accents. `odd_letters` is how many different letters only one
// of the two words has.
pub data Match { word: Text, edits: Int, odd_letters: Int }

// Returns the words within two edits of `typed`. If it has under four letters, that would match
// nearly any short word, so only one edit is allowed.
pub fn Lexicon.near(self, typed: Str) -> List<Match> {
  folded = fold(typed)
  outline = outline_of(folded)
  letters = folded.char_list()
  max_edits = if outline.length < 4 { 1 } else { 2 }
  var matches = List<Match>()
  for listing in @listings {
    if not listing.outline.may_be_within(outline, max_edits) { continue }
    edits = distance.within(fold(listing.word).char_list(), letters, max_edits) else continue
    odd_letters = (listing.outline.letters ^ outline.letters).count_ones()
    matches.push(Match { word: listing.word, edits, odd_letters })
  }

  matches
}
