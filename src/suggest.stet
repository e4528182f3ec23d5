// Suggests corrections for a doubtful word.
import unicode
import ./checker { Checker }
import ./learned
import ./lexicon { Match }
import ./words
import ./writing

pub const max_suggestions = 8

// What a suggestion was made from, apart from the way that one occurrence is written. A split has
// the key of its first part, since that part's size in bytes depends on how it's written. Words
// that the caller typed are kept as a dictionary would list them.
pub type Source = listed(Text) | split(first_key: Text)

pub data Suggestion { text: Text, source: Source }

// Orders matches from the likeliest. A dictionary doesn't say how common its words are, so this
// goes by how people slip: they swap and double letters, and seldom get the first one wrong.
fn rank(found: Match, typed: Str) -> (Int, Bool, Int, Int, Text) {
  is_unlikely_name = writing.has_capital(found.word) and not writing.has_capital(typed)
  shared_start = unicode.lower(found.word).common_prefix(unicode.lower(typed)).size
  (found.edits, is_unlikely_name, found.odd_letters, -shared_start, found.word)
}

spec fn is_split_of(word: Str, phrase: Text) -> Bool {
  any at in 1..word.size {
    phrase.bytes == word.bytes[..at] + " ".bytes + word.bytes[at..]
  }
}

// Whether the guess is the word's own letters with a space among them, or imitates its capitals.
pub spec fn is_written_like(word: Str, guess: Text) -> Bool {
  opaque
  is_split_of(word, guess) or any listed: Text { writing.imitates(word, listed, guess) }
}

// Returns each way to put a space in `word`, as "alot" becomes "a lot".
fn splits(word: Str) -> List<Suggestion> {
  claim every phrase in result { is_split_of(word, phrase.text) }

  var phrases = List<Suggestion>()
  for at in 1..word.size {
    first = word.slice(0, at) else continue
    second = word.slice(at, word.size) else continue
    if words.is_one_word(first) and words.is_one_word(second) {
      phrases.push(Suggestion { text: "{first} {second}", source: :split(learned.key_of(first)) })
    }
  }

  phrases
}

fn near(checker: Checker, typed: Str) -> List<Match> {
  checker.dictionary.lexicon.near(typed) + checker.taught.lexicon.near(typed)
}

// Returns guesses, likeliest first and capitalized like `word`. Nothing has checked them yet.
fn guesses(checker: Checker, word: Str) -> List<Suggestion> {
  claim every guess in result { is_written_like(word, guess.text) }

  if word.size > lexicon.max_word_size { return [] }
  typed = writing.normalize(word)
  var matches = near(checker, typed)
  matches.sort_by(found => rank(found, typed))
  cased = matches.map(found => Suggestion {
    text: writing.imitate(found.word, word),
    source: :listed(found.word),
  })

  prove every i, guess in cased { writing.imitates(word, matches[i].word, guess.text) }
  prove every guess in cased { is_written_like(word, guess.text) } by {
    unfold is_written_like(word, guess.text)
  }

  // A missing space is one edit too.
  close_count = matches.count(found => found.edits <= 1)
  cased[..close_count] + splits(word) + cased[close_count..]
}

// Several words may be shown as one suggestion, as "Polish" and "polish" are in capitals.
fn plainest_source(shown: Suggestion, among: [Suggestion]) -> Source {
  alike = among.filter_map(guess => {
    if guess.text == shown.text and guess.source is :listed(listed) { listed } else { none }
  })

  plainest =
    alike.min_by(listed => (writing.capital_count(listed), listed)) else return shown.source
  :listed(plainest)
}

fn has_banned_word(checker: Checker, phrase: Str) -> Bool {
  phrase.words().any(part => checker.dictionary.is_never_suggested(part))
}

// An earlier correction is held to the same rules as any suggestion. It may have been typed, or
// picked from another dictionary.
fn offer_again(checker: Checker, source: Source, word: Str) -> Suggestion? {
  if word.size > lexicon.max_word_size { return none }
  text = try correction_from(checker, source, word)
  if has_banned_word(checker, text) { none } else { Suggestion { text, source } }
}

// `latest` is how the caller last corrected this word.
pub fn corrections(checker: Checker, word: Str, latest: Source? = none) -> List<Suggestion> {
  // A review of any suggestion would find nothing to ask about.
  claim every suggestion in result { checker.unknown_words(suggestion.text, 0).is_empty() }
  claim every suggestion in result { is_written_like(word, suggestion.text) }
  claim result.size <= max_suggestions

  // The latest correction leads if it may be offered, and picking it would remember the same one.
  claim if latest is some(source) and offer_again(checker, source, word) is some(again) {
    result.first() == Suggestion { text: again.text, source }
  }

  claim every j in 0..result.size {
    every i in 0..j { result[i].text != result[j].text }
  }

  var suggestions = List<Suggestion>()
  first = if latest is some(source) { offer_again(checker, source, word) } else { none }
  if first is some(again) { suggestions.push(again) }
  usual = guesses(checker, word)
  for guess in usual {
    if suggestions.size == max_suggestions { break }
    if not checker.accepts_all(guess.text) { continue }
    if has_banned_word(checker, guess.text) { continue }
    if first is some(again) and writing.normalize(again.text) == writing.normalize(guess.text) {
      continue
    }

    if suggestions.any(shown => shown.text == guess.text) { continue }
    suggestions.push(Suggestion { text: guess.text, source: plainest_source(guess, usual) })
  }

  suggestions
}

// What to suggest for other occurrences of `word`, once the caller has typed `text` for this one.
// Returns none unless it's words with single spaces between them, and short enough to suggest.
pub fn typed_source(text: Str, word: Str) -> Source? {
  if text.size > lexicon.max_word_size { return none }
  if not text.split(' ').all(part => words.is_one_word(part)) { return none }
  lowered = unicode.lower(text)
  needs_capitals = writing.adapt_typed(lowered, word) != writing.adapt_typed(text, word)
  :listed(writing.normalize(if needs_capitals { text } else { lowered }))
}

// Puts a space after the part of `word` that has this key, if that leaves two words.
fn split_after(first_key: Str, word: Str) -> Text? {
  claim if result is some(phrase) { is_split_of(word, phrase) }

  // A longer part never has a shorter key. Trying every place would be too slow for a word that's
  // written in a hundred thousand ways.
  places = unicode.char_indices(word).list().filter(((_, c)) => unicode.is_letter(c))
  count = places.partition_point(((at, _)) => learned.key_of(word[..at]).size <= first_key.size)
  (at, _) = try places.get(count - 1)
  (first, second) = (word[..at], word[at..])
  if learned.key_of(first) != first_key { return none }
  if words.is_one_word(first) and words.is_one_word(second) { "{first} {second}" } else { none }
}

// Writes a correction as it would be suggested for `word`, unless that wouldn't pass the checker.
pub fn correction_from(checker: Checker, source: Source, word: Str) -> Text? {
  claim if result is some(correction) { checker.unknown_words(correction, 0).is_empty() }
  claim if result is some(correction) { is_written_like(word, correction) }

  guess = match source {
    :listed(listed) => writing.imitate(listed, word)
    :split(first_key) => try split_after(first_key, word)
  }

  if checker.accepts_all(guess) { guess } else { none }
}
