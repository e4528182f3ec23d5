// Carries out the caller's answer to a question.
import ./background { in_background }
import ./checker { Checker }
import ./dictionary { Dictionary }
import ./draft { Draft }
import ./learned { Learned }
import ./protocol { Answer, Choice, Question, Refusal }
import ./remembered { Change, History, Remembered }
import ./repeats
import ./suggest { Suggestion }
import ./words { Word }
import ./writing

// Whether LEARN was carried out for a word with this key. `carry_out` claims that only it adds one.
pub spec fn was_taught(key: Text) -> Bool {
  any learned.add_key(_, added) returned _ { added == key }
}

pub spec fn has_learned_since(earlier: Learned, now: Learned) -> Bool {
  every key: Text {
    now.has_key(key) == (earlier.has_key(key) or was_taught(key))
  }
}

// What a review's answers have done so far. Each one that can be taken back has a mark in the
// draft, and an item in the history of remembered corrections.
pub data Progress { draft: Draft, history: History = History.new() }

pub type Next = go_on | stop

// Whether the choice asks for `replacement` in place of the word that was shown.
spec fn asks_for(choice: Choice<Int>, question: Question, replacement: [u8]) -> Bool {
  match choice {
    :pick(number) => 1 <= number <= question.suggestions.size
      and replacement == question.suggestions[number - 1].text.bytes
    :replace(text) => replacement == writing.adapt_typed(text, question.word.text).bytes
    :exact(text) => replacement == text.bytes
    :skip => replacement == question.word.text.bytes
  }
}

// Whether the replacement would take the document past the 8 MiB that README.md allows.
spec fn is_too_much(draft: Draft, word: Word, replacement: Str) -> Bool {
  draft.text().size - word.text.size + replacement.size > 8 << 20
}

pub fn carry_out(
  answer: Answer,
  question: Question,
  edit progress: Progress,
  edit taught: Learned,
  dictionary: Dictionary,
  edit memory: Remembered,
) -> Next {
  proved require progress.draft.stands_at(question.word)
  claim progress.draft.original == (old progress.draft).original
    and progress.draft.prose == (old progress.draft).prose
  claim if succeeds { (result is :stop) == (answer is :finish) }
  claim if succeeds and answer is :once(_) | :all(_) | :learn {
    progress.draft.position == question.word.end()
  }

  // Only an answer that asks for it changes the document, and without ALL, just in the word's
  // place.
  claim if fails or answer is :once(:skip) | :learn | :finish {
    progress.draft.text() == (old progress.draft).text()
  }

  claim Draft.replace.calls.size <= 1
  claim before Draft.replace(changed, end, replacement) {
    changed.position == question.word.start and end == question.word.end() and match answer {
      :once(choice) | :all(choice) => asks_for(choice, question, replacement)
      :learn | :finish | :undo => false
    }
  }

  claim before Draft.settle(_, _) { answer is :all(_) }

  // An answer that asks for a change gets one, unless it's refused.
  claim if succeeds and answer is :once(:pick(_) | :replace(_) | :exact(_)) | :all(_) {
    Draft.replace returned _
  }

  // It's refused only for a suggestion or an answer that isn't there, or for want of room.
  claim if fails {
    match answer {
      :once(:pick(number)) => not 1 <= number <= question.suggestions.size
        or is_too_much(progress.draft, question.word, question.suggestions[number - 1].text)
      :once(:replace(text)) =>
        is_too_much(progress.draft, question.word, writing.adapt_typed(text, question.word.text))
      :once(:exact(text)) => is_too_much(progress.draft, question.word, text)
      :all(_) => true
      :learn => taught.total_size + question.word.text.size > 256 << 10
      :undo => not progress.draft.can_undo()
      :once(:skip) | :finish => false
    }
  }

  // UNDO goes back one answer, but never past a LEARN. A refused command isn't an answer.
  claim if fails { identical(progress, old progress) }
  claim if succeeds and answer is :once(_) | :all(_) { progress.draft.follows(old progress.draft) }
  claim if succeeds and answer is :undo { (old progress.draft).follows(progress.draft) }
  claim if succeeds and answer is :learn { not progress.draft.can_undo() }

  // LEARN teaches the word that was shown, and no other answer teaches anything.
  claim if succeeds and answer is :learn { taught.has(question.word.text) }
  claim before learned.add_key(_, key) {
    answer is :learn and key == learned.key_of(question.word.text)
  }

  claim if succeeds { has_learned_since(old taught, taught) }
  claim if fails or answer is not :learn {
    identical(taught, old taught) and learned.add_key never called
  }

  // Only a PICK or a REPLACE that was carried out is remembered, for the word that was shown.
  claim before Remembered.put(_, corrected, _) {
    corrected == question.word.text
      and Draft.replace returned _
      and answer is :once(:pick(_) | :replace(_)) | :all(:pick(_) | :replace(_))
  }

  claim before Remembered.undo(_, _) { answer is :undo and Draft.undo returned _ }
  claim if fails { identical(memory, old memory) }

  word = question.word
  match answer {
    :once(sent) | :all(sent) => {
      choice = look_up(sent, question.suggestions)
      if answer is :all(_) {
        correct_all(edit progress.draft, Checker { dictionary, taught }, word, choice)
      } else if choice is :skip {
        progress.draft.keep(word.end())
      } else {
        correct(edit progress.draft, word, replacement_for(choice, word.text))
      }

      progress.history.push(remember(edit memory, choice, word.text))
    }
    :learn => {
      if not taught.add(word.text) { fail Refusal.learned_full }
      progress.draft.keep(word.end())
      progress.make_final()  // An earlier question may have been about the word that's now learned.
    }
    :undo => progress.undo(edit memory)
    :finish => return :stop
  }

  :go_on
}

fn Progress.undo(edit self, edit memory: Remembered) {
  if not @draft.can_undo() { fail Refusal.nothing_to_undo }
  @draft.undo()
  if @history.pop() is some(change) { memory.undo(change) }
}

fn Progress.make_final(edit self) {
  @draft.make_final()
  @history = History.new()
}

// Puts the suggestion that was picked in place of its number.
fn look_up(choice: Choice<Int>, suggestions: [Suggestion]) -> Choice<Suggestion> {
  match choice {
    :pick(number) if 1 <= number <= suggestions.size => :pick(suggestions[number - 1])
    :pick(_) => fail Refusal.no_such_suggestion
    :replace(text) => :replace(text)
    :exact(text) => :exact(text)
    :skip => :skip
  }
}

fn replacement_for(choice: Choice<Suggestion>, word: Str) -> Text {
  match choice {
    :pick(picked) => picked.text
    :replace(text) => writing.adapt_typed(text, word)
    :exact(text) => text
    :skip => word
  }
}

fn remember(edit memory: Remembered, choice: Choice<Suggestion>, word: Str) -> Change? {
  source = match choice {
    :pick(picked) => picked.source
    :replace(text) => try suggest.typed_source(text, word)
    :exact(_) | :skip => return none
  }

  memory.put(word, source)
}

// `later_growth` is what the same answer is about to add further on.
fn correct(edit draft: Draft, word: Word, replacement: Str, later_growth: Int = 0) {
  proved require draft.stands_at(word)
  claim if succeeds { draft.text().size + later_growth <= 8 << 20 }

  if draft.size - word.text.size + replacement.size + later_growth > protocol.max_corrected_size {
    fail Refusal.too_large
  }

  draft.replace(word.end(), replacement)
}

fn correct_all(edit draft: Draft, checker: Checker, word: Word, choice: Choice<Suggestion>) {
  proved require draft.stands_at(word)
  claim if fails { identical(draft, old draft) }
  claim if succeeds { draft.follows(old draft) and draft.position == word.end() }

  claim if succeeds { draft.text().size <= 8 << 20 }
  claim Draft.replace.calls.size <= 1
  claim if succeeds { Draft.replace returned _ }

  // It settles nothing but spellings of this word that would have been questioned.
  claim every spelling: Text {
    draft.settled.get(spelling) == (old draft).settled.get(spelling)
      or (repeats.is_repeat(checker, word, spelling) and not (old draft).settled.has(spelling))
  }

  found = in_background(() => repeats.settlement(draft, checker, word, choice))
  later = found else fail Refusal.too_large
  correct(edit draft, word, replacement_for(choice, word.text), later.growth)
  draft.settle(later)
}
