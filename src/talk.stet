// Holds the conversation on one connection.
import net
import tasks
import server/listener { Connection, EndReason }
import ./answers { Next, Progress, carry_out, has_learned_since, was_taught }
import ./background { in_background }
import ./catalog { Catalog }
import ./checker { Checker }
import ./dictionary { Dictionary }
import ./draft { Draft, Passage }
import ./learned { Learned }
import ./prose
import ./protocol { Answer, Goodbye, Question, Refusal }
import ./remembered { Remembered }
import ./suggest { Suggestion }

pub const options: listener.Options = listener.Options {
  idle_timeout: 30m,  // A person may be thinking about a word.
  read_timeout: 1m,
  request_read_timeout: 5m,
  shutdown_timeout: 4s,
  files_per_connection: 0,
  memory_per_connection: 32 << 20,
  // Normalizing a word of 4 MiB that's all accents takes about 140 MB.
  limits: tasks.Limits { cpu: :per_slice(10s), memory: 256 << 20 },
}

pub fn handle_connection(edit connection: Connection, catalog: Catalog) {
  connection.send("READY spelling 1\n")
  serve_commands(edit connection, catalog) catch Goodbye(goodbye) {
    connection.send(goodbye.line())
  }
}

fn refuse(edit connection: Connection, refusal: Refusal) { connection.send(refusal.line()) }

fn serve_commands(edit connection: Connection, catalog: Catalog) {
  // A session starts with no learned words, and never starts over.
  claim Learned.new.calls.size <= 1
  claim never uses learned.add_key except [carry_out]

  // The same goes for its corrections, which only its own caller's answers change.
  claim Remembered.new.calls.size <= 1
  claim never uses Remembered.put except [carry_out]
  claim never uses Remembered.undo except [carry_out]

  // Each review starts with all the words that this caller has taught, and with no others.
  claim before review(_, _, known, _, _) {
    every key: Text { known.has_key(key) == was_taught(key) }
  }

  claim before review(_, _, _, _, document) {
    last protocol.read_command returned :review(document)
  }

  var chosen: read Dictionary? = none, taught = Learned.new(), memory = Remembered.new()
  loop {
    // Only a review changes the list, and only by LEARN.
    invariant every key: Text { taught.has_key(key) == was_taught(key) }

    match protocol.read_command(edit connection) {
      :dictionaries => connection.send("DICTIONARIES {catalog.keys().join(" ")}\n")
      :use(name) if catalog.has(name) => {
        chosen = catalog.get(name)
        connection.send("OK\n")
      }
      :use(_) => refuse(edit connection, :unknown_dictionary)
      :review(document) => match chosen {
        some(dictionary) => review(edit connection, dictionary, edit taught, edit memory, document)
        none => refuse(edit connection, :no_dictionary)
      }
      :answer(_) => refuse(edit connection, :not_reviewing)
      :quit => fail Goodbye.quit
      :unknown => fail Goodbye.bad_command  // The caller may be speaking some other protocol.
    }
  }
}

// Returns the text up to the next doubtful word, and the suggestions for that word.
fn search(checker: Checker, memory: Remembered, draft: Draft) -> (Passage, List<Suggestion>) {
  spec found = result.0.word_after(draft.original)
  claim draft.leads_with(result.0) and found == draft.open_words(checker, draft.position).first()

  // The caller is never asked about a word that it has taught, or that's in the dictionary.
  claim if found is some(word) {
    not checker.taught.has(word.text) and not checker.dictionary.accepts(word.text)
  }

  claim every suggestion in result.1 { checker.unknown_words(suggestion.text, 0).is_empty() }
  claim if found is some(word) {
    every suggestion in result.1 { suggest.is_written_like(word.text, suggestion.text) }
  }

  passage = draft.next_passage(checker)
  word = passage.word_after(draft.original) else return (passage, [])
  suggestions = suggest.corrections(checker, word.text, memory.get(word.text))
  (passage, suggestions)
}

// Hands the search to another thread, and moves the draft on to what it found.
fn await_question(checker: Checker, memory: Remembered, edit draft: Draft) -> Question? {
  from draft
  claim if succeeds {
    result?.word == (old draft).open_words(checker, (old draft).position).first()
  }

  claim if succeeds and result is some(question) { draft.stands_at(question.word) }
  claim if succeeds and result is some(question) { not checker.taught.has(question.word.text) }
  claim if succeeds and result is some(question) {
    every suggestion in question.suggestions {
      checker.unknown_words(suggestion.text, 0).is_empty()
    }
  }

  claim if succeeds and result is some(Question { word, suggestions }) {
    every suggestion in suggestions { suggest.is_written_like(word.text, suggestion.text) }
  }

  // Moving on changes neither the text, nor what's settled, nor what can be taken back.
  claim draft.text() == (old draft).text() and identical(draft.settled, (old draft).settled)
  claim draft.has_history_of(old draft)

  (passage, suggestions) = in_background(() => search(checker, memory, draft))
  word = passage.word_after(draft.original)
  draft.advance(passage)
  Question { word: try word, suggestions }
}

// Only settled words make this a search, which needs another thread.
fn await_text(draft: Draft) -> List<u8> {
  claim if succeeds { result == draft.text() }

  if draft.settled.is_empty() { draft.finish() } else { in_background(() => draft.finish()) }
}

// Whether the review's next search is due to begin at `from`: at the start of the document, and
// after that where the last answer left the draft.
spec fn is_due_at(from: Size) -> Bool {
  (ask never called and from == 0)
    or (last ask(_, _, answered, _, _, _) returned :go_on and from == answered.draft.position)
}

// Asks about each doubtful word in turn, and then sends the document back.
fn review(
  edit connection: Connection,
  dictionary: Dictionary,
  edit taught: Learned,
  edit memory: Remembered,
  document: [u8],
) {
  // What's sent back is a draft of the document, which only the caller's answers have changed.
  claim before Draft.new(original, text) { original == document and text == prose.of(document) }
  claim Draft.new.calls.size <= 1
  claim before carry_out(answer, _, _, _, _, _) { last read_answer returned answer }
  claim never uses Draft.replace except [carry_out]
  claim never uses Draft.keep except [carry_out]
  claim never uses Draft.settle except [carry_out]
  claim never uses Draft.undo except [carry_out]
  claim never uses Draft.make_final except [carry_out]
  claim before protocol.send_document(_, corrected) { last await_text returned corrected }

  // It's sent once, after the last question.
  claim if succeeds { protocol.send_document.calls.size == 1 }
  claim before ask(_, _, _, _, _, _) { protocol.send_document never called }

  // Each question is about the next unknown word that isn't settled, and no suggestion has one.
  claim before ask(_, question, progress, known, _, _) {
    spec checker = Checker { dictionary, taught: known }
    any from: Size {
      is_due_at(from) and progress.draft.open_words(checker, from).first() == question.word
    }
  }

  claim before ask(_, question, _, known, _, _) {
    every suggestion in question.suggestions {
      Checker { dictionary, taught: known }.unknown_words(suggestion.text, 0).is_empty()
    }
  }

  // They follow the word's capitalization.
  claim before ask(_, question, _, _, _, _) {
    every suggestion in question.suggestions {
      suggest.is_written_like(question.word.text, suggestion.text)
    }
  }

  // Its offsets hold the word that it shows, in the document as that was sent.
  claim before ask(_, question, progress, _, _, _) {
    spec draft = progress.draft
    draft.original == document
      and draft.prose == prose.of(document)
      and draft.position == question.word.start
      and question.word.end() <= document.size
      and document[question.word.start..question.word.end()] == question.word.text.bytes
  }

  // The review ends only when the caller says so, or when every unknown word that's left is
  // settled.
  claim before await_text(draft) {
    draft.original == document and draft.prose == prose.of(document)
  }

  claim if succeeds {
    last ask returned :stop
      or (last await_text(final) returned _ and any from: Size {
        is_due_at(from) and final.open_words(Checker { dictionary, taught }, from).is_empty()
      })
  }

  // No question is about a word that was learned, in this review or before it.
  claim before ask(_, question, _, _, _, _) {
    if learned.key_of(question.word.text) returns key {
      not (old taught).has_key(key) and not was_taught(key)
    }
  }

  claim if succeeds { has_learned_since(old taught, taught) }

  text = in_background(() => prose.of(document))
  var progress = Progress { draft: Draft.new(document, text) }
  loop {
    invariant is_due_at(progress.draft.position)
    invariant progress.draft.original == document and progress.draft.prose == text
    invariant has_learned_since(old taught, taught)

    question =
      await_question(Checker { dictionary, taught }, memory, edit progress.draft) else break
    prove not taught.has(question.word.text)
    prove every suggestion in question.suggestions {
      suggest.is_written_like(question.word.text, suggestion.text)
    }

    prove every suggestion in question.suggestions {
      Checker { dictionary, taught }.unknown_words(suggestion.text, 0).is_empty()
    }

    if ask(edit connection, question, edit progress, edit taught, dictionary, edit memory)
        is :stop {
      break
    }
  }

  protocol.send_document(edit connection, await_text(progress.draft))
}

// Sends the question, and reads answers until one of them can be carried out.
fn ask(
  edit connection: Connection,
  question: Question,
  edit progress: Progress,
  edit taught: Learned,
  dictionary: Dictionary,
  edit memory: Remembered,
) -> Next {
  proved require progress.draft.stands_at(question.word)

  // The caller is sent this question first, and then nothing but refusals.
  claim before Connection.send(_, bytes) {
    if Connection.send never called {
      bytes == question.line().bytes
    } else {
      any refusal: Refusal { bytes == refusal.line().bytes }
    }
  }

  // An answer is applied to the question that was sent, and only FINISH stops the review.
  claim before carry_out(_, answered, _, _, _, _) {
    answered == question and Connection.send returned _
  }

  claim if succeeds { carry_out returned _ }
  claim if succeeds { (result is :stop) == last read_answer returned :finish }

  claim if succeeds { has_learned_since(old taught, taught) }
  claim progress.draft.original == old progress.draft.original
  claim progress.draft.prose == old progress.draft.prose
  claim if succeeds and result is :go_on {
    progress.draft.position == question.word.end() or last read_answer returned :undo
  }

  connection.send(question.line())
  loop {
    invariant identical(taught, old taught) and not carry_out returned _
    invariant identical(progress, old progress) and learned.add_key never called

    answer = read_answer(edit connection)
    {
      return carry_out(answer, question, edit progress, edit taught, dictionary, edit memory)
    } catch Refusal(refusal) {
      refuse(edit connection, refusal)
    }
  }
}

// A slip doesn't end the session here, since the caller would lose its corrections.
fn read_answer(edit connection: Connection) -> Answer {
  claim if succeeds {
    last protocol.read_command returned :answer(answer) and answer == result
  }

  loop {
    match protocol.read_command(edit connection) {
      :answer(answer) => return answer
      :quit => fail Goodbye.quit
      :dictionaries | :use(_) | :review(_) | :unknown => refuse(edit connection, :answer_expected)
    }
  }
}

// The listener calls this when a connection ends, unless handle_connection returned normally.
pub fn send_goodbye(socket: net.Conn, reason: EndReason) {
  goodbye: Goodbye = match reason {
    :full => :full
    :idle => :idle
    :draining => :shutdown
    :too_long => :line_too_long
    :stopped(_) | :closed | :aborted => return
  }

  _ = Net.write(socket, goodbye.line())
}
