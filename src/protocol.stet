// What callers send and what they're told, and how both are written on the wire.
import server/listener { Connection }
import ./suggest { Suggestion }
import ./words { Word }

pub const max_line_size = 4096
pub const max_document_size = 4 << 20
pub const max_corrected_size = 2 * max_document_size

// An answer that can be given for one occurrence of a word, or for all that are left. A pick is a
// number as the caller sends it, and a Suggestion once that has been looked up.
pub type Choice<Pick> = pick(Pick) | replace(Text) | exact(Text) | skip

// What to do about the doubtful word.
pub type Answer = once(Choice<Int>) | all(Choice<Int>) | learn | finish | undo

pub type Command =
  | dictionaries
  | use(name: Text)
  | review(document: List<u8>)
  | answer(Answer)
  | quit
  | unknown

// Why a command had no effect. The session carries on after any of these.
pub table Refusal    | code: Str            | explanation: Str {
  unknown_dictionary | "unknown-dictionary" | "DICTIONARIES lists the names"
  no_dictionary      | "no-dictionary"      | "choose one with USE first"
  not_reviewing      | "not-reviewing"      | "send a document with REVIEW first"
  answer_expected    | "answer-expected"    | "answer for the word, or FINISH"
  no_such_suggestion | "no-such-suggestion" | "suggestions are counted from 1"
  too_large          | "too-large"          | "the corrected document would be over its limit"
  learned_full       | "learned-full"       | "this session has no room for the word"
  nothing_to_undo    | "nothing-to-undo"    | "this review has no answer that can be taken back"
}

pub fn Refusal.line(self) -> Text { "ERROR {@code} {@explanation}\n" }

// Why a session ends.
pub table Goodbye | code: Str {
  quit            | "quit"
  bad_command     | "bad-command"
  bad_size        | "bad-size"
  too_large       | "too-large"
  line_too_long   | "line-too-long"
  idle            | "idle"
  full            | "full"
  shutdown        | "shutdown"
}

pub fn Goodbye.line(self) -> Text { "BYE {@code}\n" }

// If the size is wrong, there's no telling where the document ends and the commands resume. So the
// session ends, before any of the document is taken for an answer.
fn read_document(edit connection: Connection, size_field: [u8]) -> List<u8> {
  if size_field.is_empty() or not size_field.all(b => b.is_digit()) { fail Goodbye.bad_size }
  size = size_field.parse_digits_max(10, max_document_size) else fail Goodbye.too_large
  document = connection.read_exact(size)
  if not connection.read_line(max_line_size).is_empty() { fail Goodbye.bad_size }
  document
}

fn parse_choice(line: Str) -> Choice<Int>? {
  (name, argument) = line.cut(' ')
  match (name.upper_ascii()[..], argument) {
    ("PICK", some(digits)) => :pick(try digits.parse_digits(10))
    ("REPLACE", some(text)) if not text.is_empty() => :replace(text)
    ("EXACT", some(text)) => :exact(text)
    ("SKIP", none) => :skip
    else => none
  }
}

fn parse_line(line: Str) -> Command {
  (name, argument) = line.cut(' ')
  match (name.upper_ascii()[..], argument) {
    ("DICTIONARIES", none) => :dictionaries
    ("USE", some(chosen)) => :use(chosen)
    ("ALL", some(rest)) => :answer(:all(parse_choice(rest) else return :unknown))
    ("LEARN", none) => :answer(:learn)
    ("FINISH", none) => :answer(:finish)
    ("UNDO", none) => :answer(:undo)
    ("QUIT", none) => :quit
    else => :answer(:once(parse_choice(line) else return :unknown))
  }
}

// Waits for a command, with its document if it has one. Its name may be in either case.
pub fn read_command(edit connection: Connection) -> Command {
  // A document is the bytes that came straight after its line, however they were split up.
  claim if succeeds and result is :review(document) { last Connection.read_exact returned document }
  claim before Connection.read_exact(_, size) {
    Connection.read_line.calls.size == 1
      and last Connection.read_line returned line
      and line.cut(' ').1 is some(digits)
      and digits.parse_digits(10) == size
  }

  connection.mark_idle()  // A shutdown doesn't wait for a caller that is between commands.
  line = connection.read_line(max_line_size)
  (first, rest) = line.cut(' ')
  if first.equals_no_case_ascii("REVIEW") {
    return :review(read_document(edit connection, rest else fail Goodbye.bad_size))
  }

  parse_line(line.utf8() else return :unknown)
}

pub data Question { word: Word, suggestions: List<Suggestion> }

pub fn Question.line(self) -> Text {
  // The line shows this question's own offset and word, and its suggestions in their order.
  spec shown = "UNKNOWN ".bytes + signed_decimal(@word.start) + " ".bytes + @word.text.bytes
  claim if @suggestions.is_empty() { result.bytes == shown + "\n".bytes }
  claim if not @suggestions.is_empty() {
    result.bytes
      == shown
        + ": ".bytes
        + @suggestions.map(offered => offered.text).join(", ").bytes
        + "\n".bytes
  }

  texts = @suggestions.map(offered => offered.text)
  offer = if texts.is_empty() { "" } else { ": {texts.join(", ")}" }
  "UNKNOWN {@word.start} {@word.text}{offer}\n"
}

pub fn send_document(edit connection: Connection, document: [u8]) {
  claim if succeeds { Connection.send.calls.size == 1 }
  claim before Connection.send(_, bytes) {
    bytes == "DONE ".bytes + signed_decimal(document.size) + "\n".bytes + document + "\n".bytes
  }

  connection.send(concat(["DONE {document.size}\n", document, "\n"]))
}
