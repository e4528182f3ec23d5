// Finds the code that a document marks as Markdown does: in backticks, or between fences.
part code/lines, code/fences, code/paragraphs

const backticks = ascii_set("`")
const byte_order_mark = "\u{feff}"

// Whether `text` is `earlier`, except that some of its bytes may have become spaces.
spec fn is_blanked_from(text: [u8], earlier: [u8]) -> Bool {
  text.size == earlier.size and every at, byte in text { byte == earlier[at] or byte == ' ' }
}

// Two backslashes stand for one, and escape nothing more.
fn ends_in_escape(text: [u8]) -> Bool {
  last_other = text.find_last_where(b => b != '\\') else -1
  (text.size - last_other) % 2 == 0
}

// Returns where the next run of backticks starts and ends.
fn next_run(text: [u8], from: Size) -> (Size, Size)? {
  start = from + try text[from..].find('`')
  (start, text.skip(start, backticks))
}

// A run of backticks opens code, if a later run in the paragraph has the same length.
fn blank_out_spans(edit paragraph: [u8]) {
  claim is_blanked_from(paragraph, old paragraph)

  // Knowing this first keeps the work linear, however many runs are never closed.
  var last_start_by_length = Map<Int, Int>(), at: Size = 0
  while next_run(paragraph, at) is some((start, end)) {
    last_start_by_length[end - start] = start
    at = end
  }

  at = 0
  while next_run(paragraph, at) is some((first, end)) {
    start = if ends_in_escape(paragraph[..first]) { first + 1 } else { first }
    at = end
    if last_start_by_length.get(end - start) is some(last) and last > end {
      while next_run(paragraph, at) is some((closing_start, closing_end)) {
        at = closing_end
        if closing_end - closing_start == end - start { break }
      }

      paragraph[start..at].fill(' ')
    }
  }
}

// `prose` starts as a copy of `document`, which has no byte order mark.
fn blank_out(edit prose: [u8], document: [u8]) {
  claim is_blanked_from(prose, old prose)

  strays = find_strays(document)
  var paragraph = Paragraph { start: 0, shape: :alone }
  var above: Line? = none, next = line_at(document, 0)
  while next is some(line) {
    role = line.role(above, strays)
    if role is :opening(fence) {
      above = none
      next = line_at(document, blank_out_block(edit prose, document, line, fence))
    } else {
      above = line
      next = line_at(document, line.next_start)
    }

    if paragraph.break_at(line, role, below: next) is some(shape) {
      blank_out_spans(edit prose[paragraph.start..line.start])
      paragraph = Paragraph { start: line.start, shape }
    }
  }

  blank_out_spans(edit prose[paragraph.start..])
}

// Returns a copy of the document with spaces in place of its code.
pub fn without_code(document: [u8]) -> List<u8> {
  claim is_blanked_from(result, document)

  start: Size = if document.starts_with(byte_order_mark) { byte_order_mark.size } else { 0 }
  var prose = copy document
  blank_out(edit prose[start..], document[start..])
  prose
}
