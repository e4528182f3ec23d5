// Finds the code that a document marks as Markdown does: in backticks, or between fences.

const backticks = ascii_set("`")
const tildes = ascii_set("~")
const margin = ascii_set(" \t>")
const margin_or_bullet = ascii_set(" \t>-*+.)0123456789")

// A line that begins with three or more backticks or tildes. `label` is the rest of that line.
data Fence { marks: [u8], label: [u8] }

fn fence_at(line: [u8], start: Size) -> Fence? {
  end = max(line.skip(start, backticks), line.skip(start, tildes))
  if end - start < 3 { return none }
  Fence { marks: line[start..end], label: line[end..].trim() }
}

fn opening_fence(line: [u8]) -> Fence? {
  fence = try fence_at(line, line.skip(0, margin_or_bullet))
  is_inline_code = fence.marks[0] == '`' and fence.label.has('`')
  if is_inline_code { none } else { fence }
}

fn Fence.is_closed_by(self, line: [u8]) -> Bool {
  closing = fence_at(line, line.skip(0, margin)) else return false
  closing.label.is_empty() and closing.marks.starts_with(@marks)
}

// Returns where the next run of backticks starts and ends.
fn next_run(text: [u8], from: Size) -> (Size, Size)? {
  start = from + try text[from..].find('`')
  (start, text.skip(start, backticks))
}

// A run of backticks opens code, if a later run in the paragraph has the same length.
fn blank_out_spans(edit paragraph: [u8]) {
  // Knowing this first keeps the work linear, however many runs are never closed.
  var last_start_by_length = Map<Int, Int>(), at: Size = 0
  while next_run(paragraph, at) is some((start, end)) {
    last_start_by_length[end - start] = start
    at = end
  }

  at = 0
  while next_run(paragraph, at) is some((first, end)) {
    start = if paragraph[..first].ends_with("\\") { first + 1 } else { first }
    at = end
    if last_start_by_length.get(end - start) is some(last) and last > end {
      while next_run(paragraph, at) is some((closing_start, closing_end)) {
        at = closing_end
        if closing_end - closing_start == end - start { break }
      }

      paragraph[start..at].fill(' ')
    }
  }
}

// Returns a copy of the document with spaces in place of its code. A fence that is never closed
// runs to the end.
pub fn without_code(document: [u8]) -> List<u8> {
  var prose = copy document, open: Fence? = none, paragraph_start: Size = 0, start: Size = 0
  while start < document.size {
    end = start + document[start..].find_or_end('\n')
    line = document[start..end]
    if open is some(fence) {
      prose[start..end].fill(' ')
      if fence.is_closed_by(line) { open = none }
    } else {
      open = opening_fence(line)
      if open is not none { prose[start..end].fill(' ') }
      if open is not none or line.trim().is_empty() {
        blank_out_spans(edit prose[paragraph_start..start])
        paragraph_start = start
      }
    }

    start = end + 1
  }

  blank_out_spans(edit prose[paragraph_start..])
  prose
}
