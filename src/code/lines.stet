// Reads a line's margin and marks once, for all the rules that go by them.
part of code

const margin_marks = ascii_set(" \t>")
const line_ends = ascii_set("\r\n")
const digits = ascii_set("0123456789")
const rule_marks = ascii_set(" \t\u{c}-=*_")

// In "> - > a", the margin is "> " and the marks are "> - > ".
data Line {
  start: Size,
  next_start: Size,
  text: [u8],        // without its line ending
  margin: [u8],      // the blanks and quote marks that it starts with
  marks: [u8],       // its margin, and then any list items' bullets, numbers and margins
  quote_depth: Int,  // of its margin
}

fn quote_depth(marks: [u8]) -> Int { marks.count(b => b == '>') }

// Returns the end of the bullet or number at `start`, if a list item begins there.
fn list_mark_end(text: [u8], start: Size) -> Size? {
  if text[start..] is ['-' | '*' | '+', ' ' | '\t', ..] { return start + 1 }
  end = text.skip(start, digits)
  if end > start and text[end..] is ['.' | ')', ' ' | '\t', ..] { end + 1 } else { none }
}

// Returns none at the end of the document. Inlining it saves time on millions of short lines.
inline fn line_at(document: [u8], start: Size) -> Line? {
  if start >= document.size { return none }
  text = document[start..].cut_in(line_ends).0
  ending_size = if document[start + text.size..].starts_with("\r\n") { 2 } else { 1 }
  margin = text[..text.skip(0, margin_marks)]
  var marks_end = margin.size
  while list_mark_end(text, marks_end) is some(end) { marks_end = text.skip(end, margin_marks) }
  Line {
    start,
    next_start: start + text.size + ending_size,
    text,
    margin,
    marks: text[..marks_end],
    quote_depth: quote_depth(margin),
  }
}

fn Line.end(self) -> Size { @start + @text.size }

fn Line.after_margin(self) -> [u8] { @text[@margin.size..] }

fn Line.has_list_mark(self) -> Bool { @marks.size > @margin.size }

// Three rules ask whether a line has nothing on it, and each overlooks more than the one before.
//
// An underline takes the line above just as it's written, so even ">" may be a title.
fn Line.is_blank(self) -> Bool { @text.trim().is_empty() }

// A table may be in a quote, where ">" is a blank line. But "- " may be a table's first row.
fn Line.is_blank_after_margin(self) -> Bool { @after_margin().trim().is_empty() }

// A paragraph needs text of its own, which "- " and "===" don't have.
fn Line.is_blank_or_rule_after(self, marks: [u8]) -> Bool {
  @text.skip(marks.size, rule_marks) == @text.size
}

// Two rules ask how wide a line's marks are, and they differ on a tab that isn't at a tab stop.
//
// For a fence, a tab is four columns wherever it stands, so " \t" is five.
fn width_before_fence(marks: [u8]) -> Int { marks.size + 3 * marks.count(b => b == '\t') }

// For a paragraph's text, a tab goes to the next fourth column, so " \t" is four.
fn width_before_text(marks: [u8]) -> Int {
  var column = 0
  for mark in marks {
    column += if mark == '\t' { 4 - column % 4 } else { 1 }
  }

  column
}
