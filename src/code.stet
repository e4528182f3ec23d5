// Finds the code that a document marks as Markdown does: in backticks, or between fences.

const backticks = ascii_set("`")
const tildes = ascii_set("~")
const blanks = ascii_set(" \t")
const margin = ascii_set(" \t>")
const line_ends = ascii_set("\r\n")
const digits = ascii_set("0123456789")
const hashes = ascii_set("#")
const rule_marks = ascii_set(" \t\u{c}-=*_")
const divider_marks = ascii_set(" \t|-:")
const byte_order_mark = "\u{feff}"

// A line that begins with three or more backticks or tildes. `label` is the rest of that line.
data Fence { quote_depth: Int, column: Int, marks: [u8], label: [u8] }

fn quote_depth(indent: [u8]) -> Int { indent.count(b => b == '>') }

// Returns the end of the bullet or number at `start`, if a list item begins there.
fn list_mark_end(line: [u8], start: Size) -> Size? {
  if line[start..] is ['-' | '*' | '+', ' ' | '\t', ..] { return start + 1 }
  end = line.skip(start, digits)
  if end > start and line[end..] is ['.' | ')', ' ' | '\t', ..] { end + 1 } else { none }
}

// Returns where the line's own text starts, after the marks of its quotes and list items.
fn content_start(line: [u8]) -> Size {
  var at = line.skip(0, margin)
  while list_mark_end(line, at) is some(end) { at = line.skip(end, margin) }
  at
}

fn fence_at(line: [u8], start: Size) -> Fence? {
  end = max(line.skip(start, backticks), line.skip(start, tildes))
  if end - start < 3 { return none }
  Fence {
    quote_depth: quote_depth(line[..start]),
    column: start + 3 * line[..start].count(b => b == '\t'),
    marks: line[start..end],
    label: line[end..].trim(),
  }
}

fn opening_fence(line: [u8]) -> Fence? {
  fence = try fence_at(line, content_start(line))
  is_inline_code = fence.marks[0] == '`' and fence.label.has('`')
  if is_inline_code { none } else { fence }
}

fn closing_fence(line: [u8]) -> Fence? {
  fence = try fence_at(line, line.skip(0, margin))
  if fence.label.is_empty() { fence } else { none }
}

fn Fence.may_close_at(self, column: Int) -> Bool { column < @column + 4 }

// A fence that's quoted or indented further is part of the code, as in a page about Markdown.
fn Fence.is_closed_by(self, line: [u8]) -> Bool {
  closing = closing_fence(line) else return false
  closing.marks.starts_with(@marks)
    and closing.quote_depth == @quote_depth
    and @may_close_at(closing.column)
}

// Sums up closing fences of one kind. Item n is the least column of any that has over n marks. So
// adding a fence takes a step for each of its marks, and asking takes one, however many there are.
type Closers { least_columns: List<Int> = [] }

fn Closers.add(edit self, closing: Fence) {
  @least_columns.grow_to(closing.marks.size, closing.column)
  for edit least in @least_columns[..closing.marks.size] { least = min(least, closing.column) }
}

fn Closers.can_close(self, opening: Fence) -> Bool {
  @least_columns.get(opening.marks.size - 1) is some(column) and opening.may_close_at(column)
}

// A stray is an opening fence, outside any quote, that no later line closes. Returns where each
// one's line starts. Reading backward keeps the work linear, however many there are.
fn find_strays(text: [u8]) -> Set<Int> {
  var strays = Set<Int>(), later_backticks = Closers {}, later_tildes = Closers {}
  var unread = text
  while unread.find_last_where(b => b is '`' | '~') is some(mark) {
    start = (unread[..mark].find_last_where(b => line_ends.has(b)) else -1) + 1
    line = unread[start..].cut_in(line_ends).0
    if opening_fence(line) is some(fence) and fence.quote_depth == 0 {
      edit later = if fence.marks[0] == '`' { later_backticks } else { later_tildes }
      if not later.can_close(fence) { strays.add(start) }
      if closing_fence(line) is some(closing) { later.add(closing) }
    }

    unread = unread[..start]
  }

  strays
}

// Whether the line is a row of tildes that makes a heading of `title`, the line above it.
fn underlines(line: [u8], title: [u8]) -> Bool {
  length = line.skip(0, tildes)
  length >= 4
    and line.skip(length, blanks) == line.size
    and not title.trim().is_empty()
    and title.trim_end_chars(blanks).utf8_lossy().char_count() <= length
}

fn is_heading(content: [u8]) -> Bool {
  content.starts_with("#") and content.get(content.skip(0, hashes)) is none | some(' ' | '\t')
}

// Whether a line, after its marks, is blank, a rule or a heading.
fn stands_alone(content: [u8]) -> Bool {
  content.skip(0, rule_marks) == content.size or is_heading(content)
}

// Whether the text's first line is one like ":-- | --:", which goes below a table's first row.
fn starts_with_divider(text: [u8]) -> Bool {
  start = text.skip(0, margin)
  end = text.skip(start, divider_marks)
  text.get(end) is none | some('\r' | '\n')
    and text[start..end].has('|')
    and text[start..end].has('-')
}

fn is_blank(line: [u8]) -> Bool { line[line.skip(0, margin)..].trim().is_empty() }

fn starts_table(line: [u8], below: [u8]) -> Bool {
  not is_blank(line) and starts_with_divider(below)
}

// Whether the line is blank, a heading or a list item, or isn't quoted as the table is.
fn ends_table(line: [u8], table_depth: Int) -> Bool {
  start = line.skip(0, margin)
  is_blank(line)
    or is_heading(line[start..])
    or (list_mark_end(line, start) is not none and not starts_with_divider(line))
    or quote_depth(line[..start]) != table_depth
}

// The columns that a line's marks take up, with a tab stop at every fourth.
fn width(marks: [u8]) -> Int {
  var column = 0
  for mark in marks {
    column += if mark == '\t' { 4 - column % 4 } else { 1 }
  }

  column
}

// `start` is the offset of its first line, and `column` is where that line's own text starts.
data Paragraph { start: Size, quote_depth: Int, column: Int }

// Whether the line starts with a number that's more of this paragraph, and so starts no list item.
// A list can break in only at 1, but a number that's further left may be a list's next item.
fn Paragraph.wraps_onto_number(self, line: [u8]) -> Bool {
  start = line.skip(0, margin)
  number = line[start..line.skip(start, digits)]
  not number.is_empty()
    and number.trim_start_chars("0") != "1"
    and quote_depth(line[..start]) == @quote_depth
    and width(line[..start]) >= @column
}

// Two backslashes stand for one, and escape nothing more.
fn ends_in_escape(text: [u8]) -> Bool {
  last_other = text.find_last_where(b => b != '\\') else -1
  (text.size - last_other) % 2 == 0
}

// Returns where the next run of backticks starts and ends.
fn next_run(text: [u8], from: Size) -> (Size, Size)? {
  start = from + try text[from..].find('`')
  (start, text.skip(start, backticks))
}

// A run of backticks opens code, if a later run in the paragraph has the same length.
fn blank_out_spans(edit paragraph: [u8]) {
  // Knowing this first keeps the work linear, however many runs are never closed.
  var last_start_by_length = Map<Int, Int>(), at: Size = 0
  while next_run(paragraph, at) is some((start, end)) {
    last_start_by_length[end - start] = start
    at = end
  }

  at = 0
  while next_run(paragraph, at) is some((first, end)) {
    start = if ends_in_escape(paragraph[..first]) { first + 1 } else { first }
    at = end
    if last_start_by_length.get(end - start) is some(last) and last > end {
      while next_run(paragraph, at) is some((closing_start, closing_end)) {
        at = closing_end
        if closing_end - closing_start == end - start { break }
      }

      paragraph[start..at].fill(' ')
    }
  }
}

// Returns a copy of the document with spaces in place of its code. A fence that is never closed
// runs to the end of its quote. Outside a quote, it's prose.
pub fn without_code(document: [u8]) -> List<u8> {
  first: Size = if document.starts_with(byte_order_mark) { byte_order_mark.size } else { 0 }
  strays = find_strays(document[first..])
  var prose = copy document, open: Fence? = none, start = first
  var paragraph = Paragraph { start: 0, quote_depth: 0, column: 0 }, is_paragraph_over = true
  var prose_above: [u8] = []    // the line just above, unless that's part of a fenced block
  var table_depth: Int? = none  // how deeply the table is quoted, while the lines are its rows
  while start < document.size {
    end = start + (document[start..].find_in(line_ends) else document.size - start)
    next = min(end + if document[end..].starts_with("\r\n") { 2 } else { 1 }, document.size)
    line = document[start..end]
    margin_end = line.skip(0, margin)
    depth = quote_depth(line[..margin_end])
    if open is some(fence) and depth >= fence.quote_depth {
      prose[start..end].fill(' ')
      if fence.is_closed_by(line) { open = none }
    } else {
      is_underline = underlines(line, prose_above)
      open = if is_underline or strays.has(start - first) { none } else { opening_fence(line) }
      if open is not none { prose[start..end].fill(' ') }
      prose_above = if open is none { line } else { [] }
      is_wrapped = not is_paragraph_over and paragraph.wraps_onto_number(line)
      marks_end = if is_wrapped { margin_end } else { content_start(line) }
      marks = line[..marks_end]
      is_fence_or_underline = open is not none or is_underline
      if table_depth is some(quoted) and (is_fence_or_underline or ends_table(line, quoted)) {
        table_depth = none
      }

      if open is none and starts_table(line, document[next..]) { table_depth = quote_depth(marks) }

      is_alone = is_fence_or_underline or table_depth is not none or stands_alone(line[marks_end..])
      starts_list_item = marks_end > margin_end
      if is_paragraph_over or is_alone or starts_list_item or depth > paragraph.quote_depth {
        blank_out_spans(edit prose[paragraph.start..start])
        paragraph = Paragraph { start, quote_depth: quote_depth(marks), column: width(marks) }
      }

      is_paragraph_over = is_alone
    }

    start = next
  }

  blank_out_spans(edit prose[paragraph.start..])
  prose
}
