// Finds fenced blocks, and tells their fences from headings' underlines.
part of code

const tildes = ascii_set("~")
const blanks = ascii_set(" \t")

// Three or more backticks or tildes after a line's marks. `label` is the rest of that line.
data Fence { quote_depth: Int, column: Int, run: [u8], label: [u8] }

fn Line.fence(self) -> Fence? {
  start = @marks.size
  end = match @text[start..] {
    ['`', '`', '`', ..] => @text.skip(start, backticks)
    ['~', '~', '~', ..] => @text.skip(start, tildes)
    else => return none
  }

  Fence {
    quote_depth: quote_depth(@marks),
    column: width_before_fence(@marks),
    run: @text[start..end],
    label: @text[end..].trim(),
  }
}

fn Line.opening_fence(self) -> Fence? {
  fence = try @fence()
  is_inline_code = fence.run[0] == '`' and fence.label.has('`')
  if is_inline_code { none } else { fence }
}

fn Line.closing_fence(self) -> Fence? {
  if @has_list_mark() { return none }
  fence = try @fence()
  if fence.label.is_empty() { fence } else { none }
}

fn Fence.may_close_at(self, column: Int) -> Bool { column < @column + 4 }

// A fence that's quoted or indented further is part of the code, as in a page about Markdown.
fn Fence.is_closed_by(self, line: Line) -> Bool {
  closing = line.closing_fence() else return false
  closing.run.starts_with(@run)
    and closing.quote_depth == @quote_depth
    and @may_close_at(closing.column)
}

// Sums up closing fences of one kind. Item n is the least column of any whose run is longer than n.
// So adding a fence takes a step for each byte of its run, and asking takes one, however many
// fences there are.
type Closers { least_columns: List<Int> = [] }

fn Closers.add(edit self, closing: Fence) {
  @least_columns.grow_to(closing.run.size, closing.column)
  for edit least in @least_columns[..closing.run.size] { least = min(least, closing.column) }
}

fn Closers.can_close(self, opening: Fence) -> Bool {
  @least_columns.get(opening.run.size - 1) is some(column) and opening.may_close_at(column)
}

// A stray is an opening fence, outside any quote, that no later line closes. Returns where each
// one's line starts. Reading backward keeps the work linear, however many there are.
fn find_strays(document: [u8]) -> Set<Int> {
  var strays = Set<Int>(), later_backticks = Closers {}, later_tildes = Closers {}
  var unread = document
  while unread.find_last_where(b => b is '`' | '~') is some(mark) {
    start = (unread[..mark].find_last_where(b => line_ends.has(b)) else -1) + 1
    line = line_at(unread, start) else panic("the mark is on this line")
    if line.opening_fence() is some(fence) and fence.quote_depth == 0 {
      edit later = if fence.run[0] == '`' { later_backticks } else { later_tildes }
      if not later.can_close(fence) { strays.add(start) }
      if line.closing_fence() is some(closing) { later.add(closing) }
    }

    unread = unread[..start]
  }

  strays
}

// Whether the line is a row of tildes that makes a heading of `title`, the line above it.
fn Line.underlines(self, title: Line) -> Bool {
  length = @text.skip(0, tildes)
  length >= 4
    and @text.skip(length, blanks) == @text.size
    and not title.is_blank()
    and title.text.trim_end_chars(blanks).utf8_lossy().char_count() <= length
}

type Role = prose | underline | opening(Fence)

// `above` is the line just above, unless that's part of a fenced block. A stray is prose.
fn Line.role(self, above: Line?, strays: Set<Int>) -> Role {
  from self

  if above is some(title) and @underlines(title) { return :underline }
  if @opening_fence() is some(fence) and not strays.has(@start) { :opening(fence) } else { :prose }
}

// A block runs to its closing fence, or to the end of the quote that it's in. Returns where the
// line after it starts.
fn blank_out_block(edit prose: [u8], document: [u8], opening: Line, fence: Fence) -> Size {
  claim is_blanked_from(prose, old prose)

  prose[opening.start..opening.end()].fill(' ')
  var at = opening.next_start
  while line_at(document, at) is some(line) and line.quote_depth >= fence.quote_depth {
    prose[line.start..line.end()].fill(' ')
    at = line.next_start
    if fence.is_closed_by(line) { break }
  }

  at
}
