// Compares the fenced blocks that are found with a plain model. Its lines are put together from
// parts whose meaning is known, so it reads no text, and it searches afresh for each block's end.
import ./code

table Margin  | text: Str | quote_depth: Int | column: Int {
  nothing     | ""        | 0                | 0
  one_space   | " "       | 0                | 1
  four_spaces | "    "    | 0                | 4
  tab         | "\t "     | 0                | 5
  bullet      | "- "      | 0                | 2
  quote       | "> "      | 1                | 2
  inner_quote | ">>"      | 2                | 2
}

type Length = Int where 3 <= it <= 6
data Row { is_tildes: Bool, length: Length, has_label: Bool }
type Content = heading | blank | row(Row)
data Line { margin: Margin, content: Content }

fn Line.written(self) -> Text {
  @margin.text + match @content {
    :heading => "# xa"
    :blank => ""
    :row(row) => {
      marks = (if row.is_tildes { "~" } else { "`" }).repeat(row.length)
      if row.has_label { "{marks}x" } else { "{marks} " }
    }
  }
}

fn Line.underlines(self, above: Line) -> Bool {
  :row(row) = @content else return false
  @margin is :nothing
    and row.is_tildes
    and not row.has_label
    and row.length >= 4
    and 0 < above.written().trim_end().size <= row.length
}

fn Line.closes(self, opening: Line) -> Bool {
  (:row(first), :row(last)) = (opening.content, @content) else return false
  last.is_tildes == first.is_tildes
    and last.length >= first.length
    and not last.has_label
    and @margin is not :bullet
    and @margin.quote_depth == opening.margin.quote_depth
    and @margin.column - opening.margin.column <= 3
}

// How many lines are in the block that the first one opens, or 0 if it opens none.
fn block_size(lines: [Line]) -> Int {
  if lines[0].content is not :row(_) { return 0 }
  depth = lines[0].margin.quote_depth
  for i in 1..lines.size {
    if lines[i].margin.quote_depth < depth { return i }
    if lines[i].closes(lines[0]) { return i + 1 }
  }

  if depth > 0 { lines.size } else { 0 }
}

fn which_are_code(lines: [Line]) -> List<Bool> {
  var is_code = List<Bool>()
  while is_code.size < lines.size {
    i = is_code.size
    is_underline = i > 0 and not is_code[i - 1] and lines[i].underlines(lines[i - 1])
    size = if is_underline { 0 } else { block_size(lines[i..]) }
    if size == 0 { is_code.push(false) } else { is_code.grow_by(size, true) }
  }

  is_code
}

// A heading ends the paragraph of each row of backticks, so that no two can pair as inline code.
fn without_spans(lines: [Line]) -> List<Line> {
  var apart = List<Line>()
  for line in lines {
    apart.push(line)
    if line.content is :row(row) and not row.is_tildes {
      apart.push(Line { ..line, content: :heading })
    }
  }

  apart
}

fn expect_its_blocks(drawn: [Line], start: Str = "", ending: Str = "\n") {
  lines = without_spans(drawn)
  var texts = lines.map(line => line.written())
  document = start + texts.join(ending)
  for i, is_code in which_are_code(lines) {
    if is_code { texts[i] = " ".repeat(texts[i].size) }
  }

  expect (document, code.without_code(document).utf8_lossy())
    == (document, start + texts.join(ending))
}

fn all_lines(is_tildes: Bool) -> List<Line> {
  var contents: List<Content> = [:heading, :blank]
  for length in 3..=5 {
    for has_label in [false, true] { contents.push(:row(Row { is_tildes, length, has_label })) }
  }

  Margin.all.flat_map(margin => contents.map(content => Line { margin, content }))
}

test "any three lines have just the blocks that the model finds" {
  lines = all_lines(is_tildes: each(false, true))
  for first in lines {
    for second in lines {
      for third in lines { expect_its_blocks([first, second, third]) }
    }
  }
}

test "a generated document has just the blocks that the model finds" (lines: List<Line>) {
  for start in ["", "\u{feff}"] {
    for ending in ["\n", "\r\n", "\r"] { expect_its_blocks(lines, start, ending) }
  }
}
