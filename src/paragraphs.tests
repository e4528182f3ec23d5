// Compares where inline code may wrap with a plain model of paragraphs. Its lines are put together
// from parts whose meaning is known, and it searches afresh for the table that a line is in.
import ./code

table Margin  | text: Str | quote_depth: Int {
  nothing     | ""        | 0
  two_spaces  | "  "      | 0
  tab         | " \t"     | 0
  quote       | "> "      | 1
  wide_quote  | ">   "    | 1
  inner_quote | "> >"     | 2
}

table Mark    | text: Str | quote_depth: Int | is_other_number: Bool {
  nothing     | ""        | 0                | false
  bullet      | "- "      | 0                | false
  tab_bullet  | "+\t"     | 0                | false
  quoted_item | "* > "    | 1                | false
  one         | "1. "     | 0                | false
  padded_one  | "01) "    | 0                | false
  zero        | "0. "     | 0                | true
  ten         | "10) "    | 0                | true
}

// A "?" is a place for a backtick.
table Content    | text: Str {
  words          | "xa | ?"
  bar            | "| ?"
  heading        | "# ?"
  blank          | ""
  rule           | "==="
  divider        | ":-\t| --:| "
  barred_divider | "|-|"
  bare_divider   | "-|-"
  no_bar         | ":-:"
  no_dash        | ": | :"
  not_only       | "-|- ?"
  fence          | "~~~"
}

data Line { margin: Margin, mark: Mark, content: Content }

fn Line.quote_depth(self) -> Int { @margin.quote_depth + @mark.quote_depth }

fn Line.written(self) -> Text {
  line = @margin.text + @mark.text + @content.text
  quotes = ">".repeat(@quote_depth())
  if @content is :fence { "{line}\n{quotes}~~~" } else { line }
}

// A bullet's dash may be one of a divider's.
fn Line.is_divider(self) -> Bool {
  match @mark {
    :nothing => @content is :divider | :barred_divider | :bare_divider
    :bullet => @content is :divider | :barred_divider | :bare_divider | :no_dash
    else => false
  }
}

fn Line.is_prose(self) -> Bool {
  @content is not :fence and (@content is not :blank or @mark is not :nothing)
}

fn Line.ends_table(self, first_row: Line) -> Bool {
  @content is :blank | :heading | :fence
    or (@mark is not :nothing and not @is_divider())
    or @quote_depth() != first_row.quote_depth()
}

fn is_row(lines: [Line], at: Size) -> Bool {
  for first in 0..min(at + 1, lines.size - 1) {
    if lines[first].is_prose()
        and lines[first + 1].is_divider()
        and not lines[first + 1..at + 1].any(line => line.ends_table(lines[first])) {
      return true
    }
  }

  false
}

fn Line.is_alone(self) -> Bool { @content is :heading | :blank | :rule | :fence }

// How wide the text is on a screen with a tab stop at every fourth column.
fn width(text: Str) -> Int {
  var shown = ""
  for c in text.chars {
    shown.push_char(if c == '\t' { ' ' } else { c })
    while c == '\t' and shown.size % 4 != 0 { shown.push(' ') }
  }

  shown.size
}

fn Line.goes_on_from(self, first: Line) -> Bool {
  if @mark.is_other_number {
    return @content is not :fence
      and @quote_depth() == first.quote_depth()
      and width(@margin.text) >= width(first.margin.text + first.mark.text)
  }

  @mark is :nothing and not @is_alone() and @quote_depth() <= first.quote_depth()
}

// For each line, which line its paragraph starts at.
fn paragraph_starts(lines: [Line]) -> List<Int> {
  var starts = List<Int>()
  for at, line in lines {
    if starts.last() is some(first)
        and not lines[first].is_alone()
        and not is_row(lines, first)
        and not is_row(lines, at)
        and line.goes_on_from(lines[first]) {
      starts.push(first)
    } else {
      starts.push(at)
    }
  }

  starts
}

// Puts a backtick in each two lines in turn. They have to pair just if they're in one paragraph.
fn expect_its_paragraphs(lines: [Line], start: Str = "", ending: Str = "\n") {
  starts = paragraph_starts(lines)
  for last in 0..lines.size {
    for first in 0..last {
      if not lines[first].content.text.has('?') or not lines[last].content.text.has('?') {
        continue
      }

      var texts = lines.map(line => line.written())
      for at in [first, last] { texts[at] = texts[at].replace("?", "`") }
      document = start + texts.join("\n").replace("\n", ending)
      is_code = not code.without_code(document).has('`')
      expect (document, is_code) == (document, starts[first] == starts[last])
    }
  }
}

fn all_lines() -> List<Line> {
  Margin.all.flat_map(margin => Mark.all.flat_map(mark => {
    Content.all.map(content => Line { margin, mark, content })
  }))
}

fn plain(margin: Margin) -> Line { Line { margin, mark: :nothing, content: :words } }

test "any two lines, among lines of text, have the paragraphs that the model finds" {
  lines = all_lines()
  for first in lines {
    for second in lines {
      text = plain(second.margin)
      expect_its_paragraphs([first, second, text])
      expect_its_paragraphs([plain(first.margin), first, second, text, text])
    }
  }
}

test "a generated document has the paragraphs that the model finds" (lines: List<Line>) {
  for start in ["", "\u{feff}"] {
    for ending in ["\n", "\r\n", "\r"] { expect_its_paragraphs(lines, start, ending) }
  }
}
