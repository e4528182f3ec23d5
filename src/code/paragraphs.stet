// Finds where each paragraph starts, since inline code can't run from one into the next.
part of code

const hashes = ascii_set("#")
const divider_marks = ascii_set(" \t|-:")

// Only running text is open to more lines. `column` is where the text of its first line starts.
type Shape =
  | running_text(quote_depth: Int, column: Int)
  | table_row(quote_depth: Int)
  | alone  // a heading, an underline, a rule, a blank line or a fenced block

data Paragraph { start: Size, shape: Shape }

fn is_heading(content: [u8]) -> Bool {
  content.starts_with("#") and content.get(content.skip(0, hashes)) is none | some(' ' | '\t')
}

// Whether it's a line like ":-- | --:", which goes below a table's first row.
fn Line.is_divider(self) -> Bool {
  content = @after_margin()
  content.skip(0, divider_marks) == content.size and content.has('|') and content.has('-')
}

fn Line.starts_table(self, below: Line?) -> Bool {
  below is some(next) and next.is_divider() and not @is_blank_after_margin()
}

// Whether it's blank, a heading or a list item, or isn't quoted as the table is.
fn Line.ends_table(self, table_depth: Int) -> Bool {
  @is_blank_after_margin()
    or is_heading(@after_margin())
    or (@has_list_mark() and not @is_divider())
    or @quote_depth != table_depth
}

// Whether the line starts with a number that's more of this paragraph, and so starts no list item.
// A list can break in only at 1, but a number that's further left may be a list's next item.
fn Paragraph.wraps_onto_number(self, line: Line) -> Bool {
  :running_text(depth, column) = @shape else return false
  content = line.after_margin()
  number = content[..content.skip(0, digits)]
  not number.is_empty()
    and number.trim_start_chars("0") != "1"
    and line.quote_depth == depth
    and width_before_text(line.margin) >= column
}

// Running text goes on until a list item or a deeper quote. `marks` are those that count.
fn Paragraph.runs_on_to(self, line: Line, marks: [u8]) -> Bool {
  @shape is :running_text(depth, _) and marks.size == line.margin.size and line.quote_depth <= depth
}

// Returns the shape of the paragraph that the next line starts, or none if it's more of this one.
// The first rule that applies decides.
fn Paragraph.break_at(self, line: Line, role: Role, below: Line?) -> Shape? {
  if role is :opening(_) { return :alone }
  marks = if @wraps_onto_number(line) { line.margin } else { line.marks }
  if line.starts_table(below) { return :table_row(quote_depth(marks)) }
  if role is :underline { return :alone }
  if @shape is :table_row(depth) and not line.ends_table(depth) { return :table_row(depth) }
  if line.is_blank_or_rule_after(marks) or is_heading(line.text[marks.size..]) { return :alone }
  if @runs_on_to(line, marks) { return none }
  :running_text(quote_depth(marks), width_before_text(marks))
}
