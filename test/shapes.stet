// Documents that a careless scanner would take quadratic time to read. Each is repeated to fill
// 4 MiB. The comment above one says which work would then be done over and over.

pub const max_document_size = 4 << 20

// What's left of the largest document, after the typo that ends it.
pub const room = max_document_size - "\n\nCtas".size

pub data Shape { name: Text, filler: Text }

fn shape(name: Str, filler: Str) -> Shape { Shape { name, filler } }

pub fn all() -> List<Shape> {
  // The first is there to compare the others with.
  [shape("ordinary prose", "Cats, cat. ")]
    + inline_code()
    + paragraphs()
    + fences()
    + addresses()
    + links()
}

fn inline_code() -> List<Shape> {
  [
    // Reading the whole paragraph again for each span.
    shape("many spans in one paragraph", "`1"),
    // Searching the rest of the paragraph for each run's partner.
    shape("unclosed runs", List.filled_by(2800, n => "cat{"`".repeat(n + 1)}").join(" ")),
    // Measuring the run again from each of its backticks.
    shape("one run of backticks", "cat {"`".repeat(room - 4)}"),
    // Searching past the end of each item for its backtick's partner.
    shape("list items with an unclosed backtick", "- `\n"),
  ]
}

fn paragraphs() -> List<Shape> {
  [
    // Any work for each line that depends on the document's size.
    shape("blank lines", "\n"),
    // Reading the line again after each of its bullets.
    shape("one line of bullets", "- "),
    // Going back to the paragraph's first line, to see whether each line is more of it.
    shape("a paragraph that wraps onto bars and numbers", "| `1\n2. "),
    // Going back to the table's first row from each of the others.
    shape("a table with many dividers", "`1\n-|\n"),
    // Trying the line as a divider from each of its marks.
    shape("a line that's nearly a divider", "1\n{"-|".repeat(1 << 20)}1\n"),
  ]
}

fn fences() -> List<Shape> {
  ever_deeper = List.filled_by(1600, n => "{"\t".repeat(n)}~~~~\n").join("")
  [
    // Comparing each fence with all of the others.
    shape("empty blocks", "~~~\n~~~\n"),
    // Measuring the opening fence's indent again for each line that might close it.
    shape(
      "a fence with a wide indent",
      "{" ".repeat(2 << 20)}~~~\n{">~~~\n".repeat(400_000)}~~~\n",
    ),
    // Searching the rest of the document for each one's closing fence.
    shape("unclosed fences", "~~~1\n"),
    // The same, or searching for an LF that never comes.
    shape("unclosed fences that end in CR", "```1\r"),
    // The same search, past fences that can't close a block because they follow a bullet.
    shape("unclosed fences in list items", "- ```\n"),
    // Searching once for each length of fence.
    shape("ever shorter fences", List.filled_by(2800, n => "{"~".repeat(2803 - n)}\n").join("")),
    // Searching once for each indent, past fences that are too short.
    shape("ever deeper fences", ever_deeper + "~~~\n".repeat(700_000)),
    // Trying each closing fence, though all are indented too far.
    shape("fences that nearly close", "~~~1\n".repeat(400_000) + "\t~~~\n".repeat(400_000)),
    // Finding the line's start again from each of its tildes.
    shape("one run of tildes", "~".repeat(room)),
    // Searching for a closing fence, or for the title, from each underline.
    shape("underlined headings", "1\n~~~~\n"),
  ]
}

fn addresses() -> List<Shape> {
  underscores = "_".repeat(1 << 20)
  [
    // Reading on to the end from each word, to see whether it starts an address.
    shape("words joined by hyphens", "cat-"),
    // Reading the whole number again at each dot.
    shape("digits joined by dots", "1."),
    // Looking for a path's name, or for the word before it, from each slash.
    shape("slashes", "/"),
    // Reading the rest of the run at each pair, where prose may break off.
    shape("dashes", "-"),
    // Looking back over the run from each mark, as from a slash.
    shape("stars", "*"),
    // Looking for a Windows path, or counting escapes, from each backslash.
    shape("backslashes", "\\"),
    // Reading on to the path's end from each of its parts.
    shape("a path with dashes in it", "/1--"),
    // Looking back for the word from each mark before the slash.
    shape("closing marks before a slash", "1{"*".repeat(1 << 20)}/1 "),
    // The same, or decoding from the start to find the character before each mark.
    shape("closing marks that aren't ASCII", "1{"³“".repeat(1 << 18)}/1 "),
    // Finding the run's end again from each underscore.
    shape("runs of underscores", "cat{underscores}cat{underscores} /{underscores} "),
  ]
}

// In each of these, the work is to search the rest of the document for the end of each target.
fn links() -> List<Shape> {
  [
    shape("links that never close", "]("),
    shape("links whose angle brackets never close", "](<"),
    shape("link definitions with no space between them", "[]:"),
    shape("link definitions whose angle brackets never close", "]:<"),
  ]
}
