// Puts documents together from pieces whose meaning is known, and checks that their prose has just
// the words that it should. The only words of prose are "teh" and "Éte’s".
import unicode
import server/scenarios
import /test/characters
import ./conversations/helpers { Files, done, send, with_dictionary }
import ./words

// What a reader sees at one end of a piece. A mark sets it off from whatever it touches.
type Edge = word | mark | backtick | angle | name | path | scheme | url

table Piece       | text: Str                                    | left: Edge | right: Edge {
  word            | "teh"                                        | :word      | :word
  accented        | "Éte’s"                                      | :word      | :word
  bold            | "**teh**"                                    | :mark      | :mark
  quoted          | "“teh”"                                      | :mark      | :mark
  bracketed       | "(teh)"                                      | :mark      | :mark
  measured        | "2.5-teh"                                    | :word      | :word
  timed           | "10:30-teh"                                  | :word      | :word
  priced          | "$1,009.99/teh"                              | :mark      | :word
  abbreviated     | "U.S.-teh"                                   | :name      | :word
  code            | "`xa xb`"                                    | :backtick  | :backtick
  code_with_tick  | "``xa ` xb``"                                | :backtick  | :backtick
  code_with_slash | "`xa\\`"                                     | :backtick  | :backtick
  after_backslash | "\\\\`xa`"                                   | :mark      | :backtick
  url             | "https://xa.org/xb_(xc),xd--xe...xf?xg[]=xh" | :scheme    | :url
  bare_url        | "xa.org/xb,xc"                               | :name      | :url
  stressed_url    | "_www.xa.org/xb;xc_"                         | :name      | :url
  url_in_brackets | "(http://xa.org/xb)"                         | :mark      | :mark
  url_in_angles   | "<http://xa.org/xb>"                         | :mark      | :angle
  link            | "[teh](http://xa.org)"                       | :mark      | :mark
  local_link      | "[teh](xa/xb_(xc),xd)"                       | :mark      | :mark
  spaced_link     | "[teh](<xa xb>)"                             | :mark      | :mark
  host            | "xn--xa.org"                                 | :name      | :name
  numbered_host   | "163.xa/xb"                                  | :name      | :url
  ip_address      | "10.0.0.1:80/xa"                             | :name      | :url
  doi             | "10.1000/xa"                                 | :name      | :url
  versioned       | "xa3.11-xb"                                  | :name      | :name
  quoted_host     | "\"xa.org\""                                 | :mark      | :mark
  mail            | "xa.xb+xc@xd.org"                            | :name      | :name
  handle          | "@xa"                                        | :name      | :name
  path            | "/xa/xb--xc"                                 | :path      | :path
  quoted_path     | "'../xa'"                                    | :path      | :path
  hidden_file     | "~/.xa"                                      | :path      | :path
  windows_path    | "X:\\xa\\xb--xc"                             | :name      | :path
}

table Gap   | text: Str {
  space     | " "
  nothing   | ""
  no_break  | "\u{a0}"
  stop      | ". "
  wide_stop | "。"
  dash      | "—"
  bar       | "|"
  comma     | ","
  dashes    | "--"
  dots      | "..."
  slash     | "/"
  colon     | ":"
}

// Whether a reader could tell where one piece ends and the next begins.
fn Gap.separates(self, before: Edge, after: Edge) -> Bool {
  is_set_off = after is :mark | :backtick
  match self {
    :space | :no_break | :stop | :wide_stop | :dash | :bar => true
    :comma => before is not :url
    :dashes | :dots => before is not (:url | :path)
    :slash => before is :word | :mark | :backtick and (is_set_off or after is :word | :scheme)
    :colon => before is not :url and (is_set_off or after is :scheme)
    :nothing => match before {
      :url => after is :backtick
      :backtick => after is not (:backtick | :path)
      :mark | :angle => after is not :path
      else => is_set_off
    }
  }
}

// A line of pieces goes in one of these. `margin` starts each line of a fenced block inside it.
table Block      | opening: Str     | closing: Str | margin: Str {
  paragraph      | "\n"             | "\n\n"       | ""
  windows        | "\r\n"           | "\r\n\r\n"   | ""
  bullet         | "- "             | "\n"         | "  "
  nested         | "    * "         | "\n"         | "      "
  numbered       | "10. "           | "\n"         | "    "
  quote          | "> "             | "\n>\n"      | "> "
  quoted_list    | "> > + "         | "\n"         | "> >   "
  heading        | "## "            | "\n"         | ""
  tab_heading    | "#\t"            | "\n"         | ""
  listed_heading | "1) # "          | "\n"         | "   "
  underlined     | "\n1\n~~~~\n"    | "\n\n"       | ""
  row            | "1\n|-|\n|"      | "|\n"        | ""
  indented       | "  "             | "\n\n"       | ""
  after_fence    | "~~~\nxa\n~~~\n" | "\n\n"       | ""
  ornamented     | "\n*~~~* "       | "\n\n"       | ""
  dated          | "\n2024 ~~~ "    | "\n\n"       | ""
}

// Something more at the end of a block.
type Extra = nothing | unclosed_backtick | fence | fence_about_fences | quoted_half_of_fence

// The ways to save one document that mustn't change how it's read.
table Ending | text: Str {
  lf         | "\n"
  crlf       | "\r\n"
  cr         | "\r"
}

data Layout { ending: Ending = :lf, has_byte_order_mark: Bool = false }

fn Layout.start(self) -> Text {
  if @has_byte_order_mark { "\u{feff}" } else { "" }
}

data Item { piece: Piece, gap: Gap }
data Line { block: Block, first: Piece, rest: List<Item>, extra: Extra }

// `expected` has the offset and the text of each word of prose.
type Document { ending: Ending, text: Text, expected: List<(Int, Text)> = [] }

fn Document.add(edit self, lines: Str) { @text.add(lines.replace("\n", @ending.text)) }

fn Document.add_piece(edit self, piece: Piece) {
  for word in ["teh", "Éte’s"] {
    if piece.text.find_bytes(word) is some(at) { @expected.push((@text.size + at, word)) }
  }

  @text.add(piece.text)
}

fn Document.add_fence(edit self, margin: Str, lines: [Str]) {
  for line in lines { @add("\n{margin}{line}") }
}

fn Document.add_line(edit self, line: Line) {
  @add(line.block.opening)
  @add_piece(line.first)
  var last = line.first
  for item in line.rest {
    @text.add(if item.gap.separates(last.right, item.piece.left) { item.gap.text } else { " " })
    @add_piece(item.piece)
    last = item.piece
  }

  margin = line.block.margin
  match line.extra {
    :nothing => {}
    :unclosed_backtick => @text.add(" `")
    :fence => @add_fence(margin, ["~~~xa", "xb `", "", "- xc", "~~~~"])
    :fence_about_fences => @add_fence(margin, ["```", "> ```", "xa", "    ```", "xb", "```"])
    :quoted_half_of_fence => @add_fence(margin, ["> ```", "> xa", ""])
  }

  // A row's closing bar would be a label, after a fence.
  @add(
    if line.block is :row and line.extra is :fence | :fence_about_fences {
      "\n"
    } else {
      line.block.closing
    }
  )
}

// Whether Markdown would read the block's line as more of the paragraph above it.
fn Block.carries_on(self, above: Block) -> Bool {
  match self {
    :quote => above is :quoted_list
    :indented => above is :bullet | :nested | :numbered | :quoted_list
    else => false
  }
}

fn document_of(lines: [Line], layout: Layout) -> Document {
  var document = Document { ending: layout.ending, text: layout.start() }
  for i, line in lines {
    if i > 0 and line.block.carries_on(lines[i - 1].block) { document.add(">\n") }
    document.add_line(line)
  }

  document
}

fn expect_its_words(lines: [Line], layout: Layout = Layout {}) {
  document = document_of(lines, layout)
  text = of(document.text)
  var found = List<(Int, Text)>(), from: Size = 0
  while words.next_word(text, from) is some(word) {
    found.push((word.start, word.text))
    from = word.end()
  }

  expect (document.text, found) == (document.text, document.expected)
}

test "any two pieces may be next to each other, in any block" {
  for block in Block.all {
    for first in Piece.all {
      for gap in Gap.all {
        for piece in Piece.all {
          expect_its_words([Line { block, first, rest: [Item { piece, gap }], extra: :nothing }])
        }
      }
    }
  }
}

test "nothing that one block has changes how the next is read" {
  layout = Layout { ending: each(Ending.all), has_byte_order_mark: each(false, true) }
  lines = [
    Line { block: each(Block.all), first: :word, rest: [], extra: each(Extra.all) },
    Line {
      block: each(Block.all),
      first: :word,
      rest: [Item { piece: :code, gap: :space }],
      extra: :nothing,
    },
  ]

  expect_its_words(lines, layout)
}

test "a generated document has just its words of prose" (lines: List<Line>, layout: Layout) {
  expect_its_words(lines, layout)
}

type FewLines = List<Line> where it.size <= 4

// With an empty dictionary, every word of prose is questioned.
test "a review asks about just those words, and changes only them" (lines: FewLines, layout: Layout)
    with scenarios {
  document = document_of(lines, layout)
  answers = "REPLACE fixed\n".repeat(document.expected.size)
  questions = document.expected.map(((at, word)) => "UNKNOWN {at} {word}\n").join("")
  corrected = document.text.replace("teh", "fixed").replace("Éte’s", "Fixed")
  with_dictionary(Files { dic: "0" }, () => {
    sent = "USE en\nREVIEW {document.text.size}\n{document.text}\n{answers}"
    expect send("ann", sent) == "READY spelling 1\nOK\n{questions}{done(corrected)}"
  })
}

// Where a link leads, in each way that Markdown has to write it.
table Target | text: Str {
  url        | "https://xa.org/xb_(xc)"
  relative   | "xa/xb_(xc),xd"
  upward     | "../xa"
  anchor     | "#xa-xb"
  spaced     | "<xa xb>"
}

fn blanks(ending: Ending) -> List<Text> { ["", " ", "\t  ", " {ending.text}  "] }

fn words_of(document: Str) -> (Text, Text) { (document, words.all_words(of(document))) }

test "a link's label and title are prose, and its target never is" {
  for ending in Ending.all {
    for blank in blanks(ending) {
      for target in Target.all {
        for title in ["", " ", " \"teh\"", "  'teh'", "\t(teh)"] {
          link = "{blank}{target.text}{title}"
          expected = if title.is_blank() { "teh teh" } else { "teh teh teh" }
          for document in ["[teh]({link}) teh", "[teh]:{link}{ending.text}teh"] {
            expect words_of(document) == (document, expected)
          }
        }
      }
    }
  }
}

test "a label and a colon change nothing in the sentence that follows them" {
  for piece in Piece.all {
    for gap in Gap.all {
      sentence = "{piece.text}{gap.text}teh teh"
      document = "[1]: {sentence}"
      expect words_of(document) == (document, words_of(sentence).1)
    }
  }
}

fn all_in(category: unicode.Category) -> List<Char> {
  characters.all().filter(c => unicode.category(c) == category)
}

test "a URL has the brackets that it opens, in any script, and no others" {
  for opening in all_in(:open_punctuation) {
    for closing in all_in(:close_punctuation) {
      document = "{opening}http://xa.org/{opening}xb{closing}xc{closing}teh"
      expect words_of(document) == (document, "teh")
    }
  }
}

test "a rate is prose, in any currency" {
  for sign in all_in(:currency_symbol) + ['°'] {
    for document in ["{sign}9.99/teh", "9,99{sign}/teh", "9.5 {sign}/teh"] {
      expect words_of(document) == (document, "teh")
    }
  }
}

fn all_with(property: Str) -> List<Char> {
  ranges = unicode.property_ranges(property) else panic("Unicode has this property")
  var found = List<Char>()
  for range in ranges.chunks(2) {
    for code in range[0]..=range[1] { found.push(Char.of(u32(code)) else continue) }
  }

  found
}

fn closing_marks() -> List<Char> {
  ornaments = "❛❜\u{275d}\u{275e}❟❠❮❯🙶🙷🙸".char_list()
  quotes = all_with("Quotation_Mark") + all_with("Pi") + all_with("Pf") + ornaments
  brackets = all_with("Pe").filter(c => c != '}')
  quotes + brackets + "⁰¹²³⁴⁵⁶⁷⁸⁹₀₁₂₃₄₅₆₇₈₉®™©".char_list()
}

test "closing marks, in any script, don't change whether a slash starts a path" {
  (before, expected) =
    each(("teh", "teh teh"), ("`xa`", "teh"), ("9", "teh"), ("", ""), ("teh ", "teh"))
  marks = closing_marks()
  for first in marks {
    for second in [""] + marks.map(mark => "{mark}") {
      document = "{before}{first}{second}/teh"
      expect words_of(document) == (document, expected)
    }
  }
}

test "a path may follow a placeholder, or a bracket that opens after a word" {
  quotes = closing_marks()
  for mark in ['}', '>'] + all_with("Ps").filter(c => not quotes.has(c)) {
    document = "teh{mark}/xa"
    expect words_of(document) == (document, "teh")
  }
}

test "a run of underscores counts as one does, whatever is around it" {
  parts = ["", "teh", "É", "9", "\u{301}", "_", " ", "'", "\u{ad}", ".", "/", "~/", "@", "`xa`"]
  pairs = parts.flat_map(first => parts.map(second => "{first}{second}"))
  run = "_".repeat(each(2, 3, 9))
  for before in pairs {
    for after in pairs {
      document = "{before}{run}{after}"
      expect words_of(document) == (document, words_of("{before}_{after}").1)
    }
  }
}

// Whether `line`, just below `above`, is read as an underline or as an opening fence.
fn role_of(line: Str, above: [u8], layout: Layout) -> Text {
  lines = concat([above, "\n{line}\nteh `xa`\n\n1\n{"~".repeat(20)}\nÉte’s"])
  document = concat([layout.start(), lines.replace("\n", layout.ending.text)])
  match words.all_words(of(document)) {
    "teh Éte’s" => "underline"
    "Éte’s" => "fence"
    else => "neither"
  }
}

test "four or more tildes underline a title that has no more characters than they do" {
  layout = Layout { ending: each(Ending.all), has_byte_order_mark: each(false, true) }
  not_utf8: List<u8> = [0xb0]
  samples: List<List<u8>> = ["1", " ", "\t", "°", "\u{301}", "€", "🙂", not_utf8]
  (after_title, after_tildes) = (each("", " \t "), each("", "\t  "))
  for character in samples {
    for length in 1..8 {
      // If the paragraph went on past the underline, this backtick would pair with the next.
      title = concat([character.repeat(length - 1), "`", after_title])
      for count in 3..9 {
        role = role_of("~".repeat(count) + after_tildes, title, layout)
        expected = if count >= 4 and count >= length { "underline" } else { "fence" }
        expect (title, count, role) == (title, count, expected)
      }
    }
  }
}

test "only bare tildes underline, and only a line that is neither blank nor in a block" {
  layout = Layout { ending: each(Ending.all), has_byte_order_mark: each(false, true) }
  for above in ["1", "1\n2", "- 1", "> 1", "# 1", "---", "1\n~~~~", "```\n```\n1"] {
    expect (above, role_of("~~~~~~", above, layout)) == (above, "underline")
    for line in [" ~~~~~~", "\t~~~~~~", "- ~~~~~~", "~~~~~~xa", "~~~~~~ ~"] {
      expect (above, line, role_of(line, above, layout)) == (above, line, "fence")
    }
  }

  for above in ["", " \t", "\u{c}", "1\n", "```\n```", "1\n~~~\n~~~", "> ```", "> ```\n> 1"] {
    expect (above, role_of("~~~~~~", above, layout)) == (above, "fence")
  }
}
