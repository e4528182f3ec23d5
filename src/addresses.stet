// Finds the addresses in a document: URLs, mail addresses, handles, hosts, and paths of files.
//
// `prose` is a copy of the `document`, with spaces in place of its code and of the addresses found
// so far. Addresses are sought in that. The document is read only to tell those spaces from real
// ones.
import unicode
import ./words

const inner_marks = ascii_set("._-+%@/\\:~=&?#")
const url_enders = "<>\"`|“”«»—…。，、".char_list()
const digits = ascii_set("0123456789")
const underscores = ascii_set("_")
const blanks = ascii_set(" \t")

// With the bracket among these, no stretch of text is scanned for more than one label.
const target_enders = ascii_set(" \t\r\n]")

// Prose runs up to an address, with no space, in "see--a.org", "so...a.org" and "see:http://a.org".
// It resumes in "U.S.-based". But a path may have dashes and dots of its own.
fn is_break(text: [u8], at: Size, is_in_path: Bool) -> Bool {
  rest = text[at..]
  match rest[0] {
    '-' => not is_in_path and rest.starts_with("--") and not text[..at].ends_with("xn")  // xn--a.de
    '.' if rest.starts_with("...") or rest.starts_with(".-") => not is_in_path
    '.' | ':' | '/' => rest[1..].starts_with("http://") or rest[1..].starts_with("https://")
    else => false
  }
}

// A piece is a run of what an address is made of: letters, digits and the marks among them.
fn piece_end(text: [u8], start: Size, is_in_path: Bool = false) -> Size {
  var at = start
  while at < text.size {
    (kind, size) = words.character_at(text, at)
    if kind is :other and (not inner_marks.has(text[at]) or is_break(text, at, is_in_path)) {
      break
    }

    at += size
  }

  at
}

// A URL may also have commas, en dashes, most other marks, and the brackets that it opens itself.
fn url_end(text: [u8], start: Size) -> Size {
  var at = start, open_brackets = 0
  while at < text.size {
    if text.decode_char(at) is some((c, _)) {
      category = unicode.category(c)
      if category is :open_punctuation { open_brackets += 1 }
      if category is :close_punctuation { open_brackets -= 1 }
      if open_brackets < 0 or c.is_space() or url_enders.has(c) { break }
    }

    at += words.character_at(text, at).1
  }

  at
}

// Skips blanks, and at most one line ending among them.
fn after_blanks(document: [u8], start: Size) -> Size {
  var at = document.skip(start, blanks)
  if document.get(at) == '\r' { at += 1 }
  if document.get(at) == '\n' { at += 1 }
  document.skip(at, blanks)
}

// Returns the end of a link's target that's in angle brackets, as in [label](<my notes>).
fn angled_end(text: [u8], start: Size) -> Size? {
  size = try text[start + 1..].find_where(b => b is '<' | '>' | '\r' | '\n')
  if text[start + 1 + size] == '>' { start + size + 2 } else { none }
}

// In "[label]: docs/setup", only a title may follow the target on its line. A lone word isn't taken
// for one, since "[Ann]: hello" is as likely to be prose.
fn defined_target_end(prose: [u8], document: [u8], start: Size) -> Size? {
  end = if prose[start] == '<' {
    try angled_end(prose, start)
  } else {
    start + (prose[start..].find_in(target_enders) else prose.size - start)
  }

  if prose[start] is not ('<' | '#') and not prose[start..end].has('/') { return none }
  next = document.get(document.skip(end, blanks))
  if next is none | some('\r' | '\n' | '"' | '\'' | '(') { end } else { none }
}

// Returns where a Markdown link's target starts and ends, if the link's label closes at `at`.
fn link_target(prose: [u8], document: [u8], at: Size) -> (Size, Size)? {
  if prose[at..] is not [']', '(' | ':', ..] { return none }
  start = after_blanks(document, at + 2)
  if start == prose.size { return none }
  if prose[at + 1] == ':' {
    return (start, try defined_target_end(prose, document, start))
  }

  (start, if prose[start] == '<' { try angled_end(prose, start) } else { url_end(prose, start) })
}

// In "the end.Next", a space is missing, and both words still need checking.
fn starts_sentence(text: [u8]) -> Bool {
  (first, size) = text.decode_char(0) else return false
  unicode.is_upper(first)
    and text.decode_char(size) is some((second, _))
    and unicode.is_lower(second)
}

// Whether the mark at `at` is that of a number or a time, as in "2.5-inch" and "10:30". It isn't in
// "python3.11", in a DOI such as "10.1000/abc", or after the first dot of "10.0.0.1".
fn is_in_number(piece: [u8], at: Size) -> Bool {
  start = (piece[..at].find_last_where(b => not b.is_digit()) else -1) + 1
  places = piece.skip(at + 1, digits) - (at + 1)
  is_attached = piece[..start] is [.., 'a'..='z' | 'A'..='Z'] | [.., '0'..='9', '.' | ':']
  start < at and 1 <= places <= 3 and not is_attached
}

fn is_address(piece: [u8]) -> Bool {
  for at, mark in piece {
    if not inner_marks.has(mark) or not words.starts_token(piece, at + 1) { continue }
    ahead = piece[..at]
    is_between_tokens = ahead.last() is some(b) and not inner_marks.has(b)
    is_telling = match mark {
      '.' | ':' if is_in_number(piece, at) => false
      '@' => true
      '\\' => not ahead.is_empty()
      '.' => is_between_tokens and not starts_sentence(piece[at + 1..])
      ':' => ahead.ends_with(":") or (is_between_tokens and not starts_sentence(piece[at + 1..]))
      else => false
    }

    if is_telling { return true }
  }

  false
}

fn is_url(piece: [u8]) -> Bool {
  piece.contains("://")
    or piece.starts_with_no_case_ascii("www.")
    or (piece.cut('/') is (host, some(_)) and is_address(host))
}

// Returns where the character that ends at `end` starts.
fn character_before(text: [u8], end: Size) -> Size {
  var start = end - 1
  while start > max(end - 4, 0) and text[start] is 0x80..=0xbf { start -= 1 }
  start
}

fn is_unit(c: Char) -> Bool { c == '°' or unicode.category(c) is :currency_symbol }

// Unicode lists these quotation marks as opening brackets, other punctuation or symbols.
fn is_other_quote(c: Char) -> Bool {
  match c {
    '"' | '\'' => true
    '\u{ff02}' | '\u{ff07}' => true  // those two at full width
    '\u{201a}' | '\u{201e}' | '\u{2e42}' => true  // low quotes, as in German
    '\u{300c}' | '\u{300e}' | '\u{ff62}' => true  // corner brackets, as in Japanese
    '\u{301d}' | '\u{fe41}' | '\u{fe43}' => true  // a double prime, and vertical corner brackets
    '\u{275b}'..='\u{2760}' | '\u{276e}' | '\u{1f676}'..='\u{1f678}' => true  // ornaments
    else => false
  }
}

// Whether it may come between a word and a slash, as in "**yes**/no", "C++/Java" and "m³/year".
fn is_trailing_mark(c: Char) -> Bool {
  match c {
    '}' => false  // "${HOME}/bin" is a path, and so is "<dir>/bin".
    '*' | '_' | '~' | '.' | '?' | '!' | '%' | '+' | '#' | '-' | '®' | '™' | '©' => true
    '⁰' | '¹' | '²' | '³' | '⁴'..='⁹' | '₀'..='₉' => true
    else => is_other_quote(c)
      or unicode.category(c) is :initial_punctuation | :final_punctuation | :close_punctuation
  }
}

// Whether a word, a unit as in "€/month", or something that was blanked out comes before the slash.
fn follows_word(prose: [u8], document: [u8], slash: Size) -> Bool {
  var end = slash
  while end > 0 and not prose[..end].ends_with("--") and not prose[..end].ends_with("...") {
    was_blanked_out = prose[end - 1] != document[end - 1]
    if was_blanked_out { return true }
    end = character_before(prose, end)
    (c, _) = prose.decode_char(end) else return true  // It may be a letter in another encoding.
    if not is_trailing_mark(c) {
      return is_unit(c) or words.character_at(prose, end).0 is not :other
    }
  }

  false
}

// As in /usr, ~/.profile, ../src and C:\Users, but not in and/or.
fn is_path(prose: [u8], document: [u8], start: Size, end: Size) -> Bool {
  for at in start..end {
    if prose[at] == '/' {
      name = if prose.get(at + 1) == '.' { at + 2 } else { prose.skip(at + 1, underscores) }
      if words.starts_token(prose[..end], name) and not follows_word(prose, document, at) {
        return true
      }
    }
  }

  prose[start..end].has('\\') and is_address(prose[start..end])
}

// Returns the end of the address that begins with the piece from `start` to `end`, if one does.
fn address_end(prose: [u8], document: [u8], start: Size, end: Size) -> Size? {
  piece = prose[start..end]
  if is_url(piece) { return url_end(prose, end) }
  if is_path(prose, document, start, end) { return piece_end(prose, end, is_in_path: true) }
  if is_address(piece) { end } else { none }
}

// Puts spaces in place of each address.
pub fn blank_out(edit prose: [u8], document: [u8]) {
  var start: Size = 0
  while start < prose.size {
    if link_target(prose, document, start) is some((from, to)) { prose[from..to].fill(' ') }
    var end = piece_end(prose, start)
    if end == start {
      end += words.character_at(prose, start).1
    } else if address_end(prose, document, start, end) is some(found) {
      end = found
      prose[start..end].fill(' ')
    }

    start = end
  }
}
