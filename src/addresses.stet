// Finds the addresses in a document: URLs, mail addresses, handles, hosts, and paths of files.
import ./words

const inner_marks = ascii_set("._-+%@/\\:~=&?#")
const url_enders = "<>\"`“”«»—…".char_list()

// A piece is a run of what an address is made of: letters, digits and the marks among them.
fn piece_end(text: [u8], start: Size) -> Size {
  var at = start
  while at < text.size {
    (kind, size) = words.character_at(text, at)
    if kind is :other and not inner_marks.has(text[at]) { break }
    at += size
  }

  at
}

// A URL may also have commas, brackets, en dashes and most other marks.
fn url_end(text: [u8], start: Size) -> Size {
  var at = start
  while at < text.size {
    if text.decode_char(at) is some((c, _)) and (c.is_space() or url_enders.has(c)) { break }
    at += words.character_at(text, at).1
  }

  at
}

// In "the end.Next", a space is missing, and both words still need checking.
fn starts_sentence(text: [u8]) -> Bool { text is ['A'..='Z', 'a'..='z', ..] }

fn is_address(piece: [u8]) -> Bool {
  for at, mark in piece {
    if not inner_marks.has(mark) or not words.starts_token(piece, at + 1) { continue }
    ahead = piece[..at]
    follows_word = ahead.last() is some(b) and not inner_marks.has(b)
    is_telling = match mark {
      '@' => true
      '\\' => not ahead.is_empty()
      '.' => follows_word and not starts_sentence(piece[at + 1..])
      ':' => ahead.ends_with(":") or (follows_word and not starts_sentence(piece[at + 1..]))
      '/' => not follows_word  // as in /usr, ~/bin and ../src, but not in and/or
      else => false
    }

    if is_telling { return true }
  }

  false
}

// Puts spaces in place of each address.
pub fn blank_out(edit text: [u8]) {
  var start: Size = 0
  while start < text.size {
    var end = piece_end(text, start)
    if end == start {
      start += words.character_at(text, start).1
      continue
    }

    is_link_target = text[..start].ends_with("](")  // as in Markdown's [label](docs/setup)
    is_url = text[start..end].contains("://") or text[start..end].starts_with_no_case_ascii("www.")
    if is_url { end = url_end(text, end) }
    if is_url or is_link_target or is_address(text[start..end]) { text[start..end].fill(' ') }
    start = end
  }
}
