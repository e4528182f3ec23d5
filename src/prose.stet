// Separates a document's prose from what the review passes over.
import ./addresses
import ./code

// Returns the document with spaces in place of its marked code and its addresses. So each word
// that's left has the offset that it has in the document.
pub fn of(document: [u8]) -> List<u8> {
  claim result.size == document.size
  claim every at, byte in result { byte == document[at] or byte == ' ' }

  var prose = code.without_code(document)
  addresses.blank_out(edit prose, document)
  prose
}
