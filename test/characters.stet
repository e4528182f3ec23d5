// For the tests and the script that try a rule on each character of Unicode.

// Returns those of its first two planes. The others hold ideographs, tags, variation selectors and
// characters for private use.
pub fn all() -> List<Char> {
  List.filled_by(0x20000, code => code).filter_map(code => Char.of(u32(code)))
}
