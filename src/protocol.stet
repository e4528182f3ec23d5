// What callers send, and how it's written on the wire.

pub const max_line_size = 4096

pub type Command = quit

// Returns none if the line isn't a command. A command's name may be in either case.
pub fn parse_command(line: [u8]) -> Command? {
  (name, argument) = (try line.utf8()).cut(' ')
  match (name.upper_ascii()[..], argument) {
    ("QUIT", none) => :quit
    else => none
  }
}
