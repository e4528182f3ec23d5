// What callers send, and how it's written on the wire.

pub const max_line_size = 4096

pub type Command = dictionaries | use(name: Text) | quit

// Returns none if the line isn't a command. A command's name may be in either case.
pub fn parse_command(line: [u8]) -> Command? {
  (name, argument) = (try line.utf8()).cut(' ')
  match (name.upper_ascii()[..], argument) {
    ("DICTIONARIES", none) => :dictionaries
    ("USE", some(chosen)) => :use(chosen)
    ("QUIT", none) => :quit
    else => none
  }
}

// Why a command had no effect. The session carries on after any of these.
pub table Refusal    | code: Str            | explanation: Str {
  unknown_dictionary | "unknown-dictionary" | "DICTIONARIES lists the names"
}

pub fn Refusal.line(self) -> Text { "ERROR {@code} {@explanation}\n" }
