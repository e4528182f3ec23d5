// Loads the dictionaries that callers can choose from.
import io
import ./dictionary { Dictionary }
import ./hunspell

pub type Catalog = Map<Text, Dictionary>

pub type Unusable = no_dictionaries | bad_name(Text) | invalid(name: Text, reason: hunspell.Invalid)

pub Unusable is Shown {
  fn text(self) -> LogLine {
    match self {
      :no_dictionaries => "the folder of dictionaries has no .dic file"
      :bad_name(name) => "the dictionary {name} needs a name that is one word"
      :invalid(name, reason) => {
        file = "{name}.{reason.file.name}"
        "line {reason.line_number} of {file}: {reason.problem}"
      }
    }
  }
}

// Reads each NAME.dic in the folder, with the NAME.aff beside it.
pub fn load(folder: Path) -> Catalog {
  var catalog: Catalog = Map()
  for file in io.list_names(folder).sorted() {
    name = file.strip_suffix(".dic") else continue

    // The names are listed on one line, with spaces between them.
    if name.is_empty() or name.has(' ') or name.has_controls() { fail Unusable.bad_name(file) }
    aff = io.read_text("{folder}/{name}.aff")
    dic = io.read_text("{folder}/{name}.dic")
    catalog[name] = hunspell.parse(aff, dic) catch reason { fail Unusable.invalid(name, reason) }
  }

  if catalog.is_empty() { fail Unusable.no_dictionaries }
  catalog
}
