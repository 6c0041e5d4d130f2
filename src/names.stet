// How the names of supplies and departments are saved and compared.
import unicode
import ./state { Name }

const zero_width_spaces: List<Text> = ["\u{200b}", "\u{2060}", "\u{feff}"]

// Returns the name as it reads, with one space between its words. The zero-width joiner and
// non-joiner stay, since some scripts are spelled with them.
pub fn tidy(name: Str) -> Text {
  var visible = Text(name)
  for space in zero_width_spaces { visible = visible.replace(space, "") }
  unicode.words(visible).join(" ")
}

// Two names are the same if their keys are.
pub fn key_of(name: Str) -> Text { unicode.name_key(tidy(name)) }

// Returns the name to save for the row `id`, or none if another row has it. `ids_with` gives the
// rows whose names have a key.
pub fn unless_taken(typed: Name, id: Str, ids_with: fn(Text) -> List<Text>) -> Name? {
  name = tidy(typed)
  if ids_with(key_of(name)).any(holder => holder != id) { return none }
  name
}
