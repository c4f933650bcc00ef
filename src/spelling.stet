// When two spellings are the same name, and which ones a new name may have.
import unicode

// It's the same for names that differ only in case, spacing, invisible characters or how an accent
// is encoded.
pub fn key(name: Str) -> Text {
  var visible = ""
  for character in name.chars {
    if not unicode.is_default_ignorable(character) { visible.push_char(character) }
  }

  unicode.name_key(unicode.words(visible).join(" "))
}

// Returns the position of the name that was typed. Pass every name that it could mean at once.
//
// An old mystery may have several names with one key, which were told apart by `name_key`. So a
// match by that comes first.
pub fn find(names: [Text], typed: Str) -> Int? {
  (exact, loose) = (unicode.name_key(typed), key(typed))

  // It may also have an invisible name, which typing nothing shouldn't find.
  if exact.is_empty() { return none }
  names.find_where(name => unicode.name_key(name) == exact)
    else names.find_where(name => key(name) == loose)
}

// What any new name or title has to be. Saved ones may not be, so their types don't use this.
pub type Legible = Unbroken where it.chars.any(is_visible), "must have a visible character"

type Unbroken = Text
  where not it.chars.any(is_control),
    "can't have a control character, such as a tab or a line break"

fn is_visible(character: Char) -> Bool {
  not character.is_space() and not unicode.is_default_ignorable(character)
}

// Two of Unicode's line breaks have categories of their own.
fn is_control(character: Char) -> Bool {
  unicode.category(character) is :control | :line_separator | :paragraph_separator
}
