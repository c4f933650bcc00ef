// What a name or a title may be, and when two spellings are the same name.
import unicode

// A saved name, or one that a player types to find it. This and `Title` have to go on fitting what
// was saved before names had to be legible.
pub type Name = Text
  where it.char_count() <= 80 and not unicode.trim(it).is_empty(), "must have 1 to 80 characters"

// A saved mystery's title, or a saved club's name.
pub type Title = Text where 1 <= it.char_count() <= 120

// A request that makes a name or a title takes one of these.
pub type NewName = Legible where 1 <= it.char_count() <= 80
pub type NewTitle = Legible where 1 <= it.char_count() <= 120

type Legible = Text
  where not it.chars.any(is_control),
    "can't have a control character, such as a tab or a line break",
    it.chars.any(is_visible), "must have a visible character"

fn is_visible(character: Char) -> Bool {
  not character.is_space() and not unicode.is_default_ignorable(character)
}

// Two of Unicode's line breaks have categories of their own.
fn is_control(character: Char) -> Bool {
  unicode.category(character) is :control | :line_separator | :paragraph_separator
}

// It's the same for names that differ only in case, spacing, invisible characters or how an accent
// is encoded.
pub fn key(name: Str) -> Text {
  var visible = ""
  for character in name.chars {
    if not unicode.is_default_ignorable(character) { visible.push_char(character) }
  }

  unicode.name_key(unicode.words(visible).join(" "))
}

// Returns the position of the name that was typed. Pass every name that it could mean at once.
//
// An old mystery may have several names with one key, which were told apart by `name_key`. So a
// match by that comes first.
pub fn find(names: [Text], typed: Str) -> Int? {
  (exact, loose) = (unicode.name_key(typed), key(typed))

  // It may also have an invisible name, which typing nothing shouldn't find.
  if exact.is_empty() { return none }
  names.find_where(name => unicode.name_key(name) == exact)
    else names.find_where(name => key(name) == loose)
}
